# Notes

## Open questions about the spec
None.

## Rules that must always hold
1. My accusation is right exactly when that call returned a wrong result and all the calls it made
   were right. A result is right if the healthy routines give it for the same inputs.
2. Every input and result that I'm shown comes from really running the routines.
3. I'm never given a case whose total is right, or one with no call that I could rightly accuse.
4. A guilty call is always a call of the one routine that was swapped.
5. The comparison is fair: each call that I open counts once, and halving pays for each call that
   it looks at too, and ends at a guilty one.
6. The tree's names and shape are free to see, though they can tell me something: a `bulk_saving`
   with no call under it returned $0.00. Until I accuse, all else that I'm shown depends only on
   what I've done, the inputs and results of the open calls, and the right results of the checkout
   and of the calls that I took hints for. So nothing else gives away a closed call's inputs or
   result, whether a call is wrong, or which routine was swapped.
7. A purpose says just what its healthy routine does, down to which amount it hands to another
   routine. The verdict says just what the faulty version did, figures included.
8. A case number gives me the same case as everyone else, even on another build of the game.
9. Marking an unmarked call never raises the number of suspects. If my marks are true, at least one
   of the suspects that are left is guilty.
10. The call that I'm shown after a wrong accusation is guilty, it's the one that halving ended at,
    and every call above it returned a wrong result too.
11. A search never hides part of an open call's inputs on a screen of 80 by 24, and gives away
    nothing of a closed call's.
12. I beat or tie halving only if my accusation is right and all of its proof was open. Opening just
    what halving opened, and accusing its call, always ties.
13. After every step of my debrief, a guilty call is among the suspects left, and their number never
    rises.
14. Looking at the debrief is free. My openings, hints, marks and verdict, and the debrief that I get
    once I've accused, are what they would have been if I hadn't looked.
15. If I mark each call truly as I open it, the tree's suspects are the ones that my final debrief
    has at that step.
16. Being asked whether to quit changes nothing in my case.

## Other rules
- A case is offered even if its tree's shape points at the fault. Noticing a missing call is good
  debugging.
- "The calls it made" are a call's direct calls.
- Several calls can be guilty, and accusing any of them is right, even one whose error never reached
  the total. A call of the faulty routine that happened to return the right result is innocent.
- A closed call shows only its name and its place.
- The checkout starts open, with its right total, and is free for both the student and halving.
- She gets one accusation for each case, and may accuse a call that she hasn't opened. After it,
  every call shows its right result, and her count is final.
- Escape in the verdict selects the call that she accused if she was right, and otherwise halving's,
  also when she has brought the verdict back with v. Every guilty call has a ◀.
- A call's proof is that call and each call that it made. She has proved her accusation if it's
  right and all of its proof was open when she accused. Marks and hints make no difference, and nor
  does luck.
- If any of a call's proof is closed, the question before an accusation says how many calls, whether
  or not the call is guilty. She may still accuse.
- A right accusation that she hadn't proved gets "You found it." and both counts, and then "You
  hadn't proved it.", whichever count is lower. Hints are reported, but aren't openings.
- Halving never misjudges a result. It opens the call with nearest to half of the suspects at or
  under it, or the earlier of two that are as near, until one suspect is left.
- Searching, marks and the rule book cost nothing. A search goes by any part of a function's name,
  in either case, and with nothing typed it lists the uses of the selected function.
- In a search, a closed use takes one row, and so does an open one whose inputs fit there. Any other
  lists its inputs under that row, indented, as its own pane does. ↑ and ↓ move by a whole use, and
  the chosen one is wholly in view, though another may be partly scrolled out. On a screen under 80
  by 24 the inputs may be cut, but she can still choose any use and go to it.
- Only an open call can be marked, and the same key rubs the mark out. Marks are taken on trust, and
  count in the order that she made them. Marking a suspect wrong leaves only the suspects at or
  under it, and marking one right removes those.
- A mark on a call that her earlier marks had set aside shows as usual, but changes no suspects.
  Until she accuses, that call's pane starts with "Your earlier marks had set it aside."
- A mark that she rubs out is as if she had never made it, so a later one may then count. A mark
  that she changes, or makes again, is her latest.
- Marks set a call aside, and nothing that she reads says that they rule it out. A closed call that
  isn't a suspect, whether it's guilty or not, says "Your marks set it aside. If they're true, a
  guilty call is among the suspects that are left." That includes one above the call that she marked
  wrong, which has no count of suspects.
- d opens the debrief from the tree at any time, and from the verdict. The tree's footer offers it
  only once she has accused. It has a row for each opening so far, in her order: the function, its
  use if there are several, its result, "right" or "wrong", and the suspects before and after.
- The debrief counts suspects by the truth, whatever she marked. Every call starts as one. Opening a
  wrong suspect leaves only the suspects at or under it, and opening a right one removes those.
- Opening a call that's no longer a suspect changes nothing, even if it's wrong. Its row says
  "spare" in place of the suspects. It still counts as an opening, and towards a proof.
- A row says "hint" if she took one for that call, and "marked right" or "marked wrong" if that mark
  is mistaken and still stands. Until she accuses, it ends with her present mark, ✓ or ✗, if any.
- Until she accuses, the debrief judges only the openings that have hints. Any other has "?" in
  place of "right" or "wrong", and its mark is never called mistaken. If it was a suspect, the
  number after it is "?" too, unless it split them exactly in half. Each later row then ends with
  "?", hint or no hint, unless it's spare however the openings with no hint turn out. The details
  say why. A hint that she takes later fills these in.
- A row that isn't spare starts with the number that the last such row ended with, or with "?" if
  that showed none.
- While any opening is unjudged in that way, the heading ends with "(going by hints)". It counts only
  the spare openings and mistaken marks that the rows show.
- After a right accusation, the debrief ends with a "not opened" row for each closed call of its
  proof, in the tree's order, with just its function, use and result.
- For the chosen row, the debrief gives the right result if the call was wrong. For a spare opening,
  it says that her earlier ones had set the call aside. For any other, it says how many of the
  suspects were at or under it, and then "No split was more even.", even if halving would have
  taken an earlier call that's as even, or else halving's call and its number of them.
- The debrief's heading counts her openings, spare openings, mistaken marks and hints. With no rows,
  it says that she opened nothing, and Enter does nothing.
- Until she accuses, the debrief starts on her latest opening each time. Afterwards, it starts on the
  first row with a mistaken mark, or else the first row. Enter selects the chosen row's call in the
  tree, and Escape returns to where she pressed d.
- On a screen of 80 by 24, nothing in a debrief's row, its details, the verdict or the help is cut
  off. On a smaller one she can still choose any row and go to it.
- If the help, the verdict or the question before an accusation doesn't fit, ↑ and ↓ scroll it by a
  line, Home and End go to its ends, and Page Up and Page Down by a page. It starts at its top each
  time that it opens. On any screen of at least 40 by 10, its keys are in view wherever it's
  scrolled to, and they start with "↑↓ scroll" if it scrolls.
- The next case is the next number, with a clean record, and case 1 follows 9,999. Nothing is saved
  between runs.
- q quits only where the footer offers it. If she has opened a call and hasn't accused, it asks
  first, in the tree and in the help: "Quit case 16?", and that her openings and marks won't be
  saved. A second q quits, Escape returns to where she was, scrolled as it was, and no other key
  answers. The question shows those two keys. Ctrl-C always quits at once.
- It exits with 0 after q, 130 after Ctrl-C, 1 without a terminal and 2 for a bad case number.
