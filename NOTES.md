# Notes

## Rules that must always hold
1. My accusation is right exactly when that call returned a wrong result and all the calls it made
   were right. A result is right if the healthy routines give it for the same inputs.
2. Every input and result that I'm shown comes from really running the routines.
3. I'm never given a case whose total is right, or one with no call that I could rightly accuse.
4. A guilty call is always a call of the one routine that was swapped.
5. The comparison is fair. Each call that I open counts once, and halving pays for each call that it
   looks at too, and ends at a guilty one. I beat or tie it only if my accusation is right and all
   of its proof was open. Opening just what halving opened, and accusing its call, always ties.
6. Nothing is given away. Until I accuse, all that I'm shown, in a search or anywhere else, depends
   only on the tree's names and shape, what I've done, the inputs and results of the open calls, and
   the right results of the checkout and of the calls that I took hints for. What I have opened
   isn't hidden: on a screen of 80 by 24, a search shows all of an open call's inputs.
7. A purpose says just what its healthy routine does, down to which amount it hands to another
   routine. The verdict says just what the faulty version did, figures included.
8. A case number gives me the same case as everyone else, even on another build of the game.
9. The suspects only narrow, and the truth keeps a guilty call among them. Neither marking an
   unmarked call nor a step of my debrief raises their number. A guilty call is among them after
   every step of the debrief, and in the tree if my marks are true. If I mark each call truly as I
   open it, the tree's suspects are the ones that my final debrief has at that step.
10. The call that I'm shown after a wrong accusation is guilty, it's the one that halving ended at,
    and every call above it returned a wrong result too.
11. Looking at the debrief, and being asked whether to quit, change nothing in my case. My openings,
    hints, marks, verdict and final debrief are what they would have been without them.

## Other rules
### Cases and accusations
- A case is offered even if its tree's shape points at the fault, as when a `bulk_saving` with no
  call under it must have returned $0.00. Noticing a missing call is good debugging.
- "The calls it made" are a call's direct calls. Several calls can be guilty, and accusing any of
  them is right, even one whose error never reached the total.
- A closed call shows only its name and its place. The checkout starts open, with its right total,
  and is free for both the student and halving.
- She may accuse a closed call. If any of a call's proof is closed, the question before the
  accusation says how many calls, whether or not it's guilty.
- A right accusation that she hadn't proved gets "You found it." and both counts, and then "You
  hadn't proved it.", whichever count is lower. Marks and hints make no difference to a proof, and
  the verdict reports her hints.
- After the accusation, every call shows its right result, and every guilty call has a ◀.
- Halving never misjudges a result. Of two splits that are as even it takes the earlier call, and it
  stops when one suspect is left.
- The next case is the next number, with a clean record, and case 1 follows 9,999. Nothing is saved
  between runs.

### Searching
- Searching, marks and the rule book cost nothing.
- A search goes by any part of a function's name, in either case, and with nothing typed it lists
  the uses of the selected function.
- A closed use takes one row, and so does an open one whose inputs fit there. Any other lists its
  inputs under that row, indented. ↑ and ↓ move by a whole use, and the chosen one is wholly in view.

### Marks
- Marks are taken on trust, and count in the order that she made them. One on a call that her earlier
  marks had set aside shows as usual, but changes no suspects. Until she accuses, that call's pane
  starts with "Your earlier marks had set it aside."
- The same key rubs a mark out. It's then as if she had never made it, so a later one may count. A
  mark that she changes, or makes again, is her latest.
- Nothing that she reads says that marks rule a call out. Any closed call that isn't a suspect, even
  one above the call that she marked wrong, has no count, and says "Your marks set it aside. If
  they're true, a guilty call is among the suspects that are left."

### The debrief
- d opens it from the tree and from the verdict, but the tree's footer offers it only once she has
  accused. Until then it starts on her latest opening, and afterwards on the first row with a
  mistaken mark, or else the first row.
- Its heading counts her openings, and the spare openings, mistaken marks and hints that the rows
  show. While any opening isn't judged, it ends with "(going by hints)". With no rows, the debrief
  says that she opened nothing, and Enter does nothing.
- Each opening has a row, in her order: the function, its use if there are several, its result,
  "right" or "wrong", and the suspects before and after. Then come "hint" if she took one, "marked
  right" or "marked wrong" if a judged call's mark is mistaken, and until she accuses, her ✓ or ✗.
- Its suspects go by the truth, whatever she marked. A spare opening changes none, even if its call
  is wrong. Its row says "spare" in their place, and it still counts, also towards a proof.
- After a suspect with no hint, a row is spare only if it would be however such calls turn out. Any
  other ends with "?", and starts with what the last row that isn't spare ended with.
- After a right accusation, it ends with a "not opened" row for each closed call of the proof, in
  the tree's order, with just its function, use and result.
- The chosen row's details give the right result if the call was wrong, and the reason for a "?" or
  a "spare". For a suspect, they say how many of the suspects were at or under it. Then they give
  halving's call and its number of them if that split is more even, or else "No split was more even."

### Screens and quitting
- On a screen of 80 by 24, nothing in a debrief's row, its details, the verdict or the help is cut
  off. On a smaller one, those rows and a search's inputs may be, but she can still go to any of them.
- The help, the verdict and the question before an accusation start at the top each time. ↑ and ↓
  scroll them by a line, Home and End to their ends, and the paging keys by a page. On any screen of
  at least 40 by 10 their keys stay in view, and start with "↑↓ scroll" if they scroll.
- q quits only where the footer offers it: in the tree, the help and the verdict. Its question is
  "Quit case 16?", says that her openings and marks won't be saved, and shows its two keys. No other
  key answers, and Escape leaves her scrolled as she was. Ctrl-C always quits at once.
- It exits with 0 after q, 130 after Ctrl-C, 1 without a terminal and 2 for a bad case number.
