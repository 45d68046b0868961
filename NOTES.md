# Notes

## Open questions about the spec
- **Do "the calls it made" include the calls that those made?** Here they're only its direct calls.
  No routine calls itself, so both readings convict the same calls.
- **Can several calls be guilty?** Yes, since the faulty routine may go wrong more than once.
  Accusing any of them is right, even one whose error never reached the total. A call of the faulty
  routine that happened to return the right result is innocent.
- **How much does a closed call show?** Only its function's name and its place in the tree, with
  the calls under it. If opening a call also showed its calls' results, openings couldn't be
  compared with halving's.
- **Should a case be offered if its tree's shape points at the fault?** Here it is. In 2,135 of the
  9,999 cases the fault changes which calls are made or their order, as when `basket_total` makes
  three calls for four lines. A student who notices can beat halving with few openings or none.
  Leaving those out would give the numbers other cases, against rule 8.
- **May true marks "rule out" a guilty call?** Here they may. The suspects always include one guilty
  call, but 960 cases have several. In case 1, marking the first `line_weight` wrong makes the
  second say "Your marks rule it out", though accusing it wins. It could say "set it aside" instead.
- **Which guilty call should she be shown after a wrong accusation?** Here it's the first in the
  tree. In 105 cases that isn't the one which halving found, and in 12, such as case 1415, its error
  never reached the total. She could be shown halving's instead.
- **Should a search show a call's inputs in full?** Here each use has one row, and long inputs end
  in "…" on any screen, which can hide a line's deal. Going to the call shows them all. Wrapping
  them would show fewer uses at once.

## Rules that must always hold
1. My accusation is right exactly when that call returned a wrong result and all the calls it made
   were right. A result is right if the healthy routines give it for the same inputs.
2. Every input and result that I'm shown comes from really running the routines.
3. I'm never given a case whose total is right, or one with no call that I could rightly accuse.
4. A guilty call is always a call of the one routine that was swapped.
5. The comparison is fair: each call that I open counts once, and halving pays for each call that
   it looks at too, and ends at a guilty one.
6. The tree's names and shape are free to see, though they can tell me something: a `bulk_saving`
   with no call under it returned $0.00. Until I accuse, all else that I'm shown depends only on
   what I've done, the inputs and results of the open calls, and the right results of the checkout
   and of the calls that I took hints for. So nothing else gives away a closed call's inputs or
   result, whether a call is wrong, or which routine was swapped.
7. A purpose says just what its healthy routine does, down to which amount it hands to another
   routine. The verdict says just what the faulty version did, figures included.
8. A case number gives me the same case as everyone else, even on another build of the game.

## Other rules
- The checkout starts open, with its right total, and is free for both the student and halving.
- She gets one accusation for each case, and may accuse a call that she hasn't opened. After it,
  every call shows its right result, and her count is final.
- Only a right accusation beats halving or ties with it. Hints are reported, but aren't openings.
- Halving never misjudges a result. It opens the call with nearest to half of the suspects at or
  under it, or the earlier of two that are as near, until one suspect is left.
- Searching, marks and the rule book cost nothing. A search goes by any part of a function's name,
  in either case, and with nothing typed it lists the uses of the selected function.
- Only an open call can be marked, and the same key rubs the mark out. Marks are taken on trust. If
  several calls are marked wrong, the suspects are under the last of them in the tree.
- The next case is the next number, and case 1 follows 9,999. Nothing is saved between runs.
- It exits with 0 after q, 130 after Ctrl-C, 1 without a terminal and 2 for a bad case number.
