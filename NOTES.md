# Notes

## Open questions about the spec
- **Do "the calls it made" include the calls that those made?** Here they're only its direct calls.
  No routine calls itself, so both readings convict the same calls.
- **Can several calls be guilty?** Yes, since the faulty routine may go wrong more than once.
  Accusing any of them is right, even one whose error never reached the total. A call of the faulty
  routine that happened to return the right result is innocent.
- **How much does a closed call show?** Only its function's name and its place in the tree. If
  opening a call also showed its calls' results, openings couldn't be compared with halving's.

## Rules that must always hold
1. My accusation is right exactly when that call returned a wrong result and all the calls it made
   were right. A result is right if the healthy routines give it for the same inputs.
2. Every input and result that I'm shown comes from really running the routines.
3. I'm never given a case whose total is right, or one with no call that I could rightly accuse.
4. A guilty call is always a call of the one routine that was swapped.
5. The comparison is fair: each call that I open counts once, and halving pays for each call that
   it looks at too, and ends at a guilty one.
6. Nothing gives away a call's inputs or result before I open it.
