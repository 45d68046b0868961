# Find the Guilty Function
A terminal game that teaches debugging. A shop's checkout has produced the wrong total, because one
of its 21 routines has been swapped for a subtly faulty version. You get the whole tree of calls.
Open them, check inputs against results, and accuse the one that returned a wrong result although
all the calls it made were right. Then see how your number of openings compares with a strategy
that halves the suspects each time.

To beat halving or tie with it, you have to prove your accusation: before you accuse, open the call
and each call that it made. The debrief goes through your own openings. It shows what each did to
the suspects, which were spare, and which results you marked mistakenly.

Your marks count in the order that you made them. A mark on a call that your earlier ones had set
aside changes no suspects, and its pane says so.

You can look at the debrief during a case too, for free, and it then shows your marks. Until you
accuse, it only judges the calls that you took hints for. It has a "?" for any other, and for a
count of suspects that comes after one. The exception is an opening that split a known number of
suspects exactly in half: its count is shown, and starts the next row that isn't spare. The debrief
doesn't look for other counts that happen to be the same either way.

    stet build
    tmp/main        # a random case
    tmp/main 3      # case 3 of 9,999, which is the same for everyone in a class

It's best on a screen of at least 80 by 24. On a shorter one, ↑ ↓, Home, End and the paging keys
scroll the help, the verdict and the question before an accusation.

There's one known fault. On a narrow screen that's just too short for the verdict or that question,
such as 60 by 18 for case 1's verdict, the dialog may cut off its last key and miss key presses.
Resizing the terminal gets around it.

| Key | What it does |
|-|-|
| ↑ ↓ | Moves through the calls |
| ← → | Goes up to the caller, or down to the first call made |
| Enter | Opens the call, to show its purpose, inputs, result and calls |
| r, w | Marks its result right or wrong. A number such as (12) counts the suspects left at or under a call |
| h | Takes a hint, which shows the right result of an open call |
| b | Shows the rule book, with every routine's purpose |
| /, n, N | Searches for a function, or goes to its next or previous use |
| Tab | Switches panes, to scroll a call on a small screen |
| a, then y | Accuses the call |
| Escape | Closes the verdict, and selects the call that you convicted, or else the one that halving found |
| d | Shows the debrief, during a case or after it. ↑ ↓ choose a row, Enter goes to its call, and Escape goes back |
| c, v | Starts the next case, or shows the verdict again, once you've accused |
| ? | Shows the help |
| q | Quits. If you've opened a call and haven't accused, it asks first: q again quits, and Escape goes back |

## What's proved
Here a result is right if the healthy routines return it for the same inputs.
- An accusation is judged right exactly when the call was wrong and all the calls it made were
  right. A call is called innocent exactly when it was right. If the verdict says that a call was
  misled, it blames a wrong call which that one made.
- The call that's judged is the one that you had selected, whatever you've marked.
- The verdict's fault is the case's own, and its guilty calls are all of them and no others.
- Closing the verdict selects a guilty call: the one that you accused if you were right, and
  otherwise the one that halving ended at.
- Marking an unmarked call never raises the number of suspects. If your marks are true, at least one
  of the suspects that are left is guilty. That they're the right suspects, and which calls the
  screen says are set aside, are only tested.
- No case has the right total, and each has a guilty call.
- A case's inputs and results are the ones that were recorded when its order was run.
- Halving always ends at a guilty call, and has to open all of that call's proof, as you do. It
  never counts the checkout, or any call twice. That it picks the most even split, and so keeps its
  count low, is only tested.
- You beat halving, tie or lose only if your accusation is right and all of its proof was open. Then
  the two counts always decide which. Opening just what halving opened, in any order, and accusing
  its call, ties.
- The debrief goes through your openings in order. Once you've accused, or if you took a hint for
  each, it works out the suspects that are left after every one. Wherever it works them out, a
  guilty call is among them, and their number never rises. That they're the right suspects, and all
  else in the debrief, is only tested.
- Opening the debrief changes none of your openings, hints or marks, nor the selected call. That its
  keys cost nothing either is only tested.
- Opening a closed call adds one to your count. Opening it again, a hint and the accusation add none.
- Your record of a case never loses an opening or a hint. Once you've accused, its openings, hints
  and verdict can't change. That your marks can't change then either, and that the game keeps the
  same record until the next case, is only tested.
- When the screen asks for a call's values, it gets none for a closed call, and the recorded ones
  for an open call. It gets the right result only for the checkout, for a call that you took a hint
  for, and after the accusation.

The proofs stop short of the keys and the screen, so the words and numbers that you actually see are
only tested. So are what the routines compute and how a run is recorded. Nor do the proofs rule out
a crash.

It's only tested that the game gives nothing away before you accuse, whether that's a closed call's
values or, through the debrief, whether a call with no hint is wrong. The compiler checks that only
the module that makes cases runs the routines directly, but the screen could still make the case
again, or open calls in a copy of your record.

## What's only tested
On every one of the 9,999 cases:
- Each recorded call returns the same result, and makes the same calls, when it's run by itself.
- The healthy routines agree with a plain version that was written from their purposes, and the
  swapped one with a plain version that was written from the verdict's account of it. Those versions
  word each purpose and account from the figures that they compute with, and the game's words have
  to match. That a sentence means what its plain version does was checked only by reading.
- The guilty calls are just the swapped routine's wrong calls.
- Halving opens the same calls as a plain version of it, so it picks the most even split.
- Every call above the one that you're shown after a wrong accusation returned a wrong result too.
- On a screen of 80 by 24, a search shows all of an open use's inputs, on one row if they fit. Of
  the uses of a routine whose inputs and results are as wide, just one is drawn.
- With the calls opened in one random order, the debrief's suspects, spare openings and more even
  splits agree with a plain version. Halving's own openings get halving's counts.
- With the calls opened in one random order, and each marked truly as it's opened, the tree's
  suspects are the final debrief's at every step.
- With hints for a random share of those calls, the steps agree with a plain version that tries both
  answers for the others. They're the same whichever of the others are wrong, and the accusation
  takes back nothing that they said.
- On a screen of 80 by 24, nothing is cut off in the verdict on the checkout, or in a debrief's row
  or its details. Of the rows with the same function, use and width of result, just one is drawn.
- On a screen of 80 by 24, a call's pane has room for "Your earlier marks had set it aside." and
  all the rest. Of the calls of a routine that are as tall, just one is drawn.
- The number still gives the same fault, order, calls and values, by a saved checksum.

On some cases:
- Wherever a routine works out a sum or a weight for another, its purpose says which one that is.
- Nothing is given away but the tree's names and shape. The same keys are played on a real case, and
  on a twin with another fault and other values wherever you haven't looked. Until the accusation,
  every screen has to be the same in both, down to its colors. This tries each key but q that the
  tree's screen listens for at every call of two cases, each row of the debrief with and without
  hints, and random play on random cases and screen sizes.
- In the middle of a case, no single key that a screen listens for ends the game, apart from Ctrl-C.
  Only q and Escape answer the question about quitting, and Escape brings back the same case and
  the same screen.
- Looking at the debrief after every opening leaves you with the same tree, verdict and final
  debrief as never looking.
- The results and verdicts that are drawn are the run's own, for every call of one case for each
  fault.
- The counts of openings, hints and suspects agree with a plain model of the game, in random play.
  So do the marks that are said to have been set aside, the question's count of closed calls, the
  verdict's remark, and the debrief's heading, rows, details and first choice, during a case and
  after it.
- A row of the debrief that isn't spare starts with the count that the last such row ended with, and
  the accusation takes back no count that was shown.
- The debrief's chosen row stays in view. On a small screen, you can still go to any row.
- The chosen use in a search is wholly in view, whether you move by arrows, pages or the mouse. On a
  small screen, you can still go to any use.
- At ten widths from 40 columns, and heights from 10 rows, a dialog's keys stay in view. The help,
  the verdict and the question before an accusation scroll just if they don't fit, a line at a time.
- The other keys, searching and the wording of inputs work as described.

That the calls form a tree is checked at run time, as each case is made.
