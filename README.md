# Find the Guilty Function
This terminal game teaches debugging. A shop's checkout has produced the wrong total, because one of
its 21 routines has been swapped for a subtly faulty version. You get the whole tree of calls behind
that total, and look for a *guilty* call: one that returned a wrong result although all the calls it
made were right. Try to find one while opening as few calls as you can.

    stet build
    tmp/main        # a random case
    tmp/main 3      # case 3 of 9,999, which is the same for everyone in a class

## How to play a case
1. **Open a call,** and check its result against its purpose and its own inputs. Each call that you
   open adds one to your count. If you're stuck, a hint shows the right result.
2. **Mark it right or wrong.** The *suspects* are the calls that are left to search, and at first
   that's all of them. Marking a suspect wrong keeps only it and the suspects under it, and marking
   it right sets those aside. A number such as (12) counts the suspects at or under a call.
3. **Accuse a call.** You get one accusation. To *prove* it, first open that call and each call that
   it made.
4. **Read the verdict.** It names the fault, and compares your count with that of *halving*, a
   strategy that opens the call with nearest to half of the suspects each time. You can beat it or
   tie only with a right accusation that you've proved.

### An example
Run `tmp/main 1`, and press Enter to close the help. The total came to $34.63, but should be $35.13,
and there are 31 suspects.

| Press | What you find | Suspects left |
|-|-|-|
| ↓ Enter h r | goods_total returned $29.65, and the hint says that's right | 13 |
| / `delivery` Enter Enter h w | delivery_fee returned $3.50, but should be $4.00 | 8 |
| → Enter w | parcel_weight returned 1950 g, which is too light for its lines | 4 |
| → Enter w | line_weight returned 300 g for 4 soaps of 100 g each, and made no calls | 1 |

Press a and then y to accuse that call. The verdict begins:

    ✓ You found it.
    line_weight returned 300 g instead of 400 g, and no call that it made
    was wrong.

    The faulty routine was line_weight. It weighed only the units that were
    paid for.

    You opened 4 calls with 2 hints, and halving opened 4. A tie.

### The keys
| Key | What it does |
|-|-|
| ↑ ↓ | Moves through the calls |
| ← → | Goes up to the caller, or down to the first call made |
| Enter | Opens the call, to show its purpose, inputs, result and calls |
| r, w | Marks an open call's result right or wrong |
| h | Takes a hint, which shows the right result of an open call |
| b | Shows the rule book, with every routine's purpose |
| /, n, N | Searches for a function, or goes to its next or previous use |
| Tab | Switches panes, to scroll a call on a small screen |
| a, then y | Accuses the call |
| Escape | Closes the verdict, and selects the call that you convicted, or else the one that halving found |
| d | Shows the debrief. ↑ ↓ choose a row, Enter goes to its call, and Escape goes back |
| c, v | Starts the next case, or shows the verdict again, once you've accused |
| ? | Shows the help |
| q | Quits. If you've opened a call and haven't accused, it asks first: q again quits, and Escape goes back |

### The debrief
The debrief goes through your openings, and shows what each did to the suspects and which results
you marked mistakenly. An opening is *spare* if your earlier ones had already set its call aside.

You can look at it during a case too, for free. Until you accuse, it judges only the calls that you
took hints for. It has a "?" for any other, and for a count of suspects that comes after one. If an
opening split a known number of suspects exactly in half, its count is shown anyway. The debrief
doesn't look for other counts that happen to be the same either way.

### Small screens
The game is best on a screen of at least 80 by 24. On a shorter one, ↑ ↓, Home, End and the paging
keys scroll the help, the verdict and the question before an accusation.

There's one known fault. On a narrow screen that's just too short for the verdict or that question,
such as 60 by 18 for case 1's verdict, the dialog may cut off its last key and miss key presses.
Resizing the terminal gets around it.

## What's proved
Here a result is right if the healthy routines return it for the same inputs.
- Every case has a wrong total and a guilty call, and holds the values that its run recorded.
- The call that you selected is the one that's judged, whatever you've marked. It's found guilty
  exactly when it is guilty, and innocent exactly when its result was right. Otherwise the verdict
  blames a wrong call that it made.
- The verdict has the case's own fault, and all of its guilty calls and no others. Closing it
  selects a guilty call: yours if you were right, and otherwise halving's.
- Halving ends at a guilty call, and opens all of that call's proof. Neither it nor you is charged
  for the checkout, or for any call twice.
- You beat halving, tie or lose only with a right accusation that you've proved, and then the two
  counts decide. Opening just what halving opened, in any order, and accusing its call, ties.
- Opening a closed call adds one to your count. A hint and the accusation add none. Your record of a
  case never loses an opening or a hint, and they and the verdict are final once you've accused.
- Marking an unmarked call never raises the number of suspects. If your marks are true, a guilty
  call is among them.
- The debrief follows your openings in order. Wherever it works out the suspects, a guilty call is
  among them and their number doesn't rise. It works them all out once you've accused, or if you
  took a hint for each opening. Starting it changes no opening, hint or mark, nor the selected call.
- When the screen asks for a call's values, it gets none for a closed call, and the recorded ones
  for an open call. It gets a right result only for the checkout, for a hint, or after the accusation.

The proofs stop short of the keys and the screen, and they don't rule out a crash. That the calls
form a tree is checked at run time, as each case is made.

## What's only tested
Everything else is only tested, including all the words and numbers that you actually see.

These are tested on all 9,999 cases:
- The routines, healthy and faulty, agree with plain versions of their purposes and of the verdict's
  accounts. That those sentences mean what the plain versions do was checked only by reading.
- Each recorded call does the same when it's run by itself, and each number keeps its case.
- The guilty calls are just the swapped routine's wrong calls. Every call above the one that you're
  shown after a wrong accusation is wrong too.
- Halving picks the most even split, as a plain version does.
- For one random order of openings, the debrief's suspects, spare openings and better splits agree
  with a plain version, with all hints or some. True marks leave the same suspects in the tree.
- On 80 by 24, nothing is cut off in the verdict on the checkout, a search's open use, or a debrief's
  row and details, and a call's pane has room to say that your marks had set it aside. Of the calls
  that are laid out alike, just one is drawn.

These are tested on some cases:
- Nothing but the tree's names and shape is given away before you accuse. The same keys have to draw
  the same screens on a twin case that differs wherever you haven't looked. The compiler checks that
  only the module that makes cases runs the routines directly, but the screen could still make the
  case again, or open calls in a copy of your record.
- The results and verdicts that are drawn are the run's own, and a purpose says which amount its
  routine hands to another.
- In random play, the counts, the calls that marks set aside, the verdict's remark and the debrief
  agree with a plain model of the game.
- The debrief's keys cost nothing, your marks are final once you've accused, and the game keeps your
  record until the next case. In the middle of a case, no single key but Ctrl-C ends the game.
- The keys, searching and scrolling work as described, on small screens too, apart from the known
  fault above. The example above runs as shown.
