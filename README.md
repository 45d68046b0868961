# Find the Guilty Function
A terminal game that teaches debugging. A shop's checkout has produced the wrong total, because one
of its 21 routines has been swapped for a subtly faulty version. You get the whole tree of calls.
Open them, check inputs against results, and accuse the one that returned a wrong result although
all the calls it made were right. Then see how your number of openings compares with a strategy
that halves the suspects each time.

    stet build
    tmp/main        # a random case
    tmp/main 3      # case 3 of 9,999, which is the same for everyone in a class

It's best on a screen of at least 80 by 24.

| Key | What it does |
|-|-|
| ↑ ↓ | Moves through the calls |
| ← → | Goes up to the caller, or down to the first call made |
| Enter | Opens the call, to show its purpose, inputs, result and calls |
| r, w | Marks its result right or wrong. A number such as (12) counts the suspects left at or under a call |
| h | Takes a hint, which shows the right result of an open call |
| b | Shows the rule book, with every routine's purpose |
| /, n, N | Searches for a function, or goes to its next or previous use |
| Tab | Switches panes, to scroll a call on a small screen |
| a, then y | Accuses the call |
| c, v | After that, starts the next case, or shows the verdict again |
| ?, q | Shows the help, or quits |

## What's proved
Here a result is right if the healthy routines return it for the same inputs.
- An accusation is judged right exactly when the call was wrong and all the calls it made were
  right. A call is called innocent exactly when it was right, and one that's blamed for misleading
  it really is a wrong call that it made.
- No case has the right total.
- The call that halving ends at is guilty.
- Opening a closed call adds one to your count. Opening it again, a hint and the accusation add none.
- The function that gives the screen a call's values gives none for a closed call, and the recorded
  ones for an open call.

## What's only tested
On every one of the 9,999 cases:
- Each recorded call returns the same result, and makes the same calls, when it's run by itself.
- The healthy routines agree with a plain version that was written from their purposes.
- There's a guilty call, and the guilty ones are just the swapped routine's wrong calls.
- Halving finishes, and opens the same calls as a plain version of it.

The screen, the keys, searching, marks and the wording of values are tested on some cases, and with
random keys. That the calls form a tree is checked at run time, as each case is made.
