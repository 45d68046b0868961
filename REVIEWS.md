# Reviews

## 2027-01-09, at 636e407
No bug found.

### What I tried
All of it was on the built program, in a real terminal.
- 48 random games, with repeated openings, marks, and hints for none, some or all of the openings. I
  looked at the debrief after each move, 271 times in all. Its findings, spare openings and counts
  agreed with a separate model that tries every answer for the calls with no hint.
- The same games on the build from before the ticket (534bf99), without looking. The verdicts and
  the final debriefs were the same, down to their colors.
- The largest case (2102), opened from the bottom up with no hints. The debrief opened in 9 ms.
- The mouse and Tab in the debrief, opening it again after scrolling, and screens down to 1 by 1.
- Searching again, and for pasted or non-English text. Marking a call after the accusation.
- Bad case numbers, no terminal, Ctrl-C, SIGTERM, and the case after 9,999.

### For the owner to decide
NOTES.md allows each of these, but a student could be hurt by it.
1. **With no hints, the debrief during a case has almost no counts.** In case 1, open goods_total,
   delivery_fee, parcel_weight and line_weight 1, mark each truly, and press d. The tree says
   "1 suspect", but the rows say "31 → ?" and then "? → ?" three times, and none says right or wrong.
   The ticket asks for "the same screen", which would give those results away. This is the open
   question in NOTES.md. A smaller part of it is that a count can be hidden just after it's shown.
   Open delivery_fee with a hint, parcel_weight without and line_weight 1 with one. The rows say
   "8 → 4" and then "? → ?", though that row starts with 4 suspects either way.
2. **A lucky guess at a call that made no calls beats halving.** In case 1, open only line_weight 1,
   take its hint and accuse it: "You opened 1 call with 1 hint, and halving opened 4. You beat it!"
   Its proof is just itself, so the top remark can go to a student who never narrowed the suspects.
3. **The tree's shape can give the answer away.** Case 2 starts with four lines in the order and
   three calls of line_total, which points at basket_total before she opens anything.

## 2027-01-09, second review, at e9b400a
No bug found.

### What I tried
On the built program, in a real terminal:
- The ticket's six cases.
- 60 random games, each typed once a key at a time and once in a single burst. They mixed clicks,
  the wheel, Tab, the paging keys, every dialog and the next case. Each pair ended on the same screen.
- Clicking and scrolling behind the question before an accusation, which didn't change the call
  that was judged. Pasting keys into the tree, and holding Ctrl or Alt with a key.
- Ctrl-Z and `fg`, and resizing, both with the debrief open. NO_COLOR, TERM=dumb, the C locale, and
  redirecting just the input or just the output.

In tests that I didn't commit:
- The verdict, the tree's row and the call's pane on 80 by 24, with every call open and a hint for
  each. I drew one call of each kind in the 9,999 cases, going by its fault, function, depth, guilt,
  widths of values and halving's count, which made 2,683. Nothing was cut off, and no ◀ was lost.
- Going to a far row of the debrief and of a search, at 120 sizes from 8 by 1 to 79 by 24.

I also read each purpose and each account of a fault against its routine's code.

### For the owner to decide
NOTES.md allows each of these, but a student could be hurt by it.
1. **One slip of a finger loses the case.** q quits at once, and it's next to w and a, which she
   presses in every case. Start with no case number, open a call, and press q in place of w. Nothing
   is saved, and the case's number isn't left on the terminal, so she can't start that case again
   unless she remembers it.
2. **With true marks, the tree can offer a suspect that the debrief calls spare.** In case 16, open
   percent_of 1 and then sales_tax, take a hint for each, and mark both wrong, which they are. The
   tree's suspects rise from 2 to 4, and tax_rate has "(1)". Open tax_rate and press d: its row says
   "spare", and "Your earlier openings had set it aside." The tree follows the last call that's
   marked wrong, and the debrief keeps to the first. It takes opening a call that was set aside.
3. **On a short screen, the arrows don't scroll the help or the verdict.** On 60 by 12, both have a
   scrollbar, and their lines of keys are out of view. ↓ and End do nothing, though they scroll the
   rule book. Page Down works, but nothing says so, nor that Enter starts the game.
