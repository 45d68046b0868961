# Reviews

## 2027-01-09, at 636e407
No bug found.

### What I tried
All of it was on the built program, in a real terminal.
- 48 random games, with repeated openings, marks, and hints for none, some or all of the openings. I
  looked at the debrief after each move, 271 times in all. Its findings, spare openings and counts
  agreed with a separate model that tries every answer for the calls with no hint.
- The same games on the build from before the ticket (534bf99), without looking. The verdicts and
  the final debriefs were the same, down to their colors.
- The largest case (2102), opened from the bottom up with no hints. The debrief opened in 9 ms.
- The mouse and Tab in the debrief, opening it again after scrolling, and screens down to 1 by 1.
- Searching again, and for pasted or non-English text. Marking a call after the accusation.
- Bad case numbers, no terminal, Ctrl-C, SIGTERM, and the case after 9,999.

### For the owner to decide
NOTES.md allows each of these, but a student could be hurt by it.
1. **With no hints, the debrief during a case has almost no counts.** In case 1, open goods_total,
   delivery_fee, parcel_weight and line_weight 1, mark each truly, and press d. The tree says
   "1 suspect", but the rows say "31 → ?" and then "? → ?" three times, and none says right or wrong.
   The ticket asks for "the same screen", which would give those results away. This is the open
   question in NOTES.md. A smaller part of it is that a count can be hidden just after it's shown.
   Open delivery_fee with a hint, parcel_weight without and line_weight 1 with one. The rows say
   "8 → 4" and then "? → ?", though that row starts with 4 suspects either way.
2. **A lucky guess at a call that made no calls beats halving.** In case 1, open only line_weight 1,
   take its hint and accuse it: "You opened 1 call with 1 hint, and halving opened 4. You beat it!"
   Its proof is just itself, so the top remark can go to a student who never narrowed the suspects.
3. **The tree's shape can give the answer away.** Case 2 starts with four lines in the order and
   three calls of line_total, which points at basket_total before she opens anything.
