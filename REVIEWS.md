# Reviews

## 2027-01-08, after `round_to` was added

**No bug was found.**

### What was tried
- About 8,800 random one-room tariffs, with age bands or without, each run with a step and without.
  A model that was written for this review agreed on the rows' dates and joins, the room prices, the
  bands' charges, the rounding, the minimum and park fees, and every figure in the summary. Each
  worked example added up. It didn't check that the two flat extra charges are the best pair.
- The ticket's cases, and the report that README.md shows.
- Odd amounts, steps, dates and names, repeated and unknown fields, and a tariff that's empty, cut
  short, doubled, inside another or in another encoding. Each was read rightly or refused.
- `--out` as the tariff by another path, a link or standard input, as a link to another file, and as
  a place that can't be written. Also a tariff replaced during a run, and two runs with one `--out`.
- The largest amounts, a season until 9999, and a new season each day or week. The slowest run took
  58 s, for a room of 12 adults with 50 weekly seasons and no age bands.

### For the owner to decide
Each of these follows the rules in README.md or NOTES.md, but could cost the lodge or a guest money.

1. **Three real adults can get a price that was set for two and a teenager.** If the last age band
   ends below 17, the channel can't tell those parties apart. Take a last band of 11, `max_adults` 2,
   `max_guests` 3, sharing 200.00, children at 50%, a minimum of 400.00, and park fees of 200.00 for
   an adult and 50.00 for a child. `adults_3` is 950.00, so three adults would leave the lodge 350.00
   after fees. They don't fit the room, so the lodge has to turn them away itself. Should that price
   cover adults' fees?
2. **An "exact" plan can undersell a stay that's too long to be checked.** Take 100.00 a night, "stay
   4, pay 3" with `repeats` false, plans from 1 and 4 nights, and `check_up_to_nights` 4. Both plans
   are exact, but 8 nights sell at 75.00 each, or 600.00, where the lodge asks 700.00. Should the
   report warn when the last plan is checked at just one length?
3. **Without age bands, rounding can move a couple's price that was already round.** Take sharing
   380.00, a supplement of 105.00, no fees and one included guest. A couple pays 485.00 + 275.00,
   which is the lodge's 760.00. With a step of 10 it pays 490.00 + 280.00, or 770.00. The ticket says
   that such adults "pay that price rounded", but also that each price is rounded on its own, and its
   case 5 follows the second. Is that the one that was meant to win?
4. **A step that's too large can give a room away.** With sharing 380.00, no minimum, no fees and a
   step of 1,000, as might be copied from a tariff in shillings, every price is 0.00. The summary shows
   the gap, but there's no warning. Should there be one when a room price is rounded to 0.00?
5. **A closure with just its first date in the wrong year closes too much.** With a season of March
   2027, a closure from 2026-03-20 to 2027-03-22 takes 22 nights off sale in place of 3, with no
   warning. Should a closure that begins long before the seasons get one?

These named gaps were seen too, but the owner has already accepted them: one night at 100.00 sells
for 78.57 if its plan also serves "stay 4, pay 3", and of two plans with the same prices, the shorter
can be "exact" while the longer is "approximate".
