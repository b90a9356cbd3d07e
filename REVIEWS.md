# Reviews

## 2027-01-08, after `round_to` was added

**No bug was found.**

### What was tried
- About 8,800 random one-room tariffs, with age bands or without, each run with a step and without.
  A model that was written for this review agreed on the rows' dates and joins, the room prices, the
  bands' charges, the rounding, the minimum and park fees, and every figure in the summary. Each
  worked example added up. It didn't check that the two flat extra charges are the best pair.
- The ticket's cases, and the report that README.md shows.
- Odd amounts, steps, dates and names, repeated and unknown fields, and a tariff that's empty, cut
  short, doubled, inside another or in another encoding. Each was read rightly or refused.
- `--out` as the tariff by another path, a link or standard input, as a link to another file, and as
  a place that can't be written. Also a tariff replaced during a run, and two runs with one `--out`.
- The largest amounts, a season until 9999, and a new season each day or week. The slowest run took
  58 s, for a room of 12 adults with 50 weekly seasons and no age bands.

### For the owner to decide
Each of these followed the rules in README.md or NOTES.md, but could cost the lodge or a guest
money. The owner has since settled item 3, and items 4 and 5 now get warnings.

1. **Three real adults can get a price that was set for two and a teenager.** If the last age band
   ends below 17, the channel can't tell those parties apart. Take a last band of 11, `max_adults` 2,
   `max_guests` 3, sharing 200.00, children at 50%, a minimum of 400.00, and park fees of 200.00 for
   an adult and 50.00 for a child. `adults_3` is 950.00, so three adults would leave the lodge 350.00
   after fees. They don't fit the room, so the lodge has to turn them away itself. Should that price
   cover adults' fees?
2. **An "exact" plan can undersell a stay that's too long to be checked.** Take 100.00 a night, "stay
   4, pay 3" with `repeats` false, plans from 1 and 4 nights, and `check_up_to_nights` 4. Both plans
   are exact, but 8 nights sell at 75.00 each, or 600.00, where the lodge asks 700.00. Should the
   report warn when the last plan is checked at just one length?
3. **Without age bands, rounding can move a couple's price that was already round.** Take sharing
   380.00, a supplement of 105.00, no fees and one included guest. A couple pays 485.00 + 275.00,
   which is the lodge's 760.00. With a step of 10 it pays 490.00 + 280.00, or 770.00. The ticket says
   that such adults "pay that price rounded", but also that each price is rounded on its own, and its
   case 5 follows the second. Is that the one that was meant to win?
4. **A step that's too large can give a room away.** With sharing 380.00, no minimum, no fees and a
   step of 1,000, as might be copied from a tariff in shillings, every price is 0.00. The summary shows
   the gap, but there's no warning. Should there be one when a room price is rounded to 0.00?
5. **A closure with just its first date in the wrong year closes too much.** With a season of March
   2027, a closure from 2026-03-20 to 2027-03-22 takes 22 nights off sale in place of 3, with no
   warning. Should a closure that begins long before the seasons get one?

These named gaps were seen too, but the owner has already accepted them: one night at 100.00 sells
for 78.57 if its plan also serves "stay 4, pay 3", and of two plans with the same prices, the shorter
can be "exact" while the longer is "approximate".

## 2027-01-08, a second review, of what the first left out

**No bug was found.**

### What was tried
- Whether the two flat extra charges are the best pair, on about 22,000 random tariffs with up to 12
  guests. A separate search agreed on all 143,000 pairs, ties included. It tried every adult's charge
  where prices were a few hundred cents, and otherwise a sample, both near and far.
- 981 random tariffs of 2 to 4 rooms, with and without bands and a step. Each room got the same prices
  and summary as it does alone, and the examples were the largest of all the rooms', in order.
- Those tariffs rewritten to mean the same: lists reversed, offers and dates given twice, park fees
  split in two, last year's fees left in, and dates moved from around a leap day to the years 1, 1969,
  2100 and 9999. Only the two rewrites in items 1 and 2 below changed a price.
- Missing, repeated and odd options. `--out` as a named pipe, standard output, a private file and a
  file that can't grow, which kept its old contents. A full or closed standard output.
- 100 rooms (13 s), 30 plans (2 s), a midweek offer of 50 ranges for 12 adults (37 s), and a room of
  75,582 parties (108 s), all checked to 30 nights. None took over 42 MB.

### For the owner to decide
None of these broke a written rule. Items 1 to 3 have since been fixed.

1. **Nights on which nobody can earn an offer can still be discounted.** Take March 2027 at 400.00 a
   night, "stay 4, pay 3" for the 1st to 15th and the 25th to 26th, plans from 1 and 4 nights, and
   `check_up_to_nights` 4. The longer plan sells the 25th and 26th at 300.00, so 4 nights from the 24th
   cost 1,400.00 for the lodge's 1,600.00. The summary counts those gaps, but there's no warning. If
   the park fees from the 21st spell out that children pay the adult's fee, which changes no fee, the
   two nights go back to 400.00. Should a range that no checked stay can earn get a warning?
2. **The order of the offers can change prices.** Take the same month, rate and plans, checked to 7
   nights, with "stay 3, pay 2" for the 1st to 7th and "stay 4, pay 3" all month. The longer plan sells
   the first week at 300.00, or at 320.00 with the offers swapped, and its "most under" falls from
   233.34 to 133.34. The lodge's quotes are the same. README.md and NOTES.md don't say which offer
   wins when two save the same. Should the order matter?
3. **Two more slips reach the channel as "exact", with no warning.** A `percent` of 0.5, meant as a
   half, charges a child 2.00 where sharing is 400.00. A season whose amounts were all left at 0 gives
   the room away. Should those get warnings?
4. **A step can make a paying child free,** as README.md says. With sharing 400.00, children at 10%, no
   fees and a step of 100, the charge of 40.00 is written as 0.00. If room prices get the warning that
   the first review's item 4 asks about, should charges too?
5. **A large room with many offers takes minutes, and prints nothing meanwhile.** The example with a
   cottage for 12 adults, 20 offers of 61 days that start 15 days apart, and `check_up_to_nights` 30
   took 294 s. It isn't counted as a bug, since it needs two limits and an unlikely number of offers
   at once: 6 offers took 72 s, or 20 s at the default 14 nights. Does a real tariff come near it?
6. **A name that looks like a formula is written as it is,** such as `=1+1` or one that begins with
   `-10%`. That's right for the channel, but a spreadsheet may work it out. Do people open the CSV in
   one before they load it?
