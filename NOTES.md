# Notes

## Open questions for the owner
None.

## Rules that must always hold
1. No checked stay sells below the lodge's minimum.
2. Park fees are never discounted: every guest pays them in full for every night, even a free one.
3. Every open date has exactly one price for each room and plan, and a closed date has none. Joining
   dates never changes a date's price.
4. A plan is called exact only if every stay that it answers for matches to the cent. That verdict,
   and the differences in the report, are those of the prices that were written.
5. Each warning is given just when README.md's table says, and never changes a price, a verdict or
   the exit code.
6. A night that's in no checked stay that earns an offer is priced as if left out of that offer's
   dates. So one that helps to earn none has the prices that it would have with no offers.
7. No price depends on the order of the offers.
8. With `round_to`, every price is written as a multiple of the step, less than one step from what it
   would be without. That multiple is the nearest, with halves going up, unless it's below the
   minimum and park fees that the price has to cover. Then it's the next one up.
9. With `age_bands`, a night that helps to earn no offer costs adults alone just what the lodge asks
   for it, before any rounding, unless a teenager's higher park fee forces it up. A teenager is a
   child whom the channel counts as an adult.
10. With `age_bands`, on a night when the lodge and the park take every age in a band free, its
    charge is 0.00, whatever makes it free, even a sharing rate of 0.00.

## Other rules

### The lodge's quote
- A stay's minimum is the sum over its nights, free ones too. It wins over the lodge's rates and
  offers.
- Commission and taxes aren't modelled, so a lodge that pays them has to allow for it in its minimum.
- One adult with children pays the single supplement, unless a child pays the full rate. So an adult
  and a child can pay more than two adults.
- A child's rate is rounded to the cent for each night, with halves going up.
- Of the nights within an offer's dates, the cheapest are the free ones.
- Offers are compared by what they save before the minimum, even if it makes their totals equal. A
  stay still earns an offer that another beats.

### The channel's prices
- A stay can get part of an offer that it hasn't earned, if its plan is also fitted to stays that
  earn it. With one plan, 100.00 a night and "stay 4, pay 3", one night sells at 78.57.
- Rule 6 goes by all the checked stays, whatever their plan. So a night that only a long stay can use
  for an offer may be discounted on a shorter plan too.
- A night that none of a plan's stays can include still gets a price: that of other nights with the
  same rate, fees and offers, or else one with no offer taken off.
- A guest's charge covers its park fee even if no party that fits the room pays it, with `round_to`
  or without.

### With `child_up_to_age`
- The channel charges an older child as an adult, and adults take the included places first.
- The room price covers an adult's park fee for the first included place, and the highest fee of any
  age for each of the others.
- Each extra charge covers the highest park fee of any age that the channel charges it for. So an
  infant whom the lodge takes free may still be charged, and the extra adult's charge covers an
  adult's fee even where only teenagers can pay it. A charge that no party pays is fitted to just
  that fee.
- Rounding can move a couple's round total. A step of 10 takes 485.00 + 275.00 to 490.00 + 280.00.

### With `age_bands`
- Each number of adults is priced on its own, so two can cost less than one, as at the lodge.
- A place beyond `max_adults` has to cover only a teenager's park fee, even if an adult's is higher.

### The report
- Ages in the same band for the lodge, the park and the channel count as one party, which the report
  shows at the oldest age. With age bands or without, a room with over 100,000 such parties is
  refused, as one for 12 adults is with 8 groups of ages.
- The mean gap is rounded up, so that only an exact plan shows 0.00.

### The tariff and the command line
- Names are compared just as they're written, so "Tent" and "tent" are two rooms.
- A tariff is refused if it has an unknown field, or a null for `age_bands`, `child_up_to_age`,
  `included_guests` or `round_to`.
- An `--out` that names the tariff is refused.
- A closed output pipe ends the command with exit code 141.
