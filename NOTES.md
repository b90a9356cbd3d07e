# Notes

## Open questions for the owner
- **What is the "stated minimum"?** It's taken as an amount for each room and night, set by season,
  that the lodge keeps after park fees. A stay's minimum is the sum over its nights, free ones too.
- **What if the lodge's own rate or offer goes below that minimum?** The minimum wins, on both
  sides. So a minimum above the single rate raises what a single guest is quoted.
- **Does the channel collect park fees?** It has no field for them, so they're inside its prices.
  Commission and taxes aren't modelled, so a lodge that pays them has to allow for it in its minimum.
- **Does one adult with children pay the single supplement?** Yes, unless a child pays the full rate.
- **What is the best fit?** The room price follows the adults that it includes, so that singles and
  families never pull a couple's price away. The extra guest charges are fitted to all parties.
- **Who chooses the plans?** The tariff names them and their minimum stays. Only prices are fitted.
- **Which quotes decide whether a plan is exact?** Stays from its minimum to just below the next
  plan's, and any longer stay on which it's cheaper than every longer plan that could be booked.
  Guests are taken to choose the cheapest plan, so a dearer, shorter one isn't held to that stay.

## Rules that must always hold
1. No checked stay sells below the lodge's minimum.
2. Park fees are never discounted: every guest pays them in full for every night, even a free one.
3. Every open date has exactly one price for each room and plan, and a closed date has none.
4. Joining dates never changes the price of a date.
5. A plan is called exact only if every checked quote matches to the cent.
6. The differences in the report are those of the prices that were written.

## Other rules
- A child's rate is rounded to the cent for each night, with halves going up.
- Only nights within an offer's dates count toward it, and the cheapest of those are free.
- Offers don't combine. A stay gets the one that saves the most.
- A party has at least one adult, and takes one room.
- On the channel, adults take the included places first, and a child above its age limit is charged
  as an adult. `max_adults` counts only those who are 18 or over.
- Each extra guest charge covers the highest park fee of anyone who could pay it, so an infant whom
  the lodge takes free may still be charged. A charge that no party pays is set to just that fee.
- The room price covers an adult's park fee for the first included place, and the highest fee of any
  age for each of the others.
- Ages in the same band for the lodge, the park and the channel count as one party, which the report
  shows at the oldest age.
- A stay that's shorter than every plan's minimum can't be sold on the channel, so it isn't checked
  or counted.
- A room with over 100,000 such parties is refused.
- A night that none of a plan's stays can include still gets a price, with no offer taken off. A plan
  with no stay at all is reported as "not checked".
- The mean gap is rounded up, so that only an exact plan shows 0.00.
- A tariff with an unknown field is refused, and so is an `--out` that names the tariff.
