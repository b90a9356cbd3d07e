# Notes

## Open questions for the owner
- **Which quotes decide whether a plan is exact?** Stays from its minimum to just below the next
  plan's, and any longer stay on which it's cheaper than every longer plan that could be booked.
  Guests are taken to choose the cheapest plan, and a tie counts against the longer one alone. So of
  two plans with the same prices, the shorter can be "exact" while the longer is "approximate",
  although a guest could book the same long stay on either. Holding a plan to every stay that it can
  sell is stricter, but then a plan for short stays would hardly ever be exact if there's an offer.
- **May a short stay get part of an offer that it hasn't earned?** It does if its plan is also meant
  for stays that earn it. With one plan, 100.00 a night and "stay 4, pay 3", one night sells at
  78.57. That's above the minimum and is reported as under, and a plan from 4 nights avoids it.
- **Must the extra adult's charge cover an adult's park fee where only teenagers can pay it?** That's
  a room whose `max_adults` are all included. It does, since the channel can't tell a teenager from
  one adult too many. So if the park asks 200 for an adult, a teenager for whom the lodge asks 100
  in all is charged 200. The alternative is to trust `max_adults`, and cover the teenager's fee only.
- **What is the "stated minimum"?** It's taken as an amount for each room and night, set by season,
  that the lodge keeps after park fees. A stay's minimum is the sum over its nights, free ones too.
- **What if the lodge's own rate or offer goes below that minimum?** The minimum wins, on both
  sides. So a minimum above the single rate raises what a single guest is quoted, and the report
  shows no difference for it.
- **Does the channel collect park fees?** It has no field for them, so they're inside its prices.
  Commission and taxes aren't modelled, so a lodge that pays them has to allow for it in its minimum.
- **Does one adult with children pay the single supplement?** Yes, unless a child pays the full rate.
  So in the example's tent in February, an adult and a child of 15 pay 775.00 before park fees, and
  two adults pay 760.00.
- **What is the best fit?** The room price follows the adults that it includes, so that singles and
  families never pull a couple's price away. The extra guest charges are fitted to all parties.
- **Who chooses the plans?** The tariff names them and their minimum stays. Only prices are fitted.

## Rules that must always hold
1. No checked stay sells below the lodge's minimum.
2. Park fees are never discounted: every guest pays them in full for every night, even a free one.
3. Every open date has exactly one price for each room and plan, and a closed date has none.
4. Joining dates never changes the price of a date.
5. A plan is called exact only if every checked quote matches to the cent.
6. The differences in the report are those of the prices that were written.

## Other rules
- A child's rate is rounded to the cent for each night, with halves going up.
- Only nights within an offer's dates count toward it, and the cheapest of those are free.
- Offers don't combine. A stay gets the one that saves the most.
- A party has at least one adult, and takes one room.
- On the channel, adults take the included places first, and a child above its age limit is charged
  as an adult. `max_adults` counts only those who are 18 or over.
- Each extra guest charge covers the highest park fee of any age that the channel charges it for, so
  an infant whom the lodge takes free may still be charged. A charge that no party pays is set to
  just that fee.
- The room price covers an adult's park fee for the first included place, and the highest fee of any
  age for each of the others.
- Ages in the same band for the lodge, the park and the channel count as one party, which the report
  shows at the oldest age.
- A room with over 100,000 such parties is refused, as one for 12 adults is with 8 groups of ages.
- A stay that's shorter than every plan's minimum can't be sold on the channel, so it isn't checked
  or counted.
- A night that none of a plan's stays can include still gets a price: that of other nights with the
  same rate, fees and offers, or else one with no offer taken off. A plan with no stay at all is
  reported as "not checked".
- An offer or a closure whose dates miss every season is accepted, and changes nothing.
- Names are compared just as they're written, so "Tent" and "tent" are two rooms.
- The mean gap is rounded up, so that only an exact plan shows 0.00.
- A tariff with an unknown field is refused, and so is an `--out` that names the tariff.
