# Notes

## Open questions for the owner
None.

## Rules that must always hold
1. No checked stay sells below the lodge's minimum.
2. Park fees are never discounted: every guest pays them in full for every night, even a free one.
3. Every open date has exactly one price for each room and plan, and a closed date has none.
4. Joining dates never changes the price of a date.
5. A plan is called exact only if every checked quote matches to the cent.
6. The differences in the report are those of the prices that were written.
7. If the minimum is above what some party would pay for an open night before offers and park fees,
   the report warns of that room and season, and otherwise it doesn't.
8. An offer that no checked stay earns is always named in a warning.
9. Each warning is given just when README.md's table says, and never changes a price, a verdict or
   the exit code.
10. With `age_bands`, a night that helps to earn no offer costs adults alone just what the lodge
    asks for that night, unless a teenager's higher park fee forces it up. With `round_to`, it costs
    that price, rounded by rule 13.
11. With `age_bands`, on a night when the lodge and the park take every age in a band free, its
    charge is 0.00, whatever makes it free, even a sharing rate of 0.00. The owner has settled this.
12. With `round_to`, every price that's written is a multiple of the step, and less than one step
    from what it would be without. So 0.00 stays 0.00.
13. That multiple is the nearest, with halves going up, unless it's below the minimum and park fees
    that the price has to cover. Then it's the next one up. The owner has settled this.
14. A night that's in no checked stay that earns an offer is priced as if left out of that offer's
    dates. So one that helps to earn none has the prices that it would have with no offers.
15. No price depends on the order of the offers.

## Other rules
- "Exact" covers the stays that a plan answers for: those from its minimum to just below the next
  plan's, and any longer stay on which it's cheaper than every longer plan that could be booked. A
  tie counts against the longer plan alone, so of two plans with the same prices, the shorter can be
  "exact" while the longer is "approximate".
- A short stay gets part of an offer that it hasn't earned, if its plan is also meant for stays that
  earn it. With one plan, 100.00 a night and "stay 4, pay 3", one night sells at 78.57.
- The stated minimum is an amount for each room and night, set by season, that the lodge keeps after
  park fees. A stay's minimum is the sum over its nights, free ones too.
- The minimum wins over the lodge's rates and offers, in its own quote and in the channel's.
- Park fees are inside the channel's prices. Commission and taxes aren't modelled, so a lodge that
  pays them has to allow for it in its minimum.
- One adult with children pays the single supplement, unless a child pays the full rate. So an adult
  and a child can pay more than two adults.
- The tariff names the plans and their minimum stays. Only prices are fitted.
- A child's rate is rounded to the cent for each night, with halves going up.
- Only nights within an offer's dates count toward it, and the cheapest of those are free.
- Offers are compared by what they save before the minimum, even if it makes their totals equal.
- A party has at least one adult, and takes one room.
- The channel charges a child above its age limit, or its last band, as an adult. Rule 10's
  "teenager" is any such child. `max_adults` counts only those who are 18 or over.
- Ages in the same band for the lodge, the park and the channel count as one party, which the report
  shows at the oldest age.
- A room with over 100,000 such parties is refused, as one for 12 adults is with 8 groups of ages.
- A stay that's shorter than every plan's minimum can't be sold on the channel, so it isn't checked
  or counted.
- A night that none of a plan's stays can include still gets a price: that of other nights with the
  same rate, fees and offers, or else one with no offer taken off. A plan with no stay at all is
  reported as "not checked".
- An offer or a closure whose dates miss every season is accepted, and changes no price.
- The report warns of each range of an offer that holds no open date, and of each closure that ends
  before all the seasons or begins after them. A closure in a gap between seasons gets no warning.
- A checked stay can earn an offer that saves it nothing, or that another offer beats.
- Rule 14 goes by all the checked stays, whatever their plan. So a night that only a long stay can
  use for an offer may be discounted on a shorter plan too.
- A child band's small `percent` is warned of even if no room has a place for a child.
- Names are compared just as they're written, so "Tent" and "tent" are two rooms.
- The mean gap is rounded up, so that only an exact plan shows 0.00.
- A tariff with an unknown field is refused, and so is an `--out` that names the tariff.
- A closed output pipe ends the command with exit code 141.

### With `child_up_to_age`
- The extra adult's charge always covers an adult's park fee, even where only teenagers can pay it.
- The room price follows the adults that it includes, so that singles and families never pull a
  couple's price away. The extra guest charges are fitted to all parties.
- On the channel, adults take the included places first.
- Each extra guest charge covers the highest park fee of any age that the channel charges it for, so
  an infant whom the lodge takes free may still be charged. A charge that no party pays is set to
  just that fee.
- The room price covers an adult's park fee for the first included place, and the highest fee of any
  age for each of the others.

### With `age_bands`
- Each number of adults is priced on its own, so two can cost less than one, as at the lodge.
- A place beyond `max_adults` has to cover only a teenager's park fee, even if an adult's is higher.
- A tariff with neither `age_bands` nor `child_up_to_age` is refused, and so is a null for either
  or for `included_guests`.

### With `round_to`
- Each guest's charge covers that guest's park fee by itself, even if the room's price has enough to
  spare. The owner has settled this.
- A charge is kept at or above its park fee even if no party that fits the room pays it.
- Each price is rounded on its own, even where that moves a couple's round total. Without
  `age_bands`, a step of 10 takes 485.00 + 275.00 to 490.00 + 280.00. The owner has settled this.
- A null for `round_to` is refused.
