# Notes

## Open questions for the owner
- **What is the "stated minimum"?** It's taken as an amount for each room and night, set by season,
  that the lodge keeps after park fees. A stay's minimum is the sum over its nights, free ones too.
- **What if the lodge's own offer goes below that minimum?** The minimum wins, on both sides.
- **Does the channel collect park fees?** It has no field for them, so they're inside its prices.
  Commission and taxes aren't modelled, so a lodge that pays them has to allow for it in its minimum.
- **Does one adult with children pay the single supplement?** Yes, unless a child pays the full rate.
- **What is the best fit?** The room price follows the adults that it includes, so that singles and
  families never pull a couple's price away. The extra guest charges are fitted to all parties.
- **Who chooses the plans?** The tariff names them and their minimum stays. Only prices are fitted.

## Rules that must always hold
1. No checked stay sells below the lodge's minimum.
2. Park fees are never discounted: every guest pays them in full for every night, even a free one.
3. Every open date has exactly one price for each room and plan, and a closed date has none.
4. Joining dates never changes the price of a date.
5. A plan is called exact only if every checked quote matches to the cent.
6. The differences in the report are those of the prices that were written.
