part of typical

// The night's full price, or less if it helps to earn one of the offers.
spec fn is_spread(cost: NightCost, price: Money, offer_count: Int) -> Bool {
  full = max(cost.rate.units, cost.minimum.units) + cost.park_fees.units
  price.units == full or price.units < full and cost.offers.any(offer => offer < offer_count)
}

spec fn are_spread(checks: Checks, costs: [NightCost], counts: [Map<Money, Int>]) -> Bool {
  counts.size == costs.size and every terms, cost in costs {
    every price, _ in counts[terms] { is_spread(cost, price, checks.tariff.offers.size) }
  }
}

// The same, in the tariff's own terms.
pub spec fn is_typical(checks: Checks, party: Party, night: Night, price: Money) -> Bool {
  day = night.date.day_number()
  full = stated.lodge_night(checks.tariff, checks.room, party, day).full_price()
  price.units == full or price.units < full and stated.helps_earn_any(checks.tariff, day)
}

proof fn spread_is_typical(
  checks: Checks,
  party: Party,
  night: Night,
  cost: NightCost,
  price: Money,
) {
  spec count = checks.tariff.offers.size

  require cost.as_stated(count) == checks.night_for(party, night.date.day_number())
  require is_spread(cost, price, count)

  claim is_typical(checks, party, night, price)

  if cost.offers.first_where(offer => offer < count) is some(offer) {
    prove cost.as_stated(count).offers[offer]
  }
}
