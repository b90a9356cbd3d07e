part of fit

// The night's full price, or less if it helps to earn one of the offers.
spec fn is_spread(cost: NightCost, price: Money, offer_count: Int) -> Bool {
  full = max(cost.rate.units, cost.minimum.units) + cost.park_fees.units
  price.units == full or price.units < full and cost.offers.any(offer => offer < offer_count)
}

spec fn are_spread(checks: Checks, costs: [NightCost], counts: [Map<Money, Int>]) -> Bool {
  counts.size == costs.size and every terms, cost in costs {
    every price, _ in counts[terms] { is_spread(cost, price, checks.tariff.offers.size) }
  }
}

// The same, in the tariff's own terms.
spec fn is_typical(checks: Checks, party: Party, night: Night, price: Money) -> Bool {
  day = night.date.day_number()
  full = stated.lodge_night(checks.tariff, checks.room, party, day).full_price()
  price.units == full or price.units < full and stated.helps_earn_any(checks.tariff, day)
}

proof fn spread_is_typical(
  checks: Checks,
  party: Party,
  night: Night,
  cost: NightCost,
  price: Money,
) {
  spec count = checks.tariff.offers.size

  require cost.as_stated(count) == checks.night_for(party, night.date.day_number())
  require is_spread(cost, price, count)

  claim is_typical(checks, party, night, price)

  if cost.offers.first_where(offer => offer < count) is some(offer) {
    prove cost.as_stated(count).offers[offer]
  }
}

proof fn floor_is_needed(
  checks: Checks,
  terms: Terms,
  counting: Counting,
  prices: FlatPrices,
  day: Int,
) {
  require terms.apply_on(checks.tariff, checks.room, day)
  require checks.scheme == :flat(counting)
  claim if are_included_fees(prices.room.units - terms.rate.minimum.units, terms, counting) {
    stated.is_room_price_needed(checks.tariff, checks.room, counting, prices, day)
  }
}

proof fn needed_by_a_party(
  checks: Checks,
  counting: Counting,
  targets: [Target],
  prices: FlatPrices,
  night: Night,
  extra: Extra,
) {
  spec included = counting.included_guests
  spec oldest = counting.child_up_to_age

  require targets.size == checks.parties.size
  require every at, weighted in checks.parties {
    is_typical(checks, weighted.party, night, targets[at].price)
      and targets[at].extras.adults == stated.extra_adults(included, oldest, weighted.party)
      and targets[at].extras.children == stated.extra_children(included, oldest, weighted.party)
  }

  claim if is_needed(targets, prices, extra) {
    stated.is_charge_needed(
      checks.tariff,
      checks.room,
      counting,
      prices,
      night.date.day_number(),
      extra,
    )
  }
}
