part of flat_fit

// There's a target for each party, with its typical price for this night.
spec fn are_typical(checks: Checks, counting: Counting, targets: [Target], night: Night) -> Bool {
  included = counting.included_guests
  oldest = counting.child_up_to_age
  targets.size == checks.parties.size and every at, weighted in checks.parties {
    is_typical(checks, weighted.party, night, targets[at].price)
      and targets[at].extras.adults == stated.extra_adults(included, oldest, weighted.party)
      and targets[at].extras.children == stated.extra_children(included, oldest, weighted.party)
  }
}

proof fn floor_is_needed(
  checks: Checks,
  terms: Terms,
  counting: Counting,
  prices: FlatPrices,
  day: Int,
) {
  require terms.apply_on(checks.tariff, checks.room, day)
  require checks.scheme == :flat(counting)
  claim if are_included_fees(prices.room.units - terms.rate.minimum.units, terms, counting) {
    stated.is_room_price_needed(checks.tariff, checks.room, counting, prices, day)
  }
}

proof fn needed_by_a_party(
  checks: Checks,
  counting: Counting,
  targets: [Target],
  prices: FlatPrices,
  night: Night,
  extra: Extra,
) {
  require are_typical(checks, counting, targets, night)
  claim if is_needed(targets, prices, extra) {
    stated.is_charge_needed(
      checks.tariff,
      checks.room,
      counting,
      prices,
      night.date.day_number(),
      extra,
    )
  }
}

// `at` is a position in the calendar's terms, and `typical` is the included adults' price for them.
proof fn flat_are_within_bounds(
  checks: Checks,
  counting: Counting,
  at: Size,
  targets: [Target],
  typical: Money,
  lowest: FlatPrices,
  prices: FlatPrices,
) {
  require checks.scheme == :flat(counting) and at < checks.calendar.terms.size
  require flat.are_lowest(lowest, checks.calendar.terms[at], counting)
  require every night in checks.calendar.nights {
    if night.terms == at {
      are_typical(checks, counting, targets, night)
        and is_typical(checks, Party { adults: counting.included_guests }, night, typical)
    }
  }

  require prices.room == max(typical, lowest.room)
  require prices.extra_adult >= lowest.extra_adult and prices.extra_child >= lowest.extra_child
  require prices.extra_adult == lowest.extra_adult or is_needed(targets, prices, :adult)
  require prices.extra_child == lowest.extra_child or is_needed(targets, prices, :child)

  claim checks.are_within_bounds(:flat(prices), at)

  terms = checks.calendar.terms[at]
  prove every night in checks.calendar.nights {
    if night.terms == at {
      day = night.date.day_number()
      stated.covers_costs(checks.tariff, checks.room, :flat(prices), day)
        and stated.are_each_enough(checks.tariff, checks.room, :flat(prices), day)
        and stated.are_flat_prices_fair(checks.tariff, checks.room, counting, prices, day)
    }
  } by {
    day = night.date.day_number()
    flat.safe_flat_prices_cover_costs(checks.tariff, checks.room, terms, counting, prices, day)

    // The room price is the included adults' own, or else a floor that some party needs.
    floor_is_needed(checks, terms, counting, prices, day)

    // Each target is at most the lodge's full price for that party.
    needed_by_a_party(checks, counting, targets, prices, night, :adult)
    needed_by_a_party(checks, counting, targets, prices, night, :child)
  }
}
