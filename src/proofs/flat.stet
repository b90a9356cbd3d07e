part of flat

// The room price pays for the minimum and for the park fees of whoever takes its places, the first
// of whom is an adult. Each extra guest's charge pays for that guest's park fee.
pub spec fn are_safe(prices: FlatPrices, terms: Terms, counting: Counting) -> Bool {
  others = counting.included_guests - 1
  prices.room >= terms.rate.minimum + terms.adult_fee * counting.included_guests
    and prices.extra_adult >= terms.adult_fee
    and every age in 0..adult_age {
      charge = if age <= counting.child_up_to_age { prices.extra_child } else { prices.extra_adult }
      charge >= terms.child_fee(age)
        and prices.room >= terms.rate.minimum + terms.adult_fee + terms.child_fee(age) * others
    }
}

// Some party that just fills the included places has park fees of this many cents.
pub spec fn are_included_fees(cents: Int, terms: Terms, counting: Counting) -> Bool {
  any party: Party {
    party.adults + party.children.size == counting.included_guests
      and stated.park_fees(terms.adult_fee, terms.child_fees, party) == cents
  }
}

// Each price is safe, and a cent less wouldn't be.
pub spec fn are_lowest(prices: FlatPrices, terms: Terms, counting: Counting) -> Bool {
  older = counting.child_up_to_age + 1
  teenager_fee = stated.highest_fee(terms.adult_fee, terms.child_fees, older, adult_age)
  are_safe(prices, terms, counting)
    and are_included_fees(prices.room.units - terms.rate.minimum.units, terms, counting)
    and prices.extra_child.units == stated.highest_fee(terms.adult_fee, terms.child_fees, 0, older)
    and prices.extra_adult.units == max(terms.adult_fee.units, teenager_fee)
}

// An adult takes the first included place, and guests who each pay `fee` take the others.
proof fn someone_fills_the_places(terms: Terms, counting: Counting, fee: Int) {
  require fee == terms.adult_fee.units or any age in 0..adult_age {
    stated.child_fee(terms.adult_fee, terms.child_fees, age) == fee
  }

  spec others = counting.included_guests - 1
  claim are_included_fees(terms.adult_fee.units + fee * others, terms, counting)

  prove stated.park_fees(terms.adult_fee, terms.child_fees, Party { adults: others + 1 })
    == terms.adult_fee.units * (others + 1)
  ages = range_list(0, adult_age)
  if ages.first_where(one => stated.child_fee(terms.adult_fee, terms.child_fees, one) == fee)
      is some(age) {
    family = Party { adults: 1, children: List.filled(others, age) }
    prove stated.park_fees(terms.adult_fee, terms.child_fees, family)
      == terms.adult_fee.units + fee * others
  }
}

// Whoever books, the lodge can pay every guest's park fee in full and still keep its minimum.
proof fn safe_flat_prices_never_undersell(
  prices: FlatPrices,
  terms: Terms,
  counting: Counting,
  party: Party,
) {
  require are_safe(prices, terms, counting)

  spec fees = stated.park_fees(terms.adult_fee, terms.child_fees, party)
  claim stated.flat_night(prices, counting.included_guests, counting.child_up_to_age, party)
    >= fees + terms.rate.minimum.units

  // After the first adult's, no guest's fee is more than an included place allows for, or than
  // that guest's extra charge.
  others = counting.included_guests - 1
  for_others = prices.room.units - terms.rate.minimum.units - terms.adult_fee.units
  place = if others > 0 {
    for_others / others
  } else {
    max(prices.extra_adult.units, prices.extra_child.units)
  }

  adult = min(prices.extra_adult.units, place)
  child = min(prices.extra_child.units, place)
  prove 0 <= terms.adult_fee.units <= adult
  prove 0 <= terms.child_fee(0).units <= child
  fees_are_at_most(terms, party.children, counting.child_up_to_age, adult, child)

  children = party.children.count(age => age <= counting.child_up_to_age)
  adults = party.adults + party.children.size - children
  prove fees <= terms.adult_fee.units + adult * (adults - 1) + child * children

  extras = counting.extras(party)
  prove adult * (adults - 1 - extras.adults) + child * (children - extras.children)
    <= place * others
  prove adult * extras.adults <= prices.extra_adult.units * extras.adults
  prove child * extras.children <= prices.extra_child.units * extras.children
}

proof fn fees_are_at_most(terms: Terms, ages: [ChildAge], oldest: Int, adult: Int, child: Int) {
  require every age in ages {
    terms.child_fee(age).units <= if age <= oldest { child } else { adult }
  }

  spec children = ages.count(age => age <= oldest)
  claim ages.sum(age => stated.child_fee(terms.adult_fee, terms.child_fees, age))
    <= adult * (ages.size - children) + child * children

  if ages.size > 0 {
    fees_are_at_most(terms, ages[..ages.size - 1], oldest, adult, child)
  }
}

pub proof fn safe_flat_prices_cover_costs(
  tariff: Tariff,
  room: Room,
  terms: Terms,
  counting: Counting,
  prices: FlatPrices,
  day: Int,
) {
  require terms.apply_on(tariff, room, day)
  require stated.scheme_for(tariff, room) == :flat(counting) and are_safe(prices, terms, counting)
  claim stated.covers_costs(tariff, room, :flat(prices), day)
  claim stated.are_each_enough(tariff, room, :flat(prices), day)

  prove every party: Party {
    stated.flat_night(prices, counting.included_guests, counting.child_up_to_age, party)
      >= stated.park_fees(terms.adult_fee, terms.child_fees, party) + terms.rate.minimum.units
  } by {
    safe_flat_prices_never_undersell(prices, terms, counting, party)
  }
}

pub proof fn enough_flat_prices_cover_costs(
  tariff: Tariff,
  room: Room,
  terms: Terms,
  counting: Counting,
  prices: FlatPrices,
  day: Int,
) {
  require stated.scheme_for(tariff, room) == :flat(counting) and terms.apply_on(tariff, room, day)
  require stated.are_each_enough(tariff, room, :flat(prices), day)
  claim stated.covers_costs(tariff, room, :flat(prices), day)

  prove stated.is_enough(tariff, room, :room, prices.room.units, day)
  prove stated.is_enough(tariff, room, :extra(:adult), prices.extra_adult.units, day)
  prove stated.is_enough(tariff, room, :extra(:child), prices.extra_child.units, day)

  lowest = lowest_flat_prices(terms, counting)
  prove prices.room >= lowest.room
  safe_flat_prices_cover_costs(tariff, room, terms, counting, prices, day)
}
