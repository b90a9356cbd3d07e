part of banded_fit

// On this night, the price for that many adults is between its floor and its ceiling.
spec fn suits_adults(
  checks: Checks,
  bands: AgeBands,
  counted: Guests,
  night: Night,
  price: Money,
) -> Bool {
  opaque
  terms = checks.calendar.terms.get(night.terms) else return false
  day = night.date.day_number()
  asked = stated.lodge_night(checks.tariff, checks.room, Party { adults: counted }, day)
  banded.is_safe_for_adults(terms, bands, checks.room, counted, price)
    and stated.is_fair_for_adults(checks.tariff, checks.room, bands, counted, price.units, day)
    and (counted > checks.room.max_adults
      or price.units == asked.full_price()
      or stated.helps_earn_any(checks.tariff, day)
      or counted > 1 and stated.has_dear_teenager(terms.adult_fee, terms.child_fees, bands))
}

proof fn higher_suits_adults(
  checks: Checks,
  bands: AgeBands,
  counted: Guests,
  night: Night,
  typical: Money,
  lowest: Money,
) {
  spec adults = min(counted, checks.room.max_adults)
  spec party = Party { adults, children: List.filled(counted - adults, ChildAge(17)) }

  require is_typical(checks, party, night, typical)
  require checks.calendar.terms.get(night.terms) is some(terms)
    and terms.apply_on(checks.tariff, checks.room, night.date.day_number())
    and banded.is_lowest_for_adults(terms, bands, checks.room, counted, lowest)

  claim suits_adults(checks, bands, counted, night, max(typical, lowest))
}

spec fn prices_at(rooms: [List<Money>], terms: Int) -> [Money] {
  rooms.map(by_terms => by_terms.get(terms) else 0)
}

// With this much on top of their room, some adults with one child pay no more than in full.
spec fn is_added(checks: Checks, ages: Ages, rooms: [Money], night: Night, added: Money) -> Bool {
  opaque
  any party: Party {
    asked = stated.lodge_night(checks.tariff, checks.room, party, night.date.day_number())
    stated.fits(checks.room, party)
      and party.children.size == 1
      and ages.youngest <= party.children[0] <= ages.oldest
      and stated.cents_at(rooms, party.adults - 1) + added.units <= asked.full_price()
  }
}

spec fn are_added(
  checks: Checks,
  ages: Ages,
  rooms: [List<Money>],
  counts: [Map<Money, Int>],
) -> Bool {
  counts.size == checks.calendar.terms.size and every night in checks.calendar.nights {
    every added, _ in counts[night.terms] {
      is_added(checks, ages, prices_at(rooms, night.terms), night, added)
    }
  }
}

spec fn cost_nothing(bands: [ChildBand], terms: Terms, from: Int, to: Int) -> Bool {
  every age in from..to {
    stated.child_rate(bands, terms.rate, age) == 0
      and stated.child_fee(terms.adult_fee, terms.child_fees, age) == 0
  }
}

// On this night, the band's charge is between its floor and its ceiling.
spec fn suits_band(
  checks: Checks,
  bands: AgeBands,
  band: Int,
  rooms: [Money],
  night: Night,
  charge: Money,
) -> Bool {
  opaque
  terms = checks.calendar.terms.get(night.terms) else return false
  day = night.date.day_number()
  banded.is_safe_for_band(terms, bands, band, charge)
    and stated.is_fair_for_band(checks.tariff, checks.room, bands, band, rooms, charge.units, day)
    and (charge == 0 or not stated.is_free_band(checks.tariff, checks.room, bands, band, day))
}

proof fn charge_suits_band(
  checks: Checks,
  bands: AgeBands,
  band: Int,
  ages: Ages,
  rooms: [Money],
  night: Night,
  terms: Terms,
  charge: Money,
) {
  spec end = ages.oldest + 1

  require checks.calendar.terms.get(night.terms) == terms
  require terms.apply_on(checks.tariff, checks.room, night.date.day_number())
  require ages.youngest < end and every age in 0..adult_age {
    (stated.band_of(bands, age) == band) == (ages.youngest <= age < end)
  }

  require banded.is_safe_for_band(terms, bands, band, charge)
  require charge.units == stated.highest_fee(terms.adult_fee, terms.child_fees, ages.youngest, end)
    or is_added(checks, ages, rooms, night, charge)
      and not cost_nothing(checks.tariff.child_bands, terms, ages.youngest, end)

  claim suits_band(checks, bands, band, rooms, night, charge)
}

// `at` is a position in the calendar's terms.
proof fn banded_are_within_bounds(checks: Checks, bands: AgeBands, at: Size, prices: BandedPrices) {
  require checks.scheme == :banded(bands) and at < checks.calendar.terms.size
  require prices.adults.size == most_adults(bands, checks.room)
    and prices.children.size == bands.size
  require every night in checks.calendar.nights {
    if night.terms == at {
      every others, price in prices.adults { suits_adults(checks, bands, others + 1, night, price) }
        and every band, charge in prices.children {
          suits_band(checks, bands, band, prices.adults, night, charge)
        }
    }
  }

  claim checks.are_within_bounds(:banded(prices), at)

  terms = checks.calendar.terms[at]
  prove every night in checks.calendar.nights {
    if night.terms == at {
      day = night.date.day_number()
      stated.covers_costs(checks.tariff, checks.room, :banded(prices), day)
        and stated.are_each_enough(checks.tariff, checks.room, :banded(prices), day)
        and stated.are_banded_prices_fair(checks.tariff, checks.room, bands, prices, day)
    }
  } by {
    day = night.date.day_number()
    banded.safe_banded_prices_cover_costs(checks.tariff, checks.room, terms, bands, prices, day)
    prove every adults in 1..checks.room.max_adults + 1 {
      suits_adults(checks, bands, adults, night, prices.adults[adults - 1])
        and stated.banded_night(prices, bands, Party { adults }) == prices.adults[adults - 1].units
    }
  }
}
