// How low a price may be: it has to cover the minimum and the park fees.
part of stated

// Any party at all pays that date's park fees in full, and its season's minimum on top. With age
// bands, it has to fit the room, or there may be no price for its number of adults.
pub spec fn covers_costs(tariff: Tariff, room: Room, prices: Prices, day: Int) -> Bool {
  is_unambiguous(tariff, day)
    and rate_on(tariff, room, day) is some(rate)
    and fees_on(tariff, day) is some(fees)
    and scheme_for(tariff, room) is some(scheme)
    and every party: Party {
      if scheme is :flat(_) or fits(room, party) {
        channel_night(scheme, prices, party)
          >= park_fees(fees.adult, fees.children, party) + rate.minimum.units
      }
    }
}

// A room price has to cover the minimum and the park fees of any party that just fills its places,
// and a charge has to cover the park fee of any guest that it's for.
pub spec fn is_enough(tariff: Tariff, room: Room, column: Column, cents: Int, day: Int) -> Bool {
  opaque
  rate = rate_on(tariff, room, day) else return false
  fees = fees_on(tariff, day) else return false
  scheme = scheme_for(tariff, room) else return false
  match (scheme, column) {
    (:flat(counting), :room) => every party: Party {
      if party.adults + party.children.size == counting.included_guests {
        cents >= park_fees(fees.adult, fees.children, party) + rate.minimum.units
      }
    }
    (:flat(counting), :extra(:adult)) => cents >= fees.adult.units
      and cents >= highest_fee(fees.adult, fees.children, counting.child_up_to_age + 1, adult_age)
    (:flat(counting), :extra(:child)) =>
      cents >= highest_fee(fees.adult, fees.children, 0, counting.child_up_to_age + 1)
    (:banded(bands), :adults(counted)) => every party: Party {
      if books_as_adults(room, bands, party, counted) {
        cents >= park_fees(fees.adult, fees.children, party) + rate.minimum.units
      }
    }
    (:banded(bands), :band(band)) => every age in 0..adult_age {
      if band_of(bands, age) == band { cents >= child_fee(fees.adult, fees.children, age) }
    }
    else => false
  }
}

pub spec fn are_each_enough(tariff: Tariff, room: Room, prices: Prices, day: Int) -> Bool {
  opaque
  every column: Column {
    if cents_in(prices, column) is some(cents) { is_enough(tariff, room, column, cents, day) }
  }
}

pub spec fn never_undersells(tariff: Tariff, room: Room, rows: [Row]) -> Bool {
  every row in rows {
    every day: Int {
      if is_in_row(row, day) {
        covers_costs(tariff, room, row.prices, day)
          and are_each_enough(tariff, room, row.prices, day)
      }
    }
  }
}
