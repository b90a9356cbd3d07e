// How far a fitted price may be from the lodge's own, either way, before it's rounded.
part of stated

// Some party that fits the room pays this charge, and at a cent less would be under its full price.
pub spec fn is_charge_needed(
  tariff: Tariff,
  room: Room,
  counting: Counting,
  prices: FlatPrices,
  day: Int,
  extra: Extra,
) -> Bool {
  included = counting.included_guests
  oldest = counting.child_up_to_age
  any party: Party {
    times = match extra {
      :adult => extra_adults(included, oldest, party)
      :child => extra_children(included, oldest, party)
    }

    fits(room, party)
      and times > 0
      and flat_night(prices, included, oldest, party) - times
        < lodge_night(tariff, room, party, day).full_price()
  }
}

// At a cent less, some party that fits the room wouldn't pay its park fees and the minimum.
pub spec fn is_room_price_needed(
  tariff: Tariff,
  room: Room,
  counting: Counting,
  prices: FlatPrices,
  day: Int,
) -> Bool {
  any party: Party {
    night = lodge_night(tariff, room, party, day)
    fits(room, party)
      and flat_night(prices, counting.included_guests, counting.child_up_to_age, party) - 1
        < night.park_fees + night.minimum
  }
}

// The room costs what the lodge asks of the included adults. It's only less on a night that helps
// to earn an offer, and only more if it has to be. Each extra charge has a floor, which covers a
// park fee.
pub spec fn are_flat_prices_fair(
  tariff: Tariff,
  room: Room,
  counting: Counting,
  prices: FlatPrices,
  day: Int,
) -> Bool {
  fees = fees_on(tariff, day) else return false
  older = counting.child_up_to_age + 1
  adult_floor = max(fees.adult.units, highest_fee(fees.adult, fees.children, older, adult_age))
  child_floor = highest_fee(fees.adult, fees.children, 0, older)
  adults = lodge_night(tariff, room, Party { adults: counting.included_guests }, day)

  (prices.room.units >= adults.full_price() or helps_earn_any(tariff, day))
    and (prices.room.units <= adults.full_price()
      or is_room_price_needed(tariff, room, counting, prices, day))
    and (prices.extra_adult.units == adult_floor
      or is_charge_needed(tariff, room, counting, prices, day, :adult))
    and (prices.extra_child.units == child_floor
      or is_charge_needed(tariff, room, counting, prices, day, :child))
}

// A child whom the channel counts as an adult has a higher park fee than an adult.
pub spec fn has_dear_teenager(adult: Amount, fees: [FeeBand], bands: [AgeBand]) -> Bool {
  any age in 0..adult_age {
    band_of(bands, age) is none and child_fee(adult, fees, age) > adult.units
  }
}

// On a night that helps to earn no offer, adults pay what the lodge asks, unless a dear teenager
// could be one of them.
pub spec fn adults_pay_as_asked(
  tariff: Tariff,
  room: Room,
  bands: [AgeBand],
  prices: BandedPrices,
  day: Int,
) -> Bool {
  fees = fees_on(tariff, day) else return false
  every adults in 1..room.max_adults + 1 {
    asked = lodge_night(tariff, room, Party { adults }, day)
    banded_night(prices, bands, Party { adults }) == asked.full_price()
      or helps_earn_any(tariff, day)
      or adults > 1 and has_dear_teenager(fees.adult, fees.children, bands)
  }
}

// The price is what the lodge asks of that many adults, of whom any beyond `max_adults` are 17.
// It's only less on a night that helps to earn an offer, and only more if it just covers some
// party's costs.
pub spec fn is_fair_for_adults(
  tariff: Tariff,
  room: Room,
  bands: [AgeBand],
  counted: Guests,
  cents: Int,
  day: Int,
) -> Bool {
  adults = min(counted, room.max_adults)
  children = List.filled(counted - adults, ChildAge(17))
  asked = lodge_night(tariff, room, Party { adults, children }, day)

  (cents >= asked.full_price() or helps_earn_any(tariff, day))
    and (cents <= asked.full_price() or any party: Party {
      night = lodge_night(tariff, room, party, day)
      books_as_adults(room, bands, party, counted) and cents == night.park_fees + night.minimum
    })
}

// The charge is the park fee of an age in the band, or else leaves some adults with one such child
// at no more than their full price. `rooms` has the prices for 1 adult, for 2 and so on.
pub spec fn is_fair_for_band(
  tariff: Tariff,
  room: Room,
  bands: [AgeBand],
  band: Int,
  rooms: [Money],
  cents: Int,
  day: Int,
) -> Bool {
  fees = fees_on(tariff, day) else return false
  is_a_fee = any age in 0..adult_age {
    band_of(bands, age) == band and cents == child_fee(fees.adult, fees.children, age)
  }

  is_a_fee or any party: Party {
    asked = lodge_night(tariff, room, party, day)
    fits(room, party)
      and party.children.size == 1
      and band_of(bands, party.children[0]) == band
      and cents_at(rooms, party.adults - 1) + cents <= asked.full_price()
  }
}

// Neither the lodge nor the park asks anything for any age in the band.
pub spec fn is_free_band(
  tariff: Tariff,
  room: Room,
  bands: [AgeBand],
  band: Int,
  day: Int,
) -> Bool {
  rate_on(tariff, room, day) is some(rate)
    and fees_on(tariff, day) is some(fees)
    and every age in 0..adult_age {
      if band_of(bands, age) == band {
        child_rate(tariff.child_bands, rate, age) == 0
          and child_fee(fees.adult, fees.children, age) == 0
      }
    }
}

// There's a fair price for each number of adults that the channel can count, and for each band.
pub spec fn are_banded_prices_fair(
  tariff: Tariff,
  room: Room,
  bands: [AgeBand],
  prices: BandedPrices,
  day: Int,
) -> Bool {
  most = if band_of(bands, 17) is none { room.max_guests } else { room.max_adults }
  prices.adults.size == most
    and prices.children.size == bands.size
    and adults_pay_as_asked(tariff, room, bands, prices, day)
    and every at, price in prices.adults {
      is_fair_for_adults(tariff, room, bands, at + 1, price.units, day)
    }
    and every band, charge in prices.children {
      is_fair_for_band(tariff, room, bands, band, prices.adults, charge.units, day)
        and (charge == 0 or not is_free_band(tariff, room, bands, band, day))
    }
}

pub spec fn are_fair(tariff: Tariff, room: Room, prices: Prices, day: Int) -> Bool {
  match (scheme_for(tariff, room), prices) {
    (some(:flat(counting)), :flat(amounts)) =>
      are_flat_prices_fair(tariff, room, counting, amounts, day)
    (some(:banded(bands)), :banded(amounts)) =>
      are_banded_prices_fair(tariff, room, bands, amounts, day)
    else => false
  }
}
