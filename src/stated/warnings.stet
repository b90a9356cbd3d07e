// What calls for each warning, in the order that they're printed.
part of stated

// On some open night of the season, a party would pay less than the minimum, before offers and
// park fees.
pub spec fn has_high_minimum(tariff: Tariff, room: Room, season: Season) -> Bool {
  any day: Int {
    is_open(tariff, day) and includes(season.dates, day) and any party: Party {
      night = lodge_night(tariff, room, party, day)
      fits(room, party) and night.rate < night.minimum
    }
  }
}

// Some party that fits the room pays this for a night, and none pays less.
pub spec fn is_lowest_rate(bands: [ChildBand], room: Room, rate: Rate, cents: Int) -> Bool {
  any party: Party {
    fits(room, party) and party_rate(bands, rate, party) == cents
  }
    and every party: Party {
      if fits(room, party) { party_rate(bands, rate, party) >= cents }
    }
}

pub spec fn has_open_date(tariff: Tariff, range: Dates) -> Bool {
  any day: Int {
    range.from.day_number() <= day <= range.to.day_number() and is_open(tariff, day)
  }
}

pub spec fn is_earned(tariff: Tariff, offer: Offer) -> Bool {
  any arrival: Int {
    any nights: Int { earns(tariff, offer, arrival, nights) }
  }
}

// Every date of every season is after the closure, or else every one is before it.
pub spec fn is_outside_seasons(tariff: Tariff, closure: Dates) -> Bool {
  every day: Int {
    if is_in_a_season(tariff, day) { closure.to.day_number() < day }
  }
    or every day: Int {
      if is_in_a_season(tariff, day) { day < closure.from.day_number() }
    }
}

// The season has an open date, and the room's sharing rate for it is 0.
pub spec fn has_zero_sharing(tariff: Tariff, room: Room, season: Season) -> Bool {
  opaque
  room.rates.get(season.name)?.sharing.units == 0
    and any day: Int { is_open(tariff, day) and includes(season.dates, day) }
}

// It's above 0, and at most 1%.
pub spec fn has_small_percent(band: ChildBand) -> Bool { 0 < band.percent.units <= 100 }

pub spec fn loses_room_price(unrounded: Prices, written: Prices) -> Bool {
  opaque
  any column: Column {
    column is :room | :adults(_)
      and cents_in(written, column) == 0
      and (cents_in(unrounded, column) else 0) > 0
  }
}

// On some date a room price is 0.00, though it was more before it was rounded.
pub spec fn is_rounded_to_zero(rate_plan: RatePlan) -> Bool {
  opaque
  any row in rate_plan.rows {
    any before in rate_plan.unrounded {
      share_a_date(before, row) and loses_room_price(before.prices, row.prices)
    }
  }
}

// It's over 365 nights long, and includes a date of some season.
pub spec fn is_long_closure(tariff: Tariff, closure: Dates) -> Bool {
  opaque
  includes([closure], closure.from.day_number() + 365)
    and any day: Int { includes([closure], day) and is_in_a_season(tariff, day) }
}
