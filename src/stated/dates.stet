// Which dates are open, and the rates and park fees that they have.
part of stated

pub spec fn includes(ranges: [Dates], day: Int) -> Bool {
  any range in ranges { range.from.day_number() <= day <= range.to.day_number() }
}

pub spec fn is_in_a_season(tariff: Tariff, day: Int) -> Bool {
  any season in tariff.seasons { includes(season.dates, day) }
}

pub spec fn is_open(tariff: Tariff, day: Int) -> Bool {
  not includes(tariff.closed, day) and any season in tariff.seasons { includes(season.dates, day) }
}

// There's no choice of rates or fees on this date, so the next two functions give the only ones.
pub spec fn is_unambiguous(tariff: Tariff, day: Int) -> Bool {
  tariff.seasons.count(season => includes(season.dates, day)) == 1
    and tariff.park_fees.count(fees => includes(fees.dates, day)) == 1
}

pub spec fn rate_on(tariff: Tariff, room: Room, day: Int) -> Rate? {
  season = try tariff.seasons.first_where(one => includes(one.dates, day))
  room.rates.get(season.name)
}

pub spec fn fees_on(tariff: Tariff, day: Int) -> ParkFees? {
  tariff.park_fees.first_where(fees => includes(fees.dates, day))
}
