// What the tariff states, and how the channel bills, for claims to judge the program by. Nothing
// here runs. It must not call the code that it judges, or one slip would change both.
import time { Date }
import ./tariff { Dates, ParkFees, Rate, Room, Tariff }

pub spec fn includes(ranges: [Dates], date: Date) -> Bool {
  any range in ranges {
    range.from.day_number() <= date.day_number() <= range.to.day_number()
  }
}

pub spec fn is_open(tariff: Tariff, date: Date) -> Bool {
  not includes(tariff.closed, date)
    and any season in tariff.seasons { includes(season.dates, date) }
}

// There's no choice of rates or fees on this date, so the next two functions give the only ones.
pub spec fn is_unambiguous(tariff: Tariff, date: Date) -> Bool {
  tariff.seasons.count(season => includes(season.dates, date)) == 1
    and tariff.park_fees.count(fees => includes(fees.dates, date)) == 1
}

pub spec fn rate_on(tariff: Tariff, room: Room, date: Date) -> Rate? {
  season = try tariff.seasons.first_where(one => includes(one.dates, date))
  room.rates.get(season.name)
}

pub spec fn fees_on(tariff: Tariff, date: Date) -> ParkFees? {
  tariff.park_fees.first_where(fees => includes(fees.dates, date))
}
