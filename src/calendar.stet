// Works out which nights the lodge is open, and what a room costs on each.
import time { Date }
import ./money { Amount }
import ./tariff { BadTariff, ChildAge, FeeBand, Rate, Room, Tariff, is_among }

// All that decides a room's price on one night. Nights with equal terms are fitted together, even
// if they're in different seasons, so they get equal prices and can be joined.
pub data Terms {
  rate: Rate,
  adult_fee: Amount,
  child_fees: List<FeeBand>,
  offers: List<Size>,  // positions in the tariff's offers
}

// A child who is older than every band pays the adult's fee.
pub fn Terms.child_fee(self, age: ChildAge) -> Amount {
  @child_fees.first_where(band => age <= band.up_to_age)?.fee else @adult_fee
}

// `terms` is a position in the calendar's terms.
pub data Night { date: Date, terms: Size }

// One room's open nights in order, and their distinct terms.
pub data Calendar { nights: List<Night>, terms: List<Terms> }

// Fails unless each date from the first season's start to the last one's end is either closed, or
// has just one season and one set of park fees.
pub fn Calendar.of(tariff: Tariff, room: Room) -> Calendar {
  ranges = tariff.seasons.flat_map(season => season.dates)
  first = ranges.map(range => range.from).min() else panic("a tariff has a season with dates")
  last = ranges.map(range => range.to).max() else panic("a tariff has a season with dates")

  var nights = List<Night>(), positions = Map<Terms, Size>()
  for date in first.through(last) {
    if is_among(date, tariff.closed) { continue }
    next = positions.size
    nights.push(Night { date, terms: positions.get_or_insert(terms_on(tariff, room, date), next) })
  }

  if nights.is_empty() { fail BadTariff { message: "every date is closed" } }

  Calendar { nights, terms: positions.keys() }
}

fn terms_on(tariff: Tariff, room: Room, date: Date) -> Terms {
  seasons = tariff.seasons.filter(season => is_among(date, season.dates))
  rate = match seasons {
    [] => fail BadTariff { message: "{date} is in no season, and isn't listed as closed" }
    [season] => room.rates.get(season.name) else panic("a room has a rate for each season")
    [one, other, ..] => fail BadTariff {
      message: "{date} is in both \"{one.name}\" and \"{other.name}\"",
    }
  }

  park_fees = tariff.park_fees.filter(fees => is_among(date, fees.dates))
  if park_fees.size > 1 {
    fail BadTariff { message: "{date} has more than one set of park fees" }
  }

  fees = park_fees.first() else fail BadTariff { message: "{date} has no park fees" }

  var offers = List<Size>()
  for at, offer in tariff.offers {
    if is_among(date, offer.dates) { offers.push(at) }
  }

  Terms { rate, adult_fee: fees.adult, child_fees: fees.children, offers }
}
