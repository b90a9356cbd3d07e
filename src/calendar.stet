// Works out which nights the lodge is open, and what a room costs on each.
import time { Date }
import ./earning { HelpingNights }
import ./money { Amount, Money }
import ./stated
import ./tariff { BadTariff, ChildAge, Dates, FeeBand, Rate, Room, Tariff, is_among }

// All that decides a room's price on one night. Nights with equal terms are fitted together, even
// if they're in different seasons, so they get equal prices and can be joined.
pub data Terms {
  rate: Rate,
  adult_fee: Amount,
  child_fees: List<FeeBand>,
  offers: List<Size>,  // the positions of the offers that the night helps a checked stay to earn
}

// A child who is older than every band pays the adult's fee.
pub fn Terms.child_fee(self, age: ChildAge) -> Amount {
  claim result.units == stated.child_fee(@adult_fee, @child_fees, age)

  @child_fees.first_where(band => age <= band.up_to_age)?.fee else @adult_fee
}

// The highest fee of a child whose age is in `from..to`, or 0 if there's no such age.
pub fn Terms.highest_fee(self, from: Int, to: Int) -> Money {
  claim result.units == stated.highest_fee(@adult_fee, @child_fees, from, to)

  var highest: Money = 0
  for age in from..to { highest = max(highest, @child_fee(age)) }

  highest
}

// These are the tariff's own rate and park fees for the date, and the offers that it helps to earn.
pub spec fn Terms.apply_on(self, tariff: Tariff, room: Room, day: Int) -> Bool {
  stated.is_unambiguous(tariff, day)
    and stated.rate_on(tariff, room, day) == @rate
    and stated.fees_on(tariff, day) is some(fees)
    and fees.adult == @adult_fee
    and fees.children == @child_fees
    and every at, offer in tariff.offers {
      @offers.has(at) == stated.helps_earn(tariff, offer, day)
    }
}

// `terms` is a position in the calendar's terms.
pub data Night { date: Date, terms: Size }

// One room's open nights in order, and their distinct terms.
pub data Calendar { nights: List<Night>, terms: List<Terms> }

pub spec fn has_day(nights: [Night], day: Int) -> Bool {
  any night in nights { night.date.day_number() == day }
}

pub spec fn are_in_order(nights: [Night]) -> Bool {
  every i in 0..nights.size {
    every j in i + 1..nights.size { nights[i].date.day_number() < nights[j].date.day_number() }
  }
}

// The nights are just the tariff's open dates, in order, and each has that date's terms.
pub spec fn Calendar.follows(self, tariff: Tariff, room: Room) -> Bool {
  every day: Int { has_day(@nights, day) == stated.is_open(tariff, day) }
    and are_in_order(@nights)
    and every night in @nights {
      @terms.get(night.terms) is some(terms)
        and terms.apply_on(tariff, room, night.date.day_number())
    }
}

// Fails unless each date from the first season's start to the last one's end is either closed, or
// has just one season and one set of park fees.
pub fn Calendar.of(tariff: Tariff, room: Room) -> Calendar {
  claim if succeeds { result.follows(tariff, room) }

  ranges = tariff.seasons.flat_map(season => season.dates)
  first = ranges.map(range => range.from).min() else panic("a tariff has a season with dates")
  last = ranges.map(range => range.to).max() else panic("a tariff has a season with dates")

  prove every day: Int {
    if stated.is_open(tariff, day) { first.day_number() <= day <= last.day_number() }
  }

  dates = first.through(last)
  helping = earning.helping_nights_by_offer(tariff, dates)
  var nights = List<Night>(), positions = Map<Terms, Size>()
  for days, date in dates {
    invariant every night in nights { night.date.day_number() < first.day_number() + days }
    invariant are_in_order(nights)
    invariant every day: Int {
      has_day(nights, day) == (day < first.day_number() + days and stated.is_open(tariff, day))
    }

    invariant every at, entry in positions.entry_list() { entry.value == at }
    invariant every night in nights {
      night.terms < positions.size
        and positions.entry_list()[night.terms].key.apply_on(tariff, room, night.date.day_number())
    }

    if is_among(date, tariff.closed) { continue }
    next = positions.size
    terms = terms_on(tariff, room, helping, date)
    nights.push(Night { date, terms: positions.get_or_insert(terms, next) })
  }

  if nights.is_empty() { fail BadTariff { message: "every date is closed" } }

  Calendar { nights, terms: positions.keys() }
}

fn terms_on(tariff: Tariff, room: Room, helping: [HelpingNights], date: Date) -> Terms {
  proved require earning.are_helping_nights(tariff, helping)
  claim succeeds == stated.is_unambiguous(tariff, date.day_number())
  claim if succeeds { result.apply_on(tariff, room, date.day_number()) }

  seasons = tariff.seasons.filter(season => is_among(date, season.dates))
  rate = match seasons {
    [] => fail BadTariff { message: "{date} is in no season, and isn't listed as closed" }
    [season] => room.rates.get(season.name) else panic("a room has a rate for each season")
    [one, other, ..] => fail BadTariff {
      message: "{date} is in both \"{one.name}\" and \"{other.name}\"",
    }
  }

  park_fees = tariff.park_fees.filter(fees => is_among(date, fees.dates))
  if park_fees.size > 1 {
    fail BadTariff { message: "{date} has more than one set of park fees" }
  }

  fees = park_fees.first() else fail BadTariff { message: "{date} has no park fees" }

  // A night that can't help to earn an offer mustn't share the discount of those that can.
  var offers = List<Size>()
  for at in 0..tariff.offers.size {
    invariant every position in offers { position < at }
    invariant every done in 0..at {
      offers.has(done) == stated.helps_earn(tariff, tariff.offers[done], date.day_number())
    }

    if helping[at].has(date) { offers.push(at) }
  }

  Terms { rate, adult_fee: fees.adult, child_fees: fees.children, offers }
}
