// Finds what may be a slip in the tariff, though it could also be meant.
import ./calendar { Terms }
import ./checks { Checks }
import ./lodge { NightCost }
import ./money { Money, shown }
import ./tariff { Dates, Name, Season, Tariff, is_among }
import ./translation { Translation }

pub type Warning =
  | high_minimum(room: Name, season: Name, minimum: Money, lowest_rate: Money)
  | no_open_date(offer: Name, range: Dates)
  | unearned(offer: Name)
  | stray_closure(Dates)

pub fn Warning.line(self) -> Text {
  match self {
    :high_minimum(room, season, minimum, lowest) =>
      "{room}, {season}: the minimum of {shown(minimum)} is above the lowest rate, {shown(lowest)}"
    :no_open_date(offer, range) => "{offer}: no open date from {range.from} to {range.to}"
    :unearned(offer) => "{offer}: no checked stay earns it"
    :stray_closure(range) => "Closed from {range.from} to {range.to}: outside the seasons"
  }
}

// Returns the warnings in the order that they're printed.
pub fn all_for(tariff: Tariff, rooms: [Translation]) -> List<Warning> {
  var found =
    rooms.flat_map(room => tariff.seasons.filter_map(season => about_minimum(room.checks, season)))

  // Every room has the same open dates and stays, so the first stands for the rest.
  for at in 0..tariff.offers.size { found += about_offer(rooms[0].checks, at) }

  for closure in tariff.closed {
    if is_outside(tariff.seasons, closure) { found.push(:stray_closure(closure)) }
  }

  found
}

// A season's nights all have the same rate and minimum, so its first open one stands for the rest.
fn about_minimum(checks: Checks, season: Season) -> Warning? {
  night = try checks.calendar.nights.first_where(one => is_among(one.date, season.dates))
  terms = checks.calendar.terms[night.terms]
  lowest = lowest_rate(checks, terms)
  if terms.rate.minimum <= lowest { return none }

  :high_minimum(checks.room.name, season.name, terms.rate.minimum, lowest)
}

// It isn't always a lone adult's, since two who share can pay less than one with the supplement.
fn lowest_rate(checks: Checks, terms: Terms) -> Money {
  checks.parties.map(one => NightCost.of(checks.tariff.child_bands, terms, one.party).rate).min()
    else panic("a lone adult fits any room")
}

// `at` is a position in the tariff's offers.
fn about_offer(checks: Checks, at: Size) -> List<Warning> {
  offer = checks.tariff.offers[at]
  var found = offer.dates
    .filter(range => not has_open_date(checks, range))
    .map(range => Warning.no_open_date(offer.name, range))
  if not is_earned(checks, at) { found.push(:unearned(offer.name)) }
  found
}

fn has_open_date(checks: Checks, range: Dates) -> Bool {
  checks.calendar.nights.any(night => range.from <= night.date <= range.to)
}

// The nights within the offer's dates needn't be in a row.
fn is_earned(checks: Checks, at: Size) -> Bool {
  checks.stays.any(stays => {
    within = stays.terms.count(terms => checks.calendar.terms[terms].offers.has(at))
    checks.can_sell(stays) and within >= checks.tariff.offers[at].stay
  })
}

// A closure in a gap between seasons isn't outside them, since the tariff needs it there.
fn is_outside(seasons: [Season], closure: Dates) -> Bool {
  seasons.all(season => season.dates.all(range => closure.to < range.from))
    or seasons.all(season => season.dates.all(range => range.to < closure.from))
}
