// Finds what may be a slip in the tariff, though it could also be meant.
import ./calendar { Terms }
import ./checks { Checks }
import ./lodge { NightCost }
import ./money { Money, shown }
import ./tariff { Name, Season, Tariff, is_among }
import ./translation { Translation }

pub type Warning = high_minimum(room: Name, season: Name, minimum: Money, lowest_rate: Money)

pub fn Warning.line(self) -> Text {
  match self {
    :high_minimum(room, season, minimum, lowest) =>
      "{room}, {season}: the minimum of {shown(minimum)} is above the lowest rate, {shown(lowest)}"
  }
}

// Returns the warnings in the order that they're printed.
pub fn all_for(tariff: Tariff, rooms: [Translation]) -> List<Warning> {
  rooms.flat_map(room => tariff.seasons.filter_map(season => about_minimum(room.checks, season)))
}

// A season's nights all have the same rate and minimum, so its first open one stands for the rest.
fn about_minimum(checks: Checks, season: Season) -> Warning? {
  night = try checks.calendar.nights.first_where(one => is_among(one.date, season.dates))
  terms = checks.calendar.terms[night.terms]
  lowest = lowest_rate(checks, terms)
  if terms.rate.minimum <= lowest { return none }

  :high_minimum(checks.room.name, season.name, terms.rate.minimum, lowest)
}

// It isn't always a lone adult's, since two who share can pay less than one with the supplement.
fn lowest_rate(checks: Checks, terms: Terms) -> Money {
  checks.parties.map(one => NightCost.of(checks.tariff.child_bands, terms, one.party).rate).min()
    else panic("a lone adult fits any room")
}
