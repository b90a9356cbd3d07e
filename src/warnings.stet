// Finds what may be a slip in the tariff, though it could also be meant.
part proofs/warnings

import time
import ./calendar { Terms }
import ./channel { Prices }
import ./checks { Checks }
import ./lodge { NightCost }
import ./money { Money, shown }
import ./parties { Party }
import ./rate_plan { RatePlan }
import ./stated
import ./tariff { ChildAge, Dates, Name, Offer, Percent, Rate, Room, Season, Tariff, is_among }
import ./translation { Translation, are_rooms_of, rates_are_alike }

// A longer closure may have the wrong year at one end.
const longest_closure = 365

// To add a kind, give it a case here, in `line` and in `is_due`, and a function for `all_for` to
// call.
pub type Warning =
  | high_minimum(room: Name, season: Name, minimum: Money, lowest_rate: Money)
  | no_open_date(offer: Name, range: Dates)
  | unearned(offer: Name)
  | closure_outside_seasons(Dates)
  | zero_sharing(room: Name, season: Name)
  | small_percent(up_to_age: ChildAge, percent: Percent)
  | rounded_to_zero(room: Name, plan: Name)
  | long_closure(Dates)

pub fn Warning.line(self) -> Text {
  match self {
    :high_minimum(room, season, minimum, lowest) =>
      "{room}, {season}: the minimum of {shown(minimum)} is above the lowest rate, {shown(lowest)}"
    :no_open_date(offer, range) => "{offer}: no open date from {range.from} to {range.to}"
    :unearned(offer) => "{offer}: no checked stay earns it"
    :closure_outside_seasons(range) => "Closed from {range.from} to {range.to}: outside the seasons"
    :zero_sharing(room, season) => "{room}, {season}: the sharing rate is 0.00"
    :small_percent(age, percent) => "Children up to {age}: only {percent}% of the sharing rate"
    :rounded_to_zero(room, plan) => "{room}, {plan}: rounding takes a room price to 0.00"
    :long_closure(range) => "Closed from {range.from} to {range.to}: over {longest_closure} nights"
  }
}

// The tariff and its prices call for this warning, with just these names, amounts and dates.
pub spec fn Warning.is_due(self, tariff: Tariff, rooms: [Translation]) -> Bool {
  opaque
  match self {
    :high_minimum(..) => any room in tariff.rooms { @is_high_minimum_in(tariff, room) }
    :no_open_date(..) | :unearned(_) => any offer in tariff.offers {
      @is_slip_in_offer(tariff, offer)
    }
    :closure_outside_seasons(range) =>
      tariff.closed.has(range) and stated.is_outside_seasons(tariff, range)
    :zero_sharing(..) => any room in tariff.rooms { @is_zero_sharing_in(tariff, room) }
    :small_percent(age, percent) => any band in tariff.child_bands {
      band.up_to_age == age and band.percent == percent and stated.has_small_percent(band)
    }
    :rounded_to_zero(..) => any room in rooms { @is_rounding_to_zero_in(room) }
    :long_closure(range) => tariff.closed.has(range) and stated.is_long_closure(tariff, range)
  }
}

pub spec fn Warning.is_high_minimum_in(self, tariff: Tariff, room: Room) -> Bool {
  opaque

  claim if result { self is :high_minimum(..) }

  any season in tariff.seasons { @is_high_minimum_of(tariff, room, season) }
}

pub spec fn Warning.is_high_minimum_of(self, tariff: Tariff, room: Room, season: Season) -> Bool {
  self is :high_minimum(room_name, season_name, minimum, lowest)
    and room_name == room.name
    and season_name == season.name
    and stated.has_high_minimum(tariff, room, season)
    and room.rates.get(season.name) is some(rate)
    and minimum == rate.minimum
    and stated.is_lowest_rate(tariff.child_bands, room, rate, lowest.units)
}

pub spec fn Warning.is_slip_in_offer(self, tariff: Tariff, offer: Offer) -> Bool {
  match self {
    :no_open_date(name, range) =>
      name == offer.name and offer.dates.has(range) and not stated.has_open_date(tariff, range)
    :unearned(name) => name == offer.name and not stated.is_earned(tariff, offer)
    else => false
  }
}

pub spec fn Warning.is_zero_sharing_in(self, tariff: Tariff, room: Room) -> Bool {
  opaque

  claim if result { self is :zero_sharing(..) }

  any season in tariff.seasons {
    self == :zero_sharing(room.name, season.name) and stated.has_zero_sharing(tariff, room, season)
  }
}

pub spec fn Warning.is_rounding_to_zero_in(self, room: Translation) -> Bool {
  opaque

  claim if result { self is :rounded_to_zero(..) }

  any rate_plan in room.plans {
    self == :rounded_to_zero(room.checks.room.name, rate_plan.plan.name)
      and stated.is_rounded_to_zero(rate_plan)
  }
}

// Each of these is of the kind and is due, and none of that kind is missing.
spec fn are_just_those_due(
  warnings: [Warning],
  tariff: Tariff,
  rooms: [Translation],
  is_of_kind: fn(Warning) -> Bool,
) -> Bool {
  every warning: Warning {
    warnings.has(warning) == (is_of_kind(warning) and warning.is_due(tariff, rooms))
  }
}

// Returns the warnings in the order that they're printed.
pub fn all_for(tariff: Tariff, rooms: [Translation]) -> List<Warning> {
  proved require are_rooms_of(tariff, rooms)

  // There's no false alarm, and no slip of these kinds goes unmentioned.
  claim every warning: Warning { result.has(warning) == warning.is_due(tariff, rooms) }

  about_high_minimums(tariff, rooms)
    + about_offers(tariff, rooms)
    + about_closures_outside_seasons(tariff, rooms)
    + about_zero_sharing(tariff, rooms)
    + about_small_percents(tariff, rooms)
    + about_rounding_to_zero(tariff, rooms)
    + about_long_closures(tariff, rooms)
}

fn about_high_minimums(tariff: Tariff, rooms: [Translation]) -> List<Warning> {
  proved require are_rooms_of(tariff, rooms)
  claim are_just_those_due(result, tariff, rooms, one => one is :high_minimum(..))

  rooms.flat_map(room => high_minimums_in(room.checks))
}

fn high_minimums_in(checks: Checks) -> List<Warning> {
  claim every warning: Warning {
    result.has(warning) == warning.is_high_minimum_in(checks.tariff, checks.room)
  }

  checks.tariff.seasons.filter_map(season => high_minimum_of(checks, season))
}

// A season's nights all have the same rate and minimum, so its first open one stands for the rest.
fn high_minimum_of(checks: Checks, season: Season) -> Warning? {
  proved require checks.tariff.seasons.has(season)
  claim (result is not none) == stated.has_high_minimum(checks.tariff, checks.room, season)
  claim every warning: Warning {
    (result == warning) == warning.is_high_minimum_of(checks.tariff, checks.room, season)
  }

  proof season_has_one_rate(checks, season)
  night = try checks.calendar.nights.first_where(one => is_among(one.date, season.dates))
  terms = checks.calendar.terms[night.terms]
  lowest = lowest_rate(checks, terms)
  if terms.rate.minimum <= lowest { return none }

  :high_minimum(checks.room.name, season.name, terms.rate.minimum, lowest)
}

// It isn't always a lone adult's, since two who share can pay less than one with the supplement.
fn lowest_rate(checks: Checks, terms: Terms) -> Money {
  claim stated.is_lowest_rate(checks.tariff.child_bands, checks.room, terms.rate, result.units)

  rates = checks.parties.map(one => NightCost.of(checks.tariff.child_bands, terms, one.party).rate)
  lowest = rates.min() else panic("a lone adult fits any room")
  proof listed_have_the_lowest(checks, terms.rate, lowest.units)
  lowest
}

// These two kinds are found together, so that an offer's warnings stay together.
fn about_offers(tariff: Tariff, rooms: [Translation]) -> List<Warning> {
  proved require are_rooms_of(tariff, rooms)
  claim are_just_those_due(result, tariff, rooms, one => one is :no_open_date(..) | :unearned(_))

  // Every room has the same open dates and stays, so the first stands for the rest.
  var found = List<Warning>()
  for at in 0..tariff.offers.size {
    invariant every warning: Warning {
      found.has(warning)
        == any done in 0..at { warning.is_slip_in_offer(tariff, tariff.offers[done]) }
    }

    found += slips_in_offer(rooms[0].checks, at)
  }

  found
}

// `at` is a position in the tariff's offers.
fn slips_in_offer(checks: Checks, at: Size) -> List<Warning> {
  proved require at < checks.tariff.offers.size
  claim every warning: Warning {
    result.has(warning) == warning.is_slip_in_offer(checks.tariff, checks.tariff.offers[at])
  }

  offer = checks.tariff.offers[at]
  var found = offer.dates
    .filter(range => not has_open_date(checks, range))
    .map(range => Warning.no_open_date(offer.name, range))
  if not is_earned(checks, at) { found.push(:unearned(offer.name)) }
  found
}

fn has_open_date(checks: Checks, range: Dates) -> Bool {
  claim result == stated.has_open_date(checks.tariff, range)

  checks.calendar.nights.any(night => range.from <= night.date <= range.to)
}

fn is_earned(checks: Checks, at: Size) -> Bool {
  proved require at < checks.tariff.offers.size
  claim result == stated.is_earned(checks.tariff, checks.tariff.offers[at])

  proof earned_if_a_night_helps(checks.tariff, checks.tariff.offers[at])
  checks.calendar.nights.any(night => checks.calendar.terms[night.terms].offers.has(at))
}

fn about_closures_outside_seasons(tariff: Tariff, rooms: [Translation]) -> List<Warning> {
  claim are_just_those_due(result, tariff, rooms, one => one is :closure_outside_seasons(_))

  tariff.closed
    .filter(range => is_outside_seasons(tariff, range))
    .map(range => Warning.closure_outside_seasons(range))
}

// A closure in a gap between seasons isn't outside them, since the tariff needs it there.
fn is_outside_seasons(tariff: Tariff, closure: Dates) -> Bool {
  claim result == stated.is_outside_seasons(tariff, closure)

  prove every season in tariff.seasons {
    every range in season.dates {
      stated.is_in_a_season(tariff, range.from.day_number())
        and stated.is_in_a_season(tariff, range.to.day_number())
    }
  }

  tariff.seasons.all(season => season.dates.all(range => closure.to < range.from))
    or tariff.seasons.all(season => season.dates.all(range => range.to < closure.from))
}

fn about_zero_sharing(tariff: Tariff, rooms: [Translation]) -> List<Warning> {
  proved require are_rooms_of(tariff, rooms)
  claim are_just_those_due(result, tariff, rooms, one => one is :zero_sharing(..))

  rooms.flat_map(room => zero_sharing_in(room.checks))
}

fn zero_sharing_in(checks: Checks) -> List<Warning> {
  claim every warning: Warning {
    result.has(warning) == warning.is_zero_sharing_in(checks.tariff, checks.room)
  }

  checks.tariff.seasons
    .filter(season => has_zero_sharing(checks, season))
    .map(season => Warning.zero_sharing(checks.room.name, season.name))
}

fn has_zero_sharing(checks: Checks, season: Season) -> Bool {
  claim result == stated.has_zero_sharing(checks.tariff, checks.room, season)

  checks.room.rates.get(season.name)?.sharing == 0
    and season.dates.any(range => has_open_date(checks, range))
}

fn about_small_percents(tariff: Tariff, rooms: [Translation]) -> List<Warning> {
  claim are_just_those_due(result, tariff, rooms, one => one is :small_percent(..))

  tariff.child_bands
    .filter(band => 0 < band.percent <= 1)
    .map(band => Warning.small_percent(band.up_to_age, band.percent))
}

fn about_rounding_to_zero(tariff: Tariff, rooms: [Translation]) -> List<Warning> {
  claim are_just_those_due(result, tariff, rooms, one => one is :rounded_to_zero(..))

  rooms.flat_map(room => rounding_to_zero_in(room))
}

fn rounding_to_zero_in(room: Translation) -> List<Warning> {
  claim every warning: Warning { result.has(warning) == warning.is_rounding_to_zero_in(room) }

  room.plans
    .filter(rate_plan => is_rounded_to_zero(rate_plan))
    .map(rate_plan => Warning.rounded_to_zero(room.checks.room.name, rate_plan.plan.name))
}

// Few rows have a room price of 0.00, so testing that first saves comparing every pair of rows.
fn is_rounded_to_zero(rate_plan: RatePlan) -> Bool {
  claim result == stated.is_rounded_to_zero(rate_plan)

  rate_plan.rows.any(
    row => has_free_room(row.prices) and rate_plan.unrounded.any(before => {
      before.overlaps(row) and loses_room_price(before.prices, row.prices)
    })
  )
}

fn has_free_room(prices: Prices) -> Bool {
  claim result or every unrounded: Prices { not stated.loses_room_price(unrounded, prices) }

  match prices {
    :flat(amounts) => amounts.room == 0
    :banded(amounts) => amounts.adults.has(0)
  }
}

fn loses_room_price(unrounded: Prices, written: Prices) -> Bool {
  claim result == stated.loses_room_price(unrounded, written)

  proof room_prices_are_columns(unrounded)
  match (unrounded, written) {
    (:flat(before), :flat(after)) => before.room > 0 and after.room == 0
    (:banded(before), :banded(after)) => any at, price in before.adults {
      price > 0 and after.adults[at] == 0
    }
    else => panic("rounding keeps a room's scheme")
  }
}

fn about_long_closures(tariff: Tariff, rooms: [Translation]) -> List<Warning> {
  claim are_just_those_due(result, tariff, rooms, one => one is :long_closure(_))

  tariff.closed
    .filter(range => is_long_closure(tariff, range))
    .map(range => Warning.long_closure(range))
}

fn is_long_closure(tariff: Tariff, closure: Dates) -> Bool {
  claim result == stated.is_long_closure(tariff, closure)

  prove every season in tariff.seasons {
    every range in season.dates {
      day = max(range.from.day_number(), closure.from.day_number())
      if day <= min(range.to.day_number(), closure.to.day_number()) {
        stated.includes([closure], day) and stated.is_in_a_season(tariff, day)
      }
    }
  }

  nights = time.days_between(closure.from, closure.to) + 1
  nights > longest_closure
    and tariff.seasons.any(
      season => season.dates.any(range => range.from <= closure.to and closure.from <= range.to)
    )
}
