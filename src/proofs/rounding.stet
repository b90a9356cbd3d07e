part of rounding

spec fn is_floor(checks: Checks, column: Column, floor: Int, day: Int) -> Bool {
  every cents: Int {
    stated.is_enough(checks.tariff, checks.room, column, cents, day) == (cents >= floor)
  }
}

spec fn are_floors(checks: Checks, lowest: Prices, day: Int) -> Bool {
  opaque
  every column: Column {
    if stated.cents_in(lowest, column) is some(floor) { is_floor(checks, column, floor, day) }
  }
}

// The same, as flat.stet and banded.stet claim it.
spec fn are_lowest(checks: Checks, terms: Terms, lowest: Prices) -> Bool {
  match (checks.scheme, lowest) {
    (:flat(counting), :flat(prices)) => flat.are_lowest(prices, terms, counting)
    (:banded(bands), :banded(prices)) => banded.are_lowest(prices, terms, bands, checks.room)
    else => false
  }
}

proof fn lowest_are_floors(checks: Checks, terms: Terms, lowest: Prices, day: Int) {
  require terms.apply_on(checks.tariff, checks.room, day) and are_lowest(checks, terms, lowest)
  claim are_floors(checks, lowest, day)

  if checks.scheme is :flat(counting) and lowest is :flat(prices) {
    flat.safe_flat_prices_cover_costs(checks.tariff, checks.room, terms, counting, prices, day)
    prove stated.is_enough(checks.tariff, checks.room, :room, prices.room.units, day)
    prove is_floor(checks, :room, prices.room.units, day)
  }

  if lowest is :banded(prices) {
    prove every at, price in prices.adults { is_floor(checks, :adults(at + 1), price.units, day) }
    prove every band, charge in prices.children { is_floor(checks, :band(band), charge.units, day) }
  }
}

spec fn is_rounded_above(before: Int, floor: Int, step: Step, after: Int) -> Bool {
  nearest = stated.nearest_multiple(before, step)
  before < floor
    or after >= floor
      and after.floor_mod(step.units) == 0
      and (after - before).abs() < step.units
      and after == if nearest >= floor { nearest } else { nearest + step.units }
}

spec fn are_rounded_above(fitted: Prices, lowest: Prices, step: Step, written: Prices) -> Bool {
  opaque
  every column: Column {
    match (
      stated.cents_in(fitted, column),
      stated.cents_in(lowest, column),
      stated.cents_in(written, column),
    ) {
      (some(before), some(floor), some(after)) => is_rounded_above(before, floor, step, after)
      (none, none, none) => true
      else => false
    }
  }
}

// `terms` is a position in the calendar's terms.
proof fn rounding_is_as_stated(
  checks: Checks,
  terms: Size,
  fitted: Prices,
  lowest: Prices,
  step: Step,
  written: Prices,
) {
  require checks.tariff.channel.round_to == step and checks.are_within_bounds(fitted, terms)
  require are_rounded_above(fitted, lowest, step, written)
  require every night in checks.calendar.nights {
    if night.terms == terms { are_floors(checks, lowest, night.date.day_number()) }
  }

  claim every night in checks.calendar.nights {
    if night.terms == terms {
      stated.are_written_for(checks.tariff, checks.room, fitted, written, night.date.day_number())
    }
  } by {
    day = night.date.day_number()
    prove stated.are_each_enough(checks.tariff, checks.room, fitted, day)
    prove stated.are_rounded(checks.tariff, checks.room, step, fitted, written, day)
  }
}

pub proof fn written_prices_cover_costs(
  checks: Checks,
  terms: Terms,
  fitted: Prices,
  written: Prices,
  day: Int,
) {
  spec tariff = checks.tariff
  spec room = checks.room

  require terms.apply_on(tariff, room, day)
  require stated.are_written_for(tariff, room, fitted, written, day)

  claim stated.covers_costs(tariff, room, written, day)
  claim stated.are_each_enough(tariff, room, written, day)

  prove stated.are_each_enough(tariff, room, written, day)
  prove every column: Column {
    (stated.cents_in(written, column) is none) == (stated.cents_in(fitted, column) is none)
  }

  if checks.scheme is :flat(counting) {
    prove stated.cents_in(written, :room) is not none
    if written is :flat(prices) {
      flat.enough_flat_prices_cover_costs(tariff, room, terms, counting, prices, day)
    }
  }

  if checks.scheme is :banded(bands) {
    most = most_adults(bands, room)
    prove stated.cents_in(written, :adults(most)) is not none
    prove stated.cents_in(written, :adults(most + 1)) is none
    prove stated.cents_in(written, :band(bands.size - 1)) is not none
    prove stated.cents_in(written, :band(bands.size)) is none
    if written is :banded(prices) {
      banded.enough_banded_prices_cover_costs(tariff, room, terms, bands, prices, day)
    }
  }
}

// With a step or without, a band that the lodge and the park take free is written as 0.00.
pub proof fn free_bands_stay_free(
  tariff: Tariff,
  room: Room,
  bands: AgeBands,
  fitted: Prices,
  written: Prices,
  band: Size,
  day: Int,
) {
  require tariff.channel.age_bands == bands
    and stated.are_written_for(tariff, room, fitted, written, day)
  require band < bands.size and stated.is_free_band(tariff, room, bands, band, day)
  claim stated.cents_in(written, :band(band)) == 0
}

// Adults alone who would pay just what the lodge asks pay that price, rounded.
pub proof fn adults_pay_as_asked_rounded(
  tariff: Tariff,
  room: Room,
  bands: AgeBands,
  step: Step,
  fitted: Prices,
  written: Prices,
  adults: Guests,
  day: Int,
) {
  spec asked = stated.lodge_night(tariff, room, Party { adults }, day)
  spec nearest = stated.nearest_multiple(asked.full_price(), step)

  require tariff.channel.age_bands == bands and tariff.channel.round_to == step
  require stated.are_written_for(tariff, room, fitted, written, day)
  require adults <= room.max_adults and not stated.helps_earn_any(tariff, day)
  require stated.fees_on(tariff, day) is some(fees)
    and (adults == 1 or not stated.has_dear_teenager(fees.adult, fees.children, bands))

  claim stated.cents_in(written, :adults(adults))
    == if stated.is_enough(tariff, room, :adults(adults), nearest, day) {
      nearest
    } else {
      nearest + step.units
    }
}
