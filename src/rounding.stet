// Rounds a plan's fitted prices to the channel's step, each on its own.
part proofs/rounding

import ./banded { BandedPrices, lowest_banded_prices, most_adults }
import ./calendar { Terms }
import ./channel { Prices }
import ./checks { Checks }
import ./flat { FlatPrices, lowest_flat_prices }
import ./money { Money }
import ./parties { Party }
import ./stated { Column }
import ./tariff { AgeBands, Guests, Room, Step, Tariff }

// Both lists have prices for each of the calendar's terms.
pub spec fn are_all_written_for(checks: Checks, fitted: [Prices], written: [Prices]) -> Bool {
  fitted.size == checks.calendar.terms.size
    and written.size == fitted.size
    and every night in checks.calendar.nights {
      day = night.date.day_number()
      stated.are_written_for(
        checks.tariff,
        checks.room,
        fitted[night.terms],
        written[night.terms],
        day,
      )
    }
}

// If the channel has no step, the prices are written as they were fitted.
pub fn prices_to_write(checks: Checks, fitted: [Prices]) -> List<Prices> {
  proved require fitted.size == checks.calendar.terms.size
  proved require every at, prices in fitted { checks.are_within_bounds(prices, at) }
  claim are_all_written_for(checks, fitted, result)

  step = checks.tariff.channel.round_to else return fitted
  List.filled_by(fitted.size, at => {
    lowest = lowest_prices(checks, checks.calendar.terms[at])
    prices = rounded(fitted[at], lowest, step)
    proof rounding_is_as_stated(checks, at, fitted[at], lowest, step, prices)
    prices
  })
}

// Returns the floor of each price, which is the minimum and park fees that it has to cover.
fn lowest_prices(checks: Checks, terms: Terms) -> Prices {
  claim every day: Int {
    if terms.apply_on(checks.tariff, checks.room, day) { are_floors(checks, result, day) }
  }

  lowest: Prices = match checks.scheme {
    :flat(counting) => :flat(lowest_flat_prices(terms, counting))
    :banded(bands) => :banded(lowest_banded_prices(terms, bands, checks.room))
  }

  prove every day: Int {
    if terms.apply_on(checks.tariff, checks.room, day) { are_floors(checks, lowest, day) }
  } by {
    lowest_are_floors(checks, terms, lowest, day)
  }

  lowest
}

fn rounded(fitted: Prices, lowest: Prices, step: Step) -> Prices {
  claim are_rounded_above(fitted, lowest, step, result)

  match (fitted, lowest) {
    (:flat(prices), :flat(floors)) => :flat(FlatPrices {
      room: round_price(prices.room, floors.room, step),
      extra_adult: round_price(prices.extra_adult, floors.extra_adult, step),
      extra_child: round_price(prices.extra_child, floors.extra_child, step),
    })
    (:banded(prices), :banded(floors)) => :banded(BandedPrices {
      adults: round_each(prices.adults, floors.adults, step),
      children: round_each(prices.children, floors.children, step),
    })
    else => panic("a room's prices and their floors have the same scheme")
  }
}

fn round_each(prices: [Money], floors: [Money], step: Step) -> List<Money> {
  require prices.size == floors.size
  claim result.size == prices.size
  claim every at, price in result {
    is_rounded_above(prices[at].units, floors[at].units, step, price.units)
  }

  List.filled_by(prices.size, at => round_price(prices[at], floors[at], step))
}

// Returns the nearest multiple of the step, with halves going up. If that's below `lowest`, it
// would cut into the minimum or a park fee, so this returns the next one.
fn round_price(price: Money, lowest: Money, step: Step) -> Money {
  claim is_rounded_above(price.units, lowest.units, step, result.units)

  excess = Money.units(price.units.floor_mod(step.units))
  below = price - excess
  if excess * 2 < step and below >= lowest { below } else { below + step }
}
