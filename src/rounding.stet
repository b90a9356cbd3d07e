// Rounds a night's fitted prices to the channel's step, each on its own.
import ./banded { BandedPrices, ages_in, lowest_charge, lowest_room_price }
import ./calendar { Terms }
import ./channel { Prices }
import ./checks { Checks }
import ./flat { Counting, FlatPrices, lowest_safe_prices }
import ./money { Money }
import ./tariff { AgeBands, Room, Step }

pub fn rounded(checks: Checks, terms: Terms, fitted: Prices, step: Step) -> Prices {
  match (fitted, checks.scheme) {
    (:flat(prices), :flat(counting)) => :flat(round_flat(prices, terms, counting, step))
    (:banded(prices), :banded(bands)) =>
      :banded(round_banded(prices, terms, bands, checks.room, step))
    else => panic("a room's prices follow its scheme")
  }
}

fn round_flat(fitted: FlatPrices, terms: Terms, counting: Counting, step: Step) -> FlatPrices {
  lowest = lowest_safe_prices(terms, counting)
  FlatPrices {
    room: round_price(fitted.room, lowest.room, step),
    extra_adult: round_price(fitted.extra_adult, lowest.extra_adult, step),
    extra_child: round_price(fitted.extra_child, lowest.extra_child, step),
  }
}

fn round_banded(
  fitted: BandedPrices,
  terms: Terms,
  bands: AgeBands,
  room: Room,
  step: Step,
) -> BandedPrices {
  adults = List.filled_by(fitted.adults.size, at => {
    round_price(fitted.adults[at], lowest_room_price(terms, bands, room, at + 1), step)
  })

  children = List.filled_by(fitted.children.size, band => {
    round_price(fitted.children[band], lowest_charge(terms, ages_in(bands, band)), step)
  })

  BandedPrices { adults, children }
}

// Returns the nearest multiple of the step, with halves going up. If that's below `lowest`, it
// would cut into the minimum or a park fee, so this returns the next one.
fn round_price(price: Money, lowest: Money, step: Step) -> Money {
  excess = Money.units(price.units.floor_mod(step.units))
  below = price - excess
  if excess * 2 < step and below >= lowest { below } else { below + step }
}
