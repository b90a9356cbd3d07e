// Fits a room price and two extra guest charges to the parties' typical prices.
part proofs/flat_fit

import ./calendar { Night, Terms }
import ./channel { Prices }
import ./checks { Checks }
import ./flat { Counting, FlatPrices, are_included_fees, lowest_flat_prices }
import ./flat_charges { Target, is_needed }
import ./money { Money }
import ./parties { Party }
import ./stated { Extra }
import ./stays { Stays }
import ./typical { is_typical, typical_prices }

// On the largest rooms, this compiles to slightly faster code as a part of its one caller.
pub inline fn flat_prices(checks: Checks, stays: [Stays], counting: Counting) -> List<Prices> {
  proved require checks.scheme == :flat(counting)
  claim result.size == checks.calendar.terms.size
  claim every at, prices in result { checks.are_within_bounds(prices, at) }

  rooms = typical_prices(checks, stays, Party { adults: counting.included_guests })
  typical = checks.parties.map(weighted => typical_prices(checks, stays, weighted.party))
  List.filled_by(checks.calendar.terms.size, at => {
    targets = List.filled_by(checks.parties.size, party => Target {
      extras: counting.extras(checks.parties[party].party),
      price: typical[party][at],
      weight: checks.parties[party].weight,
    })

    lowest = lowest_flat_prices(checks.calendar.terms[at], counting)
    prices = flat_charges.fit(targets, FlatPrices { ..lowest, room: max(rooms[at], lowest.room) })
    proof flat_are_within_bounds(checks, counting, at, targets, rooms[at], lowest, prices)
    Prices.flat(prices)
  })
}
