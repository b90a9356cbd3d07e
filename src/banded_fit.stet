// Fits a price for each number of adults, and a charge for each age band, to the typical prices.
part proofs/banded_fit

import ./banded { Ages, BandedPrices, ages_in, lowest_charge, lowest_room_price, most_adults }
import ./calendar { Night, Terms }
import ./channel { Prices }
import ./checks { Checks }
import ./lodge
import ./money { Money }
import ./parties { Party }
import ./stated
import ./stays { Stays }
import ./tariff { AgeBands, ChildAge, ChildBand, Guests, adult_age }
import ./typical { is_typical, median, typical_prices }

pub fn banded_prices(checks: Checks, stays: [Stays], bands: AgeBands) -> List<Prices> {
  proved require checks.scheme == :banded(bands)
  claim result.size == checks.calendar.terms.size
  claim every at, prices in result { checks.are_within_bounds(prices, at) }

  rooms =
    List.filled_by(most_adults(bands, checks.room), at => room_prices(checks, stays, bands, at + 1))
  children = List.filled_by(bands.size, band => band_charges(checks, stays, bands, band, rooms))
  List.filled_by(checks.calendar.terms.size, terms => {
    prices = BandedPrices {
      adults: rooms.map(by_terms => by_terms[terms]),
      children: children.map(by_terms => by_terms[terms]),
    }

    prove prices.adults == prices_at(rooms, terms)
    proof banded_are_within_bounds(checks, bands, terms, prices)
    Prices.banded(prices)
  })
}

// Returns the price for that many adults, as the channel counts them, for each of the terms.
fn room_prices(checks: Checks, stays: [Stays], bands: AgeBands, counted: Guests) -> List<Money> {
  proved require counted <= most_adults(bands, checks.room)
  claim result.size == checks.calendar.terms.size
  claim every night in checks.calendar.nights {
    suits_adults(checks, bands, counted, night, result[night.terms])
  }

  adults = min(counted, checks.room.max_adults)
  party = Party { adults, children: List.filled(counted - adults, ChildAge(adult_age - 1)) }
  typical = typical_prices(checks, stays, party)
  lowest = checks.calendar.terms.map(terms => lowest_room_price(terms, bands, checks.room, counted))
  prove every night in checks.calendar.nights {
    suits_adults(checks, bands, counted, night, max(typical[night.terms], lowest[night.terms]))
  } by {
    higher_suits_adults(checks, bands, counted, night, typical[night.terms], lowest[night.terms])
  }

  List.filled_by(typical.size, at => max(typical[at], lowest[at]))
}

// Returns the band's charge for each of the terms. `rooms` has the room's prices for 1 adult, for 2
// and so on.
fn band_charges(
  checks: Checks,
  stays: [Stays],
  bands: AgeBands,
  band: Size,
  rooms: [List<Money>],
) -> List<Money> {
  claim result.size == checks.calendar.terms.size
  claim every night in checks.calendar.nights {
    suits_band(checks, bands, band, prices_at(rooms, night.terms), night, result[night.terms])
  }

  ages = ages_in(bands, band)
  counts = added_by_a_child(checks, stays, ages, rooms)
  List.filled_by(counts.size, at => {
    terms = checks.calendar.terms[at]
    var charge = lowest_charge(terms, ages)

    // Even a free child can have a median above 0, by changing how an offer's saving is spread. A
    // room for one has no median.
    if not are_free(checks.tariff.child_bands, terms, ages) and median(counts[at]) is some(added) {
      charge = max(charge, added)
    }

    prove every night in checks.calendar.nights {
      if night.terms == at {
        suits_band(checks, bands, band, prices_at(rooms, at), night, charge)
      }
    } by {
      charge_suits_band(checks, bands, band, ages, prices_at(rooms, at), night, terms, charge)
    }

    charge
  })
}

// For each of the terms, counts the amounts that one child of these ages adds to the room's price.
fn added_by_a_child(
  checks: Checks,
  stays: [Stays],
  ages: Ages,
  rooms: [List<Money>],
) -> List<Map<Money, Int>> {
  claim are_added(checks, ages, rooms, result)

  var counts = List.filled(checks.calendar.terms.size, Map<Money, Int>())
  for adults in 1..min(checks.room.max_adults + 1, checks.room.max_guests) {
    invariant are_added(checks, ages, rooms, counts)

    for age in ages.youngest..ages.oldest + 1 {
      invariant are_added(checks, ages, rooms, counts)

      party = Party { adults, children: [age] }
      typical = typical_prices(checks, stays, party)
      for at, price in typical {
        invariant are_added(checks, ages, rooms, counts)

        added = price - rooms[adults - 1][at]
        prove every night in checks.calendar.nights {
          if night.terms == at { is_added(checks, ages, prices_at(rooms, at), night, added) }
        } by {
          prove is_typical(checks, party, night, price)
          prove stated.cents_at(prices_at(rooms, at), adults - 1) == rooms[adults - 1][at].units
        }

        counts[at].increment(added)
      }
    }
  }

  counts
}

fn are_free(bands: [ChildBand], terms: Terms, ages: Ages) -> Bool {
  claim result == cost_nothing(bands, terms, ages.youngest, ages.oldest + 1)

  for age in ages.youngest..ages.oldest + 1 {
    if lodge.child_rate(bands, terms, age) > 0 or terms.child_fee(age) > 0 { return false }
  }

  true
}
