// Fits one plan's nightly prices to what the lodge charges for the stays that the plan is meant
// for.
part proofs/fit, proofs/banded_fit

import ./banded { Ages, BandedPrices, ages_in, lowest_charge, lowest_room_price, most_adults }
import ./calendar { Night, Terms }
import ./channel { Prices }
import ./charges { Target, is_needed }
import ./checks { Checks }
import ./flat { Counting, FlatPrices, are_included_fees, lowest_flat_prices }
import ./lodge { NightCost }
import ./money { Money }
import ./parties { Party }
import ./stated { Extra }
import ./stays { Stays }
import ./tariff { AgeBands, ChildAge, ChildBand, Guests, Offer, adult_age }

// On each night that has these terms, the prices are between their floor and their ceiling.
pub spec fn are_within_bounds(prices: Prices, checks: Checks, terms: Int) -> Bool {
  opaque
  every night in checks.calendar.nights {
    if night.terms == terms {
      stated.covers_costs(checks.tariff, checks.room, prices, night.date.day_number())
        and stated.are_each_enough(checks.tariff, checks.room, prices, night.date.day_number())
        and stated.are_fair(checks.tariff, checks.room, prices, night.date.day_number())
    }
  }
}

// Returns prices for each of the calendar's terms. `plan` is a position in the channel's plans.
pub fn prices_for(checks: Checks, plan: Size) -> List<Prices> {
  claim result.size == checks.calendar.terms.size
  claim every at, prices in result { are_within_bounds(prices, checks, at) }

  stays = stays_meant_for(checks, plan)
  match checks.scheme {
    :flat(counting) => flat_prices(checks, stays, counting)
    :banded(bands) => banded_prices(checks, stays, bands)
  }
}

fn flat_prices(checks: Checks, stays: [Stays], counting: Counting) -> List<Prices> {
  proved require checks.scheme == :flat(counting)
  claim result.size == checks.calendar.terms.size
  claim every at, prices in result { are_within_bounds(prices, checks, at) }

  rooms = typical_prices(checks, stays, Party { adults: counting.included_guests })
  typical = checks.parties.map(weighted => typical_prices(checks, stays, weighted.party))

  var fitted = List<Prices>()
  for at, terms in checks.calendar.terms {
    // Each night's prices stay between their floor and their ceiling.
    invariant fitted.size == at
      and every done, prices in fitted { are_within_bounds(prices, checks, done) }

    targets = List.filled_by(checks.parties.size, party => Target {
      extras: counting.extras(checks.parties[party].party),
      price: typical[party][at],
      weight: checks.parties[party].weight,
    })

    lowest = lowest_flat_prices(terms, counting)
    prices = charges.fit(targets, FlatPrices { ..lowest, room: max(rooms[at], lowest.room) })
    prove every night in checks.calendar.nights {
      if night.terms == at {
        day = night.date.day_number()
        stated.covers_costs(checks.tariff, checks.room, :flat(prices), day)
          and stated.are_each_enough(checks.tariff, checks.room, :flat(prices), day)
          and stated.are_flat_prices_fair(checks.tariff, checks.room, counting, prices, day)
      }
    } by {
      flat.safe_flat_prices_cover_costs(
        checks.tariff,
        checks.room,
        terms,
        counting,
        prices,
        night.date.day_number(),
      )

      // Each target is at most the lodge's full price for that party.
      prove every party, weighted in checks.parties {
        is_typical(checks, weighted.party, night, targets[party].price)
      }

      // The room price is the included adults' own, or else a floor that some party needs.
      prove is_typical(checks, Party { adults: counting.included_guests }, night, rooms[at])
      floor_is_needed(checks, terms, counting, prices, night.date.day_number())
      needed_by_a_party(checks, counting, targets, prices, night, :adult)
      needed_by_a_party(checks, counting, targets, prices, night, :child)
    }

    fitted.push(:flat(prices))
  }

  fitted
}

fn banded_prices(checks: Checks, stays: [Stays], bands: AgeBands) -> List<Prices> {
  proved require checks.scheme == :banded(bands)
  claim result.size == checks.calendar.terms.size
  claim every at, prices in result { are_within_bounds(prices, checks, at) }

  rooms =
    List.filled_by(most_adults(bands, checks.room), at => room_prices(checks, stays, bands, at + 1))
  children = List.filled_by(bands.size, band => band_charges(checks, stays, bands, band, rooms))
  List.filled_by(checks.calendar.terms.size, terms => {
    prices = BandedPrices {
      adults: rooms.map(by_terms => by_terms[terms]),
      children: children.map(by_terms => by_terms[terms]),
    }

    prove prices.adults == prices_at(rooms, terms)
    prove every night in checks.calendar.nights {
      if night.terms == terms {
        day = night.date.day_number()
        stated.covers_costs(checks.tariff, checks.room, :banded(prices), day)
          and stated.are_each_enough(checks.tariff, checks.room, :banded(prices), day)
          and stated.are_banded_prices_fair(checks.tariff, checks.room, bands, prices, day)
      }
    } by {
      banded_are_within_bounds(checks, bands, prices, night)
    }

    prove are_within_bounds(:banded(prices), checks, terms)
    Prices.banded(prices)
  })
}

// Returns the price for that many adults, as the channel counts them, for each of the terms.
fn room_prices(checks: Checks, stays: [Stays], bands: AgeBands, counted: Guests) -> List<Money> {
  proved require counted <= most_adults(bands, checks.room)
  claim result.size == checks.calendar.terms.size
  claim every night in checks.calendar.nights {
    suits_adults(checks, bands, counted, night, result[night.terms])
  }

  adults = min(counted, checks.room.max_adults)
  party = Party { adults, children: List.filled(counted - adults, ChildAge(adult_age - 1)) }
  typical = typical_prices(checks, stays, party)
  lowest = checks.calendar.terms.map(terms => lowest_room_price(terms, bands, checks.room, counted))
  prove every night in checks.calendar.nights {
    suits_adults(checks, bands, counted, night, max(typical[night.terms], lowest[night.terms]))
  } by {
    higher_suits_adults(checks, bands, counted, night, typical[night.terms], lowest[night.terms])
  }

  List.filled_by(typical.size, at => max(typical[at], lowest[at]))
}

// Returns the band's charge for each of the terms. `rooms` has the room's prices for 1 adult, for 2
// and so on.
fn band_charges(
  checks: Checks,
  stays: [Stays],
  bands: AgeBands,
  band: Size,
  rooms: [List<Money>],
) -> List<Money> {
  claim result.size == checks.calendar.terms.size
  claim every night in checks.calendar.nights {
    suits_band(checks, bands, band, prices_at(rooms, night.terms), night, result[night.terms])
  }

  ages = ages_in(bands, band)
  counts = added_by_a_child(checks, stays, ages, rooms)
  List.filled_by(counts.size, at => {
    terms = checks.calendar.terms[at]
    var charge = lowest_charge(terms, ages)

    // Even a free child can have a median above 0, by changing how an offer's saving is spread. A
    // room for one has no median.
    if not are_free(checks.tariff.child_bands, terms, ages) and median(counts[at]) is some(added) {
      charge = max(charge, added)
    }

    prove every night in checks.calendar.nights {
      if night.terms == at {
        suits_band(checks, bands, band, prices_at(rooms, at), night, charge)
      }
    } by {
      charge_suits_band(checks, bands, band, ages, prices_at(rooms, at), night, terms, charge)
    }

    charge
  })
}

// For each of the terms, counts the amounts that one child of these ages adds to the room's price.
fn added_by_a_child(
  checks: Checks,
  stays: [Stays],
  ages: Ages,
  rooms: [List<Money>],
) -> List<Map<Money, Int>> {
  claim are_added(checks, ages, rooms, result)

  var counts = List.filled(checks.calendar.terms.size, Map<Money, Int>())
  for adults in 1..min(checks.room.max_adults + 1, checks.room.max_guests) {
    invariant are_added(checks, ages, rooms, counts)

    for age in ages.youngest..ages.oldest + 1 {
      invariant are_added(checks, ages, rooms, counts)

      party = Party { adults, children: [age] }
      typical = typical_prices(checks, stays, party)
      for at, price in typical {
        invariant are_added(checks, ages, rooms, counts)

        added = price - rooms[adults - 1][at]
        prove every night in checks.calendar.nights {
          if night.terms == at { is_added(checks, ages, prices_at(rooms, at), night, added) }
        } by {
          prove is_typical(checks, party, night, price)
          prove stated.cents_at(prices_at(rooms, at), adults - 1) == rooms[adults - 1][at].units
        }

        counts[at].increment(added)
      }
    }
  }

  counts
}

fn are_free(bands: [ChildBand], terms: Terms, ages: Ages) -> Bool {
  claim result == cost_nothing(bands, terms, ages.youngest, ages.oldest + 1)

  for age in ages.youngest..ages.oldest + 1 {
    if lodge.child_rate(bands, terms, age) > 0 or terms.child_fee(age) > 0 { return false }
  }

  true
}

// A plan is meant for the stays that reach its minimum, but not the next plan's.
fn stays_meant_for(checks: Checks, plan: Size) -> List<Stays> {
  plans = checks.tariff.channel.plans
  checks.stays.filter(
    stays => plans.find_last_where(one => one.min_stay <= stays.terms.size) == plan
  )
}

// For each of the calendar's terms, returns the median of what the lodge charges the party for such
// a night. With a mean, the few stays that cross a season's end would put all the others off.
fn typical_prices(checks: Checks, all_stays: [Stays], party: Party) -> List<Money> {
  claim result.size == checks.calendar.terms.size
  claim every night in checks.calendar.nights {
    is_typical(checks, party, night, result[night.terms])
  }

  costs = checks.costs_for(party)
  var counts = List.filled(costs.size, Map<Money, Int>())
  for stays in all_stays {
    invariant are_spread(checks, costs, counts)

    prices = spread_prices(checks.tariff.offers, stays.terms.map(terms => costs[terms]))
    for at, terms in stays.terms {
      invariant are_spread(checks, costs, counts)

      counts[terms].get_or_insert(prices[at], 0) += stays.arrivals.count
    }
  }

  // Between two closures, a night may be in no stay that's long enough. It gets the full price.
  typical =
    List.filled_by(costs.size, terms => median(counts[terms]) else night_price(costs[terms], 0))
  prove every terms, price in typical { is_spread(costs[terms], price, checks.tariff.offers.size) }
  prove every night in checks.calendar.nights {
    is_typical(checks, party, night, typical[night.terms])
  } by {
    spread_is_typical(checks, party, night, costs[night.terms], typical[night.terms])
  }

  typical
}

// The channel has no free nights, so this spreads an offer's saving over the nights that earned it,
// in proportion to their rates.
fn spread_prices(offers: [Offer], nights: [NightCost]) -> List<Money> {
  proved require every night in nights { night.rate >= 0 }
  claim result.size == nights.size
  claim every at, price in result { is_spread(nights[at], price, offers.size) }

  free =
    lodge.quote(offers, nights).free_nights else return nights.map(night => night_price(night, 0))
  earning = nights.sum(night => if night.offers.has(free.offer) { night.rate } else { 0 })
  nights.map(night => {
    if not night.offers.has(free.offer) { return night_price(night, 0) }
    share = free.saving.mul_div(night.rate.units, earning.units, :half_up)
      else panic("a saving comes from nights that cost something")
    night_price(night, share)
  })
}

fn night_price(night: NightCost, saving: Money) -> Money {
  max(night.rate - saving, night.minimum) + night.park_fees
}

// Of two middle prices, this returns the higher.
fn median(counts: Map<Money, Int>) -> Money? {
  claim if result is some(price) { counts.has(price) }

  total = counts.values().sum()
  var seen = 0
  for (price, count) in counts.map((price, count) => (price, count)).sorted() {
    seen += count
    if 2 * seen > total { return price }
  }

  none
}
