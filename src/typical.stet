// Finds what a party typically pays the lodge for a night. Both kinds of channel are fitted to
// that.
part proofs/typical

import ./calendar { Night }
import ./checks { Checks }
import ./lodge { NightCost }
import ./money { Money }
import ./parties { Party }
import ./stated
import ./stays { Stays }
import ./tariff { Offer }

// For each of the calendar's terms, returns the median of what the lodge charges the party for such
// a night. With a mean, the few stays that cross a season's end would put all the others off.
pub fn typical_prices(checks: Checks, all_stays: [Stays], party: Party) -> List<Money> {
  claim result.size == checks.calendar.terms.size
  claim every night in checks.calendar.nights {
    is_typical(checks, party, night, result[night.terms])
  }

  costs = checks.costs_for(party)
  var counts = List.filled(costs.size, Map<Money, Int>())
  for stays in all_stays {
    invariant are_spread(checks, costs, counts)

    prices = spread_prices(checks.tariff.offers, stays.terms.map(terms => costs[terms]))
    for at, terms in stays.terms {
      invariant are_spread(checks, costs, counts)

      counts[terms].get_or_insert(prices[at], 0) += stays.arrivals.count
    }
  }

  // Between two closures, a night may be in no stay that's long enough. It gets the full price.
  typical =
    List.filled_by(costs.size, terms => median(counts[terms]) else night_price(costs[terms], 0))
  prove every terms, price in typical { is_spread(costs[terms], price, checks.tariff.offers.size) }
  prove every night in checks.calendar.nights {
    is_typical(checks, party, night, typical[night.terms])
  } by {
    spread_is_typical(checks, party, night, costs[night.terms], typical[night.terms])
  }

  typical
}

// The channel has no free nights, so this spreads an offer's saving over the nights that earned it,
// in proportion to their rates.
fn spread_prices(offers: [Offer], nights: [NightCost]) -> List<Money> {
  proved require every night in nights { night.rate >= 0 }
  claim result.size == nights.size
  claim every at, price in result { is_spread(nights[at], price, offers.size) }

  free =
    lodge.quote(offers, nights).free_nights else return nights.map(night => night_price(night, 0))
  earning = nights.sum(night => if night.offers.has(free.offer) { night.rate } else { 0 })
  nights.map(night => {
    if not night.offers.has(free.offer) { return night_price(night, 0) }
    share = free.saving.mul_div(night.rate.units, earning.units, :half_up)
      else panic("a saving comes from nights that cost something")
    night_price(night, share)
  })
}

fn night_price(night: NightCost, saving: Money) -> Money {
  max(night.rate - saving, night.minimum) + night.park_fees
}

// Of two middle prices, this returns the higher.
pub fn median(counts: Map<Money, Int>) -> Money? {
  claim if result is some(price) { counts.has(price) }

  total = counts.values().sum()
  var seen = 0
  for (price, count) in counts.map((price, count) => (price, count)).sorted() {
    seen += count
    if 2 * seen > total { return price }
  }

  none
}
