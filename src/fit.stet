// Fits one plan's nightly prices to what the lodge charges for the stays that the plan is meant
// for.
import ./channel { Prices, are_safe, lowest_safe_prices }
import ./charges { Target }
import ./checks { Checks }
import ./lodge { NightCost }
import ./money { Money }
import ./parties { Party }
import ./stays { Stays }
import ./tariff { Offer }

// Returns prices for each of the calendar's terms. `plan` is a position in the channel's plans.
pub fn prices_for(checks: Checks, plan: Size) -> List<Prices> {
  claim result.size == checks.calendar.terms.size
  claim every at, prices in result { are_safe(prices, checks.calendar.terms[at], checks.counting) }

  stays = stays_meant_for(checks, plan)
  rooms = typical_prices(checks, stays, Party { adults: checks.counting.included_guests })
  typical = checks.parties.map(weighted => typical_prices(checks, stays, weighted.party))

  var fitted = List<Prices>()
  for at, terms in checks.calendar.terms {
    targets = List.filled_by(checks.parties.size, party => Target {
      extras: checks.counting.extras(checks.parties[party].party),
      price: typical[party][at],
      weight: checks.parties[party].weight,
    })

    lowest = lowest_safe_prices(terms, checks.counting)
    fitted.push(charges.fit(targets, Prices { ..lowest, room: max(rooms[at], lowest.room) }))
  }

  fitted
}

// A plan is meant for the stays that reach its minimum, but not the next plan's.
fn stays_meant_for(checks: Checks, plan: Size) -> List<Stays> {
  plans = checks.tariff.channel.plans
  checks.stays.filter(
    stays => plans.find_last_where(one => one.min_stay <= stays.terms.size) == plan
  )
}

// For each of the calendar's terms, returns the median of what the lodge charges the party for such
// a night. With a mean, the few stays that cross a season's end would put all the others off.
fn typical_prices(checks: Checks, all_stays: [Stays], party: Party) -> List<Money> {
  costs = checks.costs_for(party)
  var counts = List.filled(costs.size, Map<Money, Int>())
  for stays in all_stays {
    prices = spread_prices(checks.tariff.offers, stays.terms.map(terms => costs[terms]))
    for at, terms in stays.terms {
      counts[terms].get_or_insert(prices[at], 0) += stays.arrivals.size
    }
  }

  // Between two closures, a night may be in no stay that's long enough. It gets the full price.
  List.filled_by(costs.size, terms => median(counts[terms]) else night_price(costs[terms], 0))
}

// The channel has no free nights, so this spreads an offer's saving over the nights that earned it,
// in proportion to their rates.
fn spread_prices(offers: [Offer], nights: [NightCost]) -> List<Money> {
  free =
    lodge.quote(offers, nights).free_nights else return nights.map(night => night_price(night, 0))
  earning = nights.sum(night => if night.offers.has(free.offer) { night.rate } else { 0 })
  nights.map(night => {
    if not night.offers.has(free.offer) { return night_price(night, 0) }
    share = free.saving.mul_div(night.rate.units, earning.units, :half_up)
      else panic("a saving comes from nights that cost something")
    night_price(night, share)
  })
}

fn night_price(night: NightCost, saving: Money) -> Money {
  max(night.rate - saving, night.minimum) + night.park_fees
}

// Of two middle prices, this returns the higher.
fn median(counts: Map<Money, Int>) -> Money? {
  total = counts.values().sum()
  var seen = 0
  for (price, count) in counts.map((price, count) => (price, count)).sorted() {
    seen += count
    if 2 * seen > total { return price }
  }

  none
}
