// Fits every plan of a room, and compares what the channel would quote with the lodge's own quotes.
import ./channel { Extras, Prices }
import ./checks { Checks }
import ./lodge
import ./money { Money }
import ./rate_plan { RatePlan }
import ./tally { Comparison, Tally }
import ./tariff { Room, Tariff }

// There's a tally for each plan.
pub data Translation {
  room: read Room,
  checks: Checks,
  plans: List<RatePlan>,
  tallies: List<Tally>,
}

pub fn Translation.of(tariff: Tariff, room: Room) -> Translation {
  checks = Checks.of(tariff, room)
  plans = List.filled_by(tariff.channel.plans.size, plan => RatePlan.fitted(checks, plan))
  tallies = compare(checks, plans)
  Translation { room, checks, plans, tallies }
}

// The channel's quotes come from the joined rows, so that what's measured is what gets written.
fn compare(checks: Checks, plans: [RatePlan]) -> List<Tally> {
  costs = checks.parties.map(weighted => checks.costs_for(weighted.party))
  extras = checks.parties.map(weighted => checks.counting.extras(weighted.party))

  var tallies = List.filled(plans.size, Tally.new())
  for at, stays in checks.stays {
    // Plans are in order of their minimum stays, so those that can be booked come first.
    nights = stays.terms.size
    bookable = plans.count(rate_plan => rate_plan.plan.min_stay <= nights)
    nightly = plans[..bookable].map(rate_plan => rate_plan.nightly(stays.arrivals[0], nights))

    for party in 0..checks.parties.size {
      asked = lodge.quote(checks.tariff.offers, stays.terms.map(terms => costs[party][terms]))
      for (plan, channel) in quotes_to_check(nightly, extras[party]) {
        comparison = Comparison { party, stays: at, lodge: asked.total(), channel }
        tallies[plan].add(comparison, stays.arrivals.size)
      }
    }
  }

  tallies
}

// A stay is checked on the plan that's meant for it, which is the last that it can book. The
// channel has no maximum stays, so it's also checked on a shorter plan that's cheaper than all the
// longer ones, since a guest would choose that.
fn quotes_to_check(bookable: [List<Prices>], extras: Extras) -> List<(Size, Money)> {
  var quotes = List<(Size, Money)>()
  for plan, nightly in reverse bookable {
    total = nightly.sum(prices => prices.for_night(extras))
    if quotes.all(((_, longer)) => total < longer) { quotes.push((plan, total)) }
  }

  quotes
}
