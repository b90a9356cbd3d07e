// Fits every plan of a room, and compares what the channel would quote with the lodge's own quotes.
import ./channel { Extras, Prices }
import ./checks { Checks }
import ./lodge
import ./money { Money }
import ./rate_plan { RatePlan }
import ./stated
import ./tally { Comparison, Tally }
import ./tariff { Room, Tariff }

// There's a tally for each plan. The CSV and the report are made from these alone.
pub type Translation {
  pub readonly checks: Checks,
  pub readonly plans: List<RatePlan>,
  pub readonly tallies: List<Tally>,
}
  claim @plans.map(rate_plan => rate_plan.plan) == @checks.tariff.channel.plans
  claim every rate_plan in @plans { stated.prices_each_date_once(@checks.tariff, rate_plan.rows) }
  claim every rate_plan in @plans {
    stated.never_undersells(@checks.tariff, @checks.room, rate_plan.rows)
  }

pub fn Translation.of(tariff: Tariff, room: Room) -> Translation {
  claim if succeeds {
    identical(result.checks.tariff, tariff) and identical(result.checks.room, room)
  }

  checks = Checks.of(tariff, room)
  plans = List.filled_by(tariff.channel.plans.size, plan => RatePlan.fitted(checks, plan))
  tallies = compare(checks, plans)
  Translation { checks, plans, tallies }
}

// The channel's quotes come from the joined rows, so that what's measured is what gets written.
fn compare(checks: Checks, plans: [RatePlan]) -> List<Tally> {
  costs = checks.parties.map(weighted => checks.costs_for(weighted.party))
  extras = checks.parties.map(weighted => checks.counting.extras(weighted.party))

  var tallies = List.filled(plans.size, Tally.new())
  for at, stays in checks.stays {
    // Plans are in order of their minimum stays, so those that can be booked come first.
    nights = stays.terms.size
    bookable = plans.count(rate_plan => rate_plan.plan.min_stay <= nights)
    nightly = plans[..bookable].map(rate_plan => rate_plan.nightly(stays.arrivals[0], nights))

    for party in 0..checks.parties.size {
      asked = lodge.quote(checks.tariff.offers, stays.terms.map(terms => costs[party][terms]))
      for (plan, channel) in quotes_to_check(nightly, extras[party]) {
        comparison = Comparison { party, stays: at, lodge: asked.total(), channel }
        tallies[plan].add(comparison, stays.arrivals.size)
      }
    }
  }

  tallies
}

// A stay is checked on the plan that's meant for it, which is the last that it can book. The
// channel has no maximum stays, so it's also checked on a shorter plan that's cheaper than all the
// longer ones, since a guest would choose that.
fn quotes_to_check(bookable: [List<Prices>], extras: Extras) -> List<(Size, Money)> {
  var quotes = List<(Size, Money)>()
  for plan, nightly in reverse bookable {
    total = nightly.sum(prices => prices.for_night(extras))
    if quotes.all(((_, longer)) => total < longer) { quotes.push((plan, total)) }
  }

  quotes
}
