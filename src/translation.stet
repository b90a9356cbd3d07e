// Fits every plan of a room, and compares what the channel would quote with the lodge's own quotes.
part proofs/translation, proofs/standing_in

import ./calendar { has_day }
import ./channel { Headcount, Prices }
import ./checks { Checks, totals_are_kept }
import ./lodge { NightCost }
import ./money { Amount, Money }
import ./parties { Party, ends_band, is_mix_of, oldest_alike }
import ./rate_plan { RatePlan }
import ./rows { Row }
import ./stated { Booking }
import ./stays { has_terms, lists }
import ./tally { Comparison, Tally, Verdict }
import ./tariff { AgeBand, ChildAge, ChildBand, FeeBand, Rate, Room, Tariff }

// There's a tally for each plan. The CSV and the report are made from these alone.
pub type Translation {
  pub readonly checks: Checks,
  pub readonly plans: List<RatePlan>,
  pub readonly tallies: List<Tally>,
}
  claim @plans.map(rate_plan => rate_plan.plan) == @checks.tariff.channel.plans
  claim every rate_plan in @plans { stated.prices_each_date_once(@checks.tariff, rate_plan.rows) }
  claim every rate_plan in @plans {
    stated.never_undersells(@checks.tariff, @checks.room, rate_plan.rows)
  }

  claim every rate_plan in @plans {
    stated.are_fairly_priced(@checks.tariff, @checks.room, rate_plan.unrounded, rate_plan.rows)
  }

  claim @tallies.size == @plans.size
  claim every plan, tally in @tallies { is_rightly_judged(@checks, @plans, plan, tally.verdict()) }
  claim every plan, tally in @tallies { has_largest_gaps(@checks, @plans, plan, tally) }

// A plan is exact just when it answers for some stay, and matches the lodge to the cent on all.
pub spec fn is_rightly_judged(
  checks: Checks,
  plans: [RatePlan],
  plan: Int,
  verdict: Verdict,
) -> Bool {
  tariff = checks.tariff
  room = checks.room
  has_stay = any booking: Booking { stated.is_judged(tariff, room, plans, plan, booking) }
  has_gap = any booking: Booking {
    stated.is_judged(tariff, room, plans, plan, booking)
      and stated.gap(tariff, room, plans[plan].rows, booking) != 0
  }

  verdict == if has_gap { :approximate } else if has_stay { :exact } else { :unchecked }
}

// The tally's two differences are real, and no party or stay has a larger one.
pub spec fn has_largest_gaps(checks: Checks, plans: [RatePlan], plan: Int, tally: Tally) -> Bool {
  (tally.furthest_below is not some(below) or is_true(checks, plans, plan, below))
    and (tally.furthest_above is not some(above) or is_true(checks, plans, plan, above))
    and every booking: Booking {
      if stated.is_judged(checks.tariff, checks.room, plans, plan, booking) {
        gap = stated.gap(checks.tariff, checks.room, plans[plan].rows, booking)
        tally.lowest() <= gap <= tally.highest()
      }
    }
}

// The comparison has the two stated quotes for a stay that the plan is judged on.
pub spec fn is_true(checks: Checks, plans: [RatePlan], plan: Int, comparison: Comparison) -> Bool {
  opaque
  booking = checks.booking(comparison.party, comparison.stays) else return false
  stated.is_judged(checks.tariff, checks.room, plans, plan, booking)
    and comparison.lodge.units == stated.lodge_quote(checks.tariff, checks.room, booking)
    and comparison.channel.units
      == stated.channel_quote(checks.tariff, checks.room, plans[plan].rows, booking)
}

// There's a translation for each of the tariff's rooms, in order.
pub spec fn are_rooms_of(tariff: Tariff, rooms: [Translation]) -> Bool {
  rooms.size == tariff.rooms.size and every at, one in rooms {
    identical(one.checks.tariff, tariff) and identical(one.checks.room, tariff.rooms[at])
  }
}

pub fn Translation.of(tariff: Tariff, room: Room) -> Translation {
  proved require stated.are_shortest_first(tariff.channel.plans)
  claim if succeeds {
    identical(result.checks.tariff, tariff) and identical(result.checks.room, room)
  }

  checks = Checks.of(tariff, room)
  plans = List.filled_by(tariff.channel.plans.size, plan => RatePlan.fitted(checks, plan))
  tallies = compare(checks, plans)
  proof listed_stand_for_all(checks, plans, tallies)
  proof tallies_are_right(checks, plans, tallies)
  Translation { checks, plans, tallies }
}

// The channel's quotes come from the joined rows, so that what's measured is what gets written.
fn compare(checks: Checks, plans: [RatePlan]) -> List<Tally> {
  proved require stated.are_shortest_first(plans.map(rate_plan => rate_plan.plan))
  proved require are_plans_of(checks, plans)
  claim are_sound(checks, plans, result)
  claim every stays in 0..checks.stays.size {
    every party in 0..checks.parties.size { have_seen(checks, plans, result, party, stays) }
  }

  costs = checks.parties.map(weighted => checks.costs_for(weighted.party))
  headcounts = checks.parties.map(weighted => checks.scheme.headcount(weighted.party))

  var tallies = List.filled(plans.size, Tally.new())
  for at, stays in checks.stays {
    // The tallies hold only true comparisons, and span the gaps of all that have been tried.
    invariant are_sound(checks, plans, tallies)
    invariant every done in 0..at {
      every party in 0..checks.parties.size { have_seen(checks, plans, tallies, party, done) }
    }

    // Plans are in order of their minimum stays, so those that can be booked come first.
    nights = stays.terms.size
    bookable = plans.count(rate_plan => rate_plan.plan.min_stay <= nights)
    proof bookable_come_first(plans, nights)
    nightly = plans[..bookable].map(rate_plan => rate_plan.nightly(stays.arrivals.first, nights))
    prove are_nightly(plans, stays.arrivals.first.day_number(), nights, nightly)

    spec earlier = tallies
    for party in 0..checks.parties.size {
      invariant are_sound(checks, plans, tallies) and widen(earlier, tallies)
      invariant every done in 0..party { have_seen(checks, plans, tallies, done, at) }

      spec before = tallies
      asked = lodge.quote(checks.tariff.offers, stays.terms.map(terms => costs[party][terms]))
      quotes = quotes_to_check(nightly, headcounts[party])
      proof lodge_asks_as_stated(checks, costs[party], party, at)
      proof quotes_are_those_judged(checks, plans, nightly, headcounts[party], quotes, party, at)
      for position, (plan, channel) in quotes {
        invariant are_sound(checks, plans, tallies) and widen(before, tallies)
        invariant every done in quotes[..position] {
          spans(tallies[done.0], done.1.units - asked.total().units)
        }

        comparison = Comparison { party, stays: at, lodge: asked.total(), channel }
        prove is_true(checks, plans, plan, comparison)
        tallies[plan].add(comparison, stays.arrivals.count)
      }

      prove have_seen(checks, plans, tallies, party, at)
    }
  }

  tallies
}

// A stay is checked on the plan that's meant for it, which is the last that it can book. The
// channel has no maximum stays, so it's also checked on a shorter plan that's cheaper than all the
// longer ones, since a guest would choose that.
fn quotes_to_check(bookable: [List<Prices>], headcount: Headcount) -> List<(Size, Money)> {
  spec totals = bookable.map(nightly => cents_for(nightly, headcount))
  claim are_undercutting(totals, 0, result)

  var quotes = List<(Size, Money)>()
  for plan, nightly in reverse bookable {
    invariant are_undercutting(totals, plan, quotes)
    invariant every longer in plan..totals.size {
      quotes.any(quote => quote.1.units <= totals[longer])
    }

    total = nightly.sum(prices => prices.for_night(headcount))
    if quotes.all(((_, longer)) => total < longer) { quotes.push((plan, total)) }
  }

  quotes
}
