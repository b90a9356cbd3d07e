part of translation

spec fn are_plans_of(checks: Checks, plans: [RatePlan]) -> Bool {
  every rate_plan in plans { checks.tariff.channel.plans.has(rate_plan.plan) }
}

spec fn spans(tally: Tally, cents: Int) -> Bool {
  tally.quotes > 0 and tally.lowest() <= cents <= tally.highest()
}

spec fn widen(before: [Tally], after: [Tally]) -> Bool {
  before.size == after.size and every plan in 0..before.size {
    (before[plan].quotes == 0 or after[plan].quotes > 0)
      and after[plan].lowest() <= before[plan].lowest()
      and after[plan].highest() >= before[plan].highest()
  }
}

// The tallies hold nothing but true comparisons.
spec fn are_sound(checks: Checks, plans: [RatePlan], tallies: [Tally]) -> Bool {
  tallies.size == plans.size and every plan, tally in tallies {
    (tally.quotes == 0 or any comparison: Comparison { is_true(checks, plans, plan, comparison) })
      and (tally.furthest_below is not some(below) or is_true(checks, plans, plan, below))
      and (tally.furthest_above is not some(above) or is_true(checks, plans, plan, above))
  }
}

spec fn allow_for(checks: Checks, plans: [RatePlan], tallies: [Tally], booking: Booking) -> Bool {
  every plan, tally in tallies {
    if stated.is_judged(checks.tariff, checks.room, plans, plan, booking) {
      spans(tally, stated.gap(checks.tariff, checks.room, plans[plan].rows, booking))
    }
  }
}

spec fn have_seen(
  checks: Checks,
  plans: [RatePlan],
  tallies: [Tally],
  party: Int,
  stays: Int,
) -> Bool {
  opaque
  checks.booking(party, stays) is some(booking) and allow_for(checks, plans, tallies, booking)
}

spec fn cents_for(nightly: [Prices], headcount: Headcount) -> Int {
  nightly.sum(prices => prices.cents_for(headcount))
}

spec fn undercuts(totals: [Int], plan: Int) -> Bool {
  0 <= plan < totals.size
    and every longer in plan + 1..totals.size { totals[plan] < totals[longer] }
}

// The quotes are those of the plans, from the position `from` on, that undercut all longer ones.
spec fn are_undercutting(totals: [Int], from: Int, quotes: [(Size, Money)]) -> Bool {
  every quote in quotes {
    quote.0 >= from and undercuts(totals, quote.0) and quote.1.units == totals[quote.0]
  }
    and every plan in from..totals.size {
      if undercuts(totals, plan) { quotes.any(quote => quote.0 == plan) }
    }
}

proof fn bookable_come_first(plans: [RatePlan], nights: Int) {
  require every i in 0..plans.size {
    every j in i + 1..plans.size { plans[i].plan.min_stay < plans[j].plan.min_stay }
  }

  spec bookable = plans.count(rate_plan => rate_plan.plan.min_stay <= nights)
  claim every at, rate_plan in plans { (at < bookable) == (rate_plan.plan.min_stay <= nights) }

  if plans.size > 0 { bookable_come_first(plans[..plans.size - 1], nights) }
}

// `nightly` has the stay's prices on each plan that can sell it.
spec fn are_nightly(plans: [RatePlan], arrival: Int, nights: Int, nightly: [List<Prices>]) -> Bool {
  nightly.size <= plans.size
    and every plan, rate_plan in plans {
      (plan < nightly.size) == (rate_plan.plan.min_stay <= nights)
    }
    and every plan, prices in nightly {
      prices.size == nights and every at in 0..nights {
        stated.prices_on(plans[plan].rows, arrival + at) == prices[at]
      }
    }
}

// A listed stay is checked if it's long enough for some plan.
proof fn listed_are_checked(checks: Checks, party: Int, stays: Int) {
  require 0 <= party < checks.parties.size and 0 <= stays < checks.stays.size
  claim checks.booking(party, stays) is some(booking)
    and stated.is_checked(checks.tariff, checks.room, booking)
      == checks.tariff.channel.plans.any(plan => plan.min_stay <= booking.nights)

  group = checks.stays[stays]
  prove group.are_among(checks.calendar.nights, checks.tariff.check_up_to_nights)
  first = group.arrivals.first.day_number()
  prove every day in first..first + group.terms.size { stated.is_open(checks.tariff, day) } by {
    prove any night in checks.calendar.nights {
      night.date.day_number() == first + (day - first) and night.terms == group.terms[day - first]
    }

    prove has_day(checks.calendar.nights, day)
  }
}

proof fn lodge_asks_as_stated(checks: Checks, costs: [NightCost], party: Int, stays: Int) {
  require 0 <= party < checks.parties.size and 0 <= stays < checks.stays.size
  require checks.are_costs_for(checks.parties[party].party, costs)
  claim checks.booking(party, stays) is some(booking)
    and every terms in checks.stays[stays].terms { terms < costs.size }
    and (not stated.is_checked(checks.tariff, checks.room, booking)
      or stated.lodge_quote(checks.tariff, checks.room, booking) == stated.lodge_total(
        checks.tariff.offers,
        checks.stays[stays].terms
          .map(terms => costs[terms])
          .map(night => night.as_stated(checks.tariff.offers.size)),
      ))

  group = checks.stays[stays]
  guests = checks.parties[party].party
  first = group.arrivals.first.day_number()
  prove every at, terms in group.terms {
    terms < costs.size
      and costs[terms].as_stated(checks.tariff.offers.size) == checks.night_for(guests, first + at)
  }

  if checks.booking(party, stays) is some(booking)
      and stated.is_checked(checks.tariff, checks.room, booking) {
    totals_are_kept(checks, booking)
  }
}

proof fn channel_asks_as_stated(
  checks: Checks,
  rows: [Row],
  booking: Booking,
  nightly: [Prices],
  headcount: Headcount,
) {
  require checks.scheme.counts_as(booking.party, headcount) and nightly.size == booking.nights
  require every at in 0..booking.nights {
    stated.prices_on(rows, booking.arrival + at) == nightly[at]
  }

  claim cents_for(nightly, headcount)
    == stated.channel_quote(checks.tariff, checks.room, rows, booking)

  decreases nightly.size

  if nightly.size > 0 {
    shorter = Booking { ..booking, nights: booking.nights - 1 }
    channel_asks_as_stated(checks, rows, shorter, nightly[..nightly.size - 1], headcount)
  }
}

proof fn quotes_are_those_judged(
  checks: Checks,
  plans: [RatePlan],
  nightly: [List<Prices>],
  headcount: Headcount,
  quotes: [(Size, Money)],
  party: Int,
  stays: Int,
) {
  require 0 <= party < checks.parties.size and 0 <= stays < checks.stays.size
  require checks.booking(party, stays) is some(booking)
    and are_nightly(plans, booking.arrival, booking.nights, nightly)
    and checks.scheme.counts_as(booking.party, headcount)

  spec totals = nightly.map(prices => cents_for(prices, headcount))

  require are_undercutting(totals, 0, quotes) and are_plans_of(checks, plans)

  claim checks.booking(party, stays) is some(booking)
    and every quote in quotes {
      stated.is_judged(checks.tariff, checks.room, plans, quote.0, booking)
        and quote.1.units
          == stated.channel_quote(checks.tariff, checks.room, plans[quote.0].rows, booking)
    }
    and every plan in 0..plans.size {
      if stated.is_judged(checks.tariff, checks.room, plans, plan, booking) {
        quotes.any(quote => quote.0 == plan)
      }
    }

  listed_are_checked(checks, party, stays)
  if checks.booking(party, stays) is some(booking) {
    prove every plan in 0..totals.size {
      totals[plan] == stated.channel_quote(checks.tariff, checks.room, plans[plan].rows, booking)
    } by {
      channel_asks_as_stated(checks, plans[plan].rows, booking, nightly[plan], headcount)
    }
  }
}
