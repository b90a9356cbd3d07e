import ./samples { date, mara }
import ./stays { Arrivals }

test "the lines of every stay add up to its two quotes" {
  tariff = mara()
  checks = Checks.of(tariff, tariff.rooms[1])
  rate_plan = RatePlan.fitted(checks, 1)
  party = each(Party { adults: 1 }, Party { adults: 2, children: [8, 15] })
  costs = checks.costs_for(party)
  for stays in checks.stays {
    expect lodge_lines(checks, party, stays).sum(line => line.amount)
      == lodge.quote(tariff.offers, stays.terms.map(terms => costs[terms])).total()

    nightly = rate_plan.nightly(stays.arrivals.first, stays.terms.size)
    expect channel_lines(checks, rate_plan, party, stays).sum(line => line.amount)
      == nightly.sum(prices => prices.for_night(checks.scheme.headcount(party)))
  }
}

test "a family and its dates are put in words" {
  expect describe_party(Party { adults: 1, children: [2, 11] })
    == "1 adult and 2 children (aged 2, 11)"

  arrivals = Arrivals { first: date("2027-01-04"), count: 2 }
  expect describe_stays(Stays { terms: [0], arrivals }) == "1 night from 2027-01-04 or 1 other date"
}
