// Why the listed parties and stays can stand for all the others.
part of translation

proof fn fee_is_alike(adult: Amount, bands: [FeeBand], age: Int, oldest: Int) {
  require every band in bands { (age <= band.up_to_age) == (oldest <= band.up_to_age) }
  claim stated.child_fee(adult, bands, age) == stated.child_fee(adult, bands, oldest)

  if bands.size > 0 { fee_is_alike(adult, bands[1..], age, oldest) }
}

proof fn share_is_alike(bands: [ChildBand], age: Int, oldest: Int) {
  require every band in bands { (age <= band.up_to_age) == (oldest <= band.up_to_age) }
  claim stated.child_share(bands, age) == stated.child_share(bands, oldest)

  if bands.size > 0 { share_is_alike(bands[1..], age, oldest) }
}

proof fn band_is_alike(bands: [AgeBand], age: Int, oldest: Int) {
  require every band in bands { (age <= band.up_to_age) == (oldest <= band.up_to_age) }
  claim stated.band_of(bands, age) == stated.band_of(bands, oldest)
}

proof fn sums_are_alike(tariff: Tariff, mix: [ChildAge], ages: [ChildAge], f: fn(ChildAge) -> Int) {
  require is_mix_of(tariff, mix, ages)
  require every age in ages { f(oldest_alike(tariff, age)) == f(age) }
  claim mix.sum(f) == ages.sum(f)
}

proof fn counts_are_alike(
  tariff: Tariff,
  mix: [ChildAge],
  ages: [ChildAge],
  f: fn(ChildAge) -> Bool,
) {
  require is_mix_of(tariff, mix, ages)
  require every age in ages { f(oldest_alike(tariff, age)) == f(age) }
  claim mix.count(f) == ages.count(f)
}

pub proof fn rates_are_alike(tariff: Tariff, rate: Rate, listed: Party, party: Party) {
  require listed.stands_for(tariff, party)

  spec bands = tariff.child_bands
  claim stated.party_rate(bands, rate, listed) == stated.party_rate(bands, rate, party)

  prove every age in party.children {
    stated.child_share(bands, oldest_alike(tariff, age)) == stated.child_share(bands, age)
  } by {
    share_is_alike(bands, age, oldest_alike(tariff, age))
  }

  sums_are_alike(
    tariff,
    listed.children,
    party.children,
    age => stated.child_rate(bands, rate, age),
  )
  counts_are_alike(
    tariff,
    listed.children,
    party.children,
    age => stated.child_share(bands, age) == 10_000,
  )
}

proof fn lodge_nights_are_alike(tariff: Tariff, room: Room, listed: Party, party: Party, day: Int) {
  require listed.stands_for(tariff, party)
  claim stated.lodge_night(tariff, room, listed, day)
    == stated.lodge_night(tariff, room, party, day)

  if stated.rate_on(tariff, room, day) is some(rate) {
    rates_are_alike(tariff, rate, listed, party)
  }

  if stated.fees_on(tariff, day) is some(fees) {
    prove every age in party.children {
      stated.child_fee(fees.adult, fees.children, oldest_alike(tariff, age))
        == stated.child_fee(fees.adult, fees.children, age)
    } by {
      prove every band in fees.children { ends_band(tariff, band.up_to_age) }
      fee_is_alike(fees.adult, fees.children, age, oldest_alike(tariff, age))
    }

    sums_are_alike(
      tariff,
      listed.children,
      party.children,
      age => stated.child_fee(fees.adult, fees.children, age),
    )
  }
}

proof fn channel_days_are_alike(
  tariff: Tariff,
  room: Room,
  rows: [Row],
  listed: Party,
  party: Party,
  day: Int,
) {
  require listed.stands_for(tariff, party)
  claim stated.channel_day(tariff, room, rows, listed, day)
    == stated.channel_day(tariff, room, rows, party, day)

  if tariff.channel.child_up_to_age is some(oldest) {
    counts_are_alike(tariff, listed.children, party.children, age => age <= oldest)
  }

  if tariff.channel.age_bands is some(bands)
      and stated.prices_on(rows, day) is some(:banded(prices)) {
    prove every age in party.children {
      stated.band_of(bands, oldest_alike(tariff, age)) == stated.band_of(bands, age)
    } by {
      prove every band in bands { ends_band(tariff, band.up_to_age) }
      band_is_alike(bands, age, oldest_alike(tariff, age))
    }

    counts_are_alike(
      tariff,
      listed.children,
      party.children,
      age => stated.band_of(bands, age) is none,
    )
    sums_are_alike(
      tariff,
      listed.children,
      party.children,
      age => stated.band_charge(prices, bands, age),
    )
  }
}

// The two days are open, and have the same terms.
spec fn are_alike(checks: Checks, day: Int, other: Int) -> Bool {
  any one in checks.calendar.nights {
    one.date.day_number() == day and any night in checks.calendar.nights {
      night.date.day_number() == other and night.terms == one.terms
    }
  }
}

spec fn stands_for(checks: Checks, listed: Booking, booking: Booking) -> Bool {
  listed.party.stands_for(checks.tariff, booking.party)
    and listed.nights == booking.nights
    and booking.nights >= 0
    and every at in 0..booking.nights {
      are_alike(checks, listed.arrival + at, booking.arrival + at)
    }
}

proof fn like_days_cost_alike(checks: Checks, party: Party, day: Int, other: Int) {
  require are_alike(checks, day, other)
  claim checks.night_for(party, day) == checks.night_for(party, other)

  tariff = checks.tariff
  prove tariff.offers.map(offer => stated.helps_earn(tariff, offer, day))
    == tariff.offers.map(offer => stated.helps_earn(tariff, offer, other))
}

proof fn lodge_quotes_are_alike(checks: Checks, listed: Booking, booking: Booking) {
  require stands_for(checks, listed, booking)
    and stated.is_checked(checks.tariff, checks.room, listed)
    and stated.is_checked(checks.tariff, checks.room, booking)

  spec tariff = checks.tariff
  spec room = checks.room
  claim stated.lodge_quote(tariff, room, listed) == stated.lodge_quote(tariff, room, booking)

  totals_are_kept(checks, listed)
  totals_are_kept(checks, booking)
  prove every at in 0..booking.nights {
    checks.night_for(listed.party, listed.arrival + at)
      == checks.night_for(booking.party, booking.arrival + at)
  } by {
    like_days_cost_alike(checks, listed.party, listed.arrival + at, booking.arrival + at)
    lodge_nights_are_alike(tariff, room, listed.party, booking.party, booking.arrival + at)
  }
}

proof fn channel_quotes_are_alike(
  checks: Checks,
  rate_plan: RatePlan,
  listed: Booking,
  booking: Booking,
) {
  require stands_for(checks, listed, booking) and rate_plan.goes_by_terms(checks.calendar.nights)

  spec tariff = checks.tariff
  spec room = checks.room
  spec rows = rate_plan.rows
  claim stated.channel_quote(tariff, room, rows, listed)
    == stated.channel_quote(tariff, room, rows, booking)

  prove every at in 0..booking.nights {
    stated.channel_day(tariff, room, rows, listed.party, listed.arrival + at)
      == stated.channel_day(tariff, room, rows, booking.party, booking.arrival + at)
  } by {
    channel_days_are_alike(tariff, room, rows, listed.party, booking.party, booking.arrival + at)
  }
}

proof fn one_stands_for(checks: Checks, booking: Booking) {
  require stated.is_checked(checks.tariff, checks.room, booking)
  claim any stays in 0..checks.stays.size {
    any party in 0..checks.parties.size {
      checks.booking(party, stays) is some(listed) and stands_for(checks, listed, booking)
    }
  }

  nights = checks.calendar.nights
  prove stated.is_open(checks.tariff, booking.arrival)

  prove lists(nights, checks.stays, booking.arrival, booking.nights)
  found = checks.stays.find_where(
    group => group.terms.size == booking.nights and has_terms(nights, booking.arrival, group.terms)
  )
  if found is some(stays) {
    if checks.parties.find_where(one => one.party.stands_for(checks.tariff, booking.party))
        is some(party) {
      group = checks.stays[stays]
      prove has_terms(nights, group.arrivals.first.day_number(), group.terms)
      prove checks.booking(party, stays) is some(listed) and stands_for(checks, listed, booking)
    }
  }
}

proof fn listed_stand_for_all(checks: Checks, plans: [RatePlan], tallies: [Tally]) {
  require tallies.size == plans.size
  require every rate_plan in plans { rate_plan.goes_by_terms(checks.calendar.nights) }
  require every stays in 0..checks.stays.size {
    every party in 0..checks.parties.size { have_seen(checks, plans, tallies, party, stays) }
  }

  claim every booking: Booking { allow_for(checks, plans, tallies, booking) }

  prove every booking: Booking {
    if stated.is_checked(checks.tariff, checks.room, booking) {
      allow_for(checks, plans, tallies, booking)
    }
  } by {
    one_stands_for(checks, booking)
    prove every stays in 0..checks.stays.size {
      every party in 0..checks.parties.size {
        if checks.booking(party, stays) is some(listed) and stands_for(checks, listed, booking) {
          allow_for(checks, plans, tallies, booking)
        }
      }
    } by {
      listed_are_checked(checks, party, stays)
      if checks.booking(party, stays) is some(one) {
        stands_in(checks, plans, tallies, one, booking)
      }
    }
  }
}

proof fn stands_in(
  checks: Checks,
  plans: [RatePlan],
  tallies: [Tally],
  listed: Booking,
  booking: Booking,
) {
  require tallies.size == plans.size
  require every rate_plan in plans { rate_plan.goes_by_terms(checks.calendar.nights) }
  require stated.is_checked(checks.tariff, checks.room, listed)
    and stated.is_checked(checks.tariff, checks.room, booking)
    and stands_for(checks, listed, booking)
  require allow_for(checks, plans, tallies, listed)
  claim allow_for(checks, plans, tallies, booking)

  lodge_quotes_are_alike(checks, listed, booking)
  prove every plan in 0..plans.size {
    stated.channel_quote(checks.tariff, checks.room, plans[plan].rows, listed)
      == stated.channel_quote(checks.tariff, checks.room, plans[plan].rows, booking)
  } by {
    channel_quotes_are_alike(checks, plans[plan], listed, booking)
  }
}

proof fn tallies_are_right(checks: Checks, plans: [RatePlan], tallies: [Tally]) {
  require are_sound(checks, plans, tallies)
  require every booking: Booking { allow_for(checks, plans, tallies, booking) }
  claim every plan, tally in tallies { is_rightly_judged(checks, plans, plan, tally.verdict()) }
  claim every plan, tally in tallies { has_largest_gaps(checks, plans, plan, tally) }
}
