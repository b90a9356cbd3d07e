part of warnings

proof fn season_has_one_rate(checks: Checks, season: Season) {
  require checks.tariff.seasons.has(season)
  claim every day: Int {
    if stated.is_open(checks.tariff, day) and stated.includes(season.dates, day) {
      stated.rate_on(checks.tariff, checks.room, day) == checks.room.rates.get(season.name)
        and stated.fees_on(checks.tariff, day) is not none
    }
  }
}

proof fn listed_have_the_lowest(checks: Checks, rate: Rate, cents: Int) {
  spec bands = checks.tariff.child_bands

  require any one in checks.parties { stated.party_rate(bands, rate, one.party) == cents }
  require every one in checks.parties { stated.party_rate(bands, rate, one.party) >= cents }

  claim stated.is_lowest_rate(bands, checks.room, rate, cents)

  prove every party: Party {
    if stated.fits(checks.room, party) { stated.party_rate(bands, rate, party) >= cents }
  } by {
    if checks.parties.first_where(one => one.party.stands_for(checks.tariff, party)) is some(one) {
      rates_are_alike(checks.tariff, rate, one.party, party)
    }
  }
}

spec fn nights_within(checks: Checks, at: Size, stay: [Size]) -> Int {
  stay.count(terms => checks.calendar.terms.get(terms) is some(one) and one.offers.has(at))
}

spec fn have_enough(checks: Checks, at: Size, stay: [Size]) -> Bool {
  checks.tariff.offers.get(at) is some(offer)
    and checks.tariff.channel.plans.any(plan => plan.min_stay <= stay.size)
    and nights_within(checks, at, stay) >= offer.stay
}

proof fn terms_give_the_offer(checks: Checks, at: Size, arrival: Int, stay: [Size]) {
  require at < checks.tariff.offers.size and has_terms(checks.calendar.nights, arrival, stay)

  spec dates = checks.tariff.offers[at].dates
  claim nights_within(checks, at, stay)
    == range_list(arrival, arrival + stay.size).count(day => stated.includes(dates, day))
  claim every day in arrival..arrival + stay.size { stated.is_open(checks.tariff, day) }
  claim every terms in stay { terms < checks.calendar.terms.size }

  if stay.size > 0 {
    last = arrival + stay.size - 1
    terms_give_the_offer(checks, at, arrival, stay[..stay.size - 1])
    prove has_day(checks.calendar.nights, last)
  }
}

proof fn listed_earn_alike(checks: Checks, at: Size) {
  require at < checks.tariff.offers.size

  spec tariff = checks.tariff
  spec offer = tariff.offers[at]
  claim stated.is_earned(tariff, offer)
    == any group in checks.stays { have_enough(checks, at, group.terms) }

  prove every group in checks.stays {
    if have_enough(checks, at, group.terms) {
      stated.earns(tariff, offer, group.arrivals.first.day_number(), group.terms.size)
    }
  } by {
    terms_give_the_offer(checks, at, group.arrivals.first.day_number(), group.terms)
  }

  prove every arrival: Int {
    every nights: Int {
      if stated.earns(tariff, offer, arrival, nights) {
        any group in checks.stays { have_enough(checks, at, group.terms) }
      }
    }
  } by {
    prove lists(checks.calendar.nights, checks.stays, arrival, nights)
    found = checks.stays.first_where(
      one => one.terms.size == nights and has_terms(checks.calendar.nights, arrival, one.terms)
    )
    if found is some(one) { terms_give_the_offer(checks, at, arrival, one.terms) }
  }
}
