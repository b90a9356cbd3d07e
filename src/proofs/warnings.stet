part of warnings

proof fn season_has_one_rate(checks: Checks, season: Season) {
  require checks.tariff.seasons.has(season)
  claim every day: Int {
    if stated.is_open(checks.tariff, day) and stated.includes(season.dates, day) {
      stated.rate_on(checks.tariff, checks.room, day) == checks.room.rates.get(season.name)
        and stated.fees_on(checks.tariff, day) is not none
    }
  }
}

proof fn listed_have_the_lowest(checks: Checks, rate: Rate, cents: Int) {
  spec bands = checks.tariff.child_bands

  require any one in checks.parties { stated.party_rate(bands, rate, one.party) == cents }
  require every one in checks.parties { stated.party_rate(bands, rate, one.party) >= cents }

  claim stated.is_lowest_rate(bands, checks.room, rate, cents)

  prove every party: Party {
    if stated.fits(checks.room, party) { stated.party_rate(bands, rate, party) >= cents }
  } by {
    if checks.parties.first_where(one => one.party.stands_for(checks.tariff, party)) is some(one) {
      rates_are_alike(checks.tariff, rate, one.party, party)
    }
  }
}

// A high minimum always has a lowest rate to name, so some warning is due, and `all_for` gives it.
pub proof fn high_minimums_have_a_warning(checks: Checks, season: Season) {
  require checks.tariff.seasons.has(season)
  require stated.has_high_minimum(checks.tariff, checks.room, season)
  claim any warning: Warning {
    warning.is_high_minimum_of(checks.tariff, checks.room, season)
  }

  season_has_one_rate(checks, season)
  if checks.room.rates.get(season.name) is some(rate) {
    rates = checks.parties.map(one => stated.party_rate(checks.tariff.child_bands, rate, one.party))
    if rates.min() is some(lowest) {
      listed_have_the_lowest(checks, rate, lowest)
      due = Warning.high_minimum(checks.room.name, season.name, rate.minimum, Money.units(lowest))
      prove due.is_high_minimum_of(checks.tariff, checks.room, season)
    }
  }
}

proof fn earned_if_a_night_helps(tariff: Tariff, offer: Offer) {
  claim stated.is_earned(tariff, offer) == any day: Int {
    stated.is_open(tariff, day) and stated.helps_earn(tariff, offer, day)
  }
}

proof fn room_prices_are_columns(prices: Prices) {
  claim match prices {
    :flat(amounts) => stated.cents_in(prices, :room) == amounts.room.units
    :banded(amounts) => every at, price in amounts.adults {
      stated.cents_in(prices, :adults(at + 1)) == price.units
    }
  }
}
