// One room's prices on one plan, as they're given to the channel.
import time { Date }
import ./calendar { Night, has_day }
import ./channel { Prices }
import ./checks { Checks }
import ./fit
import ./rounding { lowest_prices, rounded }
import ./rows { Row, join }
import ./stated
import ./tariff { Plan }

// `unrounded` has the rows that would be written without `round_to`.
pub data RatePlan { plan: Plan, rows: List<Row>, unrounded: List<Row> }

// This is what lets one arrival stand for all the others whose nights have the same terms.
pub spec fn RatePlan.goes_by_terms(self, nights: [Night]) -> Bool {
  every one in nights {
    every other in nights {
      if one.terms == other.terms {
        stated.prices_on(@rows, one.date.day_number())
          == stated.prices_on(@rows, other.date.day_number())
      }
    }
  }
}

// `plan` is a position in the channel's plans.
pub fn RatePlan.fitted(checks: Checks, plan: Size) -> RatePlan {
  claim result.plan == checks.tariff.channel.plans[plan]
  claim stated.prices_each_date_once(checks.tariff, result.rows)
  claim stated.never_undersells(checks.tariff, checks.room, result.rows)
  claim stated.never_overprices(checks.tariff, checks.room, result.rows)
  claim stated.keeps_unrounded_prices(checks.tariff, checks.room, result)
  claim result.goes_by_terms(checks.calendar.nights)

  fitted = fit.prices_for(checks, plan)
  prices = prices_to_write(checks, fitted)
  rows = join(checks.calendar.nights, prices)
  unrounded = if prices == fitted { rows } else { join(checks.calendar.nights, fitted) }
  prove every row in rows {
    every day: Int {
      if stated.is_in_row(row, day) { meet_the_rules(row.prices, checks, day) }
    }
  } by {
    prove has_day(checks.calendar.nights, day)
    if checks.calendar.nights.first_where(one => one.date.day_number() == day) is some(night) {
      prove can_be_written(row.prices, checks, night.terms)
    }
  }

  prove every night in checks.calendar.nights {
    stated.prices_on(rows, night.date.day_number()) == prices[night.terms]
  } by {
    prove has_day(checks.calendar.nights, night.date.day_number())
  }

  prove every before in unrounded {
    every row in rows {
      every day: Int {
        if stated.is_in_row(before, day) and stated.is_in_row(row, day) {
          stated.are_written_for(checks.tariff, checks.room, before.prices, row.prices, day)
        }
      }
    }
  } by {
    prove has_day(checks.calendar.nights, day)
    if checks.calendar.nights.first_where(one => one.date.day_number() == day) is some(night) {
      prove before.prices == fitted[night.terms] and row.prices == prices[night.terms]
      prove come_from(row.prices, before.prices, checks, night.terms)
    }
  }

  RatePlan { plan: checks.tariff.channel.plans[plan], rows, unrounded }
}

spec fn meet_the_rules(prices: Prices, checks: Checks, day: Int) -> Bool {
  opaque
  stated.covers_costs(checks.tariff, checks.room, prices, day)
    and stated.are_each_enough(checks.tariff, checks.room, prices, day)
    and stated.is_fairly_priced(checks.tariff, checks.room, prices, day)
}

spec fn can_be_written(prices: Prices, checks: Checks, terms: Int) -> Bool {
  opaque
  every night in checks.calendar.nights {
    if night.terms == terms { meet_the_rules(prices, checks, night.date.day_number()) }
  }
}

spec fn come_from(prices: Prices, fitted: Prices, checks: Checks, terms: Int) -> Bool {
  opaque
  every night in checks.calendar.nights {
    if night.terms == terms {
      stated.are_written_for(checks.tariff, checks.room, fitted, prices, night.date.day_number())
    }
  }
}

// Both lists have prices for each of the calendar's terms.
fn prices_to_write(checks: Checks, fitted: [Prices]) -> List<Prices> {
  proved require fitted.size == checks.calendar.terms.size
  proved require every at, prices in fitted { fit.are_within_bounds(prices, checks, at) }
  claim result.size == checks.calendar.terms.size
  claim every at, prices in result { can_be_written(prices, checks, at) }
  claim every at, prices in result { come_from(prices, fitted[at], checks, at) }

  step = checks.tariff.channel.round_to else return fitted
  List.filled_by(fitted.size, at => {
    terms = checks.calendar.terms[at]
    lowest = lowest_prices(checks, terms)
    prices = rounded(fitted[at], lowest, step)
    prove every night in checks.calendar.nights {
      if night.terms == at {
        meet_the_rules(prices, checks, night.date.day_number())
          and stated.are_written_for(
            checks.tariff,
            checks.room,
            fitted[at],
            prices,
            night.date.day_number(),
          )
      }
    } by {
      day = night.date.day_number()
      rounding.rounding_keeps_the_rules(checks, terms, fitted[at], lowest, step, prices, day)
    }

    prices
  })
}

// Returns the prices of each night of a stay, which has to be open throughout.
pub fn RatePlan.nightly(self, arrival: Date, nights: Size) -> List<Prices> {
  claim result.size == nights
  claim every at, prices in result { stated.prices_on(@rows, arrival.day_number() + at) == prices }

  List.filled_by(nights, night => {
    date = Date.from_day_number(arrival.day_number() + night)
    proof time.date_round_trip_from_day(arrival.day_number() + night)
    @rows.first_where(row => row.covers(date))?.prices else panic("an open date has a row")
  })
}
