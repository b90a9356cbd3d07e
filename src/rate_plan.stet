// One room's prices on one plan, as they're given to the channel.
part proofs/rate_plan

import time { Date }
import ./calendar { Night, has_day }
import ./channel { Prices }
import ./checks { Checks }
import ./fit
import ./rounding { prices_to_write }
import ./rows { Row, are_joined, join }
import ./stated
import ./tariff { Plan }

// `unrounded` has the rows that would be written without `round_to`.
pub data RatePlan { plan: Plan, rows: List<Row>, unrounded: List<Row> }

// This is what lets one arrival stand for all the others whose nights have the same terms.
pub spec fn RatePlan.goes_by_terms(self, nights: [Night]) -> Bool {
  every one in nights {
    every other in nights {
      if one.terms == other.terms {
        stated.prices_on(@rows, one.date.day_number())
          == stated.prices_on(@rows, other.date.day_number())
      }
    }
  }
}

// `plan` is a position in the channel's plans.
pub fn RatePlan.fitted(checks: Checks, plan: Size) -> RatePlan {
  claim result.plan == checks.tariff.channel.plans[plan]
  claim stated.prices_each_date_once(checks.tariff, result.rows)
  claim stated.never_undersells(checks.tariff, checks.room, result.rows)
  claim stated.are_fairly_priced(checks.tariff, checks.room, result.unrounded, result.rows)
  claim result.goes_by_terms(checks.calendar.nights)

  fitted = fit.prices_for(checks, plan)
  prices = prices_to_write(checks, fitted)
  rows = join(checks.calendar.nights, prices)
  unrounded = if prices == fitted { rows } else { join(checks.calendar.nights, fitted) }
  proof rows_never_undersell(checks, fitted, prices, rows)
  proof rows_are_fair(checks, fitted, prices, unrounded, rows)
  proof rows_go_by_terms(checks.calendar.nights, prices, rows)
  RatePlan { plan: checks.tariff.channel.plans[plan], rows, unrounded }
}

// Returns the prices of each night of a stay, which has to be open throughout.
pub fn RatePlan.nightly(self, arrival: Date, nights: Size) -> List<Prices> {
  claim result.size == nights
  claim every at, prices in result { stated.prices_on(@rows, arrival.day_number() + at) == prices }

  List.filled_by(nights, night => {
    date = Date.from_day_number(arrival.day_number() + night)
    proof time.date_round_trip_from_day(arrival.day_number() + night)
    @rows.first_where(row => row.covers(date))?.prices else panic("an open date has a row")
  })
}
