// One room's prices on one plan, as they're given to the channel.
import time { Date }
import ./channel { Prices, are_safe, safe_prices_never_undersell }
import ./checks { Checks }
import ./fit
import ./lodge { full_park_fees }
import ./parties { Party }
import ./rows { Row, is_open, join }
import ./tariff { Plan }

pub data RatePlan { plan: Plan, rows: List<Row> }

// `plan` is a position in the channel's plans.
pub fn RatePlan.fitted(checks: Checks, plan: Size) -> RatePlan {
  // Every open date has exactly one price, and a closed date has none.
  claim every date: Date {
    result.rows.count(row => row.covers(date))
      == if is_open(checks.calendar.nights, date) { 1 } else { 0 }
  }

  // On every night, any party at all pays its park fees in full and the lodge's minimum on top.
  claim every night in checks.calendar.nights {
    every row in result.rows {
      if row.covers(night.date) {
        terms = checks.calendar.terms[night.terms]
        every party: Party {
          row.prices.for_night(checks.counting.extras(party)) - full_park_fees(terms, party)
            >= terms.rate.minimum
        }
      }
    }
  }

  prices = fit.prices_for(checks, plan)
  prove every at, terms in checks.calendar.terms {
    every party: Party {
      prices[at].for_night(checks.counting.extras(party)) - full_park_fees(terms, party)
        >= terms.rate.minimum
    }
  } by {
    safe_prices_never_undersell(prices[at], terms, checks.counting, party)
  }

  RatePlan { plan: checks.tariff.channel.plans[plan], rows: join(checks.calendar.nights, prices) }
}

// Returns the prices of each night of a stay, which has to be open throughout.
pub fn RatePlan.nightly(self, arrival: Date, nights: Size) -> List<Prices> {
  List.filled_by(nights, night => {
    date = Date.from_day_number(arrival.day_number() + night)
    @rows.first_where(row => row.covers(date))?.prices else panic("an open date has a row")
  })
}
