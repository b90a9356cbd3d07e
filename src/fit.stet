// Fits one plan's nightly prices to what the lodge charges for the stays that the plan is meant
// for.
import ./banded_fit { banded_prices }
import ./channel { Prices }
import ./checks { Checks }
import ./flat_fit { flat_prices }
import ./stays { Stays }

// Returns prices for each of the calendar's terms. `plan` is a position in the channel's plans.
pub fn prices_for(checks: Checks, plan: Size) -> List<Prices> {
  claim result.size == checks.calendar.terms.size
  claim every at, prices in result { checks.are_within_bounds(prices, at) }

  stays = stays_meant_for(checks, plan)
  match checks.scheme {
    :flat(counting) => flat_prices(checks, stays, counting)
    :banded(bands) => banded_prices(checks, stays, bands)
  }
}

// A plan is meant for the stays that reach its minimum, but not the next plan's.
fn stays_meant_for(checks: Checks, plan: Size) -> List<Stays> {
  plans = checks.tariff.channel.plans
  checks.stays.filter(
    stays => plans.find_last_where(one => one.min_stay <= stays.terms.size) == plan
  )
}
