// How the prices that are written come from those that were fitted.
part of stated

// Halves go up.
pub spec fn nearest_multiple(cents: Int, step: Step) -> Int {
  (2 * cents + step.units).floor_div(2 * step.units) * step.units
}

// Each price is a multiple of the step, and less than a step from the fitted one. It's the nearest
// multiple whenever that's enough.
pub spec fn are_rounded(
  tariff: Tariff,
  room: Room,
  step: Step,
  fitted: Prices,
  written: Prices,
  day: Int,
) -> Bool {
  opaque
  every column: Column {
    match (cents_in(fitted, column), cents_in(written, column)) {
      (some(before), some(after)) => {
        nearest = nearest_multiple(before, step)
        after.floor_mod(step.units) == 0
          and (after - before).abs() < step.units
          and after
            == if is_enough(tariff, room, column, nearest, day) {
              nearest
            } else {
              nearest + step.units
            }
      }
      (none, none) => true
      else => false
    }
  }
}

// With a step, the prices are the rounding of some that are between their floor and their ceiling.
pub spec fn is_fairly_priced(tariff: Tariff, room: Room, prices: Prices, day: Int) -> Bool {
  step = tariff.channel.round_to else return is_no_dearer_than_needed(tariff, room, prices, day)
  any fitted: Prices {
    are_each_enough(tariff, room, fitted, day)
      and is_no_dearer_than_needed(tariff, room, fitted, day)
      and are_rounded(tariff, room, step, fitted, prices, day)
  }
}

pub spec fn never_overprices(tariff: Tariff, room: Room, rows: [Row]) -> Bool {
  every row in rows {
    every day: Int {
      if is_in_row(row, day) { is_fairly_priced(tariff, room, row.prices, day) }
    }
  }
}

// `fitted` are between their floor and their ceiling, and `written` are the same but for rounding.
pub spec fn are_written_for(
  tariff: Tariff,
  room: Room,
  fitted: Prices,
  written: Prices,
  day: Int,
) -> Bool {
  opaque
  are_each_enough(tariff, room, fitted, day)
    and is_no_dearer_than_needed(tariff, room, fitted, day)
    and if tariff.channel.round_to is some(step) {
      are_rounded(tariff, room, step, fitted, written, day)
    } else {
      written == fitted
    }
}

// Each open date has one unrounded row, whose prices are those that its written ones came from.
pub spec fn keeps_unrounded_prices(tariff: Tariff, room: Room, rate_plan: RatePlan) -> Bool {
  opaque
  prices_each_date_once(tariff, rate_plan.unrounded) and every before in rate_plan.unrounded {
    every row in rate_plan.rows {
      every day: Int {
        if is_in_row(before, day) and is_in_row(row, day) {
          are_written_for(tariff, room, before.prices, row.prices, day)
        }
      }
    }
  }
}
