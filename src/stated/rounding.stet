// How the prices that are written come from those that were fitted.
part of stated

// Halves go up.
pub spec fn nearest_multiple(cents: Int, step: Step) -> Int {
  (2 * cents + step.units).floor_div(2 * step.units) * step.units
}

// Each price is a multiple of the step, and less than a step from the fitted one. It's the nearest
// multiple whenever that's enough.
pub spec fn are_rounded(
  tariff: Tariff,
  room: Room,
  step: Step,
  fitted: Prices,
  written: Prices,
  day: Int,
) -> Bool {
  opaque
  every column: Column {
    match (cents_in(fitted, column), cents_in(written, column)) {
      (some(before), some(after)) => {
        nearest = nearest_multiple(before, step)
        after.floor_mod(step.units) == 0
          and (after - before).abs() < step.units
          and after
            == if is_enough(tariff, room, column, nearest, day) {
              nearest
            } else {
              nearest + step.units
            }
      }
      (none, none) => true
      else => false
    }
  }
}

// `fitted` are enough and are fair, and `written` are the same but for rounding.
pub spec fn are_written_for(
  tariff: Tariff,
  room: Room,
  fitted: Prices,
  written: Prices,
  day: Int,
) -> Bool {
  opaque
  are_each_enough(tariff, room, fitted, day)
    and are_fair(tariff, room, fitted, day)
    and if tariff.channel.round_to is some(step) {
      are_rounded(tariff, room, step, fitted, written, day)
    } else {
      written == fitted
    }
}

// Each open date has one unrounded row. Its prices are fair, and the written ones come from them.
pub spec fn are_fairly_priced(tariff: Tariff, room: Room, unrounded: [Row], rows: [Row]) -> Bool {
  opaque
  prices_each_date_once(tariff, unrounded) and every before in unrounded {
    every row in rows {
      every day: Int {
        if is_in_row(before, day) and is_in_row(row, day) {
          are_written_for(tariff, room, before.prices, row.prices, day)
        }
      }
    }
  }
}
