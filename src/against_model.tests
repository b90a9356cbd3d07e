// Checks the written CSV and the tallies against the slow model, on random tariffs.
import ./model { SheetRow }
import ./random_tariffs { draw_tariff }
import ./rate_sheet
import ./tariff { Room, Tariff }
import ./translation { Translation }

fn expect_one_price_a_night(tariff: Tariff, sheet: [SheetRow]) {
  var checked = 0
  for room in tariff.rooms {
    open = model.open_days(tariff, room).map(day => day.date)
    for plan in tariff.channel.plans {
      rows = model.rows_of(sheet, room, plan)
      checked += rows.size
      expect rows.flat_map(row => row.from.through(row.to)) == open
      for row in rows {
        expect row.from <= row.to
        expect (row.min_stay, row.included_guests, row.currency)
          == (plan.min_stay, room.included_guests, tariff.currency)
      }

      // No row could have been joined to the one before.
      for at in 1..rows.size {
        next_day = rows[at - 1].to.plus_days(1) else panic("a row follows the last date")
        expect rows[at] != SheetRow { ..rows[at - 1], from: next_day, to: rows[at].to }
      }
    }
  }

  expect sheet.size == checked
}

// Returns each plan's differences from the lodge, and expects that no plan undersells any stay.
fn differences(tariff: Tariff, room: Room, sheet: [SheetRow]) -> List<List<Int>> {
  plans = tariff.channel.plans
  days = model.open_days(tariff, room)
  stays = model.every_stay(tariff, days)
  rows = plans.map(plan => model.daily_rows(sheet, room, plan, days))

  var found = List.filled(plans.size, List<Int>())
  for party in model.every_party(room) {
    lodge = days.map(day => model.lodge_night(tariff, day.conditions, party))
    channel = rows.map(daily => daily.map(row => model.channel_night(tariff, row, party)))
    for stay in stays {
      bill = model.lodge_bill(tariff, lodge[stay.from..stay.to])
      var cheapest = Int.max_value()
      for at, plan in reverse plans {
        total = channel[at][stay.from..stay.to].sum()
        expect total >= bill.floor
        if plan.min_stay <= stay.nights() and total < cheapest {
          cheapest = total
          found[at].push(total - bill.total)
        }
      }
    }
  }

  found
}

test "the written plans keep the rules, and differ from the lodge as reported" (seed: u64) {
  tariff = draw_tariff(seed)
  rooms = tariff.rooms.map(room => Translation.of(tariff, room))
  sheet = model.read_sheet(rate_sheet.text(rooms))
  expect_one_price_a_night(tariff, sheet)

  for at, room in tariff.rooms {
    for plan, found in differences(tariff, room, sheet) {
      tally = rooms[at].tallies[plan]
      expect (tally.verdict() == :exact) == (found.size > 0 and found.all(cents => cents == 0))
      expect (tally.verdict() == :unchecked) == found.is_empty()
      expect tally.furthest_below?.difference().units == found.filter(cents => cents < 0).min()
      expect tally.furthest_above?.difference().units == found.filter(cents => cents > 0).max()
    }
  }
}
