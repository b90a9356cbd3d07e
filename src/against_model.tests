// Checks the CSV and the printed report against the slow model.
import ./model { SheetRow }
import ./money { Money }
import ./tariff { Room, Tariff }

fn expect_one_price_a_night(tariff: Tariff, sheet: [SheetRow]) {
  var checked = 0
  for room in tariff.rooms {
    open = model.open_days(tariff, room).map(day => day.date)
    for plan in tariff.channel.plans {
      rows = model.rows_of(sheet, room, plan)
      checked += rows.size
      expect rows.flat_map(row => row.from.through(row.to)) == open
      for row in rows {
        expect row.from <= row.to
        expect (row.min_stay, row.included_guests, row.currency)
          == (plan.min_stay, room.included_guests, tariff.currency)
      }

      // No row could have been joined to the one before.
      for at in 1..rows.size {
        next_day = rows[at - 1].to.plus_days(1) else panic("a row follows the last date")
        expect rows[at] != SheetRow { ..rows[at - 1], from: next_day, to: rows[at].to }
      }
    }
  }

  expect sheet.size == checked
}

// What the model finds for one room and plan. The gaps are in cents, and are for all ages.
data Findings {
  quotes: Int = 0,
  matches: Int = 0,
  cents_apart: i128 = 0,
  most_under: Int = 0,
  most_over: Int = 0,
}

// Also expects that no plan undersells any stay.
fn findings(tariff: Tariff, room: Room, sheet: [SheetRow]) -> List<Findings> {
  plans = tariff.channel.plans
  days = model.open_days(tariff, room)
  stays = model.every_stay(tariff, days)
  rows = plans.map(plan => model.daily_rows(sheet, room, plan, days))

  var all_found = List.filled(plans.size, Findings {})
  for party in model.every_party(room) {
    is_counted = model.is_counted(tariff, party)
    lodge = days.map(day => model.lodge_night(tariff, day.conditions, party))
    channel = rows.map(daily => daily.map(row => model.channel_night(tariff, row, party)))
    for stay in stays {
      bill = model.lodge_bill(tariff, lodge[stay.from..stay.to])
      var cheapest = Int.max_value()
      for at, plan in reverse plans {
        total = channel[at][stay.from..stay.to].sum()
        expect total >= bill.floor
        if plan.min_stay > stay.nights() or total >= cheapest { continue }

        cheapest = total
        edit found = all_found[at]
        found.most_under = max(found.most_under, bill.total - total)
        found.most_over = max(found.most_over, total - bill.total)
        if is_counted {
          found.quotes += 1
          found.matches += Int(total == bill.total)
          found.cents_apart += (total - bill.total).abs()
        }
      }
    }
  }

  all_found
}

fn shown(cents: Int) -> Text { Money.units(cents).text().with_commas() }

// The cells that follow the room's and the plan's names.
fn Findings.cells(self) -> List<Text> {
  if @quotes == 0 { return ["not checked", "0", "0", "-", "-", "-"] }

  mean = Int(@cents_apart / @quotes) + Int(@cents_apart % @quotes > 0)
  [
    if @most_under == 0 and @most_over == 0 { "exact" } else { "approximate" },
    @quotes.with_commas(),
    @matches.with_commas(),
    shown(mean),
    if @most_under > 0 { shown(@most_under) } else { "-" },
    if @most_over > 0 { shown(@most_over) } else { "-" },
  ]
}

// Columns are at least two spaces apart.
fn cells_of(line: Str) -> List<Text> {
  line.split_text("  ").filter(cell => not cell.is_blank()).map(cell => "{cell.trim()}")
}

fn expect_scope(tariff: Tariff, section: Str) {
  var lines: List<Text> = [
    "{tariff.lodge}, in {tariff.currency} with park fees included",
    "Checked stays of up to {tariff.check_up_to_nights} nights, from every open date:",
  ]

  for room in tariff.rooms {
    parties = model.every_party(room).count(party => model.is_counted(tariff, party))
    stays = model.every_stay(tariff, model.open_days(tariff, room)).size
    lines.push(
      "  {room.name}: {parties.with_noun("party", "parties")} on each of {stays.with_noun("stay")}"
    )
  }

  expect section == lines.join("\n")
}

fn expect_summary(tariff: Tariff, sheet: [SheetRow], section: Str) {
  var table = List<List<Text>>()
  for room in tariff.rooms {
    for plan, found in findings(tariff, room, sheet) {
      names: List<Text> = [room.name, tariff.channel.plans[plan].name]
      table.push(names + found.cells())
    }
  }

  expect section.lines()[1..].map(line => cells_of(line)) == table
}

// `csv` and `report` are what the command wrote and printed for the tariff.
pub fn expect_agreement(tariff: Tariff, csv: Str, report: Str) {
  sheet = model.read_sheet(csv)
  sections = report.split_text("\n\n")
  expect_one_price_a_night(tariff, sheet)
  expect_scope(tariff, sections[0])
  expect_summary(tariff, sheet, sections[1])
}
