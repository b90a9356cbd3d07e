// Checks the CSV and the printed report against the slow model.
import ./fit_model { expect_fitted }
import ./model { SheetRow, cells_of, shown }
import ./rounding_model { expect_rounded }
import ./tariff { Room, Tariff }
import ./warnings_model { warning_lines }
import ./worked_model { expect_worked }

fn expect_one_price_a_night(tariff: Tariff, sheet: [SheetRow]) {
  var checked = 0
  for room in tariff.rooms {
    open = model.open_days(tariff, room).map(day => day.date)
    for plan in tariff.channel.plans {
      rows = model.rows_of(sheet, room, plan)
      checked += rows.size
      expect rows.flat_map(row => row.from.through(row.to)) == open
      for row in rows {
        expect row.from <= row.to
        expect (row.min_stay, row.included_guests, row.currency)
          == (plan.min_stay, room.included_guests, tariff.currency)
      }

      // No row could have been joined to the one before.
      for at in 1..rows.size {
        next_day = rows[at - 1].to.plus_days(1) else panic("a row follows the last date")
        expect rows[at] != SheetRow { ..rows[at - 1], from: next_day, to: rows[at].to }
      }
    }
  }

  expect sheet.size == checked
}

// What the model finds for one room and plan. The gaps are in cents, and are for all ages.
data Findings {
  compared: Set<(Size, model.Stay)> = Set(),  // each counted party's position, with its stays
  quotes: Int = 0,
  matches: Int = 0,
  cents_apart: i128 = 0,
  most_under: Int = 0,
  most_over: Int = 0,
}

// Also expects that no plan undersells any stay.
fn findings(tariff: Tariff, room: Room, sheet: [SheetRow]) -> List<Findings> {
  plans = tariff.channel.plans
  days = model.open_days(tariff, room)
  stays = model.every_stay(tariff, days)
  rows = plans.map(plan => model.daily_rows(sheet, room, plan, days))

  var all_found = List.filled(plans.size, Findings {})
  for position, party in model.every_party(room) {
    is_counted = model.is_counted(tariff, party)
    lodge = days.map(day => model.lodge_night(tariff, day.conditions, party))
    channel = rows.map(daily => daily.map(row => model.channel_night(tariff, row, party)))
    for stay in stays {
      bill = model.lodge_bill(tariff, lodge[stay.from..stay.to])
      var cheapest = Int.max_value()
      for at, plan in reverse plans {
        total = channel[at][stay.from..stay.to].sum()
        expect total >= bill.floor
        if plan.min_stay > stay.nights() or total >= cheapest { continue }

        cheapest = total
        edit found = all_found[at]
        found.most_under = max(found.most_under, bill.total - total)
        found.most_over = max(found.most_over, total - bill.total)
        if is_counted {
          found.compared.add((position, stay))
          found.quotes += 1
          found.matches += Int(total == bill.total)
          found.cents_apart += (total - bill.total).abs()
        }
      }
    }
  }

  all_found
}

// The cells that follow the room's and the plan's names.
fn Findings.cells(self) -> List<Text> {
  if @quotes == 0 { return ["not checked", "0", "0", "-", "-", "-"] }

  mean = Int(@cents_apart / @quotes) + Int(@cents_apart % @quotes > 0)
  [
    if @most_under == 0 and @most_over == 0 { "exact" } else { "approximate" },
    @quotes.with_commas(),
    @matches.with_commas(),
    shown(mean),
    if @most_under > 0 { shown(@most_under) } else { "-" },
    if @most_over > 0 { shown(@most_over) } else { "-" },
  ]
}

// All that the report says was checked has to have been compared on some plan, and nothing else.
fn expect_scope(tariff: Tariff, by_room: [List<Findings>], section: Str) {
  shortest = tariff.channel.plans.map(plan => plan.min_stay).min() else panic("there's a plan")
  longest = tariff.check_up_to_nights
  from = if shortest == longest { "" } else if shortest == 1 { "up to " } else { "{shortest} to " }
  var lines: List<Text> = [
    "{tariff.lodge}, in {tariff.currency} with park fees included",
    "Checked stays of {from}{longest.with_noun("night")}, from every open date:",
  ]

  for at, room in tariff.rooms {
    compared = Set.of(by_room[at].flat_map(found => found.compared.keys()))
    parties = model.every_party(room).count(party => model.is_counted(tariff, party))
    stays = Set.of(compared.map(((_, stay)) => stay)).size
    expect compared.size == parties * stays
    lines.push(
      "  {room.name}: {parties.with_noun("party", "parties")} on each of {stays.with_noun("stay")}"
    )
  }

  expect section == lines.join("\n")
}

fn expect_summary(tariff: Tariff, by_room: [List<Findings>], section: Str) {
  var table = List<List<Text>>()
  for at, room in tariff.rooms {
    for plan, found in by_room[at] {
      names: List<Text> = [room.name, tariff.channel.plans[plan].name]
      table.push(names + found.cells())
    }
  }

  expect section.lines()[1..].map(line => cells_of(line)) == table
}

data Gap { room: Size, plan: Size, cents: Int }

// Equal gaps keep the summary's order.
fn largest_gaps(by_room: [List<Findings>]) -> List<Gap> {
  var gaps = List<Gap>()
  for room, by_plan in by_room {
    for plan, found in by_plan {
      if found.most_under > 0 { gaps.push(Gap { room, plan, cents: -found.most_under }) }
      if found.most_over > 0 { gaps.push(Gap { room, plan, cents: found.most_over }) }
    }
  }

  gaps.sorted_by(gap => -gap.cents.abs())
}

fn expect_examples(tariff: Tariff, sheet: [SheetRow], gaps: [Gap], sections: [Str]) {
  if gaps.is_empty() {
    expect sections.is_empty()
    return
  }

  expect sections.size == 1 + 2 * gaps.size and sections[0] == "Largest differences"
  for at, gap in gaps {
    heading = sections[1 + 2 * at].strip_prefix("{at + 1}. ") else panic("it's misnumbered")
    bills = sections[2 + 2 * at]
    expect_worked(tariff, sheet, tariff.rooms[gap.room], gap.plan, gap.cents, heading, bills)
  }
}

// `csv` and `report` are what the command wrote and printed, when asked for that many examples.
// `unrounded_csv` is what it wrote without any `round_to`.
pub fn expect_agreement(tariff: Tariff, examples: Size, unrounded_csv: Str, csv: Str, report: Str) {
  sheet = model.read_sheet(tariff, csv)
  unrounded = model.read_sheet(tariff, unrounded_csv)
  expect_one_price_a_night(tariff, sheet)

  // Only the fit leaves out the nights that can't help to earn an offer. The lodge's bills still go
  // by the dates as they're written.
  trimmed = model.with_helping_nights_only(tariff)
  for room in tariff.rooms {
    for plan in 0..tariff.channel.plans.size { expect_fitted(trimmed, unrounded, room, plan) }
  }

  if tariff.channel.round_to is some(step) { expect_rounded(tariff, step, unrounded, sheet) }

  by_room = tariff.rooms.map(room => findings(tariff, room, sheet))
  sections = report.split_text("\n\n")
  expect_scope(tariff, by_room, sections[0])

  warnings = warning_lines(tariff, unrounded, sheet).map(line => "  {line}")
  if not warnings.is_empty() { expect sections[1] == "Warnings\n" + warnings.join("\n") }

  rest = sections[if warnings.is_empty() { 1 } else { 2 }..]
  expect_summary(tariff, by_room, rest[0])
  expect_examples(tariff, sheet, largest_gaps(by_room).first_items(examples), rest[1..])
}
