// Reads the report's worked examples back, and checks every line against the slow model.
import time { Date }
import ./model { Day, SheetRow, cells_of, shown }
import ./samples { date }
import ./tariff { Room, Tariff }

// What's billed for one night, or for the whole stay if there's no date.
data Item { night: Date?, name: Text, cents: Int }

fn number(text: Str) -> Int {
  text.replace(",", "").replace(".", "").to_int() else panic("a number is expected")
}

fn leading_number(text: Str) -> Int { number(text.cut(' ').0) }

// Undoes the runs of nights, so that "3 × 10.00" becomes an item for each of three nights.
fn read_bill(title: Str, lines: [Str]) -> List<Item> {
  var items = List<Item>(), run = List<Date>()
  for at, line in lines {
    var cells = cells_of(line)
    if at == 0 { expect cells.remove(0) == title }
    starts = Date.parse(cells[0])
    if starts is not none { cells.remove(0) }

    if cells is [name, amount] {
      items.push(Item { night: none, name, cents: number(amount) })
      continue
    }

    [name, sum, amount] = cells else panic("a line has an item, a sum and an amount")
    (count, some(nightly)) = sum.cut_text(" × ") else panic("a sum is nights by a price")
    if starts is some(first) {
      run = List.filled_by(number(count), night => first.plus_days(night) else panic("too late"))
    }

    expect number(count) == run.size and number(amount) == run.size * number(nightly)
    for night in run { items.push(Item { night, name, cents: number(nightly) }) }
  }

  items.sorted_by(item => item.night?.day_number() else Int.max_value())
}

// As in "2 adults and 2 children (aged 3, 11)". The oldest guest comes first in the result.
fn read_party(text: Str) -> List<Int> {
  adults = List.filled(leading_number(text), 18)
  ages = text.cut_text("(aged ").1 else return adults
  children = ages.trim_suffix(")").split_text(", ").map(age => number(age))
  expect text.contains(" and {children.size.with_noun("child", "children")} (")
  adults + children.reversed()
}

fn lodge_items(tariff: Tariff, days: [Day], party: [Int]) -> List<Item> {
  nights = days.map(day => model.lodge_night(tariff, day.conditions, party))
  adults = party.count(age => age == 18)
  var items = List<Item>()
  for at, day in days {
    night = day.date
    cents = adults * model.guest_rate(tariff, day.conditions, 18)
    items.push(Item { night, name: adults.with_noun("adult"), cents })
    if nights[at].supplement > 0 {
      items.push(Item { night, name: "single supplement", cents: nights[at].supplement })
    }

    for age in reverse party[adults..] {
      rate = model.guest_rate(tariff, day.conditions, age)
      items.push(Item { night, name: "child aged {age}", cents: rate })
    }

    items.push(Item { night, name: "park fees", cents: nights[at].park_fees })
  }

  bill = model.lodge_bill(tariff, nights)
  if bill.saving > 0 {
    name = "{tariff.offers[bill.offer].name}: {bill.free_nights.with_noun("free night")}"
    items.push(Item { night: none, name, cents: -bill.saving })
  }

  if bill.top_up > 0 {
    items.push(Item { night: none, name: "raised to the minimum", cents: bill.top_up })
  }

  items + [Item { night: none, name: "total", cents: bill.total }]
}

fn night_items(tariff: Tariff, night: Date, row: SheetRow, party: [Int]) -> List<Item> {
  included = row.included_guests else return banded_items(tariff, night, row, party)
  room = "room for {included.with_noun("guest")}"
  var items: List<Item> = [Item { night, name: room, cents: row.cents("room_price") }]

  extras = party[min(included, party.size)..]
  adults = extras.count(age => age > model.oldest_child(tariff))
  if adults > 0 {
    name = adults.with_noun("extra adult")
    items.push(Item { night, name, cents: adults * row.cents("extra_adult") })
  }

  children = extras.size - adults
  if children > 0 {
    name = children.with_noun("extra child", "extra children")
    items.push(Item { night, name, cents: children * row.cents("extra_child") })
  }

  items
}

fn banded_items(tariff: Tariff, night: Date, row: SheetRow, party: [Int]) -> List<Item> {
  adults = party.count(age => age > model.oldest_child(tariff))
  room = "room for {adults.with_noun("adult")}"
  var items: List<Item> = [Item { night, name: room, cents: row.cents("adults_{adults}") }]
  for band in model.channel_bands(tariff) {
    children = band.children_of(party)
    var name = "{children.with_noun("child", "children")} aged {band.from}"
    if band.to > band.from { name += " to {band.to}" }
    if children > 0 {
      items.push(Item { night, name, cents: children * row.cents(band.column()) })
    }
  }

  items
}

fn channel_items(tariff: Tariff, days: [Day], rows: [SheetRow], party: [Int]) -> List<Item> {
  var items = List<Item>()
  for at, row in rows { items += night_items(tariff, days[at].date, row, party) }

  total = rows.sum(row => model.channel_night(tariff, row, party))
  items + [Item { night: none, name: "total", cents: total }]
}

// Returns the nights of a stay such as "3 nights from 2027-07-01 or 2 other dates". The other dates
// are those whose nights have the same conditions, apart from offers that they can't help to earn,
// and none of them is earlier.
fn read_stay(tariff: Tariff, room: Room, text: Str) -> List<Day> {
  days = model.open_days(model.with_helping_nights_only(tariff), room)
  (nights, some(rest)) = text.cut_text(" from ") else panic("a stay has an arrival")
  (arrival, others) = rest.cut_text(" or ")
  stays = model.every_stay(tariff, days)
    .filter(stay => stay.nights() == leading_number(nights))
    .map(stay => copy days[stay.from..stay.to])

  stay = stays.first_where(one => one[0].date == date(arrival)) else panic("it can't be booked")
  alike = stays.filter(one => one.map(day => day.conditions) == stay.map(day => day.conditions))
  expect alike[0] == stay
  expect alike.size == 1 + (others.map(count => leading_number(count)) else 0)
  model.open_days(tariff, room).filter(day => stay.any(night => night.date == day.date))
}

// Expects a worked example of a stay on which the channel asks `gap` cents more than the lodge.
// `heading` and `bills` are its two paragraphs, without its number.
pub fn expect_worked(
  tariff: Tariff,
  sheet: [SheetRow],
  room: Room,
  plan: Size,
  gap: Int,
  heading: Str,
  bills: Str,
) {
  sold_on = tariff.channel.plans[plan]
  [title, booking] = heading.lines() else panic("a heading has two lines")
  amount = shown(gap.abs())
  side = if gap < 0 { "under" } else { "over" }
  expect title == "{room.name}, {sold_on.name}: the channel is {amount} {side} the lodge"

  (guests, some(stay)) = booking.trim().cut_last(',') else panic("a party has a stay")
  party = read_party(guests)
  days = read_stay(tariff, room, stay.trim())
  expect model.every_party(room).has(party) and days.size >= sold_on.min_stay

  lines = bills.lines()
  split = lines.find_where(line => line.starts_with("   Channel")) else panic("there's one bill")
  lodge = read_bill("Lodge", lines[..split])
  channel = read_bill("Channel", lines[split..])
  expect lodge == lodge_items(tariff, days, party)
  expect channel == channel_items(tariff, days, model.daily_rows(sheet, room, sold_on, days), party)
  expect channel[channel.size - 1].cents - lodge[lodge.size - 1].cents == gap
}
