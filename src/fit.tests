import ./samples { as_flat, date, mara, mara_with }
import ./tariff { Tariff }

const tent = 0
const cottage = 1

fn prices_on(tariff: Tariff, room: Size, plan: Size, day: Str) -> FlatPrices {
  checks = Checks.of(tariff, tariff.rooms[room])
  night = checks.calendar.nights.first_where(one => one.date == date(day)) else panic("it's closed")
  as_flat(prices_for(checks, plan)[night.terms])
}

test "the room price is that of the included adults, with their park fees" {
  expect prices_on(mara(), tent, 0, "2027-02-01").room == 380 + 110 + 100
  expect prices_on(mara(), cottage, 0, "2027-02-01").room == 2 * (430 + 100)
}

test "a longer plan takes its middle stay's saving off the rate, and nothing off the park fee" {
  // Of 8, 9 and 10 nights, the middle stay pays for 7 in 9: 490 * 7 / 9 is 381.11.
  expect prices_on(mara(), tent, 2, "2027-02-01").room == 481.11
}

test "outside an offer's dates, every plan has the same prices" {
  expect prices_on(mara(), cottage, each(1, 2), "2027-06-15")
    == prices_on(mara(), cottage, 0, "2027-06-15")
}

test "a saving stops at the minimum" {
  // 640 * 7 / 9 is 497.78, and the minimum is 500.
  expect prices_on(mara(), cottage, 2, "2027-04-10").room == 700
}

test "a child's high park fee raises the room price only for a place that a child can take" {
  tariff = mara_with(`"fee": 50`, `"fee": 250`)

  // The tent's one included guest is always an adult, so it costs just what the lodge asks.
  expect prices_on(tariff, tent, 0, "2027-04-10").room == 280 + 100

  // The cottage's two may be an adult and a child, whose fees come on top of its minimum.
  expect prices_on(tariff, cottage, 0, "2027-04-10").room == 500 + 100 + 250
}

test "a night that no long stay can include gets the full price" {
  tariff = mara_with(
    `"2027-04-19", "to": "2027-05-16" }`,
    `"2027-03-31", "to": "2027-03-31" }, { "from": "2027-04-04", "to": "2027-06-14" }`,
  )
  expect prices_on(tariff, tent, 1, "2027-04-02").room == 380
}

test "the median goes by the counts" {
  expect median(Map()) is none
  expect median(Map.of_pairs([(Money.units(9), 1), (Money.units(2), 2)])) == 0.02
  expect median(Map.of_pairs([(Money.units(9), 2), (Money.units(2), 2)])) == 0.09
}
