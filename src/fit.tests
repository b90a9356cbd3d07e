import ./banded { BandedPrices }
import ./flat { FlatPrices }
import ./samples { as_flat, banded_camp, date, four_for_three, mara, mara_with, march }
import ./tariff { Plan, Rate, Room, Season, Tariff }

const tent = 0
const cottage = 1

fn prices_on(tariff: Tariff, room: Size, plan: Size, day: Str) -> FlatPrices {
  checks = Checks.of(tariff, tariff.rooms[room])
  night = checks.calendar.nights.first_where(one => one.date == date(day)) else panic("it's closed")
  as_flat(prices_for(checks, plan)[night.terms])
}

test "the room price is that of the included adults, with their park fees" {
  expect prices_on(mara(), tent, 0, "2027-02-01").room == 380 + 110 + 100
  expect prices_on(mara(), cottage, 0, "2027-02-01").room == 2 * (430 + 100)
}

test "a longer plan takes its middle stay's saving off the rate, and nothing off the park fee" {
  // Of 8, 9 and 10 nights, the middle stay pays for 7 in 9: 490 * 7 / 9 is 381.11.
  expect prices_on(mara(), tent, 2, "2027-02-01").room == 481.11
}

test "outside an offer's dates, every plan has the same prices" {
  expect prices_on(mara(), cottage, each(1, 2), "2027-06-15")
    == prices_on(mara(), cottage, 0, "2027-06-15")
}

test "a saving stops at the minimum" {
  // 640 * 7 / 9 is 497.78, and the minimum is 500.
  expect prices_on(mara(), cottage, 2, "2027-04-10").room == 700
}

test "a child's high park fee raises the room price only for a place that a child can take" {
  tariff = mara_with(`"fee": 50`, `"fee": 250`)

  // The tent's one included guest is always an adult, so it costs just what the lodge asks.
  expect prices_on(tariff, tent, 0, "2027-04-10").room == 280 + 100

  // The cottage's two may be an adult and a child, whose fees come on top of its minimum.
  expect prices_on(tariff, cottage, 0, "2027-04-10").room == 500 + 100 + 250
}

test "a night that no long stay can include gets the full price" {
  tariff = mara_with(
    `"2027-04-19", "to": "2027-05-16" }`,
    `"2027-03-31", "to": "2027-03-31" }, { "from": "2027-04-04", "to": "2027-06-14" }`,
  )
  expect prices_on(tariff, tent, 1, "2027-04-02").room == 380
}

fn first_prices(tariff: Tariff) -> Prices { prices_for(Checks.of(tariff, tariff.rooms[0]), 0)[0] }

test "in a room for one, a band's charge is just its highest park fee" {
  var tariff = banded_camp([2, 11], percents: [(11, 50)], fees: [(6, 0), (11, 40)])
  tariff.rooms = [Room { ..tariff.rooms[0], max_guests: 1, max_adults: 1 }]
  expect first_prices(tariff) == :banded(BandedPrices { adults: [480], children: [0, 40] })
}

// A lone adult's share of the free night is 100 * 100 / 1,200, but with a child it's only
// 100 * 100 / 1,600. So the median alone would charge 2.08 for a child who's free that night.
test "a band that's free on a night costs nothing, even if an offer spans dearer nights" {
  var tariff = banded_camp([17], percents: [(17, 50)], fees: [(17, 0)])
  tariff.seasons = [
    Season { name: "Low", dates: [march(1, 2)] },
    Season { name: "High", dates: [march(3, 4)] },
  ]
  tariff.rooms[0].rates["Low"] = Rate { sharing: 0, single_supplement: 100, minimum: 0 }
  tariff.rooms[0].rates["High"] = Rate { sharing: 400, single_supplement: 100, minimum: 0 }
  tariff.offers = [four_for_three([march(1, 4)])]
  tariff.channel.plans = [Plan { name: "Four nights", min_stay: 4 }]
  expect first_prices(tariff) == :banded(BandedPrices { adults: [191.67, 200], children: [0] })
}
