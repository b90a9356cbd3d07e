import tasks
import ./calendar { Calendar }
import ./flat { Extras, FlatPrices }
import ./random_tariffs { draw_banded_tariff, draw_tariff, stretched }
import ./samples { banded_mara, date, mara, mara_json }
import ./tally { Verdict }
import ./tariff { Dates, Plan, parse }

// With no price that depends on age, the channel's fields can express the tent's rates.
fn without_child_prices(min_stays: [Int], longest: Int) -> Tariff {
  var tariff = Tariff { ..mara(), child_bands: [], check_up_to_nights: longest }
  for edit fees in tariff.park_fees { fees.children = [] }
  tariff.channel.plans = min_stays.map(min_stay => Plan { name: "From {min_stay}", min_stay })
  tariff
}

fn verdicts(tariff: Tariff) -> List<Verdict> {
  Translation.of(tariff, tariff.rooms[0]).tallies.map(tally => tally.verdict())
}

test "a tariff that the channel can express is exact" {
  expect verdicts(Tariff { ..without_child_prices([1, 4], 10), offers: [] }) == [:exact, :exact]
}

test "with age bands, the example's tent is exact until its stays earn the offer" {
  expect verdicts(banded_mara()) == [:exact, :approximate, :approximate]
}

test "an offer's plan is exact only while it has one length of stay and one season" {
  one_season = [Dates { from: date("2027-04-01"), to: date("2027-12-31") }]
  expect verdicts(Tariff { ..without_child_prices([1, 4], 4), closed: one_season })
    == [:exact, :exact]
  expect verdicts(Tariff { ..without_child_prices([1, 4], 5), closed: one_season })
    == [:exact, :approximate]
  expect verdicts(without_child_prices([1, 4], 4)) == [:exact, :approximate]
}

test "a plan that nobody can book isn't called exact" {
  closed = [Dates { from: date("2027-01-07"), to: date("2027-12-31") }]
  expect verdicts(Tariff { ..without_child_prices([1, 4], 4), closed }) == [:exact, :unchecked]
}

test "a season with no end in sight fits in a little memory" {
  tariff =
    parse(mara_json().replace("2027-12-19", "2299-12-31").replace("2027-12-31", "2299-12-31"))
  expect tasks.isolated(limits: tasks.Limits { memory: 8 << 20 }, () => verdicts(tariff)).size == 3
}

test "any tariff takes under 100 bytes a date, however long its seasons are" (seed: u64) {
  days = 20_000
  tariff = stretched(each(draw_tariff(seed), draw_banded_tariff(seed)), days)

  // Each stay that crosses a change of terms is priced apart, and is allowed a kilobyte.
  runs = Calendar.of(tariff, tariff.rooms[0]).nights.chunks_by(night => night.terms).size
  crossing = runs * tariff.check_up_to_nights.pow(2) / 2
  limits = tasks.Limits { memory: 100 * days + 1024 * crossing }
  found = tasks.isolated(limits: limits, () => verdicts(tariff))
  expect found.size == tariff.channel.plans.size
}

test "a shorter plan is checked on a long stay only if it's cheaper" {
  rooms: List<Money> = [80, 95, 90, 90]
  bookable = rooms.map(room => List.filled(2, Prices.flat(FlatPrices {
    room,
    extra_adult: 0,
    extra_child: 0,
  })))

  expect quotes_to_check(bookable, :flat(Extras { adults: 0, children: 0 })) == [(3, 180), (0, 160)]
}
