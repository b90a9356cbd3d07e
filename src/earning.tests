import ./samples { four_for_three, march, plain_camp }
import ./tariff { Plan }

fn earning(take tariff: Tariff, ranges: [Dates]) -> List<Dates> {
  tariff.offers = [four_for_three(ranges)]
  month = march(1, 31)
  dates_by_offer(tariff, month.from.through(month.to))[0]
}

test "a stay that earns an offer reaches only as far as stays are checked" {
  ranges = [march(10, 15), march(25, 26)]
  expect earning(plain_camp(1, longest: 4), ranges) == [march(10, 15)]
  expect earning(plain_camp(1, longest: 6), ranges) == [march(8, 17)]
  expect earning(plain_camp(1, longest: 30), ranges) == [march(1, 31)]
  expect earning(plain_camp(1, longest: 30), []) == []
}

test "a stay can't cross a closure, or be too short for every plan" {
  var tariff = Tariff { ..plain_camp(1, longest: 7), closed: [march(4, 4), march(9, 9)] }
  expect earning(tariff, [march(1, 31)]) == [march(5, 8), march(10, 31)]

  tariff.channel.plans = [Plan { name: "Five nights", min_stay: 5 }]
  expect earning(tariff, [march(1, 31)]) == [march(10, 31)]
}
