import ./samples { date, four_for_three, march, plain_camp }
import ./tariff { Plan }

fn helping_nights(take tariff: Tariff, ranges: [Dates]) -> HelpingNights {
  tariff.offers = [four_for_three(ranges)]
  helping_nights_by_offer(tariff, all_march())[0]
}

fn all_march() -> List<Date> { date("2027-03-01").through(date("2027-03-31")) }

fn stay_dates(tariff: Tariff, ranges: [Dates]) -> List<Dates> {
  helping_nights(tariff, ranges).stay_dates
}

test "a night helps only if it's within the offer's dates, and in a stay that earns it" {
  helping = helping_nights(plain_camp(1, longest: 6), [march(10, 15), march(25, 26)])
  expect all_march().filter(day => helping.has(day))
    == date("2027-03-10").through(date("2027-03-15"))
}

test "a stay that earns an offer reaches only as far as stays are checked" {
  ranges = [march(10, 15), march(25, 26)]
  expect stay_dates(plain_camp(1, longest: 4), ranges) == [march(10, 15)]
  expect stay_dates(plain_camp(1, longest: 6), ranges) == [march(8, 17)]
  expect stay_dates(plain_camp(1, longest: 30), ranges) == [march(1, 31)]
  expect stay_dates(plain_camp(1, longest: 30), []) == []
}

test "a stay can't cross a closure, or be too short for every plan" {
  var tariff = Tariff { ..plain_camp(1, longest: 7), closed: [march(4, 4), march(9, 9)] }
  expect stay_dates(tariff, [march(1, 31)]) == [march(5, 8), march(10, 31)]

  tariff.channel.plans = [Plan { name: "Five nights", min_stay: 5 }]
  expect stay_dates(tariff, [march(1, 31)]) == [march(10, 31)]
}
