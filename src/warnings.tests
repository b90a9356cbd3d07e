import ./model
import ./random_tariffs { draw_banded_tariff, draw_tariff, with_slips }
import ./samples {
  csv_for, dates, four_for_three, low_season, mara, march, plain_camp, plain_room, tent, with_step,
  without_bands,
}
import ./tariff { Channel, ChildBand, Offer, Plan, Rate, Room }
import ./warnings_model { warning_lines }

fn lines(tariff: Tariff) -> List<Text> {
  rooms = tariff.rooms.map(room => Translation.of(tariff, room))
  all_for(tariff, rooms).map(warning => warning.line())
}

test "the example's cottage has two minimums above a lone adult's rate" {
  expect lines(mara()) == [
    "Family Cottage, Mid: the minimum of 600.00 is above the lowest rate, 560.00",
    "Family Cottage, Green: the minimum of 500.00 is above the lowest rate, 320.00",
  ]
}

test "a child can give the lowest rate, but only by paying in full and ending the supplement" {
  rate = Rate { sharing: 100, single_supplement: 150, minimum: 220 }
  tariff = Tariff { ..low_season(), rooms: [Room { ..tent([("Low", rate)]), max_adults: 1 }] }
  expect lines(tariff) == ["Tent, Low: the minimum of 220.00 is above the lowest rate, 200.00"]
  expect lines(Tariff { ..tariff, child_bands: [ChildBand { up_to_age: 17, percent: 99.99 }] })
    == []
}

test "a minimum that only trims an offer gets no warning" {
  expect lines(Tariff { ..low_season(minimum: 379), offers: [four_for_three([march(1, 6)])] }) == []
}

test "an offer's nights needn't be in a row, but a checked stay has to reach them all" {
  tariff = Tariff { ..low_season(), offers: [four_for_three([march(1, 2), march(4, 5)])] }
  expect lines(tariff) == ["Stay 4, pay 3: no checked stay earns it"]
  expect lines(Tariff { ..tariff, check_up_to_nights: 5 }) == []
}

test "a stay that's too short for every plan doesn't earn an offer" {
  var tariff = Tariff { ..low_season(), offers: [four_for_three([march(1, 6)])] }
  tariff.check_up_to_nights = 7
  tariff.channel.plans = [Plan { name: "Six nights", min_stay: 6 }]
  expect lines(tariff) == []

  tariff.channel.plans = [Plan { name: "A week", min_stay: 7 }]
  expect lines(tariff) == ["Stay 4, pay 3: no checked stay earns it"]
}

test "an offer is earned even if it saves nothing, or another beats it" {
  offer = four_for_three([march(1, 6)])
  better = Offer { ..offer, name: "Stay 4, pay 1", pay: 1 }
  expect lines(Tariff { ..low_season(), offers: [better, offer] }) == []

  free = tent([("Low", Rate { sharing: 0, single_supplement: 0, minimum: 0 })])
  expect lines(Tariff { ..low_season(), rooms: [free], offers: [offer] })
    == ["Tent, Low: the sharing rate is 0.00"]
}

test "offers that share a name are judged apart" {
  offers: List<Offer> = [four_for_three([march(1, 6)]), four_for_three([march(6, 9)])]
  expect lines(Tariff { ..low_season(), offers }) == ["Stay 4, pay 3: no checked stay earns it"]
}

test "a closure is judged by the seasons' dates, whether or not they're open" {
  closed: List<Dates> = [march(1, 2), march(1, 1), march(6, 6), dates("2027-02-28", "2027-02-28")]
  expect lines(Tariff { ..low_season(), closed })
    == ["Closed from 2027-02-28 to 2027-02-28: outside the seasons"]
}

test "a sharing rate of 0.00 is warned of even if the room isn't free, but 0.01 isn't" {
  rate = Rate { sharing: 0, single_supplement: 80, minimum: 0 }
  expect lines(Tariff { ..low_season(), rooms: [tent([("Low", rate)])] })
    == ["Tent, Low: the sharing rate is 0.00"]
  expect lines(Tariff { ..low_season(), rooms: [tent([("Low", Rate { ..rate, sharing: 0.01 })])] })
    == []
}

test "rounding is warned of once, and just for the plans on which it loses a price" {
  var tariff = Tariff {
    ..plain_camp(2, longest: 4),
    offers: [four_for_three([march(1, 9), march(20, 29)])],
  }

  tariff.channel.plans.push(Plan { name: "Four nights", min_stay: 4 })
  tariff.channel.round_to = 800
  expect lines(each(tariff, without_bands(tariff)))
    == ["Tent, Four nights: rounding takes a room price to 0.00"]
}

test "a price that was 0.00 already doesn't count, or hide another in its row" {
  var tariff = plain_camp(1, longest: 2)
  tariff.seasons = [
    Season { name: "Low", dates: [march(1, 6)] },
    Season { name: "High", dates: [march(7, 9)] },
  ]
  tariff.channel.round_to = 1000
  tariff.rooms = [
    plain_room("Tent", 1, [("Low", 0), ("High", 500)]),
    plain_room("Hut", 1, [("Low", 0), ("High", 499.99)]),
  ]
  expect lines(each(tariff, without_bands(tariff))) == [
    "Tent, Low: the sharing rate is 0.00",
    "Hut, Low: the sharing rate is 0.00",
    "Hut, Standard: rounding takes a room price to 0.00",
  ]
}

test "the price for two adults is a room price, but an extra adult's charge isn't" {
  var tariff = plain_camp(2, longest: 2)
  tariff.rooms[0].rates["Low"] = Rate { sharing: 200, single_supplement: 300, minimum: 0 }
  tariff.channel.round_to = 1000
  expect lines(tariff) == ["Tent, Standard: rounding takes a room price to 0.00"]
  expect lines(without_bands(tariff)) == []
}

test "a long closure between two seasons is warned of only if it reaches one" {
  var tariff = Tariff { ..low_season(), closed: [dates("2027-03-07", "2029-02-28")] }
  tariff.seasons[0].dates.push(dates("2029-03-01", "2029-03-06"))
  tariff.park_fees[0].dates = tariff.seasons[0].dates
  expect lines(tariff) == []

  tariff.closed = [dates("2027-03-07", "2029-03-01")]
  expect lines(tariff) == ["Closed from 2027-03-07 to 2029-03-01: over 365 nights"]
}

test "any tariff with slips gets just the slow model's warnings" (seed: u64) {
  tariff = with_slips(each(draw_tariff(seed), draw_banded_tariff(seed)), seed)
  unrounded = model.read_sheet(tariff, csv_for(with_step(tariff, none)))
  sheet = model.read_sheet(tariff, csv_for(tariff))
  expect lines(tariff) == warning_lines(tariff, unrounded, sheet)
}
