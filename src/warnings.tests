import ./samples { low_season, mara, tent }
import ./tariff { ChildBand, Rate, Room }

fn lines(tariff: Tariff) -> List<Text> {
  rooms = tariff.rooms.map(room => Translation.of(tariff, room))
  all_for(tariff, rooms).map(warning => warning.line())
}

test "the example's cottage has two minimums above a lone adult's rate" {
  expect lines(mara()) == [
    "Family Cottage, Mid: the minimum of 600.00 is above the lowest rate, 560.00",
    "Family Cottage, Green: the minimum of 500.00 is above the lowest rate, 320.00",
  ]
}

test "a child can give the lowest rate, but only by paying in full and ending the supplement" {
  rate = Rate { sharing: 100, single_supplement: 150, minimum: 220 }
  tariff = Tariff { ..low_season(), rooms: [Room { ..tent([("Low", rate)]), max_adults: 1 }] }
  expect lines(tariff) == ["Tent, Low: the minimum of 220.00 is above the lowest rate, 200.00"]
  expect lines(Tariff { ..tariff, child_bands: [ChildBand { up_to_age: 17, percent: 99.99 }] })
    == []
}
