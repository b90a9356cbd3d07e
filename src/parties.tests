import ./samples { mara, mara_with }
import ./tariff { ChildBand }

test "ages are split wherever the lodge, the park or the channel changes its price" {
  groups = age_groups(mara_with(`"child_up_to_age": 11`, `"child_up_to_age": 12`))
  expect groups.map(group => group.oldest) == [2, 8, 11, 12, 15, 17]
  expect groups.map(group => group.ages) == [3, 6, 3, 1, 3, 2]
}

test "every party that fits the room is listed once" {
  parties = all_for(mara(), mara().rooms[1]).map(weighted => weighted.party)

  // With 5 age groups, there are 1, 5, 15 and 35 mixes of up to three children.
  expect parties.size == 3 * 1 + 3 * 5 + 2 * 15 + 1 * 35
  expect Set.of(parties).size == parties.size
  expect parties.all(party => party.adults <= 3 and party.adults + party.children.size <= 4)
}

test "each number of adults and children has the same weight in all" {
  var totals = Map<(Int, Int), Int>()
  for weighted in all_for(mara(), mara().rooms[1]) {
    totals.get_or_insert(
      (weighted.party.adults, weighted.party.children.size),
      0,
    ) += weighted.weight
  }

  expect totals.values() == List.filled(9, 18 * 18 * 18)
}

test "a room with too many parties is refused" {
  var tariff = mara_with(`"max_guests": 4`, `"max_guests": 12`)
  tariff.child_bands = List.filled_by(18, age => ChildBand { up_to_age: age, percent: 50 })
  expect all_for(tariff, tariff.rooms[1]) fails BadTariff { .. }
}
