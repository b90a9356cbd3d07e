part of parties

spec fn has_party(listed: [WeightedParty], adults: Int, children: [ChildAge]) -> Bool {
  any one in listed {
    one.party.adults == adults and one.party.children == children
  }
}

spec fn has_mix(tariff: Tariff, mixes: Map<List<ChildAge>, Int>, ages: [ChildAge]) -> Bool {
  any mix, _ in mixes { is_mix_of(tariff, mix, ages) }
}

spec fn has_every_mix(tariff: Tariff, mixes: Map<List<ChildAge>, Int>, size: Int) -> Bool {
  every mix, _ in mixes { mix.size == size } and every ages: List<ChildAge> {
    if ages.size == size { has_mix(tariff, mixes, ages) }
  }
}

spec fn has_with(larger: Map<List<ChildAge>, Int>, mix: [ChildAge], age: ChildAge) -> Bool {
  any grown, _ in larger { is_permutation(grown, mix + [age]) }
}

spec fn adds_a_child(
  mixes: Map<List<ChildAge>, Int>,
  groups: [AgeGroup],
  larger: Map<List<ChildAge>, Int>,
) -> Bool {
  every grown, _ in larger {
    any mix, _ in mixes { grown.size == mix.size + 1 }
  }
    and every mix, _ in mixes {
      every group in groups { has_with(larger, mix, group.oldest) }
    }
}

proof fn mixes_grow(
  tariff: Tariff,
  mixes: Map<List<ChildAge>, Int>,
  groups: [AgeGroup],
  larger: Map<List<ChildAge>, Int>,
  size: Int,
) {
  require size > 0 and has_every_mix(tariff, mixes, size - 1)
  require adds_a_child(mixes, groups, larger)
  require every age in 0..adult_age {
    if ends_band(tariff, age) { groups.any(group => group.oldest == age) }
  }

  claim has_every_mix(tariff, larger, size)

  prove every ages: List<ChildAge> {
    if ages.size == size { has_mix(tariff, larger, ages) }
  } by {
    rest = ages[..size - 1]
    added = oldest_alike(tariff, ages[size - 1])
    prove ages.map(age => oldest_alike(tariff, age))
      == rest.map(age => oldest_alike(tariff, age)) + [added]
    if mixes.keys().first_where(mix => is_mix_of(tariff, mix, rest)) is some(mix) {
      prove has_with(larger, mix, added)
      prove is_mix_of(tariff, mix + [added], ages)
    }
  }
}
