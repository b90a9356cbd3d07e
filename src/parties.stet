// Lists the parties that a room is checked with.
part proofs/parties

import ./stated
import ./tariff { BadTariff, ChildAge, Guests, Room, Tariff, adult_age }

// A large room with a band for nearly every age would have millions, and run out of memory.
const max_parties = 100_000

// The guests who share one room.
pub data Party { adults: Guests, children: List<ChildAge> = [] }

// The weight says how much the party counts in the fit. Each number of adults and children counts
// the same, and is shared among its parties as if every child's age were equally likely. So a
// narrow band, such as infants, has little say in the price of all children.
pub data WeightedParty { party: Party, weight: Weight }

pub type Weight = Int where it >= 0

// Someone's price may change after this age.
pub spec fn ends_band(tariff: Tariff, age: Int) -> Bool {
  age == adult_age - 1
    or age == tariff.channel.child_up_to_age
    or tariff.channel.age_bands is some(bands) and bands.any(band => band.up_to_age == age)
    or tariff.child_bands.any(band => band.up_to_age == age)
    or tariff.park_fees.any(fees => fees.children.any(band => band.up_to_age == age))
}

pub spec fn oldest_alike(tariff: Tariff, age: ChildAge) -> ChildAge {
  decreases adult_age - age
  claim age <= result and ends_band(tariff, result)
  claim every between in age..result { not ends_band(tariff, between) }

  if ends_band(tariff, age) { age } else { oldest_alike(tariff, age + 1) }
}

pub spec fn is_mix_of(tariff: Tariff, mix: [ChildAge], ages: [ChildAge]) -> Bool {
  is_permutation(mix, ages.map(age => oldest_alike(tariff, age)))
}

pub spec fn Party.stands_for(self, tariff: Tariff, party: Party) -> Bool {
  @adults == party.adults and is_mix_of(tariff, @children, party.children)
}

pub spec fn lists(tariff: Tariff, listed: [WeightedParty], party: Party) -> Bool {
  any one in listed { one.party.stands_for(tariff, party) }
}

// All of these fit the room, and any party that fits it has one of them to stand for it.
pub spec fn are_all_for(tariff: Tariff, room: Room, listed: [WeightedParty]) -> Bool {
  listed.all(one => stated.fits(room, one.party)) and every party: Party {
    if stated.fits(room, party) { lists(tariff, listed, party) }
  }
}

// Returns every party that fits the room and has an adult.
pub fn all_for(tariff: Tariff, room: Room) -> List<WeightedParty> {
  claim if succeeds { are_all_for(tariff, room, result) }

  groups = age_groups(tariff)
  most_children = room.max_guests - 1
  var parties = List<WeightedParty>()
  var mixes = Map<List<ChildAge>, Int>()
  mixes[[]] = 1
  for child_count in 0..room.max_guests {
    invariant has_every_mix(tariff, mixes, max(child_count - 1, 0))
    invariant every one in parties { stated.fits(room, one.party) }
    invariant every party: Party {
      if stated.fits(room, party) and party.children.size < child_count {
        lists(tariff, parties, party)
      }
    }

    spec smaller = mixes
    if child_count > 0 {
      mixes = with_another_child(mixes, groups)
      proof mixes_grow(tariff, smaller, groups, mixes, child_count)
    }

    scale = adult_age.pow(most_children - child_count)
    most_adults = min(room.max_adults, room.max_guests - child_count)
    for adults in 1..most_adults + 1 {
      invariant every fewer in 1..adults {
        every children, _ in mixes { has_party(parties, fewer, children) }
      }

      spec earlier = parties
      for children, ways in mixes {
        invariant earlier.is_prefix_of(parties)
        invariant every done, _ in mixes { _rest.has(done) or has_party(parties, adults, done) }

        parties.push(WeightedParty { party: Party { adults, children }, weight: ways * scale })
      }
    }

    prove every party: Party {
      if stated.fits(room, party) and party.children.size == child_count {
        lists(tariff, parties, party)
      }
    } by {
      prove has_mix(tariff, mixes, party.children)
      prove every children, _ in mixes { has_party(parties, party.adults, children) }
    }

    if parties.size > max_parties {
      advice = "Use fewer age bands, or lower its max_guests"
      fail BadTariff { message: "\"{room.name}\" has over {max_parties} parties. {advice}" }
    }
  }

  parties
}

// Ages that the lodge, the park and the channel all price alike. The oldest stands for the rest.
data AgeGroup { oldest: ChildAge, ages: Int }

fn age_groups(tariff: Tariff) -> List<AgeGroup> {
  claim every age in 0..adult_age {
    if ends_band(tariff, age) { result.any(group => group.oldest == age) }
  }

  var ends: List<ChildAge> = [adult_age - 1]
  if tariff.channel.child_up_to_age is some(age) { ends.push(age) }
  if tariff.channel.age_bands is some(bands) { ends += bands.map(band => band.up_to_age) }
  ends += tariff.child_bands.map(band => band.up_to_age)
  ends += tariff.park_fees.flat_map(fees => fees.children).map(band => band.up_to_age)

  var groups = List<AgeGroup>(), youngest = 0
  for oldest in 0..adult_age {
    if not ends.has(oldest) { continue }
    groups.push(AgeGroup { oldest, ages: oldest - youngest + 1 })
    youngest = oldest + 1
  }

  groups
}

// A mix is a sorted list of age groups, with the number of ways that real ages can give it.
fn with_another_child(
  mixes: Map<List<ChildAge>, Int>,
  groups: [AgeGroup],
) -> Map<List<ChildAge>, Int> {
  claim adds_a_child(mixes, groups, result)

  var larger = Map<List<ChildAge>, Int>()
  for children, ways in mixes {
    invariant every grown, _ in larger {
      any mix, _ in mixes { grown.size == mix.size + 1 }
    }

    invariant every mix, _ in mixes {
      _rest.has(mix) or every group in groups { has_with(larger, mix, group.oldest) }
    }

    spec before = larger
    for at, group in groups {
      invariant every mix, _ in before { larger.has(mix) }
      invariant every done in groups[..at] { has_with(larger, children, done.oldest) }

      grown = (copy children + [group.oldest]).sorted()
      larger.get_or_insert(grown, 0) += ways * group.ages
      prove has_with(larger, children, group.oldest)
    }
  }

  larger
}
