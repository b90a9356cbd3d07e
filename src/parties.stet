// Lists the parties that a room is checked with.
import ./tariff { BadTariff, ChildAge, Guests, Room, Tariff, adult_age }

// A large room with a band for nearly every age would have millions, and run out of memory.
const max_parties = 100_000

// The guests who share one room.
pub data Party { adults: Guests, children: List<ChildAge> = [] }

// The weight says how much the party counts in the fit. Each number of adults and children counts
// the same, and is shared among its parties as if every child's age were equally likely. So a
// narrow band, such as infants, has little say in the price of all children.
pub data WeightedParty { party: Party, weight: Int }

// Returns every party that fits the room and has an adult.
pub fn all_for(tariff: Tariff, room: Room) -> List<WeightedParty> {
  groups = age_groups(tariff)
  most_children = room.max_guests - 1
  var parties = List<WeightedParty>()
  var mixes = Map<List<ChildAge>, Int>()
  mixes[[]] = 1
  for child_count in 0..=most_children {
    if child_count > 0 { mixes = with_another_child(mixes, groups) }

    scale = adult_age.pow(most_children - child_count)
    for adults in 1..=min(room.max_adults, room.max_guests - child_count) {
      for children, ways in mixes {
        parties.push(WeightedParty { party: Party { adults, children }, weight: ways * scale })
      }
    }

    if parties.size > max_parties {
      advice = "Use fewer age bands, or lower its max_guests"
      fail BadTariff { message: "\"{room.name}\" has over {max_parties} parties. {advice}" }
    }
  }

  parties
}

// Ages that the lodge, the park and the channel all price alike. The oldest stands for the rest.
data AgeGroup { oldest: ChildAge, ages: Int }

fn age_groups(tariff: Tariff) -> List<AgeGroup> {
  var ends: List<ChildAge> = [tariff.channel.child_up_to_age, adult_age - 1]
  for band in tariff.child_bands { ends.push_unique(band.up_to_age) }
  for fees in tariff.park_fees {
    for band in fees.children { ends.push_unique(band.up_to_age) }
  }

  var groups = List<AgeGroup>(), youngest = 0
  for oldest in ends.sorted() {
    groups.push(AgeGroup { oldest, ages: oldest - youngest + 1 })
    youngest = oldest + 1
  }

  groups
}

// A mix is a sorted list of age groups, with the number of ways that real ages can give it.
fn with_another_child(
  mixes: Map<List<ChildAge>, Int>,
  groups: [AgeGroup],
) -> Map<List<ChildAge>, Int> {
  var larger = Map<List<ChildAge>, Int>()
  for children, ways in mixes {
    for group in groups {
      larger.get_or_insert((copy children + [group.oldest]).sorted(), 0) += ways * group.ages
    }
  }

  larger
}
