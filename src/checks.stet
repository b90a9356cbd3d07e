// The bounded set of parties and stays that one room is fitted to and checked with.
import ./calendar { Calendar }
import ./channel { Counting }
import ./lodge { NightCost }
import ./parties { Party, WeightedParty, are_all_for }
import ./stays { Stays, are_all_in }
import ./tariff { Room, Tariff }

pub type Checks {
  pub readonly tariff: read Tariff,
  pub readonly room: read Room,
  pub readonly counting: Counting,
  pub readonly calendar: Calendar,
  pub readonly parties: List<WeightedParty>,
  pub readonly stays: List<Stays>,
}
  claim @calendar.follows(@tariff, @room)
  claim are_all_for(@tariff, @room, @parties)
  claim are_all_in(@calendar.nights, @tariff.check_up_to_nights, @stays)
  claim @counting.included_guests == @room.included_guests
  claim @counting.child_up_to_age == @tariff.channel.child_up_to_age

pub fn Checks.of(tariff: Tariff, room: Room) -> Checks {
  claim if succeeds {
    identical(result.tariff, tariff) and identical(result.room, room)
  }

  calendar = Calendar.of(tariff, room)
  Checks {
    tariff,
    room,
    counting: Counting {
      included_guests: room.included_guests,
      child_up_to_age: tariff.channel.child_up_to_age,
    },
    parties: parties.all_for(tariff, room),
    stays: stays.all_in(calendar.nights, tariff.check_up_to_nights),
    calendar,
  }
}

// Returns what a night costs the party under each of the calendar's terms.
pub fn Checks.costs_for(self, party: Party) -> List<NightCost> {
  @calendar.terms.map(terms => NightCost.of(@tariff.child_bands, terms, party))
}
