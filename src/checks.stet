// The bounded set of parties and stays that one room is fitted to and checked with.
part proofs/checks

import ./calendar { Calendar }
import ./channel { Prices, Scheme }
import ./lodge { NightCost }
import ./parties { Party, WeightedParty, are_all_for }
import ./stated { Booking, LodgeNight }
import ./stays { Stays, are_all_in }
import ./tariff { Room, Tariff }

pub type Checks {
  pub readonly tariff: read Tariff,
  pub readonly room: read Room,
  pub readonly scheme: Scheme,
  pub readonly calendar: Calendar,
  pub readonly parties: List<WeightedParty>,
  pub readonly stays: List<Stays>,
}
  claim @calendar.follows(@tariff, @room)
  claim are_all_for(@tariff, @room, @parties)
  claim are_all_in(@calendar.nights, @tariff.check_up_to_nights, @stays)
  claim stated.scheme_for(@tariff, @room) == @scheme

pub fn Checks.of(tariff: Tariff, room: Room) -> Checks {
  claim if succeeds {
    identical(result.tariff, tariff) and identical(result.room, room)
  }

  calendar = Calendar.of(tariff, room)
  Checks {
    tariff,
    room,
    scheme: Scheme.of(tariff, room),
    parties: parties.all_for(tariff, room),
    stays: stays.all_in(calendar.nights, tariff.check_up_to_nights),
    calendar,
  }
}

// Stays of every length are listed, but one that's too short for every plan has no quote on the
// channel. Only the others are checked stays.
pub fn Checks.can_sell(self, stays: Stays) -> Bool {
  stays.terms.size >= @tariff.channel.plans[0].min_stay
}

// `party` and `stays` are positions. The first arrival stands for the rest.
pub spec fn Checks.booking(self, party: Int, stays: Int) -> Booking? {
  weighted = try @parties.get(party)
  group = try @stays.get(stays)
  arrival = group.arrivals.first.day_number()
  Booking { party: weighted.party, arrival, nights: group.terms.size }
}

// The party's night at the lodge, with only the offers that it helps to earn.
pub spec fn Checks.night_for(self, party: Party, day: Int) -> LodgeNight {
  LodgeNight {
    ..stated.lodge_night(@tariff, @room, party, day),
    offers: @tariff.offers.map(offer => stated.helps_earn(@tariff, offer, day)),
  }
}

pub spec fn Checks.are_costs_for(self, party: Party, costs: [NightCost]) -> Bool {
  costs.size == @calendar.terms.size and every night in @calendar.nights {
    costs.get(night.terms) is some(cost)
      and cost.as_stated(@tariff.offers.size) == @night_for(party, night.date.day_number())
  }
}

// Returns what a night costs the party under each of the calendar's terms.
pub fn Checks.costs_for(self, party: Party) -> List<NightCost> {
  claim @are_costs_for(party, result)
  claim every cost in result { cost.rate >= 0 }

  costs = @calendar.terms.map(terms => NightCost.of(@tariff.child_bands, terms, party))
  prove every night in @calendar.nights {
    costs[night.terms].as_stated(@tariff.offers.size) == @night_for(party, night.date.day_number())
  } by {
    prove @calendar.terms[night.terms].apply_on(@tariff, @room, night.date.day_number())
  }

  costs
}

// On each night that has these terms, the prices cover the lodge's costs and are fair.
pub spec fn Checks.are_within_bounds(self, prices: Prices, terms: Int) -> Bool {
  opaque
  every night in @calendar.nights {
    if night.terms == terms {
      stated.covers_costs(@tariff, @room, prices, night.date.day_number())
        and stated.are_each_enough(@tariff, @room, prices, night.date.day_number())
        and stated.are_fair(@tariff, @room, prices, night.date.day_number())
    }
  }
}
