// Prices a night as the channel would, in whichever way the tariff has set it up.
import ./flat { Counting, Extras, FlatPrices }
import ./money { Money }
import ./parties { Party }
import ./stated
import ./tariff { Room, Tariff }

// How the channel charges for a room's guests.
pub type Scheme = | flat(Counting)

pub fn Scheme.of(tariff: Tariff, room: Room) -> Scheme {
  claim stated.scheme_for(tariff, room) == result

  :flat(Counting {
    included_guests: room.included_guests,
    child_up_to_age: tariff.channel.child_up_to_age,
  })
}

// All that the channel knows about one night of one room and plan. Park fees are included.
pub type Prices = | flat(FlatPrices)

// All that the channel knows about a party.
pub type Headcount = | flat(Extras)

pub fn Scheme.headcount(self, party: Party) -> Headcount {
  claim @counts_as(party, result)

  match self {
    :flat(counting) => :flat(counting.extras(party))
  }
}

// Whatever the prices are, the headcount pays what the party should.
pub spec fn Scheme.counts_as(self, party: Party, headcount: Headcount) -> Bool {
  every prices: Prices {
    prices.cents_for(headcount) == stated.channel_night(self, prices, party)
  }
}

pub fn Prices.for_night(self, headcount: Headcount) -> Money {
  claim result.units == @cents_for(headcount)

  match (self, headcount) {
    (:flat(prices), :flat(extras)) => prices.for_night(extras)
  }
}

// The same in cents, for claims, which can't overflow.
pub spec fn Prices.cents_for(self, headcount: Headcount) -> Int {
  match (self, headcount) {
    (:flat(prices), :flat(extras)) => prices.cents_for(extras)
  }
}
