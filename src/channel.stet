// Prices a night as the channel would, in whichever way the tariff has set it up.
import ./banded { BandedPrices, Occupancy }
import ./flat { Counting, Extras, FlatPrices }
import ./money { Money }
import ./parties { Party }
import ./stated
import ./tariff { AgeBands, Room, Tariff }

// How the channel charges for a room's guests.
pub type Scheme = flat(Counting) | banded(AgeBands)

pub fn Scheme.of(tariff: Tariff, room: Room) -> Scheme {
  claim stated.scheme_for(tariff, room) == result

  if tariff.channel.age_bands is some(bands) { return :banded(bands) }

  :flat(Counting {
    included_guests: room.included_guests else panic("it's needed without age bands"),
    child_up_to_age: tariff.channel.child_up_to_age else panic("it's needed without age bands"),
  })
}

// All that the channel knows about one night of one room and plan. Park fees are included.
pub type Prices = flat(FlatPrices) | banded(BandedPrices)

// All that the channel knows about a party.
pub type Headcount = flat(Extras) | banded(Occupancy)

pub fn Scheme.headcount(self, party: Party) -> Headcount {
  claim @counts_as(party, result)

  match self {
    :flat(counting) => :flat(counting.extras(party))
    :banded(bands) => :banded(Occupancy.of(bands, party))
  }
}

// Whatever the prices are, the headcount pays what the party should.
pub spec fn Scheme.counts_as(self, party: Party, headcount: Headcount) -> Bool {
  every prices: Prices {
    prices.cents_for(headcount) == stated.channel_night(self, prices, party)
  }
}

pub fn Prices.for_night(self, headcount: Headcount) -> Money {
  claim result.units == @cents_for(headcount)

  match (self, headcount) {
    (:flat(prices), :flat(extras)) => prices.for_night(extras)
    (:banded(prices), :banded(occupancy)) => prices.for_night(occupancy)
    else => panic("a room's prices and parties have the same scheme")
  }
}

// The same in cents, for claims, which can't overflow.
pub spec fn Prices.cents_for(self, headcount: Headcount) -> Int {
  match (self, headcount) {
    (:flat(prices), :flat(extras)) => prices.cents_for(extras)
    (:banded(prices), :banded(occupancy)) => prices.cents_for(occupancy)
    else => 0
  }
}
