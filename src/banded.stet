// Prices a night as a channel would that goes by the number of adults and each child's age band,
// and sets the lowest prices that are safe to give it.
part proofs/banded

import ./calendar { Terms }
import ./money { Money }
import ./parties { Party }
import ./stated
import ./tariff { AgeBands, ChildAge, Guests, Room, Tariff, adult_age }

// `adults` has the room's price for 1 adult, for 2 and so on. `children` has each band's charge.
pub data BandedPrices { adults: List<Money>, children: List<Money> }

// Both ends are included.
pub data Ages { youngest: ChildAge, oldest: ChildAge }

pub fn ages_in(bands: AgeBands, band: Size) -> Ages {
  claim result.youngest <= result.oldest
  claim every age in 0..adult_age {
    (stated.band_of(bands, age) == band) == (result.youngest <= age <= result.oldest)
  }

  youngest = if band == 0 { 0 } else { bands[band - 1].up_to_age + 1 }
  Ages { youngest, oldest: bands[band].up_to_age }
}

// The channel takes anyone of this age or more for an adult.
fn youngest_adult(bands: AgeBands) -> Int {
  claim every age in 0..adult_age { (stated.band_of(bands, age) is none) == (age >= result) }

  bands[bands.size - 1].up_to_age + 1
}

// The most adults that the channel can count in the room.
pub fn most_adults(bands: AgeBands, room: Room) -> Guests {
  if youngest_adult(bands) == adult_age { room.max_adults } else { room.max_guests }
}

// A party as the channel counts it. `children` has the position of each child's band.
pub data Occupancy { adults: Size, children: List<Size> }

pub fn Occupancy.of(bands: AgeBands, party: Party) -> Occupancy {
  claim every prices: BandedPrices {
    prices.cents_for(result) == stated.banded_night(prices, bands, party)
  }

  children: List<Size> =
    party.children.filter_map(age => bands.find_where(band => age <= band.up_to_age))
  prove children.size
    == party.children.size - party.children.count(age => stated.band_of(bands, age) is none)
  prove every prices: BandedPrices {
    children.sum(band => stated.cents_at(prices.children, band))
      == party.children.sum(age => stated.band_charge(prices, bands, age))
  }

  Occupancy { adults: party.adults + party.children.size - children.size, children }
}

pub fn BandedPrices.for_night(self, occupancy: Occupancy) -> Money {
  @adults[occupancy.adults - 1] + occupancy.children.sum(band => @children[band])
}

// The same in cents, for claims, which can't overflow.
pub spec fn BandedPrices.cents_for(self, occupancy: Occupancy) -> Int {
  stated.cents_at(@adults, occupancy.adults - 1)
    + occupancy.children.sum(band => stated.cents_at(@children, band))
}

// Returns the floor of each price, which is the minimum and the park fees that it has to cover.
pub fn lowest_banded_prices(terms: Terms, bands: AgeBands, room: Room) -> BandedPrices {
  claim are_lowest(result, terms, bands, room)

  most = most_adults(bands, room)
  BandedPrices {
    adults: List.filled_by(most, at => lowest_room_price(terms, bands, room, at + 1)),
    children: List.filled_by(bands.size, band => lowest_charge(terms, ages_in(bands, band))),
  }
}

// The minimum, and the highest park fees of any party that's counted as this many adults alone.
// The first guest is an adult, those beyond `max_adults` are teenagers, and the rest may be either.
pub fn lowest_room_price(terms: Terms, bands: AgeBands, room: Room, counted: Guests) -> Money {
  proved require counted <= most_adults(bands, room)
  claim is_lowest_for_adults(terms, bands, room, counted, result)

  adults = min(counted, room.max_adults)
  teenager_fee = terms.highest_fee(youngest_adult(bands), adult_age)
  fees = terms.adult_fee
    + max(teenager_fee, terms.adult_fee) * (adults - 1)
    + teenager_fee * (counted - adults)
  prove every party: Party {
    if stated.books_as_adults(room, bands, party, counted) {
      stated.park_fees(terms.adult_fee, terms.child_fees, party) <= fees.units
    }
  } by {
    fees_are_at_most(terms, party, adults, teenager_fee.units)
  }

  proof someone_pays(terms, bands, room, counted, teenager_fee.units)
  terms.rate.minimum + fees
}

pub fn lowest_charge(terms: Terms, ages: Ages) -> Money {
  terms.highest_fee(ages.youngest, ages.oldest + 1)
}
