// Prices a night as a channel would that has one room price and flat charges for extra guests, and
// sets the lowest prices that are safe to give it.
part proofs/flat

import ./calendar { Terms }
import ./money { Money }
import ./parties { Party }
import ./stated
import ./tariff { ChildAge, Guests, Room, Tariff, adult_age }

pub data FlatPrices { room: Money, extra_adult: Money, extra_child: Money }

// How the channel counts a room's guests. It takes an older child for an adult.
pub data Counting { included_guests: Guests, child_up_to_age: ChildAge }

// The guests that the room price doesn't cover.
pub data Extras { adults: Size, children: Size }

// Adults take the included places first.
pub fn Counting.extras(self, party: Party) -> Extras {
  claim result.adults == stated.extra_adults(@included_guests, @child_up_to_age, party)
  claim result.children == stated.extra_children(@included_guests, @child_up_to_age, party)

  children = party.children.count(age => age <= @child_up_to_age)
  adults = party.adults + party.children.size - children
  spare_places = max(@included_guests - adults, 0)
  Extras { adults: max(adults - @included_guests, 0), children: max(children - spare_places, 0) }
}

pub fn FlatPrices.for_night(self, extras: Extras) -> Money {
  @room + @extra_adult * extras.adults + @extra_child * extras.children
}

// The same in cents, for claims, which can't overflow.
pub spec fn FlatPrices.cents_for(self, extras: Extras) -> Int {
  @room.units + @extra_adult.units * extras.adults + @extra_child.units * extras.children
}

// Returns the floor of each price, which is the minimum and the park fees that it has to cover.
pub fn lowest_flat_prices(terms: Terms, counting: Counting) -> FlatPrices {
  claim are_lowest(result, terms, counting)

  youngest_adult = counting.child_up_to_age + 1
  extra_child = terms.highest_fee(0, youngest_adult)
  extra_adult = max(terms.highest_fee(youngest_adult, adult_age), terms.adult_fee)

  // Every party has an adult, and anyone may take the other included places.
  highest = max(extra_adult, extra_child)
  fees = terms.adult_fee + highest * (counting.included_guests - 1)
  proof someone_fills_the_places(terms, counting, highest.units)
  FlatPrices { room: terms.rate.minimum + fees, extra_adult, extra_child }
}
