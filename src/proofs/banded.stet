part of banded

// The minimum and the party's park fees, in cents.
spec fn costs(terms: Terms, party: Party) -> Int {
  terms.rate.minimum.units + stated.park_fees(terms.adult_fee, terms.child_fees, party)
}

spec fn fee_at(terms: Terms, age: Int) -> Int {
  stated.child_fee(terms.adult_fee, terms.child_fees, age)
}

pub spec fn is_safe_for_adults(
  terms: Terms,
  bands: AgeBands,
  room: Room,
  counted: Int,
  price: Money,
) -> Bool {
  every party: Party {
    if stated.books_as_adults(room, bands, party, counted) { price.units >= costs(terms, party) }
  }
}

pub spec fn is_safe_for_band(terms: Terms, bands: AgeBands, band: Int, charge: Money) -> Bool {
  every age in 0..adult_age {
    if stated.band_of(bands, age) == band { charge.units >= fee_at(terms, age) }
  }
}

pub spec fn are_safe(prices: BandedPrices, terms: Terms, bands: AgeBands, room: Room) -> Bool {
  prices.adults.size == most_adults(bands, room)
    and prices.children.size == bands.size
    and every at, price in prices.adults { is_safe_for_adults(terms, bands, room, at + 1, price) }
    and every band, charge in prices.children { is_safe_for_band(terms, bands, band, charge) }
}

// The price is safe, and a cent less wouldn't be. Only a dear teenager puts it above adults' costs.
pub spec fn is_lowest_for_adults(
  terms: Terms,
  bands: AgeBands,
  room: Room,
  counted: Guests,
  price: Money,
) -> Bool {
  is_safe_for_adults(terms, bands, room, counted, price)
    and any party: Party {
      stated.books_as_adults(room, bands, party, counted) and price.units == costs(terms, party)
    }
    and (counted > room.max_adults
      or counted > 1 and stated.has_dear_teenager(terms.adult_fee, terms.child_fees, bands)
      or price.units == costs(terms, Party { adults: counted }))
}

spec fn is_lowest_for_band(terms: Terms, bands: AgeBands, band: Int, charge: Money) -> Bool {
  is_safe_for_band(terms, bands, band, charge) and any age in 0..adult_age {
    stated.band_of(bands, age) == band
      and charge.units == stated.child_fee(terms.adult_fee, terms.child_fees, age)
  }
}

// Each price is safe, and a cent less wouldn't be.
pub spec fn are_lowest(prices: BandedPrices, terms: Terms, bands: AgeBands, room: Room) -> Bool {
  every at, price in prices.adults {
    at < room.max_guests and is_lowest_for_adults(terms, bands, room, at + 1, price)
  } and every band, charge in prices.children { is_lowest_for_band(terms, bands, band, charge) }
}

// The party has at most `adults` adults, and none of its children pays more than `fee`.
proof fn fees_are_at_most(terms: Terms, party: Party, adults: Int, fee: Int) {
  spec guests = party.adults + party.children.size
  spec adult_fee = terms.adult_fee.units

  require party.adults <= adults <= guests
  require every age in party.children { fee_at(terms, age) <= fee }

  claim stated.park_fees(terms.adult_fee, terms.child_fees, party)
    <= adult_fee + max(fee, adult_fee) * (adults - 1) + fee * (guests - adults)

  prove party.children.sum(age => stated.child_fee(terms.adult_fee, terms.child_fees, age))
    <= fee * party.children.size
}

// Some party pays all the fees that the floor allows for. `fee` is a teenager's highest.
proof fn someone_pays(terms: Terms, bands: AgeBands, room: Room, counted: Guests, fee: Int) {
  require counted <= most_adults(bands, room)
  require fee
    == stated.highest_fee(terms.adult_fee, terms.child_fees, youngest_adult(bands), adult_age)

  spec most = min(counted, room.max_adults)
  spec adult_fee = terms.adult_fee.units
  spec fees = adult_fee + max(fee, adult_fee) * (most - 1) + fee * (counted - most)
  claim any party: Party {
    stated.books_as_adults(room, bands, party, counted)
      and stated.park_fees(terms.adult_fee, terms.child_fees, party) == fees
  }

  if range_list(youngest_adult(bands), adult_age).first_where(one => fee_at(terms, one) == fee)
      is some(age) {
    adults = if fee > adult_fee { 1 } else { most }
    family = Party { adults, children: List.filled(counted - adults, age) }
    prove stated.books_as_adults(room, bands, family, counted)
    prove stated.park_fees(terms.adult_fee, terms.child_fees, family)
      == adult_fee * adults + fee * (counted - adults)
    prove stated.park_fees(terms.adult_fee, terms.child_fees, family) == fees
  } else {
    prove youngest_adult(bands) == adult_age
    prove stated.books_as_adults(room, bands, Party { adults: counted }, counted)
    prove stated.park_fees(terms.adult_fee, terms.child_fees, Party { adults: counted }) == fees
  }
}

// The room's price covers those who count as adults, and each other child's charge covers its fee.
proof fn safe_banded_prices_never_undersell(
  prices: BandedPrices,
  terms: Terms,
  bands: AgeBands,
  room: Room,
  party: Party,
) {
  require stated.fits(room, party)
  require are_safe(prices, terms, bands, room)
  claim stated.banded_night(prices, bands, party) >= costs(terms, party)

  counted = stated.counted_adults(bands, party)
  older = Party {
    adults: party.adults,
    children: party.children.filter(age => stated.band_of(bands, age) is none),
  }

  prove stated.cents_at(prices.adults, counted - 1) >= costs(terms, older)
  charges_cover_fees(prices, terms, bands, party.children)
}

proof fn charges_cover_fees(prices: BandedPrices, terms: Terms, bands: AgeBands, ages: [ChildAge]) {
  require every age in ages {
    stated.band_of(bands, age) is none
      or stated.band_charge(prices, bands, age) >= fee_at(terms, age)
  }

  spec older = ages.filter(age => stated.band_of(bands, age) is none)
  claim ages.sum(age => stated.band_charge(prices, bands, age))
      + older.sum(age => fee_at(terms, age))
    >= ages.sum(age => fee_at(terms, age))

  if ages.size > 0 {
    charges_cover_fees(prices, terms, bands, ages[..ages.size - 1])
  }
}

pub proof fn safe_banded_prices_cover_costs(
  tariff: Tariff,
  room: Room,
  terms: Terms,
  bands: AgeBands,
  prices: BandedPrices,
  day: Int,
) {
  require terms.apply_on(tariff, room, day)
  require stated.scheme_for(tariff, room) == :banded(bands) and are_safe(prices, terms, bands, room)
  claim stated.covers_costs(tariff, room, :banded(prices), day)
  claim stated.are_each_enough(tariff, room, :banded(prices), day)

  prove every party: Party {
    if stated.fits(room, party) {
      stated.banded_night(prices, bands, party) >= costs(terms, party)
    }
  } by {
    safe_banded_prices_never_undersell(prices, terms, bands, room, party)
  }
}

pub proof fn enough_banded_prices_cover_costs(
  tariff: Tariff,
  room: Room,
  terms: Terms,
  bands: AgeBands,
  prices: BandedPrices,
  day: Int,
) {
  require stated.scheme_for(tariff, room) == :banded(bands) and terms.apply_on(tariff, room, day)
  require prices.adults.size == most_adults(bands, room) and prices.children.size == bands.size
  require stated.are_each_enough(tariff, room, :banded(prices), day)
  claim stated.covers_costs(tariff, room, :banded(prices), day)

  prove every at, price in prices.adults {
    stated.is_enough(tariff, room, :adults(at + 1), price.units, day)
  }

  prove every band, charge in prices.children {
    stated.is_enough(tariff, room, :band(band), charge.units, day)
  }

  safe_banded_prices_cover_costs(tariff, room, terms, bands, prices, day)
}
