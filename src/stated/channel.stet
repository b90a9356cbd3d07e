// What the channel asks for a night, and for a stay, from the rows that it's given.
part of stated

// Each guest past the included places is charged, and those are children before they're adults.
pub spec fn extra_children(included: Int, oldest_child: Int, party: Party) -> Int {
  extras = max(party.adults + party.children.size - included, 0)
  min(extras, party.children.count(age => age <= oldest_child))
}

pub spec fn extra_adults(included: Int, oldest_child: Int, party: Party) -> Int {
  max(party.adults + party.children.count(age => age > oldest_child) - included, 0)
}

// Which of a flat channel's two extra guest charges is meant.
pub spec type Extra = adult | child

pub spec fn flat_night(prices: FlatPrices, included: Int, oldest_child: Int, party: Party) -> Int {
  prices.room.units
    + prices.extra_adult.units * extra_adults(included, oldest_child, party)
    + prices.extra_child.units * extra_children(included, oldest_child, party)
}

// The position of the first band that reaches the age. Past the last, a child counts as an adult.
pub spec fn band_of(bands: [AgeBand], age: Int) -> Int? {
  bands.find_where(band => age <= band.up_to_age)
}

pub spec fn counted_adults(bands: [AgeBand], party: Party) -> Int {
  party.adults + party.children.count(age => band_of(bands, age) is none)
}

// The party fits the room, and the channel counts it as this many adults and no children.
pub spec fn books_as_adults(room: Room, bands: [AgeBand], party: Party, counted: Int) -> Bool {
  fits(room, party)
    and party.adults + party.children.size == counted
    and every age in party.children { band_of(bands, age) is none }
}

// A price that the channel wasn't given brings the lodge nothing.
pub spec fn cents_at(prices: [Money], at: Int) -> Int { prices.get(at)?.units else 0 }

pub spec fn band_charge(prices: BandedPrices, bands: [AgeBand], age: Int) -> Int {
  if band_of(bands, age) is some(band) { cents_at(prices.children, band) } else { 0 }
}

pub spec fn banded_night(prices: BandedPrices, bands: [AgeBand], party: Party) -> Int {
  cents_at(prices.adults, counted_adults(bands, party) - 1)
    + party.children.sum(age => band_charge(prices, bands, age))
}

pub spec fn scheme_for(tariff: Tariff, room: Room) -> Scheme? {
  if tariff.channel.age_bands is some(bands) { return :banded(bands) }

  :flat(Counting {
    included_guests: try room.included_guests,
    child_up_to_age: try tariff.channel.child_up_to_age,
  })
}

pub spec fn channel_night(scheme: Scheme, prices: Prices, party: Party) -> Int {
  match (scheme, prices) {
    (:flat(counting), :flat(amounts)) =>
      flat_night(amounts, counting.included_guests, counting.child_up_to_age, party)
    (:banded(bands), :banded(amounts)) => banded_night(amounts, bands, party)
    else => 0
  }
}

// One of a night's prices. `adults` has their number, and `band` has a position.
pub spec type Column = room | extra(Extra) | adults(Int) | band(Int)

pub spec fn cents_in(prices: Prices, column: Column) -> Int? {
  match (prices, column) {
    (:flat(amounts), :room) => amounts.room.units
    (:flat(amounts), :extra(:adult)) => amounts.extra_adult.units
    (:flat(amounts), :extra(:child)) => amounts.extra_child.units
    (:banded(amounts), :adults(counted)) => amounts.adults.get(counted - 1)?.units
    (:banded(amounts), :band(band)) => amounts.children.get(band)?.units
    else => none
  }
}

pub spec fn is_in_row(row: Row, day: Int) -> Bool {
  row.from.day_number() <= day <= row.to.day_number()
}

pub spec fn share_a_date(one: Row, other: Row) -> Bool {
  opaque
  any day: Int { is_in_row(one, day) and is_in_row(other, day) }
}

// Every open date has exactly one price, and any other date has none.
pub spec fn prices_each_date_once(tariff: Tariff, rows: [Row]) -> Bool {
  every day: Int {
    rows.count(row => is_in_row(row, day)) == if is_open(tariff, day) { 1 } else { 0 }
  }
}

pub spec fn prices_on(rows: [Row], day: Int) -> Prices? {
  rows.first_where(row => is_in_row(row, day))?.prices
}

pub spec fn channel_day(tariff: Tariff, room: Room, rows: [Row], party: Party, day: Int) -> Int {
  prices = prices_on(rows, day) else return 0
  scheme = scheme_for(tariff, room) else return 0
  channel_night(scheme, prices, party)
}

pub spec fn channel_quote(tariff: Tariff, room: Room, rows: [Row], booking: Booking) -> Int {
  booking.days().sum(day => channel_day(tariff, room, rows, booking.party, day))
}
