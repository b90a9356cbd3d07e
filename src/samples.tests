// Tariffs and helpers that the tests share.
import time { Date }
import ./channel { Prices }
import ./flat { FlatPrices }
import ./money { Amount }
import ./rate_sheet
import ./tariff {
  AgeBand, AgeBands, Channel, ChildBand, Dates, FeeBand, Guests, Nights, Offer, ParkFees, Percent,
  Plan, Rate, Room, Season, Step, Tariff,
}
import ./translation { Translation }

const mara_bytes: [u8] = embed "../examples/mara.json"

pub fn mara_json() -> Text { mara_bytes.utf8() else panic("the example is UTF-8") }

pub fn mara() -> Tariff { tariff.parse(mara_bytes) }

const banded_mara_bytes: [u8] = embed "../examples/mara_age_bands.json"

pub fn banded_mara() -> Tariff { tariff.parse(banded_mara_bytes) }

// The example, with a piece of its text replaced.
pub fn mara_with(before: Str, after: Str) -> Tariff {
  require mara_json().contains(before)

  tariff.parse(mara_json().replace(before, after))
}

pub fn date(text: Str) -> Date { Date.parse(text) else panic("a test has a bad date") }

pub fn dates(from: Str, to: Str) -> Dates { Dates { from: date(from), to: date(to) } }

// Days of March 2027.
pub fn march(from: Int, to: Int) -> Dates {
  dates("2027-03-{from.zero_pad(2)}", "2027-03-{to.zero_pad(2)}")
}

pub fn tent(rates: [(Text, Rate)]) -> Room {
  Room {
    name: "Tent",
    max_guests: 2,
    max_adults: 2,
    included_guests: 1,
    rates: Map.of_pairs(rates),
  }
}

pub fn four_for_three(ranges: [Dates]) -> Offer {
  Offer { name: "Stay 4, pay 3", stay: 4, pay: 3, dates: ranges }
}

// One tent for six nights, in which a lone adult has the lowest rate, 380.
pub fn low_season(minimum: Amount = 250) -> Tariff {
  Tariff {
    lodge: "Mara Camp",
    currency: "USD",
    seasons: [Season { name: "Low", dates: [march(1, 6)] }],
    park_fees: [ParkFees { dates: [dates("2027-01-01", "2027-12-31")], adult: 100 }],
    rooms: [tent([("Low", Rate { sharing: 300, single_supplement: 80, minimum })])],
    channel: Channel { child_up_to_age: 11, plans: [Plan { name: "Standard", min_stay: 1 }] },
    check_up_to_nights: 4,
  }
}

pub fn as_flat(prices: Prices) -> FlatPrices {
  :flat(amounts) = prices else panic("the tariff has no age bands")
  amounts
}

pub fn bands_ending(ages: [Int]) -> AgeBands { ages.map(up_to_age => AgeBand { up_to_age }) }

// The same tariff, on a channel whose age bands end at these ages.
pub fn with_bands(take camp: Tariff, ends: [Int]) -> Tariff {
  camp.channel = Channel { ..camp.channel, age_bands: bands_ending(ends), child_up_to_age: none }
  for edit room in camp.rooms { room.included_guests = none }
  camp
}

// The same tariff, on a channel whose room prices include one guest.
pub fn without_bands(take camp: Tariff) -> Tariff {
  camp.channel = Channel { ..camp.channel, age_bands: none, child_up_to_age: 11 }
  for edit room in camp.rooms { room.included_guests = 1 }
  camp
}

pub fn with_step(take camp: Tariff, step: Step?) -> Tariff {
  camp.channel.round_to = step
  camp
}

// The low season, on a channel with age bands. Each percent and fee follows its band's last age.
pub fn banded_camp(ends: [Int], percents: [(Int, Percent)], fees: [(Int, Amount)]) -> Tariff {
  var camp = with_bands(low_season(minimum: 200), ends)
  camp.child_bands = percents.map(((up_to_age, percent)) => ChildBand { up_to_age, percent })
  camp.park_fees[0].children = fees.map(((up_to_age, fee)) => FeeBand { up_to_age, fee })
  camp
}

// A room whose seasons have these sharing rates, with no supplement or minimum.
pub fn plain_room(name: Str, guests: Guests, rates: [(Text, Amount)]) -> Room {
  Room {
    name,
    max_guests: guests,
    max_adults: guests,
    included_guests: none,
    rates: Map.of(
      rates,
      ((season, sharing)) => (season, Rate { sharing, single_supplement: 0, minimum: 0 }),
    ),
  }
}

// One tent at 400 each for all of March, with no park fees, on a channel with one age band.
pub fn plain_camp(guests: Guests, longest: Nights) -> Tariff {
  Tariff {
    ..banded_camp([17], percents: [], fees: []),
    seasons: [Season { name: "Low", dates: [march(1, 31)] }],
    park_fees: [ParkFees { dates: [march(1, 31)], adult: 0 }],
    rooms: [plain_room("Tent", guests, [("Low", 400)])],
    check_up_to_nights: longest,
  }
}

pub fn csv_for(camp: Tariff) -> Text {
  rate_sheet.text(camp, camp.rooms.map(room => Translation.of(camp, room)))
}
