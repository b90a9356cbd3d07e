// The tariff file: what the lodge charges, and how the channel is set up.
import json { Json }
import time { Date }
import ./money { Amount, Money }
import ./stated

pub const adult_age = 18

pub type ChildAge = Int where 0 <= it < adult_age
pub type Percent = Decimal(2) where 0 <= it <= 100

// These two bound the set of parties and stays that is checked.
pub type Guests = Int where 1 <= it <= 12
pub type Nights = Int where 1 <= it <= 30

pub type Name = Text
  where not it.is_blank() and not it.chars.any(c => c.is_unsafe_to_print() or c is '\n' | '\t'),
    "must be one line of text"

// Both ends are nights, and both are included.
pub data Dates { from: Date, to: Date } where from <= to, "ends before it starts"

pub fn is_among(date: Date, ranges: [Dates]) -> Bool {
  claim result == stated.includes(ranges, date.day_number())

  ranges.any(range => range.from <= date <= range.to)
}

pub data Season { name: Name, dates: List<Dates> } where not dates.is_empty(), "has no dates"

// A band starts at the age after the previous band's last.
pub data ChildBand { up_to_age: ChildAge, percent: Percent }
pub data FeeBand { up_to_age: ChildAge, fee: Amount }

// Each fee is for one guest and one night.
pub data ParkFees { dates: List<Dates>, adult: Amount, children: List<FeeBand> = [] }

pub data Rate {
  sharing: Amount,  // for one adult and one night
  single_supplement: Amount,
  minimum: Amount,  // for the whole room and one night, without park fees
}

pub data Room {
  name: Name,
  max_guests: Guests,
  max_adults: Guests,
  included_guests: Guests?,  // how many the channel's room price covers, if it has no age bands
  rates: Map<Text, Rate>,    // by the season's name
}
  where included_guests is not some(included) or included <= max_adults <= max_guests,
    "needs included_guests <= max_adults <= max_guests",
    max_adults <= max_guests, "needs max_adults <= max_guests"

Room is Json { null_is_none = false }

pub data Offer { name: Name, stay: Nights, pay: Nights, dates: List<Dates>, repeats: Bool = true }
  where pay < stay, "needs pay to be less than stay"

pub data Plan { name: Name, min_stay: Nights }

pub data AgeBand { up_to_age: ChildAge }

pub type AgeBands = List<AgeBand>
  where 1 <= it.size <= 5 and every at in 1..it.size { it[at - 1].up_to_age < it[at].up_to_age },
    "must be one to five bands, each with an up_to_age above the one before it"

// The channel's prices can be rounded to multiples of this.
pub type Step = Money where 0.01 <= it <= 1000

// `parse` accepts a channel that has just one of the first two fields.
pub data Channel {
  child_up_to_age: ChildAge? = none,
  age_bands: AgeBands? = none,
  round_to: Step? = none,
  plans: List<Plan>,
}

Channel is Json { null_is_none = false }

pub data Tariff {
  lodge: Name,
  currency: Name,
  child_bands: List<ChildBand> = [],
  seasons: List<Season>,
  closed: List<Dates> = [],
  park_fees: List<ParkFees>,
  rooms: List<Room>,
  offers: List<Offer> = [],
  channel: Channel,
  check_up_to_nights: Nights = 14,
}

Tariff is Json

// The message says what to mend in the tariff.
pub data BadTariff { message: Text }

// Unknown fields are refused, since a misspelled "offers" would otherwise change prices unnoticed.
pub fn parse(source: [u8]) -> Tariff {
  claim if succeeds { stated.are_shortest_first(result.channel.plans) }

  tariff = json.decode_strict<Tariff>(source) catch e { fail BadTariff { message: "{e}" } }
  plans = tariff.channel.plans

  check_flat_field(tariff.channel, "channel.child_up_to_age", tariff.channel.child_up_to_age)
  for at, room in tariff.rooms {
    check_flat_field(tariff.channel, "rooms[{at}].included_guests", room.included_guests)
  }

  check_names("seasons", tariff.seasons.map(season => season.name))
  check_names("rooms", tariff.rooms.map(room => room.name))
  check_names("channel.plans", plans.map(plan => plan.name))
  check_rising("child_bands", "up_to_age", tariff.child_bands.map(band => band.up_to_age))
  check_rising("channel.plans", "min_stay", plans.map(plan => plan.min_stay))
  for at, fees in tariff.park_fees {
    check_rising("park_fees[{at}].children", "up_to_age", fees.children.map(band => band.up_to_age))
  }

  for room in tariff.rooms { check_rates(room, tariff.seasons) }
  for plan in plans {
    check_reached(plan.name, plan.min_stay, tariff.check_up_to_nights)
  }

  for offer in tariff.offers {
    check_reached(offer.name, offer.stay, tariff.check_up_to_nights)
  }

  tariff
}

// The field is needed if the channel has no age bands, and refused if it has them.
fn check_flat_field(channel: Channel, path: Str, value: Int?) {
  if channel.age_bands is none and value is none {
    fail BadTariff { message: "\"{path}\": is needed" }
  }

  if channel.age_bands is not none and value is not none {
    fail BadTariff { message: "\"{path}\": can't be used with age_bands" }
  }
}

fn check_names(list: Str, names: [Text]) {
  if names.is_empty() { fail BadTariff { message: "{list} can't be empty" } }

  var seen = Set<Text>()
  for name in names {
    if seen.has(name) { fail BadTariff { message: "{list} has \"{name}\" twice" } }
    seen.add(name)
  }
}

fn check_rising(list: Str, field: Str, numbers: [Int]) {
  claim if succeeds {
    every i in 0..numbers.size {
      every j in i + 1..numbers.size { numbers[i] < numbers[j] }
    }
  }

  for at in 1..numbers.size {
    if numbers[at] <= numbers[at - 1] {
      fail BadTariff { message: "each {field} in {list} must be above the one before it" }
    }
  }
}

fn check_rates(room: Room, seasons: [Season]) {
  for name, _ in room.rates {
    if not seasons.any(season => season.name == name) {
      fail BadTariff { message: "\"{room.name}\" has a rate for \"{name}\", which isn't a season" }
    }
  }

  for season in seasons {
    if not room.rates.has(season.name) {
      fail BadTariff { message: "\"{room.name}\" has no rate for \"{season.name}\"" }
    }
  }
}

// A plan could otherwise be called exact just because no checked stay is long enough for an offer.
fn check_reached(name: Str, nights: Nights, checked: Nights) {
  if nights > checked {
    fail BadTariff {
      message: "\"{name}\" needs {nights} nights, but check_up_to_nights is {checked}",
    }
  }
}
