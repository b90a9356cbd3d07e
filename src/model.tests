// A slow model of what the lodge and the channel charge, in cents. It tries every age and every
// arrival, reads the channel's prices from the CSV, and calls none of the program's pricing.
import csv
import time { Date }
import ./money { Money }
import ./tariff { Dates, FeeBand, Plan, Rate, Room, Tariff }

pub fn has_date(ranges: [Dates], date: Date) -> Bool {
  ranges.any(range => range.from <= date <= range.to)
}

// What the tariff says about a night. `offers` has an entry for each of the tariff's offers.
pub data Conditions { rate: Rate, adult_fee: Money, child_fees: List<FeeBand>, offers: List<Bool> }

pub data Day { date: Date, conditions: Conditions }

pub fn open_days(tariff: Tariff, room: Room) -> List<Day> {
  var days = List<Day>()
  for season in tariff.seasons {
    rate = room.rates.get(season.name) else panic("no rate")
    for date in season.dates.flat_map(range => range.from.through(range.to)) {
      if has_date(tariff.closed, date) { continue }
      fees = tariff.park_fees.first_where(one => has_date(one.dates, date)) else panic("no fees")
      offers = tariff.offers.map(offer => has_date(offer.dates, date))
      conditions = Conditions { rate, adult_fee: fees.adult, child_fees: fees.children, offers }
      days.push(Day { date, conditions })
    }
  }

  days.sorted_by(day => day.date)
}

// The nights `from..to`, as positions in the open days.
pub data Stay { from: Size, to: Size }

pub fn Stay.nights(self) -> Int { @to - @from }

pub fn every_stay(tariff: Tariff, days: [Day]) -> List<Stay> {
  var stays = List<Stay>()
  for from, first in days {
    for to in from + 1..=min(from + tariff.check_up_to_nights, days.size) {
      if first.date.plus_days(to - from - 1) == days[to - 1].date { stays.push(Stay { from, to }) }
    }
  }

  stays
}

// The same tariff, with each offer's dates cut down to the nights that help a checked stay earn it.
pub fn with_helping_nights_only(take tariff: Tariff) -> Tariff {
  days = open_days(tariff, tariff.rooms[0])
  stays = every_stay(tariff, days)
    .filter(stay => tariff.channel.plans.any(plan => plan.min_stay <= stay.nights()))
  for edit offer in tariff.offers {
    var kept = Set<Date>()
    for stay in stays {
      within =
        days[stay.from..stay.to].map(day => day.date).filter(date => has_date(offer.dates, date))
      if within.size >= offer.stay { kept.extend(within) }
    }

    offer.dates = kept.map(date => Dates { from: date, to: date })
  }

  tariff
}

// A party is its guests' ages, oldest first. An adult is 18.
pub fn every_party(room: Room) -> List<List<Int>> {
  var parties: List<List<Int>> = [[18]], at = 0
  while at < parties.size {
    party = copy parties[at]
    if party.size < room.max_guests {
      for age in 0..=party[party.size - 1] { parties.push(copy party + [age]) }
    }

    at += 1
  }

  parties.filter(party => party.count(age => age == 18) <= room.max_adults)
}

// One of the channel's age bands. Both ends are included.
pub data Band { from: Int, to: Int }

pub fn Band.column(self) -> Text { "child_{@from}_{@to}" }

pub fn Band.children_of(self, party: [Int]) -> Int { party.count(age => @from <= age <= @to) }

pub fn channel_bands(tariff: Tariff) -> List<Band> {
  var bands = List<Band>()
  given = tariff.channel.age_bands else return bands
  for band in given {
    bands.push(Band { from: (bands.last()?.to else -1) + 1, to: band.up_to_age })
  }

  bands
}

pub fn oldest_child(tariff: Tariff) -> Int {
  tariff.channel.child_up_to_age
    else tariff.channel.age_bands?.last()?.up_to_age
    else panic("no age limit")
}

// Returns the position of each band that the age falls in, and of the channel's.
fn bands_of(tariff: Tariff, age: Int) -> List<Int> {
  var bands: List<Int> = [
    Int(age > oldest_child(tariff)),
    channel_bands(tariff).count(band => age > band.to),
    tariff.child_bands.count(band => age > band.up_to_age),
  ]

  for fees in tariff.park_fees {
    bands.push(fees.children.count(band => age > band.up_to_age))
  }

  bands
}

// Children who share all of their bands count once, at the oldest age.
pub fn is_counted(tariff: Tariff, party: [Int]) -> Bool {
  party.all(age => age >= 17 or bands_of(tariff, age) != bands_of(tariff, age + 1))
}

// In hundredths of a percent.
fn share_of(tariff: Tariff, age: Int) -> Int {
  var share = 10_000
  for band in reverse tariff.child_bands {
    if age <= band.up_to_age { share = band.percent.units }
  }

  share
}

pub fn guest_rate(tariff: Tariff, conditions: Conditions, age: Int) -> Int {
  (conditions.rate.sharing.units * share_of(tariff, age) + 5_000) / 10_000
}

pub fn guest_fee(conditions: Conditions, age: Int) -> Int {
  var fee = conditions.adult_fee.units
  for band in reverse conditions.child_fees {
    if age <= band.up_to_age { fee = band.fee.units }
  }

  fee
}

// One party's night at the lodge. The supplement is a part of the charge.
pub data Night { charge: Int, supplement: Int, minimum: Int, park_fees: Int, offers: [Bool] }

pub fn lodge_night(tariff: Tariff, conditions: Conditions, party: [Int]) -> Night {
  full_payers = party.count(age => share_of(tariff, age) == 10_000)
  supplement = if full_payers == 1 { conditions.rate.single_supplement.units } else { 0 }
  Night {
    charge: party.sum(age => guest_rate(tariff, conditions, age)) + supplement,
    supplement,
    minimum: conditions.rate.minimum.units,
    park_fees: party.sum(age => guest_fee(conditions, age)),
    offers: conditions.offers,
  }
}

// `offer` and `free_nights` mean nothing if there's no saving.
pub data Bill { offer: Size, free_nights: Int, saving: Int, top_up: Int, floor: Int, total: Int }

// Of offers that save the same, the one for which this is greatest wins.
fn cover(nights: [Night], offer: Size) -> (Int, List<Bool>) {
  (nights.count(night => night.offers[offer]), nights.map(night => night.offers[offer]))
}

pub fn lodge_bill(tariff: Tariff, nights: [Night]) -> Bill {
  var best = 0, free_nights = 0, saving = 0
  for at, offer in tariff.offers {
    earning = nights.filter(night => night.offers[at]).map(night => night.charge).sorted()
    times = min(earning.size / offer.stay, if offer.repeats { nights.size } else { 1 })
    free = earning[..times * (offer.stay - offer.pay)]
    if free.sum() > saving
        or saving > 0 and free.sum() == saving and cover(nights, at) > cover(nights, best) {
      best = at
      free_nights = free.size
      saving = free.sum()
    }
  }

  charge = nights.sum(night => night.charge) - saving
  minimum = nights.sum(night => night.minimum)
  park_fees = nights.sum(night => night.park_fees)
  Bill {
    offer: best,
    free_nights,
    saving,
    top_up: max(minimum - charge, 0),
    floor: minimum + park_fees,
    total: max(charge, minimum) + park_fees,
  }
}

// `prices` has the cents in each column of prices, unless its cell is empty.
pub data SheetRow {
  room: Text,
  plan: Text,
  min_stay: Int,
  from: Date,
  to: Date,
  included_guests: Int? = none,
  currency: Text,
  prices: Map<Text, Int> = Map(),
}

SheetRow is csv.Csv {
  skip included_guests
  skip prices
}

pub fn SheetRow.cents(self, column: Str) -> Int { @prices.get(column) else panic("no such price") }

// A room has prices for up to this many adults, on a channel with age bands.
pub fn most_counted(tariff: Tariff, room: Room) -> Int {
  if oldest_child(tariff) == 17 { room.max_adults } else { room.max_guests }
}

fn price_columns(tariff: Tariff) -> List<Text> {
  if tariff.channel.age_bands is none { return ["room_price", "extra_adult", "extra_child"] }

  most = tariff.rooms.map(room => most_counted(tariff, room)).max() else panic("there's a room")
  List.filled_by(most, at => "adults_{at + 1}") + channel_bands(tariff).map(band => band.column())
}

pub fn read_sheet(tariff: Tariff, text: Str) -> List<SheetRow> {
  lines = csv.rows(text, ',')
  first_price = 1 + (lines[0].find("currency") else panic("there's a currency"))
  expect lines[0][first_price..] == price_columns(tariff)

  var sheet = csv.decode<SheetRow>(text, ',')
  for at, cells in lines[1..] {
    expect cells.size == lines[0].size
    if lines[0].find("included_guests") is some(column) {
      sheet[at].included_guests = cells[column].to_int() else panic("a number is expected")
    }

    for column in first_price..cells.size {
      if cells[column].is_empty() { continue }
      price = Money.read(cells[column]) else panic("a price is expected")
      sheet[at].prices[lines[0][column]] = price.units
    }
  }

  sheet
}

pub fn rows_of(sheet: [SheetRow], room: Room, plan: Plan) -> List<SheetRow> {
  sheet.filter(row => row.room == room.name and row.plan == plan.name)
}

// Returns the row for each of the days.
pub fn daily_rows(sheet: [SheetRow], room: Room, plan: Plan, days: [Day]) -> List<SheetRow> {
  rows = rows_of(sheet, room, plan)
  days.map(day => rows.first_where(row => row.from <= day.date <= row.to) else panic("no price"))
}

pub fn channel_night(tariff: Tariff, row: SheetRow, party: [Int]) -> Int {
  included = row.included_guests else return banded_night(tariff, row, party)
  var total = row.cents("room_price")
  for at, age in party {
    column = if age <= oldest_child(tariff) { "extra_child" } else { "extra_adult" }
    if at >= included { total += row.cents(column) }
  }

  total
}

fn banded_night(tariff: Tariff, row: SheetRow, party: [Int]) -> Int {
  row.cents("adults_{party.count(age => age > oldest_child(tariff))}")
    + channel_bands(tariff).sum(band => band.children_of(party) * row.cents(band.column()))
}

// The report's columns are at least two spaces apart.
pub fn cells_of(line: Str) -> List<Text> {
  line.split_text("  ").filter(cell => not cell.is_blank()).map(cell => "{cell.trim()}")
}

// An amount as the report shows it.
pub fn shown(cents: Int) -> Text { Money.units(cents).text().with_commas() }
