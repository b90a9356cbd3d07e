// A slow model of what the lodge and the channel charge, in cents. It tries every age and every
// arrival, reads the channel's prices from the CSV, and calls none of the program's pricing.
import csv
import time { Date }
import ./money { Money }
import ./tariff { Dates, FeeBand, Plan, Rate, Room, Tariff }

pub fn has_date(ranges: [Dates], date: Date) -> Bool {
  ranges.any(range => range.from <= date <= range.to)
}

// What the tariff says about a night. `offers` has an entry for each of the tariff's offers.
pub data Conditions { rate: Rate, adult_fee: Money, child_fees: List<FeeBand>, offers: List<Bool> }

pub data Day { date: Date, conditions: Conditions }

pub fn open_days(tariff: Tariff, room: Room) -> List<Day> {
  var days = List<Day>()
  for season in tariff.seasons {
    rate = room.rates.get(season.name) else panic("no rate")
    for date in season.dates.flat_map(range => range.from.through(range.to)) {
      if has_date(tariff.closed, date) { continue }
      fees = tariff.park_fees.first_where(one => has_date(one.dates, date)) else panic("no fees")
      offers = tariff.offers.map(offer => has_date(offer.dates, date))
      conditions = Conditions { rate, adult_fee: fees.adult, child_fees: fees.children, offers }
      days.push(Day { date, conditions })
    }
  }

  days.sorted_by(day => day.date)
}

// The nights `from..to`, as positions in the open days.
pub data Stay { from: Size, to: Size }

pub fn Stay.nights(self) -> Int { @to - @from }

pub fn every_stay(tariff: Tariff, days: [Day]) -> List<Stay> {
  var stays = List<Stay>()
  for from, first in days {
    for to in from + 1..=min(from + tariff.check_up_to_nights, days.size) {
      if first.date.plus_days(to - from - 1) == days[to - 1].date { stays.push(Stay { from, to }) }
    }
  }

  stays
}

// A party is its guests' ages, oldest first. An adult is 18.
pub fn every_party(room: Room) -> List<List<Int>> {
  var parties: List<List<Int>> = [[18]], at = 0
  while at < parties.size {
    party = copy parties[at]
    if party.size < room.max_guests {
      for age in 0..=party[party.size - 1] { parties.push(copy party + [age]) }
    }

    at += 1
  }

  parties.filter(party => party.count(age => age == 18) <= room.max_adults)
}

pub fn oldest_child(tariff: Tariff) -> Int {
  tariff.channel.child_up_to_age else panic("the channel has an age limit")
}

// Returns the position of each band that the age falls in, and of the channel's.
fn bands_of(tariff: Tariff, age: Int) -> List<Int> {
  var bands: List<Int> = [
    Int(age > oldest_child(tariff)),
    tariff.child_bands.count(band => age > band.up_to_age),
  ]

  for fees in tariff.park_fees {
    bands.push(fees.children.count(band => age > band.up_to_age))
  }

  bands
}

// Children who share all of their bands count once, at the oldest age.
pub fn is_counted(tariff: Tariff, party: [Int]) -> Bool {
  party.all(age => age >= 17 or bands_of(tariff, age) != bands_of(tariff, age + 1))
}

// In hundredths of a percent.
fn share_of(tariff: Tariff, age: Int) -> Int {
  var share = 10_000
  for band in reverse tariff.child_bands {
    if age <= band.up_to_age { share = band.percent.units }
  }

  share
}

pub fn guest_rate(tariff: Tariff, conditions: Conditions, age: Int) -> Int {
  (conditions.rate.sharing.units * share_of(tariff, age) + 5_000) / 10_000
}

pub fn guest_fee(conditions: Conditions, age: Int) -> Int {
  var fee = conditions.adult_fee.units
  for band in reverse conditions.child_fees {
    if age <= band.up_to_age { fee = band.fee.units }
  }

  fee
}

// One party's night at the lodge. The supplement is a part of the charge.
pub data Night { charge: Int, supplement: Int, minimum: Int, park_fees: Int, offers: [Bool] }

pub fn lodge_night(tariff: Tariff, conditions: Conditions, party: [Int]) -> Night {
  full_payers = party.count(age => share_of(tariff, age) == 10_000)
  supplement = if full_payers == 1 { conditions.rate.single_supplement.units } else { 0 }
  Night {
    charge: party.sum(age => guest_rate(tariff, conditions, age)) + supplement,
    supplement,
    minimum: conditions.rate.minimum.units,
    park_fees: party.sum(age => guest_fee(conditions, age)),
    offers: conditions.offers,
  }
}

// `offer` and `free_nights` mean nothing if there's no saving.
pub data Bill { offer: Size, free_nights: Int, saving: Int, top_up: Int, floor: Int, total: Int }

pub fn lodge_bill(tariff: Tariff, nights: [Night]) -> Bill {
  var best = 0, free_nights = 0, saving = 0
  for at, offer in tariff.offers {
    earning = nights.filter(night => night.offers[at]).map(night => night.charge).sorted()
    times = min(earning.size / offer.stay, if offer.repeats { nights.size } else { 1 })
    free = earning[..times * (offer.stay - offer.pay)]
    if free.sum() > saving {
      best = at
      free_nights = free.size
      saving = free.sum()
    }
  }

  charge = nights.sum(night => night.charge) - saving
  minimum = nights.sum(night => night.minimum)
  park_fees = nights.sum(night => night.park_fees)
  Bill {
    offer: best,
    free_nights,
    saving,
    top_up: max(minimum - charge, 0),
    floor: minimum + park_fees,
    total: max(charge, minimum) + park_fees,
  }
}

pub data SheetRow {
  room: Text,
  plan: Text,
  min_stay: Int,
  from: Date,
  to: Date,
  included_guests: Int,
  currency: Text,
  room_price: Money,
  extra_adult: Money,
  extra_child: Money,
}

SheetRow is csv.Csv

pub fn read_sheet(text: Str) -> List<SheetRow> { csv.decode<SheetRow>(text, ',') }

pub fn rows_of(sheet: [SheetRow], room: Room, plan: Plan) -> List<SheetRow> {
  sheet.filter(row => row.room == room.name and row.plan == plan.name)
}

// Returns the row for each of the days.
pub fn daily_rows(sheet: [SheetRow], room: Room, plan: Plan, days: [Day]) -> List<SheetRow> {
  rows = rows_of(sheet, room, plan)
  days.map(day => rows.first_where(row => row.from <= day.date <= row.to) else panic("no price"))
}

pub fn channel_night(tariff: Tariff, row: SheetRow, party: [Int]) -> Int {
  var total = row.room_price.units
  for at, age in party {
    charge = if age <= oldest_child(tariff) { row.extra_child } else { row.extra_adult }
    if at >= row.included_guests { total += charge.units }
  }

  total
}

// The report's columns are at least two spaces apart.
pub fn cells_of(line: Str) -> List<Text> {
  line.split_text("  ").filter(cell => not cell.is_blank()).map(cell => "{cell.trim()}")
}
