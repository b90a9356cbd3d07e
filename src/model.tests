// Checks the written CSV and the tallies against a slow model, on small random tariffs. The model
// tries every age and every arrival, and calls none of the program's pricing.
import csv
import random
import time { Date }
import ./money { Money }
import ./rate_sheet
import ./tariff {
  Channel, ChildBand, Dates, FeeBand, Offer, ParkFees, Percent, Plan, Rate, Room, Season, Tariff,
}
import ./translation { Translation }

// Every tariff runs from 1 to 10 July, so the model counts in days of the month, and in cents.
const last_day = 10

const percents: List<Percent> = [0, 33.33, 50, 100]

fn july(first: Int, last: Int) -> List<Dates> {
  [
    Dates {
      from: Date { year: 2027, month: 7, day: first },
      to: Date { year: 2027, month: 7, day: last },
    },
  ]
}

fn has_day(ranges: [Dates], day: Int) -> Bool {
  ranges.any(range => range.from.day <= day <= range.to.day)
}

// Amounts are often equal or zero, and sometimes the largest that's allowed.
fn draw_amount(edit rng: random.Rng) -> Money {
  Money.units(
    [0, 0, 12_000, 12_000, rng.below(99), rng.below(50_000), 10_000_000_000][rng.below(7)]
  )
}

fn draw_ages(edit rng: random.Rng) -> List<Int> {
  [rng.below(9), 9 + rng.below(9)].first_items(rng.below(3))
}

fn draw_rate(edit rng: random.Rng) -> Rate {
  Rate {
    sharing: draw_amount(edit rng),
    single_supplement: draw_amount(edit rng),
    minimum: draw_amount(edit rng),
  }
}

fn draw_fees(edit rng: random.Rng, take dates: List<Dates>) -> ParkFees {
  children = draw_ages(edit rng).map(up_to_age => FeeBand { up_to_age, fee: draw_amount(edit rng) })
  ParkFees { dates, adult: draw_amount(edit rng), children }
}

fn draw_offer(edit rng: random.Rng) -> Offer {
  stay = 2 + rng.below(3)
  dates = july(1 + rng.below(5), 6 + rng.below(5))
  Offer { name: "Offer", stay, pay: 1 + rng.below(stay - 1), dates, repeats: rng.below(2) == 0 }
}

fn draw_tariff(seed: u64) -> Tariff {
  var rng = random.new(seed)
  season_end = 1 + rng.below(9)
  fees_end = 1 + rng.below(9)
  closed_day = 1 + rng.below(20)
  max_guests = 1 + rng.below(3)
  max_adults = 1 + rng.below(max_guests)
  rates = Map<Text, Rate>.of_pairs([("Early", draw_rate(edit rng)), ("Late", draw_rate(edit rng))])
  min_stays = [1 + rng.below(2), 3 + rng.below(2), 5]
  plans = min_stays[..1 + rng.below(3)].map(min_stay => Plan { name: "From {min_stay}", min_stay })

  Tariff {
    lodge: "Lodge",
    currency: "KES",
    child_bands: draw_ages(edit rng)
      .map(up_to_age => { ChildBand { up_to_age, percent: percents[rng.below(4)] } }),
    seasons: [
      Season { name: "Late", dates: july(season_end + 1, last_day) },
      Season { name: "Early", dates: july(1, season_end) },
    ],
    closed: july(closed_day, closed_day),
    park_fees: [
      draw_fees(edit rng, july(1, fees_end)),
      draw_fees(edit rng, july(fees_end + 1, last_day)),
    ],
    rooms: [
      Room {
        name: "Room",
        max_guests,
        max_adults,
        included_guests: 1 + rng.below(max_adults),
        rates,
      },
    ],
    offers: List.filled_by(rng.below(3), _ => draw_offer(edit rng)),
    channel: Channel { child_up_to_age: rng.below(18), plans },
    check_up_to_nights: 5,
  }
}

// A party is its guests' ages, oldest first. An adult is 18.
fn every_party(room: Room) -> List<List<Int>> {
  var parties: List<List<Int>> = [[18]], at = 0
  while at < parties.size {
    party = copy parties[at]
    if party.size < room.max_guests {
      for age in 0..=party[party.size - 1] { parties.push(copy party + [age]) }
    }

    at += 1
  }

  parties.filter(party => party.count(age => age == 18) <= room.max_adults)
}

data Bill { total: Int, minimum: Int, park_fees: Int }

fn lodge_bill(tariff: Tariff, party: [Int], arrival: Int, nights: Int) -> Bill {
  var charges = List<(Int, Int)>(), minimum = 0, park_fees = 0
  for day in arrival..arrival + nights {
    season = tariff.seasons.first_where(one => has_day(one.dates, day)) else panic("no season")
    fees = tariff.park_fees.first_where(one => has_day(one.dates, day)) else panic("no fees")
    rate = tariff.rooms[0].rates.get(season.name) else panic("no rate")
    var charge = 0, full_payers = 0
    for age in party {
      var share = 10_000, fee = fees.adult.units
      for band in reverse tariff.child_bands {
        if age <= band.up_to_age { share = band.percent.units }
      }

      for band in reverse fees.children {
        if age <= band.up_to_age { fee = band.fee.units }
      }

      charge += (rate.sharing.units * share + 5_000) / 10_000
      park_fees += fee
      if share == 10_000 { full_payers += 1 }
    }

    if full_payers == 1 { charge += rate.single_supplement.units }
    charges.push((charge, day))
    minimum += rate.minimum.units
  }

  var saving = 0
  for offer in tariff.offers {
    earning = charges.filter(night => has_day(offer.dates, night.1)).sorted()
    times = min(earning.size / offer.stay, if offer.repeats { nights } else { 1 })
    saving = max(saving, earning[..times * (offer.stay - offer.pay)].sum(night => night.0))
  }

  Bill {
    total: max(charges.sum(night => night.0) - saving, minimum) + park_fees,
    minimum,
    park_fees,
  }
}

data SheetRow {
  plan: Text,
  from: Date,
  to: Date,
  included_guests: Int,
  room_price: Money,
  extra_adult: Money,
  extra_child: Money,
}

SheetRow is csv.Csv

fn channel_total(
  rows: [SheetRow],
  channel: Channel,
  party: [Int],
  arrival: Int,
  nights: Int,
) -> Int {
  var total = 0
  for day in arrival..arrival + nights {
    row = rows.first_where(one => one.from.day <= day <= one.to.day) else panic("no price")
    total += row.room_price.units
    for at, age in party {
      charge = if age <= channel.child_up_to_age { row.extra_child } else { row.extra_adult }
      if at >= row.included_guests { total += charge.units }
    }
  }

  total
}

fn expect_one_price_a_night(tariff: Tariff, rows: [SheetRow]) {
  for day in 1..=31 {
    is_open = day <= last_day and not has_day(tariff.closed, day)
    expect rows.count(row => row.from.day <= day <= row.to.day) == Int(is_open)
  }

  // No row could have been joined to the one before.
  for at in 1..rows.size {
    next_day = Date { ..rows[at].from, day: rows[at - 1].to.day + 1 }
    expect rows[at] != SheetRow { ..rows[at - 1], from: next_day, to: rows[at].to }
  }
}

// Returns each plan's differences from the lodge, and expects that no plan undersells any stay.
fn differences(tariff: Tariff, plans: [List<SheetRow>]) -> List<List<Int>> {
  var found = List.filled(plans.size, List<Int>())
  for party in every_party(tariff.rooms[0]) {
    for arrival in 1..=last_day {
      for nights in 1..=tariff.check_up_to_nights {
        last_night = arrival + nights - 1
        if last_night > last_day or has_day(tariff.closed, last_night) { break }

        bill = lodge_bill(tariff, party, arrival, nights)
        var cheapest = Int.max_value()
        for plan, rows in reverse plans {
          total = channel_total(rows, tariff.channel, party, arrival, nights)
          expect total >= bill.minimum + bill.park_fees
          if tariff.channel.plans[plan].min_stay <= nights and total < cheapest {
            cheapest = total
            found[plan].push(total - bill.total)
          }
        }
      }
    }
  }

  found
}

test "the written plans keep the rules, and differ from the lodge as reported" (seed: u64) {
  tariff = draw_tariff(seed)
  translation = Translation.of(tariff, tariff.rooms[0])
  sheet = csv.decode<SheetRow>(rate_sheet.text([translation]), ',')
  plans = tariff.channel.plans.map(plan => sheet.filter(row => row.plan == plan.name))
  for rows in plans { expect_one_price_a_night(tariff, rows) }

  for plan, found in differences(tariff, plans) {
    tally = translation.tallies[plan]
    expect (tally.verdict() == :exact) == (found.size > 0 and found.all(cents => cents == 0))
    expect (tally.verdict() == :unchecked) == found.is_empty()
    expect tally.furthest_below?.difference().units == found.filter(cents => cents < 0).min()
    expect tally.furthest_above?.difference().units == found.filter(cents => cents > 0).max()
  }
}
