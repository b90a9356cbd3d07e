// Checks that the written prices are the fit that README.md describes, on every date.
import ./model { Conditions, Day, SheetRow }
import ./tariff { Room, Tariff }

// A plan's open days and stays. `alike` has, for each kind of night, the position of the stay that
// each such night is in.
data Bookings { days: List<Day>, stays: List<model.Stay>, alike: Map<Conditions, List<Size>> }

fn bookings_for(tariff: Tariff, room: Room, plan: Size) -> Bookings {
  plans = tariff.channel.plans
  too_long = plans.get(plan + 1)?.min_stay else 31
  days = model.open_days(tariff, room)
  stays =
    model.every_stay(tariff, days).filter(stay => plans[plan].min_stay <= stay.nights() < too_long)

  var alike = Map<Conditions, List<Size>>()
  for day in days { alike[day.conditions] = [] }
  for at, stay in stays {
    for day in stay.from..stay.to { alike.get_or_insert(days[day].conditions, []).push(at) }
  }

  Bookings { days, stays, alike }
}

// Returns the party's median price for each kind of night, in the order of `alike`.
fn medians(tariff: Tariff, bookings: Bookings, party: [Int]) -> List<Int> {
  nights = bookings.days.map(day => model.lodge_night(tariff, day.conditions, party))
  offers = bookings.stays.map(stay => {
    bill = model.lodge_bill(tariff, nights[stay.from..stay.to])
    earned_by = nights[stay.from..stay.to].filter(one => bill.saving > 0 and one.offers[bill.offer])
    (bill, earned_by.sum(one => one.charge))
  })

  bookings.alike.map((conditions, stays) => {
    night = model.lodge_night(tariff, conditions, party)
    var charges = stays.map(stay => {
      (bill, earning) = offers[stay]
      if bill.saving == 0 or not night.offers[bill.offer] { return night.charge }
      night.charge - Int((2 * i128(bill.saving) * night.charge + earning) / (2 * earning))
    })

    charges.sort()
    max(charges.get(charges.size / 2) else night.charge, night.minimum) + night.park_fees
  })
}

// The number of orders that the children's ages can come in, scaled so that each number of adults
// and children has the same total.
fn weight_of(room: Room, party: [Int]) -> Int {
  children = party.filter(age => age < 18)
  var orders = 1
  for at, age in children {
    orders = orders * (at + 1) / children[..=at].count(one => one == age)
  }

  orders * 18.pow(room.max_guests - 1 - children.size)
}

fn highest_fee(conditions: Conditions, youngest: Int, oldest: Int) -> Int {
  List.filled_by(oldest - youngest + 1, at => model.guest_fee(conditions, youngest + at)).max()
    else panic("there are no such ages")
}

// What a party ought to pay for the night, and how many of each extra charge it pays.
data Wanted { adults: Int, children: Int, cents: Int, weight: Int }

// The distance is convex, so charges are best if no small step, in any direction, improves on them.
// A tie goes to the lower adult's charge, and then to the lower child's.
fn expect_best_charges(wanted: [Wanted], row: SheetRow, lowest: (Int, Int), reach: Int) {
  written = (row.cents("extra_adult"), row.cents("extra_child"))
  expect written.0 >= lowest.0 and written.1 >= lowest.1

  var tries = List<(i128, Int, Int)>()
  for adult in max(written.0 - reach, lowest.0)..=written.0 + reach {
    for child in max(written.1 - reach, lowest.1)..=written.1 + reach {
      distance = wanted.sum(party => {
        price = row.cents("room_price") + party.adults * adult + party.children * child
        i128((price - party.cents).abs()) * party.weight
      })

      tries.push((distance, adult, child))
    }
  }

  expect tries.min().map(((_, adult, child)) => (adult, child)) == written
}

// `typical` has every party that fits the room, with its typical price.
fn banded_prices(
  tariff: Tariff,
  room: Room,
  conditions: Conditions,
  typical: Map<List<Int>, Int>,
) -> Map<Text, Int> {
  var rooms = List<Int>(), prices = Map<Text, Int>()
  for count in 1..=model.most_counted(tariff, room) {
    guests = List.filled_by(count, at => if at < room.max_adults { 18 } else { 17 })
    var price = typical.get(guests) else panic("they fit the room")
    for party, _ in typical {
      if party.size == count and party.all(age => age > model.oldest_child(tariff)) {
        fees = party.sum(age => model.guest_fee(conditions, age))
        price = max(price, conditions.rate.minimum.units + fees)
      }
    }

    rooms.push(price)
    prices["adults_{count}"] = price
  }

  for band in model.channel_bands(tariff) {
    var added = List<Int>()
    for party, price in typical {
      if party.count(age => age < 18) == 1 and band.children_of(party) == 1 {
        added.push(price - rooms[party.size - 2])
      }
    }

    fee = highest_fee(conditions, band.from, band.to)
    ages = List.filled_by(band.to - band.from + 1, at => band.from + at)
    is_free = fee == 0 and ages.all(age => model.guest_rate(tariff, conditions, age) == 0)
    prices[band.column()] = if is_free or room.max_guests == 1 {
      fee
    } else {
      max(added.sorted()[added.size / 2], fee)
    }
  }

  prices
}

// Outside the offers, only a teenager whose fee is above an adult's can make adults pay more.
fn expect_adults_pay_as_asked(tariff: Tariff, room: Room, conditions: Conditions, row: SheetRow) {
  if conditions.offers.has(true) { return }

  highest = highest_fee(conditions, model.oldest_child(tariff) + 1, 18)
  for count in 1..=room.max_adults {
    if count > 1 and highest > conditions.adult_fee.units { break }
    party = List.filled(count, 18)
    bill = model.lodge_bill(tariff, [model.lodge_night(tariff, conditions, party)])
    expect model.channel_night(tariff, row, party) == bill.total
  }
}

pub fn expect_fitted(tariff: Tariff, sheet: [SheetRow], room: Room, plan: Size) {
  oldest_child = model.oldest_child(tariff)
  bookings = bookings_for(tariff, room, plan)
  rows = model.daily_rows(sheet, room, tariff.channel.plans[plan], bookings.days)
  parties = model.every_party(room)
  typical = parties.map(party => medians(tariff, bookings, party))

  for kind, conditions in bookings.alike.keys() {
    var written = List<SheetRow>()
    for at, day in bookings.days {
      if day.conditions == conditions { written.push(rows[at]) }
    }

    row = written[0]
    expect written.all(other => SheetRow { ..other, from: row.from, to: row.to } == row)

    places = room.included_guests else {
      by_party = Map.of_pairs(List.filled_by(parties.size, at => (parties[at], typical[at][kind])))
      expect row.prices == banded_prices(tariff, room, conditions, by_party)
      expect_adults_pay_as_asked(tariff, room, conditions, row)
      continue
    }

    // The room price alone has to do for each party that pays no extra charge.
    fees = parties
      .filter(party => party.size <= places)
      .map(party => party.sum(age => model.guest_fee(conditions, age)))
    floor = conditions.rate.minimum.units + (fees.max() else panic("a lone adult fits"))
    included = parties.find(List.filled(places, 18)) else panic("the included adults fit")
    expect row.cents("room_price") == max(typical[included][kind], floor)

    wanted = List.filled_by(parties.size, at => {
      extras = parties[at][min(places, parties[at].size)..]
      adults = extras.count(age => age > oldest_child)
      weight = weight_of(room, parties[at])
      Wanted { adults, children: extras.size - adults, cents: typical[at][kind], weight }
    })

    lowest =
      (highest_fee(conditions, oldest_child + 1, 18), highest_fee(conditions, 0, oldest_child))
    expect_best_charges(wanted, row, lowest, room.max_guests)
  }
}
