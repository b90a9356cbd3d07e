// Checks that the written prices are the fit that README.md describes, on every date.
import ./model { Conditions, Day, SheetRow }
import ./tariff { Room, Tariff }

// A plan's open days and stays. `alike` has, for each kind of night, the position of the stay that
// each such night is in.
data Bookings { days: List<Day>, stays: List<model.Stay>, alike: Map<Conditions, List<Size>> }

fn bookings_for(tariff: Tariff, room: Room, plan: Size) -> Bookings {
  plans = tariff.channel.plans
  too_long = plans.get(plan + 1)?.min_stay else 31
  days = model.open_days(tariff, room)
  stays =
    model.every_stay(tariff, days).filter(stay => plans[plan].min_stay <= stay.nights() < too_long)

  var alike = Map<Conditions, List<Size>>()
  for day in days { alike[day.conditions] = [] }
  for at, stay in stays {
    for day in stay.from..stay.to { alike.get_or_insert(days[day].conditions, []).push(at) }
  }

  Bookings { days, stays, alike }
}

// Returns the party's median price for each kind of night, in the order of `alike`.
fn medians(tariff: Tariff, bookings: Bookings, party: [Int]) -> List<Int> {
  nights = bookings.days.map(day => model.lodge_night(tariff, day.conditions, party))
  offers = bookings.stays.map(stay => {
    bill = model.lodge_bill(tariff, nights[stay.from..stay.to])
    earned_by = nights[stay.from..stay.to].filter(one => bill.saving > 0 and one.offers[bill.offer])
    (bill, earned_by.sum(one => one.charge))
  })

  bookings.alike.map((conditions, stays) => {
    night = model.lodge_night(tariff, conditions, party)
    var charges = stays.map(stay => {
      (bill, earning) = offers[stay]
      if bill.saving == 0 or not night.offers[bill.offer] { return night.charge }
      night.charge - Int((2 * i128(bill.saving) * night.charge + earning) / (2 * earning))
    })

    charges.sort()
    max(charges.get(charges.size / 2) else night.charge, night.minimum) + night.park_fees
  })
}

// The number of orders that the children's ages can come in, scaled so that each number of adults
// and children has the same total.
fn weight_of(room: Room, party: [Int]) -> Int {
  children = party.filter(age => age < 18)
  var orders = 1
  for at, age in children {
    orders = orders * (at + 1) / children[..=at].count(one => one == age)
  }

  orders * 18.pow(room.max_guests - 1 - children.size)
}

fn highest_fee(conditions: Conditions, youngest: Int, oldest: Int) -> Int {
  List.filled_by(oldest - youngest + 1, at => model.guest_fee(conditions, youngest + at)).max()
    else panic("there are no such ages")
}

// What a party ought to pay for the night, and how many of each extra charge it pays.
data Wanted { adults: Int, children: Int, cents: Int, weight: Int }

// The distance is convex, so charges are best if no small step, in any direction, improves on them.
// A tie goes to the lower adult's charge, and then to the lower child's.
fn expect_best_charges(wanted: [Wanted], row: SheetRow, lowest: (Int, Int), reach: Int) {
  written = (row.extra_adult.units, row.extra_child.units)
  expect written.0 >= lowest.0 and written.1 >= lowest.1

  var tries = List<(i128, Int, Int)>()
  for adult in max(written.0 - reach, lowest.0)..=written.0 + reach {
    for child in max(written.1 - reach, lowest.1)..=written.1 + reach {
      distance = wanted.sum(party => {
        price = row.room_price.units + party.adults * adult + party.children * child
        i128((price - party.cents).abs()) * party.weight
      })

      tries.push((distance, adult, child))
    }
  }

  expect tries.min().map(((_, adult, child)) => (adult, child)) == written
}

pub fn expect_fitted(tariff: Tariff, sheet: [SheetRow], room: Room, plan: Size) {
  oldest_child = model.oldest_child(tariff)
  places = room.included_guests else panic("the room price includes some guests")
  bookings = bookings_for(tariff, room, plan)
  rows = model.daily_rows(sheet, room, tariff.channel.plans[plan], bookings.days)
  included = medians(tariff, bookings, List.filled(places, 18))
  parties = model.every_party(room)
  typical = parties.map(party => medians(tariff, bookings, party))

  for kind, conditions in bookings.alike.keys() {
    var written = List<SheetRow>()
    for at, day in bookings.days {
      if day.conditions == conditions { written.push(rows[at]) }
    }

    row = written[0]
    expect written.all(other => SheetRow { ..other, from: row.from, to: row.to } == row)

    // The room price alone has to do for each party that pays no extra charge.
    fees = parties
      .filter(party => party.size <= places)
      .map(party => party.sum(age => model.guest_fee(conditions, age)))
    floor = conditions.rate.minimum.units + (fees.max() else panic("a lone adult fits"))
    expect row.room_price.units == max(included[kind], floor)

    wanted = List.filled_by(parties.size, at => {
      extras = parties[at][min(places, parties[at].size)..]
      adults = extras.count(age => age > oldest_child)
      weight = weight_of(room, parties[at])
      Wanted { adults, children: extras.size - adults, cents: typical[at][kind], weight }
    })

    lowest =
      (highest_fee(conditions, oldest_child + 1, 18), highest_fee(conditions, 0, oldest_child))
    expect_best_charges(wanted, row, lowest, room.max_guests)
  }
}
