// Checks that each date's written prices are those of a run without `round_to`, rounded.
import ./model { Conditions, SheetRow }
import ./tariff { Room, Step, Tariff }

// Whether this much in the column is too little for some guest's fee, or for some party that pays
// nothing else.
fn is_too_low(tariff: Tariff, room: Room, conditions: Conditions, column: Str, cents: Int) -> Bool {
  for age in 0..=18 {
    if charge_for(tariff, age) == column and cents < model.guest_fee(conditions, age) {
      return true
    }
  }

  model.every_party(room).any(party => {
    fees = party.sum(age => model.guest_fee(conditions, age))
    cents < conditions.rate.minimum.units + fees and only_price_for(tariff, room, party) == column
  })
}

fn charge_for(tariff: Tariff, age: Int) -> Text? {
  if tariff.channel.child_up_to_age is some(oldest) {
    return if age <= oldest { "extra_child" } else { "extra_adult" }
  }

  model.channel_bands(tariff).first_where(band => age <= band.to)?.column()
}

fn only_price_for(tariff: Tariff, room: Room, party: [Int]) -> Text? {
  if room.included_guests is some(places) {
    return if party.size <= places { "room_price" } else { none }
  }

  if party.all(age => age > model.oldest_child(tariff)) { "adults_{party.size}" } else { none }
}

fn rounded_prices(
  tariff: Tariff,
  room: Room,
  conditions: Conditions,
  unrounded: Map<Text, Int>,
  step: Int,
) -> Map<Text, Int> {
  var prices = Map<Text, Int>()
  for column, cents in unrounded {
    prices[column] = [cents / step + 1, cents / step]
        .map(times => times * step)
        .filter(multiple => (multiple - cents).abs() < step)
        .filter(multiple => not is_too_low(tariff, room, conditions, column, multiple))
        .min_by(multiple => ((multiple - cents).abs(), -multiple))
      else panic("no multiple is both close and safe")
  }

  prices
}

pub fn expect_rounded(tariff: Tariff, step: Step, unrounded: [SheetRow], sheet: [SheetRow]) {
  for room in tariff.rooms {
    days = model.open_days(tariff, room)
    for plan in tariff.channel.plans {
      before = model.daily_rows(unrounded, room, plan, days)
      for at, row in model.daily_rows(sheet, room, plan, days) {
        expect row.prices
          == rounded_prices(tariff, room, days[at].conditions, before[at].prices, step.units)
      }
    }
  }
}
