// A slow model of the report's warnings. It tries every age, date and stay.
import ./model { SheetRow, shown }
import ./tariff { Offer, Room, Season, Tariff }

fn minimum_line(tariff: Tariff, room: Room, season: Season) -> Text? {
  days = model.open_days(tariff, room).filter(day => model.has_date(season.dates, day.date))
  parties = model.every_party(room)
  lowest = try days
    .flat_map(day => parties.map(party => model.lodge_night(tariff, day.conditions, party).charge))
    .min()
  minimum = room.rates.get(season.name)?.minimum.units else panic("no rate")
  if minimum <= lowest { return none }

  place = "{room.name}, {season.name}"
  "{place}: the minimum of {shown(minimum)} is above the lowest rate, {shown(lowest)}"
}

fn offer_lines(tariff: Tariff, offer: Offer) -> List<Text> {
  days = model.open_days(tariff, tariff.rooms[0])
  var lines = List<Text>()
  for range in offer.dates {
    if days.all(day => day.date < range.from or range.to < day.date) {
      lines.push("{offer.name}: no open date from {range.from} to {range.to}")
    }
  }

  nights_within = model.every_stay(tariff, days)
    .filter(stay => tariff.channel.plans.any(plan => plan.min_stay <= stay.nights()))
    .map(stay => days[stay.from..stay.to].count(day => model.has_date(offer.dates, day.date)))
  if nights_within.all(nights => nights < offer.stay) {
    lines.push("{offer.name}: no checked stay earns it")
  }

  lines
}

fn rate_lines(tariff: Tariff) -> List<Text> {
  var lines = List<Text>()
  for room in tariff.rooms {
    free = model.open_days(tariff, room).filter(day => day.conditions.rate.sharing == 0)
    for season in tariff.seasons {
      if free.any(day => model.has_date(season.dates, day.date)) {
        lines.push("{room.name}, {season.name}: the sharing rate is 0.00")
      }
    }
  }

  for band in tariff.child_bands {
    if band.percent.units is 1..=100 {
      percent = shown(band.percent.units)
      lines.push("Children up to {band.up_to_age}: only {percent}% of the sharing rate")
    }
  }

  lines
}

fn rounding_lines(tariff: Tariff, unrounded: [SheetRow], sheet: [SheetRow]) -> List<Text> {
  var lines = List<Text>()
  for room in tariff.rooms {
    days = model.open_days(tariff, room)
    for plan in tariff.channel.plans {
      before = model.daily_rows(unrounded, room, plan, days)
      for at, row in model.daily_rows(sheet, room, plan, days) {
        for column, cents in row.prices {
          is_room_price = column == "room_price" or column.starts_with("adults_")
          if is_room_price and cents == 0 and before[at].cents(column) > 0 {
            lines.push_unique("{room.name}, {plan.name}: rounding takes a room price to 0.00")
          }
        }
      }
    }
  }

  lines
}

// `sheet` has the rows that were written, and `unrounded` those of a run without any `round_to`.
pub fn warning_lines(tariff: Tariff, unrounded: [SheetRow], sheet: [SheetRow]) -> List<Text> {
  var lines = List<Text>()
  for room in tariff.rooms {
    lines += tariff.seasons.filter_map(season => minimum_line(tariff, room, season))
  }

  for offer in tariff.offers { lines += offer_lines(tariff, offer) }

  dates = tariff.seasons
    .flat_map(season => season.dates)
    .flat_map(range => range.from.through(range.to))
    .sorted()
  for range in tariff.closed {
    if range.to < dates[0] or range.from > dates[dates.size - 1] {
      lines.push("Closed from {range.from} to {range.to}: outside the seasons")
    }
  }

  lines += rate_lines(tariff) + rounding_lines(tariff, unrounded, sheet)
  for range in tariff.closed {
    if range.from.through(range.to).size > 365
        and dates.any(date => model.has_date([range], date)) {
      lines.push("Closed from {range.from} to {range.to}: over 365 nights")
    }
  }

  lines
}
