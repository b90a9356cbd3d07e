// A slow model of the report's warnings. It tries every age, date and stay.
import ./model
import ./money { Money }
import ./tariff { Room, Season, Tariff }

fn shown(cents: Int) -> Text { Money.units(cents).text().with_commas() }

fn minimum_line(tariff: Tariff, room: Room, season: Season) -> Text? {
  days = model.open_days(tariff, room).filter(day => model.has_date(season.dates, day.date))
  parties = model.every_party(room)
  lowest = try days
    .flat_map(day => parties.map(party => model.lodge_night(tariff, day.conditions, party).charge))
    .min()
  minimum = room.rates.get(season.name)?.minimum.units else panic("no rate")
  if minimum <= lowest { return none }

  place = "{room.name}, {season.name}"
  "{place}: the minimum of {shown(minimum)} is above the lowest rate, {shown(lowest)}"
}

pub fn warning_lines(tariff: Tariff) -> List<Text> {
  var lines = List<Text>()
  for room in tariff.rooms {
    lines += tariff.seasons.filter_map(season => minimum_line(tariff, room, season))
  }

  lines
}
