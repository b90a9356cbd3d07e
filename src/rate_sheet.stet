// Writes the rate plans as CSV, for loading into the channel.
import csv
import ./translation { Translation }

const header: List<Text> = [
  "room", "plan", "min_stay", "from", "to", "included_guests", "currency", "room_price",
  "extra_adult", "extra_child",
]

pub fn text(rooms: [Translation]) -> Text {
  var sheet = csv.Writer.for_programs(',', line_ending: :lf)
  sheet.write_row(header)
  for translation in rooms {
    for rate_plan in translation.plans {
      for row in rate_plan.rows {
        :flat(prices) = row.prices
        sheet.write_row([
          translation.checks.room.name,
          rate_plan.plan.name,
          "{rate_plan.plan.min_stay}",
          "{row.from}",
          "{row.to}",
          "{translation.checks.room.included_guests}",
          translation.checks.tariff.currency,
          prices.room.text(),
          prices.extra_adult.text(),
          prices.extra_child.text(),
        ])
      }
    }
  }

  sheet.take_text()
}
