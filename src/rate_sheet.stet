// Writes the rate plans as CSV, for loading into the channel.
import csv
import ./banded { ages_in, most_adults }
import ./channel { Prices }
import ./checks { Checks }
import ./tariff { AgeBands, Tariff }
import ./translation { Translation }

const row_columns: List<Text> = ["room", "plan", "min_stay", "from", "to"]

pub fn text(tariff: Tariff, rooms: [Translation]) -> Text {
  var sheet = csv.Writer.for_programs(',', line_ending: :lf)
  columns = price_columns(tariff)
  sheet.write_row(row_columns + columns)
  for translation in rooms {
    for rate_plan in translation.plans {
      for row in rate_plan.rows {
        cells: List<Text> = [
          translation.checks.room.name,
          rate_plan.plan.name,
          "{rate_plan.plan.min_stay}",
          "{row.from}",
          "{row.to}",
        ]

        sheet.write_row(cells + price_cells(translation.checks, row.prices, columns.size))
      }
    }
  }

  sheet.take_text()
}

fn price_columns(tariff: Tariff) -> List<Text> {
  bands = tariff.channel.age_bands
    else return ["included_guests", "currency", "room_price", "extra_adult", "extra_child"]
  most = tariff.rooms.map(room => most_adults(bands, room)).max() else panic("a tariff has a room")

  var columns: List<Text> = ["currency"]
  for adults in 1..=most { columns.push("adults_{adults}") }
  for band in 0..bands.size {
    ages = ages_in(bands, band)
    columns.push("child_{ages.youngest}_{ages.oldest}")
  }

  columns
}

// Returns `width` cells. A room leaves empty those for more adults than it has prices for.
fn price_cells(checks: Checks, prices: Prices, width: Size) -> List<Text> {
  match (prices, checks.scheme) {
    (:flat(amounts), :flat(counting)) => [
      "{counting.included_guests}",
      checks.tariff.currency,
      amounts.room.text(),
      amounts.extra_adult.text(),
      amounts.extra_child.text(),
    ]
    (:banded(amounts), :banded(bands)) => {
      var cells: List<Text> = [checks.tariff.currency]
      cells += amounts.adults.map(price => price.text())
      cells.grow_to(width - bands.size, "")
      cells + amounts.children.map(charge => charge.text())
    }
    else => panic("a room's prices follow its scheme")
  }
}
