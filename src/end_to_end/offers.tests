// Which nights an offer discounts, and which offer a stay gets, with age bands and without.
import server/scenarios
import ../model
import ../money { Money }
import ../samples { four_for_three, march, plain_camp, without_bands }
import ../tariff { Nights, Offer, Plan, Room, Tariff }
import ./command { Output, output_for }

// A tent for one at 400, with plans from one night and from four.
fn offer_camp(offers: [Offer], longest: Nights) -> Tariff {
  var lodge = Tariff { ..plain_camp(1, longest), offers }
  lodge.channel.plans.push(Plan { name: "Four nights", min_stay: 4 })
  lodge
}

// Returns the first day, the last day and the room price of each of the longer plan's rows.
fn four_night_prices(lodge: Tariff, output: Output) -> List<(Int, Int, Money)> {
  rows = model.read_sheet(lodge, output.csv).filter(row => row.plan == "Four nights")
  rows.map(row => {
    price = Money.units(model.channel_night(lodge, row, [18]))
    (Int(row.from.day), Int(row.to.day), price)
  })
}

test "an offer's range that's too short to earn it isn't discounted" with scenarios {
  lodge = offer_camp([four_for_three([march(1, 15), march(25, 26)])], longest: 4)
  tried = each(lodge, without_bands(lodge))
  output = output_for(tried, "-n 0")
  expect output.report() == """
    Mara Camp, in USD with park fees included
    Checked stays of up to 4 nights, from every open date:
      Tent: 1 party on each of 118 stays

    Room  Plan         Result       Quotes  Matching  Mean gap  Most under  Most over
    Tent  Standard     exact            90        90      0.00           -          -
    Tent  Four nights  approximate      28        25     21.43      300.00          -
    """
  expect four_night_prices(tried, output) == [(1, 15, 300), (16, 31, 400)]
}

test "a lone night is discounted only if a stay that earns the offer reaches it" with scenarios {
  lodge = offer_camp([four_for_three([march(1, 15), march(17, 17), march(19, 19)])], longest: 5)
  tried = each(lodge, without_bands(lodge))
  output = output_for(tried, "-n 0")
  expect output.report() == """
    Mara Camp, in USD with park fees included
    Checked stays of up to 5 nights, from every open date:
      Tent: 1 party on each of 145 stays

    Room  Plan         Result       Quotes  Matching  Mean gap  Most under  Most over
    Tent  Standard     exact            90        90      0.00           -          -
    Tent  Four nights  approximate      55        32     45.10      240.00      80.00
    """
  expect four_night_prices(tried, output)
    == [(1, 15, 320), (16, 16, 400), (17, 17, 320), (18, 31, 400)]
}

test "of offers that save the same, a stay gets the one that covers more of it" with scenarios {
  offers: List<Offer> = [
    Offer { name: "Stay 3, pay 2", stay: 3, pay: 2, dates: [march(1, 7)] },
    four_for_three([march(1, 31)]),
  ]

  lodge = offer_camp(each(offers, offers.reversed()), longest: 7)
  tried = each(lodge, without_bands(lodge))
  output = output_for(tried, "-n 0")
  expect output.report() == """
    Mara Camp, in USD with park fees included
    Checked stays of up to 7 nights, from every open date:
      Tent: 1 party on each of 196 stays

    Room  Plan         Result       Quotes  Matching  Mean gap  Most under  Most over
    Tent  Standard     approximate      90        85     22.23           -     400.00
    Tent  Four nights  approximate     106         3     75.23      133.34     320.00
    """
  expect four_night_prices(tried, output) == [(1, 7, 320), (8, 31, 333.33)]
}

test "of offers that also cover as many nights, a stay gets the earlier" with scenarios {
  offers: List<Offer> = [
    Offer { name: "Later", stay: 3, pay: 2, dates: [march(3, 5)] },
    Offer { name: "Earlier", stay: 3, pay: 2, dates: [march(2, 4)] },
  ]

  var lodge = offer_camp(each(offers, offers.reversed()), longest: 4)
  lodge.seasons[0].dates = [march(1, 5)]
  tried = each(lodge, without_bands(lodge))
  output = output_for(tried, "-n 0")
  expect output.report() == """
    Mara Camp, in USD with park fees included
    Checked stays of up to 4 nights, from every open date:
      Tent: 1 party on each of 14 stays

    Room  Plan         Result       Quotes  Matching  Mean gap  Most under  Most over
    Tent  Standard     approximate      12        10     66.67           -     400.00
    Tent  Four nights  approximate       2         0      0.01           -       0.01
    """
  expect four_night_prices(tried, output) == [(1, 1, 400), (2, 4, 266.67), (5, 5, 400)]
}
