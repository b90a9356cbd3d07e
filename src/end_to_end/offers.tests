// Which nights an offer discounts, and which offer a stay gets, with age bands and without.
import server/scenarios
import ../model
import ../money { Money }
import ../samples { four_for_three, march, plain_camp, without_bands }
import ../tariff { Nights, Offer, Plan, Room, Tariff }
import ./command { Output, output_for }

// A tent for one at 400, with plans from one night and from four.
fn offer_camp(offers: [Offer], longest: Nights) -> Tariff {
  var lodge = Tariff { ..plain_camp(1, longest), offers }
  lodge.channel.plans.push(Plan { name: "Four nights", min_stay: 4 })
  lodge
}

// Returns the first day, the last day and the room price of each of the longer plan's rows.
fn four_night_prices(lodge: Tariff, output: Output) -> List<(Int, Int, Money)> {
  rows = model.read_sheet(lodge, output.csv).filter(row => row.plan == "Four nights")
  rows.map(row => {
    price = Money.units(model.channel_night(lodge, row, [18]))
    (Int(row.from.day), Int(row.to.day), price)
  })
}

test "an offer's range that's too short to earn it isn't discounted" with scenarios {
  lodge = offer_camp([four_for_three([march(1, 15), march(25, 26)])], longest: 4)
  tried = each(lodge, without_bands(lodge))
  output = output_for(tried, "-n 0")
  expect output.report() == """
    Mara Camp, in USD with park fees included
    Checked stays of up to 4 nights, from every open date:
      Tent: 1 party on each of 118 stays

    Room  Plan         Result       Quotes  Matching  Mean gap  Most under  Most over
    Tent  Standard     exact            90        90      0.00           -          -
    Tent  Four nights  approximate      28        25     21.43      300.00          -
    """
  expect four_night_prices(tried, output) == [(1, 15, 300), (16, 31, 400)]
}

test "a lone night is discounted only if a stay that earns the offer reaches it" with scenarios {
  lodge = offer_camp([four_for_three([march(1, 15), march(17, 17), march(19, 19)])], longest: 5)
  tried = each(lodge, without_bands(lodge))
  output = output_for(tried, "-n 0")
  expect output.report() == """
    Mara Camp, in USD with park fees included
    Checked stays of up to 5 nights, from every open date:
      Tent: 1 party on each of 145 stays

    Room  Plan         Result       Quotes  Matching  Mean gap  Most under  Most over
    Tent  Standard     exact            90        90      0.00           -          -
    Tent  Four nights  approximate      55        32     45.10      240.00      80.00
    """
  expect four_night_prices(tried, output)
    == [(1, 15, 320), (16, 16, 400), (17, 17, 320), (18, 31, 400)]
}

test "of offers that save the same, a stay gets the one that covers more of it" with scenarios {
  offers: List<Offer> = [
    Offer { name: "Stay 3, pay 2", stay: 3, pay: 2, dates: [march(1, 7)] },
    four_for_three([march(1, 31)]),
  ]

  lodge = offer_camp(each(offers, offers.reversed()), longest: 7)
  tried = each(lodge, without_bands(lodge))
  output = output_for(tried, "-n 0")
  expect output.report() == """
    Mara Camp, in USD with park fees included
    Checked stays of up to 7 nights, from every open date:
      Tent: 1 party on each of 196 stays

    Room  Plan         Result       Quotes  Matching  Mean gap  Most under  Most over
    Tent  Standard     approximate      90        85     22.23           -     400.00
    Tent  Four nights  approximate     106         3     75.23      133.34     320.00
    """
  expect four_night_prices(tried, output) == [(1, 7, 320), (8, 31, 333.33)]
}

test "of offers that also cover as many nights, a stay gets the earlier" with scenarios {
  offers: List<Offer> = [
    Offer { name: "Later", stay: 3, pay: 2, dates: [march(3, 5)] },
    Offer { name: "Earlier", stay: 3, pay: 2, dates: [march(2, 4)] },
  ]

  var lodge = offer_camp(each(offers, offers.reversed()), longest: 4)
  lodge.seasons[0].dates = [march(1, 5)]
  tried = each(lodge, without_bands(lodge))
  output = output_for(tried, "-n 0")
  expect output.report() == """
    Mara Camp, in USD with park fees included
    Checked stays of up to 4 nights, from every open date:
      Tent: 1 party on each of 14 stays

    Room  Plan         Result       Quotes  Matching  Mean gap  Most under  Most over
    Tent  Standard     approximate      12        10     66.67           -     400.00
    Tent  Four nights  approximate       2         0      0.01           -       0.01
    """
  expect four_night_prices(tried, output) == [(1, 1, 400), (2, 4, 266.67), (5, 5, 400)]
}

test "an offer that doesn't repeat gives one free night in eight" with scenarios {
  var lodge = offer_camp([Offer { ..four_for_three([march(1, 8)]), repeats: false }], longest: 14)
  lodge.seasons[0].dates = [march(1, 8)]
  lodge.park_fees[0].adult = 100
  output = output_for(lodge)
  expect output.report() == """
    Mara Camp, in USD with park fees included
    Checked stays of up to 14 nights, from every open date:
      Tent: 1 party on each of 36 stays

    Room  Plan         Result       Quotes  Matching  Mean gap  Most under  Most over
    Tent  Standard     exact            21        21      0.00           -          -
    Tent  Four nights  approximate      15         0     80.00      133.36     133.32

    Largest differences

    1. Tent, Four nights: the channel is 133.36 under the lodge
       1 adult, 8 nights from 2027-03-01

       Lodge    2027-03-01  1 adult                      8 × 400.00  3,200.00
                            park fees                    8 × 100.00    800.00
                            Stay 4, pay 3: 1 free night               -400.00
                            total                                    3,600.00
       Channel  2027-03-01  room for 1 adult             8 × 433.33  3,466.64
                            total                                    3,466.64

    2. Tent, Four nights: the channel is 133.32 over the lodge
       1 adult, 4 nights from 2027-03-01 or 4 other dates

       Lodge    2027-03-01  1 adult                      4 × 400.00  1,600.00
                            park fees                    4 × 100.00    400.00
                            Stay 4, pay 3: 1 free night               -400.00
                            total                                    1,600.00
       Channel  2027-03-01  room for 1 adult             4 × 433.33  1,733.32
                            total                                    1,733.32
    """
  expect output.rows() == [
    "Tent,Standard,1,2027-03-01,2027-03-08,USD,500.00,100.00",
    "Tent,Four nights,4,2027-03-01,2027-03-08,USD,433.33,100.00",
  ]
}

test "of twin offers, a worked example names the first" with scenarios {
  var lodge = plain_camp(1, longest: 4)
  lodge.seasons[0].dates = [march(1, 4)]
  lodge.park_fees[0].adult = 100
  lodge.offers =
    ["Residents", "Fly-in"].map(name => Offer { name, stay: 3, pay: 2, dates: [march(1, 4)] })
  lodge.channel.plans.push(Plan { name: "Three nights", min_stay: 3 })
  output = output_for(lodge, "-n 1")
  expect output.report() == """
    Mara Camp, in USD with park fees included
    Checked stays of up to 4 nights, from every open date:
      Tent: 1 party on each of 10 stays

    Room  Plan          Result       Quotes  Matching  Mean gap  Most under  Most over
    Tent  Standard      exact             7         7      0.00           -          -
    Tent  Three nights  approximate       3         0     44.45      133.32       0.01

    Largest differences

    1. Tent, Three nights: the channel is 133.32 under the lodge
       1 adult, 4 nights from 2027-03-01

       Lodge    2027-03-01  1 adult                  4 × 400.00  1,600.00
                            park fees                4 × 100.00    400.00
                            Residents: 1 free night               -400.00
                            total                                1,600.00
       Channel  2027-03-01  room for 1 adult         4 × 366.67  1,466.68
                            total                                1,466.68
    """
  expect output.rows() == [
    "Tent,Standard,1,2027-03-01,2027-03-04,USD,500.00,100.00",
    "Tent,Three nights,3,2027-03-01,2027-03-04,USD,366.67,100.00",
  ]
}
