// How the rows and the checked stays follow the tariff's dates.
import server/scenarios
import ../samples { dates, low_season, march, plain_camp }
import ../tariff { ParkFees, Plan, Room, Tariff }
import ./command { output_for }

test "a row runs through a leap day, and ends when the park fee rises" with scenarios {
  var lodge = Tariff { ..low_season(), check_up_to_nights: 3 }
  lodge.seasons[0].dates = [dates("2028-02-28", "2028-03-01")]
  lodge.park_fees = [
    ParkFees { dates: [dates("2028-01-01", "2028-02-29")], adult: 100 },
    ParkFees { dates: [dates("2028-03-01", "2028-12-31")], adult: 200 },
  ]
  lodge.rooms = [Room { ..lodge.rooms[0], max_guests: 3, max_adults: 3, included_guests: 2 }]
  output = output_for(lodge, "-n 3")
  expect output.report() == """
    Mara Camp, in USD with park fees included
    Checked stays of up to 3 nights, from every open date:
      Tent: 10 parties on each of 6 stays

    Room  Plan      Result       Quotes  Matching  Mean gap  Most under  Most over
    Tent  Standard  approximate      60        54     58.34           -   1,060.00

    Largest differences

    1. Tent, Standard: the channel is 1,060.00 over the lodge
       1 adult, 3 nights from 2028-02-28

       Lodge    2028-02-28  1 adult              2 × 300.00    600.00
                            single supplement     2 × 80.00    160.00
                            park fees            2 × 100.00    200.00
                2028-03-01  1 adult              1 × 300.00    300.00
                            single supplement     1 × 80.00     80.00
                            park fees            1 × 200.00    200.00
                            total                            1,540.00
       Channel  2028-02-28  room for 2 guests    2 × 800.00  1,600.00
                2028-03-01  room for 2 guests  1 × 1,000.00  1,000.00
                            total                            2,600.00
    """
  expect output.rows() == [
    "Tent,Standard,1,2028-02-28,2028-02-29,2,USD,800.00,400.00,400.00",
    "Tent,Standard,1,2028-03-01,2028-03-01,2,USD,1000.00,500.00,500.00",
  ]
}

test "a plan with no stay between closures isn't checked, but still has prices" with scenarios {
  var lodge = Tariff { ..plain_camp(1, longest: 4), closed: [march(4, 4)] }
  lodge.seasons[0].dates = [march(1, 7)]
  lodge.park_fees[0].adult = 100
  lodge.channel.plans = [
    Plan { name: "Two nights", min_stay: 2 },
    Plan { name: "Four nights", min_stay: 4 },
  ]
  output = output_for(lodge, "-n 3")
  expect output.report() == """
    Mara Camp, in USD with park fees included
    Checked stays of 2 to 4 nights, from every open date:
      Tent: 1 party on each of 6 stays

    Room  Plan         Result       Quotes  Matching  Mean gap  Most under  Most over
    Tent  Two nights   exact             6         6      0.00           -          -
    Tent  Four nights  not checked       0         0         -           -          -
    """
  expect output.rows() == [
    "Tent,Two nights,2,2027-03-01,2027-03-03,USD,500.00,100.00",
    "Tent,Two nights,2,2027-03-05,2027-03-07,USD,500.00,100.00",
    "Tent,Four nights,4,2027-03-01,2027-03-03,USD,500.00,100.00",
    "Tent,Four nights,4,2027-03-05,2027-03-07,USD,500.00,100.00",
  ]
}
