// What the command writes and reports when the channel has `age_bands`.
import json
import server/scenarios { run_command, write_file }
import ../samples { banded_camp, four_for_three, march }
import ../tariff { Plan, Rate, Room, Season, Tariff }
import ./command { output_for, refusal, with_tool }

fn tent_and_cottage() -> Tariff {
  var lodge = banded_camp([2, 11], percents: [(2, 0), (11, 50)], fees: [(2, 0), (11, 40)])
  var cottage = Room { ..lodge.rooms[0], name: "Cottage", max_guests: 3 }
  cottage.rates["Low"] = Rate { sharing: 400, single_supplement: 100, minimum: 300 }
  lodge.rooms.push(cottage)
  lodge
}

test "bands that follow the lodge's are exact, and unused cells are empty" with scenarios {
  lodge = tent_and_cottage()
  output = output_for(lodge, "-n 3")
  expect output.report() == """
    Mara Camp, in USD with park fees included
    Checked stays of up to 4 nights, from every open date:
      Tent: 5 parties on each of 18 stays
      Cottage: 14 parties on each of 18 stays

    Room     Plan      Result  Quotes  Matching  Mean gap  Most under  Most over
    Tent     Standard  exact       90        90      0.00           -          -
    Cottage  Standard  exact      252       252      0.00           -          -
    """
  expect output.header()
    == "room,plan,min_stay,from,to,currency,adults_1,adults_2,adults_3,child_0_2,child_3_11"
  expect output.rows() == [
    "Tent,Standard,1,2027-03-01,2027-03-06,USD,480.00,800.00,,0.00,190.00",
    "Cottage,Standard,1,2027-03-01,2027-03-06,USD,600.00,1000.00,1500.00,0.00,240.00",
  ]
}

test "a band that's half free gets the higher of its two middle charges" with scenarios {
  var lodge = banded_camp([5, 17], percents: [(2, 0), (17, 50)], fees: [(2, 0), (17, 40)])
  lodge.rooms = [Room { ..lodge.rooms[0], max_guests: 3, max_adults: 1 }]
  output = output_for(lodge, "-n 3")
  expect output.report() == """
    Mara Camp, in USD with park fees included
    Checked stays of up to 4 nights, from every open date:
      Tent: 10 parties on each of 18 stays

    Room  Plan      Result       Quotes  Matching  Mean gap  Most under  Most over
    Tent  Standard  approximate     180       108    211.12           -   1,520.00

    Largest differences

    1. Tent, Standard: the channel is 1,520.00 over the lodge
       1 adult and 2 children (aged 2, 2), 4 nights from 2027-03-01 or 2 other dates

       Lodge    2027-03-01  1 adult                 4 × 300.00  1,200.00
                            single supplement        4 × 80.00    320.00
                            child aged 2              4 × 0.00      0.00
                            child aged 2              4 × 0.00      0.00
                            park fees               4 × 100.00    400.00
                            total                               1,920.00
       Channel  2027-03-01  room for 1 adult        4 × 480.00  1,920.00
                            2 children aged 0 to 5  4 × 380.00  1,520.00
                            total                               3,440.00
    """
  expect output.rows() == ["Tent,Standard,1,2027-03-01,2027-03-06,USD,480.00,190.00,190.00"]
}

test "an adult beyond max_adults is priced as a child of 17" with scenarios {
  var lodge =
    banded_camp([2, 11], percents: [(2, 0), (11, 50), (15, 60)], fees: [(2, 0), (11, 40), (17, 80)])
  lodge.rooms[0].max_guests = 3
  output = output_for(lodge, "-n 1")
  expect output.report() == """
    Mara Camp, in USD with park fees included
    Checked stays of up to 4 nights, from every open date:
      Tent: 20 parties on each of 18 stays

    Room  Plan      Result       Quotes  Matching  Mean gap  Most under  Most over
    Tent  Standard  approximate     360       180     77.78           -     720.00

    Largest differences

    1. Tent, Standard: the channel is 720.00 over the lodge
       1 adult and 2 children (aged 15, 15), 4 nights from 2027-03-01 or 2 other dates

       Lodge    2027-03-01  1 adult              4 × 300.00  1,200.00
                            single supplement     4 × 80.00    320.00
                            child aged 15        4 × 180.00    720.00
                            child aged 15        4 × 180.00    720.00
                            park fees            4 × 260.00  1,040.00
                            total                            4,000.00
       Channel  2027-03-01  room for 3 adults  4 × 1,180.00  4,720.00
                            total                            4,720.00
    """
  expect output.rows()
    == ["Tent,Standard,1,2027-03-01,2027-03-06,USD,480.00,800.00,1180.00,0.00,190.00"]
}

test "a charge covers its band's highest fee, and allows for a raised room price" with scenarios {
  var lodge = banded_camp([8, 9], percents: [(8, 0), (9, 50)], fees: [(6, 0), (9, 40)])
  lodge.rooms[0].rates["Low"] = Rate { sharing: 300, single_supplement: 80, minimum: 450 }
  output = output_for(lodge, "-n 3")
  expect output.report() == """
    Mara Camp, in USD with park fees included
    Checked stays of up to 4 nights, from every open date:
      Tent: 6 parties on each of 18 stays

    Warnings
      Tent, Low: the minimum of 450.00 is above the lowest rate, 380.00

    Room  Plan      Result       Quotes  Matching  Mean gap  Most under  Most over
    Tent  Standard  approximate     108        90     14.82           -     160.00

    Largest differences

    1. Tent, Standard: the channel is 160.00 over the lodge
       1 adult and 1 child (aged 6), 4 nights from 2027-03-01 or 2 other dates

       Lodge    2027-03-01  1 adult                4 × 300.00  1,200.00
                            single supplement       4 × 80.00    320.00
                            child aged 6             4 × 0.00      0.00
                            park fees              4 × 100.00    400.00
                            raised to the minimum                280.00
                            total                              2,200.00
       Channel  2027-03-01  room for 1 adult       4 × 550.00  2,200.00
                            1 child aged 0 to 8     4 × 40.00    160.00
                            total                              2,360.00
    """
  expect output.header()
    == "room,plan,min_stay,from,to,currency,adults_1,adults_2,child_0_8,child_9_9"
  expect output.rows() == ["Tent,Standard,1,2027-03-01,2027-03-06,USD,550.00,800.00,40.00,120.00"]
}

test "free nights are spread over the adults' prices and the bands' charges" with scenarios {
  var lodge = banded_camp([2, 17], percents: [(2, 0), (17, 50)], fees: [(2, 0), (17, 40)])
  lodge.seasons.push(Season { name: "High", dates: [march(7, 12)] })
  lodge.closed = [march(10, 10)]
  lodge.rooms[0].max_guests = 3
  lodge.rooms[0].rates["High"] = Rate { sharing: 400, single_supplement: 100, minimum: 200 }
  lodge.offers = [four_for_three([march(1, 6)])]
  lodge.channel.plans.push(Plan { name: "Four nights", min_stay: 4 })
  output = output_for(lodge, "-n 3")
  expect output.report() == """
    Mara Camp, in USD with park fees included
    Checked stays of up to 4 nights, from every open date:
      Tent: 9 parties on each of 33 stays

    Room  Plan         Result       Quotes  Matching  Mean gap  Most under  Most over
    Tent  Standard     exact           243       243      0.00           -          -
    Tent  Four nights  approximate      54        27    134.17      562.50          -

    Largest differences

    1. Tent, Four nights: the channel is 562.50 under the lodge
       2 adults and 1 child (aged 17), 4 nights from 2027-03-04

       Lodge    2027-03-04  2 adults                3 × 600.00  1,800.00
                            child aged 17           3 × 150.00    450.00
                            park fees               3 × 240.00    720.00
                2027-03-07  2 adults                1 × 800.00    800.00
                            child aged 17           1 × 200.00    200.00
                            park fees               1 × 240.00    240.00
                            total                               4,210.00
       Channel  2027-03-04  room for 2 adults       3 × 650.00  1,950.00
                            1 child aged 3 to 17    3 × 152.50    457.50
                2027-03-07  room for 2 adults     1 × 1,000.00  1,000.00
                            1 child aged 3 to 17    1 × 240.00    240.00
                            total                               3,647.50
    """
  expect output.rows() == [
    "Tent,Standard,1,2027-03-01,2027-03-06,USD,480.00,800.00,0.00,190.00",
    "Tent,Standard,1,2027-03-07,2027-03-09,USD,600.00,1000.00,0.00,240.00",
    "Tent,Standard,1,2027-03-11,2027-03-12,USD,600.00,1000.00,0.00,240.00",
    "Tent,Four nights,4,2027-03-01,2027-03-06,USD,385.00,650.00,0.00,152.50",
    "Tent,Four nights,4,2027-03-07,2027-03-09,USD,600.00,1000.00,0.00,240.00",
    "Tent,Four nights,4,2027-03-11,2027-03-12,USD,600.00,1000.00,0.00,240.00",
  ]
}

test "a teenager's higher park fee raises the price for two, but not for one" with scenarios {
  var lodge = banded_camp([11], percents: [(11, 50)], fees: [(11, 40), (15, 130)])
  lodge.rooms[0].rates["Low"] = Rate { sharing: 300, single_supplement: 300, minimum: 590 }
  output = output_for(lodge, "-n 0")
  expect output.report() == """
    Mara Camp, in USD with park fees included
    Checked stays of up to 4 nights, from every open date:
      Tent: 5 parties on each of 18 stays

    Room  Plan      Result       Quotes  Matching  Mean gap  Most under  Most over
    Tent  Standard  approximate      90        36     22.23       40.00      80.00
    """
  expect output.rows() == ["Tent,Standard,1,2027-03-01,2027-03-06,USD,700.00,820.00,190.00"]
}

test "child_up_to_age and included_guests are refused beside age bands" with scenarios {
  (before, field, path) = each(
    (`"plans"`, `"child_up_to_age":11`, "channel.child_up_to_age"),
    (`"max_guests":3`, `"included_guests":2`, "rooms[1].included_guests"),
  )
  with_tool(() => {
    write_file("lodge.json", json.encode(tent_and_cottage()).replace(before, "{field},{before}"))
    expect run_command("lodge.json --out rates.csv")
      == refusal(1, "in the tariff, \"{path}\": can't be used with age_bands")
  })
}
