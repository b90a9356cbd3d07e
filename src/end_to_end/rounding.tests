// What the command writes and reports when the channel has `round_to`.
import server/scenarios { run_command, write_file }
import ../samples { banded_camp, low_season, mara_json, march, with_step }
import ../tariff { ChildBand, FeeBand, Offer, Plan, Rate, Room, Season, Step, Tariff }
import ./command { output_for, refusal, with_tool }

fn rounded_banded_camp(step: Step, rate: Rate) -> Tariff {
  var lodge = banded_camp([2, 11], percents: [(2, 0), (11, 50)], fees: [(2, 0), (11, 40)])
  lodge.rooms[0].rates["Low"] = rate
  with_step(lodge, step)
}

fn rounded_flat_camp(step: Step, rate: Rate) -> Tariff {
  var lodge = Tariff { ..low_season(), child_bands: [ChildBand { up_to_age: 11, percent: 50 }] }
  lodge.park_fees[0].children = [FeeBand { up_to_age: 11, fee: 40 }]
  lodge.rooms[0].rates["Low"] = rate
  with_step(lodge, step)
}

test "an offer's prices are rounded, and a plan that was round stays exact" with scenarios {
  var lodge = rounded_banded_camp(5, Rate { sharing: 310, single_supplement: 80, minimum: 150 })
  lodge.offers = [Offer { name: "Stay 3, pay 2", stay: 3, pay: 2, dates: [march(1, 6)] }]
  lodge.channel.plans.push(Plan { name: "Three nights", min_stay: 3 })
  lodge.check_up_to_nights = 3
  output = output_for(lodge, "-n 0")
  expect output.report() == """
    Mara Camp, in USD with park fees included
    Checked stays of up to 3 nights, from every open date:
      Tent: 5 parties on each of 15 stays

    Room  Plan          Result       Quotes  Matching  Mean gap  Most under  Most over
    Tent  Standard      exact            55        55      0.00           -          -
    Tent  Three nights  approximate      20         8      3.00           -       5.00
    """
  expect output.rows() == [
    "Tent,Standard,1,2027-03-01,2027-03-06,USD,490.00,820.00,0.00,195.00",
    "Tent,Three nights,3,2027-03-01,2027-03-06,USD,360.00,615.00,0.00,145.00",
  ]
}

test "the channel's bill has the rounded prices, and the lodge's doesn't" with scenarios {
  lodge = rounded_flat_camp(5, Rate { sharing: 305, single_supplement: 82.49, minimum: 200 })
  output = output_for(lodge, "-n 1")
  expect output.report() == """
    Mara Camp, in USD with park fees included
    Checked stays of up to 4 nights, from every open date:
      Tent: 4 parties on each of 18 stays

    Room  Plan      Result       Quotes  Matching  Mean gap  Most under  Most over
    Tent  Standard  approximate      72        36      1.39        9.96       0.04

    Largest differences

    1. Tent, Standard: the channel is 9.96 under the lodge
       1 adult, 4 nights from 2027-03-01 or 2 other dates

       Lodge    2027-03-01  1 adult            4 × 305.00  1,220.00
                            single supplement   4 × 82.49    329.96
                            park fees          4 × 100.00    400.00
                            total                          1,949.96
       Channel  2027-03-01  room for 1 guest   4 × 485.00  1,940.00
                            total                          1,940.00
    """
  expect output.rows() == ["Tent,Standard,1,2027-03-01,2027-03-06,1,USD,485.00,325.00,195.00"]
}

test "seasons whose rounded prices are equal are joined" with scenarios {
  var lodge = rounded_banded_camp(10, Rate { sharing: 299, single_supplement: 80, minimum: 200 })
  lodge.seasons = [
    Season { name: "Low", dates: [march(1, 3)] },
    Season { name: "Mid", dates: [march(4, 6)] },
  ]
  lodge.rooms[0].rates["Mid"] = Rate { sharing: 302, single_supplement: 80, minimum: 200 }
  output = output_for(lodge, "-n 0")
  expect output.report() == """
    Mara Camp, in USD with park fees included
    Checked stays of up to 4 nights, from every open date:
      Tent: 5 parties on each of 18 stays

    Room  Plan      Result       Quotes  Matching  Mean gap  Most under  Most over
    Tent  Standard  approximate      90         5      3.50       12.00       6.00
    """
  expect output.rows() == ["Tent,Standard,1,2027-03-01,2027-03-06,USD,480.00,800.00,0.00,190.00"]
}

test "shillings are rounded to the largest step" with scenarios {
  var lodge =
    rounded_banded_camp(1000, Rate { sharing: 38_700, single_supplement: 9000, minimum: 20_000 })
  lodge.currency = "KES"
  lodge.park_fees[0].adult = 4500
  lodge.park_fees[0].children[1].fee = 2000
  output = output_for(lodge, "-n 0")
  expect output.report() == """
    Mara Camp, in KES with park fees included
    Checked stays of up to 4 nights, from every open date:
      Tent: 5 parties on each of 18 stays

    Room  Plan      Result       Quotes  Matching  Mean gap  Most under  Most over
    Tent  Standard  approximate      90         0    777.78    2,200.00          -
    """
  expect output.rows()
    == ["Tent,Standard,1,2027-03-01,2027-03-06,KES,52000.00,86000.00,0.00,21000.00"]
}

test "a step can be less than 1.00, and each price is rounded on its own" with scenarios {
  lodge = rounded_flat_camp(0.50, Rate { sharing: 300.60, single_supplement: 80.20, minimum: 200 })
  output = output_for(lodge, "-n 0")
  expect output.report() == """
    Mara Camp, in USD with park fees included
    Checked stays of up to 4 nights, from every open date:
      Tent: 4 parties on each of 18 stays

    Room  Plan      Result       Quotes  Matching  Mean gap  Most under  Most over
    Tent  Standard  approximate      72         0      0.67           -       1.60
    """
  expect output.rows() == ["Tent,Standard,1,2027-03-01,2027-03-06,1,USD,481.00,320.50,190.50"]
}

test "a room price is rounded up if the nearest multiple is below the minimum" with scenarios {
  // A lone adult's 482 would go to 480, and leave the lodge 380.
  rate = Rate { sharing: 300, single_supplement: 82, minimum: 381 }
  expect output_for(rounded_flat_camp(5, rate)).csv.ends_with(",USD,485.00,320.00,190.00\n")
  expect output_for(rounded_banded_camp(5, rate)).csv.ends_with(",USD,485.00,800.00,0.00,190.00\n")
}

test "a charge is rounded up if the nearest multiple is below a park fee" with scenarios {
  // A child's 190 would go to 0, though the park asks for 40.
  rate = Rate { sharing: 300, single_supplement: 80, minimum: 200 }
  expect output_for(rounded_flat_camp(400, rate)).csv.ends_with(",USD,400.00,400.00,400.00\n")
  expect output_for(rounded_banded_camp(400, rate)).csv
    .ends_with(",USD,400.00,800.00,0.00,400.00\n")
}

test "a minimum and a child's fee are both rounded up, and the report shows it" with scenarios {
  var lodge = with_step(banded_camp([17], percents: [(17, 0)], fees: [(17, 42)]), 5)
  lodge.rooms[0].rates["Low"] = Rate { sharing: 301, single_supplement: 81, minimum: 381 }
  output = output_for(lodge, "-n 3")
  expect output.report() == """
    Mara Camp, in USD with park fees included
    Checked stays of up to 4 nights, from every open date:
      Tent: 3 parties on each of 18 stays

    Room  Plan      Result       Quotes  Matching  Mean gap  Most under  Most over
    Tent  Standard  approximate      54         0      8.15        8.00      24.00

    Largest differences

    1. Tent, Standard: the channel is 24.00 over the lodge
       1 adult and 1 child (aged 17), 4 nights from 2027-03-01 or 2 other dates

       Lodge    2027-03-01  1 adult               4 × 301.00  1,204.00
                            single supplement      4 × 81.00    324.00
                            child aged 17           4 × 0.00      0.00
                            park fees             4 × 142.00    568.00
                            total                             2,096.00
       Channel  2027-03-01  room for 1 adult      4 × 485.00  1,940.00
                            1 child aged 0 to 17   4 × 45.00    180.00
                            total                             2,120.00

    2. Tent, Standard: the channel is 8.00 under the lodge
       2 adults, 4 nights from 2027-03-01 or 2 other dates

       Lodge    2027-03-01  2 adults           4 × 602.00  2,408.00
                            park fees          4 × 200.00    800.00
                            total                          3,208.00
       Channel  2027-03-01  room for 2 adults  4 × 800.00  3,200.00
                            total                          3,200.00
    """
  expect output.rows() == ["Tent,Standard,1,2027-03-01,2027-03-06,USD,485.00,800.00,45.00"]
}

test "a bad step is refused by name" with scenarios {
  (step, message) = each(
    ("0", `"channel.round_to": must be 0.01 to 1000`),
    ("-5", `"channel.round_to": must be 0.01 to 1000`),
    ("1000.01", `"channel.round_to": must be 0.01 to 1000`),
    ("0.005", `"channel.round_to": must have at most 2 digits after the point`),
    ("null", `"channel.round_to": is null`),
  )
  with_tool(() => {
    write_file("mara.json", mara_json().replace(`"plans"`, "\"round_to\": {step}, \"plans\""))
    expect run_command("mara.json --out rates.csv") == refusal(1, "in the tariff, {message}")
  })
}
