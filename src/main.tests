// These tests run the real main on a simulated machine.
import json
import server/scenarios { CommandResult, check_all_or_nothing, read_file, run_command, write_file }
import ./against_model { expect_agreement }
import ./model
import ./money { Money }
import ./random_tariffs { draw_banded_tariff, draw_step, draw_tariff, with_crowded_offers }
import ./samples {
  banded_camp, banded_mara, bands_ending, dates, four_for_three, low_season, mara, mara_json, march,
  plain_camp, plain_room, tent, with_step, without_bands,
}
import ./tariff { ChildBand, FeeBand, Nights, Offer, Plan, Rate, Room, Season, Step, Tariff }

fn with_tool(scene: fn()) {
  scenarios.run(
    main,
    autostart: false,
    files: [("mara.json", mara_json()), ("rates.csv", "old")],
    scene,
  )
}

fn refusal(exit_code: u8, message: Str) -> CommandResult {
  CommandResult { exit_code, stderr: "lodge-rates: {message}\n" }
}

test "the rate plans are written as CSV" with scenarios {
  with_tool(() => {
    write_file("mara.json", mara_json().replace("Safari Tent", "Tent, river view"))
    expect run_command("mara.json {each("--out", "-o")} rates.csv").exit_code == 0

    sheet = read_file("rates.csv") else panic("there are no rates")
    expect sheet.lines()[..2] == [
      "room,plan,min_stay,from,to,included_guests,currency,room_price,extra_adult,extra_child",
      `"Tent, river view",Standard,1,2027-01-04,2027-03-31,1,USD,590.00,370.00,190.00`,
    ]
  })
}

// What a run wrote to its file, and what it printed.
data Output { csv: Text = "", stdout: Text = "" }

fn Output.header(self) -> Str { @csv.lines()[0] }

fn Output.rows(self) -> List<Str> { copy @csv.lines()[1..] }

// The last newline is left out, as it is in a string of several lines.
fn Output.report(self) -> Str {
  @stdout.strip_suffix("\n") else panic("the report is cut short")
}

fn Output.warnings(self) -> Str { @stdout.split_text("\n\n")[1] }

// Runs the command on the tariff, and expects it to succeed.
fn output_for(lodge: Tariff, options: Str = "") -> Output {
  var output = Output {}
  with_tool(() => {
    write_file("lodge.json", json.encode(lodge))
    ran = run_command("lodge.json --out rates.csv {options}")
    expect ran.exit_code == 0 and ran.stderr == ""

    csv = read_file("rates.csv") else panic("there are no rates")
    output = Output { csv, stdout: ran.stdout }
  })

  output
}

fn expect_model_agrees(lodge: Tariff, options: Str, examples: Size) {
  output = output_for(lodge, options)
  unrounded = if lodge.channel.round_to is none {
    output
  } else {
    output_for(with_step(lodge, none))
  }

  expect_agreement(lodge, examples, unrounded.csv, output.csv, output.stdout)
}

test "the example agrees with the slow model, whatever --examples asks for" with scenarios {
  (options, examples) = each(("", 3), ("--examples 0", 0), ("-n 1", 1), ("--examples 99", 99))
  expect_model_agrees(mara(), options, examples)
}

test "any tariff's plans and report agree with the slow model" (seed: u64) with scenarios {
  expect_model_agrees(draw_tariff(seed), "--examples 99", 99)
}

test "the example with age bands agrees with the slow model" with scenarios {
  expect_model_agrees(banded_mara(), "--examples 99", 99)
}

test "any tariff with age bands agrees with the slow model" (seed: u64) with scenarios {
  expect_model_agrees(draw_banded_tariff(seed), "--examples 99", 99)
}

test "both examples agree with the slow model when they're rounded" with scenarios {
  expect_model_agrees(with_step(each(mara(), banded_mara()), 20), "--examples 99", 99)
}

test "any tariff with a step agrees with the slow model" (seed: u64) with scenarios {
  expect_model_agrees(with_step(draw_tariff(seed), draw_step(seed)), "--examples 99", 99)
}

test "any tariff with age bands and a step agrees with the slow model" (seed: u64) with scenarios {
  expect_model_agrees(with_step(draw_banded_tariff(seed), draw_step(seed)), "--examples 99", 99)
}

test "any tariff with crowded offers agrees with the slow model" (seed: u64) with scenarios {
  lodge = each(draw_tariff(seed), draw_banded_tariff(seed))
  expect_model_agrees(with_crowded_offers(lodge, seed), "--examples 99", 99)
}

test "a bad tariff leaves the old rates alone" with scenarios {
  with_tool(() => {
    write_file("mara.json", mara_json().replace("2027-06-30", "2027-06-29"))
    expect run_command("mara.json --out rates.csv")
      == refusal(1, "in the tariff, 2027-06-30 has no park fees")
    expect read_file("rates.csv") == "old"
  })
}

test "files that can't be used are reported" with scenarios {
  with_tool(() => {
    expect run_command("x --out rates.csv") == refusal(2, `"x": no such file or folder`)
    expect run_command("mara.json --out ./mara.json")
      == refusal(2, "--out would overwrite the tariff")
    expect run_command("mara.json --out x/rates.csv")
      == refusal(3, `couldn't write the rate plans: "x/rates.csv": no such file or folder`)
  })
}

test "a bad number of examples is refused, and nothing is written" with scenarios {
  with_tool(() => {
    ran = run_command("mara.json --out rates.csv --examples {each("-1", "all")}")
    expect ran.exit_code == 2 and ran.stdout == "" and ran.stderr.contains("--examples")
    expect read_file("rates.csv") == "old"
  })
}

test "whatever fails, the file has the old rates or all of the new ones" with scenarios {
  with_tool(() => {
    // The command runs many times, so the lodge is only open for a few nights.
    write_file(
      "mara.json",
      mara_json().replace("2027-04-19", "2027-01-06").replace("2027-05-16", "2027-12-18"),
    )
    check_all_or_nothing("mara.json --out rates.csv")
  })
}

test "a minimum of 2,500 for 250 is warned of, and the plan is still exact" with scenarios {
  lodge = low_season(minimum: 2500)
  output = output_for(lodge, "-n 0")
  expect output.report() == """
    Mara Camp, in USD with park fees included
    Checked stays of up to 4 nights, from every open date:
      Tent: 4 parties on each of 18 stays

    Warnings
      Tent, Low: the minimum of 2,500.00 is above the lowest rate, 380.00

    Room  Plan      Result  Quotes  Matching  Mean gap  Most under  Most over
    Tent  Standard  exact       72        72      0.00           -          -
    """
  expect output.rows() == ["Tent,Standard,1,2027-03-01,2027-03-06,1,USD,2600.00,100.00,100.00"]
}

test "an equal minimum, a closed season and a closed gap get no warning" with scenarios {
  lodge = Tariff {
    ..low_season(),
    seasons: [
      Season { name: "Low", dates: [march(1, 4)] },
      Season { name: "Rains", dates: [march(5, 6)] },
      Season { name: "High", dates: [march(9, 12)] },
    ],
    closed: [march(5, 6), march(7, 8)],
    rooms: [
      tent([
        ("Low", Rate { sharing: 300, single_supplement: 80, minimum: 380 }),
        ("Rains", Rate { sharing: 200, single_supplement: 0, minimum: 900 }),
        ("High", Rate { sharing: 400, single_supplement: 100, minimum: 450 }),
      ]),
    ],
  }

  output = output_for(lodge, "-n 0")
  expect output.report() == """
    Mara Camp, in USD with park fees included
    Checked stays of up to 4 nights, from every open date:
      Tent: 4 parties on each of 20 stays

    Room  Plan      Result  Quotes  Matching  Mean gap  Most under  Most over
    Tent  Standard  exact       80        80      0.00           -          -
    """
  expect output.rows() == [
    "Tent,Standard,1,2027-03-01,2027-03-04,1,USD,480.00,320.00,320.00",
    "Tent,Standard,1,2027-03-09,2027-03-12,1,USD,600.00,400.00,400.00",
  ]
}

test "minimums are warned of by room and season, against the parties that fit" with scenarios {
  low = Rate { sharing: 100, single_supplement: 150, minimum: 220 }
  high = Rate { sharing: 400, single_supplement: 100, minimum: 500.01 }
  hide = tent([("Low", low), ("High", Rate { ..high, minimum: 600 })])
  lodge = Tariff {
    ..low_season(),
    seasons: [
      Season { name: "High", dates: [march(4, 6)] },
      Season { name: "Low", dates: [march(1, 3)] },
    ],
    rooms: [
      tent([("Low", low), ("High", high)]),
      Room { ..hide, name: "Hide", max_guests: 1, max_adults: 1 },
    ],
  }

  output = output_for(lodge, "-n 0")
  expect output.report() == """
    Mara Camp, in USD with park fees included
    Checked stays of up to 4 nights, from every open date:
      Tent: 4 parties on each of 18 stays
      Hide: 1 party on each of 18 stays

    Warnings
      Tent, High: the minimum of 500.01 is above the lowest rate, 500.00
      Tent, Low: the minimum of 220.00 is above the lowest rate, 200.00
      Hide, High: the minimum of 600.00 is above the lowest rate, 500.00

    Room  Plan      Result       Quotes  Matching  Mean gap  Most under  Most over
    Tent  Standard  approximate      72        30     33.34           -     150.00
    Hide  Standard  approximate      18        12     16.67           -      90.00
    """
  expect output.rows() == [
    "Tent,Standard,1,2027-03-01,2027-03-03,1,USD,350.00,100.00,100.00",
    "Tent,Standard,1,2027-03-04,2027-03-06,1,USD,600.01,399.99,399.99",
    "Hide,Standard,1,2027-03-01,2027-03-03,1,USD,350.00,100.00,100.00",
    "Hide,Standard,1,2027-03-04,2027-03-06,1,USD,700.00,100.00,100.00",
  ]
}

test "an offer's range in last year is warned of, though another earns it" with scenarios {
  var lodge = low_season()
  lodge.offers = [four_for_three([march(1, 6), dates("2026-03-20", "2026-03-31")])]
  lodge.channel.plans.push(Plan { name: "Four nights", min_stay: 4 })
  output = output_for(lodge, "-n 0")
  expect output.report() == """
    Mara Camp, in USD with park fees included
    Checked stays of up to 4 nights, from every open date:
      Tent: 4 parties on each of 18 stays

    Warnings
      Stay 4, pay 3: no open date from 2026-03-20 to 2026-03-31

    Room  Plan         Result  Quotes  Matching  Mean gap  Most under  Most over
    Tent  Standard     exact       60        60      0.00           -          -
    Tent  Four nights  exact       12        12      0.00           -          -
    """
  expect output.rows() == [
    "Tent,Standard,1,2027-03-01,2027-03-06,1,USD,480.00,320.00,320.00",
    "Tent,Four nights,4,2027-03-01,2027-03-06,1,USD,385.00,265.00,265.00",
  ]
}

test "an offer that's cut by a closure, has no dates or is all closed is unearned" with scenarios {
  lodge = Tariff {
    ..low_season(),
    seasons: [Season { name: "Low", dates: [march(1, 7)] }],
    closed: [march(4, 4)],
    offers: [
      four_for_three([march(1, 7)]),
      Offer { name: "Weekend", stay: 2, pay: 1, dates: [] },
      Offer { name: "Fly-in", stay: 3, pay: 2, dates: [march(4, 4)] },
    ],
  }

  output = output_for(lodge, "-n 0")
  expect output.report() == """
    Mara Camp, in USD with park fees included
    Checked stays of up to 4 nights, from every open date:
      Tent: 4 parties on each of 12 stays

    Warnings
      Stay 4, pay 3: no checked stay earns it
      Weekend: no checked stay earns it
      Fly-in: no open date from 2027-03-04 to 2027-03-04
      Fly-in: no checked stay earns it

    Room  Plan      Result  Quotes  Matching  Mean gap  Most under  Most over
    Tent  Standard  exact       48        48      0.00           -          -
    """
  expect output.rows() == [
    "Tent,Standard,1,2027-03-01,2027-03-03,1,USD,480.00,320.00,320.00",
    "Tent,Standard,1,2027-03-05,2027-03-07,1,USD,480.00,320.00,320.00",
  ]
}

test "a closure outside the seasons is warned of, but not one that overlaps them" with scenarios {
  lodge = Tariff {
    ..low_season(),
    closed: [dates("2026-03-03", "2026-03-04"), march(6, 9), march(7, 9)],
  }

  output = output_for(lodge, "-n 0")
  expect output.report() == """
    Mara Camp, in USD with park fees included
    Checked stays of up to 4 nights, from every open date:
      Tent: 4 parties on each of 14 stays

    Warnings
      Closed from 2026-03-03 to 2026-03-04: outside the seasons
      Closed from 2027-03-07 to 2027-03-09: outside the seasons

    Room  Plan      Result  Quotes  Matching  Mean gap  Most under  Most over
    Tent  Standard  exact       56        56      0.00           -          -
    """
  expect output.rows() == ["Tent,Standard,1,2027-03-01,2027-03-05,1,USD,480.00,320.00,320.00"]
}

test "minimums come before offers and closures, however few examples are asked for" with scenarios {
  lodge = Tariff {
    ..low_season(minimum: 400),
    child_bands: [ChildBand { up_to_age: 5, percent: 0 }],
    offers: [four_for_three([dates("2026-03-01", "2026-03-06")])],
    closed: [dates("2028-03-03", "2028-03-04")],
  }

  output = output_for(lodge, "-n 1")
  expect output.report() == """
    Mara Camp, in USD with park fees included
    Checked stays of up to 4 nights, from every open date:
      Tent: 5 parties on each of 18 stays

    Warnings
      Tent, Low: the minimum of 400.00 is above the lowest rate, 380.00
      Stay 4, pay 3: no open date from 2026-03-01 to 2026-03-06
      Stay 4, pay 3: no checked stay earns it
      Closed from 2028-03-03 to 2028-03-04: outside the seasons

    Room  Plan      Result       Quotes  Matching  Mean gap  Most under  Most over
    Tent  Standard  approximate      90        72     88.89      800.00          -

    Largest differences

    1. Tent, Standard: the channel is 800.00 under the lodge
       1 adult and 1 child (aged 11), 4 nights from 2027-03-01 or 2 other dates

       Lodge    2027-03-01  1 adult           4 × 300.00  1,200.00
                            child aged 11     4 × 300.00  1,200.00
                            park fees         4 × 200.00    800.00
                            total                         3,200.00
       Channel  2027-03-01  room for 1 guest  4 × 500.00  2,000.00
                            1 extra child     4 × 100.00    400.00
                            total                         2,400.00
    """
  expect output.rows() == ["Tent,Standard,1,2027-03-01,2027-03-06,1,USD,500.00,300.00,100.00"]
}

fn tent_and_cottage() -> Tariff {
  var lodge = banded_camp([2, 11], percents: [(2, 0), (11, 50)], fees: [(2, 0), (11, 40)])
  var cottage = Room { ..lodge.rooms[0], name: "Cottage", max_guests: 3 }
  cottage.rates["Low"] = Rate { sharing: 400, single_supplement: 100, minimum: 300 }
  lodge.rooms.push(cottage)
  lodge
}

test "bands that follow the lodge's are exact, and unused cells are empty" with scenarios {
  lodge = tent_and_cottage()
  output = output_for(lodge, "-n 3")
  expect output.report() == """
    Mara Camp, in USD with park fees included
    Checked stays of up to 4 nights, from every open date:
      Tent: 5 parties on each of 18 stays
      Cottage: 14 parties on each of 18 stays

    Room     Plan      Result  Quotes  Matching  Mean gap  Most under  Most over
    Tent     Standard  exact       90        90      0.00           -          -
    Cottage  Standard  exact      252       252      0.00           -          -
    """
  expect output.header()
    == "room,plan,min_stay,from,to,currency,adults_1,adults_2,adults_3,child_0_2,child_3_11"
  expect output.rows() == [
    "Tent,Standard,1,2027-03-01,2027-03-06,USD,480.00,800.00,,0.00,190.00",
    "Cottage,Standard,1,2027-03-01,2027-03-06,USD,600.00,1000.00,1500.00,0.00,240.00",
  ]
}

test "a band that's half free gets the higher of its two middle charges" with scenarios {
  var lodge = banded_camp([5, 17], percents: [(2, 0), (17, 50)], fees: [(2, 0), (17, 40)])
  lodge.rooms = [Room { ..lodge.rooms[0], max_guests: 3, max_adults: 1 }]
  output = output_for(lodge, "-n 3")
  expect output.report() == """
    Mara Camp, in USD with park fees included
    Checked stays of up to 4 nights, from every open date:
      Tent: 10 parties on each of 18 stays

    Room  Plan      Result       Quotes  Matching  Mean gap  Most under  Most over
    Tent  Standard  approximate     180       108    211.12           -   1,520.00

    Largest differences

    1. Tent, Standard: the channel is 1,520.00 over the lodge
       1 adult and 2 children (aged 2, 2), 4 nights from 2027-03-01 or 2 other dates

       Lodge    2027-03-01  1 adult                 4 × 300.00  1,200.00
                            single supplement        4 × 80.00    320.00
                            child aged 2              4 × 0.00      0.00
                            child aged 2              4 × 0.00      0.00
                            park fees               4 × 100.00    400.00
                            total                               1,920.00
       Channel  2027-03-01  room for 1 adult        4 × 480.00  1,920.00
                            2 children aged 0 to 5  4 × 380.00  1,520.00
                            total                               3,440.00
    """
  expect output.rows() == ["Tent,Standard,1,2027-03-01,2027-03-06,USD,480.00,190.00,190.00"]
}

test "an adult beyond max_adults is priced as a child of 17" with scenarios {
  var lodge =
    banded_camp([2, 11], percents: [(2, 0), (11, 50), (15, 60)], fees: [(2, 0), (11, 40), (17, 80)])
  lodge.rooms[0].max_guests = 3
  output = output_for(lodge, "-n 1")
  expect output.report() == """
    Mara Camp, in USD with park fees included
    Checked stays of up to 4 nights, from every open date:
      Tent: 20 parties on each of 18 stays

    Room  Plan      Result       Quotes  Matching  Mean gap  Most under  Most over
    Tent  Standard  approximate     360       180     77.78           -     720.00

    Largest differences

    1. Tent, Standard: the channel is 720.00 over the lodge
       1 adult and 2 children (aged 15, 15), 4 nights from 2027-03-01 or 2 other dates

       Lodge    2027-03-01  1 adult              4 × 300.00  1,200.00
                            single supplement     4 × 80.00    320.00
                            child aged 15        4 × 180.00    720.00
                            child aged 15        4 × 180.00    720.00
                            park fees            4 × 260.00  1,040.00
                            total                            4,000.00
       Channel  2027-03-01  room for 3 adults  4 × 1,180.00  4,720.00
                            total                            4,720.00
    """
  expect output.rows()
    == ["Tent,Standard,1,2027-03-01,2027-03-06,USD,480.00,800.00,1180.00,0.00,190.00"]
}

test "a charge covers its band's highest fee, and allows for a raised room price" with scenarios {
  var lodge = banded_camp([8, 9], percents: [(8, 0), (9, 50)], fees: [(6, 0), (9, 40)])
  lodge.rooms[0].rates["Low"] = Rate { sharing: 300, single_supplement: 80, minimum: 450 }
  output = output_for(lodge, "-n 3")
  expect output.report() == """
    Mara Camp, in USD with park fees included
    Checked stays of up to 4 nights, from every open date:
      Tent: 6 parties on each of 18 stays

    Warnings
      Tent, Low: the minimum of 450.00 is above the lowest rate, 380.00

    Room  Plan      Result       Quotes  Matching  Mean gap  Most under  Most over
    Tent  Standard  approximate     108        90     14.82           -     160.00

    Largest differences

    1. Tent, Standard: the channel is 160.00 over the lodge
       1 adult and 1 child (aged 6), 4 nights from 2027-03-01 or 2 other dates

       Lodge    2027-03-01  1 adult                4 × 300.00  1,200.00
                            single supplement       4 × 80.00    320.00
                            child aged 6             4 × 0.00      0.00
                            park fees              4 × 100.00    400.00
                            raised to the minimum                280.00
                            total                              2,200.00
       Channel  2027-03-01  room for 1 adult       4 × 550.00  2,200.00
                            1 child aged 0 to 8     4 × 40.00    160.00
                            total                              2,360.00
    """
  expect output.header()
    == "room,plan,min_stay,from,to,currency,adults_1,adults_2,child_0_8,child_9_9"
  expect output.rows() == ["Tent,Standard,1,2027-03-01,2027-03-06,USD,550.00,800.00,40.00,120.00"]
}

test "free nights are spread over the adults' prices and the bands' charges" with scenarios {
  var lodge = banded_camp([2, 17], percents: [(2, 0), (17, 50)], fees: [(2, 0), (17, 40)])
  lodge.seasons.push(Season { name: "High", dates: [march(7, 12)] })
  lodge.closed = [march(10, 10)]
  lodge.rooms[0].max_guests = 3
  lodge.rooms[0].rates["High"] = Rate { sharing: 400, single_supplement: 100, minimum: 200 }
  lodge.offers = [four_for_three([march(1, 6)])]
  lodge.channel.plans.push(Plan { name: "Four nights", min_stay: 4 })
  output = output_for(lodge, "-n 3")
  expect output.report() == """
    Mara Camp, in USD with park fees included
    Checked stays of up to 4 nights, from every open date:
      Tent: 9 parties on each of 33 stays

    Room  Plan         Result       Quotes  Matching  Mean gap  Most under  Most over
    Tent  Standard     exact           243       243      0.00           -          -
    Tent  Four nights  approximate      54        27    134.17      562.50          -

    Largest differences

    1. Tent, Four nights: the channel is 562.50 under the lodge
       2 adults and 1 child (aged 17), 4 nights from 2027-03-04

       Lodge    2027-03-04  2 adults                3 × 600.00  1,800.00
                            child aged 17           3 × 150.00    450.00
                            park fees               3 × 240.00    720.00
                2027-03-07  2 adults                1 × 800.00    800.00
                            child aged 17           1 × 200.00    200.00
                            park fees               1 × 240.00    240.00
                            total                               4,210.00
       Channel  2027-03-04  room for 2 adults       3 × 650.00  1,950.00
                            1 child aged 3 to 17    3 × 152.50    457.50
                2027-03-07  room for 2 adults     1 × 1,000.00  1,000.00
                            1 child aged 3 to 17    1 × 240.00    240.00
                            total                               3,647.50
    """
  expect output.rows() == [
    "Tent,Standard,1,2027-03-01,2027-03-06,USD,480.00,800.00,0.00,190.00",
    "Tent,Standard,1,2027-03-07,2027-03-09,USD,600.00,1000.00,0.00,240.00",
    "Tent,Standard,1,2027-03-11,2027-03-12,USD,600.00,1000.00,0.00,240.00",
    "Tent,Four nights,4,2027-03-01,2027-03-06,USD,385.00,650.00,0.00,152.50",
    "Tent,Four nights,4,2027-03-07,2027-03-09,USD,600.00,1000.00,0.00,240.00",
    "Tent,Four nights,4,2027-03-11,2027-03-12,USD,600.00,1000.00,0.00,240.00",
  ]
}

test "a teenager's higher park fee raises the price for two, but not for one" with scenarios {
  var lodge = banded_camp([11], percents: [(11, 50)], fees: [(11, 40), (15, 130)])
  lodge.rooms[0].rates["Low"] = Rate { sharing: 300, single_supplement: 300, minimum: 590 }
  output = output_for(lodge, "-n 0")
  expect output.report() == """
    Mara Camp, in USD with park fees included
    Checked stays of up to 4 nights, from every open date:
      Tent: 5 parties on each of 18 stays

    Room  Plan      Result       Quotes  Matching  Mean gap  Most under  Most over
    Tent  Standard  approximate      90        36     22.23       40.00      80.00
    """
  expect output.rows() == ["Tent,Standard,1,2027-03-01,2027-03-06,USD,700.00,820.00,190.00"]
}

test "child_up_to_age and included_guests are refused beside age bands" with scenarios {
  (before, field, path) = each(
    (`"plans"`, `"child_up_to_age":11`, "channel.child_up_to_age"),
    (`"max_guests":3`, `"included_guests":2`, "rooms[1].included_guests"),
  )
  with_tool(() => {
    write_file("lodge.json", json.encode(tent_and_cottage()).replace(before, "{field},{before}"))
    expect run_command("lodge.json --out rates.csv")
      == refusal(1, "in the tariff, \"{path}\": can't be used with age_bands")
  })
}

fn rounded_banded_camp(step: Step, rate: Rate) -> Tariff {
  var lodge = banded_camp([2, 11], percents: [(2, 0), (11, 50)], fees: [(2, 0), (11, 40)])
  lodge.rooms[0].rates["Low"] = rate
  with_step(lodge, step)
}

fn rounded_flat_camp(step: Step, rate: Rate) -> Tariff {
  var lodge = Tariff { ..low_season(), child_bands: [ChildBand { up_to_age: 11, percent: 50 }] }
  lodge.park_fees[0].children = [FeeBand { up_to_age: 11, fee: 40 }]
  lodge.rooms[0].rates["Low"] = rate
  with_step(lodge, step)
}

test "an offer's prices are rounded, and a plan that was round stays exact" with scenarios {
  var lodge = rounded_banded_camp(5, Rate { sharing: 310, single_supplement: 80, minimum: 150 })
  lodge.offers = [Offer { name: "Stay 3, pay 2", stay: 3, pay: 2, dates: [march(1, 6)] }]
  lodge.channel.plans.push(Plan { name: "Three nights", min_stay: 3 })
  lodge.check_up_to_nights = 3
  output = output_for(lodge, "-n 0")
  expect output.report() == """
    Mara Camp, in USD with park fees included
    Checked stays of up to 3 nights, from every open date:
      Tent: 5 parties on each of 15 stays

    Room  Plan          Result       Quotes  Matching  Mean gap  Most under  Most over
    Tent  Standard      exact            55        55      0.00           -          -
    Tent  Three nights  approximate      20         8      3.00           -       5.00
    """
  expect output.rows() == [
    "Tent,Standard,1,2027-03-01,2027-03-06,USD,490.00,820.00,0.00,195.00",
    "Tent,Three nights,3,2027-03-01,2027-03-06,USD,360.00,615.00,0.00,145.00",
  ]
}

test "the channel's bill has the rounded prices, and the lodge's doesn't" with scenarios {
  lodge = rounded_flat_camp(5, Rate { sharing: 305, single_supplement: 82.49, minimum: 200 })
  output = output_for(lodge, "-n 1")
  expect output.report() == """
    Mara Camp, in USD with park fees included
    Checked stays of up to 4 nights, from every open date:
      Tent: 4 parties on each of 18 stays

    Room  Plan      Result       Quotes  Matching  Mean gap  Most under  Most over
    Tent  Standard  approximate      72        36      1.39        9.96       0.04

    Largest differences

    1. Tent, Standard: the channel is 9.96 under the lodge
       1 adult, 4 nights from 2027-03-01 or 2 other dates

       Lodge    2027-03-01  1 adult            4 × 305.00  1,220.00
                            single supplement   4 × 82.49    329.96
                            park fees          4 × 100.00    400.00
                            total                          1,949.96
       Channel  2027-03-01  room for 1 guest   4 × 485.00  1,940.00
                            total                          1,940.00
    """
  expect output.rows() == ["Tent,Standard,1,2027-03-01,2027-03-06,1,USD,485.00,325.00,195.00"]
}

test "seasons whose rounded prices are equal are joined" with scenarios {
  var lodge = rounded_banded_camp(10, Rate { sharing: 299, single_supplement: 80, minimum: 200 })
  lodge.seasons = [
    Season { name: "Low", dates: [march(1, 3)] },
    Season { name: "Mid", dates: [march(4, 6)] },
  ]
  lodge.rooms[0].rates["Mid"] = Rate { sharing: 302, single_supplement: 80, minimum: 200 }
  output = output_for(lodge, "-n 0")
  expect output.report() == """
    Mara Camp, in USD with park fees included
    Checked stays of up to 4 nights, from every open date:
      Tent: 5 parties on each of 18 stays

    Room  Plan      Result       Quotes  Matching  Mean gap  Most under  Most over
    Tent  Standard  approximate      90         5      3.50       12.00       6.00
    """
  expect output.rows() == ["Tent,Standard,1,2027-03-01,2027-03-06,USD,480.00,800.00,0.00,190.00"]
}

test "shillings are rounded to the largest step" with scenarios {
  var lodge =
    rounded_banded_camp(1000, Rate { sharing: 38_700, single_supplement: 9000, minimum: 20_000 })
  lodge.currency = "KES"
  lodge.park_fees[0].adult = 4500
  lodge.park_fees[0].children[1].fee = 2000
  output = output_for(lodge, "-n 0")
  expect output.report() == """
    Mara Camp, in KES with park fees included
    Checked stays of up to 4 nights, from every open date:
      Tent: 5 parties on each of 18 stays

    Room  Plan      Result       Quotes  Matching  Mean gap  Most under  Most over
    Tent  Standard  approximate      90         0    777.78    2,200.00          -
    """
  expect output.rows()
    == ["Tent,Standard,1,2027-03-01,2027-03-06,KES,52000.00,86000.00,0.00,21000.00"]
}

test "a step can be less than 1.00, and each price is rounded on its own" with scenarios {
  lodge = rounded_flat_camp(0.50, Rate { sharing: 300.60, single_supplement: 80.20, minimum: 200 })
  output = output_for(lodge, "-n 0")
  expect output.report() == """
    Mara Camp, in USD with park fees included
    Checked stays of up to 4 nights, from every open date:
      Tent: 4 parties on each of 18 stays

    Room  Plan      Result       Quotes  Matching  Mean gap  Most under  Most over
    Tent  Standard  approximate      72         0      0.67           -       1.60
    """
  expect output.rows() == ["Tent,Standard,1,2027-03-01,2027-03-06,1,USD,481.00,320.50,190.50"]
}

test "a room price is rounded up if the nearest multiple is below the minimum" with scenarios {
  // A lone adult's 482 would go to 480, and leave the lodge 380.
  rate = Rate { sharing: 300, single_supplement: 82, minimum: 381 }
  expect output_for(rounded_flat_camp(5, rate)).csv.ends_with(",USD,485.00,320.00,190.00\n")
  expect output_for(rounded_banded_camp(5, rate)).csv.ends_with(",USD,485.00,800.00,0.00,190.00\n")
}

test "a charge is rounded up if the nearest multiple is below a park fee" with scenarios {
  // A child's 190 would go to 0, though the park asks for 40.
  rate = Rate { sharing: 300, single_supplement: 80, minimum: 200 }
  expect output_for(rounded_flat_camp(400, rate)).csv.ends_with(",USD,400.00,400.00,400.00\n")
  expect output_for(rounded_banded_camp(400, rate)).csv
    .ends_with(",USD,400.00,800.00,0.00,400.00\n")
}

test "a bad step is refused by name" with scenarios {
  (step, message) = each(
    ("0", `"channel.round_to": must be 0.01 to 1000`),
    ("-5", `"channel.round_to": must be 0.01 to 1000`),
    ("1000.01", `"channel.round_to": must be 0.01 to 1000`),
    ("0.005", `"channel.round_to": must have at most 2 digits after the point`),
    ("null", `"channel.round_to": is null`),
  )
  with_tool(() => {
    write_file("mara.json", mara_json().replace(`"plans"`, "\"round_to\": {step}, \"plans\""))
    expect run_command("mara.json --out rates.csv") == refusal(1, "in the tariff, {message}")
  })
}

// A tent for one at 400, with plans from one night and from four.
fn offer_camp(offers: [Offer], longest: Nights) -> Tariff {
  var lodge = Tariff { ..plain_camp(1, longest), offers }
  lodge.channel.plans.push(Plan { name: "Four nights", min_stay: 4 })
  lodge
}

// Returns the first day, the last day and the room price of each of the longer plan's rows.
fn four_night_prices(lodge: Tariff, output: Output) -> List<(Int, Int, Money)> {
  rows = model.read_sheet(lodge, output.csv).filter(row => row.plan == "Four nights")
  rows.map(row => {
    price = Money.units(model.channel_night(lodge, row, [18]))
    (Int(row.from.day), Int(row.to.day), price)
  })
}

test "an offer's range that's too short to earn it isn't discounted" with scenarios {
  lodge = offer_camp([four_for_three([march(1, 15), march(25, 26)])], longest: 4)
  tried = each(lodge, without_bands(lodge))
  output = output_for(tried, "-n 0")
  expect output.report() == """
    Mara Camp, in USD with park fees included
    Checked stays of up to 4 nights, from every open date:
      Tent: 1 party on each of 118 stays

    Room  Plan         Result       Quotes  Matching  Mean gap  Most under  Most over
    Tent  Standard     exact            90        90      0.00           -          -
    Tent  Four nights  approximate      28        25     21.43      300.00          -
    """
  expect four_night_prices(tried, output) == [(1, 15, 300), (16, 31, 400)]
}

test "a lone night is discounted only if a stay that earns the offer reaches it" with scenarios {
  lodge = offer_camp([four_for_three([march(1, 15), march(17, 17), march(19, 19)])], longest: 5)
  tried = each(lodge, without_bands(lodge))
  output = output_for(tried, "-n 0")
  expect output.report() == """
    Mara Camp, in USD with park fees included
    Checked stays of up to 5 nights, from every open date:
      Tent: 1 party on each of 145 stays

    Room  Plan         Result       Quotes  Matching  Mean gap  Most under  Most over
    Tent  Standard     exact            90        90      0.00           -          -
    Tent  Four nights  approximate      55        32     45.10      240.00      80.00
    """
  expect four_night_prices(tried, output)
    == [(1, 15, 320), (16, 16, 400), (17, 17, 320), (18, 31, 400)]
}

test "of offers that save the same, a stay gets the one that covers more of it" with scenarios {
  offers: List<Offer> = [
    Offer { name: "Stay 3, pay 2", stay: 3, pay: 2, dates: [march(1, 7)] },
    four_for_three([march(1, 31)]),
  ]

  lodge = offer_camp(each(offers, offers.reversed()), longest: 7)
  tried = each(lodge, without_bands(lodge))
  output = output_for(tried, "-n 0")
  expect output.report() == """
    Mara Camp, in USD with park fees included
    Checked stays of up to 7 nights, from every open date:
      Tent: 1 party on each of 196 stays

    Room  Plan         Result       Quotes  Matching  Mean gap  Most under  Most over
    Tent  Standard     approximate      90        85     22.23           -     400.00
    Tent  Four nights  approximate     106         3     75.23      133.34     320.00
    """
  expect four_night_prices(tried, output) == [(1, 7, 320), (8, 31, 333.33)]
}

test "of offers that also cover as many nights, a stay gets the earlier" with scenarios {
  offers: List<Offer> = [
    Offer { name: "Later", stay: 3, pay: 2, dates: [march(3, 5)] },
    Offer { name: "Earlier", stay: 3, pay: 2, dates: [march(2, 4)] },
  ]

  var lodge = offer_camp(each(offers, offers.reversed()), longest: 4)
  lodge.seasons[0].dates = [march(1, 5)]
  tried = each(lodge, without_bands(lodge))
  output = output_for(tried, "-n 0")
  expect output.report() == """
    Mara Camp, in USD with park fees included
    Checked stays of up to 4 nights, from every open date:
      Tent: 1 party on each of 14 stays

    Room  Plan         Result       Quotes  Matching  Mean gap  Most under  Most over
    Tent  Standard     approximate      12        10     66.67           -     400.00
    Tent  Four nights  approximate       2         0      0.01           -       0.01
    """
  expect four_night_prices(tried, output) == [(1, 1, 400), (2, 4, 266.67), (5, 5, 400)]
}

test "an open season at 0.00 is warned of, and so is a child's rate of up to 1%" with scenarios {
  var lodge = Tariff {
    ..plain_camp(2, longest: 2),
    seasons: [
      Season { name: "Low", dates: [march(1, 6)] },
      Season { name: "High", dates: [march(7, 9)] },
      Season { name: "Rains", dates: [march(10, 12)] },
    ],
    closed: [march(10, 12)],
    rooms: [plain_room("Tent", 2, [("Low", 400), ("High", 0), ("Rains", 0)])],
    child_bands: [
      ChildBand { up_to_age: 2, percent: 0 },
      ChildBand { up_to_age: 5, percent: 0.5 },
      ChildBand { up_to_age: 8, percent: 1 },
      ChildBand { up_to_age: 11, percent: 1.01 },
    ],
  }

  lodge.channel.age_bands = bands_ending([2, 5, 8, 11])
  output = output_for(lodge, "-n 0")
  expect output.report() == """
    Mara Camp, in USD with park fees included
    Checked stays of up to 2 nights, from every open date:
      Tent: 7 parties on each of 17 stays

    Warnings
      Tent, High: the sharing rate is 0.00
      Children up to 5: only 0.50% of the sharing rate
      Children up to 8: only 1.00% of the sharing rate

    Room  Plan      Result  Quotes  Matching  Mean gap  Most under  Most over
    Tent  Standard  exact      119       119      0.00           -          -
    """
  expect output.rows() == [
    "Tent,Standard,1,2027-03-01,2027-03-06,USD,400.00,800.00,0.00,2.00,4.00,4.04",
    "Tent,Standard,1,2027-03-07,2027-03-09,USD,0.00,0.00,0.00,0.00,0.00,0.00",
  ]
  expect output_for(without_bands(lodge)).warnings() == output.warnings()
}

test "a room price that's rounded to 0.00 is warned of, but a charge isn't" with scenarios {
  var lodge = with_step(plain_camp(2, longest: 2), 1000)
  lodge.seasons[0].dates = [march(1, 6)]
  lodge.rooms = ["Tent", "Cottage"].map(name => plain_room(name, 2, [("Low", 380)]))
  lodge.rooms[1].rates["Low"] = Rate { sharing: 380, single_supplement: 0, minimum: 100 }
  output = output_for(lodge, "-n 0")
  expect output.report() == """
    Mara Camp, in USD with park fees included
    Checked stays of up to 2 nights, from every open date:
      Tent: 3 parties on each of 11 stays
      Cottage: 3 parties on each of 11 stays

    Warnings
      Tent, Standard: rounding takes a room price to 0.00

    Room     Plan      Result       Quotes  Matching  Mean gap  Most under  Most over
    Tent     Standard  approximate      33         0    669.10    1,520.00     480.00
    Cottage  Standard  approximate      33         0    533.34           -   1,240.00
    """
  expect output.rows() == [
    "Tent,Standard,1,2027-03-01,2027-03-06,USD,0.00,1000.00,0.00",
    "Cottage,Standard,1,2027-03-01,2027-03-06,USD,1000.00,1000.00,0.00",
  ]
  expect output_for(without_bands(lodge)).warnings() == output.warnings()
}

test "a closure of over 365 nights that reaches a season is warned of" with scenarios {
  lodge = Tariff {
    ..plain_camp(2, longest: 2),
    closed: [
      dates("2026-03-20", "2027-03-22"),
      dates("2026-03-03", "2027-03-02"),
      dates("2026-03-02", "2027-03-02"),
    ],
  }

  output = output_for(lodge, "-n 0")
  expect output.report() == """
    Mara Camp, in USD with park fees included
    Checked stays of up to 2 nights, from every open date:
      Tent: 3 parties on each of 17 stays

    Warnings
      Closed from 2026-03-20 to 2027-03-22: over 365 nights
      Closed from 2026-03-02 to 2027-03-02: over 365 nights

    Room  Plan      Result  Quotes  Matching  Mean gap  Most under  Most over
    Tent  Standard  exact       51        51      0.00           -          -
    """
  expect output.rows() == ["Tent,Standard,1,2027-03-23,2027-03-31,USD,400.00,800.00,400.00"]
  expect output_for(without_bands(lodge)).warnings() == output.warnings()
}

test "rates, rounding and long closures are warned of last, in that order" with scenarios {
  var lodge = Tariff {
    ..with_step(plain_camp(2, longest: 2), 1000),
    seasons: [
      Season { name: "Low", dates: [march(1, 6)] },
      Season { name: "High", dates: [march(7, 9)] },
    ],
    closed: [dates("2027-03-09", "2028-03-10"), dates("2025-01-01", "2026-06-30")],
    rooms: [
      plain_room("Tent", 2, [("Low", 380)]),
      plain_room("Guide room", 1, [("Low", 0), ("High", 0)]),
    ],
    child_bands: [ChildBand { up_to_age: 11, percent: 0.25 }],
  }

  lodge.rooms[0].rates["High"] = Rate { sharing: 600, single_supplement: 0, minimum: 700 }
  lodge.channel.age_bands = bands_ending([11])
  output = output_for(lodge, "-n 0")
  expect output.report() == """
    Mara Camp, in USD with park fees included
    Checked stays of up to 2 nights, from every open date:
      Tent: 4 parties on each of 15 stays
      Guide room: 1 party on each of 15 stays

    Warnings
      Tent, High: the minimum of 700.00 is above the lowest rate, 600.00
      Closed from 2025-01-01 to 2026-06-30: outside the seasons
      Guide room, Low: the sharing rate is 0.00
      Guide room, High: the sharing rate is 0.00
      Children up to 11: only 0.25% of the sharing rate
      Tent, Standard: rounding takes a room price to 0.00
      Closed from 2027-03-09 to 2028-03-10: over 365 nights

    Room        Plan      Result       Quotes  Matching  Mean gap  Most under  Most over
    Tent        Standard  approximate      60         0    399.55      761.90     600.00
    Guide room  Standard  exact            15        15      0.00           -          -
    """
  expect output.rows() == [
    "Tent,Standard,1,2027-03-01,2027-03-06,USD,0.00,1000.00,0.00",
    "Tent,Standard,1,2027-03-07,2027-03-08,USD,1000.00,1000.00,0.00",
    "Guide room,Standard,1,2027-03-01,2027-03-08,USD,0.00,,0.00",
  ]
  expect output_for(without_bands(lodge)).warnings() == output.warnings()
}
