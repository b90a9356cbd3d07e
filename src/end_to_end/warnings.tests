// The warnings are printed in their words and their order, and change no price or verdict.
import server/scenarios
import ../samples {
  bands_ending, dates, four_for_three, low_season, march, plain_camp, plain_room, tent, with_step,
  without_bands,
}
import ../tariff { ChildBand, Offer, Plan, Rate, Room, Season, Tariff }
import ./command { output_for }

test "a minimum of 2,500 for 250 is warned of, and the plan is still exact" with scenarios {
  lodge = low_season(minimum: 2500)
  output = output_for(lodge, "-n 0")
  expect output.report() == """
    Mara Camp, in USD with park fees included
    Checked stays of up to 4 nights, from every open date:
      Tent: 4 parties on each of 18 stays

    Warnings
      Tent, Low: the minimum of 2,500.00 is above the lowest rate, 380.00

    Room  Plan      Result  Quotes  Matching  Mean gap  Most under  Most over
    Tent  Standard  exact       72        72      0.00           -          -
    """
  expect output.rows() == ["Tent,Standard,1,2027-03-01,2027-03-06,1,USD,2600.00,100.00,100.00"]
}

test "an equal minimum, a closed season and a closed gap get no warning" with scenarios {
  lodge = Tariff {
    ..low_season(),
    seasons: [
      Season { name: "Low", dates: [march(1, 4)] },
      Season { name: "Rains", dates: [march(5, 6)] },
      Season { name: "High", dates: [march(9, 12)] },
    ],
    closed: [march(5, 6), march(7, 8)],
    rooms: [
      tent([
        ("Low", Rate { sharing: 300, single_supplement: 80, minimum: 380 }),
        ("Rains", Rate { sharing: 200, single_supplement: 0, minimum: 900 }),
        ("High", Rate { sharing: 400, single_supplement: 100, minimum: 450 }),
      ]),
    ],
  }

  output = output_for(lodge, "-n 0")
  expect output.report() == """
    Mara Camp, in USD with park fees included
    Checked stays of up to 4 nights, from every open date:
      Tent: 4 parties on each of 20 stays

    Room  Plan      Result  Quotes  Matching  Mean gap  Most under  Most over
    Tent  Standard  exact       80        80      0.00           -          -
    """
  expect output.rows() == [
    "Tent,Standard,1,2027-03-01,2027-03-04,1,USD,480.00,320.00,320.00",
    "Tent,Standard,1,2027-03-09,2027-03-12,1,USD,600.00,400.00,400.00",
  ]
}

test "minimums are warned of by room and season, against the parties that fit" with scenarios {
  low = Rate { sharing: 100, single_supplement: 150, minimum: 220 }
  high = Rate { sharing: 400, single_supplement: 100, minimum: 500.01 }
  hide = tent([("Low", low), ("High", Rate { ..high, minimum: 600 })])
  lodge = Tariff {
    ..low_season(),
    seasons: [
      Season { name: "High", dates: [march(4, 6)] },
      Season { name: "Low", dates: [march(1, 3)] },
    ],
    rooms: [
      tent([("Low", low), ("High", high)]),
      Room { ..hide, name: "Hide", max_guests: 1, max_adults: 1 },
    ],
  }

  output = output_for(lodge, "-n 0")
  expect output.report() == """
    Mara Camp, in USD with park fees included
    Checked stays of up to 4 nights, from every open date:
      Tent: 4 parties on each of 18 stays
      Hide: 1 party on each of 18 stays

    Warnings
      Tent, High: the minimum of 500.01 is above the lowest rate, 500.00
      Tent, Low: the minimum of 220.00 is above the lowest rate, 200.00
      Hide, High: the minimum of 600.00 is above the lowest rate, 500.00

    Room  Plan      Result       Quotes  Matching  Mean gap  Most under  Most over
    Tent  Standard  approximate      72        30     33.34           -     150.00
    Hide  Standard  approximate      18        12     16.67           -      90.00
    """
  expect output.rows() == [
    "Tent,Standard,1,2027-03-01,2027-03-03,1,USD,350.00,100.00,100.00",
    "Tent,Standard,1,2027-03-04,2027-03-06,1,USD,600.01,399.99,399.99",
    "Hide,Standard,1,2027-03-01,2027-03-03,1,USD,350.00,100.00,100.00",
    "Hide,Standard,1,2027-03-04,2027-03-06,1,USD,700.00,100.00,100.00",
  ]
}

test "an offer's range in last year is warned of, though another earns it" with scenarios {
  var lodge = low_season()
  lodge.offers = [four_for_three([march(1, 6), dates("2026-03-20", "2026-03-31")])]
  lodge.channel.plans.push(Plan { name: "Four nights", min_stay: 4 })
  output = output_for(lodge, "-n 0")
  expect output.report() == """
    Mara Camp, in USD with park fees included
    Checked stays of up to 4 nights, from every open date:
      Tent: 4 parties on each of 18 stays

    Warnings
      Stay 4, pay 3: no open date from 2026-03-20 to 2026-03-31

    Room  Plan         Result  Quotes  Matching  Mean gap  Most under  Most over
    Tent  Standard     exact       60        60      0.00           -          -
    Tent  Four nights  exact       12        12      0.00           -          -
    """
  expect output.rows() == [
    "Tent,Standard,1,2027-03-01,2027-03-06,1,USD,480.00,320.00,320.00",
    "Tent,Four nights,4,2027-03-01,2027-03-06,1,USD,385.00,265.00,265.00",
  ]
}

test "an offer that's cut by a closure, has no dates or is all closed is unearned" with scenarios {
  lodge = Tariff {
    ..low_season(),
    seasons: [Season { name: "Low", dates: [march(1, 7)] }],
    closed: [march(4, 4)],
    offers: [
      four_for_three([march(1, 7)]),
      Offer { name: "Weekend", stay: 2, pay: 1, dates: [] },
      Offer { name: "Fly-in", stay: 3, pay: 2, dates: [march(4, 4)] },
    ],
  }

  output = output_for(lodge, "-n 0")
  expect output.report() == """
    Mara Camp, in USD with park fees included
    Checked stays of up to 4 nights, from every open date:
      Tent: 4 parties on each of 12 stays

    Warnings
      Stay 4, pay 3: no checked stay earns it
      Weekend: no checked stay earns it
      Fly-in: no open date from 2027-03-04 to 2027-03-04
      Fly-in: no checked stay earns it

    Room  Plan      Result  Quotes  Matching  Mean gap  Most under  Most over
    Tent  Standard  exact       48        48      0.00           -          -
    """
  expect output.rows() == [
    "Tent,Standard,1,2027-03-01,2027-03-03,1,USD,480.00,320.00,320.00",
    "Tent,Standard,1,2027-03-05,2027-03-07,1,USD,480.00,320.00,320.00",
  ]
}

test "a closure outside the seasons is warned of, but not one that overlaps them" with scenarios {
  lodge = Tariff {
    ..low_season(),
    closed: [dates("2026-03-03", "2026-03-04"), march(6, 9), march(7, 9)],
  }

  output = output_for(lodge, "-n 0")
  expect output.report() == """
    Mara Camp, in USD with park fees included
    Checked stays of up to 4 nights, from every open date:
      Tent: 4 parties on each of 14 stays

    Warnings
      Closed from 2026-03-03 to 2026-03-04: outside the seasons
      Closed from 2027-03-07 to 2027-03-09: outside the seasons

    Room  Plan      Result  Quotes  Matching  Mean gap  Most under  Most over
    Tent  Standard  exact       56        56      0.00           -          -
    """
  expect output.rows() == ["Tent,Standard,1,2027-03-01,2027-03-05,1,USD,480.00,320.00,320.00"]
}

test "minimums come before offers and closures, however few examples are asked for" with scenarios {
  lodge = Tariff {
    ..low_season(minimum: 400),
    child_bands: [ChildBand { up_to_age: 5, percent: 0 }],
    offers: [four_for_three([dates("2026-03-01", "2026-03-06")])],
    closed: [dates("2028-03-03", "2028-03-04")],
  }

  output = output_for(lodge, "-n 1")
  expect output.report() == """
    Mara Camp, in USD with park fees included
    Checked stays of up to 4 nights, from every open date:
      Tent: 5 parties on each of 18 stays

    Warnings
      Tent, Low: the minimum of 400.00 is above the lowest rate, 380.00
      Stay 4, pay 3: no open date from 2026-03-01 to 2026-03-06
      Stay 4, pay 3: no checked stay earns it
      Closed from 2028-03-03 to 2028-03-04: outside the seasons

    Room  Plan      Result       Quotes  Matching  Mean gap  Most under  Most over
    Tent  Standard  approximate      90        72     88.89      800.00          -

    Largest differences

    1. Tent, Standard: the channel is 800.00 under the lodge
       1 adult and 1 child (aged 11), 4 nights from 2027-03-01 or 2 other dates

       Lodge    2027-03-01  1 adult           4 × 300.00  1,200.00
                            child aged 11     4 × 300.00  1,200.00
                            park fees         4 × 200.00    800.00
                            total                         3,200.00
       Channel  2027-03-01  room for 1 guest  4 × 500.00  2,000.00
                            1 extra child     4 × 100.00    400.00
                            total                         2,400.00
    """
  expect output.rows() == ["Tent,Standard,1,2027-03-01,2027-03-06,1,USD,500.00,300.00,100.00"]
}

test "an open season at 0.00 is warned of, and so is a child's rate of up to 1%" with scenarios {
  var lodge = Tariff {
    ..plain_camp(2, longest: 2),
    seasons: [
      Season { name: "Low", dates: [march(1, 6)] },
      Season { name: "High", dates: [march(7, 9)] },
      Season { name: "Rains", dates: [march(10, 12)] },
    ],
    closed: [march(10, 12)],
    rooms: [plain_room("Tent", 2, [("Low", 400), ("High", 0), ("Rains", 0)])],
    child_bands: [
      ChildBand { up_to_age: 2, percent: 0 },
      ChildBand { up_to_age: 5, percent: 0.5 },
      ChildBand { up_to_age: 8, percent: 1 },
      ChildBand { up_to_age: 11, percent: 1.01 },
    ],
  }

  lodge.channel.age_bands = bands_ending([2, 5, 8, 11])
  output = output_for(lodge, "-n 0")
  expect output.report() == """
    Mara Camp, in USD with park fees included
    Checked stays of up to 2 nights, from every open date:
      Tent: 7 parties on each of 17 stays

    Warnings
      Tent, High: the sharing rate is 0.00
      Children up to 5: only 0.50% of the sharing rate
      Children up to 8: only 1.00% of the sharing rate

    Room  Plan      Result  Quotes  Matching  Mean gap  Most under  Most over
    Tent  Standard  exact      119       119      0.00           -          -
    """
  expect output.rows() == [
    "Tent,Standard,1,2027-03-01,2027-03-06,USD,400.00,800.00,0.00,2.00,4.00,4.04",
    "Tent,Standard,1,2027-03-07,2027-03-09,USD,0.00,0.00,0.00,0.00,0.00,0.00",
  ]
  expect output_for(without_bands(lodge)).warnings() == output.warnings()
}

test "a room price that's rounded to 0.00 is warned of, but a charge isn't" with scenarios {
  var lodge = with_step(plain_camp(2, longest: 2), 1000)
  lodge.seasons[0].dates = [march(1, 6)]
  lodge.rooms = ["Tent", "Cottage"].map(name => plain_room(name, 2, [("Low", 380)]))
  lodge.rooms[1].rates["Low"] = Rate { sharing: 380, single_supplement: 0, minimum: 100 }
  output = output_for(lodge, "-n 0")
  expect output.report() == """
    Mara Camp, in USD with park fees included
    Checked stays of up to 2 nights, from every open date:
      Tent: 3 parties on each of 11 stays
      Cottage: 3 parties on each of 11 stays

    Warnings
      Tent, Standard: rounding takes a room price to 0.00

    Room     Plan      Result       Quotes  Matching  Mean gap  Most under  Most over
    Tent     Standard  approximate      33         0    669.10    1,520.00     480.00
    Cottage  Standard  approximate      33         0    533.34           -   1,240.00
    """
  expect output.rows() == [
    "Tent,Standard,1,2027-03-01,2027-03-06,USD,0.00,1000.00,0.00",
    "Cottage,Standard,1,2027-03-01,2027-03-06,USD,1000.00,1000.00,0.00",
  ]
  expect output_for(without_bands(lodge)).warnings() == output.warnings()
}

test "a closure of over 365 nights that reaches a season is warned of" with scenarios {
  lodge = Tariff {
    ..plain_camp(2, longest: 2),
    closed: [
      dates("2026-03-20", "2027-03-22"),
      dates("2026-03-03", "2027-03-02"),
      dates("2026-03-02", "2027-03-02"),
    ],
  }

  output = output_for(lodge, "-n 0")
  expect output.report() == """
    Mara Camp, in USD with park fees included
    Checked stays of up to 2 nights, from every open date:
      Tent: 3 parties on each of 17 stays

    Warnings
      Closed from 2026-03-20 to 2027-03-22: over 365 nights
      Closed from 2026-03-02 to 2027-03-02: over 365 nights

    Room  Plan      Result  Quotes  Matching  Mean gap  Most under  Most over
    Tent  Standard  exact       51        51      0.00           -          -
    """
  expect output.rows() == ["Tent,Standard,1,2027-03-23,2027-03-31,USD,400.00,800.00,400.00"]
  expect output_for(without_bands(lodge)).warnings() == output.warnings()
}

test "rates, rounding and long closures are warned of last, in that order" with scenarios {
  var lodge = Tariff {
    ..with_step(plain_camp(2, longest: 2), 1000),
    seasons: [
      Season { name: "Low", dates: [march(1, 6)] },
      Season { name: "High", dates: [march(7, 9)] },
    ],
    closed: [dates("2027-03-09", "2028-03-10"), dates("2025-01-01", "2026-06-30")],
    rooms: [
      plain_room("Tent", 2, [("Low", 380)]),
      plain_room("Guide room", 1, [("Low", 0), ("High", 0)]),
    ],
    child_bands: [ChildBand { up_to_age: 11, percent: 0.25 }],
  }

  lodge.rooms[0].rates["High"] = Rate { sharing: 600, single_supplement: 0, minimum: 700 }
  lodge.channel.age_bands = bands_ending([11])
  output = output_for(lodge, "-n 0")
  expect output.report() == """
    Mara Camp, in USD with park fees included
    Checked stays of up to 2 nights, from every open date:
      Tent: 4 parties on each of 15 stays
      Guide room: 1 party on each of 15 stays

    Warnings
      Tent, High: the minimum of 700.00 is above the lowest rate, 600.00
      Closed from 2025-01-01 to 2026-06-30: outside the seasons
      Guide room, Low: the sharing rate is 0.00
      Guide room, High: the sharing rate is 0.00
      Children up to 11: only 0.25% of the sharing rate
      Tent, Standard: rounding takes a room price to 0.00
      Closed from 2027-03-09 to 2028-03-10: over 365 nights

    Room        Plan      Result       Quotes  Matching  Mean gap  Most under  Most over
    Tent        Standard  approximate      60         0    399.55      761.90     600.00
    Guide room  Standard  exact            15        15      0.00           -          -
    """
  expect output.rows() == [
    "Tent,Standard,1,2027-03-01,2027-03-06,USD,0.00,1000.00,0.00",
    "Tent,Standard,1,2027-03-07,2027-03-08,USD,1000.00,1000.00,0.00",
    "Guide room,Standard,1,2027-03-01,2027-03-08,USD,0.00,,0.00",
  ]
  expect output_for(without_bands(lodge)).warnings() == output.warnings()
}
