import ./samples { mara }
import ./tariff { parse }

// Small enough to work out by hand. A night alone costs 140, and 110 each for two, with park fees.
const banda = """
  \{
    "lodge": "Banda", "currency": "USD", "check_up_to_nights": 4,
    "seasons": [\{ "name": "Dry", "dates": [\{ "from": "2027-07-01", "to": "2027-07-04" }] }],
    "park_fees": [\{ "dates": [\{ "from": "2027-07-01", "to": "2027-07-04" }], "adult": 20 }],
    "rooms": [\{
      "name": "Hut", "max_guests": 2, "max_adults": 2, "included_guests": 1,
      "rates": \{ "Dry": \{ "sharing": 90, "single_supplement": 30, "minimum": 0 } }
    }],
    "offers": [\{
      "name": "3 for 2", "stay": 3, "pay": 2,
      "dates": [\{ "from": "2027-07-01", "to": "2027-07-04" }]
    }],
    "channel": \{
      "child_up_to_age": 11,
      "plans": [\{ "name": "Short", "min_stay": 1 }, \{ "name": "Long", "min_stay": 3 }]
    }
  }
  """

// Its one stay of three nights has two in the low season, and one in the high.
const camp = """
  \{
    "lodge": "Camp", "currency": "USD", "check_up_to_nights": 3,
    "child_bands": [\{ "up_to_age": 17, "percent": 50 }],
    "seasons": [
      \{ "name": "Low", "dates": [\{ "from": "2027-06-29", "to": "2027-06-30" }] },
      \{ "name": "High", "dates": [\{ "from": "2027-07-01", "to": "2027-07-01" }] }
    ],
    "park_fees": [\{
      "dates": [\{ "from": "2027-06-29", "to": "2027-07-01" }],
      "adult": 20, "children": [\{ "up_to_age": 17, "fee": 10 }]
    }],
    "rooms": [\{
      "name": "Tent", "max_guests": 2, "max_adults": 1, "included_guests": 1,
      "rates": \{
        "Low": \{ "sharing": 100, "single_supplement": 40, "minimum": 180 },
        "High": \{ "sharing": 200, "single_supplement": 60, "minimum": 220 }
      }
    }],
    "offers": [\{
      "name": "3 for 2", "stay": 3, "pay": 2,
      "dates": [\{ "from": "2027-06-29", "to": "2027-07-01" }]
    }],
    "channel": \{ "child_up_to_age": 17, "plans": [\{ "name": "Long", "min_stay": 3 }] }
  }
  """

fn report(source: Str, examples: Size) -> Text {
  tariff = parse(source)
  text(tariff, [Translation.of(tariff, tariff.rooms[0])], examples)
}

// The long plan sells at two thirds, which matches both stays of three nights. On the stay of four,
// it's 40 under for a single and 60 under for each of the three pairs: 220 over 12 quotes.
test "the summary has a line for each room and plan" {
  expect report(banda, 0).trim_end() == """
    Banda, in USD with park fees included
    Checked stays of up to 4 nights, from every open date:
      Hut: 4 parties on each of 10 stays

    Room  Plan   Result       Quotes  Matching  Mean gap  Most under  Most over
    Hut   Short  exact            28        28      0.00           -          -
    Hut   Long   approximate      12         8     18.34       60.00          -
    """
}

test "stays that are too short for every plan aren't said to be checked" {
  expect report(banda.replace(`"min_stay": 1`, `"min_stay": 2`), 0).lines()[1..3] == [
    "Checked stays of 2 to 4 nights, from every open date:",
    "  Hut: 4 parties on each of 6 stays",
  ]
  expect report(camp, 0).lines()[1..3]
    == ["Checked stays of 3 nights, from every open date:", "  Tent: 2 parties on each of 1 stay"]
}

test "a difference is worked through on both sides" {
  expect report(banda, 9).cut_text("Largest differences\n\n").1?.trim_end() == """
    1. Hut, Long: the channel is 60.00 under the lodge
       2 adults, 4 nights from 2027-07-01

       Lodge    2027-07-01  2 adults               4 × 180.00   720.00
                            park fees               4 × 40.00   160.00
                            3 for 2: 1 free night              -180.00
                            total                               700.00
       Channel  2027-07-01  room for 1 guest       4 × 100.00   400.00
                            1 extra adult           4 × 60.00   240.00
                            total                               640.00
    """
}

// The lodge's 740 less a free night is 550, which is 30 short of its minimum of 580. The channel
// holds each night to its own minimum, so only the high one keeps its share of the saving:
// 360 * 550 / 740 is 267.57, which with 30 of park fees is 57.57 above the room's 240.
test "an example shows a child, a supplement, a change of season and a top-up" {
  expect report(camp, 9).cut_text("Largest differences\n\n").1?.trim_end() == """
    1. Tent, Long: the channel is 47.57 over the lodge
       1 adult and 1 child (aged 17), 3 nights from 2027-06-29

       Lodge    2027-06-29  1 adult                2 × 100.00   200.00
                            single supplement       2 × 40.00    80.00
                            child aged 17           2 × 50.00   100.00
                            park fees               2 × 30.00    60.00
                2027-07-01  1 adult                1 × 200.00   200.00
                            single supplement       1 × 60.00    60.00
                            child aged 17          1 × 100.00   100.00
                            park fees               1 × 30.00    30.00
                            3 for 2: 1 free night              -190.00
                            raised to the minimum                30.00
                            total                               670.00
       Channel  2027-06-29  room for 1 guest       2 × 200.00   400.00
                            1 extra child           2 × 10.00    20.00
                2027-07-01  room for 1 guest       1 × 240.00   240.00
                            1 extra child           1 × 57.57    57.57
                            total                               717.57
    """
}

test "the largest differences come first, whichever way they go" {
  tariff = mara()
  examples = largest_differences(tariff.rooms.map(room => Translation.of(tariff, room)))
  expect examples.size == 2 * 3 * 2
  expect examples.map(example => example.comparison.difference().abs()).reversed().is_sorted()
}
