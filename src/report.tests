import ./samples { mara }
import ./tariff { parse }

// Small enough to work out by hand. A night alone costs 140, and 110 each for two, with park fees.
const banda = """
  \{
    "lodge": "Banda", "currency": "USD", "check_up_to_nights": 4,
    "seasons": [\{ "name": "Dry", "dates": [\{ "from": "2027-07-01", "to": "2027-07-04" }] }],
    "park_fees": [\{ "dates": [\{ "from": "2027-07-01", "to": "2027-07-04" }], "adult": 20 }],
    "rooms": [\{
      "name": "Hut", "max_guests": 2, "max_adults": 2, "included_guests": 1,
      "rates": \{ "Dry": \{ "sharing": 90, "single_supplement": 30, "minimum": 0 } }
    }],
    "offers": [\{
      "name": "3 for 2", "stay": 3, "pay": 2,
      "dates": [\{ "from": "2027-07-01", "to": "2027-07-04" }]
    }],
    "channel": \{
      "child_up_to_age": 11,
      "plans": [\{ "name": "Short", "min_stay": 1 }, \{ "name": "Long", "min_stay": 3 }]
    }
  }
  """

fn report(examples: Size) -> Text {
  tariff = parse(banda)
  text(tariff, [Translation.of(tariff, tariff.rooms[0])], examples)
}

// The long plan sells at two thirds, which matches both stays of three nights. On the stay of four,
// it's 40 under for a single and 60 under for each of the three pairs: 220 over 12 quotes.
test "the summary has a line for each room and plan" {
  expect report(0).trim_end() == """
    Banda, in USD with park fees included
    Checked stays of up to 4 nights, from every open date:
      Hut: 4 parties on each of 10 stays

    Room  Plan   Result       Quotes  Matching  Mean gap  Most under  Most over
    Hut   Short  exact            28        28      0.00           -          -
    Hut   Long   approximate      12         8     18.34       60.00          -
    """
}

test "a difference is worked through on both sides" {
  expect report(9).cut_text("Largest differences\n\n").1?.trim_end() == """
    1. Hut, Long: the channel is 60.00 under the lodge
       2 adults, 4 nights from 2027-07-01

       Lodge    2027-07-01  2 adults               4 × 180.00   720.00
                            park fees               4 × 40.00   160.00
                            3 for 2: 1 free night              -180.00
                            total                               700.00
       Channel  2027-07-01  room for 1 guest       4 × 100.00   400.00
                            1 extra adult           4 × 60.00   240.00
                            total                               640.00
    """
}

test "the largest differences come first, whichever way they go" {
  tariff = mara()
  examples = largest_differences(tariff.rooms.map(room => Translation.of(tariff, room)))
  expect examples.size == 2 * 3 * 2
  expect examples.map(example => example.comparison.difference().abs()).reversed().is_sorted()
}
