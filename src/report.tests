import ./tariff { parse }

// Small enough to work out by hand. A night alone costs 140, and 110 each for two, with park fees.
const banda = """
  \{
    "lodge": "Banda", "currency": "USD", "check_up_to_nights": 4,
    "seasons": [\{ "name": "Dry", "dates": [\{ "from": "2027-07-01", "to": "2027-07-04" }] }],
    "park_fees": [\{ "dates": [\{ "from": "2027-07-01", "to": "2027-07-04" }], "adult": 20 }],
    "rooms": [\{
      "name": "Hut", "max_guests": 2, "max_adults": 2, "included_guests": 1,
      "rates": \{ "Dry": \{ "sharing": 90, "single_supplement": 30, "minimum": 0 } }
    }],
    "offers": [\{
      "name": "3 for 2", "stay": 3, "pay": 2,
      "dates": [\{ "from": "2027-07-01", "to": "2027-07-04" }]
    }],
    "channel": \{
      "child_up_to_age": 11,
      "plans": [\{ "name": "Short", "min_stay": 1 }, \{ "name": "Long", "min_stay": 3 }]
    }
  }
  """

fn report() -> Text {
  tariff = parse(banda)
  text(tariff, [Translation.of(tariff, tariff.rooms[0])])
}

// The long plan sells at two thirds, which matches both stays of three nights. On the stay of four,
// it's 40 under for a single and 60 under for each of the three pairs: 220 over 12 quotes.
test "the summary has a line for each room and plan" {
  expect report().lines()[..7].join("\n") == """
    Banda, in USD with park fees included
    Checked stays of up to 4 nights, from every open date:
      Hut: 4 parties on each of 10 stays

    Room  Plan   Result       Quotes  Matching  Mean gap  Most under  Most over
    Hut   Short  exact            28        28      0.00           -          -
    Hut   Long   approximate      12         8     18.34       60.00          -
    """
}
