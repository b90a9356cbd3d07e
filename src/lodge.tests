import ./tariff { FeeBand, Rate }

const bands: List<ChildBand> = [
  ChildBand { up_to_age: 2, percent: 0 },
  ChildBand { up_to_age: 11, percent: 50 },
]

const terms = Terms {
  rate: Rate { sharing: 300.01, single_supplement: 90, minimum: 250 },
  adult_fee: 100,
  child_fees: [FeeBand { up_to_age: 8, fee: 0 }, FeeBand { up_to_age: 17, fee: 50 }],
  offers: [],
}

const offers: List<Offer> = [
  Offer { name: "4 for 3", stay: 4, pay: 3, dates: [] },
  Offer { name: "7 for 5", stay: 7, pay: 5, dates: [], repeats: false },
]

fn rate(party: Party) -> Money { NightCost.of(bands, terms, party).rate }

fn night(price: Money, valid: [Size], minimum: Money = 0) -> NightCost {
  NightCost { rate: price, minimum, park_fees: 10, offers: valid }
}

test "a child pays its band's share of the adult rate, rounded to the cent" {
  expect rate(Party { adults: 2 }) == 600.02
  expect rate(Party { adults: 2, children: [2] }) == 600.02
  expect rate(Party { adults: 2, children: [3, 11] }) == 900.04
  expect rate(Party { adults: 2, children: [12] }) == 900.03
}

test "the single supplement is due when just one guest pays the full rate" {
  expect rate(Party { adults: 1 }) == 390.01
  expect rate(Party { adults: 1, children: [11] }) == 540.02
  expect rate(Party { adults: 1, children: [12] }) == 600.02
}

test "park fees go by the park's age bands" {
  expect NightCost.of(bands, terms, Party { adults: 2, children: [8, 9, 17] }).park_fees == 300
}

test "a free night still pays its park fees" {
  expect quote(offers, List.filled(3, night(100, [0]))).total() == 330
  expect quote(offers, List.filled(4, night(100, [0]))).total() == 340
}

test "the free night is the cheapest of those within the offer's dates" {
  stay = [night(50, []), night(200, [0]), night(100, [0]), night(200, [0]), night(200, [0])]
  expect quote(offers, stay).free_nights
    == FreeNights { offer: 0, covered: 4, count: 1, saving: 100 }
  expect quote(offers, stay[..4]).free_nights is none
}

test "a stay gets its best offer alone, repeated only if the offer allows it" {
  stay = List.filled(14, night(100, [0, 1]))
  expect quote(offers, stay[..7]).free_nights
    == FreeNights { offer: 1, covered: 7, count: 2, saving: 200 }
  expect quote(offers, stay[..8]).free_nights
    == FreeNights { offer: 0, covered: 8, count: 2, saving: 200 }
  expect quote(offers, stay).free_nights
    == FreeNights { offer: 0, covered: 14, count: 3, saving: 300 }
}

test "a tie goes to more nights, then to the earlier night, then to the first listed" {
  twins = List.filled(2, Offer { name: "2 for 1", stay: 2, pay: 1, dates: [] })
  cases: List<(List<List<Size>>, Size)> = [
    ([[0], [0, 1], [1], [1]], 1),
    ([[1], [0, 1], [0], [0]], 0),
    ([[0, 1], [1], [0]], 1),
    ([[0, 1], [0], [1]], 0),
    ([[0, 1], [], [0, 1]], 0),
  ]

  for (covering, winner) in cases {
    expect quote(twins, covering.map(valid => night(100, valid))).free_nights?.offer == winner
  }
}

test "an offer can't take a stay below the minimum" {
  quoted = quote(offers, List.filled(4, night(100, [0], minimum: 80)))
  expect quoted.top_up == 20
  expect quoted.total() == 360
}
