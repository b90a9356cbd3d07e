import ./tariff { FeeBand, Rate }

const double = Counting { included_guests: 2, child_up_to_age: 11 }

fn terms(adult_fee: Money) -> Terms {
  Terms {
    rate: Rate { sharing: 300, single_supplement: 90, minimum: 250 },
    adult_fee,
    child_fees: [FeeBand { up_to_age: 11, fee: 30 }, FeeBand { up_to_age: 17, fee: 50 }],
    offers: [],
  }
}

test "a child takes an included place only if no adult needs it" {
  expect double.extras(Party { adults: 1 }) == Extras { adults: 0, children: 0 }
  expect double.extras(Party { adults: 1, children: [11] }) == Extras { adults: 0, children: 0 }
  expect double.extras(Party { adults: 1, children: [11, 12] }) == Extras { adults: 0, children: 1 }
  expect double.extras(Party { adults: 3, children: [0, 12] }) == Extras { adults: 2, children: 1 }
}

test "a night costs the room price and a charge for each extra guest" {
  prices = FlatPrices { room: 500, extra_adult: 200, extra_child: 75.50 }
  expect prices.for_night(Extras { adults: 1, children: 2 }) == 851
}

test "the lowest prices are the minimum and the highest park fees" {
  expect lowest_flat_prices(terms(100), double)
    == FlatPrices { room: 450, extra_adult: 100, extra_child: 30 }
}

test "they allow for a child whose fee is above an adult's, except in the first place" {
  expect lowest_flat_prices(terms(10), double)
    == FlatPrices { room: 310, extra_adult: 50, extra_child: 30 }
}
