import ./samples { bands_ending, tent }
import ./tariff { FeeBand, Rate }

fn terms(adult_fee: Money) -> Terms {
  Terms {
    rate: Rate { sharing: 300, single_supplement: 90, minimum: 250 },
    adult_fee,
    child_fees: [
      FeeBand { up_to_age: 5, fee: 30 },
      FeeBand { up_to_age: 11, fee: 20 },
      FeeBand { up_to_age: 15, fee: 50 },
      FeeBand { up_to_age: 17, fee: 40 },
    ],
    offers: [],
  }
}

fn family_room() -> Room { Room { ..tent([]), max_guests: 3 } }

test "a band starts after the one before it" {
  expect ages_in(bands_ending([0, 11]), 0) == Ages { youngest: 0, oldest: 0 }
  expect ages_in(bands_ending([0, 11]), 1) == Ages { youngest: 1, oldest: 11 }
}

test "anyone older than the last band counts as an adult" {
  party = Party { adults: 1, children: [2, 3, 11, 12] }
  expect Occupancy.of(bands_ending([2, 11]), party) == Occupancy { adults: 2, children: [0, 1, 1] }
  expect most_adults(bands_ending([2, 16]), family_room()) == 3
  expect most_adults(bands_ending([2, 17]), family_room()) == 2
}

test "a night costs the price for its adults, and each child's charge" {
  prices = BandedPrices { adults: [480, 800], children: [10, 75.50] }
  expect prices.for_night(Occupancy { adults: 2, children: [0, 1, 1] }) == 961
}

test "a charge covers the highest fee in its band, whichever age pays it" {
  expect lowest_charge(terms(100), Ages { youngest: 5, oldest: 11 }) == 30
  expect lowest_charge(terms(100), Ages { youngest: 6, oldest: 11 }) == 20
}

fn floors(adult_fee: Money, last_age: Int, counts: [Int]) -> List<Money> {
  bands = bands_ending([last_age])
  counts.map(counted => lowest_room_price(terms(adult_fee), bands, family_room(), counted))
}

test "a place beyond max_adults covers only a teenager's fee" {
  expect floors(100, 11, [1, 2, 3]) == [350, 450, 500]
}

test "a teenager's higher fee counts in each place but the first, unless a band holds that age" {
  expect floors(10, 11, [1, 2, 3]) == [260, 310, 360]
  expect floors(10, 17, [1, 2]) == [260, 270]
}
