fn may(day: Int) -> Date { Date.of(2027, 5, day) else panic("May has that day") }

test "stays cross seasons but not closures, and those that cost the same are grouped" {
  nights =
    [(1, 0), (2, 0), (3, 1), (5, 0), (6, 1)].map(((day, terms)) => Night { date: may(day), terms })

  expect all_in(nights, 2) == [
    Stays { terms: [0], arrivals: Arrivals { first: may(1), count: 3 } },
    Stays { terms: [0, 0], arrivals: Arrivals { first: may(1), count: 1 } },
    Stays { terms: [0, 1], arrivals: Arrivals { first: may(2), count: 2 } },
    Stays { terms: [1], arrivals: Arrivals { first: may(3), count: 2 } },
  ]
}
