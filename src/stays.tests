fn may(day: Int) -> Date { Date.of(2027, 5, day) else panic("May has that day") }

test "stays cross seasons but not closures, and those that cost the same are grouped" {
  nights =
    [(1, 0), (2, 0), (3, 1), (5, 0), (6, 1)].map(((day, terms)) => Night { date: may(day), terms })

  expect all_in(nights, 2) == [
    Stays { terms: [0], arrivals: [may(1), may(2), may(5)] },
    Stays { terms: [0, 0], arrivals: [may(1)] },
    Stays { terms: [0, 1], arrivals: [may(2), may(5)] },
    Stays { terms: [1], arrivals: [may(3), may(6)] },
  ]
}
