fn tally_of(quotes: [(Money, Size)]) -> Tally {
  var tally = Tally.new()
  for (channel, arrivals) in quotes {
    tally.add(Comparison { party: 0, stays: 0, lodge: 100, channel }, arrivals)
  }

  tally
}

test "one cent in one quote of a million is not exact" {
  expect tally_of([(100, 1_000_000)]).verdict() == :exact

  tally = tally_of([(100.01, 1), (100, 999_999)])
  expect tally.verdict() == :approximate
  expect tally.mean_difference() == 0.01
}

test "differences don't cancel out" {
  tally = tally_of([(97, 1), (99, 1), (102, 2)])
  expect tally.verdict() == :approximate
  expect tally.mean_difference() == 2
  expect tally.furthest_below?.channel == 97 and tally.furthest_above?.channel == 102
}
