test "the median goes by the counts" {
  expect median(Map()) is none
  expect median(Map.of_pairs([(Money.units(9), 1), (Money.units(2), 2)])) == 0.02
  expect median(Map.of_pairs([(Money.units(9), 2), (Money.units(2), 2)])) == 0.09
}
