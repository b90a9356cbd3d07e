test "a price goes to the nearest multiple, and a half goes up" {
  expect round_price(487.49, 0, 5) == 485
  expect round_price(487.50, 0, 5) == 490
  expect round_price(0.04, 0, 0.03) == 0.03
  expect round_price(0.05, 0, 0.03) == 0.06
  expect round_price(499.99, 0, 1000) == 0
}

test "a multiple stays as it is, even at its floor" {
  expect round_price(0, 0, 1000) == 0
  expect round_price(485, 485, 5) == 485
  expect round_price(158.34, 158.34, 0.01) == 158.34
}

test "a price goes down as far as its floor, but not past it" {
  expect round_price(487, 485, 5) == 485
  expect round_price(487, 485.01, 5) == 490
  expect round_price(0.01, 0.01, 1000) == 1000
}
