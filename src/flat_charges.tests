const bare = FlatPrices { room: 500, extra_adult: 0, extra_child: 0 }

fn target(adults: Size, children: Size, price: Money, weight: Int = 1) -> Target {
  Target { extras: Extras { adults, children }, price, weight }
}

test "charges that match every party are found to the cent" {
  expect fit([target(2, 1, 977.77), target(1, 3, 933.26)], bare)
    == FlatPrices { room: 500, extra_adult: 200.01, extra_child: 77.75 }
}

test "where children's prices differ, the heavier party is matched" {
  expect fit([target(0, 1, 500, weight: 3), target(0, 1, 625, weight: 9)], bare).extra_child == 125
}

test "a charge stays at its lowest if the lodge asks less, or if nobody pays it" {
  lowest = FlatPrices { room: 500, extra_adult: 100, extra_child: 50 }
  expect fit([target(0, 1, 510)], lowest) == lowest
}

type Few = Int where 0 <= it <= 4
type Cents = Int where 0 <= it <= 40

test "no other charges do better" (drawn: List<(Few, Few, Cents, Few)>, floors: (Few, Few, Few)) {
  (room, adult_floor, child_floor) = floors
  var tries = List<(Int, Int, Int)>()
  for adult in adult_floor..=40 {
    for child in child_floor..=40 {
      difference = drawn.sum(((adults, children, cents, weight)) => {
        (room + adults * adult + children * child - cents).abs() * weight
      })

      tries.push((difference, adult, child))
    }
  }

  (_, best_adult, best_child) = tries.min() else panic("some charges were tried")
  targets = drawn.map(party => target(party.0, party.1, Money.units(party.2), party.3))
  expect fit(targets, in_cents(room, adult_floor, child_floor))
    == in_cents(room, best_adult, best_child)
}

fn in_cents(room: Int, adult: Int, child: Int) -> FlatPrices {
  FlatPrices {
    room: Money.units(room),
    extra_adult: Money.units(adult),
    extra_child: Money.units(child),
  }
}
