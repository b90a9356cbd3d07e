part of flat_charges

spec fn distance(targets: [Target], prices: FlatPrices, adult: Int, child: Int) -> Int {
  targets.sum(target => miss(target, prices, adult, child) * target.weight)
}

// How far the party is from its target, once the charges have moved by these many cents.
spec fn miss(target: Target, prices: FlatPrices, adult: Int, child: Int) -> Int {
  over = prices.cents_for(target.extras)
    - target.price.units
    + adult * target.extras.adults
    + child * target.extras.children
  max(over, -over)
}

spec fn is_score(targets: [Target], prices: FlatPrices, scored: (i128, Money, Money)) -> Bool {
  scored.0 == distance(targets, prices, 0, 0)
    and scored.1 == prices.extra_adult
    and scored.2 == prices.extra_child
}

// If the move takes a cent off one charge, it isn't allowed, or it makes the fit worse.
spec fn is_uphill(
  targets: [Target],
  lowest: FlatPrices,
  prices: FlatPrices,
  adult: Int,
  child: Int,
) -> Bool {
  if adult == -1 and child == 0 and prices.extra_adult > lowest.extra_adult
      or adult == 0 and child == -1 and prices.extra_child > lowest.extra_child {
    distance(targets, prices, adult, child) > distance(targets, prices, 0, 0)
  } else {
    true
  }
}

proof fn moving_shifts_distance(
  targets: [Target],
  prices: FlatPrices,
  moved: FlatPrices,
  adult: Int,
  child: Int,
) {
  require moved.room == prices.room
  require moved.extra_adult.units == prices.extra_adult.units + adult
  require moved.extra_child.units == prices.extra_child.units + child
  claim distance(targets, moved, 0, 0) == distance(targets, prices, adult, child)
}

proof fn needed_if_uphill(targets: [Target], prices: FlatPrices, extra: Extra) {
  spec at_a_cent_less = match extra {
    :adult => distance(targets, prices, -1, 0)
    :child => distance(targets, prices, 0, -1)
  }

  claim if at_a_cent_less > distance(targets, prices, 0, 0) { is_needed(targets, prices, extra) }
}
