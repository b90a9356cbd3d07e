// Finds the extra guest charges that bring one night's flat prices closest to the lodge's.
part proofs/flat_charges

import ./flat { Extras, FlatPrices }
import ./money { Money }
import ./parties { Weight }
import ./stated { Extra }

// What one party ought to pay for the night.
pub data Target { extras: Extras, price: Money, weight: Weight }

// Some party pays a charge so many times that a cent less would put it below its target.
pub spec fn is_needed(targets: [Target], prices: FlatPrices, extra: Extra) -> Bool {
  any target in targets {
    times = match extra {
      :adult => target.extras.adults
      :child => target.extras.children
    }

    times > 0 and prices.cents_for(target.extras) - times < target.price.units
  }
}

// Raises the charges in `lowest` to those with the least weighted sum of differences from the
// targets. A tie goes to the lower adult's charge, and then to the lower child's.
pub fn fit(targets: [Target], lowest: FlatPrices) -> FlatPrices {
  claim result.room == lowest.room
  claim result.extra_adult >= lowest.extra_adult and result.extra_child >= lowest.extra_child
  claim result.extra_adult == lowest.extra_adult or is_needed(targets, result, :adult)
  claim result.extra_child == lowest.extra_child or is_needed(targets, result, :child)

  directions = directions_for(targets)
  var best = lowest, best_score = score(targets, lowest)
  var step: Money = 0.01
  while targets.any(target => target.price > step) { step *= 2 }

  // The sum is convex, so it's enough to walk downhill, with ever shorter steps.
  while step > 0 {
    invariant best.room == lowest.room
      and best.extra_adult >= lowest.extra_adult
      and best.extra_child >= lowest.extra_child
    invariant is_score(targets, best, best_score)
    invariant directions.size > 0 or best == lowest
    invariant step > 0 or every way in directions { is_uphill(targets, lowest, best, way.0, way.1) }

    var has_moved = false
    for at, (adult, child) in directions {
      invariant is_score(targets, best, best_score)
      invariant has_moved
        or step != 0.01
        or every way in directions[..at] { is_uphill(targets, lowest, best, way.0, way.1) }

      next = FlatPrices {
        room: best.room,
        extra_adult: best.extra_adult + step * adult,
        extra_child: best.extra_child + step * child,
      }

      if next.extra_adult < lowest.extra_adult or next.extra_child < lowest.extra_child { continue }
      proof moving_shifts_distance(targets, best, next, step.units * adult, step.units * child)
      next_score = score(targets, next)
      if next_score < best_score {
        best = next
        best_score = next_score
        has_moved = true
      }
    }

    if not has_moved { step = step.div(2, :down) }
  }

  // The last steps were of one cent, and none of them helped.
  proof needed_if_uphill(targets, best, :adult)
  proof needed_if_uphill(targets, best, :child)
  best
}

// Moving one charge at a time would get stuck in a valley, along which one party's price stays the
// same. Its slope is that party's ratio of extra adults to extra children, so each ratio is tried.
fn directions_for(targets: [Target]) -> List<(Int, Int)> {
  claim result.is_empty() or result.has((-1, 0)) and result.has((0, -1))

  var reach = 0
  for target in targets {
    reach = max(reach, max(target.extras.adults, target.extras.children))
  }

  var directions = List<(Int, Int)>()
  for adult in -reach..reach + 1 {
    invariant reach > 0 or directions.is_empty()

    for child in -reach..reach + 1 {
      invariant if reach > 0 {
        ((adult, child) <= (-1, 0) or directions.has((-1, 0)))
          and ((adult, child) <= (0, -1) or directions.has((0, -1)))
      }

      if adult.gcd(child) == 1 { directions.push((adult, child)) }
    }
  }

  directions
}

fn score(targets: [Target], prices: FlatPrices) -> (i128, Money, Money) {
  claim is_score(targets, prices, result)

  difference = targets.sum(target => {
    i128((prices.for_night(target.extras) - target.price).abs().units) * target.weight
  })

  (difference, prices.extra_adult, prices.extra_child)
}
