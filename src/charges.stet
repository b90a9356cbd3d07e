// Finds the extra guest charges that bring one night's channel prices closest to the lodge's.
import ./channel { Extras, Prices }
import ./money { Money }

// What one party ought to pay for the night.
pub data Target { extras: Extras, price: Money, weight: Int }

// Raises the charges in `lowest` to those with the least weighted sum of differences from the
// targets. A tie goes to the lower adult's charge, and then to the lower child's.
pub fn fit(targets: [Target], lowest: Prices) -> Prices {
  claim result.room == lowest.room
  claim result.extra_adult >= lowest.extra_adult and result.extra_child >= lowest.extra_child

  directions = directions_for(targets)
  var best = lowest, best_score = score(targets, lowest)
  var step: Money = 0.01
  while targets.any(target => target.price > step) { step *= 2 }

  // The sum is convex, so it's enough to walk downhill, with ever shorter steps.
  while step > 0 {
    var has_moved = false
    for (adult, child) in directions {
      next = Prices {
        room: best.room,
        extra_adult: best.extra_adult + step * adult,
        extra_child: best.extra_child + step * child,
      }

      if next.extra_adult < lowest.extra_adult or next.extra_child < lowest.extra_child { continue }
      next_score = score(targets, next)
      if next_score < best_score {
        best = next
        best_score = next_score
        has_moved = true
      }
    }

    if not has_moved { step = step.div(2, :down) }
  }

  best
}

// Moving one charge at a time would get stuck in a valley, along which one party's price stays the
// same. Its slope is that party's ratio of extra adults to extra children, so each ratio is tried.
fn directions_for(targets: [Target]) -> List<(Int, Int)> {
  var reach = 0
  for target in targets {
    reach = max(reach, max(target.extras.adults, target.extras.children))
  }

  var directions = List<(Int, Int)>()
  for adult in -reach..=reach {
    for child in -reach..=reach {
      if adult.gcd(child) == 1 { directions.push((adult, child)) }
    }
  }

  directions
}

fn score(targets: [Target], prices: Prices) -> (i128, Money, Money) {
  difference = targets.sum(target => {
    i128((prices.for_night(target.extras) - target.price).abs().units) * target.weight
  })

  (difference, prices.extra_adult, prices.extra_child)
}
