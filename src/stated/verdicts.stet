// Which stays a plan is judged on, and how far it is from the lodge on each.
part of stated

pub spec fn are_shortest_first(plans: [Plan]) -> Bool {
  every i in 0..plans.size {
    every j in i + 1..plans.size { plans[i].min_stay < plans[j].min_stay }
  }
}

// A plan answers for a checked stay that it can sell, unless a longer plan sells it for no more.
pub spec fn is_judged(
  tariff: Tariff,
  room: Room,
  plans: [RatePlan],
  plan: Int,
  booking: Booking,
) -> Bool {
  is_checked(tariff, room, booking)
    and 0 <= plan < plans.size
    and plans[plan].plan.min_stay <= booking.nights
    and every longer in plan + 1..plans.size {
      if plans[longer].plan.min_stay <= booking.nights {
        channel_quote(tariff, room, plans[plan].rows, booking)
          < channel_quote(tariff, room, plans[longer].rows, booking)
      }
    }
}

// How much more the channel asks than the lodge.
pub spec fn gap(tariff: Tariff, room: Room, rows: [Row], booking: Booking) -> Int {
  channel_quote(tariff, room, rows, booking) - lodge_quote(tariff, room, booking)
}
