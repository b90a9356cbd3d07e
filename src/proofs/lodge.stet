part of lodge

spec fn covered_by(nights: [NightCost], offer: Size) -> Int {
  nights.count(night => night.offers.has(offer))
}

spec fn has_count(nights: [NightCost], free: FreeNights) -> Bool {
  free.covered == covered_by(nights, free.offer)
}

spec fn is_ahead(nights: [NightCost], offer: Size, rival: Size) -> Bool {
  opaque
  lead = covered_by(nights, offer) - covered_by(nights, rival)
  first = nights.first_where(night => night.offers.has(offer) != night.offers.has(rival))
  lead > 0 or lead == 0 and first is some(night) and night.offers.has(offer)
}

proof fn ties_go_as_stated(nights: [NightCost], offer_count: Size, offer: Size, rival: Size) {
  spec stay = nights.map(night => night.as_stated(offer_count))

  require offer < offer_count and rival < offer_count

  claim stated.wins_tie(stay, offer, rival) == is_ahead(nights, offer, rival)

  prove every at, night in nights {
    stay[at].is_within(offer) == night.offers.has(offer)
      and stay[at].is_within(rival) == night.offers.has(rival)
  }
}

spec fn is_best_so_far(offers: [Offer], count: Int, stay: [LodgeNight], best: FreeNights?) -> Bool {
  opaque
  free = best else return every at, offer in offers {
    at >= count or stated.saving(offer, stated.rates_within(stay, at)) <= 0
  }

  free.offer < count and stated.is_best_of(offers, count, stay, free.offer, free.saving.units)
}

proof fn better_is_best(
  offers: [Offer],
  at: Size,
  stay: [LodgeNight],
  best: FreeNights?,
  free: FreeNights,
) {
  spec wins = free.saving > (best?.saving else 0)
    or best is some(rival)
      and free.saving == rival.saving
      and stated.wins_tie(stay, at, rival.offer)

  require at < offers.size and free.offer == at and is_best_so_far(offers, at, stay, best)
  require free.saving.units == stated.saving(offers[at], stated.rates_within(stay, at))

  claim is_best_so_far(offers, at + 1, stay, if wins { free } else { best })

  if best is some(beaten) {
    prove every other in 0..at {
      if stated.wins_tie(stay, at, beaten.offer)
          and (stated.wins_tie(stay, beaten.offer, other)
            or not stated.wins_tie(stay, other, beaten.offer)) {
        stated.wins_tie(stay, at, other)
      }
    }
  }
}
