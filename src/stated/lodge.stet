// What the lodge asks for a night, and for a stay.
part of stated

// The first band that reaches the age sets the fee. Past the last, a child pays as an adult.
pub spec fn child_fee(adult: Amount, bands: [FeeBand], age: Int) -> Int {
  claim result >= 0

  band = bands.first() else return adult.units
  if age <= band.up_to_age { band.fee.units } else { child_fee(adult, bands[1..], age) }
}

// The highest fee of a child whose age is in `from..to`, or 0 if there's no such age.
pub spec fn highest_fee(adult: Amount, bands: [FeeBand], from: Int, to: Int) -> Int {
  decreases to - from
  claim result >= 0 and every age in from..to { child_fee(adult, bands, age) <= result }
  claim to <= from or any age in from..to { child_fee(adult, bands, age) == result }

  if to <= from { return 0 }
  max(highest_fee(adult, bands, from, to - 1), child_fee(adult, bands, to - 1))
}

// Each guest's fee for one night, with nothing taken off.
pub spec fn park_fees(adult: Amount, bands: [FeeBand], party: Party) -> Int {
  adult.units * party.adults + party.children.sum(age => child_fee(adult, bands, age))
}

// In hundredths of a percent of the sharing rate.
pub spec fn child_share(bands: [ChildBand], age: Int) -> Int {
  claim 0 <= result <= 10_000

  band = bands.first() else return 10_000
  if age <= band.up_to_age { band.percent.units } else { child_share(bands[1..], age) }
}

// Halves of a cent go up.
pub spec fn child_rate(bands: [ChildBand], rate: Rate, age: Int) -> Int {
  (rate.sharing.units * child_share(bands, age) + 5_000) / 10_000
}

// The supplement is due when just one guest pays the full rate.
pub spec fn party_rate(bands: [ChildBand], rate: Rate, party: Party) -> Int {
  full_payers = party.adults + party.children.count(age => child_share(bands, age) == 10_000)
  rate.sharing.units * party.adults
    + party.children.sum(age => child_rate(bands, rate, age))
    + if full_payers == 1 { rate.single_supplement.units } else { 0 }
}

// One party's night at the lodge. `offers` says whether it counts toward each of the tariff's
// offers. `lodge_night` counts it if it's within the offer's dates, and `Checks.night_for` only if
// it also helps to earn the offer. `totals_are_kept` proves that both give a checked stay one
// total.
pub spec data LodgeNight { rate: Int, minimum: Int, park_fees: Int, offers: List<Bool> }

pub spec fn LodgeNight.is_within(self, offer: Int) -> Bool { @offers.get(offer) == true }

// What the lodge asks for the night if no offer is taken off.
pub spec fn LodgeNight.full_price(self) -> Int { max(@rate, @minimum) + @park_fees }

// The zeros here and in `channel_day` are for closed dates, which no checked stay has.
pub spec fn lodge_night(tariff: Tariff, room: Room, party: Party, day: Int) -> LodgeNight {
  (some(rate), some(fees)) = (rate_on(tariff, room, day), fees_on(tariff, day))
    else return LodgeNight { rate: 0, minimum: 0, park_fees: 0, offers: [] }

  LodgeNight {
    rate: party_rate(tariff.child_bands, rate, party),
    minimum: rate.minimum.units,
    park_fees: park_fees(fees.adult, fees.children, party),
    offers: tariff.offers.map(offer => includes(offer.dates, day)),
  }
}

pub spec fn in_order(rates: [Int]) -> [Int] {
  claim is_permutation(result, rates)
  claim every i in 0..result.size {
    every j in i..result.size { result[i] <= result[j] }
  }

  rate = rates.last() else return []
  rest = in_order(rates[..rates.size - 1])
  proof permutation_partition(rest, other => other <= rate, other => other > rate)
  rest.filter(other => other <= rate) + [rate] + rest.filter(other => other > rate)
}

// `rates` are those of the nights within the offer's dates, and the cheapest of them are free.
pub spec fn saving(offer: Offer, rates: [Int]) -> Int {
  times = min(rates.size / offer.stay, if offer.repeats { rates.size } else { 1 })
  in_order(rates)[..min(times * (offer.stay - offer.pay), rates.size)].sum()
}

pub spec fn rates_within(nights: [LodgeNight], offer: Int) -> [Int] {
  nights.filter(night => night.offers.get(offer) == true).map(night => night.rate)
}

pub spec fn best_saving(offers: [Offer], nights: [LodgeNight]) -> Int {
  claim result >= 0

  offer = offers.last() else return 0
  at = offers.size - 1
  max(best_saving(offers[..at], nights), saving(offer, rates_within(nights, at)))
}

// The offer covers more of the nights than its rival, or as many and the first where they differ.
pub spec fn wins_tie(nights: [LodgeNight], offer: Int, rival: Int) -> Bool {
  opaque
  lead =
    nights.count(night => night.is_within(offer)) - nights.count(night => night.is_within(rival))
  first = nights.first_where(night => night.is_within(offer) != night.is_within(rival))
  lead > 0 or lead == 0 and first is some(night) and night.is_within(offer)
}

// The offer at `chosen` saves the stay this much. Each of the first `count` saves less, or loses
// the tie, or else doesn't win it and isn't listed earlier.
pub spec fn is_best_of(
  offers: [Offer],
  count: Int,
  nights: [LodgeNight],
  chosen: Int,
  cents: Int,
) -> Bool {
  every at, offer in offers {
    saved = saving(offer, rates_within(nights, at))
    if at == chosen {
      saved == cents
    } else {
      at >= count
        or saved < cents
        or saved == cents
          and (wins_tie(nights, chosen, at) or chosen < at and not wins_tie(nights, at, chosen))
    }
  }
}

pub spec fn lodge_total(offers: [Offer], nights: [LodgeNight]) -> Int {
  rates = nights.sum(night => night.rate) - best_saving(offers, nights)
  max(rates, nights.sum(night => night.minimum)) + nights.sum(night => night.park_fees)
}

pub spec fn lodge_quote(tariff: Tariff, room: Room, booking: Booking) -> Int {
  lodge_total(
    tariff.offers,
    booking.days().map(day => lodge_night(tariff, room, booking.party, day)),
  )
}
