// Prices a stay as the lodge would.
part proofs/lodge

import ./calendar { Terms }
import ./money { Money }
import ./parties { Party }
import ./stated { LodgeNight }
import ./tariff { ChildAge, ChildBand, Offer, Percent }

// One party's night, before any offer.
pub data NightCost { rate: Money, minimum: Money, park_fees: Money, offers: [Size] }

pub spec fn NightCost.as_stated(self, offer_count: Int) -> LodgeNight {
  LodgeNight {
    rate: @rate.units,
    minimum: @minimum.units,
    park_fees: @park_fees.units,
    offers: range_list(0, offer_count).map(offer => @offers.any(at => at == offer)),
  }
}

pub fn NightCost.of(bands: [ChildBand], terms: Terms, party: Party) -> NightCost {
  claim result.park_fees.units == stated.park_fees(terms.adult_fee, terms.child_fees, party)
  claim result.rate.units == stated.party_rate(bands, terms.rate, party)
  claim result.rate >= 0
  claim result.minimum == terms.rate.minimum and result.offers == terms.offers

  var rate: Money = terms.rate.sharing * party.adults
  for age in party.children { rate += child_rate(bands, terms, age) }
  if pays_supplement(bands, party) { rate += terms.rate.single_supplement }

  park_fees = terms.adult_fee * party.adults + party.children.sum(age => terms.child_fee(age))
  NightCost { rate, minimum: terms.rate.minimum, park_fees, offers: terms.offers }
}

// A child who is older than every band pays as an adult.
fn child_percent(bands: [ChildBand], age: ChildAge) -> Percent {
  claim result.units == stated.child_share(bands, age)

  bands.first_where(band => age <= band.up_to_age)?.percent else 100
}

pub fn child_rate(bands: [ChildBand], terms: Terms, age: ChildAge) -> Money {
  claim result.units == stated.child_rate(bands, terms.rate, age)

  sharing: Money = terms.rate.sharing
  sharing.mul_div(child_percent(bands, age).units, 100 * 100, :half_up)
    else panic("a part is at most the whole")
}

// The supplement is due when nobody else in the room pays the full rate.
pub fn pays_supplement(bands: [ChildBand], party: Party) -> Bool {
  party.adults == 1 and party.children.all(age => child_percent(bands, age) < 100)
}

// `offer` is a position in the tariff's offers, and its dates have `covered` of the stay's nights.
pub data FreeNights { offer: Size, covered: Size, count: Size, saving: Money }

pub data Quote {
  rates: Money,
  free_nights: FreeNights?,
  top_up: Money,  // what's added to reach the lodge's minimum
  park_fees: Money,
}

pub fn Quote.total(self) -> Money {
  @rates - (@free_nights?.saving else 0) + @top_up + @park_fees
}

// Offers don't combine: the stay gets the one that saves the most.
pub fn quote(offers: [Offer], nights: [NightCost]) -> Quote {
  // Whatever the offer, every night's park fees are paid, and the lodge is left with its minimum.
  claim result.park_fees == nights.sum(night => night.park_fees)
  claim result.total() - result.park_fees >= nights.sum(night => night.minimum)

  claim if result.free_nights is some(free) { free.saving > 0 and free.offer < offers.size }

  spec stay = nights.map(night => night.as_stated(offers.size))
  claim result.total().units == stated.lodge_total(offers, stay)
  claim if result.free_nights is some(free) {
    stated.is_best_of(offers, offers.size, stay, free.offer, free.saving.units)
  }

  var best: FreeNights? = none
  for at, offer in offers {
    invariant if best is some(free) { free.saving > 0 and free.offer < offers.size }
    invariant (best?.saving else 0).units == stated.best_saving(offers[..at], stay)
    invariant is_best_so_far(offers, at, stay, best)
    invariant if best is some(free) { has_count(nights, free) }

    prove offers[..at + 1][..at] == offers[..at]
    prove stated.best_saving(offers[..at + 1], stay) == max(
      stated.best_saving(offers[..at], stay),
      stated.saving(offer, stated.rates_within(stay, at)),
    )
    proof same_rates_within(nights, offers.size, at)
    free = free_nights(offer, at, nights) else continue
    proof if best is some(rival) { ties_go_as_stated(nights, offers.size, at, rival.offer) }
    proof better_is_best(offers, at, stay, best, free)
    if is_better(nights, free, best) { best = free }
  }

  rates = nights.sum(night => night.rate)
  shortfall = nights.sum(night => night.minimum) - (rates - (best?.saving else 0))
  park_fees = nights.sum(night => night.park_fees)
  prove rates.units == stay.sum(night => night.rate)
  prove park_fees.units == stay.sum(night => night.park_fees)
  prove nights.sum(night => night.minimum).units == stay.sum(night => night.minimum)
  Quote { rates, free_nights: best, top_up: max(shortfall, 0), park_fees }
}

fn is_better(nights: [NightCost], free: FreeNights, best: FreeNights?) -> Bool {
  rival = best else return free.saving > 0
  if free.saving == rival.saving { return wins_tie(nights, free, rival) }
  free.saving > rival.saving
}

// The winner's saving is spread over its nights, so a tie has to go by those and not by the offers'
// order. It goes to the one that covers more, and then the first night where they differ.
fn wins_tie(nights: [NightCost], free: FreeNights, rival: FreeNights) -> Bool {
  claim if has_count(nights, free) and has_count(nights, rival) {
    result == is_ahead(nights, free.offer, rival.offer)
  }

  if free.covered != rival.covered { return free.covered > rival.covered }

  // In most ties both cover the whole stay, and searching it for a difference would be slow.
  if free.covered == nights.size { return false }

  first = nights.first_where(night => night.offers.has(free.offer) != night.offers.has(rival.offer))
  first is some(night) and night.offers.has(free.offer)
}

// Only nights within the offer's dates count toward it, and the cheapest of those are the free
// ones.
fn free_nights(offer: Offer, position: Size, nights: [NightCost]) -> FreeNights? {
  spec within = nights.filter(night => night.offers.has(position)).map(night => night.rate.units)
  claim (result?.saving else 0).units == stated.saving(offer, within)
  claim if result is some(free) { free.offer == position and has_count(nights, free) }

  var rates = nights.filter_map(night => if night.offers.has(position) { night.rate } else { none })
  if rates.size < offer.stay { return none }

  times = if offer.repeats { rates.size / offer.stay } else { 1 }
  count = times * (offer.stay - offer.pay)
  spec unsorted = rates
  prove unsorted.map(rate => rate.units) == within
  rates.sort()
  spec cents = rates.map(rate => rate.units)
  proof permutation_sorted(cents, stated.in_order(within), (a, b) => a < b)
  prove rates[..count].sum().units == cents[..count].sum()
  FreeNights { offer: position, covered: rates.size, count, saving: rates[..count].sum() }
}

proof fn same_rates_within(nights: [NightCost], offer_count: Int, offer: Size) {
  require offer < offer_count
  claim nights.filter(night => night.offers.has(offer)).map(night => night.rate.units)
    == stated.rates_within(nights.map(night => night.as_stated(offer_count)), offer)

  if nights.last() is some(last) {
    rest = nights[..nights.size - 1]
    same_rates_within(rest, offer_count, offer)
  }
}
