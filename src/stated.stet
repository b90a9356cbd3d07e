// What the tariff states, and how the channel bills, for claims to judge the program by. Amounts
// are in cents, dates are day numbers, and nothing here runs. It must not call the code that it
// judges, or one slip would change both.
import ./banded { BandedPrices }
import ./channel { Prices, Scheme }
import ./flat { Counting, FlatPrices }
import ./money { Amount, Money }
import ./parties { Party }
import ./rate_plan { RatePlan }
import ./rows { Row }
import ./tariff {
  AgeBand, ChildAge, ChildBand, Dates, FeeBand, Guests, Offer, ParkFees, Plan, Rate, Room, Season,
  Step, Tariff, adult_age,
}

pub spec fn includes(ranges: [Dates], day: Int) -> Bool {
  any range in ranges { range.from.day_number() <= day <= range.to.day_number() }
}

pub spec fn is_open(tariff: Tariff, day: Int) -> Bool {
  not includes(tariff.closed, day) and any season in tariff.seasons { includes(season.dates, day) }
}

// There's no choice of rates or fees on this date, so the next two functions give the only ones.
pub spec fn is_unambiguous(tariff: Tariff, day: Int) -> Bool {
  tariff.seasons.count(season => includes(season.dates, day)) == 1
    and tariff.park_fees.count(fees => includes(fees.dates, day)) == 1
}

pub spec fn rate_on(tariff: Tariff, room: Room, day: Int) -> Rate? {
  season = try tariff.seasons.first_where(one => includes(one.dates, day))
  room.rates.get(season.name)
}

pub spec fn fees_on(tariff: Tariff, day: Int) -> ParkFees? {
  tariff.park_fees.first_where(fees => includes(fees.dates, day))
}

// The first band that reaches the age sets the fee. Past the last, a child pays as an adult.
pub spec fn child_fee(adult: Amount, bands: [FeeBand], age: Int) -> Int {
  claim result >= 0

  band = bands.first() else return adult.units
  if age <= band.up_to_age { band.fee.units } else { child_fee(adult, bands[1..], age) }
}

// Each guest's fee for one night, with nothing taken off.
pub spec fn park_fees(adult: Amount, bands: [FeeBand], party: Party) -> Int {
  adult.units * party.adults + party.children.sum(age => child_fee(adult, bands, age))
}

// In hundredths of a percent of the sharing rate.
pub spec fn child_share(bands: [ChildBand], age: Int) -> Int {
  claim 0 <= result <= 10_000

  band = bands.first() else return 10_000
  if age <= band.up_to_age { band.percent.units } else { child_share(bands[1..], age) }
}

// Halves of a cent go up.
pub spec fn child_rate(bands: [ChildBand], rate: Rate, age: Int) -> Int {
  (rate.sharing.units * child_share(bands, age) + 5_000) / 10_000
}

// The supplement is due when just one guest pays the full rate.
pub spec fn party_rate(bands: [ChildBand], rate: Rate, party: Party) -> Int {
  full_payers = party.adults + party.children.count(age => child_share(bands, age) == 10_000)
  rate.sharing.units * party.adults
    + party.children.sum(age => child_rate(bands, rate, age))
    + if full_payers == 1 { rate.single_supplement.units } else { 0 }
}

// One party's night at the lodge. `offers` says whether each of the tariff's offers runs then.
pub spec data LodgeNight { rate: Int, minimum: Int, park_fees: Int, offers: List<Bool> }

pub spec fn in_order(rates: [Int]) -> [Int] {
  claim is_permutation(result, rates)
  claim every i in 0..result.size {
    every j in i..result.size { result[i] <= result[j] }
  }

  rate = rates.last() else return []
  rest = in_order(rates[..rates.size - 1])
  proof permutation_partition(rest, other => other <= rate, other => other > rate)
  rest.filter(other => other <= rate) + [rate] + rest.filter(other => other > rate)
}

// `rates` are those of the nights within the offer's dates, and the cheapest of them are free.
pub spec fn saving(offer: Offer, rates: [Int]) -> Int {
  times = min(rates.size / offer.stay, if offer.repeats { rates.size } else { 1 })
  in_order(rates)[..min(times * (offer.stay - offer.pay), rates.size)].sum()
}

pub spec fn rates_within(nights: [LodgeNight], offer: Int) -> [Int] {
  nights.filter(night => night.offers.get(offer) == true).map(night => night.rate)
}

pub spec fn best_saving(offers: [Offer], nights: [LodgeNight]) -> Int {
  claim result >= 0

  offer = offers.last() else return 0
  at = offers.size - 1
  max(best_saving(offers[..at], nights), saving(offer, rates_within(nights, at)))
}

pub spec fn LodgeNight.is_within(self, offer: Int) -> Bool { @offers.get(offer) == true }

// The offer covers more of the nights than its rival, or as many and the first where they differ.
pub spec fn wins_tie(nights: [LodgeNight], offer: Int, rival: Int) -> Bool {
  opaque
  lead =
    nights.count(night => night.is_within(offer)) - nights.count(night => night.is_within(rival))
  first = nights.first_where(night => night.is_within(offer) != night.is_within(rival))
  lead > 0 or lead == 0 and first is some(night) and night.is_within(offer)
}

// The offer at `chosen` saves the stay this much. Each of the first `count` saves less, or loses
// the tie, or else doesn't win it and isn't listed earlier.
pub spec fn is_best_of(
  offers: [Offer],
  count: Int,
  nights: [LodgeNight],
  chosen: Int,
  cents: Int,
) -> Bool {
  every at, offer in offers {
    saved = saving(offer, rates_within(nights, at))
    if at == chosen {
      saved == cents
    } else {
      at >= count
        or saved < cents
        or saved == cents
          and (wins_tie(nights, chosen, at) or chosen < at and not wins_tie(nights, at, chosen))
    }
  }
}

pub spec fn lodge_total(offers: [Offer], nights: [LodgeNight]) -> Int {
  rates = nights.sum(night => night.rate) - best_saving(offers, nights)
  max(rates, nights.sum(night => night.minimum)) + nights.sum(night => night.park_fees)
}

// Each guest past the included places is charged, and those are children before they're adults.
pub spec fn extra_children(included: Int, oldest_child: Int, party: Party) -> Int {
  extras = max(party.adults + party.children.size - included, 0)
  min(extras, party.children.count(age => age <= oldest_child))
}

pub spec fn extra_adults(included: Int, oldest_child: Int, party: Party) -> Int {
  max(party.adults + party.children.count(age => age > oldest_child) - included, 0)
}

pub spec fn flat_night(prices: FlatPrices, included: Int, oldest_child: Int, party: Party) -> Int {
  prices.room.units
    + prices.extra_adult.units * extra_adults(included, oldest_child, party)
    + prices.extra_child.units * extra_children(included, oldest_child, party)
}

// The position of the first band that reaches the age. Past the last, a child counts as an adult.
pub spec fn band_of(bands: [AgeBand], age: Int) -> Int? {
  bands.find_where(band => age <= band.up_to_age)
}

pub spec fn counted_adults(bands: [AgeBand], party: Party) -> Int {
  party.adults + party.children.count(age => band_of(bands, age) is none)
}

// A price that the channel wasn't given brings the lodge nothing.
pub spec fn cents_at(prices: [Money], at: Int) -> Int { prices.get(at)?.units else 0 }

pub spec fn band_charge(prices: BandedPrices, bands: [AgeBand], age: Int) -> Int {
  if band_of(bands, age) is some(band) { cents_at(prices.children, band) } else { 0 }
}

pub spec fn banded_night(prices: BandedPrices, bands: [AgeBand], party: Party) -> Int {
  cents_at(prices.adults, counted_adults(bands, party) - 1)
    + party.children.sum(age => band_charge(prices, bands, age))
}

pub spec fn scheme_for(tariff: Tariff, room: Room) -> Scheme? {
  if tariff.channel.age_bands is some(bands) { return :banded(bands) }

  :flat(Counting {
    included_guests: try room.included_guests,
    child_up_to_age: try tariff.channel.child_up_to_age,
  })
}

pub spec fn channel_night(scheme: Scheme, prices: Prices, party: Party) -> Int {
  match (scheme, prices) {
    (:flat(counting), :flat(amounts)) =>
      flat_night(amounts, counting.included_guests, counting.child_up_to_age, party)
    (:banded(bands), :banded(amounts)) => banded_night(amounts, bands, party)
    else => 0
  }
}

pub spec fn is_in_row(row: Row, day: Int) -> Bool {
  row.from.day_number() <= day <= row.to.day_number()
}

// Every open date has exactly one price, and any other date has none.
pub spec fn prices_each_date_once(tariff: Tariff, rows: [Row]) -> Bool {
  every day: Int {
    rows.count(row => is_in_row(row, day)) == if is_open(tariff, day) { 1 } else { 0 }
  }
}

// Any party at all pays that date's park fees in full, and its season's minimum on top. With age
// bands, it has to fit the room, or there may be no price for its number of adults.
pub spec fn covers_costs(tariff: Tariff, room: Room, prices: Prices, day: Int) -> Bool {
  is_unambiguous(tariff, day)
    and rate_on(tariff, room, day) is some(rate)
    and fees_on(tariff, day) is some(fees)
    and scheme_for(tariff, room) is some(scheme)
    and every party: Party {
      if scheme is :flat(_) or fits(room, party) {
        channel_night(scheme, prices, party)
          >= park_fees(fees.adult, fees.children, party) + rate.minimum.units
      }
    }
}

pub spec fn never_undersells(tariff: Tariff, room: Room, rows: [Row]) -> Bool {
  every row in rows {
    every day: Int {
      if is_in_row(row, day) {
        covers_costs(tariff, room, row.prices, day)
          and are_each_enough(tariff, room, row.prices, day)
      }
    }
  }
}

pub spec fn fits(room: Room, party: Party) -> Bool {
  party.adults <= room.max_adults and party.adults + party.children.size <= room.max_guests
}

// A party's stay, whose first night is the day `arrival`.
pub spec data Booking { party: Party, arrival: Int, nights: Int }

pub spec fn Booking.days(self) -> [Int] { range_list(@arrival, @arrival + @nights) }

pub spec fn is_checked(tariff: Tariff, room: Room, booking: Booking) -> Bool {
  fits(room, booking.party)
    and 1 <= booking.nights <= tariff.check_up_to_nights
    and every day in booking.arrival..booking.arrival + booking.nights { is_open(tariff, day) }
}

// The zeros here and in `channel_day` are for closed dates, which no checked stay has.
pub spec fn lodge_night(tariff: Tariff, room: Room, party: Party, day: Int) -> LodgeNight {
  (some(rate), some(fees)) = (rate_on(tariff, room, day), fees_on(tariff, day))
    else return LodgeNight { rate: 0, minimum: 0, park_fees: 0, offers: [] }

  LodgeNight {
    rate: party_rate(tariff.child_bands, rate, party),
    minimum: rate.minimum.units,
    park_fees: park_fees(fees.adult, fees.children, party),
    offers: tariff.offers.map(offer => includes(offer.dates, day)),
  }
}

pub spec fn lodge_quote(tariff: Tariff, room: Room, booking: Booking) -> Int {
  lodge_total(
    tariff.offers,
    booking.days().map(day => lodge_night(tariff, room, booking.party, day)),
  )
}

pub spec fn prices_on(rows: [Row], day: Int) -> Prices? {
  rows.first_where(row => is_in_row(row, day))?.prices
}

pub spec fn channel_day(tariff: Tariff, room: Room, rows: [Row], party: Party, day: Int) -> Int {
  prices = prices_on(rows, day) else return 0
  scheme = scheme_for(tariff, room) else return 0
  channel_night(scheme, prices, party)
}

pub spec fn channel_quote(tariff: Tariff, room: Room, rows: [Row], booking: Booking) -> Int {
  booking.days().sum(day => channel_day(tariff, room, rows, booking.party, day))
}

// How much more the channel asks than the lodge.
pub spec fn gap(tariff: Tariff, room: Room, rows: [Row], booking: Booking) -> Int {
  channel_quote(tariff, room, rows, booking) - lodge_quote(tariff, room, booking)
}

pub spec fn are_shortest_first(plans: [Plan]) -> Bool {
  every i in 0..plans.size {
    every j in i + 1..plans.size { plans[i].min_stay < plans[j].min_stay }
  }
}

// A plan answers for a checked stay that it can sell, unless a longer plan sells it for no more.
pub spec fn is_judged(
  tariff: Tariff,
  room: Room,
  plans: [RatePlan],
  plan: Int,
  booking: Booking,
) -> Bool {
  is_checked(tariff, room, booking)
    and 0 <= plan < plans.size
    and plans[plan].plan.min_stay <= booking.nights
    and every longer in plan + 1..plans.size {
      if plans[longer].plan.min_stay <= booking.nights {
        channel_quote(tariff, room, plans[plan].rows, booking)
          < channel_quote(tariff, room, plans[longer].rows, booking)
      }
    }
}

// What the lodge asks for the night if no offer is taken off.
pub spec fn LodgeNight.full_price(self) -> Int { max(@rate, @minimum) + @park_fees }

// The highest fee of a child whose age is in `from..to`, or 0 if there's no such age.
pub spec fn highest_fee(adult: Amount, bands: [FeeBand], from: Int, to: Int) -> Int {
  decreases to - from

  if to <= from { return 0 }
  max(highest_fee(adult, bands, from, to - 1), child_fee(adult, bands, to - 1))
}

// Some party that fits the room pays this charge, and at a cent less would be under its full price.
pub spec fn is_charge_needed(
  tariff: Tariff,
  room: Room,
  counting: Counting,
  prices: FlatPrices,
  day: Int,
  for_adults: Bool,
) -> Bool {
  included = counting.included_guests
  oldest = counting.child_up_to_age
  any party: Party {
    times = if for_adults {
      extra_adults(included, oldest, party)
    } else {
      extra_children(included, oldest, party)
    }

    fits(room, party)
      and times > 0
      and flat_night(prices, included, oldest, party) - times
        < lodge_night(tariff, room, party, day).full_price()
  }
}

// At a cent less, some party that fits the room wouldn't pay its park fees and the minimum.
pub spec fn is_room_price_needed(
  tariff: Tariff,
  room: Room,
  counting: Counting,
  prices: FlatPrices,
  day: Int,
) -> Bool {
  any party: Party {
    night = lodge_night(tariff, room, party, day)
    fits(room, party)
      and flat_night(prices, counting.included_guests, counting.child_up_to_age, party) - 1
        < night.park_fees + night.minimum
  }
}

// The room costs what the lodge asks of the included adults. It's only less on a night that helps
// to earn an offer, and only more if it has to be. Each extra charge has a floor, which covers a
// park fee.
pub spec fn is_flat_no_dearer(
  tariff: Tariff,
  room: Room,
  counting: Counting,
  prices: FlatPrices,
  day: Int,
) -> Bool {
  fees = fees_on(tariff, day) else return false
  older = counting.child_up_to_age + 1
  adult_floor = max(fees.adult.units, highest_fee(fees.adult, fees.children, older, adult_age))
  child_floor = highest_fee(fees.adult, fees.children, 0, older)
  adults = lodge_night(tariff, room, Party { adults: counting.included_guests }, day)

  (prices.room.units >= adults.full_price() or helps_earn_any(tariff, day))
    and (prices.room.units <= adults.full_price()
      or is_room_price_needed(tariff, room, counting, prices, day))
    and (prices.extra_adult.units == adult_floor
      or is_charge_needed(tariff, room, counting, prices, day, true))
    and (prices.extra_child.units == child_floor
      or is_charge_needed(tariff, room, counting, prices, day, false))
}

// The party fits the room, and the channel counts it as this many adults and no children.
pub spec fn books_as_adults(room: Room, bands: [AgeBand], party: Party, counted: Int) -> Bool {
  fits(room, party)
    and party.adults + party.children.size == counted
    and every age in party.children { band_of(bands, age) is none }
}

// A child whom the channel counts as an adult has a higher park fee than an adult.
pub spec fn has_dear_teenager(adult: Amount, fees: [FeeBand], bands: [AgeBand]) -> Bool {
  any age in 0..adult_age {
    band_of(bands, age) is none and child_fee(adult, fees, age) > adult.units
  }
}

// On a night that helps to earn no offer, adults pay what the lodge asks, unless a dear teenager
// could be one of them.
pub spec fn adults_pay_as_asked(
  tariff: Tariff,
  room: Room,
  bands: [AgeBand],
  prices: BandedPrices,
  day: Int,
) -> Bool {
  fees = fees_on(tariff, day) else return false
  every adults in 1..room.max_adults + 1 {
    asked = lodge_night(tariff, room, Party { adults }, day)
    banded_night(prices, bands, Party { adults }) == asked.full_price()
      or helps_earn_any(tariff, day)
      or adults > 1 and has_dear_teenager(fees.adult, fees.children, bands)
  }
}

// The price is what the lodge asks of that many adults, of whom any beyond `max_adults` are 17.
// It's only less on a night that helps to earn an offer, and only more if it just covers some
// party's costs.
pub spec fn is_fair_for_adults(
  tariff: Tariff,
  room: Room,
  bands: [AgeBand],
  counted: Guests,
  cents: Int,
  day: Int,
) -> Bool {
  adults = min(counted, room.max_adults)
  children = List.filled(counted - adults, ChildAge(17))
  asked = lodge_night(tariff, room, Party { adults, children }, day)

  (cents >= asked.full_price() or helps_earn_any(tariff, day))
    and (cents <= asked.full_price() or any party: Party {
      night = lodge_night(tariff, room, party, day)
      books_as_adults(room, bands, party, counted) and cents == night.park_fees + night.minimum
    })
}

// The charge is the park fee of an age in the band, or else leaves some adults with one such child
// at no more than their full price. `rooms` has the prices for 1 adult, for 2 and so on.
pub spec fn is_fair_for_band(
  tariff: Tariff,
  room: Room,
  bands: [AgeBand],
  band: Int,
  rooms: [Money],
  cents: Int,
  day: Int,
) -> Bool {
  fees = fees_on(tariff, day) else return false
  is_a_fee = any age in 0..adult_age {
    band_of(bands, age) == band and cents == child_fee(fees.adult, fees.children, age)
  }

  is_a_fee or any party: Party {
    asked = lodge_night(tariff, room, party, day)
    fits(room, party)
      and party.children.size == 1
      and band_of(bands, party.children[0]) == band
      and cents_at(rooms, party.adults - 1) + cents <= asked.full_price()
  }
}

// Neither the lodge nor the park asks anything for any age in the band.
pub spec fn is_free_band(
  tariff: Tariff,
  room: Room,
  bands: [AgeBand],
  band: Int,
  day: Int,
) -> Bool {
  rate_on(tariff, room, day) is some(rate)
    and fees_on(tariff, day) is some(fees)
    and every age in 0..adult_age {
      if band_of(bands, age) == band {
        child_rate(tariff.child_bands, rate, age) == 0
          and child_fee(fees.adult, fees.children, age) == 0
      }
    }
}

// There's a fair price for each number of adults that the channel can count, and for each band.
pub spec fn is_banded_no_dearer(
  tariff: Tariff,
  room: Room,
  bands: [AgeBand],
  prices: BandedPrices,
  day: Int,
) -> Bool {
  most = if band_of(bands, 17) is none { room.max_guests } else { room.max_adults }
  prices.adults.size == most
    and prices.children.size == bands.size
    and adults_pay_as_asked(tariff, room, bands, prices, day)
    and every at, price in prices.adults {
      is_fair_for_adults(tariff, room, bands, at + 1, price.units, day)
    }
    and every band, charge in prices.children {
      is_fair_for_band(tariff, room, bands, band, prices.adults, charge.units, day)
        and (charge == 0 or not is_free_band(tariff, room, bands, band, day))
    }
}

pub spec fn is_no_dearer_than_needed(tariff: Tariff, room: Room, prices: Prices, day: Int) -> Bool {
  match (scheme_for(tariff, room), prices) {
    (some(:flat(counting)), :flat(amounts)) =>
      is_flat_no_dearer(tariff, room, counting, amounts, day)
    (some(:banded(bands)), :banded(amounts)) =>
      is_banded_no_dearer(tariff, room, bands, amounts, day)
    else => false
  }
}

// One of a night's prices. `adults` has their number, and `band` has a position.
pub spec type Column = room | extra_adult | extra_child | adults(Int) | band(Int)

pub spec fn cents_in(prices: Prices, column: Column) -> Int? {
  match (prices, column) {
    (:flat(amounts), :room) => amounts.room.units
    (:flat(amounts), :extra_adult) => amounts.extra_adult.units
    (:flat(amounts), :extra_child) => amounts.extra_child.units
    (:banded(amounts), :adults(counted)) => amounts.adults.get(counted - 1)?.units
    (:banded(amounts), :band(band)) => amounts.children.get(band)?.units
    else => none
  }
}

// A room price has to cover the minimum and the park fees of any party that just fills its places,
// and a charge has to cover the park fee of any guest that it's for.
pub spec fn is_enough(tariff: Tariff, room: Room, column: Column, cents: Int, day: Int) -> Bool {
  opaque
  rate = rate_on(tariff, room, day) else return false
  fees = fees_on(tariff, day) else return false
  scheme = scheme_for(tariff, room) else return false
  match (scheme, column) {
    (:flat(counting), :room) => every party: Party {
      if party.adults + party.children.size == counting.included_guests {
        cents >= park_fees(fees.adult, fees.children, party) + rate.minimum.units
      }
    }
    (:flat(counting), :extra_adult) => cents >= fees.adult.units
      and cents >= highest_fee(fees.adult, fees.children, counting.child_up_to_age + 1, adult_age)
    (:flat(counting), :extra_child) =>
      cents >= highest_fee(fees.adult, fees.children, 0, counting.child_up_to_age + 1)
    (:banded(bands), :adults(counted)) => every party: Party {
      if books_as_adults(room, bands, party, counted) {
        cents >= park_fees(fees.adult, fees.children, party) + rate.minimum.units
      }
    }
    (:banded(bands), :band(band)) => every age in 0..adult_age {
      if band_of(bands, age) == band { cents >= child_fee(fees.adult, fees.children, age) }
    }
    else => false
  }
}

pub spec fn are_each_enough(tariff: Tariff, room: Room, prices: Prices, day: Int) -> Bool {
  opaque
  every column: Column {
    if cents_in(prices, column) is some(cents) { is_enough(tariff, room, column, cents, day) }
  }
}

// Halves go up.
pub spec fn nearest_multiple(cents: Int, step: Step) -> Int {
  (2 * cents + step.units).floor_div(2 * step.units) * step.units
}

// Each price is a multiple of the step, and less than a step from the fitted one. It's the nearest
// multiple whenever that's enough.
pub spec fn are_rounded(
  tariff: Tariff,
  room: Room,
  step: Step,
  fitted: Prices,
  written: Prices,
  day: Int,
) -> Bool {
  opaque
  every column: Column {
    match (cents_in(fitted, column), cents_in(written, column)) {
      (some(before), some(after)) => {
        nearest = nearest_multiple(before, step)
        after.floor_mod(step.units) == 0
          and (after - before).abs() < step.units
          and after
            == if is_enough(tariff, room, column, nearest, day) {
              nearest
            } else {
              nearest + step.units
            }
      }
      (none, none) => true
      else => false
    }
  }
}

// With a step, the prices are the rounding of some that are between their floor and their ceiling.
pub spec fn is_fairly_priced(tariff: Tariff, room: Room, prices: Prices, day: Int) -> Bool {
  step = tariff.channel.round_to else return is_no_dearer_than_needed(tariff, room, prices, day)
  any fitted: Prices {
    are_each_enough(tariff, room, fitted, day)
      and is_no_dearer_than_needed(tariff, room, fitted, day)
      and are_rounded(tariff, room, step, fitted, prices, day)
  }
}

pub spec fn never_overprices(tariff: Tariff, room: Room, rows: [Row]) -> Bool {
  every row in rows {
    every day: Int {
      if is_in_row(row, day) { is_fairly_priced(tariff, room, row.prices, day) }
    }
  }
}

// `fitted` are between their floor and their ceiling, and `written` are the same but for rounding.
pub spec fn are_written_for(
  tariff: Tariff,
  room: Room,
  fitted: Prices,
  written: Prices,
  day: Int,
) -> Bool {
  opaque
  are_each_enough(tariff, room, fitted, day)
    and is_no_dearer_than_needed(tariff, room, fitted, day)
    and if tariff.channel.round_to is some(step) {
      are_rounded(tariff, room, step, fitted, written, day)
    } else {
      written == fitted
    }
}

// Each open date has one unrounded row, whose prices are those that its written ones came from.
pub spec fn keeps_unrounded_prices(tariff: Tariff, room: Room, rate_plan: RatePlan) -> Bool {
  opaque
  prices_each_date_once(tariff, rate_plan.unrounded) and every before in rate_plan.unrounded {
    every row in rate_plan.rows {
      every day: Int {
        if is_in_row(before, day) and is_in_row(row, day) {
          are_written_for(tariff, room, before.prices, row.prices, day)
        }
      }
    }
  }
}

// On some open night of the season, a party would pay less than the minimum, before offers and
// park fees.
pub spec fn has_high_minimum(tariff: Tariff, room: Room, season: Season) -> Bool {
  any day: Int {
    is_open(tariff, day) and includes(season.dates, day) and any party: Party {
      night = lodge_night(tariff, room, party, day)
      fits(room, party) and night.rate < night.minimum
    }
  }
}

// Some party that fits the room pays this for a night, and none pays less.
pub spec fn is_lowest_rate(bands: [ChildBand], room: Room, rate: Rate, cents: Int) -> Bool {
  any party: Party {
    fits(room, party) and party_rate(bands, rate, party) == cents
  }
    and every party: Party {
      if fits(room, party) { party_rate(bands, rate, party) >= cents }
    }
}

pub spec fn has_open_date(tariff: Tariff, range: Dates) -> Bool {
  any day: Int {
    range.from.day_number() <= day <= range.to.day_number() and is_open(tariff, day)
  }
}

// The stay from the day `arrival` is checked, and has enough nights within the offer's dates.
pub spec fn earns(tariff: Tariff, offer: Offer, arrival: Int, nights: Int) -> Bool {
  nights <= tariff.check_up_to_nights
    and tariff.channel.plans.any(plan => plan.min_stay <= nights)
    and every day in arrival..arrival + nights { is_open(tariff, day) }
    and range_list(arrival, arrival + nights).count(day => includes(offer.dates, day)) >= offer.stay
}

pub spec fn is_earned(tariff: Tariff, offer: Offer) -> Bool {
  any arrival: Int {
    any nights: Int { earns(tariff, offer, arrival, nights) }
  }
}

pub spec fn is_in_earning_stay(tariff: Tariff, offer: Offer, day: Int) -> Bool {
  opaque
  any arrival: Int {
    any nights: Int {
      earns(tariff, offer, arrival, nights) and arrival <= day < arrival + nights
    }
  }
}

// The night counts toward the offer in some checked stay that earns it.
pub spec fn helps_earn(tariff: Tariff, offer: Offer, day: Int) -> Bool {
  includes(offer.dates, day) and is_in_earning_stay(tariff, offer, day)
}

pub spec fn helps_earn_any(tariff: Tariff, day: Int) -> Bool {
  opaque
  any offer in tariff.offers { helps_earn(tariff, offer, day) }
}

// Every date of every season is after the closure, or else every one is before it.
pub spec fn is_outside_seasons(tariff: Tariff, closure: Dates) -> Bool {
  every day: Int {
    if is_in_a_season(tariff, day) { closure.to.day_number() < day }
  }
    or every day: Int {
      if is_in_a_season(tariff, day) { day < closure.from.day_number() }
    }
}

pub spec fn is_in_a_season(tariff: Tariff, day: Int) -> Bool {
  any season in tariff.seasons { includes(season.dates, day) }
}

// The season has an open date, and the room's sharing rate for it is 0.
pub spec fn has_zero_sharing(tariff: Tariff, room: Room, season: Season) -> Bool {
  opaque
  room.rates.get(season.name)?.sharing.units == 0
    and any day: Int { is_open(tariff, day) and includes(season.dates, day) }
}

// It's above 0, and at most 1%.
pub spec fn has_small_percent(band: ChildBand) -> Bool { 0 < band.percent.units <= 100 }

pub spec fn loses_room_price(unrounded: Prices, written: Prices) -> Bool {
  opaque
  any column: Column {
    column is :room | :adults(_)
      and cents_in(written, column) == 0
      and (cents_in(unrounded, column) else 0) > 0
  }
}

// On some date a room price is 0.00, though it was more before it was rounded.
pub spec fn is_rounded_to_zero(rate_plan: RatePlan) -> Bool {
  opaque
  any row in rate_plan.rows {
    any before in rate_plan.unrounded {
      share_a_date(before, row) and loses_room_price(before.prices, row.prices)
    }
  }
}

pub spec fn share_a_date(one: Row, other: Row) -> Bool {
  opaque
  any day: Int { is_in_row(one, day) and is_in_row(other, day) }
}

// It's over 365 nights long, and includes a date of some season.
pub spec fn is_long_closure(tariff: Tariff, closure: Dates) -> Bool {
  opaque
  includes([closure], closure.from.day_number() + 365)
    and any day: Int { includes([closure], day) and is_in_a_season(tariff, day) }
}
