// Draws valid tariffs that are small enough for the slow model.
import random { Rng }
import time { Date }
import ./money { Money }
import ./samples { date, with_bands }
import ./tariff {
  Channel, ChildBand, Dates, FeeBand, Offer, ParkFees, Percent, Plan, Rate, Room, Season, Step,
  Tariff,
}

// The model tries every age on every stay, so a larger room gets fewer and shorter stays.
table Shape | guests: Int | days: Int | nights: Int {
  villa     | 5           | 4         | 2
  family    | 4           | 7         | 4
  triple    | 3           | 16        | 8
  months    | 2           | 70        | 12
  long_stay | 2           | 33        | 30
}

// The tariff is laid out in days from this one's first. Ranges may reach two days past its ends.
data Span { first: Date, days: Int }

// These lead into a new month, a new year and a leap day, and near the first and last of all dates.
const starts: List<Text> = ["2027-06-28", "2027-12-29", "2028-02-27", "0000-01-03", "9999-10-21"]

const percents: List<Percent> = [0, 33.33, 50, 100]

fn Span.dates(self, from: Int, to: Int) -> Dates {
  Dates {
    from: Date.from_day_number(@first.day_number() + from),
    to: Date.from_day_number(@first.day_number() + to),
  }
}

fn Span.draw_dates(self, edit rng: Rng, most_days: Int) -> Dates {
  from = rng.below(@days) - 2
  @dates(from, min(from + rng.below(most_days), @days + 1))
}

// Cuts the span into ranges, and deals them out in any order. Some hands may be empty.
fn Span.deal(self, edit rng: Rng, hands: Int) -> List<List<Dates>> {
  var dealt = List.filled(hands, List<Dates>()), from = 0
  while from < @days {
    to = min(from + rng.below(@days * 2 / 3), @days - 1)
    edit hand = dealt[rng.below(hands)]
    hand.insert(rng.below(hand.size + 1), @dates(from, to))
    from = to + 1
  }

  dealt
}

// Amounts are often equal or zero, and sometimes the largest that's allowed.
fn draw_amount(edit rng: Rng) -> Money {
  ordinary = rng.below(50_000)
  Money.units(
    [0, 0, 12_000, 12_000, rng.below(99), ordinary, ordinary, 10_000_000_000][rng.below(8)]
  )
}

// Returns up to `most` different numbers in order, from `low` to `high`.
fn draw_rising(edit rng: Rng, most: Int, low: Int, high: Int) -> List<Int> {
  Set.of(List.filled_by(most, _ => low + rng.below(high - low + 1))).keys().sorted()
}

fn draw_ages(edit rng: Rng) -> List<Int> {
  count = rng.below(3)
  draw_rising(edit rng, count, 0, 17)
}

fn draw_rate(edit rng: Rng) -> Rate {
  Rate {
    sharing: draw_amount(edit rng),
    single_supplement: draw_amount(edit rng),
    minimum: draw_amount(edit rng),
  }
}

fn draw_room(edit rng: Rng, name: Str, shape: Shape, seasons: [Season]) -> Room {
  max_guests = max(shape.guests - rng.below(3) / 2, 1)
  max_adults = 1 + rng.below(max_guests)
  common = draw_rate(edit rng)
  var rates = Map<Text, Rate>()
  for season in seasons {
    rates[season.name] = if rng.below(4) == 0 { common } else { draw_rate(edit rng) }
  }

  Room { name, max_guests, max_adults, included_guests: 1 + rng.below(max_adults), rates }
}

fn draw_fees(edit rng: Rng, dates: [Dates]) -> ParkFees {
  children = draw_ages(edit rng).map(up_to_age => FeeBand { up_to_age, fee: draw_amount(edit rng) })
  ParkFees { dates, adult: draw_amount(edit rng), children }
}

// An offer's ranges may overlap, or leave a gap that a stay can bridge.
fn draw_offer(edit rng: Rng, name: Str, span: Span, longest: Int) -> Offer {
  stay = 2 + rng.below(min(longest - 1, 7))
  dates = List.filled_by(1 + rng.below(3), _ => span.draw_dates(edit rng, span.days))
  Offer { name, stay, pay: 1 + rng.below(stay - 1), dates, repeats: rng.below(2) == 0 }
}

fn draw(edit rng: Rng) -> Tariff {
  shape = Shape.all[rng.below(Shape.all.size)]
  span = Span { first: date(starts[rng.below(starts.size)]), days: shape.days }

  var seasons = List<Season>(), closed = List<Dates>()
  for at, dates in span.deal(edit rng, 4) {
    if at == 3 and rng.below(3) == 0 {
      closed.extend(dates)
    } else if not dates.is_empty() {
      seasons.push(Season { name: "Season {at + 1}", dates })
    }
  }

  for _ in 0..rng.below(3) { closed.push(span.draw_dates(edit rng, 3)) }

  var min_stays = draw_rising(edit rng, 3, 1, shape.nights)
  if rng.below(3) > 0 { min_stays[0] = 1 }
  plans = min_stays.first_items(1 + rng.below(3))
    .map(min_stay => Plan { name: "From {min_stay}", min_stay })

  Tariff {
    lodge: "Lodge",
    currency: "KES",
    child_bands: draw_ages(edit rng)
      .map(up_to_age => { ChildBand { up_to_age, percent: percents[rng.below(4)] } }),
    rooms: ["Tent", "Hut, \"river\"", "Banda"].first_items(1 + rng.below(3))
      .map(name => draw_room(edit rng, name, shape, seasons)),
    seasons,
    closed,
    park_fees: span.deal(edit rng, 3).map(dates => draw_fees(edit rng, dates)),
    offers: List.filled_by(
      rng.below(3),
      at => draw_offer(edit rng, "Offer {at + 1}", span, shape.nights),
    ),
    channel: Channel { child_up_to_age: rng.below(18), plans },
    check_up_to_nights: shape.nights,
  }
}

fn opens(tariff: Tariff) -> Bool {
  dates = tariff.seasons.flat_map(season => season.dates).flat_map(one => one.from.through(one.to))
  dates.any(day => tariff.closed.all(range => day < range.from or range.to < day))
}

// A lodge that never opens is refused, so such a tariff is drawn again.
pub fn draw_tariff(seed: u64) -> Tariff {
  var rng = random.new(seed)
  loop {
    tariff = draw(edit rng)
    if opens(tariff) { return tariff }
  }
}

// The same tariff, on a channel with one to five age bands. The last often ends at 17.
pub fn draw_banded_tariff(seed: u64) -> Tariff {
  var rng = random.new(~seed)
  count = 1 + rng.below(5)
  var ends = draw_rising(edit rng, count, 0, 17)
  if rng.below(3) == 0 { ends[ends.size - 1] = 17 }

  with_bands(draw_tariff(seed), ends)
}

// Gives the tariff two to four offers of one free night, which often save a stay the same. Their
// ranges are short, and many are too short to earn them.
pub fn with_crowded_offers(take tariff: Tariff, seed: u64) -> Tariff {
  var rng = random.new(seed +% 2)
  span = seasons_span(tariff)
  longest = tariff.check_up_to_nights
  tariff.offers = List.filled_by(2 + rng.below(3), at => {
    stay = 2 + rng.below(min(longest - 1, 3))
    dates = List.filled_by(1 + rng.below(4), _ => span.draw_dates(edit rng, 2 * stay))
    Offer { name: "Offer {at + 1}", stay, pay: stay - 1, dates, repeats: rng.below(3) == 0 }
  })

  tariff
}

// Adds slips on both sides of the warnings' limits. Any tariff's rates are often 0 already.
pub fn with_slips(take tariff: Tariff, seed: u64) -> Tariff {
  var rng = random.new(seed +% 3)
  small: List<Percent> = [0, 0.01, 0.5, 1, 1.01]
  for edit band in tariff.child_bands { band.percent = small[rng.below(small.size)] }
  if rng.below(4) > 0 {
    tariff.channel.round_to = Money.units([100, 24_000, 24_001, 100_000][rng.below(4)])
  }

  // A price can be rounded to 0.00 only if it has no park fee or minimum to cover.
  for edit fees in tariff.park_fees {
    if rng.below(4) > 0 { fees = ParkFees { dates: fees.dates, adult: 0 } }
  }

  for edit room in tariff.rooms {
    for _, edit rate in room.rates {
      if rng.below(4) > 0 { rate.minimum = 0 }
    }
  }

  for _ in 0..rng.below(4) {
    closure = seasons_span(tariff).draw_long_closure(edit rng) else continue
    tariff.closed.push(closure)
    if not opens(tariff) { _ = tariff.closed.pop() }
  }

  tariff
}

// It's about a year long, and just reaches one end of the span or just misses it. There's none if
// it would pass the first or last of all dates.
fn Span.draw_long_closure(self, edit rng: Rng) -> Dates? {
  nights = 364 + rng.below(4)
  inside = rng.below(3)
  from = if rng.below(2) == 0 { inside - nights } else { @days - inside }
  Dates { from: try @first.plus_days(from), to: try @first.plus_days(from + nights - 1) }
}

fn seasons_span(tariff: Tariff) -> Span {
  ends =
    tariff.seasons.flat_map(season => season.dates).flat_map(one => [one.from, one.to]).sorted()
  Span { first: ends[0], days: time.days_between(ends[0], ends[ends.size - 1]) + 1 }
}

// The small steps often meet a half or a floor exactly, and the large ones are above most prices.
pub fn draw_step(seed: u64) -> Step {
  var rng = random.new(seed +% 1)
  ordinary = 1 + rng.below(100_000)
  Money.units([1, 2, 3, 50, 500, 8000, ordinary, 100_000][rng.below(8)])
}

// Turns each of the tariff's days into as many as it takes for its seasons to span about `days`.
pub fn stretched(take tariff: Tariff, days: Int) -> Tariff {
  span = seasons_span(tariff)
  origin = span.first.day_number()
  scale = days / span.days

  for edit season in tariff.seasons { stretch(edit season.dates, origin, scale) }
  for edit fees in tariff.park_fees { stretch(edit fees.dates, origin, scale) }
  for edit offer in tariff.offers { stretch(edit offer.dates, origin, scale) }
  stretch(edit tariff.closed, origin, scale)
  tariff
}

// The day `origin` moves to the year 5000, which leaves room on both sides.
fn stretch(edit ranges: List<Dates>, origin: Int, scale: Int) {
  span = Span { first: date("5000-01-01"), days: 0 }
  for edit range in ranges {
    range = span.dates(
      (range.from.day_number() - origin) * scale,
      (range.to.day_number() - origin + 1) * scale - 1,
    )
  }
}
