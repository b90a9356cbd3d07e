// Finds the nights that help a checked stay to earn each offer.
part proofs/earning

import time { Date }
import ./stated
import ./tariff { Dates, Offer, Tariff, is_among }

// The nights that help to earn one offer. `stay_dates` are those of the checked stays that earn it.
pub type HelpingNights { offer_dates: List<Dates>, stay_dates: List<Dates> }

// A night has to be in both lists. A stay that earns the offer can run past the offer's dates, and
// some of those dates may be in no such stay.
pub fn HelpingNights.has(self, date: Date) -> Bool {
  claim result == @includes(date.day_number())

  is_among(date, @offer_dates) and is_among(date, @stay_dates)
}

pub spec fn HelpingNights.includes(self, day: Int) -> Bool {
  stated.includes(@offer_dates, day) and stated.includes(@stay_dates, day)
}

// For each offer, these are just the nights that help to earn it.
pub spec fn are_helping_nights(tariff: Tariff, by_offer: [HelpingNights]) -> Bool {
  by_offer.size == tariff.offers.size and every at, offer in tariff.offers {
    every day: Int {
      by_offer[at].includes(day) == stated.helps_earn(tariff, offer, day)
    }
  }
}

// `dates` has every date from the first season's start to the last one's end.
pub fn helping_nights_by_offer(tariff: Tariff, dates: [Date]) -> List<HelpingNights> {
  proved require span_open_dates(tariff, dates)
  claim are_helping_nights(tariff, result)

  lengths = longest_stays(tariff, dates)
  tariff.offers.map(offer => HelpingNights {
    offer_dates: offer.dates,
    stay_dates: earning_stay_dates(tariff, offer, dates, lengths),
  })
}

// Returns the nights in the longest checked stay from each date, or 0 if there's none.
fn longest_stays(tariff: Tariff, dates: [Date]) -> List<u8> {
  proved require span_open_dates(tariff, dates)
  claim are_longest(tariff, dates, result)

  var lengths = List.filled(dates.size, u8(0)), nights = 0
  for at, date in reverse dates {
    invariant lengths.size == dates.size and is_open_for(tariff, first_day(dates) + at, nights)
    invariant every done in at..dates.size {
      is_longest(tariff, first_day(dates) + done, lengths[done])
    }

    nights = if is_open(tariff, date) { min(nights + 1, tariff.check_up_to_nights) } else { 0 }
    can_be_sold = tariff.channel.plans.any(plan => plan.min_stay <= nights)
    lengths[at] = if can_be_sold { u8(nights) } else { 0 }
  }

  lengths
}

fn is_open(tariff: Tariff, date: Date) -> Bool {
  claim result == stated.is_open(tariff, date.day_number())

  not is_among(date, tariff.closed) and tariff.seasons.any(season => is_among(date, season.dates))
}

// Returns the dates of the checked stays that earn the offer, even those outside its own dates.
// A stay that earns an offer still earns it if it goes on, so only each date's longest is tried.
fn earning_stay_dates(tariff: Tariff, offer: Offer, dates: [Date], lengths: [u8]) -> List<Dates> {
  proved require span_open_dates(tariff, dates) and are_longest(tariff, dates, lengths)
  claim are_earning_stay_dates(tariff, offer, result)

  spec first = first_day(dates)
  (from, to) = span_of(offer, dates)
  var covered = List.filled(dates.size, false)
  for at in from..to {
    invariant covered.size == dates.size and every other, is_covered in covered {
      is_covered == (other < at and stated.includes(offer.dates, first + other))
    }

    covered[at] = is_among(dates[at], offer.dates)
  }

  proof earning_stays_are_near(tariff, offer, dates, from, to)

  var ranges = List<Dates>()
  for arrival in max(from - tariff.check_up_to_nights, 0)..to {
    invariant have_stays_before(tariff, offer, ranges, first + arrival)
    invariant every range in ranges { range.from.day_number() <= first + arrival }

    end = arrival + lengths[arrival]
    proof longest_stands_for_all(tariff, offer, dates, covered, arrival, lengths[arrival])
    spec before = ranges
    if covered[arrival..end].count(is_covered => is_covered) >= offer.stay {
      add_range(edit ranges, Dates { from: dates[arrival], to: dates[end - 1] })
    }

    proof one_more_arrival(tariff, offer, before, ranges, first + arrival, lengths[arrival])
  }

  prove have_stays_before(tariff, offer, ranges, first + to)
  ranges
}

// The offer covers none of the dates outside `from..to`. A season with a far-off end has millions
// of those, which would be slow to search for each offer.
fn span_of(offer: Offer, dates: [Date]) -> (Size, Size) {
  proved require are_consecutive(dates)
  claim result.1 <= dates.size and every at in 0..dates.size {
    if stated.includes(offer.dates, first_day(dates) + at) { result.0 <= at < result.1 }
  }

  from = dates.partition_point(date => offer.dates.all(range => date < range.from))
  to = dates.partition_point(date => offer.dates.any(range => date <= range.to))
  (from, to)
}

// Joins it to the last range if they overlap, which keeps the list short.
fn add_range(edit ranges: List<Dates>, added: Dates) {
  proved require every range in ranges { range.from.day_number() <= added.from.day_number() }
  claim every range in ranges { range.from.day_number() <= added.from.day_number() }
  claim every day: Int {
    stated.includes(ranges, day)
      == (stated.includes(old ranges, day)
        or added.from.day_number() <= day <= added.to.day_number())
  }

  if ranges.last() is some(last) and added.from <= last.to {
    ranges[ranges.size - 1].to = max(last.to, added.to)
  } else {
    ranges.push(added)
  }
}
