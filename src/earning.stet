// Finds the dates on which a checked stay can be earning each offer.
import time { Date }
import ./stated
import ./tariff { Dates, Offer, Tariff, is_among }

// For each offer, returns the dates that are in some checked stay that earns it. `dates` has every
// date from the first season's start to the last one's end.
pub fn dates_by_offer(tariff: Tariff, dates: [Date]) -> List<List<Dates>> {
  lengths = longest_stays(tariff, dates)
  tariff.offers.map(offer => dates_for(tariff, offer, dates, lengths))
}

// Returns the nights in the longest checked stay from each date, or 0 if there's none.
fn longest_stays(tariff: Tariff, dates: [Date]) -> List<u8> {
  var lengths = List.filled(dates.size, u8(0)), nights: Size = 0
  for at, date in reverse dates {
    nights = if is_open(tariff, date) { min(nights + 1, tariff.check_up_to_nights) } else { 0 }
    if tariff.channel.plans.any(plan => plan.min_stay <= nights) { lengths[at] = u8(nights) }
  }

  lengths
}

fn is_open(tariff: Tariff, date: Date) -> Bool {
  claim result == stated.is_open(tariff, date.day_number())

  not is_among(date, tariff.closed) and tariff.seasons.any(season => is_among(date, season.dates))
}

// A stay that earns an offer still earns it if it goes on, so only each date's longest is tried.
fn dates_for(tariff: Tariff, offer: Offer, dates: [Date], lengths: [u8]) -> List<Dates> {
  (from, to) = span_of(offer, dates)
  var covered = List.filled(dates.size, false)
  for at in from..to { covered[at] = is_among(dates[at], offer.dates) }

  var ranges = List<Dates>(), earned_until = 0
  for arrival in max(from - tariff.check_up_to_nights, 0)..to {
    end = arrival + lengths[arrival]
    if covered[arrival..end].count(is_covered => is_covered) < offer.stay { continue }

    if arrival < earned_until {
      ranges[ranges.size - 1].to = dates[end - 1]
    } else {
      ranges.push(Dates { from: dates[arrival], to: dates[end - 1] })
    }

    earned_until = end
  }

  ranges
}

// The offer covers none of the dates outside `from..to`. A season with a far-off end has millions
// of those, which would be slow to search for each offer.
fn span_of(offer: Offer, dates: [Date]) -> (Size, Size) {
  from = dates.partition_point(date => offer.dates.all(range => date < range.from))
  to = dates.partition_point(date => offer.dates.any(range => date <= range.to))
  (from, to)
}
