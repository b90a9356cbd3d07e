part of earning

spec fn are_earning_stay_dates(tariff: Tariff, offer: Offer, ranges: [Dates]) -> Bool {
  opaque
  every day: Int {
    stated.includes(ranges, day) == stated.is_in_earning_stay(tariff, offer, day)
  }
}

pub spec fn first_day(dates: [Date]) -> Int { dates.first()?.day_number() else 0 }

pub spec fn are_consecutive(dates: [Date]) -> Bool {
  every at, date in dates { date.day_number() == first_day(dates) + at }
}

pub spec fn span_open_dates(tariff: Tariff, dates: [Date]) -> Bool {
  are_consecutive(dates) and every day: Int {
    if stated.is_open(tariff, day) { first_day(dates) <= day < first_day(dates) + dates.size }
  }
}

// The lodge is open for these nights, and then it closes or the longest checked stay ends.
spec fn is_open_for(tariff: Tariff, arrival: Int, nights: Int) -> Bool {
  0 <= nights <= tariff.check_up_to_nights
    and (nights == tariff.check_up_to_nights or not stated.is_open(tariff, arrival + nights))
    and every day in arrival..arrival + nights { stated.is_open(tariff, day) }
}

spec fn is_longest(tariff: Tariff, arrival: Int, length: Int) -> Bool {
  opaque
  (length == 0 or stated.is_checked_stay(tariff, arrival, length)) and every nights: Int {
    if stated.is_checked_stay(tariff, arrival, nights) { nights <= length }
  }
}

spec fn are_longest(tariff: Tariff, dates: [Date], lengths: [u8]) -> Bool {
  lengths.size == dates.size
    and every at, length in lengths { is_longest(tariff, first_day(dates) + at, length) }
}

spec fn mark_dates_of(offer: Offer, first: Int, covered: [Bool]) -> Bool {
  opaque
  every at, is_covered in covered { is_covered == stated.includes(offer.dates, first + at) }
}

// The ranges have nothing but dates of stays that earn the offer, and all of those that begin
// before the day `next`.
spec fn have_stays_before(tariff: Tariff, offer: Offer, ranges: [Dates], next: Int) -> Bool {
  opaque
  every day: Int {
    if stated.includes(ranges, day) { stated.is_in_earning_stay(tariff, offer, day) }
  }
    and every arrival: Int {
      every nights: Int {
        if arrival < next and stated.earns(tariff, offer, arrival, nights) {
          every day in arrival..arrival + nights { stated.includes(ranges, day) }
        }
      }
    }
}

// If any stay from the day `arrival` earns the offer, so does the one of this length, which has all
// its nights.
spec fn stands_for_all(tariff: Tariff, offer: Offer, arrival: Int, length: Int) -> Bool {
  opaque
  every nights: Int {
    if stated.earns(tariff, offer, arrival, nights) {
      nights <= length and stated.earns(tariff, offer, arrival, length)
    }
  }
}

proof fn longest_stands_for_all(
  tariff: Tariff,
  offer: Offer,
  dates: [Date],
  covered: [Bool],
  at: Size,
  length: u8,
) {
  spec arrival = first_day(dates) + at

  require span_open_dates(tariff, dates) and at < dates.size and covered.size == dates.size
  require mark_dates_of(offer, first_day(dates), covered) and is_longest(tariff, arrival, length)

  claim at + length <= dates.size
    and stated.earns(tariff, offer, arrival, length)
      == (covered[at..at + length].count(is_covered => is_covered) >= offer.stay)
  claim stands_for_all(tariff, offer, arrival, length)
}

proof fn one_more_arrival(
  tariff: Tariff,
  offer: Offer,
  before: [Dates],
  after: [Dates],
  arrival: time.DayNumber,
  length: u8,
) {
  require have_stays_before(tariff, offer, before, arrival)
    and stands_for_all(tariff, offer, arrival, length)
  require every day: Int {
    stated.includes(after, day)
      == (stated.includes(before, day)
        or stated.earns(tariff, offer, arrival, length) and arrival <= day < arrival + length)
  }

  claim have_stays_before(tariff, offer, after, arrival + 1)
}

proof fn earning_stays_are_near(tariff: Tariff, offer: Offer, dates: [Date], from: Int, to: Int) {
  spec first = first_day(dates)

  require span_open_dates(tariff, dates)
  require every at in 0..dates.size {
    if stated.includes(offer.dates, first + at) { from <= at < to }
  }

  claim every arrival: Int {
    every nights: Int {
      if stated.earns(tariff, offer, arrival, nights) {
        first + max(from - tariff.check_up_to_nights, 0) <= arrival < first + to
      }
    }
  }
}
