// Lists a room's open stays. The checked stays are those of them that are long enough for a plan.
part proofs/stays

import time { Date }
import ./calendar { Night, are_in_order, has_day }
import ./tariff { Nights }

// The earliest date stands for the rest. A season with a far-off end has millions of them.
pub data Arrivals { first: Date, count: Size }

// Stays whose nights have the same terms in the same order cost the same at the lodge, so they're
// priced once. `terms` has a position in the calendar's terms for each night.
pub data Stays { terms: List<Size>, arrivals: Arrivals }

// A stay from the day `first` has just these terms.
pub spec fn has_terms(nights: [Night], first: Int, terms: [Size]) -> Bool {
  every at in 0..terms.size {
    any night in nights {
      night.date.day_number() == first + at and night.terms == terms[at]
    }
  }
}

pub spec fn Stays.are_among(self, nights: [Night], longest: Nights) -> Bool {
  1 <= @terms.size <= longest
    and @arrivals.count > 0
    and has_terms(nights, @arrivals.first.day_number(), @terms)
}

pub spec fn lists(nights: [Night], listed: [Stays], first: Int, count: Int) -> Bool {
  any stays in listed {
    stays.terms.size == count and has_terms(nights, first, stays.terms)
  }
}

// All of these can be booked, and any stay that can be booked has the terms of one of them.
pub spec fn are_all_in(nights: [Night], longest: Nights, listed: [Stays]) -> Bool {
  listed.all(stays => stays.are_among(nights, longest)) and every first: Int {
    every count in 1..longest + 1 {
      if every day in first..first + count { has_day(nights, day) } {
        lists(nights, listed, first, count)
      }
    }
  }
}

// Returns every stay of up to `longest` nights that has no closed night, from every open date.
pub fn all_in(nights: [Night], longest: Nights) -> List<Stays> {
  proved require are_in_order(nights)
  claim are_all_in(nights, longest, result)

  var arrivals = Map<List<Size>, Arrivals>()
  for at, first in nights {
    invariant every terms, dates in arrivals {
      Stays { terms, arrivals: dates }.are_among(nights, longest)
    }

    invariant every from in 0..at { has_runs(arrivals, nights, from, longest) }

    spec before = arrivals
    var terms = List<Size>()
    for count, night in nights[at..].first_items(longest) {
      invariant every key, dates in arrivals {
        Stays { terms: key, arrivals: dates }.are_among(nights, longest)
      }

      invariant every key, _ in before { arrivals.has(key) }
      invariant terms == terms_of(nights, at, count) and is_run(nights, at, count)
      invariant has_runs(arrivals, nights, at, count)

      if time.days_between(first.date, night.date) != terms.size { break }
      terms.push(night.terms)
      prove terms == terms_of(nights, at, count + 1) and is_run(nights, at, count + 1)
      proof run_has_terms(nights, at, count + 1)
      arrivals.get_or_insert(terms, Arrivals { first: first.date, count: 0 }).count += 1
    }

    prove has_runs(arrivals, nights, at, longest)
  }

  listed = arrivals.map((terms, dates) => Stays { terms, arrivals: dates })
  prove every terms, _ in arrivals {
    any stays in listed { stays.terms == terms }
  }

  prove every first: Int {
    every count in 1..longest + 1 {
      if every day in first..first + count { has_day(nights, day) } {
        lists(nights, listed, first, count)
      }
    }
  } by {
    from = nights.find_where(night => night.date.day_number() == first) else 0
    prove has_day(nights, first)
    open_days_are_a_run(nights, from, count)
    run_has_terms(nights, from, count)
    prove has_runs(arrivals, nights, from, longest)
    prove arrivals.has(terms_of(nights, from, count))
  }

  listed
}
