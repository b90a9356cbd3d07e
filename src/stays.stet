// Lists the stays that a room is checked with.
import time { Date }
import ./calendar { Night }
import ./tariff { Nights }

// Stays whose nights have the same terms in the same order cost the same at the lodge, so they're
// priced once. `terms` has a position in the calendar's terms for each night.
pub data Stays { terms: List<Size>, arrivals: List<Date> }

// Returns every stay of up to `longest` nights that has no closed night, from every open date.
pub fn all_in(nights: [Night], longest: Nights) -> List<Stays> {
  var arrivals = Map<List<Size>, List<Date>>()
  for at, first in nights {
    var terms = List<Size>()
    for night in nights[at..].first_items(longest) {
      if time.days_between(first.date, night.date) != terms.size { break }
      terms.push(night.terms)
      arrivals.get_or_insert(terms, []).push(first.date)
    }
  }

  arrivals.map((terms, dates) => Stays { terms, arrivals: dates })
}
