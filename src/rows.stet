// Joins consecutive dates that have equal prices.
import time { Date }
import ./calendar { Night, has_day }
import ./channel { Prices }
import ./stated { is_in_row }

// Both ends are nights, and both are included.
pub data Row { from: Date, to: Date, prices: Prices }

pub fn Row.covers(self, date: Date) -> Bool {
  @from.day_number() <= date.day_number() <= @to.day_number()
}

pub fn Row.overlaps(self, other: Row) -> Bool {
  claim result == stated.share_a_date(self, other)

  start = max(@from, other.from)
  prove is_in_row(self, start.day_number()) == @covers(start)
  @covers(start) and other.covers(start)
}

// An open date is in exactly one row, and any other date is in none. Each night keeps its own
// prices.
pub spec fn are_joined(nights: [Night], prices: [Prices], rows: [Row]) -> Bool {
  every day: Int {
    rows.count(row => is_in_row(row, day)) == if has_day(nights, day) { 1 } else { 0 }
  }
    and every night in nights {
      every row in rows {
        if is_in_row(row, night.date.day_number()) { row.prices == prices.get(night.terms) }
      }
    }
}

// `prices` has an entry for each of the calendar's terms.
pub fn join(nights: [Night], prices: [Prices]) -> List<Row> {
  require every at in 1..nights.size {
    nights[at - 1].date.day_number() < nights[at].date.day_number()
  }

  claim are_joined(nights, prices, result)

  var rows = List<Row>()
  for at, night in nights {
    invariant every day: Int {
      rows.count(row => is_in_row(row, day)) == if has_day(nights[..at], day) { 1 } else { 0 }
    }

    invariant every done in nights[..at] {
      every row in rows {
        if is_in_row(row, done.date.day_number()) { row.prices == prices.get(done.terms) }
      }
    }

    invariant every row in rows {
      at > 0 and row.from.day_number() <= row.to.day_number() <= nights[at - 1].date.day_number()
    }

    invariant every done in nights[..at] {
      done.date.day_number() <= nights[at - 1].date.day_number()
    }

    if rows.last() is some(last)
        and last.to.day_number() + 1 == night.date.day_number()
        and last.prices == prices[night.terms] {
      rows[rows.size - 1].to = night.date
    } else {
      rows.push(Row { from: night.date, to: night.date, prices: prices[night.terms] })
    }
  }

  rows
}
