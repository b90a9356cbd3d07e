// Why what holds of the prices for each of the terms also holds of the joined rows.
part of rate_plan

proof fn rows_never_undersell(checks: Checks, fitted: [Prices], written: [Prices], rows: [Row]) {
  require rounding.are_all_written_for(checks, fitted, written)
  require are_joined(checks.calendar.nights, written, rows)
  claim stated.never_undersells(checks.tariff, checks.room, rows)

  prove every row in rows {
    every day: Int {
      if stated.is_in_row(row, day) {
        stated.covers_costs(checks.tariff, checks.room, row.prices, day)
          and stated.are_each_enough(checks.tariff, checks.room, row.prices, day)
      }
    }
  } by {
    if checks.calendar.nights.first_where(one => one.date.day_number() == day) is some(night) {
      terms = checks.calendar.terms[night.terms]
      rounding.written_prices_cover_costs(checks, terms, fitted[night.terms], row.prices, day)
    }
  }
}

proof fn rows_are_fair(
  checks: Checks,
  fitted: [Prices],
  written: [Prices],
  unrounded: [Row],
  rows: [Row],
) {
  require rounding.are_all_written_for(checks, fitted, written)
  require are_joined(checks.calendar.nights, fitted, unrounded)
  require are_joined(checks.calendar.nights, written, rows)
  claim stated.are_fairly_priced(checks.tariff, checks.room, unrounded, rows)

  prove every before in unrounded {
    every row in rows {
      every day: Int {
        if stated.is_in_row(before, day) and stated.is_in_row(row, day) {
          stated.are_written_for(checks.tariff, checks.room, before.prices, row.prices, day)
        }
      }
    }
  } by {
    prove has_day(checks.calendar.nights, day)
  }
}

proof fn rows_go_by_terms(nights: [Night], prices: [Prices], rows: [Row]) {
  require are_joined(nights, prices, rows)
  claim every night in nights {
    stated.prices_on(rows, night.date.day_number()) == prices.get(night.terms)
  } by {
    prove has_day(nights, night.date.day_number())
  }
}
