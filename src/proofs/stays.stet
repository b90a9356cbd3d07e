part of stays

// There are `count` nights from the position `from`, with no closure among them.
spec fn is_run(nights: [Night], from: Int, count: Int) -> Bool {
  0 <= from <= from + count <= nights.size and every at in from..from + count {
    nights[at].date.day_number() == nights[from].date.day_number() + at - from
  }
}

spec fn terms_of(nights: [Night], from: Int, count: Int) -> [Size] {
  if not 0 <= from <= from + count <= nights.size { return [] }
  nights[from..from + count].map(night => night.terms)
}

spec fn has_runs(
  arrivals: Map<List<Size>, Arrivals>,
  nights: [Night],
  from: Int,
  longest: Int,
) -> Bool {
  every count in 1..longest + 1 {
    if is_run(nights, from, count) { arrivals.has(terms_of(nights, from, count)) }
  }
}

proof fn run_has_terms(nights: [Night], from: Int, count: Int) {
  require count > 0 and is_run(nights, from, count)
  claim has_terms(nights, nights[from].date.day_number(), terms_of(nights, from, count))
}

proof fn open_days_are_a_run(nights: [Night], from: Int, count: Int) {
  require are_in_order(nights) and 0 <= from < nights.size and count > 0

  spec first = nights[from].date.day_number()

  require every day in first..first + count { has_day(nights, day) }

  claim is_run(nights, from, count)

  if count > 1 {
    open_days_are_a_run(nights, from, count - 1)
    prove has_day(nights, first + count - 1)
    if nights.find_where(night => night.date.day_number() == first + count - 1) is some(at) {
      prove nights[from + count - 2].date.day_number() == first + count - 2
    }
  }
}
