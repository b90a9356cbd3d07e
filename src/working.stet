// Works through one difference line by line, as the lodge and the channel would each bill it.
import time { Date }
import unicode
import ./banded { BandedPrices, Occupancy, ages_in }
import ./checks { Checks }
import ./flat { Counting, FlatPrices }
import ./lodge
import ./money { Money, shown }
import ./parties { Party }
import ./rate_plan { RatePlan }
import ./stays { Stays }
import ./tally { Comparison }
import ./tariff { AgeBands }
import ./translation { Translation }

pub fn text(translation: Translation, plan: Size, comparison: Comparison) -> Text {
  checks = translation.checks
  rate_plan = translation.plans[plan]
  party = checks.parties[comparison.party].party
  stays = checks.stays[comparison.stays]

  side = if comparison.difference() < 0 { "under" } else { "over" }
  var out = "{translation.checks.room.name}, {rate_plan.plan.name}: "
  out += "the channel is {shown(comparison.difference().abs())} {side} the lodge\n"
  out += "   {describe_party(party)}, {describe_stays(stays)}\n\n"

  table = bill("Lodge", lodge_lines(checks, party, stays), comparison.lodge)
    + bill("Channel", channel_lines(checks, rate_plan, party, stays), comparison.channel)
  for line in unicode.format_table(table, [:left, :left, :left, :right, :right]).lines() {
    out += "   {line}\n"
  }

  out
}

fn describe_party(party: Party) -> Text {
  adults = party.adults.with_noun("adult")
  if party.children.is_empty() { return adults }

  ages = party.children.map(age => "{age}").join(", ")
  "{adults} and {party.children.size.with_noun("child", "children")} (aged {ages})"
}

fn describe_stays(stays: Stays) -> Text {
  first = "{stays.terms.size.with_noun("night")} from {stays.arrivals.first}"
  others = stays.arrivals.count - 1
  if others == 0 { first } else { "{first} or {others.with_noun("other date")}" }
}

// `starts` is set on the first line of each run of nights.
data Line { starts: Date? = none, item: Text, sum: Text = "", amount: Money }

fn bill(title: Str, lines: List<Line>, total: Money) -> List<List<Text>> {
  var table = List<List<Text>>()
  for at, line in lines + [Line { item: "total", amount: total }] {
    date = line.starts.map(first => "{first}") else ""
    table.push([if at == 0 { title } else { "" }, date, line.item, line.sum, shown(line.amount)])
  }

  table
}

// Consecutive nights with the same terms.
data Run { first: Date, nights: Size, terms: Size }

fn runs_of(stays: Stays) -> List<Run> {
  var runs = List<Run>(), day: Int = stays.arrivals.first.day_number()
  for run in stays.terms.chunks_by(terms => terms) {
    runs.push(Run { first: Date.from_day_number(day), nights: run.size, terms: run[0] })
    day += run.size
  }

  runs
}

fn Run.line(self, item: Str, nightly: Money, starts: Date? = none) -> Line {
  Line { starts, item, sum: "{@nights} × {shown(nightly)}", amount: nightly * @nights }
}

fn lodge_lines(checks: Checks, party: Party, stays: Stays) -> List<Line> {
  bands = checks.tariff.child_bands
  costs = checks.costs_for(party)
  var lines = List<Line>()
  for run in runs_of(stays) {
    terms = checks.calendar.terms[run.terms]
    adults = party.adults.with_noun("adult")
    lines.push(run.line(adults, terms.rate.sharing * party.adults, starts: run.first))
    if lodge.pays_supplement(bands, party) and terms.rate.single_supplement > 0 {
      lines.push(run.line("single supplement", terms.rate.single_supplement))
    }

    for age in party.children {
      lines.push(run.line("child aged {age}", lodge.child_rate(bands, terms, age)))
    }

    lines.push(run.line("park fees", costs[run.terms].park_fees))
  }

  quote = lodge.quote(checks.tariff.offers, stays.terms.map(terms => costs[terms]))
  if quote.free_nights is some(free) {
    item = "{checks.tariff.offers[free.offer].name}: {free.count.with_noun("free night")}"
    lines.push(Line { item, amount: -free.saving })
  }

  if quote.top_up > 0 {
    lines.push(Line { item: "raised to the minimum", amount: quote.top_up })
  }

  lines
}

fn channel_lines(checks: Checks, rate_plan: RatePlan, party: Party, stays: Stays) -> List<Line> {
  runs_of(stays).flat_map(run => match (rate_plan.nightly(run.first, 1)[0], checks.scheme) {
    (:flat(prices), :flat(counting)) => flat_lines(run, prices, counting, party)
    (:banded(prices), :banded(bands)) => banded_lines(run, prices, bands, party)
    else => panic("a room's prices follow its scheme")
  })
}

fn flat_lines(run: Run, prices: FlatPrices, counting: Counting, party: Party) -> List<Line> {
  extras = counting.extras(party)
  room = "room for {counting.included_guests.with_noun("guest")}"
  adults = extras.adults.with_noun("extra adult")
  children = extras.children.with_noun("extra child", "extra children")

  var lines: List<Line> = [run.line(room, prices.room, starts: run.first)]
  if extras.adults > 0 {
    lines.push(run.line(adults, prices.extra_adult * extras.adults))
  }

  if extras.children > 0 {
    lines.push(run.line(children, prices.extra_child * extras.children))
  }

  lines
}

fn banded_lines(run: Run, prices: BandedPrices, bands: AgeBands, party: Party) -> List<Line> {
  occupancy = Occupancy.of(bands, party)
  room = "room for {occupancy.adults.with_noun("adult")}"

  var lines: List<Line> = [run.line(room, prices.adults[occupancy.adults - 1], starts: run.first)]
  for band, charge in prices.children {
    count = occupancy.children.count(one => one == band)
    if count == 0 { continue }

    ages = ages_in(bands, band)
    span = if ages.youngest == ages.oldest {
      "{ages.oldest}"
    } else {
      "{ages.youngest} to {ages.oldest}"
    }

    lines.push(run.line("{count.with_noun("child", "children")} aged {span}", charge * count))
  }

  lines
}
