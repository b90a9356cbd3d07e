// Tells the lodge how closely the channel follows its tariff.
import unicode
import ./money { Money, shown }
import ./tally { Comparison }
import ./tariff { Nights, Tariff }
import ./translation { Translation, are_rooms_of, is_rightly_judged }
import ./warnings { Warning }
import ./working

pub fn text(tariff: Tariff, rooms: [Translation], examples: Size) -> Text {
  proved require are_rooms_of(tariff, rooms)

  var sections: List<Text> = [scope(tariff, rooms)]
  found = warnings.all_for(tariff, rooms)
  if not found.is_empty() { sections.push(warning_list(found)) }
  sections.push(summary(rooms))
  for at, example in largest_differences(rooms).first_items(examples) {
    if at == 0 { sections.push("Largest differences\n") }
    sections.push("{at + 1}. {working.text(rooms[example.room], example.plan, example.comparison)}")
  }

  sections.join("\n")
}

fn scope(tariff: Tariff, rooms: [Translation]) -> Text {
  shortest = tariff.channel.plans[0].min_stay
  var out = "{tariff.lodge}, in {tariff.currency} with park fees included\n"
  out += "Checked stays of {lengths(shortest, tariff.check_up_to_nights)}, from every open date:\n"
  for translation in rooms {
    parties = translation.checks.parties.size.with_noun("party", "parties")
    checked = translation.checks.stays.filter(group => translation.checks.can_sell(group))
    stays = checked.sum(group => group.arrivals.count).with_noun("stay")
    out += "  {translation.checks.room.name}: {parties} on each of {stays}\n"
  }

  out
}

fn lengths(shortest: Nights, longest: Nights) -> Text {
  most = longest.with_noun("night")
  if shortest == longest { return most }
  if shortest == 1 { "up to {most}" } else { "{shortest} to {most}" }
}

fn warning_list(found: [Warning]) -> Text {
  var out = "Warnings\n"
  for warning in found { out += "  {warning.line()}\n" }
  out
}

fn summary(rooms: [Translation]) -> Text {
  header: List<List<Text>> = [
    ["Room", "Plan", "Result", "Quotes", "Matching", "Mean gap", "Most under", "Most over"],
  ]

  unicode.format_table(header + rooms.flat_map(translation => summary_rows(translation)), [
    :left,
    :left,
    :left,
    :right,
    :right,
    :right,
    :right,
    :right,
  ])
}

fn summary_rows(translation: Translation) -> List<List<Text>> {
  // Each plan has one row, and the word beside its room and its name is the one that it has earned.
  spec checks = translation.checks
  claim result.size == checks.tariff.channel.plans.size
  claim every plan, row in result {
    row[0] == checks.room.name
      and row[1] == checks.tariff.channel.plans[plan].name
      and (row[2] == "exact") == is_rightly_judged(checks, translation.plans, plan, :exact)
  }

  List.filled_by(translation.tallies.size, plan => {
    tally = translation.tallies[plan]
    row: List<Text> = [
      translation.checks.room.name,
      translation.plans[plan].plan.name,
      tally.verdict().label,
      tally.quotes.with_commas(),
      tally.matches.with_commas(),
      gap(tally.mean_difference()),
      gap(tally.furthest_below?.difference()),
      gap(tally.furthest_above?.difference()),
    ]

    row
  })
}

fn gap(difference: Money?) -> Text { difference.map(amount => shown(amount.abs())) else "-" }

data Example { room: Size, plan: Size, comparison: Comparison }

// Each room and plan gives its largest difference in each direction. The next largest would mostly
// be the same party again, a day later or a night shorter.
fn largest_differences(rooms: [Translation]) -> List<Example> {
  var examples = List<Example>()
  for room, translation in rooms {
    for plan, tally in translation.tallies {
      for furthest in [tally.furthest_below, tally.furthest_above] {
        if furthest is some(comparison) { examples.push(Example { room, plan, comparison }) }
      }
    }
  }

  examples.sorted_by(example => -example.comparison.difference().abs())
}
