import ./samples { banded_mara, mara, mara_json, mara_with, with_bands }

fn refusal(before: Str, after: Str) -> Text {
  _ = mara_with(before, after) catch e { return e.message }
  "accepted"
}

test "the example is read, with its defaults" {
  tariff = mara()
  expect tariff.rooms[0].rates.get("Mid")?.single_supplement == 110
  expect tariff.offers[0].repeats
  expect mara_with(",\n  \"check_up_to_nights\": 10", "").check_up_to_nights == 14
}

test "a value that is out of range is refused, with its place" {
  expect refusal(`"sharing": 280`, `"sharing": -1`)
    == `"rooms[0].rates.*.sharing, line 41": must be 0 to 100000000`
  expect refusal(`"sharing": 280`, `"sharing": 280.005`)
    == `"rooms[0].rates.*.sharing, line 41": must have at most 2 digits after the point`
  expect refusal(`"percent": 75`, `"percent": 101`) == `"child_bands[2].percent": must be 0 to 100`
  expect refusal(`"pay": 3`, `"pay": 4`) == `"offers[0]": needs pay to be less than stay`
  expect refusal(`"max_adults": 3`, `"max_adults": 5`)
    == `"rooms[1]": needs included_guests <= max_adults <= max_guests`
  expect refusal("2027-03-31", "2027-02-30")
    == `"seasons[0].dates[0].to": must be a date, such as 2026-01-02`
  expect refusal("2027-03-31", "2026-03-31") == `"seasons[0].dates[0]": ends before it starts`
  expect refusal("Safari Tent", `Safari\nTent`) == `"rooms[0].name": must be one line of text`
  expect refusal(`"offers"`, `"ofers"`) == `line 60: ofers isn't allowed here. Did you mean offers?`
}

test "parts that disagree are refused" {
  expect refusal("Family Cottage", "Safari Tent") == `rooms has "Safari Tent" twice`
  expect refusal(`"up_to_age": 15`, `"up_to_age": 11`)
    == "each up_to_age in child_bands must be above the one before it"
  expect refusal(`"up_to_age": 17`, `"up_to_age": 3`)
    == "each up_to_age in park_fees[0].children must be above the one before it"
  expect refusal(`"min_stay": 8`, `"min_stay": 4`)
    == "each min_stay in channel.plans must be above the one before it"
  expect refusal(`"Mid":`, `"Low":`) == `"Safari Tent" has a rate for "Low", which isn't a season`
  expect refusal(`"Mid": { "sharing": 380, "single_supplement": 110, "minimum": 250 },`, "")
    == `"Safari Tent" has no rate for "Mid"`
}

test "a tariff needs a season, a room and a plan" {
  expect parse(json.encode(Tariff { ..mara(), seasons: [] })) fails BadTariff {
    message: "seasons can't be empty",
  }

  expect parse(json.encode(Tariff { ..mara(), rooms: [] })) fails BadTariff {
    message: "rooms can't be empty",
  }

  expect parse(json.encode(Tariff {
    ..mara(),
    channel: Channel { child_up_to_age: 0, plans: [] },
  })) fails BadTariff { message: "channel.plans can't be empty" }
}

test "the checked stays have to reach every plan and offer" {
  expect refusal(`"min_stay": 8`, `"min_stay": 10`) == "accepted"
  expect refusal(`"min_stay": 8`, `"min_stay": 11`)
    == `"Long stay" needs 11 nights, but check_up_to_nights is 10`
  expect refusal(`"stay": 4`, `"stay": 11`)
    == `"Stay 4, pay 3" needs 11 nights, but check_up_to_nights is 10`
}

test "the second example is the first, with age bands" {
  expect banded_mara() == with_bands(mara(), [2, 8, 11, 15, 17])
}

fn bands_refusal(ends: [Int]) -> Text {
  bands = ends.map(age => "\{ \"up_to_age\": {age} }").join(", ")
  refusal(`"child_up_to_age": 11`, "\"age_bands\": [{bands}]")
}

test "bad age bands are refused" {
  bad =
    `"channel.age_bands": must be one to five bands, each with an up_to_age above the one before it`
  expect bands_refusal([]) == bad
  expect bands_refusal([1, 2, 3, 4, 5, 6]) == bad
  expect bands_refusal([2, 11, each(11, 5)]) == bad
  expect bands_refusal([each(-1, 18)]) == `"channel.age_bands[0].up_to_age": must be 0 to 17`
  expect refusal(`"child_up_to_age": 11`, `"age_bands": null`) == `"channel.age_bands": is null`
}

test "without age bands, both of the fields that they replace are needed" {
  expect refusal(`"child_up_to_age": 11,`, "") == `"channel.child_up_to_age": is needed`
  expect refusal(`"included_guests": 2,`, "") == `"rooms[1].included_guests": is needed`
  expect refusal(`"included_guests": 2`, `"included_guests": null`)
    == `"rooms[1].included_guests": is null`
}

test "with age bands too, a room can't hold more adults than guests" {
  expect parse(
    json.encode(banded_mara()).replace(`"max_adults":3`, `"max_adults":5`)
  ) fails BadTariff { message: `"rooms[1]": needs max_adults <= max_guests` }
}

test "a damaged file is read or refused, and never panics" (position: u16, new_byte: u8?) {
  var source = each(mara_json(), json.encode(banded_mara())).into_bytes()
  at = Int(position) % source.size
  if new_byte is some(byte) { source[at] = byte } else { source.truncate(at) }
  _ = parse(source) catch e { expect not e.message.is_empty() }
}
