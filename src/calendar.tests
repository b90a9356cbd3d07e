import ./samples { date, mara, mara_with }

fn tent(tariff: Tariff) -> Calendar { Calendar.of(tariff, tariff.rooms[0]) }

fn Calendar.on(self, day: Str) -> Terms? {
  night = try @nights.first_where(each_night => each_night.date == date(day))
  @terms[night.terms]
}

test "seasons, park fees, offers and closures each include their first and last dates" {
  calendar = tent(mara())
  expect calendar.nights.size == 322
  expect calendar.on(each("2027-01-03", "2027-04-19", "2027-05-16", "2027-12-20")) is none
  expect calendar.on(each("2027-01-04", "2027-03-31", "2027-12-19"))?.rate.sharing == 380
  expect calendar.on(each("2027-04-01", "2027-04-18", "2027-05-17"))?.rate.sharing == 280
  expect calendar.on("2027-06-14")?.offers.size == 1
  expect calendar.on("2027-06-15")?.offers.size == 0
  expect calendar.on("2027-06-30")?.adult_fee == 100
  expect calendar.on("2027-07-01")?.adult_fee == 200
}

test "seasons with equal rates share their terms" {
  expect tent(mara()).terms.size == 6
  expect Calendar.of(mara(), mara().rooms[1]).terms.size == 5
}

test "a child pays the fee of the first band that fits, or else the adult's" {
  terms = tent(mara_with(`"up_to_age": 17`, `"up_to_age": 12`)).terms[0]
  ages: List<ChildAge> = [0, 8, 9, 12, 13]
  expect ages.map(age => terms.child_fee(age)) == [0, 0, 50, 50, 100]
}

test "a date with no price, or with two, is refused" {
  expect tent(mara_with("2027-03-31", "2027-03-30")) fails BadTariff {
    message: "2027-03-31 is in no season, and isn't listed as closed",
  }

  expect tent(mara_with("2027-03-31", "2027-04-01")) fails BadTariff {
    message: `2027-04-01 is in both "Mid" and "Green"`,
  }

  expect tent(mara_with("2027-06-30", "2027-06-29")) fails BadTariff {
    message: "2027-06-30 has no park fees",
  }

  expect tent(mara_with("2027-06-30", "2027-07-01")) fails BadTariff {
    message: "2027-07-01 has more than one set of park fees",
  }
}

test "a lodge that never opens is refused" {
  expect tent(
    mara_with(`"2027-04-19", "to": "2027-05-16"`, `"2027-01-01", "to": "2028-01-01"`)
  ) fails BadTariff { message: "every date is closed" }
}
