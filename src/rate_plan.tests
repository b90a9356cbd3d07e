import ./samples { as_flat, date, mara }

fn standard(room: Size) -> RatePlan {
  tariff = mara()
  RatePlan.fitted(Checks.of(tariff, tariff.rooms[room]), 0)
}

test "rows end where a rate or a park fee changes, or the lodge closes" {
  // The cottage costs the same in the High and Migration seasons, so 31 July ends no row.
  expect standard(1).rows.map(row => "{row.to}")
    == ["2027-03-31", "2027-04-18", "2027-06-14", "2027-06-30", "2027-10-31", "2027-12-19"]
}

test "a stay takes each night's prices from that night's row" {
  expect standard(0).nightly(date("2027-06-29"), 3).map(prices => as_flat(prices).room)
    == [800, 800, 900]
}
