import ./flat { FlatPrices }
import ./samples { date }

const cheap = Prices.flat(FlatPrices { room: 100, extra_adult: 40, extra_child: 20 })
const dear = Prices.flat(FlatPrices { room: 100, extra_adult: 40, extra_child: 20.01 })

fn night(day: Str, terms: Size) -> Night { Night { date: date(day), terms } }

fn row(from: Str, to: Str, prices: Prices) -> Row { Row { from: date(from), to: date(to), prices } }

test "equal prices are joined across seasons and years" {
  nights = [night("2027-12-30", 0), night("2027-12-31", 1), night("2028-01-01", 1)]
  expect join(nights, [cheap, cheap]) == [row("2027-12-30", "2028-01-01", cheap)]
}

test "a cent's difference starts a new row" {
  expect join([night("2027-05-01", 0), night("2027-05-02", 1)], [cheap, dear])
    == [row("2027-05-01", "2027-05-01", cheap), row("2027-05-02", "2027-05-02", dear)]
}

test "a row never spans a closed date, even a leap day" {
  expect join([night("2028-02-28", 0), night("2028-03-01", 0)], [cheap])
    == [row("2028-02-28", "2028-02-28", cheap), row("2028-03-01", "2028-03-01", cheap)]
}
