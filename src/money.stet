// Amounts in the tariff's currency, exact to the cent.

pub type Money = Decimal(2)

// What a tariff may state. The bound leaves room for shillings, and keeps totals from overflowing.
pub type Amount = Money where 0 <= it <= 100_000_000

pub fn shown(amount: Money) -> Text { amount.text().with_commas() }
