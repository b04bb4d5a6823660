import ./rides { Rides }

pub type Dollars = Decimal(2)

// What a rider pays for one riding day.
pub type Price = Dollars where 0 <= it <= 1_000, "Enter a price from $0 to $1,000."

// A day costs the same however hard the ride is.
pub fn weekly_cost(price: Price, days: Rides) -> Dollars { price * days.count() }

test "a price is from $0 to $1,000" {
  expect Price.of(0) is not none and Price.of(1_000) is not none
  expect Price.of(-0.01) is none and Price.of(1_000.01) is none
}
