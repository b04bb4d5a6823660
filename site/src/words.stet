// Figures, as the screens write them.
import ../../share/money { Dollars }

// Whole dollars are written without cents.
pub fn dollars(amount: Dollars) -> Text {
  (whole, cents) = (amount.units / 100, amount.units % 100)
  if cents == 0 { "${whole.with_commas()}" } else { "${whole.with_commas()}.{cents.zero_pad(2)}" }
}

expect dollars(1_250) == "$1,250" and dollars(22.05) == "$22.05"

pub fn points(count: Int) -> Text { count.with_noun("point", "points") }
