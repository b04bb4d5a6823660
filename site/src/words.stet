// Figures and names, as the screens write them.
import ../../share/dates
import ../../share/money { Dollars, Price, weekly_cost }
import ../../share/rides { Rides }
import ../../src/proposals { Proposal }

// Whole dollars are written without cents.
pub fn dollars(amount: Dollars) -> Text {
  (whole, cents) = (amount.units / 100, amount.units % 100)
  if cents == 0 { "${whole.with_commas()}" } else { "${whole.with_commas()}.{cents.zero_pad(2)}" }
}

expect dollars(1_250) == "$1,250" and dollars(22.05) == "$22.05"

pub fn points(count: Int) -> Text { count.with_noun("point", "points") }

// As in "2 days × $25 = $50 a week".
pub fn cost_sum(price: Price, days: Rides) -> Text {
  "{days.count().with_noun("day", "days")} × {dollars(price)} = {dollars(weekly_cost(price, days))} a week"
}

pub fn other_side(proposal: Proposal) -> Text {
  if proposal.horse.is_mine { proposal.rider } else { proposal.horse.owner }
}

// This is empty once the rides have started, or if none is coming.
pub fn start_note(proposal: Proposal) -> Text {
  verb = if proposal.terms.status is :waiting { "would be" } else { "is" }
  match proposal.starts {
    none => ""
    some(:first_ride(date)) => "The first of these rides {verb} on {dates.long(date)}."
    some(:week_of(monday)) => "These rides would start in the week of {dates.long(monday)}."
  }
}
