// Why a ride, or a new regular week, doesn't fit a horse's diary.
import ./dates
import ./dates { Date }

pub type Clash =
  | resting(Date)
  | taken(Date)
  | hard_dates(first: Date)
  | over_limit(monday: Date, points_over: Int)

pub fn Clash.sentence(self) -> Text {
  match self {
    :resting(date) => "{dates.long(date)} is a day of rest."
    :taken(date) => "{dates.long(date)} already has a ride."
    :hard_dates(first) =>
      "{dates.long(first)} and {dates.long(first + 1)} would be hard days in a row."
    :over_limit(monday, over) => "The week of {dates.day_and_month(monday)} would be {over.with_noun("point", "points")} over the limit."
  }
}

pub fn reasons(clashes: [Clash]) -> Text { clashes.map(clash => clash.sentence()).join(" ") }
