// Regular rides: at most one for each day of the week, repeated every week.

pub table Day | label: Str  | short: Str {
  monday      | "Monday"    | "Mon"
  tuesday     | "Tuesday"   | "Tue"
  wednesday   | "Wednesday" | "Wed"
  thursday    | "Thursday"  | "Thu"
  friday      | "Friday"    | "Fri"
  saturday    | "Saturday"  | "Sat"
  sunday      | "Sunday"    | "Sun"
}

// The week repeats, so Monday follows Sunday.
pub fn Day.next(self) -> Day { Day.all[(Int(self) + 1) % 7] }

pub table Effort | points: Int | label: Str | example: Str {
  light          | 1           | "Light"    | "a walk out or an easy hack"
  moderate       | 2           | "Moderate" | "schooling or a steady trail ride"
  hard           | 3           | "Hard"     | "jumping, galloping or a show"
}

pub data Rides { efforts: [Effort?; 7] = [none; 7] }

pub fn Rides.of(rides: [(Day, Effort)]) -> Rides {
  var all = Rides {}
  for (day, effort) in rides { all = all.changed(day, effort) }
  all
}

pub fn Rides.on(self, day: Day) -> Effort? { @efforts[Int(day)] }
pub fn Rides.has(self, day: Day) -> Bool { @on(day) is not none }
pub fn Rides.is_hard(self, day: Day) -> Bool { @on(day) is some(:hard) }
pub fn Rides.count(self) -> Int { Day.all.count(day => @has(day)) }
pub fn Rides.is_empty(self) -> Bool { self == Rides {} }
pub fn Rides.points(self) -> Int { @efforts.sum(effort => effort?.points else 0) }

pub fn Rides.changed(self, day: Day, effort: Effort?) -> Rides {
  var all = self
  all.efforts[Int(day)] = effort
  all
}

// As in "Tue light, Sat hard".
pub fn Rides.summary(self) -> Text {
  Day.all.filter_map(day => "{day.short} {(try @on(day)).name}").join(", ")
}

test "rides are counted, scored and listed in the week's order" {
  rides = Rides.of([(:sunday, :hard), (:monday, :light), (:thursday, :moderate)])
  expect rides.count() == 3 and rides.points() == 6
  expect rides.summary() == "Mon light, Thu moderate, Sun hard"
}
