// Whether more rides fit into a horse's week. The page uses this to flag a proposal, and the server
// uses it to refuse one.
import ./rides { Day, Effort, Rides }

pub type Limit = Int where 1 <= it <= 21, "Choose a limit from 1 to 21 points."

// The rides that a horse has already, and the most effort points that it may have in a week.
pub data Workload { rides: Rides, limit: Limit }

pub type Problem = too_much_work(points_over: Int) | day_taken(Day) | hard_days(first: Day)

pub fn Problem.sentence(self) -> Text {
  match self {
    :too_much_work(over) => "Too much work: {over.with_noun("point", "points")} over the limit."
    :day_taken(day) => "{day.label} already has a ride."
    :hard_days(first) => "{first.label} and {first.next().label} are hard days in a row."
  }
}

pub fn Workload.points_left(self) -> Int { @limit - @rides.points() }

pub fn Workload.fits(self, wanted: Rides) -> Bool {
  claim result == is_safe_to_add(self, wanted)

  wanted.points() <= @points_left()
    and Day.all.all(day => not @clashes_on(day, wanted) and not @starts_hard_pair(day, wanted))
}

// Every reason that `wanted` doesn't fit.
pub fn Workload.problems(self, wanted: Rides) -> List<Problem> {
  claim result.is_empty() == @fits(wanted)
  claim every problem: Problem { result.has(problem) == is_real(problem, self, wanted) }

  proof points_are_the_score(@rides)
  proof points_are_the_score(wanted)
  var problems = List<Problem>()
  points_over = wanted.points() - @points_left()
  if points_over > 0 { problems.push(:too_much_work(points_over)) }
  for done, day in Day.all {
    invariant every problem: Problem {
      problems.has(problem) == (is_real(problem, self, wanted) and is_found_by(problem, done))
    }

    invariant problems.is_empty()
      == (points_over <= 0 and every earlier in Day.all[..done] {
        not @clashes_on(earlier, wanted) and not @starts_hard_pair(earlier, wanted)
      })

    if @clashes_on(day, wanted) { problems.push(:day_taken(day)) }
    if @starts_hard_pair(day, wanted) { problems.push(:hard_days(day)) }
  }

  problems
}

spec fn is_found_by(problem: Problem, days_done: Int) -> Bool {
  match problem {
    :too_much_work(_) => true
    :day_taken(day) | :hard_days(day) => Int(day) < days_done
  }
}

fn Workload.clashes_on(self, day: Day, wanted: Rides) -> Bool {
  claim result == is_real(:day_taken(day), self, wanted)

  @rides.has(day) and wanted.has(day)
}

fn Workload.starts_hard_pair(self, day: Day, wanted: Rides) -> Bool {
  claim result == is_real(:hard_days(day), self, wanted)

  (@rides.is_hard(day) or wanted.is_hard(day))
    and (@rides.is_hard(day.next()) or wanted.is_hard(day.next()))
}

// ## The brief's rule
// This is written out a second time, with none of the helpers above, so that a slip in one of those
// can't change what's proved.

pub spec fn is_safe_to_add(load: Workload, wanted: Rides) -> Bool {
  (had, more) = (load.rides.efforts, wanted.efforts)
  week_score(had) + week_score(more) <= load.limit and every day in 0..7 {
    following = if day == 6 { 0 } else { day + 1 }
    (had[day] is none or more[day] is none)
      and (max(score(had[day]), score(more[day])) < 3
        or max(score(had[following]), score(more[following])) < 3)
  }
}

// Whether a flag tells the truth, down to its day or its number of points.
pub spec fn is_real(problem: Problem, load: Workload, wanted: Rides) -> Bool {
  (had, more) = (load.rides.efforts, wanted.efforts)
  match problem {
    :too_much_work(over) => over > 0 and week_score(had) + week_score(more) == load.limit + over
    :day_taken(day) => had[Int(day)] is not none and more[Int(day)] is not none
    :hard_days(first) => {
      second = if first is :sunday { 0 } else { Int(first) + 1 }
      (had[Int(first)] == :hard or more[Int(first)] == :hard)
        and (had[second] == :hard or more[second] == :hard)
    }
  }
}

proof fn points_are_the_score(week: Rides) { claim week.points() == week_score(week.efforts) }

spec fn week_score(week: [Effort?; 7]) -> Int {
  score(week[0])
    + score(week[1])
    + score(week[2])
    + score(week[3])
    + score(week[4])
    + score(week[5])
    + score(week[6])
}

spec fn score(ride: Effort?) -> Int {
  match ride {
    none => 0
    some(:light) => 1
    some(:moderate) => 2
    some(:hard) => 3
  }
}
