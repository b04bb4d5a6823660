// A horse's accepted week: who has each day, and how hard they ride.
import ../share/rides { Day, Effort, Rides }
import ../share/workload { Limit, Problem, Workload }

// A rider's days are held under the id of the proposal that was accepted.
pub type Holder = owner | arrangement(id: Text)

pub fn Holder.proposal_id(self) -> Text? {
  if self is :arrangement(id) { id } else { none }
}

pub data Booking { holder: Holder, effort: Effort }

// Each day has room for one booking, so no day can be given to two people.
pub data Week { days: [Booking?; 7] = [none; 7], limit: Limit }

pub data DoesNotFit { problems: List<Problem> }

pub fn DoesNotFit.reasons(self) -> Text { @problems.map(problem => problem.sentence()).join(" ") }

pub fn Week.on(self, day: Day) -> Booking? { @days[Int(day)] }

pub fn Week.rides(self) -> Rides {
  claim every day in 0..7 { result.efforts[day] == @days[day]?.effort }

  var all = Rides {}
  for day in 0..7 { all.efforts[day] = @days[day]?.effort }
  all
}

pub fn Week.rides_of(self, holder: Holder) -> Rides {
  claim every day in 0..7 { result.efforts[day] == @effort_of(holder, day) }

  var held = Rides {}
  for day in 0..7 { held.efforts[day] = @effort_of(holder, day) }
  held
}

fn Week.effort_of(self, holder: Holder, day: Int) -> Effort? {
  if @days[day] is some(booking) and booking.holder == holder { booking.effort } else { none }
}

pub fn Week.workload(self) -> Workload { Workload { rides: @rides(), limit: @limit } }

// Whether the week is within its limit, with no hard days in a row.
pub fn Week.is_safe(self) -> Bool {
  // The server's rule rests on this function, so these say what must never happen to a horse.
  claim if result {
    @days.sum(booking => booking?.effort.points else 0) <= @limit
  }

  claim if result {
    every day in 0..7 {
      @days[day]?.effort != :hard or @days[(day + 1) % 7]?.effort != :hard
    }
  }

  Workload { rides: Rides {}, limit: @limit }.fits(@rides())
}

// Adds rides for a holder, if they fit.
pub fn Week.book(edit self, holder: Holder, wanted: Rides) {
  claim succeeds == (old self).workload().fits(wanted)
  claim if succeeds { @is_safe() }
  claim @limit == old @limit
  claim every day in 0..7 {
    if succeeds and wanted.efforts[day] is some(effort) {
      @days[day] == Booking { holder, effort }
    } else {
      @days[day] == (old @days)[day]
    }
  }

  // Nobody loses a day to someone else's booking.
  claim every day in 0..7 { (old @days)[day] is none or @days[day] == (old @days)[day] }

  problems = @workload().problems(wanted)
  if not problems.is_empty() { fail DoesNotFit { problems } }
  self = @with_rides(holder, wanted)
  prove @rides().points() == (old self).rides().points() + wanted.points()
}

// The week as it would be with these rides, whether or not they fit.
pub fn Week.with_rides(self, holder: Holder, wanted: Rides) -> Week {
  claim result.limit == @limit and every day in 0..7 {
    result.days[day]
      == if wanted.efforts[day] is some(effort) {
        some(Booking { holder, effort })
      } else {
        @days[day]
      }
  }

  var week = copy self
  for day in 0..7 {
    if wanted.efforts[day] is some(effort) { week.days[day] = Booking { holder, effort } }
  }

  week
}

// Frees a holder's days, and nobody else's. It leaves any that are before `first_day`.
pub fn Week.release(edit self, holder: Holder, first_day: Int = 0) {
  claim if (old self).is_safe() { @is_safe() }
  claim @limit == old @limit
  claim every day in 0..7 {
    @days[day]
      == if day >= first_day and (old @days)[day]?.holder == holder {
        none
      } else {
        (old @days)[day]
      }
  }

  for day in 0..7 {
    if day >= first_day and @days[day]?.holder == holder { @days[day] = none }
  }
}

test "ending one arrangement leaves the others' rides" {
  var week = Week { limit: 6 }
  week.book(:owner, Rides.of([(:monday, :hard)]))
  week.book(:arrangement("bo"), Rides.of([(:tuesday, :light)]))
  week.book(:arrangement("cy"), Rides.of([(:friday, :moderate)]))
  expect week.book(:arrangement("di"), Rides.of([(:sunday, :light)])) fails DoesNotFit { .. }
  week.release(:arrangement("bo"))
  expect week.rides().summary() == "Mon hard, Fri moderate"
}
