// What a rider could have instead, when the rides that they want don't fit.
import ./rides { Day, Effort, Rides }
import ./workload { Workload }

// Each list has the closest match first.
pub data Alternatives {
  other_days: List<Rides> = [],  // the same rides, with some of them moved
  less_work: List<Rides> = [],   // easier or fewer rides
}

const most_offered = 4

pub fn find(load: Workload, wanted: Rides) -> Alternatives {
  claim every plan in result.other_days { load.fits(plan) and plan.points() == wanted.points() }
  claim every plan in result.less_work { load.fits(plan) and plan.points() < wanted.points() }

  if load.fits(wanted) { return Alternatives {} }
  plans = plans_that_fit(load, wanted)

  var other_days = plans.filter(plan => plan.points() == wanted.points())
  other_days.sort_by(plan => (days_changed(plan, wanted), distance(plan, wanted)))
  other_days.truncate(most_offered - 1)

  var less_work = plans.filter(plan => 0 < plan.points() < wanted.points())
  smallest = less_work.map(plan => sacrifice(plan, wanted)).min()
  less_work.retain(plan => sacrifice(plan, wanted) == smallest)
  less_work.sort_by(plan => (-plan.count(), days_changed(plan, wanted), distance(plan, wanted)))
  less_work.truncate(most_offered - other_days.size)

  Alternatives { other_days, less_work }
}

// Every plan that fits and asks for no more than `wanted` does. Adding a ride never mends a plan,
// so it's enough to extend the good ones, a day at a time.
fn plans_that_fit(load: Workload, wanted: Rides) -> List<Rides> {
  claim every plan in result { load.fits(plan) }

  if not load.fits(Rides {}) { return [] }
  var plans: List<Rides> = [Rides {}]
  for day in Day.all {
    longer = plans.flat_map(plan => Effort.all.map(effort => plan.changed(day, effort)))
    plans.append(longer.filter(plan => asks_no_more(plan, wanted) and load.fits(plan)))
  }

  plans
}

// Whether `plan` can be had by moving, easing or dropping some of the wanted rides.
fn asks_no_more(plan: Rides, wanted: Rides) -> Bool {
  Effort.all.all(effort => count_at_least(plan, effort) <= count_at_least(wanted, effort))
}

fn count_at_least(plan: Rides, least: Effort) -> Int {
  plan.efforts.count(ride => ride is some(effort) and effort.points >= least.points)
}

// Someone who takes less work shouldn't have to move a ride as well, if that can be helped.
fn sacrifice(plan: Rides, wanted: Rides) -> (Int, Int) {
  busier_days =
    Day.all.count(day => (plan.on(day)?.points else 0) > (wanted.on(day)?.points else 0))
  (busier_days, wanted.points() - plan.points())
}

fn days_changed(plan: Rides, wanted: Rides) -> Int {
  Day.all.count(day => plan.on(day) != wanted.on(day))
}

// How far the plan's new rides are, in all, from the nearest ones that it gives up.
fn distance(plan: Rides, wanted: Rides) -> Int {
  changed = Day.all.filter(day => plan.on(day) != wanted.on(day))
  given_up = changed.filter(day => wanted.has(day))
  changed
    .filter(day => plan.has(day))
    .sum(day => given_up.map(other => days_apart(day, other)).min() else 0)
}

fn days_apart(a: Day, b: Day) -> Int {
  gap = (Int(a) - Int(b)).abs()
  min(gap, 7 - gap)
}
