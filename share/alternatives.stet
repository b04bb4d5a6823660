// What a rider could have instead, when the rides that they want don't fit.
import ./rides { Day, Effort, Rides }
import ./workload { Workload }

// Each list has the closest match first.
pub data Alternatives {
  other_days: List<Rides> = [],  // the same rides, with some of them moved
  less_work: List<Rides> = [],   // easier or fewer rides
}

const most_offered = 4

pub fn find(load: Workload, wanted: Rides) -> Alternatives {
  claim every plan in result.other_days { load.fits(plan) and plan.points() == wanted.points() }
  claim every plan in result.less_work { load.fits(plan) and 0 < plan.points() < wanted.points() }
  claim every plan in result.other_days { is_within(plan, wanted) }
  claim every plan in result.less_work { is_within(plan, wanted) }
  claim result.other_days.size + result.less_work.size <= 4

  // Neither list is empty if there's anything to put in it.
  claim every plan: Rides {
    if not load.fits(wanted) and load.fits(plan) and is_within(plan, wanted) {
      if plan.points() == wanted.points() {
        not result.other_days.is_empty()
      } else if 0 < plan.points() < wanted.points() {
        not result.less_work.is_empty()
      }
    }
  }

  // The page takes an empty answer to mean that the week is full, so nobody may get one while
  // there's room for a single light ride.
  claim every day: Day {
    if not wanted.is_empty()
        and not load.fits(wanted)
        and load.fits(Rides {}.changed(day, :light)) {
      result.other_days.size + result.less_work.size > 0
    }
  }

  if load.fits(wanted) { return Alternatives {} }
  plans = plans_that_fit(load, wanted)

  var other_days = plans.filter(plan => plan.points() == wanted.points())
  other_days.sort_by(plan => (days_changed(plan, wanted), distance(plan, wanted)))
  other_days.truncate(most_offered - 1)

  var less_work = plans.filter(plan => 0 < plan.points() < wanted.points())
  smallest = less_work.map(plan => sacrifice(plan, wanted)).min()
  less_work.retain(plan => sacrifice(plan, wanted) == smallest)
  less_work.sort_by(plan => (-plan.count(), days_changed(plan, wanted), distance(plan, wanted)))
  less_work.truncate(most_offered - other_days.size)

  Alternatives { other_days, less_work }
}

// Every plan that fits and asks for no more than `wanted` does. Adding a ride never mends a plan,
// so it's enough to extend the good ones, a day at a time.
fn plans_that_fit(load: Workload, wanted: Rides) -> List<Rides> {
  claim every plan in result { could_offer(load, wanted, plan) }
  claim every plan: Rides {
    if could_offer(load, wanted, plan) { result.has(plan) }
  }

  if not load.fits(Rides {}) { return [] }
  var plans: List<Rides> = [Rides {}]
  for done, day in Day.all {
    invariant every plan in plans { could_offer(load, wanted, plan) }
    invariant every plan: Rides {
      if could_offer(load, wanted, plan) and rests_from(plan, done) { plans.has(plan) }
    }

    longer = with_a_ride_on(day, plans)
    prove every plan: Rides {
      if could_offer(load, wanted, plan) and rests_from(plan, done + 1) {
        plans.has(plan) or longer.has(plan)
      }
    } by {
      dropping_a_ride_is_harmless(load, wanted, plan, day)
    }

    plans.append(longer.filter(plan => could_offer(load, wanted, plan)))
  }

  plans
}

fn with_a_ride_on(day: Day, plans: [Rides]) -> List<Rides> {
  claim every plan in plans {
    every effort: Effort { result.has(plan.changed(day, effort)) }
  }

  plans.flat_map(plan => Effort.all.map(effort => plan.changed(day, effort)))
}

spec fn rests_from(plan: Rides, first: Int) -> Bool {
  every day in 0..7 { day < first or plan.efforts[day] is none }
}

proof fn dropping_a_ride_is_harmless(load: Workload, wanted: Rides, plan: Rides, day: Day) {
  claim if could_offer(load, wanted, plan) { could_offer(load, wanted, plan.changed(day, none)) }
  claim if rests_from(plan, Int(day) + 1) { rests_from(plan.changed(day, none), Int(day)) }
  claim if plan.on(day) is some(effort) {
    plan.changed(day, none).changed(day, effort) == plan
  } else {
    plan.changed(day, none) == plan
  }
}

fn could_offer(load: Workload, wanted: Rides, plan: Rides) -> Bool {
  asks_no_more(plan, wanted) and load.fits(plan)
}

// Whether `plan` can be had by moving, easing or dropping some of the wanted rides.
fn asks_no_more(plan: Rides, wanted: Rides) -> Bool {
  claim result == is_within(plan, wanted)

  Effort.all.all(effort => count_at_least(plan, effort) <= count_at_least(wanted, effort))
}

fn count_at_least(plan: Rides, least: Effort) -> Int {
  plan.efforts.count(ride => ride is some(effort) and effort.points >= least.points)
}

// Someone who takes less work shouldn't have to move a ride as well, if that can be helped.
fn sacrifice(plan: Rides, wanted: Rides) -> (Int, Int) {
  busier_days =
    Day.all.count(day => (plan.on(day)?.points else 0) > (wanted.on(day)?.points else 0))
  (busier_days, wanted.points() - plan.points())
}

fn days_changed(plan: Rides, wanted: Rides) -> Int {
  Day.all.count(day => plan.on(day) != wanted.on(day))
}

// How far the plan's new rides are, in all, from the nearest ones that it gives up.
fn distance(plan: Rides, wanted: Rides) -> Int {
  changed = Day.all.filter(day => plan.on(day) != wanted.on(day))
  given_up = changed.filter(day => wanted.has(day))
  changed
    .filter(day => plan.has(day))
    .sum(day => given_up.map(other => days_apart(day, other)).min() else 0)
}

fn days_apart(a: Day, b: Day) -> Int {
  gap = (Int(a) - Int(b)).abs()
  min(gap, 7 - gap)
}

// ## What counts as an alternative
// This is written out a second time, so that a slip in `asks_no_more` can't change what's proved.

pub spec fn is_within(plan: Rides, wanted: Rides) -> Bool {
  (offered, asked) = (plan.efforts, wanted.efforts)
  offered.count(ride => ride is not none) <= asked.count(ride => ride is not none)
    and offered.count(ride => ride is some(:moderate | :hard))
      <= asked.count(ride => ride is some(:moderate | :hard))
    and offered.count(ride => ride is some(:hard)) <= asked.count(ride => ride is some(:hard))
}
