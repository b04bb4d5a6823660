// The horse has a hard Monday and a light Thursday, which are 4 points.
fn offered(limit: Int, wanted: [(Day, Effort)]) -> (List<Text>, List<Text>) {
  load = Workload { rides: Rides.of([(:monday, :hard), (:thursday, :light)]), limit }
  found = find(load, Rides.of(wanted))
  (found.other_days.map(plan => plan.summary()), found.less_work.map(plan => plan.summary()))
}

test "a hard ride moves to the nearest days that fit, and the other rides stay" {
  (other_days, less_work) = offered(10, [(:sunday, :hard), (:tuesday, :light)])
  expect other_days == ["Tue light, Sat hard", "Tue light, Fri hard", "Tue light, Wed hard"]
  expect less_work == ["Tue light, Sun moderate"]
}

test "Sunday is as near to Monday as Tuesday is" {
  expect offered(10, [(:monday, :light)]).0 == ["Tue light", "Sun light", "Wed light"]
}

test "moving can't mend too much work, so easier rides are offered, and then fewer" {
  (other_days, less_work) = offered(7, [(:wednesday, :hard), (:saturday, :moderate)])
  expect other_days.is_empty()
  expect less_work == ["Wed light, Sat moderate", "Wed moderate, Sat light", "Wed hard"]
}

test "nothing is offered if the rides fit, or if the week is full" {
  (other_days, less_work) = offered(each(10, 4), [(:friday, :moderate)])
  expect other_days.is_empty() and less_work.is_empty()
}

// Tries each of the rides on every day.
fn can_place(load: Workload, placed: Rides, efforts: [Effort]) -> Bool {
  if not load.fits(placed) { return false }
  effort = efforts.first() else return true
  Day.all.any(
    day => not placed.has(day) and can_place(load, placed.changed(day, effort), efforts[1..])
  )
}

fn efforts_in(plan: Rides) -> List<Effort> {
  plan.efforts.filter_map(effort => effort).sorted_by(effort => effort.points)
}

test "other days are offered whenever there are any" (
  had: [(Day, Effort); 3],
  asked: [(Day, Effort); 3],
  limit: workload.Limit,
) {
  (load, wanted) = (Workload { rides: Rides.of(had), limit }, Rides.of(asked))
  other_days = find(load, wanted).other_days
  can_move = not load.fits(wanted) and can_place(load, Rides {}, efforts_in(wanted))
  expect other_days.is_empty() != can_move
  expect other_days.all(plan => efforts_in(plan) == efforts_in(wanted))
}

// Every way to ease or drop some of the rides, leaving each on its day.
fn easings_of(wanted: Rides) -> List<Rides> {
  var plans: List<Rides> = [Rides {}]
  for day in Day.all {
    asked = wanted.on(day) else continue
    efforts = Effort.all.filter(effort => effort.points <= asked.points)
    plans.append(plans.flat_map(plan => efforts.map(effort => plan.changed(day, effort))))
  }

  plans
}

test "less work stays on the rider's days if it can, and gives up as few points as it can" (
  had: [(Day, Effort); 3],
  asked: [(Day, Effort); 4],
  spare: u8,
) {
  (rides, wanted) = (Rides.of(had), Rides.of(asked))
  load = Workload { rides, limit: rides.points() + Int(spare % 10) }
  if load.fits(wanted) { return }
  eased = easings_of(wanted).filter(plan => load.fits(plan) and not plan.is_empty())
  most = eased.map(plan => plan.points()).max() else return
  best = eased.filter(plan => plan.points() == most)

  found = find(load, wanted)
  expect found.less_work.all(plan => best.has(plan))
  expect found.less_work.size == min(best.size, 4 - found.other_days.size)
  expect found.less_work[0].count() == best.map(plan => plan.count()).max()
}

test "less work moves to the nearest free days, if all of the rider's are taken" {
  expect offered(6, [(:monday, :hard)])
    == ([], ["Tue moderate", "Sun moderate", "Wed moderate", "Sat moderate"])
}

test "no plan is offered twice" (had: [(Day, Effort); 2], wanted: Rides, limit: workload.Limit) {
  found = find(Workload { rides: Rides.of(had), limit }, wanted)
  plans = (found.other_days + found.less_work).map(plan => plan.summary())
  expect Set.of(plans).size == plans.size
}
