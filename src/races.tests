// Steps that are sent at the same time have to end as they would have one after another.
import tasks
import server/scenarios
import ./main { play }
import ./model { Details, Person, Plan, Stable, Step }
import ./model_calls { Members }
import ./model_diary { Ride }

with scenarios

const step_count = 10

const monday: Plan = [1, 0, 0, 0, 0, 0, 0]
const friday: Plan = [0, 0, 0, 0, 3, 0, 0]
const saturday: Plan = [0, 0, 0, 0, 0, 3, 0]
const sunday: Plan = [0, 0, 0, 0, 0, 0, 3]
const details = Details { price: 2_500, limit: 9, own: [0, 0, 1, 0, 0, 0, 0] }

// Bo has Mondays on Ann's horse and wants a hard Friday too, and Cy wants a hard Saturday. Returns
// steps that would each succeed alone, but get in one another's way.
fn set_up(members: Members, edit stable: Stable) -> [Step; step_count] {
  horse = take_step(members, edit stable, Step { who: :ann, action: :list(details) })
  agreed =
    take_step(members, edit stable, Step { who: :bo, action: :propose(horse, 2_500, monday) })
  accepting = Step { who: :ann, action: :decide(agreed, stable.proposals[agreed].terms, :accept) }
  _ = take_step(members, edit stable, accepting)
  from_bo =
    take_step(members, edit stable, Step { who: :bo, action: :propose(horse, 2_500, friday) })
  from_cy =
    take_step(members, edit stable, Step { who: :cy, action: :propose(horse, 2_500, saturday) })
  terms = stable.proposals[from_bo].terms
  [
    Step { who: :ann, action: :decide(from_bo, terms, :accept) },
    Step { who: :ann, action: :decide(from_cy, stable.proposals[from_cy].terms, :accept) },
    Step { who: :ann, action: :decide(from_bo, terms, :suggest(sunday)) },
    Step { who: :bo, action: :decide(from_bo, terms, :revise(sunday)) },
    Step { who: :bo, action: :decide(from_bo, terms, :withdraw) },
    Step { who: :bo, action: :decide(agreed, stable.proposals[agreed].terms, :end) },
    Step {
      who: :ann,
      action: :change(horse, details, Details { ..details, price: 4_000, limit: 3 }),
    },
    Step { who: :ann, action: :set_listed(horse, false) },
    Step { who: :admin, action: :propose(horse, 2_500, sunday) },
    Step { who: :admin, action: :set_disabled(:cy, true) },
  ]
}

const dated_step_count = 8

// Bo has Mondays from next week on, and has requested a hard Thursday and a hard Friday in it. Cy
// wants hard Saturdays.
fn set_up_dates(members: Members, edit stable: Stable) -> [Step; dated_step_count] {
  horse = take_step(members, edit stable, Step { who: :ann, action: :list(details) })
  agreed =
    take_step(members, edit stable, Step { who: :bo, action: :propose(horse, 2_500, monday) })
  from_cy =
    take_step(members, edit stable, Step { who: :cy, action: :propose(horse, 2_500, saturday) })
  for step in [
    Step { who: :ann, action: :decide(agreed, stable.proposals[agreed].terms, :accept) },
    Step { who: :bo, action: :extra(agreed, 10, 3, :request) },
    Step { who: :bo, action: :extra(agreed, 11, 3, :request) },
  ] {
    _ = take_step(members, edit stable, step)
  }

  [
    Step { who: :ann, action: :extra(agreed, 10, 3, :accept) },
    Step { who: :ann, action: :extra(agreed, 11, 3, :accept) },
    Step { who: :bo, action: :extra(agreed, 11, 3, :withdraw) },
    Step { who: :ann, action: :add_extra(horse, 11, 1) },
    Step { who: :ann, action: :decide(from_cy, stable.proposals[from_cy].terms, :accept) },
    Step { who: :bo, action: :call_off(horse, Ride { date: 7, holder: agreed, points: 1 }) },
    Step { who: :ann, action: :rest(horse, 7, 10, stable.horses[horse].diary.between(7, 10)) },
    Step { who: :bo, action: :decide(agreed, stable.proposals[agreed].terms, :end) },
  ]
}

const rest_step_count = 7

// Bo has Mondays from next week on, which is all rested but for its Sunday. He has requested its
// Friday, and the hard Sunday after Ann's hard Saturday. Cy wants Fridays.
fn set_up_rest(members: Members, edit stable: Stable) -> [Step; rest_step_count] {
  horse = take_step(members, edit stable, Step { who: :ann, action: :list(details) })
  agreed =
    take_step(members, edit stable, Step { who: :bo, action: :propose(horse, 2_500, monday) })
  from_cy = take_step(members, edit stable, Step {
    who: :cy,
    action: :propose(horse, 2_500, [0, 0, 0, 0, 1, 0, 0]),
  })

  for step in [
    Step { who: :ann, action: :decide(agreed, stable.proposals[agreed].terms, :accept) },
    Step { who: :ann, action: :add_extra(horse, 12, 3) },
    Step { who: :bo, action: :extra(agreed, 11, 1, :request) },
    Step { who: :bo, action: :extra(agreed, 13, 3, :request) },
  ] {
    _ = take_step(members, edit stable, step)
  }

  lost = stable.horses[horse].diary.between(7, 12)
  _ = take_step(members, edit stable, Step { who: :ann, action: :rest(horse, 7, 12, lost) })
  var whole = copy stable.horses[horse].diary, part = copy whole
  [
    Step { who: :ann, action: :cut_short(horse, whole.cut_short(7)) },
    Step { who: :ann, action: :cut_short(horse, part.cut_short(11)) },
    Step { who: :ann, action: :rest(horse, 12, 13, []) },
    Step { who: :ann, action: :extra(agreed, 11, 1, :accept) },
    Step { who: :ann, action: :extra(agreed, 13, 3, :accept) },
    Step { who: :ann, action: :decide(from_cy, stable.proposals[from_cy].terms, :accept) },
    Step { who: :bo, action: :decide(agreed, stable.proposals[agreed].terms, :end) },
  ]
}

fn take_step(members: Members, edit stable: Stable, step: Step) -> Text {
  id = members.attempt(stable, step) else panic("this step should succeed")
  expect stable.apply(step, id)
  id
}

// Whether the model gives these results for this order, and then shows everyone the same.
fn explains(members: Members, earlier: Stable, order: [(Step, Text?)]) -> Bool {
  var stable = copy earlier
  for (step, id) in order {
    if stable.apply(step, id else "") != (id is not none) { return false }
  }

  Person.all.all(
    who => stable.disabled.has(who)
      or members.shown_to(who, stable.horses.keys()) == stable.shown_to(who)
  )
}

test "any two steps at once end as they would have in one order or the other" {
  set_time_limit(5m)
  first = each(0..step_count)
  second = each(0..step_count)
  play(() => {
    members = Members()
    var stable = Stable {}
    steps = set_up(members, edit stable)
    check_pair(members, stable, [steps[first], steps[second]])
  })
}

test "so do any two steps about the same dates" {
  set_time_limit(5m)
  first = each(0..dated_step_count)
  second = each(0..dated_step_count)
  play(() => {
    members = Members()
    var stable = Stable {}
    steps = set_up_dates(members, edit stable)
    check_pair(members, stable, [steps[first], steps[second]])
  })
}

test "so does cutting a rest short, with any step that bears on it" {
  set_time_limit(5m)
  first = each(0, 1)
  second = each(0..rest_step_count)
  play(() => {
    members = Members()
    var stable = Stable {}
    steps = set_up_rest(members, edit stable)
    check_pair(members, stable, [steps[first], steps[second]])
  })
}

fn check_pair(members: Members, stable: Stable, pair: [Step; 2]) {
  results =
    simulate(only: [], () => tasks.map_index(2, i => (pair[i], members.attempt(stable, pair[i]))))
  expect explains(members, stable, results) or explains(members, stable, results.reversed())
}
