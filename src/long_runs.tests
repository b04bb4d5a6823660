// Long runs of drawn steps by four people, on the server and on the model.
import random { Rng }
import server/scenarios { checkpoint, kill, start }
import ./main { play }
import ./model { Action, Decision, Details, Mail, Person, Plan, Stable, Step }
import ./model_calls { Members, mails_since }
import ./model_diary { longest_run }
import ./helpers/stable { wait_days }

with scenarios

test "the server takes and refuses the same steps as a plain model, and shows and mails the same" (
  seed: u32,
) {
  set_time_limit(5m)
  play(() => _ = compare_run(seed, 140))
}

// The test above would pass if the drawn steps were all refused.
test "a drawn run has each kind of step in it" {
  set_time_limit(5m)
  play(() => {
    entries = compare_run(1, 400).proposals.values().flat_map(proposal => proposal.conversation)
    expect Set.of(entries.map(entry => entry.1)).size == 15
  })
}

fn compare_run(seed: u32, step_count: Int) -> Stable {
  var members = Members(), stable = Stable {}, rng = random.new(seed)
  var screens = List<Stable>()
  for number in 0..step_count {
    if number == step_count / 2 {
      kill()
      start([])
    }

    if rng.chance(0.1) and stable.today + 5 <= longest_run {
      pass_days(edit members, edit stable, 1 + rng.below(5))
    }

    // One step in five is taken from a screen that's out of date.
    screens.push(stable)
    age = if rng.chance(0.2) { rng.below(min(screens.size, 8)) } else { 0 }
    step = draw_step(edit rng, screens[number - age])

    since = checkpoint()
    new_id = members.attempt(stable, step)
    expect stable.apply(step, new_id else "") == (new_id is not none)
    expect in_order(mails_since(since)) == in_order(stable.sent)
    if new_id is not none and step.action is :set_disabled(person, false) {
      members.sign_in_again(person)
    }

    if not stable.disabled.has(step.who) {
      expect members.shown_to(step.who, stable.horses.keys()) == stable.shown_to(step.who)
    }
  }

  for person in Person.all {
    if not stable.disabled.has(person) {
      expect members.shown_to(person, stable.horses.keys()) == stable.shown_to(person)
    }
  }

  stable
}

fn in_order(mails: [Mail]) -> List<Mail> { mails.sorted_by(mail => (Int(mail.to), mail.about[..])) }

fn pass_days(edit members: Members, edit stable: Stable, days: Int) {
  wait_days(days)
  for _ in 0..days { stable.pass_midnight() }

  // A session only lasts 30 days.
  for person in Person.all {
    if not stable.disabled.has(person) { members.sign_in_again(person) }
  }
}

// Most steps are ones that make sense, or a run would seldom get as far as a busy week.
fn draw_step(edit rng: Rng, screen: Stable) -> Step {
  step = if screen.horses.size < 2 {
    Step { who: pick(edit rng, Person.all), action: :list(draw_details(edit rng)) }
  } else if screen.disabled.first() is some(person) and rng.chance(0.15) {
    Step { who: :admin, action: :set_disabled(person, false) }
  } else if rng.chance(0.02) {
    Step { who: :admin, action: :set_disabled(pick(edit rng, Person.all), true) }
  } else if rng.chance(0.4) {
    draw_dated_step(edit rng, screen)
  } else if screen.proposals.size == 0 or rng.chance(0.4) {
    draw_horse_step(edit rng, screen)
  } else {
    draw_proposal_step(edit rng, screen)
  }

  if rng.chance(0.15) { Step { ..step, who: pick(edit rng, Person.all) } } else { step }
}

fn draw_horse_step(edit rng: Rng, screen: Stable) -> Step {
  id = pick(edit rng, screen.horses.keys())
  horse = screen.horses[id]
  if rng.chance(if horse.is_listed { 0.07 } else { 0.5 }) {
    Step { who: horse.owner, action: :set_listed(id, not horse.is_listed) }
  } else if rng.chance(0.25) {
    Step { who: horse.owner, action: :change(id, horse.details, draw_details(edit rng)) }
  } else {
    action = Action.propose(id, horse.details.price, draw_plan(edit rng))
    Step { who: pick(edit rng, Person.all), action }
  }
}

fn draw_proposal_step(edit rng: Rng, screen: Stable) -> Step {
  all = screen.proposals.keys()
  open = all.filter(id => screen.proposals[id].terms.status is :waiting | :accepted)
  id = pick(edit rng, if open.is_empty() or rng.chance(0.1) { all } else { open })
  proposal = screen.proposals[id]
  either = pick(edit rng, [proposal.owner, proposal.rider])
  (who, decision) = match rng.below(16) {
    0..=4 => (proposal.owner, Decision.accept)
    5 => (proposal.owner, Decision.decline)
    6 => (proposal.rider, Decision.withdraw)
    7..=8 => (either, Decision.end)
    9..=10 => (proposal.owner, Decision.suggest(draw_plan(edit rng)))
    11 => (proposal.rider, Decision.revise(proposal.terms.suggestion else proposal.terms.plan))
    12..=13 => (proposal.rider, Decision.revise(draw_plan(edit rng)))
    14 => return Step { who: either, action: :say(id) }
    else => return Step { who: either, action: :open(id) }
  }

  Step { who, action: :decide(id, proposal.terms, decision) }
}

// Most dates are near today, so that the steps get in one another's way.
fn draw_dated_step(edit rng: Rng, screen: Stable) -> Step {
  id = pick(edit rng, screen.horses.keys())
  horse = screen.horses[id]
  date = screen.today - 1 + if rng.chance(0.1) { 84 + rng.below(10) } else { rng.below(14) }
  resting = horse.diary.resting.keys().filter(it => it >= screen.today)
  if not resting.is_empty() and rng.chance(0.2) {
    var diary = copy horse.diary
    first = if rng.chance(0.1) { date } else { pick(edit rng, resting) }
    return Step { who: horse.owner, action: :cut_short(id, diary.cut_short(first)) }
  }

  arrangements = screen.proposals.filter((_, it) => it.terms.status is :accepted).keys()
  if not arrangements.is_empty() and rng.chance(0.6) {
    return draw_extra_step(edit rng, screen, pick(edit rng, arrangements), date)
  }

  if rng.chance(0.3) {
    return Step { who: horse.owner, action: :add_extra(id, date, 1 + rng.below(3)) }
  }

  if rng.chance(0.35) {
    last = date - 1 + rng.below(8)
    return Step { who: horse.owner, action: :rest(id, date, last, horse.diary.between(date, last)) }
  }

  ride = horse.diary.rides.filter(it => it.date >= date).min_by(it => it.date)
    else return draw_horse_step(edit rng, screen)
  rider = screen.proposals.get(ride.holder)?.rider else horse.owner
  Step { who: pick(edit rng, [horse.owner, rider]), action: :call_off(id, ride) }
}

fn draw_extra_step(edit rng: Rng, screen: Stable, id: Text, new_date: Int) -> Step {
  proposal = screen.proposals[id]
  if proposal.requests.size == 0 or rng.chance(0.2) {
    return Step { who: proposal.rider, action: :extra(id, new_date, 1 + rng.below(3), :request) }
  }

  date = pick(edit rng, proposal.requests.keys())
  step = pick(edit rng, [model.ExtraStep.accept, :accept, :accept, :decline, :withdraw, :request])
  who = if step is :accept | :decline { proposal.owner } else { proposal.rider }
  Step { who, action: :extra(id, date, proposal.requests[date], step) }
}

fn draw_details(edit rng: Rng) -> Details {
  Details {
    price: pick(edit rng, [0, 1_750, 100_000]),
    limit: 3 + rng.below(12),
    own: draw_plan(edit rng),
  }
}

fn draw_plan(edit rng: Rng) -> Plan {
  var plan = [0; 7]
  for _ in 0..2 { plan[rng.below(7)] = rng.below(4) }
  plan
}

fn pick<T: Copy>(edit rng: Rng, choices: [T]) -> T {
  rng.choice(choices) else panic("there's something to choose")
}
