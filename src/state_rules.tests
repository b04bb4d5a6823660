// These tests break each rule in `State.rules` on purpose. The mutations never do, so nothing else
// would notice if a rule were weakened or removed. The same works for a rule that you add.

import ../share/dates { march }
import ../share/rides { Day, Effort }
import ./week { Booking }

const extra = DatedRide { date: march(7), effort: :light }

// On Ann's Juniper, Bo has an arrangement for Fridays with a request for `extra`, a waiting
// proposal for Saturdays, and a declined one. Her Biscuit and Clover have no proposals, and Clover
// is off the board. Bo's name clashes with another, as one that was saved long ago may.
fn stable() -> State {
  var rows = State { today: march(3) }
  for id in ["bo", "other-bo"] { rows.names.insert(id, "Bo") }
  rows.horses.insert("juniper", horse_of("ann"))
  rows.horses.insert("biscuit", horse_of("ann"))
  rows.horses.insert("clover", Horse { ..horse_of("ann"), is_listed: false })
  rows.proposals.insert("accepted", from_bo(:friday, :accepted))
  rows.proposals.insert("waiting", from_bo(:saturday, :waiting))
  rows.proposals.insert("declined", from_bo(:sunday, :declined))
  entry = Entry { author_id: "ann", at: Moment.epoch(), event: :accepted }
  rows.history.insert(("accepted", "1"), Private("accepted", entry))
  rows.unread.insert(("bo", "accepted"), "1")
  give_day(edit rows, :friday, "accepted")
  fill_diaries(edit rows)
  rows.requests.insert(("accepted", extra.date), extra.effort)
  rows
}

fn fill_diaries(edit rows: State) {
  for id, horse in rows.horses.all().to_map() {
    rows.diaries.put(id, Diary(horse.week, rows.today))
  }
}

// Returns the first rule that `user_id` breaks by making this edit to the stable.
fn rule_broken(user_id: Str, role: Int = 0, make_edit: fn(edit State)) -> Text? {
  before = stable()
  var after = copy before, tx = saved_state.fake_tx(user_id, Moment.epoch(), role)
  make_edit(edit after)
  saved_state.run_rules(before, after, edit tx)
  tx.broken_rule.map(rule => "{rule.text()}")
}

// This also writes to each proposal that the edit changes, and fills the diaries, so that no edit
// is refused just for leaving that out.
fn is_allowed(user_id: Str, role: Int = 0, make_edit: fn(edit State)) -> Bool {
  broken = rule_broken(user_id, role, current => {
    earlier = copy current.proposals
    make_edit(edit current)
    fill_diaries(edit current)
    for id, proposal in current.proposals.all().to_map() {
      if earlier.get(id) != proposal { write(edit current, id, user_id, :said("Hello")) }
    }
  })

  broken is none
}

fn write(edit current: State, proposal_id: Str, author_id: Str, event: Event) {
  entry = Entry { author_id, at: Moment.epoch(), event }
  id: Text = "{current.history.size() + 1}"
  current.history.insert((proposal_id, id), Private(proposal_id, entry))
  set_tally(edit current, author_id, current.entries_today(author_id, entry.at) + 1)
}

fn set_tally(edit current: State, user_id: Str, entries: Int) {
  current.tallies.put(user_id, Tally { day: time.date(Moment.epoch()), entries })
}

test "only staff can set someone else's name" {
  expect is_allowed("ann", current => current.names.put("ann", "Ann"))
  expect not is_allowed("bo", current => current.names.put("ann", "Ann"))
  expect is_allowed("bo", Role.staff.rank(), current => current.names.put("ann", "Ann"))
}

test "nobody is given a name that's taken, except an admin whom the settings add" {
  admin = Role.admin.rank()
  for name in ["Bo", " b O", "You", "owner", "SHARER", "Admin"] {
    expect not is_allowed("cy", current => current.names.put("cy", name))
    expect not is_allowed("ann", admin, current => current.names.put("cy", name))
    expect is_allowed("cy", admin, current => current.names.put("cy", name)) == (name == "Admin")
  }

  expect is_allowed("cy", current => current.names.put("cy", "Bo K"))
  expect is_allowed("ann", admin, current => current.names.put("bo", "BO"))
  expect not is_allowed("bo", admin, current => current.names.put("bo", "Admin"))
  expect not is_allowed("ann", admin, current => {
    for id in ["cy", "di"] { current.names.put(id, "Di") }
  })
}

test "nobody is listed as disabled while their account isn't" {
  expect who_may(current => current.disabled.put("bo", ())).is_empty()
}

test "a member starts tomorrow disabled just if they're disabled now" {
  expect who_may(current => current.spells.put("bo", [
    Spell { first: march(4), is_disabled: true },
  ])).is_empty()
}

fn horse_of(owner_id: Str) -> Horse {
  Horse { owner_id, profile: Profile { name: "Juniper" }, price: 25, week: Week { limit: 6 } }
}

test "only its owner lists or changes a horse" {
  expect is_allowed("ann", current => current.horses.put("other", horse_of("ann")))
  expect not is_allowed("bo", current => current.horses.put("other", horse_of("ann")))
  expect not is_allowed("bo", current => current.horses.put("juniper", horse_of("bo")))
  expect not is_allowed("bo", current => _ =
    current.horses.update("juniper", it => { it.price = 1 }))
  expect not is_allowed("bo", current => _ =
    current.horses.update("juniper", it => { it.week.limit = 9 }))
}

// Returns whether the rules let Ann have these rides, written in with none of `Week.book`'s checks.
fn may_ride(rides: [(Day, Effort)]) -> Bool {
  var horse = horse_of("ann")
  for (day, effort) in rides {
    horse.week.days[Int(day)] = Booking { holder: :owner, effort }
  }

  is_allowed("ann", current => {
    set_status(edit current, "accepted", :ended)
    current.horses.put("juniper", horse)
  }) or is_allowed("ann", current => current.horses.put("new", horse))
}

test "a week is within its limit, with no hard days in a row" {
  expect may_ride([(:monday, :hard), (:wednesday, :hard)])
  expect not may_ride([(:monday, :hard), (:wednesday, :hard), (:friday, :light)])
  expect not may_ride([(:monday, :hard), (:tuesday, :hard)])
  expect not may_ride([(:monday, :hard), (:sunday, :hard)])
}

fn from_bo(day: Day, status: Status) -> Proposal {
  rides = Rides.of([(day, :light)])
  Proposal {
    horse_id: "juniper",
    rider_id: "bo",
    rides,
    price: 25,
    status,
    changed_at: Moment.epoch(),
  }
}

fn propose(edit current: State, rider_id: Str, horse_id: Str) {
  current.proposals.put("new", Proposal { ..from_bo(:monday, :waiting), rider_id, horse_id })
}

fn set_status(edit current: State, id: Str, status: Status) {
  _ = current.proposals.update(id, proposal => { proposal.status = status })
}

// Books a light ride under a proposal's id, or frees the day.
fn give_day(edit current: State, day: Day, proposal_id: Text?) {
  booking = proposal_id.map(id => Booking { holder: :arrangement(id), effort: :light })
  _ = current.horses.update("juniper", horse => { horse.week.days[Int(day)] = booking })
}

// Cy is an admin, which gives no say in a proposal.
fn who_may(make_edit: fn(edit State)) -> List<Text> {
  everyone: List<Text> = ["ann", "bo", "cy"]
  everyone.filter(id => is_allowed(id, if id == "cy" { Role.admin.rank() } else { 0 }, make_edit))
}

test "each step of a proposal is taken by the right side" {
  expect who_may(current => propose(edit current, "bo", "biscuit")) == ["bo"]
  expect who_may(current => propose(edit current, "ann", "biscuit")).is_empty()
  expect who_may(current => set_status(edit current, "waiting", :declined)) == ["ann"]
  expect who_may(current => set_status(edit current, "waiting", :withdrawn)) == ["bo"]
  expect who_may(current => set_status(edit current, "declined", :waiting)).is_empty()

  may_accept = who_may(current => {
    set_status(edit current, "waiting", :accepted)
    give_day(edit current, :saturday, "waiting")
  })

  expect may_accept == ["ann"]

  may_end = who_may(current => {
    set_status(edit current, "accepted", :ended)
    give_day(edit current, :friday, none)
  })

  expect may_end == ["ann", "bo"]

  // Cy would break a rule about conversations too, so this asks which one stops him first.
  for id in ["waiting", "accepted"] {
    for status in [Status.declined, :withdrawn, :ended] {
      expect rule_broken("cy", Role.admin.rank(), current => set_status(edit current, id, status))
        == "each step of a proposal is taken by the right side"
    }
  }
}

test "only a waiting proposal's days can change, and only by its rider" {
  expect who_may(current => current.proposals.put("waiting", from_bo(:monday, :waiting))) == ["bo"]
  expect who_may(current => current.proposals.put("declined", from_bo(:monday, :declined)))
    .is_empty()
  dearer = Proposal { ..from_bo(:saturday, :waiting), price: 30 }
  expect who_may(current => current.proposals.put("waiting", dearer)).is_empty()
}

test "a proposal starts at the horse's price, and keeps its rider and its horse" {
  cheaper = Proposal { ..from_bo(:monday, :waiting), horse_id: "biscuit", price: 20 }
  expect who_may(current => current.proposals.put("new", cheaper)).is_empty()

  waiting = from_bo(:saturday, :waiting)
  for moved in [
    Proposal { ..waiting, rider_id: "cy" },
    Proposal { ..waiting, horse_id: "biscuit" },
  ] {
    expect who_may(current => current.proposals.put("waiting", moved)).is_empty()
  }
}

test "no horse or proposal is ever removed" {
  expect who_may(current => current.horses.remove("biscuit")).is_empty()
  expect rule_broken("bo", current => current.proposals.remove("declined"))
    == "each step of a proposal is taken by the right side"
}

test "a horse that's off the board gets no new proposal" {
  expect who_may(current => propose(edit current, "bo", "clover")).is_empty()
}

test "a rider has at most one waiting proposal for a horse" {
  expect who_may(current => propose(edit current, "bo", "juniper")).is_empty()
  expect who_may(current => propose(edit current, "cy", "juniper")) == ["cy"]

  may_replace = who_may(current => {
    set_status(edit current, "waiting", :withdrawn)
    propose(edit current, "bo", "juniper")
  })

  expect may_replace == ["bo"]
}

fn suggest(edit current: State, id: Str, day: Day) {
  _ = current.proposals.update(id, proposal => { proposal.suggestion = Rides.of([(day, :light)]) })
}

test "only the owner suggests days, for a waiting proposal, and they fit" {
  expect who_may(current => suggest(edit current, "waiting", :monday)) == ["ann"]
  expect who_may(current => suggest(edit current, "waiting", :friday)).is_empty()
  expect who_may(current => suggest(edit current, "accepted", :monday)).is_empty()

  may_bring_their_own = who_may(current => {
    propose(edit current, "bo", "biscuit")
    suggest(edit current, "new", :tuesday)
  })

  expect may_bring_their_own.is_empty()
}

test "a week and its arrangements can't be made to disagree" {
  expect who_may(current => set_status(edit current, "waiting", :accepted)).is_empty()
  expect who_may(current => set_status(edit current, "accepted", :ended)).is_empty()
  expect who_may(current => give_day(edit current, :saturday, "waiting")).is_empty()
  expect who_may(current => give_day(edit current, :monday, "accepted")).is_empty()
  expect who_may(current => give_day(edit current, :friday, none)).is_empty()
}

fn would_start(make_edit: fn(edit State)) -> Bool {
  var rows = stable()
  make_edit(edit rows)
  rules.are_all_valid(rows)
}

test "the server only starts on rows that are valid" {
  expect would_start(_ => {})
  expect not would_start(rows => give_day(edit rows, :saturday, "waiting"))
  expect not would_start(rows => give_day(edit rows, :saturday, "unknown"))
  expect not would_start(rows => give_day(edit rows, :friday, none))
  expect not would_start(rows => propose(edit rows, "bo", "unknown"))
  expect not would_start(rows => _ = rows.horses.update("biscuit", horse => {
    horse.week.days[Int(Day.friday)] = Booking { holder: :arrangement("accepted"), effort: :light }
  }))

  expect not would_start(rows => _ = rows.horses.update("biscuit", horse => {
    horse.week.days.fill(Booking { holder: :owner, effort: :light })
  }))
}

test "a conversation is never rewritten" {
  for user_id in ["ann", "bo", "cy"] {
    expect rule_broken(
      user_id,
      Role.admin.rank(),
      current => current.history.remove(("accepted", "1")),
    ) == "a conversation is never rewritten"
  }
}

test "only its two sides add to a conversation, under their own names" {
  hello = Event.said("Hello")
  expect who_may(current => write(edit current, "waiting", "ann", hello)) == ["ann"]
  expect who_may(current => write(edit current, "declined", "bo", hello)) == ["bo"]
  expect who_may(current => write(edit current, "waiting", "cy", hello)).is_empty()
  expect who_may(current => write(edit current, "unknown", "bo", hello)).is_empty()
}

test "an entry can't be given another time, or be made private to another proposal" {
  entry = Entry { author_id: "bo", at: Moment.epoch(), event: :said("Hello") }
  row = each(Private("accepted", entry), Private("waiting", Entry { ..entry, at: entry.at + 1h }))
  expect rule_broken("bo", current => current.history.insert(("waiting", "2"), row))
    == "only its two sides add to a conversation, under their own names"
}

test "a step in a conversation is one that was really taken" {
  saturday = Rides.of([(:saturday, :light)])
  steps: List<Event> = [
    :proposed(saturday),
    :revised(saturday),
    :suggested(saturday),
    :accepted,
    :declined,
    :withdrew,
    :ended,
    :called_off(DatedRide { date: march(5), effort: :light }),
    :rested([]),
    :rested([DatedRide { date: march(5), effort: :light }]),
    :cut_rest_short([]),
    :cut_rest_short([DatedRide { date: march(5), effort: :light }]),
    :requested(extra),
    :accepted_request(extra),
    :declined_request(extra),
    :withdrew_request(extra),
  ]

  for step in steps {
    expect who_may(current => write(edit current, "declined", "ann", step)).is_empty()
    may_decline = who_may(current => {
      set_status(edit current, "waiting", :declined)
      write(edit current, "waiting", "ann", step)
    })

    expect may_decline.has("ann") == (step is :declined)
  }
}

test "each change to a proposal adds to its conversation" {
  expect rule_broken("ann", current => set_status(edit current, "waiting", :declined))
    == "each change to a proposal adds to its conversation"
}

test "only a proposal's two sides get its news, and each clears their own" {
  expect is_allowed("bo", current => current.unread.put(("ann", "waiting"), "2"))
  expect who_may(current => current.unread.put(("cy", "waiting"), "2")).is_empty()
  expect who_may(current => current.unread.remove(("bo", "accepted"))) == ["bo"]
}

test "staff may take a horse off the board, and change nothing else about it" {
  expect who_may(current => _ = current.horses.update("juniper", it => { it.is_listed = false }))
    == ["ann", "cy"]
  expect who_may(current => _ = current.horses.update("juniper", it => { it.price = 1 })) == ["ann"]
  expect who_may(current => current.horses.put("clover", horse_of("ann"))) == ["ann"]

  var ridden = horse_of("ann")
  ridden.week.book(:owner, Rides.of([(:monday, :light)]))
  expect who_may(current => current.horses.put("biscuit", ridden)) == ["ann"]
}

test "nobody lists a horse beyond their 200th" {
  count = each(200, 201)
  may_list = is_allowed("bo", current => {
    for number in 0..count { current.horses.insert("{number}", horse_of("bo")) }
  })

  expect may_list == (count == 200)
}

test "each entry is counted against its author, and nobody else" {
  expect not is_allowed("bo", current => set_tally(edit current, "ann", 300))
  expect not is_allowed("bo", current => {
    write(edit current, "waiting", "bo", :said("Hello"))
    set_tally(edit current, "bo", 0)
  })
}

test "after 300 entries in a day, a member can only settle what's waiting and call off rides" {
  count = each(300, 301)
  may_write = is_allowed("bo", current => {
    for _ in 0..count { write(edit current, "waiting", "bo", :said("Hello")) }
  })

  expect may_write == (count == 300)
}

test "the date never goes back" {
  expect is_allowed("", current => { current.today = march(4) })
  expect who_may(current => { current.today = march(2) }).is_empty()
}

test "the date never jumps more than seven days, unless that very date is confirmed" {
  expect is_allowed("", current => { current.today = march(10) })
  with Given = settings.give(Confirmation { date: march(12) }) {
    expect who_may(current => { current.today = march(11) }).is_empty()
    expect [11, 12, 13].filter(day => is_allowed("", current => { current.today = march(day) }))
      == [12]
  }
}

test "a horse's regular week is the one that fills its diary" {
  rule = "a horse's regular week is the one that fills its diary"
  expect rule_broken("ann", current => current.horses.put("new", horse_of("ann"))) == rule
  expect rule_broken("ann", current => _ =
      current.horses.update("biscuit", it => { it.week.limit = 9 }))
    == rule
  expect rule_broken(
    "ann",
    current => current.diaries.put("biscuit", Diary(Week { limit: 9 }, march(3))),
  ) == rule
  expect rule_broken("ann", current => current.diaries.remove("biscuit")) == rule
}

test "only an arrangement's rider makes a request, and only its two sides close one" {
  expect who_may(current => current.requests.put(("accepted", march(6)), :light)) == ["bo"]
  expect who_may(current => current.requests.put(("waiting", march(6)), :light)).is_empty()
  expect who_may(current => current.requests.put(("accepted", extra.date), :hard)).is_empty()
  expect who_may(current => current.requests.remove(("accepted", extra.date))) == ["ann", "bo"]
}

test "only the owner answers a request, and only the rider withdraws it" {
  for (step, side) in [
    (Event.declined_request(extra), "ann"),
    (Event.withdrew_request(extra), "bo"),
  ] {
    for user_id in ["ann", "bo"] {
      expect (user_id == side) == is_allowed(user_id, current => {
        current.requests.remove(("accepted", extra.date))
        write(edit current, "accepted", user_id, step)
      })
    }
  }
}
