// These tests break each rule in `State.rules` on purpose. The mutations never do, so nothing else
// would notice if a rule were weakened or removed. The same works for a rule that you add.

import ../share/rides { Day, Effort }
import ./week { Booking }

// Returns whether the rules let `user_id` make this edit, starting from a State in which Ann has
// one horse.
fn is_allowed(user_id: Str, role: Int = 0, make_edit: fn(edit State)) -> Bool {
  var before = State {}
  before.horses.insert("juniper", horse_of("ann"))
  var after = copy before, tx = saved_state.fake_tx(user_id, Moment.epoch(), role)
  make_edit(edit after)
  saved_state.run_rules(before, after, edit tx)
  tx.broken_rule is none  // It's an Error, whose text() is the rule's message, or else its name.
}

test "only staff can set someone else's name" {
  expect is_allowed("ann", current => current.names.put("ann", "Ann"))
  expect not is_allowed("bo", current => current.names.put("ann", "Ann"))
  expect is_allowed("bo", Role.staff.rank(), current => current.names.put("ann", "Ann"))
}

fn horse_of(owner_id: Str) -> Horse {
  Horse { owner_id, profile: Profile { name: "Juniper" }, price: 25, week: Week { limit: 6 } }
}

test "only its owner lists or changes a horse" {
  expect is_allowed("ann", current => current.horses.put("other", horse_of("ann")))
  expect not is_allowed("bo", current => current.horses.put("other", horse_of("ann")))
  expect not is_allowed("bo", current => current.horses.put("juniper", horse_of("bo")))
}

// Returns whether the rules let Ann have these rides, written in with none of `Week.book`'s checks.
fn may_ride(rides: [(Day, Effort)]) -> Bool {
  var horse = horse_of("ann")
  for (day, effort) in rides {
    horse.week.days[Int(day)] = Booking { holder: :owner, effort }
  }

  is_allowed("ann", current => current.horses.put("juniper", horse))
    or is_allowed("ann", current => current.horses.put("new", horse))
}

test "a week is within its limit, with no hard days in a row" {
  expect may_ride([(:monday, :hard), (:wednesday, :hard)])
  expect not may_ride([(:monday, :hard), (:wednesday, :hard), (:friday, :light)])
  expect not may_ride([(:monday, :hard), (:tuesday, :hard)])
  expect not may_ride([(:monday, :hard), (:sunday, :hard)])
}
