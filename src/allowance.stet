// How much one account may add. Anyone can join and nothing is removed, so without these limits a
// stranger could fill the board, an owner's list and mailbox, or the server.
import calls
import time
import server/backend { Tx }
import ./state { Event, State, Tally }

const most_horses = 200
const most_entries_a_day = 300

pub fn check_room_for_horse(db: State, owner_id: Str) {
  if db.horses.count_by(it => it.owner, owner_id) >= most_horses {
    fail calls.invalid("You can't have more than {most_horses} horses. Edit an old one instead.")
  }
}

// Counts an entry against its author. A step that settles a proposal is never refused, so nobody is
// stuck in one, and a proposal has at most two of those. Nor is a call-off or a rest, since each
// of their entries takes a ride away, or the one step that settles a request. Cutting a rest short
// gives rides back to be taken again, so it has to be limited.
pub fn count_entry(edit db: State, tx: Tx, event: Event) {
  entries = db.entries_today(tx.user_id, tx.now) + 1
  if entries > most_entries_a_day and is_limited(event) {
    fail calls.invalid("You've sent as many proposals and messages as you can today.")
  }

  db.tallies.put(tx.user_id, Tally { day: time.date(tx.now), entries })
}

fn is_limited(event: Event) -> Bool {
  event is :proposed(_) | :revised(_) | :suggested(_) | :said(_) | :requested(_)
    or event is :cut_rest_short(_)
}

// For claims: whether the caller may add this many more entries today.
pub spec fn has_allowance(db: State, tx: Tx, entries: Int) -> Bool {
  tally = db.tallies.row(tx.user_id) else return true
  tally.day != time.date(tx.now) or tally.entries + entries <= 300
}
