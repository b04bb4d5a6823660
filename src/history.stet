// What the two sides of a proposal have done and said.
import calls
import server/backend { Tx, User }
import server/private_rows { Private }
import ./access
import ./account
import ./allowance
import ./allowance { has_allowance }
import ./news
import ./sides { is_side }
import ./state { Event, Message, State }

pub data Entry { key id: Text, author: Text, is_mine: Bool, at: Moment, event: Event }

pub fn record(edit db: State, edit tx: Tx, proposal_id: Str, event: Event) {
  allowance.count_entry(edit db, tx, event)
  entry = state.Entry { author_id: tx.user_id, at: tx.now, event }
  id = tx.new_id()
  db.history.insert((proposal_id, id), Private(proposal_id, entry))
  news.tell_other_side(edit db, edit tx, proposal_id, id, event)
}

// The oldest entry is first.
export query entries(user: User, db: State, proposal_id: Text) -> List<Entry> {
  claim succeeds == is_side(db, user.id, proposal_id)

  access.history(db, user, proposal_id).map((id, saved) => Entry {
    id,
    author: account.name_of(db, saved.author_id),
    is_mine: saved.author_id == user.id,
    at: saved.at,
    event: saved.event,
  })
}

// This works after an arrangement has ended too, since there may be money or a saddle to settle.
export mutation say(user: User, edit db: State, edit tx: Tx, proposal_id: Text, message: Message) {
  claim succeeds
    == (is_side(old db, user.id, proposal_id)
      and not message.is_blank()
      and has_allowance(old db, old tx, 1))

  _ = access.proposal(db, user, proposal_id)
  if message.is_blank() {
    fail calls.invalid("Write a message first.", field: "message")
  }

  record(edit db, edit tx, proposal_id, :said(message))
}
