// Decides who is marked and mailed when one side of a proposal does something, or is disabled or
// enabled. news_words.stet words the mail, and news_mail.stet sends it.
import server/backend { Tx, User }
import ./access
import ./news_mail
import ./news_words { about_disabling, about_step, welcome_back }
import ./sides { is_side }
import ./state { Event, State }

// `entry_id` is the entry in the conversation that has just been added.
pub fn tell_other_side(edit db: State, edit tx: Tx, proposal_id: Str, entry_id: Str, event: Event) {
  claim before news_mail.queue(_, _, notice) {
    is_side(old db, notice.member_id, notice.proposal_id)
  }

  proposal = db.proposals.get(proposal_id) else panic("a proposal is saved before its entries")
  reader_id = db.other_side(proposal, tx.user_id)

  // Until they've looked, one mail a day is enough, unless this settles whether some rides take
  // place, or asks for one.
  is_urgent = event is :accepted | :declined | :ended | :called_off(_) | :rested(_)
    or event is :cut_rest_short(_) | :requested(_) | :accepted_request(_) | :declined_request(_)
  is_held_back = db.unread.has((reader_id, proposal_id))
    and news_mail.was_sent_lately(db, reader_id, proposal_id, tx.now)
  if is_urgent or not is_held_back {
    news_mail.queue(edit db, edit tx, about_step(db, tx.user_id, proposal_id, proposal, event))
  }

  db.unread.put((reader_id, proposal_id), entry_id)
}

// Staff have just disabled or enabled this member. It's no step of theirs, so it leaves no mark.
pub fn tell_of_disabling(edit db: State, edit tx: Tx, member_id: Str, is_disabled: Bool) {
  claim before news_mail.queue(_, _, notice) {
    is_side(old db, notice.member_id, notice.proposal_id)
      and is_side(old db, member_id, notice.proposal_id)
      and (old db).proposals.row(notice.proposal_id)?.status == :accepted
  }

  for id, proposal in access.arrangements_of(db, member_id) {
    news_mail.queue(edit db, edit tx, about_disabling(db, member_id, id, proposal, is_disabled))
    if not is_disabled {
      news_mail.queue(edit db, edit tx, welcome_back(db, member_id, id, proposal))
    }
  }
}

// How many of the user's proposals have something that they haven't seen.
export query count(user: User, db: State) -> Int { access.unread_count(db, user) }

// The page says which entry it showed last, so that a newer one isn't marked too. That may be the
// user's own reply, whose id sorts after those of the entries before it.
export mutation mark_read(user: User, edit db: State, proposal_id: Text, entry_id: Text) {
  _ = access.proposal(db, user, proposal_id)
  if access.last_unread(db, user, proposal_id) is some(unread_id) and unread_id <= entry_id {
    db.unread.remove((user.id, proposal_id))
  }
}
