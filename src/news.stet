// Tells each side of a proposal when the other has done something, or has left or come back.
import server/backend { Tx, User }
import ../share/dates
import ../share/dates { Date }
import ./access
import ./account
import ./news_mail
import ./notice { Notice, Says }
import ./sides { is_side }
import ./state { Event, Proposal, State }

// `entry_id` is the entry in the conversation that has just been added.
pub fn tell_other_side(edit db: State, edit tx: Tx, proposal_id: Str, entry_id: Str, event: Event) {
  claim before news_mail.queue(_, _, notice) {
    is_side(old db, notice.member_id, notice.proposal_id)
  }

  proposal = db.proposals.get(proposal_id) else panic("a proposal is saved before its entries")
  reader_id = db.other_side(proposal, tx.user_id)

  // Until they've looked, one mail a day is enough, unless this settles whether some rides take
  // place, or asks for one.
  is_urgent = event is :accepted | :declined | :ended | :called_off(_) | :rested(_)
    or event is :cut_rest_short(_) | :requested(_) | :accepted_request(_) | :declined_request(_)
  is_held_back = db.unread.has((reader_id, proposal_id))
    and news_mail.was_sent_lately(db, reader_id, proposal_id, tx.now)
  if is_urgent or not is_held_back {
    news_mail.queue(edit db, edit tx, about_step(db, tx.user_id, proposal_id, proposal, event))
  }

  db.unread.put((reader_id, proposal_id), entry_id)
}

fn about_step(db: State, author_id: Str, id: Text, proposal: Proposal, event: Event) -> Notice {
  // With this, the proofs of the rules needn't read how a mail is worded.
  claim result.member_id == db.other_side(proposal, author_id) and result.proposal_id == id

  (author, horse) = (account.name_of(db, author_id), db.horse_of(proposal))
  notice = Notice {
    member_id: db.other_side(proposal, author_id),
    proposal_id: id,
    headline: "{author} {deed(event)} {horse.profile.name}{for_date(event)}",
    status: proposal.status,
  }

  match event {
    :accepted => with_first_ride(db, proposal, notice)
    :ended => with_todays_ride(db, proposal, notice)
    :accepted_request(ride) => Notice { ..notice, mentions: Says.is_agreed.of([ride.date]) }
    :rested(lost) => Notice {
      ..notice,
      detail: "That calls off your riding on {dates.listed(lost.map(ride => ride.date))}.",
      mentions: Says.is_off.of(lost.map(ride => ride.date)),
    }
    :cut_rest_short(back) => Notice {
      ..notice,
      detail: "That brings back your riding on {dates.listed(back.map(ride => ride.date))}.",
      mentions: Says.is_on.of(back.map(ride => ride.date)),
    }
    else => notice
  }
}

fn with_first_ride(db: State, proposal: Proposal, notice: Notice) -> Notice {
  first = db.first_ride(notice.proposal_id, proposal) else panic("no rest goes beyond the diary")
  off = dates_off(db, notice.proposal_id, proposal, db.today)
  Notice {
    ..notice,
    detail: "Your first ride is on {dates.long(first)}.{off_note(off)}",
    mentions: Says.is_on.of([first]) + Says.is_off.of(off),
  }
}

// A hold or an ending only takes the rides after today.
fn with_todays_ride(db: State, proposal: Proposal, notice: Notice) -> Notice {
  if not db.is_charged(notice.proposal_id, proposal, db.today) { return notice }
  whose = news_mail.whose_ride(db, proposal, notice.member_id, "Your")
  Notice {
    ..notice,
    detail: "{whose} ride on {dates.long(db.today)} stands, and is charged.",
    mentions: Says.stands.of([db.today]),
  }
}

// Staff have just disabled or enabled this member. It's no step of theirs, so it leaves no mark.
pub fn tell_of_absence(edit db: State, edit tx: Tx, absentee_id: Str, has_left: Bool) {
  claim before news_mail.queue(_, _, notice) {
    is_side(old db, notice.member_id, notice.proposal_id)
      and is_side(old db, absentee_id, notice.proposal_id)
      and (old db).proposals.row(notice.proposal_id)?.status == :accepted
  }

  for id, proposal in access.arrangements_of(db, absentee_id) {
    news_mail.queue(edit db, edit tx, about_absence(db, absentee_id, id, proposal, has_left))
    if not has_left {
      news_mail.queue(edit db, edit tx, welcome_back(db, absentee_id, id, proposal))
    }
  }
}

fn about_absence(
  db: State,
  absentee_id: Str,
  id: Text,
  proposal: Proposal,
  has_left: Bool,
) -> Notice {
  (name, horse) = (account.name_of(db, absentee_id), db.horse_of(proposal))
  (change, effect) = if has_left { ("has left", "on hold") } else { ("is back", "on again") }
  notice = Notice {
    member_id: db.other_side(proposal, absentee_id),
    proposal_id: id,
    headline: "{name} {change}, so your arrangement for {horse.profile.name} is {effect}",
    status: :accepted,
    other_has_left: has_left,
  }

  if has_left { with_todays_ride(db, proposal, notice) } else { notice }
}

// They were sent nothing while they were disabled, and their rides may be about to be charged.
fn welcome_back(db: State, member_id: Str, id: Text, proposal: Proposal) -> Notice {
  other_id = db.other_side(proposal, member_id)
  (other, horse) = (account.name_of(db, other_id), db.horse_of(proposal))
  arrangement: Text = "your arrangement with {other} for {horse.profile.name}"
  if db.absent.has(other_id) {
    return with_todays_ride(db, proposal, Notice {
      member_id,
      proposal_id: id,
      headline: "Your account is enabled, but {arrangement} is still on hold",
      status: :accepted,
      other_has_left: true,
    })
  }

  first = if db.is_on_hold(proposal, db.today) { db.today + 1 } else { db.today }
  off = dates_off(db, id, proposal, first)
  Notice {
    member_id,
    proposal_id: id,
    headline: "Your account is enabled, so {arrangement} is on again",
    status: :accepted,
    detail: "Rides are charged again from {dates.long(first)}.{off_note(off)}",
    mentions: Says.is_off.of(off),
  }
}

// Nothing beyond the diary's end can be off.
fn dates_off(db: State, id: Str, proposal: Proposal, first: Date) -> List<Date> {
  last = dates.last_in_diary(db.today)
  db.read_diary(proposal.horse_id, diary => diary.dates_off(:arrangement(id), first, last))
}

fn off_note(off: [Date]) -> Text {
  if off.is_empty() { "" } else { " These regular rides are off: {dates.listed(off)}." }
}

// A mail never has a message's text.
table deed(event: Event) -> Str {
  :proposed(_)         => "would like to ride"
  :revised(_)          => "proposed other days for"
  :suggested(_)        => "suggested other days for"
  :accepted            => "accepted your proposal for"
  :declined            => "declined your proposal for"
  :withdrew            => "withdrew their proposal for"
  :ended               => "ended your arrangement for"
  :said(_)             => "wrote to you about"
  :called_off(_)       => "called off a ride on"
  :rested(_)           => "is resting"
  :cut_rest_short(_)   => "cut short a rest for"
  :requested(_)        => "asked for an extra ride on"
  :accepted_request(_) => "accepted your extra ride on"
  :declined_request(_) => "declined your extra ride on"
  :withdrew_request(_) => "withdrew their request to ride"
}

fn for_date(event: Event) -> Text {
  match event {
    :called_off(ride)
      | :requested(ride)
      | :accepted_request(ride)
      | :declined_request(ride)
      | :withdrew_request(ride) => " for {dates.long(ride.date)}"
    else => ""
  }
}

// How many of the user's proposals have something that they haven't seen.
export query count(user: User, db: State) -> Int { access.unread_count(db, user) }

// The page says which entry it showed last, so that a newer one isn't marked too. That may be the
// user's own reply, whose id sorts after those of the entries before it.
export mutation mark_read(user: User, edit db: State, proposal_id: Text, entry_id: Text) {
  _ = access.proposal(db, user, proposal_id)
  if access.last_unread(db, user, proposal_id) is some(unread_id) and unread_id <= entry_id {
    db.unread.remove((user.id, proposal_id))
  }
}
