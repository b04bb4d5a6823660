// All the wording of mail about a proposal: what it says as it's queued, and what's added if it's
// out of date by the time that it's sent.
import ../share/dates
import ../share/dates { Date, DatedRide }
import ./account
import ./charges
import ./first_ride
import ./notice { Mention, Notice, Says }
import ./state { Event, Proposal, State, Status }

// ## When one side takes a step

pub fn about_step(db: State, author_id: Str, id: Text, proposal: Proposal, event: Event) -> Notice {
  // With this, the proofs of the rules needn't read how a mail is worded.
  claim result.member_id == db.other_side(proposal, author_id) and result.proposal_id == id

  (author, horse) = (account.name_of(db, author_id), db.horse_of(proposal))
  notice = Notice {
    member_id: db.other_side(proposal, author_id),
    proposal_id: id,
    headline: "{author} {deed(event)} {horse.profile.name}{for_date(event)}",
    status: proposal.status,
  }

  match event {
    :accepted => with_first_ride(db, proposal, notice)
    :ended => with_todays_ride(db, proposal, notice)
    :accepted_request(ride) => Notice { ..notice, mentions: Says.is_agreed.of([ride.date]) }
    :rested(lost) => with_riding(notice, :is_off, lost)
    :cut_rest_short(back) => with_riding(notice, :is_on, back)
    else => notice
  }
}

// A mail never has a message's text.
table deed(event: Event) -> Str {
  :proposed(_)         => "would like to ride"
  :revised(_)          => "proposed other days for"
  :suggested(_)        => "suggested other days for"
  :accepted            => "accepted your proposal for"
  :declined            => "declined your proposal for"
  :withdrew            => "withdrew their proposal for"
  :ended               => "ended your arrangement for"
  :said(_)             => "wrote to you about"
  :called_off(_)       => "called off a ride on"
  :rested(_)           => "is resting"
  :cut_rest_short(_)   => "cut short a rest for"
  :requested(_)        => "asked for an extra ride on"
  :accepted_request(_) => "accepted your extra ride on"
  :declined_request(_) => "declined your extra ride on"
  :withdrew_request(_) => "withdrew their request to ride"
}

fn for_date(event: Event) -> Text {
  match event {
    :called_off(ride)
      | :requested(ride)
      | :accepted_request(ride)
      | :declined_request(ride)
      | :withdrew_request(ride) => " for {dates.long(ride.date)}"
    else => ""
  }
}

fn with_first_ride(db: State, proposal: Proposal, notice: Notice) -> Notice {
  first = first_ride.of_arrangement(db, notice.proposal_id, proposal)
    else panic("no rest goes beyond the diary")
  off = dates_off(db, notice.proposal_id, proposal, db.today)
  Notice {
    ..notice,
    detail: "Your first ride is on {dates.long(first)}.{off_note(off)}",
    mentions: Says.is_on.of([first]) + Says.is_off.of(off),
  }
}

fn with_riding(notice: Notice, says: Says, rides: [DatedRide]) -> Notice {
  effect = if says is :is_off { "calls off" } else { "brings back" }
  all = rides.map(ride => ride.date)
  Notice {
    ..notice,
    detail: "That {effect} your riding on {dates.listed(all)}.",
    mentions: says.of(all),
  }
}

// A hold or an ending only takes the rides after today.
fn with_todays_ride(db: State, proposal: Proposal, notice: Notice) -> Notice {
  if not charges.is_charged(db, notice.proposal_id, proposal, db.today) { return notice }
  whose = whose_rides(db, proposal, notice.member_id)
  Notice {
    ..notice,
    detail: "{whose.at_start} ride on {dates.long(db.today)} stands, and is charged.",
    mentions: Says.stands.of([db.today]),
  }
}

// ## When staff disable or enable one side

// Tells the other side that this member has been disabled, or enabled.
pub fn about_disabling(
  db: State,
  member_id: Str,
  id: Text,
  proposal: Proposal,
  is_disabled: Bool,
) -> Notice {
  (name, horse) = (account.name_of(db, member_id), db.horse_of(proposal))
  (change, effect) = if is_disabled { ("has left", "on hold") } else { ("is back", "on again") }
  notice = Notice {
    member_id: db.other_side(proposal, member_id),
    proposal_id: id,
    headline: "{name} {change}, so your arrangement for {horse.profile.name} is {effect}",
    status: :accepted,
    other_has_left: is_disabled,
  }

  if is_disabled { with_todays_ride(db, proposal, notice) } else { notice }
}

// They were sent nothing while they were disabled, and their rides may be about to be charged.
pub fn welcome_back(db: State, member_id: Str, id: Text, proposal: Proposal) -> Notice {
  other_id = db.other_side(proposal, member_id)
  (other, horse) = (account.name_of(db, other_id), db.horse_of(proposal))
  arrangement: Text = "your arrangement with {other} for {horse.profile.name}"
  if db.disabled.has(other_id) {
    return with_todays_ride(db, proposal, Notice {
      member_id,
      proposal_id: id,
      headline: "Your account is enabled, but {arrangement} is still on hold",
      status: :accepted,
      other_has_left: true,
    })
  }

  is_today_on_hold = charges.is_on_hold(db, charges.sides_of(db, proposal), db.today)
  first = if is_today_on_hold { db.today + 1 } else { db.today }
  off = dates_off(db, id, proposal, first)
  Notice {
    member_id,
    proposal_id: id,
    headline: "Your account is enabled, so {arrangement} is on again",
    status: :accepted,
    detail: "Rides are charged again from {dates.long(first)}.{off_note(off)}",
    mentions: Says.is_off.of(off),
  }
}

// ## When it's sent

// Returns the mail's subject and its text.
pub fn as_sent(db: State, notice: Notice, link: Href) -> (Text, Text) {
  subject = notice.headline + changes_since(db, notice).map(change => " ({change})").join("")
  detail: Text = if notice.detail.is_empty() { "" } else { " {notice.detail}" }
  (subject, "{subject}.{detail}\n\n{link}\n")
}

// Mails that fail are tried again in any order, so one may arrive after its other side has left or
// come back, its rides have been called off or brought back, or its proposal has closed.
fn changes_since(db: State, notice: Notice) -> List<Text> {
  proposal = db.proposals.get(notice.proposal_id) else panic("a proposal is never removed")
  var changes = List<Text>()
  other_id = db.other_side(proposal, notice.member_id)
  if notice.status?.is_open() == true and db.disabled.has(other_id) != notice.other_has_left {
    change = if notice.other_has_left { "come back" } else { "left" }
    changes.push("{account.name_of(db, other_id)} has since {change}")
  }

  // If it has since closed, that speaks for all of its rides but one that was said to stand.
  has_moved_on = proposal.status != notice.status
  outdated = notice.mentions.filter(it => {
    (it.says is :stands or not has_moved_on) and not is_still_true(db, proposal, notice, it)
  })

  for says in Says.all {
    changed = outdated.filter(it => it.says == says).map(it => it.date)
    if changed.is_empty() { continue }
    changes.push(correction(says, whose_rides(db, proposal, notice.member_id), changed))
  }

  if has_moved_on and closing(proposal.status) is some(change) { changes.push(change) }
  changes
}

fn is_still_true(db: State, proposal: Proposal, notice: Notice, mention: Mention) -> Bool {
  holder = db.read_diary(proposal.horse_id, diary => diary.on(mention.date)?.holder.proposal_id())
  (holder == notice.proposal_id) == (mention.says is not :is_off)
}

fn correction(says: Says, whose: Whose, changed: [Date]) -> Text {
  riding: Text = "{whose.inside} riding on {dates.listed(changed)}"
  match says {
    :is_off => "{riding} has since come back"
    :is_on | :stands => "{riding} has since been called off"
    :is_agreed => "it has since been called off"
  }
}

table closing(status: Status) -> Str? {
  :waiting or :accepted => none
  :declined             => "the proposal has since been declined"
  :withdrawn            => "the proposal has since been withdrawn"
  :ended                => "the arrangement has since ended"
}

// ## Phrases that several mails share

// How a mail refers to the rider, at the start of a sentence and inside one.
data Whose { at_start: Text, inside: Text }

fn whose_rides(db: State, proposal: Proposal, reader_id: Str) -> Whose {
  if reader_id == proposal.rider_id { return Whose { at_start: "Your", inside: "your" } }
  riders: Text = "{account.name_of(db, proposal.rider_id)}'s"
  Whose { at_start: riders, inside: riders }
}

// Nothing beyond the diary's end can be off.
fn dates_off(db: State, id: Str, proposal: Proposal, first: Date) -> List<Date> {
  last = dates.last_in_diary(db.today)
  db.read_diary(proposal.horse_id, diary => diary.dates_off(:arrangement(id), first, last))
}

fn off_note(off: [Date]) -> Text {
  if off.is_empty() { "" } else { " These regular rides are off: {dates.listed(off)}." }
}
