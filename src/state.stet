// What the server saves. Rows are held in memory, and each change is synced to a log on disk before
// the reply is sent. state_rules.stet has the rules that every change has to pass.
part state_rules

import time
import server/members
import server/private_rows { Private }
import server/saved_state
import server/store
import ../share/dates { Date, DatedRide }
import ../share/money { Price }
import ../share/profile { Profile }
import ../share/rides { Effort, Rides }
import ./diary { Diary }
import ./naming
import ./roles { Role }
import ./week { Week }

// A form shows the message that follows each `where`.
pub type UserName = Text
  where not it.is_blank() and it.char_count() <= 100, "Enter a name of up to 100 characters."

// A key isn't unique, since names that were saved before they had to be may clash.
pub data NameIndexes { key: store.Index<Text> }

pub NameIndexes is store.Indexes<Text, UserName> {
  fn add_keys(edit self, _id: Text, name: UserName) { @key.add(naming.key(name)) }
}

pub data Horse {
  owner_id: Text,
  profile: Profile,
  price: Price,
  week: Week,  // the regular one
  is_listed: Bool = true,
}

pub data HorseIndexes { owner: store.Index<Text>, is_listed: store.Index<Bool> }

pub HorseIndexes is store.Indexes<Text, Horse> {
  fn add_keys(edit self, _id: Text, horse: Horse) {
    @owner.add(horse.owner_id)
    @is_listed.add(horse.is_listed)
  }
}

pub type Status = waiting | accepted | declined | withdrawn | ended

pub fn Status.is_open(self) -> Bool { self is :waiting | :accepted }

pub data Proposal {
  horse_id: Text,
  rider_id: Text,
  rides: Rides,
  price: Price,  // the horse's, when this was proposed
  status: Status = :waiting,
  suggestion: Rides? = none,  // other days, from the owner
  changed_at: Moment,
}

pub data ProposalIndexes {
  horse: store.Index<Text>,
  rider: store.Index<Text>,

  // These two are by the rider's id and the horse's.
  open: store.Index<(Text, Text)>,
  waiting: store.Index<(Text, Text)>,
}

pub ProposalIndexes is store.Indexes<Text, Proposal> {
  fn add_keys(edit self, _id: Text, proposal: Proposal) {
    @horse.add(proposal.horse_id)
    @rider.add(proposal.rider_id)
    if proposal.status.is_open() { @open.add((proposal.rider_id, proposal.horse_id)) }
    if proposal.status is :waiting { @waiting.add((proposal.rider_id, proposal.horse_id)) }
  }
}

pub type Message = Text where it.char_count() <= 2_000, "Keep this to 2,000 characters."

pub type Event =
  | proposed(Rides)
  | revised(Rides)
  | suggested(Rides)
  | accepted
  | declined
  | withdrew
  | ended
  | said(Message)
  | called_off(DatedRide)
  | rested(lost: List<DatedRide>)
  | requested(DatedRide)
  | accepted_request(DatedRide)
  | declined_request(DatedRide)
  | withdrew_request(DatedRide)
  | cut_rest_short(back: List<DatedRide>)

pub data Entry { author_id: Text, at: Moment, event: Event }

// How many entries a member added to conversations on the last day that they added any, in UTC.
pub data Tally { day: time.Date, entries: Int }

// Whether a member was disabled as each date began, from `first` until their next spell.
pub data Spell { first: Date, is_disabled: Bool }

pub Spell is store.Row { is_disabled as "is_away" }

pub type State {
  // By user id. Show these to others, and not email addresses.
  pub names: store.Table<Text, UserName, store.InMemory, NameIndexes> = store.Table(),
  pub horses: store.Table<Text, Horse, store.InMemory, HorseIndexes> = store.Table(),
  pub proposals: store.Table<Text, Proposal, store.InMemory, ProposalIndexes> = store.Table(),

  // By the proposal's id and the entry's. Each is private to its proposal.
  pub history: store.Table<(Text, Text), Private<Entry>> = store.Table(),

  // The id of the latest entry that a member hasn't seen, by their id and the proposal's.
  pub unread: store.Table<(Text, Text), Text> = store.Table(),

  // When a member was last mailed about a proposal, by their id and the proposal's.
  pub mailed: store.Table<(Text, Text), Moment> = store.Table(),

  pub tallies: store.Table<Text, Tally> = store.Table(),  // by user id

  // The ids of the members who are disabled now, since a query can't read their accounts. The
  // screens and the mail say that such a member "has left".
  pub disabled: store.Table<Text, ()> = store.Table(),

  // When each member has been disabled, which decides what's charged. The latest spell is last.
  pub spells: store.Table<Text, List<Spell>> = store.Table(),

  pub diaries: store.Table<Text, Diary> = store.Table(),  // by horse id

  // Requests for extra rides that haven't been answered, by the arrangement's id and the date.
  pub requests: store.Table<(Text, Int), Effort> = store.Table(),

  pub today: Date = 0,  // in the stable's time zone, as calendar.stet keeps it
}

pub State is store.Tables { disabled as "absent" }

pub fn State.horse_of(self, proposal: Proposal) -> Horse {
  @horses.get(proposal.horse_id) else panic("a horse is never removed")
}

pub fn State.diary_of(self, horse_id: Str) -> Diary {
  @diaries.get(horse_id) else panic("every horse has a diary")
}

// This doesn't copy the diary, which grows with the years.
pub fn State.read_diary<R: Owned>(self, horse_id: Str, look: fn(Diary) -> R) -> R {
  @diaries.read(horse_id, look) else panic("every horse has a diary")
}

pub fn State.other_side(self, proposal: Proposal, user_id: Str) -> Text {
  if proposal.rider_id == user_id { @horse_of(proposal).owner_id } else { proposal.rider_id }
}

// For a date that's still to come, this says whether they will be as things stand.
pub fn State.is_disabled_at_start_of(self, user_id: Str, date: Date) -> Bool {
  all = @spells.get(user_id) else return false
  all.last_where(spell => spell.first <= date)?.is_disabled == true
}

pub fn State.entries_today(self, user_id: Str, now: Moment) -> Int {
  if @tallies.get(user_id) is some(tally) and tally.day == time.date(now) {
    tally.entries
  } else {
    0
  }
}

pub const database = saved_state.Database<State>.new()

// Users sign in with an email address that they've shown is theirs. Their session is in a cookie.
pub const store_options: saved_state.Options = saved_state.Options {
  members: members.Options {
    token_transport: :cookie,
    names: :confirmed_emails,
    // Any admin can demote or disable another, so that one who leaves can be removed.
    top_role: Role.admin.rank(),
  },
}
