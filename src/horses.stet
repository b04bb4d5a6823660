// The board of horses, and what owners do to their listings.
import calls { Edit }
import text_search
import server/backend { Tx, User }
import ../share/money { Price }
import ../share/profile { Coat, Marking, Profile }
import ../share/rides { Rides }
import ../share/workload { Limit, Workload }
import ./access
import ./account
import ./allowance
import ./calendar
import ./diary { Diary }
import ./sides { is_side, may_see }
import ./state { State }
import ./week { Holder, Week }

// All that an owner enters for a horse.
pub data Listing { profile: Profile, price: Price, limit: Limit = 10, own_rides: Rides = Rides {} }

// A horse, as one member may see it.
pub data Horse {
  key id: Text,
  profile: Profile,
  owner: Text,
  price: Price,
  load: Workload,
  riders: List<Text>,  // who has each day from Monday on, or "" if it's free
  is_mine: Bool,
  is_listed: Bool,
  may_propose: Bool,
}

// All that a past rider is told of a horse that's off the board.
pub data Nameplate {
  id: Text,
  name: Text,
  coat: Coat,
  marking: Marking,
  owner: Text,
  is_mine: Bool,
}

// What the form for editing a horse needs. The owner's rides have to fit round `shared_rides`.
pub data OwnHorse { listing: Listing, shared_rides: Rides, riders: List<Text> }

pub fn shown(db: State, user: User, id: Str, saved: state.Horse) -> Horse {
  claim every day in 0..7 {
    if saved.week.days[day]?.holder is some(:arrangement(proposal_id)) {
      is_side(db, user.id, proposal_id) or result.riders[day] == "Sharer"
    }
  }

  Horse {
    id,
    profile: saved.profile,
    owner: account.name_of(db, saved.owner_id),
    price: saved.price,
    load: saved.week.workload(),
    riders: riders(db, user, saved),
    is_mine: access.owns(user, saved),
    is_listed: saved.is_listed,
    may_propose: access.proposing_refusal(db, user, id, saved) is none,
  }
}

pub fn nameplate(db: State, user: User, id: Str, saved: state.Horse) -> Nameplate {
  Nameplate {
    id,
    name: saved.profile.name,
    coat: saved.profile.coat,
    marking: saved.profile.marking,
    owner: account.name_of(db, saved.owner_id),
    is_mine: access.owns(user, saved),
  }
}

fn riders(db: State, user: User, saved: state.Horse) -> List<Text> {
  saved.week.days.map(booking => match booking?.holder {
    none => ""
    some(holder) => rider_label(db, user, saved, holder)
  })
}

pub fn rider_label(db: State, user: User, saved: state.Horse, holder: Holder) -> Text {
  match holder {
    :owner => if access.owns(user, saved) { "You" } else { "Owner" }
    :arrangement(id) => sharer(db, user, id)
  }
}

// Anyone can join, so the board doesn't say which sharer is at the stable on which day.
fn sharer(db: State, user: User, proposal_id: Str) -> Text {
  proposal = access.find_proposal(db, user, proposal_id) else return "Sharer"
  if proposal.rider_id == user.id { "You" } else { account.name_of(db, proposal.rider_id) }
}

fn listing_of(saved: state.Horse) -> Listing {
  own_rides = saved.week.rides_of(:owner)
  Listing { profile: saved.profile, price: saved.price, limit: saved.week.limit, own_rides }
}

export query board(user: User, db: State) -> List<Horse> {
  claim succeeds and every horse in result {
    db.horses.row(horse.id) is some(saved) and (saved.is_listed or saved.owner_id == user.id)
  }

  all = access.horses(db, user).map((id, saved) => shown(db, user, id, saved))
  all.sorted_by(horse => text_search.fold(horse.profile.name))
}

export query one(user: User, db: State, id: Text) -> Horse {
  claim succeeds == may_see(db, user.id, id)
  claim if succeeds { db.horses.row(id)?.price == result.price }

  shown(db, user, id, access.horse(db, user, id))
}

export query my_listings(user: User, db: State) -> List<Listing> {
  access.own_horses(db, user).map((_, saved) => listing_of(saved))
}

export query to_edit(user: User, db: State, id: Text) -> OwnHorse {
  saved = access.own_horse(db, user, id)
  var shared = copy saved.week
  shared.release(:owner)
  OwnHorse {
    listing: listing_of(saved),
    shared_rides: shared.rides(),
    riders: riders(db, user, saved),
  }
}

export mutation add(user: User, edit db: State, edit tx: Tx, listing: Listing) -> Text {
  claim if succeeds {
    db.horses.row(result) is some(saved) and listing_of(saved) == listing
  }

  calendar.catch_up(edit db, tx)
  allowance.check_room_for_horse(db, user.id)
  var horse = state.Horse {
    owner_id: user.id,
    profile: listing.profile,
    price: listing.price,
    week: Week { limit: listing.limit },
  }

  plan_week(edit horse.week, listing)
  id = tx.new_id()
  db.diaries.insert(id, Diary(horse.week, db.today))
  db.horses.insert(id, horse)
  id
}

export mutation update(
  user: User,
  edit db: State,
  edit tx: Tx,
  id: Text,
  change: Edit<Listing>,
) -> Listing {
  claim if succeeds {
    db.horses.row(id) is some(saved) and listing_of(saved) == result
  }

  calendar.catch_up(edit db, tx)
  var horse = access.own_horse(db, user, id)
  listing = change.over(listing_of(horse))
  horse.profile = listing.profile
  horse.price = listing.price
  plan_week(edit horse.week, listing)
  var diary = db.diary_of(id)
  diary.replan(horse.week, db.today) catch refusal {
    fail calls.invalid("That doesn't fit the diary. {refusal.reasons()}")
  }

  db.diaries.put(id, diary)
  db.horses.put(id, horse)
  listing
}

// An owner's rides are checked just as anyone else's are.
fn plan_week(edit planned: Week, listing: Listing) {
  planned.release(:owner)
  planned.limit = listing.limit
  planned.book(:owner, listing.own_rides) catch refusal {
    fail calls.invalid("That week doesn't work. {refusal.reasons()}")
  }
}

export mutation set_listed(user: User, edit db: State, id: Text, is_listed: Bool) {
  db.horses.put(id, state.Horse { ..access.own_horse(db, user, id), is_listed })
}
