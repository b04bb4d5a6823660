// A plain stable to compare the server with. It's written from SPEC.md and NOTES.md, and calls none
// of the app's code, so that a slip there can't be in both.
import ./model_diary { Diary, Reopening, Ride, monday_of }

pub type Person = ann | bo | cy | admin

// Effort points for each day from Monday on, with 0 for no ride.
pub type Plan = [Int; 7]

// Prices are in cents.
pub data Details { price: Int, limit: Int, own: Plan }
pub data Horse { owner: Person, details: Details, diary: Diary, is_listed: Bool = true }

pub type Status = waiting | accepted | declined | withdrawn | ended
pub data Terms { plan: Plan, price: Int, status: Status = :waiting, suggestion: Plan? = none }

pub data Proposal {
  horse: Text,
  owner: Person,
  rider: Person,
  terms: Terms,
  conversation: List<(Person, Text)> = [],
  unread_by: List<Person> = [],
  requests: Map<Int, Int> = Map(),  // points, by date
  charged: List<Int> = [],
  starts: Int = 0,  // the Monday after it was accepted
}

// `dates` are all those that the mail names, in order.
pub data Mail { to: Person, about: Text, dates: List<Int> = [], says_on_hold: Bool = false }

pub type Decision = accept | decline | withdraw | end | revise(Plan) | suggest(Plan)

pub type ExtraStep = request | withdraw | accept | decline

// `seen` is what the person's screen showed, which may be out of date.
pub type Action =
  | list(Details)
  | change(horse: Text, seen: Details, details: Details)
  | set_listed(horse: Text, is_listed: Bool)
  | propose(horse: Text, seen: Int, plan: Plan)
  | decide(proposal: Text, seen: Terms, decision: Decision)
  | call_off(horse: Text, seen: Ride)
  | rest(horse: Text, first: Int, last: Int, seen: List<Ride>)
  | cut_short(horse: Text, seen: Reopening)
  | add_extra(horse: Text, date: Int, points: Int)
  | extra(proposal: Text, date: Int, points: Int, step: ExtraStep)
  | say(proposal: Text)
  | open(proposal: Text)
  | set_disabled(person: Person, is_disabled: Bool)

pub data Step { who: Person, action: Action }

pub data Stable {
  horses: Map<Text, Horse> = Map(),
  proposals: Map<Text, Proposal> = Map(),
  disabled: List<Person> = [],
  today: Int = 0,
  disabled_at_dawn: List<Person> = [],
  sent: List<Mail> = [],  // by the last step

  // A run's days are 24 hours apart, and each one's steps take a few minutes.
  mailed_today: List<(Person, Text)> = [],
}

pub fn Stable.pass_midnight(edit self) {
  for id in @proposals.keys() {
    @proposals[id].charged += @charged_tonight(id)
    _ = @proposals[id].requests.swap_remove(@today)
  }

  @today += 1
  @mailed_today = []
  @disabled_at_dawn = @disabled
}

// Today's date, if it's going to be charged under this arrangement.
fn Stable.charged_tonight(self, id: Str) -> List<Int> {
  proposal = @proposals[id]
  is_ridden = @horses[proposal.horse].diary.on(@today)?.holder == id
  if is_ridden and not @disabled_at_dawn.any(side => proposal.has_side(side)) {
    [@today]
  } else {
    []
  }
}

// Takes a step, or returns false if it has to be refused. Anything that it adds gets `new_id`.
pub fn Stable.apply(edit self, step: Step, new_id: Str) -> Bool {
  who = step.who
  @sent = []
  if @disabled.has(who) { return false }
  match step.action {
    :list(details) => {
      if not is_safe([details.own], details.limit) { return false }
      @horses[new_id] = Horse {
        owner: who,
        details,
        diary: Diary(details.limit, details.own, @today),
      }
    }
    :change(id, seen, details) => {
      if @horses[id].owner != who or @horses[id].details != seen { return false }
      if not is_safe(@agreed(id) + [details.own], details.limit) { return false }
      var diary = copy @horses[id].diary
      diary.change(details.limit, details.own, @today)
      if not diary.is_safe() { return false }
      @horses[id].diary = diary
      @horses[id].details = details
    }
    :set_listed(id, is_listed) => {
      if @horses[id].owner != who { return false }
      @horses[id].is_listed = is_listed
    }
    :propose(id, price, plan) => {
      horse = copy @horses[id]
      if horse.details.price != price or plan.sum() == 0 or not @may_propose(who, id) {
        return false
      }

      @proposals[new_id] = Proposal {
        horse: id,
        owner: horse.owner,
        rider: who,
        terms: Terms { plan, price },
      }

      @record(new_id, who, "proposed")
    }
    :decide(id, seen, decision) =>
      return @proposals[id].terms == seen and @decide(who, id, decision)
    :call_off(id, seen) => return @call_off(who, id, seen)
    :rest(id, first, last, seen) => return @rest(who, id, first, last, seen)
    :cut_short(id, seen) => return @cut_short(who, id, seen)
    :add_extra(id, date, points) => {
      ride = Ride { date, holder: "", points, is_extra: true }
      if @horses[id].owner != who or not @is_ahead(date) { return false }
      if @horses[id].diary.rides.has(ride) { return true }
      if not @horses[id].diary.has_room_for(ride) { return false }
      @horses[id].diary.rides.push(ride)
    }
    :extra(id, date, points, extra_step) =>
      return @take_extra_step(who, Ride { date, holder: id, points, is_extra: true }, extra_step)
    :say(id) => {
      if not @proposals[id].has_side(who) { return false }
      @record(id, who, "said")
    }
    :open(id) => {
      if not @proposals[id].has_side(who) { return false }
      @proposals[id].unread_by.retain(person => person != who)
    }
    :set_disabled(person, is_disabled) => {
      if who is not :admin or person is :admin { return false }
      if @disabled.has(person) == is_disabled { return true }
      @disabled.retain(other => other != person)
      if is_disabled { @disabled.push(person) }
      for _, edit horse in @horses {
        if is_disabled and horse.owner == person { horse.is_listed = false }
      }

      @tell_of_disabling(person)
    }
  }

  true
}

fn Stable.decide(edit self, who: Person, id: Str, decision: Decision) -> Bool {
  Proposal { horse, owner, rider, terms, .. } = copy @proposals[id]
  if terms.status != if decision is :end { Status.accepted } else { :waiting } { return false }
  is_allowed = match decision {
    :accept => who == owner and @fits(horse, terms.plan) and not @disabled.has(rider)
    :decline => who == owner
    :withdraw => who == rider
    :end => who == owner or who == rider
    :revise(plan) => who == rider and plan.sum() > 0
    :suggest(plan) => who == owner and plan.sum() > 0 and plan != terms.plan and @fits(horse, plan)
  }

  var diary = copy @horses[horse].diary
  if decision is :accept { diary.repeat(id, terms.plan, monday_of(@today) + 7) }
  if decision is :end {
    diary.retain(ride => ride.holder != id or ride.date <= @today)
  }

  if not is_allowed or not diary.is_safe() { return false }
  @horses[horse].diary = diary
  (changed, word) = match decision {
    :accept => (Terms { ..terms, status: :accepted }, "accepted")
    :decline => (Terms { ..terms, status: :declined }, "declined")
    :withdraw => (Terms { ..terms, status: :withdrawn }, "withdrew")
    :end => (Terms { ..terms, status: :ended }, "ended")
    :revise(plan) if plan != terms.plan => (Terms { ..terms, plan, suggestion: none }, "revised")
    :suggest(plan) if plan != terms.suggestion => (Terms { ..terms, suggestion: plan }, "suggested")
    else => return true
  }

  if decision is :end { @proposals[id].requests = Map() }
  if decision is :accept { @proposals[id].starts = monday_of(@today) + 7 }
  @proposals[id].terms = changed
  named: List<Int> = match decision {
    :accept => [@first_ride(id) else panic("it has rides")] + @dates_off(id, @today)
    :end => @charged_tonight(id)
    else => []
  }

  @record(id, who, word, named)
  true
}

fn Stable.is_ahead(self, date: Int) -> Bool { @today <= date < monday_of(@today) + 91 }

fn Stable.call_off(edit self, who: Person, id: Str, seen: Ride) -> Bool {
  if not @may_open(who, id) or not @is_ahead(seen.date) { return false }
  ride = @horses[id].diary.on(seen.date) else return false
  is_own = ride.holder != "" and @proposals[ride.holder].rider == who and ride.date > @today
  if ride != seen or not (is_own or @horses[id].owner == who) { return false }
  @horses[id].diary.call_off(ride)
  if ride.holder != "" { @record(ride.holder, who, "called off", [ride.date]) }
  true
}

fn Stable.rest(edit self, who: Person, id: Str, first: Int, last: Int, seen: [Ride]) -> Bool {
  if @horses[id].owner != who or not (@is_ahead(first) and @is_ahead(last) and first <= last) {
    return false
  }

  var diary = copy @horses[id].diary
  lost = diary.between(first, last)
  diary.rest(first, last)
  if diary == @horses[id].diary { return true }
  if lost != seen { return false }
  @horses[id].diary = diary
  for holder in Set.of(lost.map(ride => copy ride.holder)) {
    if holder != "" { @record(holder, who, "rested", dates_of(lost, holder)) }
  }

  true
}

fn Stable.cut_short(edit self, who: Person, id: Str, seen: Reopening) -> Bool {
  var diary = copy @horses[id].diary
  if @horses[id].owner != who or seen.first <= @today or not diary.resting.has(seen.first) {
    return false
  }

  if diary.cut_short(seen.first) != seen { return false }
  @horses[id].diary = diary
  for holder in Set.of(seen.rides.map(ride => copy ride.holder)) {
    if holder != "" {
      @record(holder, who, "cut short", dates_of(seen.rides, holder))
    }
  }

  true
}

fn Stable.take_extra_step(edit self, who: Person, ride: Ride, step: ExtraStep) -> Bool {
  Proposal { horse, owner, rider, terms, requests, .. } = copy @proposals[ride.holder]
  side = if step is :request | :withdraw { rider } else { owner }
  if who != side or terms.status is not :accepted or not @is_ahead(ride.date) { return false }
  is_waiting = requests.get(ride.date) == ride.points
  if step is :request {
    if is_waiting or @horses[horse].diary.rides.has(ride) { return true }
    if requests.has(ride.date) { return false }
    @proposals[ride.holder].requests[ride.date] = ride.points
  } else {
    if not is_waiting { return false }
    if step is :accept {
      if @disabled.has(rider) or not @horses[horse].diary.has_room_for(ride) { return false }
      @horses[horse].diary.rides.push(ride)
    }

    _ = @proposals[ride.holder].requests.swap_remove(ride.date)
  }

  @record(ride.holder, who, "extra {step.name}", [ride.date])
  true
}

fn Stable.may_open(self, who: Person, id: Str) -> Bool {
  ongoing = @proposals_for(id, :waiting) + @proposals_for(id, :accepted)
  @horses[id].is_listed or @horses[id].owner == who or ongoing.any(it => it.rider == who)
}

fn dates_of(rides: [Ride], holder: Str) -> List<Int> {
  rides.filter(ride => ride.holder == holder).map(ride => ride.date)
}

const always_mailed: List<Text> = [
  "accepted", "declined", "ended", "called off", "rested", "cut short", "extra request",
  "extra accept", "extra decline",
]

fn Stable.record(edit self, id: Str, who: Person, word: Str, dates: [Int] = []) {
  reader = @proposals[id].other_than(who)
  is_held_back = @proposals[id].unread_by.has(reader) and @mailed_today.has((reader, Text(id)))
  if always_mailed.has(word) or not is_held_back { @send(Mail { to: reader, about: id, dates }) }

  @proposals[id].conversation.push((who, word))
  @proposals[id].unread_by.push(reader)
}

fn Stable.send(edit self, mail: Mail) {
  if @disabled.has(mail.to) { return }
  @sent.push(mail)
  @mailed_today.push((mail.to, mail.about))
}

// This person has just been disabled or enabled.
fn Stable.tell_of_disabling(edit self, person: Person) {
  for id, proposal in copy @proposals {
    if not proposal.has_side(person) or proposal.terms.status is not :accepted { continue }
    other = proposal.other_than(person)
    if @disabled.has(person) {
      @send(Mail { to: other, about: id, dates: @charged_tonight(id), says_on_hold: true })
    } else if @disabled.has(other) {
      @send(Mail { to: person, about: id, dates: @charged_tonight(id), says_on_hold: true })
    } else {
      is_free_today = @disabled_at_dawn.any(side => proposal.has_side(side))
      first = if is_free_today { @today + 1 } else { @today }
      @send(Mail { to: person, about: id, dates: [first] + @dates_off(id, first) })
      @send(Mail { to: other, about: id })
    }
  }
}

// The dates from `first` on that are an arrangement's by its regular days, but have no ride of its.
fn Stable.dates_off(self, id: Str, first: Int) -> List<Int> {
  proposal = @proposals[id]
  var found = List<Int>()
  for date in max(first, proposal.starts)..monday_of(@today) + 91 {
    is_on = @horses[proposal.horse].diary.on(date)?.holder == id
    if proposal.terms.plan[date % 7] > 0 and not is_on { found.push(date) }
  }

  found
}

// The first regular ride that it would be charged for, as things stand, unless that's over.
fn Stable.first_ride(self, id: Str) -> Int? {
  proposal = @proposals[id]
  var diary = copy @horses[proposal.horse].diary
  is_waiting = proposal.terms.status is :waiting and @has_room_for(id)
  if is_waiting { diary.repeat(id, proposal.terms.plan, monday_of(@today) + 7) }
  if not is_waiting and proposal.terms.status is not :accepted { return none }
  goes_on = is_waiting or not @disabled.any(side => proposal.has_side(side))
  charged = proposal.charged + @charged_tonight(id)
  regular = dates_of(diary.rides.filter(ride => not ride.is_extra), id)
  first = try regular.filter(date => charged.has(date) or (date > @today and goes_on)).min()
  if first < @today { none } else { first }
}

fn Proposal.other_than(self, who: Person) -> Person {
  if who == @owner { @rider } else { @owner }
}

fn Proposal.has_side(self, who: Person) -> Bool { who == @owner or who == @rider }

fn Stable.proposals_for(self, horse: Str, status: Status) -> List<Proposal> {
  @proposals.values().filter(it => it.horse == horse and it.terms.status == status)
}

fn Stable.agreed(self, horse: Str) -> List<Plan> {
  @proposals_for(horse, :accepted).map(it => it.terms.plan)
}

fn Stable.may_propose(self, who: Person, horse: Str) -> Bool {
  is_waiting = @proposals_for(horse, :waiting).any(it => it.rider == who)
  @horses[horse].is_listed and @horses[horse].owner != who and not is_waiting
}

fn Stable.fits(self, horse: Str, plan: Plan) -> Bool {
  details = @horses[horse].details
  is_safe(@agreed(horse) + [details.own, plan], details.limit)
}

fn Stable.has_room_for(self, id: Str) -> Bool {
  Proposal { horse, terms, .. } = copy @proposals[id]
  var diary = copy @horses[horse].diary
  diary.repeat(id, terms.plan, monday_of(@today) + 7)
  @fits(horse, terms.plan) and diary.is_safe()
}

fn is_safe(plans: [Plan], limit: Int) -> Bool {
  for day in 0..7 {
    if plans.count(plan => plan[day] > 0) > 1 { return false }
    if plans.any(plan => plan[day] == 3) and plans.any(plan => plan[(day + 1) % 7] == 3) {
      return false
    }
  }

  plans.sum(plan => plan.sum()) <= limit
}

// ## What each person is shown

pub data HorseView {
  owner: Text,
  price: Int,
  limit: Int,
  week: Plan,
  riders: List<Text>,
  is_listed: Bool,
  may_propose: Bool,
}

pub data ProposalView {
  owner: Text,
  horse: HorseView?,
  rider: Text,
  terms: Terms,
  conversation: List<Text>,
  fits: Bool,  // whether it's waiting, and there's room for it
  first_ride: Int?,
  requests: List<(Int, Int, Bool)>,  // the date, the points and whether it fits
  has_news: Bool,
  other_has_left: Bool,
}

pub data View {
  board: Map<Text, HorseView>,
  opened: Map<Text, HorseView>,    // the horses that they can open, on the board or off it
  diaries: Map<Text, List<Text>>,  // a line for each week, and for each ride
  proposals: Map<Text, ProposalView>,
  news: Int,
  own_rides: List<(Int, Text, Int)> = [],  // the date, the horse and the points, in order
  charges: List<(Text, Int)> = [],         // the arrangement and the date, in order
  to_pay: Int = 0,
  to_receive: Int = 0,
}

pub fn Stable.shown_to(self, who: Person) -> View {
  var shown = View { board: Map(), opened: Map(), diaries: Map(), proposals: Map(), news: 0 }
  for id, horse in @horses {
    if horse.is_listed or horse.owner == who { shown.board[id] = @horse_view(who, id) }
    for ride in horse.diary.between(monday_of(@today), monday_of(@today) + 90) {
      if @is_in_my_week(who, horse, ride) { shown.own_rides.push((ride.date, id, ride.points)) }
    }

    if @may_open(who, id) {
      shown.opened[id] = @horse_view(who, id)
      shown.diaries[id] = @diary_view(who, horse)
    }
  }

  for id, proposal in @proposals {
    if not proposal.has_side(who) { continue }
    has_news = proposal.unread_by.has(who)
    if has_news { shown.news += 1 }
    for date in proposal.charged {
      shown.charges.push((id, date))
      if who == proposal.rider {
        shown.to_pay += proposal.terms.price
      } else {
        shown.to_receive += proposal.terms.price
      }
    }

    shown.proposals[id] = ProposalView {
      owner: proposal.owner.label(),
      horse: shown.opened.get(proposal.horse),
      rider: proposal.rider.label(),
      terms: proposal.terms,
      conversation: proposal.conversation.map(((author, word)) => "{author.label()} {word}"),
      fits: proposal.terms.status is :waiting and @has_room_for(id),
      first_ride: @first_ride(id),
      requests: proposal.requests
        .map((date, points) => {
          (
            date,
            points,
            @horses[proposal.horse].diary.has_room_for(Ride { date, holder: id, points }),
          )
        })
        .sorted(),
      has_news,
      other_has_left: proposal.terms.status is :waiting | :accepted
        and [proposal.owner, proposal.rider].any(side => side != who and @disabled.has(side)),
    }
  }

  shown.own_rides.sort()
  shown.charges.sort()
  shown
}

fn Stable.is_in_my_week(self, who: Person, horse: Horse, ride: Ride) -> Bool {
  proposal = @proposals.get(ride.holder) else return horse.owner == who
  is_charged = (proposal.charged + @charged_tonight(ride.holder)).has(ride.date)
  proposal.rider == who
    and (is_charged or proposal.terms.status is :ended or not @disabled.has(horse.owner))
}

fn Stable.horse_view(self, who: Person, id: Str) -> HorseView {
  horse = @horses[id]
  var holders: List<(Text, Plan)> = [
    (if horse.owner == who { "You" } else { "Owner" }, horse.details.own),
  ]
  for proposal in @proposals_for(id, :accepted) {
    holders.push((proposal.rider_label(who), proposal.terms.plan))
  }

  var week = [0; 7], riders = List.filled(7, Text(""))
  for (name, plan) in holders {
    for day, points in plan {
      if points > 0 { (week[day], riders[day]) = (points, name) }
    }
  }

  HorseView {
    owner: horse.owner.label(),
    price: horse.details.price,
    limit: horse.details.limit,
    week,
    riders,
    is_listed: horse.is_listed,
    may_propose: @may_propose(who, id),
  }
}

pub fn Proposal.rider_label(self, who: Person) -> Text {
  if who == @rider { "You" } else if who == @owner { @rider.label() } else { "Sharer" }
}

fn Stable.diary_view(self, who: Person, horse: Horse) -> List<Text> {
  var lines = List<Text>()
  for date in monday_of(@today)..monday_of(@today) + 91 {
    if date % 7 == 0 {
      lines.push(
        "week of {date}: {horse.diary.points_in(date / 7)} of {horse.diary.limits[date / 7]}"
      )
    }

    if horse.diary.resting.has(date) { lines.push("{date}: resting") }
    ride = horse.diary.on(date) else continue
    owner = if horse.owner == who { "You" } else { "Owner" }
    rider = if ride.holder == "" { Text(owner) } else { @proposals[ride.holder].rider_label(who) }
    lines.push("{date}: {rider} {ride.points} {ride.is_extra}")
  }

  lines
}

fn Person.label(self) -> Text {
  if self is :admin { "Admin" } else { @name }
}
