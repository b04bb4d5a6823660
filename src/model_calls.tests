// Takes the model's steps on the real server, and reads back what each person is shown.
import calls { Edit, Seen }
import time
import server/scenarios { Checkpoint, TestClient, wait }
import ../share/dates { DatedRide, march }
import ../share/money { Dollars }
import ../share/profile { Profile }
import ../share/rides { Effort, Rides }
import ./account { signed_in }
import ./days_off { CrowdedWeek, LeftOff, Reopening }
import ./diaries { DiaryWeek }
import ./history
import ./horses { Listing }
import ./model {
  Decision, Details, HorseView, Mail, Person, Plan, ProposalView, Stable, Step, View,
}
import ./model_diary
import ./news
import ./people { invited }
import ./proposals
import ./state { Event }
import ./extras
import ./calendar
import ./statement

// Each list is in the order of `Person.all`.
pub type Members { clients: List<TestClient>, ids: List<Text> }

pub fn Members.new() -> Members {
  clients = [invited("ann").0, invited("bo").0, invited("cy").0, signed_in("admin")]
  Members { clients, ids: Person.all.map(person => people.id_of(clients[3], person.name)) }
}

// Someone who was disabled has to do this once they're let back in.
pub fn Members.sign_in_again(edit self, person: Person) {
  @clients[Int(person)] = signed_in(person.name)
}

// Returns the id of what the step added, or "", or none if it was refused.
pub fn Members.attempt(self, stable: Stable, step: Step) -> Text? {
  @send(stable, step) catch refusal {
    // A panic or a broken rule isn't a refusal.
    expect refusal.status is some(400..=409 | 422)
    return none
  }
}

fn Members.send(self, stable: Stable, step: Step) -> Text {
  client = @clients[Int(step.who)]
  match step.action {
    :list(details) => return client.send(Server.horses.add(listing_of(details)))
    :change(id, seen, details) =>
      _ = client.send(Server.horses.update(id, Edit.of(listing_of(seen), listing_of(details))))
    :set_listed(id, is_listed) => client.send(Server.horses.set_listed(id, is_listed))
    :propose(id, price, plan) => return client.send(
      Server.proposals.propose(id, Seen.of(Dollars.units(price)), rides_of(plan))
    )
    :decide(id, seen, decision) => decide(client, Seen.of(terms_of(id, seen)), decision)
    :call_off(id, ride) =>
      client.send(Server.days_off.call_off(id, Seen.of(quoted(step.who, stable, ride))))
    :rest(id, first, last, rides) => {
      seen = Seen.of(rides.map(ride => quoted(step.who, stable, ride)))
      client.send(Server.days_off.rest(id, march(1) + first, march(1) + last, seen))
    }
    :cut_short(id, seen) => cut_short(client, step.who, stable, id, seen)
    :add_extra(id, date, points) => client.send(Server.extras.add_own(id, dated(date, points)))
    :extra(id, date, points, extra_step) =>
      take_extra_step(client, id, dated(date, points), extra_step)
    :say(id) => client.send(Server.history.say(id, "Hello"))
    :open(id) => {
      entries = client.send(Server.history.entries(id))
      client.send(Server.news.mark_read(id, entries[entries.size - 1].id))
    }
    :set_disabled(person, is_disabled) =>
      client.send(Server.people.set_disabled(@ids[Int(person)], is_disabled))
  }

  ""
}

// The ride as its owner or its rider would be shown it.
fn quoted(who: Person, stable: Stable, ride: model_diary.Ride) -> diaries.Ride {
  diaries.Ride {
    date: march(1) + ride.date,
    effort: effort_of(ride.points),
    rider: stable.proposals.get(ride.holder)?.rider_label(who) else "You",
    arrangement: if ride.holder == "" { none } else { ride.holder },
    is_extra: ride.is_extra,
  }
}

fn cut_short(
  client: TestClient,
  who: Person,
  stable: Stable,
  id: Text,
  seen: model_diary.Reopening,
) {
  first = march(1) + seen.first
  var weeks = Map<Int, List<LeftOff>>()
  for i, ride in seen.left_off {
    // The model says which rides stay off, and the room that they need, but not what else is wrong.
    quote = client.send(Server.days_off.quote_cut_short(id, first))
    weeks.get_or_insert(ride.date / 7, []).push(LeftOff {
      ride: dated(ride.date, ride.points),
      rider: quoted(who, stable, ride).rider,
      clashes: quote.left_off.flat_map(week => week.rides).get(i)?.clashes else [],
    })
  }

  left_off = weeks.map((week, rides) => CrowdedWeek {
    monday: march(1) + 7 * week,
    rides,
    points_short: seen.points_short[week],
  })

  rides = seen.rides.map(ride => quoted(who, stable, ride))
  reopening = Reopening { first, last: march(1) + seen.last, rides, left_off }
  client.send(Server.days_off.cut_short(id, Seen.of(reopening)))
}

fn dated(date: Int, points: Int) -> DatedRide {
  DatedRide { date: march(1) + date, effort: effort_of(points) }
}

fn take_extra_step(client: TestClient, id: Text, ride: DatedRide, step: model.ExtraStep) {
  match step {
    :request => client.send(Server.extras.request(id, ride))
    :withdraw => client.send(Server.extras.withdraw(id, Seen.of(ride)))
    :accept => client.send(Server.extras.accept(id, Seen.of(ride)))
    :decline => client.send(Server.extras.decline(id, Seen.of(ride)))
  }
}

fn decide(client: TestClient, seen: Seen<proposals.Terms>, decision: Decision) {
  match decision {
    :accept => client.send(Server.proposals.accept(seen))
    :decline => client.send(Server.proposals.decline(seen))
    :withdraw => client.send(Server.proposals.withdraw(seen))
    :end => client.send(Server.proposals.end(seen))
    :revise(plan) => client.send(Server.proposals.revise(seen, rides_of(plan)))
    :suggest(plan) => client.send(Server.proposals.suggest(seen, rides_of(plan)))
  }
}

pub fn mails_since(since: Checkpoint) -> List<Mail> {
  wait(1s)
  Person.all.flat_map(to => {
    since.outgoing_calls("MAIL {to.name}@example.com").map(mail => Mail {
      to,
      about: (mail.body.cut_text("/proposals/").1 else panic("it has a link")).trim(),
      dates: dates_named(mail.body),
      says_on_hold: mail.body.contains("on hold"),
    })
  })
}

// Finds each "5 March" or "5 Mar".
fn dates_named(text: Str) -> List<Int> {
  words = text.words().list()
  var found = List<Int>()
  for i in 1..words.size {
    day = words[i - 1].to_int() else continue
    month = time.month_names.find_where(name => words[i].starts_with(name.first_bytes(3)))
    found.push(dates.on(1 + (month else panic("a month follows")), day) - march(1))
  }

  found
}

pub fn Members.shown_to(self, who: Person, horse_ids: [Text]) -> View {
  client = @clients[Int(who)]
  var opened = Map<Text, HorseView>()
  for id in horse_ids {
    opened[id] = horse_view(client.send(Server.horses.one(id)) catch refusal {
      expect refusal.message == "That horse isn't on the board."
      continue
    })
  }

  months = time.YearMonth { year: 2027, month: 3 }.through(
    dates.on_calendar(client.send(Server.calendar.today())).year_month()
  )
  statements = months.map(month => client.send(Server.statement.for_month(month)))
  View {
    board: Map.of(client.send(Server.horses.board()), horse => (horse.id, horse_view(horse))),
    diaries: Map.of(
      opened.keys(),
      id => (copy id, diary_view(client.send(Server.diaries.weeks(id)))),
    ),
    opened,
    proposals: Map.of(
      client.send(Server.proposals.mine()),
      it => (it.terms.id, proposal_view(client, it)),
    ),
    news: client.send(Server.news.count()),
    own_rides: client.send(Server.diaries.mine(true))
      .map(ride => (ride.date - march(1), copy ride.horse_id, ride.effort.points))
      .sorted(),
    charges: statements
      .flat_map(it => it.lines)
      .flat_map(line => line.charged.map(date => (copy line.id, date - march(1))))
      .sorted(),
    to_pay: statements.sum(it => it.to_pay.units),
    to_receive: statements.sum(it => it.to_receive.units),
  }
}

fn horse_view(horse: horses.Horse) -> HorseView {
  HorseView {
    owner: horse.owner,
    price: horse.price.units,
    limit: horse.load.limit,
    week: plan_of(horse.load.rides),
    riders: horse.riders,
    is_listed: horse.is_listed,
    may_propose: horse.may_propose,
  }
}

fn diary_view(weeks: [DiaryWeek]) -> List<Text> {
  var lines = List<Text>()
  for week in weeks {
    lines.push("week of {week.monday - march(1)}: {week.points} of {week.limit}")
    for day in week.days {
      if day.is_resting { lines.push("{day.date - march(1)}: resting") }
      ride = day.ride else continue
      lines.push("{day.date - march(1)}: {ride.rider} {ride.effort.points} {ride.is_extra}")
    }
  }

  lines
}

fn proposal_view(client: TestClient, proposal: proposals.Proposal) -> ProposalView {
  terms = proposal.terms
  entries = client.send(Server.history.entries(terms.id))
  ProposalView {
    owner: proposal.horse.owner,
    horse: proposal.details.map(horse => horse_view(horse)),
    rider: proposal.rider,
    terms: model.Terms {
      plan: plan_of(terms.rides),
      price: terms.price.units,
      status: model.Status.from_name(terms.status.name) else panic("the model has each status"),
      suggestion: terms.suggestion.map(rides => plan_of(rides)),
    },
    conversation: entries.map(entry => "{entry.author} {word_for(entry.event)}"),
    fits: terms.status is :waiting
      and proposal.details?.load.fits(terms.rides) == true
      and proposal.clashes.is_empty(),
    first_ride: if proposal.starts is some(:first_ride(date)) { date - march(1) } else { none },
    requests: client.send(Server.extras.requests(terms.id))
      .filter(it => not it.has_lapsed)
      .map(it => (it.date - march(1), it.ride.effort.points, it.clashes.is_empty())),
    has_news: proposal.has_news,
    other_has_left: proposal.other_has_left,
  }
}

table word_for(event: Event) -> Str {
  :proposed(_)         => "proposed"
  :revised(_)          => "revised"
  :suggested(_)        => "suggested"
  :accepted            => "accepted"
  :declined            => "declined"
  :withdrew            => "withdrew"
  :ended               => "ended"
  :said(_)             => "said"
  :called_off(_)       => "called off"
  :rested(_)           => "rested"
  :cut_rest_short(_)   => "cut short"
  :requested(_)        => "extra request"
  :accepted_request(_) => "extra accept"
  :declined_request(_) => "extra decline"
  :withdrew_request(_) => "extra withdraw"
}

fn listing_of(details: Details) -> Listing {
  Listing {
    profile: Profile { name: "Juniper" },
    price: Dollars.units(details.price),
    limit: details.limit,
    own_rides: rides_of(details.own),
  }
}

fn terms_of(id: Str, terms: model.Terms) -> proposals.Terms {
  proposals.Terms {
    id,
    rides: rides_of(terms.plan),
    price: Dollars.units(terms.price),
    status: state.Status.from_name(terms.status.name) else panic("the app has each status"),
    suggestion: terms.suggestion.map(plan => rides_of(plan)),
  }
}

const effort_by_points: [Effort?; 4] = [none, some(:light), some(:moderate), some(:hard)]

fn effort_of(points: Int) -> Effort { effort_by_points[points] else panic("a ride has points") }

fn rides_of(plan: Plan) -> Rides {
  var rides = Rides {}
  for day, points in plan { rides.efforts[day] = effort_by_points[points] }
  rides
}

fn plan_of(rides: Rides) -> Plan {
  var plan = [0; 7]
  for day, effort in rides.efforts {
    plan[day] = effort_by_points.find(effort) else panic("each is listed")
  }

  plan
}
