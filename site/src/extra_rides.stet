// Requesting, answering and adding rides on single dates.
import calls
import time
import ../../share/clashes
import ../../share/dates
import ../../share/dates { Date, DatedRide }
import ../../share/rides { Effort }
import ../../src/extras { Request }
import ../../src/horses { Horse }
import ../../src/proposals { Proposal }
import ./agreeing { ask_to_accept }
import ./date_field { DateField }
import ./words { dollars }

// An arrangement's requests, and its rider's form for another.
pub view ExtraRides(arrangement: Proposal, today: Date) {
  live terms = arrangement.terms
  live requests = Server.extras.requests(@terms.id)

  if @requests is some(requests) and not requests.is_empty() {
    <h2>
      if arrangement.horse.is_mine { "{arrangement.rider}'s requests" } else { "Your requests" }
    </h2>
    <ul class="requests">
      for request in requests {
        <RequestRow arrangement={arrangement} request={request}/>
      }
    </ul>
  }
  if arrangement.allowed.has(:request_extra) {
    <ExtraForm
      heading="Request an extra ride at {dollars(@terms.price)}"
      button="Send request"
      horse_id={arrangement.horse.id}
      today={today}
      on.send={await Server.extras.request(@terms.id, value)}
    />
  }
}

view RequestRow(arrangement: Proposal, request: Request) {
  live id = arrangement.terms.id
  live date = dates.long(request.date)
  live decision = calls.deciding_on(request.ride)

  <li>
    <div>
      <b>{request.ride.summary()}</b>
      " "
      <span class="muted">{dollars(arrangement.terms.price)}</span>
      if not request.clashes.is_empty() {
        <p class="clashes">{clashes.reasons(request.clashes)}</p>
      }
    </div>
    if request.has_lapsed {
      <span class="badge">"Lapsed"</span>
    } else if arrangement.allowed.has(:answer_request) {
      <div class="row">
        <button
          aria-label="Accept {@date}"
          disabled={not request.clashes.is_empty() or arrangement.other_has_left}
          on.click={
            seen = await ask_to_accept(request.ride, arrangement) else return
            await Server.extras.accept(@id, seen)
          }
        >
          "Accept"
        </button>
        <button
          aria-label="Decline {@date}"
          on.click={await Server.extras.decline(@id, @decision.seen)}
        >
          "Decline"
        </button>
      </div>
    } else {
      <button
        aria-label="Withdraw {@date}"
        on.click={await Server.extras.withdraw(@id, @decision.seen)}
      >
        "Withdraw"
      </button>
    }
  </li>
}

pub view OwnExtraForm(horse: Horse, today: Date) {
  <ExtraForm
    heading="Add an extra ride of your own"
    button="Add ride"
    horse_id={horse.id}
    today={today}
    on.send={await Server.extras.add_own(horse.id, value)}
  />
}

view ExtraForm(heading: Str, button: Str, horse_id: Text, today: Date, on.send: DatedRide) {
  var day: time.Date? = none
  var effort = Effort.light
  live chosen = ride_on(@day, @effort)

  <details>
    <summary>{heading}</summary>
    <form
      on.submit={
        await on.send(@chosen else fail calls.invalid("Choose a date in the diary."))
        @day = none
      }
    >
      <div class="fields">
        <DateField label="Date" today={today} value={edit @day}/>
        <label>
          "Effort"
          <select value={edit @effort}>
            for choice in Effort.all { <option value={choice.name}>{choice.label}</option> }
          </select>
        </label>
      </div>
      if @chosen is some(ride) { <Verdict horse_id={horse_id} ride={ride}/> }
      <div><button>{button}</button></div>
    </form>
  </details>
}

fn ride_on(day: time.Date?, effort: Effort) -> DatedRide? {
  DatedRide { date: try dates.of(try day), effort }
}

view Verdict(horse_id: Text, ride: DatedRide) {
  live found = Server.extras.check(horse_id, ride)

  if @found is some(found) and not found.is_empty() {
    <p class="clashes" role="status">{clashes.reasons(found)}</p>
  }
}
