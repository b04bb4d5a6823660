// Calling off a ride, resting a horse and cutting a rest short. Each first quotes its rides.
import calls { Seen }
import time
import widgets/dialog
import ../../share/clashes
import ../../share/dates
import ../../share/dates { Date }
import ../../src/days_off { CrowdedWeek, Reopening }
import ../../src/diaries { Ride }
import ../../src/horses { Horse }
import ./date_field { DateField, chosen_date }

pub fn call_off(horse_id: Text, ride: Ride) {
  // allow(unchecked-edit): the question quotes this very value.
  seen = Seen.of(ride)
  is_sure = await dialog.confirm(
    "Call off this ride?",
    detail: "{quote(ride)}. This can't be undone.",
    accept: "Yes, call it off",
    decline: "Keep it",
    is_destructive: true,
  )

  if is_sure { await Server.days_off.call_off(horse_id, seen) }
}

fn quote(ride: Ride) -> Text { "{dates.long(ride.date)}, {ride.effort.name} ({ride.rider})" }

// This isn't a `dialog.confirm`, whose text is all alike, since the warning has to stand out.
pub view CutShortQuestion(horse: Horse, quoted: Reopening, on.answer: Bool) {
  title: Text = "Make {dates.long(quoted.first)} {horse.profile.name}'s first day back?"

  <dialog.AlertDialog aria-label={title} on.close={on.answer(false)}>
    // With the focus on a button, a long question would open at its end.
    <h2 tabindex="-1" autofocus>{title}</h2>
    if not quoted.left_off.is_empty() { <LeftOffWarning weeks={quoted.left_off}/> }
    <p class="muted">{describe(quoted)}</p>
    <footer>
      <button type="button" on.click={on.answer(false)}>"Keep resting"</button>
      <button type="button" class="primary" on.click={on.answer(true)}>"Yes, cut it short"</button>
    </footer>
  </dialog.AlertDialog>
}

view LeftOffWarning(weeks: List<CrowdedWeek>) {
  count = weeks.sum(week => week.rides.size)

  <div class="alert danger left-off">
    <b>
      "{count.with_noun("ride no longer fits", "rides no longer fit")}, and would stay off for good."
    </b>
    for week in weeks {
      <ul>
        for i, it in week.rides key i {
          <li>{"{it.ride.summary()} ({it.rider}). {clashes.reasons(it.clashes)}".trim()}</li>
        }
      </ul>
      if week.points_short > 0 { <p>{room_needed(week)}</p> }
    }
  </div>
}

fn room_needed(week: CrowdedWeek) -> Text {
  points = week.points_short.with_noun("more point", "more points")
  rides: Text = match week.rides.size {
    1 => "it"
    2 => "both"
    else => "all {week.rides.size}"
  }

  "The week of {dates.day_and_month(week.monday)} needs {points} of room for {rides}."
}

fn describe(quoted: Reopening) -> Text {
  Reopening { first, last, rides, .. } = quoted
  var words: Text = "This opens {dates.long(first)}"
  if last > first { words.add(" to {dates.long(last)}") }
  if rides.is_empty() {
    words.add(". No rides come back.")
  } else {
    words.add(", and brings back {rides.size.with_noun("ride", "rides")}: ")
    words.add("{rides.map(quote).join("; ")}.")
  }

  words
}

pub view RestForm(horse: Horse, today: Date) {
  // Returns whether she went ahead.
  fn rest(first_day: time.Date, last_day: time.Date) -> Bool {
    (first, last) = (chosen_date(first_day), chosen_date(last_day))
    rides = await Server.days_off.quote_rest(horse.id, first, last)

    // allow(unchecked-edit): the question quotes this very value.
    seen = Seen.of(rides)
    loss: Text = if rides.is_empty() {
      "There are no rides then."
    } else {
      "This calls off {rides.size.with_noun("ride", "rides")}: {rides.map(quote).join("; ")}."
    }

    is_sure = await dialog.confirm(
      "Rest {horse.profile.name} from {dates.long(first)} to {dates.long(last)}?",
      detail: "{loss} Nobody can ride on those dates.",
      accept: "Yes, rest",
      decline: "Not now",
      is_destructive: true,
    )

    if is_sure { await Server.days_off.rest(horse.id, first, last, seen) }
    is_sure
  }

  <details>
    <summary>"Rest {horse.profile.name}"</summary>
    // allow(unchecked-edit): the fields start empty, and replace nothing.
    <form on.submit={if await rest(form) { form.reset() }}>
      <div class="fields">
        <DateField label="First day of rest" name="first_day" today={today}/>
        <DateField label="Last day of rest" name="last_day" today={today}/>
      </div>
      <div><button>"Rest on these dates"</button></div>
    </form>
  </details>
}
