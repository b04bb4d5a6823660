// Calling off a ride, resting a horse and cutting a rest short. Each first quotes its rides.
import calls { Seen }
import time
import widgets/dialog
import ../../share/clashes
import ../../share/dates
import ../../share/dates { Date }
import ../../src/days_off { Reopening }
import ../../src/diaries { Ride }
import ../../src/horses { Horse }
import ./date_field { DateField, chosen_date }

pub fn call_off(horse_id: Text, ride: Ride) {
  // allow(unchecked-edit): the question quotes this very value.
  seen = Seen.of(ride)
  is_sure = await dialog.confirm(
    "Call off this ride?",
    detail: "{quote(ride)}. This can't be undone.",
    accept: "Yes, call it off",
    decline: "Keep it",
    is_destructive: true,
  )

  if is_sure { await Server.days_off.call_off(horse_id, seen) }
}

fn quote(ride: Ride) -> Text { "{dates.long(ride.date)}, {ride.effort.name} ({ride.rider})" }

pub fn cut_short(horse: Horse, first: Date) {
  quoted = await Server.days_off.quote_cut_short(horse.id, first)

  // allow(unchecked-edit): the question quotes this very value.
  seen = Seen.of(quoted)
  is_sure = await dialog.confirm(
    "Make {dates.long(first)} {horse.profile.name}'s first day back?",
    detail: describe(quoted),
    accept: "Yes, cut it short",
    decline: "Keep resting",
  )

  if is_sure { await Server.days_off.cut_short(horse.id, seen) }
}

fn describe(quoted: Reopening) -> Text {
  Reopening { first, last, rides, left_off } = quoted
  var words: Text = "This opens {dates.long(first)}"
  if last > first { words.add(" to {dates.long(last)}") }
  if rides.is_empty() {
    words.add(". No rides come back.")
  } else {
    words.add(", and brings back {rides.size.with_noun("ride", "rides")}: ")
    words.add("{rides.map(quote).join("; ")}.")
  }

  for it in left_off {
    words.add(" {it.ride.summary()} ({it.rider}) no longer fits, and would stay off for good. ")
    words.add(clashes.reasons(it.clashes))
  }

  words
}

pub view RestForm(horse: Horse, today: Date) {
  // Returns whether she went ahead.
  fn rest(first_day: time.Date, last_day: time.Date) -> Bool {
    (first, last) = (chosen_date(first_day), chosen_date(last_day))
    rides = await Server.days_off.quote_rest(horse.id, first, last)

    // allow(unchecked-edit): the question quotes this very value.
    seen = Seen.of(rides)
    loss: Text = if rides.is_empty() {
      "There are no rides then."
    } else {
      "This calls off {rides.size.with_noun("ride", "rides")}: {rides.map(quote).join("; ")}."
    }

    is_sure = await dialog.confirm(
      "Rest {horse.profile.name} from {dates.long(first)} to {dates.long(last)}?",
      detail: "{loss} Nobody can ride on those dates.",
      accept: "Yes, rest",
      decline: "Not now",
      is_destructive: true,
    )

    if is_sure { await Server.days_off.rest(horse.id, first, last, seen) }
    is_sure
  }

  <details>
    <summary>"Rest {horse.profile.name}"</summary>
    // allow(unchecked-edit): the fields start empty, and replace nothing.
    <form on.submit={if await rest(form) { form.reset() }}>
      <div class="fields">
        <DateField label="First day of rest" name="first_day" today={today}/>
        <DateField label="Last day of rest" name="last_day" today={today}/>
      </div>
      <div><button>"Rest on these dates"</button></div>
    </form>
  </details>
}
