import server/scenarios {
  Checkpoint, checkpoint, kill, move_clock, program_is_running, start, wait,
}
import ../share/dates { march }
import ./account { signed_in }
import ./history
import ./main { play }
import ./helpers/shown { check_bo_owes, later_events, riding }
import ./helpers/stable { play_from_3_march, wait_days }
import ./helpers/steps { call_off_on }

with scenarios

fn date_shown() -> dates.Date { signed_in("admin").send(Server.calendar.today()) }

test "the date turns at midnight in the stable's zone, which is UTC unless it's set" {
  (zone_name, hours_left) = each(("", 15), ("America/Los_Angeles", 23), ("Asia/Tokyo", 6))
  play(() => {
    if zone_name != "" { start(["TIME_ZONE={zone_name}"]) }
    wait(1h * hours_left - 1m)
    expect date_shown() == march(1)
    wait(1m)
    expect date_shown() == march(2)
  })
}

test "the date turns at local midnight before and after the clocks go forward" {
  play_from_3_march(_ => {
    start(["TIME_ZONE=America/Los_Angeles"])
    wait_days(10)

    // These are 07:58 and 08:01 UTC on the 14th, and 06:58 and 07:01 on the 15th.
    for (later, day) in [(23h - 2m, 13), (3m, 14), (23h - 3m, 14), (3m, 15)] {
      wait(later)
      expect date_shown() == march(day)
    }
  })
}

test "a server that has been stopped for days starts on the right date" {
  play(() => {
    kill()
    wait(100h)
    start([])
    expect date_shown() == march(5)
  })
}

test "the date doesn't go back with the clock, or when the zone moves west" {
  play(() => {
    wait(16h)
    if each(true, false) { move_clock(0s - 5h) } else { start(["TIME_ZONE=America/Los_Angeles"]) }
    start([])
    expect date_shown() == march(2)
  })
}

test "if the disk is full at midnight, the date turns once it has room" {
  play(() => {
    wait(15h - 1m)
    scenarios.set_disk_fault(:full)
    wait(5m)
    scenarios.set_disk_fault(:ok)
    wait(2m)
    expect date_shown() == march(2)
  })
}

test "the server doesn't start in a zone that it doesn't know" {
  scenarios.run(main.main, autostart: false, () => {
    since = scenarios.checkpoint()
    start(["TIME_ZONE=Narnia"])
    wait(1s)
    expect since.exit_codes() == [2] and since.was_logged("TIME_ZONE")
  })
}

// ## A wrong clock

// Stops the server, and starts it once the clock has moved this many days. Returns whether it runs.
fn runs_after(days: Int, settings: [Text] = []) -> Bool {
  if program_is_running() { kill() }
  move_clock(24h * days)
  since = checkpoint()
  start(settings)
  wait(1s)
  expect since.exit_codes() == if program_is_running() { [] } else { [2] }
  program_is_running()
}

fn check_logged(since: Checkpoint, saved: Str, on_clock: Str) {
  expect since.log_lines()
    .any(line => line.contains(saved) and line.contains("CONFIRM_DATE={on_clock}"))
}

test "a start with the clock a year ahead is refused, and nobody is charged for that year" {
  play_from_3_march(_ => {
    since = checkpoint()
    expect not runs_after(365)
    check_logged(since, "2027-03-03", "2028-03-02")
    expect runs_after(-365) and date_shown() == march(3)
    check_bo_owes("2", 25)
  })
}

test "a running server keeps its date while its clock is a year ahead, and turns it at midnight" {
  play_from_3_march(it => {
    since = checkpoint()
    move_clock(24h * 365)
    wait(1m)
    check_logged(since, "2027-03-03", "2028-03-02")
    call_off_on(signed_in("ann"), it.horse, march(4))
    wait(59m)
    move_clock(24h * -365)
    expect date_shown() == march(3) and riding(signed_in("ann"), it.horse, 0) == "1 You, 2 Bo, 5 Bo"
    check_bo_owes("2", 25)
    wait(13h + 59m)
    expect date_shown() == march(3)
    wait(1m)
    expect date_shown() == march(4)
  })
}

test "what's written while the clock is a year ahead keeps its place in the conversation" {
  play_from_3_march(it => {
    move_clock(24h * 365)
    signed_in("ann").send(Server.history.say(it.agreed, "First"))
    expect runs_after(-365)
    ann = signed_in("ann")
    ann.send(Server.history.say(it.agreed, "Second"))
    expect later_events(ann, it.agreed) == [:said("First"), :said("Second")]
  })
}

test "a start seven days later needs no confirming" {
  play_from_3_march(_ => {
    expect runs_after(7)
    check_bo_owes("2, 5, 9", 75)
  })
}

test "a start eight days later needs that very date confirmed, which confirms no other" {
  play_from_3_march(_ => {
    expect not runs_after(8)
    for wrong in ["2027-03-10", "2027-03-12", "yes"] {
      expect not runs_after(0, ["CONFIRM_DATE={wrong}"])
    }

    expect runs_after(0, ["CONFIRM_DATE=2027-03-11"]) and date_shown() == march(11)
    check_bo_owes("2, 5, 9", 75)
    expect runs_after(1) and date_shown() == march(12)
    expect not runs_after(365)
  })
}

// How many days the clock moves, and what whoever runs the server does then.
table Jump    | days: Int {
  back_a_year | -365
  back_a_week | -7
  a_day       | 1
  seven_days  | 7
  eight_days  | 8
  a_year      | 365
}

type Operator = leaves_it_running | restarts | confirms | confirms_the_day_before

test "however the clock moves, the date only follows it forward, by seven days or when confirmed" (
  moves: [(Jump, Operator); 6],
) {
  set_time_limit(5m)
  play(() => {
    var on_clock = march(1), expected = march(1), confirmed: dates.Date? = none
    for (jump, operator) in moves {
      on_clock += jump.days
      if operator is :confirms { confirmed = on_clock }
      if operator is :confirms_the_day_before { confirmed = on_clock - 1 }
      is_believed = on_clock - expected <= 7 or confirmed == on_clock
      if is_believed { expected = max(expected, on_clock) }

      if operator is :leaves_it_running and program_is_running() {
        move_clock(24h * jump.days)
        wait(2m)
      } else {
        setting: Text = "CONFIRM_DATE={dates.on_calendar(confirmed else march(1))}"
        expect runs_after(jump.days, [setting]) == is_believed
      }

      if program_is_running() { expect date_shown() == expected }
    }
  })
}

test "a date that turned while the clock was wrong is caught up with once the clock is right" {
  is_restarted = each(false, true)
  play(() => {
    move_clock(24h * 365)
    wait(16h)
    if is_restarted { expect runs_after(-365) } else { move_clock(24h * -365) }
    wait(2m)
    expect date_shown() == march(2)
    wait(23h)
    expect date_shown() == march(3)
  })
}
