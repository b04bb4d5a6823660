import server/scenarios { kill, move_clock, start, wait }
import ../share/dates { march }
import ./account { signed_in }
import ./main { play }

with scenarios

fn date_shown() -> dates.Date { signed_in("admin").send(Server.calendar.today()) }

test "the date turns at midnight in the stable's zone, which is UTC unless it's set" {
  (zone_name, hours_left) = each(("", 15), ("America/Los_Angeles", 23), ("Asia/Tokyo", 6))
  play(() => {
    if zone_name != "" { start(["TIME_ZONE={zone_name}"]) }
    wait(1h * hours_left - 1m)
    expect date_shown() == march(1)
    wait(1m)
    expect date_shown() == march(2)
  })
}

test "a server that has been stopped for days starts on the right date" {
  play(() => {
    kill()
    wait(100h)
    start([])
    expect date_shown() == march(5)
  })
}

test "the date doesn't go back with the clock, or when the zone moves west" {
  play(() => {
    wait(16h)
    if each(true, false) { move_clock(0s - 5h) } else { start(["TIME_ZONE=America/Los_Angeles"]) }
    start([])
    expect date_shown() == march(2)
  })
}

test "the server doesn't start in a zone that it doesn't know" {
  scenarios.run(main.main, autostart: false, () => {
    since = scenarios.checkpoint()
    start(["TIME_ZONE=Narnia"])
    wait(1s)
    expect since.exit_codes() == [2] and since.was_logged("TIME_ZONE")
  })
}
