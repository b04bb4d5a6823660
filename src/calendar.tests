import server/scenarios { kill, move_clock, start, stored_rows, wait }
import ../share/dates { march }
import ./main { play }

with scenarios

fn today() -> Text { stored_rows().filter(row => row.table == "today")[0].value }

test "the date turns at midnight in the stable's zone, which is UTC unless it's set" {
  (zone_name, hours_left) = each(("", 15), ("America/Los_Angeles", 23), ("Asia/Tokyo", 6))
  play(() => {
    if zone_name != "" { start(["TIME_ZONE={zone_name}"]) }
    wait(1h * hours_left - 1m)
    expect today() == "{march(1)}"
    wait(1m)
    expect today() == "{march(2)}"
  })
}

test "a server that has been stopped for days starts on the right date" {
  play(() => {
    kill()
    wait(100h)
    start([])
    expect today() == "{march(5)}"
  })
}

test "the date doesn't go back with the clock, or when the zone moves west" {
  play(() => {
    wait(16h)
    if each(true, false) { move_clock(0s - 5h) } else { start(["TIME_ZONE=America/Los_Angeles"]) }
    start([])
    expect today() == "{march(2)}"
  })
}

test "the server doesn't start in a zone that it doesn't know" {
  scenarios.run(main.main, autostart: false, () => {
    since = scenarios.checkpoint()
    start(["TIME_ZONE=Narnia"])
    wait(1s)
    expect since.exit_codes() == [2] and since.was_logged("TIME_ZONE")
  })
}
