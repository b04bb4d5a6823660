// Most of these end with what's owed for March.
import test_tabs { css }
import server/scenarios { kill, move_clock, start, wait }
import ../share/dates { march }
import ./account { signed_in }
import ./horses { Listing }
import ./helpers/shown { bill, check_bo_owes, later_events, points_of, riding }
import ./helpers/stable { biscuit, play_from_3_march, wait_days, wait_for_april }
import ./helpers/steps {
  accept_proposal, ann_accepts, arrange, bo_requests, call_off_on, disable, edit_juniper, enable,
  end_arrangement, rest_between, withdraw_proposal,
}

with scenarios

const nothing = "pays 0.00, receives 0.00"

test "a ride is charged once its date is over, at the arrangement's price, to its two sides alone" {
  play_from_3_march(it => {
    expect bill(it.bo, 2) == nothing
    check_bo_owes("2", 25)
    expect bill(it.bo, 4) fails e and e.message == "That month hasn't begun."
    edit_juniper(it.ann, it.horse, listing => { listing.price = 40 })
    kill()
    start([])
    wait_days(2)
    check_bo_owes("2", 25)
    wait_for_april()
    check_bo_owes("2, 5, 9, 12, 16, 19, 23, 26, 30", 225)
    for name in ["cy", "admin"] { expect bill(signed_in(name)) == nothing }
  })
}

test "a ride that's called off isn't charged, whichever side did it" {
  play_from_3_march(it => {
    call_off_on(it.bo, it.horse, march(5))
    wait_days(6)
    call_off_on(it.ann, it.horse, march(9))
    wait_for_april()
    check_bo_owes("2, 12, 16, 19, 23, 26, 30", 175)
  })
}

test "an extra ride is charged, and a request that lapsed isn't" {
  play_from_3_march(it => {
    call_off_on(it.ann, it.horse, march(8))
    ann_accepts(it, bo_requests(it, march(7), :hard))
    _ = bo_requests(it, march(6), :light)
    wait_for_april()
    check_bo_owes("2, 5, 7, 9, 12, 16, 19, 23, 26, 30", 250)
  })
}

test "a new arrangement is charged from next Monday" {
  play_from_3_march(it => {
    accept_proposal(it.ann, it.waiting)
    wait_for_april()
    expect bill(signed_in("cy")) == "Ann: 10, 17, 24, 31 = 100.00; pays 100.00, receives 0.00"
  })
}

test "rides at $0 have a line on both statements" {
  play_from_3_march(it => {
    edit_juniper(it.ann, it.horse, listing => { listing.price = 0 })
    withdraw_proposal(it.cy, it.waiting)
    _ = arrange(it.ann, it.cy, it.horse, [(:saturday, :light)])
    wait_for_april()
    expect bill(signed_in("cy")) == "Ann: 13, 20, 27 = 0.00; {nothing}"
    expect bill(signed_in("ann"))
      == "Bo: 2, 5, 9, 12, 16, 19, 23, 26, 30 = 225.00; Cy: 13, 20, 27 = 0.00; pays 0.00, receives 225.00"
  })
}

test "nobody is charged during a rest, even under a later arrangement" {
  play_from_3_march(it => {
    rest_between(it.ann, it.horse, march(8), march(21))
    accept_proposal(it.ann, it.waiting)
    wait_for_april()
    expect bill(signed_in("bo")) == "Ann: 2, 5, 23, 26, 30 = 125.00; pays 125.00, receives 0.00"
    expect bill(signed_in("cy")) == "Ann: 24, 31 = 50.00; pays 50.00, receives 0.00"
    expect bill(signed_in("ann"))
      == "Bo: 2, 5, 23, 26, 30 = 125.00; Cy: 24, 31 = 50.00; pays 0.00, receives 175.00"
  })
}

test "a past rider keeps his statement, and learns nothing more of a horse that's off the board" {
  play_from_3_march(it => {
    ann_accepts(it, bo_requests(it, march(13), :light))
    waiting = bo_requests(it, march(20), :light)
    wait_days(6)
    end_arrangement(it.bo, it.agreed)
    expect riding(it.ann, it.horse, 0) == "8 You, 9 Bo, 11 You"
    expect ann_accepts(it, waiting) fails e and e.message.contains("already ended")
    it.ann.send(Server.horses.set_listed(it.horse, false))
    rest_between(it.ann, it.horse, march(15), march(21))
    expect points_of(it.bo, it.horse) fails e and e.kind is :not_found
    expect later_events(it.bo, it.agreed).last() == :ended
    wait_for_april()
    check_bo_owes("2, 5, 9", 75)
  })
}

test "a date isn't charged if either side was disabled when it began" {
  name = each("ann", "bo")
  play_from_3_march(it => {
    wait(51h)
    disable(name)
    expect points_of(it.cy, it.horse) == List.filled(13, 7)
    wait_days(11)
    enable(name)
    wait_for_april()
    check_bo_owes("2, 5, 19, 23, 26, 30", 150)
  })
}

test "a date that's over can't be reopened by another time zone, or by setting the clock back" {
  play_from_3_march(it => {
    wait(66h)
    check_bo_owes("2, 5", 50)
    if each(true, false) { move_clock(0s - 8h) } else { start(["TIME_ZONE=America/Los_Angeles"]) }
    expect call_off_on(it.ann, it.horse, march(5)) fails e and e.message == "That date is over."
    check_bo_owes("2, 5", 50)
  })
}

test "a change just after midnight doesn't wait for the date to be turned" {
  play_from_3_march(it => {
    move_clock(72h)
    expect call_off_on(it.ann, it.horse, march(5)) fails e and e.message == "That date is over."
  })
}

test "the statement's screen has each arrangement's dates and total, month by month"
    with test_tabs {
  play_from_3_march(it => {
    _ = arrange(it.cy, it.ann, it.cy.send(Server.horses.add(Listing { ..biscuit(), limit: 9 })), [
      (:wednesday, :light),
    ])
    wait_days(13)
    end_arrangement(it.bo, it.agreed)
    wait_for_april()
    tab = signed_in("ann").open_tab("/")
    tab.click("Statement")
    expect tab.texts(css("h1, main header a, .stats dd, .empty")) == [
      "Statement for April 2027",
      "March 2027",
      "$0",
      "$0",
      "You have no charges for this month.",
    ]
    tab.click("March 2027")
    expect tab.texts(css("main header a, .stats dd"))
      == ["February 2027", "April 2027", "$70", "$125"]
    expect tab.texts(css("main h2, tbody tr > *")) == [
      "Your rides",
      "Biscuit",
      "Cy",
      "Wed 10 Mar, Wed 17 Mar, Wed 24 Mar, Wed 31 Mar",
      "4 × $17.50",
      "$70",
      "Rides on your horses",
      "Juniper",
      "Bo",
      "Tue 2 Mar, Fri 5 Mar, Tue 9 Mar, Fri 12 Mar, Tue 16 Mar",
      "5 × $25",
      "$125",
    ]
  })
}

test "a statement reaches the end of a year, and a leap day" with test_tabs {
  play_from_3_march(_ => {
    kill()
    move_clock(24h * 365)
    start(["CONFIRM_DATE=2028-03-02"])
    for (month, last_ride, links) in [
      ("2027-12", "Fri 31 Dec", "November 2027, January 2028"),
      ("2028-02", "Tue 29 Feb", "January 2028, March 2028"),
    ] {
      tab = signed_in("bo").open_tab("/statement?month={month}")
      expect tab.texts(css("tbody tr > *")) is [_, _, charged, "9 × $25", "$225"]
        and charged.ends_with(last_ride)
      expect tab.texts(css(".stats dd")) == ["$225", "$0"]
      expect tab.texts(css("main header a")).join(", ") == links
    }
  })
}
