// The diary, through the page.
import test_tabs { BrowserTab, css }
import server/scenarios { checkpoint, last_as_reply, wait }
import ../share/dates { DatedRide, march }
import ../share/rides { Effort, Rides }
import ./account { signed_in }
import ./extras
import ./horses
import ./proposals
import ./helpers/shown { shown_on }
import ./helpers/stable { biscuit, play_from_3_march, wait_days }
import ./helpers/steps {
  ann_accepts, bo_requests, call_off_on, disable, edit_juniper, end_arrangement, rest_between,
  seen_by,
}

with scenarios, test_tabs

test "a horse's screen leads to its diary" {
  play_from_3_march(it => {
    tab = it.cy.open_tab("/horses/{it.horse}")
    tab.click("Diary")
    expect tab.texts(css(".dated-week h3"))[..3] == ["This week", "Next week", "Week of 15 March"]
    expect tab.texts(css(".summary")) == List.filled(13, "7 of 10 points")
    expect [1, 2, 3, 5].map(day => shown_on(tab, day))
      == ["Owner Hard", "Sharer Moderate", "Free", "Sharer Light"]
    expect tab.texts(css(".past .date, [aria-current=date] .date"))
      == ["Mon 1 Mar", "Tue 2 Mar", "Wed 3 Mar"]
    expect tab.texts(css(".date")).last() == "Sun 30 May"
  })
}

test "an open diary turns by itself at midnight" {
  play_from_3_march(it => {
    wait_days(4)
    wait(14h + 58m)
    tab = it.cy.open_tab("/horses/{it.horse}/diary")
    expect tab.texts(css("[aria-current=date] .date")) == ["Sun 7 Mar"]
    wait(3m)
    expect tab.texts(css(".past .date, [aria-current=date] .date")) == ["Mon 8 Mar"]
    expect tab.texts(css(".date")).last() == "Sun 6 Jun"
  })
}

test "an acceptance names its first ride, until that is over" {
  play_from_3_march(it => {
    (tab, since) = (it.ann.open_tab("/proposals/{it.waiting}"), checkpoint())
    tab.click("Accept")
    expect tab.has_text(css("dialog"), "The first of these rides would be on Wednesday 10 March.")
    tab.click("Yes, accept")
    expect tab.texts(css(".start")) == ["The first of these rides is on Wednesday 10 March."]
    tab.close()
    wait_days(7)
    expect last_as_reply(since.outgoing_calls("MAIL cy@example.com"))
      .contains("Your first ride is on Wednesday 10 March.")
    expect it.cy.send(Server.proposals.one(it.waiting)).starts is not none
    wait_days(1)
    expect it.cy.open_tab("/proposals/{it.waiting}").count(css(".start")) == 0
  })
}

const hard_pair = "Sunday 14 March and Monday 15 March would be hard days in a row."

test "an owner's form says when a change starts, and flags one that would break the diary" {
  play_from_3_march(it => {
    edit_juniper(it.ann, it.horse, listing => { listing.own_rides = Rides.of([(:sunday, :hard)]) })
    wait_days(7)
    tab = it.ann.open_tab("/horses/{it.horse}/edit")
    expect tab.has_text(css(".start"), "or a lower limit, starts on Monday 15 March.")
    expect tab.texts(css(".verdict li")) == ["These rides fit the week."]
    for ride in ["Sunday hard", "Monday hard"] { tab.click(ride) }
    expect tab.texts(css(".verdict li")) == [hard_pair]
    tab.click("Save")
    expect tab.is_visible("That doesn't fit the diary. {hard_pair}")
  })
}

test "a proposal, an alternative and a suggestion are each flagged if the diary has no room" {
  play_from_3_march(it => {
    edit_juniper(it.ann, it.horse, listing => { listing.own_rides = Rides.of([(:sunday, :hard)]) })
    wait_days(7)
    edit_juniper(it.ann, it.horse, listing => { listing.own_rides = Rides {} })
    planner = it.bo.open_tab("/horses/{it.horse}")
    planner.click("Tuesday hard")
    expect planner.texts(css(".alternatives li:has(.diary-flag) :is(b, .diary-flag)"))
      == ["Mon hard", hard_pair]
    planner.click("Use Mon hard")
    expect planner.texts(css(".verdict li")) == [hard_pair]

    it.ann.send(Server.proposals.suggest(seen_by(it.ann, it.waiting), Rides.of([(:monday, :hard)])))
    rider = it.cy.open_tab("/proposals/{it.waiting}")
    expect rider.texts(css(".suggestion .diary-flag")) == [hard_pair]
    for button in ["Take these days", "Yes, take"] { rider.click(button) }
    owner = it.ann.open_tab("/proposals/{it.waiting}")
    expect owner.texts(css(".badge, .verdict li")) == ["Waiting, doesn't fit", hard_pair]
    expect owner.is_disabled("Accept")
  })
}

test "a call-off first quotes its ride, and only shows where it's allowed" {
  play_from_3_march(it => {
    wait_days(2)
    tab = it.bo.open_tab("/horses/{it.horse}/diary")
    expect tab.count(css(".dated-week button")) == 24
      and not tab.is_visible("Call off Friday 5 March")
    for button in ["Call off Tuesday 9 March", "Keep it", "Call off Friday 12 March"] {
      tab.click(button)
    }

    expect tab.has_text(css("dialog"), "Friday 12 March, light (You). This can't be undone.")
    tab.click("Yes, call it off")
    expect [shown_on(tab, 9), shown_on(tab, 12)] == ["You Moderate", "Free"]
    expect tab.texts(css(".summary"))[..3] == ["7 of 10 points", "6 of 10 points", "7 of 10 points"]
    expect it.cy.open_tab("/horses/{it.horse}/diary").count(css(".dated-week button")) == 0

    owner = it.ann.open_tab("/horses/{it.horse}/diary")
    expect owner.count(css(".dated-week button")) == 48
    owner.visit("/proposals/{it.agreed}")
    expect owner.texts(css(".step")).last() == "Bo called off Friday 12 March, light"
  })
}

test "a rest first quotes the rides that would go, and the diary then says Resting" {
  play_from_3_march(it => {
    tab = it.ann.open_tab("/horses/{it.horse}/diary")
    tab.click("Rest Juniper")
    tab.type("First day of rest", "2027-03-09")
    tab.type("Last day of rest", "2027-03-11")
    for button in ["Rest on these dates", "Not now"] { tab.click(button) }
    expect shown_on(tab, 9) == "Bo Moderate"
    tab.click("Rest on these dates")
    expect tab.is_visible("Rest Juniper from Tuesday 9 March to Thursday 11 March?")
    expect tab.has_text(
      css("dialog"),
      "This calls off 2 rides: Tuesday 9 March, moderate (Bo); Thursday 11 March, light (You).",
    )
    expect not tab.has_text(css("dialog"), "undone")
    tab.click("Yes, rest")

    rider = it.bo.open_tab("/horses/{it.horse}/diary")
    expect [8, 9, 10, 11, 12].map(day => shown_on(rider, day))
      == ["Owner Hard", "Resting", "Resting", "Resting", "You Light"]
    expect not rider.is_visible("Rest Juniper")
    rider.visit("/proposals/{it.agreed}")
    expect rider.texts(css(".step")).last() == "Ann rested the horse, which called off Tue 9 Mar"
  })
}

test "cutting a rest short first quotes its dates and rides, and is only offered to the owner" {
  play_from_3_march(it => {
    rest_between(it.ann, it.horse, march(8), march(21))
    wait_days(7)
    for other in [copy it.bo, copy it.cy, signed_in("admin")] {
      expect not other.open_tab("/horses/{it.horse}/diary").screen().contains("Cut short")
    }

    tab = it.ann.open_tab("/horses/{it.horse}/diary")
    offered = tab.texts(css(".dated-week li:has(.resting):has(button) .date"))
    expect offered.size == 11 and [offered[0], offered[10]] == ["Thu 11 Mar", "Sun 21 Mar"]
    expect tab.count(css(".dated-week button", text: "Cut short")) == 11
    for button in ["Cut short, back on Thursday 18 March", "Keep resting"] { tab.click(button) }
    expect shown_on(tab, 18) == "Resting"
    tab.click("Cut short, back on Thursday 18 March")
    expect tab.is_visible("Make Thursday 18 March Juniper's first day back?")
    expect tab.is_visible(
      "This opens Thursday 18 March to Sunday 21 March, and brings back 2 rides: Thursday 18 March, light (You); Friday 19 March, light (Bo)."
    )
    tab.click("Yes, cut it short")
    expect [17, 18, 19, 21].map(day => shown_on(tab, day))
      == ["Resting", "You Light", "Bo Light", "Free"]
    expect tab.texts(css(".summary"))[..2] == ["0 of 10 points", "2 of 10 points"]
    expect shown_on(it.cy.open_tab("/horses/{it.horse}/diary"), 19) == "Sharer Light"
    expect it.bo.open_tab("/proposals/{it.agreed}").texts(css(".step")).last()
      == "Ann cut a rest short, which brought back Fri 19 Mar"
  })
}

test "an owner is refused if an arrangement ends while her question is open, and tries again" {
  play_from_3_march(it => {
    rest_between(it.ann, it.horse, march(8), march(21))
    wait_days(7)
    tab = it.ann.open_tab("/horses/{it.horse}/diary")
    tab.click("Cut short, back on Thursday 18 March")
    end_arrangement(it.bo, it.agreed)
    wait(15s)
    tab.click("Yes, cut it short")
    expect tab.screen().contains("Those dates or their rides have just changed.")
    expect shown_on(tab, 18) == "Resting"
    tab.click("Cut short, back on Thursday 18 March")
    expect tab.has_text(css("dialog"), "brings back 1 ride: Thursday 18 March, light (You).")
    tab.click("Yes, cut it short")
    expect tab.texts(css(".summary"))[1] == "1 of 10 points"
  })
}

test "an owner is told if no rides come back, and which would stay off, so she can make room" {
  play_from_3_march(it => {
    rest_between(it.ann, it.horse, march(13), march(13))
    rest_between(it.ann, it.horse, march(15), march(15))
    ann_accepts(it, bo_requests(it, march(14), :hard))
    tab = it.ann.open_tab("/horses/{it.horse}/diary")
    tab.click("Cut short, back on Saturday 13 March")
    expect tab.is_visible("This opens Saturday 13 March. No rides come back.")
    for button in ["Yes, cut it short", "Cut short, back on Monday 15 March"] { tab.click(button) }
    expect tab.texts(css("dialog .alert :is(b, li, p)")) == [
      "1 ride no longer fits, and would stay off for good.",
      "Monday 15 March, hard (You). {hard_pair}",
    ]
    for button in [
      "Keep resting",
      "Call off Sunday 14 March",
      "Yes, call it off",
      "Cut short, back on Monday 15 March",
      "Yes, cut it short",
    ] {
      tab.click(button)
    }

    expect [13, 14, 15].map(day => shown_on(tab, day)) == ["Free", "Free", "You Hard"]
  })
}

test "an owner is told how much room a week needs for all the rides that would stay off" {
  play_from_3_march(it => {
    rest_between(it.ann, it.horse, march(11), march(12))
    for (day, effort) in [(10, Effort.moderate), (13, :hard)] {
      it.ann.send(Server.extras.add_own(it.horse, DatedRide { date: march(day), effort }))
    }

    tab = it.ann.open_tab("/horses/{it.horse}/diary")
    tab.click("Cut short, back on Thursday 11 March")
    expect tab.has_text(css("dialog"), "The week of 8 March needs 2 more points of room for both.")
    expect not tab.has_text(css("dialog"), "1 point")
    expect tab.texts(css("dialog .alert :is(b, li)")) == [
      "2 rides no longer fit, and would stay off for good.",
      "Thursday 11 March, light (You).",
      "Friday 12 March, light (Bo).",
    ]
    for button in [
      "Keep resting",
      "Call off Wednesday 10 March",
      "Yes, call it off",
      "Cut short, back on Thursday 11 March",
    ] {
      tab.click(button)
    }

    expect tab.count(css("dialog .alert")) == 0
    tab.click("Yes, cut it short")
    expect [11, 12].map(day => shown_on(tab, day)) == ["You Light", "Bo Light"]
    expect tab.texts(css(".summary"))[1] == "10 of 10 points"
  })
}

// Whether the question about cutting a rest short leaves a ride off, and the most points it names.
fn room_asked_for(tab: BrowserTab, first: Int) -> (Bool, Int) {
  tab.click("Cut short, back on {dates.long(march(first))}")
  question = tab.texts(css("dialog")).join("")
  tab.click("Keep resting")
  named = question.split_text(" point").list().reversed()[1..].map(before => {
    before.replace(" more", "").cut_last(' ').1?.to_int() else panic("a number comes first")
  })

  (question.contains("stay off"), named.max() else 0)
}

type Weekday = Int where 0 <= it <= 6
type TightLimit = Int where 7 <= it <= 10

test "the room that an owner is told to make is just enough to bring every ride back" (
  ends: [Weekday; 2],
  limit: TightLimit,
) {
  set_time_limit(5m)
  play_from_3_march(it => {
    (first, last) = (8 + min(ends[0], ends[1]), 8 + max(ends[0], ends[1]))
    edit_juniper(it.ann, it.horse, listing => { listing.limit = limit })
    rest_between(it.ann, it.horse, march(first), march(last))

    // She adds whichever of these fit. None of them makes hard days in a row.
    for (day, effort) in [
      (13, Effort.hard),
      (10, :hard),
      (14, :moderate),
      (13, :light),
      (14, :light),
    ] {
      _ = it.ann.post_call(Server.extras.add_own(it.horse, DatedRide { date: march(day), effort }))
    }

    tab = it.ann.open_tab("/horses/{it.horse}/diary")
    (is_any_off, needed) = room_asked_for(tab, first)
    expect is_any_off == (needed > 0)
    for more in 1..=needed {
      edit_juniper(it.ann, it.horse, listing => { listing.limit = limit + more })
      expect room_asked_for(tab, first) == (more < needed, needed - more)
    }
  })
}

test "a rider is warned that an extra doesn't fit, sends it, and the owner makes room and accepts" {
  play_from_3_march(it => {
    rider = it.bo.open_tab("/horses/{it.horse}/diary")
    rider.click("Request an extra ride at $25")
    rider.type("Date", "2027-03-07")
    expect rider.count(css(".clashes")) == 0
    rider.type("Effort", "Hard")
    reason = "Sunday 7 March and Monday 8 March would be hard days in a row."
    expect rider.texts(css("form .clashes")) == [reason]
    rider.click("Send request")
    expect rider.texts(css(".requests b, .clashes")) == ["Sunday 7 March, hard", reason]
    expect shown_on(rider, 7) == "Free"
    expect not it.cy.open_tab("/horses/{it.horse}/diary").screen().contains("equest")

    owner = it.ann.open_tab("/horses/{it.horse}/diary")
    expect owner.is_visible("Bo's requests") and owner.is_disabled("Accept Sunday 7 March")
    for button in ["Call off Monday 8 March", "Yes, call it off", "Accept Sunday 7 March"] {
      owner.click(button)
    }

    expect owner.has_text(css("dialog"), "Bo would pay $25 for it.")
    owner.click("Yes, accept")
    expect shown_on(owner, 7) == "Bo Hard, extra" and owner.count(css(".requests")) == 0
    expect owner.texts(css(".summary"))[..2] == ["10 of 10 points", "4 of 10 points"]
  })
}

test "an arrangement's screen has its requests, to decline, to withdraw or lapsed" {
  play_from_3_march(it => {
    for day in [3, 6, 7] { _ = bo_requests(it, march(day), :light) }
    wait_days(1)
    it.ann.open_tab("/proposals/{it.agreed}").click("Decline Saturday 6 March")
    rider = it.bo.open_tab("/proposals/{it.agreed}")
    rider.click("Withdraw Sunday 7 March")
    expect rider.texts(css(".requests :is(b, .badge)")) == ["Wednesday 3 March, light", "Lapsed"]
    expect rider.texts(css(".step"))[4..] == [
      "Bo asked for an extra ride on Sunday 7 March, light",
      "Ann declined the extra ride on Saturday 6 March, light",
      "Bo withdrew the request for Sunday 7 March, light",
    ]
  })
}

test "both sides see a request as waiting on its own date, and then as lapsed for a week" {
  play_from_3_march(it => {
    _ = bo_requests(it, march(6), :light)

    // These are the 6th, the 7th, the 13th and the 14th.
    for (days_later, listed, is_waiting) in [
      (3, "Saturday 6 March, light", true),
      (1, "Saturday 6 March, light: Lapsed", false),
      (6, "Saturday 6 March, light: Lapsed", false),
      (1, "", false),
    ] {
      wait_days(days_later)
      for side in [copy it.ann, copy it.bo] {
        tab = side.open_tab("/proposals/{it.agreed}")
        expect tab.texts(css(".requests :is(b, .badge)")).join(": ") == listed
        expect (tab.count(css(".requests button")) > 0) == is_waiting
        tab.close()
      }
    }
  })
}

test "an owner adds an extra ride of her own" {
  play_from_3_march(it => {
    tab = it.ann.open_tab("/horses/{it.horse}/diary")
    tab.click("Add an extra ride of your own")
    tab.type("Date", "2027-03-05")
    tab.click("Add ride")
    expect tab.is_visible("That doesn't fit the diary. Friday 5 March already has a ride.")
    tab.type("Date", "2027-03-06")
    tab.click("Add ride")
    expect shown_on(tab, 6) == "You Light, extra" and tab.count(css(".clashes")) == 0
  })
}

test "My week leads with a member's own dated rides, and only the charged ones of an owner who has left" {
  play_from_3_march(it => {
    _ = it.bo.send(Server.horses.add(biscuit()))
    call_off_on(it.bo, it.horse, march(5))
    ann_accepts(it, bo_requests(it, march(14), :light))
    _ = bo_requests(it, march(13), :light)
    tab = it.bo.open_tab("/my-week")
    expect tab.texts(css("main :is(h2, h3)"))[..3]
      == ["This week", "Next week", "Your regular week"]
    expect tab.texts(css(".summary")) == ["2 rides", "4 rides"]
    expect [2, 4, 5, 13, 14].map(day => shown_on(tab, day)) == [
      "Juniper Moderate",
      "No ride",
      "No ride",
      "No ride",
      "Biscuit Moderate and Juniper Light, extra",
    ]
    tab.click("Show later weeks")
    expect tab.texts(css(".summary"))[2..] == List.filled(11, "3 rides")
    expect it.ann.open_tab("/my-week").texts(css(".summary")) == ["2 rides", "2 rides"]
    disable("ann")
    wait(15s)
    expect tab.texts(css(".summary"))[0] == "2 rides"
    expect tab.texts(css(".summary"))[1..] == List.filled(12, "1 ride")
    expect shown_on(tab, 2) == "Juniper Moderate"
  })
}

test "a rider's last ride stays in My week, though he can no longer open the horse" {
  play_from_3_march(it => {
    wait_days(6)
    it.ann.send(Server.horses.set_listed(it.horse, false))
    end_arrangement(it.ann, it.agreed)
    tab = it.bo.open_tab("/my-week")
    expect shown_on(tab, 9) == "Juniper Moderate" and tab.count(css(".dated-ride")) == 1
  })
}
