// What each side sees and is mailed when someone's account is disabled, or enabled again.
import test_tabs { BrowserTab, css }
import server/scenarios { TestClient, checkpoint, kill, set_peer, start, wait }
import ../share/dates { march }
import ./account { signed_in }
import ./extras
import ./history
import ./horses
import ./main { play }
import ./news
import ./people { id_of }
import ./proposals
import ./helpers/mail { mailed, quiet_checkpoint, restore_mail }
import ./helpers/racing { Lag, race }
import ./helpers/shown { bill, check_bo_owes, later_events, shown_on }
import ./helpers/stable {
  Sharing, list_juniper, play_from_3_march, share_juniper, wait_days, wait_for_april,
}
import ./helpers/steps {
  accept_proposal, ann_accepts, arrange, ask, back_on, bo_requests, call_off_on, decline_proposal,
  disable, edit_juniper, enable, end_arrangement, read_news, rest_between, withdraw_proposal,
}

with scenarios, test_tabs

fn standings(member: TestClient, path: Str) -> List<Text> {
  member.open_tab(path).texts(css(".badge"))
}

// The count of rides, what's paid and what's received.
fn figures(my_week: BrowserTab) -> List<Text> {
  wait(15s)
  my_week.texts(css(".stats dd"))
}

test "riders see that an owner has left, and her rides aren't counted until she's back" {
  play(() => {
    Sharing { bo, cy, horse, agreed, waiting, .. } = share_juniper()
    my_week = bo.open_tab("/my-week")
    for _ in 0..2 { disable("ann") }
    for (rider, id) in [(copy bo, agreed), (copy cy, waiting)] {
      for path in ["/proposals/{id}", "/proposals", "/horses/{horse}"] {
        expect standings(rider, path) == ["Ann has left"]
      }
    }

    expect figures(my_week) == ["0", "$0", "$0"] and my_week.count(css(".ride")) == 0
    expect my_week.texts(css("tbody .row-link, tbody .badge")) == ["Juniper", "Ann has left"]
    expect bo.open_tab("/proposals/{agreed}").is_enabled("End arrangement")

    enable("ann")
    expect figures(my_week) == ["2", "$50", "$0"] and my_week.count(css(".ride")) == 2
    expect my_week.texts(css(".badge")) == ["Accepted"]
    expect standings(cy, "/proposals") == ["Waiting, doesn't fit"]
    expect bo.send(Server.horses.board()).is_empty()
    signed_in("ann").send(Server.horses.set_listed(horse, true))
    expect bo.send(Server.horses.board()).size == 1
  })
}

test "a rider who has left keeps his days in the horse's week until the owner ends them" {
  play(() => {
    Sharing { ann, horse, agreed, waiting, .. } = share_juniper()
    my_week = ann.open_tab("/my-week")
    expect figures(my_week) == ["2", "$0", "$50"]
    disable("bo")
    expect figures(my_week) == ["2", "$0", "$0"] and my_week.count(css("#lending .ride")) == 0
    tab = ann.open_tab("/horses/{horse}")
    expect tab.texts(css(".badge")) == ["Waiting, doesn't fit", "Bo has left"]
    expect tab.is_visible("7 of 10 points")
    expect accept_proposal(ann, waiting) fails e
      and e.message.contains("Tuesday already has a ride.")

    tab.visit("/proposals/{agreed}")
    for button in ["End arrangement", "Yes, end it"] { tab.click(button) }
    expect tab.texts(css(".badge")) == ["Ended"]
    tab.visit("/proposals/{waiting}")
    for button in ["Accept", "Yes, accept"] { tab.click(button) }
    expect tab.is_visible("5 of 10 points") and figures(my_week) == ["2", "$0", "$25"]
  })
}

test "a rider can end an arrangement with an owner who has left, and what's closed looks as before" {
  play(() => {
    Sharing { ann, bo, horse, agreed, .. } = share_juniper()
    decline_proposal(ann, ask(bo, horse, [(:sunday, :light)]))
    withdraw_proposal(bo, ask(bo, horse, [(:sunday, :light)]))
    disable("ann")
    end_arrangement(bo, agreed)
    expect standings(bo, "/proposals") == ["Ended", "Withdrawn", "Declined"]
  })
}

test "leaving and coming back add no entry to a conversation, and no mark" {
  play(() => {
    Sharing { bo, agreed, .. } = share_juniper()
    entries = bo.send(Server.history.entries(agreed))
    bo.send(Server.news.mark_read(agreed, entries[entries.size - 1].id))
    disable("ann")
    enable("ann")
    expect bo.send(Server.history.entries(agreed)) == entries and bo.send(Server.news.count()) == 0
  })
}

// ## Mail

const ann_left = "Ann has left, so your arrangement for Juniper is on hold."
const ann_is_back = "Ann is back, so your arrangement for Juniper is on again."

test "an owner's leaving and return are each mailed once, and not for a waiting proposal" {
  play(() => {
    _ = share_juniper()
    since = quiet_checkpoint()
    enable("ann")
    for _ in 0..2 { disable("ann") }
    expect mailed(since, "bo", within: 1h) == [ann_left]
    for _ in 0..2 { enable("ann") }
    expect mailed(since, "bo", within: 1h) == [ann_left, ann_is_back]
    expect mailed(since, "ann", within: 1h).size == 1 and since.outgoing_calls("MAIL").size == 3
  })
}

test "there's a mail for each arrangement, whether its owner or its rider has left" {
  play(() => {
    Sharing { ann, bo, cy, horse, agreed, .. } = share_juniper()
    end_arrangement(ann, arrange(ann, bo, horse, [(:sunday, :light)]))
    second = arrange(ann, bo, horse, [(:sunday, :light)])
    _ = arrange(bo, cy, list_juniper(bo), [(:sunday, :light)])
    since = quiet_checkpoint()
    disable("bo")
    bo_left: Text = "Bo has left, so your arrangement for Juniper is on hold."
    expect mailed(since, "ann", within: 1h) == [bo_left, bo_left]
      and mailed(since, "cy", within: 1h) == [bo_left]
    mails = since.outgoing_calls("MAIL")
    expect mails.size == 3
    for id in [agreed, second] {
      expect mails.count(mail => mail.contains("/proposals/{id}")) == 1
    }
  })
}

const bo_is_on_again =
  "Your account is enabled, so your arrangement with Ann for Juniper is on again"

test "a rider who is enabled is mailed once, with when he's charged from and which rides are off" {
  play_from_3_march(it => {
    disable("bo")
    wait_days(5)
    rest_between(it.ann, it.horse, march(12), march(12))
    (entries, since) = (later_events(it.ann, it.agreed), quiet_checkpoint())
    for _ in 0..2 { enable("bo") }
    expect mailed(since, "bo") == [
      "{bo_is_on_again}. Rides are charged again from Tuesday 9 March. These regular rides are off: Fri 12 Mar.",
    ]
    expect mailed(since, "ann") == ["Bo is back, so your arrangement for Juniper is on again."]
    expect later_events(it.ann, it.agreed) == entries
    wait_for_april()
    check_bo_owes("2, 9, 16, 19, 23, 26, 30", 175)
  })
}

test "someone who is enabled while the other side is disabled is told that it's still on hold" {
  play_from_3_march(_ => {
    disable("bo")
    wait_days(5)
    disable("ann")
    since = quiet_checkpoint()
    enable("bo")
    expect mailed(since, "bo")
      == ["Your account is enabled, but your arrangement with Ann for Juniper is still on hold."]
    enable("ann")
    expect mailed(since, "ann") == [
      "Your account is enabled, so your arrangement with Bo for Juniper is on again. Rides are charged again from Tuesday 9 March.",
    ]
  })
}

test "someone who is enabled on the day that he was disabled is told that it's charged too" {
  play_from_3_march(it => {
    for day in [5, 9] { call_off_on(it.bo, it.horse, march(day)) }
    ann_accepts(it, bo_requests(it, march(9), :light))
    since = quiet_checkpoint()
    disable("bo")
    enable("bo")

    // He rides on the 9th after all.
    expect mailed(since, "bo") == [
      "{bo_is_on_again}. Rides are charged again from Wednesday 3 March. These regular rides are off: Fri 5 Mar.",
    ]
  })
}

test "an owner who is enabled isn't mailed about a request from meanwhile, but it's marked as new" {
  play_from_3_march(it => {
    read_news(it.ann, it.agreed)
    since = quiet_checkpoint()
    disable("ann")
    saturday = bo_requests(it, march(13), :light)
    wait_days(5)
    enable("ann")
    expect mailed(since, "ann") == [
      "Your account is enabled, so your arrangement with Bo for Juniper is on again. Rides are charged again from Tuesday 9 March.",
    ]

    ann = signed_in("ann")
    expect ann.send(Server.proposals.one(it.agreed)).has_news
    expect it.bo.send(Server.horses.board()).is_empty()
    ann.send(Server.extras.accept(it.agreed, saturday))
    wait_days(6)
    check_bo_owes("2, 9, 12, 13", 100)
  })
}

test "a late mail to someone who was enabled says if a ride that was off has come back" {
  play_from_3_march(it => {
    disable("bo")
    wait_days(5)
    rest_between(it.ann, it.horse, march(12), march(12))
    _ = quiet_checkpoint()
    set_peer("smtp", :down)
    enable("bo")
    back_on(it.ann, it.horse, march(12))
    wait(10m)
    expect mailed(restore_mail(), "bo").has(
      "{bo_is_on_again} (your riding on Fri 12 Mar has since come back). Rides are charged again from Tuesday 9 March. These regular rides are off: Fri 12 Mar."
    )
  })
}

test "two requests at once to disable someone send one mail" (lags: [Lag; 2]) {
  set_time_limit(5m)
  play(() => {
    (_, admin) = (share_juniper(), signed_in("admin"))
    (disabling, since) = (Server.people.set_disabled(id_of(admin, "ann"), true), quiet_checkpoint())
    expect race(lags, _ => admin.post_call(disabling)).all(reply => reply.status() == 200)
    expect mailed(since, "bo", within: 1h) == [ann_left]
  })
}

test "after a mail outage and a restart, the mail that an owner has left says that she's back" {
  play(() => {
    _ = (share_juniper(), quiet_checkpoint())
    set_peer("smtp", :down)
    disable("ann")
    wait(20m)
    enable("ann")
    kill()
    start([])
    expect mailed(restore_mail(), "bo").sorted() == [
      "Ann has left, so your arrangement for Juniper is on hold (Ann has since come back).",
      ann_is_back,
    ]
  })
}

// How many minutes staff wait before they next disable or enable her.
type Pause = Int where 0 <= it <= 30

test "in whatever order the mails come, each one tells the truth about who has left" (
  pauses: [Pause; 4],
  is_back: Bool,
  is_ended: Bool,
) {
  set_time_limit(5m)
  play(() => {
    Sharing { ann, bo, agreed, horse, .. } = share_juniper()
    _ = quiet_checkpoint()
    set_peer("smtp", :down)
    late = arrange(ann, bo, horse, [(:sunday, :light)])
    changes = if is_back { 4 } else { 3 }
    for i in 0..changes {
      if i % 2 == 0 { disable("ann") } else { enable("ann") }
      wait(1m * pauses[i])
    }

    if is_ended { end_arrangement(bo, agreed) }
    since = restore_mail()
    mails = since.outgoing_calls("MAIL bo@example.com")

    // There's one for each change and each arrangement, and the late acceptance.
    expect mails.size == 2 * changes + 1
    for mail in mails {
      says_left = mail.body.contains("left") and not mail.body.contains("has since come back")
      expect says_left != is_back
      expect mail.body.contains("has since ended") == (is_ended and not mail.contains(late))
    }
  })
}

// ## A ride that's charged all the same

const friday_stands = "Your ride on Friday 5 March stands, and is charged."

// The days of March on which the rider's My week has a ride.
fn days_in_my_week(rider: TestClient) -> List<Int> {
  tab = rider.open_tab("/my-week")
  days = List.filled_by(31, i => i + 1).filter(day => shown_on(tab, day) is not ("" | "No ride"))
  tab.close()
  days
}

test "a rider whose owner is disabled on the day of a ride is told that it stands, and still sees it" {
  play_from_3_march(it => {
    wait_days(2)
    since = checkpoint()
    disable("ann")
    expect mailed(since, "bo") == ["{ann_left} {friday_stands}"]
    expect days_in_my_week(it.bo) == [2, 5]
    wait_days(1)
    expect bill(it.bo) == "Ann: 2, 5 = 50.00; pays 50.00, receives 0.00"
  })
}

test "if she's disabled on a day with no ride of his, his mail names none" {
  play_from_3_march(it => {
    wait_days(1)
    since = checkpoint()
    disable("ann")
    expect mailed(since, "bo") == [ann_left] and days_in_my_week(it.bo) == [2]
    wait_days(2)
    expect bill(it.bo) == "Ann: 2 = 25.00; pays 25.00, receives 0.00"
    expect days_in_my_week(it.bo) == [2]
  })
}

test "of a rider's two arrangements, just the one with that day's ride says that it stands" {
  play_from_3_march(it => {
    edit_juniper(it.ann, it.horse, listing => { listing.price = 30 })
    _ = arrange(it.ann, it.bo, it.horse, [(:saturday, :light)])
    wait_days(10)
    since = checkpoint()
    disable("ann")
    expect mailed(since, "bo").sorted()
      == [ann_left, "{ann_left} Your ride on Saturday 13 March stands, and is charged."]
    expect days_in_my_week(it.bo) == [9, 12, 13]
    wait_for_april()
    expect bill(signed_in("bo"))
      == "Ann: 2, 5, 9, 12 = 100.00; Ann: 13 = 30.00; pays 130.00, receives 0.00"
  })
}

test "an ending on the day of a ride says that it stands, whichever side is told" {
  is_by_owner = each(true, false)
  play_from_3_march(it => {
    wait_days(2)
    (since, ender) = (checkpoint(), if is_by_owner { copy it.ann } else { copy it.bo })
    end_arrangement(ender, it.agreed)
    expect mailed(since, "bo") + mailed(since, "ann")
      == if is_by_owner {
        ["Ann ended your arrangement for Juniper. {friday_stands}"]
      } else {
        [
          "Bo ended your arrangement for Juniper. Bo's ride on Friday 5 March stands, and is charged.",
        ]
      }

    wait_days(1)
    check_bo_owes("2, 5", 50)
  })
}

test "a ride on a date that began on hold isn't charged, so no mail says that it stands" {
  play_from_3_march(it => {
    disable("ann")
    wait_days(2)
    enable("ann")
    (since, ann) = (quiet_checkpoint(), signed_in("ann"))
    end_arrangement(ann, it.agreed)
    expect mailed(since, "bo") == ["Ann ended your arrangement for Juniper."]
  })
}

test "a late mail to an owner names the rider whose ride has gone, and then says that it has ended" {
  play_from_3_march(it => {
    wait_days(2)
    set_peer("smtp", :down)
    disable("bo")
    call_off_on(it.ann, it.horse, march(5))
    end_arrangement(it.ann, it.agreed)
    wait(10m)
    expect mailed(restore_mail(), "ann") == [
      "Bo has left, so your arrangement for Juniper is on hold (Bo's riding on Fri 5 Mar has since been called off) (the arrangement has since ended). Bo's ride on Friday 5 March stands, and is charged.",
    ]
  })
}

test "a late mail doesn't say that a ride stands, if it has been called off" {
  play_from_3_march(it => {
    wait_days(2)
    set_peer("smtp", :down)
    end_arrangement(it.ann, it.agreed)
    call_off_on(it.ann, it.horse, march(5))
    wait(10m)
    expect mailed(restore_mail(), "bo").has(
      "Ann ended your arrangement for Juniper (your riding on Fri 5 Mar has since been called off). {friday_stands}"
    )
  })
}
