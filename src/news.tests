import test_tabs { css }
import server/scenarios {
  TestClient, checkpoint, kill, last_as_reply, move_clock, set_peer, start, wait,
}
import ../share/dates { march }
import ../share/rides { Rides }
import ./access { Action }
import ./account { joined, signed_in }
import ./history
import ./horses
import ./main { play }
import ./proposals
import ./helpers/mail { mailed, restore_mail }
import ./helpers/stable { juniper, list_juniper, play_from_3_march, wait_days }
import ./helpers/steps {
  accept_proposal, ann_accepts, ask, back_on, bo_requests, call_off_on, decline_proposal, disable,
  enable, end_arrangement, read_news, rest_between, seen_by, withdraw_proposal,
}

with scenarios

test "what one side does is marked as new for the other, until they open it" with test_tabs {
  play(() => {
    (ann, bo) = (joined("ann"), joined("bo"))
    _ = ask(bo, list_juniper(ann), [(:friday, :light)])
    expect bo.send(Server.news.count()) == 0
    tab = ann.open_tab("/proposals")
    expect tab.texts(css(".news")) == ["1 new", "New"]
    tab.click("Juniper")
    wait(5s)
    expect tab.count(css(".news")) == 0
    for button in ["Accept", "Yes, accept"] { tab.click(button) }
    expect bo.send(Server.news.count()) == 1 and ann.send(Server.news.count()) == 0
  })
}

test "a message that the page hasn't shown stays new" {
  play(() => {
    (ann, bo) = (joined("ann"), joined("bo"))
    id = ask(bo, list_juniper(ann), [(:friday, :light)])
    shown = ann.send(Server.history.entries(id))[0].id
    bo.send(Server.history.say(id, "One more thing"))
    ann.send(Server.news.mark_read(id, shown))
    expect ann.send(Server.news.count()) == 1
  })
}

test "a message that crosses a reply stops being new once it's shown, so the next is mailed"
    with test_tabs {
  play(() => {
    (ann, bo) = (joined("ann"), joined("bo"))
    id = ask(bo, list_juniper(ann), [(:friday, :light)])
    bo.send(Server.history.say(id, "I can start on Friday."))
    ann.send(Server.history.say(id, "Can you start on Friday?"))
    tab = ann.open_tab("/proposals/{id}")
    wait(1m)
    expect tab.texts(css(".message")) == ["I can start on Friday.", "Can you start on Friday?"]
    expect ann.send(Server.news.count()) == 0

    since = checkpoint()
    bo.send(Server.history.say(id, "Make that next Friday."))
    wait(1m)
    expect since.outgoing_calls("MAIL ann@example.com").size == 1
  })
}

test "each outcome is mailed, but messages are only mailed once a day until they're read" {
  play(() => {
    (ann, bo) = (joined("ann"), joined("bo"))
    since = checkpoint()
    id = ask(bo, list_juniper(ann), [(:friday, :light)])
    bo.send(Server.history.say(id, "Hello"))
    accept_proposal(ann, id)
    wait(1m)
    end_arrangement(ann, id)
    wait(1m)
    (to_ann, to_bo) =
      (since.outgoing_calls("MAIL ann@example.com"), since.outgoing_calls("MAIL bo@example.com"))
    expect to_ann.size == 1 and to_bo.size == 2
    expect last_as_reply(to_ann).contains("bo would like to ride Juniper.")
    expect last_as_reply(to_bo).contains("ann ended your arrangement for Juniper.")
    expect last_as_reply(to_bo).contains("https://app.example/proposals/{id}")
  })
}

test "with a message still unread, only an acceptance, a refusal or an ending is mailed" {
  play(() => {
    (ann, bo) = (joined("ann"), joined("bo"))
    (horse, sunday) = (list_juniper(ann), Rides.of([(:sunday, :light)]))
    id = ask(bo, horse, [(:friday, :light)])
    action = each(Action.accept, :decline, :end, :suggest, :revise, :withdraw)
    if action is :end { accept_proposal(ann, id) }
    ann.send(Server.history.say(id, "Hello"))
    wait(1m)

    (seen, since) = (seen_by(ann, id), checkpoint())
    match action {
      :accept => ann.send(Server.proposals.accept(seen))
      :decline => ann.send(Server.proposals.decline(seen))
      :end => bo.send(Server.proposals.end(seen))
      :suggest => ann.send(Server.proposals.suggest(seen, sunday))
      :revise => bo.send(Server.proposals.revise(seen, sunday))
      :withdraw => bo.send(Server.proposals.withdraw(seen))
      else => panic("extras.tests has the rest")
    }

    wait(1m)
    expect since.outgoing_calls("MAIL bo@example.com").size == Int(action is :accept | :decline)
    expect since.outgoing_calls("MAIL ann@example.com").size == Int(action is :end)
  })
}

test "a request is always mailed, and a mark only holds back other mail for a day" {
  play_from_3_march(it => {
    read_news(it.ann, it.agreed)
    since = checkpoint()
    ann_accepts(it, bo_requests(it, march(6), :light))
    wait_days(7)
    _ = bo_requests(it, march(13), :light)
    wait(1m)
    it.bo.send(Server.history.say(it.agreed, "Juniper looks lame"))
    expect mailed(since, "ann") == [
      "Bo asked for an extra ride on Juniper for Saturday 6 March.",
      "Bo asked for an extra ride on Juniper for Saturday 13 March.",
    ]

    wait(25h - 2m)
    next_day = checkpoint()
    for _ in 0..2 {
      it.bo.send(Server.history.say(it.agreed, "She's still lame"))
    }

    expect mailed(next_day, "ann") == ["Bo wrote to you about Juniper."]
    expect not since.outgoing_calls("MAIL").any(mail => mail.contains("lame"))
    expect it.ann.send(Server.proposals.one(it.agreed)).has_news
    read_news(it.ann, it.agreed)
    expect not it.ann.send(Server.proposals.one(it.agreed)).has_news
  })
}

// Whether Ann is mailed when this rider writes.
fn is_message_mailed(rider: TestClient, id: Str) -> Bool {
  wait(1s)
  since = checkpoint()
  rider.send(Server.history.say(id, "Hello"))
  not mailed(since, "ann").is_empty()
}

test "the 24 hours run from the last mail, and not from the last message or a restart" {
  play_from_3_march(it => {
    expect is_message_mailed(it.bo, it.agreed)
    wait(24h - 90s)
    start([])
    expect not is_message_mailed(it.bo, it.agreed)
    expect is_message_mailed(it.bo, it.agreed)
  })
}

test "a mail from while the clock was a year ahead doesn't hold back the next for a year" {
  play_from_3_march(it => {
    move_clock(24h * 365)
    expect is_message_mailed(signed_in("bo"), it.agreed)
    move_clock(24h * -365)
    expect is_message_mailed(signed_in("bo"), it.agreed)
  })
}

test "a mail that wasn't sent, since its reader was disabled, holds back no other" {
  play_from_3_march(it => {
    disable("ann")
    expect not is_message_mailed(it.cy, it.waiting)
    enable("ann")
    expect is_message_mailed(it.cy, it.waiting)
  })
}

test "a line break in a horse's name doesn't stop the mail" {
  play(() => {
    (ann, bo) = (joined("ann"), joined("bo"))
    var listing = juniper()
    listing.profile.name = "Zoë\r\nBcc: cy@example.com"
    since = checkpoint()
    _ = ask(bo, ann.send(Server.horses.add(listing)), [(:friday, :light)])
    wait(1m)
    expect since.outgoing_calls("MAIL ann@example.com").size == 1
    expect since.outgoing_calls("MAIL cy@example.com").is_empty()
  })
}

test "after a mail outage, a rider's last mail doesn't say that rides which have ended are on" {
  play(() => {
    (ann, bo) = (joined("ann"), joined("bo"))
    id = ask(bo, list_juniper(ann), [(:friday, :light)])
    set_peer("smtp", :down)
    accept_proposal(ann, id)
    wait(20m)
    end_arrangement(ann, id)
    wait(5s)
    since = restore_mail()
    mails = since.outgoing_calls("MAIL bo@example.com")
    expect mails.size == 2 and last_as_reply(mails).contains("ended")
  })
}

type Closing = ending | withdrawal | refusal
type Relay = down | slow | busy

test "however the relay fails, a mail that follows a proposal's close says that it's closed" (
  closing: Closing,
  relay: Relay,
  minutes: [u8; 2],
) {
  set_time_limit(5m)
  play(() => {
    (ann, bo) = (joined("ann"), joined("bo"))
    horse = list_juniper(ann)
    trouble: scenarios.PeerResponse = match relay {
      :down => :down
      :slow => :slow(20s)
      :busy => :status(451)
    }

    set_peer("smtp", trouble, optional: true)
    id = ask(bo, horse, [(:friday, :light)])
    ann.send(Server.history.say(id, "Hello"))
    if closing is :ending { accept_proposal(ann, id) }
    wait(1m * Int(minutes[0] % 30))
    since = checkpoint()
    match closing {
      :ending => end_arrangement(ann, id)
      :withdrawal => withdraw_proposal(bo, id)
      :refusal => decline_proposal(ann, id)
    }

    wait(1m * Int(minutes[1] % 30))
    set_peer("smtp", :ok)
    wait(1h)
    for name in ["ann", "bo"] {
      mails = since.outgoing_calls("MAIL {name}@example.com")
      is_closed =
        mails.map(mail => ["ended", "withdr", "declined"].any(it => mail.body.contains(it)))

      // One mail may have been on its way as the proposal closed.
      expect is_closed.count(it => not it) <= 1 and is_closed == is_closed.sorted()
      if name == "bo" and closing is not :withdrawal { expect is_closed.last() == true }
    }
  })
}

test "an ending isn't mailed until the relay has taken the acceptance that it undoes" {
  play(() => {
    (ann, bo) = (joined("ann"), joined("bo"))
    id = ask(bo, list_juniper(ann), [(:friday, :light)])
    wait(1m)
    since = checkpoint()
    set_peer("smtp", :slow(20s))
    accept_proposal(ann, id)
    wait(1s)
    set_peer("smtp", :ok)
    end_arrangement(ann, id)
    wait(10s)
    expect since.outgoing_calls("MAIL bo@example.com").size == 1
    wait(1m)
    expect last_as_reply(since.outgoing_calls("MAIL bo@example.com")).contains("ann ended")
  })
}

type Outage = lost_requests | lost_replies | offline | server_down

test "a mark that couldn't be cleared in an outage is cleared after it, with no warning"
    with test_tabs {
  outage = each(Outage.lost_requests, :lost_replies, :offline, :server_down)
  length = each(5s, 2m, 20m)
  play(() => {
    (ann, bo) = (joined("ann"), joined("bo"))
    _ = ask(bo, list_juniper(ann), [(:friday, :light)])
    tab = ann.open_tab("/proposals")
    tab.set_network(
      if outage is :lost_replies { :lost_reply(1_000) } else { :lost_request(1_000) },
      only: "/_calls/news/mark_read",
    )

    tab.click("Juniper")
    if outage is :offline { tab.set_network(:offline) }
    if outage is :server_down { kill() }
    wait(length)
    if outage is :server_down { start([]) }
    tab.set_network(:ok)
    wait(2m)
    expect ann.send(Server.news.count()) == 0
    expect not tab.screen().contains("saved")
  })
}

test "mail that waits through a restart says what has happened to its rides since" {
  play_from_3_march(it => {
    since = checkpoint()
    saturday = bo_requests(it, march(6), :light)
    expect mailed(since, "ann") == ["Bo asked for an extra ride on Juniper for Saturday 6 March."]
    set_peer("smtp", :down)
    ann_accepts(it, saturday)
    rest_between(it.ann, it.horse, march(9), march(12))
    kill()
    start([])
    call_off_on(it.bo, it.horse, march(6))
    back_on(it.ann, it.horse, march(12))
    expect mailed(restore_mail(), "bo").sorted() == [
      "Ann accepted your extra ride on Juniper for Saturday 6 March (it has since been called off).",
      "Ann cut short a rest for Juniper. That brings back your riding on Fri 12 Mar.",
      "Ann is resting Juniper (your riding on Fri 12 Mar has since come back). That calls off your riding on Tue 9 Mar, Fri 12 Mar.",
    ]
  })
}
