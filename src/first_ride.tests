// Which ride a proposal, an arrangement and the mail about an acceptance name as the first.
import test_tabs { css }
import server/scenarios { checkpoint, set_peer, wait }
import ../share/dates { march }
import ./account { signed_in }
import ./helpers/mail { mailed, restore_mail }
import ./helpers/stable { play_from_3_march, wait_days }
import ./helpers/steps {
  accept_proposal, ask, back_on, call_off_on, disable, enable, rest_between, withdraw_proposal,
}

with scenarios, test_tabs

const accepted = "Ann accepted your proposal for Juniper"

// What Cy's screen says about when a proposal's rides start, or "".
fn start_note(id: Str) -> Text {
  tab = signed_in("cy").open_tab("/proposals/{id}")
  note = tab.texts(css(".start")).join("")
  tab.close()
  note
}

test "a rider who is accepted during a rest is told of his first ride, and of those that it takes" {
  play_from_3_march(it => {
    rest_between(it.ann, it.horse, march(8), march(21))
    expect start_note(it.waiting) == "The first of these rides would be on Wednesday 24 March."
    since = checkpoint()
    accept_proposal(it.ann, it.waiting)
    expect mailed(since, "cy") == [
      "{accepted}. Your first ride is on Wednesday 24 March. These regular rides are off: Wed 10 Mar, Wed 17 Mar.",
    ]
    expect start_note(it.waiting) == "The first of these rides is on Wednesday 24 March."
    back_on(it.ann, it.horse, march(15))
    expect start_note(it.waiting) == "The first of these rides is on Wednesday 17 March."
  })
}

test "his mail also lists the rides that a rest takes after his first" {
  play_from_3_march(it => {
    rest_between(it.ann, it.horse, march(15), march(21))
    since = checkpoint()
    accept_proposal(it.ann, it.waiting)
    expect mailed(since, "cy") == [
      "{accepted}. Your first ride is on Wednesday 10 March. These regular rides are off: Wed 17 Mar.",
    ]
  })
}

test "the first ride is past any call-off or hold, and is named until it's over" {
  play_from_3_march(it => {
    accept_proposal(it.ann, it.waiting)
    call_off_on(it.cy, it.horse, march(10))
    expect start_note(it.waiting).contains("Wednesday 17 March")
    disable("ann")
    expect start_note(it.waiting) == ""
    wait_days(14)
    enable("ann")
    expect start_note(it.waiting).contains("Wednesday 24 March")
    wait_days(7)
    expect start_note(it.waiting).contains("Wednesday 24 March")
    wait_days(1)
    expect start_note(it.waiting) == ""
  })
}

test "after a rest of the whole diary, the first ride is beyond its end" {
  play_from_3_march(it => {
    rest_between(it.ann, it.horse, march(3), dates.on(5, 30))
    expect start_note(it.waiting).contains("Wednesday 2 June")
    since = checkpoint()
    accept_proposal(it.ann, it.waiting)
    expect mailed(since, "cy") is [mail]
      and mail.contains("first ride is on Wednesday 2 June.")
      and mail.ends_with("Wed 19 May, Wed 26 May.")
  })
}

test "a proposal that doesn't fit names no ride" {
  play_from_3_march(it => {
    withdraw_proposal(it.cy, it.waiting)
    expect start_note(ask(it.cy, it.horse, [(:friday, :light)]))
      == "These rides would start in the week of Monday 8 March."
  })
}

test "a late mail about an acceptance says if its first ride has gone, or an earlier one is back" {
  play_from_3_march(it => {
    rest_between(it.ann, it.horse, march(10), march(10))
    set_peer("smtp", :down)
    accept_proposal(it.ann, it.waiting)
    back_on(it.ann, it.horse, march(10))
    call_off_on(it.ann, it.horse, march(17))
    wait(10m)
    expect mailed(restore_mail(), "cy").any(
      mail => mail.starts_with(
        "{accepted} (your riding on Wed 10 Mar has since come back) (your riding on Wed 17 Mar has since been called off)."
      )
    )
  })
}
