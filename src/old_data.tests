// Each folder in old_data/ is what an earlier release saved in a scene, and still has to open.
import test_tabs { css }
import server/scenarios { checkpoint, kill, set_peer, start, wait }
import ../share/dates { march }
import ./account { signed_in }
import ./horses
import ./main { play_on }
import ./people
import ./proposals
import ./helpers/mail { mailed, restore_mail }
import ./helpers/shown { bill, check_bo_owes, points_of, rest_days, riding }
import ./helpers/stable { wait_days, wait_for_april }
import ./helpers/steps { ask, back_on, call_off_on, disable, enable, rest_between }

with scenarios

// This is from before names had to be unique, and before there was a table of who is disabled.
// Besides Ann, two members are named Bo and one You, and a guest has been invited as "ann". Cy has
// Fridays on Ann's Juniper, and has been disabled.
const before_unique_names = embed "old_data/before_unique_names/"

// This is the stable that `play_from_3_march` sets up, as it was on 24 February.
const before_diaries = embed "old_data/before_diaries/"

// This is that stable on 5 March, from when a rest couldn't be cut short. Juniper is resting from 8
// to 21 March.
const with_a_rest = embed "old_data/with_a_rest/"

// This is that stable on 3 March, with mail down. Bo has yet to hear that Ann accepted his extra
// for the 6th, and is resting Juniper from the 9th to the 12th.
const with_waiting_mail = embed "old_data/with_waiting_mail/"

fn play_on_saved(saved: [(Str, [u8])], days_later: Int, scene: fn()) {
  paths: List<Text> = saved.map(((name, _)) => "data/{name}")
  var files = List<(Str, [u8])>()
  for i, (_, bytes) in saved { files.push((paths[i], bytes)) }
  play_on(files, days_later, scene)
}

test "members whose saved names clash keep them, and can sign in and propose days" {
  play_on_saved(before_unique_names, 0, () => {
    ann = signed_in("ann")
    horse = ann.send(Server.horses.board())[0].id
    for (mailbox, name) in [("bo", "Bo"), ("other-bo", "Bo"), ("you", "You")] {
      id = ask(signed_in(mailbox), horse, [(:sunday, :light)])
      expect ann.send(Server.proposals.one(id)).rider == name
    }
  })
}

test "a saved invitation whose name clashes can be sent again, but nobody else gets a saved name" {
  play_on_saved(before_unique_names, 0, () => {
    admin = signed_in("admin")
    admin.send(Server.people.invite("ann", "guest@example.com", :member))
    for name in ["Ann", "Bo", "Cy"] {
      expect admin.send(Server.people.invite(name, "new@example.com", :member)) fails e
        and e.message.starts_with("That name is taken.")
    }
  })
}

test "someone who was disabled already is shown to have left, and only his return is mailed"
    with test_tabs {
  play_on_saved(before_unique_names, 0, () => {
    since = checkpoint()
    tab = signed_in("ann").open_tab("/my-week")
    expect tab.texts(css(".stats dd, .badge")) == ["2", "$0", "$0", "Cy has left"]
    disable("cy")
    wait(1m)
    expect since.outgoing_calls("MAIL").is_empty()
    enable("cy")
    wait(1m)
    expect since.outgoing_calls("MAIL ann@example.com").size == 1
    kill()
    start([])
    tab.reload()
    expect tab.texts(css(".stats dd, .badge")) == ["2", "$0", "$25", "Accepted"]
  })
}

test "a horse from before there were diaries starts with this whole week's rides, but not its charges" {
  play_on_saved(before_diaries, 2, () => {
    bo = signed_in("bo")
    horse = bo.send(Server.horses.board())[0].id
    expect points_of(bo, horse) == List.filled(13, 7)
    expect riding(bo, horse, 0) == "1 Owner, 2 You, 4 Owner, 5 You"
    wait_for_april()
    check_bo_owes("5, 9, 12, 16, 19, 23, 26, 30", 200)
  })
}

test "an arrangement from before there were diaries isn't said to have its first ride to come" {
  play_on_saved(before_diaries, 0, () => {
    expect signed_in("bo").send(Server.proposals.mine()) is [agreed] and agreed.starts is none
  })
}

test "someone who was disabled already isn't charged until the date after he's back" {
  play_on_saved(before_unique_names, 4, () => {
    wait_days(7)
    enable("cy")
    wait_for_april()
    expect bill(signed_in("ann")) == "Cy: 19, 26 = 50.00; pays 0.00, receives 50.00"
  })
}

test "a rest that was saved when it couldn't be undone can be cut short" {
  play_on_saved(with_a_rest, 5, () => {
    ann = signed_in("ann")
    horse = ann.send(Server.horses.board())[0].id
    expect points_of(ann, horse)[..4] == [7, 0, 0, 7]
    back_on(ann, horse, march(8))
    kill()
    start([])
    expect points_of(ann, horse) == List.filled(13, 7) and rest_days(ann, horse).is_empty()
    rest_between(ann, horse, march(8), march(21))
    expect points_of(ann, horse)[..4] == [7, 0, 0, 7]
    back_on(ann, horse, march(8))
    wait_for_april()
    check_bo_owes("2, 5, 9, 12, 16, 19, 23, 26, 30", 225)
  })
}

test "mail that an earlier release left waiting says what has happened to its rides since" {
  play_on_saved(with_waiting_mail, 2, () => {
    set_peer("smtp", :down)
    (ann, bo) = (signed_in("ann"), signed_in("bo"))
    horse = ann.send(Server.horses.board())[0].id
    call_off_on(bo, horse, march(6))
    back_on(ann, horse, march(12))
    expect mailed(restore_mail(), "bo").sorted() == [
      "Ann accepted your extra ride on Juniper for Saturday 6 March (it has since been called off).",
      "Ann cut short a rest for Juniper. That brings back your riding on Fri 12 Mar.",
      "Ann is resting Juniper (your riding on Fri 12 Mar has since come back). That calls off your riding on Tue 9 Mar, Fri 12 Mar.",
    ]
  })
}
