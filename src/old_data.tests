// old_data/ is what the program saved in a scene, before names had to be unique and before it kept
// a table of who's absent. Besides Ann, two members are named Bo and one You, and a guest has been
// invited as "ann". Cy has Fridays on Ann's Juniper, and has been disabled.
import test_tabs { css }
import server/scenarios { checkpoint, kill, start, wait }
import ./account { signed_in }
import ./cut_short { check_first_date_removes_it_all }
import ./diaries { points_of, riding, wait_days }
import ./main { play_on }
import ./people { disable, enable }
import ./proposals { ask }
import ./statement { bill, check_bo_owes, wait_for_april }
import ./horses

with scenarios

const saved_files = embed "old_data/"

// The release before diaries saved these in a scene, on 24 February. They have the stable that
// `play_from_3_march` sets up.
const files_before_diaries = embed "data_before_diaries/"

// The release in which a rest couldn't be undone saved these on 5 March. They have that stable too,
// with Juniper resting from 8 to 21 March.
const files_with_a_rest = embed "data_with_a_rest/"

fn play_on_old_data(scene: fn()) { play_on_saved(saved_files, 0, scene) }

fn play_on_saved(saved: [(Str, [u8])], days_later: Int, scene: fn()) {
  paths: List<Text> = saved.map(((name, _)) => "data/{name}")
  var files = List<(Str, [u8])>()
  for i, (_, bytes) in saved { files.push((paths[i], bytes)) }
  play_on(files, days_later, scene)
}

test "members whose saved names clash keep them, and can sign in and propose days" {
  play_on_old_data(() => {
    ann = signed_in("ann")
    horse = ann.send(Server.horses.board())[0].id
    for (mailbox, name) in [("bo", "Bo"), ("other-bo", "Bo"), ("you", "You")] {
      id = ask(signed_in(mailbox), horse, [(:sunday, :light)])
      expect ann.send(Server.proposals.one(id)).rider == name
    }
  })
}

test "a saved invitation whose name clashes can be sent again, but nobody else gets a saved name" {
  play_on_old_data(() => {
    admin = signed_in("admin")
    admin.send(Server.people.invite("ann", "guest@example.com", :member))
    for name in ["Ann", "Bo", "Cy"] {
      expect admin.send(Server.people.invite(name, "new@example.com", :member)) fails e
        and e.message.starts_with("That name is taken.")
    }
  })
}

test "someone who was disabled already is shown to have left, and only his return is mailed"
    with test_tabs {
  play_on_old_data(() => {
    since = checkpoint()
    tab = signed_in("ann").open_tab("/my-week")
    expect tab.texts(css(".stats dd, .badge")) == ["2", "$0", "$0", "Cy has left"]
    disable("cy")
    wait(1m)
    expect since.outgoing_calls("MAIL").is_empty()
    enable("cy")
    wait(1m)
    expect since.outgoing_calls("MAIL ann@example.com").size == 1
    kill()
    start([])
    tab.reload()
    expect tab.texts(css(".stats dd, .badge")) == ["2", "$0", "$25", "Accepted"]
  })
}

test "a horse from before there were diaries starts with this whole week's rides, but not its charges" {
  play_on_saved(files_before_diaries, 2, () => {
    bo = signed_in("bo")
    horse = bo.send(Server.horses.board())[0].id
    expect points_of(bo, horse) == List.filled(13, 7)
    expect riding(bo, horse, 0) == "1 Owner, 2 You, 4 Owner, 5 You"
    wait_for_april()
    check_bo_owes("5, 9, 12, 16, 19, 23, 26, 30", 200)
  })
}

test "an arrangement from before there were diaries isn't said to have its first ride to come" {
  play_on_saved(files_before_diaries, 0, () => {
    expect signed_in("bo").send(Server.proposals.mine()) is [agreed] and agreed.starts is none
  })
}

test "someone who was disabled already isn't charged until the date after he's back" {
  play_on_saved(saved_files, 4, () => {
    wait_days(7)
    enable("cy")
    wait_for_april()
    expect bill(signed_in("ann")) == "Cy: 19, 26 = 50.00; pays 0.00, receives 50.00"
  })
}

test "a rest that was saved when it couldn't be undone can be cut short" {
  play_on_saved(files_with_a_rest, 5, () => {
    ann = signed_in("ann")
    horse = ann.send(Server.horses.board())[0].id
    expect points_of(ann, horse)[..4] == [7, 0, 0, 7]
    check_first_date_removes_it_all(ann, horse)
  })
}
