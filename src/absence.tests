// What the other side sees while someone's account is disabled.
import test_tabs { BrowserTab, css }
import server/scenarios { TestClient, wait }
import ./account { signed_in }
import ./history
import ./main { play }
import ./news
import ./people { disable, enable }
import ./proposals { Sharing, ask, seen_by, share_juniper }
import ./horses

with scenarios, test_tabs

fn standings(member: TestClient, path: Str) -> List<Text> {
  member.open_tab(path).texts(css(".badge"))
}

// The count of rides, what's paid and what's received.
fn figures(my_week: BrowserTab) -> List<Text> {
  wait(15s)
  my_week.texts(css(".stats dd"))
}

test "riders see that an owner has left, and her rides aren't counted until she's back" {
  play(() => {
    Sharing { bo, cy, horse, agreed, waiting, .. } = share_juniper()
    my_week = bo.open_tab("/my-week")
    for _ in 0..2 { disable("ann") }
    for (rider, id) in [(copy bo, agreed), (copy cy, waiting)] {
      for path in ["/proposals/{id}", "/proposals", "/horses/{horse}"] {
        expect standings(rider, path) == ["Ann has left"]
      }
    }

    expect figures(my_week) == ["0", "$0", "$0"] and my_week.count(css(".ride")) == 0
    expect my_week.texts(css("tbody .row-link, tbody .badge")) == ["Juniper", "Ann has left"]
    expect bo.open_tab("/proposals/{agreed}").is_enabled("End arrangement")

    enable("ann")
    expect figures(my_week) == ["2", "$50", "$0"] and my_week.count(css(".ride")) == 2
    expect my_week.texts(css(".badge")) == ["Accepted"]
    expect standings(cy, "/proposals") == ["Waiting, doesn't fit"]
    expect bo.send(Server.horses.board()).is_empty()
    signed_in("ann").send(Server.horses.set_listed(horse, true))
    expect bo.send(Server.horses.board()).size == 1
  })
}

test "a rider who has left keeps his days in the horse's week until the owner ends them" {
  play(() => {
    Sharing { ann, horse, agreed, waiting, .. } = share_juniper()
    my_week = ann.open_tab("/my-week")
    expect figures(my_week) == ["2", "$0", "$50"]
    disable("bo")
    expect figures(my_week) == ["2", "$0", "$0"] and my_week.count(css("#lending .ride")) == 0
    tab = ann.open_tab("/horses/{horse}")
    expect tab.texts(css(".badge")) == ["Waiting, doesn't fit", "Bo has left"]
    expect tab.is_visible("7 of 10 points")
    expect ann.send(Server.proposals.accept(seen_by(ann, waiting))) fails e
      and e.message.contains("Tuesday already has a ride.")

    tab.visit("/proposals/{agreed}")
    for button in ["End arrangement", "Yes, end it"] { tab.click(button) }
    expect tab.texts(css(".badge")) == ["Ended"]
    tab.visit("/proposals/{waiting}")
    for button in ["Accept", "Yes, accept"] { tab.click(button) }
    expect tab.is_visible("5 of 10 points") and figures(my_week) == ["2", "$0", "$25"]
  })
}

test "a rider can end an arrangement with an owner who has left, and what's closed looks as before" {
  play(() => {
    Sharing { ann, bo, horse, agreed, .. } = share_juniper()
    ann.send(Server.proposals.decline(seen_by(ann, ask(bo, horse, [(:sunday, :light)]))))
    bo.send(Server.proposals.withdraw(seen_by(bo, ask(bo, horse, [(:sunday, :light)]))))
    disable("ann")
    bo.send(Server.proposals.end(seen_by(bo, agreed)))
    expect standings(bo, "/proposals") == ["Ended", "Withdrawn", "Declined"]
  })
}

test "leaving and coming back add no entry to a conversation, and no mark" {
  play(() => {
    Sharing { bo, agreed, .. } = share_juniper()
    entries = bo.send(Server.history.entries(agreed))
    bo.send(Server.news.mark_read(agreed, entries[entries.size - 1].id))
    disable("ann")
    enable("ann")
    expect bo.send(Server.history.entries(agreed)) == entries and bo.send(Server.news.count()) == 0
  })
}
