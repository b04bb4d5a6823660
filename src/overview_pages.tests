// The screens that sum up a member's proposals and their week.
import test_tabs { css, open_tab }
import server/scenarios { TestClient }
import ./account { joined, sign_in_by_form }
import ./horses
import ./main { play }
import ./helpers/stable { biscuit, list_juniper }
import ./helpers/steps { arrange, ask, end_arrangement }

with scenarios, test_tabs

// Ann lends Juniper to Bo and Cy, and rides Bo's Biscuit. One more arrangement has ended, and one
// proposal is waiting.
fn ann_at_a_busy_stable() -> TestClient {
  (ann, bo, cy) = (joined("ann"), joined("bo"), joined("cy"))
  (hers, his) = (list_juniper(ann), bo.send(Server.horses.add(biscuit())))
  end_arrangement(cy, arrange(ann, cy, hers, [(:sunday, :light)]))
  _ = arrange(ann, bo, hers, [(:tuesday, :light), (:saturday, :hard)])
  _ = arrange(ann, cy, hers, [(:wednesday, :light)])
  _ = arrange(bo, ann, bo.send(Server.horses.add(horses.Listing { ..biscuit(), limit: 9 })), [
    (:monday, :moderate),
  ])
  _ = ask(ann, his, [(:friday, :light)])
  _ = ask(cy, hers, [(:friday, :light)])
  ann
}

test "My week has a member's own rides and arrangements, and nothing that's waiting or ended" {
  play(() => {
    tab = ann_at_a_busy_stable().open_tab("/my-week")
    expect tab.texts(css(".stats dd")) == ["3", "$17.50", "$75"]
    expect tab.texts(css("#riding .ride")) == ["Juniper Hard", "Biscuit Moderate", "Juniper Light"]
    expect tab.count(css("#riding .monday .ride")) == 2
    expect tab.texts(css("#lending .ride"))
      == ["bo on Juniper Light", "cy on Juniper Light", "bo on Juniper Hard"]
  })
}

test "proposals are listed by what's to be done about them, with the latest first" {
  play(() => {
    tab = ann_at_a_busy_stable().open_tab("/proposals")
    expect tab.texts(css("main h2")) == ["For you to answer", "Sent by you", "Arrangements", "Past"]
    expect tab.texts(css("tbody tr > :nth-child(2)")) == ["cy", "You", "You", "cy", "bo", "cy"]
    expect tab.texts(css("tbody tr > :nth-child(4)"))
      == ["$25", "$17.50", "$17.50", "$25", "$50", "$25"]
    expect tab.texts(css("tbody tr > :nth-child(5)"))
      == ["Waiting", "Waiting, doesn't fit", "Accepted", "Accepted", "Accepted", "Ended"]
  })
}

test "a horse's screen lists just its own sharers and waiting proposals" {
  play(() => {
    tab = ann_at_a_busy_stable().open_tab("/")
    tab.click("Juniper")
    expect tab.texts(css("tbody tr > :nth-child(3)"))
      == ["Fri light", "Wed light", "Tue light, Sat hard"]
  })
}

test "a newcomer's screens are empty, and say so" {
  play(() => {
    tab = joined("di").open_tab("/proposals")
    expect tab.is_visible("You haven't made or been sent any proposals yet.")
    tab.click("My week")
    expect tab.texts(css(".stats dd")) == ["0", "$0", "$0"]
  })
}

test "a visitor is welcomed, and sees nothing of the stable until they sign in" {
  play(() => {
    tab = open_tab("/horses/{list_juniper(joined("ann"))}")
    expect tab.is_visible("Welcome to the stable") and not tab.screen().contains("Juniper")
    sign_in_by_form(tab, "ann", "a-password")
    expect tab.is_visible("Juniper's week")
  })
}
