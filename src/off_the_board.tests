// What riders see of a horse that's off the board.
import calls { Edit }
import test_tabs { css, role }
import server/scenarios { TestClient, wait }
import ../share/profile { Profile }
import ../share/rides { Rides }
import ./history
import ./horses { Listing }
import ./main { play }
import ./proposals
import ./helpers/shown { week_of }
import ./helpers/stable { Sharing, juniper, share_juniper }
import ./helpers/steps { ask, decline_proposal, end_arrangement, withdraw_proposal }

with scenarios, test_tabs

const hidden = "That horse isn't on the board."

fn replies_to(rider: TestClient, horse: Str, proposal: Str) -> List<Text> {
  [
    rider.post_call(Server.horses.board()).body,
    rider.post_call(Server.horses.one(horse)).body,
    rider.post_call(Server.horses.to_edit(horse)).body,
    rider.post_call(Server.proposals.mine()).body,
    rider.post_call(Server.proposals.one(proposal)).body,
    rider.post_call(Server.history.entries(proposal)).body,
  ]
}

test "a declined rider keeps his proposal, and learns no more of the horse until she's put back" {
  play(() => {
    Sharing { ann, bo, cy, horse, waiting, .. } = share_juniper()
    ann.send(Server.horses.set_listed(horse, false))
    expect bo.open_tab("/horses/{horse}").is_visible("7 of 10 points")
    tab = cy.open_tab("/horses/{horse}")
    expect tab.is_visible("7 of 10 points")
    decline_proposal(ann, waiting)
    wait(15s)
    expect tab.is_visible(hidden) and not tab.screen().contains("points")

    tab.visit("/proposals/{waiting}")
    expect tab.texts(css("h1, .badge, .terms b, .terms span"))
      == ["Cy and Juniper", "Declined", "Tue light", "1 day × $25 = $25 a week"]
    expect tab.has_text(css("hgroup"), "Owned by Ann") and tab.count(css(".coat-bay")) == 1
    tab.type("Message to Ann", "Thanks anyway.")
    tab.click("Send")
    expect ann.send(Server.history.entries(waiting)).last()?.event == :said("Thanks anyway.")

    wait(15s)
    before = replies_to(cy, horse, waiting)
    profile = Profile { ..juniper().profile, about: "She's fit again." }
    changed = Listing { profile, price: 40, limit: 12, own_rides: Rides.of([(:sunday, :hard)]) }
    _ = ann.send(Server.horses.update(horse, Edit.of(juniper(), changed)))
    expect replies_to(cy, horse, waiting) == before

    ann.send(Server.horses.set_listed(horse, true))
    tab.click("Juniper")
    for text in ["She's fit again.", "$40 a riding day", "6 of 12 points"] {
      expect tab.is_visible(text)
    }
  })
}

test "a rider ends his arrangement from its screen, and can then no longer open the horse" {
  play(() => {
    Sharing { ann, bo, horse, agreed, .. } = share_juniper()
    ann.send(Server.horses.set_listed(horse, false))
    tab = bo.open_tab("/proposals/{agreed}")
    for button in ["End arrangement", "Yes, end it"] { tab.click(button) }
    wait(15s)
    expect tab.texts(css(".badge")) == ["Ended"] and tab.is_visible("Bo ended the arrangement")
    expect tab.texts(role(:alert)).all(text => text.is_blank()) and not tab.is_visible(hidden)
    tab.click("Juniper")
    expect tab.is_visible(hidden)
    tab.visit("/proposals")
    expect tab.texts(css("tbody .row-link, tbody .badge")) == ["Juniper", "Ended"]
  })
}

test "a rider sees the horse until the last of his proposals closes" {
  play(() => {
    Sharing { ann, bo, horse, agreed, .. } = share_juniper()
    more = ask(bo, horse, [(:sunday, :light)])
    ann.send(Server.horses.set_listed(horse, false))
    end_arrangement(bo, agreed)
    expect week_of(bo, horse) == "Mon hard, Thu light"
    withdraw_proposal(bo, more)
    expect week_of(bo, horse) fails e and e.message == hidden
  })
}
