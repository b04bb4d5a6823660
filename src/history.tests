import test_tabs { css }
import server/scenarios { wait }
import ./account { joined, signed_in }
import ./main { play }
import ./helpers/stable { list_juniper }
import ./helpers/steps { ask }

with scenarios

test "both sides see each step and message, in order" with test_tabs {
  play(() => {
    ann = joined("ann")
    horse = list_juniper(ann)
    _ = ask(joined("cy"), horse, [(:sunday, :light)])
    rider = joined("bo").open_tab("/horses/{horse}")
    rider.click("Friday light")
    rider.type("A note for ann", "I've ridden for ten years.")
    rider.click("Send proposal")
    owner = ann.open_tab(rider.address())
    for button in ["Accept", "Yes, accept"] { owner.click(button) }
    owner.type("Message to bo", "The tack room code is 1234.")
    owner.click("Send")
    expect owner.value("Message to bo") == ""
    wait(15s)
    expect owner.texts(css(".message.mine")) == ["The tack room code is 1234."]
    for tab in [owner, rider] {
      expect tab.texts(css(".step"))
        == ["bo proposed Fri light", "bo wrote", "ann accepted", "ann wrote"]
      expect tab.texts(css(".message"))
        == ["I've ridden for ten years.", "The tack room code is 1234."]
    }
  })
}

test "nobody else can read or write in a conversation, and a blank message is refused" {
  play(() => {
    ann = joined("ann")
    id = ask(joined("bo"), list_juniper(ann), [(:friday, :light)])
    expect ann.send(Server.history.say(id, " ")) fails e and e.message == "Write a message first."
    for other in [joined("cy"), signed_in("admin")] {
      expect other.send(Server.history.entries(id)) fails e and e.kind is :not_found
      expect other.send(Server.history.say(id, "Hello")) fails e and e.kind is :not_found
    }
  })
}
