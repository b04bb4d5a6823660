import test_tabs { css }
import server/scenarios
import ./account { joined }
import ./main { play }

test "a listed horse is on everyone's board" with scenarios, test_tabs {
  play(() => {
    joined("ann").send(Server.horses.add(Profile { name: "Juniper" }, 25))
    tab = joined("bo").open_tab("/")
    expect tab.texts(css("main li")) == ["Juniper, owned by ann"]
  })
}
