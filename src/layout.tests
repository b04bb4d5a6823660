// How the screens are laid out. These tests run in Chromium.
import test_tabs { css }
import server/scenarios
import ./account { joined }
import ./horses { list_juniper }
import ./main { play }

with scenarios, test_tabs

test "an owner's long name doesn't run off a phone's screen" {
  play(() => {
    horse = list_juniper(joined("Wolfeschlegelsteinhausenbergerdorffwelchevoralternwaren"))
    tab = joined("bo").open_tab("/horses/{horse}")
    tab.resize(390, 800)
    expect not tab.overflows_horizontally(css("html"))
  })
}
