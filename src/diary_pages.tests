// The diary, through the page.
import test_tabs { BrowserTab, css }
import server/scenarios { wait }
import ./diaries { play_from_3_march, wait_days }

with scenarios, test_tabs

// What a date's box says, apart from its buttons. `day` is in March.
pub fn shown_on(tab: BrowserTab, day: Int) -> Text {
  box: Text = "[data-date=\"2027-03-{day.zero_pad(2)}\"]"
  tab.texts(css("{box} .dated-ride, {box} .no-ride")).join(" and ")
}

test "a horse's screen leads to its diary" {
  play_from_3_march(it => {
    tab = it.cy.open_tab("/horses/{it.horse}")
    tab.click("Diary")
    expect tab.texts(css(".dated-week h3"))[..3] == ["This week", "Next week", "Week of 15 March"]
    expect tab.texts(css(".summary")) == List.filled(13, "7 of 10 points")
    expect [1, 2, 3, 5].map(day => shown_on(tab, day))
      == ["Owner Hard", "Sharer Moderate", "Free", "Sharer Light"]
    expect tab.texts(css(".past .date, [aria-current=date] .date"))
      == ["Mon 1 Mar", "Tue 2 Mar", "Wed 3 Mar"]
    expect tab.texts(css(".date")).last() == "Sun 30 May"
  })
}

test "an open diary turns by itself at midnight" {
  play_from_3_march(it => {
    wait_days(4)
    wait(14h + 58m)
    tab = it.cy.open_tab("/horses/{it.horse}/diary")
    expect tab.texts(css("[aria-current=date] .date")) == ["Sun 7 Mar"]
    wait(3m)
    expect tab.texts(css(".past .date, [aria-current=date] .date")) == ["Mon 8 Mar"]
    expect tab.texts(css(".date")).last() == "Sun 6 Jun"
  })
}
