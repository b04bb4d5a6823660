// The example in README.md, step by step. If you change either, change the other.
import test_tabs { BrowserTab, css, open_tab }
import server/scenarios { checkpoint, wait }
import ./account { mailed_code }
import ./main { play }

fn join(name: Str) -> BrowserTab {
  (tab, since) = (open_tab("/", browser: name), checkpoint())
  tab.click("Create an account")
  tab.type("Email", "{name.lower_ascii()}@example.com")
  tab.type("Name", name)
  tab.type("Password", "oats-and-apples")
  tab.click("Join")
  tab.type("Code", mailed_code(name, since))
  tab.click("Join")
  tab
}

test "the README's example runs as it's shown" with scenarios, test_tabs {
  play(() => {
    ann = join("Ann")
    ann.click("List a horse")
    ann.type("Name", "Juniper")
    ann.type("Dollars per riding day", "25")
    ann.type("Weekly limit in effort points", "10")
    for button in ["Monday hard", "Thursday light", "Put on the board"] { ann.click(button) }
    expect ann.is_visible("4 of 10 points")

    bo = join("Bo")
    for button in ["Juniper", "Tuesday light", "Sunday hard"] { bo.click(button) }
    expect bo.is_visible("Sunday and Monday are hard days in a row.")
    bo.click("Send proposal")
    expect bo.texts(css(".badge")) == ["Waiting, doesn't fit"]
    expect bo.is_visible("What would fit instead")
    bo.click("Propose Tue light, Sat hard")
    expect bo.texts(css(".badge")) == ["Waiting"]

    wait(15s)
    ann.click(css("nav a[href='/proposals']"))
    for button in ["Juniper", "Accept", "Yes, accept"] { ann.click(button) }
    expect ann.is_visible("8 of 10 points") and ann.is_visible("2 days × $25 = $50 a week")
    expect ann.is_visible("The first of these rides is on Tuesday 9 March.")
  })
}
