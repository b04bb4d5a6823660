// How the screens are laid out. These tests run in Chromium.
import calls { Seen }
import test_tabs { BrowserTab, css }
import server/scenarios { TestClient, wait }
import ../share/dates { DatedRide, march }
import ../share/rides { Rides }
import ./account { joined, joined_as, signed_in }
import ./extras
import ./history
import ./horses
import ./main { play }
import ./people
import ./proposals
import ./helpers/stable { juniper, list_juniper, play_from_3_march, wait_days }
import ./helpers/steps {
  arrange, ask, decline_proposal, disable, enable, end_arrangement, rest_between, seen_by,
}

with scenarios, test_tabs

test "an owner's long name doesn't run off a phone's screen" {
  play(() => {
    horse = list_juniper(joined("Wolfeschlegelsteinhausenbergerdorffwelchevoralternwaren"))
    tab = joined("bo").open_tab("/horses/{horse}")
    tab.resize(390, 800)
    expect not tab.overflows_horizontally(css("html"))
  })
}

fn on_phone(member: TestClient, path: Str) -> BrowserTab {
  tab = member.open_tab(path)
  tab.resize(390, 800)
  tab
}

// A box that scrolls or cuts off what's in it doesn't widen the page, so those are measured too.
fn check_fits(tab: BrowserTab) {
  boxes = css("html, dialog, .horse-card, div:has(> table), td, button, .badge, .dated-week li")
  expect not tab.overflows_horizontally(boxes)
}

test "no screen scrolls sideways on a phone, with the longest names that there can be" {
  set_time_limit(5m)
  play(() => {
    (owner, rider) = (joined_as("ann", "W".repeat(100)), joined_as("bo", "M".repeat(100)))
    admin = signed_in("admin")
    admin.send(Server.people.invite("Q".repeat(100), "{"q".repeat(60)}@example.com", :member))
    var listing = juniper()
    (listing.profile.name, listing.profile.breed) = ("H".repeat(40), "B".repeat(60))
    horse = owner.send(Server.horses.add(listing))
    declined = ask(rider, horse, [(:friday, :light)])
    decline_proposal(owner, declined)
    agreed = arrange(owner, rider, horse, [(:friday, :light)])
    waiting = ask(rider, horse, [(:tuesday, :hard), (:friday, :light)])
    owner.send(Server.proposals.suggest(seen_by(owner, waiting), Rides.of([(:sunday, :light)])))
    rider.send(Server.history.say(waiting, "Hello"))
    for day in [2, 7, 12] {
      rider.send(Server.extras.request(agreed, DatedRide { date: march(day), effort: :moderate }))
    }

    owner.send(Server.extras.accept(agreed, Seen.of(DatedRide {
      date: march(2),
      effort: :moderate,
    })))

    rest_between(owner, horse, march(22), march(28))
    wait_days(2)

    for member in [copy owner, copy rider, copy admin] {
      tab = on_phone(member, "/")
      for path in [
        "/",
        "/horses/{horse}",
        "/horses/{horse}/edit",
        "/horses/{horse}/diary",
        "/list-a-horse",
        "/proposals",
        "/proposals/{declined}",
        "/proposals/{agreed}",
        "/proposals/{waiting}",
        "/my-week",
        "/statement",
        "/account",
        "/people",
      ] {
        tab.visit(path)
        check_fits(tab)
      }
    }

    // Each of these buttons brings up more that has a name in it.
    for (member, path, button) in [
      (owner, "/proposals/{waiting}", "Decline"),
      (owner, "/proposals/{waiting}", "Suggest other days"),
      (rider, "/proposals/{waiting}", "Withdraw"),
      (rider, "/proposals/{waiting}", "Propose other days"),
      (admin, "/horses/{horse}", "Tuesday hard"),
      (owner, "/horses/{horse}/diary", "Call off Friday 19 March"),
      (owner, "/horses/{horse}/diary", "Accept Sunday 7 March"),
      (owner, "/horses/{horse}/diary", "Rest {listing.profile.name}"),
      (owner, "/horses/{horse}/diary", "Cut short, back on Monday 22 March"),
      (rider, "/horses/{horse}/diary", "Request an extra ride at $25"),
    ] {
      tab = on_phone(member, path)
      tab.click(button)
      check_fits(tab)
    }

    owner.send(Server.horses.set_listed(horse, false))
    for member in [owner, rider] { check_fits(on_phone(member, "/horses/{horse}")) }

    for (leaver, other) in [("ann", "bo"), ("bo", "ann")] {
      disable(leaver)
      tab = on_phone(signed_in(other), "/")
      for path in ["/horses/{horse}", "/proposals", "/proposals/{waiting}", "/my-week"] {
        tab.visit(path)
        expect tab.has_text(css(".badge"), "has left")
        check_fits(tab)
      }

      enable(leaver)
    }
  })
}

test "a resting date's button fits its box in the narrowest week of seven columns" {
  play(() => {
    ann = joined("ann")
    horse = list_juniper(ann)
    rest_between(ann, horse, march(8), march(14))
    tab = ann.open_tab("/horses/{horse}/diary")
    tab.resize(790, 800)
    expect tab.bounding_boxes(css(".dated-week li")).all(box => box.width < 100)
    expect not tab.overflows_horizontally(css(".dated-week :is(li, button)"))
  })
}

test "on a phone, the warning that a ride would stay off comes first, and stands out" {
  set_time_limit(5m)

  // The lower window is too short for the whole question.
  height = each(800, 400)
  play_from_3_march(it => {
    rest_between(it.ann, it.horse, dates.on(4, 5), dates.on(5, 16))
    it.ann.send(Server.extras.add_own(it.horse, DatedRide { date: dates.on(4, 4), effort: :hard }))
    tab = it.ann.open_tab("/horses/{it.horse}/diary")
    tab.resize(390, height)
    tab.click("Cut short, back on Monday 5 April")
    warning = css("dialog .alert.danger")
    rides = css("dialog p.muted", showing: "brings back 23 rides")
    expect tab.has_text(warning, "would stay off for good")
      and tab.has_text(warning, "Monday 5 April, hard (You)")
    (frame, box) = (tab.bounding_box(css("dialog")), tab.bounding_box(warning))
    bottom = box.y + box.height
    expect 0 <= frame.y <= box.y and bottom <= frame.y + frame.height <= F64(height)
    expect bottom <= tab.bounding_box(rides).y
  })
}

test "on a phone, a rider's one arrangement has no control for sorting above the planner" {
  play(() => {
    (ann, bo) = (joined("ann"), joined("bo"))
    horse = list_juniper(ann)
    _ = arrange(ann, bo, horse, [(:friday, :light)])
    expect not on_phone(bo, "/horses/{horse}").screen().contains("Sort by")
  })
}

test "on a phone, each table can be sorted just when it has more than one row" {
  set_time_limit(5m)
  play(() => {
    (ann, bo) = (joined("ann"), joined("bo"))
    horse = list_juniper(ann)
    tabs = ["/horses/{horse}", "/proposals", "/my-week"].map(path => on_phone(ann, path))
    first = arrange(ann, bo, horse, [(:friday, :light)])
    check_sorting(tabs, rows: 1)
    _ = arrange(ann, bo, horse, [(:sunday, :light)])
    check_sorting(tabs, rows: 2)
    end_arrangement(bo, first)
    check_sorting(tabs[..1], rows: 1)
  })
}

fn check_sorting(tabs: [BrowserTab], rows: Int) {
  wait(15s)
  for tab in tabs {
    expect tab.count(css("tbody tr")) == rows and tab.screen().contains("Sort by") == (rows > 1)
  }
}

test "a flagged day's ride is as tall as its neighbor's" {
  play(() => {
    tab = joined("bo").open_tab("/horses/{list_juniper(joined("ann"))}")
    tab.click("Sunday hard")
    expect tab.bounding_box(css("#monday .ride")).height
      == tab.bounding_box(css("#thursday .ride")).height
  })
}

test "all of a week's rides are equally tall, whichever days are flagged and however wide it is" {
  set_time_limit(5m)
  play(() => {
    tab = joined("bo").open_tab("/horses/{list_juniper(joined("ann"))}")

    // These fit, then make two hard days in a row, and then ask for a day that's taken.
    for ride in ["Friday light", "Sunday hard", "Thursday light"] {
      tab.click(ride)
      for width in [390, 700, 1280] {
        tab.resize(width, 800)
        heights = tab.bounding_boxes(css(".ride")).map(box => box.height.round())
        expect heights == List.filled(heights.size, heights[0])
      }
    }
  })
}

// ## The header

// Ann's My week, with this many proposals that she hasn't seen.
fn tab_with_news(count: Int) -> BrowserTab {
  (ann, bo) = (joined("ann"), joined("bo"))
  for _ in 0..count { _ = ask(bo, list_juniper(ann), [(:friday, :light)]) }
  tab = ann.open_tab("/my-week")
  expect tab.texts(css(".shell > header .news")) == if count == 0 { [] } else { ["{count} new"] }
  tab
}

fn check_header(tab: BrowserTab, width: Int) {
  tab.resize(width, 800)
  parts = tab.bounding_boxes(css(".shell > header :is(a, button)"))
  expect parts.size == 7
  for i, part in parts {
    expect part.x >= 0 and part.x + part.width <= F64(width) and part.y >= 0
    expect not parts[..i].any(other => other.overlaps(part))
  }

  expect not tab.overflows_horizontally(css(".shell > header, .shell > header :is(nav, a, button)"))

  // The title is on one line, and the screen starts below all that's at the top.
  expect parts[0].height < 36
  top_of_main = tab.bounding_box(css("main")).y
  expect parts.all(part => part.y > 700 or part.y + part.height <= top_of_main)
}

test "the header's title, links, avatar and button are whole and apart" {
  set_time_limit(5m)
  count = each(1, 12)
  play(() => {
    tab = tab_with_news(count)
    for width in [320, 390, 700, 780, 860, 1_280] { check_header(tab, width) }
  })
}

test "the header is whole at every width from 320 pixels up, however much is new" {
  set_time_limit(5m)
  count = each(0, 120)
  play(() => {
    tab = tab_with_news(count)

    // The links leave the bottom of the screen at about 768 pixels.
    for width in 320..760 by 40 { check_header(tab, width) }
    for width in 760..=772 { check_header(tab, width) }
    for width in 780..=1_100 by 10 { check_header(tab, width) }
  })
}
