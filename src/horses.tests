import test_tabs { css }
import server/scenarios { anonymous, wait }
import ./account { joined, signed_in }
import ./diaries
import ./main { play }
import ./helpers/shown { week_of }
import ./helpers/stable { biscuit, juniper, list_juniper }

with scenarios

test "an owner's own rides have to fit, when they list a horse and when they edit it" {
  play(() => {
    ann = joined("ann")
    id = list_juniper(ann)
    weekend = Rides.of([(:sunday, :hard), (:monday, :hard)])
    for (listing, reason) in [
      (Listing { ..juniper(), limit: 3 }, "Too much work: 1 point over the limit."),
      (Listing { ..juniper(), own_rides: weekend }, "Sunday and Monday are hard days in a row."),
    ] {
      message: Text = "That week doesn't work. {reason}"
      expect ann.send(Server.horses.add(listing)) fails e and e.message == message
      expect ann.send(Server.horses.update(id, Edit.of(juniper(), listing))) fails e
        and e.message == message
    }

    expect week_of(ann, id) == "Mon hard, Thu light"
  })
}

test "only its owner can change a horse, and a visitor can't see it" {
  play(() => {
    id = list_juniper(joined("ann"))
    cheaper = Edit.of(juniper(), Listing { ..juniper(), price: 1 })
    for other in [joined("bo"), signed_in("admin")] {
      expect other.send(Server.horses.to_edit(id)) fails e and e.kind is :forbidden
      expect other.send(Server.diaries.check_edit(id, 10, Rides {})) fails e
        and e.kind is :forbidden
      expect other.send(Server.horses.update(id, cheaper)) fails e and e.kind is :forbidden
      expect other.send(Server.horses.set_listed(id, false)) fails e and e.kind is :forbidden
    }

    expect anonymous().send(Server.horses.one(id)) fails e and e.kind is :signed_out
  })
}

test "a horse that's off the board is hidden from others until it's put back" {
  play(() => {
    (ann, bo) = (joined("ann"), joined("bo"))
    id = list_juniper(ann)
    ann.send(Server.horses.set_listed(id, false))
    expect bo.send(Server.horses.board()).is_empty() and ann.send(Server.horses.board()).size == 1
    expect bo.send(Server.horses.one(id)) fails e and e.kind is :not_found
    ann.send(Server.horses.set_listed(id, true))
    expect bo.send(Server.horses.board()).size == 1
  })
}

test "an edit from a form that's out of date doesn't undo a newer one" {
  play(() => {
    ann = joined("ann")
    id = list_juniper(ann)
    _ = ann.send(Server.horses.update(id, Edit.of(juniper(), Listing { ..juniper(), limit: 6 })))
    late = Edit.of(juniper(), Listing { ..juniper(), price: 30 })
    expect ann.send(Server.horses.update(id, late)) fails e and e.code == "changed_elsewhere"
  })
}

// ## Through the page

test "the board has each horse's price, week and points, in order of name" with test_tabs {
  play(() => {
    (ann, bo) = (joined("ann"), joined("bo"))
    tab = bo.open_tab("/")
    expect tab.is_visible("No horses are on the board yet. Yours could be the first.")
    _ = (list_juniper(ann), bo.send(Server.horses.add(biscuit())))
    wait(15s)
    expect tab.texts(css(".horse-card h2")) == ["Biscuit", "Juniper"]
    expect tab.texts(css(".price")) == ["$17.50 a day", "$25 a day"]
    expect tab.texts(css(".effort-meter b")) == ["2 of 2 points", "4 of 10 points"]
    expect tab.texts(css(".effort-meter .muted")) == ["0 to spare", "6 to spare"]
    expect tab.count(css(".cells span")) == 12 and tab.count(css(".cells .used")) == 6
    expect tab.count(css(".bar")) == 3
    expect tab.count(css(".week-bars > :first-child .effort-hard")) == 1
    expect tab.count(css(".week-bars > :last-child .effort-moderate")) == 1
    tab.click("Juniper")
    expect tab.is_visible("Bay Connemara · Confident riders · Owned by ann")
  })
}

test "the board finds horses by a word, or by a day with room for a ride" with test_tabs {
  play(() => {
    ann = joined("ann")
    _ = (list_juniper(ann), ann.send(Server.horses.add(biscuit())))
    tab = joined("bo").open_tab("/")
    tab.type("Search", "conne")
    expect tab.texts(css(".horse-card h2")) == ["Juniper"]
    tab.type("Search", "")
    tab.click("Free on Tuesday")
    expect tab.texts(css(".horse-card h2")) == ["Juniper"]
    tab.click("Free on Monday")
    expect tab.is_visible("No horse matches. Try another day or name.")
    tab.click("Free on Monday")
    expect tab.count(css(".horse-card")) == 2
  })
}

test "an owner lists a horse, and is warned about their own rides first" with test_tabs {
  play(() => {
    tab = joined("ann").open_tab("/")
    tab.click("List a horse")
    tab.type("Name", "Juniper")
    tab.type("Coat", "Gray")
    tab.type("Dollars per riding day", "-5")
    for ride in ["Sunday hard", "Monday hard"] { tab.click(ride) }
    expect tab.texts(css(".flagged .day-name")) == ["Mon", "Sun"]
    tab.click("Put on the board")
    expect tab.is_visible("Enter a price from $0 to $1,000.")
    tab.type("Dollars per riding day", "22.50")
    tab.click("Put on the board")
    expect tab.is_visible("That week doesn't work. Sunday and Monday are hard days in a row.")

    tab.click("Sunday light")
    tab.click("Put on the board")
    expect tab.is_visible("$22.50 a riding day") and tab.count(css(".coat-gray")) == 1
    expect tab.texts(css("#monday .ride, #sunday .ride")) == ["You Hard", "You Light"]
    expect tab.is_visible("4 of 10 points")
  })
}

test "an owner changes a horse's rides and limit, and takes it off the board" with test_tabs {
  play(() => {
    ann = joined("ann")
    id = list_juniper(ann)
    expect not joined("bo").open_tab("/horses/{id}").is_visible("Edit")
    tab = ann.open_tab("/horses/{id}")
    tab.click("Edit")
    tab.type("Weekly limit in effort points", "3")
    expect tab.texts(css(".problem")) == ["Too much work: 1 point over the limit."]
    tab.click("Thursday light")
    tab.click("Save")
    expect week_of(ann, id) == "Mon hard" and tab.is_visible("3 of 3 points")
    tab.click("Take off the board")
    expect tab.is_visible("Juniper is off the board, and isn't taking new proposals.")
  })
}

test "edits to a horse's rides from two devices don't silently undo each other" with test_tabs {
  play(() => {
    ann = joined("ann")
    id = list_juniper(ann)
    (laptop, phone) =
      (ann.open_tab("/horses/{id}/edit"), ann.open_tab("/horses/{id}/edit", browser: "phone"))
    laptop.click("Friday light")
    phone.click("Friday hard")
    laptop.click("Save")
    phone.click("Save")
    expect week_of(ann, id) == "Mon hard, Thu light, Fri light"
    phone.click("Keep mine")
    phone.click("Save")
    expect week_of(ann, id) == "Mon hard, Thu light, Fri hard"
  })
}
