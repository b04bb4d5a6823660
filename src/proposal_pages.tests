// Proposing and answering, through the page.
import calls { Edit }
import test_tabs { css }
import server/scenarios { wait }
import ../share/rides { Day, Rides }
import ./account { joined }
import ./history
import ./horses { Listing }
import ./main { play }
import ./proposals
import ./helpers/shown { week_of }
import ./helpers/stable { biscuit, juniper, list_juniper }
import ./helpers/steps { arrange, ask, seen_by }

with scenarios, test_tabs

test "a rider is warned of hard days in a row, takes other days, and sends them" {
  play(() => {
    tab = joined("bo").open_tab("/horses/{list_juniper(joined("ann"))}")
    expect tab.is_disabled("Send proposal")
    for ride in ["Sunday hard", "Tuesday light"] { tab.click(ride) }
    expect tab.texts(css(".verdict li")) == ["Sunday and Monday are hard days in a row."]
    expect tab.texts(css(".flagged .day-name")) == ["Mon", "Sun"]
    expect tab.texts(css(".alternatives b")) == [
      "Tue light, Sat hard",
      "Tue light, Fri hard",
      "Tue light, Wed hard",
      "Tue light, Sun moderate",
    ]
    expect tab.texts(css(".kind")) == ["Other days", "Other days", "Other days", "Less work"]
    expect tab.texts(css(".alternatives .muted")).last() == "3 points · $50 a week"

    tab.click("Use Tue light, Sat hard")
    expect tab.texts(css(".verdict li")) == ["These rides fit the week."]
    expect tab.count(css(".flagged, .alternatives")) == 0 and tab.is_visible("8 of 10 points")
    expect tab.is_visible("2 days × $25 = $50 a week")
    tab.click("Send proposal")
    expect tab.texts(css(".badge")) == ["Waiting"]
    expect tab.texts(css(".ride")) == ["Owner Hard", "You Light", "Owner Light", "You Hard"]
    expect tab.texts(css(".decisions button")) == ["Withdraw"]
  })
}

test "the regular week says Free where nobody rides" {
  play(() => {
    (ann, bo) = (joined("ann"), joined("bo"))
    horse = list_juniper(ann)
    _ = arrange(ann, bo, horse, [(:tuesday, :moderate), (:friday, :light)])
    expect ann.open_tab("/horses/{horse}").texts(css(".days li:has(.free) :is(b, .free)"))
      == ["Wed", "Free", "Sat", "Free", "Sun", "Free"]
  })
}

test "a full week flags too much work, and says that nothing else would fit" {
  play(() => {
    tab = joined("bo").open_tab("/horses/{joined("ann").send(Server.horses.add(biscuit()))}")
    tab.click("Sunday hard")
    expect tab.texts(css(".verdict li"))
      == ["Too much work: 3 points over the limit.", "Sunday already has a ride."]
    expect tab.texts(css(".effort-meter b")) == ["5 of 2 points", "3 over"]
    expect tab.count(css(".cells .added.over")) == 3
      and tab.texts(css("#sunday .flag")) == ["Already taken"]
    expect tab.count(css(".cells .over")) == 3
    expect tab.is_visible("No other days would fit either, since this week is full.")
  })
}

test "a proposal is sent once, whatever the network does" {
  play(() => {
    ann = joined("ann")
    tab = joined("bo").open_tab("/horses/{list_juniper(ann)}")
    tab.click("Friday light")
    tab.set_network(each(:lost_request(1), :lost_reply(1), :repeat(5s)))
    tab.click("Send proposal")
    wait(45s)
    expect ann.send(Server.proposals.mine()).size == 1
    expect tab.address().starts_with("/proposals/")
  })
}

test "an owner accepts, the rider sees it at once, and later ends it" {
  play(() => {
    (ann, bo) = (joined("ann"), joined("bo"))
    horse = list_juniper(ann)
    address: Text = "/proposals/{ask(bo, horse, [(:friday, :moderate)])}"
    (owner, rider) = (ann.open_tab(address), bo.open_tab(address))
    expect owner.texts(css(".decisions button")) == ["Accept", "Decline"]
    for button in ["Accept", "Yes, accept"] { owner.click(button) }
    wait(15s)
    expect owner.texts(css("#friday .ride")) == ["bo Moderate"]
      and owner.is_visible("6 of 10 points")
    expect rider.texts(css("#friday .ride")) == ["You Moderate"] and rider.is_visible("Accepted")

    rider.click("End arrangement")
    rider.click("Keep it")
    expect week_of(ann, horse) == "Mon hard, Thu light, Fri moderate"
    rider.click("End arrangement")
    rider.click("Yes, end it")
    expect rider.is_visible("bo ended the arrangement")
    expect rider.is_visible("Ended") and week_of(ann, horse) == "Mon hard, Thu light"
  })
}

test "an owner declines one proposal, and the rider withdraws another" {
  play(() => {
    (ann, bo) = (joined("ann"), joined("bo"))
    horse = list_juniper(ann)
    owner = ann.open_tab("/proposals/{ask(bo, horse, [(:friday, :light)])}")
    owner.click("Decline")
    owner.click("Yes, decline it")
    expect owner.is_visible("Declined") and owner.count(css(".decisions button")) == 0
    expect owner.texts(css(".step")) == ["bo proposed Fri light", "ann declined"]
    rider = bo.open_tab("/proposals/{ask(bo, horse, [(:sunday, :light)])}")
    rider.click("Withdraw")
    rider.click("Yes, withdraw it")
    expect rider.is_visible("Withdrawn") and rider.is_visible("bo withdrew the proposal")
  })
}

test "an Accept that's overtaken by another is refused, and the screen shows what would fit" {
  play(() => {
    ann = joined("ann")
    horse = list_juniper(ann)
    tab = ann.open_tab("/proposals/{ask(joined("bo"), horse, [(:friday, :hard)])}")
    from_cy = seen_by(ann, ask(joined("cy"), horse, [(:saturday, :hard)]))
    tab.set_network(:late_request(2s))
    for button in ["Accept", "Yes, accept"] { tab.click(button) }
    ann.send(Server.proposals.accept(from_cy))
    wait(15s)
    expect tab.is_visible(
      "That doesn't fit Juniper's week now. Friday and Saturday are hard days in a row."
    )
    expect tab.is_disabled("Accept") and tab.is_visible("Waiting, doesn't fit")
    expect tab.texts(css(".alternatives b")) == ["Wed hard", "Fri moderate"]
  })
}

test "an owner suggests days that fit, the rider takes them, and the owner accepts" {
  play(() => {
    (ann, bo) = (joined("ann"), joined("bo"))
    horse = list_juniper(ann)
    address: Text = "/proposals/{ask(bo, horse, [(:tuesday, :hard)])}"
    owner = ann.open_tab(address)
    owner.click("Suggest Wed hard")
    rider = bo.open_tab(address)
    expect rider.texts(css(".suggestion p"))
      == ["ann suggested Wed hard. 1 day × $25 = $25 a week."]
    for button in ["Take these days", "Yes, take"] { rider.click(button) }
    expect rider.count(css(".suggestion")) == 0
    expect rider.texts(css(".step"))
      == ["bo proposed Tue hard", "ann suggested Wed hard", "bo changed the days to Wed hard"]
    owner.reload()
    for button in ["Accept", "Yes, accept"] { owner.click(button) }
    expect week_of(ann, horse) == "Mon hard, Wed hard, Thu light"
  })
}

test "each side can choose other days by hand, and a suggestion has to fit" {
  play(() => {
    (ann, bo) = (joined("ann"), joined("bo"))
    horse = list_juniper(ann)
    address: Text = "/proposals/{ask(bo, horse, [(:tuesday, :hard)])}"
    owner = ann.open_tab(address)
    for button in ["Suggest other days", "Suggest these days"] { owner.click(button) }
    expect owner.is_visible("Suggest days that fit. Monday and Tuesday are hard days in a row.")
    for button in ["Tuesday light", "Suggest these days"] { owner.click(button) }

    _ = arrange(ann, joined("cy"), horse, [(:tuesday, :light)])
    rider = bo.open_tab(address)
    expect rider.has_text(css(".suggestion"), "That no longer fits.")
      and not rider.is_visible("Take these days")
    for button in ["Propose other days", "Tuesday hard", "Sunday light", "Propose these days"] {
      rider.click(button)
    }

    expect rider.texts(css(".terms b")) == ["Sun light"]
  })
}

test "a new price stops a proposal that's being written, and leaves an arrangement as agreed" {
  play(() => {
    (ann, bo) = (joined("ann"), joined("bo"))
    horse = list_juniper(ann)
    agreed = arrange(ann, bo, horse, [(:tuesday, :light)])
    tab = bo.open_tab("/horses/{horse}")
    tab.click("Friday light")
    _ = ann.send(Server.horses.update(horse, Edit.of(juniper(), Listing {
      ..juniper(),
      price: 40,
    })))

    wait(15s)
    tab.click("Send proposal")
    expect ann.send(Server.proposals.mine()).size == 1
      and tab.is_visible("1 day × $40 = $40 a week")
    tab.visit("/proposals/{agreed}")
    expect tab.is_visible("1 day × $25 = $25 a week")
    tab.click("My week")
    expect tab.texts(css(".stats dd, tbody tr > :nth-child(4)")) == ["1", "$25", "$0", "$25"]
  })
}

test "the largest proposal there is gets alternatives" {
  play(() => {
    idle = Listing { profile: juniper().profile, price: 1_000, limit: 21 }
    tab = joined("bo").open_tab("/horses/{joined("ann").send(Server.horses.add(idle))}")
    for day in Day.all { tab.click("{day.label} hard") }
    expect tab.count(css(".problem")) == 7
    expect tab.texts(css(".alternatives .muted")) == List.filled(4, "17 points · $7,000 a week")
  })
}

test "a waiting proposal's alternatives are priced as it was proposed" {
  play(() => {
    (ann, bo) = (joined("ann"), joined("bo"))
    horse = list_juniper(ann)
    id = ask(bo, horse, [(:tuesday, :hard)])
    _ = ann.send(Server.horses.update(horse, Edit.of(juniper(), Listing {
      ..juniper(),
      price: 40,
    })))

    tab = bo.open_tab("/proposals/{id}")
    expect tab.has_text(css("main"), "The board now says $40 a day.")
    expect tab.texts(css(".alternatives .muted"))[0] == "3 points · $25 a week"
    tab.click("Propose other days")
    expect tab.texts(css(".cost")) == ["1 day × $25 = $25 a week"]
  })
}

test "a suggestion that changes on the rider's screen isn't taken by their next press" {
  play(() => {
    (ann, bo) = (joined("ann"), joined("bo"))
    id = ask(bo, list_juniper(ann), [(:tuesday, :hard)])
    tab = bo.open_tab("/proposals/{id}")
    for day in [Day.friday, Day.saturday] {
      ann.send(Server.proposals.suggest(seen_by(ann, id), Rides.of([(day, :hard)])))
      wait(15s)
    }

    tab.click("Take these days")
    expect tab.texts(css(".terms b")) == ["Tue hard"]
    expect tab.is_visible("Take Sat hard?")
    tab.click("Yes, take")
    expect tab.texts(css(".terms b")) == ["Sat hard"]
  })
}

test "a rider can't swap the days under an Accept by sending a message first" {
  play(() => {
    (ann, bo) = (joined("ann"), joined("bo"))
    horse = list_juniper(ann)
    id = ask(bo, horse, [(:friday, :light)])
    tab = ann.open_tab("/proposals/{id}")
    wait(15s)

    // The new days come while Ann's page is marking the message as read.
    tab.set_network(:late_request(300ms))
    bo.send(Server.history.say(id, "Friday is still fine."))
    wait(200ms)
    bo.send(Server.proposals.revise(seen_by(bo, id), Rides.of([(:friday, :hard)])))
    wait(1s)
    tab.click("Accept")
    expect week_of(ann, horse) == "Mon hard, Thu light"
  })
}

type Save = nothing | marking_read | own_message

test "one press never agrees to days that have changed, whatever the page was saving" {
  set_time_limit(5m)
  is_owner = each(true, false)
  save = each(Save.nothing, :marking_read, :own_message)
  lag = each(0ms, 200ms, 900ms, 3s)
  play(() => {
    (ann, bo) = (joined("ann"), joined("bo"))
    id = ask(bo, list_juniper(ann), [(:friday, :light)])
    ann.send(Server.proposals.suggest(seen_by(ann, id), Rides.of([(:sunday, :light)])))
    (reader, other) = if is_owner { (ann, bo) } else { (bo, ann) }
    tab = reader.open_tab("/proposals/{id}")
    wait(15s)

    if save is not :nothing { tab.set_network(:late_request(1s)) }
    if save is :marking_read { other.send(Server.history.say(id, "Hello")) }
    if save is :own_message {
      tab.type(css("textarea"), "Hello")
      tab.click("Send")
    }

    wait(lag)
    (seen, swapped) = (seen_by(other, id), Rides.of([(:saturday, :hard)]))
    other.send(
      if is_owner {
        Server.proposals.revise(seen, swapped)
      } else {
        Server.proposals.suggest(seen, swapped)
      }
    )
    before = seen_by(other, id).value
    wait(2s)
    tab.click(if is_owner { "Accept" } else { "Take these days" })
    expect seen_by(other, id).value == before
    expect tab.is_visible(if is_owner { "Accept Sat hard?" } else { "Take Sat hard?" })
  })
}

test "days that change while the question is open aren't agreed to by its answer" {
  is_owner = each(true, false)
  play(() => {
    (ann, bo) = (joined("ann"), joined("bo"))
    id = ask(bo, list_juniper(ann), [(:friday, :light)])
    ann.send(Server.proposals.suggest(seen_by(ann, id), Rides.of([(:sunday, :light)])))
    tab = (if is_owner { ann } else { bo }).open_tab("/proposals/{id}")
    tab.click(if is_owner { "Accept" } else { "Take these days" })
    (seen, swapped) = (seen_by(ann, id), Rides.of([(:saturday, :hard), (:tuesday, :light)]))
    if is_owner {
      bo.send(Server.proposals.revise(seen, swapped))
    } else {
      ann.send(Server.proposals.suggest(seen, swapped))
    }

    before = seen_by(ann, id).value
    wait(15s)
    expect tab.has_text(css("dialog"), "1 day × $25 = $25 a week.")
    tab.click(if is_owner { "Yes, accept" } else { "Yes, take" })
    expect tab.screen().contains("this has changed since you saw it")
    expect seen_by(ann, id).value == before
  })
}
