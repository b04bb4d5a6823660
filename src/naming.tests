import test_tabs { open_tab }
import server/scenarios { Reply, checkpoint, start, wait }
import ./account { joined, joined_as, mailed_code, post_join, signed_in }
import ./main { play }
import ./people
import ./helpers/racing { Lag, race }
import ./helpers/steps { disable }

with scenarios

const taken = "That name is taken. Add a surname or an initial."

// Asks for a code, and returns the reply to giving it.
fn try_joining(mailbox: Str, name: Str) -> Reply {
  since = checkpoint()
  _ = post_join(mailbox, name, none)
  post_join(mailbox, name, mailed_code(mailbox, since))
}

fn all_names() -> List<Text> {
  signed_in("admin").send(Server.people.list()).map(person => person.name).sorted()
}

test "a visitor is refused a name once they give their code, and only has to retype the name"
    with test_tabs {
  play(() => {
    (_, tab, since) = (joined("Bo"), open_tab("/"), checkpoint())
    tab.click("Create an account")
    tab.type("Email", "visitor@example.com")
    tab.type("Name", " b O")
    tab.type("Password", "a-password")
    tab.click("Join")
    expect tab.is_visible("We've emailed you a code.") and not tab.is_visible(taken)
    tab.type("Code", mailed_code("visitor", since))
    for next_name in ["you", "SHARER", "Owner", "ad min", "Bo K"] {
      tab.click("Join")
      expect tab.is_visible(taken)
      tab.type("Name", next_name)
    }

    tab.click("Join")
    expect tab.is_visible("Sign out") and all_names() == ["Admin", "Bo", "Bo K"]
  })
}

test "without the right code, a name that's taken gets the same reply as a free one" {
  code = each(none, some(Text("k7qm-2x9d-ht4b")))
  play(() => {
    _ = joined("Bo")
    (for_taken, for_free) = (post_join("di", "Bo", code), post_join("ed", "Ed", code))
    expect for_taken.status() == for_free.status() and for_taken.body == for_free.body
  })
}

test "disabled and invited members keep their names" {
  play(() => {
    (admin, _) = (signed_in("admin"), joined_as("bo", "Bo"))
    disable("bo")
    admin.send(Server.people.invite("Eve", "eve@example.com", :member))
    for name in ["Bo", "Eve"] {
      expect try_joining("visitor", name).contains(taken)
      expect admin.send(Server.people.invite(name, "guest@example.com", :member)) fails e
        and e.message == taken
    }
  })
}

test "an invitation holds its name until it's deleted, and can be sent again" with test_tabs {
  play(() => {
    (admin, since) = (signed_in("admin"), checkpoint())
    office = admin.open_tab("/people")
    for (name, mailbox) in [("Eve", "eve"), ("Eve", "eve"), ("eve", "other")] {
      office.type("Their name", name)
      office.type("Their email", "{mailbox}@example.com")
      office.click("Invite")
      wait(1m)
      expect office.is_visible(taken) == (mailbox == "other")
    }

    expect since.outgoing_calls("MAIL eve@example.com").size == 2
    expect since.outgoing_calls("MAIL other@example.com").is_empty()
    expect all_names() == ["Admin", "Eve"]
    office.click("Delete eve@example.com")
    office.click("Invite")
    wait(1m)
    expect since.outgoing_calls("MAIL other@example.com").size == 1
    expect all_names() == ["Admin", "eve"]
  })
}

test "inviting an address again can change its name, but not to one that's taken" {
  play(() => {
    (admin, _) = (signed_in("admin"), joined("Bo"))
    admin.send(Server.people.invite("Eve", "eve@example.com", :member))
    for name in ["bo", "Admin", "You"] {
      expect admin.send(Server.people.invite(name, "eve@example.com", :admin)) fails e
        and e.message == taken
    }

    admin.send(Server.people.invite("Eve K", "eve@example.com", :member))
    _ = joined_as("visitor", "Eve")
    expect all_names() == ["Admin", "Bo", "Eve", "Eve K"]
  })
}

test "of two people who are given a name at once, exactly one gets it" (
  lags: [Lag; 2],
  is_invited: [Bool; 2],
) {
  set_time_limit(5m)
  play(() => {
    (admin, since, names) = (signed_in("admin"), checkpoint(), ["Di", "di"])
    for i, name in names { _ = post_join("visitor-{i}", name, none) }
    codes = [mailed_code("visitor-0", since), mailed_code("visitor-1", since)]
    replies = race(lags, i => if is_invited[i] {
      admin.post_call(Server.people.invite(names[i], "guest-{i}@example.com", :member))
    } else {
      post_join("visitor-{i}", names[i], codes[i])
    })

    expect replies.count(reply => reply.contains(taken)) == 1 and all_names().size == 2
  })
}

test "the settings can add a second admin" {
  play(() => {
    start(["ADMIN_EMAIL=second@example.com"])
    expect signed_in("second").send(Server.account.is_admin())
    expect all_names() == ["Admin", "Admin"]
  })
}
