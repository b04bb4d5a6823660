import test_tabs { css }
import server/scenarios { TestClient, anonymous }
import ./account { joined, signed_in }
import ./main { play }

with scenarios

// Her owner rides hard on Monday and lightly on Thursday, which leaves 6 of her 10 points.
pub fn juniper() -> Listing {
  Listing {
    profile: Profile { name: "Juniper", breed: "Connemara" },
    price: 25,
    limit: 10,
    own_rides: Rides.of([(:monday, :hard), (:thursday, :light)]),
  }
}

pub fn list_juniper(owner: TestClient) -> Text { owner.send(Server.horses.add(juniper())) }

pub fn week_of(member: TestClient, id: Str) -> Text {
  member.send(Server.horses.one(id)).load.rides.summary()
}

test "a listed horse is on everyone's board" with test_tabs {
  play(() => {
    _ = list_juniper(joined("ann"))
    tab = joined("bo").open_tab("/")
    expect tab.texts(css("main li")) == ["Juniper, owned by ann"]
  })
}

test "an owner's own rides have to fit, when they list a horse and when they edit it" {
  play(() => {
    ann = joined("ann")
    id = list_juniper(ann)
    weekend = Rides.of([(:sunday, :hard), (:monday, :hard)])
    for (listing, reason) in [
      (Listing { ..juniper(), limit: 3 }, "Too much work: 1 point over the limit."),
      (Listing { ..juniper(), own_rides: weekend }, "Sunday and Monday are hard days in a row."),
    ] {
      message: Text = "That week doesn't work. {reason}"
      expect ann.send(Server.horses.add(listing)) fails e and e.message == message
      expect ann.send(Server.horses.update(id, Edit.of(juniper(), listing))) fails e
        and e.message == message
    }

    expect week_of(ann, id) == "Mon hard, Thu light"
  })
}

test "only its owner can change a horse, and a visitor can't see it" {
  play(() => {
    id = list_juniper(joined("ann"))
    cheaper = Edit.of(juniper(), Listing { ..juniper(), price: 1 })
    for other in [joined("bo"), signed_in("admin")] {
      expect other.send(Server.horses.to_edit(id)) fails e and e.kind is :forbidden
      expect other.send(Server.horses.update(id, cheaper)) fails e and e.kind is :forbidden
      expect other.send(Server.horses.set_listed(id, false)) fails e and e.kind is :forbidden
    }

    expect anonymous().send(Server.horses.one(id)) fails e and e.kind is :signed_out
  })
}

test "a horse that's off the board is hidden from others until it's put back" {
  play(() => {
    (ann, bo) = (joined("ann"), joined("bo"))
    id = list_juniper(ann)
    ann.send(Server.horses.set_listed(id, false))
    expect bo.send(Server.horses.board()).is_empty() and ann.send(Server.horses.board()).size == 1
    expect bo.send(Server.horses.one(id)) fails e and e.kind is :not_found
    ann.send(Server.horses.set_listed(id, true))
    expect bo.send(Server.horses.board()).size == 1
  })
}

test "an edit from a form that's out of date doesn't undo a newer one" {
  play(() => {
    ann = joined("ann")
    id = list_juniper(ann)
    _ = ann.send(Server.horses.update(id, Edit.of(juniper(), Listing { ..juniper(), limit: 6 })))
    late = Edit.of(juniper(), Listing { ..juniper(), price: 30 })
    expect ann.send(Server.horses.update(id, late)) fails e and e.code == "changed_elsewhere"
  })
}
