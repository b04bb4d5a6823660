import server/scenarios
import ../share/rides { Rides }
import ./account { joined, signed_in }
import ./horses { Listing }
import ./proposals
import ./helpers/shown { points_of, riding }
import ./helpers/stable { juniper, list_juniper, play_from_3_march, wait_days }
import ./helpers/steps { arrange, ask, edit_juniper, end_arrangement, seen_by }

with scenarios

test "the diary has thirteen weeks from this Monday, and only names a rider to the two sides" {
  play_from_3_march(it => {
    all = it.cy.send(Server.diaries.weeks(it.horse))
    expect all[0].days[0].date == dates.march(1) and all[12].days[6].date == dates.on(5, 30)
    expect points_of(it.cy, it.horse) == List.filled(13, 7)
    expect riding(it.ann, it.horse, 0) == "1 You, 2 Bo, 4 You, 5 Bo"
    expect riding(it.bo, it.horse, 0) == "1 Owner, 2 You, 4 Owner, 5 You"
    for other in [copy it.cy, signed_in("admin")] {
      expect riding(other, it.horse, 0) == "1 Owner, 2 Sharer, 4 Owner, 5 Sharer"
      expect not other.post_call(Server.diaries.weeks(it.horse)).contains(it.agreed)
    }

    it.ann.send(Server.horses.set_listed(it.horse, false))
    expect points_of(joined("di"), it.horse) fails e and e.kind is :not_found
    expect points_of(it.cy, it.horse).size == 13
  })
}

test "a new horse has this whole week's rides, and a new arrangement starts next Monday" {
  play_from_3_march(it => {
    horse = list_juniper(it.ann)
    _ = arrange(it.ann, it.cy, horse, [(:saturday, :light)])
    expect riding(it.ann, horse, 0) == "1 You, 4 You"
    expect riding(it.ann, horse, 1) == "8 You, 11 You, 13 Cy"
  })
}

test "an ending keeps today's ride, and drops the later ones" {
  play_from_3_march(it => {
    wait_days(6)
    end_arrangement(it.bo, it.agreed)
    expect riding(it.ann, it.horse, 0) == "8 You, 9 Bo, 11 You"
    expect points_of(it.ann, it.horse)[..2] == [6, 4]
  })
}

test "a lower limit starts next Monday, and a higher one at once" {
  play_from_3_march(it => {
    for (limit, this_week) in [(8, 10), (12, 12)] {
      edit_juniper(it.ann, it.horse, listing => { listing.limit = limit })
      expect it.bo.send(Server.diaries.weeks(it.horse))[..2].map(week => week.limit)
        == [this_week, limit]
    }
  })
}

test "an owner's new rides start next Monday, and can't be hard after a hard Sunday" {
  play_from_3_march(it => {
    on_sundays = Rides.of([(:thursday, :light), (:sunday, :hard)])
    edit_juniper(it.ann, it.horse, listing => { listing.own_rides = on_sundays })
    expect riding(it.ann, it.horse, 0) == "1 You, 2 Bo, 4 You, 5 Bo"
    expect riding(it.ann, it.horse, 1) == "9 Bo, 11 You, 12 Bo, 14 You"
    wait_days(7)
    expect edit_juniper(it.ann, it.horse, listing => { listing = juniper() }) fails e
      and e.message
        == "That doesn't fit the diary. Sunday 14 March and Monday 15 March would be hard days in a row."
  })
}

test "a hard Monday can't be accepted after the hard Sunday of an arrangement that ended that day" {
  play_from_3_march(it => {
    horse = it.ann.send(Server.horses.add(Listing { ..juniper(), own_rides: Rides {} }))
    sundays = arrange(it.ann, it.bo, horse, [(:sunday, :hard)])
    wait_days(11)
    end_arrangement(it.ann, sundays)
    mondays = seen_by(it.ann, ask(it.cy, horse, [(:monday, :hard)]))
    expect it.ann.send(Server.proposals.accept(mondays)) fails e
      and e.message
        == "That doesn't fit Juniper's diary. Sunday 14 March and Monday 15 March would be hard days in a row."
    wait_days(1)
    it.ann.send(Server.proposals.accept(mondays))
    expect riding(it.ann, horse, 0) == "" and riding(it.ann, horse, 1) == "22 Cy"
  })
}
