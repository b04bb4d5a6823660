// A member's own week: the horses that they ride, who rides theirs, and what it all comes to.
import ../../share/dates
import ../../share/money { Dollars, weekly_cost }
import ../../share/rides { Day, Rides }
import ../../src/calendar
import ../../src/diaries
import ../../src/horses
import ../../src/proposals { Proposal }
import ./dated_week { DatedTile, DatedWeek, NoRide }
import ./layout { Shell }
import ./proposal_table { ProposalTable }
import ./week_overlay { RegularWeek }
import ./words { dollars }

view MyWeekScreen(edit all_weeks: Bool = false) at "/my-week" in Shell {
  live today = await Server.calendar.today()
  live dated = await Server.diaries.mine(@all_weeks)
  live own_horses = await Server.horses.my_listings()
  live all = await Server.proposals.mine()
  live arrangements = @all.filter(it => it.terms.status is :accepted)
  live counted = @arrangements.filter(it => not it.other_has_left)
  live borrowed = @counted.filter(it => not it.horse.is_mine)
  live lent = @counted.filter(it => it.horse.is_mine)
  live my_rides: List<(Text, Rides)> = @own_horses.map(it => (Text(it.profile.name), it.own_rides))
    + @borrowed.map(it => (it.horse.name, it.terms.rides))

  <title>"My week"</title>
  <hgroup>
    <h1>"My week"</h1>
    <p>"Your own rides. Press one to open its horse's diary."</p>
  </hgroup>
  for week in 0..if @all_weeks { dates.weeks_in_diary } else { 2 } {
    monday = dates.monday_of(@today) + 7 * week
    rides = @dated.filter(ride => dates.monday_of(ride.date) == monday)
    <DatedWeek monday={monday} today={@today} summary={rides.size.with_noun("ride", "rides")}>
      view contents(date) {
        for ride in rides.filter(it => it.date == date) key ride.horse_id {
          <a class="to-diary" href="/horses/{ride.horse_id}/diary">
            <DatedTile name={ride.horse} effort={ride.effort} is_extra={ride.is_extra}/>
          </a>
        }
        if not rides.any(ride => ride.date == date) { <NoRide words="No ride"/> }
      }
    </DatedWeek>
  }
  if not @all_weeks {
    <div><button on.click={@all_weeks = true}>"Show later weeks"</button></div>
  }
  <section>
    <hgroup>
      <h2>"Your regular week"</h2>
      <p>"Everything that's agreed to repeat, without call-offs, rests or extra rides."</p>
    </hgroup>
  </section>
  <dl class="stats">
    <div><dt>"Your rides"</dt><dd>"{@my_rides.sum(((_, rides)) => rides.count())}"</dd></div>
    <div><dt>"You pay each week"</dt><dd>{dollars(total(@borrowed))}</dd></div>
    <div><dt>"You receive each week"</dt><dd>{dollars(total(@lent))}</dd></div>
  </dl>
  <section id="riding">
    <h2>"You ride"</h2>
    <RegularWeek rides={@my_rides}/>
  </section>
  if not @lent.is_empty() {
    <section id="lending">
      <h2>"Others ride your horses"</h2>
      <RegularWeek rides={@lent.map(it => ("{it.rider} on {it.horse.name}", it.terms.rides))}/>
    </section>
  }
  <ProposalTable heading="Arrangements" shown={@arrangements}/>
  if @counted.size < @arrangements.size {
    <p class="muted">
      "An arrangement isn't counted in your regular week while the other side is away."
    </p>
  }
  if @arrangements.is_empty() {
    <p class="muted">
      "You have no arrangements yet. " <a href="/">"Find a horse on the board."</a>
    </p>
  }
}

fn total(arrangements: [Proposal]) -> Dollars {
  arrangements.sum(it => weekly_cost(it.terms.price, it.terms.rides))
}
