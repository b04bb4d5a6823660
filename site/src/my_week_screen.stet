// A member's own week: the horses that they ride, who rides theirs, and what it all comes to.
import ../../share/money { Dollars, weekly_cost }
import ../../share/rides { Day, Rides }
import ../../src/horses
import ../../src/proposals { Proposal }
import ./layout { Shell }
import ./proposal_table { ProposalTable }
import ./week_overlay { Diary }
import ./words { dollars }

view MyWeekScreen() at "/my-week" in Shell {
  live own_horses = await Server.horses.my_listings()
  live all = await Server.proposals.mine()
  live arrangements = @all.filter(it => it.terms.status is :accepted)
  live counted = @arrangements.filter(it => not it.other_has_left)
  live borrowed = @counted.filter(it => not it.horse.is_mine)
  live lent = @counted.filter(it => it.horse.is_mine)
  live my_rides: List<(Text, Rides)> = @own_horses.map(it => (Text(it.profile.name), it.own_rides))
    + @borrowed.map(it => (it.horse.name, it.terms.rides))

  <title>"My week"</title>
  <hgroup>
    <h1>"My week"</h1>
    <p>"Everything that's agreed. It repeats every week."</p>
  </hgroup>
  <dl class="stats">
    <div><dt>"Your rides"</dt><dd>"{@my_rides.sum(((_, rides)) => rides.count())}"</dd></div>
    <div><dt>"You pay each week"</dt><dd>{dollars(total(@borrowed))}</dd></div>
    <div><dt>"You receive each week"</dt><dd>{dollars(total(@lent))}</dd></div>
  </dl>
  <section id="riding">
    <h2>"You ride"</h2>
    <Diary rides={@my_rides}/>
  </section>
  if not @lent.is_empty() {
    <section id="lending">
      <h2>"Others ride your horses"</h2>
      <Diary rides={@lent.map(it => ("{it.rider} on {it.horse.name}", it.terms.rides))}/>
    </section>
  }
  <ProposalTable heading="Arrangements" shown={@arrangements}/>
  if @counted.size < @arrangements.size {
    <p class="muted">"An arrangement isn't counted in your week while the other side is away."</p>
  }
  if @arrangements.is_empty() {
    <p class="muted">
      "You have no arrangements yet. " <a href="/">"Find a horse on the board."</a>
    </p>
  }
}

fn total(arrangements: [Proposal]) -> Dollars {
  arrangements.sum(it => weekly_cost(it.terms.price, it.terms.rides))
}
