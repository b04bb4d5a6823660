// The week of a proposal that's waiting, where the rider can change days and the owner can suggest
// others.
import calls
import ../../share/rides { Rides }
import ../../src/horses { Horse }
import ../../src/proposals { Proposal }
import ./agreeing { ask_to_agree }
import ./planner { Alternatives, DiaryFlag, Planner }
import ./week_overlay { WeekOverlay }
import ./words { cost_sum }

pub view WaitingWeek(proposal: Proposal, horse: Horse) {
  live terms = proposal.terms
  live decision = calls.deciding_on(@terms)
  live is_suggesting = proposal.allowed.has(:suggest)
  live rider = if @is_suggesting { proposal.rider } else { "You" }
  live verb = if @is_suggesting { "Suggest" } else { "Propose" }
  var is_choosing = false
  var chosen = Rides {}

  fn send(plan: Rides) {
    if @is_suggesting {
      await Server.proposals.suggest(@decision.seen, plan)
    } else {
      await Server.proposals.revise(@decision.seen, plan)
    }

    @is_choosing = false
  }

  <section>
    <header>
      <h2>"{horse.profile.name}'s week with these rides"</h2>
      if not @is_choosing {
        <button on.click={(@chosen, @is_choosing) = (@terms.rides, true)}>
          "{@verb} other days"
        </button>
      }
    </header>
    if @is_choosing {
      <form class="full-width" on.submit={await send(@chosen)}>
        <Planner horse={horse} price={@terms.price} wanted={edit @chosen} rider={@rider}/>
        <footer>
          <button class="primary">"{@verb} these days"</button>
          <button type="button" on.click={@is_choosing = false}>"Cancel"</button>
        </footer>
      </form>
    } else {
      <WeekOverlay
        load={horse.load}
        riders={horse.riders}
        wanted={@terms.rides}
        rider={@rider}
        clashes={copy proposal.clashes}
      />
      if @terms.suggestion is some(plan) {
        <Suggestion proposal={proposal} horse={horse} plan={plan}/>
      }
      <Alternatives horse={horse} wanted={@terms.rides} price={@terms.price}>
        view choice(plan) {
          <button aria-label="{@verb} {plan.summary()}" on.click={await send(plan)}>
            "{@verb} these"
          </button>
        }
      </Alternatives>
    }
  </section>
}

// A suggestion holds no days, so the week may have filled up since it was made.
view Suggestion(proposal: Proposal, horse: Horse, plan: Rides) {
  <div class="alert primary suggestion">
    <p>
      <b>"{if horse.is_mine { "You" } else { horse.owner }} suggested {plan.summary()}."</b>
      " {cost_sum(proposal.terms.price, plan)}."
      if not horse.load.fits(plan) { " That no longer fits." }
      <DiaryFlag horse_id={horse.id} plan={plan}/>
    </p>
    if proposal.allowed.has(:revise) and horse.load.fits(plan) {
      <button
        class="primary"
        on.click={
          seen = await ask_to_agree("Take", proposal.terms, plan) else return
          await Server.proposals.revise(seen, plan)
        }
      >
        "Take these days"
      </button>
    }
  </div>
}
