// One horse, with its week, and the form for proposing days.
import calls
import router
import ../../share/rides { Rides }
import ../../src/horses { Horse }
import ./layout { Shell }
import ./planner { Planner }
import ./portrait { BesidePortrait }
import ./proposal_table { ProposalTable }
import ./week_overlay { WeekOverlay }
import ./words { dollars }
import ../../src/proposals

view HorseScreen(id: Text) at "/horses/{id}" in Shell {
  live horse = await Server.horses.one(id)
  live mine = await Server.proposals.mine()
  live current = @mine.filter(it => it.horse.id == id and it.terms.status is :waiting | :accepted)

  <title>{@horse.profile.name}</title>
  <Introduction horse={@horse}/>
  if not @horse.is_listed {
    <p class="alert">"{@horse.profile.name} is off the board, and isn't taking new proposals."</p>
  }
  <ProposalTable
    heading={if @horse.is_mine { "Sharers and proposals" } else { "Your days" }}
    shown={@current}
  />
  <section>
    if @horse.may_propose {
      <ProposalForm horse={@horse}/>
    } else {
      <h2>"{@horse.profile.name}'s week"</h2>
      <WeekOverlay load={@horse.load} riders={@horse.riders}/>
    }
  </section>
}

view ProposalForm(horse: Horse) {
  var wanted = Rides {}
  live price = calls.deciding_on(horse.price)

  <form
    class="full-width"
    on.submit={
      id = await Server.proposals.propose(horse.id, @price.seen, @wanted, form)
      router.push("/proposals/{id}")
    }
  >
    <hgroup>
      <h2>"Propose your days"</h2>
      <p>
        "Choose the days that you'd ride every week, and how hard each ride would be. Press a choice again to clear it. Your rides would start from the Monday after they're accepted."
      </p>
    </hgroup>
    <Planner horse={horse} price={horse.price} wanted={edit @wanted}/>
    <div>
      <label>
        "A note for {horse.owner}"
        <textarea
          name="note"
          rows="2"
          placeholder="Your experience, and what you'd like to do together"
        ></textarea>
      </label>
    </div>
    if not horse.load.fits(@wanted) {
      <p class="muted">
        "You can send this, but {horse.owner} would have to make room before accepting it."
      </p>
    }
    <footer><button class="primary" disabled={@wanted.is_empty()}>"Send proposal"</button></footer>
  </form>
}

view Introduction(horse: Horse) {
  <BesidePortrait coat={horse.profile.coat} marking={horse.profile.marking}>
    <hgroup>
      <h1>{horse.profile.name}</h1>
      <p>"{horse.profile.description()} · Owned by {horse.owner}"</p>
    </hgroup>
    if not horse.profile.about.is_blank() { <p class="written">{horse.profile.about}</p> }
    <div class="row">
      <p class="price"><b>{dollars(horse.price)}</b>" a riding day"</p>
      <a class="button end" href="/horses/{horse.id}/diary">"Diary"</a>
      if horse.is_mine {
        <a class="button" href="/horses/{horse.id}/edit">"Edit"</a>
        <button on.click={await Server.horses.set_listed(horse.id, not horse.is_listed)}>
          if horse.is_listed { "Take off the board" } else { "Put back on the board" }
        </button>
      }
    </div>
  </BesidePortrait>
}
