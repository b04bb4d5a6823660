// One proposal or arrangement, laid over the horse's week as it is now.
import calls
import widgets/dialog
import ../../src/proposals { Proposal }
import ./agreeing { ask_to_agree }
import ./conversation { Conversation }
import ./extra_rides { ExtraRides }
import ./layout { Shell }
import ./planner { Alternatives }
import ./portrait { BesidePortrait }
import ./standing { Standing, StandingBadge, would_fit }
import ./waiting_week { WaitingWeek }
import ./week_overlay { WeekOverlay }
import ./words { cost_sum, dollars, other_side, start_note }
import ../../src/calendar
import ../../src/history
import ../../src/news

view ProposalScreen(id: Text) at "/proposals/{id}" in Shell {
  live proposal = await Server.proposals.one(id)
  live entries = await Server.history.entries(id)
  live today = await Server.calendar.today()
  live latest_id: Text = @entries.last()?.id else ""

  task watch_news {
    run while @proposal.has_news
    restart on @latest_id

    mark_read(@latest_id)
  }

  // Nobody pressed anything, so an outage is waited out in silence. Marking twice does no harm.
  // This isn't in the task, since the error of a call whose caller has stopped is always shown.
  action mark_read(entry_id: Text) {
    queue if running

    loop {
      await Server.news.mark_read(id, entry_id) catch error {
        if error.kind is not (:unreachable | :uncertain) { fail error }
        await sleep(30s)
        continue
      }

      return
    }
  }

  <Summary proposal={@proposal}/>
  if @proposal.terms.status is :accepted { <ExtraRides arrangement={@proposal} today={@today}/> }
  if @proposal.details is some(horse) {
    match @proposal.terms.status {
      :waiting => <WaitingWeek proposal={@proposal} horse={horse}/>
      :accepted => <section>
        <header>
          <h2>"{horse.profile.name}'s week"</h2>
          <a class="button" href="/horses/{horse.id}/diary">"Diary"</a>
        </header>
        <WeekOverlay load={horse.load} riders={horse.riders}/>
      </section>
      else => {}
    }
  }
  <Conversation proposal_id={id} entries={@entries} other={other_side(@proposal)}/>
}

view Summary(proposal: Proposal) {
  (horse, terms) = (proposal.horse, proposal.terms)

  <title>"{proposal.rider} and {horse.name}"</title>
  <BesidePortrait coat={horse.coat} marking={horse.marking}>
    <hgroup>
      <h1>"{proposal.rider} and " <a href="/horses/{horse.id}">{horse.name}</a></h1>
      <p class="row">
        <StandingBadge standing={Standing.of(proposal)} other={other_side(proposal)}/>
        "Owned by {horse.owner}"
      </p>
    </hgroup>
    <p class="terms">
      <b>{terms.rides.summary()}</b><br/><span>{cost_sum(terms.price, terms.rides)}</span>
    </p>
    if proposal.starts is not none { <p class="start">{start_note(proposal)}</p> }
    if proposal.details?.price is some(price)
        and price != terms.price
        and terms.status is :waiting | :accepted {
      <p class="muted">
        "That's the price when this was proposed. The board now says {dollars(price)} a day."
      </p>
    }
    <Decisions proposal={proposal}/>
  </BesidePortrait>
}

view Decisions(proposal: Proposal) {
  live decision = calls.deciding_on(proposal.terms)

  fn is_sure(verb: Str, detail: Str) -> Bool {
    await dialog.confirm(
      "Are you sure?",
      detail: detail,
      accept: "Yes, {verb} it",
      decline: "Keep it",
      is_destructive: true,
    )
  }

  <div class="row decisions">
    if proposal.allowed.has(:accept) {
      <button
        class="primary"
        disabled={not would_fit(proposal)}
        on.click={
          seen = await ask_to_agree(
            "Accept",
            proposal.terms,
            proposal.terms.rides,
            start_note(proposal),
          ) else return
          await Server.proposals.accept(seen)
        }
      >
        "Accept"
      </button>
    }
    if proposal.allowed.has(:decline) {
      <button
        on.click={
          if await is_sure("decline", "{proposal.rider} would have to make a new proposal.") {
            await Server.proposals.decline(@decision.seen)
          }
        }
      >
        "Decline"
      </button>
    }
    if proposal.allowed.has(:withdraw) {
      <button
        on.click={
          if await is_sure(
            "withdraw",
            "{proposal.horse.owner} will no longer be able to accept this.",
          ) {
            await Server.proposals.withdraw(@decision.seen)
          }
        }
      >
        "Withdraw"
      </button>
    }
    if proposal.allowed.has(:end) {
      <button
        on.click={
          if await is_sure(
            "end",
            "Its rides after today go, with any requests, and its days are open to others.",
          ) {
            await Server.proposals.end(@decision.seen)
          }
        }
      >
        "End arrangement"
      </button>
    }
  </div>
}
