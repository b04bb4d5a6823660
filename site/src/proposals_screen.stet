// Every proposal that a member has made or been sent.
import ../../src/proposals
import ./layout { Shell }
import ./proposal_table { ProposalTable }

view ProposalsScreen() at "/proposals" in Shell {
  live all = await Server.proposals.mine()
  live waiting = @all.filter(it => it.terms.status is :waiting)

  <title>"Proposals"</title>
  <hgroup>
    <h1>"Proposals"</h1>
    <p>"Those that you've made, and those for your horses."</p>
  </hgroup>
  if @all.is_empty() {
    <div class="empty">
      <p>"You haven't made or been sent any proposals yet."</p>
      <a class="button" href="/">"Find a horse"</a>
    </div>
  }
  <ProposalTable heading="For you to answer" shown={@waiting.filter(it => it.horse.is_mine)}/>
  <ProposalTable heading="Sent by you" shown={@waiting.filter(it => not it.horse.is_mine)}/>
  <ProposalTable heading="Arrangements" shown={@all.filter(it => it.terms.status is :accepted)}/>
  <ProposalTable
    heading="Past"
    shown={@all.filter(it => it.terms.status is :declined | :withdrawn | :ended)}
  />
}
