// Where a proposal stands, in a word or two.
import ../../src/proposals { Proposal }

pub table Standing | label: Str             | tone: Literal {
  fits             | "Waiting"              | "warning"
  does_not_fit     | "Waiting, doesn't fit" | "danger"
  accepted         | "Accepted"             | "success"
  declined         | "Declined"             | ""
  withdrawn        | "Withdrawn"            | ""
  ended            | "Ended"                | ""
}

pub fn Standing.of(proposal: Proposal) -> Standing {
  match proposal.terms.status {
    :waiting => if proposal.horse.load.fits(proposal.terms.rides) { :fits } else { :does_not_fit }
    :accepted => :accepted
    :declined => :declined
    :withdrawn => :withdrawn
    :ended => :ended
  }
}

pub view StandingBadge(standing: Standing) {
  <span class="badge {standing.tone}">{standing.label}</span>
}
