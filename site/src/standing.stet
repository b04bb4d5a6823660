// Where a proposal stands, in a word or two.
import ../../src/proposals { Proposal }

pub table Standing | label: Str             | tone: Literal {
  fits             | "Waiting"              | "warning"
  does_not_fit     | "Waiting, doesn't fit" | "danger"
  accepted         | "Accepted"             | "success"
  declined         | "Declined"             | ""
  withdrawn        | "Withdrawn"            | ""
  ended            | "Ended"                | ""
}

pub fn Standing.of(proposal: Proposal) -> Standing {
  match proposal.terms.status {
    :waiting => if would_fit(proposal) { :fits } else { :does_not_fit }
    :accepted => :accepted
    :declined => :declined
    :withdrawn => :withdrawn
    :ended => :ended
  }
}

pub fn would_fit(proposal: Proposal) -> Bool {
  proposal.details is some(horse) and horse.load.fits(proposal.terms.rides)
}

pub view StandingBadge(standing: Standing) {
  <span class="badge {standing.tone}">{standing.label}</span>
}
