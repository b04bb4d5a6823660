// Where a proposal stands, in a word or two.
import ../../src/proposals { Proposal }

pub table Standing | label: Str             | tone: Literal {
  fits             | "Waiting"              | "warning"
  does_not_fit     | "Waiting, doesn't fit" | "danger"
  accepted         | "Accepted"             | "success"
  left             | "has left"             | "danger"
  declined         | "Declined"             | ""
  withdrawn        | "Withdrawn"            | ""
  ended            | "Ended"                | ""
}

pub fn Standing.of(proposal: Proposal) -> Standing {
  if proposal.other_has_left { return :left }
  match proposal.terms.status {
    :waiting => if would_fit(proposal) { :fits } else { :does_not_fit }
    :accepted => :accepted
    :declined => :declined
    :withdrawn => :withdrawn
    :ended => :ended
  }
}

pub fn would_fit(proposal: Proposal) -> Bool {
  proposal.details is some(horse)
    and horse.load.fits(proposal.terms.rides)
    and proposal.clashes.is_empty()
}

// `other` is the other side's name.
pub view StandingBadge(standing: Standing, other: Str) {
  <span class="badge {standing.tone}">
    if standing is :left { "{other} " }
    {standing.label}
  </span>
}
