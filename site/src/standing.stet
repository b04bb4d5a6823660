// Where a proposal stands, in a word or two.
import ../../src/proposals { Proposal }

pub table Standing | label: Str             | tone: Literal {
  fits             | "Waiting"              | "warning"
  does_not_fit     | "Waiting, doesn't fit" | "danger"
  accepted         | "Accepted"             | "success"
  left             | "has left"             | "danger"
  declined         | "Declined"             | ""
  withdrawn        | "Withdrawn"            | ""
  ended            | "Ended"                | ""
}

pub fn Standing.of(proposal: Proposal) -> Standing {
  if proposal.other_has_left { return :left }
  match proposal.terms.status {
    :waiting => if would_fit(proposal) { :fits } else { :does_not_fit }
    :accepted => :accepted
    :declined => :declined
    :withdrawn => :withdrawn
    :ended => :ended
  }
}

// The server only gives a waiting proposal a first ride if it fits the regular week and the diary.
pub fn would_fit(waiting: Proposal) -> Bool { waiting.starts is some(:first_ride(_)) }

// `other` is the other side's name.
pub view StandingBadge(standing: Standing, other: Str) {
  <span class="badge {standing.tone}">
    if standing is :left { "{other} " }
    {standing.label}
  </span>
}
