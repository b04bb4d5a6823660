// Agreeing to days that the other side chose, and may change at any moment.
import calls { Seen }
import widgets/dialog
import ../../share/dates { DatedRide }
import ../../share/rides { Rides }
import ../../src/proposals { Proposal, Terms }
import ./words { cost_sum, dollars }

// Quotes the rides and their cost, and returns the terms that it quoted if the person agrees. The
// server refuses those if they've changed. `calls.deciding_on` isn't enough here, since it takes a
// change that comes during any of the page's saves for the person's own.
pub fn ask_to_agree(verb: Str, terms: Terms, rides: Rides, note: Str = "") -> Seen<Terms>? {
  // allow(unchecked-edit): the question quotes this very value.
  seen = Seen.of(terms)
  is_agreed = await dialog.confirm(
    "{verb} {rides.summary()}?",
    detail: "{cost_sum(terms.price, rides)}. {note}".trim(),
    accept: "Yes, {verb.lower_ascii()}",
    decline: "Not yet",
  )

  if is_agreed { seen } else { none }
}

// The same, for an extra ride that a rider has requested.
pub fn ask_to_accept(ride: DatedRide, arrangement: Proposal) -> Seen<DatedRide>? {
  // allow(unchecked-edit): the question quotes this very value.
  seen = Seen.of(ride)
  is_agreed = await dialog.confirm(
    "Accept {ride.summary()}?",
    detail: "{arrangement.rider} would pay {dollars(arrangement.terms.price)} for it.",
    accept: "Yes, accept",
    decline: "Not yet",
  )

  if is_agreed { seen } else { none }
}
