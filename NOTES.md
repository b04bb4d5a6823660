# Notes

## Open questions
The brief doesn't settle these. Each says what the app does until the owner decides otherwise.

- **What is a ride worth?** A light ride is 1 effort point, a moderate one 2, and a hard one 3.
- **Can a horse be ridden twice in a day?** No. A day belongs to the owner or to one rider.
- **Can a rider send a proposal that doesn't fit?** Yes, since the owner may want to make room for it. It's flagged, and can't be accepted until it fits.
- **Is there a notice period?** No. An arrangement starts when it's accepted, and stops when it's ended.
- **Who may join?** Anyone with an email address. A stable that wants invitations only can say so in share/joining.stet.
- **How much may one account add?** Up to 200 horses, and 300 messages and steps of proposals in a day. Someone with many accounts can add that much with each, and nothing is ever removed, so only invitations would stop them.
- **Should someone be told when the other side's account is disabled?** They aren't. Their arrangement still says Accepted and counts in their weekly total, so a rider could keep coming, or an owner keep a day free.
- **Must names be unique?** No, and only staff see addresses. So a stranger can propose under the name of a rider whom the owner knows, or call themselves "You" or "Owner", and the owner can't tell.
- **Who should see a horse that's off the board?** Anyone who has ever proposed days on it, even if they withdrew or were declined. They go on seeing its week, including its owner's days.
- **Should a half-filled form survive a reload?** Rides that were picked and not sent are lost, and the form's text is then only quoted in a notice. Stet's drafts can't keep a `Rides`, so that would take another type for the forms.
- **Which currency?** Dollars. The app adds up what's owed each week, but takes no payments.

## Rules that must always hold
About the horse:
- A horse's accepted week, with its owner's rides, never exceeds its effort limit.
- A horse never has hard rides on two days in a row. Sunday and Monday are neighbors.
- No day of a horse's week is given to two people.
- A horse's week has exactly the rides of its accepted arrangements, besides its owner's.
- Each acceptance is checked against the week as it is at that moment, whatever the screen showed.

About who may do what:
- Any member may list horses of their own, and propose days on other people's.
- Only its owner changes a horse's listing, price, limit or own rides. Staff can only take it off the board, by disabling its owner.
- Only the owner accepts or declines a proposal. Staff can't do it for them.
- Only the rider makes a proposal, changes its days or withdraws it.
- Either side can end an arrangement at any time, and nobody else can.
- Nobody is held to days or a price that they didn't see. A proposal's price never changes, and its days don't once it has been answered.
- No account can add without limit, but no limit stops anyone from accepting, declining, withdrawing or ending.
- A proposal that was declined, withdrawn or ended never comes back.

About who may see what:
- A visitor who isn't signed in sees nothing of the stable.
- Members see the horses on the board, with their owners' names and how hard they work each day.
- Only the rider and the owner see a proposal and its messages, or who has a shared day. Staff don't.
- Only staff see email addresses.

## Other rules
- A price is from $0 to $1,000 for a riding day, and a limit is from 1 to 21 points.
- A member's 200 horses include those that are off the board. Their 300 entries are counted by the day in UTC, and a proposal with a note is two.
- An owner can't lower the limit or move their own rides in a way that breaks the week. They have to end an arrangement first.
- Accepting a proposal, or taking suggested days, first quotes the days and their cost. The answer is to just those, and is refused if they've changed.
- A waiting proposal holds no days, so several riders can ask for the same one.
- A rider has at most one waiting proposal for each horse. Once it's accepted, they can propose more days.
- The two sides can still write to each other after a proposal is closed. Nothing in a conversation can be edited or removed.
- What one side does is marked as new for the other, until their page has shown it. Replying doesn't clear the mark by itself.
- An acceptance, a refusal or an ending is always mailed to the other side. Anything else is only mailed if they've seen all that came before it. A mail never has a message's text.
- A mail that can't be sent is tried for three days. If its proposal has closed by the time that it goes, it says so.
- A horse is never deleted. One that's taken off the board gets no new proposals, and keeps those that it has. Only its owner and those who have proposed days on it can still see it.
- When staff disable someone's account, their horses come off the board and their proposals can't be accepted. Their arrangements stay until the other side ends them.
- Up to four alternatives are offered, closest first: the same rides on other days, and then easier or fewer rides.
