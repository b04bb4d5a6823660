# Notes

## Open questions
Each says what the app does until the owner decides otherwise.

- **May an invitation from before names were unique be sent again, if its name clashes?** Yes. That account keeps its name, as all saved ones do, so this makes no new clash.

## Rules that must always hold
About the horse:
- A horse's accepted week, with its owner's rides, never exceeds its effort limit.
- A horse never has hard rides on two days in a row. Sunday and Monday are neighbors.
- A horse has at most one ride a day, so no day is given to two people.
- A horse's week has exactly the rides of its accepted arrangements, besides its owner's.
- Each acceptance is checked against the week as it is at that moment, whatever the screen showed.

About who may do what:
- Any member may list horses of their own, and propose days on other people's.
- Only its owner changes a horse's listing, price, limit or own rides. Staff can only take it off the board, by disabling its owner.
- Only the owner accepts or declines a proposal. Staff can't do it for them.
- Only the rider makes a proposal, changes its days or withdraws it.
- Either side can end an arrangement at any time, and nobody else can.
- Nobody is held to days or a price that they didn't see. A proposal's price never changes, and its days don't once it has been answered.
- No account can add without limit, but no limit stops anyone from accepting, declining, withdrawing or ending.
- A proposal that was declined, withdrawn or ended never comes back.

About accounts:
- Disabling or enabling an account never changes a horse's week, or any proposal's days, price or status. It adds no conversation entry and no "New" mark.
- Nobody joins or is invited under a name that another account has, even if two try at once.

About who may see what:
- A visitor who isn't signed in sees nothing of the stable.
- Members see the horses on the board, with their owners' names and how hard they work each day.
- Once a horse is off the board, only its owner and riders with a waiting proposal or an arrangement on it learn anything of its week, limit or present price.
- Only the rider and the owner see a proposal and its messages, or who has a shared day. Staff don't, even by disabling or enabling an account.
- Only staff see email addresses.

## Other rules
About horses and proposals:
- A light ride is 1 effort point, a moderate one 2, and a hard one 3.
- A price is from $0 to $1,000 for a riding day, and a limit is from 1 to 21 points.
- Prices are in dollars. The app adds up what's owed each week, but takes no payments.
- One account may list 200 horses, including those that are off the board. It may add 300 messages and steps of proposals in a day, in UTC, and a proposal with a note is two.
- A rider can send a proposal that doesn't fit, since the owner may want to make room for it. It's flagged, and can't be accepted until it fits.
- There's no notice period. An arrangement starts when it's accepted, and stops when it's ended.
- A reload loses rides that were picked and not sent, and the form's text is then only quoted in a notice.
- An owner can't lower the limit or move their own rides in a way that breaks the week. They have to end an arrangement first.
- Accepting a proposal, or taking suggested days, first quotes the days and their cost. The answer is to just those, and is refused if they've changed.
- A waiting proposal holds no days, so several riders can ask for the same one.
- A rider has at most one waiting proposal for each horse. Once it's accepted, they can propose more days.
- The two sides can still write to each other after a proposal is closed. Nothing in a conversation can be edited or removed.
- What one side does is marked as new for the other, until their page has shown it. Replying doesn't clear the mark by itself.
- An acceptance, a refusal or an ending is always mailed to the other side. Anything else is only mailed if they've seen all that came before it. A mail never has a message's text.
- A mail that can't be sent is tried for three days. If its proposal has closed by the time that it goes, it says so.
- A horse is never deleted. One that's taken off the board gets no new proposals, and keeps those that it has. Anyone who opens it is told that it isn't on the board, except its owner and riders with a waiting proposal or an arrangement on it.
- A past rider keeps their closed proposal and its conversation. While the horse is off the board, those have just its name and drawing, its owner's name, and the proposal's own days and price.
- Up to four alternatives are offered, closest first: the same rides on other days, and then easier or fewer rides.

About joining and names:
- Anyone with an email address may join.
- Two names are the same if they match once capitals and all white space are ignored. "You", "Owner", "Sharer" and "Admin" count as taken.
- Disabled and invited members keep their names. Deleting an invitation frees its name, and so does inviting that address again under another.
- A visitor learns that a name is taken only after giving their mailed code. They can then try another with the same code, and without retyping the rest.
- Accounts that were saved with clashing names keep them, and every admin that the settings add is named "Admin".

About a member who has left, which means that staff have disabled their account:
- Their horses come off the board, and stay off until they put them back. Their proposals can't be accepted.
- Their waiting proposals and arrangements say "Ann has left" to the other side, in place of the usual standing. Closed ones look as before.
- The other side's My week lists the arrangement, but leaves its rides out of the days, the count and the sums.
- Nothing ends by itself. An arrangement keeps its days and points in the horse's week until it's ended.
- Disabling or enabling them mails the other side once for each arrangement, and not for a waiting proposal. Repeating either sends nothing.
- A late mail about a waiting proposal or an arrangement says so if the other side has since left or come back.
- They're sent no mail about proposals while they're disabled.
