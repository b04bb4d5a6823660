# Notes

## Open questions
Each says what the app does until the owner decides otherwise.

- **What about a stable whose date has already jumped ahead?** It stays there, with its charges, since the date never goes back and what's owed for a date that's over never changes. The only way back is a backup from before the jump.

## Rules that must always hold
About the horse:
- A horse's accepted week, with its owner's rides, never exceeds its effort limit.
- A horse never has hard rides on two days in a row. Sunday and Monday are neighbors.
- A horse has at most one ride a day, so no day is given to two people.
- A horse's week has exactly the rides of its accepted arrangements, besides its owner's.
- Each acceptance is checked against the week and the diary as they are at that moment, whatever the screen showed.
- On real dates, a horse never has two rides in a day, a ride while resting, hard rides on consecutive dates, or a Monday-to-Sunday week over that week's limit. Rides already past count.

About the date:
- The stable's date never goes back, and never jumps more than seven days unless whoever runs the server has confirmed that very date. A first start needs no confirming.

About money:
- Once a date is over, what's owed for it never changes, and both sides see the same amount.
- A rider's My week shows every ride in its weeks that they're charged for.
- Calling off, resting or cutting a rest short never changes an arrangement's regular days, price or status.

About who may do what:
- Any member may list horses of their own, and propose days on other people's.
- Only its owner changes a horse's listing, price, limit or own rides. Staff can only take it off the board, by disabling its owner.
- Only the owner accepts or declines a proposal. Staff can't do it for them.
- Only the rider makes a proposal, changes its days or withdraws it.
- Either side can end an arrangement at any time, and nobody else can.
- Nobody is held to days or a price that they didn't see. A proposal's price never changes, and its days don't once it has been answered.
- An owner can call off any of the horse's rides from today on, and a rider their own from tomorrow on. A call-off can't be undone.
- Only its owner rests a horse or cuts its rest short, and she can only cut it short for dates after today.
- Cutting a rest short never brings back a ride that was called off by itself.
- Only an arrangement's rider requests an extra ride or withdraws the request, and only the owner answers it.
- No account can add without limit, but no limit stops anyone from accepting, declining, withdrawing, ending, calling off or resting.
- A proposal that was declined, withdrawn or ended never comes back.

About accounts:
- Disabling or enabling an account never changes a horse's week, or any proposal's days, price or status. It adds no conversation entry and no "New" mark.
- Nobody joins or is invited under a name that another account has, even if two try at once.

About who may see what:
- A visitor who isn't signed in sees nothing of the stable.
- Members see the horses on the board, with their owners' names and how hard they work each day.
- Once a horse is off the board, only its owner and riders with a waiting proposal or an arrangement on it learn anything of its week, diary, limit or present price.
- Only the rider and the owner see a proposal, its messages, its requests and its charges, or who has a shared day. Staff don't, even by disabling or enabling an account.
- Only staff see email addresses.

## Other rules
About horses and proposals:
- A light ride is 1 effort point, a moderate one 2, and a hard one 3.
- A price is from $0 to $1,000 for a riding day, and a limit is from 1 to 21 points.
- Prices are in dollars. The app adds up what's owed, but takes no payments.
- One account may list 200 horses, including those that are off the board. It may add 300 messages and steps of proposals in a day, in UTC, and a proposal with a note is two. A request for an extra ride is such a step, and so is each entry for a rest that's cut short, so the limit can stop that too.
- A rider can send a proposal that doesn't fit, since the owner may want to make room for it. It's flagged, and can't be accepted until it fits.
- An arrangement's rides start on the Monday after it's accepted. Ending it drops its requests and its rides after today, with no notice period.
- An arrangement names its first regular ride that isn't rested, called off or on hold, until that date is over. So does a waiting proposal that fits, and one that doesn't just gives next Monday's week. The mail about an acceptance names that ride, and lists all those that rests take.
- A reload loses rides that were picked and not sent, and the form's text is then only quoted in a notice.
- An owner can't lower the limit or move their own rides in a way that breaks the week. They have to end an arrangement first.
- Accepting a proposal, or taking suggested days, first quotes the days and their cost. The answer is to just those, and is refused if they've changed.
- A waiting proposal holds no days, so several riders can ask for the same one.
- A rider has at most one waiting proposal for each horse. Once it's accepted, they can propose more days.
- The two sides can still write to each other after a proposal is closed. Nothing in a conversation can be edited or removed.
- What one side does is marked as new for the other, until their page has shown it. Replying doesn't clear the mark by itself.
- An acceptance, a refusal, an ending, a call-off, a rest, a rest that's cut short, a request or an answer to one is always mailed to the other side, with any dates. Anything else is mailed unless they have a "New" mark on that proposal and were mailed about it in the last 24 hours, counted from when that mail was queued. What's held back isn't mailed later. A mail never has a message's text.
- A mail that says an arrangement is on hold or has ended also names that day's ride, if it's going to be charged, whichever side it's for.
- A mail that can't be sent is tried for three days, by the machine's clock. If its proposal has closed by the time that it goes, or a ride that it says is on has been called off, or one that it says is off has come back, it says so.
- A horse is never deleted. One that's taken off the board gets no new proposals, and keeps those that it has. Anyone who opens it is told that it isn't on the board, except its owner and riders with a waiting proposal or an arrangement on it.
- A past rider keeps their closed proposal and its conversation. While the horse is off the board, those have just its name and drawing, its owner's name, and the proposal's own days, dates and price.
- Up to four alternatives are offered, closest first: the same rides on other days, and then easier or fewer rides. They and an owner's suggestion fit the regular week, and are flagged if the diary has no room for them.

About the diary:
- It runs from Monday to Sunday, for this week and the next twelve, in the stable's time zone. Whoever can open the horse sees it.
- If the stable's time zone moves west or its clock is set back, its date stays where it is until the clock catches up. If the clock is over seven days ahead, members carry on under the old date, which follows the clock again as soon as that's put right.
- The regular week fills it. A change to the owner's regular rides and a lower limit start next Monday, which on a Monday is a week away. A higher limit applies at once.
- An acceptance, or such a change, is flagged and refused if the diary would break, naming the date or week. Regular rides beyond the diary's end count too.
- A new horse, or one from before there were diaries, starts with this whole week's regular rides. Nothing before that day is charged.
- Only a ride in the diary can be called off. That frees the date and its points, but makes no room in the regular week. It's of one person's ride, so a later arrangement still gets that date, and an owner's own stays off if she changes her regular rides.
- A rest runs from one date to another, inclusive, from today on and within the diary. It calls off every ride in it, and nobody rides then, even under a later arrangement. Rests may overlap.
- A call-off or a rest first quotes the rides that would go, and is refused if they've changed.
- Each step adds an entry and a "New" mark to the arrangement that it touches, and a rest adds one to each that loses rides. That entry has just those rides, and not the rest's own dates. Repeating a step adds nothing.
- To cut a rest short, the owner picks a resting date as the first day back. That opens it and the resting dates that follow without a gap, whichever rests they came from.
- The rides that were taken from those dates come back, and are charged as usual. Those are the regular rides as they now stand, and the extras that had been agreed. An ended arrangement gets nothing back.
- A ride that no longer fits stays off for good, and its date still opens. That happens if an extra, an arrangement or a lower limit has used its room meanwhile. Regular rides get the room before extras do, and earlier dates before later ones.
- She's first shown the dates and the rides, and is refused if those have changed. Any rides that would stay off come first, as a warning, with the points of room that each week needs for all of its own. Each arrangement that gets rides back gets one entry, with just its own. A repeat is refused, since that date is no longer a day of rest.
- A day on which nobody rides says "Free", in the regular week as in the diary.
- My week leads with the member's own dated rides for this week and the next, and can show the later ones.

About extra rides:
- A rider with an arrangement can request a date in the diary, from today on, at that arrangement's price. That works before its regular rides start, and while the horse is off the board.
- An arrangement has at most one waiting request for a date. To change its effort, the rider withdraws it and asks again.
- A request holds nothing. One that doesn't fit can be sent, even for a date of rest, and is flagged. It can only be accepted if it fits and the rider hasn't left.
- A request lapses once its date is over, with no entry or mail, and is shown as lapsed for a week.
- An owner adds their own extra rides directly, under the same check.

About the statement:
- For any month so far, it has each arrangement with charges, including ended ones and those on a horse that's off the board.
- A rider's ride is charged at the arrangement's price once its date is over, unless it was called off, or either side was disabled when that date began. That goes for an extra that was agreed after they came back that day too.
- Whoever was disabled in data from before there were diaries counts as disabled from the start of the day that it's first opened.

About joining and names:
- Anyone with an email address may join.
- Two names are the same if they match once capitals and all white space are ignored. "You", "Owner", "Sharer" and "Admin" count as taken.
- Disabled and invited members keep their names. Deleting an invitation frees its name, and so does inviting that address again under another.
- A visitor learns that a name is taken only after giving their mailed code. They can then try another with the same code, and without retyping the rest.
- An invitation from before names were unique can be sent again, even if its name clashes.
- Accounts that were saved with clashing names keep them, and every admin that the settings add is named "Admin".

About a member who has left, which means that staff have disabled their account:
- Their horses come off the board, and stay off until they put them back. Their proposals can't be accepted.
- Their waiting proposals and arrangements say "Ann has left" to the other side, in place of the usual standing. Closed ones look as before.
- The other side's My week lists the arrangement, but leaves its rides out of the regular week's days, count and sums. A rider's dated rides keep just those that are charged.
- Nothing ends by itself. An arrangement keeps its days and points in the horse's week and diary until it's ended.
- Disabling or enabling them mails the other side once for each arrangement, and not for a waiting proposal. Repeating either sends nothing.
- Whoever is enabled is mailed too, once for each arrangement. It says from which date rides are charged again, and lists the regular dates from then on that have no ride. That date is tomorrow, or today if today was never on hold. If the other side is still disabled, it says instead that the arrangement is still on hold.
- A late mail about a waiting proposal or an arrangement says so if the other side has since left or come back.
- They're sent no mail about proposals while they're disabled.
