# Notes
There are no open questions about the spec.

## Rules that must always hold
About the horse:
- A horse never has two rides on a day, hard rides on two days in a row, a ride while it's resting, or a Monday-to-Sunday week over that week's limit. That holds for its regular week, in which Sunday and Monday are neighbors, and on real dates, past or to come.
- A horse's regular week has exactly its owner's rides and those of its accepted arrangements.
- Each acceptance, extra ride or edit is checked against the week and the diary as they are at that moment, whatever the screen showed.

About dates and money:
- The stable's date never goes back. After the first start, it never jumps more than seven days unless whoever runs the server has confirmed that very date.
- Once a date is over, what's owed for it never changes, and both sides see the same amount.
- A rider's My week shows every ride in its weeks that they're charged for.
- Nobody is held to days or a price that they didn't see. A proposal's price never changes, and its days don't once it has been answered.
- Calling off, resting, cutting a rest short, and disabling or enabling an account never change a regular week, or any proposal's days, price or status.

About who may do what:
- Any member may list horses of their own, and propose days on other people's.
- Only its owner changes a horse's listing, price, limit or own rides. Staff can only take it off the board, by disabling its owner.
- Only the rider makes, changes or withdraws a proposal or a request for an extra ride, and only the owner answers it. Staff can't do either for them.
- Either side can end an arrangement at any time, and nobody else can. A proposal that was declined, withdrawn or ended never comes back.
- An owner can call off any ride in the horse's diary from today on, and a rider their own from tomorrow on. Nothing undoes a call-off, not even cutting a rest short.
- Only its owner rests a horse, or cuts its rest short, which is only for dates after today.
- No account can add without limit, but no limit stops anyone from accepting, declining, withdrawing, ending, calling off or resting.
- Nobody joins or is invited under a name that another account has, even if two try at once.

About who may see what:
- A visitor who isn't signed in sees nothing of the stable, and only staff see email addresses.
- Members see the horses on the board, with their owners' names, their diaries and how hard they work each day.
- Once a horse is off the board, only its owner and riders with a waiting proposal or an arrangement on it learn anything of its week, diary, limit or present price.
- Only the rider and the owner see a proposal, its messages, its requests and its charges, or who has a shared day. Staff don't, even by disabling or enabling an account.

## Other rules
About horses:
- A light ride is 1 effort point, a moderate one 2, and a hard one 3. A limit is from 1 to 21 points, and a price is from $0 to $1,000 for a riding day.
- One account may list 200 horses, including those that are off the board.
- A horse is never deleted. One that's off the board gets no new proposals, and keeps those that it has. Whoever may not see it is told that it isn't on the board. A past rider's proposal then has just its name and drawing, its owner's name, and the proposal's own days, dates and price.
- A change to the owner's regular rides and a lower limit start next Monday, which on a Monday is a week away. A higher limit applies at once.

About proposals:
- A rider has at most one waiting proposal for each horse. Once it's accepted, they can propose more days.
- A waiting proposal or request holds nothing, so several riders can ask for the same day. One that doesn't fit can be sent, since the owner may want to make room for it. It's flagged, and can't be accepted until it fits.
- A refusal names the day, date or week that's in the way. Regular rides beyond the diary's end count too.
- Up to four alternatives are offered, closest first: the same rides on other days, and then easier or fewer rides. They and an owner's suggestion fit the regular week, and are flagged if the diary has no room for them.
- Accepting, taking suggested days, calling off, resting and cutting a rest short each first quote their days or rides, with any cost, and are refused if those have changed.
- An arrangement's rides start on the Monday after it's accepted. Ending it drops its requests and its rides after today, with no notice period.
- An arrangement names its first regular ride that isn't rested, called off or on hold, until that date is over. So does a waiting proposal that fits, and one that doesn't just gives next Monday's week.
- A reload loses rides that were picked and not sent, and the form's text is then only quoted in a notice.

About conversations:
- Each step adds an entry to the proposal that it touches, and repeating a step adds nothing. A rest, or cutting one short, adds one to each arrangement that loses or regains rides, with just those rides and not the rest's own dates.
- Nothing in a conversation can be edited or removed. The two sides can write to each other even after their proposal is closed.
- Each entry is marked "New" for the other side, until their page has shown it. Replying doesn't clear the mark by itself.
- One account may add 300 entries in a day, in UTC, and a proposal with a note is two. That limit can also stop a request for an extra ride, or cutting a rest short.

About the diary:
- It runs from Monday to Sunday, for this week and the next twelve, in the stable's time zone, and the regular week fills it. A day on which nobody rides says "Free".
- If the time zone moves west or the clock is set back, the stable's date stays where it is until the clock catches up. While the clock is over seven days ahead, members carry on under the old date, which follows the clock again as soon as that's put right.
- A new horse, or one from before there were diaries, starts with this whole week's regular rides. Nothing before that day is charged.
- A call-off frees its date and points, but makes no room in the regular week. It's of one person's ride, so a later arrangement still gets that date, and an owner's own stays off if she changes her regular rides.
- My week leads with the member's own dated rides for this week and the next, and can show the later ones.

About rests:
- A rest runs from one date to another, inclusive, from today on and within the diary. It calls off every ride in it, even under a later arrangement. Rests may overlap.
- To cut a rest short, the owner picks a resting date as the first day back. That opens it and the resting dates that follow without a gap, whichever rests they came from. A repeat is refused, since that date is no longer a day of rest.
- Those dates get back their regular rides as they now stand, and the extras that had been agreed. An ended arrangement gets nothing back.
- A ride that no longer fits stays off for good, and its date still opens. Regular rides get the room before extras do, and earlier dates before later ones. The quote starts with a warning of any that would stay off, and the points of room that each week needs for all of its own.

About extra rides:
- A rider with an arrangement can request a date in the diary, from today on, at that arrangement's price. That works before its regular rides start, and while the horse is off the board. An owner adds their own extra rides directly.
- An arrangement has at most one waiting request for a date. To change its effort, the rider withdraws it and asks again.
- A request lapses once its date is over, with no entry or mail, and is shown as lapsed for a week.

About charges:
- A rider's ride is charged at the arrangement's price once its date is over, unless it was called off or that date was on hold. A date is on hold if either side was disabled as it began, even for an extra that was agreed after they were enabled that day.
- The statement for any month so far has each arrangement with charges, including ended ones and those on a horse that's off the board.

About mail:
- An acceptance, a refusal, an ending, a call-off, a rest, a rest that's cut short, a request or an answer to one is always mailed to the other side, with any dates. Anything else is mailed unless they have a "New" mark on that proposal, and a mail about it was queued for them in the last 24 hours. What's held back isn't mailed later.
- Disabling or enabling a member mails the other side of each of their arrangements, and whoever is enabled is mailed about each too. Repeating either sends nothing.
- A mail never has a message's text, and no mail about a proposal goes to a member who is disabled.
- The mail about an acceptance names the first ride, and lists the regular ones that rests take. One that says an arrangement is on hold or has ended names that day's ride, if it's going to be charged.
- Whoever is enabled is told from which date rides are charged again, and which regular dates from then on have no ride. That date is tomorrow, or today if today isn't on hold. If the other side is still disabled, they're told instead that the arrangement is still on hold.
- A mail that can't be sent is tried for three days, by the machine's clock. A late one says if its proposal has since closed, a ride that it says is on has been called off, or one that it says is off has come back. If its proposal was open, it also says if the other side has since left or come back.

About a member whom staff have disabled, which the screens and mail call having left or being away:
- Their horses come off the board, and stay off until they put them back. Their proposals and requests can't be accepted. Their arrangements keep their days in the week and the diary until they're ended.
- Their waiting proposals and arrangements say "Ann has left" to the other side, in place of the usual standing. Disabling or enabling them adds no entry and no "New" mark.
- The other side's My week lists the arrangement, but leaves its rides out of the regular week's days, count and sums. A rider's dated rides keep just those that are charged.
- Whoever was disabled in data from before there were diaries counts as disabled from the start of the day that it's first opened.

About names:
- "You", "Owner", "Sharer" and "Admin" count as taken, though every admin that the settings add is named "Admin".
- Disabled and invited members keep their names. Deleting an invitation frees its name, and so does inviting that address again under another. One from before names were unique can be sent again, even if its name clashes.
- A visitor learns that a name is taken only after giving their mailed code. They can then try another with the same code, and without retyping the rest.
