# Reviews

## 8 January 2027, at ec648f5
**No bug found.**

### What was tried
- **In scenes:** call-offs through overlapping rests, an acceptance, an ending and an edit; a ride that no longer fits; a question or an edit form that's overtaken; a lost reply with a restart; a midnight that the clocks skip; odd prices, names and addresses; and unsent text after a sign-out.
- **In Chromium:** the diary from 660 to 1,280 pixels wide, and cutting the longest rest short on a phone.
- **On the built server, with a mail relay:** outsiders, eight confirmations at once, hard Sunday and Monday accepted at once, `kill -9` in a mail outage, dates out of range, and line breaks in names. With 200 horses and 298 of the longest messages, each list took under 50 ms.

### For the owner to decide
Each of these was seen, and could hurt someone, though the notes or README.md allow it. The worst is first. They start as the cases in TICKET.md do, on Wednesday 3 March 2027.

1. **One start with a wrong clock is charged for good.** Start the server a year ahead, and then set the clock right. The stable's date stays at 2 March 2028, and Bo owes for a year of rides that haven't happened, such as $225 for December. No step in the app undoes that. Should a large jump need someone's say-so?
2. **A rider can be charged for a ride that he had no real chance to call off.** Ann rests Juniper from 4 to 21 March, and at 23:55 on the 4th picks the 5th. Bo couldn't call off that ride while it was resting, and the next morning he's refused because it's today's. He owes $25 unless Ann calls it off. Should he be able to turn down a ride that comes back?
3. **Answering a request in the diary stops the mail about later ones.** Bo requests the 6th, and Ann accepts it on the diary's screen, which leaves its "New" mark. A week later he requests the 13th and writes "Juniper looks lame". She's mailed about neither, and the request lapses. Should an answer count as having seen it?
4. **A rider who is accepted during a rest isn't told of it.** Ann rests Juniper from 8 to 21 March, and accepts Cy. His mail and his arrangement both say that his rides "start in the week of Monday 8 March", but his first is on the 24th. Only the diary and My week show that. Should they name his first ride?
5. **A late mail can call off a ride that's on again.** While mail is down, Ann calls off Bo's Friday 12 March, and three hours later accepts his extra for that date. The acceptance arrives first, and then "Ann called off a ride on Juniper for Friday 12 March", with no correction. If he stays at home, he's still charged. Should it be corrected, as a rest's mail is?
6. **An agreed extra can be lost with no warning until the rest is cut short.** Ann accepts Bo's extra for Wednesday the 10th, rests Juniper that week, and accepts Cy for Wednesdays. When she picks the 8th, she's told that Cy gets the 10th and Bo's extra stays off for good. Bo's mail just leaves it out. This is the first open question in NOTES.md.
7. **No other days are offered when only the diary is in the way.** Ann adds an extra of her own on Wednesday 26 May. Cy's proposal for Wednesdays then "doesn't fit", with no alternatives, though Saturday and Sunday would.
8. **A name can pass for another.** Beside "Bo", people joined as "Bo" with a zero-width space and "Bo" with a Cyrillic "о". "You" with a zero-width space was allowed too, and so were both "Işık" and "IŞIK".

## 8 January 2027, again, at e26c5ae
**No bug found.** This looked where the review above didn't.

### What was tried
- **In scenes:** a hidden tab, a full disk at midnight, and a rest over New Year that's cut short before a leap day. Also sorted tables, odd addresses, Back, typing during a slow send, two edits of the owner's rides, two arrangements on one horse, and a few runs of random presses. A conversation still loaded from the server after 60 days of the most and longest messages.
- **In Chromium:** dates typed a key at a time, a double click on Decline, markup and unbroken text in messages and descriptions, and seven screens at 320 pixels.
- **On the built server, with a mail relay:** control characters in names, the longest mails, and a refused or full mailbox among good ones. Also invitations that are disabled, deleted or sent again by a lower rank, and ADMIN_EMAIL set to a member's address. Its data survived `kill -9` amid rests, and opened through a link. It refused to start on a file that was cut short.
- **Not tried:** `stet deploy docker` and out/backup, which need tools that this copy of Stet leaves out.

### For the owner to decide
As above, each of these was seen, the notes or README.md allow it, and the worst is first. They start as the cases in TICKET.md do.

1. **A rider is charged for a ride that the app told him was off.** Staff disable Ann at 09:00 on Friday 5 March. Bo is mailed that his arrangement is "on hold", and My week says "No ride" for that day. He's charged $25 for it, and neither he nor Ann can call it off. If Ann ends the arrangement that morning instead, his mail says only that it has ended, and he's charged too. Should both mails say that today's ride stands, or should it be free?
2. **A rider's charges start again without a word to him.** Staff disable Bo on the 3rd. On the 8th Ann rests Juniper for the 12th, and then staff enable him. Ann is mailed that he's back, but he gets no mail, then or later, about that or the rest. By 1 April he owes $150 for the 9th onwards. Should he be mailed when he's enabled?
3. **An extra can be accepted when it's too late to ride.** On the 3rd Bo requests Saturday the 6th, and Ann accepts it at 23:55 on the 6th. He can't call it off, and five minutes later he owes $25 for good. Should a request that was made in advance lapse when its date begins?
4. **An owner can't stop someone whom she has declined.** Ann declines Cy, who then proposes and withdraws until his day's limit. She gets 150 mails and 150 "New" marks, each of which only clears when she opens it. She can only take Juniper off the board, or ask staff to disable him. Should she be able to block a rider?
5. **The diary doesn't say that someone has left.** With Ann disabled, Bo's diary shows his rides as usual and offers him an extra. With Bo disabled, Ann's has his request with Accept grayed out, and no reason. Should it say "has left", as the other screens do?
6. **A few strangers can slow everyone's first screen.** Twenty accounts with 200 horses each, all with the longest description, made the board 17 MB. It took 9 seconds to open in Chromium, on the server's own machine. Should the board come a page at a time?
