# Reviews

## 8 January 2027, at ec648f5
**No bug found.**

### What was tried
- **In scenes:** call-offs through overlapping rests, an acceptance, an ending and an edit; a ride that no longer fits; a question or an edit form that's overtaken; a lost reply with a restart; a midnight that the clocks skip; odd prices, names and addresses; and unsent text after a sign-out.
- **In Chromium:** the diary from 660 to 1,280 pixels wide, and cutting the longest rest short on a phone.
- **On the built server, with a mail relay:** outsiders, eight confirmations at once, hard Sunday and Monday accepted at once, `kill -9` in a mail outage, dates out of range, and line breaks in names. With 200 horses and 298 of the longest messages, each list took under 50 ms.

### For the owner to decide
Each of these was seen, and could hurt someone, though the notes or README.md allow it. The worst is first. They start as the cases in TICKET.md do, on Wednesday 3 March 2027.

1. **One start with a wrong clock is charged for good.** Start the server a year ahead, and then set the clock right. The stable's date stays at 2 March 2028, and Bo owes for a year of rides that haven't happened, such as $225 for December. No step in the app undoes that. Should a large jump need someone's say-so?
2. **A rider can be charged for a ride that he had no real chance to call off.** Ann rests Juniper from 4 to 21 March, and at 23:55 on the 4th picks the 5th. Bo couldn't call off that ride while it was resting, and the next morning he's refused because it's today's. He owes $25 unless Ann calls it off. Should he be able to turn down a ride that comes back?
3. **Answering a request in the diary stops the mail about later ones.** Bo requests the 6th, and Ann accepts it on the diary's screen, which leaves its "New" mark. A week later he requests the 13th and writes "Juniper looks lame". She's mailed about neither, and the request lapses. Should an answer count as having seen it?
4. **A rider who is accepted during a rest isn't told of it.** Ann rests Juniper from 8 to 21 March, and accepts Cy. His mail and his arrangement both say that his rides "start in the week of Monday 8 March", but his first is on the 24th. Only the diary and My week show that. Should they name his first ride?
5. **A late mail can call off a ride that's on again.** While mail is down, Ann calls off Bo's Friday 12 March, and three hours later accepts his extra for that date. The acceptance arrives first, and then "Ann called off a ride on Juniper for Friday 12 March", with no correction. If he stays at home, he's still charged. Should it be corrected, as a rest's mail is?
6. **An agreed extra can be lost with no warning until the rest is cut short.** Ann accepts Bo's extra for Wednesday the 10th, rests Juniper that week, and accepts Cy for Wednesdays. When she picks the 8th, she's told that Cy gets the 10th and Bo's extra stays off for good. Bo's mail just leaves it out. This is the first open question in NOTES.md.
7. **No other days are offered when only the diary is in the way.** Ann adds an extra of her own on Wednesday 26 May. Cy's proposal for Wednesdays then "doesn't fit", with no alternatives, though Saturday and Sunday would.
8. **A name can pass for another.** Beside "Bo", people joined as "Bo" with a zero-width space and "Bo" with a Cyrillic "о". "You" with a zero-width space was allowed too, and so were both "Işık" and "IŞIK".
