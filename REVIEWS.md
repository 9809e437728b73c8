# Reviews

## January 8, 2027, at 955aa38
I found one small bug, in a forecast's wording. I saw no lost data, no wrong allowance or stock, and no leak.

Unless it says otherwise, each case starts on Monday, March 1, 2027, with a storekeeper, Ann and Bo, 100 bars of Fudge, and the flight on May 10.

### The bug
**"Nobody ordered it last week" is shown of a treat that everyone ordered last week.**
- **Input:** Week 1 opens, and nobody orders Fudge. Week 2 opens on March 8, and all three order 3 bars and are handed them. On Monday, March 15, before week 3 is opened, look at the cupboard or at Fudge's page.
- **Right answer:** Anything but that nobody ordered it. NOTES.md says that a week is Monday to Sunday, and the storekeeper's first screen already says "A new week has begun". So last week is March 8 to 14, when all 9 bars were ordered.
- **What it did:** Both screens say "Nobody ordered it last week". Fudge's page also says "At the crew's pace: 91 bars left over", which is the whole shelf, above a row that reads "Week 2, Mar 8 … 9 of 9". It's put right when week 3 opens.

### For the owner to decide
I saw each of these. Most are as README.md or NOTES.md describes, but they could hurt someone.
1. **Until the crew has a pace, the weeks "to spare" aren't there if everyone takes their allowance.** With 50 bars in week 1, a treat's page says "Lasts until Jun 21, 2027, with 6 weeks to spare", and its chart says "If every allowance is taken: 2 bars left over" on May 10. Taking out 20 of the 100 Fudge in week 1 moves its date later, from May 17 to May 24. A storekeeper might count on that in case the flight is late.
2. **A storekeeper can hide a take-out of a treat that hasn't been part of a week.** Kim takes out 20, removes Fudge, and adds it again with 80. Every screen then has only "Began with 80 bars". Changing the unit instead turns the entry into "Took out 20 boxes".
3. **A take-out is listed under the taker's present name.** Kim takes out 20 and changes her name to Ann. Everyone then sees that Ann took them, and no screen says otherwise.
4. **What isn't ordered in the last week can't be taken out, even after the flight.** The last week opened with 98 bars, and nobody ordered. On May 23, taking out 5 was still refused, with "the crew has been promised 96". This belongs with the open question in NOTES.md.
5. **"Handed out in the last seven days" has only each order's latest hand-out.** Ann is handed 2 Fudge, and later that day 1 Mocha. The list has only the Mocha, and after that's undone it has nothing. A hand-out that's over seven days old has no Undo button either. Neither README.md nor NOTES.md says so.
6. **Someone isn't told that a storekeeper has canceled their order.** Ann's Orders screen just says "You haven't ordered anything yet."
7. **Sending an invitation again can take away a role.** If an admin invites a storekeeper who hasn't accepted yet, and leaves "Their role" as it is, they become crew.

These gaps behave as described, and the owner has already ruled on them. After a short count, Bo can be handed all that's left ahead of Ann's older order. A week that's opened on a clock three weeks fast holds up the next until March 29. A Cyrillic "a" makes a second "Mocha". Someone who hasn't accepted their invitation can get the week's only turn.

### What I tried
- **The built server,** with 60 people and 60 treats, and with 150 and 300, where a week opened in half a second. I sent orders, a repeated take-out and doubled hand-outs at once, killed it, and repeated the take-out after the restart. I also tried a visitor and a crew member on the storekeeper's calls, a changed ADMIN_EMAIL, and a right and a mistyped TZ.
- **The screens, in scenes:** take-outs with lost replies, reloads and odd numbers; a count that a take-out overtakes; an order that's edited while it's canceled, handed out or changed elsewhere; odd treat names; invitations, disabling and demotion; the last week and after; and pictures at desktop and phone widths.
- **A 37-week winter** for 60 people and 40 treats that go by turns. For the treat that I added up, the 59 who were invited each had 12 or 13 turns.
