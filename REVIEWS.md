# Reviews

## January 8, 2027, at 955aa38
I found one small bug, in a forecast's wording. I saw no lost data, no wrong allowance or stock, and no leak.

Unless it says otherwise, each case starts on Monday, March 1, 2027, with a storekeeper, Ann and Bo, 100 bars of Fudge, and the flight on May 10.

### The bug
**"Nobody ordered it last week" is shown of a treat that everyone ordered last week.**
- **Input:** Week 1 opens, and nobody orders Fudge. Week 2 opens on March 8, and all three order 3 bars and are handed them. On Monday, March 15, before week 3 is opened, look at the cupboard or at Fudge's page.
- **Right answer:** Anything but that nobody ordered it. NOTES.md says that a week is Monday to Sunday, and the storekeeper's first screen already says "A new week has begun". So last week is March 8 to 14, when all 9 bars were ordered.
- **What it did:** Both screens say "Nobody ordered it last week". Fudge's page also says "At the crew's pace: 91 bars left over", which is the whole shelf, above a row that reads "Week 2, Mar 8 … 9 of 9". It's put right when week 3 opens.

### For the owner to decide
I saw each of these. Most are as README.md or NOTES.md describes, but they could hurt someone.
1. **Until the crew has a pace, the weeks "to spare" aren't there if everyone takes their allowance.** With 50 bars in week 1, a treat's page says "Lasts until Jun 21, 2027, with 6 weeks to spare", and its chart says "If every allowance is taken: 2 bars left over" on May 10. Taking out 20 of the 100 Fudge in week 1 moves its date later, from May 17 to May 24. A storekeeper might count on that in case the flight is late.
2. **A storekeeper can hide a take-out of a treat that hasn't been part of a week.** Kim takes out 20, removes Fudge, and adds it again with 80. Every screen then has only "Began with 80 bars". Changing the unit instead turns the entry into "Took out 20 boxes".
3. **A take-out is listed under the taker's present name.** Kim takes out 20 and changes her name to Ann. Everyone then sees that Ann took them, and no screen says otherwise.
4. **What isn't ordered in the last week can't be taken out, even after the flight.** The last week opened with 98 bars, and nobody ordered. On May 23, taking out 5 was still refused, with "the crew has been promised 96". This belongs with the open question in NOTES.md.
5. **"Handed out in the last seven days" has only each order's latest hand-out.** Ann is handed 2 Fudge, and later that day 1 Mocha. The list has only the Mocha, and after that's undone it has nothing. A hand-out that's over seven days old has no Undo button either. Neither README.md nor NOTES.md says so.
6. **Someone isn't told that a storekeeper has canceled their order.** Ann's Orders screen just says "You haven't ordered anything yet."
7. **Sending an invitation again can take away a role.** If an admin invites a storekeeper who hasn't accepted yet, and leaves "Their role" as it is, they become crew.

These gaps behave as described, and the owner has already ruled on them. After a short count, Bo can be handed all that's left ahead of Ann's older order. A week that's opened on a clock three weeks fast holds up the next until March 29. A Cyrillic "a" makes a second "Mocha". Someone who hasn't accepted their invitation can get the week's only turn.

### What I tried
- **The built server,** with 60 people and 60 treats, and with 150 and 300, where a week opened in half a second. I sent orders, a repeated take-out and doubled hand-outs at once, killed it, and repeated the take-out after the restart. I also tried a visitor and a crew member on the storekeeper's calls, a changed ADMIN_EMAIL, and a right and a mistyped TZ.
- **The screens, in scenes:** take-outs with lost replies, reloads and odd numbers; a count that a take-out overtakes; an order that's edited while it's canceled, handed out or changed elsewhere; odd treat names; invitations, disabling and demotion; the last week and after; and pictures at desktop and phone widths.
- **A 37-week winter** for 60 people and 40 treats that go by turns. For the treat that I added up, the 59 who were invited each had 12 or 13 turns.

## January 8, 2027, at 5d37606
This second review looked where the first didn't. I found one small bug, on phones. I saw no lost data, no wrong allowance or stock, and no leak. The code hasn't changed since the first review, so its bug is still open.

The cases start as above, and I saw each on the built server.

### The bug
**On a phone, the reason that an order was refused is hidden behind the navigation bar.**
- **Input:** Add five more treats of 95 bars each, and open week 1. In Chromium, at a phone's size of 390 by 844, Bo types 4 for Fudge, whose allowance is 3, and presses "Save order".
- **Right answer:** "Your allowance of Fudge is 3 bars." comes into view, as it does at 1280 by 720. The whole order has been refused, and he needs to know why.
- **What it did:** The page scrolled until that message was exactly behind the bottom bar, which covered all of it. No field was marked, and the form still said only "You have changes that aren't saved.", so the button seems not to work. The message shows only if he thinks to scroll further. With 14 treats, Fudge was scrolled off the screen too, and a second press did the same. At 390 by 664, Fudge alone is enough.
- **The same happens** to "You've already been handed 3 bars of Fudge." And if he empties the last treat's field, scrolls to the top and saves, "This is required." is left just below the screen.

### For the owner to decide
These carry on from the seven above.

8. **The weeks "to spare" of item 1 can be missing even once the crew has a pace.** With 50 bars, everyone takes their whole allowance every week. In week 4, Fudge's page says "Lasts until Jun 21, 2027, with 6 weeks to spare" and "At the crew's pace: 20 bars left over". They carry on, the allowance rises, and 2 bars are left on May 10.
9. **A week that was open for a few hours counts in full toward the pace.** All 9 bars are ordered in week 1. Week 2 opens on the evening of Sunday, March 14, nobody orders, and week 3 opens the next morning. Fudge then "Lasts until Jul 26, 2027, with 11 weeks to spare".
10. **A second press on "Hand out" can hand out the next person's order.** The next card moves under the pointer, so two clicks 0.7 seconds apart handed out the storekeeper's order and then Ann's, with no question. A double click is safe. Two clicks on "Undo" likewise undid two people's hand-outs.
11. **Counting one treat makes a whole mistaken hand-out permanent,** as NOTES.md implies. Ann's 3 Fudge and 3 Mocha are marked handed out by mistake, and then Mocha is counted. The undo is refused for the Fudge too. Ann has nothing waiting, and her week's allowance of both is used up.
12. **No screen says that an invitation has failed.** When the relay refused a mistyped address for good, the storekeeper was told "Their invitation is on its way.", and only the server's log knew better. That person is listed as "Invited" and gets a share, which lowers the others' allowances. A link that has expired, or that was ended by disabling and enabling the account, looks the same. The mail's subject and words don't name the app or who sent the invitation.
13. **An admin who is added by a new ADMIN_EMAIL gets a share,** and README.md doesn't say so. Adding one lowered week 1's planned Fudge from 3 each to 2.
14. **A take-out is dated by the reader's device, though weeks go by the station's clock.** One made at 8 a.m. on March 8 at McMurdo reads "Mar 7, 2027" on a laptop that's still on Chicago time.
15. **The first release's data can give a share to someone who had none.** If their share was switched off and their account disabled under that release, then enabling it now gives them one. Data from the two later releases that I tried doesn't.

### What I tried
- **Data saved by ee9fbb9, f20b2f5 and 0bce384,** killed in week 2 and opened by this build. Stock, orders, counts, opt-outs, sessions and an invitation all came through, and so did an unsaved order in an open tab. Each earlier build then refused to start on the newer data.
- **A 37-week winter on the built server,** with its clock moved, for 31 people and 30 treats at McMurdo. Every treat's stock added up. Over 800 first turns among four people, each had between 191 and 206.
- **Mail, through a small SMTP relay without TLS:** refused and deferred mail, a restart while some was waiting, odd addresses, expired links, and three forms of SITE_URL.
- **Accounts:** two admins demoting each other at once, 40 times; a storekeeper acting on an invited admin; and restarts with ADMIN_EMAIL naming a disabled admin or a crew member.
- **The page in Chromium,** also over plain HTTP under a local name: unsaved orders across two tabs, a new week and an expired session; a change while a question is open; typing during a slow save; odd numbers and years; dark mode at 320 pixels; and random presses starting from six screens.
- **The data folder** cut short, with a bit flipped, missing, and in use by another server. Each was refused with a reason, or lost nothing.

I couldn't try a backup or the Docker image, since `stet deploy docker` needs a tool that isn't installed here. I used no real phone.
