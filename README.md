# Treats Until First Flight

A polar winter crew orders from a treat cupboard that can't be restocked. Each week, every treat is divided among the weeks left until the first flight and the people who want it. Charts show how long each will last, and what a late flight would do.

    ADMIN_EMAIL=you@example.com ADMIN_PASSWORD=… stet run --watch    # needs Node 22.15 or later

Sign in at http://127.0.0.1:8081, enter the stock, invite the crew, set the first flight and open week 1. Invitations go by mail, and `stet run` prints them. With no settings the server starts, but there's nobody to sign in as.

- **The crew** orders each week, and opts out of treats that they never want.
- **A storekeeper** also counts the stock, takes treats out for a party, opens each week, hands out orders, and invites or disables crew.
- **An admin** also gives out roles, and can demote or disable another admin.

**Before you open a week, check its date** on the Weeks screen. It comes from the server's clock, and an opened week can't be withdrawn, even if that clock was fast.

A treat's name is refused if it differs from another's only in case, in the kind or length of its spaces, or in characters that show nothing. Letters that only look alike, such as a Latin and a Cyrillic "a", aren't caught.

## Taking treats out
For a party or a birthday cake, a storekeeper presses "Take some out" on the treat's page, and says how many and what for. The shelf goes down at once. The whole crew sees it among that treat's counts, as "Took out 20 bars", with what it was for, who took it and the date.

**What's promised to the crew can't be taken out.** That's the orders that are waiting, plus what may still be ordered in the open week. So with 100 bars on the shelf and 3 each for three people, up to 91 can go. The last week promises nearly everything, so take out what a farewell party needs before opening it.

This week's allowances stay as they are, and plans, forecasts and charts go on from what's left. A take-out is nobody's order, so it isn't part of the crew's pace. It can't be edited or undone, so put a mistake right by counting the shelf.

## Turns
A treat with too little for one each normally waits until few enough weeks are left, and one with fewer units than people is never offered. To share it sooner, a storekeeper ticks "Share by turns when there's too little for one each" when adding or editing it. That counts from the next week that opens.

In a week with too little for one each, the treat then has as many turns as the stock that nobody is waiting for, divided by the weeks left and rounded down. So 500 bars for 45 people and 37 weeks make 13 turns. A turn is an allowance of one unit for one person. With fewer units than weeks, the treat is saved until there's one for each week.

Turns go to people who have a share and want the treat:
1. first to whoever has gone longest without an allowance of it, by turn or otherwise, or has never had one
2. then to whoever has had the fewest turns at it
3. then by lot, drawn separately for each treat as the week opens

A turn is spent even if it isn't ordered, and opting out or losing a share erases no history. Someone who has been invited gets turns before they accept, so withdraw an invitation that won't be used. The treat's page shows a storekeeper who had each turn, and a crew member only their own.

## The code
NOTES.md has the rules. Start at share/rationing.stet for the arithmetic, src/turns.stet for whose turn it is, and src/state.stet for what's saved and the rules on it. The screens are in site/src/.

## What's proved, and what's tested
Run `stet prove --thorough` and `stet test --thorough --scripts`. Three tests of the layout need Chromium, and `--skip-without-chromium` leaves them out.

**Proved for every change that the server can make:**
- When a week opens, each treat is divided from the stock that nobody is waiting for, the weeks until the expected flight, and the people who have a share and haven't opted out. Each of them gets the same allowance, unless the treat has turns, and nobody else gets one.
- An equal allowance is the largest whole number that lets the stock last, if everyone takes it every week. The weeks left are the fewest that reach the flight.
- A treat has turns only if it's set to and there's too little for one each. It then has the most that let the stock last if every one is taken, and just that many people get one unit each.
- Nobody gets a turn ahead of someone who has a share, wants the treat and has gone longer without an allowance of it, or as long with fewer turns. That goes by the saved allowances, which are never erased. That the lot is fair is only tested.
- Once a week has opened, its allowances, its turns and their units never change. No calendar week opens twice, and none opens on or after the day of the flight.
- What's waiting, plus what may still be ordered, fits on the shelf unless a count has found too little. A count makes it short by no more than it found missing, and nothing else adds to a shortage.
- A treat's stock changes only by a hand-out or its undo, or with a new count or take-out. A count records what the shelf had, what it now has, who counted and when. No count is altered or erased, and a treat that has been part of a week isn't removed.
- A take-out lowers the shelf by exactly the number on its record, which also has who took it and when. No other record stands for the same units, and no take-out is altered or erased. None takes what's promised.
- The saved totals of what's allowed, ordered, set aside and handed out are the sums of people's own.
- An undo puts back no more of a treat than is on record as its latest hand-out in that order, and nothing once the treat has been counted since. That the record leaves out earlier hand-outs is only tested.
- Only you can add to your order, and only in the open week. Only you or a storekeeper can lower it. Only you can opt yourself out, or back in.
- Only a storekeeper changes what's on the shelf, a treat's setting for turns, the first flight or who gets a share, records a count or a take-out, opens a week, or marks or undoes a hand-out.

**Proved of single functions,** whose callers are only tested:
- With the same flight and people, and no stock lost, next week's equal allowance is at least this week's, whatever is ordered. That says nothing about turns.
- A quantity is accepted and saved exactly when it's within the allowance, and no less than what has been collected, whatever else has happened that week.
- A take-out is accepted exactly when the treat is in the unit that was shown, and the shelf has that many beyond what's promised. Its record has the number and the reason that were given. That a request which is sent twice is saved once is only tested.
- The check before a week opens passes exactly when it's a new calendar week before the flight, with a treat and someone who has a share. The week records that day by the station's clock.
- Plans and forecasts start from the first day, from today on, that's past the open week, even if the clock has been set back.
- The one function through which a query or mutation can read an order gives it only to its owner or a storekeeper.
- A crew member who tries to cancel another's order gets the same refusal, whatever is saved.

**Where the proofs stop:**
- They're about what's saved, and not what a reply or a screen shows. They trust Stet's store, its sign-in and the machine's clock.
- They trust the storekeeper, who can record any count, give any reason for a take-out, rename any treat, and cancel or hand out any order, including their own.
- They don't say who goes without when a count has found too little.
- They cover this build's changes. Of the rows that an earlier one saved, a start only checks the totals and each row's own limits.

**Checked on every change,** as the rules above are too:
- Nobody has ordered more than their allowance or been handed more than they ordered, and no shelf goes below zero.
- A week's opening day is within a day of the date in UTC, whichever code opens it.

**Only tested:** the screens, forecasts and charts, accounts and how they affect a share, that a decision from a stale screen is refused, that the counter and the list of turns show each person's address, the limits on names and on the flight's date, that no treat is entered twice, and that a hand-out, an undo, a cancellation or a count is accepted when it should be and does all that was asked. So is that no reply to a crew member has another's address, and that no other reply says whose an order, an opt-out or a turn is. That's tried with an order that's waiting, handed out, undone, canceled or left from an earlier week, and with a turn that's new, ordered, handed out or past. The crew does see totals change, so in a small crew they may guess.

The tests break each rule on purpose, and cover stale screens, races, lost replies and crashes. They also compare the server with a plain model, over short random runs and 16 whole winters, with up to five people and four treats. Those have turns, take-outs, short counts, undos, and people who join or lose their share. One more winter shares 500 bars among 45 people by turns.

## Stet's parts
The page uses the starter's look, data_table, dialog, drafts, menus, toasts, tooltips, avatar and icons. Stet has no part for charts, so those are drawn here. Tabs are left out because each screen has its own address, and the combobox because the longest list to pick from has 11 fixed choices.

## Putting it online
For a hosting service, run `stet release --verify --target x86_64-linux-gnu` and then `stet deploy docker`, which adds a Dockerfile and out/backup. Ship everything in out/, and give it these settings. `stet doc DEPLOY BACKUPS` has the rest.
- HOST=0.0.0.0 serves other machines, and PORT is 8080 by default. HOSTS lists the names that people call it by, separated by commas, such as notes.example.com or a router's nas.lan or nas.fritz.box. The server refuses any other, apart from an address or a local name such as localhost.
- STET_BEHIND_PROXY=https says that a proxy in front of it handles TLS. With no proxy, as on a local network, set it to `none`. Passwords and cookies then travel unencrypted.
- TZ is the station's time zone, such as Antarctica/McMurdo, which decides when Monday begins. The default is the machine's.
- DATA is the folder that it saves in, which has to be on a disk that lasts. After the first start, set DATA_THERE=1, so that it won't start empty if that disk is missing. Back it up with `out/backup --from FOLDER --to NEW_FOLDER`, and never with cp. Do that before each upgrade, since an earlier build won't start on data that it would lose. Use a new folder for each winter.
- ADMIN_EMAIL and ADMIN_PASSWORD add an admin. Use an address that's yours, since its mail can reset the password. If no admin can sign in, a new address adds another.
- SMTP is the mail relay's HOST:PORT, and SMTP_LOGIN is user:password@HOST if it needs a login. MAIL_FROM is the sender's address, and SITE_URL is where a mail's links lead.

The server's log shows which account switched which treat, by opting out or back in. So keep it from anyone who shouldn't know that.
