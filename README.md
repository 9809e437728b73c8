# Treats Until First Flight

A polar winter crew shares a cupboard of treats that can't be restocked, and this web app makes each one last until the planes return. Every week it divides each treat among the weeks left and the people who want it, and rounds down. So 100 bars of fudge, ten weeks and three people make an allowance of 3 bars each. Charts show how long each treat will last, and what a late flight would do.

- **The crew** orders each week, and opts out of treats that they never want.
- **A storekeeper** also counts the stock, takes treats out for a party, opens each week, hands out orders, and invites or disables crew.
- **An admin** also gives out roles, and can demote or disable another admin.

## Try a first week
You need Stet, and Node 22.15 or later. Start the server from this folder:

    ADMIN_EMAIL=keeper@example.com ADMIN_PASSWORD=cocoa-at-midwinter stet run

1. Open http://127.0.0.1:8080, and sign in with that address and password. You're the admin, so you keep the store.
2. On **Cupboard**, press "Add treats". Enter Fudge as the name and 100 for how many there are, and press "Add" and then "Done".
3. On **Crew**, press "Invite someone" to invite Ann at ann@example.com, and again for Bo at bo@example.com. The screen says "The next week will be divided among 3 people."
4. On **Weeks**, set the first flight to the tenth Monday after today, and press "Save date". Fudge's row shows 100 to divide, 10 weeks, 3 people and an allowance of 3 bars. Press "Open week 1", and then "Open it".
5. The server prints each invitation instead of mailing it. Open Ann's link in a private window, set her password to fudge-in-the-dark, and sign in as her.
6. Ann may have "Up to 3 bars". Enter 2, and press "Save order". She sees "Your order is in, with 2 treats to collect."
7. Back in your own window, **Counter** says "1 order to hand out". Press "Hand out" on Ann's card. **Cupboard** now has 98 bars of Fudge, and says "Lasts just until the flight".

The rest of the winter goes the same way. Each Monday the storekeeper opens the next week, the crew orders, and the storekeeper hands the orders out. Someone gets a share of each new week from the moment that they're invited, as Bo did.

The server saves in the folder data/. To start the example afresh, stop the server and delete that folder.

## Taking treats out
For a party or a birthday cake, a storekeeper presses "Take some out" on the treat's page, and says how many and what for. The shelf goes down at once. The whole crew sees it among that treat's counts, as "Took out 20 bars", with what it was for, who took it and the date.

**What's promised to the crew can't be taken out.** That's the orders that are waiting, plus what may still be ordered in the open week. So with 100 bars on the shelf and 3 each for three people, up to 91 can go. That holds in the last week too, which promises nearly everything, and after the flight. So take out what a farewell party needs before opening that week.

This week's allowances stay as they are, and plans, forecasts and charts go on from what's left. A take-out is nobody's order, so it isn't part of the crew's pace. It can't be edited or undone, so put a mistake right by counting the shelf.

## Turns
A treat with too little for one each normally waits until few enough weeks are left, and one with fewer units than people is never offered. To share it sooner, a storekeeper ticks "Share by turns when there's too little for one each" when adding or editing it. That counts from the next week that opens.

In a week with too little for one each, the treat then has as many turns as the stock that nobody is waiting for, divided by the weeks left and rounded down. So 500 bars for 45 people and 37 weeks make 13 turns. A turn is an allowance of one unit for one person. With fewer units than weeks, the treat is saved until there's one for each week.

Turns go to people who have a share and want the treat:
1. first to whoever has gone longest without an allowance of it, by turn or otherwise, or has never had one
2. then to whoever has had the fewest turns at it
3. then by lot, drawn separately for each treat as the week opens

A turn is spent even if it isn't ordered, and opting out or losing a share erases no history. Someone who has been invited gets turns before they accept, so withdraw an invitation that won't be used. The treat's page shows a storekeeper who had each turn, and a crew member only their own.

## Forecasts
The crew's pace is the average ordered in the last four finished weeks in which a treat had an allowance or turns. The open week is finished once its Sunday has passed, and counts with what has been ordered in it so far. It still takes orders until the next one opens.

**A forecast goes past the flight only if the crew has a pace, and ordered at most three quarters of what it was allowed in those weeks.** A crew that orders more may be held back only by its allowances, which rise as the flight nears, and nobody can know how much more it would take.

Otherwise the forecast for a treat that lasts is "Lasts just until the flight". Its bar ends there, and its chart and figures leave out the crew's pace. That also holds under "What if the flight is late?", where the flight is the later one, and allowances would go down to reach it. A treat that would run out, is saved for later or goes by turns still has the crew's pace in its chart.

The rule has two limits:
- **Spare weeks suppose that orders don't rise.** They aren't set aside, and the crew may still order them. To keep a reserve, enter a later flight.
- **A week counts in full however briefly it was open.** One that's opened on Sunday evening, in which nobody orders, lowers the pace and can add spare weeks.

## Limits to know about
- An opened week can't be withdrawn, even if the server's clock was fast. So check its date on the Weeks screen before you open it.
- The counter lists only each order's latest hand-out, and only for seven days.
- Nobody is told that a storekeeper has canceled their order.
- Someone whose invitation failed or expired still reads "Invited", and gets a share.
- An admin who is added by ADMIN_EMAIL gets a share.
- Counts and take-outs are dated by the reader's device, though weeks go by the station's clock.
- Counts and take-outs are shown with the person's present name and the treat's present unit. If a treat is removed before its first week, they aren't shown at all.
- A treat's name is refused if it differs from another's only in case, in the kind or length of its spaces, or in characters that show nothing. Letters that only look alike, such as a Latin and a Cyrillic "a", aren't caught.

## The code
The server is in src/, the screens are in site/src/, and the arithmetic that both use is in share/. Start at share/rationing.stet for allowances, src/turns.stet for whose turn it is, and src/state.stet for what's saved and the rules on it. NOTES.md lists the rules, and AGENTS.md says how to make a change.

To see each edit at once, add `--watch` to the command above. The page is then on port 8081, so change the port in any link that the server prints.

## What's proved, and what's tested
In short, the main rules about what's saved are proved, and what the screens show is only tested.

To check both, run `stet prove --thorough` and `stet test --thorough --scripts`. Some tests need Chromium, and `--skip-without-chromium` leaves those out.

### Proved for every change that the server can make
- **Allowances are equal.** Unless a treat has turns, everyone who has a share and wants it gets the same, and nobody else gets any. That's the most that lets the stock that nobody is waiting for last until the expected flight, if everyone takes it every week.
- **Turns go in order.** A treat has them only if it's set to and there's too little for one each, and then has the most that let the stock last. Among those who have a share and want it, they go to whoever has gone longest without, and then to whoever has had the fewest.
- **An opened week is fixed.** Its allowances, turns and units never change. No calendar week opens twice, and none opens on or after the day of the flight.
- **The shelf covers what's promised.** Only a count can leave it short, and by no more than it found missing.
- **Stock is accounted for.** It changes only by a hand-out or its undo, or by a count or a take-out that stays on record with who made it and when. The saved totals are the sums of people's own.
- **An undo puts back no more than was recorded** for the order's latest hand-out, and none of a treat that has been counted since.
- **Your order is yours.** Only you add to it, and only in the open week. Only you or a storekeeper can lower it, and only you opt yourself out or back in.
- **Only a storekeeper runs the store.** Nobody else changes the shelf, the flight, the setting for turns or who gets a share, opens a week, or marks or undoes a hand-out.

### Proved of one step in the code
That the app uses each of these steps correctly is only tested.
- **Orders never lower next week's equal allowance.** Other things can, such as a take-out or a later flight, and turns aren't covered.
- **Three requests are accepted exactly when they should be.** An amount can be ordered if it's within your allowance and no less than you've collected. A take-out is accepted if its unit is unchanged and there's that much beyond what's promised. A week is ready to open if it's a new calendar week, the flight is after today, there's a treat, and someone has a share.
- **Spare weeks follow the three-quarters rule** above, and are just those that the stock covers at the crew's pace. Plans and forecasts start from today, or from the Monday after the open week if that's later.
- **What's in an order can be read only for its owner or a storekeeper,** and trying to cancel another's tells a crew member nothing.
- **An invitation never lowers the role** of the account that it finds.

### Only tested
- The screens, the charts and the rest of the forecasts are only tested, and so is adding up the pace. Phones are tried in Chromium, with no on-screen keyboard.
- So are accounts and roles, working out who is asking, and hiding people's addresses and whose an order, an opt-out or a turn is. The crew does see totals change, so in a small crew they may guess.
- So are the lot that settles a tie for a turn, recording how much a hand-out gave, and the limits on names and on the flight's date.
- The tests also show that other requests are accepted when they should be, that a decision from a stale screen is refused, and that a request that's sent twice is saved once.

A few more rules are checked as each change is saved. Nobody has ordered more than their allowance or been handed more than they ordered, no shelf goes below zero, and a week's opening day is within a day of the date in UTC.

The tests break each rule on purpose, and cover races, lost replies and crashes. They also compare the server with a plain model over 16 whole winters, with up to five people and four treats.

### Where the proofs stop
- They're about what's saved, and not what a reply or a screen shows.
- They trust Stet's store, its sign-in and the machine's clock.
- They trust the storekeeper, who can record any count, give any reason for a take-out, rename any treat, and cancel or hand out any order, including their own.
- They don't say who goes without when a count has found too little.
- They cover this build's changes. Of the rows that an earlier build saved, a start only checks the totals and each row's own limits.

## Stet's parts
The page uses the starter's look, data_table, dialog, drafts, menus, notices, toasts, tooltips, avatar and icons. Stet has no part for charts, so those are drawn here. Tabs are left out because each screen has its own address, and the combobox because the longest list to pick from has 11 fixed choices.

## Putting it online
For a hosting service, run `stet release --verify --target x86_64-linux-gnu` and then `stet deploy docker`, which adds a Dockerfile and out/backup. Ship everything in out/, and give it these settings. `stet doc DEPLOY BACKUPS` has the rest.
- HOST=0.0.0.0 serves other machines, and PORT is 8080 by default. HOSTS lists the names that people call it by, separated by commas, such as notes.example.com or a router's nas.lan or nas.fritz.box. The server refuses any other, apart from an address or a local name such as localhost.
- STET_BEHIND_PROXY=https says that a proxy in front of it handles TLS. With no proxy, as on a local network, set it to `none`. Passwords and cookies then travel unencrypted.
- TZ is the station's time zone, such as Antarctica/McMurdo, which decides when Monday begins. The default is the machine's.
- DATA is the folder that it saves in, which has to be on a disk that lasts. After the first start, set DATA_THERE=1, so that it won't start empty if that disk is missing. Back it up with `out/backup --from FOLDER --to NEW_FOLDER`, and never with cp. Do that before each upgrade, since an earlier build won't start on data that it would lose. Use a new folder for each winter.
- ADMIN_EMAIL and ADMIN_PASSWORD add an admin. Without them a new server starts, but there's nobody to sign in as. Use an address that's yours, since its mail can reset the password. If no admin can sign in, a new address adds another.
- SMTP is the mail relay's HOST:PORT, and SMTP_LOGIN is user:password@HOST if it needs a login. MAIL_FROM is the sender's address, and SITE_URL is where a mail's links lead.

The server's log shows which account switched which treat, by opting out or back in. So keep it from anyone who shouldn't know that.
