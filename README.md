# Treats Until First Flight

A polar winter crew orders from a treat cupboard that can't be restocked. Each week, every treat is divided among the weeks left until the first flight and the people who want it. Charts show how long each will last, and what a late flight would do.

    ADMIN_EMAIL=you@example.com ADMIN_PASSWORD=… stet run --watch    # needs Node 22.15 or later

Sign in at http://127.0.0.1:8081, enter the stock, invite the crew, set the first flight and open week 1. Invitations go by mail, and `stet run` prints them. With no settings the server starts, but there's nobody to sign in as.

- **The crew** orders each week, and opts out of treats that they never want.
- **A storekeeper** also counts the stock, opens each week, hands out orders, and invites or disables crew.
- **An admin** also gives out roles, and can demote or disable another admin.

NOTES.md has the rules. In the code, start at share/rationing.stet for the arithmetic, and src/state.stet for what's saved. The screens are in site/src/.

## What's proved, and what's tested
Run `stet prove --thorough` and `stet test --thorough --scripts`.

**Proved for every change that the server can make:**
- Once a week has opened, its allowances never change. No calendar week opens twice.
- Only you can add to your order, and only in the open week. Only you can opt yourself out.
- Only a storekeeper changes what's on the shelf, the first flight or who gets a share, opens a week, or marks an order handed out.
- A treat's stock changes only along with its total handed out, or with a new count on record. No count is erased, and nor is a treat that has been part of a week.

**Proved of the functions that decide,** whose callers are only tested:
- An allowance is the largest whole number that lets the stock last, if everyone takes it every week. The weeks left are the fewest that reach the flight.
- With the same flight and people, and no stock lost, orders never make the next allowance smaller.
- A quantity is accepted exactly when it's within the allowance, and no less than what has been collected.
- The one function through which a query or mutation can read an order gives it only to its owner or a storekeeper.

**Checked on every change, and tested:**
- Everyone who wants a treat gets the same allowance, worked out from the right stock, weeks and people. No week opens once the flight is due.
- Nobody has ordered more than their allowance or been handed more than they ordered, no shelf goes below zero, and the totals match the orders.

**Only tested:** the screens, forecasts and charts, undoing a hand-out, accounts, and that no reply says whose an order or an opt-out is. The crew does see totals change, so in a small crew they may guess. The tests also compare random months with a plain model, and cover stale screens, races, lost replies and crashes.

## Stet's parts
The page uses the starter's look, data_table, dialog, menus, toasts, tooltips, avatar and icons. Stet has no part for charts, so those are drawn here. Tabs are left out because each screen has its own address, and the combobox because the longest list to pick from has 11 fixed choices.

## Putting it online
For a hosting service, run `stet release --verify --target x86_64-linux-gnu` and then `stet deploy docker`, which adds a Dockerfile and out/backup. Ship everything in out/, and give it these settings. `stet doc DEPLOY BACKUPS` has the rest.
- HOST=0.0.0.0 serves other machines, and PORT is 8080 by default. HOSTS lists the names that people call it by, separated by commas, such as notes.example.com or a router's nas.lan or nas.fritz.box. The server refuses any other, apart from an address or a local name such as localhost.
- STET_BEHIND_PROXY=https says that a proxy in front of it handles TLS. With no proxy, as on a local network, set it to `none`. Passwords and cookies then travel unencrypted.
- TZ is the station's time zone, such as Antarctica/McMurdo, which decides when Monday begins. The default is the machine's.
- DATA is the folder that it saves in, which has to be on a disk that lasts. After the first start, set DATA_THERE=1, so that it won't start empty if that disk is missing. Back it up with `out/backup --from FOLDER --to NEW_FOLDER`, and never with cp. Use a new folder for each winter.
- ADMIN_EMAIL and ADMIN_PASSWORD add an admin. Use an address that's yours, since its mail can reset the password. If no admin can sign in, a new address adds another.
- SMTP is the mail relay's HOST:PORT, and SMTP_LOGIN is user:password@HOST if it needs a login. MAIL_FROM is the sender's address, and SITE_URL is where a mail's links lead.
