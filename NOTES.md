# Notes

## Rules that must always hold
Who may see and do what:
- A visitor sees nothing, and nobody gets an account without an invitation.
- A crew member sees the stock, the forecasts, the crew's totals, and their own orders, opt-outs and turns. They aren't told whose the other orders, opt-outs and turns are, or anyone else's email address.
- At the counter, no two people look the same, whatever they call themselves.
- Only you can place your order, or opt yourself out.
- Only a storekeeper enters stock, takes treats out, says which treats go by turns, sets the first flight, says who gets a share, opens a week and hands out orders. A storekeeper sees everyone's orders and turns, and orders like anyone else.
- An admin is a storekeeper who also gives out roles. Inviting someone again never lowers their role.

Allowances:
- Everyone who has a share and wants a treat gets the same allowance of it, unless it goes by turns. That's the stock that nobody is waiting for, divided by the weeks left and by those people, in whole units, rounded down. The remainder stays in the store.
- A treat goes by turns only if it's set to, someone wants it, and its usual allowance is 0. The number of turns is the stock that nobody is waiting for, divided by the weeks left, rounded down. So the stock lasts until the expected flight even if every turn is taken.
- A turn is an allowance of one unit for one person who has a share and wants the treat, and the others get none. Every other rule about allowances, orders, hand-outs and shortages applies to it.
- Nobody gets a turn ahead of someone who has a share, wants the treat and has gone longer without an allowance of it, by turn or otherwise. Never having had one is longest. A tie goes to whoever has had the fewest turns at it, and then by a lot that's drawn separately for each treat and favors nobody.
- A turn is spent even if it isn't ordered, or the order is canceled. Opting out and back in, or losing and regaining a share, erases none of that history.
- Allowances and turns are fixed when a week opens. No order, opt-out, count, take-out, setting or change of flight alters one.
- A week opens only once, and only before the first flight.

Orders and stock:
- Nobody orders more than their allowance, adds to an order once its week is over, or is handed more than they ordered.
- Nothing is handed out or taken out that isn't on the shelf.
- What's promised is what's waiting, plus what may still be ordered. It fits on the shelf unless a count has found too little. A take-out never takes any of it, even in the last week or after the flight.
- The shelf changes only by what's handed out, or by a count or a take-out that stays on record with who made it and when. A count's record has what the shelf had and now has. A take-out lowers the shelf by exactly its number, once, and its record says what it was for.
- An undo never puts back what a later count has already found.

Forecasts:
- No forecast promises time beyond the flight for a treat whose allowances the crew has been taking in full.

## Other rules
These are the ones that neither SPEC.md nor README.md gives.

Weeks:
- A week is Monday to Sunday, by the station's clock. The weeks left are this one and each later one that begins before the first flight, so a flight on a Tuesday makes its week count in full. The last week divides all that's left.
- If a week was opened on a clock that was fast, no other opens until that week is really over.
- The first flight has to be after today, and at most two years away, which catches a mistyped year. If it passes with no plane, no week opens until there's a new date.
- A week doesn't open with no treats or no crew, or if its allowances, their units or its numbers of turns are no longer those that the storekeeper was shown.
- A new treat, a new crew member, an opt-out and opting back in all count from the next week that opens.

Shares and accounts:
- Disabling an account ends its share. Enabling it gives that back, but gives none to someone who had none.
- Someone who loses their share, or whose invitation is withdrawn, keeps their part of the open week. It counts as promised until the next week opens. A withdrawn invitation's turn shows as "Invitation withdrawn", and inviting that address again makes a new person, who has never had an allowance.
- An admin can raise someone's role by inviting them again, and lowers one from the crew list. If they keep a higher role than the form had, the confirmation names it. A storekeeper can only send a new link to crew.

Orders:
- You can change your order until it's handed out, and afterward still order the rest of your allowance.
- When the next week opens, allowance that wasn't ordered goes back to be divided among everyone. An order that's still waiting stays set aside, and its owner or a storekeeper can cancel it.
- Whenever an order isn't saved, the whole reason comes into view with nothing over it, and what was typed stays. A problem with one field is shown under it, and the page scrolls to the first such field. Any other reason is shown above "Save order", or at the foot of the window if the next week's form has taken its place.
- An order that you haven't saved stays on that device, for your account alone, until you save or discard it. It isn't carried into the next week's order.

The counter:
- Two people may have the same name, and anyone can change theirs to another's. So the counter shows the person's email address with their name, on each waiting order, on each listed hand-out, in the question before canceling, and in the message that says whose order was just handed out or undone. Its search finds either.
- After a press on "Hand out" or "Undo", another in the same place does nothing until a second and a half after the server's answer. A press elsewhere works at once.
- An order's latest hand-out can be undone, unless one of its treats has been counted since. A take-out isn't a count. Which came first goes by the order in which they were saved, even if the clock was set back. The first release didn't save that order, so one of its hand-outs can't be undone if the treat has ever been counted again.

Stock:
- A count includes what's set aside for waiting orders, and is at most 1,000,000. It's refused if the expected number or the unit changed while it was being made.
- A count that finds less than has been promised is saved. The storekeeper is warned, chooses whom to serve first, and can cancel what can't be filled.
- A take-out is refused if the treat's unit changed while it was being entered. Any other change to the treat only matters if too little is left.
- Counts and take-outs are listed in the order in which they were saved, even if the clock was set back.
- A treat can be removed, or have its unit changed, until it has been part of a week. A removed treat's counts and take-outs stay saved.
- When treats' names are compared, spaces at either end are dropped. Treats that an earlier build saved under matching names stay, and an edit that leaves the name alone is accepted.

What the screens say:
- Under "This week" and "Likely next week", the cupboard shows "3 each", "4 turns" or "0", and under "This week" a treat's page shows "3 bars each", "4 turns" or "0 bars". A treat that isn't part of the open week has a dash in the cupboard, and no such figure on its page.
- Of a treat that has too little for one each and doesn't go by turns, the first screen says "Too few for one each yet". It drops the "yet" if there are now fewer units than people who want it, such as 59 bars for 60.
- The setting for turns starts off. A forecast follows it at once, but the first screen goes by the setting that the open week began with. "Opted out" and "All gone" come before any remark about turns.
- While a treat is saved for turns, its allowance shows as 0, and its forecast is "Saved until …, then one turn a week", even if only one person wants it.
- The date in "Lasts until", "Saved until" and "Would run out" always has its year.
- Until the next week is due, a forecast supposes that the rest of this week's allowances will be ordered.
