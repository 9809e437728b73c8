# Notes

## Open questions
None.

## Rules that must always hold
Who may see and do what:
- A visitor sees nothing, and nobody gets an account without an invitation.
- A crew member sees the stock, the forecasts, the crew's totals, and their own orders, opt-outs and turns. They aren't told whose the other orders, opt-outs and turns are.
- A crew member is never told another's email address.
- At the counter, no two people look the same, whatever they call themselves.
- Only you can place your order, or opt yourself out.
- Only a storekeeper enters stock, takes treats out, says which treats go by turns, sets the first flight, says who gets a share, opens a week and hands out orders. A storekeeper sees everyone's orders and turns, and orders like anyone else.
- An admin is a storekeeper who also gives out roles.
- Inviting someone again never lowers their role.

Allowances:
- An allowance is the stock that nobody is waiting for, divided by the weeks left and the people who want it, in whole units, rounded down. The remainder stays in the store.
- Everyone who wants a treat gets the same allowance of it. Turns are the only exception.
- A treat goes by turns only if it's set to, someone wants it, and its usual allowance is 0. The number of turns is the stock that nobody is waiting for, divided by the weeks left, rounded down. So the stock lasts until the expected flight even if every turn is taken.
- A turn is an allowance of one unit for one person who has a share and wants the treat, and the others get none. Every other rule about allowances, orders, hand-outs and shortages applies to it.
- Nobody gets a turn ahead of someone who has a share, wants the treat and has gone longer without an allowance of it, by turn or otherwise. Never having had one is longest. A tie goes to whoever has had the fewest turns at it, and then by a lot that's drawn separately for each treat and favors nobody.
- A turn is spent even if it isn't ordered, or the order is canceled. Opting out and back in, or losing and regaining a share, erases none of that history.
- Allowances and turns are fixed when a week opens. No order, opt-out, count, take-out, setting or change of flight alters one.
- A week opens only once, and only before the first flight.

Orders and stock:
- Nobody orders more than their allowance, or is handed more than they ordered.
- Nobody adds to an order once its week is over.
- Nothing is handed out or taken out that isn't on the shelf.
- What's waiting, plus what may still be ordered, fits on the shelf unless a count has found too little. So a take-out has to leave that much. It never takes what's promised, even in the last week or after the flight.
- The shelf changes only by what's handed out, or by a count or a take-out that's on record. A count's record has what the shelf had and now has, and who counted it when.
- Every take-out lowers the shelf by exactly its number, once, and stays on record with who took it, when and what for.
- An undo never puts back what a later count has already found.

Forecasts:
- No forecast promises time beyond the flight for a treat whose allowances the crew has been taking in full.

## Other rules
- A week is Monday to Sunday, by the station's clock. The weeks left are this one and each later one that begins before the first flight, so a flight on a Tuesday makes its week count in full.
- A week that has opened can't be withdrawn, even if the clock was fast. No other opens until that week is really over.
- Nothing is held back for a late flight. The last week divides all that's left, so a storekeeper who wants a reserve has to enter a later date.
- Unless it's set to go by turns, a treat with too little for one each has no allowance, and waits until few enough weeks are left. If there are fewer than the people who want it, such as 59 bars for 60, it's never offered. The first screen then says "Too few for one each" with no "yet", going by the stock and the people as they now are.
- The setting for turns starts off. A forecast follows it at once, but the first screen goes by the setting that the open week began with. "Opted out" and "All gone" come before any remark about turns.
- A treat that's set to go by turns has none while there are fewer units than weeks. Its allowance then shows as 0, and its forecast is "Saved until …, then one turn a week", even if only one person wants it.
- Someone who hasn't accepted their invitation gets turns like anyone else. If it's withdrawn, the turn isn't passed on, and shows as "Invitation withdrawn". Inviting that address again makes a new person, who has never had an allowance.
- A count that finds less than has been promised is saved, and no allowance is cut. The storekeeper is warned, chooses whom to serve first, and can cancel what can't be filled.
- Opting out leaves your own allowance for the open week.
- Two people may have the same name, and anyone can change theirs to another's. So the counter shows the person's email address with their name, on each waiting order, on each listed hand-out, in the question before canceling, and in the message that says whose order was just handed out or undone. Its search finds either.
- After a press on "Hand out" or "Undo", another in the same place does nothing until a second and a half after the server's answer. A press elsewhere works at once, and nothing is asked before a hand-out.
- A week takes orders until the next one opens. Allowance that wasn't ordered then goes back to be divided among everyone.
- An order that's still waiting when its week ends stays set aside. Its owner or a storekeeper can cancel it.
- You can change your order until it's handed out, and afterward still order the rest of your allowance.
- Whenever an order isn't saved, the whole reason comes into view with nothing over it, and what was typed stays. A problem with one field is shown under it, and the page scrolls to the first such field. Any other reason is shown above "Save order", or at the foot of the window if the next week's form has taken its place.
- An order that you haven't saved stays on that device, for your account alone, until you save or discard it. It isn't carried into the next week's order.
- A new treat, a new crew member, an opt-out and opting back in all count from the next week that opens.
- An admin can raise someone's role by inviting them again, and lowers one from the crew list. If they keep a higher role than the form had, the confirmation names it. A storekeeper can only send a new link to crew.
- Someone gets a share from the moment they're invited. Disabling an account ends its share. Enabling it gives that back, but gives none to someone who had none.
- Someone who loses their share, or whose invitation is withdrawn, keeps their part of the open week. It counts as promised in forecasts and shortage warnings until the next week opens.
- The first flight has to be after today, and at most two years away, which catches a mistyped year. If it passes with no plane, no week opens until there's a new date.
- A week doesn't open with no treats or no crew, or if its allowances, their units or its numbers of turns are no longer those that the storekeeper was shown.
- An order's latest hand-out can be undone, unless one of its treats has been counted since. That goes by the order in which they were saved, even if the clock was set back. The first release didn't save that order, so one of its hand-outs can't be undone if the treat has ever been counted again.
- A count includes what's set aside for waiting orders, and is at most 1,000,000. It's refused if the expected number or the unit changed while it was being made.
- A take-out is refused if the treat's unit changed while it was being entered. Any other change to the treat only matters if too little is left.
- A take-out isn't a count, so it doesn't stop a hand-out from being undone.
- Counts and take-outs are listed in the order in which they were saved, even if the clock was set back, and in the treat's present unit.
- A take-out doesn't stop a treat from being removed before it has been part of a week. Its counts and take-outs then stay saved, but no screen shows them.
- A treat can't be added or renamed with another's name. Names are the same if they match after ignoring case, dropping characters that show nothing and spaces at either end, and taking each run of white space as one space. Treats that are already saved under such names stay, and an edit that leaves the name alone is accepted.
- Once a treat has been part of a week, it can't be removed and its unit can't change.
- Under "This week" and "Likely next week", the cupboard shows "3 each", "4 turns" or "0", and under "This week" a treat's page shows "3 bars each", "4 turns" or "0 bars". A treat that isn't part of the open week has a dash in the cupboard, and no such figure on its page.
- The date in "Lasts until", "Saved until" and "Would run out" always has its year.
- Until the next week is due, a forecast supposes that the rest of this week's allowances will be ordered. Until the crew has a pace, it supposes that every allowance is taken.
