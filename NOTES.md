# Notes

## Open questions
None.

## Rules that must always hold
Who may see and do what:
- A visitor sees nothing, and nobody gets an account without an invitation.
- A crew member sees the stock, the forecasts, the crew's totals, and their own orders and opt-outs. They aren't told whose the other orders and opt-outs are.
- A crew member is never told another's email address.
- At the counter, no two people look the same, whatever they call themselves.
- Only you can place your order, or opt yourself out.
- Only a storekeeper enters stock, sets the first flight, says who gets a share, opens a week and hands out orders. A storekeeper sees everyone's orders, and orders like anyone else.
- An admin is a storekeeper who also gives out roles.

Allowances:
- An allowance is the stock that nobody is waiting for, divided by the weeks left and the people who want it, in whole units, rounded down. The remainder stays in the store.
- Everyone who wants a treat gets the same allowance of it.
- Allowances are fixed when a week opens. No order, opt-out, count or change of flight alters one.
- A week opens only once, and only before the first flight.

Orders and stock:
- Nobody orders more than their allowance, or is handed more than they ordered.
- Nobody adds to an order once its week is over.
- Nothing is handed out that isn't on the shelf.
- What's waiting, plus what may still be ordered, fits on the shelf unless a count has found too little.
- The shelf changes only by what's handed out, or by a count that's on record. That record has what the shelf had and now has, and who counted it when.
- An undo never puts back what a later count has already found.

## Other rules
- A week is Monday to Sunday, by the station's clock. The weeks left are this one and each later one that begins before the first flight, so a flight on a Tuesday makes its week count in full.
- A week that has opened can't be withdrawn, even if the clock was fast. No other opens until that week is really over.
- Nothing is held back for a late flight. The last week divides all that's left, so a storekeeper who wants a reserve has to enter a later date.
- A treat with too little for one each has no allowance, and waits until few enough weeks are left. If there are fewer than the people who want it, such as 59 bars for 60, it's never offered.
- A count that finds less than has been promised is saved, and no allowance is cut. The storekeeper is warned, chooses whom to serve first, and can cancel what can't be filled.
- Opting out leaves your own allowance for the open week.
- Two people may have the same name, and anyone can change theirs to another's. So the counter shows the person's email address with their name, on each waiting order, on each listed hand-out and in the question before canceling. Its search finds either.
- A week takes orders until the next one opens. Allowance that wasn't ordered then goes back to be divided among everyone.
- An order that's still waiting when its week ends stays set aside. Its owner or a storekeeper can cancel it.
- You can change your order until it's handed out, and afterward still order the rest of your allowance.
- An order that you haven't saved stays on that device, for your account alone, until you save or discard it. It isn't carried into the next week's order.
- A new treat, a new crew member, an opt-out and opting back in all count from the next week that opens.
- Someone gets a share from the moment they're invited. Disabling an account ends its share. Enabling it gives that back, but gives none to someone who had none.
- Someone who loses their share, or whose invitation is withdrawn, keeps their part of the open week. It counts as promised in forecasts and shortage warnings until the next week opens.
- The first flight has to be after today, and at most two years away, which catches a mistyped year. If it passes with no plane, no week opens until there's a new date.
- A week doesn't open with no treats or no crew, or if its allowances or their units are no longer those that the storekeeper was shown.
- An order's latest hand-out can be undone, unless one of its treats has been counted since. That goes by the order in which they were saved, even if the clock was set back. The first release didn't save that order, so one of its hand-outs can't be undone if the treat has ever been counted again.
- A count includes what's set aside for waiting orders, and is at most 1,000,000. It's refused if the expected number or the unit changed while it was being made.
- A treat can't be added or renamed with another's name. Names are the same if they match after ignoring case, dropping characters that show nothing and spaces at either end, and taking each run of white space as one space. Treats that are already saved under such names stay, and an edit that leaves the name alone is accepted.
- Once a treat has been part of a week, it can't be removed and its unit can't change.
- The date in "Lasts until", "Saved until" and "Would run out" always has its year.
- Until the next week is due, a forecast supposes that the rest of this week's allowances will be ordered. The crew's pace is the average ordered in the last four finished weeks in which the treat had an allowance. Until there is one, it's a full allowance for everyone.
