# Notes
[README.md](README.md) gives the main rules, and defines the words that are used here.

## Rules that must always hold
1. Nothing is harvested from closed waters.
2. No buyer gets mussels below the grade that they ordered, or is listed more than they ordered.
3. No raft is listed for more than its ready stock, in whole kilograms.
4. Every listed load is worth the trip, and fits the boat.
5. The turn goes to the owner who is furthest behind per raft, and a declined turn doesn't come back.
6. A closure never costs an owner their accumulated priority. A load that goes past a closed owner never
   shrinks their lead over the front of the line. Apart from rounding, settling leaves an owner whose waters
   were all closed with a lead over anyone that's at least the smaller of the morning's and the plan's.
7. Catch-up loads never take more than the agreed part of a day's orders.
8. Neither the agreed part nor a debt's size makes a catch-up load leave a remainder too small for a trip,
   on its raft or in its boat's day.
9. Settling raises each owner's sales by exactly what their rafts landed, and landing exactly the list
   gives exactly the plan's standing.
10. What's given back is never charged to its owner, and catch-up never counts for more than was listed.
11. A season starts with nothing sold and everyone level, whatever rafts they have then or later. Everyone
    is still owed what they were, but keeps no lead.
12. Starting a season drops no account, and lets no day be counted twice. Starting it again, from the new
    standing, changes nothing.

## Other rules
### Turns
- Orders for larger grades are filled first, and within a grade, in the order that they're entered.
- Level owners go by their sold and declined, less carried, per raft, and then by name. A closed owner gets no
  favor in that tie. Names go in Unicode order, so "de la Torre" and "Ángel" come after "Xoán".
- An owner supplies from the closest grade that will do, and then from the fullest raft.
- A load comes from one raft, goes to one order, and is as large as they and the boat allow. An order below
  a worthwhile load goes unfilled.
- A load is trimmed if that lets a last worthwhile load finish the order. No ordinary turn is otherwise skipped
  or resized for a buyer, even if that leaves them short while there's stock.
- An owner who declines gets no more offers that day. If their turn doesn't come, it costs nothing.
- Sales count until a new season is started, and are divided by the rafts that the owner has today. So in
  mid-season a new member with no sales, or an owner who buys a raft, goes first until level.

### Lost turns
- The front of the line goes by exact "Per raft", and the same owners are compared before and after a load.
- An owner with many rafts may lose more kilograms than were sold that day.
- A load leaves less of a boat's daily limit to lose, but a lost turn leaves all of it to carry.
- No turn is lost to a catch-up load, to a declined offer, or by an owner who can take it from an open raft.

### Catch-up
- What's owed never expires, and can be made up from any open raft, even while another is closed.
- The agreed part is measured against what's ordered, even if some of it can't be filled. If it's less than
  a worthwhile load, there's no catch-up that day.
- The last of what's owed is rounded up to a worthwhile load, all of which counts as catch-up.
- A declined catch-up load comes off what's owed, and uses none of the agreed part.
- Once it's cut or made whole, a catch-up load may be trimmed for the buyer, and leave a small remainder,
  just as an ordinary one may.
- Catch-up that waits holds up no other owner's. A raft whose load doesn't fit the agreed part doesn't hold up
  its owner's other rafts either, and an order with no room for two loads goes to the first whose catch-up fills it.
- Catch-up doesn't look past the owner's next trip, so it can still cost a sale. Say that Ana can bring
  8,000 kg a day in a 4,000 kg boat, Brais can bring 4,000, the order is 12,000 and a worthwhile load is 1,500.
  At 25%, she gets 3,000 of catch-up and a full boat, and 1,000 goes unfilled. With no catch-up, it's filled.

### Settling
- What was listed and what was landed are totaled for each order and owner, from any of their rafts, and a `why`
  on any of those weighings covers the whole shortfall. Extra kilograms on one order don't make up for another.
- A landing is sold even if it's under a worthwhile load, or beyond the order, boat or stock. Extra kilograms
  pay no debt and add no lost turn.
- The plan's own declines stand, even if that owner lands something after all, and they need no weighing.
- A debt falls by the day's catch-up that was landed or declined, but by no more than the plan took off.
- The least rise that cuts lost turns is exact, and leaves out lost turns. Each owner keeps no more than that rise
  times their own rafts, rounded down. The excess comes off what they're owed, which stops at 0. So one load that's
  given back whole can strike off all of the day's lost turns.
- A weighing from closed waters or below the grade is refused even if it's 0 kg, and both kinds of `why` are
  refused even if nothing is short.
- `--next` stops each raft's stock at 0, and is refused for 9999-12-31.

### A new season
- A carried amount, and the "Carried" column, stay even once the debt is paid.
- The first day's orders, declines and closures are checked as `plan` checks them, and change nothing.
- The season's date isn't saved, so `plan` still takes any day after the last counted one.

### Files
- A day has to be later than the last one in the standing. Days may be skipped, so a stale standing is taken
  without a warning.
- `plan` and `settle` don't touch the account of an owner who isn't in the day's file.
- `sales` and `season` open an account for any new name without a warning, even a misspelled one. `sales` counts
  a file twice if it's entered twice.
- An unknown field is refused.
- An amount of 2^53 kg or more is refused, since JSON readers may round it. That limit is on each of an
  account's amounts, and not on their sum.
- A standing in JSON, whether saved or printed, has a `carried_kg` for every account, even if it's 0.
- Each file is saved whole or not at all, and before the report is printed, so it stays if only the printing fails.
- `settle`'s `--save` and `--next` can't be one file, and are saved in that order. After exit code 3, the same
  `settle` can be run again.
