# Notes

## Rules that must always hold
1. Nothing is harvested from closed waters.
2. No buyer gets mussels below the grade that they ordered, or is listed more than they ordered.
3. No raft is listed for more than its ready stock, in whole kilograms.
4. Every listed load is worth the trip, and fits the boat.
5. A closure never costs an owner their accumulated priority. A load that goes past a closed owner
   never shrinks their lead over the front of the line. A new season keeps what a closure left owed,
   and not the lead.
6. Catch-up loads never take more than the agreed part of a day's orders.
7. The turn goes to the owner who is furthest behind per raft, and a declined turn doesn't come back.
8. Settling raises each owner's sales by exactly what their rafts landed, and landing exactly the list
   gives exactly the plan's standing.
9. What's given back is never charged to its owner, and catch-up never counts for more than was listed.
10. Apart from rounding, settling leaves an owner whose waters were all closed with a lead over anyone
    that's at least the smaller of the morning's and the plan's.
11. Starting a season drops no account, and lets no day be counted twice.
12. Starting the same season again, from the new standing, changes nothing.
13. Neither the agreed part nor a debt's size makes a catch-up load leave a remainder too small for a trip,
    on its raft or in its boat's day.
14. A season starts with nothing sold and everyone level, whatever rafts they have then or later, and
    everyone is still owed what they were.

## Other rules
- Orders for larger grades are filled first, and within a grade, in the order that they're entered.
- Level owners go by their sold and declined, less carried, per raft, and then by name. A closed owner who
  was level with the front gets no favor in that tie.
- Names go in Unicode order, so "de la Torre" and "Ángel" come after "Xoán".
- An owner supplies from the closest grade that will do, and then from the fullest raft.
- A load comes from one raft and goes to one order. An order below a worthwhile load goes unfilled.
- A load is trimmed if that lets a last worthwhile load finish the order. No turn is otherwise skipped
  or resized for a buyer, even if that leaves them short while there's stock.
- A catch-up load waits if it would leave an order short by less than a worthwhile load. It holds
  up nobody else's: an order with no room for two loads goes to the first in line whose catch-up fills it.
- Those two rules apply after a catch-up load is cut or made whole. So a whole one may be trimmed for the
  buyer, and leave a small remainder, just as an ordinary one may.
- Catch-up doesn't look past the owner's next trip, so it can still cost a sale. Say that Ana can bring
  8,000 kg a day in a 4,000 kg boat, Brais can bring 4,000, the order is 12,000 and a worthwhile load is 1,500.
  At 25%, she gets 3,000 of catch-up and a full boat, and 1,000 goes unfilled. With no catch-up, it's filled.
- The line for a load is the taker and whoever else could have supplied a worthwhile load for that
  order from open waters just then. It leaves out those who have already declined today. Its front is
  their least exact "Per raft", and the same owners are compared before and after the load.
- An owner with many rafts may lose more kilograms than were sold that day.
- An owner loses no more in a day than their closed rafts held and their boat could have brought in.
  A load leaves less of a boat's daily limit to lose, but a lost turn leaves all of it to carry.
- No turn is lost to a catch-up load, to a declined offer, or by an owner who can take it from an open raft.
- What's owed never expires, and can be made up from any open raft, even while another is closed.
- The agreed part is measured against what's ordered, even if some of it can't be filled.
- If the agreed part is less than a worthwhile load, there's no catch-up that day, and the debt waits.
- The last of what's owed is rounded up to a worthwhile load, all of which counts as catch-up.
- An owner who declines gets no more offers that day. If their turn doesn't come, it costs nothing.
- A declined catch-up load comes off what's owed, and uses none of the agreed part.
- Sales count until a new season is started, and are divided by the rafts that the owner has today. So in
  mid-season a new member with no sales, or an owner who buys a raft, goes first until level.
- A day has to be later than the last one in the standing. Days may be skipped, so a stale standing
  is taken without a warning.
- Every listed owner needs an account. An owner who isn't listed keeps theirs untouched.
- An unknown zone, owner or field is refused, as are two names that differ only in case or outer spaces.
- A standing in JSON, whether saved or printed, has a `carried_kg` for every account, even if it's 0.
- An amount of 2^53 kg or more is refused, since JSON readers may round it. That limit is on each of an
  account's amounts, and not on their sum.
- `sales` opens an account for any new name, even a misspelled one, and counts a file entered twice twice.
- `sales` and `season` never replace a file. `plan` and `settle` replace any file but their own inputs.

## Other rules of settling
- What was listed and what was landed are totaled for each order and owner, from any of their rafts.
  Extra kilograms on one order don't make up for a shortfall on another.
- What was landed is sold, even if it's unlisted, under a worthwhile load, or beyond the order, boat or stock.
- Landed kilograms count first as the listed catch-up. Extra ones pay no debt and add no lost turn.
- A shortfall with no `why` is declined, and declined catch-up comes off what's owed. The plan's own
  declines stand, even if that owner lands something after all, and they need no weighing.
- A shortfall with a `why` on any of its weighings is given back, and is neither sold nor declined.
- A debt falls by all of the day's catch-up that still counts, but by no more than the plan took off.
- If that leaves any owners' exact "Per raft" lower than planned, nobody's lost turns may exceed the least
  that one of them still rose today, apart from lost turns, times their own rafts, rounded down. The excess
  comes off their lost turns and what they're owed, which stops at 0. So one load that's given back whole
  can strike off all of the day's lost turns.
- A listed order and owner needs a weighing, even of 0 kg.
- A weighing from closed waters or below the order's grade is refused, even one of 0 kg. So are both kinds
  of `why` for one order and owner, even if nothing is short.
- `--next` moves the date on by one, drops the orders and declines, and takes what each raft landed off
  its stock, which stops at 0. It closes no waters, whatever a `why` says. It's refused for 9999-12-31.
- `--save` and `--next` can't be one file. They're saved in that order, each whole or not at all, and then
  the report is printed. After exit code 3, the same command can be run again.

## Other rules of a new season
- The last counted day is kept.
- A carried amount stays as it is even once the debt is paid, and so does the "Carried" column.
- Any new name among the first day's owners gets an account without a warning, even a misspelled one.
- The first day's orders, declines and closures are checked as `plan` checks them, and change nothing.
- The season's date isn't saved, so `plan` still takes any day after the last counted one.
- The new standing is saved and then printed. If only the printing fails, the file stays.
