# Notes

## Open questions
SPEC.md is a short brief, so these were decided here. The cooperative should confirm them.

1. **Does "forgetting" a declined turn mean that it's used up?** Taken as yes. The declined
   kilograms count as if they'd been sold, or an owner could save up turns for a better price.
2. **Is the agreed part measured against what's ordered or what's delivered?** What's ordered, even
   if some of it can't be filled.
3. **What if the agreed part is less than a worthwhile load?** There's no catch-up that day, and the
   lost turns stay owed. If every day is that small, they're never made up.
4. **Is a boat's capacity for one trip or for the day?** One trip. The office may also give the
   most that a boat can bring in during the day.
5. **When do old sales stop counting?** Never, and they're divided by the rafts that the owner has
   today. So a new member with no sales, or an owner who buys a raft, goes first until level.

## Rules that must always hold
1. Nothing is harvested from closed waters.
2. No buyer gets mussels below the grade that they ordered, or more than they ordered.
3. No raft gives more than its ready stock, in whole kilograms.
4. Every load is worth the trip, and fits the boat.
5. A closure never costs an owner their accumulated priority.
6. Catch-up loads never take more than the agreed part of a day's orders.
7. The turn goes to the owner who is furthest behind per raft, and a declined turn doesn't come back.

## Other rules
- Orders for larger grades are filled first, and within a grade, in the order that they're entered.
- Level owners go by who has sold and declined less per raft, and then by name.
- An owner supplies from the closest grade that will do, and then from the fullest raft.
- A load comes from one raft and goes to one order. An order below a worthwhile load goes unfilled.
- A load is trimmed if that lets a last worthwhile load finish the order.
- A catch-up load waits if it would leave an order short by less than a worthwhile load.
- A lost turn is the same per raft as the load that went past, but ends at most one such load beyond
  where the taker stood. So an owner with many rafts may lose more kilograms than were sold that day.
- An owner loses no more in a day than their closed rafts held and their boat could have brought in.
- No turn is lost to a catch-up load, to a declined offer, or by an owner who can take it from an open raft.
- What's owed never expires, and can be made up from any open raft, even while another is closed.
- The last of what's owed is rounded up to a worthwhile load, all of which counts as catch-up.
- An owner who declines gets no more offers that day. If their turn doesn't come, it costs nothing.
- A declined catch-up load comes off what's owed, and uses none of the agreed part.
- A day has to be later than the last one in the standing. Days may be skipped.
- Every listed owner needs an account. An owner who isn't listed keeps theirs untouched.
- An unknown zone, owner or field is refused, as are two names that differ only in case or outer spaces.
- An amount or an account's total of 2^53 kg or more is refused, since JSON readers may round it.
- `sales` never replaces a file, and `plan` never replaces its own inputs.
