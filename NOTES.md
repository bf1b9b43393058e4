# Notes

## Open questions
SPEC.md is a short brief, so these were decided here. The cooperative should confirm them.

1. **Does "forgetting" a declined turn mean that it's used up?** Taken as yes. The declined
   kilograms count as if they'd been sold, or an owner could save up turns for a better price.
2. **Is the agreed part measured against what's ordered or what's delivered?** What's ordered, even
   if some of it can't be filled.
3. **What if the agreed part is less than a worthwhile load?** There's no catch-up that day, and the
   lost turns stay owed. If every day is that small, they're never made up.
4. **Is a boat's capacity for one trip or for the day?** One trip. The office may also give the
   most that a boat can bring in during the day.
5. **When do old sales stop counting?** Never, and they're divided by the rafts that the owner has
   today. So a new member with no sales, or an owner who buys a raft, goes first until level.

## Rules that must always hold
1. Nothing is harvested from closed waters.
2. No buyer gets mussels below the grade that they ordered, or more than they ordered.
3. No raft gives more than its ready stock, in whole kilograms.
4. Every load is worth the trip, and fits the boat.
5. A closure never costs an owner their accumulated priority.
6. Catch-up loads never take more than the agreed part of a day's orders.
7. The turn goes to the owner who is furthest behind per raft, and a declined turn doesn't come back.
