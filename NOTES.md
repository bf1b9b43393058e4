# Notes

## Open questions
1. **Should a closed owner who was level with the front win a tie with the new front?** Taken as no.
   They stay level with the front, and the usual tie-break applies. So an owner who was behind them,
   but has sold and declined less per raft, can go first when they reopen.
2. **Should a lost turn use up part of a boat's daily limit?** Taken as no. A load leaves less of the
   limit to lose, but a lost turn leaves all of it to carry. So an owner with both open and closed
   rafts, whose boat can bring 4,000 kg a day, may lose 4,000 kg on one order and then sell 4,000 kg
   on a later one. Had they sold first, they would have lost nothing.
3. **Should an owner be owed more than their closed rafts' ready stock?** Taken as no. But what isn't
   owed builds up as a lead, which the agreed part doesn't limit. If the office enters 0 kg for a closed
   raft, then after 20 days of 16,000 kg orders its owner is 160,000 kg ahead of two neighbors, and takes
   every load until level. With the real stock entered, they'd be owed that, and get it back as catch-up.
4. **Should catch-up be offered even if it leaves a buyer short?** Taken as no, though an ordinary load
   may. So while every order is 2,500 kg and a worthwhile load is 1,500, an owner with a 2,000 kg boat
   never catches up, and nobody is paid the last of a debt that's under 2,500 kg.
5. **May a turn be skipped or resized to fill a buyer's order?** Taken as no, apart from one trim. With
   a worthwhile load of 1,500 kg, an order of 2,900 gets only 1,500 if that's all there is on the raft
   whose turn it is. And if a 4,000 kg load is trimmed to 2,600 for an order of 4,100, and nobody then
   takes the rest, the buyer is 1,500 short in place of 100.
6. **Should `plan` guard against the wrong file?** Taken as no, since days may be skipped or run again.
   It takes last week's standing without a word, which drops the days since from everyone's account,
   and `--save` replaces any file but its two inputs.
7. **Should `sales` need to be told that an owner is new?** Taken as no. So a misspelled name opens an
   account, and its sale isn't counted against the real owner. A file entered twice counts twice.

## Rules that must always hold
1. Nothing is harvested from closed waters.
2. No buyer gets mussels below the grade that they ordered, or more than they ordered.
3. No raft gives more than its ready stock, in whole kilograms.
4. Every load is worth the trip, and fits the boat.
5. A closure never costs an owner their accumulated priority. A load that goes past a closed owner
   never shrinks their lead over the front of the line.
6. Catch-up loads never take more than the agreed part of a day's orders.
7. The turn goes to the owner who is furthest behind per raft, and a declined turn doesn't come back.

## Other rules
- Orders for larger grades are filled first, and within a grade, in the order that they're entered.
- Level owners go by who has sold and declined less per raft, and then by name.
- An owner supplies from the closest grade that will do, and then from the fullest raft.
- A load comes from one raft and goes to one order. An order below a worthwhile load goes unfilled.
- A load is trimmed if that lets a last worthwhile load finish the order.
- A catch-up load waits if it would leave an order short by less than a worthwhile load. It holds
  up nobody else's: an order with no room for two loads goes to the first in line whose catch-up fills it.
- The line for a load is the taker and whoever else could have supplied a worthwhile load for that
  order from open waters just then. It leaves out those who have already declined today. Its front is
  their least exact "Per raft", and the same owners are compared before and after the load.
- An owner with many rafts may lose more kilograms than were sold that day.
- An owner loses no more in a day than their closed rafts held and their boat could have brought in.
- No turn is lost to a catch-up load, to a declined offer, or by an owner who can take it from an open raft.
- What's owed never expires, and can be made up from any open raft, even while another is closed.
- The agreed part is measured against what's ordered, even if some of it can't be filled.
- If the agreed part is less than a worthwhile load, there's no catch-up that day, and the debt waits.
- The last of what's owed is rounded up to a worthwhile load, all of which counts as catch-up.
- An owner who declines gets no more offers that day. If their turn doesn't come, it costs nothing.
- A declined catch-up load comes off what's owed, and uses none of the agreed part.
- Sales never stop counting, and are divided by the rafts that the owner has today. So a new member
  with no sales, or an owner who buys a raft, goes first until level.
- A day has to be later than the last one in the standing. Days may be skipped.
- Every listed owner needs an account. An owner who isn't listed keeps theirs untouched.
- An unknown zone, owner or field is refused, as are two names that differ only in case or outer spaces.
- An amount or an account's total of 2^53 kg or more is refused, since JSON readers may round it.
- `sales` never replaces a file, and `plan` never replaces its own inputs.
