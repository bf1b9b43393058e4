// What would hurt a grower, and never happens over a whole day. These are worded without the rules
// in rules.stet, so that a mistake in those can't hide here too.
part lemmas/harm

import ../../day { Day }
import ../../harvest { Load }
import ../../standing { Standing }
import ./books { Books, Ratio, opening, raft_count }
import ./list { catch_up_kg_of_owner, fits_the_day, is_open, is_shut_in, kg_of_owner }
import ./rules { History, Step, is_in_turn, leads_fairly }

// The owner loses no more than their closed rafts hold, or than their boat can bring in a day. So
// they lose nothing if their waters are all open.
pub spec fn loses_only_what_was_closed(evening: Books, owner: Str) -> Bool {
  opaque
  lost_kg = evening.lost_kg.get(owner) else 0
  lost_kg <= kg_in_closed_waters(evening.day, owner)
    and if evening.day.owners.get(owner) is some(boat) { fits_the_day(boat, lost_kg) }
}

spec fn kg_in_closed_waters(day: Day, owner: Str) -> Int {
  day.rafts.keys().sum(name => closed_kg(day, owner, name))
}

spec fn closed_kg(day: Day, owner: Str, name: Str) -> Int {
  raft = day.rafts.get(name) else return 0
  if raft.owner == owner and not is_open(day, raft) { raft.stock_kg } else { 0 }
}

// An owner who loses no turn today is offered no catch-up unless they were owed something, and less
// than two worthwhile loads too much. All of it comes off what they're owed.
pub spec fn is_paid_once(morning: Books, evening: Books, owner: Str) -> Bool {
  opaque
  owed_kg = morning.account(owner).owed_kg
  offered_kg =
    catch_up_kg_of_owner(evening.loads, owner) + catch_up_kg_of_owner(evening.declined, owner)
  if (evening.lost_kg.get(owner) else 0) == 0 {
    offered_kg < owed_kg + 2 * evening.day.min_load_kg
      and (owed_kg > 0 or offered_kg == 0)
      and evening.account(owner).owed_kg == max(owed_kg - offered_kg, 0)
  }
}

// No load strands mussels, whatever the agreed part and the debts are.
pub spec fn strands_nothing(day: Day, loads: [Load]) -> Bool {
  opaque
  every at, load in loads { not strands_some(day, loads[..at], load) }
}

// Returns true if the load leaves too little for another trip, on its raft or in its boat's day,
// though it could have been larger. It couldn't if it fills the boat, finishes the order, or leaves
// just the order's last worthwhile load.
spec fn strands_some(day: Day, earlier: [Load], load: Load) -> Bool {
  books = Books { ..opening(day, Standing.empty()), loads: earlier }
  boat = day.owners.get(load.owner) else return true
  spare_kg = books.within_reach(load.owner, books.stock_kg(load.raft)) - load.kg
  unfilled_kg = books.wanted_kg(load.order) - load.kg
  0 < spare_kg < day.min_load_kg
    and load.kg < boat.boat_kg
    and unfilled_kg != 0
    and unfilled_kg != day.min_load_kg
}

// An owner whose waters are all closed isn't overtaken by anyone who was ready for every order.
pub spec fn is_not_overtaken(morning: Books, evening: Books, owner: Str, raft: Str) -> Bool {
  opaque
  if is_shut_in(evening.day, owner)
      and raft_count(evening.day, owner) > 0
      and is_still_ready(evening, raft) {
    rival = evening.day.rafts[raft].owner
    if morning.place(owner).is_at_most(morning.place(rival)) {
      evening.place(owner).is_at_most(evening.place(rival))
    }
  }
}

// Returns true if the raft meets every order's grade, and could still supply a worthwhile load.
spec fn is_still_ready(books: Books, name: Str) -> Bool {
  day = books.day
  raft = day.rafts.get(name) else return false
  boat = day.owners.get(raft.owner) else return false
  is_open(day, raft)
    and not books.has_declined(raft.owner)
    and min(books.stock_kg(name), boat.boat_kg) >= day.min_load_kg
    and fits_the_day(boat, kg_of_owner(books.loads, raft.owner) + day.min_load_kg)
    and every _, order in day.orders { Int(raft.grade) >= Int(order.grade) }
}
