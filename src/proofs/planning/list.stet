// The limits that a harvest list has to keep, and its totals. They're written from SPEC.md, and
// call none of the code that they judge.
import ../../day { Day, Owner, Raft }
import ../../harvest { Load }

pub spec fn is_open(day: Day, raft: Raft) -> Bool {
  every closure in day.closures {
    closure.zone != raft.zone
      or day.date < closure.from
      or (closure.through is some(last) and last < day.date)
  }
}

pub spec fn is_shut_in(day: Day, owner: Str) -> Bool {
  every _, raft in day.rafts { raft.owner != owner or not is_open(day, raft) }
}

pub spec fn is_from_open_waters(day: Day, load: Load) -> Bool {
  day.rafts.get(load.raft) is some(raft) and raft.owner == load.owner and is_open(day, raft)
}

pub spec fn meets_the_grade(day: Day, load: Load) -> Bool {
  day.rafts.get(load.raft) is some(raft)
    and day.orders.get(load.order) is some(order)
    and Int(raft.grade) >= Int(order.grade)
}

pub spec fn is_a_boatload(day: Day, load: Load) -> Bool {
  day.owners.get(load.owner) is some(owner) and day.min_load_kg <= load.kg <= owner.boat_kg
}

pub spec fn is_allowed(day: Day, load: Load) -> Bool {
  is_from_open_waters(day, load) and meets_the_grade(day, load) and is_a_boatload(day, load)
}

pub spec fn fits_the_day(owner: Owner, kg: Int) -> Bool {
  if owner.daily_kg is some(limit) { kg <= limit }
}

// Returns true if the office entered that the owner declines once they've had these loads.
pub spec fn is_entered(day: Day, loads: [Load], owner: Str) -> Bool {
  any decline in day.declines {
    decline.owner == owner and decline.after_loads == loads.count(load => load.owner == owner)
  }
}

pub spec fn kg_from_raft(loads: [Load], raft: Str) -> Int {
  loads.sum(load => if load.raft == raft { load.kg } else { 0 })
}

pub spec fn kg_for_order(loads: [Load], order: Str) -> Int {
  loads.sum(load => if load.order == order { load.kg } else { 0 })
}

pub spec fn kg_of_owner(loads: [Load], owner: Str) -> Int {
  loads.sum(load => if load.owner == owner { load.kg } else { 0 })
}

pub spec fn catch_up_kg(loads: [Load]) -> Int {
  loads.sum(load => if load.turn is :catch_up { load.kg } else { 0 })
}

pub spec fn catch_up_kg_of_owner(loads: [Load], owner: Str) -> Int {
  loads.sum(load => if load.turn is :catch_up and load.owner == owner { load.kg } else { 0 })
}

// Using this keeps the search for `plan_day`'s proof short.
pub proof fn shut_in_owners_have_none(day: Day, loads: [Load]) {
  require every load in loads { is_allowed(day, load) }
  claim every owner: Text {
    if is_shut_in(day, owner) {
      kg_of_owner(loads, owner) == 0 and catch_up_kg_of_owner(loads, owner) == 0
    }
  }
}
