// What would hurt a grower, and never happens when a day is settled. These are worded without the
// rules in rules.stet, so that a mistake in those can't hide here too.
part lemmas/harm

import ../../day { Day }
import ../../landing { Landing, Weighing }
import ../../plan { Plan }
import ../../settle { Settlement }
import ../../standing { Standing }
import ../planning/books { Ratio, opening, raft_count }
import ../planning/list { catch_up_kg_of_owner, is_shut_in, kg_of_owner }
import ./rules { Reckoning, counted_catch_up_kg, taken_off_kg, total_kg, unexplained_kg }
import ./weighings {
  are_the_totals, has_why, kg_landed_by, kg_landed_for, kg_listed_for, landed_kg,
  listed_catch_up_kg, listed_kg, may_land,
}

// Each owner landed what they were listed for each order, from whichever of their rafts.
pub spec fn is_as_listed(day: Day, plan: Plan, weighings: [Weighing]) -> Bool {
  opaque
  every order: Text, owner: Text {
    kg_landed_for(day, weighings, order, owner) == kg_listed_for(plan.list.loads, order, owner)
  }
}

// No debt falls by more than the catch-up that was offered. And an owner who gave a `why` for every
// shortfall is charged for nothing but what they landed and what they declined in the plan.
pub spec fn charges_no_more_than_it_should(
  day: Day,
  morning: Standing,
  plan: Plan,
  weighings: [Weighing],
  settlement: Settlement,
  owner: Str,
) -> Bool {
  opaque
  before = morning.accounts.get(owner) else return false
  after = settlement.tomorrow.accounts.get(owner) else return false
  fall_kg = before.owed_kg + (settlement.lost_kg.get(owner) else 0) - after.owed_kg
  refused_kg = catch_up_kg_of_owner(plan.list.declined, owner)
  fall_kg <= catch_up_kg_of_owner(plan.list.loads, owner) + refused_kg
    and if explains_every_shortfall(day, plan, weighings, owner) {
      after.declined_kg == before.declined_kg + kg_of_owner(plan.list.declined, owner)
        and fall_kg <= kg_landed_by(day, weighings, owner) + refused_kg
    }
}

spec fn explains_every_shortfall(day: Day, plan: Plan, weighings: [Weighing], owner: Str) -> Bool {
  every order: Text {
    kg_landed_for(day, weighings, order, owner) >= kg_listed_for(plan.list.loads, order, owner)
      or has_why(day, weighings, order, owner, :buyer)
      or has_why(day, weighings, order, owner, :closure)
  }
}

// If the owner's waters were all closed, their lead is at least the smaller of the morning's and
// the plan's, or short of it by less than one kilogram of the other owner's account.
pub spec fn keeps_a_lead(
  day: Day,
  morning: Standing,
  planned: Standing,
  settled: Standing,
  owner: Str,
  other: Str,
) -> Bool {
  opaque
  if is_shut_in(day, owner) and raft_count(day, owner) > 0 and raft_count(day, other) > 0 {
    // The three leads are fractions with one denominator, the product of the two owners' rafts.
    opening(day, settled).lead(owner, other).kg + raft_count(day, owner) > min(
      opening(day, morning).lead(owner, other).kg,
      opening(day, planned).lead(owner, other).kg,
    )
  }
}
