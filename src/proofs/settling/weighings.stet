// What the weighings say, and when they go with a day's list. This calls none of the code that it
// judges.
import ../../day { Day }
import ../../harvest { Load }
import ../../landing { Landing, Weighing, Why }
import ../planning/list { catch_up_kg_of_owner, is_open, kg_of_owner }

pub spec fn is_by(day: Day, weighing: Weighing, owner: Str) -> Bool {
  day.rafts.get(weighing.raft) is some(raft) and raft.owner == owner
}

pub spec fn is_for(day: Day, weighing: Weighing, order: Str, owner: Str) -> Bool {
  weighing.order == order and is_by(day, weighing, owner)
}

pub spec fn kg_landed_from(weighings: [Weighing], raft: Str) -> Int {
  weighings.sum(each => if each.raft == raft { each.kg } else { 0 })
}

pub spec fn kg_landed_by(day: Day, weighings: [Weighing], owner: Str) -> Int {
  weighings.sum(each => if is_by(day, each, owner) { each.kg } else { 0 })
}

pub spec fn kg_landed_for(day: Day, weighings: [Weighing], order: Str, owner: Str) -> Int {
  weighings.sum(each => if is_for(day, each, order, owner) { each.kg } else { 0 })
}

pub spec fn kg_listed_for(loads: [Load], order: Str, owner: Str) -> Int {
  loads.sum(load => if load.order == order and load.owner == owner { load.kg } else { 0 })
}

pub spec fn catch_up_kg_listed_for(loads: [Load], order: Str, owner: Str) -> Int {
  loads.sum(load => if load.turn is :catch_up and load.order == order and load.owner == owner {
    load.kg
  } else {
    0
  })
}

pub spec fn is_weighed(day: Day, weighings: [Weighing], order: Str, owner: Str) -> Bool {
  any each in weighings { is_for(day, each, order, owner) }
}

pub spec fn has_why(day: Day, weighings: [Weighing], order: Str, owner: Str, why: Why) -> Bool {
  any each in weighings { is_for(day, each, order, owner) and each.why == why }
}

// The order and the raft are known, the waters are open, and the grade will do.
pub spec fn may_land(day: Day, weighing: Weighing) -> Bool {
  day.rafts.get(weighing.raft) is some(raft)
    and day.orders.get(weighing.order) is some(order)
    and is_open(day, raft)
    and Int(raft.grade) >= Int(order.grade)
}

pub spec fn go_with_the_list(day: Day, loads: [Load], weighings: [Weighing]) -> Bool {
  (every weighing in weighings { may_land(day, weighing) })
    and (every load in loads { is_weighed(day, weighings, load.order, load.owner) })
    and every order: Text, owner: Text {
      not (has_why(day, weighings, order, owner, :buyer)
        and has_why(day, weighings, order, owner, :closure))
    }
}

pub spec fn has_its_weighings(day: Day, weighings: [Weighing], landing: Landing) -> Bool {
  (order, owner) = (landing.order, landing.owner)
  is_weighed(day, weighings, order, owner)
    and landing.landed_kg == kg_landed_for(day, weighings, order, owner)
    and (landing.why == :buyer) == has_why(day, weighings, order, owner, :buyer)
    and (landing.why == :closure) == has_why(day, weighings, order, owner, :closure)
}

pub spec fn has_its_loads(loads: [Load], landing: Landing) -> Bool {
  landing.listed_kg == kg_listed_for(loads, landing.order, landing.owner)
    and landing.listed_catch_up_kg == catch_up_kg_listed_for(loads, landing.order, landing.owner)
    and landing.listed_catch_up_kg <= landing.listed_kg
}

// Each landing has the totals for its order and owner, and no kilogram is left out or counted
// twice.
pub spec fn are_the_totals(
  day: Day,
  loads: [Load],
  weighings: [Weighing],
  landings: [Landing],
) -> Bool {
  (every landing in landings {
    has_its_weighings(day, weighings, landing) and has_its_loads(loads, landing)
  })
    and every owner: Text {
      landed_kg(landings, owner) == kg_landed_by(day, weighings, owner)
        and listed_kg(landings, owner) == kg_of_owner(loads, owner)
        and listed_catch_up_kg(landings, owner) == catch_up_kg_of_owner(loads, owner)
    }
}

pub spec fn landed_kg(landings: [Landing], owner: Str) -> Int {
  landings.sum(each => if each.owner == owner { each.landed_kg } else { 0 })
}

pub spec fn listed_kg(landings: [Landing], owner: Str) -> Int {
  landings.sum(each => if each.owner == owner { each.listed_kg } else { 0 })
}

pub spec fn listed_catch_up_kg(landings: [Landing], owner: Str) -> Int {
  landings.sum(each => if each.owner == owner { each.listed_catch_up_kg } else { 0 })
}
