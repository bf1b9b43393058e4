// What came over the scales, set beside what was listed.
import json { Json }
import ./day { Day, Kg }
import ./harvest { Load }
import ./standing { TooManyKilograms, checked_kg }
import ./proofs/planning/list { catch_up_kg_of_owner, is_open, kg_of_owner }
import ./proofs/settling/weighings {
  are_the_totals, go_with_the_list, has_its_loads, has_its_weighings, is_weighed, kg_landed_by,
  landed_kg, listed_catch_up_kg, listed_kg, may_land,
}

// Why a shortfall isn't the owner's doing.
pub type Why = buyer | closure

// `kg` is 0 if nothing came.
pub data Weighing { order: Text, raft: Text, kg: Kg, why: Why? = none }

pub Weighing is Json

// One owner's totals for one order, from all of their rafts.
pub data Landing {
  order: Text,
  owner: Text,
  listed_kg: Kg = 0,
  listed_catch_up_kg: Kg = 0,  // the part of `listed_kg` that was catch-up
  landed_kg: Kg = 0,
  why: Why? = none,
}

// The weighings don't go with the day.
pub type BadWeighing =
  | unknown_order(order: Text)
  | unknown_raft(raft: Text)
  | closed_waters(raft: Text)
  | below_grade(raft: Text, order: Text)
  | both_whys(order: Text, owner: Text)
  | missing(order: Text, owner: Text)

pub BadWeighing is Shown {
  fn text(self) -> Text {
    match self {
      :unknown_order(order) => "\"{order}\" isn't one of the orders"
      :unknown_raft(raft) => "\"{raft}\" isn't one of the rafts"
      :closed_waters(raft) => "\"{raft}\" is in closed waters"
      :below_grade(raft, order) => "\"{raft}\" is below the grade of order \"{order}\""
      :both_whys(order, owner) =>
        "\"{owner}\" has both \"buyer\" and \"closure\" as the why for order \"{order}\""
      :missing(order, owner) =>
        "\"{owner}\" has no weighing for order \"{order}\": enter one, even if 0"
    }
  }
}

pub fn Landing.short_kg(self) -> Kg { max(@listed_kg - @landed_kg, 0) }

// Returns a landing for each order and owner, in the order of their first weighing.
pub fn tally(day: Day, loads: [Load], weighings: [Weighing]) -> List<Landing> {
  claim if succeeds { are_the_totals(day, loads, weighings, result) }
  claim if go_with_the_list(day, loads, weighings) {
    succeeds or fails TooManyKilograms {}
  } else {
    fails
  }

  closed_zones = day.closed_zones()
  var landings = Map<(Text, Text), Landing>()
  for at, weighing in weighings {
    invariant every each in weighings[..at] { may_land(day, each) }
    invariant every each_order: Text, each_owner: Text {
      landings.has((each_order, each_owner))
        == is_weighed(day, weighings[..at], each_order, each_owner)
    }

    invariant every key, each in landings {
      key == (each.order, each.owner)
        and has_its_weighings(day, weighings[..at], each)
        and each.listed_kg == 0
        and each.listed_catch_up_kg == 0
    }

    invariant every each: Text {
      landed_kg(landings.values(), each) == kg_landed_by(day, weighings[..at], each)
    }

    check(day, closed_zones, weighing)
    (order, owner) = (weighing.order, day.rafts[weighing.raft].owner)
    edit landing = landings.get_or_insert((order, owner), Landing { order, owner })
    landing.add_weighing(weighing)
  }

  for at, load in loads {
    invariant every each in loads[..at] { is_weighed(day, weighings, each.order, each.owner) }
    invariant every order: Text, owner: Text {
      landings.has((order, owner)) == is_weighed(day, weighings, order, owner)
    }

    invariant every key, each in landings {
      key == (each.order, each.owner)
        and has_its_weighings(day, weighings, each)
        and has_its_loads(loads[..at], each)
    }

    invariant every owner: Text {
      landed_kg(landings.values(), owner) == kg_landed_by(day, weighings, owner)
        and listed_kg(landings.values(), owner) == kg_of_owner(loads[..at], owner)
        and listed_catch_up_kg(landings.values(), owner) == catch_up_kg_of_owner(loads[..at], owner)
    }

    edit landing =
      landings.get((load.order, load.owner)) else fail BadWeighing.missing(load.order, load.owner)
    landing.add_load(load)
  }

  landings.values()
}

fn check(day: Day, closed_zones: Set<Text>, weighing: Weighing) {
  proved require every _, raft in day.rafts {
    is_open(day, raft) == not closed_zones.has(raft.zone)
  }

  claim succeeds == may_land(day, weighing)

  order = day.orders.get(weighing.order) else fail BadWeighing.unknown_order(weighing.order)
  raft = day.rafts.get(weighing.raft) else fail BadWeighing.unknown_raft(weighing.raft)
  if closed_zones.has(raft.zone) { fail BadWeighing.closed_waters(weighing.raft) }
  if not raft.grade.meets(order.grade) {
    fail BadWeighing.below_grade(weighing.raft, weighing.order)
  }
}

fn Landing.add_weighing(edit self, weighing: Weighing) {
  if weighing.why is some(why) {
    if @why is some(earlier) and earlier != why { fail BadWeighing.both_whys(@order, @owner) }
    @why = why
  }

  @landed_kg = checked_kg(@landed_kg + weighing.kg)
}

fn Landing.add_load(edit self, load: Load) {
  @listed_kg += load.kg
  if load.turn is :catch_up { @listed_catch_up_kg += load.kg }
}
