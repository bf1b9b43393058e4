// What the office enters for one day: the owners and their rafts, the orders and the closures.
import json { Json }
import time { Date }
import unicode

// Whole kilograms, up to the largest number that every JSON reader holds exactly.
pub type Kg = Int where 0 <= it < 1 << 53
pub type PositiveKg = Kg where it > 0
pub type Percent = Int where 0 <= it <= 100

// Size grades, from the smallest mussels to the largest.
pub type Grade = small | medium | large | extra

pub data Owner {
  boat_kg: PositiveKg,           // what the boat carries on one trip
  daily_kg: PositiveKg? = none,  // the most that it can bring in today, if there's a limit
}

pub data Raft { owner: Text, zone: Text, grade: Grade, stock_kg: Kg }

// `grade` is the smallest that the buyer accepts.
pub data Order { buyer: Text, grade: Grade, kg: PositiveKg }

// Both dates are closed days. With no `through`, the zone is closed until further notice.
pub data Closure { zone: Text, from: Date, through: Date? = none }

// The owner takes `after_loads` loads today, and turns down the next one that they're offered.
pub data Decline { owner: Text, after_loads: Size = 0 }

// Owners, rafts and orders are keyed by their names.
pub data Day {
  date: Date,
  min_load_kg: PositiveKg,    // the smallest load that's worth a trip
  catch_up_percent: Percent,  // the agreed part of the day's ordered kilograms
  zones: List<Text>,
  closures: List<Closure>,
  owners: Map<Text, Owner>,
  rafts: Map<Text, Raft>,
  orders: Map<Text, Order>,
  declines: List<Decline> = [],
}

pub Day is Json { is_saved = true }

// A slip in what the office entered.
pub type Mistake =
  | repeated_name(name: Text)
  | unknown_zone(zone: Text)
  | unknown_owner(owner: Text)
  | backward_closure(zone: Text)

pub Mistake is Shown {
  fn text(self) -> Text {
    match self {
      :repeated_name(name) => "\"{name}\" is listed twice"
      :unknown_zone(zone) => "\"{zone}\" isn't one of the zones"
      :unknown_owner(owner) => "\"{owner}\" isn't one of the owners"
      :backward_closure(zone) => "a closure of \"{zone}\" ends before it begins"
    }
  }
}

pub fn Grade.meets(self, wanted: Grade) -> Bool { Int(self) >= Int(wanted) }

pub fn Day.closed_zones(self) -> Set<Text> {
  var zones = Set<Text>()
  for closure in @closures {
    if closure.covers(@date) { zones.add(closure.zone) }
  }

  zones
}

fn Closure.covers(self, date: Date) -> Bool { @from <= date <= (@through else date) }

// Returns the most that catch-up loads may take today.
pub fn Day.catch_up_limit_kg(self) -> i128 {
  @orders.values().sum(order => i128(order.kg)) * @catch_up_percent / 100
}

// Returns how many rafts each owner has, whether they're open or closed, stocked or empty.
pub fn Day.raft_counts(self) -> Map<Text, Int> {
  claim every owner, count in result { count == @rafts.values().count(raft => raft.owner == owner) }
  claim every _, count in result { count > 0 }
  claim every _, raft in @rafts { result.has(raft.owner) }

  var counts = Map<Text, Int>()
  rafts = @rafts.values()
  for at, raft in rafts {
    invariant every owner: Text {
      (counts.get(owner) else 0) == rafts[..at].count(each => each.owner == owner)
    }

    counts.increment(raft.owner)
  }

  counts
}

pub spec fn Day.is_valid(self) -> Bool {
  are_distinct(@zones)
    and are_distinct(@owners.keys())
    and are_distinct(@rafts.keys())
    and are_distinct(@orders.keys())
    and (every _, raft in @rafts { @owners.has(raft.owner) and @zones.has(raft.zone) })
    and (every closure in @closures {
      @zones.has(closure.zone) and if closure.through is some(last) { closure.from <= last }
    })
    and every decline in @declines { @owners.has(decline.owner) }
}

pub spec fn are_distinct(names: [Text]) -> Bool {
  opaque
  every at, name in names {
    every earlier in names[..at] { unicode.name_key(earlier) != unicode.name_key(name) }
  }
}

// Names have to match exactly, since a misspelled closure would otherwise leave its waters open.
pub fn Day.check(self) {
  claim succeeds == @is_valid()

  for names in [@zones, @owners.keys(), @rafts.keys(), @orders.keys()] { check_distinct(names) }

  for _, raft in @rafts {
    if not @owners.has(raft.owner) { fail Mistake.unknown_owner(raft.owner) }
    if not @zones.has(raft.zone) { fail Mistake.unknown_zone(raft.zone) }
  }

  for closure in @closures {
    if not @zones.has(closure.zone) { fail Mistake.unknown_zone(closure.zone) }
    if closure.through is some(last) and last < closure.from {
      fail Mistake.backward_closure(closure.zone)
    }
  }

  for decline in @declines {
    if not @owners.has(decline.owner) { fail Mistake.unknown_owner(decline.owner) }
  }
}

// Refuses two names that a person would read as one, such as "Cangas F" and "cangas f".
pub fn check_distinct(names: [Text]) {
  claim succeeds == are_distinct(names)

  var seen = Set<Text>()
  for name in names {
    if not seen.add(unicode.name_key(name)) { fail Mistake.repeated_name(name) }
  }
}
