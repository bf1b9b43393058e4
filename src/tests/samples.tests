// The days, standings and weighings that tests start from, and short ways to write their answers.
import time { Date }
import ../day { Closure, Day, Grade, Kg, Order, Owner, PositiveKg, Raft }
import ../landing { Weighing, Why }
import ../plan { Plan }
import ../standing { Account, Standing }

pub fn date_of(month: Int, day: Int) -> Date {
  Date.of(2027, month, day) else panic("2027 has that date")
}

pub fn raft(owner: Str, zone: Str, grade: Grade = :medium, stock_kg: Kg = 100_000) -> Raft {
  Raft { owner, zone, grade, stock_kg }
}

pub fn order(kg: PositiveKg, grade: Grade = :medium, buyer: Str = "Cannery") -> Order {
  Order { buyer, grade, kg }
}

// The day's zones and owners are those of its rafts.
pub fn day_of(
  date: Date,
  rafts: List<(Text, Raft)>,
  orders: List<(Text, Order)>,
  boat_kg: PositiveKg = 4000,
) -> Day {
  Day {
    date,
    min_load_kg: 1500,
    catch_up_percent: 25,
    zones: Set.of(rafts.map(((_, each)) => copy each.zone)).keys(),
    closures: [],
    owners: Map.of(rafts, ((_, each)) => (copy each.owner, Owner { boat_kg })),
    rafts: Map.of_pairs(rafts),
    orders: Map.of_pairs(orders),
  }
}

// Ana has a raft in Cangas, and Brais and Carme have one each in Bueu. One order is waiting.
pub fn sample_day(ordered_kg: PositiveKg = 4000) -> Day {
  rafts: List<(Text, Raft)> = [
    ("A1", raft("Ana", "Cangas")),
    ("B1", raft("Brais", "Bueu")),
    ("C1", raft("Carme", "Bueu")),
  ]
  Day { ..day_of(date_of(3, 10), rafts, [("first", order(ordered_kg))]), min_load_kg: 1000 }
}

// Has the first few of these owners.
pub fn one_raft_each(owner_count: Size, orders: List<(Text, Order)>) -> Day {
  rafts: List<(Text, Raft)> = [
    ("Rosa", raft("Ana", "Cangas F", stock_kg: 20_000)),
    ("Ons", raft("Brais", "Bueu B", stock_kg: 20_000)),
    ("Faro", raft("Carme", "Bueu B", stock_kg: 20_000)),
    ("Udra", raft("Dora", "Bueu B", stock_kg: 20_000)),
  ]
  day_of(date_of(10, 4), copy rafts[..owner_count], orders)
}

// Takes the owner of each raft, from R1 on. A raft's zone is its owner's initial.
pub fn day_for_owners(raft_owners: List<Text>, ordered_kg: PositiveKg) -> Day {
  var rafts = List<(Text, Raft)>()
  for at, owner in raft_owners { rafts.push(("R{at + 1}", raft(owner, owner.first_bytes(1)))) }
  day_of(date_of(9, 1), rafts, [("601", order(ordered_kg))])
}

// Closes the zone from March 1 until further notice.
pub fn with_closed(take day: Day, zone: Str) -> Day {
  day.closures.push(Closure { zone, from: date_of(3, 1) })
  day
}

const names: List<Text> = ["Ana", "Brais", "Carme", "Dora", "Eloy", "Flora"]

// Takes what each owner has sold and is owed, in the order of `names`. There's an account for each
// amount in `sold`, and those past the end of `owed` are owed nothing.
pub fn standing_of(
  sold: List<Kg> = [0, 0, 0],
  owed: List<Kg> = [],
  last_day: Date? = none,
) -> Standing {
  require owed.size <= sold.size

  var accounts = Map<Text, Account>()
  for at, sold_kg in sold {
    accounts[names[at]] = Account { sold_kg, owed_kg: owed.get(at) else 0 }
  }

  Standing { last_day, accounts }
}

// Returns a weighing for the sample day's order.
pub fn weighed(raft: Str, kg: Kg, why: Why? = none) -> Weighing {
  Weighing { order: "first", raft, kg, why }
}

pub fn losers(lost_kg: Map<Text, Kg>) -> Text {
  lost_kg.map((owner, kg) => "{owner} {kg}").join(", ")
}

// A star marks a catch-up load.
pub fn summary(plan: Plan) -> Text {
  plan.list.loads
    .map(load => "{load.raft} {load.kg}{if load.turn is :catch_up { "*" } else { "" }}")
    .join(", ")
}
