// A small cooperative for the tests to start from.
import time { Date }
import ../day { Closure, Day, Grade, Kg, Order, Owner, PositiveKg, Raft }
import ../landing { Weighing, Why }
import ../standing { Account, Standing }

pub fn date_of(month: Int, day: Int) -> Date {
  Date.of(2027, month, day) else panic("2027 has that date")
}

pub fn raft(owner: Str, zone: Str, grade: Grade = :medium, stock_kg: Kg = 100_000) -> Raft {
  Raft { owner, zone, grade, stock_kg }
}

pub fn order(kg: PositiveKg, grade: Grade = :medium) -> Order {
  Order { buyer: "Cannery", grade, kg }
}

pub fn closed(zone: Str) -> Closure { Closure { zone, from: date_of(3, 1) } }

// Ana has a raft in Cangas, and Brais and Carme have one each in Bueu. One order is waiting.
pub fn sample_day(ordered_kg: PositiveKg = 4000) -> Day {
  Day {
    date: date_of(3, 10),
    min_load_kg: 1000,
    catch_up_percent: 25,
    zones: ["Cangas", "Bueu"],
    closures: [],
    owners: Map.of(["Ana", "Brais", "Carme"], name => (Text(name), Owner { boat_kg: 4000 })),
    rafts: Map.of_pairs([
      ("A1", raft("Ana", "Cangas")),
      ("B1", raft("Brais", "Bueu")),
      ("C1", raft("Carme", "Bueu")),
    ]),
    orders: Map.of_pairs([("first", order(ordered_kg))]),
  }
}

const names: List<Text> = ["Ana", "Brais", "Carme", "Dora", "Eloy", "Flora"]

// Takes what each owner has sold and is owed, in the order of `names`. There's an account for each
// amount in `sold`, and those past the end of `owed` are owed nothing.
pub fn standing_of(
  sold: List<Kg> = [0, 0, 0],
  owed: List<Kg> = [],
  last_day: Date? = none,
) -> Standing {
  require owed.size <= sold.size

  var accounts = Map<Text, Account>()
  for at, sold_kg in sold {
    accounts[names[at]] = Account { sold_kg, owed_kg: owed.get(at) else 0 }
  }

  Standing { last_day, accounts }
}

// Returns a weighing for the sample day's order.
pub fn weighed(raft: Str, kg: Kg, why: Why? = none) -> Weighing {
  Weighing { order: "first", raft, kg, why }
}

// Takes the owner of each raft, from R1 on. A raft's zone is its owner's initial.
pub fn september_day(raft_owners: List<Text>, ordered_kg: PositiveKg) -> Day {
  var day = Day {
    date: date_of(9, 1),
    min_load_kg: 1500,
    catch_up_percent: 25,
    zones: [],
    closures: [],
    owners: Map(),
    rafts: Map(),
    orders: Map.of_pairs([("601", order(ordered_kg))]),
  }

  for at, owner in raft_owners {
    zone = owner.first_bytes(1)
    day.zones.push_unique(zone)
    day.owners[owner] = Owner { boat_kg: 4000 }
    day.rafts["R{at + 1}"] = raft(owner, zone)
  }

  day
}
