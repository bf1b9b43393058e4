// A small cooperative for the tests to start from.
import time { Date }
import ../day { Closure, Day, Grade, Kg, Order, Owner, PositiveKg, Raft }
import ../landing { Weighing, Why }
import ../standing { Account, Sale, Standing }

pub fn march(day: Int) -> Date { Date.of(2027, 3, day) else panic("March has that day") }

pub fn raft(owner: Str, zone: Str, grade: Grade = :medium, stock_kg: Kg = 100_000) -> Raft {
  Raft { owner, zone, grade, stock_kg }
}

pub fn order(kg: PositiveKg, grade: Grade = :medium) -> Order {
  Order { buyer: "Cannery", grade, kg }
}

pub fn closed(zone: Str) -> Closure { Closure { zone, from: march(1) } }

// Ana has a raft in Cangas, and Brais and Carme have one each in Bueu. One order is waiting.
pub fn sample_day(ordered_kg: PositiveKg = 4000) -> Day {
  Day {
    date: march(10),
    min_load_kg: 1000,
    catch_up_percent: 25,
    zones: ["Cangas", "Bueu"],
    closures: [],
    owners: Map.of(["Ana", "Brais", "Carme"], name => (Text(name), Owner { boat_kg: 4000 })),
    rafts: Map.of_pairs([
      ("A1", raft("Ana", "Cangas")),
      ("B1", raft("Brais", "Bueu")),
      ("C1", raft("Carme", "Bueu")),
    ]),
    orders: Map.of_pairs([("first", order(ordered_kg))]),
  }
}

pub fn sold(ana: Kg = 0, brais: Kg = 0, carme: Kg = 0) -> Standing {
  Standing.empty().with_sales([
    Sale { owner: "Ana", kg: ana },
    Sale { owner: "Brais", kg: brais },
    Sale { owner: "Carme", kg: carme },
  ])
}

// Returns a weighing for the sample day's order.
pub fn weighed(raft: Str, kg: Kg, why: Why? = none) -> Weighing {
  Weighing { order: "first", raft, kg, why }
}

pub fn september(day: Int) -> Date { Date.of(2027, 9, day) else panic("September has that day") }

// Takes the owner of each raft, from R1 on. A raft's zone is its owner's initial.
pub fn september_day(raft_owners: List<Text>, ordered_kg: PositiveKg) -> Day {
  var day = Day {
    date: september(1),
    min_load_kg: 1500,
    catch_up_percent: 25,
    zones: [],
    closures: [],
    owners: Map(),
    rafts: Map(),
    orders: Map.of_pairs([("601", order(ordered_kg))]),
  }

  for at, owner in raft_owners {
    zone = owner.first_bytes(1)
    day.zones.push_unique(zone)
    day.owners[owner] = Owner { boat_kg: 4000 }
    day.rafts["R{at + 1}"] = raft(owner, zone)
  }

  day
}

// Takes what each owner has sold and is owed.
pub fn sold_and_owed(accounts: List<(Text, Kg, Kg)>) -> Standing {
  Standing {
    accounts: Map.of(
      accounts,
      ((owner, sold_kg, owed_kg)) => (copy owner, Account { sold_kg, owed_kg }),
    ),
  }
}
