// Random days and accounts, for the tests that compare the library with a plain model.
import random
import ../day { Closure, Day, Decline, Grade, Order, Owner, Raft }
import ../standing { Account }
import ./samples { date_of }

pub const owners: List<Text> = ["Carme", "Ana", "Duarte", "Brais"]
const zones: List<Text> = ["Cangas", "Bueu", "Vigo"]

// The numbers are small, so that ties and exact fits are common.
pub fn random_day(edit rng: random.Rng, date: Int) -> Day {
  var day = Day {
    date: date_of(3, date),
    min_load_kg: 1 + rng.below(4),
    catch_up_percent: rng.below(101),
    zones,
    closures: [],
    owners: Map(),
    rafts: Map(),
    orders: Map(),
  }

  for owner in owners {
    day.owners[owner] = Owner { boat_kg: 1 + rng.below(10) }
    if rng.below(3) == 0 { day.owners[owner].daily_kg = 1 + rng.below(15) }
    if rng.below(4) == 0 {
      day.declines.push(Decline { owner, after_loads: rng.below(3) })
    }

    for number in 0..rng.below(5) {
      day.rafts["{owner} {number}"] = Raft {
        owner,
        zone: zones[rng.below(3)],
        grade: Grade.all[rng.below(4)],
        stock_kg: rng.below(20),
      }
    }
  }

  for _ in 0..rng.below(4) {
    from = date - 2 + rng.below(4)
    through = if rng.below(3) == 0 { none } else { some(date_of(3, from + rng.below(3))) }
    day.closures.push(Closure { zone: zones[rng.below(3)], from: date_of(3, from), through })
  }

  for number in 0..rng.below(5) {
    day.orders["{number}"] = Order {
      buyer: "Cannery",
      grade: Grade.all[rng.below(4)],
      kg: 1 + rng.below(30),
    }
  }

  day
}

// Returns the day with every amount multiplied by `unit`.
pub fn scaled(take day: Day, unit: Int) -> Day {
  day.min_load_kg *= unit
  for name in day.owners.keys() {
    edit owner = day.owners[name]
    owner.boat_kg *= unit
    if owner.daily_kg is some(kg) { owner.daily_kg = kg * unit }
  }

  for name in day.rafts.keys() { day.rafts[name].stock_kg *= unit }
  for name in day.orders.keys() { day.orders[name].kg *= unit }
  day
}

// Takes the limit that each amount stays below. Half of all accounts are owed nothing. Half carry
// nothing, and the rest carry any amount that they may.
pub fn random_account(edit rng: random.Rng, sold: Int, declined: Int, owed: Int) -> Account {
  sold_kg = rng.below(sold)
  declined_kg = rng.below(declined)
  owed_kg = rng.below(2) * rng.below(owed)
  carried_kg = rng.below(2) * rng.below(sold_kg + declined_kg + owed_kg + 1)
  Account { sold_kg, declined_kg, owed_kg, carried_kg }
}
