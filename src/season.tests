// Follows a cooperative through a long closure, to see that the rules add up to a fair season.
import ./day { Closure, Day, Owner }
import ./plan { plan_day }
import ./samples { march, order, raft, sample_day }
import ./standing { Account, Standing }

const boat_kg = 4000
const ordered_kg = 96_000

// Cangas and Bueu each have six owners and twelve rafts. Cangas is closed for the first 20 days.
fn cooperative() -> Day {
  closure = Closure { zone: "Cangas", from: march(1), through: march(20) }
  var day = Day { ..sample_day(), closures: [closure], owners: Map(), rafts: Map() }
  day.orders["first"] = order(ordered_kg)
  for zone in day.zones {
    for number in 0..6 {
      owner = "{zone} {number}"
      day.owners[owner] = Owner { boat_kg }
      for index in 0..=number % 3 { day.rafts["{owner}.{index}"] = raft(owner, zone) }
    }
  }

  day
}

test "reopened growers catch up in full, and never shut the others out" {
  var day = cooperative()
  var standing = Standing { accounts: Map.of(day.owners.keys(), name => (copy name, Account {})) }
  var bueu_kg = List<Int>()
  for elapsed in 0..120 {
    day.date = march(1).plus_days(elapsed) else panic("that's a date")
    plan = plan_day(day, standing)
    standing = plan.tomorrow
    expect plan.list.unfilled_kg.is_empty()
    bueu_kg.push(
      plan.list.loads.filter(load => load.owner.starts_with("Bueu")).sum(load => load.kg)
    )
  }

  expect bueu_kg[..20].all(kg => kg == ordered_kg)

  // Cangas reopens a little ahead in line, so it takes the first ordinary loads.
  expect bueu_kg[20] == 6 * boat_kg

  // It lost nearly 20 days of orders, and makes them up at a quarter a day. Meanwhile Bueu keeps
  // exactly half of the rest. A day ends partway through a round, but four days are three rounds.
  for first in 21..=95 { expect bueu_kg[first..first + 4].sum() == 3 * ordered_kg / 2 }
  expect bueu_kg[99] == 47_159  // The debt runs out early on this day.
  expect bueu_kg.all(kg => kg > 0)

  // Everyone ends within one boatload per raft of everyone else.
  expect standing.accounts.all((_, account) => account.owed_kg == 0)
  per_raft =
    day.raft_counts().map((owner, rafts) => standing.accounts[owner].sold_kg / rafts).sorted()
  expect per_raft[11] - per_raft[0] <= boat_kg
}
