// What a closure does to an owner's lead over the front of the line.
import random
import ../day { Day, Decline, Kg, Owner, PositiveKg, Raft }
import ../plan { Plan, plan_day }
import ../standing { Account, Standing }
import ./samples { date_of, day_of, losers, order, raft, standing_of, with_closed }

// Each owner has one raft. Ana's is in Cangas, which is closed, and the others are in Bueu.
fn a_raft_each(standing: Standing, ordered_kg: PositiveKg) -> Day {
  rafts: List<(Text, Raft)> = standing.accounts.map(
    (owner, _) => ("{owner} 1", raft(owner, if owner == "Ana" { "Cangas" } else { "Bueu" }))
  )
  with_closed(day_of(date_of(3, 10), rafts, [("first", order(ordered_kg))]), "Cangas")
}

fn reopened(day: Day) -> Day { Day { ..day, date: date_of(3, 11), closures: [] } }

fn takers(plan: Plan) -> Text { plan.list.loads.map(load => load.owner).join(", ") }

test "a one-day closure doesn't cost an owner her place in line" {
  standing = standing_of([0, 1000, 2000])
  day = a_raft_each(standing, 4000)
  monday = plan_day(day, standing)
  tuesday = plan_day(reopened(day), monday.tomorrow)
  expect takers(monday) == "Brais"
  expect takers(tuesday) == "Ana"
  expect losers(monday.list.lost_kg) == "Ana 1000"
  expect tuesday.tomorrow.accounts["Ana"] == Account { sold_kg: 4000, owed_kg: 1000 }
}

test "no turn is lost while the front of the line stays where it was" {
  standing = standing_of([8000, 20_000, 20_000, 20_000, 20_000])
  day = a_raft_each(standing, 12_000)
  plan = plan_day(day, standing)
  expect takers(plan) == "Brais, Carme, Dora"
  expect losers(plan.list.lost_kg) == ""
  expect plan.tomorrow.accounts["Ana"] == Account { sold_kg: 8000 }
  expect takers(plan_day(reopened(day), plan.tomorrow)) == "Ana, Ana, Ana"
}

test "a whole round of loads is one lost turn" {
  standing = standing_of([8000, 20_000, 20_000, 20_000, 20_000])
  plan = plan_day(a_raft_each(standing, 20_000), standing)
  expect takers(plan) == "Brais, Carme, Dora, Eloy, Brais"
  expect losers(plan.list.lost_kg) == "Ana 4000"
}

test "the line is those who could have supplied the load, and haven't declined" {
  standing = standing_of([0, 4500, 4600, 4700, 7500, 1000])
  var day = Day { ..a_raft_each(standing, 4000), declines: [Decline { owner: "Flora" }] }
  day.rafts["Carme 1"].grade = :small
  day.rafts["Dora 1"].stock_kg = 1499
  plan = plan_day(day, standing)
  expect takers(plan) == "Brais"
  expect losers(plan.list.lost_kg) == "Ana 3000"

  // Eloy would decline too, but he isn't asked, so he's still in line.
  day.declines.push(Decline { owner: "Eloy" })
  expect plan_day(day, standing) == plan
}

test "a lost turn counts each of the closed owner's rafts, and is rounded down once" {
  standing = standing_of([1000, 3000, 9000])
  var day = a_raft_each(standing, 4000)
  day.rafts["Ana 2"] = raft("Ana", "Cangas")
  for name in ["Brais 2", "Brais 3"] { day.rafts[name] = raft("Brais", "Bueu") }
  expect losers(plan_day(day, standing).list.lost_kg) == "Ana 2666"

  // The front moves from 1000 to 2333 1/3, and three rafts make that whole.
  day.rafts["Ana 3"] = raft("Ana", "Cangas")
  expect losers(plan_day(day, standing).list.lost_kg) == "Ana 4000"
}

test "a taker who is alone in line moves it by the whole load, up to each owner's daily limit" {
  standing = standing_of([3000, 1000, 0])
  var day = a_raft_each(standing, 4000)
  day.owners["Carme"].daily_kg = 8000
  for owner in ["Ana", "Carme"] {
    for number in 1..=3 { day.rafts["{owner} {number}"] = raft(owner, "Cangas") }
  }

  expect losers(plan_day(day, standing).list.lost_kg) == "Ana 12000, Carme 8000"
}

test "an owner who was level with the front stays level, and a tie goes to whoever has had less" {
  standing = standing_of([1000, 1000, 0], owed: [0, 0, 2000])
  day = a_raft_each(standing, 4000)
  monday = plan_day(day, standing)
  expect losers(monday.list.lost_kg) == "Ana 1000"
  expect takers(plan_day(reopened(day), monday.tomorrow)) == "Carme"
}

// Returns Ana's lead in twelfths of a kilogram per raft, which is exact for up to four rafts each.
fn lead_of_ana(day: Day, standing: Standing) -> Int {
  places = standing.accounts.map((owner, account) => {
    rafts = day.rafts.count((_, each) => each.owner == owner)
    (account.sold_kg + account.declined_kg + account.owed_kg) * 12 / rafts
  })

  places[1..].sorted()[0] - places[0]
}

// Everyone but Ana could supply every load, so the line has the same owners throughout.
test "however long a closure lasts, a lead stays as it was but for rounding" (seed: u64) {
  var rng = random.new(seed)
  var standing = standing_of([0] + List.filled_by(1 + rng.below(5), _ => Kg(1 + rng.below(20_000))))
  var day = a_raft_each(standing, 4000)
  for owner, _ in standing.accounts {
    day.owners[owner].boat_kg = 1500 + rng.below(5000)
    day.rafts["{owner} 1"].stock_kg = 1_000_000
    for number in 2..=1 + rng.below(4) { day.rafts["{owner} {number}"] = day.rafts["{owner} 1"] }
  }

  for date in 10..20 {
    day.date = date_of(3, date)
    day.orders["first"] = order(1500 + rng.below(20_000))
    plan = plan_day(day, standing)
    gained = lead_of_ana(day, plan.tomorrow) - lead_of_ana(day, standing)

    // Each lost turn is rounded down by less than a kilogram.
    expect 0 <= gained < 12 * plan.list.loads.size
    standing = plan.tomorrow
  }
}
