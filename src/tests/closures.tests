// What a closure does to an owner: the turns that they lose, and their lead over the front of the
// line.
import random
import ../day { Closure, Day, Decline, Kg, Owner, PositiveKg, Raft }
import ../plan { Plan, plan_day }
import ../standing { Account, Standing }
import ./samples {
  date_of, day_of, losers, order, raft, sample_day, standing_of, summary, with_closed,
}

test "a closed owner is owed each turn that goes past them" {
  plan = plan_day(with_closed(sample_day(16_000), "Cangas"), standing_of())
  expect summary(plan) == "B1 4000, C1 4000, B1 4000, C1 4000"
  expect plan.list.lost_kg == Map.of_pairs([("Ana", Kg(8000))])
  expect plan.tomorrow.accounts["Ana"] == Account { owed_kg: 8000 }
}

test "an owner with more rafts loses more, so that the closure opens no gap" {
  var day = with_closed(sample_day(24_000), "Cangas")
  for name in ["A2", "A3", "A4"] { day.rafts[name] = raft("Ana", "Cangas") }
  expect plan_day(day, standing_of()).tomorrow.accounts["Ana"].owed_kg == 48_000
}

test "no turn is lost that wouldn't have come, or couldn't have been taken" {
  var day = with_closed(sample_day(4000), "Cangas")
  expect plan_day(day, standing_of([1, 0, 0])).list.lost_kg.is_empty()

  day.rafts["A1"] = each(raft("Ana", "Cangas", :small), raft("Ana", "Cangas", stock_kg: 999))
  expect plan_day(day, standing_of()).list.lost_kg.is_empty()
}

test "an owner who takes the turn from another raft loses nothing" {
  var day = with_closed(sample_day(4000), "Cangas")
  day.rafts["A2"] = raft("Ana", "Bueu", :large)
  plan = plan_day(day, standing_of())
  expect summary(plan) == "A2 4000" and plan.list.lost_kg.is_empty()
}

test "an owner loses no more in a day than they could have brought in" {
  var day = with_closed(sample_day(40_000), "Cangas")
  day.rafts["A1"].stock_kg = 9000
  expect plan_day(day, standing_of([0, 50_000, 50_000])).list.lost_kg["Ana"] == 9000

  day.owners["Ana"].daily_kg = 4000
  expect plan_day(day, standing_of([0, 50_000, 50_000])).list.lost_kg["Ana"] == 4000
}

test "a lost turn doesn't use up a boat's day, but a load leaves less of it to lose" {
  var day = with_closed(sample_day(4000), "Cangas")
  day.owners["Ana"].daily_kg = 4000
  day.orders["second"] = order(4000, :large)
  day.rafts["A1"].grade = :large
  day.rafts["A2"] = raft("Ana", "Bueu")
  day.rafts["B1"].grade = :large
  day.catch_up_percent = 0
  standing = standing_of([0, 50_000, 50_000])
  expect plan_day(day, standing).tomorrow.accounts["Ana"]
    == Account { sold_kg: 4000, owed_kg: 4000 }

  // Now her open raft supplies the order that's filled first.
  day.rafts["A2"] = raft("Ana", "Bueu", :large)
  expect plan_day(day, standing).tomorrow.accounts["Ana"] == Account { sold_kg: 4000 }
}

test "an owner who was far behind is still first in line when their waters reopen" {
  standing =
    plan_day(with_closed(sample_day(16_000), "Cangas"), standing_of([0, 50_000, 50_000])).tomorrow
  reopened = Day { ..sample_day(8000), date: date_of(3, 11) }
  expect summary(plan_day(reopened, standing)) == "A1 2000*, A1 4000, A1 2000"
}

// Each owner has one raft. Ana's is in Cangas, which is closed, and the others are in Bueu.
fn ana_shut_in(standing: Standing, ordered_kg: PositiveKg) -> Day {
  rafts: List<(Text, Raft)> = standing.accounts.map(
    (owner, _) => ("{owner} 1", raft(owner, if owner == "Ana" { "Cangas" } else { "Bueu" }))
  )
  with_closed(day_of(date_of(3, 10), rafts, [("first", order(ordered_kg))]), "Cangas")
}

fn reopened(day: Day) -> Day { Day { ..day, date: date_of(3, 11), closures: [] } }

fn takers(plan: Plan) -> Text { plan.list.loads.map(load => load.owner).join(", ") }

test "a one-day closure doesn't cost an owner her place in line" {
  standing = standing_of([0, 1000, 2000])
  day = ana_shut_in(standing, 4000)
  monday = plan_day(day, standing)
  tuesday = plan_day(reopened(day), monday.tomorrow)
  expect takers(monday) == "Brais"
  expect takers(tuesday) == "Ana"
  expect losers(monday.list.lost_kg) == "Ana 1000"
  expect tuesday.tomorrow.accounts["Ana"] == Account { sold_kg: 4000, owed_kg: 1000 }
}

test "no turn is lost while the front of the line stays where it was" {
  standing = standing_of([8000, 20_000, 20_000, 20_000, 20_000])
  day = ana_shut_in(standing, 12_000)
  plan = plan_day(day, standing)
  expect takers(plan) == "Brais, Carme, Dora"
  expect losers(plan.list.lost_kg) == ""
  expect plan.tomorrow.accounts["Ana"] == Account { sold_kg: 8000 }
  expect takers(plan_day(reopened(day), plan.tomorrow)) == "Ana, Ana, Ana"
}

test "a whole round of loads is one lost turn" {
  standing = standing_of([8000, 20_000, 20_000, 20_000, 20_000])
  plan = plan_day(ana_shut_in(standing, 20_000), standing)
  expect takers(plan) == "Brais, Carme, Dora, Eloy, Brais"
  expect losers(plan.list.lost_kg) == "Ana 4000"
}

test "the line is those who could have supplied the load, and haven't declined" {
  standing = standing_of([0, 4500, 4600, 4700, 7500, 1000])
  var day = Day { ..ana_shut_in(standing, 4000), declines: [Decline { owner: "Flora" }] }
  day.rafts["Carme 1"].grade = :small
  day.rafts["Dora 1"].stock_kg = 1499
  plan = plan_day(day, standing)
  expect takers(plan) == "Brais"
  expect losers(plan.list.lost_kg) == "Ana 3000"

  // Eloy would decline too, but he isn't asked, so he's still in line.
  day.declines.push(Decline { owner: "Eloy" })
  expect plan_day(day, standing) == plan
}

test "a lost turn counts each of the closed owner's rafts, and is rounded down once" {
  standing = standing_of([1000, 3000, 9000])
  var day = ana_shut_in(standing, 4000)
  day.rafts["Ana 2"] = raft("Ana", "Cangas")
  for name in ["Brais 2", "Brais 3"] { day.rafts[name] = raft("Brais", "Bueu") }
  expect losers(plan_day(day, standing).list.lost_kg) == "Ana 2666"

  // The front moves from 1000 to 2333 1/3, and three rafts make that whole.
  day.rafts["Ana 3"] = raft("Ana", "Cangas")
  expect losers(plan_day(day, standing).list.lost_kg) == "Ana 4000"
}

test "a taker who is alone in line moves it by the whole load, up to each owner's daily limit" {
  standing = standing_of([3000, 1000, 0])
  var day = ana_shut_in(standing, 4000)
  day.owners["Carme"].daily_kg = 8000
  for owner in ["Ana", "Carme"] {
    for number in 1..=3 { day.rafts["{owner} {number}"] = raft(owner, "Cangas") }
  }

  expect losers(plan_day(day, standing).list.lost_kg) == "Ana 12000, Carme 8000"
}

test "an owner who was level with the front stays level, and a tie goes to whoever has had less" {
  standing = standing_of([1000, 1000, 0], owed: [0, 0, 2000])
  day = ana_shut_in(standing, 4000)
  monday = plan_day(day, standing)
  expect losers(monday.list.lost_kg) == "Ana 1000"
  expect takers(plan_day(reopened(day), monday.tomorrow)) == "Carme"
}

// Returns Ana's lead in twelfths of a kilogram per raft, which is exact for up to four rafts each.
fn lead_of_ana(day: Day, standing: Standing) -> Int {
  places = standing.accounts.map((owner, account) => {
    rafts = day.rafts.count((_, each) => each.owner == owner)
    (account.sold_kg + account.declined_kg + account.owed_kg) * 12 / rafts
  })

  places[1..].sorted()[0] - places[0]
}

// Everyone but Ana could supply every load, so the line has the same owners throughout.
test "however long a closure lasts, a lead stays as it was but for rounding" (seed: u64) {
  var rng = random.new(seed)
  var standing = standing_of([0] + List.filled_by(1 + rng.below(5), _ => Kg(1 + rng.below(20_000))))
  var day = ana_shut_in(standing, 4000)
  for owner, _ in standing.accounts {
    day.owners[owner].boat_kg = 1500 + rng.below(5000)
    day.rafts["{owner} 1"].stock_kg = 1_000_000
    for number in 2..=1 + rng.below(4) { day.rafts["{owner} {number}"] = day.rafts["{owner} 1"] }
  }

  for date in 10..20 {
    day.date = date_of(3, date)
    day.orders["first"] = order(1500 + rng.below(20_000))
    plan = plan_day(day, standing)
    gained = lead_of_ana(day, plan.tomorrow) - lead_of_ana(day, standing)

    // Each lost turn is rounded down by less than a kilogram.
    expect 0 <= gained < 12 * plan.list.loads.size
    standing = plan.tomorrow
  }
}

const boat_kg = 4000
const daily_order_kg = 96_000

// Cangas and Bueu each have six owners and twelve rafts. Cangas is closed for the first 20 days.
fn cooperative() -> Day {
  closure = Closure { zone: "Cangas", from: date_of(3, 1), through: date_of(3, 20) }
  var day = Day { ..sample_day(), closures: [closure], owners: Map(), rafts: Map() }
  day.orders["first"] = order(daily_order_kg)
  for zone in day.zones {
    for number in 0..6 {
      owner = "{zone} {number}"
      day.owners[owner] = Owner { boat_kg }
      for index in 0..=number % 3 { day.rafts["{owner}.{index}"] = raft(owner, zone) }
    }
  }

  day
}

// Follows a long closure, to see that the rules add up to a fair season.
test "reopened growers catch up in full, and never shut the others out" {
  var day = cooperative()
  var standing = Standing { accounts: Map.of(day.owners.keys(), name => (copy name, Account {})) }
  var bueu_kg = List<Int>()
  for elapsed in 0..120 {
    day.date = date_of(3, 1).plus_days(elapsed) else panic("that's a date")
    plan = plan_day(day, standing)
    standing = plan.tomorrow
    expect plan.list.unfilled_kg.is_empty()
    bueu_kg.push(
      plan.list.loads.filter(load => load.owner.starts_with("Bueu")).sum(load => load.kg)
    )
  }

  expect bueu_kg[..20].all(kg => kg == daily_order_kg)

  // Cangas reopens a little ahead in line, so it takes the first ordinary loads.
  expect bueu_kg[20] == 6 * boat_kg

  // It lost nearly 20 days of orders, and makes them up at a quarter a day. Meanwhile Bueu keeps
  // exactly half of the rest. A day ends partway through a round, but four days are three rounds.
  for first in 21..=95 {
    expect bueu_kg[first..first + 4].sum() == 3 * daily_order_kg / 2
  }

  expect bueu_kg[99] == 47_159  // The debt runs out early on this day.
  expect bueu_kg.all(kg => kg > 0)

  // Everyone ends within one boatload per raft of everyone else.
  expect standing.accounts.all((_, account) => account.owed_kg == 0)
  per_raft =
    day.raft_counts().map((owner, rafts) => standing.accounts[owner].sold_kg / rafts).sorted()
  expect per_raft[11] - per_raft[0] <= boat_kg
}
