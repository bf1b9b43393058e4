// How lost turns are made up, as `plan_day` lists them.
import ./day { Day, Decline }
import ./plan { plan_day }
import ./standing { Standing }
import ./tests/samples {
  date_of, day_for_owners, order, raft, sample_day, standing_of, summary, with_closed,
}

// Everyone is level in the ordinary queue, but Ana and Brais may have lost some of their turns.
fn level_but_owed(ana: Kg, brais: Kg = 0) -> Standing {
  standing_of([20_000 - ana, 20_000 - brais, 20_000], owed: [ana, brais])
}

test "catch-up goes first, and stops at the agreed part" {
  plan = plan_day(sample_day(20_003), level_but_owed(20_000))
  expect summary(plan) == "A1 4000*, A1 1000*, A1 4000, B1 4000, C1 4000, A1 3003"
  expect plan.tomorrow.accounts["Ana"] == Account { sold_kg: 12_003, owed_kg: 15_000 }
}

test "the agreed part covers all orders and owners, and goes to whoever has had least" {
  var day = sample_day(4000)
  day.orders["second"] = order(28_000)
  plan = plan_day(day, level_but_owed(8000, 9000))
  expect summary(plan).starts_with("B1 4000*, A1 4000*, B1 4000, A1 4000, C1 4000")
  expect plan.list.loads.count(load => load.turn is :catch_up) == 2
}

test "catch-up and ties go first to whoever has most left of what they carried, per raft" {
  var day = sample_day(16_000), standing = standing_of()
  day.rafts["B2"] = raft("Brais", "Bueu", stock_kg: 0)
  standing.accounts["Brais"] = Account { owed_kg: 9000, carried_kg: 9000 }
  standing.accounts["Carme"] = Account { owed_kg: 5000, carried_kg: 5000 }
  plan = plan_day(day, standing)
  expect summary(plan) == "C1 4000*, B1 4000, C1 4000, A1 4000"
  expect plan.tomorrow.accounts["Carme"]
    == Account { sold_kg: 8000, owed_kg: 1000, carried_kg: 5000 }
}

test "what's owed waits while the waters are closed, or the agreed part is too small" {
  no_agreed_part = Day { ..sample_day(), catch_up_percent: 0 }
  day = each(with_closed(sample_day(20_000), "Cangas"), sample_day(3999), no_agreed_part)
  plan = plan_day(day, level_but_owed(8000))
  expect plan.list.loads.all(load => load.turn is :ordinary)
  expect plan.tomorrow.accounts["Ana"].owed_kg == 8000 + (plan.list.lost_kg.get("Ana") else 0)
}

test "the last of a debt is paid with a worthwhile load" {
  plan = plan_day(sample_day(9000), level_but_owed(1))
  expect summary(plan) == "A1 1000*, B1 4000, C1 4000"
  expect plan.tomorrow.accounts["Ana"] == Account { sold_kg: 20_999 }
}

test "a declined catch-up load is forgotten, and leaves the agreed part for others" {
  day = Day { ..sample_day(12_000), declines: [Decline { owner: "Ana" }] }
  plan = plan_day(day, level_but_owed(9000, 5000))
  expect summary(plan).starts_with("B1 3000*, B1 4000")
  expect plan.tomorrow.accounts["Ana"]
    == Account { sold_kg: 11_000, declined_kg: 3000, owed_kg: 6000 }
}

test "a small catch-up load doesn't cost an owner the rest of their boat's day" {
  var day = sample_day()
  day.owners["Ana"].daily_kg = 4000
  expect summary(plan_day(day, level_but_owed(8000))) == "A1 1000*, A1 3000"
}

test "day after day, catching up costs neither the owner nor the buyer" {
  // The order takes all that the three boats can bring in a day.
  var day = day_for_owners(["Ana", "Brais", "Carme"], 12_000)
  for name in day.owners.keys() { day.owners[name].daily_kg = 4000 }
  var standing = standing_of([0, 24_000, 24_000], owed: [24_000])
  for date in 1..=8 {
    plan = plan_day(Day { ..day, date: date_of(9, date) }, standing)
    standing = plan.tomorrow
    expect plan.list.unfilled_kg.is_empty()
    expect standing.accounts["Ana"].sold_kg == 4000 * date
  }
}

// Ana can bring `available_kg` today, because that's on her raft or because it's her daily limit.
fn with_available(available_kg: PositiveKg, ordered_kg: PositiveKg, is_on_the_raft: Bool) -> Day {
  var day = sample_day(ordered_kg)
  if is_on_the_raft {
    day.rafts["A1"].stock_kg = available_kg
  } else {
    day.owners["Ana"].daily_kg = available_kg
  }

  day
}

test "a catch-up load is cut just enough to leave another trip, or goes whole, or waits" {
  (available_kg, owed_kg, agreed_kg, first_loads) = each(
    (4000, 9000, 3000, "A1 3000*, A1 1000"),
    (3999, 9000, 3000, "A1 2999*, A1 1000"),
    (3999, 3000, 3500, "A1 2999*, A1 1000"),
    (4500, 9000, 3999, "A1 3500*, A1 1000"),
    (4500, 9000, 4000, "A1 4000*, B1 4000"),
    (2000, 9000, 1999, "A1 1000*, A1 1000"),
    (1999, 1, 1999, "A1 1999*, B1 4000"),
    (1999, 1, 1998, "A1 1999, B1 4000"),
  )
  day = with_available(available_kg, 4 * agreed_kg, is_on_the_raft: each(true, false))
  expect summary(plan_day(day, level_but_owed(owed_kg))).starts_with("{first_loads},")
}

test "a raft whose catch-up waits doesn't hold up its owner's other raft" {
  var day = with_available(1999, 6000, is_on_the_raft: true)
  day.rafts["A2"] = raft("Ana", "Cangas", :large)
  expect summary(plan_day(day, level_but_owed(9000))) == "A2 1500*, A1 1999, A2 2501"
}

test "a whole load of catch-up is trimmed, or waits, if it would leave the order short" {
  (ordered_kg, loads) = each((1800, "A1 1800*"), (1999, "A1 1800"), (2500, "A1 1500*, B1 1000"))
  day = with_available(1800, ordered_kg, is_on_the_raft: each(true, false))
  expect summary(plan_day(Day { ..day, catch_up_percent: 100 }, level_but_owed(1))) == loads
}

test "catch-up never leaves a buyer with a remainder that nobody would bring" {
  plan = plan_day(Day { ..sample_day(1500), catch_up_percent: 80 }, level_but_owed(8000))
  expect summary(plan) == "A1 1500"
  expect plan.tomorrow.accounts["Ana"].owed_kg == 8000
}

// The order is too small for two loads, and all of it may go to catch-up.
fn one_small_order() -> Day { Day { ..sample_day(1500), catch_up_percent: 100 } }

test "a catch-up load that has to wait doesn't hold up the next owner's" {
  var day = one_small_order(), standing = level_but_owed(9000, 8000)
  expect summary(plan_day(day, standing)) == "A1 1500*"

  // Ana has still had least, but can't fill the order.
  match each("boat", "stock", "debt") {
    "boat" => day.owners["Ana"].boat_kg = 1200
    "stock" => day.rafts["A1"].stock_kg = 1200
    else => standing.accounts["Ana"].owed_kg = 1
  }

  plan = plan_day(day, standing)
  expect summary(plan) == "B1 1500*"
  expect plan.tomorrow.accounts["Ana"] == standing.accounts["Ana"]
}

test "catch-up comes from another raft if the closest grade can't fill a small order" {
  var day = one_small_order()
  day.rafts["A1"].stock_kg = 1200
  day.rafts["A2"] = raft("Ana", "Cangas", :large)
  expect summary(plan_day(day, level_but_owed(9000))) == "A2 1500*"
}

test "a neighbor's small boat doesn't stop an owner from catching up on small orders" {
  var day = sample_day(1500), standing = level_but_owed(20_000, 15_000)
  day.owners["Ana"].boat_kg = 1200
  for number in 2..=8 { day.orders["{number}"] = order(1500) }
  for date in 10..15 {
    standing = plan_day(Day { ..day, date: date_of(3, date) }, standing).tomorrow
  }

  // The agreed part is 3000 kg a day.
  expect standing.accounts["Brais"].owed_kg == 0
}
