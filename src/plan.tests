import ./day { Decline, Kg, Mistake, PositiveKg }
import ./standing { Account }
import ./tests/samples {
  date_of, day_for_owners, order, raft, sample_day, standing_of, with_closed,
}

// A star marks a catch-up load.
fn Plan.summary(self) -> Text {
  @list.loads
    .map(load => "{load.raft} {load.kg}{if load.turn is :catch_up { "*" } else { "" }}")
    .join(", ")
}

test "level owners take turns, and tomorrow starts where today stopped" {
  plan = plan_day(sample_day(8000), standing_of())
  expect plan.summary() == "A1 4000, B1 4000"
  expect plan.tomorrow == standing_of([4000, 4000, 0], last_day: date_of(3, 10))

  next_day = Day { ..sample_day(8000), date: date_of(3, 11) }
  expect plan_day(next_day, plan.tomorrow).summary() == "C1 4000, A1 4000"
}

test "the turn goes to whoever is furthest behind per raft, counting closed and empty rafts" {
  var day = with_closed(sample_day(), "Cangas")
  day.rafts["C2"] = raft("Carme", "Cangas")
  day.rafts["C3"] = raft("Carme", "Bueu", stock_kg: 0)
  expect plan_day(day, standing_of([0, 5000, 14_999])).summary() == "C1 4000"
  expect plan_day(day, standing_of([0, 5000, 15_001])).summary() == "B1 4000"
}

test "closed waters supply nothing, even if the order goes unfilled" {
  plan = plan_day(with_closed(with_closed(sample_day(), "Cangas"), "Bueu"), standing_of())
  expect plan.summary() == ""
  expect plan.list.unfilled_kg == Map.of_pairs([("first", Kg(4000))])
  expect plan.tomorrow.accounts == standing_of().accounts
}

test "large mussels go to the buyer who needs them" {
  var day = sample_day()
  day.rafts["A1"] = raft("Ana", "Cangas", :large, 4000)
  day.orders["second"] = order(6000, :large)
  plan = plan_day(day, standing_of())
  expect plan.summary() == "A1 4000, B1 4000"
  expect plan.list.unfilled_kg == Map.of_pairs([("second", Kg(2000))])
}

test "an owner supplies from the closest grade, and then the fullest raft" {
  var day = sample_day()
  day.rafts["A1"] = raft("Ana", "Cangas", :extra)
  day.rafts["A2"] = raft("Ana", "Cangas", :medium, 5000)
  day.rafts["A3"] = raft("Ana", "Cangas", :medium, 6000)
  day.rafts["A4"] = raft("Ana", "Cangas", :small)
  expect plan_day(day, standing_of()).summary() == "A3 4000"
}

test "stock that isn't worth a trip stays on the raft" {
  var day = sample_day(9000)
  day.rafts["A1"] = raft("Ana", "Cangas", stock_kg: 4999)
  day.rafts["B1"] = raft("Brais", "Bueu", stock_kg: 1000)
  expect plan_day(day, standing_of([0, 0, 50_000])).summary() == "A1 4000, B1 1000, C1 4000"
}

test "a boat brings in no more than it can in a day" {
  var day = sample_day(12_000)
  day.owners["Ana"].daily_kg = 7000
  expect plan_day(day, standing_of([0, 50_000, 50_000])).summary()
    == "A1 4000, A1 3000, B1 4000, C1 1000"
}

test "a day can't be counted twice" {
  tomorrow = plan_day(sample_day(), standing_of()).tomorrow
  expect plan_day(
    Day { ..sample_day(), date: date_of(3, each(9, 10)) },
    tomorrow,
  ) fails WrongStanding.already_counted(_)
}

test "an owner needs an account, and one who isn't listed today keeps theirs" {
  expect plan_day(sample_day(), Standing.empty()) fails WrongStanding.no_account("Ana")

  var standing = standing_of()
  standing.accounts["Xoán"] = Account { sold_kg: 7 }
  expect plan_day(sample_day(), standing).tomorrow.accounts["Xoán"] == Account { sold_kg: 7 }
}

test "a standing with two spellings of one owner is refused" {
  name = each("ANA", "Ana ")
  var standing = standing_of()
  standing.accounts[name] = Account { sold_kg: 50_000 }
  expect plan_day(sample_day(), standing) fails Mistake.repeated_name(_)
}

test "a declined load goes to the next owner, and the turn doesn't come back" {
  plan = plan_day(Day { ..sample_day(), declines: [Decline { owner: "Ana" }] }, standing_of())
  expect plan.summary() == "B1 4000"
  expect plan.tomorrow.accounts["Ana"] == Account { declined_kg: 4000 }
  expect plan_day(Day { ..sample_day(), date: date_of(3, 11) }, plan.tomorrow).summary()
    == "C1 4000"
}

test "declining costs one turn, however far behind the owner is" {
  day = Day { ..sample_day(16_000), declines: [Decline { owner: "Ana", after_loads: 1 }] }
  plan = plan_day(day, standing_of([0, 50_000, 50_000]))
  expect plan.summary() == "A1 4000, B1 4000, C1 4000, B1 4000"
  expect plan.tomorrow.accounts["Ana"] == Account { sold_kg: 4000, declined_kg: 4000 }
}

test "an owner whose turn doesn't come has declined nothing" {
  day = Day { ..sample_day(), declines: [Decline { owner: "Carme" }] }
  expect plan_day(day, standing_of()) == plan_day(sample_day(), standing_of())
}

test "a closed owner is owed each turn that goes past them" {
  plan = plan_day(with_closed(sample_day(16_000), "Cangas"), standing_of())
  expect plan.summary() == "B1 4000, C1 4000, B1 4000, C1 4000"
  expect plan.list.lost_kg == Map.of_pairs([("Ana", Kg(8000))])
  expect plan.tomorrow.accounts["Ana"] == Account { owed_kg: 8000 }
}

test "an owner with more rafts loses more, so that the closure opens no gap" {
  var day = with_closed(sample_day(24_000), "Cangas")
  for name in ["A2", "A3", "A4"] { day.rafts[name] = raft("Ana", "Cangas") }
  expect plan_day(day, standing_of()).tomorrow.accounts["Ana"].owed_kg == 48_000
}

test "no turn is lost that wouldn't have come, or couldn't have been taken" {
  var day = with_closed(sample_day(4000), "Cangas")
  expect plan_day(day, standing_of([1, 0, 0])).list.lost_kg.is_empty()

  day.rafts["A1"] = each(raft("Ana", "Cangas", :small), raft("Ana", "Cangas", stock_kg: 999))
  expect plan_day(day, standing_of()).list.lost_kg.is_empty()
}

test "an owner who takes the turn from another raft loses nothing" {
  var day = with_closed(sample_day(4000), "Cangas")
  day.rafts["A2"] = raft("Ana", "Bueu", :large)
  plan = plan_day(day, standing_of())
  expect plan.summary() == "A2 4000" and plan.list.lost_kg.is_empty()
}

test "an owner loses no more in a day than they could have brought in" {
  var day = with_closed(sample_day(40_000), "Cangas")
  day.rafts["A1"].stock_kg = 9000
  expect plan_day(day, standing_of([0, 50_000, 50_000])).list.lost_kg["Ana"] == 9000

  day.owners["Ana"].daily_kg = 4000
  expect plan_day(day, standing_of([0, 50_000, 50_000])).list.lost_kg["Ana"] == 4000
}

test "a lost turn doesn't use up a boat's day, but a load leaves less of it to lose" {
  var day = with_closed(sample_day(4000), "Cangas")
  day.owners["Ana"].daily_kg = 4000
  day.orders["second"] = order(4000, :large)
  day.rafts["A1"].grade = :large
  day.rafts["A2"] = raft("Ana", "Bueu")
  day.rafts["B1"].grade = :large
  day.catch_up_percent = 0
  standing = standing_of([0, 50_000, 50_000])
  expect plan_day(day, standing).tomorrow.accounts["Ana"]
    == Account { sold_kg: 4000, owed_kg: 4000 }

  // Now her open raft supplies the order that's filled first.
  day.rafts["A2"] = raft("Ana", "Bueu", :large)
  expect plan_day(day, standing).tomorrow.accounts["Ana"] == Account { sold_kg: 4000 }
}

test "an owner who was far behind is still first in line when their waters reopen" {
  standing =
    plan_day(with_closed(sample_day(16_000), "Cangas"), standing_of([0, 50_000, 50_000])).tomorrow
  reopened = Day { ..sample_day(8000), date: date_of(3, 11) }
  expect plan_day(reopened, standing).summary() == "A1 2000*, A1 4000, A1 2000"
}

// Everyone is level in the ordinary queue, but Ana and Brais may have lost some of their turns.
fn level_but_owed(ana: Kg, brais: Kg = 0) -> Standing {
  standing_of([20_000 - ana, 20_000 - brais, 20_000], owed: [ana, brais])
}

test "catch-up goes first, and stops at the agreed part" {
  plan = plan_day(sample_day(20_003), level_but_owed(20_000))
  expect plan.summary() == "A1 4000*, A1 1000*, A1 4000, B1 4000, C1 4000, A1 3003"
  expect plan.tomorrow.accounts["Ana"] == Account { sold_kg: 12_003, owed_kg: 15_000 }
}

test "the agreed part covers all orders and owners, and goes to whoever has had least" {
  var day = sample_day(4000)
  day.orders["second"] = order(28_000)
  plan = plan_day(day, level_but_owed(8000, 9000))
  expect plan.summary().starts_with("B1 4000*, A1 4000*, B1 4000, A1 4000, C1 4000")
  expect plan.list.loads.count(load => load.turn is :catch_up) == 2
}

test "catch-up and ties go first to whoever has most left of what they carried, per raft" {
  var day = sample_day(16_000), standing = standing_of()
  day.rafts["B2"] = raft("Brais", "Bueu", stock_kg: 0)
  standing.accounts["Brais"] = Account { owed_kg: 9000, carried_kg: 9000 }
  standing.accounts["Carme"] = Account { owed_kg: 5000, carried_kg: 5000 }
  plan = plan_day(day, standing)
  expect plan.summary() == "C1 4000*, B1 4000, C1 4000, A1 4000"
  expect plan.tomorrow.accounts["Carme"]
    == Account { sold_kg: 8000, owed_kg: 1000, carried_kg: 5000 }
}

test "what's owed waits while the waters are closed, or the agreed part is too small" {
  day = each(with_closed(sample_day(20_000), "Cangas"), sample_day(3999), Day {
    ..sample_day(),
    catch_up_percent: 0,
  })

  plan = plan_day(day, level_but_owed(8000))
  expect plan.list.loads.all(load => load.turn is :ordinary)
  expect plan.tomorrow.accounts["Ana"].owed_kg == 8000 + (plan.list.lost_kg.get("Ana") else 0)
}

test "the last of a debt is paid with a worthwhile load" {
  plan = plan_day(sample_day(9000), level_but_owed(1))
  expect plan.summary() == "A1 1000*, B1 4000, C1 4000"
  expect plan.tomorrow.accounts["Ana"] == Account { sold_kg: 20_999 }
}

test "a declined catch-up load is forgotten, and leaves the agreed part for others" {
  day = Day { ..sample_day(12_000), declines: [Decline { owner: "Ana" }] }
  plan = plan_day(day, level_but_owed(9000, 5000))
  expect plan.summary().starts_with("B1 3000*, B1 4000")
  expect plan.tomorrow.accounts["Ana"]
    == Account { sold_kg: 11_000, declined_kg: 3000, owed_kg: 6000 }
}

test "a small catch-up load doesn't cost an owner the rest of their boat's day" {
  var day = sample_day()
  day.owners["Ana"].daily_kg = 4000
  expect plan_day(day, level_but_owed(8000)).summary() == "A1 1000*, A1 3000"
}

test "day after day, catching up costs neither the owner nor the buyer" {
  // The order takes all that the three boats can bring in a day.
  var day = day_for_owners(["Ana", "Brais", "Carme"], 12_000)
  for name in day.owners.keys() { day.owners[name].daily_kg = 4000 }
  var standing = standing_of([0, 24_000, 24_000], owed: [24_000])
  for date in 1..=8 {
    plan = plan_day(Day { ..day, date: date_of(9, date) }, standing)
    standing = plan.tomorrow
    expect plan.list.unfilled_kg.is_empty()
    expect standing.accounts["Ana"].sold_kg == 4000 * date
  }
}

// Ana can bring `room_kg` today, either because that's on her raft or because it's her daily limit.
fn with_room(room_kg: PositiveKg, ordered_kg: PositiveKg, is_on_the_raft: Bool) -> Day {
  var day = sample_day(ordered_kg)
  if is_on_the_raft {
    day.rafts["A1"].stock_kg = room_kg
  } else {
    day.owners["Ana"].daily_kg = room_kg
  }

  day
}

test "a catch-up load is cut just enough to leave another trip, or goes whole, or waits" {
  (room_kg, owed_kg, agreed_kg, first_loads) = each(
    (4000, 9000, 3000, "A1 3000*, A1 1000"),
    (3999, 9000, 3000, "A1 2999*, A1 1000"),
    (3999, 3000, 3500, "A1 2999*, A1 1000"),
    (4500, 9000, 3999, "A1 3500*, A1 1000"),
    (4500, 9000, 4000, "A1 4000*, B1 4000"),
    (2000, 9000, 1999, "A1 1000*, A1 1000"),
    (1999, 1, 1999, "A1 1999*, B1 4000"),
    (1999, 1, 1998, "A1 1999, B1 4000"),
  )
  day = with_room(room_kg, 4 * agreed_kg, is_on_the_raft: each(true, false))
  expect plan_day(day, level_but_owed(owed_kg)).summary().starts_with("{first_loads},")
}

test "a raft whose catch-up waits doesn't hold up its owner's other raft" {
  var day = with_room(1999, 6000, is_on_the_raft: true)
  day.rafts["A2"] = raft("Ana", "Cangas", :large)
  expect plan_day(day, level_but_owed(9000)).summary() == "A2 1500*, A1 1999, A2 2501"
}

test "a whole load of catch-up is trimmed, or waits, if it would leave the order short" {
  (ordered_kg, loads) = each((1800, "A1 1800*"), (1999, "A1 1800"), (2500, "A1 1500*, B1 1000"))
  day = with_room(1800, ordered_kg, is_on_the_raft: each(true, false))
  expect plan_day(Day { ..day, catch_up_percent: 100 }, level_but_owed(1)).summary() == loads
}

test "a load is trimmed so that the rest of the order is worth a trip" {
  expect plan_day(sample_day(8001), standing_of()).summary() == "A1 4000, B1 3001, C1 1000"
}

test "a load isn't trimmed if nobody could bring the rest" {
  var day = with_closed(sample_day(4500), "Bueu")
  expect plan_day(day, standing_of()).summary() == "A1 3500, A1 1000"

  if each(true, false) {
    day.rafts["A1"].stock_kg = 4499
  } else {
    day.owners["Ana"].daily_kg = 4499
  }

  expect plan_day(day, standing_of()).summary() == "A1 4000"
}

test "catch-up never leaves a buyer with a remainder that nobody would bring" {
  plan = plan_day(Day { ..sample_day(1500), catch_up_percent: 80 }, level_but_owed(8000))
  expect plan.summary() == "A1 1500"
  expect plan.tomorrow.accounts["Ana"].owed_kg == 8000
}

// The order is too small for two loads, and all of it may go to catch-up.
fn one_small_order() -> Day { Day { ..sample_day(1500), catch_up_percent: 100 } }

test "a catch-up load that has to wait doesn't hold up the next owner's" {
  var day = one_small_order(), standing = level_but_owed(9000, 8000)
  expect plan_day(day, standing).summary() == "A1 1500*"

  // Ana has still had least, but can't fill the order.
  match each("boat", "stock", "debt") {
    "boat" => day.owners["Ana"].boat_kg = 1200
    "stock" => day.rafts["A1"].stock_kg = 1200
    else => standing.accounts["Ana"].owed_kg = 1
  }

  plan = plan_day(day, standing)
  expect plan.summary() == "B1 1500*"
  expect plan.tomorrow.accounts["Ana"] == standing.accounts["Ana"]
}

test "catch-up comes from another raft if the closest grade can't fill a small order" {
  var day = one_small_order()
  day.rafts["A1"].stock_kg = 1200
  day.rafts["A2"] = raft("Ana", "Cangas", :large)
  expect plan_day(day, level_but_owed(9000)).summary() == "A2 1500*"
}

test "a neighbor's small boat doesn't stop an owner from catching up on small orders" {
  var day = sample_day(1500), standing = level_but_owed(20_000, 15_000)
  day.owners["Ana"].boat_kg = 1200
  for number in 2..=8 { day.orders["{number}"] = order(1500) }
  for date in 10..15 {
    standing = plan_day(Day { ..day, date: date_of(3, date) }, standing).tomorrow
  }

  // The agreed part is 3000 kg a day.
  expect standing.accounts["Brais"].owed_kg == 0
}

test "the largest amounts are planned exactly, or refused" {
  most = (1 << 53) - 1
  var day = with_closed(sample_day(most), "Cangas")
  for name in day.owners.keys() { day.owners[name].boat_kg = most }
  for name in day.rafts.keys() { day.rafts[name].stock_kg = most }
  plan = plan_day(day, standing_of())
  expect plan.summary() == "B1 {most}" and plan.tomorrow.accounts["Ana"].owed_kg == 0
  expect plan_day(day, standing_of([0, 0, most])).tomorrow.accounts["Ana"].owed_kg == most
  expect plan_day(day, standing_of([1, 1, 1])) fails TooManyKilograms {}
}

test "a day with no orders or no rafts changes no account" {
  day = each(Day { ..sample_day(), orders: Map() }, Day { ..sample_day(), rafts: Map() })
  expect plan_day(day, level_but_owed(8000)).tomorrow.accounts == level_but_owed(8000).accounts
}
