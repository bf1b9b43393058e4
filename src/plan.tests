import ./day { Decline, Kg, Mistake }
import ./standing { Account }
import ./tests/samples { date_of, order, raft, sample_day, standing_of, summary, with_closed }

test "level owners take turns, and tomorrow starts where today stopped" {
  plan = plan_day(sample_day(8000), standing_of())
  expect summary(plan) == "A1 4000, B1 4000"
  expect plan.tomorrow == standing_of([4000, 4000, 0], last_day: date_of(3, 10))

  next_day = Day { ..sample_day(8000), date: date_of(3, 11) }
  expect summary(plan_day(next_day, plan.tomorrow)) == "C1 4000, A1 4000"
}

test "the turn goes to whoever is furthest behind per raft, counting closed and empty rafts" {
  var day = with_closed(sample_day(), "Cangas")
  day.rafts["C2"] = raft("Carme", "Cangas")
  day.rafts["C3"] = raft("Carme", "Bueu", stock_kg: 0)
  expect summary(plan_day(day, standing_of([0, 5000, 14_999]))) == "C1 4000"
  expect summary(plan_day(day, standing_of([0, 5000, 15_001]))) == "B1 4000"
}

test "closed waters supply nothing, even if the order goes unfilled" {
  plan = plan_day(with_closed(with_closed(sample_day(), "Cangas"), "Bueu"), standing_of())
  expect summary(plan) == ""
  expect plan.list.unfilled_kg == Map.of_pairs([("first", Kg(4000))])
  expect plan.tomorrow.accounts == standing_of().accounts
}

test "large mussels go to the buyer who needs them" {
  var day = sample_day()
  day.rafts["A1"] = raft("Ana", "Cangas", :large, 4000)
  day.orders["second"] = order(6000, :large)
  plan = plan_day(day, standing_of())
  expect summary(plan) == "A1 4000, B1 4000"
  expect plan.list.unfilled_kg == Map.of_pairs([("second", Kg(2000))])
}

test "an owner supplies from the closest grade, and then the fullest raft" {
  var day = sample_day()
  day.rafts["A1"] = raft("Ana", "Cangas", :extra)
  day.rafts["A2"] = raft("Ana", "Cangas", :medium, 5000)
  day.rafts["A3"] = raft("Ana", "Cangas", :medium, 6000)
  day.rafts["A4"] = raft("Ana", "Cangas", :small)
  expect summary(plan_day(day, standing_of())) == "A3 4000"
}

test "stock that isn't worth a trip stays on the raft" {
  var day = sample_day(9000)
  day.rafts["A1"] = raft("Ana", "Cangas", stock_kg: 4999)
  day.rafts["B1"] = raft("Brais", "Bueu", stock_kg: 1000)
  expect summary(plan_day(day, standing_of([0, 0, 50_000]))) == "A1 4000, B1 1000, C1 4000"
}

test "a boat brings in no more than it can in a day" {
  var day = sample_day(12_000)
  day.owners["Ana"].daily_kg = 7000
  expect summary(plan_day(day, standing_of([0, 50_000, 50_000])))
    == "A1 4000, A1 3000, B1 4000, C1 1000"
}

test "a load is trimmed so that the rest of the order is worth a trip" {
  expect summary(plan_day(sample_day(8001), standing_of())) == "A1 4000, B1 3001, C1 1000"
}

test "a load isn't trimmed if nobody could bring the rest" {
  var day = with_closed(sample_day(4500), "Bueu")
  expect summary(plan_day(day, standing_of())) == "A1 3500, A1 1000"

  if each(true, false) {
    day.rafts["A1"].stock_kg = 4499
  } else {
    day.owners["Ana"].daily_kg = 4499
  }

  expect summary(plan_day(day, standing_of())) == "A1 4000"
}

test "a day can't be counted twice" {
  tomorrow = plan_day(sample_day(), standing_of()).tomorrow
  expect plan_day(
    Day { ..sample_day(), date: date_of(3, each(9, 10)) },
    tomorrow,
  ) fails WrongStanding.already_counted(_)
}

test "an owner needs an account, and one who isn't listed today keeps theirs" {
  expect plan_day(sample_day(), Standing.empty()) fails WrongStanding.no_account("Ana")

  var standing = standing_of()
  standing.accounts["Xoán"] = Account { sold_kg: 7 }
  expect plan_day(sample_day(), standing).tomorrow.accounts["Xoán"] == Account { sold_kg: 7 }
}

test "a standing with two spellings of one owner is refused" {
  name = each("ANA", "Ana ")
  var standing = standing_of()
  standing.accounts[name] = Account { sold_kg: 50_000 }
  expect plan_day(sample_day(), standing) fails Mistake.repeated_name(_)
}

test "a declined load goes to the next owner, and the turn doesn't come back" {
  plan = plan_day(Day { ..sample_day(), declines: [Decline { owner: "Ana" }] }, standing_of())
  expect summary(plan) == "B1 4000"
  expect plan.tomorrow.accounts["Ana"] == Account { declined_kg: 4000 }
  expect summary(plan_day(Day { ..sample_day(), date: date_of(3, 11) }, plan.tomorrow)) == "C1 4000"
}

test "declining costs one turn, however far behind the owner is" {
  day = Day { ..sample_day(16_000), declines: [Decline { owner: "Ana", after_loads: 1 }] }
  plan = plan_day(day, standing_of([0, 50_000, 50_000]))
  expect summary(plan) == "A1 4000, B1 4000, C1 4000, B1 4000"
  expect plan.tomorrow.accounts["Ana"] == Account { sold_kg: 4000, declined_kg: 4000 }
}

test "an owner whose turn doesn't come has declined nothing" {
  day = Day { ..sample_day(), declines: [Decline { owner: "Carme" }] }
  expect plan_day(day, standing_of()) == plan_day(sample_day(), standing_of())
}

test "the largest amounts are planned exactly, or refused" {
  most = (1 << 53) - 1
  var day = with_closed(sample_day(most), "Cangas")
  for name in day.owners.keys() { day.owners[name].boat_kg = most }
  for name in day.rafts.keys() { day.rafts[name].stock_kg = most }
  plan = plan_day(day, standing_of())
  expect summary(plan) == "B1 {most}" and plan.tomorrow.accounts["Ana"].owed_kg == 0
  expect plan_day(day, standing_of([0, 0, most])).tomorrow.accounts["Ana"].owed_kg == most
  expect plan_day(day, standing_of([1, 1, 1])) fails TooManyKilograms {}
}

test "a day with no orders or no rafts changes no account" {
  day = each(Day { ..sample_day(), orders: Map() }, Day { ..sample_day(), rafts: Map() })
  standing = standing_of([12_000, 20_000, 20_000], owed: [8000])
  expect plan_day(day, standing).tomorrow.accounts == standing.accounts
}
