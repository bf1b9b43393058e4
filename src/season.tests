import random
import ./day { Decline, Kg, Mistake, Owner }
import ./plan { WrongStanding }
import ./tests/random_inputs { random_account, random_day }
import ./tests/samples { date_of, day_for_owners, raft, sample_day, standing_of, with_closed }

test "a new season wipes what was sold and declined, and keeps every account and the last day" {
  var day = sample_day(), last = standing_of([9000, 500, 70], last_day: date_of(3, 9))
  day.declines.push(Decline { owner: "Ana" })
  day.owners["Dora"] = Owner { boat_kg: 4000 }
  last.accounts["Ana"].declined_kg = 6000
  last.accounts["Xoán"] = Account { sold_kg: 7, declined_kg: 8 }
  accounts = Map.of(["Ana", "Brais", "Carme", "Dora", "Xoán"], name => (Text(name), Account {}))
  expect start_season(day, last) == Standing { last_day: date_of(3, 9), accounts }
}

test "lost turns are still owed, and replace what was carried before" {
  var day = sample_day(), last = standing_of([90_000, 500, 70], owed: [8001, 1000])
  day.rafts["A2"] = raft("Ana", "Cangas")
  day.owners["Dora"] = Owner { boat_kg: 4000 }
  for name in ["D1", "D2", "D3"] { day.rafts[name] = raft("Dora", "Bueu") }
  last.accounts["Ana"].carried_kg = 20_000
  last.accounts["Carme"].carried_kg = 70
  expect start_season(day, last).accounts == Map.of_pairs([
    ("Ana", Account { owed_kg: 8001, carried_kg: 8001 }),
    ("Brais", Account { owed_kg: 1000, carried_kg: 1000 }),
    ("Carme", Account {}),
    ("Dora", Account {}),
  ])
}

test "an owner with no rafts is still owed their turns, and carries them" {
  var day = sample_day(), last = standing_of([1, 2, 3]), expected = standing_of()
  if each(false, true) { day.owners["Xoán"] = Owner { boat_kg: 4000 } }
  last.accounts["Xoán"] = Account { sold_kg: 7, declined_kg: 8, owed_kg: 9000 }
  expected.accounts["Xoán"] = Account { owed_kg: 9000, carried_kg: 9000 }
  expect start_season(day, last) == expected
}

test "turns lost last season are made up in the new one, on top of a fair share" {
  var day = with_closed(Day { ..sample_day(16_000), date: date_of(3, 1) }, "Cangas")
  var standing = standing_of([50_000, 50_000, 50_000]), listed_kg = Map<Text, Int>()
  standing = plan_day(day, standing).tomorrow
  expect standing.accounts["Ana"].owed_kg == 8000

  day = Day { ..day, date: date_of(3, 2), closures: [] }
  standing = start_season(day, standing)
  for date in 2..=9 {
    plan = plan_day(Day { ..day, date: date_of(3, date) }, standing)
    for load in plan.list.loads { listed_kg.get_or_insert(load.owner, 0) += load.kg }
    standing = plan.tomorrow
  }

  expect listed_kg == Map.of_pairs([("Ana", 48_000), ("Brais", 40_000), ("Carme", 40_000)])
}

// Starts a season on `first`, and returns what each owner is listed for in the days after it.
fn listed_after(first: Day, last: Standing, later: Day, days: Int) -> Text {
  var standing = start_season(first, last)
  var listed_kg = Map.of(later.owners.keys(), owner => (copy owner, 0))
  for elapsed in 1..=days {
    date = first.date.plus_days(elapsed) else panic("that's a date")
    plan = plan_day(Day { ..later, date }, standing)
    for load in plan.list.loads { listed_kg[load.owner] += load.kg }
    standing = plan.tomorrow
  }

  listed_kg.map((owner, kg) => "{owner} {kg}").join(", ")
}

// Ana is owed as much as each of the others has sold.
fn after_a_closure(kg: Kg) -> Standing { standing_of([0, kg, kg, kg], owed: [kg]) }

test "an owner who parts with a raft shares by the one that's left" {
  first = day_for_owners(["Ana", "Brais", "Carme", "Brais"], 16_000)
  later = day_for_owners(["Ana", "Brais", "Carme", "Carme"], 16_000)
  expect listed_after(first, after_a_closure(160_000), later, 30)
    == "Ana 212000, Brais 92000, Carme 176000"
}

test "an owner or a newcomer whose raft comes a day late gets no head start" {
  late = each("Dora", "Eloy")
  var first = day_for_owners(["Ana", "Brais", "Carme"], 16_000)
  first.owners["Eloy"] = Owner { boat_kg: 4000 }
  later = day_for_owners(["Ana", "Brais", "Carme", late], 16_000)
  expect listed_after(first, after_a_closure(160_000), later, 13)
    == "Ana 92000, Brais 40000, Carme 40000, {late} 36000"
}

test "an owed owner who misses the first day takes her turn with the rest" {
  first = day_for_owners(["Brais", "Carme"], 4000)
  later = day_for_owners(["Ana", "Brais", "Carme"], 4000)
  expect listed_after(first, after_a_closure(24_000), later, 12)
    == "Ana 16000, Brais 16000, Carme 16000"
}

test "a season can't start on a day that's counted" {
  last_day = date_of(3, each(10, 11))
  expect start_season(
    sample_day(),
    standing_of(last_day: last_day),
  ) fails WrongStanding.already_counted(last_day)
}

test "a new owner can't be a second spelling of an account, even one that isn't in the day" {
  var last = Standing.empty()
  last.accounts[each("ana", " Ana ")] = Account {}
  expect start_season(sample_day(), last) fails Mistake.repeated_name("Ana")
}

test "the largest debt is carried, however many rafts the others have" {
  most = (1 << 53) - 1
  var day = sample_day(), last = standing_of(), expected = standing_of()
  for number in 0..each(0, 1, 2000) { day.rafts["B1.{number}"] = raft("Brais", "Bueu") }
  last.accounts["Ana"].owed_kg = most
  expected.accounts["Ana"] = Account { owed_kg: most, carried_kg: most }
  expect start_season(day, last) == expected
  expect plan_day(day, expected).tomorrow.accounts["Ana"]
    == Account { sold_kg: 4000, owed_kg: most - 1000, carried_kg: most }
}

fn modeled_start(day: Day, last: Standing) -> Standing {
  var accounts = Map<Text, Account>()
  for owner in last.accounts.keys() + day.owners.keys() {
    owed_kg = last.accounts.get(owner)?.owed_kg else 0
    accounts[owner] = Account { owed_kg, carried_kg: owed_kg }
  }

  Standing { ..last, accounts }
}

test "random seasons start as in the plain model, and starting again changes nothing" (seed: u64) {
  var rng = random.new(seed), last = Standing.empty()
  day = random_day(edit rng, 10)
  if rng.below(2) == 0 { last.last_day = date_of(3, 9) }
  for owner in day.owners.keys() + ["Xoán"] {
    if rng.below(4) == 0 { continue }
    last.accounts[owner] = random_account(edit rng, sold: 40, declined: 10, owed: 40)
  }

  fresh = start_season(day, last)
  expect fresh == modeled_start(day, last)
  expect start_season(day, fresh) == fresh
  expect plan_day(day, fresh).tomorrow.last_day == day.date
}

test "if level owners keep their rafts, a new season changes none of their turns" (seed: u64) {
  var rng = random.new(seed), running = Standing.empty()
  day = random_day(edit rng, 10)
  for owner, _ in day.owners {
    share_kg = 20 * day.rafts.count((_, each) => each.owner == owner)
    owed_kg = rng.below(2) * rng.below(share_kg + 1)
    running.accounts[owner] = Account { sold_kg: share_kg - owed_kg, owed_kg }
  }

  var fresh = start_season(day, running)
  for date in 10..20 {
    today = Day { ..day, date: date_of(3, date) }
    (plan, fresh_plan) = (plan_day(today, running), plan_day(today, fresh))
    expect fresh_plan.list == plan.list
    (running, fresh) = (plan.tomorrow, fresh_plan.tomorrow)
  }
}
