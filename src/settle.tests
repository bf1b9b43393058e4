import ./day { Decline }
import ./landing { Why }
import ./plan { WrongStanding }
import ./samples { closed, march, order, raft, sample_day, sold, weighed }
import ./standing { TooManyKilograms }

fn account(day: Day, morning: Standing, owner: Str, weighings: List<Weighing>) -> Account {
  settle_day(day, morning, weighings).tomorrow.accounts[owner]
}

// Ana is first in line, and is listed for all of the sample day's order.
fn ana_owed(kg: Kg) -> Standing {
  var standing = sold(brais: 50_000, carme: 50_000)
  standing.accounts["Ana"].owed_kg = kg
  standing
}

test "landing the list gives the plan's standing, and keeps an unlisted owner's account" {
  day = Day { ..sample_day(8000), closures: [closed("Cangas")] }
  var morning = sold()
  morning.accounts["Xoán"] = Account { sold_kg: 7, owed_kg: 9 }
  settlement = settle_day(day, morning, [weighed("C1", 4000), weighed("B1", 4000)])
  expect settlement.tomorrow == plan_day(day, morning).tomorrow
  expect settlement.lost_kg == Map.of_pairs([("Ana", 4000)])
}

test "what's landed is sold, even if it's unlisted, tiny, or beyond the order, boat and stock" {
  weighings = [weighed("A1", 150_000), weighed("C1", 1)]
  expect settle_day(sample_day(), sold(), weighings).tomorrow.accounts
    == sold(ana: 150_000, carme: 1).accounts
}

test "a shortfall is declined, unless it has a why" {
  expect account(sample_day(), sold(), "Ana", [weighed("A1", 2500)])
    == Account { sold_kg: 2500, declined_kg: 1500 }
  expect account(sample_day(), sold(), "Ana", [weighed("A1", 2500, each(Why.all))])
    == Account { sold_kg: 2500 }
}

test "extra kilograms on one order don't make up for a shortfall on another" {
  var day = sample_day()
  day.orders["second"] = order(500)
  weighings: List<Weighing> = [weighed("A1", 0), Weighing { order: "second", raft: "A1", kg: 4000 }]
  expect account(day, sold(), "Ana", weighings) == Account { sold_kg: 4000, declined_kg: 4000 }
}

// Ana's list is 1,000 kg of catch-up and 3,000 kg of ordinary load.
test "what's landed counts first as the listed catch-up, and no more of it pays a debt" {
  (kg, owed_kg) = each((0, 5000), (400, 4600), (1000, 4000), (2000, 4000), (9000, 4000))
  expect account(sample_day(), ana_owed(5000), "Ana", [weighed("A1", kg, :buyer)])
    == Account { sold_kg: kg, owed_kg }
}

test "catch-up that doesn't come is declined, and still comes off what's owed" {
  expect account(sample_day(), ana_owed(5000), "Ana", [weighed("A1", 400)])
    == Account { sold_kg: 400, declined_kg: 3600, owed_kg: 4000 }
}

test "catch-up that was rounded up takes off no more than the plan did" {
  (kg, owed_kg) = each((100, 200), (300, 0), (800, 0))
  expect account(sample_day(), ana_owed(300), "Ana", [weighed("A1", kg, :closure)])
    == Account { sold_kg: kg, owed_kg }
}

test "the plan's declines stand and need no weighing, even if the owner then lands something" {
  day = Day { ..sample_day(), declines: [Decline { owner: "Ana" }] }
  declined = Account { declined_kg: 1000, owed_kg: 4000 }
  expect account(day, ana_owed(5000), "Ana", [weighed("B1", 4000)]) == declined
  expect account(day, ana_owed(5000), "Ana", [weighed("B1", 4000), weighed("A1", 700, :buyer)])
    == Account { ..declined, sold_kg: 700 }
}

test "a standing that already counts the day is refused" {
  weighings = [weighed("A1", 4000)]
  evening = settle_day(sample_day(), sold(), weighings).tomorrow
  expect settle_day(sample_day(), evening, weighings) fails WrongStanding.already_counted(march(10))
}

test "the largest total is settled exactly, and a larger one is refused" {
  largest = (1 << 53) - 1
  expect account(sample_day(), sold(carme: 1), "Ana", [weighed("A1", largest)]).sold_kg == largest
  expect settle_day(sample_day(), sold(carme: 1), [
    weighed("A1", 0),
    weighed("C1", largest),
  ]) fails TooManyKilograms {}
}
