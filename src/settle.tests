import ./day { Decline }
import ./landing { Why }
import ./plan { WrongStanding }
import ./standing { Account }
import ./tests/samples {
  date_of, losers, order, raft, sample_day, standing_of, weighed, with_closed,
}

fn account(day: Day, morning: Standing, owner: Str, weighings: List<Weighing>) -> Account {
  settle_day(day, morning, weighings).tomorrow.accounts[owner]
}

// With these sales, Ana is listed for all of the sample day's order.
const ana_first: List<Kg> = [0, 50_000, 50_000]

test "landing the list gives the plan's standing, and keeps an unlisted owner's account" {
  day = with_closed(sample_day(8000), "Cangas")
  var morning = standing_of()
  morning.accounts["Xoán"] = Account { sold_kg: 7, owed_kg: 9 }
  settlement = settle_day(day, morning, [weighed("C1", 4000), weighed("B1", 4000)])
  expect settlement.tomorrow == plan_day(day, morning).tomorrow
  expect settlement.lost_kg == Map.of_pairs([("Ana", 4000)])
}

test "what's landed is sold, even if it's unlisted, tiny, or beyond the order, boat and stock" {
  weighings = [weighed("A1", 150_000), weighed("C1", 1)]
  expect settle_day(sample_day(), standing_of(), weighings).tomorrow.accounts
    == standing_of([150_000, 0, 1]).accounts
}

test "a shortfall is declined, unless it has a why" {
  expect account(sample_day(), standing_of(), "Ana", [weighed("A1", 2500)])
    == Account { sold_kg: 2500, declined_kg: 1500 }
  expect account(sample_day(), standing_of(), "Ana", [weighed("A1", 2500, each(Why.all))])
    == Account { sold_kg: 2500 }
}

test "extra kilograms on one order don't make up for a shortfall on another" {
  var day = sample_day()
  day.orders["second"] = order(500)
  weighings: List<Weighing> = [weighed("A1", 0), Weighing { order: "second", raft: "A1", kg: 4000 }]
  expect account(day, standing_of(), "Ana", weighings)
    == Account { sold_kg: 4000, declined_kg: 4000 }
}

// Ana's list is 1,000 kg of catch-up and 3,000 kg of ordinary load.
test "what's landed counts first as the listed catch-up, and no more of it pays a debt" {
  (kg, owed_kg) = each((0, 5000), (400, 4600), (1000, 4000), (2000, 4000), (9000, 4000))
  morning = standing_of(ana_first, owed: [5000])
  expect account(sample_day(), morning, "Ana", [weighed("A1", kg, :buyer)])
    == Account { sold_kg: kg, owed_kg }
}

test "catch-up that doesn't come is declined, and still comes off what's owed" {
  expect account(sample_day(), standing_of(ana_first, owed: [5000]), "Ana", [weighed("A1", 400)])
    == Account { sold_kg: 400, declined_kg: 3600, owed_kg: 4000 }
}

test "catch-up that was rounded up takes off no more than the plan did" {
  (kg, owed_kg) = each((100, 200), (300, 0), (800, 0))
  morning = standing_of(ana_first, owed: [300])
  expect account(sample_day(), morning, "Ana", [weighed("A1", kg, :closure)])
    == Account { sold_kg: kg, owed_kg }
}

test "the plan's declines stand and need no weighing, even if the owner then lands something" {
  day = Day { ..sample_day(), declines: [Decline { owner: "Ana" }] }
  declined = Account { declined_kg: 1000, owed_kg: 4000 }
  morning = standing_of(ana_first, owed: [5000])
  expect account(day, morning, "Ana", [weighed("B1", 4000)]) == declined
  expect account(day, morning, "Ana", [weighed("B1", 4000), weighed("A1", 700, :buyer)])
    == Account { ..declined, sold_kg: 700 }
}

test "a standing that already counts the day is refused" {
  weighings = [weighed("A1", 4000)]
  evening = settle_day(sample_day(), standing_of(), weighings).tomorrow
  expect settle_day(sample_day(), evening, weighings) fails WrongStanding.already_counted(
    date_of(3, 10)
  )
}

test "the largest total is settled exactly, and a larger one is refused" {
  largest = (1 << 53) - 1
  expect account(sample_day(), standing_of([0, 0, 1]), "Ana", [weighed("A1", largest)]).sold_kg
    == largest
  expect settle_day(sample_day(), standing_of([0, 0, 1]), [
    weighed("A1", 0),
    weighed("C1", largest),
  ]) fails TooManyKilograms {}
}

// Brais and Carme are listed 4,000 kg each, and Ana loses a turn of 4,000 kg.
const day_with_a_lost_turn: Day = with_closed(sample_day(8000), "Cangas")

test "a lost turn is cut to the least rise of those who gave something back" {
  (brais, carme) = each((1000, 3000), (3000, 1000), (9000, 1000))
  settlement = settle_day(day_with_a_lost_turn, standing_of(), [
    weighed("B1", brais, :buyer),
    weighed("C1", carme, :closure),
  ])
  expect losers(settlement.lost_kg) == "Ana 1000"
  expect settlement.tomorrow.accounts["Ana"] == Account { owed_kg: 1000 }
}

test "one load that's given back whole strikes off the day's lost turns, and no older debt" {
  morning = standing_of([0, 700, 700], owed: [700])
  settlement =
    settle_day(day_with_a_lost_turn, morning, [weighed("B1", 4000), weighed("C1", 0, :buyer)])
  expect losers(settlement.lost_kg) == ""
  expect settlement.tomorrow.accounts["Ana"] == Account { owed_kg: 700 }
}

test "a declined shortfall doesn't move the line back, and extra kilograms don't move it on" {
  weighings = [weighed("B1", each(0, 9000)), weighed("C1", each(0, 9000))]
  expect losers(settle_day(day_with_a_lost_turn, standing_of(), weighings).lost_kg) == "Ana 4000"
}

test "the limit is the exact rise per raft times the closed owner's rafts, rounded down once" {
  var day = with_closed(sample_day(), "Cangas")
  for name in ["B2", "B3"] { day.rafts[name] = raft("Brais", "Bueu") }
  weighings = [weighed("B1", 1000, :buyer)]
  day.rafts["A2"] = raft("Ana", "Cangas")
  expect losers(settle_day(day, standing_of([0, 0, 9000]), weighings).lost_kg) == "Ana 666"
  day.rafts["A3"] = raft("Ana", "Cangas")
  expect losers(settle_day(day, standing_of([0, 0, 9000]), weighings).lost_kg) == "Ana 1000"
}

test "a debt stops at 0 if today's catch-up paid for a turn that's struck off" {
  // Ana loses 8,000 kg on the large order, and makes up 2,000 kg of it from her open raft.
  var day = with_closed(sample_day(), "Cangas")
  day.rafts["A1"].grade = :large
  day.rafts["A2"] = raft("Ana", "Bueu")
  day.rafts["B1"].grade = :large
  day.orders["large"] = order(4000, :large)
  morning = standing_of([0, 0, 50_000])
  expect plan_day(day, morning).tomorrow.accounts["Ana"].owed_kg == 6000
  settlement = settle_day(day, morning, [
    Weighing { order: "large", raft: "B1", kg: 500, why: :buyer },
    weighed("A2", 4000),
  ])
  expect losers(settlement.lost_kg) == "Ana 1000"
  expect settlement.tomorrow.accounts["Ana"] == Account { sold_kg: 4000 }
}
