import ./tests/samples { order, raft, sample_day, weighed, with_closed }

const anas_loads: List<Load> = [
  Load { order: "first", owner: "Ana", raft: "A1", kg: 1000, turn: :catch_up },
  Load { order: "first", owner: "Ana", raft: "A1", kg: 3000, turn: :ordinary },
]

test "each order and owner is totaled over their rafts, in the order of their first weighing" {
  var day = sample_day()
  day.rafts["A2"] = raft("Ana", "Bueu", :large)
  day.orders["second"] = order(1000)
  weighings = [
    weighed("C1", 7),
    weighed("A2", 500, :buyer),
    Weighing { order: "second", raft: "A1", kg: 0, why: :closure },
    weighed("A1", 2000),
  ]
  expect tally(day, anas_loads, weighings) == [
    Landing { order: "first", owner: "Carme", landed_kg: 7 },
    Landing {
      order: "first",
      owner: "Ana",
      listed_kg: 4000,
      listed_catch_up_kg: 1000,
      landed_kg: 2500,
      why: :buyer,
    },
    Landing { order: "second", owner: "Ana", why: :closure },
  ]
}

test "a listed order and owner needs a weighing of its own" {
  var day = sample_day()
  day.orders["second"] = order(1000)
  others = [weighed("B1", 4000), Weighing { order: "second", raft: "A1", kg: 4000 }]
  expect tally(day, anas_loads, others) fails BadWeighing.missing("first", "Ana")
}

test "an unknown order or raft is refused" {
  expect tally(
    sample_day(),
    [],
    [Weighing { order: "First", raft: "A1", kg: 1 }],
  ) fails BadWeighing.unknown_order("First")
  expect tally(sample_day(), [], [weighed("a1", 1)]) fails BadWeighing.unknown_raft("a1")
}

test "a weighing from closed waters or below the grade is refused, even if nothing came" {
  var day = with_closed(sample_day(), "Cangas")
  day.rafts["B1"].grade = :small
  kg = each(0, 4000)
  expect tally(day, [], [weighed("A1", kg, :closure)]) fails BadWeighing.closed_waters("A1")
  expect tally(day, [], [weighed("B1", kg)]) fails BadWeighing.below_grade("B1", "first")
}

test "a why may be repeated, but both kinds are refused, even if nothing is short" {
  weighings: List<Weighing> = [weighed("A1", 4000, :buyer), weighed("A1", 0)]
  expect tally(sample_day(), anas_loads, weighings + [weighed("A1", 0, :buyer)])[0].why == :buyer
  expect tally(
    sample_day(),
    anas_loads,
    weighings + [weighed("A1", 0, :closure)],
  ) fails BadWeighing.both_whys("first", "Ana")
}

test "a total that's too large is refused" {
  expect tally(
    sample_day(),
    [],
    [weighed("A1", 1 << 52), weighed("A1", 1 << 52)],
  ) fails TooManyKilograms {}
}
