import time { Date }
import ./day { Decline }
import ./tests/samples { date_of, sample_day, weighed, with_closed }

test "the next day has no orders or declines, each raft's stock less what it landed, and all else" {
  var day = Day {
    ..with_closed(sample_day(8000), "Cangas"),
    date: date_of(3, 31),
    declines: [Decline { owner: "Brais" }],
  }

  day.owners["Carme"].daily_kg = 9000
  var next = Day { ..day, date: date_of(4, 1), orders: Map(), declines: [] }
  next.rafts["B1"].stock_kg = 0
  next.rafts["C1"].stock_kg = 95_500
  weighings = [weighed("C1", 4000), weighed("B1", 100_001), weighed("C1", 500, :closure)]
  expect next_day(day, weighings) == next
}

test "there's no next day for an unknown raft, or after the calendar's last date" {
  expect next_day(sample_day(), [weighed("Z1", 1)]) fails BadWeighing.unknown_raft("Z1")
  last = Day { ..sample_day(), date: Date { year: 9999, month: 12, day: 31 } }
  expect next_day(last, []) fails NoNextDate {}
}
