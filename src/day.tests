import ./tests/samples { date_of, raft, sample_day, with_closed }

test "a closure covers its first and last days, and only its own zone" {
  date = each(8..=13)
  closures: List<Closure> = [
    Closure { zone: "Cangas", from: date_of(3, 10), through: date_of(3, 12) },
  ]
  day = Day { ..sample_day(), date: date_of(3, date), closures }
  expect day.closed_zones().has("Cangas") == (10 <= date <= 12)
  expect not day.closed_zones().has("Bueu")
}

test "a closure with no end outlasts one that has been lifted" {
  lifted = Closure { zone: "Cangas", from: date_of(3, 2), through: date_of(3, 3) }
  date = Date.of(9999, 12, 31) else panic("that's a date")
  day = with_closed(Day { ..sample_day(), date, closures: [lifted] }, "Cangas")
  expect day.closed_zones().has("Cangas")
}

test "larger mussels meet a smaller grade" {
  expect Grade.all.filter(grade => grade.meets(:large)) == [:large, :extra]
  expect Grade.all.all(grade => grade.meets(:small))
}

test "a misspelled zone is refused, in a closure or a raft" {
  var day = sample_day()
  day.check()
  expect with_closed(day, "cangas").check() fails :unknown_zone("cangas")

  day.rafts["A1"] = raft("Ana", "Canjas")
  expect day.check() fails :unknown_zone("Canjas")
}

test "a raft or a decline needs a listed owner" {
  var day = sample_day()
  expect Day { ..day, declines: [Decline { owner: "Uxía" }] }.check() fails :unknown_owner("Uxía")

  day.rafts["X1"] = raft("Xoán", "Bueu")
  expect day.check() fails :unknown_owner("Xoán")
}

test "a name can't be listed in two spellings" {
  var day = sample_day()
  expect Day { ..day, zones: ["Cangas", "Bueu", "BUEU"] }.check() fails :repeated_name("BUEU")

  day.rafts["a1 "] = raft("Ana", "Cangas")
  expect day.check() fails :repeated_name("a1 ")
}

test "a closure that ends before it begins is refused" {
  backward = Closure { zone: "Bueu", from: date_of(3, 12), through: date_of(3, 9) }
  expect Day { ..sample_day(), closures: [backward] }.check() fails :backward_closure("Bueu")
}
