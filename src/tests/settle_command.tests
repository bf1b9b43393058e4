// Runs `settle` through the real main.
import json
import server/scenarios { CommandResult, check_all_or_nothing, read_file, run_command }
import ../day { Day, Order, Percent, Raft }
import ../next_day { next_day }
import ../report { landings_report }
import ../settle { settle_day }
import ./samples { date_of, day_of, order, raft, sample_day, standing_of, weighed, with_closed }
import ./tool { Files, closure_and_decline, output_of, refusal, replace_in_file, saved, with_tool }

const settling = "settle day --standing standing --landed landed"
const settling_and_saving = "{settling} --save evening --next next"

test "settle prints and saves what the library returns, in place of the plan's" with scenarios {
  settlement = settle_day(sample_day(), standing_of([1, 0, 0]), [weighed("B1", 2500, :buyer)])
  with_tool(Files {}, () => {
    expect run_command("plan day --standing standing --save evening").exit_code == 0
    for _ in 0..2 {
      expect run_command("{settling} --save evening")
        == CommandResult { stdout: landings_report(sample_day(), settlement) }
      expect saved("evening") == settlement.tomorrow
    }

    expect run_command("settle day --standing evening --landed landed")
      == refusal(2, "the standing already counts the harvest of 2027-03-10")
  })
}

fn four_owners() -> Day {
  rafts: List<(Text, Raft)> = [
    ("Rosa", raft("Ana", "Cangas F", stock_kg: 8000)),
    ("Lua", raft("Ana", "Cangas F", stock_kg: 7000)),
    ("Ons", raft("Brais", "Bueu B", stock_kg: 20_000)),
    ("Faro", raft("Carme", "Bueu B", stock_kg: 20_000)),
    ("Salvora", raft("Dora", "Bueu B", stock_kg: 20_000)),
  ]
  day_of(date_of(3, 31), rafts, [("101", order(16_000))])
}

fn large_boats(catch_up_percent: Percent, orders: List<(Text, Order)>) -> Day {
  rafts: List<(Text, Raft)> = [
    ("Rosa", raft("Ana", "Cangas F", stock_kg: 30_000)),
    ("Ons", raft("Brais", "Bueu B", stock_kg: 30_000)),
    ("Faro", raft("Carme", "Bueu B", stock_kg: 30_000)),
  ]
  Day { ..day_of(date_of(3, 31), rafts, orders, boat_kg: 6000), catch_up_percent }
}

fn uneven_rafts() -> Day {
  rafts: List<(Text, Raft)> = [
    ("Rosa", raft("Ana", "Cangas F", stock_kg: 20_000)),
    ("Lua", raft("Ana", "Cangas F", stock_kg: 20_000)),
    ("Ons", raft("Brais", "Bueu B", stock_kg: 20_000)),
    ("Ons II", raft("Brais", "Bueu B", stock_kg: 9000)),
    ("Ons III", raft("Brais", "Bueu B", stock_kg: 9000)),
    ("Faro", raft("Carme", "Bueu B", stock_kg: 20_000)),
  ]
  day_of(date_of(3, 31), rafts, [("104", order(6000))], boat_kg: 6000)
}

test "light, heavy and unlisted boats are settled, and tomorrow starts from that" with scenarios {
  day = four_owners()
  standing = standing_of([0, 1000, 2000, 9000], last_day: date_of(3, 30))
  landed: List<Text> = [
    `{"order": "101", "raft": "Ons", "kg": 3900}`,
    `{"order": "101", "raft": "Rosa", "kg": 4100}`,
    `{"order": "101", "raft": "Faro", "kg": 0}`,
    `{"order": "101", "raft": "Rosa", "kg": 4050}`,
    `{"order": "101", "raft": "Salvora", "kg": 1200}`,
  ]
  with_tool(Files { day, standing, landed }, () => {
    expect output_of(settling_and_saving) == """
      Landings for 2027-03-31
      Order  Buyer    Owner  Short     Listed  Landed
      101    Cannery  Brais  declined    4000    3900
      101    Cannery  Ana    -           8000    8150
      101    Cannery  Carme  declined    4000       0
      101    Cannery  Dora   -              0    1200

      Standing for tomorrow, next in line first
      Owner  Rafts   Sold  Declined  Owed  Per raft
      Ana        2   8150         0     0      4075
      Brais      1   4900       100     0      5000
      Carme      1   2000      4000     0      6000
      Dora       1  10200         0     0     10200

      """
    expect output_of("plan next --standing evening") == """
      Harvest list for 2027-04-01
      (none)

      Standing for tomorrow, next in line first
      Owner  Rafts   Sold  Declined  Owed  Per raft
      Ana        2   8150         0     0      4075
      Brais      1   4900       100     0      5000
      Carme      1   2000      4000     0      6000
      Dora       1  10200         0     0     10200

      """
  })
}

test "catch-up is landed first, and what's declined of it is still paid" with scenarios {
  day = large_boats(45, [("102", order(20_000))])
  standing = standing_of([0, 1000, 2000], owed: [3000, 3000, 5000], last_day: date_of(3, 30))
  landed: List<Text> = [
    `{"order": "102", "raft": "Rosa", "kg": 2000}`,
    `{"order": "102", "raft": "Rosa", "kg": 0, "why": "buyer"}`,
    `{"order": "102", "raft": "Ons", "kg": 1000}`,
    `{"order": "102", "raft": "Faro", "kg": 3400}`,
  ]
  with_tool(Files { day, standing, landed }, () => {
    expect output_of(settling_and_saving) == """
      Landings for 2027-03-31
      Order  Buyer    Owner  Short     Listed  Landed
      102    Cannery  Ana    buyer       9000    2000
      102    Cannery  Brais  declined    8000    1000
      102    Cannery  Carme  -           3000    3400

      Standing for tomorrow, next in line first
      Owner  Rafts  Sold  Declined  Owed  Per raft
      Ana        1  2000         0  1000      3000
      Carme      1  5400         0  2000      7400
      Brais      1  2000      7000     0      9000

      """
  })
}

test "a rounded-up catch-up load pays what was landed, up to the debt" with scenarios {
  day = large_boats(50, [("103", order(9000, buyer: "Market"))])
  standing = standing_of([4000, 5000, 0], owed: [500, 500], last_day: date_of(3, 30))
  landed: List<Text> = [
    `{"order": "103", "raft": "Rosa", "kg": 300, "why": "closure"}`,
    `{"order": "103", "raft": "Ons", "kg": 800, "why": "closure"}`,
    `{"order": "103", "raft": "Faro", "kg": 6000, "why": "buyer"}`,
  ]
  with_tool(Files { day, standing, landed }, () => {
    expect output_of(settling_and_saving) == """
      Landings for 2027-03-31
      Order  Buyer   Owner  Short    Listed  Landed
      103    Market  Ana    closure    1500     300
      103    Market  Brais  closure    1500     800
      103    Market  Carme  -          6000    6000

      Standing for tomorrow, next in line first
      Owner  Rafts  Sold  Declined  Owed  Per raft
      Ana        1  4300         0   200      4500
      Brais      1  5800         0     0      5800
      Carme      1  6000         0     0      6000

      """
  })
}

test "a canceled load cuts the turn that was lost to it" with scenarios {
  day = with_closed(uneven_rafts(), "Cangas F")
  standing = standing_of([0, 3000, 9000], last_day: date_of(3, 30))
  landed: List<Text> = [`{"order": "104", "raft": "Ons", "kg": 1000, "why": "buyer"}`]
  with_tool(Files { day, standing, landed }, () => {
    expect output_of(settling_and_saving) == """
      Landings for 2027-03-31
      Order  Buyer    Owner  Short  Listed  Landed
      104    Cannery  Brais  buyer    6000    1000

      Turns lost to closures
      Owner   kg
      Ana    666

      Standing for tomorrow, next in line first
      Owner  Rafts  Sold  Declined  Owed  Per raft
      Ana        2     0         0   666       333
      Brais      3  4000         0     0      1333
      Carme      1  9000         0     0      9000

      """
  })
}

test "catch-up that's given back doesn't move the line" with scenarios {
  day = with_closed(
    large_boats(25, [("105", order(2000, buyer: "Market")), ("106", order(6000))]),
    "Cangas F",
  )
  standing = standing_of([0, 1000, 8000], owed: [0, 0, 2000], last_day: date_of(3, 30))
  landed: List<Text> = [
    `{"order": "105", "raft": "Faro", "kg": 0, "why": "buyer"}`,
    `{"order": "106", "raft": "Ons", "kg": 2500}`,
  ]
  with_tool(Files { day, standing, landed }, () => {
    expect output_of(settling_and_saving) == """
      Landings for 2027-03-31
      Order  Buyer    Owner  Short     Listed  Landed
      105    Market   Carme  buyer       2000       0
      106    Cannery  Brais  declined    6000    2500

      Turns lost to closures
      Owner    kg
      Ana    6000

      Standing for tomorrow, next in line first
      Owner  Rafts  Sold  Declined  Owed  Per raft
      Ana        1     0         0  6000      6000
      Brais      1  3500      3500     0      7000
      Carme      1  8000         0  2000     10000

      """
  })
}

test "the plan's declined catch-up stands, while a light load cuts a lost turn" with scenarios {
  with_tool(closure_and_decline(), () => {
    expect output_of(settling) == """
      Landings for 2027-10-04
      Order  Buyer    Owner  Short     Listed  Landed
      708    Cannery  Dora   buyer       4000    2500
      708    Cannery  Carme  declined    5500    5200

      Turns lost to closures
      Owner    kg
      Ana    2500

      Standing for tomorrow, next in line first
      Owner  Rafts  Sold  Declined  Owed  Per raft
      Ana        1     0         0  2500      2500
      Dora       1  5500         0     0      5500
      Brais      1  1000      3000  2000      6000
      Carme      1  7200       300     0      7500

      """
  })
}

test "a listed owner with no weighing is refused" with scenarios {
  day = four_owners()
  standing = standing_of([0, 1000, 2000, 9000], last_day: date_of(3, 30))
  landed: List<Text> = [
    `{"order": "101", "raft": "Rosa", "kg": 4000}`,
    `{"order": "101", "raft": "Lua", "kg": 4000}`,
    `{"order": "101", "raft": "Ons", "kg": 4000}`,
  ]
  with_tool(Files { day, standing, landed }, () => {
    expect run_command(settling_and_saving)
      == refusal(2, `"Carme" has no weighing for order "101": enter one, even if 0`)
  })
}

test "a weighing from closed waters is refused" with scenarios {
  day = with_closed(uneven_rafts(), "Cangas F")
  standing = standing_of([0, 3000, 9000], last_day: date_of(3, 30))
  landed: List<Text> = [
    `{"order": "104", "raft": "Ons", "kg": 4000}`,
    `{"order": "104", "raft": "Lua", "kg": 2000}`,
  ]
  with_tool(Files { day, standing, landed }, () => {
    expect run_command(settling_and_saving) == refusal(2, `"Lua" is in closed waters`)
  })
}

test "a weighing below the order's grade is refused by its raft's name" with scenarios {
  var day = sample_day()
  day.rafts["B1"].grade = :small
  with_tool(Files { day }, () => {
    expect run_command(settling) == refusal(2, `"B1" is below the grade of order "first"`)
  })
}

test "a slip in the weighings is named, and nothing is saved" with scenarios {
  (right, wrong, message) = each(
    ("2500", "-1", "landed: [0].kg: must be 0 to 9007199254740991"),
    ("2500", "2500.5", "landed: [0].kg: must be a whole number"),
    (`"kg": 2500, `, "", "landed: [0].kg: is needed"),
    (`"why"`, `"whi"`, "landed: [0].whi: line 1: the name at column 47 isn't allowed here"),
    ("buyer", "weather", "landed: [0].why: must be buyer or closure"),
    ("first", "last", `"last" isn't one of the orders`),
    ("B1", "B2", `"B2" isn't one of the rafts`),
    ("B1", "C1", `"Brais" has no weighing for order "first": enter one, even if 0`),
    (
      "]",
      `, {"order": "first", "raft": "B1", "kg": 0, "why": "closure"}]`,
      `"Brais" has both "buyer" and "closure" as the why for order "first"`,
    ),
    (
      "]",
      `, {"order": "first", "raft": "A1", "kg": 9007199254740991}]`,
      "a total is too large to keep exactly",
    ),
  )
  with_tool(Files {}, () => {
    replace_in_file("landed", right, wrong)
    expect run_command(settling_and_saving) == refusal(2, message)
    expect read_file("evening") is none and read_file("next") is none
  })
}

test "an option that's given twice uses only the last" with scenarios {
  with_tool(Files {}, () => {
    expect run_command("settle day --standing x --landed x --standing standing --landed landed")
      == run_command(settling)
  })
}

test "settle doesn't replace its inputs" with scenarios {
  input = each("day", "standing", "landed")
  with_tool(Files {}, () => {
    for (option, other) in [("--save", "--next"), ("--next", "--save")] {
      expect run_command("{settling} {option} ./{input} {other} new")
        == refusal(2, "{option} would replace {input}")
      expect read_file("new") is none
    }
  })
}

test "settle's outputs don't replace each other, whether or not the file exists" with scenarios {
  output = each("new", "sales")
  with_tool(each(Files {}, closure_and_decline()), () => {
    before = read_file(output)
    expect run_command("{settling} --save {output} --next ./{output}")
      == refusal(2, "--next would replace {output}")
    expect read_file(output) == before
  })
}

test "--next saves a day that plan takes with the settled standing" with scenarios {
  with_tool(Files {}, () => {
    expect run_command(settling_and_saving).exit_code == 0
    expect json.decode_strict<Day>(read_file("next") else panic("nothing was saved"))
      == next_day(sample_day(), [weighed("B1", 2500)])
    expect run_command("plan next --standing evening").exit_code == 0
  })
}

test "the calendar's last date can be settled, but with --next nothing is saved" with scenarios {
  with_tool(Files {}, () => {
    replace_in_file("day", "2027-03-10", "9999-12-31")
    expect run_command(settling_and_saving) == refusal(2, "the calendar has no next date")
    expect read_file("evening") is none

    // A wrong output is named first.
    expect run_command("{settling} --next day") == refusal(2, "--next would replace day")
    expect run_command(settling).exit_code == 0
  })
}

test "an output that can't be saved exits with 3 and prints no report" with scenarios {
  option = each("--save", "--next")
  with_tool(Files {}, () => {
    expect run_command("{settling} {option} missing/new")
      == refusal(3, `"missing/new": no such file or folder`)
  })
}

test "whatever fails, each of settle's outputs is saved whole or not at all" with scenarios {
  option = each("--save", "--next")
  with_tool(Files {}, () => check_all_or_nothing("{settling} {option} new"))
}
