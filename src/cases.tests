// The cases that came with the request for `settle`, run through the real main.
import server/scenarios { CommandResult, run_command, write_file }
import ./day { Closure, Day, Kg, Order, Owner, Percent, PositiveKg, Raft }
import ./tests/samples { date_of, day_of, order, raft, standing_of, with_closed }
import ./tests/tool { Files, output_of, refusal, with_tool }

fn four_owners() -> Day {
  rafts: List<(Text, Raft)> = [
    ("Rosa", raft("Ana", "Cangas F", stock_kg: 8000)),
    ("Lua", raft("Ana", "Cangas F", stock_kg: 7000)),
    ("Ons", raft("Brais", "Bueu B", stock_kg: 20_000)),
    ("Faro", raft("Carme", "Bueu B", stock_kg: 20_000)),
    ("Salvora", raft("Dora", "Bueu B", stock_kg: 20_000)),
  ]
  day_of(date_of(3, 31), rafts, [("101", order(16_000))])
}

fn a_raft_each(catch_up_percent: Percent, orders: List<(Text, Order)>) -> Day {
  rafts: List<(Text, Raft)> = [
    ("Rosa", raft("Ana", "Cangas F", stock_kg: 30_000)),
    ("Ons", raft("Brais", "Bueu B", stock_kg: 30_000)),
    ("Faro", raft("Carme", "Bueu B", stock_kg: 30_000)),
  ]
  Day { ..day_of(date_of(3, 31), rafts, orders, boat_kg: 6000), catch_up_percent }
}

fn uneven_rafts() -> Day {
  rafts: List<(Text, Raft)> = [
    ("Rosa", raft("Ana", "Cangas F", stock_kg: 20_000)),
    ("Lua", raft("Ana", "Cangas F", stock_kg: 20_000)),
    ("Ons", raft("Brais", "Bueu B", stock_kg: 20_000)),
    ("Ons II", raft("Brais", "Bueu B", stock_kg: 9000)),
    ("Ons III", raft("Brais", "Bueu B", stock_kg: 9000)),
    ("Faro", raft("Carme", "Bueu B", stock_kg: 20_000)),
  ]
  day_of(date_of(3, 31), rafts, [("104", order(6000))], boat_kg: 6000)
}

fn market(kg: PositiveKg) -> Order { Order { ..order(kg), buyer: "Market" } }

const settling = "settle day --standing standing --landed landed"
const settling_and_saving = "{settling} --save evening --next next"

test "light, heavy and unlisted boats are settled, and tomorrow starts from that" with scenarios {
  day = four_owners()
  standing = standing_of([0, 1000, 2000, 9000], last_day: date_of(3, 30))
  landed: List<Text> = [
    `{"order": "101", "raft": "Ons", "kg": 3900}`,
    `{"order": "101", "raft": "Rosa", "kg": 4100}`,
    `{"order": "101", "raft": "Faro", "kg": 0}`,
    `{"order": "101", "raft": "Rosa", "kg": 4050}`,
    `{"order": "101", "raft": "Salvora", "kg": 1200}`,
  ]
  with_tool(Files { day, standing, landed }, () => {
    expect output_of(settling_and_saving) == """
      Landings for 2027-03-31
      Order  Buyer    Owner  Short     Listed  Landed
      101    Cannery  Brais  declined    4000    3900
      101    Cannery  Ana    -           8000    8150
      101    Cannery  Carme  declined    4000       0
      101    Cannery  Dora   -              0    1200

      Standing for tomorrow, next in line first
      Owner  Rafts   Sold  Declined  Owed  Per raft
      Ana        2   8150         0     0      4075
      Brais      1   4900       100     0      5000
      Carme      1   2000      4000     0      6000
      Dora       1  10200         0     0     10200

      """
    expect output_of("plan next --standing evening") == """
      Harvest list for 2027-04-01
      (none)

      Standing for tomorrow, next in line first
      Owner  Rafts   Sold  Declined  Owed  Per raft
      Ana        2   8150         0     0      4075
      Brais      1   4900       100     0      5000
      Carme      1   2000      4000     0      6000
      Dora       1  10200         0     0     10200

      """
  })
}

test "catch-up is landed first, and what's declined of it is still paid" with scenarios {
  day = a_raft_each(45, [("102", order(20_000))])
  standing = standing_of([0, 1000, 2000], owed: [3000, 3000, 5000], last_day: date_of(3, 30))
  landed: List<Text> = [
    `{"order": "102", "raft": "Rosa", "kg": 2000}`,
    `{"order": "102", "raft": "Rosa", "kg": 0, "why": "buyer"}`,
    `{"order": "102", "raft": "Ons", "kg": 1000}`,
    `{"order": "102", "raft": "Faro", "kg": 3400}`,
  ]
  with_tool(Files { day, standing, landed }, () => {
    expect output_of(settling_and_saving) == """
      Landings for 2027-03-31
      Order  Buyer    Owner  Short     Listed  Landed
      102    Cannery  Ana    buyer       9000    2000
      102    Cannery  Brais  declined    8000    1000
      102    Cannery  Carme  -           3000    3400

      Standing for tomorrow, next in line first
      Owner  Rafts  Sold  Declined  Owed  Per raft
      Ana        1  2000         0  1000      3000
      Carme      1  5400         0  2000      7400
      Brais      1  2000      7000     0      9000

      """
  })
}

test "a rounded-up catch-up load pays what was landed, up to the debt" with scenarios {
  day = a_raft_each(50, [("103", market(9000))])
  standing = standing_of([4000, 5000, 0], owed: [500, 500], last_day: date_of(3, 30))
  landed: List<Text> = [
    `{"order": "103", "raft": "Rosa", "kg": 300, "why": "closure"}`,
    `{"order": "103", "raft": "Ons", "kg": 800, "why": "closure"}`,
    `{"order": "103", "raft": "Faro", "kg": 6000, "why": "buyer"}`,
  ]
  with_tool(Files { day, standing, landed }, () => {
    expect output_of(settling_and_saving) == """
      Landings for 2027-03-31
      Order  Buyer   Owner  Short    Listed  Landed
      103    Market  Ana    closure    1500     300
      103    Market  Brais  closure    1500     800
      103    Market  Carme  -          6000    6000

      Standing for tomorrow, next in line first
      Owner  Rafts  Sold  Declined  Owed  Per raft
      Ana        1  4300         0   200      4500
      Brais      1  5800         0     0      5800
      Carme      1  6000         0     0      6000

      """
  })
}

test "a canceled load cuts the turn that was lost to it" with scenarios {
  day = with_closed(uneven_rafts(), "Cangas F")
  standing = standing_of([0, 3000, 9000], last_day: date_of(3, 30))
  landed: List<Text> = [`{"order": "104", "raft": "Ons", "kg": 1000, "why": "buyer"}`]
  with_tool(Files { day, standing, landed }, () => {
    expect output_of(settling_and_saving) == """
      Landings for 2027-03-31
      Order  Buyer    Owner  Short  Listed  Landed
      104    Cannery  Brais  buyer    6000    1000

      Turns lost to closures
      Owner   kg
      Ana    666

      Standing for tomorrow, next in line first
      Owner  Rafts  Sold  Declined  Owed  Per raft
      Ana        2     0         0   666       333
      Brais      3  4000         0     0      1333
      Carme      1  9000         0     0      9000

      """
  })
}

test "catch-up that's given back doesn't move the line" with scenarios {
  day = with_closed(a_raft_each(25, [("105", market(2000)), ("106", order(6000))]), "Cangas F")
  standing = standing_of([0, 1000, 8000], owed: [0, 0, 2000], last_day: date_of(3, 30))
  landed: List<Text> = [
    `{"order": "105", "raft": "Faro", "kg": 0, "why": "buyer"}`,
    `{"order": "106", "raft": "Ons", "kg": 2500}`,
  ]
  with_tool(Files { day, standing, landed }, () => {
    expect output_of(settling_and_saving) == """
      Landings for 2027-03-31
      Order  Buyer    Owner  Short     Listed  Landed
      105    Market   Carme  buyer       2000       0
      106    Cannery  Brais  declined    6000    2500

      Turns lost to closures
      Owner    kg
      Ana    6000

      Standing for tomorrow, next in line first
      Owner  Rafts  Sold  Declined  Owed  Per raft
      Ana        1     0         0  6000      6000
      Brais      1  3500      3500     0      7000
      Carme      1  8000         0  2000     10000

      """
  })
}

test "a listed owner with no weighing is refused" with scenarios {
  day = four_owners()
  standing = standing_of([0, 1000, 2000, 9000], last_day: date_of(3, 30))
  landed: List<Text> = [
    `{"order": "101", "raft": "Rosa", "kg": 4000}`,
    `{"order": "101", "raft": "Lua", "kg": 4000}`,
    `{"order": "101", "raft": "Ons", "kg": 4000}`,
  ]
  with_tool(Files { day, standing, landed }, () => {
    expect run_command(settling_and_saving)
      == refusal(2, `"Carme" has no weighing for order "101": enter one, even if 0`)
  })
}

test "a weighing from closed waters is refused" with scenarios {
  day = with_closed(uneven_rafts(), "Cangas F")
  standing = standing_of([0, 3000, 9000], last_day: date_of(3, 30))
  landed: List<Text> = [
    `{"order": "104", "raft": "Ons", "kg": 4000}`,
    `{"order": "104", "raft": "Lua", "kg": 2000}`,
  ]
  with_tool(Files { day, standing, landed }, () => {
    expect run_command(settling_and_saving) == refusal(2, `"Lua" is in closed waters`)
  })
}
