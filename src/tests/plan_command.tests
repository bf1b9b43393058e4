// Runs `plan` through the real main.
import json
import server/scenarios { CommandResult, check_all_or_nothing, read_file, run_command, write_file }
import ../day { Decline, Owner, Raft }
import ../plan { Plan, plan_day }
import ../report { report }
import ./samples {
  date_of, day_for_owners, day_of, one_raft_each, order, raft, sample_day, standing_of,
}
import ./tool { Files, closure_and_decline, output_of, refusal, replace_in_file, saved, with_tool }

const planning = "plan day --standing standing"

test "plan prints and saves what the library returns, however often it's run" with scenarios {
  plan = plan_day(sample_day(), standing_of([1, 0, 0]))
  with_tool(Files {}, () => {
    for _ in 0..2 {
      expect run_command("{planning} --save next")
        == CommandResult { stdout: report(sample_day(), plan) }
      expect saved("next") == plan.tomorrow
    }

    expect json.decode<Plan>(run_command("{planning} --json").stdout) == plan
    expect run_command("plan day --standing next")
      == refusal(2, "the standing already counts the harvest of 2027-03-10")
  })
}

test "a day is planned from past sales, by grade, with a decline and unfilled orders"
    with scenarios {
  rafts: List<(Text, Raft)> = [
    ("Rosa", raft("Ana", "Cangas F", stock_kg: 5000)),
    ("Lua", raft("Ana", "Cangas F", stock_kg: 6000)),
    ("Sol", raft("Ana", "Cangas F", :large, 9000)),
    ("Ons", raft("Brais", "Bueu B", :large, 20_000)),
    ("Faro", raft("Carme", "Bueu B", stock_kg: 20_000)),
  ]
  var day = day_of(date_of(10, 4), rafts, [
    ("701", order(12_500)),
    ("702", order(3000, :large, "Market")),
    ("703", order(2000, :extra, "Export")),
    ("704", order(900, :small, "Tavern")),
  ])
  day.declines.push(Decline { owner: "Brais", after_loads: 1 })
  sales: List<Text> = [
    `{"owner": "Ana", "kg": 2000}`,
    `{"owner": "Brais", "kg": 0}`,
    `{"owner": "Carme", "kg": 5000}`,
    `{"owner": "Ana", "kg": 1000}`,
  ]
  with_tool(Files { day, sales }, () => {
    expect run_command("sales sales --save opening") == CommandResult {}
    expect saved("opening") == standing_of([3000, 0, 5000])
    expect output_of("plan day --standing opening") == """
      Harvest list for 2027-10-04
      Order  Buyer    Owner  Raft  Zone      Grade   Turn        kg
      702    Market   Brais  Ons   Bueu B    large   ordinary  3000
      701    Cannery  Ana    Lua   Cangas F  medium  ordinary  4000
      701    Cannery  Ana    Rosa  Cangas F  medium  ordinary  4000
      701    Cannery  Ana    Lua   Cangas F  medium  ordinary  2000
      701    Cannery  Ana    Sol   Cangas F  large   ordinary  2500

      Declined
      Order  Buyer    Owner  Raft  Zone    Grade  Turn        kg
      701    Cannery  Brais  Ons   Bueu B  large  ordinary  3000

      Unfilled
      Order  Buyer   Grade    kg
      703    Export  extra  2000
      704    Tavern  small   900

      Standing for tomorrow, next in line first
      Owner  Rafts   Sold  Declined  Owed  Per raft
      Carme      1   5000         0     0      5000
      Ana        3  15500         0     0      5166
      Brais      1   3000      3000     0      6000

      """
  })
}

test "--json prints the list and tomorrow's standing, with every amount" with scenarios {
  with_tool(closure_and_decline(), () => {
    expect output_of("{planning} --json") == """
      \{
        "list": \{
          "loads": [
            \{
              "order": "708",
              "owner": "Carme",
              "raft": "Faro",
              "kg": 1500,
              "turn": "catch_up"
            },
            \{
              "order": "708",
              "owner": "Dora",
              "raft": "Udra",
              "kg": 4000,
              "turn": "ordinary"
            },
            \{
              "order": "708",
              "owner": "Carme",
              "raft": "Faro",
              "kg": 4000,
              "turn": "ordinary"
            }
          ],
          "declined": [
            \{
              "order": "708",
              "owner": "Brais",
              "raft": "Ons",
              "kg": 3000,
              "turn": "catch_up"
            }
          ],
          "lost_kg": \{
            "Ana": 4000
          },
          "unfilled_kg": \{
            "709": 2500
          }
        },
        "tomorrow": \{
          "last_day": "2027-10-04",
          "accounts": \{
            "Ana": \{
              "sold_kg": 0,
              "declined_kg": 0,
              "owed_kg": 4000,
              "carried_kg": 0
            },
            "Brais": \{
              "sold_kg": 1000,
              "declined_kg": 3000,
              "owed_kg": 2000,
              "carried_kg": 0
            },
            "Carme": \{
              "sold_kg": 7500,
              "declined_kg": 0,
              "owed_kg": 0,
              "carried_kg": 0
            },
            "Dora": \{
              "sold_kg": 7000,
              "declined_kg": 0,
              "owed_kg": 0,
              "carried_kg": 0
            }
          }
        }
      }

      """
  })
}

test "a catch-up load is cut to leave a worthwhile load in the boat's day" with scenarios {
  var day = day_for_owners(["Ana", "Brais", "Carme"], 12_000)
  for name in day.owners.keys() { day.owners[name].daily_kg = 4000 }
  standing = standing_of([0, 24_000, 24_000], owed: [24_000])
  with_tool(Files { day, standing }, () => {
    expect output_of(planning) == """
      Harvest list for 2027-09-01
      Order  Buyer    Owner  Raft  Zone  Grade   Turn        kg
      601    Cannery  Ana    R1    A     medium  catch-up  2500
      601    Cannery  Ana    R1    A     medium  ordinary  1500
      601    Cannery  Brais  R2    B     medium  ordinary  4000
      601    Cannery  Carme  R3    C     medium  ordinary  4000

      Catch-up took 2500 kg of the 3000 kg allowed

      Standing for tomorrow, next in line first
      Owner  Rafts   Sold  Declined   Owed  Per raft
      Ana        1   4000         0  21500     25500
      Brais      1  28000         0      0     28000
      Carme      1  28000         0      0     28000

      """
  })
}

test "a catch-up load is cut to leave a worthwhile load on the raft" with scenarios {
  var day = day_for_owners(["Ana", "Brais", "Carme"], 12_000)
  for name in day.rafts.keys() { day.rafts[name].stock_kg = 4000 }
  standing = standing_of([0, 4000, 4000], owed: [4000])
  with_tool(Files { day, standing }, () => {
    expect output_of(planning) == """
      Harvest list for 2027-09-01
      Order  Buyer    Owner  Raft  Zone  Grade   Turn        kg
      601    Cannery  Ana    R1    A     medium  catch-up  2500
      601    Cannery  Ana    R1    A     medium  ordinary  1500
      601    Cannery  Brais  R2    B     medium  ordinary  4000
      601    Cannery  Carme  R3    C     medium  ordinary  4000

      Catch-up took 2500 kg of the 3000 kg allowed

      Standing for tomorrow, next in line first
      Owner  Rafts  Sold  Declined  Owed  Per raft
      Ana        1  4000         0  1500      5500
      Brais      1  8000         0     0      8000
      Carme      1  8000         0     0      8000

      """
  })
}

test "a load that can't be cut is offered whole, or waits and holds up nobody" with scenarios {
  var day = day_for_owners(["Ana", "Brais", "Carme", "Dora"], 18_000)
  for name in ["Ana", "Brais"] { day.owners[name] = Owner { boat_kg: 2500, daily_kg: 2500 } }
  standing = standing_of([0, 1000, 2000, 8000], owed: [2000, 7000, 6000])
  with_tool(Files { day, standing }, () => {
    expect output_of(planning) == """
      Harvest list for 2027-09-01
      Order  Buyer    Owner  Raft  Zone  Grade   Turn        kg
      601    Cannery  Ana    R1    A     medium  catch-up  2500
      601    Cannery  Carme  R3    C     medium  catch-up  2000
      601    Cannery  Brais  R2    B     medium  ordinary  2500
      601    Cannery  Carme  R3    C     medium  ordinary  4000
      601    Cannery  Dora   R4    D     medium  ordinary  4000
      601    Cannery  Carme  R3    C     medium  ordinary  3000

      Catch-up took 4500 kg of the 4500 kg allowed

      Standing for tomorrow, next in line first
      Owner  Rafts   Sold  Declined  Owed  Per raft
      Ana        1   2500         0     0      2500
      Brais      1   3500         0  7000     10500
      Dora       1  12000         0     0     12000
      Carme      1  11000         0  4000     15000

      """
  })
}

test "catch-up doesn't look past the owner's next trip, so it can cost a sale" with scenarios {
  var day = one_raft_each(owner_count: 2, orders: [("705", order(12_000))])
  day.owners["Ana"].daily_kg = 8000
  day.owners["Brais"].daily_kg = 4000
  with_tool(Files { day, standing: standing_of([0, 24_000], owed: [24_000]) }, () => {
    expect output_of(planning) == """
      Harvest list for 2027-10-04
      Order  Buyer    Owner  Raft  Zone      Grade   Turn        kg
      705    Cannery  Ana    Rosa  Cangas F  medium  catch-up  3000
      705    Cannery  Ana    Rosa  Cangas F  medium  ordinary  4000
      705    Cannery  Brais  Ons   Bueu B    medium  ordinary  4000

      Catch-up took 3000 kg of the 3000 kg allowed

      Unfilled
      Order  Buyer    Grade     kg
      705    Cannery  medium  1000

      Standing for tomorrow, next in line first
      Owner  Rafts   Sold  Declined   Owed  Per raft
      Ana        1   7000         0  21000     28000
      Brais      1  28000         0      0     28000

      """
  })
}

test "catch-up fills a small order, and a whole load of it is trimmed for a buyer" with scenarios {
  var day = one_raft_each(owner_count: 3, orders: [
    ("706", order(2800, buyer: "Market")),
    ("707", order(3500)),
  ])
  day.catch_up_percent = 100
  day.rafts["Rosa"].stock_kg = 2400
  with_tool(Files { day, standing: standing_of([0, 1000, 2000], owed: [500, 2800]) }, () => {
    expect output_of(planning) == """
      Harvest list for 2027-10-04
      Order  Buyer    Owner  Raft  Zone      Grade   Turn        kg
      706    Market   Brais  Ons   Bueu B    medium  catch-up  2800
      707    Cannery  Ana    Rosa  Cangas F  medium  catch-up  2000
      707    Cannery  Carme  Faro  Bueu B    medium  ordinary  1500

      Catch-up took 4800 kg of the 6300 kg allowed

      Standing for tomorrow, next in line first
      Owner  Rafts  Sold  Declined  Owed  Per raft
      Ana        1  2000         0     0      2000
      Carme      1  3500         0     0      3500
      Brais      1  3800         0     0      3800

      """
  })
}

test "a slip in the day's file is named, and nothing is saved" with scenarios {
  (right, wrong, message) = each(
    (`"kg":4000`, `"kg":4000.5`, `day: orders.first.kg: must be a whole number`),
    (`"stock_kg":100000`, `"stock_kg":-1`, `day: rafts.A1.stock_kg: must be 0 to 9007199254740991`),
    (
      `"boat_kg":4000`,
      `"boat_kg":4000,"daly_kg":1`,
      `day: owners.Ana.daly_kg: line 1: daly_kg isn't allowed here. Did you mean daily_kg?`,
    ),
    (`"closures":[],`, "", `day: closures: is needed`),
    (`"B1"`, `"A1"`, `day: rafts.A1: appears twice`),
    (`[]}`, "[]\n\n", `day: line 3: must be JSON, but ends too soon`),
    (`"zone":"Cangas"`, `"zone":"Canjas"`, `"Canjas" isn't one of the zones`),
    (
      `"closures":[]`,
      `"closures":[{"zone":"Bueu","from":"2027-03-12","through":"2027-03-09"}]`,
      `a closure of "Bueu" ends before it begins`,
    ),
    (`"Carme"`, `"Uxía"`, `"Uxía" isn't in the standing: enter their past sales, even if 0`),
  )
  with_tool(Files {}, () => {
    replace_in_file("day", right, wrong)
    expect run_command("{planning} --save next") == refusal(2, message)
    expect read_file("next") is none
  })
}

test "a misspelled debt in a standing isn't taken for none" with scenarios {
  with_tool(Files {}, () => {
    write_file("standing", `{"accounts": {"Ana": {"owed": 4000}, "Brais": {}, "Carme": {}}}`)
    expect run_command("{planning} --save next") == refusal(
      2,
      "standing: accounts.Ana.owed: line 1: "
        + "the name at column 23 isn't allowed here. Did you mean owed_kg?",
    )
    expect read_file("next") is none
  })
}

test "a missing standing isn't taken for an empty one" with scenarios {
  with_tool(Files {}, () => {
    expect run_command("plan day --standing x") == refusal(2, `"x": no such file or folder`)
  })
}

test "a damaged day is planned or refused, and never crashes the command" (
  position: u16,
  new_byte: u8?,
) with scenarios {
  var input = copy json.encode(sample_day()).bytes
  index = Int(position) % input.size
  if new_byte is some(byte) { input[index] = byte } else { input.truncate(index) }
  with_tool(Files {}, () => {
    write_file("day", input)
    result = run_command(planning)
    expect result.exit_code == if result.stdout.is_empty() { 2 } else { 0 }
  })
}

test "plan doesn't replace its inputs" with scenarios {
  input = each("day", "standing")
  with_tool(Files {}, () => {
    expect run_command("{planning} --save ./{input}") == refusal(2, "--save would replace {input}")
  })
}

test "whatever fails, tomorrow's standing is saved whole or not at all" with scenarios {
  with_tool(Files {}, () => check_all_or_nothing("{planning} --save next"))
}
