// Runs `plan` through the real main.
import json
import server/scenarios { CommandResult, check_all_or_nothing, read_file, run_command, write_file }
import ../day { Owner }
import ../plan { Plan, plan_day }
import ../report { report }
import ./samples { day_for_owners, sample_day, standing_of }
import ./tool { Files, output_of, refusal, replace_in_file, saved, with_tool }

const planning = "plan day --standing standing"

test "plan prints and saves what the library returns, however often it's run" with scenarios {
  plan = plan_day(sample_day(), standing_of([1, 0, 0]))
  with_tool(Files {}, () => {
    for _ in 0..2 {
      expect run_command("{planning} --save next")
        == CommandResult { stdout: report(sample_day(), plan) }
      expect saved("next") == plan.tomorrow
    }

    expect json.decode<Plan>(run_command("{planning} --json").stdout) == plan
    expect run_command("plan day --standing next")
      == refusal(2, "the standing already counts the harvest of 2027-03-10")
  })
}

test "a catch-up load is cut to leave a worthwhile load in the boat's day" with scenarios {
  var day = day_for_owners(["Ana", "Brais", "Carme"], 12_000)
  for name in day.owners.keys() { day.owners[name].daily_kg = 4000 }
  standing = standing_of([0, 24_000, 24_000], owed: [24_000])
  with_tool(Files { day, standing }, () => {
    expect output_of(planning) == """
      Harvest list for 2027-09-01
      Order  Buyer    Owner  Raft  Zone  Grade   Turn        kg
      601    Cannery  Ana    R1    A     medium  catch-up  2500
      601    Cannery  Ana    R1    A     medium  ordinary  1500
      601    Cannery  Brais  R2    B     medium  ordinary  4000
      601    Cannery  Carme  R3    C     medium  ordinary  4000

      Catch-up took 2500 kg of the 3000 kg allowed

      Standing for tomorrow, next in line first
      Owner  Rafts   Sold  Declined   Owed  Per raft
      Ana        1   4000         0  21500     25500
      Brais      1  28000         0      0     28000
      Carme      1  28000         0      0     28000

      """
  })
}

test "a catch-up load is cut to leave a worthwhile load on the raft" with scenarios {
  var day = day_for_owners(["Ana", "Brais", "Carme"], 12_000)
  for name in day.rafts.keys() { day.rafts[name].stock_kg = 4000 }
  standing = standing_of([0, 4000, 4000], owed: [4000])
  with_tool(Files { day, standing }, () => {
    expect output_of(planning) == """
      Harvest list for 2027-09-01
      Order  Buyer    Owner  Raft  Zone  Grade   Turn        kg
      601    Cannery  Ana    R1    A     medium  catch-up  2500
      601    Cannery  Ana    R1    A     medium  ordinary  1500
      601    Cannery  Brais  R2    B     medium  ordinary  4000
      601    Cannery  Carme  R3    C     medium  ordinary  4000

      Catch-up took 2500 kg of the 3000 kg allowed

      Standing for tomorrow, next in line first
      Owner  Rafts  Sold  Declined  Owed  Per raft
      Ana        1  4000         0  1500      5500
      Brais      1  8000         0     0      8000
      Carme      1  8000         0     0      8000

      """
  })
}

test "a load that can't be cut is offered whole, or waits and holds up nobody" with scenarios {
  var day = day_for_owners(["Ana", "Brais", "Carme", "Dora"], 18_000)
  for name in ["Ana", "Brais"] { day.owners[name] = Owner { boat_kg: 2500, daily_kg: 2500 } }
  standing = standing_of([0, 1000, 2000, 8000], owed: [2000, 7000, 6000])
  with_tool(Files { day, standing }, () => {
    expect output_of(planning) == """
      Harvest list for 2027-09-01
      Order  Buyer    Owner  Raft  Zone  Grade   Turn        kg
      601    Cannery  Ana    R1    A     medium  catch-up  2500
      601    Cannery  Carme  R3    C     medium  catch-up  2000
      601    Cannery  Brais  R2    B     medium  ordinary  2500
      601    Cannery  Carme  R3    C     medium  ordinary  4000
      601    Cannery  Dora   R4    D     medium  ordinary  4000
      601    Cannery  Carme  R3    C     medium  ordinary  3000

      Catch-up took 4500 kg of the 4500 kg allowed

      Standing for tomorrow, next in line first
      Owner  Rafts   Sold  Declined  Owed  Per raft
      Ana        1   2500         0     0      2500
      Brais      1   3500         0  7000     10500
      Dora       1  12000         0     0     12000
      Carme      1  11000         0  4000     15000

      """
  })
}

test "a slip in the day's file is named, and nothing is saved" with scenarios {
  (right, wrong, message) = each(
    (`"kg":4000`, `"kg":4000.5`, `day: orders.first.kg: must be a whole number`),
    (`"stock_kg":100000`, `"stock_kg":-1`, `day: rafts.A1.stock_kg: must be 0 to 9007199254740991`),
    (
      `"boat_kg":4000`,
      `"boat_kg":4000,"daly_kg":1`,
      `day: owners.Ana.daly_kg: line 1: daly_kg isn't allowed here. Did you mean daily_kg?`,
    ),
    (`"closures":[],`, "", `day: closures: is needed`),
    (`"B1"`, `"A1"`, `day: rafts.A1: appears twice`),
    (`[]}`, "[]\n\n", `day: line 3: must be JSON, but ends too soon`),
    (`"zone":"Cangas"`, `"zone":"Canjas"`, `"Canjas" isn't one of the zones`),
    (
      `"closures":[]`,
      `"closures":[{"zone":"Bueu","from":"2027-03-12","through":"2027-03-09"}]`,
      `a closure of "Bueu" ends before it begins`,
    ),
    (`"Carme"`, `"Uxía"`, `"Uxía" isn't in the standing: enter their past sales, even if 0`),
  )
  with_tool(Files {}, () => {
    replace_in_file("day", right, wrong)
    expect run_command("{planning} --save next") == refusal(2, message)
    expect read_file("next") is none
  })
}

test "a misspelled debt in a standing isn't taken for none" with scenarios {
  with_tool(Files {}, () => {
    write_file("standing", `{"accounts": {"Ana": {"owed": 4000}, "Brais": {}, "Carme": {}}}`)
    expect run_command("{planning} --save next") == refusal(
      2,
      "standing: accounts.Ana.owed: line 1: "
        + "the name at column 23 isn't allowed here. Did you mean owed_kg?",
    )
    expect read_file("next") is none
  })
}

test "a missing standing isn't taken for an empty one" with scenarios {
  with_tool(Files {}, () => {
    expect run_command("plan day --standing x") == refusal(2, `"x": no such file or folder`)
  })
}

test "a damaged day is planned or refused, and never crashes the command" (
  position: u16,
  new_byte: u8?,
) with scenarios {
  var input = copy json.encode(sample_day()).bytes
  index = Int(position) % input.size
  if new_byte is some(byte) { input[index] = byte } else { input.truncate(index) }
  with_tool(Files {}, () => {
    write_file("day", input)
    result = run_command(planning)
    expect result.exit_code == if result.stdout.is_empty() { 2 } else { 0 }
  })
}

test "plan doesn't replace its inputs" with scenarios {
  input = each("day", "standing")
  with_tool(Files {}, () => {
    expect run_command("{planning} --save ./{input}") == refusal(2, "--save would replace {input}")
  })
}

test "whatever fails, tomorrow's standing is saved whole or not at all" with scenarios {
  with_tool(Files {}, () => check_all_or_nothing("{planning} --save next"))
}
