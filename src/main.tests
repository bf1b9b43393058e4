// These tests run the real main on a simulated machine.
import server/scenarios {
  CommandResult, check_all_or_nothing, check_concurrent, read_file, run_command, write_file,
}
import ./plan { Plan }
import ./tests/samples { sample_day, standing_of }
import ./tests/tool { Files, refusal, replace_in_file, saved, with_tool }

test "past sales start a standing or add to one, and never replace a file" with scenarios {
  with_tool(Files {}, () => {
    expect run_command("sales sales --save new") == CommandResult {}
    expect saved("new") == standing_of([5, 0, 2])
    expect run_command("sales sales --standing standing --save more") == CommandResult {}
    expect saved("more") == standing_of([6, 0, 2])
    expect run_command("sales sales --save standing") == refusal(3, `"standing": it already exists`)
    expect saved("standing") == standing_of([1, 0, 0])
  })
}

test "plan prints and saves what the library returns, however often it's run" with scenarios {
  plan = plan_day(sample_day(), standing_of([1, 0, 0]))
  with_tool(Files {}, () => {
    for _ in 0..2 {
      expect run_command("plan day --standing standing --save next")
        == CommandResult { stdout: report(sample_day(), plan) }
      expect saved("next") == plan.tomorrow
    }

    expect json.decode<Plan>(run_command("plan day --standing standing --json").stdout) == plan
    expect run_command("plan day --standing next")
      == refusal(2, "the standing already counts the harvest of 2027-03-10")
  })
}

const demo = embed "../demo/"

test "the README's demo prints the catch-up load and what it took, and settles it" with scenarios {
  with_tool(Files {}, () => {
    for (name, contents) in demo { write_file(name, contents) }
    expect run_command("sales sales.json --save opening") == CommandResult {}
    expect run_command("plan monday.json --standing opening --save after-monday").exit_code == 0
    expect run_command("plan tuesday.json --standing after-monday").stdout.starts_with("""
      Harvest list for 2027-03-09
      Order  Buyer    Owner  Raft     Zone      Grade   Turn        kg
      103    Cannery  Ana    Rosa II  Cangas F  medium  catch-up  5500
      103    Cannery  Ana    Rosa II  Cangas F  medium  ordinary  6000
      103    Cannery  Ana    Rosa II  Cangas F  medium  ordinary  6000
      103    Cannery  Brais  Ons      Bueu B    large   ordinary  2500

      Catch-up took 5500 kg of the 5500 kg allowed

      """)
    evening =
      run_command("settle tuesday.json --standing after-monday --landed tuesday-landed.json")
    expect evening.stdout.starts_with("""
      Landings for 2027-03-09
      Order  Buyer    Owner  Short     Listed  Landed
      103    Cannery  Ana    closure    17500   11200
      103    Cannery  Brais  declined    2500    2400

      """)
  })
}

test "the README's demo starts a season while Ana is still owed" with scenarios {
  with_tool(Files {}, () => {
    for (name, contents) in demo { write_file(name, contents) }
    expect run_command("sales sales.json --save opening") == CommandResult {}
    expect run_command("plan monday.json --standing opening --save after-monday").exit_code == 0
    expect run_command("season tuesday.json --standing after-monday --save new").stdout == """
      New season from 2027-03-09

      Standing for tomorrow, next in line first
      Owner  Rafts  Sold  Declined   Owed  Carried  Per raft
      Ana        2     0         0  14000    14000         0
      Brais      1     0         0      0        0         0
      Carme      1     0         0      0        0         0

      """
  })
}

test "a slip in past sales is named, and nothing is saved" with scenarios {
  (sale, message) = each(
    (`{"owner": "ANA", "kg": 1}`, `"ANA" is listed twice`),
    (`{"owner": "Ana", "kg": 9007199254740991}`, "a total is too large to keep exactly"),
    (`{"owner": "Ana", "kg": 1.5}`, "sales: [0].kg: must be a whole number"),
  )
  with_tool(Files { sales: [sale] }, () => {
    expect run_command("sales sales --standing standing --save next") == refusal(2, message)
    expect read_file("next") is none
  })
}

test "sales with no standing names a slip or a missing file plainly" with scenarios {
  with_tool(Files {}, () => {
    command = "sales s.json --save new.json"
    expect run_command(command) == refusal(2, `"s.json": no such file or folder`)
    write_file("s.json", `[{"owner": "Ana", "kg": 1.5}]`)
    expect run_command(command) == refusal(2, "s.json: [0].kg: must be a whole number")
  })
}

test "a misspelled debt in a standing isn't taken for none" with scenarios {
  with_tool(Files {}, () => {
    write_file("standing", `{"accounts": {"Ana": {"owed": 4000}, "Brais": {}, "Carme": {}}}`)
    expect run_command("plan day --standing standing --save next") == refusal(
      2,
      "standing: accounts.Ana.owed: line 1: "
        + "the name at column 23 isn't allowed here. Did you mean owed_kg?",
    )
    expect read_file("next") is none
  })
}

test "a command line that's incomplete is a mistake in the input" with scenarios {
  with_tool(Files {}, () => {
    expect run_command("") == refusal(2, "a command is needed (see --help)")
  })
}

test "plan doesn't replace its inputs" with scenarios {
  input = each("day", "standing")
  with_tool(Files {}, () => {
    expect run_command("plan day --standing standing --save ./{input}")
      == refusal(2, "--save would replace {input}")
  })
}

test "a slip in the day's file is named, and nothing is saved" with scenarios {
  (right, wrong, message) = each(
    (`"kg":4000`, `"kg":4000.5`, `day: orders.first.kg: must be a whole number`),
    (`"stock_kg":100000`, `"stock_kg":-1`, `day: rafts.A1.stock_kg: must be 0 to 9007199254740991`),
    (
      `"boat_kg":4000`,
      `"boat_kg":4000,"daly_kg":1`,
      `day: owners.Ana.daly_kg: line 1: daly_kg isn't allowed here. Did you mean daily_kg?`,
    ),
    (`"closures":[],`, "", `day: closures: is needed`),
    (`"B1"`, `"A1"`, `day: rafts.A1: appears twice`),
    (`[]}`, "[]\n\n", `day: line 3: must be JSON, but ends too soon`),
    (`"zone":"Cangas"`, `"zone":"Canjas"`, `"Canjas" isn't one of the zones`),
    (
      `"closures":[]`,
      `"closures":[{"zone":"Bueu","from":"2027-03-12","through":"2027-03-09"}]`,
      `a closure of "Bueu" ends before it begins`,
    ),
    (`"Carme"`, `"Uxía"`, `"Uxía" isn't in the standing: enter their past sales, even if 0`),
  )
  with_tool(Files {}, () => {
    replace_in_file("day", right, wrong)
    expect run_command("plan day --standing standing --save next") == refusal(2, message)
    expect read_file("next") is none
  })
}

test "a missing standing isn't taken for an empty one" with scenarios {
  with_tool(Files {}, () => {
    expect run_command("plan day --standing x") == refusal(2, `"x": no such file or folder`)
  })
}

test "whatever fails, tomorrow's standing is saved whole or not at all" with scenarios {
  with_tool(Files {}, () => check_all_or_nothing("plan day --standing standing --save next"))
}

table Concurrent | arguments: Str {
  sales          | "sales sales --save next"
  plan           | "plan day --standing standing --save next"
  read           | "plan day --standing next"
  settle         | "settle day --standing standing --landed landed --save next"
  season         | "season day --standing standing --save next"
}

test "two commands at once act as if one ran after the other" (
  first: Concurrent,
  second: Concurrent,
) with scenarios {
  // A run refuses to save a file that another run is in the middle of saving.
  with_tool(Files {}, () => check_concurrent(first.arguments, second.arguments, busy: [
    "it's busy",
  ]))
}

test "a damaged day is planned or refused, and never crashes the command" (
  position: u16,
  new_byte: u8?,
) with scenarios {
  var input = copy json.encode(sample_day()).bytes
  index = Int(position) % input.size
  if new_byte is some(byte) { input[index] = byte } else { input.truncate(index) }
  with_tool(Files {}, () => {
    write_file("day", input)
    result = run_command("plan day --standing standing")
    expect result.exit_code == if result.stdout.is_empty() { 2 } else { 0 }
  })
}

// Each of these takes the file named "standing", and saves one named "new".
const commands: List<Text> = [
  "sales sales --standing standing --save new",
  "plan day --standing standing --save new",
  "settle day --standing standing --landed landed --save new",
  "season day --standing standing --save new",
]

test "every command complains in the same plain words of any input it can't read" with scenarios {
  words = each(commands).words().list()
  (file, message) = each(
    ("missing", `"missing": no such file or folder`),
    ("empty", "empty: line 1: must be JSON, but is empty"),
  )
  with_tool(Files {}, () => {
    write_file("empty", "")
    for at, word in words {
      if at == 0 or word.starts_with("--") or word == "new" { continue }
      var changed = copy words
      changed[at] = file
      expect run_command(changed.join(" ")) == refusal(2, message)
      expect read_file("new") is none
    }
  })
}

// Brais and Carme have accounts as they were saved before any had a carried amount.
fn write_carried(kg: Int) {
  older = `{"sold_kg": 0, "declined_kg": 0, "owed_kg": 0}`
  ana = `{"sold_kg": 1, "declined_kg": 20, "owed_kg": 300, "carried_kg": ` + "{kg}}"
  write_file(
    "standing",
    `{"accounts": {` + "\"Ana\": {ana}, \"Brais\": {older}, \"Carme\": {older}}}",
  )
}

test "sales, plan and settle keep a carried amount, and an older account has none" with scenarios {
  command = commands[each(0..3)]
  landed: List<Text> = [`{"order": "first", "raft": "A1", "kg": 0, "why": "buyer"}`]
  with_tool(Files { day: sample_day(1000), landed }, () => {
    write_carried(321)
    expect run_command(command).exit_code == 0
    expect saved("new").accounts.map((_, account) => account.carried_kg) == [321, 0, 0]
  })
}

test "an account that carries more than its other amounts together is refused" with scenarios {
  command = each(commands)
  with_tool(Files {}, () => {
    write_carried(322)
    expect run_command(command) == refusal(
      2,
      "standing: accounts.Ana: can't carry more than its sold, declined and owed together",
    )
    expect read_file("new") is none
  })
}
