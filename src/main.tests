// What holds across commands. Each command's own tests are in src/tests.
import server/scenarios { CommandResult, check_concurrent, read_file, run_command, write_file }
import ./tests/samples { sample_day }
import ./tests/tool { Files, closure_and_decline, refusal, replace_in_file, saved, with_tool }

const demo = embed "../demo/"

test "the README's demo prints the catch-up load and what it took, and settles it" with scenarios {
  with_tool(Files {}, () => {
    for (name, contents) in demo { write_file(name, contents) }
    expect run_command("sales sales.json --save opening") == CommandResult {}
    expect run_command("plan monday.json --standing opening --save after-monday").exit_code == 0
    expect run_command("plan tuesday.json --standing after-monday").stdout.starts_with("""
      Harvest list for 2027-03-09
      Order  Buyer    Owner  Raft     Zone      Grade   Turn        kg
      103    Cannery  Ana    Rosa II  Cangas F  medium  catch-up  5500
      103    Cannery  Ana    Rosa II  Cangas F  medium  ordinary  6000
      103    Cannery  Ana    Rosa II  Cangas F  medium  ordinary  6000
      103    Cannery  Brais  Ons      Bueu B    large   ordinary  2500

      Catch-up took 5500 kg of the 5500 kg allowed

      """)
    evening =
      run_command("settle tuesday.json --standing after-monday --landed tuesday-landed.json")
    expect evening.stdout.starts_with("""
      Landings for 2027-03-09
      Order  Buyer    Owner  Short     Listed  Landed
      103    Cannery  Ana    closure    17500   11200
      103    Cannery  Brais  declined    2500    2400

      """)
  })
}

test "the README's demo starts a season while Ana is still owed" with scenarios {
  with_tool(Files {}, () => {
    for (name, contents) in demo { write_file(name, contents) }
    expect run_command("sales sales.json --save opening") == CommandResult {}
    expect run_command("plan monday.json --standing opening --save after-monday").exit_code == 0
    expect run_command("season tuesday.json --standing after-monday --save new").stdout == """
      New season from 2027-03-09

      Standing for tomorrow, next in line first
      Owner  Rafts  Sold  Declined   Owed  Carried  Per raft
      Ana        2     0         0  14000    14000         0
      Brais      1     0         0      0        0         0
      Carme      1     0         0      0        0         0

      """
  })
}

test "a command line that's incomplete is a mistake in the input" with scenarios {
  with_tool(Files {}, () => {
    expect run_command("") == refusal(2, "a command is needed (see --help)")
  })
}

table Concurrent | arguments: Str {
  sales          | "sales sales --save next"
  plan           | "plan day --standing standing --save next"
  read           | "plan day --standing next"
  settle         | "settle day --standing standing --landed landed --save next"
  season         | "season day --standing standing --save next"
}

test "two commands at once act as if one ran after the other" (
  first: Concurrent,
  second: Concurrent,
) with scenarios {
  // A run refuses to save a file that another run is in the middle of saving.
  with_tool(Files {}, () => {
    check_concurrent(first.arguments, second.arguments, busy: ["it's busy"])
  })
}

// Each of these takes the file named "standing", and saves one named "new".
const commands: List<Text> = [
  "sales sales --standing standing --save new",
  "plan day --standing standing --save new",
  "settle day --standing standing --landed landed --save new",
  "season day --standing standing --save new",
]

test "every command complains in the same plain words of any input it can't read" with scenarios {
  words = each(commands).words().list()
  (file, message) = each(
    ("missing", `"missing": no such file or folder`),
    ("empty", "empty: line 1: must be JSON, but is empty"),
  )
  with_tool(Files {}, () => {
    write_file("empty", "")
    for at, word in words {
      if at == 0 or word.starts_with("--") or word == "new" { continue }
      var changed = copy words
      changed[at] = file
      expect run_command(changed.join(" ")) == refusal(2, message)
      expect read_file("new") is none
    }
  })
}

// Brais and Carme have accounts as they were saved before any had a carried amount.
fn write_carried(kg: Int) {
  older = `{"sold_kg": 0, "declined_kg": 0, "owed_kg": 0}`
  ana = `{"sold_kg": 1, "declined_kg": 20, "owed_kg": 300, "carried_kg": ` + "{kg}}"
  write_file(
    "standing",
    `{"accounts": {` + "\"Ana\": {ana}, \"Brais\": {older}, \"Carme\": {older}}}",
  )
}

test "sales, plan and settle keep a carried amount, and an older account has none" with scenarios {
  command = commands[each(0..3)]
  landed: List<Text> = [`{"order": "first", "raft": "A1", "kg": 0, "why": "buyer"}`]
  with_tool(Files { day: sample_day(1000), landed }, () => {
    write_carried(321)
    expect run_command(command).exit_code == 0
    expect saved("new").accounts.map((_, account) => account.carried_kg) == [321, 0, 0]
  })
}

test "an account that carries more than its other amounts together is refused" with scenarios {
  command = each(commands)
  with_tool(Files {}, () => {
    write_carried(322)
    expect run_command(command) == refusal(
      2,
      "standing: accounts.Ana: can't carry more than its sold, declined and owed together",
    )
    expect read_file("new") is none
  })
}

test "the account that carries too much is the one that's named" with scenarios {
  with_tool(closure_and_decline(), () => {
    replace_in_file("standing", `"owed_kg":400,"carried_kg":0`, `"owed_kg":400,"carried_kg":2401`)
    expect run_command("plan day --standing standing") == refusal(
      2,
      "standing: accounts.Carme: can't carry more than its sold, declined and owed together",
    )
  })
}
