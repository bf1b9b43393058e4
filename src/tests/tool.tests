// Runs the real command on a simulated machine.
import json
import server/scenarios { CommandResult, read_file, run_command, write_file }
import ../day { Closure, Day, Decline }
import ../main
import ../standing { Standing }
import ./samples { date_of, one_raft_each, order, sample_day, standing_of }

// The files that a test starts with, each of which has its field's name.
pub data Files {
  day: Day = sample_day(),
  standing: Standing = standing_of([1, 0, 0]),
  sales: List<Text> = [
    `{"owner": "Ana", "kg": 5}`,
    `{"owner": "Brais", "kg": 0}`,
    `{"owner": "Carme", "kg": 2}`,
  ],
  landed: List<Text> = [`{"order": "first", "raft": "B1", "kg": 2500, "why": "buyer"}`],
}

// Ana's waters are closed, Brais declines his catch-up, and Carme's is rounded up.
pub fn closure_and_decline() -> Files {
  var day = one_raft_each(4, [("708", order(9500)), ("709", order(2500, :extra, "Export"))])
  day.closures.push(Closure { zone: "Cangas F", from: date_of(10, 1), through: date_of(10, 4) })
  day.declines.push(Decline { owner: "Brais" })
  Files {
    day,
    standing: standing_of([0, 1000, 2000, 3000], owed: [0, 5000, 400]),
    landed: [
      `{"order": "708", "raft": "Udra", "kg": 2500, "why": "buyer"}`,
      `{"order": "708", "raft": "Faro", "kg": 5200}`,
    ],
  }
}

pub fn with_tool(files: Files, scene: fn()) {
  scenarios.run(main.main, autostart: false, () => {
    write_file("day", json.encode(files.day))
    write_file("standing", json.encode(files.standing))
    write_file("sales", "[" + files.sales.join(", ") + "]")
    write_file("landed", "[" + files.landed.join(", ") + "]")
    scene()
  })
}

pub fn replace_in_file(name: Str, right: Str, wrong: Str) {
  write_file(name, (read_file(name) else panic("the file is there")).replace(right, wrong))
}

// The command has to succeed.
pub fn output_of(command: Str) -> Text {
  outcome = run_command(command)
  expect outcome.exit_code == 0
  outcome.stdout
}

pub fn saved(name: Str) -> Standing {
  json.decode_strict<Standing>(read_file(name) else panic("nothing was saved"))
}

pub fn refusal(exit_code: u8, message: Str) -> CommandResult {
  CommandResult { exit_code, stderr: "turns: {message}\n" }
}
