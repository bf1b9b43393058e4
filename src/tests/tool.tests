// Runs the real command on a simulated machine.
import json
import server/scenarios { CommandResult, read_file, run_command, write_file }
import ../day { Day }
import ../main
import ../standing { Standing }
import ./samples { sample_day, standing_of }

// The files that a test starts with, each of which has its field's name.
pub data Files {
  day: Day = sample_day(),
  standing: Standing = standing_of([1, 0, 0]),
  sales: List<Text> = [
    `{"owner": "Ana", "kg": 5}`,
    `{"owner": "Brais", "kg": 0}`,
    `{"owner": "Carme", "kg": 2}`,
  ],
  landed: List<Text> = [`{"order": "first", "raft": "B1", "kg": 2500, "why": "buyer"}`],
}

pub fn with_tool(files: Files, scene: fn()) {
  scenarios.run(main.main, autostart: false, () => {
    write_file("day", json.encode(files.day))
    write_file("standing", json.encode(files.standing))
    write_file("sales", "[" + files.sales.join(", ") + "]")
    write_file("landed", "[" + files.landed.join(", ") + "]")
    scene()
  })
}

pub fn replace_in_file(name: Str, right: Str, wrong: Str) {
  write_file(name, (read_file(name) else panic("the file is there")).replace(right, wrong))
}

// The command has to succeed.
pub fn output_of(command: Str) -> Text {
  outcome = run_command(command)
  expect outcome.exit_code == 0
  outcome.stdout
}

pub fn saved(name: Str) -> Standing {
  json.decode_strict<Standing>(read_file(name) else panic("nothing was saved"))
}

pub fn refusal(exit_code: u8, message: Str) -> CommandResult {
  CommandResult { exit_code, stderr: "turns: {message}\n" }
}
