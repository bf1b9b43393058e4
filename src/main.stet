// The command, which reads the office's JSON files and calls the library.
import cli
import file_details
import io
import json { Json }
import system
import ./day { Day }
import ./landing { Weighing }
import ./next_day { next_day }
import ./plan { plan_day }
import ./report { landings_report, report, season_report }
import ./season { start_season }
import ./settle { settle_day }
import ./standing { Sale, Standing }

// Shares buyers' orders among a mussel cooperative's rafts.
type Command =
  | sales(sales: cli.File, SalesOptions)  // enter past sales, to start a standing or add to one
  | plan(day: cli.File, PlanOptions)      // print the day's harvest list and tomorrow's standing
  | settle(day: cli.File, SettleOptions)  // count the day by what was really landed
  | season(day: cli.File, SeasonOptions)  // start the rotation afresh, before planning this day

data SalesOptions {
  standing: cli.File?,  // the standing to add to
  save: cli.File,       // a new file for the result
}

data PlanOptions {
  standing: cli.File,  // this morning's standing
  save: cli.File?,     // where to save tomorrow's standing
  json: Bool,          // print JSON in place of tables
}

data SettleOptions {
  standing: cli.File,  // this morning's standing
  landed: cli.File,    // the day's weighings
  save: cli.File?,     // where to save the settled standing
  next: cli.File?,     // where to save the next date's file, with the stock that's left
}

data SeasonOptions {
  standing: cli.File,  // last season's standing
  save: cli.File,      // a new file for the new season's
}

Command is cli.Cli
SalesOptions is cli.Cli { standing as "--standing FILE", save as "--save FILE" }
PlanOptions is cli.Cli { standing as "--standing FILE", save as "--save FILE" }
SeasonOptions is cli.Cli { standing as "--standing FILE", save as "--save FILE" }

SettleOptions is cli.Cli {
  standing as "--standing FILE",
  landed as "--landed FILE",
  save as "--save FILE",
  next as "--next FILE"
}

fn main() -> u8 {
  command = cli.read<Command>("turns") catch e { return cli.report(e) }
  {
    match command {
      :sales(file, options) => run_sales(file, options)
      :plan(file, options) => run_plan(file, options)
      :settle(file, options) => run_settle(file, options)
      :season(file, options) => run_season(file, options)
    }
  } catch e {
    // An `io.Error` is about an output, since `read_json` lets none through. Every other failure
    // is a mistake in the input, whether it's found here or by the library.
    return match e {
      io.Error(reason) => io.report(3, "turns: {reason}")
      else => io.report(2, "turns: {system.unquoted_line("{e}")}")
    }
  }

  0
}

fn run_sales(file: cli.File, options: SalesOptions) {
  before = if options.standing is some(named) {
    read_json<Standing>(named)
  } else {
    Standing.empty()
  }

  sales = read_json<List<Sale>>(file)
  after = before.with_sales(sales)

  // Replacing a file here could wipe out every owner's priority.
  io.save_new(options.save.path(), to_json(after))
}

fn run_plan(file: cli.File, options: PlanOptions) {
  day = read_json<Day>(file)
  standing = read_json<Standing>(options.standing)
  plan = plan_day(day, standing)

  var outputs = Outputs { inputs: [file, options.standing] }
  outputs.add("--save", options.save, () => to_json(plan.tomorrow))
  outputs.save()
  io.write_stdout(if options.json { to_json(plan) } else { report(day, plan) })
}

fn run_settle(file: cli.File, options: SettleOptions) {
  day = read_json<Day>(file)
  morning = read_json<Standing>(options.standing)
  weighings = read_json<List<Weighing>>(options.landed)
  settlement = settle_day(day, morning, weighings)

  var outputs = Outputs { inputs: [file, options.standing, options.landed] }
  outputs.add("--save", options.save, () => to_json(settlement.tomorrow))
  outputs.add("--next", options.next, () => to_json(next_day(day, weighings)))
  outputs.save()
  io.write_stdout(landings_report(day, settlement))
}

fn run_season(file: cli.File, options: SeasonOptions) {
  day = read_json<Day>(file)
  last_season = read_json<Standing>(options.standing)
  standing = start_season(day, last_season)

  // Replacing a file here could wipe out last season's record.
  io.save_new(options.save.path(), to_json(standing))
  io.write_stdout(season_report(day, standing))
}

// A file can't be read, or mustn't be replaced.
data BadInput { message: Text }

BadInput is Shown {
  fn text(self) -> Text { @message }
}

// A misspelled field is an error, since skipping it could drop the end of a closure or a limit.
fn read_json<T: Json + Owned>(file: cli.File) -> T {
  contents = io.read(file.path()) catch e { fail BadInput { message: "{e}" } }
  json.decode_strict<T>(contents) catch e {
    // The error's own text hides the names of rafts and orders, which the office needs to see.
    var place = "{file}"
    if not e.path.is_empty() {
      place += ": {e.path}"
    } else if e.offset is some(offset) {
      place += ": line {contents[..offset].count(byte => byte == '\n') + 1}"
    }

    fail BadInput { message: "{place}: {e.reason}" }
  }
}

fn to_json<T: Json>(value: T) -> Text { json.pretty(json.encode(value)) + "\n" }

// Holds a command's outputs until all of them are checked, so that a refusal saves nothing.
type Outputs {
  inputs: List<cli.File>,  // which the office needs in order to run the day again
  waiting: List<(cli.File, Text)> = [],
}

// Does nothing if the option wasn't given. Refuses to replace an input or an earlier output.
fn Outputs.add<E>(edit self, option: Str, file: cli.File?, contents: fn() -> Text fails E) {
  output = file else return
  for input in @inputs {
    if io.is_same_file(input.path(), output.path()) {
      fail BadInput { message: "{option} would replace {input}" }
    }
  }

  for (earlier, _) in @waiting {
    if is_one_output(output.path(), earlier.path()) {
      fail BadInput { message: "{option} would replace {earlier}" }
    }
  }

  @waiting.push((output, contents()))
}

fn Outputs.save(self) {
  for (file, contents) in @waiting { io.save(file.path(), contents) }
}

// Unlike an input, neither output has to exist yet, and one may be a link to where the other will
// be. `is_same_file` is false for a missing file, but `is_within` compares full paths whether or
// not they exist, and two paths are each within the other only if they're the same.
fn is_one_output(first: Path, second: Path) -> Bool {
  (a, b) = (file_details.resolve_link(first), file_details.resolve_link(second))
  io.is_same_file(first, second) or (io.is_within(a, b) and io.is_within(b, a))
}
