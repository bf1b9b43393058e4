// The command, which reads the office's JSON files and calls the library.
import cli
import file_details
import io
import json { Json }
import system
import ./day { Day }
import ./landing { Weighing }
import ./next_day { next_day }
import ./plan { plan_day }
import ./report { landings_report, report, season_report }
import ./season { start_season }
import ./settle { settle_day }
import ./standing { Sale, Standing }

// Shares buyers' orders among a mussel cooperative's rafts.
type Command =
  | sales(sales: cli.File, SalesOptions)  // enter past sales, to start a standing or add to one
  | plan(day: cli.File, PlanOptions)      // print the day's harvest list and tomorrow's standing
  | settle(day: cli.File, SettleOptions)  // count the day by what was really landed
  | season(day: cli.File, SeasonOptions)  // start the rotation afresh, before planning this day

data SalesOptions {
  standing: cli.File?,  // the standing to add to
  save: cli.File,       // a new file for the result
}

data PlanOptions {
  standing: cli.File,  // this morning's standing
  save: cli.File?,     // where to save tomorrow's standing
  json: Bool,          // print JSON in place of tables
}

data SettleOptions {
  standing: cli.File,  // this morning's standing
  landed: cli.File,    // the day's weighings
  save: cli.File?,     // where to save the settled standing
  next: cli.File?,     // where to save the next date's file, with the stock that's left
}

data SeasonOptions {
  standing: cli.File,  // last season's standing
  save: cli.File,      // a new file for the new season's
}

Command is cli.Cli
SalesOptions is cli.Cli { standing as "--standing FILE", save as "--save FILE" }
PlanOptions is cli.Cli { standing as "--standing FILE", save as "--save FILE" }
SeasonOptions is cli.Cli { standing as "--standing FILE", save as "--save FILE" }

SettleOptions is cli.Cli {
  standing as "--standing FILE",
  landed as "--landed FILE",
  save as "--save FILE",
  next as "--next FILE"
}

// A file can't be read, or mustn't be replaced.
data BadInput { message: Text }

BadInput is Shown {
  fn text(self) -> Text { @message }
}

// A misspelled field is an error, since skipping it could drop the end of a closure or a limit.
fn read_json<T: Json + Owned>(file: cli.File) -> T {
  contents = io.read(file.path()) catch e { fail BadInput { message: "{e}" } }
  json.decode_strict<T>(contents) catch e {
    // The error's own text hides the names of rafts and orders, which the office needs to see.
    var place = "{file}"
    if not e.path.is_empty() {
      place += ": {e.path}"
    } else if e.offset is some(offset) {
      place += ": line {contents[..offset].count(byte => byte == '\n') + 1}"
    }

    fail BadInput { message: "{place}: {e.reason}" }
  }
}

fn to_json<T: Json>(value: T) -> Text { json.pretty(json.encode(value)) + "\n" }

fn enter_sales(file: cli.File, options: SalesOptions) {
  before = if options.standing is some(named) {
    read_json<Standing>(named)
  } else {
    Standing.empty()
  }

  sales = read_json<List<Sale>>(file)
  after = before.with_sales(sales)

  // Replacing a file here could wipe out every owner's priority.
  io.save_new(options.save.path(), to_json(after))
}

// The office needs its inputs to run the day again.
fn check_output(option: Str, output: cli.File, inputs: [cli.File]) {
  for input in inputs {
    if io.is_same_file(input.path(), output.path()) {
      fail BadInput { message: "{option} would replace {input}" }
    }
  }
}

// Unlike an input, neither has to exist yet, and one may be a link to where the other will be.
fn is_one_output(first: Path, second: Path) -> Bool {
  (a, b) = (file_details.resolve_link(first), file_details.resolve_link(second))
  io.is_same_file(first, second) or (io.is_within(a, b) and io.is_within(b, a))
}

fn print_plan(file: cli.File, options: PlanOptions) {
  day = read_json<Day>(file)
  standing = read_json<Standing>(options.standing)
  plan = plan_day(day, standing)

  if options.save is some(output) {
    check_output("--save", output, [file, options.standing])
    io.save(output.path(), to_json(plan.tomorrow))
  }

  io.write_stdout(if options.json { to_json(plan) } else { report(day, plan) })
}

fn print_settlement(file: cli.File, options: SettleOptions) {
  day = read_json<Day>(file)
  morning = read_json<Standing>(options.standing)
  weighings = read_json<List<Weighing>>(options.landed)
  settlement = settle_day(day, morning, weighings)

  // Every refusal comes before the first save.
  inputs = [file, options.standing, options.landed]
  if options.save is some(output) { check_output("--save", output, inputs) }

  var next: Day? = none
  if options.next is some(output) {
    check_output("--next", output, inputs)
    if options.save is some(other) and is_one_output(output.path(), other.path()) {
      fail BadInput { message: "--next would replace {other}" }
    }

    next = next_day(day, weighings)
  }

  if options.save is some(output) { io.save(output.path(), to_json(settlement.tomorrow)) }
  if options.next is some(output) and next is some(tomorrow) {
    io.save(output.path(), to_json(tomorrow))
  }

  io.write_stdout(landings_report(day, settlement))
}

fn print_season(file: cli.File, options: SeasonOptions) {
  day = read_json<Day>(file)
  last_season = read_json<Standing>(options.standing)
  standing = start_season(day, last_season)

  // Replacing a file here could wipe out last season's record.
  io.save_new(options.save.path(), to_json(standing))
  io.write_stdout(season_report(day, standing))
}

fn main() -> u8 {
  command = cli.read<Command>("turns") catch e { return cli.report(e) }
  {
    match command {
      :sales(file, options) => enter_sales(file, options)
      :plan(file, options) => print_plan(file, options)
      :settle(file, options) => print_settlement(file, options)
      :season(file, options) => print_season(file, options)
    }
  } catch e {
    // An `io.Error` is about an output, since `read_json` lets none through. Every other failure
    // is a mistake in the input, whether it's found here or by the library.
    return match e {
      io.Error(reason) => io.report(3, "turns: {reason}")
      else => io.report(2, "turns: {system.unquoted_line("{e}")}")
    }
  }

  0
}
