// Runs `season` through the real main.
import json
import server/scenarios { CommandResult, check_all_or_nothing, read_file, run_command, write_file }
import ../day { Day, Decline, Owner, PositiveKg, Raft }
import ../season { start_season }
import ../standing { Account, Standing }
import ./samples { date_of, day_for_owners, day_of, order, raft, sample_day, standing_of }
import ./tool { Files, output_of, refusal, replace_in_file, saved, with_tool }

const starting = "season day --standing standing"

test "season saves and prints a level standing, in which lost turns are still owed" with scenarios {
  last = standing_of([9000, 500, 70], owed: [0, 0, 4000])
  with_tool(Files { standing: last }, () => {
    printed = """
      New season from 2027-03-10

      Standing for tomorrow, next in line first
      Owner  Rafts  Sold  Declined  Owed  Carried  Per raft
      Carme      1     0         0  4000     4000         0
      Ana        1     0         0     0        0         0
      Brais      1     0         0     0        0         0

      """
    expect run_command("{starting} --save new") == CommandResult { stdout: printed }
    expect saved("new") == start_season(sample_day(), last)
  })
}

test "settle and sales take a new season's standing" with scenarios {
  with_tool(Files { landed: [`{"order": "first", "raft": "A1", "kg": 4000}`] }, () => {
    expect run_command("{starting} --save new").exit_code == 0
    expect run_command("settle day --standing new --landed landed --save evening").exit_code == 0
    expect saved("evening").accounts == standing_of([4000, 0, 0]).accounts
    expect run_command("sales sales --standing new --save more") == CommandResult {}
    expect saved("more") == standing_of([5, 0, 2])
  })
}

fn first_day(brais: Str = "Brais") -> Day {
  rafts: List<(Text, Raft)> = [
    ("Faro", raft("Carme", "Bueu B", stock_kg: 20_000)),
    ("Rosa", raft("Ana", "Cangas F", stock_kg: 20_000)),
    ("Lua", raft("Ana", "Cangas F", stock_kg: 20_000)),
    ("Ons", raft(brais, "Bueu B", stock_kg: 20_000)),
  ]
  var day = day_of(date_of(9, 1), rafts, [("501", order(13_000))])
  day.owners["Ana"].boat_kg = 6000
  day.owners[brais].boat_kg = 5000
  day
}

fn counted_day() -> Day { Day { ..first_day(), date: date_of(8, 31) } }

fn last_season() -> Standing {
  Standing {
    last_day: date_of(8, 31),
    accounts: Map.of_pairs([
      ("Ana", Account { sold_kg: 170_000, declined_kg: 6000 }),
      ("Brais", Account { sold_kg: 81_500 }),
      ("Carme", Account { sold_kg: 72_000, declined_kg: 12_000 }),
    ]),
  }
}

const already_counted = "the standing already counts the harvest of 2027-08-31"

test "a season starts level, is planned from that, and can be started again" with scenarios {
  with_tool(Files { day: first_day(), standing: last_season() }, () => {
    outcome = run_command("{starting} --save new")
    expect outcome.exit_code == 0
    expect outcome.stdout == """
      New season from 2027-09-01

      Standing for tomorrow, next in line first
      Owner  Rafts  Sold  Declined  Owed  Per raft
      Ana        2     0         0     0         0
      Brais      1     0         0     0         0
      Carme      1     0         0     0         0

      """
    expect output_of("plan day --standing new") == """
      Harvest list for 2027-09-01
      Order  Buyer    Owner  Raft  Zone      Grade   Turn        kg
      501    Cannery  Ana    Lua   Cangas F  medium  ordinary  6000
      501    Cannery  Brais  Ons   Bueu B    medium  ordinary  5000
      501    Cannery  Carme  Faro  Bueu B    medium  ordinary  2000

      Standing for tomorrow, next in line first
      Owner  Rafts  Sold  Declined  Owed  Per raft
      Carme      1  2000         0     0      2000
      Ana        2  6000         0     0      3000
      Brais      1  5000         0     0      5000

      """
    write_file("counted", json.encode(counted_day()))
    expect run_command("plan counted --standing new") == refusal(2, already_counted)

    expect run_command("season day --standing new --save again") == outcome
    expect read_file("again") == read_file("new")

    expect run_command("{starting} --save standing") == refusal(3, `"standing": it already exists`)
  })
}

test "a new owner gets an account, and one who has left keeps theirs" with scenarios {
  var day = first_day(), standing = Standing { ..last_season(), last_day: none }
  day.owners["Dora"] = Owner { boat_kg: 8000 }
  for name in ["Salvora", "Cies", "Tambo"] {
    day.rafts[name] = raft("Dora", "Bueu B", :large, 9000)
  }

  day.declines.push(Decline { owner: "Ana" })
  standing.accounts["Bento"] = Account { sold_kg: 40_000, declined_kg: 1500 }
  with_tool(Files { day, standing }, () => {
    expect output_of("{starting} --save new") == """
      New season from 2027-09-01

      Standing for tomorrow, next in line first
      Owner  Rafts  Sold  Declined  Owed  Per raft
      Ana        2     0         0     0         0
      Brais      1     0         0     0         0
      Carme      1     0         0     0         0
      Dora       3     0         0     0         0
      Bento      0     0         0     0         -

      """
  })
}

fn second_day(raft_owners: List<Text>, ordered_kg: PositiveKg) -> Text {
  json.encode(Day { ..day_for_owners(raft_owners, ordered_kg), date: date_of(9, 2) })
}

test "everyone is still level when rafts change hands or come late" with scenarios {
  var day = Day { ..day_for_owners(["Ana", "Brais", "Carme", "Brais"], 1), orders: Map() }
  day.owners["Eloy"] = Owner { boat_kg: 4000 }
  standing = standing_of([0, 320_000, 160_000, 160_000], owed: [160_000], last_day: date_of(8, 31))
  with_tool(Files { day, standing }, () => {
    expect output_of("{starting} --save new") == """
      New season from 2027-09-01

      Standing for tomorrow, next in line first
      Owner  Rafts  Sold  Declined    Owed  Carried  Per raft
      Ana        1     0         0  160000   160000         0
      Brais      2     0         0       0        0         0
      Carme      1     0         0       0        0         0
      Dora       0     0         0       0        0         -
      Eloy       0     0         0       0        0         -

      """
    write_file("second", second_day(["Ana", "Brais", "Carme", "Carme", "Dora", "Eloy"], 32_000))
    expect output_of("plan second --standing new") == """
      Harvest list for 2027-09-02
      Order  Buyer    Owner  Raft  Zone  Grade   Turn        kg
      601    Cannery  Ana    R1    A     medium  catch-up  4000
      601    Cannery  Ana    R1    A     medium  catch-up  4000
      601    Cannery  Ana    R1    A     medium  ordinary  4000
      601    Cannery  Brais  R2    B     medium  ordinary  4000
      601    Cannery  Carme  R3    C     medium  ordinary  4000
      601    Cannery  Dora   R5    D     medium  ordinary  4000
      601    Cannery  Eloy   R6    E     medium  ordinary  4000
      601    Cannery  Carme  R4    C     medium  ordinary  4000

      Catch-up took 8000 kg of the 8000 kg allowed

      Standing for tomorrow, next in line first
      Owner  Rafts   Sold  Declined    Owed  Carried  Per raft
      Ana        1  12000         0  152000   160000      4000
      Brais      1   4000         0       0        0      4000
      Carme      2   8000         0       0        0      4000
      Dora       1   4000         0       0        0      4000
      Eloy       1   4000         0       0        0      4000

      """
  })
}

test "an owed owner who misses the first day is first in line when she returns" with scenarios {
  day = Day { ..day_for_owners(["Brais", "Carme"], 1), orders: Map() }
  standing = standing_of([0, 24_000, 24_000], owed: [24_000], last_day: date_of(8, 31))
  landed: List<Text> = [`{"order": "601", "raft": "R1", "kg": 3900}`]
  with_tool(Files { day, standing, landed }, () => {
    expect output_of("{starting} --save new") == """
      New season from 2027-09-01

      Standing for tomorrow, next in line first
      Owner  Rafts  Sold  Declined   Owed  Carried  Per raft
      Brais      1     0         0      0        0         0
      Carme      1     0         0      0        0         0
      Ana        0     0         0  24000    24000         -

      """
    write_file("second", second_day(["Ana", "Brais", "Carme"], 4000))
    expect output_of("settle second --standing new --landed landed") == """
      Landings for 2027-09-02
      Order  Buyer    Owner  Short     Listed  Landed
      601    Cannery  Ana    declined    4000    3900

      Standing for tomorrow, next in line first
      Owner  Rafts  Sold  Declined   Owed  Carried  Per raft
      Brais      1     0         0      0        0         0
      Carme      1     0         0      0        0         0
      Ana        1  3900       100  24000    24000      4000

      """
  })
}

test "a day that's already counted is refused, and nothing is saved" with scenarios {
  with_tool(Files { day: counted_day(), standing: last_season() }, () => {
    expect run_command("{starting} --save new") == refusal(2, already_counted)
    expect read_file("new") is none
  })
}

test "a second spelling of an account is refused, and nothing is saved" with scenarios {
  with_tool(Files { day: first_day(brais: "brais"), standing: last_season() }, () => {
    expect run_command("{starting} --save new") == refusal(2, `"brais" is listed twice`)
    expect read_file("new") is none
  })
}

test "season names a slip in either file as plan does, and saves nothing" with scenarios {
  (file, right, wrong) = each(
    ("day", `"kg":4000`, `"kg":0`),
    ("day", `"boat_kg"`, `"boat"`),
    ("day", `"zone":"Cangas"`, `"zone":"Canjas"`),
    ("day", `"declines":[]`, `"declines":[{"owner":"Dora"}]`),
    ("standing", `"owed_kg"`, `"owed"`),
    ("standing", `"Carme"`, `"ANA"`),
  )
  with_tool(Files {}, () => {
    replace_in_file(file, right, wrong)
    refused = run_command("plan day --standing standing")
    expect refused.exit_code == 2
    expect run_command("{starting} --save new") == refused
    expect read_file("new") is none
  })
}

test "season never replaces a file" with scenarios {
  output = each("day", "standing", "sales")
  with_tool(Files {}, () => {
    before = read_file(output)
    expect run_command("{starting} --save {output}")
      == refusal(3, "\"{output}\": it already exists")
    expect read_file(output) == before
  })
}

test "whatever fails, a new season's standing is saved whole or not at all" with scenarios {
  with_tool(Files {}, () => check_all_or_nothing("{starting} --save new"))
}
