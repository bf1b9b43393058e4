// Runs `sales` through the real main.
import json
import server/scenarios { CommandResult, read_file, run_command, write_file }
import ./samples { standing_of }
import ./tool { Files, refusal, saved, with_tool }

test "past sales start a standing or add to one, and never replace a file" with scenarios {
  with_tool(Files {}, () => {
    expect run_command("sales sales --save new") == CommandResult {}
    expect saved("new") == standing_of([5, 0, 2])
    expect run_command("sales sales --standing standing --save more") == CommandResult {}
    expect saved("more") == standing_of([6, 0, 2])
    expect run_command("sales sales --save standing") == refusal(3, `"standing": it already exists`)
    expect saved("standing") == standing_of([1, 0, 0])
  })
}

test "a slip in past sales is named, and nothing is saved" with scenarios {
  (sale, message) = each(
    (`{"owner": "ANA", "kg": 1}`, `"ANA" is listed twice`),
    (`{"owner": "Ana", "kg": 9007199254740991}`, "a total is too large to keep exactly"),
    (`{"owner": "Ana", "kg": 1.5}`, "sales: [0].kg: must be a whole number"),
  )
  with_tool(Files { sales: [sale] }, () => {
    expect run_command("sales sales --standing standing --save next") == refusal(2, message)
    expect read_file("next") is none
  })
}

test "sales with no standing names a slip or a missing file plainly" with scenarios {
  with_tool(Files {}, () => {
    command = "sales s.json --save new.json"
    expect run_command(command) == refusal(2, `"s.json": no such file or folder`)
    write_file("s.json", `[{"owner": "Ana", "kg": 1.5}]`)
    expect run_command(command) == refusal(2, "s.json: [0].kg: must be a whole number")
  })
}
