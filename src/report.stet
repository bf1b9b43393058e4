// Lays out a plan as text for the office to print.
import unicode { Align }
import ./day { Day }
import ./harvest { Load }
import ./rotation { Plan }
import ./standing { PerRaft, Standing }

// The plan has to be the one that was made for this day.
pub fn report(day: Day, plan: Plan) -> Text {
  var sections: List<Text> = ["Harvest list for {day.date}\n" + load_table(day, plan.list.loads)]
  if not plan.list.unfilled_kg.is_empty() {
    sections.push("Unfilled\n" + unfilled_table(day, plan))
  }

  sections.push("Standing for tomorrow, next in line first\n" + standing_table(day, plan.tomorrow))
  sections.join("\n")
}

fn load_table(day: Day, loads: [Load]) -> Text {
  rows: List<List<Text>> = loads.map(load => {
    raft = day.rafts[load.raft]
    buyer = day.orders[load.order].buyer
    [load.order, buyer, load.owner, load.raft, raft.zone, raft.grade.name, "{load.kg}"]
  })

  format(["Order", "Buyer", "Owner", "Raft", "Zone", "Grade"], ["kg"], rows)
}

fn unfilled_table(day: Day, plan: Plan) -> Text {
  var rows = List<List<Text>>()
  for name, kg in plan.list.unfilled_kg {
    order = day.orders[name]
    rows.push([name, order.buyer, order.grade.name, "{kg}"])
  }

  format(["Order", "Buyer", "Grade"], ["kg"], rows)
}

data Member { name: Str, place: PerRaft }

fn standing_table(day: Day, standing: Standing) -> Text {
  var members = List<Member>()
  raft_counts = day.raft_counts()
  for name, rafts in raft_counts {
    members.push(Member { name, place: PerRaft { kg: standing.accounts[name].sold_kg, rafts } })
  }

  members.sort_by(member => member.name)
  members.sort_with((a, b) => a.place.is_behind(b.place))

  var rows = List<List<Text>>()
  for member in members {
    place = member.place
    rows.push([member.name, "{place.rafts}", "{place.kg}", "{place.kg / place.rafts}"])
  }

  for name, account in standing.accounts {
    if not raft_counts.has(name) { rows.push([name, "0", "{account.sold_kg}"]) }
  }

  format(["Owner"], ["Rafts", "Sold", "Per raft"], rows)
}

// Columns of words come first, and then columns of numbers.
fn format(words: List<Text>, numbers: List<Text>, rows: List<List<Text>>) -> Text {
  if rows.is_empty() { return "(none)\n" }
  alignments = List.filled(words.size, Align.left) + List.filled(numbers.size, Align.right)
  unicode.format_table([words + numbers] + rows, alignments)
}
