// Lays out a plan, a settlement or a new season as text for the office to print.
import unicode { Align }
import ./day { Day, Kg }
import ./harvest { Load }
import ./landing { Landing }
import ./plan { Plan }
import ./queue { Rank }
import ./settle { Settlement }
import ./standing { Account, Standing }

// The plan has to be the one that was made for this day.
pub fn report(day: Day, plan: Plan) -> Text {
  var sections: List<Text> = ["Harvest list for {day.date}\n" + load_table(day, plan.list.loads)]
  if plan.list.loads.any(load => load.turn is :catch_up)
      or plan.tomorrow.accounts.any((_, account) => account.owed_kg > 0) {
    sections.push(catch_up_line(day, plan.list.loads))
  }

  if not plan.list.declined.is_empty() {
    sections.push("Declined\n" + load_table(day, plan.list.declined))
  }

  if not plan.list.lost_kg.is_empty() { sections.push(lost_section(plan.list.lost_kg)) }

  if not plan.list.unfilled_kg.is_empty() {
    sections.push("Unfilled\n" + unfilled_table(day, plan))
  }

  sections.push(standing_section(day, plan.tomorrow))
  sections.join("\n")
}

// The settlement has to be the one that was made for this day.
pub fn landings_report(day: Day, settlement: Settlement) -> Text {
  var sections: List<Text> = ["Landings for {day.date}\n" + landing_table(day, settlement.landings)]
  if not settlement.lost_kg.is_empty() { sections.push(lost_section(settlement.lost_kg)) }
  sections.push(standing_section(day, settlement.tomorrow))
  sections.join("\n")
}

pub fn season_report(day: Day, standing: Standing) -> Text {
  "New season from {day.date}\n\n" + standing_section(day, standing)
}

fn lost_section(lost_kg: Map<Text, Kg>) -> Text {
  rows: List<List<Text>> = lost_kg.map((owner, kg) => [owner, "{kg}"])
  "Turns lost to closures\n" + format(["Owner"], ["kg"], rows)
}

fn standing_section(day: Day, standing: Standing) -> Text {
  "Standing for tomorrow, next in line first\n" + standing_table(day, standing)
}

fn landing_table(day: Day, landings: [Landing]) -> Text {
  rows: List<List<Text>> = landings.map(landing => {
    buyer = day.orders[landing.order].buyer
    short = if landing.short_kg() == 0 { "-" } else { landing.why?.name else "declined" }
    [landing.order, buyer, landing.owner, short, "{landing.listed_kg}", "{landing.landed_kg}"]
  })

  format(["Order", "Buyer", "Owner", "Short"], ["Listed", "Landed"], rows)
}

fn load_table(day: Day, loads: [Load]) -> Text {
  rows: List<List<Text>> = loads.map(load => {
    raft = day.rafts[load.raft]
    turn = if load.turn is :catch_up { "catch-up" } else { "ordinary" }
    buyer = day.orders[load.order].buyer
    [load.order, buyer, load.owner, load.raft, raft.zone, raft.grade.name, turn, "{load.kg}"]
  })

  format(["Order", "Buyer", "Owner", "Raft", "Zone", "Grade", "Turn"], ["kg"], rows)
}

fn catch_up_line(day: Day, loads: [Load]) -> Text {
  used_kg = loads.sum(load => if load.turn is :catch_up { i128(load.kg) } else { 0 })
  "Catch-up took {used_kg} kg of the {day.catch_up_limit_kg()} kg allowed\n"
}

fn unfilled_table(day: Day, plan: Plan) -> Text {
  var rows = List<List<Text>>()
  for name, kg in plan.list.unfilled_kg {
    order = day.orders[name]
    rows.push([name, order.buyer, order.grade.name, "{kg}"])
  }

  format(["Order", "Buyer", "Grade"], ["kg"], rows)
}

data Member { name: Str, account: Account, rafts: Size }

fn standing_table(day: Day, standing: Standing) -> Text {
  raft_counts = day.raft_counts()
  var members = standing.accounts.map((name, account) => Member {
    name,
    account,
    rafts: raft_counts.get(name) else 0,
  })

  members.sort_with((a, b) => a.is_listed_before(b))
  shows_carried = members.any(member => member.account.carried_kg > 0)
  var headings: List<Text> = ["Rafts", "Sold", "Declined", "Owed"]
  if shows_carried { headings.push("Carried") }
  headings.push("Per raft")
  format(["Owner"], headings, members.map(member => member.row(shows_carried)))
}

// Those who have no rafts today aren't in the queue, and are listed last.
fn Member.is_listed_before(self, other: Member) -> Bool {
  if @rafts == 0 or other.rafts == 0 {
    return (@rafts == 0, @name) < (other.rafts == 0, other.name)
  }

  @rank().goes_before(other.rank(), :ordinary)
}

fn Member.rank(self) -> Rank { Rank.of(@name, @account, @rafts) }

fn Member.row(self, shows_carried: Bool) -> List<Text> {
  var cells: List<Text> = [
    @name,
    "{@rafts}",
    "{@account.sold_kg}",
    "{@account.declined_kg}",
    "{@account.owed_kg}",
  ]
  if shows_carried { cells.push("{@account.carried_kg}") }
  cells.push(if @rafts == 0 { "-" } else { "{@rank().place.kg / @rafts}" })
  cells
}

// Columns of words come first, and then columns of numbers.
fn format(words: List<Text>, numbers: List<Text>, rows: List<List<Text>>) -> Text {
  if rows.is_empty() { return "(none)\n" }
  alignments = List.filled(words.size, Align.left) + List.filled(numbers.size, Align.right)
  unicode.format_table([words + numbers] + rows, alignments)
}
