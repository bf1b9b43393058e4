// The library's evening call, `settle_day`, which counts a day by what was really landed.
import ./day { Day, Kg }
import ./harvest { Load }
import ./landing { BadWeighing, Landing, Weighing, tally }
import ./plan { Plan, plan_day }
import ./standing { Account, PerRaft, Standing, checked_kg }

pub data Settlement {
  landings: List<Landing>,  // in the order of their first weighing
  lost_kg: Map<Text, Kg>,   // the turns that are still lost to closures today, by owner
  tomorrow: Standing,
}

// Returns the standing by what was landed. `day` and `morning` have to be as they were when the
// list went out, since the list is worked out from them again.
pub fn settle_day(day: Day, morning: Standing, weighings: [Weighing]) -> Settlement {
  plan = plan_day(day, morning)
  landings = tally(day, plan.list.loads, weighings)
  charges = charges_for(morning, plan, landings)
  raft_counts = day.raft_counts()
  lost_kg = if least_rise(morning, plan, charges, raft_counts) is some(rise) {
    limited(plan.list.lost_kg, rise, raft_counts)
  } else {
    plan.list.lost_kg
  }

  var tomorrow = plan.tomorrow
  for owner, charge in charges {
    tomorrow.accounts[owner] = charge.added_to(morning.accounts[owner], lost_kg.get(owner) else 0)
  }

  Settlement { landings, lost_kg, tomorrow }
}

pub data NoNextDate {}

pub NoNextDate is Shown {
  fn text(self) -> Text { "the calendar has no next date" }
}

// Returns the next date's file, with the stock that's left, for the office to add its orders to.
pub fn next_day(day: Day, weighings: [Weighing]) -> Day {
  date = day.date.plus_days(1) else fail NoNextDate {}
  var rafts = day.rafts
  for weighing in weighings {
    edit raft = rafts.get(weighing.raft) else fail BadWeighing.unknown_raft(weighing.raft)
    raft.stock_kg = max(raft.stock_kg - weighing.kg, 0)
  }

  Day { ..day, date, rafts, orders: Map(), declines: [] }
}

// What the day counts against one owner.
data Charge {
  sold_kg: i128 = 0,
  declined_kg: i128 = 0,
  paid_kg: i128 = 0,  // how far their debt falls
}

// Returns a charge for each account.
fn charges_for(morning: Standing, plan: Plan, landings: [Landing]) -> Map<Text, Charge> {
  var charges = Map<Text, Charge>()
  for owner, _ in morning.accounts { charges[owner] = Charge {} }
  for offer in plan.list.declined { charges[offer.owner].add_declined(offer) }
  for landing in landings { charges[landing.owner].add_landing(landing) }

  // The last of a debt is rounded up to a worthwhile load, so catch-up may be more than it paid.
  for owner, before in morning.accounts {
    due_kg = before.owed_kg + (plan.list.lost_kg.get(owner) else 0)
    edit charge = charges[owner]
    charge.paid_kg = min(charge.paid_kg, due_kg - plan.tomorrow.accounts[owner].owed_kg)
  }

  charges
}

fn Charge.add_declined(edit self, offer: Load) {
  @declined_kg += offer.kg
  if offer.turn is :catch_up { @paid_kg += offer.kg }
}

fn Charge.add_landing(edit self, landing: Landing) {
  declined_kg = if landing.why is none { landing.short_kg() } else { 0 }
  @sold_kg += landing.landed_kg
  @declined_kg += declined_kg
  @paid_kg += min(landing.listed_catch_up_kg, landing.landed_kg + declined_kg)
}

// Today's catch-up may have paid for a lost turn that's now struck off, so a debt stops at 0.
fn Charge.added_to(self, morning: Account, lost_kg: Kg) -> Account {
  Account {
    sold_kg: checked_kg(morning.sold_kg + @sold_kg),
    declined_kg: checked_kg(morning.declined_kg + @declined_kg),
    owed_kg: checked_kg(max(morning.owed_kg + lost_kg - @paid_kg, 0)),
  }
}

// Of the owners who are left lower than planned, returns the least that one still rose today, apart
// from lost turns. The front of the line may have moved no further. Returns none if nobody is
// lower.
fn least_rise(
  morning: Standing,
  plan: Plan,
  charges: Map<Text, Charge>,
  raft_counts: Map<Text, Int>,
) -> PerRaft? {
  var least: PerRaft? = none
  for owner, rafts in raft_counts {
    charge = charges[owner]
    rise_kg = charge.sold_kg + charge.declined_kg - charge.paid_kg
    planned_kg = plan.tomorrow.accounts[owner].place(rafts).kg
      - morning.accounts[owner].place(rafts).kg
      - (plan.list.lost_kg.get(owner) else 0)
    if rise_kg >= planned_kg { continue }

    rise = PerRaft { kg: Size(rise_kg), rafts }
    if least is some(so_far) and not rise.is_behind(so_far) { continue }
    least = rise
  }

  least
}

// Returns the lost turns that remain if they may move nobody further than `rise`.
fn limited(lost_kg: Map<Text, Kg>, rise: PerRaft, raft_counts: Map<Text, Int>) -> Map<Text, Kg> {
  var remaining = Map<Text, Kg>()
  for owner, planned_kg in lost_kg {
    kg = min(planned_kg, i128(rise.kg) * raft_counts[owner] / rise.rafts)
    if kg > 0 { remaining[owner] = Kg(kg) }
  }

  remaining
}
