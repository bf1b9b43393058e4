// The library's evening call, `settle_day`, which counts a day by what was really landed.
import ./day { Day, Kg }
import ./harvest { Load }
import ./landing { Landing, Weighing, tally }
import ./plan { Plan, plan_day }
import ./standing { Account, Standing, checked_kg }

pub data Settlement {
  landings: List<Landing>,  // in the order of their first weighing
  lost_kg: Map<Text, Kg>,   // the turns that are still lost to closures today, by owner
  tomorrow: Standing,
}

// Returns the standing by what was landed. `day` and `morning` have to be as they were when the
// list went out, since the list is worked out from them again.
pub fn settle_day(day: Day, morning: Standing, weighings: [Weighing]) -> Settlement {
  plan = plan_day(day, morning)
  landings = tally(day, plan.list.loads, weighings)
  charges = charges_for(morning, plan, landings)
  lost_kg = plan.list.lost_kg

  var tomorrow = plan.tomorrow
  for owner, charge in charges {
    tomorrow.accounts[owner] = charge.added_to(morning.accounts[owner], lost_kg.get(owner) else 0)
  }

  Settlement { landings, lost_kg, tomorrow }
}

// What the day counts against one owner.
data Charge {
  sold_kg: i128 = 0,
  declined_kg: i128 = 0,
  paid_kg: i128 = 0,  // how far their debt falls
}

// Returns a charge for each account.
fn charges_for(morning: Standing, plan: Plan, landings: [Landing]) -> Map<Text, Charge> {
  var charges = Map<Text, Charge>()
  for owner, _ in morning.accounts { charges[owner] = Charge {} }
  for offer in plan.list.declined { charges[offer.owner].add_declined(offer) }
  for landing in landings { charges[landing.owner].add_landing(landing) }

  // The last of a debt is rounded up to a worthwhile load, so catch-up may be more than it paid.
  for owner, before in morning.accounts {
    due_kg = before.owed_kg + (plan.list.lost_kg.get(owner) else 0)
    edit charge = charges[owner]
    charge.paid_kg = min(charge.paid_kg, due_kg - plan.tomorrow.accounts[owner].owed_kg)
  }

  charges
}

fn Charge.add_declined(edit self, offer: Load) {
  @declined_kg += offer.kg
  if offer.turn is :catch_up { @paid_kg += offer.kg }
}

fn Charge.add_landing(edit self, landing: Landing) {
  declined_kg = if landing.why is none { landing.short_kg() } else { 0 }
  @sold_kg += landing.landed_kg
  @declined_kg += declined_kg
  @paid_kg += min(landing.listed_catch_up_kg, landing.landed_kg + declined_kg)
}

fn Charge.added_to(self, morning: Account, lost_kg: Kg) -> Account {
  Account {
    sold_kg: checked_kg(morning.sold_kg + @sold_kg),
    declined_kg: checked_kg(morning.declined_kg + @declined_kg),
    owed_kg: checked_kg(morning.owed_kg + lost_kg - @paid_kg),
  }
}
