// What a settled day counts against each owner.
part proofs/settling/lemmas/charges

import ./day { Kg }
import ./harvest { Load }
import ./landing { Landing }
import ./plan { Plan }
import ./standing { Account, Standing, checked_kg }
import ./proofs/planning/list { catch_up_kg_of_owner, kg_of_owner }
import ./proofs/settling/rules { counted_catch_up_kg, taken_off_kg, total_kg, unexplained_kg }
import ./proofs/settling/weighings { landed_kg }

pub data Charge {
  // From the plan's standing.
  planned_paid_kg: Int,  // how far it lowered the owner's debt
  planned_rise_kg: Int,  // how far it raised their place, apart from lost turns

  // From the plan's declined offers, and the landings.
  sold_kg: i128 = 0,
  declined_kg: i128 = 0,
  catch_up_kg: i128 = 0,  // the catch-up that still counts, whether it was sold or declined
}

// Returns a charge for each account.
pub fn charges_for(morning: Standing, plan: Plan, landings: [Landing]) -> Map<Text, Charge> {
  proved require every landing in landings { landing.listed_catch_up_kg <= landing.listed_kg }

  claim are_the_charges(result, morning, plan, plan.list.declined, landings)

  var charges = Map<Text, Charge>()
  for owner, before in morning.accounts {
    invariant every _, charge in charges {
      charge.sold_kg == 0 and charge.declined_kg == 0 and charge.catch_up_kg == 0
    }

    lost_kg = plan.list.lost_kg.get(owner) else 0
    charges[owner] = Charge.new(before, plan.tomorrow.accounts[owner], lost_kg)
  }

  for at, offer in plan.list.declined {
    invariant are_the_charges(charges, morning, plan, plan.list.declined[..at], [])

    charges[offer.owner].add_declined(offer)
  }

  for at, landing in landings {
    invariant are_the_charges(charges, morning, plan, plan.list.declined, landings[..at])

    charges[landing.owner].add_landing(landing)
  }

  charges
}

fn Charge.new(before: Account, planned: Account, lost_kg: Kg) -> Charge {
  Charge {
    planned_paid_kg: before.owed_kg + lost_kg - planned.owed_kg,
    planned_rise_kg: planned.place_kg() - before.place_kg() - lost_kg,
  }
}

fn Charge.add_declined(edit self, offer: Load) {
  @declined_kg += offer.kg
  if offer.turn is :catch_up { @catch_up_kg += offer.kg }
}

fn Charge.add_landing(edit self, landing: Landing) {
  declined_kg = if landing.why is none { landing.short_kg() } else { 0 }
  @sold_kg += landing.landed_kg
  @declined_kg += declined_kg
  @catch_up_kg += min(landing.listed_catch_up_kg, landing.landed_kg + declined_kg)
}

// Returns how far the owner's debt falls. That may be less than their catch-up, since the last of a
// debt is rounded up to a worthwhile load.
fn Charge.paid_kg(self) -> i128 { min(@catch_up_kg, @planned_paid_kg) }

// Returns how far the owner's place rises, apart from lost turns.
pub fn Charge.rise_kg(self) -> i128 { @sold_kg + @declined_kg - @paid_kg() }

// Today's catch-up may have paid for a lost turn that's now struck off, so a debt stops at 0.
pub fn Charge.added_to(self, morning: Account, lost_kg: Kg) -> Account {
  Account {
    ..morning,
    sold_kg: checked_kg(morning.sold_kg + @sold_kg),
    declined_kg: checked_kg(morning.declined_kg + @declined_kg),
    owed_kg: checked_kg(max(morning.owed_kg + lost_kg - @paid_kg(), 0)),
  }
}
