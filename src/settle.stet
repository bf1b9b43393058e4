// The library's evening call, `settle_day`, which counts a day by what was really landed.
part proofs/settle

import ./books { Ratio, raft_count }
import ./day { Day, Kg }
import ./harvest { Load, catch_up_kg_of_owner, kg_of_owner }
import ./landing { Landing, Weighing, tally }
import ./plan { Plan, plan_day }
import ./queue { exact }
import ./reckoning { Reckoning, counted_catch_up_kg, taken_off_kg, total_kg, unexplained_kg }
import ./safeguards {
  charges_no_more_than_it_should, is_as_listed, keeps_a_lead, settling_does_no_harm,
}
import ./scales { are_the_totals, go_with_the_list, kg_landed_by, landed_kg }
import ./standing { Account, PerRaft, Standing, TooManyKilograms, checked_kg }

pub data Settlement {
  landings: List<Landing>,  // in the order of their first weighing
  lost_kg: Map<Text, Kg>,   // the turns that are still lost to closures today, by owner
  tomorrow: Standing,
}

// Returns the standing by what was landed. `day` and `morning` have to be as they were when the
// list went out, since the list is worked out from them again.
pub fn settle_day(day: Day, morning: Standing, weighings: [Weighing]) -> Settlement {
  // Each owner's sales rise by exactly what their rafts landed, and their carried amount is kept.
  claim if succeeds {
    every owner, before in morning.accounts {
      result.tomorrow.accounts.get(owner) is some(after)
        and after.sold_kg == before.sold_kg + kg_landed_by(day, weighings, owner)
        and after.carried_kg == before.carried_kg
    }
  }

  // Landing exactly the list gives exactly the plan's standing.
  claim if succeeds {
    spec planned = plan_day(day, morning)
    if is_as_listed(day, planned, weighings) { result.tomorrow == planned.tomorrow }
  }

  // What's given back is never charged, and catch-up never counts for more than was listed.
  claim if succeeds {
    every owner, _ in morning.accounts {
      charges_no_more_than_it_should(day, morning, plan_day(day, morning), weighings, result, owner)
    }
  }

  // An owner whose waters were all closed keeps the smaller of the morning's lead and the plan's.
  claim if succeeds {
    every owner, _ in morning.accounts {
      every other, _ in morning.accounts {
        keeps_a_lead(day, morning, plan_day(day, morning).tomorrow, result.tomorrow, owner, other)
      }
    }
  }

  // The landings are the totals of the plan's list and of the weighings, which go with that list.
  claim if succeeds {
    spec loads = plan_day(day, morning).list.loads
    go_with_the_list(day, loads, weighings)
      and are_the_totals(day, loads, weighings, result.landings)
  }

  // The accounts and the lost turns are exactly those that the rules in src/reckoning.stet give.
  claim if succeeds {
    Reckoning { day, morning, plan: plan_day(day, morning), landings: result.landings }.gives(
      result.tomorrow, result.lost_kg,
    )
  }

  // It refuses what `plan_day` refuses, and weighings that don't go with the list. Otherwise it can
  // only refuse a total that's too large.
  claim if plan_day(day, morning) returns planned
      and go_with_the_list(day, planned.list.loads, weighings) {
    succeeds or fails TooManyKilograms {}
  } else {
    fails
  }

  plan = plan_day(day, morning)
  settlement = settle_plan(day, morning, plan, tally(day, plan.list.loads, weighings))
  proof settling_does_no_harm(day, morning, plan, weighings, settlement)
  settlement
}

fn settle_plan(
  day: Day,
  morning: Standing,
  plan: Plan,
  take landings: List<Landing>,
) -> Settlement {
  proved require every landing in landings { landing.listed_catch_up_kg <= landing.listed_kg }

  spec reckoning = Reckoning { day, morning, plan, landings: old landings }
  claim if succeeds { identical(result.landings, old landings) }
  claim if succeeds { reckoning.gives(result.tomorrow, result.lost_kg) }

  charges = charges_for(morning, plan, landings)
  raft_counts = day.raft_counts()
  least = least_rise(morning, plan, charges, raft_counts)
  lost_kg = if least is some(rise) {
    limited(plan.list.lost_kg, rise, raft_counts)
  } else {
    plan.list.lost_kg
  }

  proof finds_the_least_rise(reckoning, charges, raft_counts, least)
  proof keeps_the_most(reckoning, raft_counts, least, lost_kg)

  var tomorrow = plan.tomorrow
  for owner, charge in charges {
    invariant every each: Text {
      if charges.has(each) and not _rest.has(each) {
        tomorrow.accounts.get(each) is some(after)
          and reckoning.is_settled(each, after, lost_kg.get(each) else 0)
      } else {
        tomorrow.accounts.get(each) == plan.tomorrow.accounts.get(each)
      }
    }

    tomorrow.accounts[owner] = charge.added_to(morning.accounts[owner], lost_kg.get(owner) else 0)
  }

  Settlement { landings, lost_kg, tomorrow }
}

// What the day counts against one owner.
data Charge {
  sold_kg: i128 = 0,
  declined_kg: i128 = 0,
  paid_kg: i128 = 0,  // how far their debt falls
}

spec fn Charge.is_right(self, reckoning: Reckoning, owner: Str) -> Bool {
  @sold_kg == landed_kg(reckoning.landings, owner)
    and @declined_kg == reckoning.declined_kg(owner)
    and @paid_kg == reckoning.paid_kg(owner)
}

// Returns a charge for each account.
fn charges_for(morning: Standing, plan: Plan, landings: [Landing]) -> Map<Text, Charge> {
  proved require every landing in landings { landing.listed_catch_up_kg <= landing.listed_kg }

  claim every owner: Text { result.has(owner) == morning.accounts.has(owner) }
  claim every day: Day, owner: Text {
    if result.get(owner) is some(charge) {
      charge.is_right(Reckoning { day, morning, plan, landings }, owner)
    }
  }

  var charges = Map<Text, Charge>()
  for owner, _ in morning.accounts { charges[owner] = Charge {} }
  for at, offer in plan.list.declined {
    invariant every each: Text { charges.has(each) == morning.accounts.has(each) }
    invariant every owner, charge in charges {
      charge.sold_kg == 0
        and charge.declined_kg == kg_of_owner(plan.list.declined[..at], owner)
        and charge.paid_kg == catch_up_kg_of_owner(plan.list.declined[..at], owner)
    }

    charges[offer.owner].add_declined(offer)
  }

  for at, landing in landings {
    invariant every each: Text { charges.has(each) == morning.accounts.has(each) }
    invariant every owner, charge in charges {
      charge.sold_kg == landed_kg(landings[..at], owner)
        and charge.declined_kg
          == kg_of_owner(plan.list.declined, owner) + unexplained_kg(landings[..at], owner)
        and charge.paid_kg
          == catch_up_kg_of_owner(plan.list.declined, owner)
            + counted_catch_up_kg(landings[..at], owner)
    }

    charges[landing.owner].add_landing(landing)
  }

  // The last of a debt is rounded up to a worthwhile load, so catch-up may be more than it paid.
  for owner, before in morning.accounts {
    invariant every each: Text { charges.has(each) == morning.accounts.has(each) }
    invariant every each, charge in charges {
      spec counted_kg =
        catch_up_kg_of_owner(plan.list.declined, each) + counted_catch_up_kg(landings, each)
      charge.sold_kg == landed_kg(landings, each)
        and charge.declined_kg
          == kg_of_owner(plan.list.declined, each) + unexplained_kg(landings, each)
        and charge.paid_kg
          == if _rest.has(each) {
            counted_kg
          } else {
            min(counted_kg, taken_off_kg(morning, plan, each))
          }
    }

    due_kg = before.owed_kg + (plan.list.lost_kg.get(owner) else 0)
    edit charge = charges[owner]
    charge.paid_kg = min(charge.paid_kg, due_kg - plan.tomorrow.accounts[owner].owed_kg)
  }

  charges
}

fn Charge.add_declined(edit self, offer: Load) {
  @declined_kg += offer.kg
  if offer.turn is :catch_up { @paid_kg += offer.kg }
}

fn Charge.add_landing(edit self, landing: Landing) {
  declined_kg = if landing.why is none { landing.short_kg() } else { 0 }
  @sold_kg += landing.landed_kg
  @declined_kg += declined_kg
  @paid_kg += min(landing.listed_catch_up_kg, landing.landed_kg + declined_kg)
}

// Today's catch-up may have paid for a lost turn that's now struck off, so a debt stops at 0.
fn Charge.added_to(self, morning: Account, lost_kg: Kg) -> Account {
  Account {
    ..morning,
    sold_kg: checked_kg(morning.sold_kg + @sold_kg),
    declined_kg: checked_kg(morning.declined_kg + @declined_kg),
    owed_kg: checked_kg(max(morning.owed_kg + lost_kg - @paid_kg, 0)),
  }
}

// Of the owners who are left lower than planned, returns the least that one still rose today, apart
// from lost turns. The front of the line may have moved no further. Returns none if nobody is
// lower.
fn least_rise(
  morning: Standing,
  plan: Plan,
  charges: Map<Text, Charge>,
  raft_counts: Map<Text, Int>,
) -> PerRaft? {
  proved require every _, rafts in raft_counts { rafts > 0 }

  claim is_the_least(morning, plan, charges, raft_counts, result)

  var least: PerRaft? = none
  for owner, rafts in raft_counts {
    invariant every each, count in raft_counts {
      if not _rest.has(each) and is_lower(morning, plan, charges, each) {
        least is some(found)
          and exact(found).is_at_most(Ratio { kg: rise_of(charges, each), rafts: count })
      }
    }

    invariant if least is some(found) {
      found.kg >= 0 and any each, count in raft_counts {
        is_lower(morning, plan, charges, each)
          and found.kg == rise_of(charges, each)
          and found.rafts == count
      }
    }

    charge = charges[owner]
    rise_kg = charge.sold_kg + charge.declined_kg - charge.paid_kg
    planned_kg = plan.tomorrow.accounts[owner].place(rafts).kg
      - morning.accounts[owner].place(rafts).kg
      - (plan.list.lost_kg.get(owner) else 0)
    if rise_kg >= planned_kg { continue }

    rise = PerRaft { kg: Size(rise_kg), rafts }
    if least is some(so_far) and not rise.is_behind(so_far) { continue }
    least = rise
  }

  least
}

// Returns the lost turns that remain if they may move nobody further than `rise`.
fn limited(lost_kg: Map<Text, Kg>, rise: PerRaft, raft_counts: Map<Text, Int>) -> Map<Text, Kg> {
  claim is_limited(lost_kg, rise, raft_counts, result)

  var remaining = Map<Text, Kg>()
  for owner, planned_kg in lost_kg {
    kg = min(planned_kg, i128(rise.kg) * raft_counts[owner] / rise.rafts)
    if kg > 0 { remaining[owner] = Kg(kg) }
  }

  remaining
}
