// The library's evening call, `settle_day`, which counts a day by what was really landed.
part proofs/settling/lemmas/least_rise

import ./charge { Charge, are_the_charges, charges_for }
import ./day { Day, Kg }
import ./landing { Landing, Weighing, tally }
import ./plan { Plan, plan_day }
import ./queue { exact }
import ./standing { PerRaft, Standing, TooManyKilograms }
import ./proofs/planning/books { Ratio, raft_count }
import ./proofs/settling/harm {
  charges_no_more_than_it_should, is_as_listed, keeps_a_lead, settling_does_no_harm,
}
import ./proofs/settling/rules { Reckoning }
import ./proofs/settling/weighings { are_the_totals, go_with_the_list, kg_landed_by }

pub data Settlement {
  landings: List<Landing>,  // in the order of their first weighing
  lost_kg: Map<Text, Kg>,   // the turns that are still lost to closures today, by owner
  tomorrow: Standing,
}

// Returns the standing by what was landed. `day` and `morning` have to be as they were when the
// list went out, since the list is worked out from them again.
pub fn settle_day(day: Day, morning: Standing, weighings: [Weighing]) -> Settlement {
  // Each owner's sales rise by exactly what their rafts landed, and their carried amount is kept.
  claim if succeeds {
    every owner, before in morning.accounts {
      result.tomorrow.accounts.get(owner) is some(after)
        and after.sold_kg == before.sold_kg + kg_landed_by(day, weighings, owner)
        and after.carried_kg == before.carried_kg
    }
  }

  // Landing exactly the list gives exactly the plan's standing.
  claim if succeeds {
    spec planned = plan_day(day, morning)
    if is_as_listed(day, planned, weighings) { result.tomorrow == planned.tomorrow }
  }

  // What's given back is never charged, and catch-up never counts for more than was listed.
  claim if succeeds {
    every owner, _ in morning.accounts {
      charges_no_more_than_it_should(day, morning, plan_day(day, morning), weighings, result, owner)
    }
  }

  // An owner whose waters were all closed keeps the smaller of the morning's lead and the plan's.
  claim if succeeds {
    every owner, _ in morning.accounts {
      every other, _ in morning.accounts {
        keeps_a_lead(day, morning, plan_day(day, morning).tomorrow, result.tomorrow, owner, other)
      }
    }
  }

  // The landings are the totals of the plan's list and of the weighings, which go with that list.
  claim if succeeds {
    spec loads = plan_day(day, morning).list.loads
    go_with_the_list(day, loads, weighings)
      and are_the_totals(day, loads, weighings, result.landings)
  }

  // The accounts and the lost turns are exactly those that src/proofs/settling/rules.stet gives.
  claim if succeeds {
    Reckoning { day, morning, plan: plan_day(day, morning), landings: result.landings }.gives(
      result.tomorrow, result.lost_kg,
    )
  }

  // It refuses what `plan_day` refuses, and weighings that don't go with the list. Otherwise it can
  // only refuse a total that's too large.
  claim if plan_day(day, morning) returns planned
      and go_with_the_list(day, planned.list.loads, weighings) {
    succeeds or fails TooManyKilograms {}
  } else {
    fails
  }

  plan = plan_day(day, morning)
  settlement = settle_plan(day, morning, plan, tally(day, plan.list.loads, weighings))
  proof settling_does_no_harm(day, morning, plan, weighings, settlement)
  settlement
}

// Charges each owner for what happened, and cuts the day's lost turns if the line moved back.
fn settle_plan(
  day: Day,
  morning: Standing,
  plan: Plan,
  take landings: List<Landing>,
) -> Settlement {
  proved require every landing in landings { landing.listed_catch_up_kg <= landing.listed_kg }

  spec reckoning = Reckoning { day, morning, plan, landings: old landings }
  claim if succeeds { identical(result.landings, old landings) }
  claim if succeeds { reckoning.gives(result.tomorrow, result.lost_kg) }

  charges = charges_for(morning, plan, landings)
  raft_counts = day.raft_counts()

  // The front of the line may have moved no further than the least rise.
  rises = lowered_rises(charges, raft_counts)
  least = least_of(rises)
  lost_kg = if least is some(rise) {
    limited(plan.list.lost_kg, rise, raft_counts)
  } else {
    plan.list.lost_kg
  }

  proof finds_the_least_rise(reckoning, charges, raft_counts, rises, least)
  proof keeps_the_most(reckoning, raft_counts, least, lost_kg)

  var tomorrow = plan.tomorrow
  for owner, charge in charges {
    invariant every each: Text {
      if charges.has(each) and not _rest.has(each) {
        tomorrow.accounts.get(each) is some(after)
          and reckoning.is_settled(each, after, lost_kg.get(each) else 0)
      } else {
        tomorrow.accounts.get(each) == plan.tomorrow.accounts.get(each)
      }
    }

    tomorrow.accounts[owner] = charge.added_to(morning.accounts[owner], lost_kg.get(owner) else 0)
  }

  Settlement { landings, lost_kg, tomorrow }
}

// For each owner who is left lower than planned, returns how far they still rose today, apart from
// lost turns.
fn lowered_rises(charges: Map<Text, Charge>, raft_counts: Map<Text, Int>) -> List<PerRaft> {
  claim are_the_lowered_rises(charges, raft_counts, result)

  var rises = List<PerRaft>()
  for owner, rafts in raft_counts {
    charge = charges[owner]
    if charge.rise_kg() < charge.planned_rise_kg {
      rises.push(PerRaft { kg: Size(charge.rise_kg()), rafts })
    }
  }

  rises
}

fn least_of(rises: [PerRaft]) -> PerRaft? {
  proved require every rise in rises { rise.rafts > 0 }

  claim is_the_least(rises, result)

  var least: PerRaft? = none
  for rise in rises {
    if least is some(so_far) and not rise.is_behind(so_far) { continue }
    least = rise
  }

  least
}

// Returns the lost turns that remain if they may move nobody further than `rise`.
fn limited(lost_kg: Map<Text, Kg>, rise: PerRaft, raft_counts: Map<Text, Int>) -> Map<Text, Kg> {
  claim is_limited(lost_kg, rise, raft_counts, result)

  var remaining = Map<Text, Kg>()
  for owner, planned_kg in lost_kg {
    kg = min(planned_kg, i128(rise.kg) * raft_counts[owner] / rise.rafts)
    if kg > 0 { remaining[owner] = Kg(kg) }
  }

  remaining
}
