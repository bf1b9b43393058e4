// Why one least rise, and one division for each owner, give the lost turns that the rules do.
part of settle

spec fn rise_of(charge: Charge) -> Int {
  charge.sold_kg + charge.declined_kg - min(charge.catch_up_kg, charge.planned_paid_kg)
}

spec fn is_lower(charge: Charge) -> Bool { rise_of(charge) < charge.planned_rise_kg }

spec fn are_the_lowered_rises(
  charges: Map<Text, Charge>,
  raft_counts: Map<Text, Int>,
  rises: [PerRaft],
) -> Bool {
  (every owner, rafts in raft_counts {
    charges.get(owner) is some(charge)
      and if is_lower(charge) {
        any rise in rises { rise.kg == rise_of(charge) and rise.rafts == rafts }
      }
  })
    and every rise in rises {
      rise.kg >= 0 and any owner, rafts in raft_counts {
        charges.get(owner) is some(charge)
          and is_lower(charge)
          and rise.kg == rise_of(charge)
          and rise.rafts == rafts
      }
    }
}

spec fn is_the_least(rises: [PerRaft], least: PerRaft?) -> Bool {
  found = least else return rises.is_empty()
  rises.has(found) and every rise in rises { exact(found).is_at_most(exact(rise)) }
}

spec fn is_limited(
  lost_kg: Map<Text, Kg>,
  rise: PerRaft,
  raft_counts: Map<Text, Int>,
  remaining: Map<Text, Kg>,
) -> Bool {
  every owner: Text {
    if lost_kg.get(owner) is some(planned_kg) {
      raft_counts.get(owner) is some(rafts)
        and rise.rafts > 0
        and (remaining.get(owner) else 0) == max(min(planned_kg, rise.kg * rafts / rise.rafts), 0)
    } else {
      not remaining.has(owner)
    }
  }
}

spec fn counts_rafts(day: Day, raft_counts: Map<Text, Int>) -> Bool {
  every owner: Text { (raft_counts.get(owner) else 0) == raft_count(day, owner) }
}

spec fn is_the_least_rise(reckoning: Reckoning, least: PerRaft?) -> Bool {
  (every owner: Text {
    if reckoning.is_lowered(owner) {
      least is some(found) and exact(found).is_at_most(reckoning.rise(owner))
    }
  })
    and if least is some(found) {
      found.kg >= 0 and any owner: Text {
        reckoning.is_lowered(owner) and exact(found) == reckoning.rise(owner)
      }
    }
}

proof fn finds_the_least_rise(
  reckoning: Reckoning,
  charges: Map<Text, Charge>,
  raft_counts: Map<Text, Int>,
  rises: [PerRaft],
  least: PerRaft?,
) {
  spec plan = reckoning.plan

  require counts_rafts(reckoning.day, raft_counts), every _, rafts in raft_counts { rafts > 0 }
  require are_the_charges(charges, reckoning.morning, plan, plan.list.declined, reckoning.landings)
  require are_the_lowered_rises(charges, raft_counts, rises), is_the_least(rises, least)

  claim is_the_least_rise(reckoning, least)
}

proof fn keeps_the_most(
  reckoning: Reckoning,
  raft_counts: Map<Text, Int>,
  least: PerRaft?,
  remaining: Map<Text, Kg>,
) {
  spec planned = reckoning.plan.list.lost_kg

  require counts_rafts(reckoning.day, raft_counts), is_the_least_rise(reckoning, least)
  require if least is some(rise) {
    is_limited(planned, rise, raft_counts, remaining)
  } else {
    identical(remaining, planned)
  }

  claim every owner: Text { reckoning.is_still_lost(owner, remaining.get(owner) else 0) } by {
    if least is some(rise) {
      keeps_the_rounded_rise(reckoning, rise, owner, remaining.get(owner) else 0)
    }
  }
}

proof fn keeps_the_rounded_rise(reckoning: Reckoning, rise: PerRaft, owner: Str, kg: Int) {
  spec rafts = raft_count(reckoning.day, owner)

  require is_the_least_rise(reckoning, rise), rise.rafts > 0
  require kg == min(reckoning.lost_kg(owner), rise.kg * rafts / rise.rafts)

  claim reckoning.is_still_lost(owner, kg)

  prove Ratio { kg, rafts }.is_at_most(exact(rise))
}
