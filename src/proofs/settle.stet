// Why one least rise, and one division for each owner, give the lost turns that the rules do.
part of settle

spec fn rise_of(charges: Map<Text, Charge>, owner: Str) -> Int {
  charge = charges.get(owner) else return 0
  charge.sold_kg + charge.declined_kg - charge.paid_kg
}

spec fn is_lower(morning: Standing, plan: Plan, charges: Map<Text, Charge>, owner: Str) -> Bool {
  total_kg(morning.accounts.get(owner) else Account {})
      + (plan.list.lost_kg.get(owner) else 0)
      + rise_of(charges, owner)
    < total_kg(plan.tomorrow.accounts.get(owner) else Account {})
}

spec fn is_the_least(
  morning: Standing,
  plan: Plan,
  charges: Map<Text, Charge>,
  raft_counts: Map<Text, Int>,
  least: PerRaft?,
) -> Bool {
  (every owner, rafts in raft_counts {
    charges.has(owner)
      and if is_lower(morning, plan, charges, owner) {
        least is some(found)
          and exact(found).is_at_most(Ratio { kg: rise_of(charges, owner), rafts })
      }
  })
    and if least is some(found) {
      found.kg >= 0 and any owner, rafts in raft_counts {
        is_lower(morning, plan, charges, owner)
          and found.kg == rise_of(charges, owner)
          and found.rafts == rafts
      }
    }
}

spec fn is_limited(
  lost_kg: Map<Text, Kg>,
  rise: PerRaft,
  raft_counts: Map<Text, Int>,
  remaining: Map<Text, Kg>,
) -> Bool {
  every owner: Text {
    if lost_kg.get(owner) is some(planned_kg) {
      raft_counts.get(owner) is some(rafts)
        and rise.rafts > 0
        and (remaining.get(owner) else 0) == max(min(planned_kg, rise.kg * rafts / rise.rafts), 0)
    } else {
      not remaining.has(owner)
    }
  }
}

spec fn counts_rafts(day: Day, raft_counts: Map<Text, Int>) -> Bool {
  every owner: Text { (raft_counts.get(owner) else 0) == raft_count(day, owner) }
}

spec fn is_the_least_rise(reckoning: Reckoning, least: PerRaft?) -> Bool {
  (every owner: Text {
    if reckoning.is_lowered(owner) {
      least is some(found) and exact(found).is_at_most(reckoning.rise(owner))
    }
  })
    and if least is some(found) {
      found.kg >= 0 and any owner: Text {
        reckoning.is_lowered(owner) and exact(found) == reckoning.rise(owner)
      }
    }
}

proof fn finds_the_least_rise(
  reckoning: Reckoning,
  charges: Map<Text, Charge>,
  raft_counts: Map<Text, Int>,
  least: PerRaft?,
) {
  require counts_rafts(reckoning.day, raft_counts), every _, rafts in raft_counts { rafts > 0 }
  require every owner, charge in charges { charge.is_right(reckoning, owner) }
  require is_the_least(reckoning.morning, reckoning.plan, charges, raft_counts, least)

  claim is_the_least_rise(reckoning, least)
}

proof fn keeps_the_most(
  reckoning: Reckoning,
  raft_counts: Map<Text, Int>,
  least: PerRaft?,
  remaining: Map<Text, Kg>,
) {
  spec planned = reckoning.plan.list.lost_kg

  require counts_rafts(reckoning.day, raft_counts), is_the_least_rise(reckoning, least)
  require if least is some(rise) {
    is_limited(planned, rise, raft_counts, remaining)
  } else {
    identical(remaining, planned)
  }

  claim every owner: Text { reckoning.is_still_lost(owner, remaining.get(owner) else 0) } by {
    if least is some(rise) {
      keeps_the_rounded_rise(reckoning, rise, owner, remaining.get(owner) else 0)
    }
  }
}

proof fn keeps_the_rounded_rise(reckoning: Reckoning, rise: PerRaft, owner: Str, kg: Int) {
  spec rafts = raft_count(reckoning.day, owner)

  require is_the_least_rise(reckoning, rise), rise.rafts > 0
  require kg == min(reckoning.lost_kg(owner), rise.kg * rafts / rise.rafts)

  claim reckoning.is_still_lost(owner, kg)

  prove Ratio { kg, rafts }.is_at_most(exact(rise))
}
