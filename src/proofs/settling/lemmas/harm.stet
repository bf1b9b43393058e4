// Why the rules for settling do no harm.
part of harm

pub proof fn settling_does_no_harm(
  day: Day,
  morning: Standing,
  plan: Plan,
  weighings: [Weighing],
  settlement: Settlement,
) {
  spec reckoning = Reckoning { day, morning, plan, landings: settlement.landings }

  require every owner, _ in morning.accounts { is_planned(reckoning, owner) }
  require every _, raft in day.rafts { morning.accounts.has(raft.owner) }
  require every weighing in weighings { may_land(day, weighing) }
  require are_the_totals(day, plan.list.loads, weighings, settlement.landings)
  require reckoning.gives(settlement.tomorrow, settlement.lost_kg)

  claim if is_as_listed(day, plan, weighings) { settlement.tomorrow == plan.tomorrow } by {
    the_list_gives_the_plan(reckoning, weighings, settlement)
  }

  claim every owner, _ in morning.accounts {
    charges_no_more_than_it_should(day, morning, plan, weighings, settlement, owner)
  } by {
    charges_are_limited(reckoning, weighings, settlement, owner)
  }

  claim every owner: Text, other: Text {
    if morning.accounts.has(owner) and morning.accounts.has(other) {
      keeps_a_lead(day, morning, plan.tomorrow, settlement.tomorrow, owner, other)
    }
  } by {
    if is_shut_in(day, owner) { shut_in_owners_land_nothing(reckoning, weighings, owner) }
    counts_at_most_what_is_charged(reckoning, other)
    lead_is_kept(reckoning, settlement, owner, other)
  }
}

// What `plan_day` promises of one account.
spec fn is_planned(reckoning: Reckoning, owner: Str) -> Bool {
  (before, after, list) = (reckoning.before(owner), reckoning.planned(owner), reckoning.plan.list)
  taken_kg = taken_off_kg(reckoning.morning, reckoning.plan, owner)
  reckoning.plan.tomorrow.accounts.has(owner)
    and after.sold_kg == before.sold_kg + kg_of_owner(list.loads, owner)
    and after.declined_kg == before.declined_kg + kg_of_owner(list.declined, owner)
    and after.carried_kg == before.carried_kg
    and 0
      <= taken_kg
      <= catch_up_kg_of_owner(list.loads, owner) + catch_up_kg_of_owner(list.declined, owner)
    and if is_shut_in(reckoning.day, owner) {
      after.sold_kg == before.sold_kg and after.declined_kg == before.declined_kg
    }
}

spec fn is_tallied(reckoning: Reckoning, weighings: [Weighing]) -> Bool {
  are_the_totals(reckoning.day, reckoning.plan.list.loads, weighings, reckoning.landings)
}

proof fn the_list_gives_the_plan(
  reckoning: Reckoning,
  weighings: [Weighing],
  settlement: Settlement,
) {
  require every owner, _ in reckoning.morning.accounts { is_planned(reckoning, owner) }
  require every _, raft in reckoning.day.rafts { reckoning.morning.accounts.has(raft.owner) }
  require is_tallied(reckoning, weighings), is_as_listed(reckoning.day, reckoning.plan, weighings)
  require reckoning.gives(settlement.tomorrow, settlement.lost_kg)

  claim settlement.tomorrow == reckoning.plan.tomorrow

  prove every each in reckoning.landings { each.landed_kg == each.listed_kg }
  prove every owner: Text {
    landed_kg(reckoning.landings, owner) == kg_of_owner(reckoning.plan.list.loads, owner)
      and unexplained_kg(reckoning.landings, owner) == 0
      and counted_catch_up_kg(reckoning.landings, owner)
        == catch_up_kg_of_owner(reckoning.plan.list.loads, owner)
  } by {
    nothing_is_short(reckoning.landings, owner)
  }

  prove every owner: Text { not reckoning.is_lowered(owner) }
  prove every owner: Text {
    (settlement.lost_kg.get(owner) else 0) == reckoning.lost_kg(owner)
  }

  prove every owner: Text {
    settlement.tomorrow.accounts.get(owner) == reckoning.plan.tomorrow.accounts.get(owner)
  }
}

proof fn nothing_is_short(landings: [Landing], owner: Str) {
  require every each in landings { each.listed_catch_up_kg <= each.listed_kg == each.landed_kg }

  claim landed_kg(landings, owner) == listed_kg(landings, owner)
  claim unexplained_kg(landings, owner) == 0
  claim counted_catch_up_kg(landings, owner) == listed_catch_up_kg(landings, owner)
}

proof fn charges_are_limited(
  reckoning: Reckoning,
  weighings: [Weighing],
  settlement: Settlement,
  owner: Str,
) {
  spec (day, morning, plan) = (reckoning.day, reckoning.morning, reckoning.plan)

  require is_tallied(reckoning, weighings), morning.accounts.has(owner)
  require reckoning.gives(settlement.tomorrow, settlement.lost_kg)

  claim charges_no_more_than_it_should(day, morning, plan, weighings, settlement, owner)

  counts_at_most_what_is_charged(reckoning, owner)
}

proof fn counts_at_most_what_is_charged(reckoning: Reckoning, owner: Str) {
  spec (landings, declined) = (reckoning.landings, reckoning.plan.list.declined)

  require every each in landings { each.listed_catch_up_kg <= each.listed_kg }

  claim counted_catch_up_kg(landings, owner)
    <= landed_kg(landings, owner) + unexplained_kg(landings, owner)
  claim catch_up_kg_of_owner(declined, owner) <= kg_of_owner(declined, owner)
}

// The owner's account changes by nothing but their lost turns, in the plan or once it's settled.
spec fn is_idle(reckoning: Reckoning, owner: Str) -> Bool {
  landed_kg(reckoning.landings, owner) == 0
    and reckoning.declined_kg(owner) == 0
    and reckoning.paid_kg(owner) == 0
    and total_kg(reckoning.planned(owner))
      == total_kg(reckoning.before(owner)) + reckoning.lost_kg(owner)
}

proof fn shut_in_owners_land_nothing(reckoning: Reckoning, weighings: [Weighing], owner: Str) {
  require is_tallied(reckoning, weighings),
    is_planned(reckoning, owner),
    is_shut_in(reckoning.day, owner)
  require every weighing in weighings { may_land(reckoning.day, weighing) }

  claim is_idle(reckoning, owner)
}

proof fn lead_is_kept(reckoning: Reckoning, settlement: Settlement, owner: Str, other: Str) {
  spec (day, morning, plan) = (reckoning.day, reckoning.morning, reckoning.plan)

  require morning.accounts.has(owner), morning.accounts.has(other)
  require reckoning.gives(settlement.tomorrow, settlement.lost_kg), reckoning.rise(other).kg >= 0
  require if is_shut_in(day, owner) { is_idle(reckoning, owner) }

  claim keeps_a_lead(day, morning, plan.tomorrow, settlement.tomorrow, owner, other)

  spec (rafts, other_rafts) = (raft_count(day, owner), raft_count(day, other))
  spec (kept, other_kept) =
    (settlement.lost_kg.get(owner) else 0, settlement.lost_kg.get(other) else 0)
  spec now = total_kg(settlement.tomorrow.accounts[owner])
  spec other_now = total_kg(settlement.tomorrow.accounts[other])
  spec other_rise = other_now - total_kg(reckoning.before(other))
  if is_shut_in(day, owner) and rafts > 0 and other_rafts > 0 {
    prove reckoning.is_still_lost(owner, kept) and reckoning.is_still_lost(other, other_kept)
    prove now == total_kg(reckoning.before(owner)) + kept
    prove other_rise >= reckoning.rise(other).kg + other_kept
    if reckoning.is_lowered(other) {
      // The closed owner moved no further than the other did, so the morning's lead is kept.
      prove kept * other_rafts <= reckoning.rise(other).kg * rafts
      lead_over(
        total_kg(reckoning.before(owner)),
        total_kg(reckoning.before(other)),
        now,
        other_now,
        rafts,
        other_rafts,
        reckoning.rise(other).kg,
      )
    } else if other_kept < reckoning.lost_kg(other) {
      // Both have the same limit, and the other owner reached it but for rounding.
      prove every third: Text {
        if reckoning.is_lowered(third)
            and not Ratio { kg: other_kept + 1, rafts: other_rafts }.is_at_most(
              reckoning.rise(third)
            ) {
          kept * other_rafts < (other_kept + 1) * rafts
        }
      }

      lead_over(
        total_kg(reckoning.before(owner)),
        total_kg(reckoning.before(other)),
        now,
        other_now,
        rafts,
        other_rafts,
        other_kept,
      )
    } else {
      // The other owner is no lower than planned, so the plan's lead is kept.
      mul_monotonic(now, total_kg(reckoning.planned(owner)), other_rafts)
      lead_over(
        total_kg(reckoning.planned(owner)),
        total_kg(reckoning.planned(other)),
        now,
        other_now,
        rafts,
        other_rafts,
        0,
      )
    }
  }
}

proof fn lead_over(
  was: Int,
  other_was: Int,
  now: Int,
  other_now: Int,
  rafts: Int,
  other_rafts: Int,
  kg: Int,
) {
  require rafts > 0, other_rafts > 0, other_was + kg <= other_now
  require (now - was) * other_rafts < (kg + 1) * rafts

  claim other_now * rafts - now * other_rafts + rafts > other_was * rafts - was * other_rafts
}
