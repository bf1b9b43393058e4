// Why a closed owner keeps their lead: they move no further than the front of the line does.
part of rotation

spec fn Rotation.turns_kg_after(self, load: Load, owner: Str) -> Int {
  @turns_kg(owner) + if owner == load.owner { load.kg } else { 0 }
}

spec fn Rotation.place_after(self, load: Load, owner: Str) -> Ratio {
  Ratio { kg: @turns_kg_after(load, owner), rafts: @raft_counts[owner] }
}

spec fn Rotation.is_no_further_than_the_line(self, load: Load, front: Ratio) -> Bool {
  every name, raft in @day.rafts {
    if @could_supply(load.order, name) { front.is_at_most(@place_after(load, raft.owner)) }
  }
}

// Returns true if `kg` moves the owner no further than the load moves the front of the line.
spec fn Rotation.is_within_the_move(self, load: Load, owner: Str, kg: Int) -> Bool {
  move = Ratio { kg, rafts: @raft_counts[owner] }
  every name, raft in @day.rafts {
    if @could_supply(load.order, name) {
      move.is_at_most(@place_after(load, raft.owner).minus(@place(load.owner)))
    }
  }
}

proof fn moves_with_the_front(now: Rotation, load: Load, owner: Str, kg: Int, front: Ratio) {
  require now.is_at_the_front(load.order, load.owner), now.has_a_place(owner)
  require front.rafts > 0, now.is_no_further_than_the_line(load, front)

  spec move = Ratio { kg, rafts: now.raft_counts[owner] }
  spec from = now.place(load.owner)

  require move.is_at_most(front.minus(from))

  claim now.is_within_the_move(load, owner, kg)

  prove every name, raft in now.day.rafts {
    if now.could_supply(load.order, name) {
      move.is_at_most(now.place_after(load, raft.owner).minus(from))
    }
  } by {
    further_is_more(move, from, front, now.place_after(load, raft.owner))
  }
}

proof fn lead_is_kept(before: Rotation, after: Rotation, load: Load, owner: Str, lost_kg: Int) {
  require before.is_at_the_front(load.order, load.owner), before.has_a_place(owner)
  require identical(after.raft_counts, before.raft_counts)
  require every each, _ in before.accounts {
    after.accounts.has(each) and after.turns_kg(each) >= before.turns_kg_after(load, each)
  }

  require after.turns_kg(owner) == before.turns_kg(owner) + lost_kg
  require lost_kg == 0 or before.is_within_the_move(load, owner, lost_kg)
  claim after.keeps_lead(before, load, owner)

  prove every name, raft in before.day.rafts {
    if before.could_supply(load.order, name) {
      before.lead(owner, load.owner).is_at_most(after.lead(owner, raft.owner))
    }
  } by {
    moving_less_keeps_the_gap(
      before.place(owner),
      after.place(owner),
      before.place(load.owner),
      before.place_after(load, raft.owner),
      after.place(raft.owner),
    )
  }
}

proof fn further_is_more(move: Ratio, from: Ratio, to: Ratio, further: Ratio) {
  require move.rafts > 0, from.rafts > 0, to.rafts > 0, further.rafts > 0
  require move.is_at_most(to.minus(from)), to.is_at_most(further)
  claim move.is_at_most(further.minus(from))
}

proof fn moving_less_keeps_the_gap(
  owner: Ratio,
  moved: Ratio,
  from: Ratio,
  to: Ratio,
  further: Ratio,
) {
  require moved.rafts == owner.rafts > 0, from.rafts > 0, further.rafts == to.rafts > 0
  require Ratio { ..owner, kg: moved.kg - owner.kg }.is_at_most(to.minus(from)), to.kg <= further.kg
  claim from.minus(owner).is_at_most(further.minus(moved))

  mul_monotonic(to.kg, further.kg, from.rafts * owner.rafts)
  mul_monotonic(from.minus(owner).kg * to.rafts, further.minus(moved).kg * from.rafts, owner.rafts)
}
