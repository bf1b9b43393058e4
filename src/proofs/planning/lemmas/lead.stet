// Why a closed owner keeps their lead: they move no further than the front of the line does.
part of rotation

spec fn is_no_further_than_the_line(books: Books, load: Load, front: Ratio) -> Bool {
  every name, raft in books.day.rafts {
    if books.could_supply(load.order, name, :ordinary) {
      front.is_at_most(books.place_after(load, raft.owner))
    }
  }
}

spec fn is_the_new_front(books: Books, load: Load, front: Ratio) -> Bool {
  is_no_further_than_the_line(books, load, front) and any name, raft in books.day.rafts {
    books.could_supply(load.order, name, :ordinary) and front == books.place_after(load, raft.owner)
  }
}

proof fn front_of_the_candidates(
  books: Books,
  load: Load,
  candidates: [Candidate],
  taker: Rank,
  front: PerRaft,
) {
  require lists(books, candidates, load.order, :ordinary)
  require ranks(books, taker), taker.owner == load.owner
  require exact(front).is_at_most(books.place_after(load, load.owner))
  require every other in candidates {
    if other.is_open and other.rank.owner != taker.owner { not other.rank.place.is_behind(front) }
  }

  require load.turn is :ordinary, is_in_turn(books, load)
  require exact(front) == books.place_after(load, load.owner) or any other in candidates {
    other.is_open and other.rank.owner != taker.owner and front == other.rank.place
  }

  claim is_the_new_front(books, load, exact(front))
}

proof fn moves_with_the_front(
  books: Books,
  load: Load,
  owner: Str,
  kg: Int,
  turn_kg: Int,
  front: Ratio,
) {
  spec rafts = raft_count(books.day, owner)
  spec from = books.place(load.owner)

  require rafts > 0,
    from.rafts > 0,
    front.rafts > 0,
    is_no_further_than_the_line(books, load, front)
  require kg <= turn_kg, Ratio { kg: turn_kg, rafts }.is_at_most(front.minus(from))

  claim is_within_the_move(books, load, owner, kg)

  prove every name, raft in books.day.rafts {
    if books.could_supply(load.order, name, :ordinary) {
      Ratio { kg, rafts }.is_at_most(books.place_after(load, raft.owner).minus(from))
    }
  } by {
    further_is_more(Ratio { kg, rafts }, from, front, books.place_after(load, raft.owner))
  }
}

proof fn leads_are_kept(step: Step) {
  require step.is_booked(), is_in_turn(step.before, step.offer)
  claim step.keeps_leads()

  prove every owner: Text {
    if owner != step.offer.owner and raft_count(step.before.day, owner) > 0 {
      step.keeps_lead(owner)
    }
  } by {
    lead_is_kept(step, owner)
  }
}

proof fn lead_is_kept(step: Step, owner: Str) {
  spec (before, load, after) = (step.before, step.offer, step.after)

  require step.is_booked(), is_in_turn(before, load)
  require owner != load.owner, raft_count(before.day, owner) > 0

  claim step.keeps_lead(owner)

  if load.turn is :ordinary {
    prove is_within_the_move(before, load, owner, step.lost_kg(owner))

    prove every name, raft in before.day.rafts {
      if before.could_supply(load.order, name, :ordinary) {
        before.lead(owner, load.owner).is_at_most(after.lead(owner, raft.owner))
      }
    } by {
      prove step.charges(owner) and step.charges(raft.owner)
      moving_less_keeps_the_gap(
        before.place(owner),
        after.place(owner),
        before.place(load.owner),
        before.place_after(load, raft.owner),
        after.place(raft.owner),
      )
    }
  }
}

proof fn further_is_more(move: Ratio, from: Ratio, to: Ratio, further: Ratio) {
  require move.rafts > 0, from.rafts > 0, to.rafts > 0, further.rafts > 0
  require move.is_at_most(to.minus(from)), to.is_at_most(further)
  claim move.is_at_most(further.minus(from))
}

proof fn moving_less_keeps_the_gap(
  owner: Ratio,
  moved: Ratio,
  from: Ratio,
  to: Ratio,
  further: Ratio,
) {
  require moved.rafts == owner.rafts > 0, from.rafts > 0, further.rafts == to.rafts > 0
  require Ratio { ..owner, kg: moved.kg - owner.kg }.is_at_most(to.minus(from)), to.kg <= further.kg
  claim from.minus(owner).is_at_most(further.minus(moved))

  mul_monotonic(to.kg, further.kg, from.rafts * owner.rafts)
  mul_monotonic(from.minus(owner).kg * to.rafts, further.minus(moved).kg * from.rafts, owner.rafts)
}
