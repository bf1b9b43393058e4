// Why fair offers do no harm: it's true before the first, and each one keeps it true.
part of harm

pub proof fn fairness_does_no_harm(day: Day, standing: Standing, evening: Books) {
  spec morning = opening(day, standing)

  require leads_fairly(morning, evening)

  claim every owner: Text, raft: Text { is_unharmed(morning, evening, owner, raft) }

  prove every history: History, owner: Text, raft: Text {
    if history.leads(morning, evening) { is_unharmed(morning, evening, owner, raft) }
  } by {
    stays_unharmed(history, morning, evening, owner, raft)
  }
}

spec fn is_unharmed(morning: Books, now: Books, owner: Str, raft: Str) -> Bool {
  loses_only_what_was_closed(now, owner)
    and is_paid_once(morning, now, owner)
    and is_not_overtaken(morning, now, owner, raft)
    and strands_nothing(now.day, now.loads)
}

proof fn stays_unharmed(history: History, morning: Books, now: Books, owner: Str, raft: Str) {
  require history.leads(morning, now), is_unharmed(morning, morning, owner, raft)
  decreases history.steps.size
  claim is_unharmed(morning, now, owner, raft)

  if history.steps.last() is some(step) {
    stays_unharmed(
      History { steps: history.steps[..history.steps.size - 1] },
      morning,
      step.before,
      owner,
      raft,
    )
    losses_stay_limited(step, owner)
    stays_paid_once(morning, step, owner)
    stays_ahead(morning, step, owner, raft)
    still_strands_nothing(step)
  }
}

proof fn losses_stay_limited(step: Step, owner: Str) {
  spec (before, order) = (step.before, step.offer.order)

  require step.is_fair(), loses_only_what_was_closed(before, owner)

  claim loses_only_what_was_closed(step.after, owner)

  unfold step.is_fair()
  closed_stock_is_closed(before, order, owner)
}

proof fn closed_stock_is_closed(books: Books, order: Str, owner: Str) {
  claim books.closed_stock_kg(order, owner) <= kg_in_closed_waters(books.day, owner)
}

proof fn stays_paid_once(morning: Books, step: Step, owner: Str) {
  require step.is_fair(), is_paid_once(morning, step.before, owner)
  claim is_paid_once(morning, step.after, owner)

  prove step.charges(owner) and step.lost_kg(owner) >= 0
}

proof fn still_strands_nothing(step: Step) {
  spec (before, after) = (step.before, step.after)

  require step.is_fair(), strands_nothing(before.day, before.loads)

  claim strands_nothing(after.day, after.loads)

  prove not strands_some(before.day, before.loads, step.offer)
}

proof fn stays_ahead(morning: Books, step: Step, owner: Str, raft: Str) {
  spec (before, offer, after) = (step.before, step.offer, step.after)

  require step.is_fair(), is_not_overtaken(morning, before, owner, raft)

  claim is_not_overtaken(morning, after, owner, raft)

  if is_shut_in(after.day, owner)
      and raft_count(after.day, owner) > 0
      and is_still_ready(after, raft) {
    spec rival = after.day.rafts[raft].owner
    prove is_still_ready(before, raft)
    prove before.could_supply(offer.order, raft, :ordinary)
    if before.place(owner).is_at_most(before.place(rival)) { keeps_ahead(step, owner, raft) }
  }
}

proof fn keeps_ahead(step: Step, owner: Str, raft: Str) {
  spec (before, offer, after) = (step.before, step.offer, step.after)

  require is_in_turn(before, offer),
    step.is_booked(),
    step.keeps_leads(),
    before.could_supply(offer.order, raft, :ordinary)
  require owner != offer.owner, raft_count(before.day, owner) > 0

  spec rival = before.day.rafts[raft].owner

  require before.place(owner).is_at_most(before.place(rival))

  claim after.place(owner).is_at_most(after.place(rival))

  prove step.charges(owner) and step.charges(rival) and step.lost_kg(rival) >= 0

  // Only an owner who was ahead of the taker loses a turn, and they keep that lead.
  if step.lost_kg(owner) != 0 {
    prove before.lead(owner, offer.owner).kg >= 0
    prove before.lead(owner, offer.owner).is_at_most(after.lead(owner, rival))
    is_still_a_lead(before.lead(owner, offer.owner), after.lead(owner, rival))
  }
}

proof fn is_still_a_lead(lead: Ratio, larger: Ratio) {
  require lead.kg >= 0, lead.rafts > 0, larger.rafts > 0, lead.is_at_most(larger)
  claim larger.kg >= 0
}
