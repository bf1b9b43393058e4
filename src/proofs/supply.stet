// Why an order that nobody can supply stays that way: each offer only uses things up.
part of rotation

proof fn supply_only_shrinks(step: Step, order: Str) {
  require step.is_listed()
  claim every raft, _ in step.before.day.rafts {
    if step.after.could_supply(order, raft, :ordinary) {
      step.before.could_supply(order, raft, :ordinary)
    }
  }
}

proof fn stays_done(step: Step) {
  require step.is_listed()
  claim every order, _ in step.before.day.orders {
    if step.before.is_done_with(order) { step.after.is_done_with(order) }
  } by {
    unfold step.before.is_done_with(order)
    unfold step.after.is_done_with(order)
    supply_only_shrinks(step, order)
  }
}
