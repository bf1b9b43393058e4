// Why an order that nobody can supply stays that way: each offer only uses things up.
part of rotation

proof fn stays_done(step: Step) {
  require step.is_listed()
  claim every order, _ in step.before.day.orders {
    if step.before.is_done_with(order) { step.after.is_done_with(order) }
  } by {
    unfold step.before.is_done_with(order)
    unfold step.after.is_done_with(order)
  }
}

// Each offer either delivers something or is the last that its owner gets.
spec fn offers_left(books: Books, order: Str) -> Int {
  opaque

  claim result >= 0

  max(books.wanted_kg(order), 0)
    + books.day.owners.keys().count(owner => not books.has_declined(owner))
}

proof fn uses_something_up(step: Step) {
  spec (before, offer, after) = (step.before, step.offer, step.after)

  require step.is_listed(), is_in_turn(before, offer), offer.kg > 0

  claim offers_left(after, offer.order) < offers_left(before, offer.order)

  unfold offers_left(after, offer.order)
  unfold offers_left(before, offer.order)
}
