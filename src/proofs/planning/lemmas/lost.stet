// Why the turns that are worked out from the candidates are those that the rules give.
part of rotation

proof fn finds_those_passed_over(
  books: Books,
  load: Load,
  candidates: [Candidate],
  taker: Rank,
  found: Map<Text, i128>,
) {
  require every each in candidates { ranks(books, each.rank) }
  require ranks(books, taker), taker.owner == load.owner
  require every owner: Text {
    closed_kg_among(candidates, owner) == books.closed_stock_kg(load.order, owner)
  }

  require every owner: Text {
    (found.get(owner) else 0) == candidates.sum(each => each.passed_over_kg(taker, owner))
  }

  require every owner, _ in found {
    any each in candidates {
      each.rank.owner == owner and each.rank.precedes(taker, :ordinary)
    }
  }

  claim every owner, _ in found {
    books.goes_before(owner, load.owner, :ordinary) and raft_count(books.day, owner) > 0
  }

  claim every owner: Text {
    if books.goes_before(owner, load.owner, :ordinary) {
      (found.get(owner) else 0) == books.closed_stock_kg(load.order, owner)
    }
  } by {
    prove every each in candidates { each.passed_over_kg(taker, owner) == each.closed_kg(owner) }
  }
}

proof fn loses_nothing_to_a_still_front(books: Books, load: Load, owner: Str, front: Ratio) {
  spec from = books.place(load.owner)

  require is_the_new_front(books, load, front), front.is_at_most(from)
  require raft_count(books.day, owner) > 0, from.rafts > 0, front.rafts > 0

  claim not may_lose(books, load, owner, 1)
}

proof fn passes_the_front(books: Books, load: Load, owner: Str, kg: Int, front: Ratio) {
  require is_the_new_front(books, load, front)
  require not Ratio { kg, rafts: raft_count(books.day, owner) }.is_at_most(
    front.minus(books.place(load.owner))
  )
  claim not is_within_the_move(books, load, owner, kg)
}

proof fn loses_the_smaller(
  books: Books,
  load: Load,
  owner: Str,
  front: Ratio,
  turn_kg: Int,
  reach_kg: Int,
) {
  spec rafts = raft_count(books.day, owner)
  spec closed_kg = books.closed_stock_kg(load.order, owner)

  require rafts > 0, raft_count(books.day, load.owner) > 0, front.rafts > 0
  require is_the_new_front(books, load, front), books.goes_before(owner, load.owner, :ordinary)
  require turn_kg >= 0, is_rounded_move(turn_kg, rafts, books.place(load.owner), front)
  require reach_kg == books.within_reach(owner, closed_kg) - (books.lost_kg.get(owner) else 0)

  claim is_the_lost_turn(books, load, owner, max(min(turn_kg, reach_kg), 0))

  moves_with_the_front(books, load, owner, min(turn_kg, reach_kg), turn_kg, front)
  passes_the_front(books, load, owner, turn_kg + 1, front)
}
