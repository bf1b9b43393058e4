// Why the first of the candidates is the first in line by the books.
part of rotation

spec fn ranks(books: Books, rank: Rank) -> Bool {
  rank.had.rafts > 0
    and exact(rank.had) == books.had(rank.owner)
    and exact(rank.place) == books.place(rank.owner)
}

spec fn describes(books: Books, candidate: Candidate, order: Str, turn: Turn) -> Bool {
  books.day.rafts.get(candidate.raft) is some(raft)
    and candidate.rank.owner == raft.owner
    and ranks(books, candidate.rank)
    and candidate.is_open == is_open(books.day, raft)
    and candidate.stock_kg == books.stock_kg(candidate.raft)
    and candidate.load_kg
      == books.full_load_kg(order, candidate.raft, turn)
      >= books.day.min_load_kg
}

spec fn Rotation.is_sound(self, candidate: Candidate, order: Str, turn: Turn) -> Bool {
  describes(@books(), candidate, order, turn)
    and if candidate.is_open {
      @may_list(Load {
        order,
        owner: candidate.rank.owner,
        raft: candidate.raft,
        kg: candidate.load_kg,
        turn,
      })
    }
}

// Returns true if these are the rafts that have a worthwhile load for the order, open or closed.
spec fn lists(books: Books, candidates: [Candidate], order: Str, turn: Turn) -> Bool {
  every candidate in candidates { describes(books, candidate, order, turn) }
    and every name, _ in books.day.rafts {
      if books.has_a_load(order, name, turn) {
        any candidate in candidates { candidate.raft == name }
      }
    }
}

proof fn is_first_of_all(
  books: Books,
  order: Str,
  turn: Turn,
  open: [Candidate],
  first: Candidate,
) {
  require describes(books, first, order, turn), first.is_open
  require every other in open {
    ranks(books, other.rank) and not other.rank.precedes(first.rank, turn)
  }

  require every name, raft in books.day.rafts {
    if books.could_supply(order, name, turn) {
      any other in open { other.rank.owner == raft.owner }
    }
  }

  claim books.is_first(order, first.raft, turn)

  prove every other in open {
    not books.goes_before(other.rank.owner, first.rank.owner, turn)
  }
}
