// The order in which owners and their rafts are offered a load.
import ./day { Grade, Kg }
import ./harvest { Turn }
import ./standing { Account, PerRaft }
import ./proofs/planning/books { Ratio }

// Where an owner stands, by `Account.place` and `Account.had`.
pub data Rank { owner: Str, place: PerRaft, had: PerRaft }

pub fn Rank.of(owner: Str, account: Account, rafts: Size) -> Rank {
  Rank { owner, place: account.place(rafts), had: account.had(rafts) }
}

// An ordinary turn goes by place. Catch-up, and a tie, go to whoever has really had less, and then
// by name, so that the order of the office's lists doesn't matter.
pub fn Rank.goes_before(self, other: Rank, turn: Turn) -> Bool {
  claim result == @precedes(other, turn)

  if turn is :ordinary {
    if @place.is_behind(other.place) { return true }
    if other.place.is_behind(@place) { return false }
  }

  if @had.is_behind(other.had) { return true }
  if other.had.is_behind(@had) { return false }
  @owner < other.owner
}

pub spec fn Rank.precedes(self, other: Rank, turn: Turn) -> Bool {
  (own, others) = if turn is :ordinary { (@place, other.place) } else { (@had, other.had) }
  (own.kg * others.rafts, @had.kg * other.had.rafts, @owner)
    < (others.kg * own.rafts, other.had.kg * @had.rafts, other.owner)
}

spec fn Rank.has_rafts(self) -> Bool { @place.rafts > 0 and @had.rafts > 0 }

// A raft that has a worthwhile load for an order.
pub data Candidate {
  rank: Rank,
  raft: Str,
  is_open: Bool,
  grade: Grade,
  stock_kg: Kg,  // what's left on the raft
  load_kg: Kg,   // the most that it could supply in one trip
}

pub fn first_in_line(candidates: [Candidate], turn: Turn) -> read Candidate? {
  require every candidate in candidates { candidate.rank.place.rafts > 0 }
  proved require every candidate in candidates { candidate.rank.has_rafts() }

  claim (result is none) == candidates.is_empty()
  claim if result is some(first) {
    candidates.has(first)
      and every other in candidates { not other.rank.precedes(first.rank, turn) }
  }

  if candidates.is_empty() { return none }
  var first = 0
  for at, candidate in candidates {
    if candidate.goes_before(candidates[first], turn) { first = at }
  }

  candidates[first]
}

// Among one owner's rafts, this saves larger mussels for the buyers who need them, and then prefers
// the fullest raft.
fn Candidate.goes_before(self, other: Candidate, turn: Turn) -> Bool {
  claim if result {
    not other.rank.precedes(@rank, turn)
  } else {
    not @rank.precedes(other.rank, turn)
  }

  if @rank.goes_before(other.rank, turn) { return true }
  if other.rank.goes_before(@rank, turn) { return false }
  (Int(@grade), -@stock_kg, @raft) < (Int(other.grade), -other.stock_kg, other.raft)
}

// Returns what's on the closed rafts of each owner who is ahead of `taker`.
pub fn closed_stock_ahead(candidates: [Candidate], taker: Rank) -> Map<Text, i128> {
  claim every owner: Text {
    (result.get(owner) else 0) == candidates.sum(each => each.passed_over_kg(taker, owner))
  }

  claim every owner, _ in result {
    any each in candidates {
      each.rank.owner == owner and each.rank.precedes(taker, :ordinary)
    }
  }

  var stock_kg = Map<Text, i128>()
  for at, candidate in candidates {
    invariant every owner: Text {
      (stock_kg.get(owner) else 0)
        == candidates[..at].sum(each => each.passed_over_kg(taker, owner))
    }

    if not candidate.is_open and candidate.rank.goes_before(taker, :ordinary) {
      stock_kg.get_or_insert(candidate.rank.owner, 0) += candidate.stock_kg
    }
  }

  stock_kg
}

pub spec fn Candidate.closed_kg(self, owner: Str) -> Int {
  if not @is_open and @rank.owner == owner { @stock_kg } else { 0 }
}

pub spec fn Candidate.passed_over_kg(self, taker: Rank, owner: Str) -> Int {
  if @rank.precedes(taker, :ordinary) { @closed_kg(owner) } else { 0 }
}

pub spec fn closed_kg_among(candidates: [Candidate], owner: Str) -> Int {
  candidates.sum(each => each.closed_kg(owner))
}

// Returns where the front of the line will be once `taker` has had a load. The line is the owners
// of the open candidates, and the taker stays in it even if they have no more to give.
pub fn front_after(candidates: [Candidate], taker: Rank, load_kg: Kg) -> PerRaft {
  require taker.place.rafts > 0
  proved require every candidate in candidates { candidate.rank.has_rafts() }

  spec moved = PerRaft { ..taker.place, kg: taker.place.kg + load_kg }
  claim result.rafts > 0
  claim result == moved or any other in candidates {
    other.is_open and other.rank.owner != taker.owner and result == other.rank.place
  }

  claim not moved.is_behind(result)
  claim every other in candidates {
    if other.is_open and other.rank.owner != taker.owner { not other.rank.place.is_behind(result) }
  }

  var front = PerRaft { ..taker.place, kg: taker.place.kg + load_kg }
  for other in candidates {
    if other.is_open and other.rank.place.is_behind(front) and other.rank.owner != taker.owner {
      front = other.rank.place
    }
  }

  front
}

// Returns the turn that a closed owner loses when a load moves the front of the line from `before`
// to `after`. They move just as far, since any more would eat into their lead, and any less would
// open a gap that could be made up outside the agreed part.
pub fn lost_turn_kg(closed: PerRaft, before: PerRaft, after: PerRaft) -> i128 {
  require before.rafts > 0 and after.rafts > 0
  require not before.is_behind(closed) and not after.is_behind(before)

  // It's the distance times the owner's rafts, rounded down.
  claim result >= 0
  claim is_rounded_move(result, closed.rafts, exact(before), exact(after))

  // The closed owner never ends up behind the front of the line.
  claim (closed.kg + result) * after.rafts <= after.kg * closed.rafts

  moved = i128(after.kg) * before.rafts - i128(before.kg) * after.rafts
  moved * closed.rafts / (i128(before.rafts) * after.rafts)
}

pub spec fn is_rounded_move(kg: Int, rafts: Int, from: Ratio, to: Ratio) -> Bool {
  opaque
  distance = to.minus(from)
  kg * distance.rafts <= distance.kg * rafts < (kg + 1) * distance.rafts
}

pub spec fn exact(per_raft: PerRaft) -> Ratio { Ratio { kg: per_raft.kg, rafts: per_raft.rafts } }
