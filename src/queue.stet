// The order in which owners and their rafts are offered a load.
import ./day { Grade, Kg }
import ./harvest { Turn }
import ./standing { Account, PerRaft }

// Where an owner stands in the queue.
pub data Rank { owner: Str, place: PerRaft, had: PerRaft }

// Catch-up has a queue of its own, which goes by what each owner has really had.
pub fn Rank.of(owner: Str, account: Account, rafts: Size, turn: Turn) -> Rank {
  had = account.had(rafts)
  Rank { owner, place: if turn is :catch_up { had } else { account.place(rafts) }, had }
}

// A tie goes to whoever has really had less, and then by name, so that the order of the office's
// lists doesn't matter.
pub fn Rank.goes_before(self, other: Rank) -> Bool {
  if @place.is_behind(other.place) { return true }
  if other.place.is_behind(@place) { return false }
  if @had.is_behind(other.had) { return true }
  if other.had.is_behind(@had) { return false }
  @owner < other.owner
}

// A raft that has a worthwhile load for an order.
pub data Candidate {
  rank: Rank,
  raft: Str,
  is_open: Bool,
  grade: Grade,
  stock_kg: Kg,  // what's left on the raft
  load_kg: Kg,   // the most that it could supply in one trip
}

pub fn first_in_line(candidates: [Candidate]) -> read Candidate? {
  require every candidate in candidates { candidate.rank.place.rafts > 0 }

  claim (result is none) == candidates.is_empty()
  claim if result is some(first) {
    candidates.has(first)
      and every other in candidates { not other.rank.place.is_behind(first.rank.place) }
  }

  if candidates.is_empty() { return none }
  var first = 0
  for at, candidate in candidates {
    if candidate.goes_before(candidates[first]) { first = at }
  }

  candidates[first]
}

// Among one owner's rafts, this saves larger mussels for the buyers who need them, and then prefers
// the fullest raft.
fn Candidate.goes_before(self, other: Candidate) -> Bool {
  if @rank.goes_before(other.rank) { return true }
  if other.rank.goes_before(@rank) { return false }
  (Int(@grade), -@stock_kg, @raft) < (Int(other.grade), -other.stock_kg, other.raft)
}

// Returns the turn that a closed owner loses when a load goes past them to `taker`. It's the same
// per raft as the load, so that a closure opens no gap that could be made up outside the agreed
// part. But it stops one load beyond where the taker stood, as the owner's real turn would have.
pub fn lost_turn_kg(closed: PerRaft, taker: PerRaft, load_kg: Kg) -> i128 {
  require taker.rafts > 0 and not taker.is_behind(closed)

  claim result >= 0

  // The closed owner never ends up behind the one who took their turn.
  claim (closed.kg + result) * taker.rafts <= (taker.kg + load_kg) * closed.rafts

  same_per_raft = i128(load_kg) * closed.rafts / taker.rafts
  lead = i128(taker.kg) * closed.rafts / taker.rafts - closed.kg
  min(same_per_raft, lead + load_kg)
}
