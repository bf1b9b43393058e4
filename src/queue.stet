// The order in which rafts are offered a load.
import ./day { Grade, Kg }
import ./standing { PerRaft }

// A raft that could supply a worthwhile load.
pub data Candidate {
  owner: Str,
  place: PerRaft,  // the owner's place in the queue, where less goes first
  raft: Str,
  is_open: Bool,
  grade: Grade,
  stock_kg: Kg,  // what's left on the raft
  load_kg: Kg,   // the most that it could supply in one trip
}

pub fn first_in_line(candidates: [Candidate]) -> read Candidate? {
  require every candidate in candidates { candidate.place.rafts > 0 }

  claim (result is none) == candidates.is_empty()
  claim if result is some(first) {
    candidates.has(first) and every other in candidates { not other.place.is_behind(first.place) }
  }

  if candidates.is_empty() { return none }
  var first = 0
  for at, candidate in candidates {
    invariant 0 <= first < candidates.size
    invariant every other in candidates[..at] { not other.place.is_behind(candidates[first].place) }

    if candidate.goes_before(candidates[first]) { first = at }
  }

  candidates[first]
}

fn Candidate.goes_before(self, other: Candidate) -> Bool {
  if @place.is_behind(other.place) { return true }
  if other.place.is_behind(@place) { return false }
  @tie_breaker() < other.tie_breaker()
}

// Among one owner's rafts, this saves larger mussels for the buyers who need them, and then prefers
// the fullest raft. Names settle the rest, so the order of the office's lists doesn't matter.
fn Candidate.tie_breaker(self) -> (Str, Int, Int, Str) { (@owner, Int(@grade), -@stock_kg, @raft) }
