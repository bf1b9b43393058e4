// The rules that each offer has to keep, which `plan_day` promises of its plan.
import ../../harvest { Load }
import ./books { Books, Ratio, raft_count }
import ./list { is_entered }

// One offer, with the books just before and after it.
pub spec data Step { before: Books, offer: Load, after: Books }

pub spec data History { steps: List<Step> }

// Returns true if a series of fair offers leads from the first books to the last.
pub spec fn leads_fairly(first: Books, last: Books) -> Bool {
  opaque
  any history: History { history.leads(first, last) }
}

pub spec fn History.leads(self, first: Books, last: Books) -> Bool {
  decreases @steps.size

  step = @steps.last() else return identical(first, last)
  identical(step.after, last)
    and step.is_fair()
    and History { steps: @steps[..@steps.size - 1] }.leads(first, step.before)
}

pub spec fn Step.is_fair(self) -> Bool {
  opaque
  is_in_turn(@before, @offer)
    and is_full(@before, @offer)
    and lets_catch_up_go_first(@before, @offer)
    and @is_booked()
    and @keeps_leads()
}

pub spec fn Step.is_booked(self) -> Bool {
  @is_listed() and @is_charged() and @costs_the_right_turns()
}

// The offer is listed as declined if the office entered that, and otherwise as a load.
pub spec fn Step.is_listed(self) -> Bool {
  identical(@after.day, @before.day)
    and if @is_taken() {
      @after.loads == @before.loads + [@offer] and @after.declined == @before.declined
    } else {
      @after.loads == @before.loads and @after.declined == @before.declined + [@offer]
    }
}

pub spec fn Step.is_taken(self) -> Bool { not is_entered(@before.day, @before.loads, @offer.owner) }

// The offer counts against its owner, whether it's taken or declined, and a catch-up offer comes
// off what they're owed. The only other change to an account is that a lost turn is added to what's
// owed.
pub spec fn Step.is_charged(self) -> Bool {
  every owner: Text { @charges(owner) }
}

pub spec fn Step.charges(self, owner: Str) -> Bool {
  before = @before.account(owner)
  after = @after.account(owner)
  kg = if owner == @offer.owner { @offer.kg } else { 0 }
  paid_kg = if @offer.turn is :catch_up { min(kg, before.owed_kg) } else { 0 }
  @after.accounts.has(owner) == @before.accounts.has(owner)
    and after.sold_kg == before.sold_kg + (if @is_taken() { kg } else { 0 })
    and after.declined_kg == before.declined_kg + (if @is_taken() { 0 } else { kg })
    and after.owed_kg == before.owed_kg - paid_kg + @lost_kg(owner)
    and after.carried_kg == before.carried_kg
}

// Returns the turn that the owner loses to this offer.
pub spec fn Step.lost_kg(self, owner: Str) -> Int {
  (@after.lost_kg.get(owner) else 0) - (@before.lost_kg.get(owner) else 0)
}

// The offer goes to the owner who is first in line, among those who could supply it. For catch-up,
// they're only those who are owed something.
pub spec fn is_in_turn(books: Books, offer: Load) -> Bool {
  books.is_first(offer.order, offer.raft, offer.turn)
    and books.day.rafts[offer.raft].owner == offer.owner
}

// The offer is all that its raft can bring in one trip. If that would leave the order short by less
// than a worthwhile load, it may be trimmed to leave just one.
pub spec fn is_full(books: Books, offer: Load) -> Bool {
  full_kg = books.full_load_kg(offer.order, offer.raft, offer.turn)
  wanted_kg = books.wanted_kg(offer.order)
  min_kg = books.day.min_load_kg
  offer.kg == full_kg
    or (0 < wanted_kg - full_kg < min_kg and min_kg <= offer.kg == wanted_kg - min_kg)
}

// An order's first ordinary offer is only made once there's no more catch-up to offer for it.
pub spec fn lets_catch_up_go_first(books: Books, offer: Load) -> Bool {
  offer.turn is :catch_up
    or books.has_begun_ordinary(offer.order)
    or books.catch_up_waits(offer.order)
}

// A turn is only lost to an ordinary load that's taken.
pub spec fn Step.costs_the_right_turns(self) -> Bool {
  every owner: Text {
    if @is_taken() and @offer.turn is :ordinary {
      is_the_lost_turn(@before, @offer, owner, @lost_kg(owner))
    } else {
      @lost_kg(owner) == 0
    }
  }
}

// Each owner loses the most that they may, in whole kilograms, which is often nothing.
pub spec fn is_the_lost_turn(books: Books, load: Load, owner: Str, kg: Int) -> Bool {
  (kg == 0 or (kg > 0 and may_lose(books, load, owner, kg)))
    and not may_lose(books, load, owner, kg + 1)
}

// An owner may lose a turn if the load went past them, as far as the front of the line moved. Their
// day's lost turns can't pass what their closed rafts have for the order, or what their boat could
// bring.
pub spec fn may_lose(books: Books, load: Load, owner: Str, kg: Int) -> Bool {
  closed_kg = books.closed_stock_kg(load.order, owner)
  books.goes_before(owner, load.owner, :ordinary)
    and is_within_the_move(books, load, owner, kg)
    and (books.lost_kg.get(owner) else 0) + kg <= books.within_reach(owner, closed_kg)
}

// Returns true if `kg` moves the owner no further than the load moves the front of the line.
pub spec fn is_within_the_move(books: Books, load: Load, owner: Str, kg: Int) -> Bool {
  opaque
  move = Ratio { kg, rafts: raft_count(books.day, owner) }
  every name, raft in books.day.rafts {
    if books.could_supply(load.order, name, :ordinary) {
      move.is_at_most(books.place_after(load, raft.owner).minus(books.place(load.owner)))
    }
  }
}

// No offer shrinks anyone else's lead over the front of the line.
pub spec fn Step.keeps_leads(self) -> Bool {
  every owner: Text {
    if owner != @offer.owner and raft_count(@before.day, owner) > 0 { @keeps_lead(owner) }
  }
}

// The line is those who could have supplied an ordinary offer. Its owner was at the front, and any
// of them may be there now. A catch-up offer shrinks no lead over anyone.
pub spec fn Step.keeps_lead(self, owner: Str) -> Bool {
  opaque
  if @offer.turn is :ordinary {
    every name, raft in @before.day.rafts {
      if @before.could_supply(@offer.order, name, :ordinary) {
        @before.lead(owner, @offer.owner).is_at_most(@after.lead(owner, raft.owner))
      }
    }
  } else {
    every other: Text {
      @after.place(owner) == @before.place(owner)
        and @before.place(other).kg <= @after.place(other).kg
    }
  }
}
