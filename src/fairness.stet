// The rules that each offer has to keep, which `plan_day` promises of its plan. This is for proofs.
import ./books { Books }
import ./harvest { Load, is_entered }

// One offer, with the books just before and after it.
pub spec data Step { before: Books, offer: Load, after: Books }

pub spec data History { steps: List<Step> }

// Returns true if a series of fair offers leads from the first books to the last.
pub spec fn leads_fairly(first: Books, last: Books) -> Bool {
  opaque
  any history: History { history.leads(first, last) }
}

pub spec fn History.leads(self, first: Books, last: Books) -> Bool {
  decreases @steps.size

  step = @steps.last() else return identical(first, last)
  identical(step.after, last)
    and step.is_fair()
    and History { steps: @steps[..@steps.size - 1] }.leads(first, step.before)
}

pub spec fn Step.is_fair(self) -> Bool {
  opaque
  @is_listed() and @is_charged() and is_in_turn(@before, @offer) and is_full(@before, @offer)
}

// The offer is listed as declined if the office entered that, and otherwise as a load.
pub spec fn Step.is_listed(self) -> Bool {
  identical(@after.day, @before.day)
    and if @is_taken() {
      @after.loads == @before.loads + [@offer] and @after.declined == @before.declined
    } else {
      @after.loads == @before.loads and @after.declined == @before.declined + [@offer]
    }
}

pub spec fn Step.is_taken(self) -> Bool { not is_entered(@before.day, @before.loads, @offer.owner) }

// The offer counts against its owner, whether it's taken or declined, and a catch-up offer comes
// off what they're owed. The only other change to an account is that a lost turn is added to what's
// owed.
pub spec fn Step.is_charged(self) -> Bool {
  every owner: Text { @charges(owner) }
}

pub spec fn Step.charges(self, owner: Str) -> Bool {
  before = @before.account(owner)
  after = @after.account(owner)
  kg = if owner == @offer.owner { @offer.kg } else { 0 }
  paid_kg = if @offer.turn is :catch_up { min(kg, before.owed_kg) } else { 0 }
  @after.accounts.has(owner) == @before.accounts.has(owner)
    and after.sold_kg == before.sold_kg + (if @is_taken() { kg } else { 0 })
    and after.declined_kg == before.declined_kg + (if @is_taken() { 0 } else { kg })
    and after.owed_kg == before.owed_kg - paid_kg + @lost_kg(owner)
}

// Returns the turn that the owner loses to this offer.
pub spec fn Step.lost_kg(self, owner: Str) -> Int {
  (@after.lost_kg.get(owner) else 0) - (@before.lost_kg.get(owner) else 0)
}

// The offer goes to the owner who is first in line, among those who could supply it. For catch-up,
// they're only those who are owed something.
pub spec fn is_in_turn(books: Books, offer: Load) -> Bool {
  books.is_first(offer.order, offer.raft, offer.turn)
    and books.day.rafts[offer.raft].owner == offer.owner
}

// The offer is all that its raft can bring in one trip. If that would leave the order short by less
// than a worthwhile load, it may be trimmed to leave just one.
pub spec fn is_full(books: Books, offer: Load) -> Bool {
  full_kg = books.full_load_kg(offer.order, offer.raft, offer.turn)
  wanted_kg = books.wanted_kg(offer.order)
  min_kg = books.day.min_load_kg
  offer.kg == full_kg
    or (0 < wanted_kg - full_kg < min_kg and min_kg <= offer.kg == wanted_kg - min_kg)
}
