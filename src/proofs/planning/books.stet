// The state of a day between two offers, in the words of README.md and NOTES.md. It works
// everything out from the lists, and calls none of the code that it judges.
import ../../day { Day, Kg }
import ../../harvest { Load, Turn }
import ../../standing { Account, Standing }
import ./list { catch_up_kg, is_open, kg_for_order, kg_from_raft, kg_of_owner }

pub spec data Books {
  day: Day,
  accounts: Map<Text, Account>,
  loads: List<Load>,
  declined: List<Load>,
  lost_kg: Map<Text, Kg>,
}

pub spec fn opening(day: Day, standing: Standing) -> Books {
  Books { day, accounts: standing.accounts, loads: [], declined: [], lost_kg: Map() }
}

pub spec fn Books.account(self, owner: Str) -> Account { @accounts.get(owner) else Account {} }

pub spec fn Books.has_declined(self, owner: Str) -> Bool {
  any offer in @declined { offer.owner == owner }
}

pub spec fn Books.stock_kg(self, raft: Str) -> Int {
  source = @day.rafts.get(raft) else return 0
  source.stock_kg - kg_from_raft(@loads, raft)
}

pub spec fn Books.wanted_kg(self, order: Str) -> Int {
  ordered = @day.orders.get(order) else return 0
  ordered.kg - kg_for_order(@loads, order)
}

// Returns how much of `kg` fits within the owner's daily limit.
pub spec fn Books.within_reach(self, owner: Str, kg: Int) -> Int {
  boat = @day.owners.get(owner) else return 0
  daily_kg = boat.daily_kg else return kg
  min(kg, daily_kg - kg_of_owner(@loads, owner))
}

pub spec fn Books.catch_up_left_kg(self) -> Int {
  @day.orders.values().sum(order => order.kg) * @day.catch_up_percent / 100 - catch_up_kg(@loads)
}

// Returns the largest load that the raft has for the order, whether its waters are open or closed.
// Only an owner who is owed something has a catch-up load. It has to fill an order that has no room
// for two.
pub spec fn Books.full_load_kg(self, order: Str, raft: Str, turn: Turn) -> Int {
  source = @day.rafts.get(raft) else return 0
  owner = @day.owners.get(source.owner) else return 0
  ordered = @day.orders.get(order) else return 0
  if Int(source.grade) < Int(ordered.grade) or @has_declined(source.owner) { return 0 }

  kg = @within_reach(source.owner, min(min(@stock_kg(raft), @wanted_kg(order)), owner.boat_kg))
  if turn is :ordinary { return kg }

  owed_kg = @account(source.owner).owed_kg
  if owed_kg == 0 { return 0 }
  load_kg = @as_catch_up_kg(kg, owed_kg, @within_reach(source.owner, @stock_kg(raft)))
  if load_kg < @wanted_kg(order) < 2 * @day.min_load_kg { 0 } else { load_kg }
}

// Where the agreed part or the debt makes a catch-up load smaller than the ordinary one, it's cut
// to leave a worthwhile load of `available_kg`, which is what's on the raft and within the daily
// limit. If the cut load isn't worthwhile, it's the whole ordinary load, or nothing if that doesn't
// fit.
spec fn Books.as_catch_up_kg(self, ordinary_kg: Int, owed_kg: Int, available_kg: Int) -> Int {
  min_kg = @day.min_load_kg
  due_kg = min(min(ordinary_kg, max(owed_kg, min_kg)), @catch_up_left_kg())
  if due_kg == ordinary_kg or available_kg - due_kg >= min_kg { return due_kg }
  if available_kg - min_kg >= min_kg { return available_kg - min_kg }
  if ordinary_kg <= @catch_up_left_kg() { ordinary_kg } else { 0 }
}

pub spec fn Books.has_a_load(self, order: Str, raft: Str, turn: Turn) -> Bool {
  @full_load_kg(order, raft, turn) >= @day.min_load_kg
}

pub spec fn Books.could_supply(self, order: Str, raft: Str, turn: Turn) -> Bool {
  @day.rafts.get(raft) is some(source) and is_open(@day, source) and @has_a_load(order, raft, turn)
}

// Returns what's on the owner's rafts that could supply the order, but for a closure.
pub spec fn Books.closed_stock_kg(self, order: Str, owner: Str) -> Int {
  opaque
  @day.rafts.keys().sum(raft => @closed_share_kg(order, owner, raft))
}

pub spec fn Books.closed_share_kg(self, order: Str, owner: Str, raft: Str) -> Int {
  opaque
  source = @day.rafts.get(raft) else return 0
  if source.owner != owner or is_open(@day, source) { return 0 }
  if @has_a_load(order, raft, :ordinary) { @stock_kg(raft) } else { 0 }
}

// Returns true if no raft has another worthwhile load for the order.
pub spec fn Books.is_done_with(self, order: Str) -> Bool {
  opaque
  every raft, _ in @day.rafts { not @could_supply(order, raft, :ordinary) }
}

// Returns true if there's no catch-up to offer for the order. An owner who could supply some only
// waits because of a load of their own, and never because of someone else's.
pub spec fn Books.catch_up_waits(self, order: Str) -> Bool {
  opaque
  every name, raft in @day.rafts {
    if @could_supply(order, name, :catch_up) { @would_leave_it_short(order, raft.owner) }
  }
}

// Returns true if the owner has a catch-up load that would leave the order short by less than a
// worthwhile load.
pub spec fn Books.would_leave_it_short(self, order: Str, owner: Str) -> Bool {
  any name, raft in @day.rafts {
    raft.owner == owner
      and @could_supply(order, name, :catch_up)
      and 0 < @wanted_kg(order) - @full_load_kg(order, name, :catch_up) < @day.min_load_kg
  }
}

pub spec fn Books.has_begun_ordinary(self, order: Str) -> Bool {
  any offer in @loads + @declined { offer.order == order and offer.turn is :ordinary }
}

// Returns true if the raft could supply the order, and its owner is the first in line who could.
pub spec fn Books.is_first(self, order: Str, raft: Str, turn: Turn) -> Bool {
  @could_supply(order, raft, turn) and every name, other in @day.rafts {
    if @could_supply(order, name, turn) {
      not @goes_before(other.owner, @day.rafts[raft].owner, turn)
    }
  }
}

// Whoever is further behind per raft goes first. Catch-up, and a tie, go by what each has really
// had.
pub spec fn Books.goes_before(self, owner: Str, other: Str, turn: Turn) -> Bool {
  if turn is :ordinary and not @place(owner).is_level_with(@place(other)) {
    return @place(owner).is_at_most(@place(other))
  }

  if not @had(owner).is_level_with(@had(other)) { return @had(owner).is_at_most(@had(other)) }
  owner < other
}

pub spec fn Books.had(self, owner: Str) -> Ratio {
  account = @account(owner)
  kg = account.sold_kg + account.declined_kg - account.carried_kg
  Ratio { kg, rafts: raft_count(@day, owner) }
}

// This is the report's "Per raft", before rounding.
pub spec fn Books.place(self, owner: Str) -> Ratio {
  Ratio { ..@had(owner), kg: @had(owner).kg + @account(owner).owed_kg }
}

pub spec fn Books.place_after(self, load: Load, owner: Str) -> Ratio {
  Ratio { ..@place(owner), kg: @place(owner).kg + if owner == load.owner { load.kg } else { 0 } }
}

pub spec fn Books.lead(self, owner: Str, over: Str) -> Ratio { @place(over).minus(@place(owner)) }

pub spec fn raft_count(day: Day, owner: Str) -> Int {
  claim result >= 0
  claim every _, raft in day.rafts {
    if raft.owner == owner { result > 0 }
  }

  day.rafts.values().count(raft => raft.owner == owner)
}

// Exact kilograms per raft, which may be negative.
pub spec data Ratio { kg: Int, rafts: Int }

pub spec fn Ratio.minus(self, other: Ratio) -> Ratio {
  Ratio { kg: @kg * other.rafts - other.kg * @rafts, rafts: @rafts * other.rafts }
}

pub spec fn Ratio.is_at_most(self, other: Ratio) -> Bool { @kg * other.rafts <= other.kg * @rafts }

pub spec fn Ratio.is_level_with(self, other: Ratio) -> Bool {
  @kg * other.rafts == other.kg * @rafts
}
