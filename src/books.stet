// The state of a day between two offers, in the words of README.md and NOTES.md. This is for
// proofs. It works everything out from the lists, and calls none of the code that it judges.
import ./day { Day, Kg }
import ./harvest { Load, is_open, kg_for_order, kg_from_raft, kg_of_owner }
import ./standing { Account, Standing }

pub spec data Books {
  day: Day,
  accounts: Map<Text, Account>,
  loads: List<Load>,
  declined: List<Load>,
  lost_kg: Map<Text, Kg>,
}

pub spec fn opening(day: Day, standing: Standing) -> Books {
  Books { day, accounts: standing.accounts, loads: [], declined: [], lost_kg: Map() }
}

pub spec fn Books.account(self, owner: Str) -> Account { @accounts.get(owner) else Account {} }

pub spec fn Books.has_declined(self, owner: Str) -> Bool {
  any offer in @declined { offer.owner == owner }
}

// Returns the largest load that the raft has for the order, whether its waters are open or closed.
pub spec fn Books.full_load_kg(self, order: Str, raft: Str) -> Int {
  source = @day.rafts.get(raft) else return 0
  owner = @day.owners.get(source.owner) else return 0
  ordered = @day.orders.get(order) else return 0
  if Int(source.grade) < Int(ordered.grade) or @has_declined(source.owner) { return 0 }

  stock_kg = source.stock_kg - kg_from_raft(@loads, raft)
  trip_kg = min(min(stock_kg, ordered.kg - kg_for_order(@loads, order)), owner.boat_kg)
  daily_kg = owner.daily_kg else return trip_kg
  min(trip_kg, daily_kg - kg_of_owner(@loads, source.owner))
}

pub spec fn Books.could_supply(self, order: Str, raft: Str) -> Bool {
  @day.rafts.get(raft) is some(source)
    and is_open(@day, source)
    and @full_load_kg(order, raft) >= @day.min_load_kg
}

// Returns true if no raft has another worthwhile load for the order.
pub spec fn Books.is_done_with(self, order: Str) -> Bool {
  opaque
  every raft, _ in @day.rafts { not @could_supply(order, raft) }
}
