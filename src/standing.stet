// What's kept from one day to the next: how much of the rotation each owner has had.
import json { Json }
import time { Date }
import ./day { Kg, are_distinct, check_distinct }

pub data Account {
  sold_kg: Kg = 0,
  declined_kg: Kg = 0,  // turns that were offered and refused, which don't come back
  owed_kg: Kg = 0,      // turns that were lost to closures, and haven't been made up yet
  carried_kg: Kg = 0,   // what was owed when the season started
}
  where carried_kg <= sold_kg + declined_kg + owed_kg,
    "can't carry more than its sold, declined and owed together"

pub data Standing {
  last_day: Date? = none,        // the latest day whose harvest is counted here
  accounts: Map<Text, Account>,  // by the owner's name
}

pub Standing is Json { is_saved = true }

// A sale that no harvest list has counted.
pub data Sale { owner: Text, kg: Kg }

pub Sale is Json

pub data TooManyKilograms {}

pub TooManyKilograms is Shown {
  fn text(self) -> Text { "a total is too large to keep exactly" }
}

pub fn checked_kg(amount: i128) -> Kg { Kg.of(amount) else fail TooManyKilograms {} }

pub fn Standing.empty() -> Standing { Standing { accounts: Map() } }

// Adds past sales, and opens an account for any owner who is new.
pub fn Standing.with_sales(take self, sales: [Sale]) -> Standing {
  // Sales add to what their owners have sold, and change nothing else.
  claim if succeeds { result.last_day == old @last_day }
  claim if succeeds {
    every owner: Text {
      spec before = (old @accounts).get(owner) else Account {}
      spec after = result.accounts.get(owner) else Account {}
      result.accounts.has(owner)
          == ((old @accounts).has(owner) or sales.any(sale => sale.owner == owner))
        and after.sold_kg
          == before.sold_kg + sales.sum(sale => if sale.owner == owner { sale.kg } else { 0 })
        and after.declined_kg == before.declined_kg
        and after.owed_kg == before.owed_kg
        and after.carried_kg == before.carried_kg
    }
  }

  // No owner's sales are split between two spellings.
  claim if succeeds { are_distinct(result.accounts.keys()) }

  for sale in sales {
    edit account = @accounts.get_or_insert(sale.owner, Account {})
    account.sold_kg = checked_kg(account.sold_kg + sale.kg)
  }

  check_distinct(@accounts.keys())
  self
}

// Returns what the owner has really had. This is their priority, and no closure changes it. An
// owner who carried a debt into the season starts below 0.
pub fn Account.had(self, rafts: Size) -> PerRaft {
  PerRaft { kg: @sold_kg + @declined_kg - @carried_kg, rafts }
}

// Returns the owner's place in the queue for ordinary loads, where less goes first. Lost turns
// count here because they come back as catch-up. Otherwise reopened rafts would take every order.
// Those that were carried don't, or their owner would sit out an ordinary load for each of them.
pub fn Account.place(self, rafts: Size) -> PerRaft { PerRaft { kg: @place_kg(), rafts } }

pub fn Account.place_kg(self) -> Int { @sold_kg + @declined_kg + @owed_kg - @carried_kg }

// Kilograms per raft, kept as a fraction so that rounding never decides whose turn it is.
pub data PerRaft { kg: Int, rafts: Size }

pub fn PerRaft.is_behind(self, other: PerRaft) -> Bool {
  claim result == (@kg * other.rafts < other.kg * @rafts)

  i128(@kg) * other.rafts < i128(other.kg) * @rafts
}
