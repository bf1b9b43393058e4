// The rules for settling a day, which `settle_day` promises. They call none of the code that they
// judge.
import ../../day { Day, Kg }
import ../../landing { Landing }
import ../../plan { Plan }
import ../../standing { Account, Standing }
import ../planning/books { Ratio, raft_count }
import ../planning/list { catch_up_kg_of_owner, kg_of_owner }
import ./weighings { landed_kg }

// All that settling starts from.
pub spec data Reckoning { day: Day, morning: Standing, plan: Plan, landings: List<Landing> }

pub spec fn Reckoning.before(self, owner: Str) -> Account {
  @morning.accounts.get(owner) else Account {}
}

pub spec fn Reckoning.planned(self, owner: Str) -> Account {
  @plan.tomorrow.accounts.get(owner) else Account {}
}

pub spec fn Reckoning.lost_kg(self, owner: Str) -> Int { @plan.list.lost_kg.get(owner) else 0 }

// Returns all that counts in an owner's "Per raft".
pub spec fn total_kg(account: Account) -> Int {
  account.sold_kg + account.declined_kg + account.owed_kg - account.carried_kg
}

// A shortfall with no `why` is declined.
pub spec fn unexplained_kg(landings: [Landing], owner: Str) -> Int {
  landings.sum(each => if each.owner == owner and each.why is none {
    max(each.listed_kg - each.landed_kg, 0)
  } else {
    0
  })
}

// Listed catch-up all counts unless there's a `why`, and then only as far as it was landed.
pub spec fn counted_catch_up_kg(landings: [Landing], owner: Str) -> Int {
  landings.sum(each => if each.owner != owner {
    0
  } else if each.why is none {
    each.listed_catch_up_kg
  } else {
    min(each.listed_catch_up_kg, each.landed_kg)
  })
}

pub spec fn Reckoning.declined_kg(self, owner: Str) -> Int {
  kg_of_owner(@plan.list.declined, owner) + unexplained_kg(@landings, owner)
}

pub spec fn taken_off_kg(morning: Standing, plan: Plan, owner: Str) -> Int {
  (morning.accounts.get(owner) else Account {}).owed_kg
    + (plan.list.lost_kg.get(owner) else 0)
    - (plan.tomorrow.accounts.get(owner) else Account {}).owed_kg
}

// A debt falls by the catch-up that still counts, but by no more than the plan took off.
pub spec fn Reckoning.paid_kg(self, owner: Str) -> Int {
  min(
    catch_up_kg_of_owner(@plan.list.declined, owner) + counted_catch_up_kg(@landings, owner),
    taken_off_kg(@morning, @plan, owner),
  )
}

// Returns how far the owner's "Per raft" rose today, leaving out lost turns.
pub spec fn Reckoning.rise(self, owner: Str) -> Ratio {
  Ratio {
    kg: landed_kg(@landings, owner) + @declined_kg(owner) - @paid_kg(owner),
    rafts: raft_count(@day, owner),
  }
}

pub spec fn Reckoning.is_lowered(self, owner: Str) -> Bool {
  raft_count(@day, owner) > 0
    and total_kg(@before(owner)) + @lost_kg(owner) + @rise(owner).kg < total_kg(@planned(owner))
}

// An owner may keep as much of their lost turns as moves them no further than anyone who is left
// lower than planned.
pub spec fn Reckoning.may_keep(self, owner: Str, kg: Int) -> Bool {
  kg <= @lost_kg(owner) and every other: Text {
    if @is_lowered(other) {
      Ratio { kg, rafts: raft_count(@day, owner) }.is_at_most(@rise(other))
    }
  }
}

// The owner keeps the most that they may, in whole kilograms.
pub spec fn Reckoning.is_still_lost(self, owner: Str, kg: Int) -> Bool {
  @may_keep(owner, kg) and not @may_keep(owner, kg + 1)
}

pub spec fn Reckoning.is_settled(self, owner: Str, after: Account, lost_kg: Int) -> Bool {
  before = @before(owner)
  after.sold_kg == before.sold_kg + landed_kg(@landings, owner)
    and after.declined_kg == before.declined_kg + @declined_kg(owner)
    and after.owed_kg == max(before.owed_kg + lost_kg - @paid_kg(owner), 0)
    and after.carried_kg == before.carried_kg
}

pub spec fn Reckoning.gives(self, tomorrow: Standing, lost_kg: Map<Text, Kg>) -> Bool {
  tomorrow.last_day == @plan.tomorrow.last_day
    and (every owner: Text { @is_still_lost(owner, lost_kg.get(owner) else 0) })
    and every owner: Text {
      if @morning.accounts.has(owner) {
        tomorrow.accounts.get(owner) is some(after)
          and @is_settled(owner, after, lost_kg.get(owner) else 0)
      } else {
        tomorrow.accounts.get(owner) == @plan.tomorrow.accounts.get(owner)
      }
    }
}
