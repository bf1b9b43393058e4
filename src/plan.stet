// The library's main call, `plan_day`, and what it promises.
import json { Json }
import time { Date }
import ./day { Day, are_distinct, check_distinct }
import ./harvest { HarvestList }
import ./rotation { Rotation }
import ./standing { Standing, TooManyKilograms }
import ./proofs/planning/books { Books, opening }
import ./proofs/planning/harm {
  fairness_does_no_harm, is_not_overtaken, is_paid_once, loses_only_what_was_closed,
  strands_nothing,
}
import ./proofs/planning/list {
  catch_up_kg, catch_up_kg_of_owner, fits_the_day, is_allowed, is_entered, is_shut_in, kg_for_order,
  kg_from_raft, kg_of_owner, shut_in_owners_have_none,
}
import ./proofs/planning/rules { leads_fairly }

pub data Plan { list: HarvestList, tomorrow: Standing }

pub Plan is Json

// The standing doesn't go with the day.
pub type WrongStanding = already_counted(last_day: Date) | no_account(owner: Text)

pub WrongStanding is Shown {
  fn text(self) -> Text {
    match self {
      :already_counted(last_day) => "the standing already counts the harvest of {last_day}"
      :no_account(owner) => "\"{owner}\" isn't in the standing: enter their past sales, even if 0"
    }
  }
}

// Returns the harvest list and tomorrow's standing. The same inputs always give the same plan.
pub fn plan_day(day: Day, standing: Standing) -> Plan {
  // No load is from closed waters, below the buyer's grade, or the wrong size for a trip.
  claim if succeeds {
    every load in result.list.loads { is_allowed(day, load) }
  }

  // No raft gives more than its stock.
  claim if succeeds {
    every name, raft in day.rafts { kg_from_raft(result.list.loads, name) <= raft.stock_kg }
  }

  // Each order's loads and unfilled kilograms add up to it, so no buyer gets more than they
  // ordered. Only short orders are listed as unfilled.
  claim if succeeds {
    every name, order in day.orders {
      kg_for_order(result.list.loads, name) + (result.list.unfilled_kg.get(name) else 0) == order.kg
    }
  }

  claim if succeeds {
    every name, kg in result.list.unfilled_kg { day.orders.has(name) and kg > 0 }
  }

  // An order is only left short if no open raft has a worthwhile load for it, apart from the rafts
  // of those who declined. And they're only those whose declines the office entered.
  claim if succeeds {
    every order, _ in day.orders { closing(day, result).is_done_with(order) }
  }

  claim if succeeds {
    every offer in result.list.declined { is_entered(day, result.list.loads, offer.owner) }
  }

  // No boat brings in more than it can in a day.
  claim if succeeds {
    every name, owner in day.owners { fits_the_day(owner, kg_of_owner(result.list.loads, name)) }
  }

  // Every account is kept, with its carried amount, and is charged for exactly its own loads and
  // declined offers.
  claim if succeeds {
    every owner, before in standing.accounts {
      result.tomorrow.accounts.get(owner) is some(after)
        and after.sold_kg == before.sold_kg + kg_of_owner(result.list.loads, owner)
        and after.declined_kg == before.declined_kg + kg_of_owner(result.list.declined, owner)
        and after.carried_kg == before.carried_kg
    }
  }

  // What's owed grows only by lost turns, and shrinks only by the owner's own catch-up offers.
  claim if succeeds {
    every owner, before in standing.accounts {
      spec due = before.owed_kg + (result.list.lost_kg.get(owner) else 0)
      spec offered = catch_up_kg_of_owner(result.list.loads, owner)
        + catch_up_kg_of_owner(result.list.declined, owner)
      due - offered <= result.tomorrow.accounts[owner].owed_kg <= due
    }
  }

  // An owner whose waters are all closed is charged nothing, and is owed no less than before.
  claim if succeeds {
    every owner, before in standing.accounts {
      spec after = result.tomorrow.accounts[owner]
      if is_shut_in(day, owner) {
        after.sold_kg == before.sold_kg
          and after.declined_kg == before.declined_kg
          and after.owed_kg >= before.owed_kg
      }
    }
  }

  // Catch-up takes no more than the agreed part of the day's orders.
  claim if succeeds {
    100 * catch_up_kg(result.list.loads)
      <= day.catch_up_percent * day.orders.values().sum(order => order.kg)
  }

  // The lists and tomorrow's accounts come from this morning's by a series of offers, each of which
  // keeps every rule in src/proofs/planning/rules.stet.
  claim if succeeds { leads_fairly(opening(day, standing), closing(day, result)) }

  // Over the whole day, nobody loses more than was closed, and a debt is paid once.
  claim if succeeds {
    every owner: Text {
      loses_only_what_was_closed(closing(day, result), owner)
        and is_paid_once(opening(day, standing), closing(day, result), owner)
    }
  }

  // Neither the agreed part nor a debt's size makes a load leave too little for another trip.
  claim if succeeds { strands_nothing(day, result.list.loads) }

  // A closure doesn't put an owner behind someone who could have supplied every load that day.
  claim if succeeds {
    every owner: Text, raft: Text {
      is_not_overtaken(opening(day, standing), closing(day, result), owner, raft)
    }
  }

  // A day with a slip in it is refused, and so is a standing that doesn't go with it, such as one
  // that already counts it. Otherwise it can only be refused for a total that's too large.
  claim if day.is_valid() and goes_with(day, standing) {
    succeeds or fails TooManyKilograms {}
  } else {
    fails
  }

  claim if succeeds { result.tomorrow.last_day == day.date }

  // The offers come to an end.
  claim terminates

  day.check()
  check_standing(day, standing)
  var rotation = Rotation.new(day, standing)
  rotation.fill_orders()
  proof fairness_does_no_harm(day, standing, rotation.books())
  proof shut_in_owners_have_none(day, rotation.books().loads)
  proof shut_in_owners_have_none(day, rotation.books().declined)

  Plan {
    list: rotation.list(),
    tomorrow: Standing { last_day: day.date, accounts: rotation.accounts },
  }
}

spec fn closing(day: Day, plan: Plan) -> Books {
  Books {
    day,
    accounts: plan.tomorrow.accounts,
    loads: plan.list.loads,
    declined: plan.list.declined,
    lost_kg: plan.list.lost_kg,
  }
}

pub spec fn goes_with(day: Day, standing: Standing) -> Bool {
  (if standing.last_day is some(last_day) { last_day < day.date })
    and are_distinct(standing.accounts.keys())
    and every owner, _ in day.owners { standing.accounts.has(owner) }
}

pub fn check_standing(day: Day, standing: Standing) {
  claim succeeds == goes_with(day, standing)

  if standing.last_day is some(last_day) and day.date <= last_day {
    fail WrongStanding.already_counted(last_day)
  }

  check_distinct(standing.accounts.keys())

  // Starting a misspelled owner from zero would hand them every order.
  for owner, _ in day.owners {
    if not standing.accounts.has(owner) { fail WrongStanding.no_account(owner) }
  }
}
