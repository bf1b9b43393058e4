// Starts the rotation afresh for a new season.
import ./books { opening, raft_count }
import ./day { Day, Kg, are_distinct }
import ./plan { check_standing, goes_with, plan_day }
import ./standing { Account, Standing, TooManyKilograms, checked_kg }

// Returns the standing from which to plan `day`, the season's first.
pub fn start_season(day: Day, last_season: Standing) -> Standing {
  // No account is dropped, and the only new ones are for the day's owners.
  claim if succeeds {
    every owner: Text {
      result.accounts.has(owner) == (last_season.accounts.has(owner) or day.owners.has(owner))
    }
  }

  // The last counted day is kept, and the new standing goes with the first day.
  claim if succeeds {
    result.last_day == last_season.last_day and goes_with(day, result)
  }

  // Lost turns are still owed, and the rest of the slate is wiped.
  claim if succeeds {
    every owner, account in result.accounts {
      account.owed_kg == (last_season.accounts.get(owner) else Account {}).owed_kg
    }
  }

  claim if succeeds { is_fresh(day, result.accounts) }

  // It refuses what `plan_day` does, but for a missing account, and a new owner who is a second
  // spelling. Otherwise it can only refuse a total that's too large.
  claim if day.is_valid() and may_start(day, last_season) {
    succeeds or fails TooManyKilograms {}
  } else {
    fails
  }

  // A standing that's already fresh stays as it is.
  claim if day.is_valid() and goes_with(day, last_season) and is_fresh(day, last_season.accounts) {
    succeeds and result == last_season
  }

  day.check()
  standing = Standing { ..last_season, accounts: with_new_owners(day, last_season.accounts) }
  check_standing(day, standing)
  Standing { ..standing, accounts: leveled(day, standing.accounts) }
}

spec fn may_start(day: Day, standing: Standing) -> Bool {
  (if standing.last_day is some(last_day) { last_day < day.date })
    and are_distinct(standing.accounts.keys() + newcomers(day.owners.keys(), standing.accounts))
}

spec fn newcomers(owners: [Text], accounts: Map<Text, Account>) -> [Text] {
  owners.filter(owner => not accounts.has(owner))
}

// Everyone with rafts is level, and as near to 0 as what they're owed allows.
spec fn is_fresh(day: Day, accounts: Map<Text, Account>) -> Bool {
  opaque
  any level_kg: Int { starts_at(day, accounts, level_kg) }
}

// A kilogram per raft lower, someone would have sold less than nothing.
spec fn starts_at(day: Day, accounts: Map<Text, Account>, level_kg: Int) -> Bool {
  level_kg >= 0
    and (every owner, account in accounts { is_at(account, raft_count(day, owner), level_kg) })
    and (level_kg == 0
      or any owner, account in accounts { account.sold_kg < raft_count(day, owner) })
}

spec fn is_at(account: Account, rafts: Int, level_kg: Int) -> Bool {
  account.declined_kg == 0
    and if rafts == 0 {
      account.sold_kg == 0
    } else {
      account.sold_kg + account.owed_kg == level_kg * rafts
    }
}

fn with_new_owners(day: Day, accounts: Map<Text, Account>) -> Map<Text, Account> {
  claim result.keys() == accounts.keys() + newcomers(day.owners.keys(), accounts)
  claim every owner: Text {
    result.has(owner) == (accounts.has(owner) or day.owners.has(owner))
  }

  claim every owner, account in result { account == (accounts.get(owner) else Account {}) }
  claim if day.owners.all((owner, _) => accounts.has(owner)) { identical(result, accounts) }

  var opened = copy accounts
  owners = day.owners.keys()
  for at, owner in owners {
    invariant opened.keys() == accounts.keys() + newcomers(owners[..at], accounts)
    invariant every each: Text {
      opened.has(each) == (accounts.has(each) or owners[..at].has(each))
    }

    invariant if day.owners.all((each, _) => accounts.has(each)) { identical(opened, accounts) }
    invariant every each, account in opened { account == (accounts.get(each) else Account {}) }

    if not opened.has(owner) { opened[owner] = Account {} }
  }

  opened
}

fn leveled(day: Day, accounts: Map<Text, Account>) -> Map<Text, Account> {
  claim if succeeds { result.keys() == accounts.keys() and is_fresh(day, result) }
  claim if succeeds {
    every owner, account in result { account.owed_kg == accounts[owner].owed_kg }
  }

  claim if is_fresh(day, accounts) { succeeds and result == accounts }

  raft_counts = day.raft_counts()
  prove every owner: Text { (raft_counts.get(owner) else 0) == raft_count(day, owner) }
  level_kg = starting_level_kg(accounts, raft_counts)
  prove every other: Int {
    if starts_at(day, accounts, other) { other == level_kg }
  }

  var fresh = Map<Text, Account>()
  owners = accounts.keys()
  for at, owner in owners {
    invariant fresh.keys() == owners[..at]
    invariant every each, account in fresh {
      accounts.has(each)
        and account.owed_kg == accounts[each].owed_kg
        and is_at(account, raft_count(day, each), level_kg)
    }

    fresh[owner] = restarted(accounts[owner], raft_counts.get(owner) else 0, level_kg)
  }

  prove starts_at(day, fresh, level_kg)
  fresh
}

fn restarted(account: Account, rafts: Size, level_kg: Kg) -> Account {
  claim if succeeds {
    result.owed_kg == account.owed_kg and is_at(result, rafts, level_kg)
  }

  claim if is_at(account, rafts, level_kg) { succeeds and result == account }

  owed_kg = account.owed_kg
  if rafts == 0 { return Account { owed_kg } }
  Account { sold_kg: checked_kg(i128(level_kg) * rafts - owed_kg), owed_kg }
}

// Returns the kilograms per raft at which everyone starts. Lost turns outlive the season, and count
// in an owner's place, so this has to leave room for them. If the others started below that, an
// owner would sit out an ordinary load for each catch-up load, and the debt would be worth nothing.
fn starting_level_kg(accounts: Map<Text, Account>, raft_counts: Map<Text, Int>) -> Kg {
  claim every owner, account in accounts {
    if raft_counts.get(owner) is some(rafts) { account.owed_kg <= result * rafts }
  }

  claim result == 0 or any owner, account in accounts {
    raft_counts.get(owner) is some(rafts) and (result - 1) * rafts < account.owed_kg
  }

  var level_kg: Kg = 0
  for owner, account in accounts {
    invariant every each, done in accounts {
      if not _rest.has(each) and raft_counts.get(each) is some(rafts) {
        rafts > 0 and done.owed_kg <= level_kg * rafts
      }
    }

    rafts = raft_counts.get(owner) else continue
    level_kg = max(level_kg, account.owed_kg.ceil_div(rafts))
  }

  level_kg
}

pub proof fn starting_again_changes_nothing(day: Day, last_season: Standing) {
  claim if start_season(day, last_season) returns fresh { start_season(day, fresh) == fresh }
}

// `plan_day` returns no plan for a day that last season counted.
pub proof fn no_day_is_counted_twice(day: Day, last_season: Standing, counted: Day) {
  require last_season.last_day is some(last_day) and counted.date <= last_day

  claim if start_season(day, last_season) returns fresh { not (plan_day(counted, fresh) returns _) }
}

// An owner is owed no less, and doesn't pay for that by waiting behind anyone for ordinary loads.
pub proof fn no_lost_turn_is_taken_away(day: Day, last_season: Standing, owner: Text, other: Text) {
  require raft_count(day, owner) > 0 and raft_count(day, other) > 0

  claim if start_season(day, last_season) returns fresh {
    spec books = opening(day, fresh)
    books.account(owner).owed_kg >= opening(day, last_season).account(owner).owed_kg
      and books.place(owner).is_at_most(books.place(other))
  }

  if start_season(day, last_season) returns fresh { fresh_is_level(day, fresh, owner, other) }
}

proof fn fresh_is_level(day: Day, fresh: Standing, owner: Text, other: Text) {
  require is_fresh(day, fresh.accounts), fresh.accounts.has(owner), fresh.accounts.has(other)
  require raft_count(day, owner) > 0 and raft_count(day, other) > 0

  spec books = opening(day, fresh)
  claim books.place(owner).is_level_with(books.place(other))

  prove every level_kg: Int {
    if starts_at(day, fresh.accounts, level_kg) {
      books.place(owner).kg == level_kg * raft_count(day, owner)
        and books.place(other).kg == level_kg * raft_count(day, other)
    }
  }
}

pub proof fn the_count_begins_from_0(day: Day, last_season: Standing) {
  require every owner, account in last_season.accounts {
    account.owed_kg == 0 or raft_count(day, owner) == 0
  }

  claim if start_season(day, last_season) returns fresh {
    every _, account in fresh.accounts { account.sold_kg == 0 and account.declined_kg == 0 }
  }
}

// A season starts with nothing sold and everyone level, whatever rafts they have on any `later`
// day, and everyone is still owed what they were.
pub proof fn everyone_starts_level(
  day: Day,
  last_season: Standing,
  later: Day,
  owner: Text,
  other: Text,
) {
  claim if start_season(day, last_season) returns fresh {
    spec books = opening(later, fresh)
    books.place(owner).is_level_with(books.place(other))
      and books.account(owner).sold_kg == 0
      and books.account(owner).owed_kg == opening(day, last_season).account(owner).owed_kg
  }
}
