// Starts the rotation afresh for a new season.
import ./day { Day, are_distinct }
import ./plan { check_standing, goes_with, plan_day }
import ./standing { Account, Standing }
import ./proofs/planning/books { opening }

// Returns the standing from which to plan `day`, the season's first.
pub fn start_season(day: Day, last_season: Standing) -> Standing {
  // No account is dropped, and the only new ones are for the day's owners.
  claim if succeeds {
    every owner: Text {
      result.accounts.has(owner) == (last_season.accounts.has(owner) or day.owners.has(owner))
    }
  }

  // The last counted day is kept, and the new standing goes with the first day.
  claim if succeeds {
    result.last_day == last_season.last_day and goes_with(day, result)
  }

  // Lost turns are still owed, and are what's carried. The rest of the slate is wiped.
  claim if succeeds {
    every owner, account in result.accounts {
      is_fresh(account)
        and account.owed_kg == (last_season.accounts.get(owner) else Account {}).owed_kg
    }
  }

  // It refuses the slips that `plan_day` does, but for a missing account, and a new owner who is a
  // second spelling.
  claim succeeds == (day.is_valid() and may_start(day, last_season))

  // A standing that's already fresh stays as it is.
  claim if day.is_valid()
      and goes_with(day, last_season)
      and last_season.accounts.all((_, account) => is_fresh(account)) {
    succeeds and result == last_season
  }

  day.check()
  standing = Standing { ..last_season, accounts: with_new_owners(day, last_season.accounts) }
  check_standing(day, standing)
  Standing { ..standing, accounts: restarted(standing.accounts) }
}

spec fn may_start(day: Day, standing: Standing) -> Bool {
  (if standing.last_day is some(last_day) { last_day < day.date })
    and are_distinct(standing.accounts.keys() + newcomers(day.owners.keys(), standing.accounts))
}

spec fn newcomers(owners: [Text], accounts: Map<Text, Account>) -> [Text] {
  owners.filter(owner => not accounts.has(owner))
}

spec fn is_fresh(account: Account) -> Bool {
  account.sold_kg == 0 and account.declined_kg == 0 and account.carried_kg == account.owed_kg
}

fn with_new_owners(day: Day, accounts: Map<Text, Account>) -> Map<Text, Account> {
  claim result.keys() == accounts.keys() + newcomers(day.owners.keys(), accounts)
  claim every owner: Text {
    result.has(owner) == (accounts.has(owner) or day.owners.has(owner))
  }

  claim every owner, account in result { account == (accounts.get(owner) else Account {}) }
  claim if day.owners.all((owner, _) => accounts.has(owner)) { identical(result, accounts) }

  var opened = copy accounts
  owners = day.owners.keys()
  for at, owner in owners {
    invariant opened.keys() == accounts.keys() + newcomers(owners[..at], accounts)
    invariant every each: Text {
      opened.has(each) == (accounts.has(each) or owners[..at].has(each))
    }

    invariant if day.owners.all((each, _) => accounts.has(each)) { identical(opened, accounts) }
    invariant every each, account in opened { account == (accounts.get(each) else Account {}) }

    if not opened.has(owner) { opened[owner] = Account {} }
  }

  opened
}

fn restarted(accounts: Map<Text, Account>) -> Map<Text, Account> {
  claim result.keys() == accounts.keys()
  claim every owner, account in result {
    is_fresh(account) and account.owed_kg == accounts[owner].owed_kg
  }

  var fresh = copy accounts
  for owner, account in accounts {
    fresh[owner] = Account { owed_kg: account.owed_kg, carried_kg: account.owed_kg }
  }

  fresh
}

pub proof fn starting_again_changes_nothing(day: Day, last_season: Standing) {
  claim if start_season(day, last_season) returns fresh { start_season(day, fresh) == fresh }
}

// `plan_day` returns no plan for a day that last season counted.
pub proof fn no_day_is_counted_twice(day: Day, last_season: Standing, counted: Day) {
  require last_season.last_day is some(last_day) and counted.date <= last_day

  claim if start_season(day, last_season) returns fresh { not (plan_day(counted, fresh) returns _) }
}

// A season starts with nothing sold and everyone level, whatever rafts they have on any `later`
// day, and everyone is still owed what they were.
pub proof fn everyone_starts_level(
  day: Day,
  last_season: Standing,
  later: Day,
  owner: Text,
  other: Text,
) {
  claim if start_season(day, last_season) returns fresh {
    spec books = opening(later, fresh)
    books.place(owner).is_level_with(books.place(other))
      and books.account(owner).sold_kg == 0
      and books.account(owner).owed_kg == opening(day, last_season).account(owner).owed_kg
  }
}
