// Starts the rotation afresh for a new season.
import ./day { Day }
import ./plan { check_standing }
import ./standing { Account, Standing, checked_kg }

// Returns the standing from which to plan `day`, the season's first.
pub fn start_season(day: Day, last_season: Standing) -> Standing {
  day.check()
  var standing = copy last_season
  for owner, _ in day.owners { _ = standing.accounts.get_or_insert(owner, Account {}) }
  check_standing(day, standing)

  raft_counts = day.raft_counts()
  level_kg = starting_level_kg(standing, raft_counts)
  var accounts = Map<Text, Account>()
  for owner, account in standing.accounts {
    owed_kg = account.owed_kg
    sold_kg = if raft_counts.get(owner) is some(rafts) {
      i128(level_kg) * rafts - owed_kg
    } else {
      0
    }

    accounts[owner] = Account { sold_kg: checked_kg(sold_kg), owed_kg }
  }

  Standing { last_day: standing.last_day, accounts }
}

// Returns the kilograms per raft at which everyone starts. Lost turns outlive the season, and count
// in an owner's place, so this has to leave room for them. If the others started below that, an
// owner would sit out an ordinary load for each catch-up load, and the debt would be worth nothing.
fn starting_level_kg(standing: Standing, raft_counts: Map<Text, Int>) -> Int {
  var level_kg = 0
  for owner, rafts in raft_counts {
    level_kg = max(level_kg, standing.accounts[owner].owed_kg.ceil_div(rafts))
  }

  level_kg
}
