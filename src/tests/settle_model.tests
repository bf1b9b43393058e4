// Settles random days, and compares them with a slow, plain version of the rules. That starts from
// the plan's standing and corrects it, in twelfths per raft, which is exact for up to four rafts.
import random
import ../day { Day, Kg }
import ../harvest { Load }
import ../landing { Weighing, Why }
import ../plan { Plan, plan_day }
import ../settle { settle_day }
import ../standing { Account, Standing }
import ./random_inputs { random_account, random_day, scaled }

type Evening { day: Day, morning: Standing, plan: Plan, weighings: List<Weighing> }

fn Evening.rafts(self, owner: Str) -> Int { @day.rafts.count((_, raft) => raft.owner == owner) }

fn Evening.lost(self, owner: Str) -> Int { @plan.list.lost_kg.get(owner) else 0 }

fn total(account: Account) -> Int {
  account.sold_kg + account.declined_kg + account.owed_kg - account.carried_kg
}

fn catch_up(loads: [Load]) -> Int {
  loads.filter(load => load.turn is :catch_up).sum(load => load.kg)
}

// Returns the owner's account before any lost turn is struck off.
fn Evening.corrected(self, owner: Str) -> Account {
  planned = @plan.tomorrow.accounts[owner]
  var sold_kg = planned.sold_kg, declined_kg = planned.declined_kg
  var counts = catch_up(@plan.list.declined.filter(offer => offer.owner == owner))
  for order, _ in @day.orders {
    loads = @plan.list.loads.filter(load => load.order == order and load.owner == owner)
    own = @weighings.filter(each => each.order == order and @day.rafts[each.raft].owner == owner)
    (listed, landed) = (loads.sum(load => load.kg), own.sum(each => each.kg))
    sold_kg += landed - listed
    if own.any(each => each.why is not none) {
      counts += min(landed, catch_up(loads))
    } else {
      if landed < listed { declined_kg += listed - landed }
      counts += catch_up(loads)
    }
  }

  taken_off = @morning.accounts[owner].owed_kg + @lost(owner) - planned.owed_kg
  Account { ..planned, sold_kg, declined_kg, owed_kg: planned.owed_kg + max(taken_off - counts, 0) }
}

fn Evening.modeled(self) -> (Map<Text, Account>, Map<Text, Kg>) {
  owners = @morning.accounts.keys()
  var accounts = Map.of(owners, owner => (copy owner, @corrected(owner)))
  var lost_kg = @plan.list.lost_kg
  for lowered in owners {
    if total(@corrected(lowered)) >= total(@plan.tomorrow.accounts[lowered]) { continue }
    rise = total(@corrected(lowered)) - total(@morning.accounts[lowered]) - @lost(lowered)
    for owner in lost_kg.keys() {
      excess = lost_kg[owner] - rise * 12 / @rafts(lowered) * @rafts(owner) / 12
      if excess <= 0 { continue }
      lost_kg[owner] -= excess
      accounts[owner].owed_kg = max(accounts[owner].owed_kg - excess, 0)
    }
  }

  lost_kg.retain((_, kg) => kg > 0)
  (accounts, lost_kg)
}

// Returns a day on which every load landed as it was listed. The accounts are close, so that turns
// are often lost.
fn listed_evening(edit rng: random.Rng, unit: Int) -> Evening {
  day = scaled(random_day(edit rng, 10), unit)
  var morning = Standing.empty()
  for owner, _ in day.owners {
    morning.accounts[owner] =
      random_account(edit rng, sold: 4 * unit, declined: 2 * unit, owed: 6 * unit)
  }

  plan = plan_day(day, morning)
  weighings =
    plan.list.loads.map(load => Weighing { order: load.order, raft: load.raft, kg: load.kg })
  Evening { day, morning, plan, weighings }
}

// Boats come in light or heavy, and some come that weren't listed.
fn random_evening(edit rng: random.Rng, unit: Int) -> Evening {
  var evening = listed_evening(edit rng, unit)
  day = copy evening.day
  for order, ordered in day.orders {
    for name, raft in day.rafts {
      is_allowed = not day.closed_zones().has(raft.zone) and raft.grade.meets(ordered.grade)
      if is_allowed and rng.below(8) == 0 {
        evening.weighings.push(Weighing { order, raft: name, kg: rng.below(3 * unit) })
      }
    }
  }

  why = Why.all[rng.below(2)]
  for edit weighing in evening.weighings {
    if rng.below(2) == 0 { weighing.kg = rng.below(weighing.kg + 2 * unit) }
    if rng.below(3) == 0 { weighing.why = why }
  }

  rng.shuffle(edit evening.weighings)
  evening
}

test "random evenings are settled as the model settles them, at small and huge amounts" (
  seed: u64,
) {
  var rng = random.new(seed)
  unit = each(1, 1 << 44)
  for _ in 0..10 {
    evening = random_evening(edit rng, unit)
    settlement = settle_day(evening.day, evening.morning, evening.weighings)
    (accounts, lost_kg) = evening.modeled()
    expect settlement.tomorrow == Standing { last_day: evening.day.date, accounts }
    expect settlement.lost_kg.entry_list() == lost_kg.entry_list()
  }
}

test "landing exactly the list gives exactly the plan's standing and lost turns" (seed: u64) {
  var rng = random.new(seed)
  evening = listed_evening(edit rng, 1)
  settlement = settle_day(evening.day, evening.morning, evening.weighings)
  expect settlement.tomorrow == evening.plan.tomorrow
  expect settlement.lost_kg == evening.plan.list.lost_kg
}

fn Evening.lead(self, standing: Standing, owner: Str, over: Str) -> Int {
  total(standing.accounts[over]) * 12 / @rafts(over)
    - total(standing.accounts[owner]) * 12 / @rafts(owner)
}

test "a closed owner keeps the smaller of the morning's lead and the plan's" (seed: u64) {
  var rng = random.new(seed)
  for _ in 0..10 {
    evening = random_evening(edit rng, 1000)
    day = evening.day
    settled = settle_day(day, evening.morning, evening.weighings).tomorrow
    for owner, _ in day.raft_counts() {
      if day.rafts.any((_, raft) => raft.owner == owner and not day.closed_zones().has(raft.zone)) {
        continue
      }

      for other, rafts in day.raft_counts() {
        smaller = min(
          evening.lead(evening.morning, owner, other),
          evening.lead(evening.plan.tomorrow, owner, other),
        )

        // The other owner's lost turns are rounded down by less than a kilogram.
        expect evening.lead(settled, owner, other) > smaller - 12 / rafts
      }
    }
  }
}
