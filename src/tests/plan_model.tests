// Plans random days, and compares them with a slow, plain version of the rules. That calls none of
// the real code. It works out everything afresh from the lists, and compares owners in twelfths,
// which is exact for up to four rafts each.
import random
import ../day { Day, Decline }
import ../harvest { HarvestList, Load, Turn }
import ../plan { plan_day }
import ../standing { Account, Standing }
import ./random_inputs { owners, random_account, random_day, scaled }
import ./samples { date_of }

type Model { day: Day, accounts: Map<Text, Account>, list: HarvestList }

fn Model.kg(self, matches: fn(Load) -> Bool) -> Int {
  @list.loads.filter(matches).sum(load => load.kg)
}

fn Model.wanted(self, order: Str) -> Int {
  @day.orders[order].kg - @kg(load => load.order == order)
}

fn Model.stock(self, raft: Str) -> Int {
  @day.rafts[raft].stock_kg - @kg(load => load.raft == raft)
}

fn Model.reach(self, owner: Str) -> Int {
  (@day.owners[owner].daily_kg else Int.max_value()) - @kg(load => load.owner == owner)
}

fn Model.is_open(self, raft: Str) -> Bool {
  @day.closures.all(
    closure => closure.zone != @day.rafts[raft].zone
      or @day.date < closure.from
      or (closure.through else date_of(3, 31)) < @day.date
  )
}

fn Model.rafts(self, owner: Str) -> Int { @day.rafts.count((_, raft) => raft.owner == owner) }

fn Model.rank(self, owner: Str, turn: Turn) -> (Int, Int, Text) {
  account = @accounts[owner]
  had = (account.sold_kg + account.declined_kg - account.carried_kg) * 12 / @rafts(owner)
  owed = if turn is :ordinary { account.owed_kg * 12 / @rafts(owner) } else { 0 }
  (had + owed, had, owner)
}

// Returns the catch-up that the raft has in place of an ordinary load, which may be too small.
fn Model.catch_up(self, raft: Str, ordinary: Int) -> Int {
  owner = @day.rafts[raft].owner
  if @accounts[owner].owed_kg == 0 { return 0 }
  allowed = @day.orders.values().sum(each => each.kg) * @day.catch_up_percent / 100
  left = allowed - @kg(load => load.turn is :catch_up)
  var kg: Int = min(max(@accounts[owner].owed_kg, @day.min_load_kg), left)
  if kg >= ordinary { return ordinary }
  for limit in [@stock(raft), @reach(owner)] { kg = min(kg, limit - @day.min_load_kg) }
  if kg >= @day.min_load_kg { kg } else if ordinary <= left { ordinary } else { 0 }
}

// Returns the worthwhile load that each raft has for the order, open or closed, best first.
fn Model.possible(self, order: Str, turn: Turn) -> List<Load> {
  var loads = List<Load>()
  for name, raft in @day.rafts {
    owner = raft.owner
    limits: List<Int> = [@wanted(order), @stock(name), @day.owners[owner].boat_kg, @reach(owner)]
    ordinary = limits.sorted()[0]
    kg = if turn is :catch_up { @catch_up(name, ordinary) } else { ordinary }
    if kg >= @day.min_load_kg
        and Int(raft.grade) >= Int(@day.orders[order].grade)
        and @list.declined.all(offer => offer.owner != owner) {
      loads.push(Load { order, owner, raft: name, kg, turn })
    }
  }

  loads.sorted_by(
    load => (
      @rank(load.owner, turn),
      Int(@day.rafts[load.raft].grade),
      -@stock(load.raft),
      copy load.raft,
    )
  )
}

fn Model.offer(self, order: Str, turn: Turn) -> Load? {
  may_split = turn is :ordinary or @wanted(order) / @day.min_load_kg >= 2
  full = try @possible(order, turn)
    .filter(load => @is_open(load.raft) and (may_split or load.kg == @wanted(order)))
    .first()
  rest = @wanted(order) - full.kg
  if rest == 0 or rest >= @day.min_load_kg { return full }

  trimmed = Load { ..full, kg: @wanted(order) - @day.min_load_kg }
  var trial = copy self
  trial.list.loads.push(trimmed)
  if trimmed.kg >= @day.min_load_kg
      and trial.possible(order, :ordinary).any(load => @is_open(load.raft)) {
    return trimmed
  }

  if turn is :ordinary { full } else { none }
}

fn Model.front(self, line: [Text]) -> Int {
  line.map(owner => @rank(owner, :ordinary).0).sorted()[0]
}

fn Model.lose_turns(edit self, taken: Load) {
  possible = @possible(taken.order, :ordinary)
  closed = possible.filter(load => not @is_open(load.raft))
  line = possible.filter(load => @is_open(load.raft)).map(load => load.owner)
  var trial = copy self
  trial.accounts[taken.owner].sold_kg += taken.kg
  distance = trial.front(line) - @front(line)
  taker = @rank(taken.owner, :ordinary)
  for owner in Set.of(closed.map(load => load.owner)) {
    if @rank(owner, :ordinary) >= taker { continue }
    stock = closed.filter(load => load.owner == owner).sum(load => @stock(load.raft))
    limits: List<Int> = [
      distance * @rafts(owner) / 12,
      min(stock, @reach(owner)) - (@list.lost_kg.get(owner) else 0),
    ]
    kg = limits.sorted()[0]
    if kg > 0 {
      @accounts[owner].owed_kg += kg
      @list.lost_kg.get_or_insert(owner, 0) += kg
    }
  }
}

fn Model.take_or_decline(edit self, offer: Load) {
  after_loads = @list.loads.count(load => load.owner == offer.owner)
  if @day.declines.has(Decline { owner: offer.owner, after_loads }) {
    @accounts[offer.owner].declined_kg += offer.kg
    @list.declined.push(offer)
  } else {
    if offer.turn is :ordinary { @lose_turns(offer) }
    @accounts[offer.owner].sold_kg += offer.kg
    @list.loads.push(offer)
  }

  edit account = @accounts[offer.owner]
  if offer.turn is :catch_up { account.owed_kg = max(account.owed_kg - offer.kg, 0) }
}

fn modeled(day: Day, standing: Standing) -> Model {
  list = HarvestList { loads: [], declined: [], lost_kg: Map(), unfilled_kg: Map() }
  var model = Model { day, accounts: standing.accounts, list }
  for order in day.orders.keys().sorted_by(name => -Int(day.orders[name].grade)) {
    for turn in [Turn.catch_up, Turn.ordinary] {
      while model.offer(order, turn) is some(offer) { model.take_or_decline(offer) }
    }

    if model.wanted(order) > 0 { model.list.unfilled_kg[order] = model.wanted(order) }
  }

  model
}

fn level_standing() -> Standing {
  Standing { accounts: Map.of(owners, owner => (copy owner, Account {})) }
}

test "ten random days agree with the plain model" (seed: u64) {
  var rng = random.new(seed), standing = level_standing()
  for date in 10..20 {
    day = random_day(edit rng, date)
    plan = plan_day(day, standing)
    model = modeled(day, standing)
    expect plan.list == model.list
    expect plan.tomorrow == Standing { last_day: day.date, accounts: model.accounts }
    standing = plan.tomorrow
  }
}

// No proof says that a day whose totals fit is planned, and not refused or ended by a panic.
test "uneven accounts and huge amounts are planned as the model plans them" (seed: u64) {
  var rng = random.new(seed), standing = level_standing()
  unit = each(1, 1 << 46)
  for owner in owners {
    standing.accounts[owner] =
      random_account(edit rng, sold: 40 * unit, declined: 10 * unit, owed: 40 * unit)
  }

  // An owner has under 80 units of stock, so every total stays below 128 units.
  day = scaled(random_day(edit rng, 10), unit)
  plan = plan_day(day, standing)
  model = modeled(day, standing)
  expect plan.list == model.list and plan.tomorrow.accounts == model.accounts
}

test "the order in which rafts are entered changes nothing" (seed: u64) {
  var rng = random.new(seed)
  day = random_day(edit rng, 10)
  var names = day.rafts.keys()
  rng.shuffle(edit names)
  shuffled = Day { ..day, rafts: Map.of(names, name => (copy name, day.rafts[name])) }
  expect plan_day(shuffled, level_standing()) == plan_day(day, level_standing())
}

test "entering a decline leaves the loads above it as they were" (seed: u64) {
  var rng = random.new(seed)
  var day = random_day(edit rng, 10)
  loads = plan_day(day, level_standing()).list.loads
  for at, load in loads {
    after_loads = loads[..at].count(earlier => earlier.owner == load.owner)
    again = plan_day(
      Day { ..day, declines: day.declines + [Decline { owner: load.owner, after_loads }] },
      level_standing(),
    )
    expect again.list.loads[..at] == loads[..at] and again.list.declined.has(load)
  }
}
