// Offers a day's loads one at a time, and keeps the accounts as it goes.
part proofs/planning/lemmas/history
part proofs/planning/lemmas/lead
part proofs/planning/lemmas/line
part proofs/planning/lemmas/lost
part proofs/planning/lemmas/supply

import ./catch_up { CatchUp, pay_off_debt }
import ./day { Day, Grade, Kg }
import ./harvest { HarvestList, Load, Turn }
import ./queue {
  Candidate, Rank, closed_kg_among, closed_stock_ahead, exact, first_in_line, front_after,
  is_rounded_move, lost_turn_kg,
}
import ./standing { Account, PerRaft, Standing, checked_kg }
import ./proofs/planning/books { Books, Ratio, opening, raft_count }
import ./proofs/planning/list {
  catch_up_kg, catch_up_kg_of_owner, fits_the_day, is_allowed, is_entered, is_open, kg_for_order,
  kg_from_raft, kg_of_owner,
}
import ./proofs/planning/rules {
  History, Step, is_full, is_in_turn, is_the_lost_turn, is_within_the_move, leads_fairly, may_lose,
}

// A day, part of the way through its offers.
pub type Rotation {
  day: read Day,
  morning: read Standing,
  raft_counts: Map<Text, Int>,
  closed_zones: Set<Text>,
  pub readonly accounts: Map<Text, Account>,
  catch_up_left_kg: i128,
  loads: List<Load> = [],
  declined: List<Load> = [],
  has_declined: Set<Text> = Set(),
  harvested_kg: Map<Text, Int> = Map(),  // by raft
  delivered_kg: Map<Text, Int> = Map(),  // by order
  lost_kg: Map<Text, Kg> = Map(),        // by owner
  brought_kg: Map<Text, Int> = Map(),    // by owner
  load_counts: Map<Text, Int> = Map(),   // by owner
}
  claim every load in @loads { is_allowed(@day, load) }
  claim every offer in @declined { is_allowed(@day, offer) }
  claim every offer in @declined { is_entered(@day, @loads, offer.owner) }
  claim every owner: Text {
    @has_declined.has(owner) == any offer in @declined { offer.owner == owner }
  }
  claim every name, raft in @day.rafts {
    kg_from_raft(@loads, name) == (@harvested_kg.get(name) else 0) <= raft.stock_kg
  }
  claim every name, order in @day.orders {
    kg_for_order(@loads, name) == (@delivered_kg.get(name) else 0) <= order.kg
  }
  claim every name, owner in @day.owners {
    kg_of_owner(@loads, name) == (@brought_kg.get(name) else 0)
      and fits_the_day(owner, kg_of_owner(@loads, name))
  }
  claim every owner, before in @morning.accounts {
    @accounts.get(owner) is some(now)
      and now.sold_kg == before.sold_kg + kg_of_owner(@loads, owner)
      and now.declined_kg == before.declined_kg + kg_of_owner(@declined, owner)
      and now.carried_kg == before.carried_kg
      and now.owed_kg <= before.owed_kg + (@lost_kg.get(owner) else 0)
      and now.owed_kg
        >= before.owed_kg
          + (@lost_kg.get(owner) else 0)
          - catch_up_kg_of_owner(@loads, owner)
          - catch_up_kg_of_owner(@declined, owner)
  }
  claim every owner, count in @raft_counts { 0 < count == raft_count(@day, owner) }
  claim every owner: Text {
    (@load_counts.get(owner) else 0) == @loads.count(load => load.owner == owner)
  }
  claim every _, raft in @day.rafts { is_open(@day, raft) == not @closed_zones.has(raft.zone) }
  claim @catch_up_left_kg >= 0
  claim catch_up_kg(@loads) + @catch_up_left_kg
    == @day.orders.values().sum(order => order.kg) * @day.catch_up_percent / 100
  claim every method {
    identical(@day, old @day) and identical(@morning, old @morning)
  }

pub fn Rotation.new(day: Day, morning: Standing) -> Rotation {
  claim identical(result.day, day) and identical(result.morning, morning)
  claim identical(result.books(), opening(day, morning))

  Rotation {
    day,
    morning,
    raft_counts: day.raft_counts(),
    closed_zones: day.closed_zones(),
    accounts: morning.accounts,
    catch_up_left_kg: day.catch_up_limit_kg(),
  }
}

pub spec fn Rotation.books(self) -> Books {
  Books { day: @day, accounts: @accounts, loads: @loads, declined: @declined, lost_kg: @lost_kg }
}

pub spec fn Rotation.is_fair_so_far(self) -> Bool {
  leads_fairly(opening(@day, @morning), @books())
}

// Larger grades go first, or their mussels could be used up by buyers who don't need them.
pub fn Rotation.fill_orders(edit self) {
  proved require identical(@books(), opening(@day, @morning))

  claim if succeeds { @is_fair_so_far() }
  claim if succeeds {
    every order, _ in @day.orders { @books().is_done_with(order) }
  }

  proof starts_fairly(@books())
  for at, grade in reverse Grade.all {
    invariant every name, order in @day.orders {
      if Int(order.grade) >= at { @books().is_done_with(name) }
    }

    @fill_grade(grade)
  }
}

fn Rotation.fill_grade(edit self, grade: Grade) {
  proved require @is_fair_so_far()

  claim if succeeds { @is_fair_so_far() }
  claim if succeeds {
    every name, order in @day.orders {
      if order.grade == grade or (old self).books().is_done_with(name) {
        @books().is_done_with(name)
      }
    }
  }

  day = @day
  for name, order in day.orders {
    invariant every each, ordered in day.orders {
      if (ordered.grade == grade and not _rest.has(each)) or (old self).books().is_done_with(each) {
        @books().is_done_with(each)
      }
    }

    if order.grade == grade {
      @fill(name, :catch_up)
      @fill(name, :ordinary)
    }
  }
}

// Offers loads of one kind for the order, until nobody can supply another.
fn Rotation.fill(edit self, order: Str, turn: Turn) {
  proved require @is_fair_so_far()
  proved require turn is :catch_up or @books().catch_up_waits(order)

  claim if succeeds { @is_fair_so_far() }
  claim if succeeds and turn is :catch_up { @books().catch_up_waits(order) }
  claim if succeeds and turn is :ordinary { @books().is_done_with(order) }
  claim if succeeds {
    every name, _ in @day.orders {
      if (old self).books().is_done_with(name) { @books().is_done_with(name) }
    }
  }

  while @next_offer(order, turn) is some(offer) {
    decreases offers_left(@books(), order)

    // Each offer is one more step of the day's history.
    invariant @is_fair_so_far()
    invariant turn is :catch_up
      or @books().has_begun_ordinary(order)
      or @books().catch_up_waits(order)

    spec before = @books()
    spec offered = offer
    if @will_decline(offer.owner) { @decline(offer) } else { @accept(offer) }
    spec step = Step { before, offer: offered, after: @books() }
    proof stays_done(step)
    proof uses_something_up(step)
    proof leads_are_kept(step)
    proof goes_on_fairly(opening(@day, @morning), step)
  }
}

// Puts the load on the list, and remembers the turns that closed owners lose to it.
fn Rotation.accept(edit self, offer: Load) {
  proved require @may_list(offer) and is_in_turn(@books(), offer)
  proved require not is_entered(@day, @loads, offer.owner)

  spec before = old @books()
  claim if succeeds { Step { before, offer, after: @books() }.is_booked() }

  lost_turns = if offer.turn is :ordinary { @turns_lost_to(offer) } else { Map<Text, Kg>() }
  @assign(offer)
  for owner, kg in lost_turns {
    spec step = Step { before, offer, after: @books() }

    invariant step.is_listed() and step.is_charged()
    invariant every each: Text {
      step.lost_kg(each) == if _rest.has(each) { 0 } else { lost_turns.get(each) else 0 }
    }

    @remember(owner, kg)
  }
}

// Returns the load for whoever is first in line for the order, or none if nobody can supply one.
fn Rotation.next_offer(self, order: Str, turn: Turn) -> Load? {
  claim if result is some(load) {
    @may_list(load) and load.order == order and load.turn == turn
  }

  claim if result is some(load) { is_in_turn(@books(), load) and is_full(@books(), load) }
  claim if result is none and turn is :catch_up { @books().catch_up_waits(order) }
  claim if result is none and turn is :ordinary { @books().is_done_with(order) }

  candidates = @candidates(order, turn).filter(candidate => candidate.is_open)
  first = try first_in_line(candidates, turn)
  proof is_first_of_all(@books(), order, turn, candidates, first)
  kg = @trimmed_kg(order, first)
  if turn is :catch_up and @catch_up(@wanted_kg(order)).has_to_wait(kg) { return none }
  Load { order, owner: first.rank.owner, raft: first.raft, kg, turn }
}

// A full load may leave the order short by less than anyone would sail for. It's then trimmed, if
// that lets a last worthwhile load finish the order.
fn Rotation.trimmed_kg(self, order: Str, first: Candidate) -> Kg {
  wanted_kg = @wanted_kg(order)
  is_trimmed = 0 < wanted_kg - first.load_kg < @day.min_load_kg
    and wanted_kg >= 2 * @day.min_load_kg
    and @can_finish_after(order, first)
  if is_trimmed { wanted_kg - @day.min_load_kg } else { first.load_kg }
}

// Returns true if someone could bring the order's last worthwhile load, once `first` has brought
// the rest.
fn Rotation.can_finish_after(self, order: Str, first: Candidate) -> Bool {
  wanted_kg = @wanted_kg(order)
  can_carry_both = @within_reach(first.rank.owner, wanted_kg) == wanted_kg
  @candidates(order, :ordinary).any(
    last => last.is_open
      and (last.rank.owner != first.rank.owner or can_carry_both)
      and (last.raft != first.raft or last.stock_kg >= wanted_kg)
  )
}

// Returns true if the load could join the list without breaking any of its limits.
spec fn Rotation.may_list(self, load: Load) -> Bool {
  is_allowed(@day, load)
    and not @has_declined.has(load.owner)
    and (@harvested_kg.get(load.raft) else 0) + load.kg <= @day.rafts[load.raft].stock_kg
    and (@delivered_kg.get(load.order) else 0) + load.kg <= @day.orders[load.order].kg
    and fits_the_day(@day.owners[load.owner], (@brought_kg.get(load.owner) else 0) + load.kg)
    and (load.turn is :ordinary or load.kg <= @catch_up_left_kg)
}

fn Rotation.candidates(self, order: Str, turn: Turn) -> List<Candidate> {
  claim every candidate in result { @is_sound(candidate, order, turn) }
  claim lists(@books(), result, order, turn)
  claim if turn is :ordinary {
    every owner: Text {
      closed_kg_among(result, owner) == @books().closed_stock_kg(order, owner)
    }
  }

  var candidates = List<Candidate>()
  spec var done = 0
  for raft, _ in @day.rafts {
    invariant done == @day.rafts.size - _rest.size()
    invariant if turn is :ordinary {
      every owner: Text {
        closed_kg_among(candidates, owner)
          == @day.rafts.keys()[..done].sum(name => @books().closed_share_kg(order, owner, name))
      }
    }

    prove raft == @day.rafts.keys()[done]
    if @candidate(order, raft, turn) is some(candidate) { candidates.push(candidate) }
    spec done += 1
  }

  candidates
}

// Returns none unless the raft has a worthwhile load for the order, and a boat to bring it.
fn Rotation.candidate(self, order: Str, name: Str, turn: Turn) -> Candidate? {
  claim if result is some(candidate) {
    @is_sound(candidate, order, turn) and candidate.raft == name
  }

  claim (result is not none) == @books().has_a_load(order, name, turn)

  raft = @day.rafts[name]
  if not raft.grade.meets(@day.orders[order].grade) or @has_declined.has(raft.owner) { return none }
  stock_kg = raft.stock_kg - (@harvested_kg.get(name) else 0)
  available_kg = @within_reach(raft.owner, stock_kg)
  wanted_kg = @wanted_kg(order)
  var load_kg = min(available_kg, min(wanted_kg, @day.owners[raft.owner].boat_kg))
  account = @accounts[raft.owner]
  if turn is :catch_up {
    load_kg = try @catch_up(wanted_kg).load_kg(account.owed_kg, load_kg, available_kg)
  }

  if load_kg < @day.min_load_kg { return none }

  Candidate {
    rank: Rank.of(raft.owner, account, @raft_counts[raft.owner]),
    raft: name,
    is_open: not @closed_zones.has(raft.zone),
    grade: raft.grade,
    stock_kg,
    load_kg: Int(load_kg),
  }
}

fn Rotation.catch_up(self, wanted_kg: Kg) -> CatchUp {
  CatchUp { min_load_kg: @day.min_load_kg, wanted_kg, agreed_left_kg: @catch_up_left_kg }
}

fn Rotation.wanted_kg(self, order: Str) -> Kg {
  @day.orders[order].kg - (@delivered_kg.get(order) else 0)
}

// Returns how much of `kg` the owner's boat could still bring in today.
fn Rotation.within_reach(self, owner: Str, kg: i128) -> i128 {
  daily_kg = @day.owners[owner].daily_kg else return kg
  min(kg, daily_kg - (@brought_kg.get(owner) else 0))
}

fn Rotation.will_decline(self, owner: Str) -> Bool {
  claim result == is_entered(@day, @loads, owner)

  loads = @load_counts.get(owner) else 0
  @day.declines.any(decline => decline.owner == owner and decline.after_loads == loads)
}

fn Rotation.assign(edit self, take load: Load) {
  proved require @may_list(load)

  edit account = @accounts[load.owner]
  account.sold_kg = checked_kg(account.sold_kg + load.kg)
  pay_off_debt(edit account, load)
  if load.turn is :catch_up { @catch_up_left_kg -= load.kg }

  @harvested_kg.get_or_insert(load.raft, 0) += load.kg
  @delivered_kg.get_or_insert(load.order, 0) += load.kg
  @brought_kg.get_or_insert(load.owner, 0) += load.kg
  @load_counts.increment(load.owner)
  @loads.push(load)
}

// The owner isn't asked again today, so one refusal costs one turn however far behind they are.
fn Rotation.decline(edit self, take offer: Load) {
  proved require is_allowed(@day, offer) and is_entered(@day, @loads, offer.owner)

  spec before = old @books()
  claim if succeeds { Step { before, offer, after: @books() }.is_booked() }

  edit account = @accounts[offer.owner]
  account.declined_kg = checked_kg(account.declined_kg + offer.kg)
  pay_off_debt(edit account, offer)
  @has_declined.add(offer.owner)
  @declined.push(offer)
}

// Returns what each owner loses if this load goes past them only because their waters are closed.
fn Rotation.turns_lost_to(self, load: Load) -> Map<Text, Kg> {
  proved require load.turn is :ordinary and is_in_turn(@books(), load)

  spec books = @books()
  claim if succeeds {
    every owner: Text {
      is_the_lost_turn(books, load, owner, result.get(owner) else 0)
    }
  }

  taker =
    @candidate(load.order, load.raft, :ordinary) else panic("the load was offered to a candidate")
  candidates = @candidates(load.order, :ordinary)
  closed_stock_kg = closed_stock_ahead(candidates, taker.rank)
  proof finds_those_passed_over(books, load, candidates, taker.rank, closed_stock_kg)
  if closed_stock_kg.is_empty() { return Map() }

  front = front_after(candidates, taker.rank, load.kg)
  proof front_of_the_candidates(books, load, candidates, taker.rank, front)
  if not taker.rank.place.is_behind(front) {
    prove every owner, _ in closed_stock_kg { not may_lose(books, load, owner, 1) } by {
      loses_nothing_to_a_still_front(books, load, owner, exact(front))
    }

    return Map()
  }

  var lost = Map<Text, Kg>()
  for owner, stock_kg in closed_stock_kg {
    invariant every each: Text {
      if _rest.has(each) {
        not lost.has(each)
      } else {
        is_the_lost_turn(books, load, each, lost.get(each) else 0)
      }
    }

    turn_kg = lost_turn_kg(@accounts[owner].place(@raft_counts[owner]), taker.rank.place, front)

    // An owner can't lose more in a day than they could have brought in.
    reach_kg = @within_reach(owner, stock_kg) - (@lost_kg.get(owner) else 0)
    proof loses_the_smaller(books, load, owner, exact(front), turn_kg, reach_kg)
    if min(turn_kg, reach_kg) > 0 { lost[owner] = checked_kg(min(turn_kg, reach_kg)) }
  }

  lost
}

fn Rotation.remember(edit self, owner: Str, kg: Kg) {
  lost_today_kg = checked_kg((@lost_kg.get(owner) else 0) + kg)
  edit account = @accounts[owner]
  account.owed_kg = checked_kg(account.owed_kg + kg)
  @lost_kg[owner] = lost_today_kg
}

pub fn Rotation.list(self) -> HarvestList {
  claim identical(result.loads, @loads) and identical(result.declined, @declined)
  claim identical(result.lost_kg, @lost_kg)
  claim every name, order in @day.orders {
    kg_for_order(@loads, name) + (result.unfilled_kg.get(name) else 0) == order.kg
  }

  claim every name, kg in result.unfilled_kg { @day.orders.has(name) and kg > 0 }

  var unfilled_kg = Map<Text, Kg>()
  for order, _ in @day.orders {
    if @wanted_kg(order) > 0 { unfilled_kg[order] = @wanted_kg(order) }
  }

  HarvestList { loads: @loads, declined: @declined, lost_kg: @lost_kg, unfilled_kg }
}
