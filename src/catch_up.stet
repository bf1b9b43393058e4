// Catch-up makes up for the turns that closures took. This decides which rafts have a catch-up load
// for an order, how large it is, when it has to wait, and what it pays off.
import ./day { Kg, PositiveKg }
import ./harvest { Load }
import ./standing { Account }

// What limits an order's next catch-up load, whoever brings it.
pub data CatchUp {
  min_load_kg: PositiveKg,
  wanted_kg: Kg,         // what's left of the order
  agreed_left_kg: i128,  // what's left of the day's agreed part
}

// Returns the catch-up that a raft has in place of its ordinary load, or none if its owner is
// owed nothing or has to wait. `available_kg` is the most that the raft's stock and the boat's
// daily limit both allow.
pub fn CatchUp.load_kg(self, owed_kg: Kg, ordinary_kg: i128, available_kg: i128) -> i128? {
  if owed_kg == 0 { return none }
  kg = try @cut_or_whole_kg(owed_kg, ordinary_kg, available_kg)

  // An order that's too small for two loads goes to a raft that can fill it. The others are left
  // out here, and not when their turn comes, so that they hold up nobody.
  if kg < @wanted_kg < 2 * @min_load_kg { return none }
  kg
}

fn CatchUp.cut_or_whole_kg(self, owed_kg: Kg, ordinary_kg: i128, available_kg: i128) -> i128? {
  // The last of a debt is rounded up to a worthwhile load, or it could never be paid.
  due_kg = min(max(owed_kg, @min_load_kg), @agreed_left_kg)

  // Part of a load has to leave enough for another trip, or the owner would lose that sale.
  part_kg = min(due_kg, available_kg - @min_load_kg)
  if due_kg < ordinary_kg and part_kg >= @min_load_kg { return part_kg }
  if ordinary_kg <= @agreed_left_kg { ordinary_kg } else { none }
}

// Returns true if the first in line has to wait, because their load, after any trimming, would
// leave the order short by less than a worthwhile load. The order then gets no more catch-up.
//
// That holds up no other owner. `load_kg` only gives such a load for an order that has room for
// two, and it would have been trimmed if anyone else could supply that order.
pub fn CatchUp.has_to_wait(self, offer_kg: Kg) -> Bool { 0 < @wanted_kg - offer_kg < @min_load_kg }

// A catch-up offer comes off what's owed, whether it's taken or declined. It may be more than that.
pub fn pay_off_debt(edit account: Account, offer: Load) {
  if offer.turn is :catch_up { account.owed_kg -= min(account.owed_kg, offer.kg) }
}
