// Carries a day's file on to the next date, once its loads have been weighed.
import ./day { Day, Raft }
import ./landing { BadWeighing, Weighing }
import ./proofs/settling/weighings { kg_landed_from }

pub data NoNextDate {}

pub NoNextDate is Shown {
  fn text(self) -> Text { "the calendar has no next date" }
}

// Returns the next date's file, with the stock that's left, for the office to add its orders to.
pub fn next_day(day: Day, weighings: [Weighing]) -> Day {
  // Only the date, the orders, the declines and the stock change.
  claim if succeeds {
    result.date.day_number() == day.date.day_number() + 1
      and result.orders.is_empty()
      and result.declines.is_empty()
      and identical(
        Day {
          ..result,
          date: day.date,
          rafts: day.rafts,
          orders: day.orders,
          declines: day.declines,
        },
        day,
      )
  }

  claim if succeeds {
    result.rafts.keys() == day.rafts.keys() and every name, raft in day.rafts {
      result.rafts.get(name) is some(left)
        and Raft { ..left, stock_kg: raft.stock_kg } == raft
        and left.stock_kg == max(raft.stock_kg - kg_landed_from(weighings, name), 0)
    }
  }

  date = day.date.plus_days(1) else fail NoNextDate {}
  var rafts = day.rafts
  for at, weighing in weighings {
    invariant rafts.keys() == day.rafts.keys()
    invariant every name, before in day.rafts {
      rafts.get(name) is some(left)
        and Raft { ..left, stock_kg: before.stock_kg } == before
        and left.stock_kg == max(before.stock_kg - kg_landed_from(weighings[..at], name), 0)
    }

    edit raft = rafts.get(weighing.raft) else fail BadWeighing.unknown_raft(weighing.raft)
    raft.stock_kg = max(raft.stock_kg - weighing.kg, 0)
  }

  Day { ..day, date, rafts, orders: Map(), declines: [] }
}
