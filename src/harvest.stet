// The day's harvest list.
import json { Json }
import ./day { Kg }

// A catch-up turn makes up for one that was lost to a closure.
pub type Turn = ordinary | catch_up

// One boat trip from one raft, for one order.
pub data Load { order: Text, owner: Text, raft: Text, kg: Kg, turn: Turn }

pub data HarvestList {
  loads: List<Load>,           // in the order that they were offered
  declined: List<Load>,        // offers that their owners turned down
  lost_kg: Map<Text, Kg>,      // the turns that were lost to closures today, by owner
  unfilled_kg: Map<Text, Kg>,  // by order, for those that are short
}

pub HarvestList is Json
