// Decides whether the ship can stand behind a sequence of bids, however the open ones turn out.
//
// It isn't enough to check the voyage in which all of them are won, for two reasons:
// - Losing a cargo can make the next one later. Ore between coal and grain spares a long cleaning.
// - The ship can't set out for a cargo while that bid, or one ahead of it, is undecided.
//
// Nor do we need to try each combination. A cargo can only come straight after the last promise
// ahead of it, or after an open bid since then, so its worst case follows from theirs.
//
// With alternatives this errs on the safe side. A cargo never comes straight after its alternative,
// but it does allow for a delay that the alternative passes on through a third cargo.
import ./cargo { Bid, Cargo, are_alternatives }
import ./ship { Position, Ship }

// A bid's place in the plan, with times that it won't pass whatever becomes of the open bids.
pub data Slot {
  bid: Bid,
  decided_by: Moment,  // It and all the bids ahead of it have been won or lost.
  loads_by: Moment,
  free_by: Moment,
}

// Where the ship is after this slot's cargo, at the latest.
pub fn Slot.end(self) -> Position {
  Position { port: @bid.cargo.to, last_cargo: @bid.cargo.kind, free_at: @free_by }
}

// Returns a slot for each bid, in the same order, or none if one of them could miss its dates.
pub fn fit(ship: Ship, position: Position, bids: [Bid]) -> List<Slot>? {
  var slots = List<Slot>(), decided_by = position.free_at
  for bid in bids {
    if not bid.is_promised { decided_by = max(decided_by, bid.cargo.expires) }
    loads_by = try latest_loading(ship, position, slots, bid.cargo, decided_by)
    if loads_by > bid.cargo.latest { return none }
    free_by = loads_by + (try ship.carriage(bid.cargo)).total()
    slots.push(Slot { bid, decided_by, loads_by, free_by })
  }

  slots
}

// Returns none if the ship might find itself in a port with no route to the cargo.
fn latest_loading(
  ship: Ship,
  position: Position,
  ahead: [Slot],
  cargo: Cargo,
  decided_by: Moment,
) -> Moment? {
  var loads_by = cargo.earliest
  for slot in reverse ahead {
    if not are_alternatives(slot.bid.cargo, cargo) {
      loads_by = max(loads_by, try arrival(ship, slot.end(), cargo, decided_by))
    }

    if slot.bid.is_promised { return loads_by }
  }

  max(loads_by, try arrival(ship, position, cargo, decided_by))
}

fn arrival(ship: Ship, from: Position, cargo: Cargo, decided_by: Moment) -> Moment? {
  max(from.free_at, decided_by) + (try ship.approach(from.port, from.last_cargo, cargo)).total()
}
