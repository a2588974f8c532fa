// Decides whether the ship can stand behind a sequence of bids, however the open ones turn out.
//
// It isn't enough to check the voyage in which all of them are won, for two reasons:
// - Losing a cargo can make the next one later. Ore between coal and grain spares a long cleaning.
// - The ship can't set out for a cargo while that bid, or one ahead of it, is undecided.
//
// Nor do we need to try each combination. A cargo can only come straight after the last promise
// ahead of it, or after an open bid since then, so its worst case follows from theirs.
//
// With alternatives this errs on the safe side. A cargo never comes straight after its alternative,
// but it does allow for a delay that the alternative passes on through a third cargo.
import ./cargo { Bid, Cargo, are_alternatives }
import ./ship { Position, Ship }

// A bid's place in the plan, with times that it won't pass whatever becomes of the open bids.
pub data Slot {
  bid: Bid,
  decided_by: Moment,  // It and all the bids ahead of it have been won or lost.
  loads_by: Moment,
  free_by: Moment,
}

// Where the ship is after this slot's cargo, at the latest.
pub fn Slot.end(self) -> Position {
  Position { port: @bid.cargo.to, last_cargo: @bid.cargo.kind, free_at: @free_by }
}

// Whichever cargo the ship last carried, it gets to each slot's cargo by that slot's times, and
// those are within the cargo's dates, or no later than a late promise already is.
pub spec fn is_safe(ship: Ship, position: Position, slots: [Slot]) -> Bool {
  every at in 0..slots.size { is_safe_at(ship, position, slots, at) }
}

pub spec fn is_safe_at(ship: Ship, position: Position, slots: [Slot], at: Int) -> Bool {
  0 <= at < slots.size
    and keeps_dates(ship, slots[at])
    and (every ahead in 0..=at {
      slots[ahead].bid.is_promised or slots[ahead].bid.cargo.expires <= slots[at].decided_by
    })
    and (not are_all_open(slots, 0, at) or reaches(ship, position, slots[at]))
    and every last in 0..at {
      if are_all_open(slots, last + 1, at)
          and not are_alternatives(slots[last].bid.cargo, slots[at].bid.cargo) {
        reaches(ship, slots[last].end(), slots[at])
      }
    }
}

pub spec fn are_all_open(slots: [Slot], from: Int, to: Int) -> Bool {
  every at in 0..slots.size {
    if from <= at < to { not slots[at].bid.is_promised }
  }
}

pub spec fn keeps_dates(ship: Ship, slot: Slot) -> Bool {
  slot.bid.cargo.earliest <= slot.loads_by <= slot.bid.last_loading()
    and ship.carriage(slot.bid.cargo) is some(carriage)
    and slot.loads_by + carriage.total() <= slot.free_by
}

pub spec fn reaches(ship: Ship, from: Position, slot: Slot) -> Bool {
  ship.approach(from.port, from.last_cargo, slot.bid.cargo) is some(approach)
    and max(from.free_at, slot.decided_by) + approach.total() <= slot.loads_by
}

// Some choice of times is safe for these bids, in this order.
pub spec fn has_room(ship: Ship, position: Position, bids: [Bid]) -> Bool {
  any slots: List<Slot> { is_schedule_for(ship, position, bids, slots) }
}

pub spec fn is_schedule_for(ship: Ship, position: Position, bids: [Bid], slots: [Slot]) -> Bool {
  slots.size == bids.size
    and (every at in 0..bids.size {
      slots[at].bid == bids[at] and position.free_at <= slots[at].decided_by
    })
    and is_safe(ship, position, slots)
}

// Returns a slot for each bid, in the same order, or none if one of them could miss its dates.
pub fn fit(ship: Ship, position: Position, bids: [Bid]) -> List<Slot>? {
  claim if result is some(fitted) { is_safe(ship, position, fitted) }
  claim if result is some(fitted) {
    fitted.size == bids.size and every at in 0..bids.size { fitted[at].bid == bids[at] }
  }

  // It only gives up if no choice of times would do, and none has a cargo load sooner.
  claim (result is not none) == has_room(ship, position, bids)
  claim every other: List<Slot> {
    if is_schedule_for(ship, position, bids, other) and result is some(fitted) {
      every at in 0..bids.size { fitted[at].loads_by <= other[at].loads_by }
    }
  }

  var slots = List<Slot>(), decided_by = position.free_at
  for at, bid in bids {
    invariant slots.size == at and every done in 0..at { slots[done].bid == bids[done] }
    invariant every slot in slots { slot.bid.is_promised or slot.bid.cargo.expires <= decided_by }
    invariant is_safe(ship, position, slots)
    invariant position.free_at <= decided_by
      and every slot in slots { position.free_at <= slot.decided_by }
    invariant decided_by == position.free_at or any done in 0..at {
      not bids[done].is_promised and bids[done].cargo.expires == decided_by
    }

    invariant every other: List<Slot> {
      if is_schedule_for(ship, position, bids, other) {
        every done in 0..at {
          slots[done].loads_by <= other[done].loads_by
            and slots[done].free_by <= other[done].free_by
        }
      }
    }

    if not bid.is_promised { decided_by = max(decided_by, bid.cargo.expires) }
    prove every other: List<Slot> {
      if is_schedule_for(ship, position, bids, other) {
        decided_by <= other[at].decided_by
          and is_safe_at(ship, position, other, at)
          and is_reached_by(ship, position, slots, bid.cargo, decided_by, other[at].loads_by)
      }
    }

    loads_by = try latest_loading(ship, position, slots, bid.cargo, decided_by)
    if loads_by > bid.last_loading() { return none }
    free_by = loads_by + (try ship.carriage(bid.cargo)).total()
    slots.push(Slot { bid, decided_by, loads_by, free_by })
  }

  slots
}

// Whichever cargo the ship last carried, it can start loading this one by `time`.
spec fn is_reached_by(
  ship: Ship,
  position: Position,
  ahead: [Slot],
  cargo: Cargo,
  decided_by: Moment,
  time: Moment,
) -> Bool {
  cargo.earliest <= time
    and (not are_all_open(ahead, 0, ahead.size)
      or (arrival(ship, position, cargo, decided_by) is some(arrives) and arrives <= time))
    and every last in 0..ahead.size {
      if are_all_open(ahead, last + 1, ahead.size)
          and not are_alternatives(ahead[last].bid.cargo, cargo) {
        arrival(ship, ahead[last].end(), cargo, decided_by) is some(arrives) and arrives <= time
      }
    }
}

// Returns none if the ship might find itself in a port with no route to the cargo.
fn latest_loading(
  ship: Ship,
  position: Position,
  ahead: [Slot],
  cargo: Cargo,
  decided_by: Moment,
) -> Moment? {
  claim if result is some(time) {
    is_reached_by(ship, position, ahead, cargo, decided_by, time)
  }

  // No earlier time would do.
  claim every limit: Moment {
    if is_reached_by(ship, position, ahead, cargo, decided_by, limit) {
      result is some(time) and time <= limit
    }
  }

  var loads_by = cargo.earliest
  for slot in reverse ahead {
    if not are_alternatives(slot.bid.cargo, cargo) {
      loads_by = max(loads_by, try arrival(ship, slot.end(), cargo, decided_by))
    }

    if slot.bid.is_promised { return loads_by }
  }

  max(loads_by, try arrival(ship, position, cargo, decided_by))
}

fn arrival(ship: Ship, from: Position, cargo: Cargo, decided_by: Moment) -> Moment? {
  max(from.free_at, decided_by) + (try ship.approach(from.port, from.last_cargo, cargo)).total()
}
