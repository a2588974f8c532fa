// When the ship does each thing. It waits where it last discharged, and sets out just in time for
// its next cargo, so that it stays free for another for as long as it can.
import ./cargo { Bid }
import ./ship { Position, Ship }

// The ship's work on one cargo.
pub data Passage {
  bid: Bid,
  starts_at: Moment,  // Cleaning begins, or the empty sailing if there's no cleaning.
  loads_at: Moment,
  free_at: Moment,
}

pub fn Passage.end(self) -> Position {
  Position { port: @bid.cargo.to, last_cargo: @bid.cargo.kind, free_at: @free_at }
}

// This is exact, as `worst_case.fit` is, so a promise that's late by any fraction of a second gets
// the late time that it needs to stay in the plan.
pub fn Passage.is_late(self) -> Bool { @loads_at > @bid.cargo.latest }

// Returns none if the ship can't get to the cargo, or can't carry it. It may be late.
pub fn passage(ship: Ship, from: Position, bid: Bid) -> Passage? {
  // A passage leaves time for all of its work.
  claim if result is some(made) {
    ship.approach(from.port, from.last_cargo, bid.cargo) is some(before_loading)
      and ship.carriage(bid.cargo) is some(after_loading)
      and from.free_at + before_loading.total() <= made.loads_at
      and made.loads_at + after_loading.total() == made.free_at
  }

  // It loads as soon as the ship and the cargo are both ready, and starts just early enough for
  // that.
  claim if result is some(made) {
    ship.approach(from.port, from.last_cargo, bid.cargo) is some(before_loading)
      and made.starts_at + before_loading.total() == made.loads_at
      and (made.starts_at == from.free_at or made.loads_at == bid.cargo.earliest)
  }

  approach = (try ship.approach(from.port, from.last_cargo, bid.cargo)).total()
  starts_at = max(from.free_at, bid.cargo.earliest - approach)
  loads_at = starts_at + approach
  free_at = loads_at + (try ship.carriage(bid.cargo)).total()
  Passage { bid, starts_at, loads_at, free_at }
}

pub spec fn none_promised(bids: [Bid], from: Int, to: Int) -> Bool {
  every at in 0..bids.size {
    if from <= at < to { not bids[at].is_promised }
  }
}

// The ship can get to each promise from the one before, and carry it.
pub spec fn has_routes(ship: Ship, start: Position, bids: [Bid]) -> Bool {
  every at in 0..bids.size {
    if bids[at].is_promised {
      ship.carriage(bids[at].cargo) is not none
        and (not none_promised(bids, 0, at)
          or ship.approach(start.port, start.last_cargo, bids[at].cargo) is not none)
        and every last in 0..at {
          if bids[last].is_promised and none_promised(bids, last + 1, at) {
            ship.approach(bids[last].cargo.to, bids[last].cargo.kind, bids[at].cargo) is not none
          }
        }
    }
  }
}

// Returns the passages of the promised cargoes, as they will be if no more messages come. The ship
// then waits for each open bid to expire before it goes on to the cargoes behind it.
pub fn passages(ship: Ship, start: Position, bids: [Bid]) -> List<Passage>? {
  claim if has_routes(ship, start, bids) { result is not none }

  var found = List<Passage>(), position = copy start
  spec var last = -1
  for at, bid in bids {
    invariant -1 <= last < at and none_promised(bids, last + 1, at)
    invariant if last < 0 {
      position.port == start.port and position.last_cargo == start.last_cargo
    } else {
      bids[last].is_promised
        and position.port == bids[last].cargo.to
        and position.last_cargo == bids[last].cargo.kind
    }

    if bid.is_promised {
      next = try passage(ship, position, bid)
      position = next.end()
      found.push(next)
      spec last = at
    } else {
      position.free_at = max(position.free_at, bid.cargo.expires)
    }
  }

  found
}
