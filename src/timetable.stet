// When the ship does each thing. It waits where it last discharged, and sets out just in time for
// its next cargo, so that it stays free for another for as long as it can.
import ./cargo { Bid }
import ./ship { Approach, Carriage, Position, Ship }

// The ship's work on one cargo.
pub data Passage {
  bid: Bid,
  waiting: Duration,
  approach: Approach,
  carriage: Carriage,
  loads_at: Moment,
}

// When cleaning begins, or the empty sailing if there's no cleaning.
pub fn Passage.starts_at(self) -> Moment { @loads_at - @approach.total() }

pub fn Passage.end(self) -> Position {
  Position {
    port: @bid.cargo.to,
    last_cargo: @bid.cargo.kind,
    free_at: @loads_at + @carriage.total(),
  }
}

// Returns none if the ship can't get to the cargo, or can't carry it. It may be late.
pub fn passage(ship: Ship, from: Position, bid: Bid) -> Passage? {
  approach = try ship.approach(from.port, from.last_cargo, bid.cargo)
  arrival = from.free_at + approach.total()
  loads_at = max(arrival, bid.cargo.earliest)
  carriage = try ship.carriage(bid.cargo)
  Passage { bid, waiting: loads_at - arrival, approach, carriage, loads_at }
}

// Returns the passages of the promised cargoes, as they will be if no more messages come. The ship
// then waits for each open bid to expire before it goes on to the cargoes behind it.
pub fn passages(ship: Ship, start: Position, bids: [Bid]) -> List<Passage>? {
  var found = List<Passage>(), position = copy start
  for bid in bids {
    if bid.is_promised {
      next = try passage(ship, position, bid)
      position = next.end()
      found.push(next)
    } else {
      position.free_at = max(position.free_at, bid.cargo.expires)
    }
  }

  found
}
