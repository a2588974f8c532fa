// Tries a new cargo at each place in the plan, and finds what it adds to the ship's costs.
import json { Json }
import ./cargo { Bid, BidNumber, Cargo }
import ./ship { Position, Ship }
import ./timetable
import ./worst_case

pub type DollarsPerDay = Int where 0 <= it <= 1_000_000

// What a day of each activity costs, with fuel, crew and hire.
pub data Costs is Json {
  waiting: DollarsPerDay,
  cleaning: DollarsPerDay,
  sailing_empty: DollarsPerDay,
  sailing_laden: DollarsPerDay,
  in_port: DollarsPerDay,
}

const seconds_per_day = 86_400

// The cargo goes in front of the bid that is now at `place`.
pub data Quote { place: Size, price: Int }

// Returns the cheapest place at which the ship can stand behind this bid and all the others, or
// none if there isn't one. Of equally cheap places it takes the last, which holds up the fewest
// bids.
pub fn cheapest(
  ship: Ship,
  costs: Costs,
  position: Position,
  bids: [Bid],
  number: BidNumber,
  cargo: Cargo,
) -> Quote? {
  bid = Bid { number, cargo, price: 0 }
  var best: Quote? = none
  for place in reverse 0..=bids.size {
    price = added_cost(ship, costs, position, bids, place, bid) else continue
    if best is some(quote) and quote.price <= price { continue }
    if worst_case.fit(ship, position, inserted(bids, place, bid)) is not none {
      best = Quote { place, price }
    }
  }

  best
}

pub fn inserted(bids: [Bid], place: Size, bid: Bid) -> List<Bid> {
  require place <= bids.size

  var longer = copy bids
  longer.insert(place, bid)
  longer
}

// The price is for winning this bid at once and no other, in dollars, rounded up.
fn added_cost(
  ship: Ship,
  costs: Costs,
  position: Position,
  bids: [Bid],
  place: Size,
  bid: Bid,
) -> Int? {
  require place <= bids.size

  won = inserted(bids, place, Bid { ..bid, is_promised: true })
  after = try cost_of_promises(ship, costs, position, won)
  before = try cost_of_promises(ship, costs, position, bids)
  (after - before).ceil_div(seconds_per_day)
}

// This is in units of 1/86,400 of a dollar, so that only a price is rounded.
fn cost_of_promises(ship: Ship, costs: Costs, start: Position, bids: [Bid]) -> Int? {
  var total = 0, position = copy start
  for bid in bids {
    if not bid.is_promised { continue }
    approach = try ship.approach(position.port, position.last_cargo, bid.cargo)
    carriage = try ship.carriage(bid.cargo)
    passage = try timetable.passage(ship, position, bid)
    total += (passage.starts_at - position.free_at).seconds() * costs.waiting
      + approach.cleaning.seconds() * costs.cleaning
      + approach.sailing.seconds() * costs.sailing_empty
      + carriage.sailing.seconds() * costs.sailing_laden
      + carriage.in_port.seconds() * costs.in_port
    position = passage.end()
  }

  total
}
