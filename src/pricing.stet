// Tries a new cargo at each place in the plan, and finds what it adds to the ship's costs.
import json { Json }
import ./cargo { Bid, BidNumber, Cargo, are_alternatives }
import ./ship { Position, Ship }
import ./timetable { has_routes, none_promised }
import ./worst_case

pub type DollarsPerDay = Int where 0 <= it <= 1_000_000

// What a day of each activity costs, with fuel, crew and hire.
pub data Costs is Json {
  waiting: DollarsPerDay,
  cleaning: DollarsPerDay,
  sailing_empty: DollarsPerDay,
  sailing_laden: DollarsPerDay,
  in_port: DollarsPerDay,
}

const seconds_per_day = 86_400

// The cargo goes in front of the bid that is now at `place`.
pub data Quote { place: Size, price: Int }

spec fn Quote.beats(self, place: Int, price: Int) -> Bool {
  @price < price or (@price == price and @place >= place)
}

pub spec fn fits_at(ship: Ship, position: Position, bids: [Bid], place: Int, bid: Bid) -> Bool {
  0 <= place <= bids.size
    and worst_case.has_room(ship, position, bids[..place] + [bid] + bids[place..])
}

// No two of the promises and the cargo are alternatives.
pub spec fn can_promise(bids: [Bid], cargo: Cargo) -> Bool {
  every a in 0..bids.size {
    if bids[a].is_promised {
      not are_alternatives(bids[a].cargo, cargo)
        and every b in 0..bids.size { a == b or not are_alternatives(bids[a].cargo, bids[b].cargo) }
    }
  }
}

// Returns the cheapest place at which the ship can stand behind this bid and all the others, or
// none if there isn't one. Of equally cheap places it takes the last, which holds up the fewest
// bids.
pub fn cheapest(
  ship: Ship,
  costs: Costs,
  position: Position,
  bids: [Bid],
  number: BidNumber,
  cargo: Cargo,
) -> Quote? {
  proved require can_promise(bids, cargo)
  spec unpriced = Bid { number, cargo, price: 0 }
  claim if result is some(quote) {
    fits_at(ship, position, bids, quote.place, unpriced)
      and added_cost(ship, costs, position, bids, quote.place, unpriced) == quote.price
  }

  claim every place in 0..=bids.size {
    if fits_at(ship, position, bids, place, unpriced) {
      added_cost(ship, costs, position, bids, place, unpriced) is some(price)
        and result is some(quote)
        and quote.beats(place, price)
    }
  }

  bid = Bid { number, cargo, price: 0 }
  var best: Quote? = none
  for place in reverse 0..bids.size + 1 {
    invariant if best is some(quote) { quote.place >= place }

    // No place that has been tried is better than the best so far.
    invariant every tried in place..bids.size + 1 {
      if fits_at(ship, position, bids, tried, bid) {
        added_cost(ship, costs, position, bids, tried, bid) is some(cost)
          and best is some(quote)
          and quote.beats(tried, cost)
      }
    }

    price = added_cost(ship, costs, position, bids, place, bid) else continue
    if best is some(quote) and quote.price <= price { continue }
    if worst_case.fit(ship, position, inserted(bids, place, bid)) is not none {
      best = Quote { place, price }
    }
  }

  best
}

pub fn inserted(bids: [Bid], place: Size, bid: Bid) -> List<Bid> {
  require place <= bids.size
  claim result == bids[..place] + [bid] + bids[place..]

  var longer = copy bids
  longer.insert(place, bid)
  longer
}

// The price is for winning this bid at once and no other, in dollars, rounded up.
fn added_cost(
  ship: Ship,
  costs: Costs,
  position: Position,
  bids: [Bid],
  place: Size,
  bid: Bid,
) -> Int? {
  require place <= bids.size
  proved require not bid.is_promised and can_promise(bids, bid.cargo)

  // Every place that has room has a price.
  claim if fits_at(ship, position, bids, place, bid) { result is not none }

  proof room_gives_routes(ship, position, bids, place, bid)
  won = inserted(bids, place, Bid { ..bid, is_promised: true })
  after = try cost_of_promises(ship, costs, position, won)
  before = try cost_of_promises(ship, costs, position, bids)
  (after - before).ceil_div(seconds_per_day)
}

// This is in units of 1/86,400 of a dollar, so that only a price is rounded.
fn cost_of_promises(ship: Ship, costs: Costs, start: Position, bids: [Bid]) -> Int? {
  claim if has_routes(ship, start, bids) { result is not none }

  var total = 0, position = copy start
  spec var last = -1
  for at, bid in bids {
    invariant -1 <= last < at and none_promised(bids, last + 1, at)
    invariant if last < 0 {
      position == start
    } else {
      bids[last].is_promised
        and position.port == bids[last].cargo.to
        and position.last_cargo == bids[last].cargo.kind
    }

    if not bid.is_promised { continue }
    approach = try ship.approach(position.port, position.last_cargo, bid.cargo)
    carriage = try ship.carriage(bid.cargo)
    passage = try timetable.passage(ship, position, bid)
    total += (passage.starts_at - position.free_at).seconds() * costs.waiting
      + approach.cleaning.seconds() * costs.cleaning
      + approach.sailing.seconds() * costs.sailing_empty
      + carriage.sailing.seconds() * costs.sailing_laden
      + carriage.in_port.seconds() * costs.in_port
    position = passage.end()
    spec last = at
  }

  total
}

// The worst case has tried every route that a price needs.
proof fn room_gives_routes(ship: Ship, position: Position, bids: [Bid], place: Size, bid: Bid) {
  require not bid.is_promised and can_promise(bids, bid.cargo)
  claim if fits_at(ship, position, bids, place, bid) { has_routes(ship, position, bids) }
  claim if fits_at(ship, position, bids, place, bid) {
    has_routes(ship, position, bids[..place] + [Bid { ..bid, is_promised: true }] + bids[place..])
  }
}
