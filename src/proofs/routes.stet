// Why a place that has room can always be priced: the worst case has tried every route that the
// price needs.
part of pricing

spec fn none_promised(bids: [Bid], from: Int, to: Int) -> Bool {
  every at in 0..bids.size {
    if from <= at < to { not bids[at].is_promised }
  }
}

// The ship can get to each promise from the one before, and carry it.
spec fn has_routes(ship: Ship, start: Position, bids: [Bid]) -> Bool {
  every at in 0..bids.size {
    if bids[at].is_promised {
      ship.carriage(bids[at].cargo) is not none
        and (not none_promised(bids, 0, at)
          or ship.approach(start.port, start.last_cargo, bids[at].cargo) is not none)
        and every last in 0..at {
          if bids[last].is_promised and none_promised(bids, last + 1, at) {
            ship.approach(bids[last].cargo.to, bids[last].cargo.kind, bids[at].cargo) is not none
          }
        }
    }
  }
}

proof fn room_gives_routes(ship: Ship, position: Position, bids: [Bid], place: Size, bid: Bid) {
  require not bid.is_promised and can_promise(bids, bid.cargo)
  claim if fits_at(ship, position, bids, place, bid) { has_routes(ship, position, bids) }
  claim if fits_at(ship, position, bids, place, bid) {
    has_routes(ship, position, bids[..place] + [Bid { ..bid, is_promised: true }] + bids[place..])
  }
}
