// Works the plan out again after a report or a release. The promises come first, late or not, and
// the open bids get the room that's left. No bid changes its order or its price.
import ./cargo { Bid, BidNumber }
import ./ship { Position, Ship }
import ./timetable { Passage }
import ./worst_case { Slot }

// `withdrawn` has the open bids that there's no room for, lowest number first.
pub data Revision { slots: List<Slot>, withdrawn: List<Bid> }

// Returns none if a promise is out of reach.
pub fn revise(ship: Ship, position: Position, bids: [Bid]) -> Revision? {
  passages = try timetable.passages(ship, position, promises(bids))
  make_room(ship, position, bids.map(bid => retimed(bid, passages)))
}

fn promises(bids: [Bid]) -> List<Bid> { bids.filter(bid => bid.is_promised) }

fn retimed(bid: Bid, passages: [Passage]) -> Bid {
  late = passages.first_where(passage => passage.bid == bid and passage.is_late())
  Bid { ..bid, late_loading: late?.loads_at }
}

fn make_room(ship: Ship, position: Position, bids: [Bid]) -> Revision {
  var slots = worst_case.fit(ship, position, promises(bids))
    else panic("the promises have room at their own times")
  var withdrawn = List<Bid>()
  for bid in bids.filter(open => not open.is_promised).sorted_by(open => open.number) {
    match worst_case.fit(ship, position, kept_up_to(bids, bid.number, withdrawn)) {
      some(fitted) => slots = fitted
      none => withdrawn.push(bid)
    }
  }

  Revision { slots, withdrawn }
}

// The promises, and the open bids up to this number that haven't been withdrawn.
fn kept_up_to(bids: [Bid], number: BidNumber, withdrawn: [Bid]) -> List<Bid> {
  bids.filter(bid => bid.is_promised or (bid.number <= number and not withdrawn.has(bid)))
}
