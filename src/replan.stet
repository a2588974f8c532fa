// Works the plan out again after a report or a release. The promises come first, late or not, and
// the open bids get the room that's left. No bid changes its order or its price.
import ./cargo { Bid, BidNumber }
import ./ship { Position, Ship }
import ./timetable { Passage }
import ./worst_case { Slot }

// `withdrawn` has the open bids that there's no room for, lowest number first.
pub data Revision { slots: List<Slot>, withdrawn: List<Bid> }

// Each bid is either kept on the same terms or withdrawn, and only an open one is withdrawn.
pub spec fn accounts_for(bids: [Bid], slots: [Slot], withdrawn: [Bid]) -> Bool {
  (every bid in bids {
    withdrawn.has(bid) or any slot in slots { slot.bid.has_terms_of(bid) }
  })
    and (every lost in withdrawn { not lost.is_promised and bids.has(lost) })
    and every slot in slots {
      not withdrawn.has(slot.bid) and any bid in bids { slot.bid.has_terms_of(bid) }
    }
}

// A bid has to load within its dates, unless the promises alone would have it load after them. Then
// it has to load by that time.
pub spec fn is_only_as_late_as_needed(
  ship: Ship,
  position: Position,
  bids: [Bid],
  slots: [Slot],
) -> Bool {
  alone = timetable.passages(ship, position, promises(bids)) else return false
  every slot in slots {
    slot.bid.last_loading() == slot.bid.cargo.latest or any passage in alone {
      passage.bid.has_terms_of(slot.bid)
        and passage.loads_at > slot.bid.cargo.latest
        and passage.loads_at == slot.bid.last_loading()
    }
  }
}

pub spec fn are_distinct(bids: [Bid]) -> Bool {
  every a in 0..bids.size {
    every b in 0..bids.size { a == b or bids[a].number != bids[b].number }
  }
}

// Returns none if a promise is out of reach.
pub fn revise(ship: Ship, position: Position, bids: [Bid]) -> Revision? {
  proved require are_distinct(bids)
  claim if result is some(made) { worst_case.is_safe(ship, position, made.slots) }
  claim if result is some(made) { accounts_for(bids, made.slots, made.withdrawn) }
  claim if result is some(made) { are_distinct(made.slots.map(slot => slot.bid)) }
  claim if result is some(made) { is_only_as_late_as_needed(ship, position, bids, made.slots) }

  // Apart from their lateness, `make_room` gets the bids as they came, so its claims apply.
  claim if result is some(made) {
    timetable.passages(ship, position, promises(bids)) is some(alone)
      and made == make_room(ship, position, bids.map(bid => retimed(bid, alone)))
  }

  // However late the promises are, it only gives up for want of a route.
  claim if timetable.has_routes(ship, position, promises(bids)) { result is not none }

  passages = try timetable.passages(ship, position, promises(bids))
  make_room(ship, position, bids.map(bid => retimed(bid, passages)))
}

fn promises(bids: [Bid]) -> List<Bid> { bids.filter(bid => bid.is_promised) }

fn retimed(bid: Bid, passages: [Passage]) -> Bid {
  late = passages.first_where(passage => passage.bid == bid and passage.is_late())
  Bid { ..bid, late_loading: late?.loads_at }
}

fn make_room(ship: Ship, position: Position, bids: [Bid]) -> Revision {
  proved require are_distinct(bids)
  claim worst_case.is_safe(ship, position, result.slots)
  claim every lost in result.withdrawn { not lost.is_promised and bids.has(lost) }

  // The other bids keep their order.
  claim result.slots.map(slot => slot.bid) == bids.filter(bid => not result.withdrawn.has(bid))

  // A bid is only withdrawn if it has no room beside the promises and the lower numbers that stay.
  claim every lost in result.withdrawn {
    not worst_case.has_room(ship, position, beside_lower(bids, lost, result.withdrawn))
  }

  var slots = worst_case.fit(ship, position, promises(bids))
    else panic("the promises have room at their own times")
  var withdrawn = List<Bid>()
  open_bids = bids.filter(bid => not bid.is_promised).sorted_by(bid => bid.number)
  prove every b in 0..open_bids.size {
    every a in 0..b { open_bids[a].number < open_bids[b].number }
  }

  spec var last = 0
  for at, bid in open_bids {
    invariant last == if at == 0 { 0 } else { open_bids[at - 1].number }
    invariant every lost in withdrawn {
      not lost.is_promised and bids.has(lost) and lost.number <= last
    }

    invariant slots.map(slot => slot.bid) == bids.filter(other => is_kept(other, last, withdrawn))

    // A withdrawal only depends on lower numbers, so later ones don't call it into question.
    invariant every lost in withdrawn {
      not worst_case.has_room(ship, position, beside_lower(bids, lost, withdrawn))
    }

    spec before = withdrawn
    prove last < bid.number and not bid.is_promised and bids.has(bid)
    prove every other in bids { other.is_promised or open_bids.has(other) }
    prove every other in bids {
      other.is_promised or other == bid or other.number <= last or other.number > bid.number
    }

    trial = bids.filter(other => is_kept(other, bid.number, withdrawn))
    match worst_case.fit(ship, position, trial) {
      some(fitted) => slots = fitted
      none => {
        withdrawn.push(bid)
        proof filter_same(
          bids,
          other => is_kept(other, last, before),
          other => is_kept(other, bid.number, withdrawn),
        )
        proof withdrawal_changes_no_trial(bids, before, bid, withdrawn)
      }
    }

    spec last = bid.number
  }

  prove every bid in bids { bid.is_promised or open_bids.has(bid) }
  prove every bid in bids { bid.is_promised or bid.number <= last }
  proof filter_same(bids, bid => is_kept(bid, last, withdrawn), bid => not withdrawn.has(bid))
  Revision { slots, withdrawn }
}

// It's a promise, or an open bid up to the number `last` that hasn't been withdrawn.
fn is_kept(bid: Bid, last: Int, withdrawn: [Bid]) -> Bool {
  bid.is_promised or (bid.number <= last and not withdrawn.has(bid))
}

spec fn beside_lower(bids: [Bid], bid: Bid, withdrawn: [Bid]) -> [Bid] {
  bids.filter(other => other == bid or is_kept(other, bid.number, withdrawn))
}

proof fn withdrawal_changes_no_trial(bids: [Bid], withdrawn: [Bid], bid: Bid, longer: [Bid]) {
  require every lost in withdrawn { lost.number < bid.number }
  require longer == withdrawn + [bid]
  claim identical(
    beside_lower(bids, bid, longer),
    bids.filter(other => is_kept(other, bid.number, withdrawn)),
  )
  claim every lost in withdrawn {
    identical(beside_lower(bids, lost, longer), beside_lower(bids, lost, withdrawn))
  }

  filter_same(
    bids,
    other => other == bid or is_kept(other, bid.number, longer),
    other => is_kept(other, bid.number, withdrawn),
  )
  prove every lost in withdrawn {
    identical(beside_lower(bids, lost, longer), beside_lower(bids, lost, withdrawn))
  } by {
    filter_same(
      bids,
      other => other == lost or is_kept(other, lost.number, longer),
      other => other == lost or is_kept(other, lost.number, withdrawn),
    )
  }
}
