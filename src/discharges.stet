// The promises that the plan counts as discharged, so that a report can take them back. They're
// kept for good, since there's no telling how long the clock was wrong.
import server/store
import ./cargo { Bid, BidNumber }

// `turn` is how many were discharged before it, and `earliest` is its first loading time.
pub data Discharge { turn: Size, earliest: Moment }

pub data DischargeIndexes { earliest: store.Index<Moment> }

pub DischargeIndexes is store.Indexes<BidNumber, Discharge> {
  fn add_keys(edit self, _number: BidNumber, discharge: Discharge) {
    @earliest.add(discharge.earliest)
  }
}

pub type Discharges = store.Table<BidNumber, Discharge, store.InMemory, DischargeIndexes>

// The bids are in the order that the ship carried them.
pub fn record(edit table: Discharges, bids: [Bid]) {
  claim every bid in bids { table.row(bid.number)?.earliest == bid.cargo.earliest }
  claim every number: BidNumber {
    table.row(number) == (old table).row(number) or any bid in bids { bid.number == number }
  }

  for bid in bids {
    table.insert(bid.number, Discharge { turn: table.size(), earliest: bid.cargo.earliest })
  }
}

// These have to be the last ones, so that no turn is given twice.
pub fn forget(edit table: Discharges, bids: [Bid]) {
  claim every bid in bids { table.row(bid.number) is none }
  claim every number: BidNumber {
    table.row(number) == (old table).row(number) or any bid in bids { bid.number == number }
  }

  for bid in bids { table.remove(bid.number) }
}

// It can't have been loaded yet, and nor does the report say that it or a later one was.
pub spec fn is_premature(
  table: Discharges,
  number: BidNumber,
  loaded: BidNumber?,
  now: Moment,
) -> Bool {
  table.row(number) is some(discharge)
    and now < discharge.earliest
    and not (loaded is some(last)
      and table.row(last) is some(named)
      and discharge.turn <= named.turn)
}

// Returns the first that's premature and all of those after it, in their old order. If `loaded` has
// no record, it's taken to be one that an older build dropped, before any of these.
pub fn to_take_back(table: Discharges, loaded: BidNumber?, now: Moment) -> List<BidNumber> {
  claim result.all_distinct(number => number)
  claim every number: BidNumber {
    if is_premature(table, number, loaded, now) { result.has(number) }
  }

  claim every number in result {
    table.row(number) is some(discharge) and any other: BidNumber {
      is_premature(table, other, loaded, now)
        and table.row(other) is some(first)
        and first.turn <= discharge.turn
    }
  }

  from = if loaded is some(last) and table.get(last) is some(named) { named.turn + 1 } else { 0 }
  still_to_come = table.all_by(it => it.earliest).after(now).keys()
  premature = still_to_come.filter(number => turn_of(table, number) >= from)
  prove every number: BidNumber {
    premature.has(number) == is_premature(table, number, loaded, now)
  }

  first = premature.min_by(number => turn_of(table, number)) else return []
  first_turn = turn_of(table, first)
  later = table.all().keys().filter(number => turn_of(table, number) >= first_turn)
  prove every number: BidNumber {
    later.has(number) == (table.row(number) is some(discharge) and discharge.turn >= first_turn)
  }

  later.sorted_by(number => turn_of(table, number))
}

fn turn_of(table: Discharges, number: BidNumber) -> Size {
  table.get(number)?.turn else panic("the table gave this number")
}
