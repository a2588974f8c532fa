// The saved data, and what passing time does to it. The parts have the requests, and the rules that
// they keep. Nothing in this module waits or reads the clock.
part state/bidding, state/commissioning, state/corrections, state/rules

import server/saved_state
import server/store
import ./cargo {
  Bid, BidNumber, CannotExtend, CannotRelease, CannotReport, Cargo, Decline, Loss, Name, Outcome,
  Verdict, are_alternatives,
}
import ./discharges { Discharges, is_premature }
import ./losses { Losses, max_losses }
import ./pricing { Costs }
import ./replan
import ./ship { Position, Ship }
import ./timetable { Passage }
import ./voyage {
  CannotRefit, Voyage, has_bid_however_late, has_bid_maybe_held_to_dates, has_exact_bid,
  has_open_bid,
}
import ./worst_case { Slot }

// The store refuses any change that would award a cargo twice, or two cargoes of a group.
data AwardIndexes { cargo: store.Index<Name>, group: store.Index<Name> }

AwardIndexes is store.Indexes<BidNumber, Award> {
  fn add_keys(edit self, _number: BidNumber, award: Award) {
    @cargo.add_unique(award.cargo.id)
    if award.cargo.group is some(group) { @group.add_unique(group) }
  }
}

data Award { cargo: Cargo, price: Int }

fn Award.promise(self, number: BidNumber) -> Bid {
  Bid { number, cargo: @cargo, price: @price, is_promised: true }
}

// An open bid is only in the voyage. When it ends, it's recorded as an award or a loss.
pub type State {
  saved_voyage: Voyage? = none,
  next_bid: BidNumber = 1,
  awards: store.Table<BidNumber, Award, store.InMemory, AwardIndexes> = store.Table(),
  losses: Losses = store.Table(),
  discharges: Discharges = store.Table(),
  // The limits on memory that the server has started in with too little to spare for a bid, and
  // when (memory.stet).
  tight_limits: store.Table<Int, Moment> = store.Table(),
}

pub State is store.Tables

pub fn State.new() -> State { State {} }

pub const database = saved_state.Database<State>.new()

fn State.voyage(self) -> edit Voyage {
  edit voyage = @saved_voyage else panic("main commissions the ship before it listens")
  voyage
}

pub fn State.ship(self) -> read Ship { @voyage().ship }

pub fn State.plan_size(self) -> Size { @saved_voyage?.slots.size else 0 }

pub fn State.voyage_at(self, now: Moment) -> Voyage { @voyage().as_of(now) }

pub fn State.has_tight_limit(self, bytes: Int) -> Bool { @tight_limits.has(bytes) }

pub fn State.add_tight_limit(edit self, bytes: Int, now: Moment) { @tight_limits.put(bytes, now) }

fn State.outcome(self, number: BidNumber) -> Outcome? {
  if @awards.has(number) { :awarded } else { @losses.get(number) }
}

fn State.advance(edit self, now: Moment) {
  claim if (old self).is_valid() { @is_valid() }
  claim identical(@voyage(), (old self).voyage_at(now))
  claim accounts_for_open_bids(old self, self)
  claim tracks_every_promise(old self, self)

  to_carry = @voyage().to_carry()
  expired = @voyage().advance(now)
  losses.record_all(edit @losses, expired, :expired)
  discharges.record(edit @discharges, to_carry.filter(bid => not @voyage().will_carry(bid.number)))
}
