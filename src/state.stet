// The saved data, and what each message does to it. Nothing here waits or reads the clock.
import server/saved_state
import server/store
import ./cargo { Bid, BidNumber, Cargo, Decline }
import ./pricing { Costs }
import ./ship { Position, Ship }
import ./voyage { Voyage }

pub type State { saved_voyage: Voyage? = none, next_bid: BidNumber = 1 }

pub State is store.Tables

pub const database = saved_state.Database<State>.new()

pub State is saved_state.Stored {
  fn rules(_before: State, _after: State, edit _tx: saved_state.Tx) {}
}

// `start` only counts the first time, since after that the plan says where the ship is.
pub fn State.commission(edit self, ship: Ship, start: Position) {
  if @saved_voyage is none { @saved_voyage = Voyage(ship, start) }
}

fn State.voyage(self) -> edit Voyage {
  edit voyage = @saved_voyage else panic("main commissions the ship before it listens")
  voyage
}

pub fn State.voyage_at(self, now: Moment) -> Voyage {
  var voyage = copy @voyage()
  _ = voyage.advance(now)
  voyage
}

// Announcing a cargo again returns its bid, if that's still open.
pub fn State.announce(edit self, costs: Costs, cargo: Cargo, now: Moment) -> Bid fails Decline {
  _ = @voyage().advance(now)
  if @live_bid_for(cargo) is some(bid) {
    if bid.cargo != cargo { fail Decline.different_terms }
    return bid
  }

  if cargo.expires <= now { fail Decline.expired }
  number = @next_bid
  bid = @voyage().offer(costs, number, cargo)
  @next_bid += 1
  bid
}

fn State.live_bid_for(self, cargo: Cargo) -> Bid? {
  @voyage().slots.first_where(slot => slot.bid.cargo.id == cargo.id)?.bid
}
