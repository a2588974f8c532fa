// What callers ask the ship to carry, and the bids that it makes.
import bytes { Bytes }
import json { Json }
import time

// The name of a port, a cargo or a group. It's one word of the protocol.
pub type Name = Text
  where is_name(it), "must be 1 to 64 letters, digits, dots, dashes or underscores"

fn is_name(text: Str) -> Bool {
  1 <= text.size <= 64
    and text.bytes.all(byte => byte.is_letter() or byte.is_digit() or byte is '.' | '-' | '_')
}

pub type Kind = grain | coal | ore
pub Kind is Json, Bytes

pub type Tonnes = Int where 1 <= it <= 1_000_000

// A reply can't show a time past the year 9999, so loading has to leave room to finish before then.
pub const horizon = time.Date { year: 9900, month: 1, day: 1 }.start_of_day()

// A cargo as it was announced. Loading has to start from `earliest` to `latest`, both included, and
// may go on after that.
pub data Cargo {
  id: Name,
  kind: Kind,
  tonnes: Tonnes,
  from: Name,
  to: Name,
  earliest: Moment,
  latest: Moment,
  expires: Moment,  // An award has to come before this.
  group: Name? = none,
} where earliest <= latest < horizon

// A request has no fractions of a second, but a cargo that an older build saved may.
pub fn Cargo.to_the_second(self) -> Cargo {
  Cargo {
    ..self,
    earliest: @earliest.round_down(1s),
    latest: @latest.round_down(1s),
    expires: @expires.round_down(1s),
  }
}

// At most one of a group's cargoes is carried, so their bids may use the same days.
pub fn are_alternatives(a: Cargo, b: Cargo) -> Bool { a.group is not none and a.group == b.group }

pub type BidNumber = Int where it >= 1

// A bid that's open, or that has been awarded and so is a promise. The price is in dollars.
pub data Bid {
  number: BidNumber,
  cargo: Cargo,
  price: Int,
  is_promised: Bool = false,
  // When the last report or release found that this promise could load, if that's after its dates.
  // It stops counting once the promise is sure to load within them (`Voyage.bids_held_to_dates`).
  late_loading: Moment? = none,
} where is_promised or late_loading is none

// They differ at most in how late they are.
pub spec fn Bid.has_terms_of(self, other: Bid) -> Bool {
  @number == other.number
    and @cargo == other.cargo
    and @price == other.price
    and @is_promised == other.is_promised
}

// It's the same bid, except that it may be held to its own dates again.
pub spec fn Bid.is_same_or_held_to_dates(self, was: Bid) -> Bool {
  self == was or self == Bid { ..was, late_loading: none }
}

pub spec fn Bid.with_expiry(self, expires: Moment) -> Bid {
  Bid { ..self, cargo: Cargo { ..@cargo, expires } }
}

// Nothing but a report or a release may make it start loading after this.
pub fn Bid.last_loading(self) -> Moment { @late_loading else @cargo.latest }

pub spec fn Bid.is_open(self, now: Moment) -> Bool { not @is_promised and now < @cargo.expires }

pub fn Bid.has_expired(self, now: Moment) -> Bool { not @is_promised and @cargo.expires <= now }

// Why the agent makes no bid. The caller is told the case's name.
pub type Decline =
  | too_heavy  // The cargo weighs more than the ship can take.
  | no_route  // No distance is listed between its ports.
  | no_room  // At each place in the plan, it or another cargo could be late or out of reach.
  | plan_full  // The plan has as many bids as it can hold.
  | expired  // The time for an award has already passed.
  | different_terms  // A cargo with this id and other terms has an open bid, or was won.
  | group_won  // One of its alternatives has been awarded.

// What the auction says about a bid.
pub type Verdict = award | reject | expire

// How a bid ended. That never changes, except that an award can be released. A bid is withdrawn
// when an alternative is awarded, or when a report or a release leaves no room for it.
pub type Outcome = awarded | rejected | expired | withdrawn | released

pub type Loss = Outcome where it is not :awarded

// Why a report is refused.
pub type CannotReport =
  | not_started  // The cargo that's reported as loaded isn't one that the ship has set out on.
  | too_soon     // The ship would be free of that cargo before it could have begun to load it.
  | no_route     // A promise would be out of reach, or the reported port has no routes.

// Why a release is refused.
pub type CannotRelease =
  | lost(Loss)
  | unknown
  | open
  | started   // The ship has set out on the promise.
  | no_route  // Another promise would be out of reach.

// Why an extension is refused.
pub type CannotExtend =
  | ended(Outcome)  // The bid is no longer open.
  | unknown
  | earlier  // The time is before the bid's present expiry.
  | no_room  // If the ship waited that long, this cargo or another could be late.
