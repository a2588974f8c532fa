// The ship's plan: its promises and open bids, in the order that it would carry them. Other modules
// can't write its fields.
import bytes { Bytes }
import json { Json }
import ./cargo {
  Bid, BidNumber, CannotExtend, CannotRelease, CannotReport, Cargo, Decline, are_alternatives,
}
import ./pricing { Costs }
import ./replan
import ./ship { Position, Ship }
import ./timetable { Passage }
import ./worst_case { Slot }

// Far more than a ship can use. Pricing takes time in proportion to the cube of this. A report can
// return promises to a full plan.
pub const max_bids = 200

pub type Voyage {
  pub readonly ship: Ship,
  // Once the ship has started on a cargo, nothing goes ahead of it.
  pub readonly under_way: Passage? = none,
  pub readonly position: Position,  // This is after the cargo that's under way.
  pub readonly slots: List<Slot> = [],
}
  // Every bid can be honored, whichever of the open ones are won.
  // allow(slow-guard): It's only read from our own store. Bidding stops at `max_bids` slots, and
  // only a report that returns promises can take it past that.
  claim worst_case.is_safe(@ship, @position, @slots)
  // allow(slow-guard): as above
  claim promises_have_no_alternatives(@slots)
  // allow(slow-guard): as above
  claim numbers_differ(@slots)
  // A promise only leaves the plan when the ship sets out on it, or it's released. The methods
  // that are left out here each have a claim of their own about that.
  claim every method except [advance, set_out, report, release] {
    every slot in old @slots {
      if slot.bid.is_promised { has_bid_maybe_held_to_dates(@slots, slot.bid) }
    }
  }
  // Only a report or a release makes a promise late, or a late one later.
  claim every method except [report, release] {
    every slot in @slots {
      slot.bid.late_loading is none or has_exact_bid(old @slots, slot.bid)
    }
  }
  // Only a report or passing time moves the ship.
  claim every method except [advance, set_out, wait_until, report] {
    @position == old @position and @under_way == old @under_way
  }
  // Verdicts and passing time don't move a limit that the plan has shown.
  claim every method except [offer, extend, refit, report, release] {
    keeps_limits(old @slots, @slots)
  }
  // Of the methods that do move limits, only a report or a release can put a promise at risk.
  claim every method except [advance, set_out, wait_until, promise, drop_open, report, release] {
    identical(self, old self) or safe_bids_stay_within_dates(old self, @slots)
  }

spec fn promises_have_no_alternatives(slots: [Slot]) -> Bool {
  every a in 0..slots.size {
    every b in 0..slots.size {
      if a != b and slots[a].bid.is_promised {
        not are_alternatives(slots[a].bid.cargo, slots[b].bid.cargo)
      }
    }
  }
}

spec fn numbers_differ(slots: [Slot]) -> Bool {
  every a in 0..slots.size {
    every b in 0..slots.size { a == b or slots[a].bid.number != slots[b].bid.number }
  }
}

spec fn keeps_limits(before: [Slot], after: [Slot]) -> Bool {
  every slot in after {
    any was in before {
      was.bid.number == slot.bid.number and was.loads_by == slot.loads_by
    }
  }
}

// If the plan had room for a bid within its own dates, it still loads within them.
spec fn safe_bids_stay_within_dates(before: Voyage, after: [Slot]) -> Bool {
  every place, was in before.slots {
    every slot in after {
      if slot.bid.number == was.bid.number and before.is_in_time(place) {
        slot.loads_by <= slot.bid.cargo.latest
      }
    }
  }
}

spec fn count_promises(slots: [Slot]) -> Int { slots.count(slot => slot.bid.is_promised) }

pub spec fn has_exact_bid(slots: [Slot], bid: Bid) -> Bool {
  any slot in slots { slot.bid == bid }
}

// The bid is in the plan, though it may have lost its late time.
pub spec fn has_bid_maybe_held_to_dates(slots: [Slot], bid: Bid) -> Bool {
  any slot in slots { slot.bid.is_same_or_held_to_dates(bid) }
}

// The bid is in the plan, though it may be more or less late.
pub spec fn has_bid_however_late(slots: [Slot], bid: Bid) -> Bool {
  any slot in slots { slot.bid.has_terms_of(bid) }
}

pub spec fn has_open_bid(slots: [Slot], number: BidNumber) -> Bool {
  any slot in slots { slot.bid.number == number and not slot.bid.is_promised }
}

// The ship is where `earlier` has it, and still has all of its promises.
pub spec fn Voyage.continues(self, earlier: Voyage) -> Bool {
  @position == earlier.position
    and @under_way == earlier.under_way
    and every slot in earlier.slots {
      if slot.bid.is_promised { has_bid_maybe_held_to_dates(@slots, slot.bid) }
    }
}

pub Voyage is Json, Bytes

pub fn Voyage.new(ship: Ship, position: Position) -> Voyage { Voyage { ship, position } }

pub fn Voyage.bids(self) -> List<Bid> { @slots.map(slot => slot.bid) }

// The bids that a new bid, an extension or new figures have to leave room for. A late promise that
// would now load within its own dates, whichever open bids are won, is held to them again.
//
// Verdicts and passing time can bring a promise within its dates, but can't take it out of them.
// So they leave its late time in the plan, along with the limit that the plan has shown.
pub fn Voyage.bids_held_to_dates(self) -> List<Bid> {
  claim result.size == @slots.size
  claim every at, slot in @slots { result[at].is_same_or_held_to_dates(slot.bid) }
  claim every at, slot in @slots {
    if slot.bid.late_loading is not none { (result[at].late_loading is none) == @is_in_time(at) }
  }

  if @slots.all(slot => slot.bid.late_loading is none) { return @bids() }

  soonest = worst_case.fit(@ship, @position, @bids()) else panic("the plan has room for its bids")
  soonest.map(slot => {
    if slot.loads_by <= slot.bid.cargo.latest {
      Bid { ..slot.bid, late_loading: none }
    } else {
      slot.bid
    }
  })
}

// The plan has room for the bid at this place within its own dates.
pub spec fn Voyage.is_in_time(self, place: Int) -> Bool {
  any schedule: List<Slot> {
    worst_case.is_schedule_for(@ship, @position, @bids(), schedule)
      and 0 <= place < schedule.size
      and schedule[place].loads_by <= schedule[place].bid.cargo.latest
  }
}

// The promises that the ship has still to discharge, in order.
pub fn Voyage.to_carry(self) -> List<Bid> {
  claim every bid in result {
    (bid.is_promised and has_exact_bid(@slots, bid)) or @under_way?.bid == bid
  }

  claim every slot in @slots {
    if slot.bid.is_promised { result.has(slot.bid) }
  }

  claim if @under_way is some(passage) { result.has(passage.bid) }

  var bids = @bids().filter(bid => bid.is_promised)
  if @under_way is some(passage) { bids.insert(0, passage.bid) }
  bids
}

pub fn Voyage.will_carry(self, number: BidNumber) -> Bool {
  @under_way?.bid.number == number or @find_promise(number) is not none
}

pub fn Voyage.passages(self) -> List<Passage> {
  // A verdict's reply needs these, so a panic here would stop every award.
  claim never panics

  // A plan that has room for its bids has a route to each promise.
  prove timetable.has_routes(@ship, @position, @bids())
  timetable.passages(@ship, @position, @bids()) else panic("every promise has a route")
}

pub data CannotRefit {}

// Changes the ship's speeds, distances or other figures, if it can still stand behind every bid.
pub fn Voyage.refit(edit self, ship: Ship) fails CannotRefit {
  claim if fails { identical(self, old self) }
  claim if succeeds { identical(@ship, ship) }

  // No bid is dropped or moved, or changes its terms, and the ship stays where it is.
  claim if succeeds { @bids() == (old self).bids_held_to_dates() }
  claim @position == old @position and @under_way == old @under_way

  @slots = worst_case.fit(ship, @position, @bids_held_to_dates()) else fail CannotRefit {}
  @ship = ship
}

// ## Bids

pub spec fn Voyage.can_take(self, number: BidNumber, cargo: Cargo) -> Bool {
  @slots.size < max_bids
    and (every slot in @slots {
      not (slot.bid.is_promised and are_alternatives(slot.bid.cargo, cargo))
    })
    and any place in 0..=@slots.size {
      pricing.fits_at(@ship, @position, @bids_held_to_dates(), place, Bid {
        number,
        cargo,
        price: 0,
      })
    }
}

// Adds an open bid for the cargo, and returns it.
pub fn Voyage.offer(edit self, costs: Costs, number: BidNumber, cargo: Cargo) -> Bid fails Decline {
  require @slots.all(slot => slot.bid.number != number)
  claim if succeeds {
    has_exact_bid(@slots, result) and result.cargo == cargo and result.number == number
  }

  // It adds that bid, and does nothing else.
  claim every slot in old @slots { has_bid_maybe_held_to_dates(@slots, slot.bid) }
  claim if succeeds {
    not result.is_promised and every slot in @slots {
      slot.bid == result or any was in old @slots { slot.bid.is_same_or_held_to_dates(was.bid) }
    }
  }

  claim if fails { identical(self, old self) }

  // It bids whenever it can, at the place and the price that were quoted.
  claim succeeds == (old self).can_take(number, cargo)
  claim if succeeds {
    pricing.cheapest(@ship, costs, @position, (old self).bids_held_to_dates(), number, cargo)
        is some(quote)
      and result.price == quote.price
      and @bids() == pricing.inserted((old self).bids_held_to_dates(), quote.place, result)
  }

  if cargo.tonnes > @ship.capacity_tonnes { fail Decline.too_heavy }
  if @ship.carriage(cargo) is none { fail Decline.no_route }
  if @slots.size >= max_bids { fail Decline.plan_full }
  if @slots.any(slot => slot.bid.is_promised and are_alternatives(slot.bid.cargo, cargo)) {
    fail Decline.group_won
  }

  bids = @bids_held_to_dates()
  quote = pricing.cheapest(@ship, costs, @position, bids, number, cargo) else fail Decline.no_room
  bid = Bid { number, cargo, price: quote.price }
  @slots = worst_case.fit(@ship, @position, pricing.inserted(bids, quote.place, bid))
    else panic("the quoted place fits")
  bid
}

// Returns the place of the open bid with this number.
pub fn Voyage.find_open(self, number: BidNumber) -> Size? {
  @slots.find_where(slot => slot.bid.number == number and not slot.bid.is_promised)
}

// The same bids in the same order, with another expiry for the one at `place`.
pub spec fn Voyage.bids_with_expiry(self, place: Int, expires: Moment) -> [Bid] {
  bids = @bids_held_to_dates()
  bid = bids.get(place) else return bids
  bids[..place] + [bid.with_expiry(expires)] + bids[place + 1..]
}

pub spec fn Voyage.can_extend(self, place: Int, expires: Moment) -> Bool {
  worst_case.has_room(@ship, @position, @bids_with_expiry(place, expires))
}

// Changes an open bid's expiry, if the ship can wait that long and still stand behind every bid.
pub fn Voyage.extend(edit self, place: Size, expires: Moment) fails CannotExtend {
  proved require place < @slots.size and not @slots[place].bid.is_promised
  claim succeeds == (old self).can_extend(place, expires)
  claim if fails { identical(self, old self) }
  claim if succeeds { @bids() == (old self).bids_with_expiry(place, expires) }

  // No other bid is lost, or changes its terms.
  claim every at, slot in old @slots {
    at == place or has_bid_maybe_held_to_dates(@slots, slot.bid)
  }

  claim if succeeds {
    has_exact_bid(@slots, (old @slots)[place].bid.with_expiry(expires))
  }

  claim if succeeds {
    every slot in @slots {
      slot.bid == (old @slots)[place].bid.with_expiry(expires)
        or any was in old @slots { slot.bid.is_same_or_held_to_dates(was.bid) }
    }
  }

  var bids = @bids_held_to_dates()
  bids[place].cargo.expires = expires
  @slots = worst_case.fit(@ship, @position, bids) else fail CannotExtend.no_room
}

// Turns an open bid into a promise, and returns its alternatives, which are withdrawn. There's
// nothing to check, since its slot has kept room for it.
pub fn Voyage.promise(edit self, place: Size) -> List<BidNumber> {
  proved require place < @slots.size
  claim has_exact_bid(@slots, Bid { ..(old @slots)[place].bid, is_promised: true })

  // Only an alternative is lost by it, and each of those is reported.
  claim every at, slot in old @slots {
    at == place
      or has_exact_bid(@slots, slot.bid)
      or (result.has(slot.bid.number)
        and are_alternatives(slot.bid.cargo, (old @slots)[place].bid.cargo))
  }

  // What's left is the promise, and bids that were there and weren't withdrawn.
  claim every slot in @slots {
    not result.has(slot.bid.number)
      and (slot.bid == Bid { ..(old @slots)[place].bid, is_promised: true }
        or has_exact_bid(old @slots, slot.bid))
  }

  claim every number in result { has_open_bid(old @slots, number) }

  spec before = @slots
  var withdrawn = List<BidNumber>(), won = place
  while @find_alternative(won) is some(other) {
    invariant won < @slots.size and @slots[won] == before[place]
    invariant every at, slot in before {
      at == place
        or (any kept in 0..@slots.size { kept != won and @slots[kept].bid == slot.bid })
        or (not slot.bid.is_promised
          and withdrawn.has(slot.bid.number)
          and are_alternatives(slot.bid.cargo, before[place].bid.cargo))
    }

    invariant every slot in @slots {
      not withdrawn.has(slot.bid.number) and has_exact_bid(before, slot.bid)
    }

    invariant every number in withdrawn { has_open_bid(before, number) }

    withdrawn.push(@drop_open(other))
    if other < won { won -= 1 }
  }

  @slots[won].bid.is_promised = true
  withdrawn
}

fn Voyage.find_alternative(self, place: Size) -> Size? {
  require place < @slots.size
  claim match result {
    some(found) => found < @slots.size
      and found != place
      and are_alternatives(@slots[found].bid.cargo, @slots[place].bid.cargo)
    none => every at in 0..@slots.size {
      at == place or not are_alternatives(@slots[at].bid.cargo, @slots[place].bid.cargo)
    }
  }

  for other, slot in @slots {
    if other != place and are_alternatives(slot.bid.cargo, @slots[place].bid.cargo) { return other }
  }

  none
}

pub fn Voyage.drop_open(edit self, place: Size) -> BidNumber {
  proved require place < @slots.size and not @slots[place].bid.is_promised
  claim result == (old @slots)[place].bid.number
  claim @slots == (old @slots)[..place] + (old @slots)[place + 1..]

  @slots.remove(place).bid.number
}

// ## Corrections

// The plan is just what `replan.revise` makes of these bids, so its claims apply.
pub spec fn Voyage.is_revision_of(self, bids: [Bid], withdrawn: [Bid]) -> Bool {
  replan.revise(@ship, @position, bids) is some(made)
    and made.slots == @slots
    and made.withdrawn == withdrawn
}

// `withdrawn` has just the open bids that have left the plan, and the others are as they were.
pub spec fn withdraws_just(before: [Slot], after: [Slot], withdrawn: [Bid]) -> Bool {
  (every slot in before {
    slot.bid.is_promised or has_exact_bid(after, slot.bid) or withdrawn.has(slot.bid)
  })
    and (every lost in withdrawn { not lost.is_promised and has_exact_bid(before, lost) })
    and every slot in after {
      every lost in withdrawn { lost.number != slot.bid.number }
    }
}

// A report or a release only adds or removes promises before it has the plan worked out again. So
// what `replan.revise` does to the open bids that it's given, it does to the plan's.
proof fn revision_withdraws_just(before: [Slot], bids: [Bid], revision: replan.Revision) {
  require replan.are_distinct(bids)
    and replan.accounts_for(bids, revision.slots, revision.withdrawn)
  require every slot in before { slot.bid.is_promised or bids.has(slot.bid) }
  require every bid in bids { bid.is_promised or has_exact_bid(before, bid) }
  claim withdraws_just(before, revision.slots, revision.withdrawn)
}

// Replaces the ship's position, and returns the open bids that are withdrawn as a result. The
// `returning` promises go back to the head of the plan, and then the cargo that's under way, unless
// it's the one that was `loaded`.
pub fn Voyage.report(
  edit self,
  loaded: BidNumber?,
  position: Position,
  returning: [Bid],
) -> List<Bid> fails CannotReport {
  require @can_take_back(returning)
  claim if fails { identical(self, old self) }
  claim if succeeds {
    replan.accounts_for((old self).bids_to_load(loaded, returning), @slots, result)
  }

  claim if succeeds {
    @position == position and @ship.has_routes_from(position.port)
  }

  claim if succeeds {
    @is_revision_of((old self).bids_to_load(loaded, returning), result)
  }

  claim if succeeds { withdraws_just(old @slots, @slots, result) }

  // Only the returning promises and the cargo that was under way can join the plan.
  claim every slot in @slots {
    has_bid_however_late(old @slots, slot.bid)
      or ((old @under_way) is some(passage) and slot.bid.has_terms_of(passage.bid))
      or any bid in returning { slot.bid.has_terms_of(bid) }
  }

  // Every promise that has still to be loaded is in the plan.
  claim if succeeds {
    (every bid in returning { bid.is_promised and has_bid_however_late(@slots, bid) })
      and (if (old @under_way) is some(passage) and loaded != passage.bid.number {
        passage.bid.is_promised and has_bid_however_late(@slots, passage.bid)
      })
      and every slot in old @slots {
        if slot.bid.is_promised { has_bid_however_late(@slots, slot.bid) }
      }
  }

  // So the ship will carry what it was going to, and the returning promises.
  claim if succeeds {
    every number: BidNumber {
      @will_carry(number)
        == ((old self).will_carry(number) or any bid in returning { bid.number == number })
    }
  }

  // A cargo stays under way just if it's the one that was loaded, and only its end changes.
  claim if succeeds {
    if (old @under_way) is some(passage) and loaded == passage.bid.number {
      @under_way == Passage { ..passage, free_at: position.free_at }
    } else {
      @under_way is none
    }
  }

  if not @ship.has_routes_from(position.port) { fail CannotReport.no_route }

  var bids = @bids(), aboard: Passage? = none
  if @under_way is some(passage) {
    if loaded == passage.bid.number {
      aboard = Passage { ..passage, free_at: position.free_at }
    } else {
      bids.insert(0, passage.bid)
    }
  }

  to_load = returning + bids
  revision = replan.revise(@ship, position, to_load) else fail CannotReport.no_route
  proof revision_withdraws_just(@slots, to_load, revision)
  @under_way = aboard
  @position = position
  @slots = revision.slots
  revision.withdrawn
}

// These and the cargo under way are promises that clash with nothing in the plan, or each other.
pub fn Voyage.can_take_back(self, returning: [Bid]) -> Bool {
  if @under_way is some(passage) and not @has_place_for(passage.bid, returning) { return false }
  for at, bid in returning {
    if not @has_place_for(bid, returning[..at]) { return false }
  }

  true
}

fn Voyage.has_place_for(self, bid: Bid, ahead: [Bid]) -> Bool {
  bid.is_promised
    and ahead.all(other => can_go_together(bid, other))
    and @slots.all(slot => can_go_together(bid, slot.bid))
}

fn can_go_together(a: Bid, b: Bid) -> Bool {
  a.number != b.number and not are_alternatives(a.cargo, b.cargo)
}

pub spec fn Voyage.bids_to_load(self, loaded: BidNumber?, returning: [Bid]) -> [Bid] {
  if @under_way is some(passage) and loaded != passage.bid.number {
    returning + [passage.bid] + @bids()
  } else {
    returning + @bids()
  }
}

// Takes a promise out of the plan, and returns the open bids that are withdrawn as a result.
pub fn Voyage.release(edit self, place: Size) -> List<Bid> fails CannotRelease {
  proved require place < @slots.size and @slots[place].bid.is_promised
  claim if fails { identical(self, old self) }
  claim if succeeds {
    replan.accounts_for((old self).bids().without(place), @slots, result)
  }

  claim if succeeds { @is_revision_of((old self).bids().without(place), result) }
  claim if succeeds { withdraws_just(old @slots, @slots, result) }

  // The promise is gone, and no bid joins the plan.
  claim if succeeds {
    every slot in @slots {
      slot.bid.number != (old @slots)[place].bid.number
        and has_bid_however_late(old @slots, slot.bid)
    }
  }

  var bids = @bids()
  _ = bids.remove(place)
  revision = replan.revise(@ship, @position, bids) else fail CannotRelease.no_route
  proof revision_withdraws_just(@slots, bids, revision)
  @slots = revision.slots
  revision.withdrawn
}

// Returns the place of the promise with this number, unless the ship has set out on it.
pub fn Voyage.find_promise(self, number: BidNumber) -> Size? {
  @slots.find_where(slot => slot.bid.number == number and slot.bid.is_promised)
}

// ## Time

// The plan as it will be at `now`, if no message comes first.
pub fn Voyage.as_of(self, now: Moment) -> Voyage {
  var voyage = copy self
  _ = voyage.advance(now)
  voyage
}

// Brings the plan up to `now`, and returns the bids that have expired. The outcome is the same
// whether this is called often or seldom, so it needs no timer.
pub fn Voyage.advance(edit self, now: Moment) -> List<BidNumber> {
  // An open bid is dropped exactly when its time is up.
  claim every slot in @slots { slot.bid.is_promised or slot.bid.is_open(now) }
  claim every slot in old @slots {
    if slot.bid.is_open(now) { has_exact_bid(@slots, slot.bid) }
  }

  claim every slot in @slots { has_exact_bid(old @slots, slot.bid) }

  // It reports just the bids that were open, and are gone.
  claim every slot in old @slots {
    slot.bid.is_promised or has_exact_bid(@slots, slot.bid) or result.has(slot.bid.number)
  }

  claim every number in result { has_open_bid(old @slots, number) }
  claim every slot in @slots { not result.has(slot.bid.number) }

  // A cargo that's newly under way was a promise, and has left the plan.
  claim if @under_way is some(passage) and @under_way != old @under_way {
    passage.bid.is_promised
      and has_exact_bid(old @slots, passage.bid)
      and every slot in @slots { slot.bid.number != passage.bid.number }
  }

  // A promise only leaves by `set_out`.
  claim count_promises(@slots) + Voyage.set_out.calls.size == count_promises(old @slots)

  // The ship sets out when it's time to, and no sooner.
  claim before Voyage.set_out(voyage) { voyage.next_passage().starts_at <= now }
  claim @slots.is_empty() or now < @next_event()
  claim now <= @position.free_at

  var expired = List<BidNumber>()
  while not @slots.is_empty() {
    invariant count_promises(@slots) + Voyage.set_out.calls.size == count_promises(old @slots)

    if now < @next_event() { break }
    if @slots[0].bid.is_promised {
      @set_out()
    } else {
      @wait_until(@next_event())
      expired.push(@drop_open(0))
    }
  }

  @wait_until(now)
  while @slots.find_where(slot => slot.bid.has_expired(now)) is some(place) {
    expired.push(@drop_open(place))
  }

  if @under_way is some(passage) and passage.free_at <= now { @under_way = none }
  expired
}

// When the first bid expires, or the ship has to set out for it if it's a promise.
fn Voyage.next_event(self) -> Moment {
  require not @slots.is_empty()

  if @slots[0].bid.is_promised { @next_passage().starts_at } else { @slots[0].bid.cargo.expires }
}

fn Voyage.next_passage(self) -> Passage {
  proved require not @slots.is_empty()
  claim never panics

  timetable.passage(@ship, @position, @slots[0].bid) else panic("every bid has a route")
}

fn Voyage.set_out(edit self) {
  proved require not @slots.is_empty() and @slots[0].bid.is_promised
  claim @slots == (old @slots)[1..]
  claim @under_way == timetable.passage(@ship, old @position, (old @slots)[0].bid)

  // The ship never starts before it's free, and it always loads by the limit that the plan
  // showed. That's within the cargo's dates, unless a report or a release has made it late.
  claim @under_way is some(passage)
    and passage.bid == (old @slots)[0].bid
    and @position == passage.end()
    and passage.starts_at >= (old @position).free_at
    and passage.bid.cargo.earliest <= passage.loads_at <= passage.bid.last_loading()
    and passage.loads_at <= (old @slots)[0].loads_by

  next = @next_passage()
  _ = @slots.remove(0)
  @position = next.end()
  @under_way = next
}

fn Voyage.wait_until(edit self, time: Moment) {
  proved require @slots.is_empty() or time <= @next_event()

  @position.free_at = max(@position.free_at, time)
}
