// The ship's plan: its promises and open bids, in the order that it would carry them. Other modules
// can't write its fields.
import bytes { Bytes }
import json { Json }
import ./cargo { Bid, BidNumber, Cargo, Decline, are_alternatives }
import ./pricing { Costs }
import ./ship { Position, Ship }
import ./timetable { Passage }
import ./worst_case { Slot }

// Far more than a ship can use. Pricing takes time in proportion to the cube of this.
pub const max_bids = 200

pub type Voyage {
  pub readonly ship: Ship,
  // Once the ship has started on a cargo, nothing goes ahead of it.
  pub readonly under_way: Passage? = none,
  pub readonly position: Position,  // This is after the cargo that's under way.
  pub readonly slots: List<Slot> = [],
}

pub Voyage is Json, Bytes

pub fn Voyage.new(ship: Ship, position: Position) -> Voyage { Voyage { ship, position } }

pub fn Voyage.bids(self) -> List<Bid> { @slots.map(slot => slot.bid) }

pub fn Voyage.passages(self) -> List<Passage> {
  timetable.passages(@ship, @position, @bids()) else panic("every promise has a route")
}

pub data CannotRefit {}

// Changes the ship's speeds, distances or other figures, if it can still stand behind every bid.
pub fn Voyage.refit(edit self, ship: Ship) fails CannotRefit {
  @slots = worst_case.fit(ship, @position, @bids()) else fail CannotRefit {}
  @ship = ship
}

// ## Bids

// Adds an open bid for the cargo, and returns it.
pub fn Voyage.offer(edit self, costs: Costs, number: BidNumber, cargo: Cargo) -> Bid fails Decline {
  if cargo.tonnes > @ship.capacity_tonnes { fail Decline.too_heavy }
  if @ship.carriage(cargo) is none { fail Decline.no_route }
  if @slots.size >= max_bids { fail Decline.plan_full }
  if @slots.any(slot => slot.bid.is_promised and are_alternatives(slot.bid.cargo, cargo)) {
    fail Decline.group_won
  }

  bids = @bids()
  quote = pricing.cheapest(@ship, costs, @position, bids, number, cargo) else fail Decline.no_room
  bid = Bid { number, cargo, price: quote.price }
  @slots = worst_case.fit(@ship, @position, pricing.inserted(bids, quote.place, bid))
    else panic("the quoted place fits")
  bid
}

// Returns the place of the open bid with this number.
pub fn Voyage.find_open(self, number: BidNumber) -> Size? {
  @slots.find_where(slot => slot.bid.number == number and not slot.bid.is_promised)
}

// Turns an open bid into a promise, and returns its alternatives, which are withdrawn. There's
// nothing to check, since its slot has kept room for it.
pub fn Voyage.promise(edit self, place: Size) -> List<BidNumber> {
  require place < @slots.size

  var withdrawn = List<BidNumber>(), won = place
  while @find_alternative(won) is some(other) {
    withdrawn.push(@drop_open(other))
    if other < won { won -= 1 }
  }

  @slots[won].bid.is_promised = true
  withdrawn
}

fn Voyage.find_alternative(self, place: Size) -> Size? {
  require place < @slots.size

  for other, slot in @slots {
    if other != place and are_alternatives(slot.bid.cargo, @slots[place].bid.cargo) { return other }
  }

  none
}

pub fn Voyage.drop_open(edit self, place: Size) -> BidNumber {
  require place < @slots.size and not @slots[place].bid.is_promised

  @slots.remove(place).bid.number
}

// ## Time

// Brings the plan up to `now`, and returns the bids that have expired. The outcome is the same
// whether this is called often or seldom, so it needs no timer.
pub fn Voyage.advance(edit self, now: Moment) -> List<BidNumber> {
  var expired = List<BidNumber>()
  while not @slots.is_empty() {
    if @slots[0].bid.is_promised {
      if not @set_out_if_due(now) { break }
    } else {
      expires = @slots[0].bid.cargo.expires
      if now < expires { break }
      @wait_until(expires)
      expired.push(@drop_open(0))
    }
  }

  @wait_until(now)
  while @slots.find_where(slot => slot.bid.has_expired(now)) is some(place) {
    expired.push(@drop_open(place))
  }

  if @under_way is some(passage) and passage.free_at <= now { @under_way = none }
  expired
}

fn Voyage.set_out_if_due(edit self, now: Moment) -> Bool {
  next = timetable.passage(@ship, @position, @slots[0].bid) else panic("every promise has a route")
  if now < next.starts_at { return false }

  _ = @slots.remove(0)
  @position = next.end()
  @under_way = next
  true
}

fn Voyage.wait_until(edit self, time: Moment) { @position.free_at = max(@position.free_at, time) }
