// The saved data, and what each message does to it. Nothing here waits or reads the clock.
part state_rules

import server/saved_state
import server/store
import ./cargo {
  Bid, BidNumber, CannotExtend, CannotRelease, CannotReport, Cargo, Decline, Loss, Name, Outcome,
  Verdict, are_alternatives,
}
import ./discharges { Discharges, is_premature }
import ./losses { Losses, max_losses }
import ./pricing { Costs }
import ./replan
import ./ship { Position, Ship }
import ./timetable { Passage }
import ./voyage {
  CannotRefit, Voyage, has_exact_bid, has_bid_however_late, has_bid_maybe_held_to_dates,
  has_open_bid,
}
import ./worst_case { Slot }

// The store refuses any change that would award a cargo twice, or two cargoes of a group.
data AwardIndexes { cargo: store.Index<Name>, group: store.Index<Name> }

AwardIndexes is store.Indexes<BidNumber, Award> {
  fn add_keys(edit self, _number: BidNumber, award: Award) {
    @cargo.add_unique(award.cargo.id)
    if award.cargo.group is some(group) { @group.add_unique(group) }
  }
}

data Award { cargo: Cargo, price: Int }

fn Award.promise(self, number: BidNumber) -> Bid {
  Bid { number, cargo: @cargo, price: @price, is_promised: true }
}

// An open bid is only in the voyage. When it ends, it's recorded as an award or a loss.
pub type State {
  saved_voyage: Voyage? = none,
  next_bid: BidNumber = 1,
  awards: store.Table<BidNumber, Award, store.InMemory, AwardIndexes> = store.Table(),
  losses: Losses = store.Table(),
  discharges: Discharges = store.Table(),
  // The limits on memory that the server has started in with too little to spare for a bid, and
  // when (memory.stet).
  tight_limits: store.Table<Int, Moment> = store.Table(),
}

pub State is store.Tables

pub fn State.new() -> State { State {} }

pub const database = saved_state.Database<State>.new()

pub State is saved_state.Stored {
  // This runs after every change, and nothing is saved if a rule is broken.
  fn rules(before: State, after: State, edit tx: saved_state.Tx) {
    awards_are_fixed = after.awards.all_changes(before.awards, (number, was, award) => {
      was is none or (award is none and after.losses.get(number) == :released)
    })

    kept_awards = tx.keeps_rule("an award stays as it is, unless it's released", awards_are_fixed)
    proved require kept_awards

    were_open = after.awards.all_changes(before.awards, (number, _, award) => {
      award is none or before.voyage().slots.any(slot => {
        slot.bid.number == number and not slot.bid.is_promised and tx.now < slot.bid.cargo.expires
      })
    })

    kept_in_time = tx.keeps_rule("only an open bid is awarded, before it expires", were_open)
    proved require kept_in_time

    kept_counting = tx.keeps_rule("bid numbers never go back", after.next_bid >= before.next_bid)
    proved require kept_counting

    // These are proved for every change that the server makes, and never run (state_rules.stet).
    if not tx.skips_proof {
      proved require keeps_terms(before, after) or only_extends(before, after, tx.now)
      proved require only_time_or_release_ends_promises(before, after, tx.now)
      proved require tracks_unreleased_promises(before, after)
      proved require promises_each_award(before, after)
      proved require accounts_for_open_bids(before, after) or only_extends(before, after, tx.now)
      proved require if before.is_valid() { after.is_valid() }
    }
  }
}

pub data Stranded { port: Name }

// Takes up the operator's file. `start` only counts the first time, since after that the plan says
// where the ship is.
pub fn State.commission(edit self, ship: Ship, start: Position, now: Moment)
    fails CannotRefit | Stranded {
  claim if (old self).is_valid() { @is_valid() }
  claim keeps_terms(old self, self) and accounts_for_open_bids(old self, self)
  claim tracks_every_promise(old self, self)
  claim if succeeds { @voyage().ship == ship }

  // The ship is never left in a port that it can't sail from, where it could only decline.
  claim if succeeds { ship.has_routes_from(@voyage().position.port) }

  claim if (old @saved_voyage) is none { @voyage().position == start and @voyage().slots == [] }

  // The plan is left alone, or else it's brought up to date with the old figures and kept whole.
  claim if (old @saved_voyage) is some(was) {
    if was.ship == ship {
      identical(self, old self)
    } else {
      (@voyage().bids() == was.as_of(now).bids_held_to_dates()
          or (fails and @voyage().bids() == was.as_of(now).bids()))
        and @voyage().position == was.as_of(now).position
        and @voyage().under_way == was.as_of(now).under_way
    }
  }

  if @saved_voyage is none {
    @saved_voyage = Voyage(ship, start)
  } else if @voyage().ship != ship {
    @advance(now)  // What the ship has already done, it did at its old speeds.
    @voyage().refit(ship)
  }

  port = @voyage().position.port
  if not ship.has_routes_from(port) { fail Stranded { port } }
}

fn State.voyage(self) -> edit Voyage {
  edit voyage = @saved_voyage else panic("main commissions the ship before it listens")
  voyage
}

pub fn State.ship(self) -> read Ship { @voyage().ship }

pub fn State.plan_size(self) -> Size { @saved_voyage?.slots.size else 0 }

pub fn State.voyage_at(self, now: Moment) -> Voyage { @voyage().as_of(now) }

pub fn State.has_tight_limit(self, bytes: Int) -> Bool { @tight_limits.has(bytes) }

pub fn State.add_tight_limit(edit self, bytes: Int, now: Moment) { @tight_limits.put(bytes, now) }

// Announcing a cargo again returns its bid, if that's open or was awarded. Otherwise the cargo gets
// a new number, so that a late message about the old bid can't be taken for the new one.
pub fn State.announce(edit self, costs: Costs, cargo: Cargo, now: Moment) -> Bid fails Decline {
  claim if (old self).is_valid() { @is_valid() }
  claim keeps_terms(old self, self) and accounts_for_open_bids(old self, self)
  claim tracks_every_promise(old self, self)

  // It doesn't move the ship, or make a promise late.
  claim @voyage().continues((old self).voyage_at(now))

  // It never awards a bid, or costs the plan one.
  claim identical(@awards, old @awards)
  claim every slot in (old self).voyage_at(now).slots {
    has_bid_maybe_held_to_dates(@slots(), slot.bid)
  }

  // The bid is for this cargo, and it's either awarded already or open in the plan.
  claim if succeeds and (old self).is_valid() {
    result.cargo.to_the_second() == cargo.to_the_second()
      and (@awards.has(result.number) or (result.is_open(now) and has_exact_bid(@slots(), result)))
  }

  // Announcing it again gets the same bid.
  claim every slot in (old self).voyage_at(now).slots {
    if slot.bid.cargo.to_the_second() == cargo.to_the_second() and (old self).is_valid() {
      succeeds and result.has_terms_of(slot.bid)
    }
  }

  // A new cargo gets a bid if it's in time and the plan can take it.
  claim if cargo.expires > now
      and (old self).is_new(cargo, now)
      and (old self).voyage_at(now).can_take(old @next_bid, cargo) {
    succeeds and result.number == old @next_bid
  }

  @advance(now)
  if @live_bid_for(cargo.id) is some(bid) {
    if bid.cargo.to_the_second() != cargo.to_the_second() { fail Decline.different_terms }
    return bid
  }

  if cargo.expires <= now { fail Decline.expired }
  if @has_won_alternative(cargo) { fail Decline.group_won }

  number = @next_bid

  // allow(slow-guard): It reads at most `max_bids` numbers, which is little beside the pricing.
  bid = @voyage().offer(costs, number, cargo)
  @next_bid += 1
  bid
}

spec fn State.is_new(self, cargo: Cargo, now: Moment) -> Bool {
  (every slot in @voyage_at(now).slots { slot.bid.cargo.id != cargo.id })
    and every number: BidNumber {
      if @awards.row(number) is some(award) { not clash(award.cargo, cargo) }
    }
}

fn State.has_won_alternative(self, cargo: Cargo) -> Bool {
  claim result == any number: BidNumber {
    @awards.row(number) is some(award) and are_alternatives(award.cargo, cargo)
  }

  cargo.group is some(group) and @awards.find(it => it.group, group) is not none
}

fn State.live_bid_for(self, id: Name) -> Bid? {
  if @awards.find(it => it.cargo, id) is some((number, award)) { return award.promise(number) }

  @voyage().slots.first_where(slot => slot.bid.cargo.id == id)?.bid
}

// The first verdict on a bid decides it, and any later one changes nothing. Returns how the bid
// ended, or none if it isn't known.
pub fn State.settle(edit self, verdict: Verdict, number: BidNumber, now: Moment) -> Outcome? {
  spec is_open = any slot in (old self).voyage().slots {
    slot.bid.number == number and slot.bid.is_open(now)
  }

  claim if (old self).is_valid() { @is_valid() }
  claim keeps_terms(old self, self)
  claim accounts_for_open_bids(old self, self)
  claim tracks_every_promise(old self, self)

  // It doesn't move the ship, or cancel a promise or make it late.
  claim identical(self, old self) or @voyage().continues((old self).voyage_at(now))

  // It ends a bid that was saved as open, or else changes nothing. So each bid's verdicts only use
  // the disk once, however many are sent.
  claim has_open_bid((old self).slots(), number) or identical(self, old self)
  claim not has_open_bid(@slots(), number)

  // An award in time is always accepted.
  claim if verdict is :award and is_open { result == :awarded and @awards.has(number) }

  // A rejection or an expiry in time frees the bid's place.
  claim if verdict is not :award and is_open and (old self).is_valid() {
    result == if verdict is :reject { Outcome.rejected } else { Outcome.expired }
      and every slot in @slots() { slot.bid.number != number }
  }

  // A late or repeated award adds nothing, and nor does any other verdict.
  claim if verdict is not :award or not is_open { identical(@awards, old @awards) }
  claim (result == :awarded) == @awards.has(number)
  claim if verdict is :award and is_open {
    any slot in @voyage().slots { slot.bid.number == number and slot.bid.is_promised }
  }

  // Every other bid that's in time stays open, unless it's an alternative to this one.
  claim every slot in (old self).voyage().slots {
    if slot.bid.is_open(now) and slot.bid.number != number {
      has_exact_bid(@voyage().slots, slot.bid)
        or (verdict is :award and any won in (old self).voyage().slots {
          won.bid.number == number and are_alternatives(slot.bid.cargo, won.bid.cargo)
        })
    }
  }

  if @voyage().find_open(number) is none { return @outcome(number) }

  @advance(now)
  place = @voyage().find_open(number) else return @outcome(number)  // It has just expired.
  match verdict {
    :award => @award(place)
    :reject => @lose(place, :rejected)
    :expire => @lose(place, :expired)
  }

  @outcome(number)
}

// Puts off an open bid's expiry. A repeat changes nothing, not even the time.
pub fn State.extend(edit self, number: BidNumber, expires: Moment, now: Moment) fails CannotExtend {
  spec current = (old self).voyage_at(now)
  spec is_repeat = any slot in (old self).slots() {
    slot.bid.number == number
      and slot.bid.is_open(now)
      and slot.bid.cargo.expires.round_down(1s) <= expires <= slot.bid.cargo.expires
  }

  claim if (old self).is_valid() { @is_valid() }
  claim only_extends(old self, self, now)
  claim only_time_or_release_ends_promises(old self, self, now)
    and tracks_every_promise(old self, self)
  claim identical(@awards, old @awards) and @next_bid == old @next_bid

  // The bid was open, and is now open until the new time.
  claim if succeeds and not is_repeat {
    any slot in (old self).slots() {
      slot.bid.number == number
        and slot.bid.is_open(now)
        and slot.bid.cargo.expires <= expires
        and has_exact_bid(@slots(), slot.bid.with_expiry(expires))
    }
  }

  // It costs the plan no other bid, and sending it again changes nothing.
  claim every slot in (old self).slots() {
    if slot.bid.is_open(now) and slot.bid.number != number { has_exact_bid(@slots(), slot.bid) }
  }

  claim if is_repeat { succeeds and identical(self, old self) }

  // A later time is accepted just if there's room for it. The ship then stays where it is, and
  // every bid keeps its number, price and place.
  claim every place, slot in current.slots {
    if slot.bid.number == number and not slot.bid.is_promised and slot.bid.cargo.expires < expires {
      succeeds == current.can_extend(place, expires)
        and @voyage().continues(current)
        and (fails :no_room or @voyage().bids() == current.bids_with_expiry(place, expires))
    }
  }

  // The plan shows an expiry that an older build saved without its fraction of a second.
  if @open_until(number) is some(until)
      and now < until
      and until.round_down(1s) <= expires <= until {
    return
  }

  @advance(now)
  place = @voyage().find_open(number) else {
    fail if @outcome(number) is some(outcome) {
      CannotExtend.ended(outcome)
    } else {
      CannotExtend.unknown
    }
  }

  if expires < @voyage().slots[place].bid.cargo.expires { fail CannotExtend.earlier }
  @put_off(place, expires)
}

fn State.open_until(self, number: BidNumber) -> Moment? {
  @voyage().slots[try @voyage().find_open(number)].bid.cargo.expires
}

// Takes the ship to be next free at `position`, with `loaded` as the last cargo that it loaded.
// Returns the open bids that are withdrawn as a result.
pub fn State.report(edit self, loaded: BidNumber?, position: Position, now: Moment) -> List<Bid>
    fails CannotReport {
  claim if (old self).is_valid() { @is_valid() }
  claim keeps_terms(old self, self)
  claim only_time_or_release_ends_promises(old self, self, now)
    and tracks_every_promise(old self, self)
  claim accounts_for_open_bids(old self, self)

  // It cancels no promise, and leaves the ship where it was told.
  claim identical(@awards, old @awards)
  claim if succeeds {
    @voyage().position
      == Position { ..position, free_at: max(position.free_at, now.round_down(1s)) }
  }

  claim if loaded is some(number) and succeeds {
    @awards.has(number) and (old self).voyage_at(now).find_promise(number) is none
  }

  // No cargo is taken to be discharged by its first loading time.
  claim if loaded is some(number) and succeeds {
    @awards.row(number) is some(award) and award.cargo.earliest < @voyage().position.free_at
  }

  // A promise that can't have been loaded yet only stays discharged if it, or a later one, is
  // named.
  claim if succeeds and (old self).is_valid() and not @is_aboard(loaded) {
    every number: BidNumber { not is_premature(@discharges, number, loaded, now) }
  }

  // The plan is told which cargo was loaded, and can always take back another.
  claim before Voyage.report(voyage, told, _, returning) {
    told == loaded and (voyage.can_take_back(returning) or not (old self).is_valid())
  }

  @advance(now)
  free_at = max(position.free_at, now.round_down(1s))
  if loaded is some(number) {
    award = @awards.get(number) else fail CannotReport.not_started
    if @voyage().find_promise(number) is not none { fail CannotReport.not_started }
    if free_at <= award.cargo.earliest { fail CannotReport.too_soon }
  }

  @relocate(loaded, Position { ..position, free_at }, @returning(loaded, now))
}

// The promises that a report takes back from among those that the plan counts as discharged.
fn State.returning(self, loaded: BidNumber?, now: Moment) -> List<Bid> {
  claim replan.are_distinct(result)
  claim every bid in result {
    @has_award_for(bid) and @discharges.row(bid.number) is not none
  }

  claim @is_aboard(loaded) or every number: BidNumber {
    if is_premature(@discharges, number, loaded, now) {
      any bid in result { bid.number == number }
    }
  }

  if @is_aboard(loaded) { return [] }
  discharges.to_take_back(@discharges, loaded, now).map(number => {
    (@awards.get(number) else panic("only an award is discharged")).promise(number)
  })
}

fn State.is_aboard(self, loaded: BidNumber?) -> Bool {
  @voyage().under_way is some(passage) and loaded == passage.bid.number
}

// Hands a promise back to the fleet, and returns the open bids that are withdrawn as a result.
pub fn State.release(edit self, number: BidNumber, now: Moment) -> List<Bid> fails CannotRelease {
  claim if (old self).is_valid() { @is_valid() }
  claim keeps_terms(old self, self)
  claim only_time_or_release_ends_promises(old self, self, now)
    and tracks_unreleased_promises(old self, self)
  claim accounts_for_open_bids(old self, self)

  // It cancels this promise and no other, and never one that the ship has set out on.
  claim @awards.differs_only_at(old @awards, number)
  claim if fails or (old self).voyage_at(now).find_promise(number) is none {
    identical(@awards, old @awards)
  }

  claim if succeeds and (old self).is_valid() {
    @outcome(number) == :released and every slot in @slots() { slot.bid.number != number }
  }

  // One that's accepted gives up an award, or else changes nothing. So a repeat doesn't use the
  // disk.
  claim if succeeds and (old self).is_valid() and not (old @awards).has(number) {
    identical(self, old self)
  }

  // A promise is only refused for want of a route.
  claim if (old self).voyage_at(now).find_promise(number) is not none {
    succeeds or fails :no_route
  }

  if @outcome(number) == :released { return [] }

  @advance(now)
  place = @voyage().find_promise(number) else fail @why_not_releasable(number)
  @hand_back(place)
}

// This is for a number that isn't among the plan's promises.
fn State.why_not_releasable(self, number: BidNumber) -> CannotRelease {
  if @awards.has(number) { return :started }
  if @losses.get(number) is some(loss) { return :lost(loss) }
  if @voyage().find_open(number) is none { :unknown } else { :open }
}

fn State.outcome(self, number: BidNumber) -> Outcome? {
  if @awards.has(number) { :awarded } else { @losses.get(number) }
}

fn State.award(edit self, place: Size) {
  proved require place < @voyage().slots.size and not @voyage().slots[place].bid.is_promised
  claim if (old self).is_valid() { @is_valid() }
  claim tracks_every_promise(old self, self)
  claim every slot in @slots() {
    any was in (old self).slots() { comes_from(slot.bid, was.bid) }
  }

  bid = @voyage().slots[place].bid
  @awards.insert(bid.number, Award { cargo: bid.cargo, price: bid.price })
  withdrawn = @voyage().promise(place)
  losses.record_all(edit @losses, withdrawn, :withdrawn)
}

fn State.lose(edit self, place: Size, loss: Loss) {
  proved require place < @voyage().slots.size and not @voyage().slots[place].bid.is_promised
  claim if (old self).is_valid() { @is_valid() }
  claim tracks_every_promise(old self, self)

  number = @voyage().drop_open(place)
  losses.record(edit @losses, number, loss)
}

fn State.put_off(edit self, place: Size, expires: Moment) fails CannotExtend {
  proved require place < @voyage().slots.size and not @voyage().slots[place].bid.is_promised
  claim if (old self).is_valid() { @is_valid() }
  claim tracks_every_promise(old self, self)

  @voyage().extend(place, expires)
}

fn State.relocate(edit self, loaded: BidNumber?, position: Position, returning: [Bid]) -> List<Bid>
    fails CannotReport {
  proved require every bid in returning { @has_award_for(bid) }
  claim if (old self).is_valid() { @is_valid() }
  claim keeps_terms(old self, self)
  claim accounts_for_open_bids(old self, self)
  claim carries_unreleased_promises_of(self, (old self).voyage())
  claim tracks_every_promise(old self, self)
  claim if succeeds {
    @is_aboard(loaded) == (old self).is_aboard(loaded)
      and (every bid in returning { @discharges.row(bid.number) is none })
      and every number: BidNumber {
        @discharges.row(number) == (old @discharges).row(number)
          or any bid in returning { bid.number == number }
      }
  }

  withdrawn = @voyage().report(loaded, position, returning)
  discharges.forget(edit @discharges, returning)
  losses.record_all(edit @losses, numbers_of(withdrawn), :withdrawn)
  prove every slot in (old self).slots() {
    slot.bid.is_promised or has_exact_bid(@slots(), slot.bid) or withdrawn.has(slot.bid)
  }

  prove every lost in withdrawn {
    not lost.is_promised and has_exact_bid((old self).slots(), lost)
  }

  prove every slot in @slots() {
    has_bid_however_late((old self).slots(), slot.bid)
      or ((old self).under_way() is some(passage) and slot.bid.has_terms_of(passage.bid))
      or any bid in returning { slot.bid.has_terms_of(bid) }
  }

  prove every slot in @slots() {
    every lost in withdrawn { lost.number != slot.bid.number }
  }

  prove if (old self).is_valid() {
    every slot in @slots() { @agrees_with(slot.bid) }
  }

  prove every bid in returning { @will_carry(bid.number) }
  prove every number: BidNumber {
    if (old self).will_carry(number) { @will_carry(number) }
  }

  prove every number: BidNumber {
    if @will_carry(number) {
      (old self).will_carry(number) or any bid in returning { bid.number == number }
    }
  }

  prove if (old self).is_valid() { @agrees_with_discharges() }
  prove if (old self).is_valid() {
    every slot in @slots() {
      @has_award_for(slot.bid) or has_bid_however_late((old self).slots(), slot.bid)
    }
  }

  prove if (old self).is_valid() { @awards_never_clash() }
  prove if (old self).is_valid() { @has_one_bid_for_each_cargo() }

  withdrawn
}

fn State.hand_back(edit self, place: Size) -> List<Bid> fails CannotRelease {
  proved require place < @voyage().slots.size and @voyage().slots[place].bid.is_promised
  claim if (old self).is_valid() { @is_valid() }
  claim keeps_terms(old self, self)
  claim accounts_for_open_bids(old self, self)
  claim carries_unreleased_promises_of(self, (old self).voyage())
  claim tracks_unreleased_promises(old self, self)

  number = @voyage().slots[place].bid.number
  withdrawn = @voyage().release(place)
  losses.record_all(edit @losses, numbers_of(withdrawn), :withdrawn)
  @awards.remove(number)
  losses.record(edit @losses, number, :released)  // This comes last, so that a full table keeps it.
  prove every slot in (old self).slots() {
    slot.bid.is_promised or has_exact_bid(@slots(), slot.bid) or withdrawn.has(slot.bid)
  }

  prove every lost in withdrawn {
    not lost.is_promised and has_exact_bid((old self).slots(), lost)
  }

  prove every slot in @slots() {
    slot.bid.number != number and has_bid_however_late((old self).slots(), slot.bid)
  }

  prove every slot in @slots() {
    every lost in withdrawn { lost.number != slot.bid.number }
  }

  prove if (old self).is_valid() {
    every slot in @slots() { @agrees_with(slot.bid) }
  }

  withdrawn
}

fn numbers_of(bids: [Bid]) -> List<BidNumber> {
  claim every bid in bids { result.has(bid.number) }
  claim every number in result {
    any bid in bids { bid.number == number }
  }

  bids.map(bid => bid.number)
}

fn State.advance(edit self, now: Moment) {
  claim if (old self).is_valid() { @is_valid() }
  claim identical(@voyage(), (old self).voyage_at(now))
  claim accounts_for_open_bids(old self, self)
  claim tracks_every_promise(old self, self)

  to_carry = @voyage().to_carry()
  expired = @voyage().advance(now)
  losses.record_all(edit @losses, expired, :expired)
  discharges.record(edit @discharges, to_carry.filter(bid => not @voyage().will_carry(bid.number)))
}
