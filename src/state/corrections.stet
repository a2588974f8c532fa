// Reports and releases. Each has the plan worked out again, which may withdraw open bids.
part of state

// ## Reporting

// Takes the ship to be next free at `position`, with `loaded` as the last cargo that it loaded.
// Returns the open bids that are withdrawn as a result.
pub fn State.report(edit self, loaded: BidNumber?, position: Position, now: Moment) -> List<Bid>
    fails CannotReport {
  claim if (old self).is_valid() { @is_valid() }
  claim keeps_terms(old self, self)
  claim only_time_or_release_ends_promises(old self, self, now)
    and tracks_every_promise(old self, self)
  claim accounts_for_open_bids(old self, self)

  // It cancels no promise, and leaves the ship where it was told.
  claim identical(@awards, old @awards)
  claim if succeeds {
    @voyage().position
      == Position { ..position, free_at: max(position.free_at, now.round_down(1s)) }
  }

  claim if loaded is some(number) and succeeds {
    @awards.has(number) and (old self).voyage_at(now).find_promise(number) is none
  }

  // No cargo is taken to be discharged by its first loading time.
  claim if loaded is some(number) and succeeds {
    @awards.row(number) is some(award) and award.cargo.earliest < @voyage().position.free_at
  }

  // A promise that can't have been loaded yet only stays discharged if it, or a later one, is
  // named.
  claim if succeeds and (old self).is_valid() and not @is_aboard(loaded) {
    every number: BidNumber { not is_premature(@discharges, number, loaded, now) }
  }

  // The plan is told which cargo was loaded, and can always take back another.
  claim before Voyage.report(voyage, told, _, returning) {
    told == loaded and (voyage.can_take_back(returning) or not (old self).is_valid())
  }

  @advance(now)

  // The clock's fraction of a second could make a cargo late in the last second of its dates.
  free_at = max(position.free_at, now.round_down(1s))
  if loaded is some(number) {
    award = @awards.get(number) else fail CannotReport.not_started
    if @voyage().find_promise(number) is not none { fail CannotReport.not_started }
    if free_at <= award.cargo.earliest { fail CannotReport.too_soon }
  }

  @relocate(loaded, Position { ..position, free_at }, @returning(loaded, now))
}

// The promises that a report takes back from among those that the plan counts as discharged.
fn State.returning(self, loaded: BidNumber?, now: Moment) -> List<Bid> {
  claim replan.are_distinct(result)
  claim every bid in result {
    @has_award_for(bid) and @discharges.row(bid.number) is not none
  }

  claim @is_aboard(loaded) or every number: BidNumber {
    if is_premature(@discharges, number, loaded, now) {
      any bid in result { bid.number == number }
    }
  }

  if @is_aboard(loaded) { return [] }
  discharges.to_take_back(@discharges, loaded, now).map(number => {
    (@awards.get(number) else panic("only an award is discharged")).promise(number)
  })
}

fn State.is_aboard(self, loaded: BidNumber?) -> Bool {
  @voyage().under_way is some(passage) and loaded == passage.bid.number
}

fn State.relocate(edit self, loaded: BidNumber?, position: Position, returning: [Bid]) -> List<Bid>
    fails CannotReport {
  proved require every bid in returning { @has_award_for(bid) }
  claim if (old self).is_valid() { @is_valid() }
  claim keeps_terms(old self, self)
  claim accounts_for_open_bids(old self, self)
  claim carries_unreleased_promises_of(self, (old self).voyage())
  claim tracks_every_promise(old self, self)
  claim if succeeds {
    @is_aboard(loaded) == (old self).is_aboard(loaded)
      and (every bid in returning { @discharges.row(bid.number) is none })
      and every number: BidNumber {
        @discharges.row(number) == (old @discharges).row(number)
          or any bid in returning { bid.number == number }
      }
  }

  // allow(slow-guard): `report` proves `can_take_back` for a valid state, but nothing checks that
  // an older build's data is valid. So the guard stays, and costs little beside the replanning.
  withdrawn = @voyage().report(loaded, position, returning)
  discharges.forget(edit @discharges, returning)
  losses.record_all(edit @losses, numbers_of(withdrawn), :withdrawn)

  // A bid that's new to the plan has an award, and no two awards clash. So no cargo gets two bids.
  prove if (old self).is_valid() {
    every slot in @slots() {
      @has_award_for(slot.bid) or has_bid_however_late((old self).slots(), slot.bid)
    }
  }

  withdrawn
}

// ## Releasing

// Hands a promise back to the fleet, and returns the open bids that are withdrawn as a result.
pub fn State.release(edit self, number: BidNumber, now: Moment) -> List<Bid> fails CannotRelease {
  claim if (old self).is_valid() { @is_valid() }
  claim keeps_terms(old self, self)
  claim only_time_or_release_ends_promises(old self, self, now)
    and tracks_unreleased_promises(old self, self)
  claim accounts_for_open_bids(old self, self)

  // It cancels this promise and no other, and never one that the ship has set out on.
  claim @awards.differs_only_at(old @awards, number)
  claim if fails or (old self).voyage_at(now).find_promise(number) is none {
    identical(@awards, old @awards)
  }

  claim if succeeds and (old self).is_valid() {
    @outcome(number) == :released and every slot in @slots() { slot.bid.number != number }
  }

  // One that's accepted gives up an award, or else changes nothing. So a repeat doesn't use the
  // disk.
  claim if succeeds and (old self).is_valid() and not (old @awards).has(number) {
    identical(self, old self)
  }

  // A promise is only refused for want of a route.
  claim if (old self).voyage_at(now).find_promise(number) is not none {
    succeeds or fails :no_route
  }

  if @outcome(number) == :released { return [] }

  @advance(now)
  place = @voyage().find_promise(number) else fail @why_not_releasable(number)
  @hand_back(place)
}

// This is for a number that isn't among the plan's promises.
fn State.why_not_releasable(self, number: BidNumber) -> CannotRelease {
  if @awards.has(number) { return :started }
  if @losses.get(number) is some(loss) { return :lost(loss) }
  if @voyage().find_open(number) is none { :unknown } else { :open }
}

fn State.hand_back(edit self, place: Size) -> List<Bid> fails CannotRelease {
  proved require place < @voyage().slots.size and @voyage().slots[place].bid.is_promised
  claim if (old self).is_valid() { @is_valid() }
  claim keeps_terms(old self, self)
  claim accounts_for_open_bids(old self, self)
  claim carries_unreleased_promises_of(self, (old self).voyage())
  claim tracks_unreleased_promises(old self, self)

  number = @voyage().slots[place].bid.number
  withdrawn = @voyage().release(place)
  losses.record_all(edit @losses, numbers_of(withdrawn), :withdrawn)
  @awards.remove(number)
  losses.record(edit @losses, number, :released)  // This comes last, so that a full table keeps it.
  withdrawn
}

// ## Withdrawing

fn numbers_of(bids: [Bid]) -> List<BidNumber> {
  claim every bid in bids { result.has(bid.number) }
  claim every number in result {
    any bid in bids { bid.number == number }
  }

  bids.map(bid => bid.number)
}
