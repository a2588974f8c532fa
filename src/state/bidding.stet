// The requests that make an open bid, end it or give it more time.
part of state

// ## Announcing

// Announcing a cargo again returns its bid, if that's open or was awarded. Otherwise the cargo gets
// a new number, so that a late message about the old bid can't be taken for the new one.
pub fn State.announce(edit self, costs: Costs, cargo: Cargo, now: Moment) -> Bid fails Decline {
  claim if (old self).is_valid() { @is_valid() }
  claim keeps_terms(old self, self) and accounts_for_open_bids(old self, self)
  claim tracks_every_promise(old self, self)

  // It doesn't move the ship, or make a promise late.
  claim @voyage().continues((old self).voyage_at(now))

  // It never awards a bid, or costs the plan one.
  claim identical(@awards, old @awards)
  claim every slot in (old self).voyage_at(now).slots {
    has_bid_maybe_held_to_dates(@slots(), slot.bid)
  }

  // The bid is for this cargo, and it's either awarded already or open in the plan.
  claim if succeeds and (old self).is_valid() {
    result.cargo.to_the_second() == cargo.to_the_second()
      and (@awards.has(result.number) or (result.is_open(now) and has_exact_bid(@slots(), result)))
  }

  // Announcing it again gets the same bid.
  claim every slot in (old self).voyage_at(now).slots {
    if slot.bid.cargo.to_the_second() == cargo.to_the_second() and (old self).is_valid() {
      succeeds and result.has_terms_of(slot.bid)
    }
  }

  // A new cargo gets a bid if it's in time and the plan can take it.
  claim if cargo.expires > now
      and (old self).is_new(cargo, now)
      and (old self).voyage_at(now).can_take(old @next_bid, cargo) {
    succeeds and result.number == old @next_bid
  }

  @advance(now)
  if @live_bid_for(cargo.id) is some(bid) {
    if bid.cargo.to_the_second() != cargo.to_the_second() { fail Decline.different_terms }
    return bid
  }

  if cargo.expires <= now { fail Decline.expired }
  if @has_won_alternative(cargo) { fail Decline.group_won }

  number = @next_bid

  // allow(slow-guard): It reads each number in the plan once, which is little beside saving it.
  bid = @voyage().offer(costs, number, cargo)
  @next_bid += 1
  bid
}

spec fn State.is_new(self, cargo: Cargo, now: Moment) -> Bool {
  (every slot in @voyage_at(now).slots { slot.bid.cargo.id != cargo.id })
    and every number: BidNumber {
      if @awards.row(number) is some(award) { not clash(award.cargo, cargo) }
    }
}

fn State.has_won_alternative(self, cargo: Cargo) -> Bool {
  claim result == any number: BidNumber {
    @awards.row(number) is some(award) and are_alternatives(award.cargo, cargo)
  }

  cargo.group is some(group) and @awards.find(it => it.group, group) is not none
}

fn State.live_bid_for(self, id: Name) -> Bid? {
  if @awards.find(it => it.cargo, id) is some((number, award)) { return award.promise(number) }

  @voyage().slots.first_where(slot => slot.bid.cargo.id == id)?.bid
}

// ## Settling

// The first verdict on a bid decides it, and any later one changes nothing. Returns how the bid
// ended, or none if it isn't known.
pub fn State.settle(edit self, verdict: Verdict, number: BidNumber, now: Moment) -> Outcome? {
  spec is_open = any slot in (old self).voyage().slots {
    slot.bid.number == number and slot.bid.is_open(now)
  }

  claim if (old self).is_valid() { @is_valid() }
  claim keeps_terms(old self, self)
  claim accounts_for_open_bids(old self, self)
  claim tracks_every_promise(old self, self)

  // It doesn't move the ship, or cancel a promise or make it late.
  claim identical(self, old self) or @voyage().continues((old self).voyage_at(now))

  // It ends a bid that was saved as open, or else changes nothing. So each bid's verdicts only use
  // the disk once, however many are sent.
  claim has_open_bid((old self).slots(), number) or identical(self, old self)
  claim not has_open_bid(@slots(), number)

  // An award in time is always accepted.
  claim if verdict is :award and is_open { result == :awarded and @awards.has(number) }

  // A rejection or an expiry in time frees the bid's place.
  claim if verdict is not :award and is_open and (old self).is_valid() {
    result == if verdict is :reject { Outcome.rejected } else { Outcome.expired }
      and every slot in @slots() { slot.bid.number != number }
  }

  // A late or repeated award adds nothing, and nor does any other verdict.
  claim if verdict is not :award or not is_open { identical(@awards, old @awards) }
  claim (result == :awarded) == @awards.has(number)
  claim if verdict is :award and is_open {
    any slot in @voyage().slots { slot.bid.number == number and slot.bid.is_promised }
  }

  // Every other bid that's in time stays open, unless it's an alternative to this one.
  claim every slot in (old self).voyage().slots {
    if slot.bid.is_open(now) and slot.bid.number != number {
      has_exact_bid(@voyage().slots, slot.bid)
        or (verdict is :award and any won in (old self).voyage().slots {
          won.bid.number == number and are_alternatives(slot.bid.cargo, won.bid.cargo)
        })
    }
  }

  if @voyage().find_open(number) is none { return @outcome(number) }

  @advance(now)
  place = @voyage().find_open(number) else return @outcome(number)  // It has just expired.
  match verdict {
    :award => @award(place)
    :reject => @lose(place, :rejected)
    :expire => @lose(place, :expired)
  }

  @outcome(number)
}

fn State.award(edit self, place: Size) {
  proved require place < @voyage().slots.size and not @voyage().slots[place].bid.is_promised
  claim if (old self).is_valid() { @is_valid() }
  claim tracks_every_promise(old self, self)
  claim every slot in @slots() {
    any was in (old self).slots() { comes_from(slot.bid, was.bid) }
  }

  bid = @voyage().slots[place].bid
  @awards.insert(bid.number, Award { cargo: bid.cargo, price: bid.price })
  withdrawn = @voyage().promise(place)
  losses.record_all(edit @losses, withdrawn, :withdrawn)
}

fn State.lose(edit self, place: Size, loss: Loss) {
  proved require place < @voyage().slots.size and not @voyage().slots[place].bid.is_promised
  claim if (old self).is_valid() { @is_valid() }
  claim tracks_every_promise(old self, self)

  number = @voyage().drop_open(place)
  losses.record(edit @losses, number, loss)
}

// ## Extending

// Puts off an open bid's expiry. A repeat changes nothing, not even the time.
pub fn State.extend(edit self, number: BidNumber, expires: Moment, now: Moment) fails CannotExtend {
  spec current = (old self).voyage_at(now)
  spec is_repeat = any slot in (old self).slots() {
    slot.bid.number == number
      and slot.bid.is_open(now)
      and slot.bid.cargo.expires.round_down(1s) <= expires <= slot.bid.cargo.expires
  }

  claim if (old self).is_valid() { @is_valid() }
  claim only_extends(old self, self, now)
  claim only_time_or_release_ends_promises(old self, self, now)
    and tracks_every_promise(old self, self)
  claim identical(@awards, old @awards) and @next_bid == old @next_bid

  // The bid was open, and is now open until the new time.
  claim if succeeds and not is_repeat {
    any slot in (old self).slots() {
      slot.bid.number == number
        and slot.bid.is_open(now)
        and slot.bid.cargo.expires <= expires
        and has_exact_bid(@slots(), slot.bid.with_expiry(expires))
    }
  }

  // It costs the plan no other bid, and sending it again changes nothing.
  claim every slot in (old self).slots() {
    if slot.bid.is_open(now) and slot.bid.number != number { has_exact_bid(@slots(), slot.bid) }
  }

  claim if is_repeat { succeeds and identical(self, old self) }

  // A later time is accepted just if there's room for it. The ship then stays where it is, and
  // every bid keeps its number, price and place.
  claim every place, slot in current.slots {
    if slot.bid.number == number and not slot.bid.is_promised and slot.bid.cargo.expires < expires {
      succeeds == current.can_extend(place, expires)
        and @voyage().continues(current)
        and (fails :no_room or @voyage().bids() == current.bids_with_expiry(place, expires))
    }
  }

  // The plan shows an expiry that an older build saved without its fraction of a second.
  if @open_until(number) is some(until)
      and now < until
      and until.round_down(1s) <= expires <= until {
    return
  }

  @advance(now)
  place = @voyage().find_open(number) else {
    fail if @outcome(number) is some(outcome) {
      CannotExtend.ended(outcome)
    } else {
      CannotExtend.unknown
    }
  }

  if expires < @voyage().slots[place].bid.cargo.expires { fail CannotExtend.earlier }
  @put_off(place, expires)
}

fn State.open_until(self, number: BidNumber) -> Moment? {
  @voyage().slots[try @voyage().find_open(number)].bid.cargo.expires
}

fn State.put_off(edit self, place: Size, expires: Moment) fails CannotExtend {
  proved require place < @voyage().slots.size and not @voyage().slots[place].bid.is_promised
  claim if (old self).is_valid() { @is_valid() }
  claim tracks_every_promise(old self, self)

  @voyage().extend(place, expires)
}
