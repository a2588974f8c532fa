// The rules that every change to the saved data has to keep.
part of state

pub State is saved_state.Stored {
  // This runs after every change, and nothing is saved if a rule is broken.
  fn rules(before: State, after: State, edit tx: saved_state.Tx) {
    awards_are_fixed = after.awards.all_changes(before.awards, (number, was, award) => {
      was is none or (award is none and after.losses.get(number) == :released)
    })

    kept_awards = tx.keeps_rule("an award stays as it is, unless it's released", awards_are_fixed)
    proved require kept_awards

    were_open = after.awards.all_changes(before.awards, (number, _, award) => {
      award is none or before.voyage().slots.any(slot => {
        slot.bid.number == number and not slot.bid.is_promised and tx.now < slot.bid.cargo.expires
      })
    })

    kept_in_time = tx.keeps_rule("only an open bid is awarded, before it expires", were_open)
    proved require kept_in_time

    kept_counting = tx.keeps_rule("bid numbers never go back", after.next_bid >= before.next_bid)
    proved require kept_counting

    // These are proved for every change that the server makes, and never run.
    if not tx.skips_proof {
      proved require keeps_terms(before, after) or only_extends(before, after, tx.now)
      proved require only_time_or_release_ends_promises(before, after, tx.now)
      proved require tracks_unreleased_promises(before, after)
      proved require promises_each_award(before, after)
      proved require accounts_for_open_bids(before, after) or only_extends(before, after, tx.now)
      proved require if before.is_valid() { after.is_valid() }
    }
  }
}

spec fn State.slots(self) -> [Slot] {
  if @saved_voyage is some(voyage) { voyage.slots } else { [] }
}

spec fn State.under_way(self) -> Passage? { @saved_voyage?.under_way }

// ## Changes

// Each bid in the plan has an unused number, or else has the cargo and price that it had in the
// plan, under way or as an award.
spec fn keeps_terms(before: State, after: State) -> Bool {
  every slot in after.slots() {
    slot.bid.number >= before.next_bid
      or (any was in before.slots() { comes_from(slot.bid, was.bid) })
      or (before.under_way() is some(passage) and comes_from(slot.bid, passage.bid))
      or before.has_award_for(slot.bid)
  }
}

spec fn State.has_award_for(self, bid: Bid) -> Bool {
  bid.is_promised and @awards.row(bid.number) == Award { cargo: bid.cargo, price: bid.price }
}

spec fn comes_from(bid: Bid, was: Bid) -> Bool {
  bid.number == was.number
    and bid.cargo == was.cargo
    and bid.price == was.price
    and (bid.is_promised or not was.is_promised)
}

// An extension can't meet `keeps_terms` or `accounts_for_open_bids`, so it meets this instead. It
// differs from them in letting a bid that's still open get a later expiry.
spec fn only_extends(before: State, after: State, now: Moment) -> Bool {
  (every slot in after.slots() {
    any was in before.slots() { is_same_or_extended(slot.bid, was.bid, now) }
  })
    and (after.losses.size() >= max_losses or every was in before.slots() {
      was.bid.is_promised
        or after.has_ended(was.bid.number)
        or any slot in after.slots() { is_same_or_extended(slot.bid, was.bid, now) }
    })
}

spec fn is_same_or_extended(bid: Bid, was: Bid, now: Moment) -> Bool {
  bid.is_same_or_held_to_dates(was)
    or (was.is_open(now)
      and was.cargo.expires < bid.cargo.expires
      and bid == was.with_expiry(bid.cargo.expires))
}

// A change leaves the voyage alone, or else takes it as time has left it. So only a release or the
// passing of time takes a promise out of the plan, and `Voyage.advance` says when time does. A
// cargo that's under way stays so, or goes back in the plan.
spec fn only_time_or_release_ends_promises(before: State, after: State, now: Moment) -> Bool {
  was = before.saved_voyage else return true
  voyage = after.saved_voyage else return false
  identical(voyage, was) or carries_unreleased_promises_of(after, was.as_of(now))
}

spec fn carries_unreleased_promises_of(state: State, earlier: Voyage) -> Bool {
  (every slot in earlier.slots {
    not slot.bid.is_promised
      or has_bid_however_late(state.slots(), slot.bid)
      or state.losses.row(slot.bid.number) == :released
  })
    and (state.under_way()?.bid == earlier.under_way?.bid
      or (state.under_way() is none
        and earlier.under_way is some(passage)
        and has_bid_however_late(state.slots(), passage.bid)))
}

// Until it's released, a promise is in the plan, under way or recorded as discharged. So a report
// can always find it.
spec fn tracks_unreleased_promises(before: State, after: State) -> Bool {
  every number: BidNumber {
    if before.tracks_promise(number) {
      after.tracks_promise(number) or after.losses.row(number) == :released
    }
  }
}

// The same with no exception, which is true of any change but a release.
spec fn tracks_every_promise(before: State, after: State) -> Bool {
  every number: BidNumber {
    if before.tracks_promise(number) { after.tracks_promise(number) }
  }
}

spec fn State.tracks_promise(self, number: BidNumber) -> Bool {
  @will_carry(number) or @discharges.row(number) is not none
}

spec fn State.will_carry(self, number: BidNumber) -> Bool {
  @saved_voyage is some(voyage) and voyage.will_carry(number)
}

// A new award is a promise in the plan, with the same cargo and price.
spec fn promises_each_award(before: State, after: State) -> Bool {
  every number: BidNumber {
    if before.awards.row(number) is none and after.awards.row(number) is some(award) {
      has_exact_bid(after.slots(), Bid {
        number,
        cargo: award.cargo,
        price: award.price,
        is_promised: true,
      })
    }
  }
}

// An open bid only leaves the plan with a record of how it ended, though once the table of losses
// is full, that may be the one that's forgotten.
spec fn accounts_for_open_bids(before: State, after: State) -> Bool {
  after.losses.size() >= max_losses or every slot in before.slots() {
    slot.bid.is_promised
      or has_exact_bid(after.slots(), slot.bid)
      or after.has_ended(slot.bid.number)
  }
}

// ## Valid states

// The plan, the tables and the counter agree about every bid.
spec fn State.is_valid(self) -> Bool {
  (every number: BidNumber {
    if @has_ended(number) { number < @next_bid }
  })
    and (every number: BidNumber { @awards.row(number) is none or @losses.row(number) is none })
    and (every slot in @slots() { @agrees_with(slot.bid) })
    and @agrees_with_under_way()
    and @agrees_with_discharges()
    and @has_one_bid_for_each_cargo()
    and @awards_never_clash()
}

pub proof fn new_state_is_valid() { claim State.new().is_valid() }

spec fn State.has_one_bid_for_each_cargo(self) -> Bool {
  every a in @slots() {
    every b in @slots() {
      a.bid.cargo.id != b.bid.cargo.id or a.bid.number == b.bid.number
    }
  }
}

// No cargo or group is awarded twice, and awarding an open bid wouldn't do that either. So the
// unique indexes never refuse an award.
spec fn State.awards_never_clash(self) -> Bool {
  every number: BidNumber {
    if @awards.row(number) is some(award) {
      (every slot in @slots() {
        slot.bid.number == number or not clash(slot.bid.cargo, award.cargo)
      })
        and every other: BidNumber {
          if other != number and @awards.row(other) is some(rival) {
            not clash(rival.cargo, award.cargo)
          }
        }
    }
  }
}

spec fn clash(a: Cargo, b: Cargo) -> Bool {
  a.id == b.id or (a.group is some(group) and b.group is some(other) and group == other)
}

spec fn State.has_ended(self, number: BidNumber) -> Bool {
  @awards.row(number) is not none or @losses.row(number) is not none
}

spec fn State.agrees_with(self, bid: Bid) -> Bool {
  bid.number < @next_bid
    and if bid.is_promised {
      @awards.row(bid.number) == Award { cargo: bid.cargo, price: bid.price }
    } else {
      not @has_ended(bid.number)
    }
}

spec fn State.agrees_with_under_way(self) -> Bool {
  passage = @under_way() else return true
  passage.bid.is_promised
    and @agrees_with(passage.bid)
    and every slot in @slots() { slot.bid.number != passage.bid.number }
}

spec fn State.agrees_with_discharges(self) -> Bool {
  every number: BidNumber {
    if @discharges.row(number) is some(discharge) {
      @awards.row(number)?.cargo.earliest == discharge.earliest and not @will_carry(number)
    }
  }
}
