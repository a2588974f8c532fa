import ../samples { costs, day }

test "a cargo that's announced again after a loss has a new bid, which an old award can't win" {
  var state = commissioned()
  ore = samples.cargo("ore", :ore, "B", "C", 8, 9)
  expect state.announce(costs, ore, day(1)).number == 1
  expect state.announce(costs, Cargo { ..ore, expires: day(3) }, day(2)).number == 2
  expect state.settle(:award, 1, day(2)) == :expired
  expect state.settle(:award, 2, day(3) - 1ms) == :awarded
}

test "a number is never used again, however many bids come and go" {
  var state = commissioned()
  kept = state.announce(costs, samples.cargo("kept", :ore, "B", "C", 20, 40), day(1))
  ore = samples.cargo("ore", :ore, "B", "C", 8, 9)
  for number in 2..=3_000 {
    expect state.announce(costs, ore, day(1)).number == number
    expect state.settle(:reject, number, day(1)) == :rejected
    expect state.voyage().bids() == [kept]
  }
}

test "a cargo that was delivered long ago isn't promised again" {
  var state = commissioned()
  ore = samples.cargo("ore", :ore, "B", "C", 8, 9)
  _ = state.announce(costs, ore, day(1))
  expect state.settle(:award, 1, day(1)) == :awarded

  expect state.settle(:award, 1, day(500)) == :awarded
  expect state.announce(costs, ore, day(500)).number == 1
  later = Cargo { ..ore, earliest: day(600), latest: day(600), expires: day(501) }
  expect state.announce(costs, later, day(500)) fails :different_terms
  expect state.voyage().slots == []
}

test "only the oldest losses are forgotten, and their awards are still refused" {
  var state = commissioned()
  for number in 1..=max_losses + 1 { losses.record(edit state.losses, number, :rejected) }

  expect state.losses.size() == max_losses
  expect state.settle(:award, 1, day(1)) is none
  expect state.settle(:award, 2, day(1)) == :rejected
}

test "a group stays won after its cargo has left the plan" {
  var state = commissioned()
  ore = Cargo { ..samples.cargo("ore", :ore, "B", "C", 8, 9), group: "g" }
  _ = state.announce(costs, ore, day(1))
  expect state.settle(:award, 1, day(1)) == :awarded

  later = Cargo { ..ore, id: "later", earliest: day(60), latest: day(60), expires: day(51) }
  expect state.announce(costs, later, day(50)) fails :group_won
}

test "an extension can hold up a promise behind it, but not past its dates" {
  var state = with_promises([samples.cargo("won", :coal, "B", "C", 5, 9)])
  ahead = state.announce(costs, samples.cargo("ahead", :coal, "A", "B", 1, 99), day(1))
  expect state.voyage().bids().map(bid => bid.number) == [ahead.number, 1]

  expect state.extend(ahead.number, day(7) + 1ms, day(1)) fails :no_room
  state.extend(ahead.number, day(7), day(1))
  expect state.voyage_at(day(7) - 1ms).under_way is none
  expect state.settle(:award, ahead.number, day(7) - 1ms) == :awarded
  expect state.voyage().passages().last()?.loads_at == day(9) - 1ms
}

test "a bid can be extended until the moment that it expires" {
  var state = commissioned()
  _ = state.announce(costs, samples.cargo("ore", :ore, "B", "C", 8, 9), day(1))
  state.extend(1, day(3), day(2) - 1ms)
  expect state.extend(1, each(day(3), day(4)), day(3)) fails :ended(:expired)
}

test "a bid that an older build saved with fractions of a second is still the same bid" {
  var state = commissioned()
  ore = samples.cargo("ore", :ore, "B", "C", 8, 9)
  saved = Cargo { ..ore, earliest: day(8) + 1ms, latest: day(9) + 999ms, expires: day(2) + 250ms }
  bid = state.announce(costs, saved, day(1))

  expect state.announce(costs, ore, day(1)) == bid
  state.extend(1, day(2), day(1))
  expect state.extend(1, day(2) - 1s, day(1)) fails :earlier

  expect state.settle(:award, 1, day(1)) == :awarded
  expect state.announce(costs, ore, day(500)).number == 1
  expect state.announce(
    costs,
    Cargo { ..ore, latest: day(9) + 1s },
    day(500),
  ) fails :different_terms
}

// ## Late promises

// The grain (1) has to load by day 13, but the holds take ten days to clean, so its late time is
// day 14. After the ore (2), which is open, it would load on day 8.
fn with_late_grain() -> State {
  var state = with_promises([samples.cargo("grain", :grain, "B", "C", 1, 13)])
  expect state.report(none, in_port("A", 3), day(1)) == []
  expect state.announce(costs, samples.cargo("ore", :ore, "A", "B", 1, 9), day(1)).number == 2
  expect state.voyage().bids().map(bid => bid.late_loading) == [none, day(14)]
  state
}

test "an award can bring a late promise within its dates, and it's then held to them" {
  var state = with_late_grain()
  expect state.settle(:award, 2, day(1)) == :awarded

  // Between the two, this would have the grain load on the day after its own.
  between = samples.cargo("between", :grain, "B", "A", 11, 11)
  expect state.announce(costs, between, day(1)) fails :no_room
  expect state.announce(costs, Cargo { ..between, earliest: day(10) }, day(1)).number == 3
}

test "a promise keeps its late time until it's within its dates whichever bids are won" {
  // If the ore is lost, this cleaning has the grain load at the very end of its dates.
  var state = with_late_grain(), faster = samples.ship()
  faster.cleaning_hours.coal.grain = 216
  state.commission(faster, samples.start(), day(1))
  state.extend(2, day(3), day(1))
  expect state.extend(2, day(4), day(1)) fails :no_room

  // This one takes an hour longer.
  state = with_late_grain()
  faster.cleaning_hours.coal.grain = 217
  state.commission(faster, samples.start(), day(1))
  state.extend(2, day(3) + 23h, day(1))
  expect state.voyage().slots[1].loads_by == day(14)
}
