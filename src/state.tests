import server/saved_state { fake_tx, run_rules }
import ./discharges { Discharge }
import ./samples { costs, day }

fn commissioned() -> State {
  var state = State()
  state.commission(samples.ship(), samples.start(), day(1))
  state
}

test "a cargo that's announced again after a loss has a new bid, which an old award can't win" {
  var state = commissioned()
  ore = samples.cargo("ore", :ore, "B", "C", 8, 9)
  expect state.announce(costs, ore, day(1)).number == 1
  expect state.announce(costs, Cargo { ..ore, expires: day(3) }, day(2)).number == 2
  expect state.settle(:award, 1, day(2)) == :expired
  expect state.settle(:award, 2, day(3) - 1ms) == :awarded
}

test "a number is never used again, however many bids come and go" {
  var state = commissioned()
  kept = state.announce(costs, samples.cargo("kept", :ore, "B", "C", 20, 40), day(1))
  ore = samples.cargo("ore", :ore, "B", "C", 8, 9)
  for number in 2..=3_000 {
    expect state.announce(costs, ore, day(1)).number == number
    expect state.settle(:reject, number, day(1)) == :rejected
    expect state.voyage().bids() == [kept]
  }
}

test "a cargo that was delivered long ago isn't promised again" {
  var state = commissioned()
  ore = samples.cargo("ore", :ore, "B", "C", 8, 9)
  _ = state.announce(costs, ore, day(1))
  expect state.settle(:award, 1, day(1)) == :awarded

  expect state.settle(:award, 1, day(500)) == :awarded
  expect state.announce(costs, ore, day(500)).number == 1
  later = Cargo { ..ore, earliest: day(600), latest: day(600), expires: day(501) }
  expect state.announce(costs, later, day(500)) fails :different_terms
  expect state.voyage().slots == []
}

test "only the oldest losses are forgotten, and their awards are still refused" {
  var state = commissioned()
  for number in 1..=max_losses + 1 { losses.record(edit state.losses, number, :rejected) }

  expect state.losses.size() == max_losses
  expect state.settle(:award, 1, day(1)) is none
  expect state.settle(:award, 2, day(1)) == :rejected
}

test "a group stays won after its cargo has left the plan" {
  var state = commissioned()
  ore = Cargo { ..samples.cargo("ore", :ore, "B", "C", 8, 9), group: "g" }
  _ = state.announce(costs, ore, day(1))
  expect state.settle(:award, 1, day(1)) == :awarded

  later = Cargo { ..ore, id: "later", earliest: day(60), latest: day(60), expires: day(51) }
  expect state.announce(costs, later, day(50)) fails :group_won
}

test "new figures don't change what the ship has already set out on" {
  var state = commissioned()
  _ = state.announce(costs, samples.cargo("ore", :ore, "B", "C", 10, 12), day(1))
  expect state.settle(:award, 1, day(1)) == :awarded

  state.commission(Ship { ..samples.ship(), laden_knots: 5 }, samples.start(), day(9))
  expect state.voyage_at(day(9)).under_way?.free_at == day(13)
}

test "an open bid stands in the way of new figures until it expires" {
  var state = commissioned()
  _ = state.announce(costs, samples.cargo("first", :coal, "A", "B", 5, 6), day(1))
  _ = state.announce(costs, samples.cargo("second", :coal, "B", "C", 8, 8), day(1))

  slow = Ship { ..samples.ship(), laden_knots: 1 }
  expect state.commission(slow, samples.start(), day(2) - 1ms) fails CannotRefit {}
  expect state.voyage().bids().size == 2 and state.voyage().ship == samples.ship()

  state.commission(slow, samples.start(), day(2))
  expect state.voyage().ship == slow and state.settle(:award, 2, day(2)) == :expired
}

test "a port can be taken off the chart unless the ship is there or the plan needs it" {
  var state = commissioned()
  _ = state.announce(costs, samples.cargo("ore", :ore, "B", "C", 10, 12), day(1))

  // The ship is at A. If it wins the bid, it sets out on day 8, and is free at C on day 13.
  (verdict, today, needed) = each(
    (Verdict.reject, 1, "A"),
    (Verdict.award, 7, "ABC"),
    (Verdict.award, 8, "C"),
    (Verdict.award, 20, "C"),
  )
  _ = state.settle(verdict, 1, day(1))

  dropped: Name = each("A", "B", "C", "D")
  start = Position { ..samples.start(), port: each("A", "B", "Nowhere") }
  var is_taken_up = true
  state.commission(samples.ship_without(dropped), start, day(today)) catch _ { is_taken_up = false }
  expect is_taken_up == not needed.contains(dropped)
}

// The cargoes are announced and awarded in turn, on day 1.
fn with_promises(cargoes: [Cargo]) -> State {
  var state = commissioned()
  for cargo in cargoes {
    bid = state.announce(costs, cargo, day(1))
    expect state.settle(:award, bid.number, day(1)) == :awarded
  }

  state
}

test "a release can make another promise late, and withdraw the bids behind that" {
  ore = samples.cargo("ore", :ore, "A", "B", 3, 9)
  var state = with_promises([ore, samples.cargo("grain", :grain, "B", "C", 1, 11)])
  behind = state.announce(costs, samples.cargo("behind", :grain, "C", "D", 9, 14), day(1))

  // Without the ore, the holds take ten days to clean for the grain.
  expect state.release(1, day(1)) == [behind]
  expect state.voyage().bids().map(bid => bid.late_loading) == [day(12)]
  expect state.release(1, day(1)) == []
  expect state.release(3, day(1)) fails :lost(:withdrawn)
  expect state.voyage_at(day(2)).under_way?.loads_at == day(12)
}

test "a promise isn't released if another could only be reached by way of it" {
  to_c = samples.cargo("first", :coal, "B", "C", 5, 99)
  var state = with_promises([to_c, samples.cargo("second", :coal, "D", "C", 5, 99)])
  expect state.release(1, day(1)) fails :no_route
  expect state.release(2, day(1)) == []
  expect state.release(1, day(1)) == []
}

test "a release is recorded even when the table of losses is full" {
  ore = samples.cargo("ore", :ore, "A", "B", 3, 9)
  var state = with_promises([ore, samples.cargo("grain", :grain, "B", "C", 1, 11)])
  for number in 3..max_losses + 3 { losses.record(edit state.losses, number, :rejected) }

  state.next_bid = max_losses + 3
  behind = state.announce(costs, samples.cargo("behind", :grain, "C", "D", 9, 14), day(1))
  expect state.release(1, day(1)) == [behind]
  expect state.outcome(1) == :released and state.outcome(behind.number) == :withdrawn
}

fn in_port(port: Name, free_day: Int) -> Position {
  Position { ..samples.start(), port, free_at: day(free_day) }
}

// The ship sets out on day 8, loads on day 10, and is free at C on day 13.
fn with_ore() -> State {
  with_promises([samples.cargo("ore", :ore, "B", "C", 10, 12)])
}

test "a reported time that has passed counts as now" {
  var loaded = with_ore(), not_loaded = with_ore()
  expect loaded.report(1, in_port("D", 1), day(11)) == []
  expect loaded.voyage_at(day(11)).under_way is none
  expect loaded.voyage().position == in_port("D", 11)

  // The cargo goes back in the plan, and it's already time to set out on it.
  expect not_loaded.report(none, in_port("A", 1), day(11)) == []
  expect not_loaded.voyage_at(day(11)).under_way?.loads_at == day(13)
  expect not_loaded.release(1, day(11)) fails :started
}

test "a cargo that the plan counts as discharged doesn't return once it could have been loaded" {
  var state = with_ore()
  now = each(day(13) - 1ms, day(13))
  expect state.report(none, in_port("A", 20), now) == []
  expect state.voyage().slots.is_empty() == (now == day(13))
}

test "only a promise that the ship has set out on can have been loaded" {
  var state = with_ore()
  for id in ["released", "open"] {
    _ = state.announce(costs, samples.cargo(id, :ore, "C", "B", 30, 60), day(1))
  }

  expect state.settle(:award, 2, day(1)) == :awarded
  expect state.release(2, day(1)) == []
  expect state.report(each(1, 2, 3, 4), in_port(each("A", "Nowhere"), 5), day(1)) fails :not_started
}

test "a report is refused if the cargo that would return is out of reach" {
  var state = with_ore()
  expect state.report(none, in_port("D", 9), day(9)) fails :no_route

  state.commission(Ship { ..samples.ship(), capacity_tonnes: 1 }, samples.start(), day(9))
  expect state.report(none, in_port("A", 9), day(9)) fails :no_route
  expect state.report(1, in_port("D", 14), day(9)) == []
}

test "new figures are taken up unless they make a late promise later" {
  var state = with_ore()
  expect state.report(none, in_port("A", 20), day(1)) == []
  expect state.commission(
    Ship { ..samples.ship(), empty_knots: 9 },
    samples.start(),
    day(1),
  ) fails CannotRefit {}

  state.commission(Ship { ..samples.ship(), empty_knots: 20 }, samples.start(), day(1))
  expect state.voyage().slots[0].loads_by == day(21) + 12h
  state.commission(samples.ship(), samples.start(), day(1))
  expect state.voyage().slots[0].loads_by == day(22)
}

test "a cargo returns to a full plan, and costs it no bid" {
  set_time_limit(120s)
  var state = with_ore()
  for index in 0..voyage.max_bids {
    cargo = samples.cargo("c{index}", :ore, "C", "B", 20 + 5 * index, 20 + 5 * index)
    bid = state.announce(costs, Cargo { ..cargo, expires: day(10) }, day(9))
    expect state.settle(:award, bid.number, day(9)) == :awarded
  }

  expect state.report(none, in_port("A", 10), day(9)) == []
  expect state.voyage().slots.size == 201 and state.voyage().slots[0].bid.number == 1
  extra = Cargo { ..samples.cargo("extra", :ore, "C", "B", 5_000, 5_000), expires: day(10) }
  expect state.announce(costs, extra, day(9)) fails :plan_full
}

test "the store only lets an award go if it's recorded as released" {
  awarded = with_promises([samples.cargo("ore", :ore, "B", "C", 8, 9)])
  loss: Loss = each(:released, :rejected, :expired, :withdrawn)
  var after = copy awarded
  after.awards.remove(1)
  losses.record(edit after.losses, 1, loss)
  expect keeps_rules(awarded, after, day(1)) == (loss is :released)
}

test "the store refuses a late award, and the loss of an award" {
  var open = commissioned()
  _ = open.announce(costs, samples.cargo("ore", :ore, "B", "C", 8, 9), day(1))
  var awarded = copy open
  expect awarded.settle(:award, 1, day(1)) == :awarded

  expect keeps_rules(open, awarded, day(2) - 1ms)
  expect not keeps_rules(open, awarded, day(2))
  expect not keeps_rules(commissioned(), awarded, day(1))
  expect not keeps_rules(awarded, open, day(1))
}

test "the store refuses to count bids from an earlier number" {
  expect keeps_rules(State { next_bid: 7 }, State { next_bid: 8 }, day(1))
  expect not keeps_rules(State { next_bid: 7 }, State { next_bid: 6 }, day(1))
}

fn keeps_rules(before: State, after: State, now: Moment) -> Bool {
  var tx = fake_tx("", now)
  run_rules(before, after, edit tx)
  tx.broken_rule is none
}

test "an extension can hold up a promise behind it, but not past its dates" {
  var state = with_promises([samples.cargo("won", :coal, "B", "C", 5, 9)])
  ahead = state.announce(costs, samples.cargo("ahead", :coal, "A", "B", 1, 99), day(1))
  expect state.voyage().bids().map(bid => bid.number) == [ahead.number, 1]

  expect state.extend(ahead.number, day(7) + 1ms, day(1)) fails :no_room
  state.extend(ahead.number, day(7), day(1))
  expect state.voyage_at(day(7) - 1ms).under_way is none
  expect state.settle(:award, ahead.number, day(7) - 1ms) == :awarded
  expect state.voyage().passages().last()?.loads_at == day(9) - 1ms
}

test "a bid can be extended until the moment that it expires" {
  var state = commissioned()
  _ = state.announce(costs, samples.cargo("ore", :ore, "B", "C", 8, 9), day(1))
  state.extend(1, day(3), day(2) - 1ms)
  expect state.extend(1, each(day(3), day(4)), day(3)) fails :ended(:expired)
}

test "a bid that an older build saved with fractions of a second is still the same bid" {
  var state = commissioned()
  ore = samples.cargo("ore", :ore, "B", "C", 8, 9)
  saved = Cargo { ..ore, earliest: day(8) + 1ms, latest: day(9) + 999ms, expires: day(2) + 250ms }
  bid = state.announce(costs, saved, day(1))

  expect state.announce(costs, ore, day(1)) == bid
  state.extend(1, day(2), day(1))
  expect state.extend(1, day(2) - 1s, day(1)) fails :earlier

  expect state.settle(:award, 1, day(1)) == :awarded
  expect state.announce(costs, ore, day(500)).number == 1
  expect state.announce(
    costs,
    Cargo { ..ore, latest: day(9) + 1s },
    day(500),
  ) fails :different_terms
}

// The grain (1) has to load by day 13, but the holds take ten days to clean, so its late time is
// day 14. After the ore (2), which is open, it would load on day 8.
fn with_late_grain() -> State {
  var state = with_promises([samples.cargo("grain", :grain, "B", "C", 1, 13)])
  expect state.report(none, in_port("A", 3), day(1)) == []
  expect state.announce(costs, samples.cargo("ore", :ore, "A", "B", 1, 9), day(1)).number == 2
  expect state.voyage().bids().map(bid => bid.late_loading) == [none, day(14)]
  state
}

test "an award can bring a late promise within its dates, and it's then held to them" {
  var state = with_late_grain()
  expect state.settle(:award, 2, day(1)) == :awarded

  // Between the two, this would have the grain load on the day after its own.
  between = samples.cargo("between", :grain, "B", "A", 11, 11)
  expect state.announce(costs, between, day(1)) fails :no_room
  expect state.announce(costs, Cargo { ..between, earliest: day(10) }, day(1)).number == 3
}

test "a promise keeps its late time until it's within its dates whichever bids are won" {
  // If the ore is lost, this cleaning has the grain load at the very end of its dates.
  var state = with_late_grain(), faster = samples.ship()
  faster.cleaning_hours.coal.grain = 216
  state.commission(faster, samples.start(), day(1))
  state.extend(2, day(3), day(1))
  expect state.extend(2, day(4), day(1)) fails :no_room

  // This one takes an hour longer.
  state = with_late_grain()
  faster.cleaning_hours.coal.grain = 217
  state.commission(faster, samples.start(), day(1))
  state.extend(2, day(3) + 23h, day(1))
  expect state.voyage().slots[1].loads_by == day(14)
}

// Each takes a day to load and discharge, and a day to carry. The plan has counted them all as
// discharged.
fn with_discharged(first_days: [Int]) -> State {
  var state = commissioned()
  for index, first_day in first_days {
    cargo = samples.cargo("c{index}", :coal, "A", "B", first_day, 99)
    _ = state.announce(costs, Cargo { ..cargo, expires: day(20 * index + 2) }, day(20 * index + 1))
    expect state.settle(:award, index + 1, day(20 * index + 1)) == :awarded
  }

  state.advance(day(200))
  state
}

fn numbers_to_carry(state: State) -> List<Int> {
  state.voyage().to_carry().map(bid => Int(bid.number))
}

test "the first promise that can't have been loaded returns, with all of those after it" {
  var state = with_discharged([5, 10, 1, 15])
  (loaded, now, returned): (BidNumber?, Moment, List<Int>) = each(
    (none, day(5) - 1ms, [1, 2, 3, 4]),
    (none, day(5), [2, 3, 4]),
    (none, day(10), [4]),
    (none, day(15), []),
    (1, day(1), [2, 3, 4]),
    (2, day(1), [4]),
    (4, day(1), []),
  )
  expect state.report(loaded, in_port("A", 30), now) == []
  expect numbers_to_carry(state) == returned
}

test "discharged promises return ahead of the cargo that was under way, unless that was loaded" {
  var state = with_discharged([5, 10])
  cargo = Cargo { ..samples.cargo("last", :coal, "A", "B", 1, 300), expires: day(201) }
  _ = state.announce(costs, cargo, day(200))
  expect state.settle(:award, 3, day(200)) == :awarded
  state.advance(day(201))

  expect state.report(3, in_port("A", 30), day(2)) == [] and numbers_to_carry(state) == [3]
  expect state.report(none, in_port("A", 30), day(2)) == [] and numbers_to_carry(state) == [1, 2, 3]
}

test "a promise that an older build dropped can be named as loaded, but doesn't return" {
  var state = with_discharged([5, 10])
  state.discharges.clear()
  state.discharges.insert(2, Discharge { turn: 0, earliest: day(10) })
  expect state.report(each(none, 1), in_port("A", 30), day(1)) == []
  expect numbers_to_carry(state) == [2]
}

test "a report is refused if a discharged promise would be out of reach" {
  var state = with_discharged([5, 10])
  expect state.report(none, in_port("D", 30), day(1)) fails :no_route
  expect state.report(none, in_port("A", 30), day(1)) == [] and numbers_to_carry(state) == [1, 2]
}

test "discharged promises return to a full plan, and cost it no bid" {
  set_time_limit(120s)
  var state = with_discharged([5, 10])
  for index in 0..voyage.max_bids {
    cargo = samples.cargo("d{index}", :coal, "A", "B", 210 + 5 * index, 210 + 5 * index)
    _ = state.announce(costs, Cargo { ..cargo, expires: day(201) }, day(200))
  }

  expect state.report(none, in_port("A", 2), day(1)) == []
  expect state.voyage().slots.size == 202 and numbers_to_carry(state) == [1, 2]
}
