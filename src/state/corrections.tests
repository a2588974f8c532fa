import ../discharges { Discharge }
import ../samples { costs, day }

// ## Reports

test "a reported time that has passed counts as now" {
  var loaded = with_ore(), not_loaded = with_ore()
  expect loaded.report(1, in_port("D", 1), day(11)) == []
  expect loaded.voyage_at(day(11)).under_way is none
  expect loaded.voyage().position == in_port("D", 11)

  // The cargo goes back in the plan, and it's already time to set out on it.
  expect not_loaded.report(none, in_port("A", 1), day(11)) == []
  expect not_loaded.voyage_at(day(11)).under_way?.loads_at == day(13)
  expect not_loaded.release(1, day(11)) fails :started
}

test "a cargo that the plan counts as discharged doesn't return once it could have been loaded" {
  var state = with_ore()
  now = each(day(13) - 1ms, day(13))
  expect state.report(none, in_port("A", 20), now) == []
  expect state.voyage().slots.is_empty() == (now == day(13))
}

test "only a promise that the ship has set out on can have been loaded" {
  var state = with_ore()
  for id in ["released", "open"] {
    _ = state.announce(costs, samples.cargo(id, :ore, "C", "B", 30, 60), day(1))
  }

  expect state.settle(:award, 2, day(1)) == :awarded
  expect state.release(2, day(1)) == []
  expect state.report(each(1, 2, 3, 4), in_port(each("A", "Nowhere"), 5), day(1)) fails :not_started
}

test "a report is refused if the cargo that would return is out of reach" {
  var state = with_ore()
  expect state.report(none, in_port("D", 9), day(9)) fails :no_route

  state.commission(Ship { ..samples.ship(), capacity_tonnes: 1 }, samples.start(), day(9))
  expect state.report(none, in_port("A", 9), day(9)) fails :no_route
  expect state.report(1, in_port("D", 14), day(9)) == []
}

test "a cargo returns to a full plan, and costs it no bid" {
  set_time_limit(120s)
  var state = with_ore()
  for index in 0..voyage.max_bids {
    cargo = samples.cargo("c{index}", :ore, "C", "B", 20 + 5 * index, 20 + 5 * index)
    bid = state.announce(costs, Cargo { ..cargo, expires: day(10) }, day(9))
    expect state.settle(:award, bid.number, day(9)) == :awarded
  }

  expect state.report(none, in_port("A", 10), day(9)) == []
  expect state.voyage().slots.size == 201 and state.voyage().slots[0].bid.number == 1
  extra = Cargo { ..samples.cargo("extra", :ore, "C", "B", 5_000, 5_000), expires: day(10) }
  expect state.announce(costs, extra, day(9)) fails :plan_full
}

// ## Taking back discharged promises

// Each takes a day to load and discharge, and a day to carry. The plan has counted them all as
// discharged.
fn with_discharged(first_days: [Int]) -> State {
  var state = commissioned()
  for index, first_day in first_days {
    cargo = samples.cargo("c{index}", :coal, "A", "B", first_day, 99)
    _ = state.announce(costs, Cargo { ..cargo, expires: day(20 * index + 2) }, day(20 * index + 1))
    expect state.settle(:award, index + 1, day(20 * index + 1)) == :awarded
  }

  state.advance(day(200))
  state
}

fn numbers_to_carry(state: State) -> List<Int> {
  state.voyage().to_carry().map(bid => Int(bid.number))
}

test "the first promise that can't have been loaded returns, with all of those after it" {
  var state = with_discharged([5, 10, 1, 15])
  (loaded, now, returned): (BidNumber?, Moment, List<Int>) = each(
    (none, day(5) - 1ms, [1, 2, 3, 4]),
    (none, day(5), [2, 3, 4]),
    (none, day(10), [4]),
    (none, day(15), []),
    (1, day(1), [2, 3, 4]),
    (2, day(1), [4]),
    (4, day(1), []),
  )
  expect state.report(loaded, in_port("A", 30), now) == []
  expect numbers_to_carry(state) == returned
}

test "discharged promises return ahead of the cargo that was under way, unless that was loaded" {
  var state = with_discharged([5, 10])
  cargo = Cargo { ..samples.cargo("last", :coal, "A", "B", 1, 300), expires: day(201) }
  _ = state.announce(costs, cargo, day(200))
  expect state.settle(:award, 3, day(200)) == :awarded
  state.advance(day(201))

  expect state.report(3, in_port("A", 30), day(2)) == [] and numbers_to_carry(state) == [3]
  expect state.report(none, in_port("A", 30), day(2)) == [] and numbers_to_carry(state) == [1, 2, 3]
}

test "discharged promises return to a full plan, and cost it no bid" {
  set_time_limit(120s)
  var state = with_discharged([5, 10])
  for index in 0..voyage.max_bids {
    cargo = samples.cargo("d{index}", :coal, "A", "B", 210 + 5 * index, 210 + 5 * index)
    _ = state.announce(costs, Cargo { ..cargo, expires: day(201) }, day(200))
  }

  expect state.report(none, in_port("A", 2), day(1)) == []
  expect state.voyage().slots.size == 202 and numbers_to_carry(state) == [1, 2]
}

test "a promise that an older build dropped can be named as loaded, but doesn't return" {
  var state = with_discharged([5, 10])
  state.discharges.clear()
  state.discharges.insert(2, Discharge { turn: 0, earliest: day(10) })
  expect state.report(each(none, 1), in_port("A", 30), day(1)) == []
  expect numbers_to_carry(state) == [2]
}

test "a report is refused if a discharged promise would be out of reach" {
  var state = with_discharged([5, 10])
  expect state.report(none, in_port("D", 30), day(1)) fails :no_route
  expect state.report(none, in_port("A", 30), day(1)) == [] and numbers_to_carry(state) == [1, 2]
}

// ## Releases

test "a release can make another promise late, and withdraw the bids behind that" {
  ore = samples.cargo("ore", :ore, "A", "B", 3, 9)
  var state = with_promises([ore, samples.cargo("grain", :grain, "B", "C", 1, 11)])
  behind = state.announce(costs, samples.cargo("behind", :grain, "C", "D", 9, 14), day(1))

  // Without the ore, the holds take ten days to clean for the grain.
  expect state.release(1, day(1)) == [behind]
  expect state.voyage().bids().map(bid => bid.late_loading) == [day(12)]
  expect state.release(1, day(1)) == []
  expect state.release(3, day(1)) fails :lost(:withdrawn)
  expect state.voyage_at(day(2)).under_way?.loads_at == day(12)
}

test "a release is recorded even when the table of losses is full" {
  ore = samples.cargo("ore", :ore, "A", "B", 3, 9)
  var state = with_promises([ore, samples.cargo("grain", :grain, "B", "C", 1, 11)])
  for number in 3..max_losses + 3 { losses.record(edit state.losses, number, :rejected) }

  state.next_bid = max_losses + 3
  behind = state.announce(costs, samples.cargo("behind", :grain, "C", "D", 9, 14), day(1))
  expect state.release(1, day(1)) == [behind]
  expect state.outcome(1) == :released and state.outcome(behind.number) == :withdrawn
}

test "a promise isn't released if another could only be reached by way of it" {
  to_c = samples.cargo("first", :coal, "B", "C", 5, 99)
  var state = with_promises([to_c, samples.cargo("second", :coal, "D", "C", 5, 99)])
  expect state.release(1, day(1)) fails :no_route
  expect state.release(2, day(1)) == []
  expect state.release(1, day(1)) == []
}
