import ../samples { costs, day }

test "new figures don't change what the ship has already set out on" {
  var state = commissioned()
  _ = state.announce(costs, samples.cargo("ore", :ore, "B", "C", 10, 12), day(1))
  expect state.settle(:award, 1, day(1)) == :awarded

  state.commission(Ship { ..samples.ship(), laden_knots: 5 }, samples.start(), day(9))
  expect state.voyage_at(day(9)).under_way?.free_at == day(13)
}

test "an open bid stands in the way of new figures until it expires" {
  var state = commissioned()
  _ = state.announce(costs, samples.cargo("first", :coal, "A", "B", 5, 6), day(1))
  _ = state.announce(costs, samples.cargo("second", :coal, "B", "C", 8, 8), day(1))

  slow = Ship { ..samples.ship(), laden_knots: 1 }
  expect state.commission(slow, samples.start(), day(2) - 1ms) fails CannotRefit {}
  expect state.voyage().bids().size == 2 and state.voyage().ship == samples.ship()

  state.commission(slow, samples.start(), day(2))
  expect state.voyage().ship == slow and state.settle(:award, 2, day(2)) == :expired
}

test "a port can be taken off the chart unless the ship is there or the plan needs it" {
  var state = commissioned()
  _ = state.announce(costs, samples.cargo("ore", :ore, "B", "C", 10, 12), day(1))

  // The ship is at A. If it wins the bid, it sets out on day 8, and is free at C on day 13.
  (verdict, today, needed) = each(
    (Verdict.reject, 1, "A"),
    (Verdict.award, 7, "ABC"),
    (Verdict.award, 8, "C"),
    (Verdict.award, 20, "C"),
  )
  _ = state.settle(verdict, 1, day(1))

  dropped: Name = each("A", "B", "C", "D")
  start = Position { ..samples.start(), port: each("A", "B", "Nowhere") }
  var is_taken_up = true
  state.commission(samples.ship_without(dropped), start, day(today)) catch _ { is_taken_up = false }
  expect is_taken_up == not needed.contains(dropped)
}

test "new figures are taken up unless they make a late promise later" {
  var state = with_ore()
  expect state.report(none, in_port("A", 20), day(1)) == []
  expect state.commission(
    Ship { ..samples.ship(), empty_knots: 9 },
    samples.start(),
    day(1),
  ) fails CannotRefit {}

  state.commission(Ship { ..samples.ship(), empty_knots: 20 }, samples.start(), day(1))
  expect state.voyage().slots[0].loads_by == day(21) + 12h
  state.commission(samples.ship(), samples.start(), day(1))
  expect state.voyage().slots[0].loads_by == day(22)
}
