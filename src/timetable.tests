import ./samples { cargo, day, open, promised }

// When the ship starts on each promised cargo, loads it, and is free again.
fn times(bids: [Bid]) -> List<(Moment, Moment, Moment)>? {
  found = try passages(samples.ship(), samples.start(), bids)
  found.map(next => (next.starts_at, next.loads_at, next.free_at))
}

test "the ship sets out just in time, and cleans its holds first" {
  coal = promised(cargo("coal", :coal, "B", "C", 10, 20))
  ore = promised(cargo("ore", :ore, "D", "C", 1, 20))
  expect times([coal, ore]) == [(day(9), day(10), day(13)), (day(13), day(15), day(17))]
}

test "an open bid holds the ship until it expires" {
  ore = open(cargo("ore", :ore, "A", "B", 1, 20))
  coal = promised(cargo("coal", :coal, "B", "C", 1, 20))
  expect times([coal, ore]) == [(day(1), day(2), day(5))]
  expect times([ore, coal]) == [(day(2), day(3), day(6))]
}

expect times([promised(cargo("far", :coal, "D", "C", 1, 20))]) is none
