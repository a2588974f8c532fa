import ./samples

test "cleaning depends on the last cargo and the next" {
  ship = samples.ship()
  grain = samples.cargo("x", :grain, "B", "C", 1, 9)
  expect ship.approach("A", :coal, grain) == Approach { cleaning: 240h, sailing: 24h }
  expect ship.approach("C", :ore, grain) == Approach { cleaning: 48h, sailing: 48h }
  expect ship.approach("B", none, grain) == Approach { cleaning: 0s, sailing: 0s }
  expect ship.approach("B", :grain, Cargo { ..grain, kind: :coal })?.cleaning == 24h
}

test "each part has its own speed, and is rounded up to an hour" {
  ship = Ship {
    ..samples.ship(),
    empty_knots: 12.5,
    laden_knots: 11,
    discharge_tonnes_per_day: 7_000,
  }

  coal = samples.cargo("x", :coal, "B", "C", 1, 9)
  expect ship.approach("A", :coal, coal)?.sailing == 20h
  expect ship.carriage(coal) == Carriage { in_port: 12h + 35h, sailing: 44h }
}

test "a route may be longer one way" {
  var ship = samples.ship()
  ship.miles.get_or_insert("B", Map()).put("A", 300)
  expect ship.carriage(samples.cargo("x", :coal, "A", "B", 1, 9))?.sailing == 24h
  expect ship.carriage(samples.cargo("x", :coal, "B", "A", 1, 9))?.sailing == 30h
}

test "the ship can't take more than its capacity, or sail a route that isn't listed" {
  ship = samples.ship()
  ore = samples.cargo("x", :ore, "D", "C", 1, 9)
  expect ship.carriage(Cargo { ..ore, tonnes: 50_000 }) is not none
  expect ship.carriage(Cargo { ..ore, tonnes: 50_001 }) is none
  expect ship.carriage(Cargo { ..ore, to: "A" }) is none
  expect ship.approach("A", none, ore) is none
}

test "a port has routes if it's at either end of a distance to another port" {
  var ship = samples.ship()
  ship.miles["E"] = Map.of_pairs([("E", 1)])
  ship.miles["F"] = Map()
  expect ship.has_routes_from(each("A", "D"))
  expect not ship.has_routes_from(each("E", "F", "G"))
}
