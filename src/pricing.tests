import ./samples { day, open, promised }

fn quote(bids: [Bid], cargo: Cargo) -> Quote? {
  cheapest(samples.ship(), samples.costs, samples.start(), bids, 9, cargo)
}

test "a price counts waiting, cleaning, empty sailing, laden sailing and days in port" {
  expect quote([], samples.cargo("ore", :ore, "B", "C", 8, 9)) == Quote { place: 0, price: 12_115 }
}

test "a price is rounded up to a dollar" {
  ore = samples.cargo("ore", :ore, "B", "C", 8, 9)
  expect quote([], Cargo { ..ore, earliest: day(8) + 1s })?.price == 12_116
}

test "a cargo on the way is credited with the waiting and empty sailing that it saves" {
  later = promised(samples.cargo("later", :coal, "B", "C", 10, 30))
  on_the_way = samples.cargo("on-the-way", :coal, "A", "B", 1, 30)
  expect quote([later], on_the_way) == Quote { place: 0, price: 11_000 - 100 - 1 }
}

test "the cheapest place is passed over if it would make a promised cargo late" {
  first = samples.cargo("first", :coal, "B", "C", 2, 4)
  on_the_way = samples.cargo("on-the-way", :coal, "A", "B", 1, 30)
  expect quote([promised(first)], on_the_way)?.place == 0

  tight = promised(Cargo { ..first, latest: day(3) })
  expect quote([tight], on_the_way) == Quote { place: 1, price: 12_000 }
  expect quote([tight], Cargo { ..on_the_way, latest: day(14) }) is none
}

test "open bids take up room, but don't change a price" {
  ore = samples.cargo("ore", :ore, "B", "C", 8, 9)
  expect quote([open(samples.cargo("x", :ore, "A", "B", 1, 4))], ore)
    == Quote { place: 1, price: 12_115 }
  expect quote([open(ore)], Cargo { ..ore, id: "twin" }) is none
}

test "a cargo that saves more than it costs has a negative price" {
  grain = promised(samples.cargo("grain", :grain, "B", "C", 1, 30))
  ore = samples.cargo("ore", :ore, "A", "B", 1, 30)
  dear_cleaning = Costs { ..samples.costs, cleaning: 10_000 }
  expect cheapest(samples.ship(), dear_cleaning, samples.start(), [grain], 9, ore)
    == Quote { place: 0, price: 11_000 - 100 - 70_000 }
}
