import ./samples { cargo, day, open, promised }

fn worst_loading(bids: [Bid]) -> List<Moment>? {
  fit(samples.ship(), samples.start(), bids).map(slots => slots.map(slot => slot.loads_by))
}

expect worst_loading([]) == []

test "loading may start at the very end of the dates, and no later" {
  coal = cargo("coal", :coal, "B", "C", 1, 2)
  expect worst_loading([promised(coal)]) == [day(2)]
  expect worst_loading([promised(Cargo { ..coal, latest: day(2) - 1ms })]) is none
}

test "an open bid may be awarded at the last moment" {
  expect worst_loading([open(cargo("coal", :coal, "B", "C", 1, 3))]) == [day(3)]
  expect worst_loading([open(cargo("coal", :coal, "B", "C", 1, 2))]) is none
}

test "losing a cargo can make the next one late" {
  ore = cargo("ore", :ore, "A", "B", 1, 9)
  grain = cargo("grain", :grain, "B", "C", 1, 11)

  // After ore the holds are ready for grain in two days, but after coal it takes ten.
  expect worst_loading([promised(ore), promised(grain)]) == [day(2), day(6)]
  expect worst_loading([open(ore), promised(grain)]) is none
  expect worst_loading([open(ore), promised(Cargo { ..grain, latest: day(13) })])
    == [day(3), day(13)]
}

test "a cargo needs a route from every port that the ship may be in" {
  to_c = cargo("first", :coal, "B", "C", 1, 99)
  from_d = cargo("second", :coal, "D", "C", 1, 99)
  expect worst_loading([promised(to_c), open(from_d)]) == [day(2), day(6)]
  expect worst_loading([open(to_c), open(from_d)]) is none
}

test "a late promise has room at its late time, and nothing may make it later" {
  late = Bid { ..promised(cargo("late", :grain, "B", "C", 1, 5)), late_loading: day(12) }
  expect worst_loading([late]) == [day(12)]
  expect worst_loading([Bid { ..late, late_loading: each(none, day(12) - 1ms) }]) is none

  expect worst_loading([late, open(cargo("behind", :grain, "C", "D", 1, 99))]) == [day(12), day(15)]
  expect worst_loading([open(cargo("ahead", :ore, "A", "B", 1, 99)), late]) is none
}
