import ./samples { cargo, day, open, promised }

// The ship is at A after coal, and is free from this day.
fn revised(free_day: Int, bids: [Bid]) -> Revision? {
  revise(samples.ship(), Position { ..samples.start(), free_at: day(free_day) }, bids)
}

fn late_loadings(free_day: Int, bids: [Bid]) -> List<Moment?>? {
  (try revised(free_day, bids)).slots.map(slot => slot.bid.late_loading)
}

// The numbers of the bids that are kept, and of those that are withdrawn.
fn numbers(free_day: Int, bids: [Bid]) -> (List<Int>, List<Int>)? {
  revision = try revised(free_day, bids)
  (revision.slots.map(slot => Int(slot.bid.number)), revision.withdrawn.map(bid => Int(bid.number)))
}

fn numbered(number: BidNumber, bid: Bid) -> Bid { Bid { ..bid, number } }

expect numbers(1, []) == ([], [])

test "a promise is late if it loads after its dates, and those behind it follow from that" {
  bids = [
    promised(cargo("first", :coal, "B", "C", 1, 5)),
    numbered(2, promised(cargo("second", :coal, "C", "D", 1, 10))),
  ]
  expect late_loadings(4, bids) == [none, none]
  expect late_loadings(6, bids) == [day(7), none]
  expect late_loadings(7, bids) == [day(8), day(11)]
}

test "an earlier late loading time is forgotten" {
  late = Bid { ..promised(cargo("late", :coal, "B", "C", 1, 5)), late_loading: day(9) }
  expect late_loadings(4, [late]) == [none]
  expect late_loadings(6, [late]) == [day(7)]
}

test "an open bid isn't counted on to save a promise" {
  ore = open(cargo("ore", :ore, "A", "B", 1, 9))
  grain = numbered(2, promised(cargo("grain", :grain, "B", "C", 1, 11)))
  expect late_loadings(2, [ore, grain]) == [none, day(13)]

  // From day 1, waiting for the verdict on the ore would make the grain later still.
  expect numbers(1, [ore, grain]) == ([2], [1])
}

test "the lowest numbers get the room, wherever they are in the plan" {
  bids = [
    numbered(3, open(cargo("first", :coal, "A", "B", 1, 10))),
    numbered(1, open(cargo("second", :coal, "A", "B", 1, 10))),
    numbered(2, open(cargo("third", :coal, "A", "B", 1, 10))),
    numbered(4, open(cargo("later", :coal, "A", "B", 1, 99))),
  ]
  expect numbers(2, bids) == ([3, 1, 2, 4], [])
  expect numbers(6, bids) == ([1, 2, 4], [3])
  expect numbers(10, bids) == ([1, 4], [2, 3])
  expect numbers(11, bids) == ([4], [1, 2, 3])
}

test "alternatives still share their days" {
  var bid = open(cargo("coal", :coal, "A", "B", 1, 10))
  bid.cargo.group = "g"
  expect numbers(10, [bid, numbered(2, bid)]) == ([1, 2], [])
}

test "an open bid that's out of reach is withdrawn, but a promise can't be" {
  far = cargo("far", :coal, "D", "C", 1, 99)
  expect numbers(1, [open(far)]) == ([], [1])
  expect numbers(1, [promised(far)]) is none
}
