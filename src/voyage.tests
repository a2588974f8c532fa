import ./samples { day }

fn with_bids(cargoes: [Cargo]) -> Voyage {
  var voyage = Voyage(samples.ship(), samples.start())
  for index, cargo in cargoes {
    _ = voyage.offer(samples.costs, index + 1, cargo) catch e { panic("{cargo.id}: {e.name}") }
  }

  voyage
}

test "a cargo that the ship can't take is declined, with the reason" {
  coal = samples.cargo("coal", :coal, "B", "C", 5, 6)
  var voyage = with_bids([coal])
  expect voyage.offer(samples.costs, 2, Cargo { ..coal, tonnes: 50_001 }) fails :too_heavy
  expect voyage.offer(samples.costs, 2, Cargo { ..coal, to: "Nowhere" }) fails :no_route
  expect voyage.offer(samples.costs, 2, coal) fails :no_room

  expect voyage.drop_open(0) == 1
  expect voyage.offer(samples.costs, 2, coal).number == 2
}

test "a bid is open until the moment that it expires, wherever it is in the plan" {
  var voyage = with_bids([
    Cargo { ..samples.cargo("first", :coal, "A", "B", 5, 6), expires: day(3) },
    samples.cargo("second", :coal, "B", "C", 9, 9),
  ])
  expect voyage.advance(day(2) - 1ms) == []
  expect voyage.advance(day(2)) == [2]
  expect voyage.advance(day(3)) == [1]
  expect voyage.position == Position { ..samples.start(), free_at: day(3) }
}

test "the ship follows its plan as time passes" {
  var voyage = with_bids([samples.cargo("ore", :ore, "B", "C", 10, 12)])
  expect voyage.promise(0) == []
  expect voyage.advance(day(8) - 1ms) == [] and voyage.under_way is none

  expect voyage.advance(day(8)) == [] and voyage.under_way?.loads_at == day(10)
  expect voyage.slots == []
  expect voyage.position == Position { port: "C", last_cargo: :ore, free_at: day(13) }

  expect voyage.advance(day(20)) == [] and voyage.under_way is none
  expect voyage.position.free_at == day(20)
}

test "a bid that expired unseen held the ship only until then" {
  var voyage = with_bids([
    samples.cargo("open", :coal, "A", "B", 1, 2),
    samples.cargo("won", :coal, "B", "C", 1, 9),
  ])
  expect voyage.promise(1) == []
  expect voyage.advance(day(5)) == [1]
  expect voyage.under_way?.loads_at == day(3)
}

test "alternatives share their days, and an award withdraws the others of its group" {
  coal = Cargo { ..samples.cargo("coal", :coal, "B", "C", 5, 6), group: "g" }
  other = Cargo { ..samples.cargo("other", :coal, "B", "C", 20, 20), group: "h" }
  var voyage = with_bids([coal, Cargo { ..coal, id: "b" }, Cargo { ..coal, id: "c" }, other])
  expect voyage.offer(samples.costs, 5, Cargo { ..coal, group: each(none, "h") }) fails :no_room

  expect voyage.promise(1) == [1, 3]
  expect voyage.bids().map(bid => (bid.number, bid.is_promised)) == [(2, true), (4, false)]
  expect voyage.offer(samples.costs, 5, coal) fails :group_won
}

test "forty alternatives can bid for the same days, and any of them can be won" {
  coal = Cargo { ..samples.cargo("coal", :coal, "B", "C", 5, 6), group: "g" }
  var voyage = with_bids(List.filled_by(40, index => Cargo { ..coal, id: "c{index}" }))
  place = each(0, 17, 39)
  expect voyage.promise(place).size == 39
  expect voyage.bids().map(bid => (bid.number, bid.is_promised)) == [(place + 1, true)]
}
