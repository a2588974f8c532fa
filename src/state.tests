// What the tests in state/ share.
import ./samples { costs, day }

fn commissioned() -> State {
  var state = State()
  state.commission(samples.ship(), samples.start(), day(1))
  state
}

// The cargoes are announced and awarded in turn, on day 1.
fn with_promises(cargoes: [Cargo]) -> State {
  var state = commissioned()
  for cargo in cargoes {
    bid = state.announce(costs, cargo, day(1))
    expect state.settle(:award, bid.number, day(1)) == :awarded
  }

  state
}

fn in_port(port: Name, free_day: Int) -> Position {
  Position { ..samples.start(), port, free_at: day(free_day) }
}

// The ship sets out on day 8, loads on day 10, and is free at C on day 13.
fn with_ore() -> State {
  with_promises([samples.cargo("ore", :ore, "B", "C", 10, 12)])
}
