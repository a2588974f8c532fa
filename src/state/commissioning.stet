// What the operator's file does to the saved data, as the server starts.
part of state

pub data Stranded { port: Name }

// Takes up the operator's file. `start` only counts the first time, since after that the plan says
// where the ship is.
pub fn State.commission(edit self, ship: Ship, start: Position, now: Moment)
    fails CannotRefit | Stranded {
  claim if (old self).is_valid() { @is_valid() }
  claim keeps_terms(old self, self) and accounts_for_open_bids(old self, self)
  claim tracks_every_promise(old self, self)
  claim if succeeds { @voyage().ship == ship }

  // The ship is never left in a port that it can't sail from, where it could only decline.
  claim if succeeds { ship.has_routes_from(@voyage().position.port) }

  claim if (old @saved_voyage) is none { @voyage().position == start and @voyage().slots == [] }

  // The plan is left alone, or else it's brought up to date with the old figures and kept whole.
  claim if (old @saved_voyage) is some(was) {
    if was.ship == ship {
      identical(self, old self)
    } else {
      (@voyage().bids() == was.as_of(now).bids_held_to_dates()
          or (fails and @voyage().bids() == was.as_of(now).bids()))
        and @voyage().position == was.as_of(now).position
        and @voyage().under_way == was.as_of(now).under_way
    }
  }

  if @saved_voyage is none {
    @saved_voyage = Voyage(ship, start)
  } else if @voyage().ship != ship {
    @advance(now)  // What the ship has already done, it did at its old speeds.
    @voyage().refit(ship)
  }

  port = @voyage().position.port
  if not ship.has_routes_from(port) { fail Stranded { port } }
}
