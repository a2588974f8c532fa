// A ship with round numbers, for the other tests.
import json
import ./cargo { Bid, Cargo, Kind, Name }
import ./pricing { Costs }
import ./ship { Position, Ship }

// At either speed A to B takes a day, and B to C two. A to C takes ten, so going by B is quicker.
// D can only be reached from C.
pub const ship_json = """
  \{
    "capacity_tonnes": 50000,
    "empty_knots": 10,
    "laden_knots": 10,
    "load_tonnes_per_day": 20000,
    "discharge_tonnes_per_day": 20000,
    "cleaning_hours": \{
      "grain": \{"grain": 0, "coal": 24, "ore": 24},
      "coal": \{"grain": 240, "coal": 0, "ore": 24},
      "ore": \{"grain": 48, "coal": 24, "ore": 0}
    },
    "miles": \{"A": \{"B": 240, "C": 2400}, "B": \{"C": 480}, "C": \{"D": 240}}
  }
  """

pub fn ship() -> Ship {
  json.decode<Ship>(ship_json) catch e { panic("{e}") }
}

// The same ship, with no route to or from `port`.
pub fn ship_without(port: Name) -> Ship {
  var smaller = ship()
  smaller.miles.retain((from, _) => from != port)
  for _, edit routes in smaller.miles { routes.retain((to, _) => to != port) }

  smaller
}

// Day 1 is 2100-01-01.
pub fn day(number: Int) -> Moment { Moment.from_seconds(4_102_444_800) + (number - 1) * 24h }

pub fn start() -> Position { Position { port: "A", last_cargo: :coal, free_at: day(1) } }

// It takes half a day to load, and half a day to discharge. Its bid expires on day 2.
pub fn cargo(id: Name, kind: Kind, from: Name, to: Name, first_day: Int, last_day: Int) -> Cargo {
  Cargo {
    id,
    kind,
    tonnes: 10_000,
    from,
    to,
    earliest: day(first_day),
    latest: day(last_day),
    expires: day(2),
  }
}

pub fn open(cargo: Cargo) -> Bid { Bid { number: 1, cargo, price: 0 } }

pub fn promised(cargo: Cargo) -> Bid { Bid { ..open(cargo), is_promised: true } }

// With these, each digit of a price is the days spent on one activity.
pub const costs: Costs = Costs {
  waiting: 1,
  cleaning: 10,
  sailing_empty: 100,
  sailing_laden: 1_000,
  in_port: 10_000,
}
