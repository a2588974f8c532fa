// The ship, as its operator describes it, and how long each part of its work takes. It carries one
// cargo at a time. Each part is rounded up to a whole hour.
import bytes { Bytes }
import json { Json }
import ./cargo { Cargo, Kind, Name, Tonnes }

pub type Knots = Decimal(1) where 1 <= it <= 100
pub type Miles = Int where 1 <= it <= 50_000
pub type Hours = Int where 0 <= it <= 10_000
pub type TonnesPerDay = Int where 100 <= it <= 1_000_000

pub data ByKind<T> { grain: T, coal: T, ore: T }

fn ByKind.get(self, kind: Kind) -> read T {
  match kind {
    :grain => @grain
    :coal => @coal
    :ore => @ore
  }
}

pub data Ship {
  capacity_tonnes: Tonnes,
  empty_knots: Knots,
  laden_knots: Knots,
  load_tonnes_per_day: TonnesPerDay,
  discharge_tonnes_per_day: TonnesPerDay,
  cleaning_hours: ByKind<ByKind<Hours>>,  // by the last cargo, and then by the next
  miles: Map<Name, Map<Name, Miles>>,     // A route that's given one way serves both ways.
}

pub Ship is Json, Bytes

// Where the ship is free, and from when. `last_cargo` is none if its holds are clean.
pub data Position { port: Name, last_cargo: Kind?, free_at: Moment }
pub Position is Json, Bytes

// Getting ready for a cargo: the holds are cleaned, and then the ship sails empty to its port.
pub data Approach { cleaning: Duration, sailing: Duration }

pub fn Approach.total(self) -> Duration { @cleaning + @sailing }

// The work on a cargo, from the start of loading to the end of discharge.
pub data Carriage { in_port: Duration, sailing: Duration }

pub fn Carriage.total(self) -> Duration { @in_port + @sailing }

// A distance from a port to itself doesn't count.
pub fn Ship.has_routes_from(self, port: Name) -> Bool {
  @miles.any((from, routes) => routes.any((to, _) => (from == port) != (to == port)))
}

// About how much memory one copy of `miles` takes.
pub fn Ship.chart_bytes(self) -> Int {
  var total = 0
  for from, routes in @miles {
    total += from.size + 200
    for to, _ in routes { total += to.size + 90 }
  }

  total
}

// Returns none if there's no route.
pub fn Ship.approach(self, port: Name, last_cargo: Kind?, next: Cargo) -> Approach? {
  sailing = try @sailing_time(port, next.from, @empty_knots)
  last = last_cargo else return Approach { cleaning: 0s, sailing }
  Approach { cleaning: @cleaning_hours.get(last).get(next.kind) * 1h, sailing }
}

// Returns none if the cargo is too heavy, or there's no route.
pub fn Ship.carriage(self, cargo: Cargo) -> Carriage? {
  if cargo.tonnes > @capacity_tonnes { return none }
  Carriage {
    in_port: handling_time(cargo.tonnes, @load_tonnes_per_day)
      + handling_time(cargo.tonnes, @discharge_tonnes_per_day),
    sailing: try @sailing_time(cargo.from, cargo.to, @laden_knots),
  }
}

fn handling_time(tonnes: Tonnes, rate: TonnesPerDay) -> Duration {
  (tonnes * 24).ceil_div(rate) * 1h
}

fn Ship.sailing_time(self, from: Name, to: Name, speed: Knots) -> Duration? {
  if from == to { return 0s }
  miles = try (@listed_miles(from, to) else @listed_miles(to, from))
  (miles * 10).ceil_div(speed.units) * 1h
}

fn Ship.listed_miles(self, from: Name, to: Name) -> Miles? { (try @miles.get(from)).get(to) }
