// Checks what must hold of every promise, in random runs that the model can't follow, since the
// ship's figures change and the clock jumps about. The checks only use what the plan shows, and the
// test for room.
import random
import ./cargo { Bid, BidNumber, Cargo, Kind, Name, Verdict }
import ./samples { costs, day }
import ./ship { Knots, Position, Ship }
import ./state { State }
import ./voyage { Voyage }
import ./worst_case

const ports: List<Name> = ["A", "B", "C"]
const speeds: List<Knots> = [8, 10, 20, 40]

data Run { rng: random.Rng, state: State = State(), now: Moment = day(1), bids: Int = 0 }

fn Run.new(seed: Int) -> Run {
  var run = Run { rng: random.new(u64(seed)) }
  run.state.commission(samples.ship(), samples.start(), run.now)
  run
}

fn Run.plan(self) -> Voyage { @state.voyage_at(@now) }

// Times are multiples of 12 hours, so there are many ties.
fn Run.draw_time(edit self, half_days: Int) -> Moment { @now + @rng.below(half_days) * 12h }

fn Run.draw_number(edit self) -> BidNumber { max(@bids - @rng.below(4), 1) }

fn Run.announce(edit self) {
  from = @rng.below(3)
  earliest = @draw_time(50)
  cargo = Cargo {
    id: "c{@bids}",
    kind: Kind.all[@rng.below(3)],
    tonnes: 10_000,
    from: ports[from],
    to: ports[(from + 1 + @rng.below(2)) % 3],
    earliest,
    latest: earliest + @rng.below(30) * 12h,
    expires: @draw_time(12) + 12h,
    group: if @rng.below(3) == 0 { Name("g{@bids / 4}") } else { none },
  }

  _ = @state.announce(costs, cargo, @now) catch _ { return }
  @bids += 1
}

fn Run.refit(edit self) {
  var ship = Ship { ..samples.ship(), empty_knots: speeds[@rng.below(4)] }
  ship.cleaning_hours.coal.grain = [24, 120, 240][@rng.below(3)]
  @state.commission(ship, samples.start(), @now) catch _ {}
}

// Does anything but a report or a release.
fn Run.trade(edit self) {
  match @rng.below(10) {
    0..=2 => @announce()
    3 | 4 => _ = @state.settle(:award, @draw_number(), @now)
    5 => _ = @state.settle(Verdict.all[@rng.below(3)], @draw_number(), @now)
    6 => @state.extend(@draw_number(), @draw_time(30), @now) catch _ {}
    7 | 8 => @refit()
    else => @now = @draw_time(4)
  }
}

fn Run.draw_position(edit self) -> Position {
  Position {
    port: ports[@rng.below(3)],
    last_cargo: Kind.all[@rng.below(3)],
    free_at: @draw_time(30),
  }
}

// The promises that could load after their own dates, with some mix of awards.
fn Run.at_risk(self) -> List<BidNumber> {
  plan = @plan()
  slots = worst_case.fit(plan.ship, plan.position, plan.bids()) else panic("the plan has room")
  var late =
    slots.filter(slot => slot.loads_by > slot.bid.cargo.latest).map(slot => slot.bid.number)
  if plan.under_way is some(passage) and passage.is_late() { late.push(passage.bid.number) }
  late
}

// Returns how many times a promise came back within its dates.
fn check_gains_are_kept(seed: Int) -> Int {
  var run = Run(seed), gains = 0
  for step in 1..=120 {
    if step % 20 == 0 { _ = run.state.report(none, run.draw_position(), run.now) }

    before = run.at_risk()
    run.trade()
    after = run.at_risk()
    expect after.all(number => before.has(number))
    gains += before.count(number => {
      not after.has(number) and run.plan().find_promise(number) is not none
    })
  }

  gains
}

test "once a promise is safely within its dates, only a report or a release makes it miss them" {
  expect List.filled_by(200, seed => check_gains_are_kept(seed)).sum() > 100
}

test "a promise stays safely within its dates on other seeds" (seed: u32) {
  _ = check_gains_are_kept(seed)
}

// The promises that the ship has still to discharge, as the plan was last saved.
fn Run.to_carry(self) -> List<Bid> {
  saved = @state.voyage_at(Moment.epoch())
  var bids = saved.bids().filter(bid => bid.is_promised)
  if saved.under_way is some(passage) { bids.insert(0, passage.bid) }
  bids
}

// Returns how many promises came back to the plan.
fn check_none_is_lost(seed: Int) -> Int {
  // `promised` is in the order that the plan has the ship carry them.
  var run = Run(seed), promised = List<Bid>(), returns = 0
  for _ in 0..120 {
    match run.rng.below(12) {
      0 => run.now = day(1 + run.rng.below(60))
      1 => {
        number = run.draw_number()
        var released = copy run.state
        _ = released.release(number, run.now) catch _ { continue }
        run.state = released
        promised.retain(bid => bid.number != number)
      }
      2 | 3 => {
        place = run.rng.below(promised.size + 1)
        loaded = promised.get(place - 1)
        position = run.draw_position()
        var reported = copy run.state
        _ = reported.report(loaded?.number, position, run.now) catch _ { continue }
        before = run.to_carry().size
        run.state = reported

        to_carry = run.to_carry().map(bid => bid.number)
        returns += max(to_carry.size - before, 0)
        expect promised[place..].all(
          bid => bid.cargo.earliest <= run.now or to_carry.has(bid.number)
        )
        if loaded is some(bid) { expect bid.cargo.earliest < position.free_at }
      }
      else => run.trade()
    }

    to_carry = run.to_carry()
    promised = promised.filter(was => to_carry.all(bid => bid.number != was.number)) + to_carry
  }

  returns
}

test "after a report, no promise is missing from the plan before it could have been loaded" {
  expect List.filled_by(200, seed => check_none_is_lost(seed)).sum() > 100
}

test "no promise is missing on other seeds" (seed: u32) { _ = check_none_is_lost(seed) }
