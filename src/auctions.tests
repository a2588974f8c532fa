// Runs random auctions through the real agent and the model side by side.
import random
import time
import ./cargo {
  Bid, BidNumber, CannotRelease, CannotReport, Cargo, Decline, Kind, Name, Outcome, Verdict,
}
import ./model { Answer, Job, Model, Spot, Trip }
import ./replies
import ./samples
import ./ship { Position, Ship }
import ./state { State }

fn at(hour: Int) -> Moment { samples.day(1) + hour * 1h }

const routes: List<(Text, Text)> = [
  ("A", "B"),
  ("B", "A"),
  ("B", "C"),
  ("C", "B"),
  ("A", "C"),
  ("C", "D"),
  ("D", "C"),
]

data Auction {
  real: State,
  model: Model = Model {},
  bids: Int = 0,
  crowded_bids: Int = 0,  // those made beside an alternative, in a plan of more than three
  declines: Int = 0,
  answers: List<Answer> = [],   // to reports and releases
  extensions: List<Text> = [],  // the word that each one got
  returns: List<Int> = [],      // how many cargoes each report took back
}

// Times are multiples of 12 hours, as the ship's are, so there are many ties.
fn Auction.draw_job(self, edit rng: random.Rng, has_groups: Bool) -> Job {
  (from, to) = routes[rng.below(routes.size)]
  earliest = @model.now + 12 * (rng.below(80) - 4)
  Job {
    number: @bids + 1,
    kind: Kind.all[rng.below(3)].name,
    from,
    to,
    earliest,
    latest: earliest + 12 * rng.below(50),
    expires: @model.now + 12 * (1 + rng.below(12)),
    group: if has_groups and rng.below(2) == 0 { "g{@bids / 4}" } else { none },
  }
}

fn Auction.announce(edit self, job: Job) {
  cargo = Cargo {
    id: "c{job.number}",
    kind: Kind.from_name(job.kind) else panic("that's a kind"),
    tonnes: 10_000,
    from: job.from,
    to: job.to,
    earliest: at(job.earliest),
    latest: at(job.latest),
    expires: at(job.expires),
    group: job.group.map(group => Name(group)),
  }

  now = at(@model.now)
  if @model.has_won_alternative(job) {
    expect @real.announce(samples.costs, cargo, now) fails :group_won
    return
  }

  is_crowded = @model.jobs.size > 3 and @model.has_open_alternative(job)
  price = @model.bid(job) else {
    expect @real.announce(samples.costs, cargo, now) fails :no_room
    @declines += 1
    return
  }

  expect @real.announce(samples.costs, cargo, now) == Bid { number: job.number, cargo, price }
  @bids += 1
  if is_crowded { @crowded_bids += 1 }
}

fn Auction.settle(edit self, verdict: Verdict, number: Int) {
  @model.settle(number, ["awarded", "rejected", "expired"][Int(verdict)])
  outcome = @real.settle(verdict, number, at(@model.now))
  expect outcome.map(ended => Text(ended.name)) == @model.outcomes.get(number)
}

// Most reports name one of the last two cargoes that the ship set out on.
fn Auction.draw_loaded(self, edit rng: random.Rng) -> Int? {
  match rng.below(8) {
    0 => 1 + rng.below(@bids + 1)
    1 => none
    2 | 3 if @model.carried.any(done => done.0.earliest > @model.now) => none
    else => @model.carried.get(@model.carried.size - 1 - rng.below(2)).map(done => done.0.number)
  }
}

fn Auction.draw_spot(self, edit rng: random.Rng) -> Spot {
  Spot {
    port: ["A", "B", "B", "C", "C", "D", "E"][rng.below(7)],
    kind: ["grain", "coal", "ore", "clean"][rng.below(4)],
    free: @model.now + 12 * (rng.below(30) - 4),
  }
}

fn Auction.report(edit self, loaded: Int?, spot: Spot) {
  position = Position {
    port: spot.port,
    last_cargo: Kind.from_name(spot.kind),
    free_at: at(spot.free),
  }

  answer = answer_of(() => {
    @real.report(loaded.map(number => BidNumber(number)), position, at(@model.now))
  })

  carried = @model.carried.size
  expect answer == @model.report(loaded, spot)
  @returns.push(carried - @model.carried.size)
  @answers.push(answer)
}

fn Auction.release(edit self, number: Int) {
  answer = answer_of(() => @real.release(number, at(@model.now)))
  expect answer == @model.release(number)
  @answers.push(answer)
}

fn answer_of(request: fn() -> List<Bid> fails CannotReport | CannotRelease) -> Answer {
  withdrawn = request() catch e {
    return match e {
      CannotReport(reason) => Answer { word: reason.name }
      CannotRelease(reason) => Answer { word: replies.why_not_released(reason) }
    }
  }

  Answer { word: "OK", withdrawn: withdrawn.map(bid => Int(bid.number)) }
}

fn Auction.correct(edit self, edit rng: random.Rng) {
  match rng.below(4) {
    0 => @release(1 + rng.below(@bids + 1))
    1 => @release(rng.choice(@model.awarded.last_items(3))?.number else 1)
    else => @report(@draw_loaded(edit rng), @draw_spot(edit rng))
  }

  @model.wait(0)
  @compare_plan_reply()
}

// Most extensions are for an open bid, and name a time near its expiry.
fn Auction.extend(edit self, edit rng: random.Rng) {
  open = if rng.below(4) == 0 {
    none
  } else {
    rng.choice(@model.jobs.filter(job => not job.is_won))
  }

  number = open?.number else (1 + rng.below(@bids + 1))
  reach = if rng.below(2) == 0 { 5 } else { 40 }
  expires = (open?.expires else @model.now) + 12 * (rng.below(reach) - 1)

  var word = "extended"
  @real.extend(number, at(expires), at(@model.now)) catch reason {
    word = replies.why_not_extended(reason)
  }

  expect word == @model.extend(number, expires)
  @extensions.push(word)
  @compare_plan_reply()
}

// The new figures only differ in a capacity that no job needs, so they have to be taken up.
fn Auction.refit(edit self, spare_tonnes: Int) {
  ship = Ship { ..samples.ship(), capacity_tonnes: 50_000 + spare_tonnes }
  @real.commission(ship, samples.start(), at(@model.now))
  @model.set_limits()
}

// The clock runs ahead, is saved with new figures, and is put back.
fn Auction.have_fast_clock(edit self, hours: Int, spare_tonnes: Int) {
  @model.wait(hours)
  @refit(spare_tonnes)
  @model.now -= hours
}

fn Auction.compare_plans(self) {
  voyage = @real.voyage_at(at(@model.now))
  expect voyage.bids().map(bid => (Int(bid.number), bid.is_promised))
    == @model.jobs.map(job => (job.number, job.is_won))
  expect voyage.position.port == @model.spot.port
  expect voyage.position.free_at == at(@model.spot.free)
}

// The times of the promises come from letting the model run on with no more messages.
fn Auction.compare_plan_reply(self) {
  var lines = List<Text>(), later = copy @model
  later.wait_until_done()

  if @model.is_under_way and @model.carried.last() is some((job, trip)) {
    lines.push("UNDER_WAY {terms(job)} {times(trip)}{missed(job, trip)}")
  }

  lines.push("FREE port={@model.spot.port} holds={@model.spot.kind} at={stamp(@model.spot.free)}")
  for job in @model.jobs {
    limit = "loads_by={stamp(job.loads_by)}"
    lines.push(match later.carried.first_where(done => done.0.number == job.number) {
      some((_, trip)) => "PROMISED {terms(job)} {times(trip)} {limit}{missed(job, trip)}"
      none => "OPEN {terms(job)} expires={stamp(job.expires)} {limit}"
    })
  }

  lines.push("END")
  expect replies.plan(@real.voyage_at(at(@model.now))) == lines.join("\n")
}

fn terms(job: Job) -> Text {
  "{job.number} cargo=c{job.number} kind={job.kind} from={job.from} to={job.to} price={job.price}"
}

fn times(trip: Trip) -> Text {
  "starts={stamp(trip.starts)} loads={stamp(trip.loads)} free={stamp(trip.end.free)}"
}

fn missed(job: Job, trip: Trip) -> Text {
  if trip.loads > job.latest { " missed={stamp(job.latest)}" } else { "" }
}

fn stamp(hour: Int) -> Text { "{time.Timestamp.of(at(hour))}" }

fn run_auction(
  seed: Int,
  has_groups: Bool,
  has_corrections: Bool = false,
  has_extensions: Bool = false,
  has_fast_clock: Bool = false,
) -> Auction {
  var rng = random.new(u64(seed)), auction = Auction { real: State() }
  auction.real.commission(samples.ship(), samples.start(), samples.day(1))
  for step in 1..=80 {
    recent = max(auction.bids + 1 - rng.below(6), 1)
    match rng.below(10) {
      0..=4 => auction.announce(auction.draw_job(edit rng, has_groups))
      5 | 6 => auction.settle(:award, recent)
      7 => auction.settle(Verdict.all[rng.below(3)], recent)
      else => auction.model.wait(12 * rng.below(6))
    }

    auction.model.wait(0)
    if has_fast_clock and rng.below(12) == 0 {
      auction.have_fast_clock(12 * rng.below(100), 100 + step)
      if rng.below(4) > 0 { auction.correct(edit rng) }
    }

    if has_corrections and rng.below(6) == 0 { auction.correct(edit rng) }
    if has_extensions and rng.below(4) == 0 { auction.extend(edit rng) }
    if step % 25 == 0 { auction.refit(step) }
    auction.compare_plans()
    if step % 16 == 0 { auction.compare_plan_reply() }
  }

  // With no more messages, the ship carries everything that it promised, as the plan said it would.
  last = auction.real.voyage_at(at(auction.model.now)).passages().last()
  auction.model.wait_until_done()
  auction.compare_plans()
  expect auction.model.carried.size == auction.model.awarded.size
  if last is some(passage) {
    expect auction.model.carried.last() is some((_, trip)) and passage.free_at == at(trip.end.free)
  }

  auction
}

test "the agent agrees with the model" {
  set_time_limit(120s)
  has_groups = each(false, true)
  auctions = List.filled_by(300, seed => run_auction(seed, has_groups))

  // The comparison would mean little if nearly every cargo were declined.
  expect auctions.sum(auction => auction.bids) > 2_000
  expect auctions.sum(auction => auction.declines) > 2_000
  expect auctions.sum(auction => auction.model.carried.size) > 1_000
  if has_groups { expect auctions.sum(auction => auction.crowded_bids) > 200 }
}

test "the agent agrees with the model on other seeds" (seed: u32, has_groups: Bool) {
  _ = run_auction(seed, has_groups)
}

test "the agent agrees with the model when an open bid outlasts the last promise" {
  _ = run_auction(41_642_245, false)
}

test "the agent agrees with the model when there are reports and releases" {
  set_time_limit(120s)
  has_groups = each(false, true)
  auctions = List.filled_by(400, seed => run_auction(seed, has_groups, has_corrections: true))

  // Each answer has to come up, and so do late cargoes and several withdrawals at once.
  answers = auctions.flat_map(auction => auction.answers)
  for reason in CannotReport.all {
    expect answers.count(answer => answer.word == reason.name) > 10
  }

  for word in ["started", "open", "rejected", "expired", "withdrawn", "unknown"] {
    expect answers.count(answer => answer.word == word) > 10
  }

  expect answers.count(answer => answer.withdrawn.size > 1) > 20
  expect auctions.sum(auction => auction.model.carried.count(done => done.0.late is not none)) > 100
  expect auctions.sum(auction => auction.model.outcomes.count((_, how) => how == "released")) > 100
}

test "the agent agrees with the model on other reports and releases" (seed: u32, has_groups: Bool) {
  _ = run_auction(seed, has_groups, has_corrections: true)
}

test "the agent agrees with the model when there are extensions" {
  set_time_limit(120s)
  has_groups = each(false, true)
  auctions = List.filled_by(200, seed => {
    run_auction(seed, has_groups, has_corrections: seed % 2 == 0, has_extensions: true)
  })

  // Each answer has to come up.
  words = auctions.flat_map(auction => auction.extensions)
  for word in ["extended", "earlier", "no_room", "unknown"] {
    expect words.count(given => given == word) > 50
  }

  for outcome in Outcome.all { expect words.count(given => given == outcome.name) > 5 }
}

test "the agent agrees with the model on other extensions" (seed: u32, has_groups: Bool) {
  _ = run_auction(seed, has_groups, has_corrections: true, has_extensions: true)
}

test "the agent agrees with the model when the clock is sometimes ahead" {
  set_time_limit(120s)
  has_groups = each(false, true)
  auctions = List.filled_by(200, seed => {
    run_auction(seed, has_groups, has_corrections: true, has_extensions: true, has_fast_clock: true)
  })

  expect auctions.sum(auction => auction.returns.count(cargoes => cargoes > 1)) > 50
}

test "the agent agrees with the model on other fast clocks" (seed: u32, has_groups: Bool) {
  _ = run_auction(
    seed,
    has_groups,
    has_corrections: true,
    has_extensions: true,
    has_fast_clock: true,
  )
}
