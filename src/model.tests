// A slow, plain agent, written from the spec. It tries every combination of open bids, and moves
// the ship an hour at a time. It shares no code with the real one. Its ship is that of
// samples.tests, and its times are hours from the start of day 1.

pub data Job {
  number: Int,
  kind: Text,
  from: Text,
  to: Text,
  earliest: Int,
  latest: Int,
  expires: Int,
  group: Text?,
  is_won: Bool = false,
  price: Int = 0,
  // the latest that it might load, as of the last bid, extension, refit or correction
  loads_by: Int = 0,
  late: Int? = none,  // This stands in for `latest`.
}

pub data Spot { port: Text, kind: Text, free: Int }

pub data Model {
  now: Int = 0,
  spot: Spot = Spot { port: "A", kind: "coal", free: 0 },
  jobs: List<Job> = [],
  outcomes: Map<Int, Text> = Map(),
  awarded: List<Job> = [],
  carried: List<(Job, Trip)> = [],
  is_under_way: Bool = false,  // on the last of those
}

fn sailing(from: Str, to: Str) -> Int? {
  match [from, to].sorted().join("") {
    "AB" | "CD" => 24
    "BC" => 48
    "AC" => 240
    else => if from == to { 0 } else { none }
  }
}

fn cleaning(last: Str, next: Str) -> Int {
  match "{last} {next}" {
    "coal grain" => 240
    "ore grain" => 48
    else => if last == next or last == "clean" { 0 } else { 24 }
  }
}

fn conflict(a: Job, b: Job) -> Bool { a.number != b.number and a.group is some(g) and b.group == g }

pub data Trip { starts: Int, loads: Int, end: Spot, cost_in_24ths: Int }

// Returns none if the ship can't load the job in time.
fn trip(spot: Spot, job: Job) -> Trip? {
  clean = cleaning(spot.kind, job.kind)
  empty = try sailing(spot.port, job.from)
  laden = try sailing(job.from, job.to)
  idle = max(job.earliest - (spot.free + clean + empty), 0)
  loads = spot.free + idle + clean + empty
  if loads > (job.late else job.latest) { return none }
  Trip {
    starts: spot.free + idle,
    loads,
    end: Spot { port: job.to, kind: job.kind, free: loads + 24 + laden },
    cost_in_24ths: idle + 10 * clean + 100 * empty + 1_000 * laden + 10_000 * 24,
  }
}

// Every open bid is decided at the last moment, and may go either way.
fn can_honor(spot: Spot, jobs: [Job], won: [Job]) -> Bool {
  job = jobs.first() else return true
  held = if job.is_won { spot } else { Spot { ..spot, free: max(spot.free, job.expires) } }
  if not job.is_won and not can_honor(held, jobs[1..], won) { return false }
  if won.any(other => conflict(other, job)) { return true }
  trip(held, job) is some(made) and can_honor(made.end, jobs[1..], won + [job])
}

// The agent is more careful than `can_honor`, as README.md says: it only rules out a job straight
// after its alternative. Returns each job's number with each time that it might then load, or none
// if one could be late.
fn careful_loadings(spot: Spot, jobs: [Job], last: Job?) -> List<(Int, Int)>? {
  job = jobs.first() else return []
  held = if job.is_won { spot } else { Spot { ..spot, free: max(spot.free, job.expires) } }
  var found = List<(Int, Int)>()
  if not job.is_won { found += try careful_loadings(held, jobs[1..], last) }
  if last is some(other) and conflict(other, job) { return found }
  made = try trip(held, job)
  found + [(job.number, made.loads)] + try careful_loadings(made.end, jobs[1..], job)
}

fn has_room(spot: Spot, jobs: [Job]) -> Bool {
  is_possible = can_honor(spot, jobs, [])
  is_allowed = careful_loadings(spot, jobs, none) is not none

  // Being careful never lets in a bid that can't be honored, and only matters with alternatives.
  has_alternatives = jobs.any(a => jobs.any(b => conflict(a, b)))
  expect is_allowed == is_possible or (is_possible and has_alternatives and jobs.size >= 3)
  is_allowed
}

fn cost_in_24ths(spot: Spot, jobs: [Job]) -> Int {
  job = jobs.first() else return 0
  if not job.is_won { return cost_in_24ths(spot, jobs[1..]) }
  made = trip(spot, job) else panic("a promise can't be kept")
  made.cost_in_24ths + cost_in_24ths(made.end, jobs[1..])
}

pub fn Model.has_open_alternative(self, job: Job) -> Bool {
  @jobs.any(other => conflict(other, job))
}

pub fn Model.has_won_alternative(self, job: Job) -> Bool { @awarded.any(won => conflict(won, job)) }

// Puts the job at the last of the cheapest places and returns its price, or none if it's declined.
pub fn Model.bid(edit self, job: Job) -> Int? {
  var offers = List<(Int, List<Job>)>()
  for place in reverse 0..=@jobs.size {
    var jobs = copy @jobs
    jobs.insert(place, job)
    if not has_room(@spot, jobs) { continue }

    var won = copy jobs
    won[place].is_won = true
    offers.push(((cost_in_24ths(@spot, won) - cost_in_24ths(@spot, @jobs)).ceil_div(24), jobs))
  }

  (price, jobs) = try offers.min_by(offer => offer.0)
  @jobs = jobs.map(other => if other.number == job.number { Job { ..job, price } } else { other })
  @set_limits()
  price
}

pub fn Model.set_limits(edit self) {
  loadings = careful_loadings(@spot, @jobs, none) else panic("a bid can't be honored")
  for edit job in @jobs {
    times = loadings.filter(loading => loading.0 == job.number).map(loading => loading.1)
    job.loads_by = times.max() else panic("a job is in no voyage")
  }
}

pub fn Model.settle(edit self, number: Int, outcome: Str) {
  place = @jobs.find_where(job => job.number == number and not job.is_won) else return
  @outcomes[number] = outcome
  job = @jobs[place]
  if outcome == "awarded" {
    @jobs[place].is_won = true
    @awarded.push(job)
    for other in @jobs.filter(other => conflict(other, job)) { @settle(other.number, "withdrawn") }
  } else {
    _ = @jobs.remove(place)
  }
}

// Returns "extended", or why it's refused.
pub fn Model.extend(edit self, number: Int, expires: Int) -> Text {
  place = @jobs.find_where(job => job.number == number and not job.is_won)
    else return @outcomes.get(number) else "unknown"
  if expires < @jobs[place].expires { return "earlier" }
  if expires == @jobs[place].expires { return "extended" }

  var jobs = copy @jobs
  jobs[place].expires = expires
  if not has_room(@spot, jobs) { return "no_room" }
  @jobs = jobs
  @set_limits()
  "extended"
}

// What a report or a release comes to: "OK" or why it's refused, and the bids that it withdrew.
pub data Answer { word: Text, withdrawn: List<Int> = [] }

fn Model.has_started(self, number: Int) -> Bool { @carried.any(done => done.0.number == number) }

pub fn Model.report(edit self, loaded: Int?, spot: Spot) -> Answer {
  var first_unloaded = 0
  if loaded is some(number) {
    place = @carried.find_where(done => done.0.number == number)
      else return Answer { word: "not_started" }
    if max(spot.free, @now) <= @carried[place].0.earliest { return Answer { word: "too_soon" } }
    first_unloaded = place + 1
  }

  if not "ABCD".contains(spot.port) { return Answer { word: "no_route" } }

  var next = Model { ..self, spot: Spot { ..spot, free: max(spot.free, @now) } }
  if @is_under_way and @carried.last() is some((job, made)) {
    _ = next.carried.pop()
    if loaded == job.number {
      next.carried.push((job, Trip { ..made, end: next.spot }))
    } else {
      next.jobs.insert(0, job)
      next.is_under_way = false
    }
  }

  while next.carried.size > first_unloaded
      and next.carried[first_unloaded..].any(done => done.0.earliest > @now)
      and next.carried.pop() is some((job, _)) {
    next.jobs.insert(0, job)
  }

  @work_out(next)
}

pub fn Model.release(edit self, number: Int) -> Answer {
  if @has_started(number) { return Answer { word: "started" } }
  if @jobs.any(job => job.number == number and not job.is_won) { return Answer { word: "open" } }
  outcome = @outcomes.get(number) else return Answer { word: "unknown" }
  if outcome == "released" { return Answer { word: "OK" } }
  if outcome != "awarded" { return Answer { word: outcome } }

  var next = copy self
  next.jobs.retain(job => job.number != number)
  next.awarded.retain(job => job.number != number)
  next.outcomes[number] = "released"
  @work_out(next)
}

// Becomes `next`, with its plan worked out again, unless a promise is out of reach there.
fn Model.work_out(edit self, take next: Model) -> Answer {
  var spot = copy next.spot
  for edit job in next.jobs {
    if not job.is_won { continue }
    made = trip(spot, Job { ..job, late: Int.max_value() }) else return Answer { word: "no_route" }
    job.late = if made.loads > job.latest { made.loads } else { none }
    spot = made.end
  }

  var kept = List<Int>(), withdrawn = List<Int>()
  for number in next.jobs.filter(job => not job.is_won).map(job => job.number).sorted() {
    jobs = next.jobs.filter(job => job.is_won or job.number == number or kept.has(job.number))
    if has_room(next.spot, jobs) { kept.push(number) } else { withdrawn.push(number) }
  }

  for number in withdrawn { next.settle(number, "withdrawn") }

  next.set_limits()
  self = next
  Answer { word: "OK", withdrawn }
}

// A late job that would load within its own dates, whichever open bids are won, is held to them.
fn Model.hold_to_dates(edit self) {
  if @jobs.all(job => job.late is none) { return }
  loadings = careful_loadings(@spot, @jobs, none) else panic("a bid can't be honored")
  for edit job in @jobs {
    if loadings.all(((number, time)) => number != job.number or time <= job.latest) {
      job.late = none
    }
  }
}

// The auctions call this after every request.
pub fn Model.wait(edit self, hours: Int) {
  @hold_to_dates()
  @set_out()
  for _ in 0..hours {
    @now += 1
    @spot.free = max(@spot.free, @now)
    for job in @jobs.filter(job => not job.is_won and job.expires <= @now) {
      @settle(job.number, "expired")
      @hold_to_dates()
    }

    @set_out()
  }
}

pub fn Model.wait_until_done(edit self) {
  while not @jobs.is_empty() { @wait(1) }
}

fn Model.set_out(edit self) {
  if @carried.last() is some((_, made)) and made.end.free <= @now { @is_under_way = false }
  next = @jobs.first() else return
  if not next.is_won { return }
  made = trip(@spot, next) else panic("a promised cargo would miss its dates")
  if made.starts == @now {
    expect made.loads <= next.loads_by
    @spot = made.end
    @carried.push((next, made))
    @is_under_way = true
    _ = @jobs.remove(0)
  }
}
