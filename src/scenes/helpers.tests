// What the scenes share. A scene runs the real main on a simulated network, disk and clock.
import tasks
import time
import server/scenarios {
  checkpoint, close, move_clock, send_sigterm, start, write_bytes_until, write_file,
}
import ../main { ship_file }

// ## Starting the server

pub const token = "0123456789abcdef0123456789abcdef"
pub const sample_ship: [u8] = embed "../../ship.json"

pub fn with_ship_file(file: Str, scenario: fn()) {
  scenarios.run(
    main.main,
    settings: ["--listen", "127.0.0.1:8090", "--ship", "ship.json", "TOKENS=desk:{token}"],
    files: [("ship.json", file)],
    scenario,
  )
}

pub fn with_server(scenario: fn()) { with_ship_file(ship_file(), scenario) }

pub fn with_sample_ship(scenario: fn()) { with_ship_file(sample_ship.utf8_lossy(), scenario) }

pub fn restart_with(file: Str) {
  send_sigterm()
  write_file("ship.json", file)
  start([])
}

// ## Requests

// Signs in on a new connection and sends one request. Returns its reply, which is empty if there
// wasn't one.
pub fn send(connection: Str, request: Str) -> Text {
  reply = write_bytes_until(connection, "AUTH {token}\n{request}\n", 10s, so_far => {
    so_far.bytes().count(byte => byte == '\n') >= 2
  })

  close(connection)
  reply.bytes().utf8_lossy().trim_prefix("OK desk\n").trim_end()
}

// Sends two requests at once, starting with the one at `first`. The replies are in their order.
pub fn race(requests: [Text], first: Size) -> List<Text> {
  replies = simulate(only: [], () => {
    tasks.map([first, 1 - first], i => send("caller-{i}", requests[i]))
  })

  if first == 0 { replies } else { replies.reversed() }
}

// Checks that the reply ends with the plan, and returns what comes before that.
pub fn status_of(request: Str) -> Text {
  reply = send("a", request)
  plan = "\n{send("a", "PLAN")}"
  expect reply.ends_with(plan)
  reply.trim_suffix(plan)
}

pub fn plan_line(first_words: Str) -> Text {
  plan = send("a", "PLAN")
  plan.lines().first_where(line => line.starts_with("{first_words} ")) else panic("no such line")
}

// ## The clock

pub fn set_clock(to: Moment) { move_clock(to - Moment.from_ms(checkpoint().at)) }

pub fn set_date(month: Int, day_of_month: Int) {
  set_clock(time.Date { year: 2035, month, day: day_of_month }.start_of_day())
}

pub fn set_time(text: Str) { set_clock(time.parse(text) else panic("that's a time")) }

// ## Cargoes for the ship of samples.tests

pub const empty_plan = "FREE port=A holds=coal at=2100-01-01T00:00:00Z\nEND"

// The bid expires at the start of 2100-01-02.
pub fn announcement(id: Str, kind_and_ports: Str, first_day: Int, last_day: Int) -> Text {
  (kind, ports) = kind_and_ports.cut(' ')
  dates = "2100-01-{first_day.zero_pad(2)} 2100-01-{last_day.zero_pad(2)}"
  "ANNOUNCE {id} {kind} 10000 {ports else ""} {dates} 2100-01-02T00:00:00Z"
}

// ## Cargoes for the sample ship

pub const expiry = "2035-02-20T12:00:00Z"
pub const announce_coke = "ANNOUNCE coke coal 65000 Norfolk Tubarao 2035-03-10 2035-03-20 {expiry}"
pub const announce_soy = "ANNOUNCE soy grain 60000 Santos Rotterdam 2035-04-05 2035-04-25 {expiry}"

pub const announce_steam =
  "ANNOUNCE steam coal 60000 Rotterdam Norfolk 2035-05-01 2035-05-12 {expiry}"

pub const on_time = "REPORT none Rotterdam coal 2035-03-01T00:00:00Z"
pub const long_delay = "REPORT none Rotterdam coal 2035-03-12T00:00:00Z"
pub const two_more_days = "EXTEND 3 2035-02-22T12:00:00Z"

// Coke (1) and soy (2) are promised, and steam (3) is open behind them.
pub fn with_sample_plan(scenario: fn()) {
  with_sample_ship(() => {
    set_date(1, 1)
    for request in [announce_coke, announce_soy, announce_steam] {
      expect send("a", request).starts_with("BID ")
    }

    for number in 1..=2 { expect status_of("AWARD {number}") == "OK {number} awarded" }

    scenario()
  })
}

// Coke (1) and soy (2) are promised, and steam (3) and corn (4) are open behind them.
pub fn with_four_bids(scenario: fn()) {
  with_sample_ship(() => {
    for cargo in [
      "coke coal 65000 Norfolk Tubarao 2035-03-10 2035-03-20 {expiry} march",
      "soy grain 60000 Santos Rotterdam 2035-04-05 2035-04-25 {expiry}",
      "steam coal 60000 Rotterdam Norfolk 2035-05-01 2035-05-12 {expiry}",
      "corn grain 60000 New_Orleans Rotterdam 2035-05-25 2035-06-05 {expiry}",
    ] {
      expect send("a", "ANNOUNCE {cargo}").starts_with("BID ")
    }

    expect status_of("AWARD 1") == "OK 1 awarded"
    expect status_of("AWARD 2") == "OK 2 awarded"
    expect plan_line("PROMISED 1").contains(" loads=2035-03-12T02:00:00Z ")
    expect plan_line("PROMISED 2").contains(" loads=2035-04-08T22:00:00Z ")
    scenario()
  })
}
