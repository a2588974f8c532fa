// What the scenes share. A scene runs the real main on a simulated network, disk and clock.
import tasks
import time
import server/scenarios {
  checkpoint, close, move_clock, power_loss, send_sigterm, start, write_bytes_until, write_file,
}
import ../main { ship_file }

// ## Starting the server

pub const token = "0123456789abcdef0123456789abcdef"
pub const other_token = "fedcba9876543210fedcba9876543210"
pub const sample_ship: [u8] = embed "../../ship.json"

pub fn with_ship_file(file: Str, scenario: fn()) {
  tokens = "TOKENS=desk:{token},other:{other_token}"
  scenarios.run(
    main.main,
    settings: ["--listen", "127.0.0.1:8090", "--ship", "ship.json", tokens],
    files: [("ship.json", file)],
    scenario,
  )
}

pub fn with_server(scenario: fn()) { with_ship_file(ship_file(), scenario) }

pub fn with_sample_ship(scenario: fn()) { with_ship_file(sample_ship.utf8_lossy(), scenario) }

pub fn restart_with(file: Str) {
  send_sigterm()
  write_file("ship.json", file)
  start([])
}

pub fn crash_and_restart() {
  power_loss()
  start([])
}

// ## Requests

// Signs in on a new connection and sends one request. Returns its reply, which is empty if there
// wasn't one.
pub fn send(connection: Str, request: Str) -> Text {
  reply = write_bytes_until(connection, "AUTH {token}\n{request}\n", 10s, so_far => {
    so_far.bytes().count(byte => byte == '\n') >= 2
  })

  close(connection)
  reply.bytes().utf8_lossy().trim_prefix("OK desk\n").trim_end()
}

// Sends the requests at once, each from a caller of its own, and returns the replies in the same
// order. The test runs with each of them starting first, and with many orders of the server's
// tasks.
pub fn race(requests: [Text]) -> List<Text> {
  first = each(0..requests.size)
  replies = simulate(only: [], () => {
    tasks.map_index(requests.size, turn => {
      send("caller-{turn}", requests[(first + turn) % requests.size])
    })
  })

  replies.last_items(first) + replies.first_items(requests.size - first)
}

// Checks that the reply ends with the plan, and returns what comes before that.
pub fn status_of(request: Str) -> Text {
  reply = send("a", request)
  plan = "\n{send("a", "PLAN")}"
  expect reply.ends_with(plan)
  reply.trim_suffix(plan)
}

pub fn plan_line(first_words: Str) -> Text {
  plan = send("a", "PLAN")
  plan.lines().first_where(line => line.starts_with("{first_words} ")) else panic("no such line")
}

// ## The clock

pub fn set_clock(to: Moment) { move_clock(to - Moment.from_ms(checkpoint().at)) }

pub fn set_date(month: Int, day_of_month: Int) {
  set_clock(time.Date { year: 2035, month, day: day_of_month }.start_of_day())
}

pub fn set_time(text: Str) { set_clock(time.parse(text) else panic("that's a time")) }

// ## Cargoes for the ship of samples.tests

pub const empty_plan = "FREE port=A holds=coal at=2100-01-01T00:00:00Z\nEND"

// The bid expires at the start of 2100-01-02.
pub fn announcement(id: Str, kind_and_ports: Str, first_day: Int, last_day: Int) -> Text {
  (kind, ports) = kind_and_ports.cut(' ')
  dates = "2100-01-{first_day.zero_pad(2)} 2100-01-{last_day.zero_pad(2)}"
  "ANNOUNCE {id} {kind} 10000 {ports else ""} {dates} 2100-01-02T00:00:00Z"
}

pub const announce_x: Text = announcement("x", "ore B C", 8, 9)

// The cargo x has bid 1, which is open.
pub fn with_open_bid(scenario: fn()) {
  with_server(() => {
    expect send("a", announce_x) == "BID 1 cargo=x price=12115"
    scenario()
  })
}

// ## Cargoes for the sample ship

pub const expiry = "2035-02-20T12:00:00Z"
pub const announce_coke = "ANNOUNCE coke coal 65000 Norfolk Tubarao 2035-03-10 2035-03-20 {expiry}"
pub const announce_soy = "ANNOUNCE soy grain 60000 Santos Rotterdam 2035-04-05 2035-04-25 {expiry}"

pub const announce_steam =
  "ANNOUNCE steam coal 60000 Rotterdam Norfolk 2035-05-01 2035-05-12 {expiry}"

pub const three_cargoes: List<Text> = [announce_coke, announce_soy, announce_steam]

// Here coke is in a group, and corn follows steam.
pub const four_cargoes: List<Text> = [
  "{announce_coke} march",
  announce_soy,
  announce_steam,
  "ANNOUNCE corn grain 60000 New_Orleans Rotterdam 2035-05-25 2035-06-05 {expiry}",
]

pub const on_time = "REPORT none Rotterdam coal 2035-03-01T00:00:00Z"
pub const long_delay = "REPORT none Rotterdam coal 2035-03-12T00:00:00Z"
pub const two_more_days = "EXTEND 3 2035-02-22T12:00:00Z"

// On 2035-01-01, coke (1) and soy (2) are promised, and the other cargoes are open behind them.
pub fn with_sample_plan(announcements: [Text], scenario: fn()) {
  with_sample_ship(() => {
    set_date(1, 1)
    for request in announcements { expect send("a", request).starts_with("BID ") }

    for number in 1..=2 { expect status_of("AWARD {number}") == "OK {number} awarded" }

    expect plan_line("PROMISED 1").contains(" loads=2035-03-12T02:00:00Z ")
    expect plan_line("PROMISED 2").contains(" loads=2035-04-08T22:00:00Z ")
    scenario()
  })
}
