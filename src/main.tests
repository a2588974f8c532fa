// Starting the server, and restarting it with another ship's file. The other tests of the whole
// server are in scenes/.
import server/scenarios { power_loss, run_command, send_sigterm, start, write_file }
import ./cargo { Name }
import ./samples { day }
import ./scenes/helpers {
  announce_coke, announce_x, announcement, empty_plan, expiry, plan_line, restart_with, sample_ship,
  send, set_clock, set_date, status_of, three_cargoes, with_open_bid, with_sample_plan,
  with_sample_ship, with_server,
}

with scenarios

pub fn file_for(ship: Ship, position: Position) -> Text {
  json.encode(ShipFile { ship, costs_per_day: samples.costs, start: position })
}

pub fn ship_file() -> Text { file_for(samples.ship(), samples.start()) }

test "a second server can't use the same data, and the first goes on" {
  with_sample_plan(three_cargoes, () => {
    expect run_command("--listen 127.0.0.1:8091 --ship ship.json").exit_code == 3
    expect status_of("AWARD 3") == "OK 3 awarded"
  })
}

test "prices, outcomes and the count of bids outlast a restart with other costs" {
  with_open_bid(() => {
    expect send("a", announcement("y", "ore C B", 20, 21)).starts_with("BID 2 ")
    expect send("a", "REJECT 2").starts_with("OK 2 rejected\n")
    before = send("a", "PLAN")

    power_loss()
    write_file("ship.json", ship_file().replace(`"in_port":10000`, `"in_port":20000`))
    start([])
    expect send("b", "PLAN") == before
    expect send("b", announce_x) == "BID 1 cargo=x price=12115"
    expect send("b", "REJECT 1").starts_with("OK 1 rejected\n")
    expect send("b", announce_x) == "BID 3 cargo=x price=22115"
    expect send("b", "AWARD 2").starts_with("REFUSED 2 rejected\n")
  })
}

test "the file's start only counts the first time" {
  port = each("B", "Nowhere")
  with_server(() => {
    expect send("before", "PLAN") == empty_plan

    power_loss()
    write_file("ship.json", ship_file().replace(`"port":"A"`, "\"port\":\"{port}\""))
    start([])
    expect send("after", "PLAN") == empty_plan
  })
}

test "new figures for the ship are taken up, unless they could break a bid" {
  with_open_bid(() => {
    send_sigterm()

    // At one knot, A to B takes ten days.
    write_file("ship.json", ship_file().replace(`"empty_knots":10.0`, `"empty_knots":1.0`))
    refused = run_command("--listen 127.0.0.1:8090 --ship ship.json")
    expect refused.exit_code == 2 and refused.stderr.contains("might not be kept")

    write_file("ship.json", ship_file().replace(`"empty_knots":10.0`, `"empty_knots":5.0`))
    start([])
    expect send("a", "AWARD 1").contains("price=12115 starts=2100-01-05T00:00:00Z")
  })
}

test "faster figures bring a promise within its dates, and a new cargo or slower ones can't undo that" {
  with_sample_ship(() => {
    set_date(1, 1)
    expect send("a", announce_coke).starts_with("BID 1 ")
    expect status_of("AWARD 1") == "OK 1 awarded"
    expect status_of("REPORT none Rotterdam coal 2035-03-10T00:00:00Z") == "OK report"
    expect plan_line("PROMISED 1").contains(" missed=")

    sample = sample_ship.utf8_lossy()
    restart_with(
      sample.replace("13.5,", "16,").replace(`"laden_knots": 12,`, `"laden_knots": 14.5,`)
    )
    expect plan_line("PROMISED 1").contains(" loads=2035-03-19T09:00:00Z ")
    expect send("a", "ANNOUNCE parcel coal 5000 Rotterdam Norfolk 2035-03-10 2035-03-13 {expiry}")
      == "DECLINE cargo=parcel reason=no_room"

    send_sigterm()
    write_file("slower.json", sample)
    refused = run_command("--listen 127.0.0.1:8090 --ship slower.json")
    expect refused.exit_code == 2 and refused.stderr.contains("might not be kept")

    // A report still can.
    start([])
    expect status_of("REPORT none Rotterdam coal 2035-03-12T00:00:00Z") == "OK report"
    expect plan_line("PROMISED 1").contains(" missed=")
  })
}

test "a start port that has no routes is refused, and isn't saved" {
  with_server(() => {
    write_file("typo.json", ship_file().replace(`"port":"A"`, `"port":"a"`))
    refused = run_command("--listen 127.0.0.1:8091 --ship typo.json --data other")
    expect refused.exit_code == 2 and refused.stderr.contains("has no routes")

    // The second spelling would be ignored if the first had been saved.
    write_file("typo.json", ship_file().replace(`"port":"A"`, `"port":"Aa"`))
    again = run_command("--listen 127.0.0.1:8091 --ship typo.json --data other")
    expect again.exit_code == 2 and again.stderr.contains("Aa")
  })
}

// The chart in this file has no port A, where the ship first started.
fn file_without_a(start_port: Name) -> Text {
  file_for(samples.ship_without("A"), Position { ..samples.start(), port: start_port })
}

test "a chart that leaves out the port where the ship is gets refused" {
  with_server(() => {
    send_sigterm()
    write_file("new.json", file_without_a("B"))
    refused = run_command("--listen 127.0.0.1:8090 --ship new.json")
    expect refused.exit_code == 2 and refused.stderr.contains("has no routes")

    start([])
    expect send("a", announce_x) == "BID 1 cargo=x price=12115"
  })
}

test "a chart can leave out the start port once the ship has left it" {
  with_open_bid(() => {
    expect send("a", "AWARD 1").starts_with("OK 1 awarded\n")
    set_clock(day(20))

    power_loss()
    write_file("ship.json", file_without_a("A"))
    start([])
    expect send("b", "PLAN") == "FREE port=C holds=ore at=2100-01-20T00:00:00Z\nEND"
  })
}
