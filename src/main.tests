// These tests run the real main on a simulated network, disk and clock.
import runtime
import tasks
import server/scenarios {
  checkpoint, set_disk_fault, run_command, close, write_bytes_until, move_clock, power_loss,
  send_sigterm, start, wait, write_bytes, write_file,
}
import ./cargo { Name }
import ./samples { day }
import ./scenes/helpers {
  announce_coke, announce_soy, announce_steam, announce_x, announcement, crash_and_restart,
  empty_plan, expiry, four_cargoes, long_delay, on_time, plan_line, race, restart_with, sample_ship,
  send, set_clock, set_date, set_time, status_of, three_cargoes, token, two_more_days,
  with_open_bid, with_sample_plan, with_sample_ship, with_server, with_ship_file,
}

with scenarios

pub fn ship_file() -> Text {
  json.encode(ShipFile {
    ship: samples.ship(),
    costs_per_day: samples.costs,
    start: samples.start(),
  })
}

test "the session in README.md, with the sample ship" {
  with_sample_ship(() => {
    for (cargo, group, reply) in [
      (
        "soy grain 60000 Santos Qingdao 2035-04-20 2035-04-30",
        "april",
        "BID 1 cargo=soy price=2185500",
      ),
      (
        "iron ore 70000 Tubarao Rotterdam 2035-04-15 2035-04-25",
        "april",
        "BID 2 cargo=iron price=1443334",
      ),
      (
        "corn grain 60000 New_Orleans Rotterdam 2035-04-18 2035-04-28",
        "",
        "DECLINE cargo=corn reason=no_room",
      ),
      (
        "coke coal 65000 Norfolk Tubarao 2035-03-10 2035-03-20",
        "",
        "BID 3 cargo=coke price=872125",
      ),
    ] {
      expect send("a", "ANNOUNCE {cargo} 2035-02-20T12:00:00Z {group}") == reply
    }

    expect send("a", "AWARD 1") == """
      OK 1 awarded
      FREE port=Rotterdam holds=coal at=2035-03-01T00:00:00Z
      OPEN 3 cargo=coke kind=coal from=Norfolk to=Tubarao price=872125 expires=2035-02-20T12:00:00Z loads_by=2035-03-12T02:00:00Z
      PROMISED 1 cargo=soy kind=grain from=Santos to=Qingdao price=2185500 starts=2035-03-29T05:00:00Z loads=2035-04-20T00:00:00Z free=2035-06-03T16:00:00Z loads_by=2035-04-20T00:00:00Z
      END
      """
  })
}

test "a bid is in the plan until it expires" {
  with_open_bid(() => {
    expect send("b", "PLAN") == """
      FREE port=A holds=coal at=2100-01-01T00:00:00Z
      OPEN 1 cargo=x kind=ore from=B to=C price=12115 expires=2100-01-02T00:00:00Z loads_by=2100-01-08T00:00:00Z
      END
      """

    set_clock(day(2))
    expect send("b", "PLAN") == "FREE port=A holds=coal at=2100-01-02T00:00:00Z\nEND"
    expect send("a", announce_x) == "DECLINE cargo=x reason=expired"
  })
}

test "announcing a cargo again gets the same bid, unless its terms have changed" {
  with_server(() => {
    for _ in 0..2 { expect send("a", announce_x) == "BID 1 cargo=x price=12115" }

    expect send("a", announcement("x", "ore B C", 8, 10))
      == "DECLINE cargo=x reason=different_terms"
    expect send("a", announcement("x", "oil B C", 8, 9)) == "ERR bad_kind"
    expect send("a", "PLAN").count("OPEN") == 1
  })
}

test "when callers want the same days at once, only one gets a bid" {
  with_server(() => {
    replies = race(["x", "y", "z"].map(id => announcement(id, "ore B C", 8, 9)))
    expect replies.count(reply => reply.starts_with("BID 1 ")) == 1
    expect replies.count(reply => reply.ends_with("reason=no_room")) == 2
  })
}

test "an award gets the revised plan, and the ship then follows it" {
  with_open_bid(() => {
    passage = "1 cargo=x kind=ore from=B to=C price=12115 starts=2100-01-06T00:00:00Z"
      + " loads=2100-01-08T00:00:00Z free=2100-01-11T00:00:00Z"
    revised = """
      OK 1 awarded
      FREE port=A holds=coal at=2100-01-01T00:00:00Z
      PROMISED {passage} loads_by=2100-01-08T00:00:00Z
      END
      """
    expect send("a", "AWARD 1") == revised
    expect send("b", "AWARD 1") == revised

    set_clock(day(7))
    expect send("a", "PLAN")
      == "UNDER_WAY {passage}\nFREE port=C holds=ore at=2100-01-11T00:00:00Z\nEND"
  })
}

test "the plan shows each promise's own times, and the latest that each cargo could load" {
  with_server(() => {
    expect send("a", announcement("x", "coal A B", 1, 9)).starts_with("BID 1 ")
    expect send("a", announcement("y", "coal B C", 1, 9)).starts_with("BID 2 ")
    expect send("a", announcement("z", "coal C D", 1, 20)).starts_with("BID 3 ")
    expect send("a", "AWARD 2").starts_with("OK 2 awarded\n")

    // If x is awarded at the last moment, y loads a day later than if x expires.
    expect send("a", "AWARD 3") == """
      OK 3 awarded
      FREE port=A holds=coal at=2100-01-01T00:00:00Z
      OPEN 1 cargo=x kind=coal from=A to=B price=11000 expires=2100-01-02T00:00:00Z loads_by=2100-01-02T00:00:00Z
      PROMISED 2 cargo=y kind=coal from=B to=C price=12100 starts=2100-01-02T00:00:00Z loads=2100-01-03T00:00:00Z free=2100-01-06T00:00:00Z loads_by=2100-01-04T00:00:00Z
      PROMISED 3 cargo=z kind=coal from=C to=D price=12000 starts=2100-01-06T00:00:00Z loads=2100-01-06T00:00:00Z free=2100-01-08T00:00:00Z loads_by=2100-01-12T00:00:00Z
      END
      """
  })
}

test "the first verdict on a bid stands" {
  (first, outcome) = each(("AWARD", "awarded"), ("REJECT", "rejected"), ("EXPIRE", "expired"))
  with_server(() => {
    expect send("a", "{first} 1") == "REFUSED 1 unknown\n{empty_plan}"
    expect send("a", announce_x).starts_with("BID 1 ")
    (status, plan) = send("a", "{first} 1").cut('\n')
    expect status == "OK 1 {outcome}"
    expect (plan == empty_plan) == (first != "AWARD")

    for later in ["AWARD", "REJECT", "EXPIRE"] {
      word = if (later == "AWARD") == (first == "AWARD") { "OK" } else { "REFUSED" }
      expect send("a", "{later} 1") == "{word} 1 {outcome}\n{plan else ""}"
    }
  })
}

test "an award for an expired bid is refused, even if the clock is then set back" {
  with_open_bid(() => {
    set_clock(day(2))
    expect send("a", "AWARD 1").starts_with("REFUSED 1 expired\n")
    set_clock(day(1))
    expect send("a", "AWARD 1").starts_with("REFUSED 1 expired\n")
  })
}

test "when an award and a rejection come at once, both callers hear the same outcome" {
  with_open_bid(() => {
    replies = race(["AWARD 1", "REJECT 1"])
    statuses = replies.map(reply => reply.lines()[0]).join(", ")
    expect statuses
      == if send("a", "PLAN") == empty_plan {
        "REFUSED 1 rejected, OK 1 rejected"
      } else {
        "OK 1 awarded, REFUSED 1 awarded"
      }
  })
}

test "when alternatives are awarded at once, only one is promised" {
  with_server(() => {
    for id in ["x", "y"] {
      expect send("a", "{announcement(id, "ore B C", 8, 9)} group").starts_with("BID ")
    }

    replies = race(["AWARD 1", "AWARD 2"])
    statuses = replies.map(reply => reply.lines()[0]).join(", ")
    expect statuses is "OK 1 awarded, REFUSED 2 withdrawn" | "REFUSED 1 withdrawn, OK 2 awarded"
    plan = send("a", "PLAN")
    expect plan.count("PROMISED") == 1 and plan.count("OPEN") == 0
  })
}

test "a released promise is a lost bid, and its cargo and group can be won again" {
  with_server(() => {
    request = "{announce_x} group"
    expect send("a", request).starts_with("BID 1 ")
    expect send("a", "AWARD 1").starts_with("OK 1 awarded\n")
    for command in ["RELEASE", "RELEASE", "REJECT", "EXPIRE"] {
      expect send("a", "{command} 1") == "OK 1 released\n{empty_plan}"
    }

    expect send("a", "AWARD 1") == "REFUSED 1 released\n{empty_plan}"
    expect send("a", request) == "BID 2 cargo=x price=12115"
    expect send("a", "AWARD 2").starts_with("OK 2 awarded\n")

    plan = send("a", "PLAN")
    crash_and_restart()
    expect send("b", "RELEASE 1") == "OK 1 released\n{plan}"
  })
}

test "only a promise that the ship hasn't set out on is released, and a refusal saves nothing" {
  (request, today, refusal) = each(
    ("PLAN", 1, "1 open"),
    ("PLAN", 2, "1 expired"),
    ("PLAN", 30, "2 unknown"),
    ("REJECT 1", 1, "1 rejected"),
    ("AWARD 1", 6, "1 started"),
    ("AWARD 1", 30, "1 started"),
  )
  with_open_bid(() => {
    _ = send("a", request)
    before = send("a", "PLAN")

    set_clock(day(today))
    plan = send("a", "PLAN")
    expect send("a", "RELEASE {refusal.cut(' ').0}") == "REFUSED {refusal}\n{plan}"

    set_clock(day(0))
    expect send("a", "PLAN") == before
  })
}

test "a report brings the ship back after a fast clock, and a refused one saves nothing" {
  with_server(() => {
    expect send("a", announcement("w", "ore B C", 8, 9)).starts_with("BID 1 ")
    set_clock(day(300))
    expect send("a", "AWARD 1").starts_with("REFUSED 1 expired\n")
    set_clock(day(0))
    expect send("a", announce_x) == "DECLINE cargo=x reason=no_room"
    expect send("a", "REPORT none A coal 2100-01-01T00:00:00Z") == "OK report\n{empty_plan}"

    set_clock(day(30))
    expect send("a", "REPORT none Nowhere coal 2100-01-01T00:00:00Z")
      == "REFUSED report no_route\nFREE port=A holds=coal at=2100-01-30T00:00:00Z\nEND"
    set_clock(day(0))
    expect send("a", announce_x) == "BID 2 cargo=x price=12115"
  })
}

test "PLAN and a decline save nothing, so a clock that was fast for them does no harm" {
  with_open_bid(() => {
    set_clock(day(30))
    expect not send("a", "PLAN").contains("OPEN")
    expect send("a", announcement("y", "ore B C", 8, 9)) == "DECLINE cargo=y reason=expired"

    set_clock(day(1))
    expect send("a", "AWARD 1").starts_with("OK 1 awarded\nFREE port=A holds=coal at=2100-01-01T")
  })
}

test "prices, outcomes and the count of bids outlast a restart with other costs" {
  with_open_bid(() => {
    expect send("a", announcement("y", "ore C B", 20, 21)).starts_with("BID 2 ")
    expect send("a", "REJECT 2").starts_with("OK 2 rejected\n")
    before = send("a", "PLAN")

    power_loss()
    write_file("ship.json", ship_file().replace(`"in_port":10000`, `"in_port":20000`))
    start([])
    expect send("b", "PLAN") == before
    expect send("b", announce_x) == "BID 1 cargo=x price=12115"
    expect send("b", "REJECT 1").starts_with("OK 1 rejected\n")
    expect send("b", announce_x) == "BID 3 cargo=x price=22115"
    expect send("b", "AWARD 2").starts_with("REFUSED 2 rejected\n")
  })
}

test "the file's start only counts the first time" {
  port = each("B", "Nowhere")
  with_server(() => {
    expect send("before", "PLAN") == empty_plan

    power_loss()
    write_file("ship.json", ship_file().replace(`"port":"A"`, "\"port\":\"{port}\""))
    start([])
    expect send("after", "PLAN") == empty_plan
  })
}

test "new figures for the ship are taken up, unless they could break a bid" {
  with_open_bid(() => {
    send_sigterm()

    // At one knot, A to B takes ten days.
    write_file("ship.json", ship_file().replace(`"empty_knots":10.0`, `"empty_knots":1.0`))
    refused = run_command("--listen 127.0.0.1:8090 --ship ship.json")
    expect refused.exit_code == 2 and refused.stderr.contains("might not be kept")

    write_file("ship.json", ship_file().replace(`"empty_knots":10.0`, `"empty_knots":5.0`))
    start([])
    expect send("a", "AWARD 1").contains("price=12115 starts=2100-01-05T00:00:00Z")
  })
}

test "a start port that has no routes is refused, and isn't saved" {
  with_server(() => {
    write_file("typo.json", ship_file().replace(`"port":"A"`, `"port":"a"`))
    refused = run_command("--listen 127.0.0.1:8091 --ship typo.json --data other")
    expect refused.exit_code == 2 and refused.stderr.contains("has no routes")

    // The second spelling would be ignored if the first had been saved.
    write_file("typo.json", ship_file().replace(`"port":"A"`, `"port":"Aa"`))
    again = run_command("--listen 127.0.0.1:8091 --ship typo.json --data other")
    expect again.exit_code == 2 and again.stderr.contains("Aa")
  })
}

// The chart in this file has no port A, where the ship first started.
fn file_without_a(start_port: Name) -> Text {
  json.encode(ShipFile {
    ship: samples.ship_without("A"),
    costs_per_day: samples.costs,
    start: Position { ..samples.start(), port: start_port },
  })
}

test "a chart that leaves out the port where the ship is gets refused" {
  with_server(() => {
    send_sigterm()
    write_file("new.json", file_without_a("B"))
    refused = run_command("--listen 127.0.0.1:8090 --ship new.json")
    expect refused.exit_code == 2 and refused.stderr.contains("has no routes")

    start([])
    expect send("a", announce_x) == "BID 1 cargo=x price=12115"
  })
}

test "a chart can leave out the start port once the ship has left it" {
  with_open_bid(() => {
    expect send("a", "AWARD 1").starts_with("OK 1 awarded\n")
    set_clock(day(20))

    power_loss()
    write_file("ship.json", file_without_a("A"))
    start([])
    expect send("b", "PLAN") == "FREE port=C holds=ore at=2100-01-20T00:00:00Z\nEND"
  })
}

test "a line that isn't a command closes the connection, and the lines after it aren't run" {
  with_server(() => {
    reply = write_bytes("stranger", "AUTH {token}\nAWARD\nHELLO\nPLAN\n", 1s)
    expect reply.bytes() == "OK desk\nERR bad_arguments\nERR unknown_command\n"
    expect reply.is_closed()
    expect send("talker", "x".repeat(2_000)) == "ERR too_long"
  })
}

test "a request that's cut off before its line ends isn't run" {
  with_open_bid(() => {
    // This could be the start of AWARD 12.
    expect write_bytes("b", "AUTH {token}\nAWARD 1", 1s).bytes() == "OK desk\n"
    close("b")
    wait(1s)
    expect send("a", "PLAN").contains("OPEN 1 ")
  })
}

test "a caller without a token can do nothing" {
  first_line = each("AWARD 1", "AUTH", "AUTH desk", "AUTH {token}0")
  with_open_bid(() => {
    reply = write_bytes("stranger", "{first_line}\nAWARD 1\n", 1s)
    expect reply.bytes() == "ERR unauthorized\n"
    expect reply.is_closed()
    expect send("a", "PLAN").contains("OPEN 1 ")
  })
}

test "a connection is closed after an hour of silence, or a minute if it hasn't signed in" {
  (greeting, allowed) = each(("AUTH {token}\n", 1h), ("", 1m))
  with_server(() => {
    _ = write_bytes("a", greeting, 1s)
    wait(allowed - 5s, jumps: 10)
    expect not write_bytes("a", "", 1s).is_closed()

    wait(10s)
    expect write_bytes("a", "", 1s).is_closed()
  })
}

test "each request starts the hour of silence again" {
  with_server(() => {
    expect write_bytes("a", "AUTH {token}\n", 1s).bytes() == "OK desk\n"
    for _ in 0..3 {
      wait(59m, jumps: 10)
      expect write_bytes("a", "PLAN\n", 1s).bytes() == "{empty_plan}\n"
    }
  })
}

test "a shutdown doesn't wait for an idle client" {
  with_server(() => {
    expect write_bytes("a", "AUTH {token}\r\n", 1s).bytes() == "OK desk\n"
    since = checkpoint()
    send_sigterm()
    expect since.exit_codes() == [0]
    elapsed_ms = checkpoint().at - since.at
    expect elapsed_ms < 1000
  })
}

test "an award that can't be saved isn't confirmed, and can be sent again" {
  with_open_bid(() => {
    set_disk_fault(:full)
    expect send("a", "AWARD 1") == "ERR down"
    expect send("a", "PLAN").contains("OPEN 1 ")

    set_disk_fault(:ok)
    expect send("a", "AWARD 1").starts_with("OK 1 awarded\n")
  })
}

test "no bid is made while memory is too full to take its award" {
  (verdict, outcome) = each(("AWARD", "awarded"), ("REJECT", "rejected"), ("EXPIRE", "expired"))
  with_open_bid(() => {
    before = send("a", "PLAN")

    // This shortage is past the store's reserve, so no change at all can add a row.
    runtime.simulate_memory_shortage(true)
    expect send("a", announcement("y", "ore C B", 20, 21)) == "ERR down"
    expect send("a", "{verdict} 1") == "ERR down"
    expect send("a", "PLAN") == before

    runtime.simulate_memory_shortage(false)
    expect send("a", "{verdict} 1").starts_with("OK 1 {outcome}\n")
    expect send("a", announcement("y", "ore C B", 20, 21)).starts_with("BID 2 ")
  })
}

test "an extension is taken while memory is too full for a bid" {
  with_open_bid(() => {
    runtime.simulate_memory_shortage(true)
    expect send("a", announcement("y", "ore C B", 20, 21)) == "ERR down"
    expect send("a", "EXTEND 1 2100-01-04T00:00:00Z").starts_with("OK 1 extended\n")

    runtime.simulate_memory_shortage(false)
    set_clock(day(3))
    expect send("a", "AWARD 1").starts_with("OK 1 awarded\n")
  })
}

// These run many times, each with a different fault inside `simulate`: a crash, a power loss, a
// full disk or a failed sync, at each write and sync in turn.
test "whatever fails, a bid that was sent can be awarded" {
  with_server(() => {
    reply = simulate(() => send("a", announce_x))
    bid = "BID 1 cargo=x price=12115"
    if reply != bid { expect send("b", announce_x) == bid }

    crash_and_restart()
    expect send("b", "AWARD 1").starts_with("OK 1 awarded\n")
  })
}

test "whatever fails, an award happens whole or not at all, and a confirmed one is kept" {
  with_server(() => {
    for id in ["x", "y"] {
      expect send("a", "{announcement(id, "ore B C", 8, 9)} group").starts_with("BID ")
    }

    before = send("a", "PLAN")
    reply = simulate(() => send("a", "AWARD 2"))

    after = send("b", "PLAN")
    was_saved = after.count("PROMISED 2 ") == 1 and not after.contains("OPEN")
    expect was_saved or (after == before and not reply.starts_with("OK"))
    expect send("b", "AWARD 2").count("PROMISED") == 1

    crash_and_restart()
    expect send("b", "AWARD 1").starts_with("REFUSED 1 withdrawn\n")
  })
}

test "whatever fails, a verdict or a release is kept once it's confirmed, even if only a repeat is" {
  (request, status) = each(("AWARD 2", "OK 2 awarded\n"), ("RELEASE 1", "OK 1 released\n"))
  with_open_bid(() => {
    expect send("a", "AWARD 1").starts_with("OK 1 awarded\n")
    expect send("a", announcement("y", "ore C B", 20, 21)).starts_with("BID 2 ")

    replies = simulate(() => tasks.map(["b", "c"], caller => send(caller, request)))
    confirmed = replies.first_where(reply => reply.starts_with(status)) else send("d", request)

    crash_and_restart()
    expect "{status}{send("d", "PLAN")}" == confirmed
  })
}

test "whatever fails, a report or a release is saved whole or not at all, and kept if confirmed" {
  (request, award, refusal) = each(
    ("REPORT none A coal 2100-01-25T00:00:00Z", "AWARD 2", "REFUSED 2 withdrawn"),
    ("RELEASE 1", "AWARD 1", "REFUSED 1 released"),
  )
  with_open_bid(() => {
    expect send("a", "AWARD 1").starts_with("OK 1 awarded\n")
    expect send("a", announcement("y", "ore C B", 20, 21)).starts_with("BID 2 ")

    before = send("a", "PLAN")
    reply = simulate(() => send("a", request))

    after = send("b", "PLAN")
    expect send("b", request).starts_with("OK ")
    whole = send("b", "PLAN")
    expect whole != before and (after == whole or (after == before and not reply.starts_with("OK")))

    crash_and_restart()
    expect send("b", award) == "{refusal}\n{whole}"
  })
}

test "whatever fails, an extension is kept once it's confirmed, even if only a repeat is" {
  with_open_bid(() => {
    before = send("a", "PLAN")
    extended = before.replace("expires=2100-01-02", "expires=2100-01-04")
    request = "EXTEND 1 2100-01-04T00:00:00Z"
    confirmed = "OK 1 extended\n{extended}"

    // A repeat writes nothing, so it mustn't be confirmed before the first try is on disk.
    replies = simulate(() => tasks.map(["b", "c"], caller => send(caller, request)))
    if not replies.has(confirmed) {
      after = send("d", "PLAN")
      expect after == before or after == extended
      expect send("d", request) == confirmed
    }

    crash_and_restart()
    expect send("d", "PLAN") == extended
  })
}

// ## Reports and releases, with the sample ship

test "a small delay withdraws nothing, and outlasts a crash" {
  with_sample_plan(four_cargoes, () => {
    report = "REPORT none Rotterdam coal 2035-03-03T00:00:00Z"
    expect status_of(report) == "OK report"
    plan = send("a", "PLAN")
    expect plan.starts_with("FREE port=Rotterdam holds=coal at=2035-03-03T00:00:00Z\n")
    expect plan_line("PROMISED 1").contains(" loads=2035-03-14T02:00:00Z ")
    expect plan_line("PROMISED 2").contains(" loads=2035-04-10T22:00:00Z ")
    expect send("a", report) == "OK report\n{plan}"

    crash_and_restart()
    expect send("b", "PLAN") == plan
  })
}

test "with room for one of two open bids, the higher number is withdrawn for good" {
  with_sample_plan(four_cargoes, () => {
    expect status_of("REPORT none Rotterdam coal 2035-03-08T00:00:00Z")
      == "OK report\nWITHDRAWN 4 cargo=corn"
    expect status_of(on_time) == "OK report"
    expect status_of("AWARD 4") == "REFUSED 4 withdrawn"
    expect status_of("AWARD 3") == "OK 3 awarded"
  })
}

test "a late promise is shown and kept from being later, and the ship goes on bidding" {
  with_sample_plan(four_cargoes, () => {
    expect status_of(long_delay) == "OK report\nWITHDRAWN 3 cargo=steam"
    expect send("a", "PLAN").contains("\nOPEN 4 ")
    soy = plan_line("PROMISED 2")
    expect soy.contains(" loads=2035-04-19T22:00:00Z ") and not soy.contains("missed")
    expect plan_line("PROMISED 1")
      == "PROMISED 1 cargo=coke kind=coal from=Norfolk to=Tubarao price=872125"
        + " starts=2035-03-12T00:00:00Z loads=2035-03-23T02:00:00Z free=2035-04-13T10:00:00Z"
        + " loads_by=2035-03-23T02:00:00Z missed=2035-03-20T23:59:59Z"

    crash_and_restart()
    expect send("a", "ANNOUNCE early coal 1000 Rotterdam Norfolk 2035-03-01 2035-03-13 {expiry}")
      == "DECLINE cargo=early reason=no_room"
    expect send("a", "ANNOUNCE iron ore 70000 Tubarao Qingdao 2035-07-01 2035-07-31 {expiry}")
      == "BID 5 cargo=iron price=2115125"

    expect status_of(on_time) == "OK report"
    coke = plan_line("PROMISED 1")
    expect coke.contains(" loads=2035-03-12T02:00:00Z ") and not coke.contains("missed")
  })
}

test "a late promise can be released, and won again on new dates" {
  with_sample_plan(four_cargoes, () => {
    expect status_of(long_delay) == "OK report\nWITHDRAWN 3 cargo=steam"
    expect status_of("RELEASE 1") == "OK 1 released"
    expect plan_line("PROMISED 2")
      .contains(" starts=2035-03-14T05:00:00Z loads=2035-04-05T00:00:00Z ")
    expect send("a", "PLAN").contains("\nOPEN 4 ")

    expect status_of("RELEASE 1") == "OK 1 released"
    expect status_of("REJECT 1") == "OK 1 released"
    expect status_of("AWARD 1") == "REFUSED 1 released"
    coke = "coke coal 65000 Norfolk Tubarao 2035-03-10 2035-03-25 {expiry} march"
    expect send("a", "ANNOUNCE {coke}") == "BID 5 cargo=coke price=430542"
    expect status_of("AWARD 5") == "OK 5 awarded"
  })
}

test "a refused report or release leaves the plan as it was" {
  with_sample_plan(four_cargoes, () => {
    before = send("a", "PLAN")
    expect status_of("REPORT none Atlantis coal 2035-03-03T00:00:00Z") == "REFUSED report no_route"
    expect status_of("REPORT 1 Tubarao coal 2035-04-09T00:00:00Z") == "REFUSED report not_started"
    expect send("a", "REPORT none Rotterdam sand 2035-03-03T00:00:00Z") == "ERR bad_kind"
    expect status_of("RELEASE 3") == "REFUSED 3 open"
    expect status_of("RELEASE 9") == "REFUSED 9 unknown"
    expect send("a", "PLAN") == before
  })
}

test "a cargo that's aboard stays under way until the reported time" {
  with_sample_plan(four_cargoes, () => {
    set_date(3, 25)
    before = plan_line("UNDER_WAY 1")
    expect status_of("REPORT 1 Tubarao coal 2035-04-22T00:00:00Z") == "OK report"
    expect plan_line("UNDER_WAY 1") == "{before.cut_text(" free=").0} free=2035-04-22T00:00:00Z"

    for (date, words) in [(21, "PROMISED 2"), (22, "UNDER_WAY 2")] {
      set_date(4, date)
      soy = plan_line(words)
      expect soy.contains(" loads=2035-04-28T12:00:00Z ")
      expect soy.ends_with(" missed=2035-04-25T23:59:59Z")
    }
  })
}

test "a report brings back a plan that has run ahead of the ship" {
  with_sample_plan(four_cargoes, () => {
    set_date(4, 5)
    expect send("a", "PLAN").starts_with("UNDER_WAY 2 ")
    expect status_of("REPORT 1 Tubarao coal 2035-04-08T00:00:00Z") == "OK report"
    expect send("a", "PLAN").starts_with("FREE port=Tubarao holds=coal at=2035-04-08T00:00:00Z\n")
    expect plan_line("PROMISED 2")
      .contains(" starts=2035-04-08T00:00:00Z loads=2035-04-14T12:00:00Z ")
  })
}

test "a cargo that hasn't been loaded is a promise again, and can then be released" {
  with_sample_plan(four_cargoes, () => {
    set_date(3, 5)
    expect status_of("RELEASE 1") == "REFUSED 1 started"
    expect status_of("REPORT none Norfolk clean 2035-03-22T00:00:00Z") == "OK report"
    expect send("a", "PLAN").starts_with("FREE port=Norfolk holds=clean at=2035-03-22T00:00:00Z\n")
    coke = plan_line("PROMISED 1")
    expect coke.contains(" loads=2035-03-22T00:00:00Z ")
    expect coke.ends_with(" missed=2035-03-20T23:59:59Z")
    expect plan_line("PROMISED 2").contains(" loads=2035-04-18T20:00:00Z ")

    expect status_of("RELEASE 1") == "OK 1 released"
    expect plan_line("PROMISED 2").contains(" loads=2035-04-06T03:00:00Z ")
  })
}

test "when an award and a report come at once, the bid is either a late promise or withdrawn" {
  with_sample_plan(four_cargoes, () => {
    replies = race(["AWARD 3", long_delay])
    if replies[0].starts_with("OK 3 awarded\n") {
      expect replies[1].starts_with("OK report\nWITHDRAWN 4 cargo=corn\nFREE ")
      expect plan_line("PROMISED 3").ends_with(" missed=2035-05-12T23:59:59Z")
    } else {
      expect replies[1].starts_with("OK report\nWITHDRAWN 3 cargo=steam\nFREE ")
      expect replies[0] == "REFUSED 3 withdrawn\n{send("a", "PLAN")}"
    }
  })
}

test "when a release and its repeat come at once, both callers hear the same" {
  with_sample_plan(four_cargoes, () => {
    replies = race(["RELEASE 1", "RELEASE 1"])
    plan = send("a", "PLAN")
    expect replies.all(reply => reply == "OK 1 released\n{plan}") and plan.count("PROMISED") == 1
  })
}

// ## Extensions, with the sample ship

test "an extension changes just that bid's expiry, can be sent again, and outlasts a crash" {
  with_sample_plan(four_cargoes, () => {
    steam = "OPEN 3 cargo=steam kind=coal from=Rotterdam to=Norfolk price=1261917"
      + " expires=2035-02-22T12:00:00Z loads_by=2035-05-03T17:00:00Z"
    plan = send("a", "PLAN").replace(plan_line("OPEN 3"), steam)
    for _ in 0..2 { expect send("a", two_more_days) == "OK 3 extended\n{plan}" }

    crash_and_restart()
    expect send("b", "PLAN") == plan
  })
}

test "an extended bid can be awarded in the extra time, and no other can" {
  with_sample_plan(four_cargoes, () => {
    expect status_of(two_more_days) == "OK 3 extended"
    set_time("2035-02-21T12:00:00Z")
    expect send("a", "AWARD 3").starts_with("OK 3 awarded\n")
    expect send("a", "AWARD 4").starts_with("REFUSED 4 expired\n")
  })
}

test "the extra time runs out" {
  with_sample_plan(four_cargoes, () => {
    expect status_of(two_more_days) == "OK 3 extended"
    set_time("2035-02-22T12:00:00Z")
    expect status_of(two_more_days) == "REFUSED 3 expired"
    expect status_of("AWARD 3") == "REFUSED 3 expired"
  })
}

test "a bid can be extended twice, and the first extension then can't undo the second" {
  with_sample_plan(four_cargoes, () => {
    expect status_of(two_more_days) == "OK 3 extended"
    expect status_of("EXTEND 3 2035-02-25T09:00:00-03:00") == "OK 3 extended"
    expect plan_line("OPEN 3").contains(" expires=2035-02-25T12:00:00Z ")

    plan = send("a", "PLAN")
    expect send("a", two_more_days) == "REFUSED 3 earlier\n{plan}"
    expect send("a", "PLAN") == plan
  })
}

test "the new expiry is one of the cargo's terms, before and after its award" {
  with_sample_plan(four_cargoes, () => {
    steam = "ANNOUNCE steam coal 60000 Rotterdam Norfolk 2035-05-01 2035-05-12"
    for (request, status) in [(two_more_days, "OK 3 extended"), ("AWARD 3", "OK 3 awarded")] {
      expect status_of(request) == status
      expect send("a", "{steam} 2035-02-22T12:00:00Z") == "BID 3 cargo=steam price=1261917"
      expect send("a", "{steam} {expiry}") == "DECLINE cargo=steam reason=different_terms"
    }
  })
}

test "a bid that isn't open isn't extended" {
  (request, number, word) = each(
    ("PLAN", 1, "awarded"),
    ("PLAN", 9, "unknown"),
    ("REJECT 4", 4, "rejected"),
    ("EXPIRE 4", 4, "expired"),
    ("RELEASE 1", 1, "released"),
    (long_delay, 3, "withdrawn"),
  )
  with_sample_plan(four_cargoes, () => {
    _ = send("a", request)
    before = send("a", "PLAN")
    expect status_of("EXTEND {number} 2035-02-22T12:00:00Z") == "REFUSED {number} {word}"
    expect send("a", "PLAN") == before
  })
}

test "a malformed extension gets an error" {
  with_sample_plan(four_cargoes, () => {
    expect send("a", "EXTEND 3") == "ERR bad_arguments"
    expect send("a", "EXTEND 0 2035-02-22T12:00:00Z") == "ERR bad_number"
    expect send("a", "EXTEND 3 2035-02-22") == "ERR bad_time"
  })
}

test "an extension is refused if waiting that long could make any cargo late" {
  with_sample_plan(four_cargoes, () => {
    // Steam could still load if it were awarded on May 10, but corn couldn't follow it.
    before = send("a", "PLAN")
    for expires in ["2035-05-10T00:00:00Z", "9999-12-31T23:59:59Z"] {
      expect status_of("EXTEND 3 {expires}") == "REFUSED 3 no_room"
      expect send("a", "PLAN") == before
    }

    // It takes half a day to clean the holds for steam, whose last day is May 12.
    expect status_of("REJECT 4") == "OK 4 rejected"
    expect status_of("EXTEND 3 2035-05-12T12:00:00Z") == "REFUSED 3 no_room"
    expect status_of("EXTEND 3 2035-05-12T11:59:59Z") == "OK 3 extended"
    expect plan_line("OPEN 3").ends_with(" loads_by=2035-05-12T23:59:59Z")
  })
}

test "a refused or repeated extension doesn't save the time" {
  (request, status) = each(
    (two_more_days, "OK 3 extended"),
    ("EXTEND 3 {expiry}", "REFUSED 3 earlier"),
    ("EXTEND 3 2036-01-01T00:00:00Z", "REFUSED 3 no_room"),
    ("EXTEND 4 2035-02-22T12:00:00Z", "REFUSED 4 expired"),
  )
  with_sample_plan(four_cargoes, () => {
    expect status_of(two_more_days) == "OK 3 extended"
    before = send("a", "PLAN")

    set_date(2, 21)
    expect status_of(request) == status
    set_date(1, 1)
    expect send("a", "PLAN") == before
  })
}

test "when two extensions come at once, the later time stands" {
  with_sample_plan(four_cargoes, () => {
    replies = race([two_more_days, "EXTEND 3 2035-02-25T12:00:00Z"])
    plan = send("a", "PLAN")
    expect replies[1] == "OK 3 extended\n{plan}" and plan.contains(" expires=2035-02-25T12:00:00Z ")
    expect replies[0] == "REFUSED 3 earlier\n{plan}"
      or replies[0] == replies[1].replace("2035-02-25", "2035-02-22")
  })
}

test "when an extension and a new cargo want the same days at once, only one gets them" {
  with_server(() => {
    expect send("a", announcement("x", "ore B C", 8, 15)).starts_with("BID 1 ")
    replies = race(["EXTEND 1 2100-01-13T00:00:00Z", announcement("y", "ore C B", 13, 14)])
    if replies[0].starts_with("OK 1 extended\n") {
      expect replies[1] == "DECLINE cargo=y reason=no_room"
    } else {
      expect replies[0].starts_with("REFUSED 1 no_room\n") and replies[1].starts_with("BID 2 ")
    }
  })
}

// ## Fractions of a second, with the sample ship

test "an expiry is the same with or without its milliseconds" {
  with_sample_plan(three_cargoes, () => {
    expiries = ["2035-02-22T12:00:00.250Z", "2035-02-22T12:00:00Z"]
    for expires in expiries { expect status_of("EXTEND 3 {expires}") == "OK 3 extended" }

    for expires in expiries {
      expect send("a", announce_steam.replace(expiry, expires)) == "BID 3 cargo=steam price=1261917"
    }
  })
}

test "a ship that's ready in the last second of a cargo's dates hasn't missed them" {
  now = each("2035-01-01T00:00:00Z", "2035-03-20T23:59:59.100Z")
  with_sample_plan(three_cargoes, () => {
    set_time(now)
    reply = send("a", "REPORT none Norfolk clean 2035-03-20T23:59:59.999Z")
    expect reply.starts_with("OK report\n") and reply.contains(" loads=2035-03-20T23:59:59Z ")
    expect not reply.contains("missed")
  })
}

test "a time past the year 9999 is shown as the last second of that year" {
  with_sample_plan(three_cargoes, () => {
    expect status_of("REPORT none Rotterdam coal 9999-12-31T23:59:59Z").starts_with("OK report")
    expect plan_line("PROMISED 1").contains(" loads=9999-12-31T23:59:59Z ")
  })
}

// ## Repeats

// The chart has 100 ports with every distance listed, and the ship is idle.
fn large_ship_file() -> Text {
  var ship = samples.ship()
  ship.miles = Map()
  for from in 1..100 {
    for to in 0..from { ship.miles.get_or_insert("P{from}", Map()).put("P{to}", 900) }
  }

  start = Position { port: "P0", last_cargo: none, free_at: Moment.epoch() }
  json.encode(ShipFile { ship, costs_per_day: samples.costs, start })
}

test "repeated verdicts and releases need no room on the disk" {
  set_time_limit(120s)
  with_ship_file(large_ship_file(), () => {
    for number in 1..=3 {
      dates = "2100-0{3 * number}-01 2100-0{3 * number}-20 2100-01-02T00:00:00Z"
      expect send("a", "ANNOUNCE c{number} ore 10000 P1 P2 {dates}").starts_with("BID {number} ")
    }

    for request in ["AWARD 1", "AWARD 3", "RELEASE 3"] {
      expect send("a", request).starts_with("OK ")
    }

    // This disk refuses every write, as a real one does once the store's reserve is used up.
    set_disk_fault(:full, optional: true)
    for _ in 0..100 {
      wait(1s)
      for (request, status) in [
        ("AWARD 1", "OK 1 awarded"),
        ("REJECT 1", "REFUSED 1 awarded"),
        ("AWARD 99", "REFUSED 99 unknown"),
        ("RELEASE 3", "OK 3 released"),
      ] {
        expect send("a", request).starts_with("{status}\nFREE ")
      }
    }

    set_disk_fault(:ok)
    expect send("a", "AWARD 2").starts_with("OK 2 awarded\n")
  })
}

test "a verdict or a release that decides nothing doesn't save the time" {
  (request, status) = each(
    ("AWARD 1", "OK 1 awarded"),
    ("EXPIRE 1", "REFUSED 1 awarded"),
    ("AWARD 2", "REFUSED 2 released"),
    ("RELEASE 2", "OK 2 released"),
    ("REJECT 4", "OK 4 rejected"),
    ("AWARD 99", "REFUSED 99 unknown"),
  )
  with_sample_plan(four_cargoes, () => {
    expect status_of("RELEASE 2") == "OK 2 released"
    expect status_of("REJECT 4") == "OK 4 rejected"
    before = send("a", "PLAN")

    set_date(3, 5)
    expect status_of(request) == status
    set_date(1, 1)
    expect send("a", "PLAN") == before
  })
}

// ## A late promise that comes back within its dates, with the sample ship

test "faster figures bring a promise within its dates, and a new cargo or slower ones can't undo that" {
  with_sample_ship(() => {
    set_date(1, 1)
    expect send("a", announce_coke).starts_with("BID 1 ")
    expect status_of("AWARD 1") == "OK 1 awarded"
    expect status_of("REPORT none Rotterdam coal 2035-03-10T00:00:00Z") == "OK report"
    expect plan_line("PROMISED 1").contains(" missed=")

    sample = sample_ship.utf8_lossy()
    restart_with(
      sample.replace("13.5,", "16,").replace(`"laden_knots": 12,`, `"laden_knots": 14.5,`)
    )
    expect plan_line("PROMISED 1").contains(" loads=2035-03-19T09:00:00Z ")
    expect send("a", "ANNOUNCE parcel coal 5000 Rotterdam Norfolk 2035-03-10 2035-03-13 {expiry}")
      == "DECLINE cargo=parcel reason=no_room"

    send_sigterm()
    write_file("slower.json", sample)
    refused = run_command("--listen 127.0.0.1:8090 --ship slower.json")
    expect refused.exit_code == 2 and refused.stderr.contains("might not be kept")

    // A report still can.
    start([])
    expect status_of("REPORT none Rotterdam coal 2035-03-12T00:00:00Z") == "OK report"
    expect plan_line("PROMISED 1").contains(" missed=")
  })
}

test "an extension can't take a promise out of its dates again" {
  with_sample_ship(() => {
    set_date(1, 1)
    expect send("a", announce_soy).starts_with("BID 1 ")
    expect status_of("AWARD 1") == "OK 1 awarded"
    expect status_of("REPORT none Tubarao coal 2035-04-19T18:00:00Z") == "OK report"
    expect send("a", "ANNOUNCE iron ore 1000 Tubarao Santos 2035-04-19 2035-04-25 {expiry}")
      == "BID 2 cargo=iron price=-5125"

    restart_with(sample_ship.utf8_lossy().replace(`"grain": 120`, `"grain": 104`))
    expect not plan_line("PROMISED 1").contains("missed")
    for hour in ["08", "04"] {
      expect status_of("EXTEND 2 2035-04-20T{hour}:00:00Z") == "REFUSED 2 no_room"
    }

    expect status_of("EXTEND 2 2035-04-20T03:59:59Z") == "OK 2 extended"
    soy = plan_line("PROMISED 1")
    expect soy.contains(" loads=2035-04-25T23:59:59Z ") and not soy.contains("missed")
  })
}

// ## Promises that can't have been loaded, with the sample ship

// The plan has counted coke and soy as discharged, and the clock then shows this day of 2035.
fn after_a_fast_clock(month: Int, day_of_month: Int, scenario: fn()) {
  with_sample_plan(three_cargoes, () => {
    set_time("2036-01-01T00:00:00Z")
    expect send("a", "REJECT 3")
      == "OK 3 expired\nFREE port=Rotterdam holds=grain at=2036-01-01T00:00:00Z\nEND"
    set_date(month, day_of_month)
    scenario()
  })
}

const soy_as_promised = "PROMISED 2 cargo=soy kind=grain from=Santos to=Rotterdam price=1379250"
  + " starts=2035-04-02T10:00:00Z loads=2035-04-08T22:00:00Z free=2035-05-03T05:00:00Z"
  + " loads_by=2035-04-08T22:00:00Z"

test "a report returns the promises that a fast clock discharged, but not the bids that it expired" {
  crashes = each(false, true)
  after_a_fast_clock(1, 1, () => {
    if crashes { crash_and_restart() }

    for _ in 0..2 {
      expect send("a", on_time) == """
        OK report
        FREE port=Rotterdam holds=coal at=2035-03-01T00:00:00Z
        PROMISED 1 cargo=coke kind=coal from=Norfolk to=Tubarao price=872125 starts=2035-03-01T00:00:00Z loads=2035-03-12T02:00:00Z free=2035-04-02T10:00:00Z loads_by=2035-03-12T02:00:00Z
        {soy_as_promised}
        END
        """
    }

    expect send("a", announce_coke.replace("coke", "twin")) == "DECLINE cargo=twin reason=no_room"
    expect status_of("AWARD 3") == "REFUSED 3 expired"
    expect status_of("RELEASE 1") == "OK 1 released"
  })
}

test "the cargo that's named as loaded doesn't return, unless a later report takes that back" {
  after_a_fast_clock(3, 5, () => {
    expect send("a", "REPORT 1 Tubarao coal 2035-04-02T10:00:00Z")
      == "OK report\nFREE port=Tubarao holds=coal at=2035-04-02T10:00:00Z\n{soy_as_promised}\nEND"

    expect status_of("REPORT none Norfolk coal 2035-03-11T00:00:00Z") == "OK report"
    expect plan_line("PROMISED 1").contains(" loads=2035-03-11T06:00:00Z ")
  })
}

test "a cargo whose first loading time has passed doesn't return" {
  after_a_fast_clock(3, 15, () => {
    expect status_of("REPORT none Norfolk coal 2035-03-16T00:00:00Z") == "OK report"
    expect send("a", "PLAN").count("cargo=") == 1
    expect plan_line("PROMISED 2").contains(" loads=2035-04-05T03:00:00Z ")
  })
}

test "a report can't have a cargo discharged by its first loading time" {
  with_sample_plan(three_cargoes, () => {
    set_date(3, 5)
    before = send("a", "PLAN")
    for place in [
      "Norfolk clean 2035-03-08T00:00:00Z",
      "Norfolk clean 2035-03-10T00:00:00Z",
      "Norfolk clean 2035-03-10T00:00:00.999Z",
      "Norfolk clean 2035-01-01T00:00:00Z",
      "Atlantis clean 2035-03-08T00:00:00Z",
    ] {
      expect send("a", "REPORT 1 {place}") == "REFUSED report too_soon\n{before}"
    }

    expect status_of("REPORT 2 Norfolk clean 2035-03-08T00:00:00Z") == "REFUSED report not_started"
    expect send("a", "PLAN") == before
    expect status_of("REPORT 1 Norfolk clean 2035-03-10T00:00:01Z") == "OK report"

    // A past time counts as now, which is late enough.
    set_date(3, 11)
    expect status_of("REPORT 1 Norfolk clean 2035-01-01T00:00:00Z") == "OK report"
  })
}
