// A full disk, full memory and crashes.
import runtime
import tasks
import server/scenarios { set_disk_fault, wait }
import ../main { file_for }
import ../samples { day }
import ../ship { Position }
import ./helpers {
  announce_x, announcement, crash_and_restart, send, set_clock, with_open_bid, with_server,
  with_ship_file,
}

with scenarios

// ## A full disk

test "an award that can't be saved isn't confirmed, and can be sent again" {
  with_open_bid(() => {
    set_disk_fault(:full)
    expect send("a", "AWARD 1") == "ERR down"
    expect send("a", "PLAN").contains("OPEN 1 ")

    set_disk_fault(:ok)
    expect send("a", "AWARD 1").starts_with("OK 1 awarded\n")
  })
}

// The chart has 100 ports with every distance listed, and the ship is idle.
fn large_ship_file() -> Text {
  var ship = samples.ship()
  ship.miles = Map()
  for from in 1..100 {
    for to in 0..from { ship.miles.get_or_insert("P{from}", Map()).put("P{to}", 900) }
  }

  file_for(ship, Position { port: "P0", last_cargo: none, free_at: Moment.epoch() })
}

test "repeated verdicts and releases need no room on the disk" {
  set_time_limit(120s)
  with_ship_file(large_ship_file(), () => {
    for number in 1..=3 {
      dates = "2100-0{3 * number}-01 2100-0{3 * number}-20 2100-01-02T00:00:00Z"
      expect send("a", "ANNOUNCE c{number} ore 10000 P1 P2 {dates}").starts_with("BID {number} ")
    }

    for request in ["AWARD 1", "AWARD 3", "RELEASE 3"] {
      expect send("a", request).starts_with("OK ")
    }

    // This disk refuses every write, as a real one does once the store's reserve is used up.
    set_disk_fault(:full, optional: true)
    for _ in 0..100 {
      wait(1s)
      for (request, status) in [
        ("AWARD 1", "OK 1 awarded"),
        ("REJECT 1", "REFUSED 1 awarded"),
        ("AWARD 99", "REFUSED 99 unknown"),
        ("RELEASE 3", "OK 3 released"),
      ] {
        expect send("a", request).starts_with("{status}\nFREE ")
      }
    }

    set_disk_fault(:ok)
    expect send("a", "AWARD 2").starts_with("OK 2 awarded\n")
  })
}

// ## Full memory

test "no bid is made while memory is too full to take its award" {
  (verdict, outcome) = each(("AWARD", "awarded"), ("REJECT", "rejected"), ("EXPIRE", "expired"))
  with_open_bid(() => {
    before = send("a", "PLAN")

    // This shortage is past the store's reserve, so no change at all can add a row.
    runtime.simulate_memory_shortage(true)
    expect send("a", announcement("y", "ore C B", 20, 21)) == "ERR down"
    expect send("a", "{verdict} 1") == "ERR down"
    expect send("a", "PLAN") == before

    runtime.simulate_memory_shortage(false)
    expect send("a", "{verdict} 1").starts_with("OK 1 {outcome}\n")
    expect send("a", announcement("y", "ore C B", 20, 21)).starts_with("BID 2 ")
  })
}

test "an extension is taken while memory is too full for a bid" {
  with_open_bid(() => {
    runtime.simulate_memory_shortage(true)
    expect send("a", announcement("y", "ore C B", 20, 21)) == "ERR down"
    expect send("a", "EXTEND 1 2100-01-04T00:00:00Z").starts_with("OK 1 extended\n")

    runtime.simulate_memory_shortage(false)
    set_clock(day(3))
    expect send("a", "AWARD 1").starts_with("OK 1 awarded\n")
  })
}

// ## Any fault

// These run many times, each with a different fault inside `simulate`: a crash, a power loss, a
// full disk or a failed sync, at each write and sync in turn.
test "whatever fails, a bid that was sent can be awarded" {
  with_server(() => {
    reply = simulate(() => send("a", announce_x))
    bid = "BID 1 cargo=x price=12115"
    if reply != bid { expect send("b", announce_x) == bid }

    crash_and_restart()
    expect send("b", "AWARD 1").starts_with("OK 1 awarded\n")
  })
}

test "whatever fails, an award happens whole or not at all, and a confirmed one is kept" {
  with_server(() => {
    for id in ["x", "y"] {
      expect send("a", "{announcement(id, "ore B C", 8, 9)} group").starts_with("BID ")
    }

    before = send("a", "PLAN")
    reply = simulate(() => send("a", "AWARD 2"))

    after = send("b", "PLAN")
    was_saved = after.count("PROMISED 2 ") == 1 and not after.contains("OPEN")
    expect was_saved or (after == before and not reply.starts_with("OK"))
    expect send("b", "AWARD 2").count("PROMISED") == 1

    crash_and_restart()
    expect send("b", "AWARD 1").starts_with("REFUSED 1 withdrawn\n")
  })
}

test "whatever fails, a verdict or a release is kept once it's confirmed, even if only a repeat is" {
  (request, status) = each(("AWARD 2", "OK 2 awarded\n"), ("RELEASE 1", "OK 1 released\n"))
  with_open_bid(() => {
    expect send("a", "AWARD 1").starts_with("OK 1 awarded\n")
    expect send("a", announcement("y", "ore C B", 20, 21)).starts_with("BID 2 ")

    replies = simulate(() => tasks.map(["b", "c"], caller => send(caller, request)))
    confirmed = replies.first_where(reply => reply.starts_with(status)) else send("d", request)

    crash_and_restart()
    expect "{status}{send("d", "PLAN")}" == confirmed
  })
}

test "whatever fails, a report or a release is saved whole or not at all, and kept if confirmed" {
  (request, award, refusal) = each(
    ("REPORT none A coal 2100-01-25T00:00:00Z", "AWARD 2", "REFUSED 2 withdrawn"),
    ("RELEASE 1", "AWARD 1", "REFUSED 1 released"),
  )
  with_open_bid(() => {
    expect send("a", "AWARD 1").starts_with("OK 1 awarded\n")
    expect send("a", announcement("y", "ore C B", 20, 21)).starts_with("BID 2 ")

    before = send("a", "PLAN")
    reply = simulate(() => send("a", request))

    after = send("b", "PLAN")
    expect send("b", request).starts_with("OK ")
    whole = send("b", "PLAN")
    expect whole != before and (after == whole or (after == before and not reply.starts_with("OK")))

    crash_and_restart()
    expect send("b", award) == "{refusal}\n{whole}"
  })
}

test "whatever fails, an extension is kept once it's confirmed, even if only a repeat is" {
  with_open_bid(() => {
    before = send("a", "PLAN")
    extended = before.replace("expires=2100-01-02", "expires=2100-01-04")
    request = "EXTEND 1 2100-01-04T00:00:00Z"
    confirmed = "OK 1 extended\n{extended}"

    // A repeat writes nothing, so it mustn't be confirmed before the first try is on disk.
    replies = simulate(() => tasks.map(["b", "c"], caller => send(caller, request)))
    if not replies.has(confirmed) {
      after = send("d", "PLAN")
      expect after == before or after == extended
      expect send("d", request) == confirmed
    }

    crash_and_restart()
    expect send("d", "PLAN") == extended
  })
}
