// Handing a promise back to the fleet.
import server/scenarios
import ../samples { day }
import ./helpers {
  announce_x, crash_and_restart, empty_plan, expiry, four_cargoes, long_delay, plan_line, send,
  set_clock, status_of, with_open_bid, with_sample_plan, with_server,
}

with scenarios

test "a released promise is a lost bid, and its cargo and group can be won again" {
  with_server(() => {
    request = "{announce_x} group"
    expect send("a", request).starts_with("BID 1 ")
    expect send("a", "AWARD 1").starts_with("OK 1 awarded\n")
    for command in ["RELEASE", "RELEASE", "REJECT", "EXPIRE"] {
      expect send("a", "{command} 1") == "OK 1 released\n{empty_plan}"
    }

    expect send("a", "AWARD 1") == "REFUSED 1 released\n{empty_plan}"
    expect send("a", request) == "BID 2 cargo=x price=12115"
    expect send("a", "AWARD 2").starts_with("OK 2 awarded\n")

    plan = send("a", "PLAN")
    crash_and_restart()
    expect send("b", "RELEASE 1") == "OK 1 released\n{plan}"
  })
}

test "a late promise can be released, and won again on new dates" {
  with_sample_plan(four_cargoes, () => {
    expect status_of(long_delay) == "OK report\nWITHDRAWN 3 cargo=steam"
    expect status_of("RELEASE 1") == "OK 1 released"
    expect plan_line("PROMISED 2")
      .contains(" starts=2035-03-14T05:00:00Z loads=2035-04-05T00:00:00Z ")
    expect send("a", "PLAN").contains("\nOPEN 4 ")

    expect status_of("RELEASE 1") == "OK 1 released"
    expect status_of("REJECT 1") == "OK 1 released"
    expect status_of("AWARD 1") == "REFUSED 1 released"
    coke = "coke coal 65000 Norfolk Tubarao 2035-03-10 2035-03-25 {expiry} march"
    expect send("a", "ANNOUNCE {coke}") == "BID 5 cargo=coke price=430542"
    expect status_of("AWARD 5") == "OK 5 awarded"
  })
}

test "only a promise that the ship hasn't set out on is released, and a refusal saves nothing" {
  (request, today, refusal) = each(
    ("PLAN", 1, "1 open"),
    ("PLAN", 2, "1 expired"),
    ("PLAN", 30, "2 unknown"),
    ("REJECT 1", 1, "1 rejected"),
    ("AWARD 1", 6, "1 started"),
    ("AWARD 1", 30, "1 started"),
  )
  with_open_bid(() => {
    _ = send("a", request)
    before = send("a", "PLAN")

    set_clock(day(today))
    plan = send("a", "PLAN")
    expect send("a", "RELEASE {refusal.cut(' ').0}") == "REFUSED {refusal}\n{plan}"

    set_clock(day(0))
    expect send("a", "PLAN") == before
  })
}
