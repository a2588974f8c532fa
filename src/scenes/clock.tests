// Which requests save the time. That shows when the clock is put back.
import server/scenarios
import ../samples { day }
import ./helpers {
  announce_coke, announce_x, announcement, empty_plan, expiry, four_cargoes, send, set_clock,
  set_date, status_of, three_cargoes, two_more_days, with_open_bid, with_sample_plan, with_server,
}

with scenarios

test "an award for an expired bid is refused, even if the clock is then set back" {
  with_open_bid(() => {
    set_clock(day(2))
    expect send("a", "AWARD 1").starts_with("REFUSED 1 expired\n")
    set_clock(day(1))
    expect send("a", "AWARD 1").starts_with("REFUSED 1 expired\n")
  })
}

test "a report brings the ship back after a fast clock, and a refused one saves nothing" {
  with_server(() => {
    expect send("a", announcement("w", "ore B C", 8, 9)).starts_with("BID 1 ")
    set_clock(day(300))
    expect send("a", "AWARD 1").starts_with("REFUSED 1 expired\n")
    set_clock(day(0))
    expect send("a", announce_x) == "DECLINE cargo=x reason=no_room"
    expect send("a", "REPORT none A coal 2100-01-01T00:00:00Z") == "OK report\n{empty_plan}"

    set_clock(day(30))
    expect send("a", "REPORT none Nowhere coal 2100-01-01T00:00:00Z")
      == "REFUSED report no_route\nFREE port=A holds=coal at=2100-01-30T00:00:00Z\nEND"
    set_clock(day(0))
    expect send("a", announce_x) == "BID 2 cargo=x price=12115"
  })
}

test "PLAN and a decline save nothing, so a clock that was fast for them does no harm" {
  with_open_bid(() => {
    set_clock(day(30))
    expect not send("a", "PLAN").contains("OPEN")
    expect send("a", announcement("y", "ore B C", 8, 9)) == "DECLINE cargo=y reason=expired"

    set_clock(day(1))
    expect send("a", "AWARD 1").starts_with("OK 1 awarded\nFREE port=A holds=coal at=2100-01-01T")
  })
}

test "a repeated announcement saves the time" {
  with_sample_plan(three_cargoes, () => {
    set_date(2, 21)
    expect send("a", announce_coke) == "BID 1 cargo=coke price=872125"
    set_date(1, 1)
    expect status_of("AWARD 3") == "REFUSED 3 expired"
  })
}

test "a refused or repeated extension doesn't save the time" {
  (request, status) = each(
    (two_more_days, "OK 3 extended"),
    ("EXTEND 3 {expiry}", "REFUSED 3 earlier"),
    ("EXTEND 3 2036-01-01T00:00:00Z", "REFUSED 3 no_room"),
    ("EXTEND 4 2035-02-22T12:00:00Z", "REFUSED 4 expired"),
  )
  with_sample_plan(four_cargoes, () => {
    expect status_of(two_more_days) == "OK 3 extended"
    before = send("a", "PLAN")

    set_date(2, 21)
    expect status_of(request) == status
    set_date(1, 1)
    expect send("a", "PLAN") == before
  })
}

test "a verdict or a release that decides nothing doesn't save the time" {
  (request, status) = each(
    ("AWARD 1", "OK 1 awarded"),
    ("EXPIRE 1", "REFUSED 1 awarded"),
    ("AWARD 2", "REFUSED 2 released"),
    ("RELEASE 2", "OK 2 released"),
    ("REJECT 4", "OK 4 rejected"),
    ("AWARD 99", "REFUSED 99 unknown"),
  )
  with_sample_plan(four_cargoes, () => {
    expect status_of("RELEASE 2") == "OK 2 released"
    expect status_of("REJECT 4") == "OK 4 rejected"
    before = send("a", "PLAN")

    set_date(3, 5)
    expect status_of(request) == status
    set_date(1, 1)
    expect send("a", "PLAN") == before
  })
}
