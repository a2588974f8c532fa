// Giving an open bid more time.
import server/scenarios
import ./helpers {
  announce_soy, announce_steam, crash_and_restart, expiry, four_cargoes, long_delay, plan_line,
  restart_with, sample_ship, send, set_date, set_time, status_of, three_cargoes, two_more_days,
  with_sample_plan, with_sample_ship,
}

with scenarios

test "an extension changes just that bid's expiry, can be sent again, and outlasts a crash" {
  with_sample_plan(four_cargoes, () => {
    steam = "OPEN 3 cargo=steam kind=coal from=Rotterdam to=Norfolk price=1261917"
      + " expires=2035-02-22T12:00:00Z loads_by=2035-05-03T17:00:00Z"
    plan = send("a", "PLAN").replace(plan_line("OPEN 3"), steam)
    for _ in 0..2 { expect send("a", two_more_days) == "OK 3 extended\n{plan}" }

    crash_and_restart()
    expect send("b", "PLAN") == plan
  })
}

test "an extended bid can be awarded in the extra time, and no other can" {
  with_sample_plan(four_cargoes, () => {
    expect status_of(two_more_days) == "OK 3 extended"
    set_time("2035-02-21T12:00:00Z")
    expect send("a", "AWARD 3").starts_with("OK 3 awarded\n")
    expect send("a", "AWARD 4").starts_with("REFUSED 4 expired\n")
  })
}

test "the extra time runs out" {
  with_sample_plan(four_cargoes, () => {
    expect status_of(two_more_days) == "OK 3 extended"
    set_time("2035-02-22T12:00:00Z")
    expect status_of(two_more_days) == "REFUSED 3 expired"
    expect status_of("AWARD 3") == "REFUSED 3 expired"
  })
}

test "a bid can be extended twice, and the first extension then can't undo the second" {
  with_sample_plan(four_cargoes, () => {
    expect status_of(two_more_days) == "OK 3 extended"
    expect status_of("EXTEND 3 2035-02-25T09:00:00-03:00") == "OK 3 extended"
    expect plan_line("OPEN 3").contains(" expires=2035-02-25T12:00:00Z ")

    plan = send("a", "PLAN")
    expect send("a", two_more_days) == "REFUSED 3 earlier\n{plan}"
    expect send("a", "PLAN") == plan
  })
}

test "the new expiry is one of the cargo's terms, before and after its award" {
  with_sample_plan(four_cargoes, () => {
    steam = "ANNOUNCE steam coal 60000 Rotterdam Norfolk 2035-05-01 2035-05-12"
    for (request, status) in [(two_more_days, "OK 3 extended"), ("AWARD 3", "OK 3 awarded")] {
      expect status_of(request) == status
      expect send("a", "{steam} 2035-02-22T12:00:00Z") == "BID 3 cargo=steam price=1261917"
      expect send("a", "{steam} {expiry}") == "DECLINE cargo=steam reason=different_terms"
    }
  })
}

test "an expiry is the same with or without its milliseconds" {
  with_sample_plan(three_cargoes, () => {
    expiries = ["2035-02-22T12:00:00.250Z", "2035-02-22T12:00:00Z"]
    for expires in expiries { expect status_of("EXTEND 3 {expires}") == "OK 3 extended" }

    for expires in expiries {
      expect send("a", announce_steam.replace(expiry, expires)) == "BID 3 cargo=steam price=1261917"
    }
  })
}

test "a bid that isn't open isn't extended" {
  (request, number, word) = each(
    ("PLAN", 1, "awarded"),
    ("PLAN", 9, "unknown"),
    ("REJECT 4", 4, "rejected"),
    ("EXPIRE 4", 4, "expired"),
    ("RELEASE 1", 1, "released"),
    (long_delay, 3, "withdrawn"),
  )
  with_sample_plan(four_cargoes, () => {
    _ = send("a", request)
    before = send("a", "PLAN")
    expect status_of("EXTEND {number} 2035-02-22T12:00:00Z") == "REFUSED {number} {word}"
    expect send("a", "PLAN") == before
  })
}

test "a malformed extension gets an error" {
  with_sample_plan(four_cargoes, () => {
    expect send("a", "EXTEND 3") == "ERR bad_arguments"
    expect send("a", "EXTEND 0 2035-02-22T12:00:00Z") == "ERR bad_number"
    expect send("a", "EXTEND 3 2035-02-22") == "ERR bad_time"
  })
}

test "an extension is refused if waiting that long could make any cargo late" {
  with_sample_plan(four_cargoes, () => {
    // Steam could still load if it were awarded on May 10, but corn couldn't follow it.
    before = send("a", "PLAN")
    for expires in ["2035-05-10T00:00:00Z", "9999-12-31T23:59:59Z"] {
      expect status_of("EXTEND 3 {expires}") == "REFUSED 3 no_room"
      expect send("a", "PLAN") == before
    }

    // It takes half a day to clean the holds for steam, whose last day is May 12.
    expect status_of("REJECT 4") == "OK 4 rejected"
    expect status_of("EXTEND 3 2035-05-12T12:00:00Z") == "REFUSED 3 no_room"
    expect status_of("EXTEND 3 2035-05-12T11:59:59Z") == "OK 3 extended"
    expect plan_line("OPEN 3").ends_with(" loads_by=2035-05-12T23:59:59Z")
  })
}

test "an extension can't take a promise out of its dates again" {
  with_sample_ship(() => {
    set_date(1, 1)
    expect send("a", announce_soy).starts_with("BID 1 ")
    expect status_of("AWARD 1") == "OK 1 awarded"
    expect status_of("REPORT none Tubarao coal 2035-04-19T18:00:00Z") == "OK report"
    expect send("a", "ANNOUNCE iron ore 1000 Tubarao Santos 2035-04-19 2035-04-25 {expiry}")
      == "BID 2 cargo=iron price=-5125"

    restart_with(sample_ship.utf8_lossy().replace(`"grain": 120`, `"grain": 104`))
    expect not plan_line("PROMISED 1").contains("missed")
    for hour in ["08", "04"] {
      expect status_of("EXTEND 2 2035-04-20T{hour}:00:00Z") == "REFUSED 2 no_room"
    }

    expect status_of("EXTEND 2 2035-04-20T03:59:59Z") == "OK 2 extended"
    soy = plan_line("PROMISED 1")
    expect soy.contains(" loads=2035-04-25T23:59:59Z ") and not soy.contains("missed")
  })
}
