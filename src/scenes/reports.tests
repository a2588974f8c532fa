// Reporting where the ship really is.
import server/scenarios
import ./helpers {
  announce_coke, announce_steam, crash_and_restart, expiry, four_cargoes, long_delay, on_time,
  plan_line, restart_with, sample_ship, send, set_date, set_time, status_of, three_cargoes,
  with_sample_plan,
}

with scenarios

// ## Delays

test "a small delay withdraws nothing, and outlasts a crash" {
  with_sample_plan(four_cargoes, () => {
    report = "REPORT none Rotterdam coal 2035-03-03T00:00:00Z"
    expect status_of(report) == "OK report"
    plan = send("a", "PLAN")
    expect plan.starts_with("FREE port=Rotterdam holds=coal at=2035-03-03T00:00:00Z\n")
    expect plan_line("PROMISED 1").contains(" loads=2035-03-14T02:00:00Z ")
    expect plan_line("PROMISED 2").contains(" loads=2035-04-10T22:00:00Z ")
    expect send("a", report) == "OK report\n{plan}"

    crash_and_restart()
    expect send("b", "PLAN") == plan
  })
}

test "with room for one of two open bids, the higher number is withdrawn for good" {
  with_sample_plan(four_cargoes, () => {
    expect status_of("REPORT none Rotterdam coal 2035-03-08T00:00:00Z")
      == "OK report\nWITHDRAWN 4 cargo=corn"
    expect status_of(on_time) == "OK report"
    expect status_of("AWARD 4") == "REFUSED 4 withdrawn"
    expect status_of("AWARD 3") == "OK 3 awarded"
  })
}

test "a late promise is shown and kept from being later, and the ship goes on bidding" {
  with_sample_plan(four_cargoes, () => {
    expect status_of(long_delay) == "OK report\nWITHDRAWN 3 cargo=steam"
    expect send("a", "PLAN").contains("\nOPEN 4 ")
    soy = plan_line("PROMISED 2")
    expect soy.contains(" loads=2035-04-19T22:00:00Z ") and not soy.contains("missed")
    expect plan_line("PROMISED 1")
      == "PROMISED 1 cargo=coke kind=coal from=Norfolk to=Tubarao price=872125"
        + " starts=2035-03-12T00:00:00Z loads=2035-03-23T02:00:00Z free=2035-04-13T10:00:00Z"
        + " loads_by=2035-03-23T02:00:00Z missed=2035-03-20T23:59:59Z"

    crash_and_restart()
    expect send("a", "ANNOUNCE early coal 1000 Rotterdam Norfolk 2035-03-01 2035-03-13 {expiry}")
      == "DECLINE cargo=early reason=no_room"
    expect send("a", "ANNOUNCE iron ore 70000 Tubarao Qingdao 2035-07-01 2035-07-31 {expiry}")
      == "BID 5 cargo=iron price=2115125"

    expect status_of(on_time) == "OK report"
    coke = plan_line("PROMISED 1")
    expect coke.contains(" loads=2035-03-12T02:00:00Z ") and not coke.contains("missed")
  })
}

test "the last report can be sent again, but an earlier one puts the ship back" {
  with_sample_plan(three_cargoes, () => {
    small_delay = "REPORT none Rotterdam coal 2035-03-03T00:00:00Z"
    expect status_of(small_delay) == "OK report"
    expect status_of(long_delay) == "OK report\nWITHDRAWN 3 cargo=steam"
    expect plan_line("PROMISED 1").ends_with(" missed=2035-03-20T23:59:59Z")
    plan = send("a", "PLAN")
    expect send("a", long_delay) == "OK report\n{plan}"

    expect status_of(small_delay) == "OK report"
    coke = plan_line("PROMISED 1")
    expect coke.contains(" loads=2035-03-14T02:00:00Z ") and not coke.contains("missed")

    // Steam stays withdrawn, and is now priced behind the two promises.
    expect status_of("AWARD 3") == "REFUSED 3 withdrawn"
    expect send("a", announce_steam) == "BID 4 cargo=steam price=476417"
  })
}

test "a ship that's ready in the last second of a cargo's dates hasn't missed them" {
  now = each("2035-01-01T00:00:00Z", "2035-03-20T23:59:59.100Z")
  with_sample_plan(three_cargoes, () => {
    set_time(now)
    reply = send("a", "REPORT none Norfolk clean 2035-03-20T23:59:59.999Z")
    expect reply.starts_with("OK report\n") and reply.contains(" loads=2035-03-20T23:59:59Z ")
    expect not reply.contains("missed")
  })
}

test "a time past the year 9999 is shown as the last second of that year" {
  with_sample_plan(three_cargoes, () => {
    expect status_of("REPORT none Rotterdam coal 9999-12-31T23:59:59Z").starts_with("OK report")
    expect plan_line("PROMISED 1").contains(" loads=9999-12-31T23:59:59Z ")
  })
}

// ## The cargo that's under way

test "a cargo that's aboard stays under way until the reported time" {
  with_sample_plan(four_cargoes, () => {
    set_date(3, 25)
    before = plan_line("UNDER_WAY 1")
    expect status_of("REPORT 1 Tubarao coal 2035-04-22T00:00:00Z") == "OK report"
    expect plan_line("UNDER_WAY 1") == "{before.cut_text(" free=").0} free=2035-04-22T00:00:00Z"

    for (date, words) in [(21, "PROMISED 2"), (22, "UNDER_WAY 2")] {
      set_date(4, date)
      soy = plan_line(words)
      expect soy.contains(" loads=2035-04-28T12:00:00Z ")
      expect soy.ends_with(" missed=2035-04-25T23:59:59Z")
    }
  })
}

test "a report brings back a plan that has run ahead of the ship" {
  with_sample_plan(four_cargoes, () => {
    set_date(4, 5)
    expect send("a", "PLAN").starts_with("UNDER_WAY 2 ")
    expect status_of("REPORT 1 Tubarao coal 2035-04-08T00:00:00Z") == "OK report"
    expect send("a", "PLAN").starts_with("FREE port=Tubarao holds=coal at=2035-04-08T00:00:00Z\n")
    expect plan_line("PROMISED 2")
      .contains(" starts=2035-04-08T00:00:00Z loads=2035-04-14T12:00:00Z ")
  })
}

test "a cargo that hasn't been loaded is a promise again, and can then be released" {
  with_sample_plan(four_cargoes, () => {
    set_date(3, 5)
    expect status_of("RELEASE 1") == "REFUSED 1 started"
    expect status_of("REPORT none Norfolk clean 2035-03-22T00:00:00Z") == "OK report"
    expect send("a", "PLAN").starts_with("FREE port=Norfolk holds=clean at=2035-03-22T00:00:00Z\n")
    coke = plan_line("PROMISED 1")
    expect coke.contains(" loads=2035-03-22T00:00:00Z ")
    expect coke.ends_with(" missed=2035-03-20T23:59:59Z")
    expect plan_line("PROMISED 2").contains(" loads=2035-04-18T20:00:00Z ")

    expect status_of("RELEASE 1") == "OK 1 released"
    expect plan_line("PROMISED 2").contains(" loads=2035-04-06T03:00:00Z ")
  })
}

// ## Promises that can't have been loaded

// The plan has counted coke and soy as discharged, and the clock then shows this day of 2035.
fn after_a_fast_clock(month: Int, day_of_month: Int, scenario: fn()) {
  with_sample_plan(three_cargoes, () => {
    set_time("2036-01-01T00:00:00Z")
    expect send("a", "REJECT 3")
      == "OK 3 expired\nFREE port=Rotterdam holds=grain at=2036-01-01T00:00:00Z\nEND"
    set_date(month, day_of_month)
    scenario()
  })
}

const soy_as_promised = "PROMISED 2 cargo=soy kind=grain from=Santos to=Rotterdam price=1379250"
  + " starts=2035-04-02T10:00:00Z loads=2035-04-08T22:00:00Z free=2035-05-03T05:00:00Z"
  + " loads_by=2035-04-08T22:00:00Z"

test "a report returns the promises that a fast clock discharged, but not the bids that it expired" {
  crashes = each(false, true)
  after_a_fast_clock(1, 1, () => {
    if crashes { crash_and_restart() }

    for _ in 0..2 {
      expect send("a", on_time) == """
        OK report
        FREE port=Rotterdam holds=coal at=2035-03-01T00:00:00Z
        PROMISED 1 cargo=coke kind=coal from=Norfolk to=Tubarao price=872125 starts=2035-03-01T00:00:00Z loads=2035-03-12T02:00:00Z free=2035-04-02T10:00:00Z loads_by=2035-03-12T02:00:00Z
        {soy_as_promised}
        END
        """
    }

    expect send("a", announce_coke.replace("coke", "twin")) == "DECLINE cargo=twin reason=no_room"
    expect status_of("AWARD 3") == "REFUSED 3 expired"
    expect status_of("RELEASE 1") == "OK 1 released"
  })
}

test "the cargo that's named as loaded doesn't return, unless a later report takes that back" {
  after_a_fast_clock(3, 5, () => {
    expect send("a", "REPORT 1 Tubarao coal 2035-04-02T10:00:00Z")
      == "OK report\nFREE port=Tubarao holds=coal at=2035-04-02T10:00:00Z\n{soy_as_promised}\nEND"

    expect status_of("REPORT none Norfolk coal 2035-03-11T00:00:00Z") == "OK report"
    expect plan_line("PROMISED 1").contains(" loads=2035-03-11T06:00:00Z ")
  })
}

test "a cargo whose first loading time has passed doesn't return" {
  after_a_fast_clock(3, 15, () => {
    expect status_of("REPORT none Norfolk coal 2035-03-16T00:00:00Z") == "OK report"
    expect send("a", "PLAN").count("cargo=") == 1
    expect plan_line("PROMISED 2").contains(" loads=2035-04-05T03:00:00Z ")
  })
}

// ## Refusals

test "a refused report or release leaves the plan as it was" {
  with_sample_plan(four_cargoes, () => {
    before = send("a", "PLAN")
    expect status_of("REPORT none Atlantis coal 2035-03-03T00:00:00Z") == "REFUSED report no_route"
    expect status_of("REPORT 1 Tubarao coal 2035-04-09T00:00:00Z") == "REFUSED report not_started"
    expect send("a", "REPORT none Rotterdam sand 2035-03-03T00:00:00Z") == "ERR bad_kind"
    expect status_of("RELEASE 3") == "REFUSED 3 open"
    expect status_of("RELEASE 9") == "REFUSED 9 unknown"
    expect send("a", "PLAN") == before
  })
}

test "a report can't have a cargo discharged by its first loading time" {
  with_sample_plan(three_cargoes, () => {
    set_date(3, 5)
    before = send("a", "PLAN")
    for place in [
      "Norfolk clean 2035-03-08T00:00:00Z",
      "Norfolk clean 2035-03-10T00:00:00Z",
      "Norfolk clean 2035-03-10T00:00:00.999Z",
      "Norfolk clean 2035-01-01T00:00:00Z",
      "Atlantis clean 2035-03-08T00:00:00Z",
    ] {
      expect send("a", "REPORT 1 {place}") == "REFUSED report too_soon\n{before}"
    }

    expect status_of("REPORT 2 Norfolk clean 2035-03-08T00:00:00Z") == "REFUSED report not_started"
    expect send("a", "PLAN") == before
    expect status_of("REPORT 1 Norfolk clean 2035-03-10T00:00:01Z") == "OK report"

    // A past time counts as now, which is late enough.
    set_date(3, 11)
    expect status_of("REPORT 1 Norfolk clean 2035-01-01T00:00:00Z") == "OK report"
  })
}

test "a report is refused whole if a discharged promise is too heavy to return" {
  after_a_fast_clock(1, 1, () => {
    sample = sample_ship.utf8_lossy()
    restart_with(sample.replace("75000", "64999"))
    expect status_of(on_time) == "REFUSED report no_route"
    expect not send("a", "PLAN").contains("cargo=")

    restart_with(sample.replace("75000", "65000"))
    expect status_of(on_time) == "OK report"
    expect plan_line("PROMISED 1").contains(" loads=2035-03-12T02:00:00Z ")
    expect plan_line("PROMISED 2").contains(" loads=2035-04-08T22:00:00Z ")
  })
}
