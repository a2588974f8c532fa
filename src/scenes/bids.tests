// Announcing cargoes, settling their bids, and how the plan shows them.
import server/scenarios
import ../samples { day }
import ./helpers {
  announce_x, announcement, empty_plan, expiry, send, set_clock, status_of, three_cargoes,
  with_open_bid, with_sample_plan, with_sample_ship, with_server,
}

with scenarios

test "the session in README.md, with the sample ship" {
  with_sample_ship(() => {
    for (cargo, group, reply) in [
      (
        "soy grain 60000 Santos Qingdao 2035-04-20 2035-04-30",
        "april",
        "BID 1 cargo=soy price=2185500",
      ),
      (
        "iron ore 70000 Tubarao Rotterdam 2035-04-15 2035-04-25",
        "april",
        "BID 2 cargo=iron price=1443334",
      ),
      (
        "corn grain 60000 New_Orleans Rotterdam 2035-04-18 2035-04-28",
        "",
        "DECLINE cargo=corn reason=no_room",
      ),
      (
        "coke coal 65000 Norfolk Tubarao 2035-03-10 2035-03-20",
        "",
        "BID 3 cargo=coke price=872125",
      ),
    ] {
      expect send("a", "ANNOUNCE {cargo} 2035-02-20T12:00:00Z {group}") == reply
    }

    expect send("a", "AWARD 1") == """
      OK 1 awarded
      FREE port=Rotterdam holds=coal at=2035-03-01T00:00:00Z
      OPEN 3 cargo=coke kind=coal from=Norfolk to=Tubarao price=872125 expires=2035-02-20T12:00:00Z loads_by=2035-03-12T02:00:00Z
      PROMISED 1 cargo=soy kind=grain from=Santos to=Qingdao price=2185500 starts=2035-03-29T05:00:00Z loads=2035-04-20T00:00:00Z free=2035-06-03T16:00:00Z loads_by=2035-04-20T00:00:00Z
      END
      """
  })
}

test "a bid is in the plan until it expires" {
  with_open_bid(() => {
    expect send("b", "PLAN") == """
      FREE port=A holds=coal at=2100-01-01T00:00:00Z
      OPEN 1 cargo=x kind=ore from=B to=C price=12115 expires=2100-01-02T00:00:00Z loads_by=2100-01-08T00:00:00Z
      END
      """

    set_clock(day(2))
    expect send("b", "PLAN") == "FREE port=A holds=coal at=2100-01-02T00:00:00Z\nEND"
    expect send("a", announce_x) == "DECLINE cargo=x reason=expired"
  })
}

test "announcing a cargo again gets the same bid, unless its terms have changed" {
  with_server(() => {
    for _ in 0..2 { expect send("a", announce_x) == "BID 1 cargo=x price=12115" }

    expect send("a", announcement("x", "ore B C", 8, 10))
      == "DECLINE cargo=x reason=different_terms"
    expect send("a", announcement("x", "oil B C", 8, 9)) == "ERR bad_kind"
    expect send("a", "PLAN").count("OPEN") == 1
  })
}

test "a cargo with several reasons to decline it gets the first" {
  with_sample_plan(three_cargoes, () => {
    iron = "ANNOUNCE iron ore 70000 Tubarao Qingdao 2035-07-01 2035-07-31 {expiry} july"
    expect send("a", iron).starts_with("BID 4 ")
    expect status_of("AWARD 4") == "OK 4 awarded"

    past = "2034-12-31T00:00:00Z"
    for (id, tonnes, to, expires, group, reason) in [
      ("coke", 75_001, "Atlantis", past, "july", "different_terms"),
      ("twin", 75_001, "Atlantis", past, "july", "expired"),
      ("twin", 75_001, "Atlantis", expiry, "july", "group_won"),
      ("twin", 75_001, "Atlantis", expiry, "", "too_heavy"),
      ("twin", 75_000, "Atlantis", expiry, "", "no_route"),
      ("twin", 75_000, "Tubarao", expiry, "", "no_room"),
    ] {
      request = "ANNOUNCE {id} coal {tonnes} Norfolk {to} 2035-03-10 2035-03-20 {expires} {group}"
      expect send("a", request) == "DECLINE cargo={id} reason={reason}"
    }
  })
}

test "an award gets the revised plan, and the ship then follows it" {
  with_open_bid(() => {
    passage = "1 cargo=x kind=ore from=B to=C price=12115 starts=2100-01-06T00:00:00Z"
      + " loads=2100-01-08T00:00:00Z free=2100-01-11T00:00:00Z"
    revised = """
      OK 1 awarded
      FREE port=A holds=coal at=2100-01-01T00:00:00Z
      PROMISED {passage} loads_by=2100-01-08T00:00:00Z
      END
      """
    expect send("a", "AWARD 1") == revised
    expect send("b", "AWARD 1") == revised

    set_clock(day(7))
    expect send("a", "PLAN")
      == "UNDER_WAY {passage}\nFREE port=C holds=ore at=2100-01-11T00:00:00Z\nEND"
  })
}

test "the plan shows each promise's own times, and the latest that each cargo could load" {
  with_server(() => {
    expect send("a", announcement("x", "coal A B", 1, 9)).starts_with("BID 1 ")
    expect send("a", announcement("y", "coal B C", 1, 9)).starts_with("BID 2 ")
    expect send("a", announcement("z", "coal C D", 1, 20)).starts_with("BID 3 ")
    expect send("a", "AWARD 2").starts_with("OK 2 awarded\n")

    // If x is awarded at the last moment, y loads a day later than if x expires.
    expect send("a", "AWARD 3") == """
      OK 3 awarded
      FREE port=A holds=coal at=2100-01-01T00:00:00Z
      OPEN 1 cargo=x kind=coal from=A to=B price=11000 expires=2100-01-02T00:00:00Z loads_by=2100-01-02T00:00:00Z
      PROMISED 2 cargo=y kind=coal from=B to=C price=12100 starts=2100-01-02T00:00:00Z loads=2100-01-03T00:00:00Z free=2100-01-06T00:00:00Z loads_by=2100-01-04T00:00:00Z
      PROMISED 3 cargo=z kind=coal from=C to=D price=12000 starts=2100-01-06T00:00:00Z loads=2100-01-06T00:00:00Z free=2100-01-08T00:00:00Z loads_by=2100-01-12T00:00:00Z
      END
      """
  })
}

test "the first verdict on a bid stands" {
  (first, outcome) = each(("AWARD", "awarded"), ("REJECT", "rejected"), ("EXPIRE", "expired"))
  with_server(() => {
    expect send("a", "{first} 1") == "REFUSED 1 unknown\n{empty_plan}"
    expect send("a", announce_x).starts_with("BID 1 ")
    (status, plan) = send("a", "{first} 1").cut('\n')
    expect status == "OK 1 {outcome}"
    expect (plan == empty_plan) == (first != "AWARD")

    for later in ["AWARD", "REJECT", "EXPIRE"] {
      word = if (later == "AWARD") == (first == "AWARD") { "OK" } else { "REFUSED" }
      expect send("a", "{later} 1") == "{word} 1 {outcome}\n{plan else ""}"
    }
  })
}
