// Callers who act at the same time.
import server/scenarios
import ./helpers {
  announcement, empty_plan, four_cargoes, long_delay, plan_line, race, send, two_more_days,
  with_open_bid, with_sample_plan, with_server,
}

with scenarios

test "when callers want the same days at once, only one gets a bid" {
  with_server(() => {
    replies = race(["x", "y", "z"].map(id => announcement(id, "ore B C", 8, 9)))
    expect replies.count(reply => reply.starts_with("BID 1 ")) == 1
    expect replies.count(reply => reply.ends_with("reason=no_room")) == 2
  })
}

test "when an award and a rejection come at once, both callers hear the same outcome" {
  with_open_bid(() => {
    replies = race(["AWARD 1", "REJECT 1"])
    statuses = replies.map(reply => reply.lines()[0]).join(", ")
    expect statuses
      == if send("a", "PLAN") == empty_plan {
        "REFUSED 1 rejected, OK 1 rejected"
      } else {
        "OK 1 awarded, REFUSED 1 awarded"
      }
  })
}

test "when alternatives are awarded at once, only one is promised" {
  with_server(() => {
    for id in ["x", "y"] {
      expect send("a", "{announcement(id, "ore B C", 8, 9)} group").starts_with("BID ")
    }

    replies = race(["AWARD 1", "AWARD 2"])
    statuses = replies.map(reply => reply.lines()[0]).join(", ")
    expect statuses is "OK 1 awarded, REFUSED 2 withdrawn" | "REFUSED 1 withdrawn, OK 2 awarded"
    plan = send("a", "PLAN")
    expect plan.count("PROMISED") == 1 and plan.count("OPEN") == 0
  })
}

test "when an award and a report come at once, the bid is either a late promise or withdrawn" {
  with_sample_plan(four_cargoes, () => {
    replies = race(["AWARD 3", long_delay])
    if replies[0].starts_with("OK 3 awarded\n") {
      expect replies[1].starts_with("OK report\nWITHDRAWN 4 cargo=corn\nFREE ")
      expect plan_line("PROMISED 3").ends_with(" missed=2035-05-12T23:59:59Z")
    } else {
      expect replies[1].starts_with("OK report\nWITHDRAWN 3 cargo=steam\nFREE ")
      expect replies[0] == "REFUSED 3 withdrawn\n{send("a", "PLAN")}"
    }
  })
}

test "when a release and its repeat come at once, both callers hear the same" {
  with_sample_plan(four_cargoes, () => {
    replies = race(["RELEASE 1", "RELEASE 1"])
    plan = send("a", "PLAN")
    expect replies.all(reply => reply == "OK 1 released\n{plan}") and plan.count("PROMISED") == 1
  })
}

test "when two extensions come at once, the later time stands" {
  with_sample_plan(four_cargoes, () => {
    replies = race([two_more_days, "EXTEND 3 2035-02-25T12:00:00Z"])
    plan = send("a", "PLAN")
    expect replies[1] == "OK 3 extended\n{plan}" and plan.contains(" expires=2035-02-25T12:00:00Z ")
    expect replies[0] == "REFUSED 3 earlier\n{plan}"
      or replies[0] == replies[1].replace("2035-02-25", "2035-02-22")
  })
}

test "when an extension and a new cargo want the same days at once, only one gets them" {
  with_server(() => {
    expect send("a", announcement("x", "ore B C", 8, 15)).starts_with("BID 1 ")
    replies = race(["EXTEND 1 2100-01-13T00:00:00Z", announcement("y", "ore C B", 13, 14)])
    if replies[0].starts_with("OK 1 extended\n") {
      expect replies[1] == "DECLINE cargo=y reason=no_room"
    } else {
      expect replies[0].starts_with("REFUSED 1 no_room\n") and replies[1].starts_with("BID 2 ")
    }
  })
}
