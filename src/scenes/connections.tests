// Signing in, and what ends a connection.
import server/scenarios { checkpoint, close, send_sigterm, wait, write_bytes }
import ./helpers {
  empty_plan, other_token, send, three_cargoes, token, two_more_days, with_open_bid,
  with_sample_plan, with_server,
}

with scenarios

test "a caller without a token can do nothing" {
  first_line = each("AWARD 1", "AUTH", "AUTH desk", "AUTH {token}0")
  with_open_bid(() => {
    reply = write_bytes("stranger", "{first_line}\nAWARD 1\n", 1s)
    expect reply.bytes() == "ERR unauthorized\n"
    expect reply.is_closed()
    expect send("a", "PLAN").contains("OPEN 1 ")
  })
}

test "any caller with a token can extend, award and release another's bids" {
  with_sample_plan(three_cargoes, () => {
    expect write_bytes("other", "AUTH {other_token}\n", 1s).bytes() == "OK other\n"
    for (request, status) in [
      (two_more_days, "OK 3 extended"),
      ("AWARD 3", "OK 3 awarded"),
      ("RELEASE 1", "OK 1 released"),
    ] {
      reply = write_bytes("other", "{request}\n", 1s)
      expect reply.bytes() == "{status}\n{send("desk", "PLAN")}\n"
    }
  })
}

test "a line that isn't a command closes the connection, and the lines after it aren't run" {
  with_server(() => {
    reply = write_bytes("stranger", "AUTH {token}\nAWARD\nHELLO\nPLAN\n", 1s)
    expect reply.bytes() == "OK desk\nERR bad_arguments\nERR unknown_command\n"
    expect reply.is_closed()
    expect send("talker", "x".repeat(2_000)) == "ERR too_long"
  })
}

test "a request that's cut off before its line ends isn't run" {
  with_open_bid(() => {
    // This could be the start of AWARD 12.
    expect write_bytes("b", "AUTH {token}\nAWARD 1", 1s).bytes() == "OK desk\n"
    close("b")
    wait(1s)
    expect send("a", "PLAN").contains("OPEN 1 ")
  })
}

test "a connection is closed after an hour of silence, or a minute if it hasn't signed in" {
  (greeting, allowed) = each(("AUTH {token}\n", 1h), ("", 1m))
  with_server(() => {
    _ = write_bytes("a", greeting, 1s)
    wait(allowed - 5s, jumps: 10)
    expect not write_bytes("a", "", 1s).is_closed()

    wait(10s)
    expect write_bytes("a", "", 1s).is_closed()
  })
}

test "each request starts the hour of silence again" {
  with_server(() => {
    expect write_bytes("a", "AUTH {token}\n", 1s).bytes() == "OK desk\n"
    for _ in 0..3 {
      wait(59m, jumps: 10)
      expect write_bytes("a", "PLAN\n", 1s).bytes() == "{empty_plan}\n"
    }
  })
}

test "a shutdown doesn't wait for an idle client" {
  with_server(() => {
    expect write_bytes("a", "AUTH {token}\r\n", 1s).bytes() == "OK desk\n"
    since = checkpoint()
    send_sigterm()
    expect since.exit_codes() == [0]
    elapsed_ms = checkpoint().at - since.at
    expect elapsed_ms < 1000
  })
}
