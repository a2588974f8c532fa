// These tests run the real main on a simulated network, disk and clock.
import server/scenarios { checkpoint, power_loss, send_sigterm, start, write_bytes, write_file }

with scenarios

const ship_file =
  `{"start": {"port": "A", "last_cargo": "coal", "free_at": "2100-01-01T00:00:00Z"}}`

fn with_server(scenario: fn()) {
  scenarios.run(
    main,
    settings: ["--listen", "127.0.0.1:8090", "--ship", "ship.json"],
    files: [("ship.json", ship_file)],
    scenario,
  )
}

// Sends a request on the named connection, which stays open. Returns the reply, which is empty if
// there wasn't one.
fn send(connection: Str, request: Str) -> Text {
  write_bytes(connection, "{request}\n", 10s).bytes().utf8_lossy().trim_end()
}

test "the file's start only counts the first time" {
  with_server(() => {
    plan = "FREE port=A holds=coal at=2100-01-01T00:00:00Z\nEND"
    expect send("before", "PLAN") == plan

    power_loss()
    write_file("ship.json", ship_file.replace(`"port": "A"`, `"port": "B"`))
    start([])
    expect send("after", "PLAN") == plan
  })
}

test "a line that isn't a command closes the connection, and the lines after it aren't run" {
  with_server(() => {
    reply = write_bytes("stranger", "HELLO\nPLAN\n", 1s)
    expect reply.bytes() == "ERR unknown_command\n"
    expect reply.is_closed()
    expect send("talker", "x".repeat(2_000)) == "ERR too_long"
  })
}

test "a shutdown doesn't wait for an idle client" {
  with_server(() => {
    expect send("a", "PLAN").ends_with("END")
    since = checkpoint()
    send_sigterm()
    expect since.exit_codes() == [0]
    elapsed_ms = checkpoint().at - since.at
    expect elapsed_ms < 1000
  })
}
