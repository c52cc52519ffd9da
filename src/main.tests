// These tests run the real main on a simulated network, disk and clock.
import server/scenarios { checkpoint, power_loss, send_sigterm, start, stored_rows, write_bytes }

with scenarios

fn with_server(scenario: fn()) {
  scenarios.run(main, settings: ["--listen", "127.0.0.1:8090"], scenario)
}

// Sends a request on the named connection, which stays open. Returns the reply, which is empty if
// there wasn't one.
fn send(connection: Str, request: Str) -> Text {
  write_bytes(connection, "{request}\n", 5s).bytes().utf8_lossy().trim_end()
}

test "the roster has each name once, and survives a power cut" {
  with_server(() => {
    expect send("shore", "TECH ann bob Ann") == "OK"
    expect send("shore", "TECH cy d!") == "ERR bad name"
    power_loss()
    start([])
    expect stored_rows("roster").size == 2
  })
}

test "a line that isn't a command closes the connection, and the lines after it aren't run" {
  with_server(() => {
    reply = write_bytes("shore", "EHLO\nTECH ann\n", 1s)
    expect reply.bytes() == "ERR unknown-command\n"
    expect reply.is_closed()
    expect stored_rows("roster").is_empty()
  })
}

test "a shutdown doesn't wait for an idle client" {
  with_server(() => {
    expect send("shore", "TECH ann") == "OK"
    since = checkpoint()
    send_sigterm()
    expect since.exit_codes() == [0]
    expect checkpoint().at - since.at < 1000
  })
}
