// These tests run the real main on a simulated network, disk and clock.
import server/scenarios { checkpoint, power_loss, send_sigterm, start, stored_rows, write_bytes }

with scenarios

const test_settings: [Str; 6] = [
  "--listen",
  "127.0.0.1:8090",
  "COORDINATORS=shore:token-for-tests-shore",
  "SKIPPERS=osprey:token-for-tests-osprey,tern:token-for-tests-tern",
  "LEADERS=kim:token-for-tests-kim",
  "SCREENS=wall:token-for-tests-wall",
]

// Starts the server, and signs everyone in.
fn with_server(scenario: fn()) {
  scenarios.run(main, settings: test_settings, () => {
    sign_everyone_in()
    scenario()
  })
}

// Each client's connection has the client's name.
fn sign_everyone_in() {
  for client in ["shore", "osprey", "tern", "kim", "wall"] {
    expect send(client, "HELLO token-for-tests-{client}").starts_with("OK ")
  }
}

// Sends a request on the named connection, which stays open. Returns the reply, which is empty if
// there wasn't one.
fn send(connection: Str, request: Str) -> Text {
  write_bytes(connection, "{request}\n", 5s).bytes().utf8_lossy().trim_end()
}

test "the roster has each name once, and survives a power cut" {
  with_server(() => {
    expect send("shore", "TECH ann bob Ann") == "OK"
    expect send("shore", "TECH cy d!") == "ERR bad name"
    power_loss()
    start([])
    expect stored_rows("roster").size == 2
  })
}

test "a line that isn't a command closes the connection, and the lines after it aren't run" {
  with_server(() => {
    reply = write_bytes("shore", "EHLO\nTECH ann\n", 1s)
    expect reply.bytes() == "ERR unknown-command\n"
    expect reply.is_closed()
    expect stored_rows("roster").is_empty()
  })
}

test "a shutdown doesn't wait for an idle client" {
  with_server(() => {
    expect send("shore", "TECH ann") == "OK"
    since = checkpoint()
    send_sigterm()
    expect since.exit_codes() == [0]
    expect checkpoint().at - since.at < 1000
  })
}

test "a token says who the client is" {
  with_server(() => {
    expect send("a", "HELLO token-for-tests-tern") == "OK skipper tern"
    expect send("b", "HELLO token-for-tests-kim") == "OK leader kim"
    expect send("c", "HELLO token-for-tests-shore") == "OK coordinator"
    expect send("d", "HELLO token-for-tests-wall") == "OK screen"
  })
}

test "nothing is done without a valid token" {
  with_server(() => {
    for first_line in ["HELLO guess", "HELLO", "TECH bob", ""] {
      reply = write_bytes("stranger {first_line}", "{first_line}\nTECH ann\n", 1s)
      expect reply.bytes() == "ERR denied\n"
      expect reply.is_closed()
    }

    expect stored_rows("roster").is_empty()
  })
}

test "only the coordinator keeps the roster" {
  with_server(() => {
    for client in ["osprey", "kim", "wall"] { expect send(client, "TECH ann") == "ERR forbidden" }
  })
}

test "the server won't start with a token that works for both sides, or with a bad name" {
  with_server(() => {
    send_sigterm()
    since = checkpoint()
    start([each("LEADERS=kim:token-for-tests-tern", "SKIPPERS=Osprey:token-for-tests-osprey")])
    expect since.exit_codes() == [2]
  })
}
