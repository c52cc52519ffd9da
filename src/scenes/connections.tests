// Reading lines, signing in and shutting down.
import server/scenarios { checkpoint, send_sigterm, start, stored_rows, write_bytes }
import /src/main { hello, send, shown, small_site, with_server, with_short_tokens, with_site }

with scenarios

test "a line that isn't a command closes the connection, and the lines after it aren't run" {
  with_server(() => {
    reply = write_bytes("shore", "EHLO\nTECH ann\n", 1s)
    expect reply.bytes() == "ERR unknown-command\n"
    expect reply.is_closed()
    expect stored_rows("roster").is_empty()
  })
}

test "a command in lower case or an empty line closes the connection, and a spare word doesn't" {
  with_site(small_site, () => {
    expect send("wall", "SHOW now") == "ERR usage SHOW"
    expect send("wall", "WATCH now") == "ERR usage WATCH"
    expect shown("COUNT") == ["COUNT 0 aboard 0 on-turbines 0 unconfirmed 0"]

    reply = write_bytes("wall", each("show\n", "\n"), 1s)
    expect reply.bytes() == "ERR unknown-command\n" and reply.is_closed()
  })
}

test "a shutdown doesn't wait for an idle client" {
  with_server(() => {
    expect send("shore", "TECH ann") == "OK"
    since = checkpoint()
    send_sigterm()
    expect since.exit_codes() == [0]
    expect checkpoint().at - since.at < 1000
  })
}

// ## Signing in

test "a token says who the client is" {
  with_server(() => {
    expect send("a", "HELLO token-for-tests-tern") == "OK skipper tern"
    expect send("b", "HELLO token-for-tests-kim") == "OK leader kim"
    expect send("c", "HELLO token-for-tests-shore") == "OK coordinator"
    expect send("d", "HELLO token-for-tests-wall") == "OK screen"
  })
}

test "nothing is done without a valid token" {
  with_server(() => {
    for first_line in ["HELLO guess", "HELLO", "TECH bob", ""] {
      reply = write_bytes("stranger {first_line}", "{first_line}\nTECH ann\n", 1s)
      expect reply.bytes() == "ERR denied\n"
      expect reply.is_closed()
    }

    expect stored_rows("roster").is_empty()
  })
}

test "a right token never counts as a wrong guess" {
  token = each("osprey", "kim", "shore", "wall")
  with_short_tokens(() => {
    for _ in 0..40 { expect hello(token).starts_with("OK ") }
  })
}

test "an address gets thirty wrong guesses" {
  with_short_tokens(() => {
    for _ in 0..30 { expect hello("guess") == "ERR denied" }
    expect hello("guess") == "ERR try-later"
  })
}

test "the server won't start with a token that works for both sides, or with a bad name" {
  with_server(() => {
    send_sigterm()
    since = checkpoint()
    start([each("LEADERS=kim:token-for-tests-tern", "SKIPPERS=Osprey:token-for-tests-osprey")])
    expect since.exit_codes() == [2]
  })
}
