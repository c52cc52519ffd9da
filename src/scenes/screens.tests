// What reaches the screens, and when.
import tasks
import server/scenarios { move_clock, send_sigterm, start, wait }
import /src/main {
  changes_so_far, common_board, everyone, give, last_board, report, send, shown, sign_in_again,
  small_site, today, with_site, with_three_dropped, withdraw,
}

with scenarios

test "after changes from several clients at once, every screen has the same board, with them all" {
  with_three_dropped(() => {
    for client in everyone { expect send(client, "WATCH").starts_with("OK\nBOARD ") }

    changes = [
      ("shore", "FORECAST 1.3 {today("12:14")} 2 {today("23:00")}"),
      ("kim", "TRANSFER {today("11:50")} port tern dee"),
      ("tern", "POSITION {today("11:55")} 1000 0"),
    ]
    _ = simulate(only: [], () => tasks.map(changes, ((client, line)) => send(client, line)))
    wait(11s)
    board = common_board()
    expect board.contains("\nAT-RISK cy t2\n")
      and board.contains("\nPERSON dee unconfirmed port tern\n")
  })
}

test "a change reaches a screen within a second" {
  with_three_dropped(() => {
    _ = send("wall", "WATCH")
    give(["SERVICE osprey out"])
    wait(500ms)
    expect last_board("wall").contains("\nAT-RISK cy t2\n")
  })
}

test "if no boat sets off, time alone names people on every screen" {
  with_three_dropped(() => {
    for client in everyone { _ = send(client, "WATCH") }

    move_clock(3h + 40m)
    wait(11s)
    last_call = common_board()
    expect last_call.contains("\nBOAT osprey begin now ") and not last_call.contains("AT-RISK")

    move_clock(20m)
    wait(11s)
    expect common_board().contains("\nAT-RISK ann t1\nAT-RISK bob t1\nAT-RISK cy t2\n")
  })
}

test "a screen that has stopped reading holds up nobody else" {
  with_three_dropped(() => {
    crowd = List.filled_by(200, i => "technician-{i}").join(" ")
    give(["TECH {crowd}"])
    _ = send("tern", "WATCH")
    for minute in 10..20 {
      _ = report("kim", "09:{minute}", "tern t1 {crowd}")
      wait(1s)
    }

    expect shown("COUNT") == ["COUNT 203 aboard 0 on-turbines 3 unconfirmed 200"]
  })
}

test "the number on BOARD counts each OK and no refusal, and survives a restart" {
  with_site(small_site, () => {
    expect changes_so_far() == "5"
    expect send("shore", "REMOVE cy") == "ERR unknown cy"
    expect changes_so_far() == "5"
    expect withdraw("kim", "07:00", "bob") == "OK bob=none"
    expect changes_so_far() == "6"

    send_sigterm()
    start([])
    sign_in_again()
    expect changes_so_far() == "6"
  })
}
