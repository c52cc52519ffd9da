// Crashes, power cuts and failing disks.
import tasks
import server/scenarios
import /src/main {
  cut_the_power, report, report_ann, send, shown, tight_site, today, with_boarding_of, with_site,
  with_three_dropped,
}

with scenarios

// This runs many times, with a crash, a power cut, a full disk or a failed sync at each step.
test "whatever fails, a report is kept whole or not at all, and kept if it got OK" {
  with_site(tight_site, () => {
    line = "TRANSFER {today("07:00")} port osprey ann bob"
    reply = simulate(() => send("kim", line))

    expect send("new", "HELLO token-for-tests-kim") == "OK leader kim"
    counted = shown("PERSON", "new").size
    expect counted == 2 or (counted == 0 and not reply.starts_with("OK"))

    expect send("new", line) == "OK ann=unconfirmed bob=unconfirmed"
    expect shown("REPORT", "new").size == 2
  })
}

// Reports that arrive together may share a write to the disk.
test "whatever fails while several report at once, each OK is kept through a power cut" {
  with_site(tight_site, () => {
    reports = [("osprey", "osprey ann"), ("tern", "tern bob"), ("kim", "osprey ann")]
    replies = simulate(() => tasks.map(reports, ((client, rest)) => {
      report(client, "07:00", "port {rest}")
    }))

    cut_the_power()
    board = send("wall", "SHOW")
    is_agreed = board.contains("\nPERSON ann confirmed osprey\n")
    is_kept = [
      is_agreed or board.contains("\nREPORT ann skipper osprey "),
      board.contains("\nREPORT bob skipper tern "),
      is_agreed or board.contains("\nREPORT ann leader kim "),
    ]
    for i, reply in replies { expect is_kept[i] or not reply.starts_with("OK") }
  })
}

test "whatever fails while several withdraw and report at once, each OK survives a power cut" {
  with_boarding_of("ann bob", () => {
    _ = report_ann("kim", "08:00", "osprey t2")
    lines = [
      ("osprey", "WITHDRAW {today("07:00")} ann bob"),
      ("kim", "WITHDRAW {today("08:00")} ann"),
      ("tern", "TRANSFER {today("07:00")} port tern bob"),
    ]
    replies = simulate(() => tasks.map(lines, ((client, line)) => send(client, line)))

    cut_the_power()
    board = send("osprey", "SHOW")
    is_kept = [
      not board.contains("\nREPORT bob skipper osprey "),
      not board.contains(" t2"),
      board.contains("\nREPORT bob skipper tern "),
    ]
    for i, reply in replies { expect is_kept[i] or not reply.starts_with("OK") }

    // The line was saved for both people, or for neither.
    outcome = if is_kept[0] { "none" } else { "withdrawn" }
    expect send("osprey", lines[0].1) == "OK ann={outcome} bob={outcome}"
  })
}

test "the board is the same after a power cut" {
  with_three_dropped(() => {
    _ = report("kim", "11:00", "t2 osprey cy")
    (_, before) = send("wall", "SHOW").cut('\n')
    cut_the_power()
    expect send("wall", "SHOW").cut('\n').1 == before
  })
}
