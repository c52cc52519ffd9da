// Rounds of several trips, with a call at port between them.
import server/scenarios
import /src/main {
  both_report, cut_the_power, expect_two_trips, give, osprey_is_at, report, rounds, send, shown,
  sign_in, today, with_people_on_t1, with_server,
}

with scenarios

test "a second trip collects those who had no seat, for as long as it's allowed" {
  with_people_on_t1("ann bob cy dee", () => {
    expect shown("AT-RISK").size == 2 and rounds()[0] == "BOAT osprey begin 17:36 seats 0/2"
    people = shown("PERSON")

    give(["TRIPS osprey 2"])
    _ = expect_two_trips("16:17", "17:06")
    expect shown("COUNT") == ["COUNT 4 aboard 0 on-turbines 4 unconfirmed 0"]
    expect shown("PERSON") == people

    give(["BOAT osprey 2 20 1.5"])
    _ = expect_two_trips("16:17", "17:06")
    give(["SERVICE osprey out"])
    expect rounds() == ["BOAT osprey out-of-service"]
    give(["SERVICE osprey in"])
    _ = expect_two_trips("16:17", "17:06")
    cut_the_power()
    _ = expect_two_trips("16:17", "17:06")

    give(["TRIPS osprey 1"])
    expect shown("AT-RISK").size == 2 and shown("UNLOAD").is_empty()
  })
}

test "a second trip collects only as many as there's time for" {
  with_people_on_t1("ann bob cy dee", () => {
    give(["TRIPS osprey 2", "FORECAST 1.0 {today("13:30")}"])
    _ = expect_two_trips("now", "12:36")
    give(["FORECAST 1.0 {today("13:27")}"])
    expect shown("AT-RISK").size == 1 and shown("UNLOAD").size == 1
    give(["FORECAST 1.0 {today("13:20")}"])
    expect shown("AT-RISK").size == 2 and shown("UNLOAD").is_empty()
  })
}

test "someone who may be aboard already is called for on the first trip, and landed" {
  with_people_on_t1("ann bob dee", () => {
    both_report("osprey", "07:00", "port osprey cy")
    _ = report("osprey", "08:00", "osprey t1 cy")
    give(["TRIPS osprey 2"])
    expect expect_two_trips("16:17", "17:06", seats_taken: 1).contains("cy")
  })
}

test "a boat with more people than seats begins by putting in" {
  with_people_on_t1("dee", () => {
    both_report("osprey", "07:00", "port osprey ann bob cy")
    expect shown("AT-RISK") == ["AT-RISK dee t1"]
    give(["TRIPS osprey 2"])
    expect shown("AT-RISK").is_empty()
    expect rounds() == [
      "BOAT osprey begin 16:28 seats 3/2 trips 2",
      "UNLOAD osprey leave 17:08 ann bob cy",
      "STOP osprey t1 dee",
    ]

    // In port, with less than the margin to spare.
    expect send("osprey", "POSITION {today("12:00")} 0 0") == "OK"
    give(["FORECAST 1.0 {today("12:50")}"])
    expect rounds()[..2]
      == ["BOAT osprey begin now seats 3/2 trips 2", "UNLOAD osprey leave now ann bob cy"]
  })
}

test "no boat puts in if one trip each will do, even though a slow boat then begins earlier" {
  with_people_on_t1("ann bob cy dee", () => {
    give(["TRIPS osprey 2"])
    _ = expect_two_trips("16:17", "17:06")
    give(["BOAT tern 2 5 1.5"])
    expect rounds() is [osprey, first, tern, second]
      and osprey == "BOAT osprey begin 17:36 seats 0/2 trips 2"
      and tern == "BOAT tern begin 15:36 seats 0/2"
      and [first, second].all(stop => stop.starts_with("STOP ") and stop.words().count() == 5)
    give(["SERVICE tern out"])
    expect rounds()[0] == "BOAT osprey begin 16:17 seats 0/2 trips 2"
    expect rounds()[2].starts_with("UNLOAD osprey leave 17:06 ")
  })
}

test "a boat makes as many of its trips as it needs" {
  with_people_on_t1("ann bob cy dee eve", () => {
    give(["TRIPS osprey 2"])
    expect shown("AT-RISK").size == 1
    for trips in [3, 4] {
      give(["TRIPS osprey {trips}"])
      expect shown("AT-RISK").is_empty() and shown("UNLOAD").size == 2
      expect rounds()[0] == "BOAT osprey begin 15:00 seats 0/2 trips {trips}"
    }

    for trips in [0, 5] {
      expect send("shore", "TRIPS osprey {trips}") == "ERR bad trips"
    }

    expect send("shore", "TRIPS nobody 2") == "ERR unknown nobody"
    expect send("osprey", "TRIPS osprey 2") == "ERR forbidden"
  })
}

test "the plan holds while a boat follows it, through the landing and into the next trip" {
  sides = if each(false, true) { ["osprey", "kim"] } else { ["kim", "osprey"] }
  with_people_on_t1("ann bob cy dee", () => {
    give(["TRIPS osprey 2"])
    landed = expect_two_trips("16:17", "17:06")
    [_, first, unload, second] = rounds() else panic("there are two trips")
    for minute in 17..=26 {
      expect osprey_is_at(minute, 18_520)[1..] == [first, unload, second]
    }

    _ = report(sides[0], "16:26", "t1 osprey {landed}")
    expect expect_two_trips("now", "17:06", seats_taken: 2) == landed
    _ = report(sides[1], "16:26", "t1 osprey {landed}")
    for minute in 27..=65 {
      lines = osprey_is_at(minute, 18_520 * max(56 - minute, 0) / 30)
      expect lines[0].ends_with(" seats 2/2 trips 2") and lines[1..] == [unload, second]
    }

    in_port = osprey_is_at(66, 0)
    expect in_port
      == ["BOAT osprey begin now seats 2/2 trips 2", "UNLOAD osprey leave now {landed}", second]
    _ = report(sides[0], "17:06", "osprey port {landed}")
    expect rounds() == in_port
    expect shown("AT-RISK").is_empty()
    _ = report(sides[1], "17:06", "osprey port {landed}")
    expect shown("COUNT") == ["COUNT 2 aboard 0 on-turbines 2 unconfirmed 0"]
    for minute in 67..=105 {
      lines = osprey_is_at(minute, 18_520 * min(minute - 66, 30) / 30)
      expect lines[0].ends_with(" seats 0/2 trips 2") and lines[1..] == [second]
    }
  })
}

test "when one of four full boats breaks down, one more trip collects its twelve" {
  with_server(() => {
    boats = ["gull", "osprey", "tern"]
    give(["FORECAST 1.0 {today("18:00")}"])
    for boat in boats { give(["BOAT {boat} 12 22 1.5"]) }
    for t in 0..16 {
      team = "a{t} b{t} c{t}"
      give(["TECH {team}", "TURBINE t{t} {35_000 + t % 4 * 1_000} {t / 4 * 1_000}"])
      both_report("osprey", "08:00", "osprey t{t} {team}")
    }

    expect sign_in("gull") == "OK skipper gull"
    for boat in boats {
      expect send(boat, "POSITION {today("12:00")} 35000 0") == "OK"
    }

    expect shown("AT-RISK").size == 12

    for boat in boats { give(["TRIPS {boat} 2"]) }
    expect shown("AT-RISK").is_empty()
    expect shown("UNLOAD") is [unload] and unload.words().count() == 4 + 12
  })
}
