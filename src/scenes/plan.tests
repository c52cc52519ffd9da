// The pickup rounds, and who is named at risk.
import server/scenarios
import /src/main {
  both_report, cut_the_power, give, people_collected, report, rounds, send, shown, tight_site,
  today, with_server, with_site, with_skippers, with_three_dropped,
}

with scenarios

test "the board says when each boat must begin, and follows the forecast" {
  with_three_dropped(() => {
    expect shown("WAVES") == ["WAVES 0.80"]
    expect shown("AT-RISK").is_empty()

    // It takes 5 + 2 minutes at t2, 3 to sail and 5 + 4 at t1, and the margin is 15.
    expect shown("BOAT") == [
      "BOAT osprey begin 2027-01-07T15:26:00Z deadline 2027-01-07T16:00:00Z seats 0/3 seen 2027-01-07T08:20:00Z",
      "BOAT tern begin none deadline 2027-01-07T15:00:00Z seats 0/2 seen never",
    ]
    expect shown("STOP") == ["STOP osprey t2 cy", "STOP osprey t1 ann bob"]

    give(["FORECAST 1.3 {today("12:30")} 2 {today("23:00")}"])
    expect shown("BOAT")[0]
      == "BOAT osprey begin now deadline 2027-01-07T12:30:00Z seats 0/3 seen 2027-01-07T08:20:00Z"
    expect shown("AT-RISK").is_empty()

    give(["FORECAST 1.3 {today("12:14")} 2 {today("23:00")}"])
    expect shown("STOP") == ["STOP osprey t1 ann bob"]
    expect shown("AT-RISK") == ["AT-RISK cy t2"]
  })
}

test "a seat is kept for someone who may be aboard, and another boat takes the rest" {
  with_three_dropped(() => {
    _ = report("kim", "07:00", "port osprey dee")
    expect shown("BOAT")[0].contains(" seats 1/3 ")

    // The routes are within minutes of each other whoever tern takes, so that choice is left open.
    boat_for_each_person = shown("STOP").flat_map(stop => {
      words = stop.words().list()
      words[3..].map(_ => Text(words[1]))
    })

    expect boat_for_each_person == ["osprey", "osprey", "tern"]
    expect shown("AT-RISK").is_empty()
  })
}

test "when a boat breaks down, whoever the others have no seat for is named" {
  with_three_dropped(() => {
    give(["SERVICE osprey out"])
    expect shown("BOAT").has("BOAT osprey out-of-service")
    expect shown("STOP") == ["STOP tern t1 ann bob"]
    expect shown("AT-RISK") == ["AT-RISK cy t2"]
  })
}

test "correcting the turbine where a boat waits corrects its round" {
  with_three_dropped(() => {
    give(["SERVICE tern out"])
    give(["FORECAST 1.3 {today("12:30")} 2 {today("23:00")}"])

    // Osprey waits at t2, which is really an hour from t1. So it's too late for ann and bob.
    give(["TURBINE t2 37040 37040"])
    expect shown("AT-RISK") == ["AT-RISK ann t1", "AT-RISK bob t1"]
    expect shown("STOP") == ["STOP osprey t2 cy"]
  })
}

test "with no forecast, everyone who may be on a turbine is named" {
  with_site(tight_site, () => {
    _ = report("osprey", "08:00", "osprey t1 ann")
    _ = report("kim", "08:00", "osprey t2 ann")
    expect shown("WAVES") == ["WAVES unknown"]
    expect shown("AT-RISK") == ["AT-RISK ann t1", "AT-RISK ann t2"]
  })
}

// ## Large teams and fleets

test "nobody is named when each boat can go back along its own row" {
  set_time_limit(120s)
  (boats, minutes) = each((4, 50), (20, 50), (20, 60))
  with_skippers(boats, () => {
    for i in 0..boats {
      give(["BOAT b{i} 12 20 1.5"])
      for j in 0..4 {
        team = "p{i}-{j}-0 p{i}-{j}-1 p{i}-{j}-2"
        give(["TECH {team}", "TURBINE w{i}-{j} {20_000 + 1_000 * j} {1_000 * i}"])
        both_report("b{i}", "08:{(15 * j).zero_pad(2)}", "b{i} w{i}-{j} {team}")
      }
    }

    give(["FORECAST 1.0 {Clock.now() + 1m * minutes}"])
    expect shown("AT-RISK").is_empty() and people_collected() == 12 * boats
    cut_the_power()
    expect shown("AT-RISK").is_empty() and people_collected() == 12 * boats
  })
}

test "nobody is left on a turbine so that someone who is named anyway has a seat" {
  with_server(() => {
    team = List.filled_by(12, i => "b{i + 1}").sorted().join(" ")
    give(["TECH {team} a1 a2 a3", "TURBINE t1 19000 0", "TURBINE t2 20000 0"])
    give(["TURBINE t9 20000 60000", "BOAT osprey 12 20 1.5", "BOAT tern 12 20 1.5"])
    boat = each("osprey", "tern")
    both_report(boat, "08:00", "{boat} t2 {team}")
    expect send("osprey", "POSITION {today("08:00")} 20000 0") == "OK"
    _ = report("tern", "08:00", "tern t1 a1 a2 a3")
    _ = report("kim", "08:00", "tern t9 a1 a2 a3")
    give(["SERVICE tern out", "FORECAST 1 {today("13:30")}"])
    if each(false, true) { cut_the_power() }
    expect shown("STOP") == ["STOP osprey t2 {team}"]
    expect shown("AT-RISK")
      == ["a1", "a2", "a3"].flat_map(name => ["t1", "t9"].map(at => "AT-RISK {name} {at}"))
  })
}

test "a boat that can reach nobody leaves the other rounds as they were" {
  with_skippers(4, () => {
    for i in 0..4 {
      give(["BOAT b{i} 24 20 1.5"])
      for j in 0..3 {
        team = "p{i}{j}-0 p{i}{j}-1"
        give(["TECH {team}", "TURBINE w{i}{j} {100_000 + 1_000 * j} {4_000 * i}"])
        both_report("b{i}", "08:{j}0", "b{i} w{i}{j} {team}")
      }
    }

    give(["FORECAST 1 {today("15:00")} 2 {today("17:00")}"])
    own_rounds = List
      .filled_by(4, i => {
        stops: List<Text> = [2, 1, 0].map(j => "STOP b{i} w{i}{j} p{i}{j}-0 p{i}{j}-1")
        ["BOAT b{i} begin 14:14 seats 0/24"] + stops
      })
      .join([])
    expect rounds() == own_rounds

    give(["BOAT auk 24 10 2.5"])
    expect rounds() == ["BOAT auk begin none seats 0/24"] + own_rounds
    cut_the_power()
    expect rounds() == ["BOAT auk begin none seats 0/24"] + own_rounds
  })
}
