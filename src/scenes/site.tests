// What the coordinator enters: the roster, the boats and the forecast.
import server/scenarios { stored_rows }
import /src/main {
  cut_the_power, give, report_ann, send, shown, sign_in, small_site, today, with_server, with_site,
  with_three_dropped,
}

with scenarios

test "the roster has each name once, and survives a power cut" {
  with_server(() => {
    expect send("shore", "TECH ann bob Ann") == "OK"
    expect send("shore", "TECH cy d!") == "ERR bad name"
    cut_the_power()
    expect stored_rows("roster").size == 2
  })
}

test "only the coordinator keeps the roster" {
  with_server(() => {
    for client in ["osprey", "kim", "wall"] { expect send(client, "TECH ann") == "ERR forbidden" }
  })
}

test "a name, and a boat's seats, speed and waves, may be at their limits and no further" {
  with_site(small_site, () => {
    expect send("shore", "TECH {"a".repeat(32)}") == "OK"
    expect send("shore", "TECH {"a".repeat(33)}") == "ERR bad name"
    expect send("shore", "BOAT auk 200 60 30") == "OK"
    expect send("shore", "BOAT auk 201 60 30") == "ERR bad seats"
    expect send("shore", "BOAT auk 200 61 30") == "ERR bad knots"
    expect send("shore", "BOAT auk 200 60 30.01") == "ERR bad wave-height"
  })
}

test "a forecast's past heights are ignored, and it has to end within the next sixteen days" {
  with_site(small_site, () => {
    expect send("shore", "FORECAST 3 {today("11:00")} 1 {today("17:00")}") == "OK"
    expect shown("WAVES") == ["WAVES 1.00"]
    expect shown("BOAT")[0].starts_with("BOAT osprey begin none deadline {today("17:00")} ")

    expect send("shore", "FORECAST 1 2027-01-23T11:59:00Z") == "OK"
    expect send("shore", "FORECAST 1 2027-01-23T12:01:00Z") == "ERR bad forecast-end"
    expect send("shore", "FORECAST 1 {today("11:59")}") == "ERR bad forecast-end"
  })
}

test "a skipper whose boat hasn't been entered can report nothing" {
  with_site(small_site, () => {
    expect sign_in("gull") == "OK skipper gull"
    expect send("gull", "POSITION {today("12:00")} 0 0") == "ERR unknown gull"
    expect report_ann("gull", "07:00", "port gull") == "ERR unknown gull"
    expect shown("COUNT") == ["COUNT 0 aboard 0 on-turbines 0 unconfirmed 0"]
  })
}

test "a boat in service shows its trips if it has several, even after a power cut" {
  with_three_dropped(() => {
    before = shown("BOAT")
    give(["TRIPS tern 3"])
    cut_the_power()
    expect shown("BOAT") == [before[0], "{before[1]} trips 3"]

    give(["TRIPS tern 1"])
    expect shown("BOAT") == before

    give(["TRIPS tern 2", "SERVICE tern out"])
    expect shown("BOAT") == [before[0], "BOAT tern out-of-service"]
  })
}
