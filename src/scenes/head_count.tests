// Who is counted, and where they may be.
import tasks
import server/scenarios
import /src/main {
  at_risk_in_high_seas, both_report, cut_the_power, drop_and_collect_ann, drop_ann,
  expect_ann_is_landing, report, report_ann, seats_taken, send, shown, sign_in, small_site,
  tight_site, turbines_called_at, with_ann_out, with_site,
}

with scenarios

test "everyone is counted once, from leaving port until both sides have them back" {
  with_site(tight_site, () => {
    expect shown("COUNT") == ["COUNT 0 aboard 0 on-turbines 0 unconfirmed 0"]

    both_report("osprey", "07:00", "port osprey ann bob cy")
    both_report("osprey", "08:00", "osprey t1 ann")
    _ = report("osprey", "08:20", "osprey t2 bob")
    _ = report("kim", "08:21", "osprey t1 bob")
    expect shown("COUNT") == ["COUNT 3 aboard 1 on-turbines 1 unconfirmed 1"]
    expect shown("PERSON") == [
      "PERSON ann confirmed t1",
      "PERSON bob unconfirmed osprey t1 t2",
      "PERSON cy confirmed osprey",
    ]
    expect shown("REPORT") == [
      "REPORT bob skipper osprey 2027-01-07T08:20:00Z osprey t2",
      "REPORT bob leader kim 2027-01-07T08:21:00Z osprey t1",
    ]

    _ = report("osprey", "11:00", "osprey port cy")
    expect shown("COUNT") == ["COUNT 3 aboard 0 on-turbines 1 unconfirmed 2"]
    _ = report("kim", "11:00", "osprey port cy")
    expect shown("COUNT") == ["COUNT 2 aboard 0 on-turbines 1 unconfirmed 1"]
  })
}

test "a transfer that's refused for one name is refused for all" {
  with_site(tight_site, () => {
    expect report("kim", "07:00", "port osprey ann zed") == "ERR unknown zed"
    expect shown("PERSON").is_empty()
  })
}

test "a REPORT line gives its time in UTC, down to a microsecond" {
  with_site(small_site, () => {
    _ = send("osprey", "TRANSFER 2027-01-07T08:00:00.1+01:00 port osprey ann")
    _ = send("osprey", "TRANSFER 2027-01-07T07:00:00.123456789Z port osprey bob")
    expect shown("REPORT") == [
      "REPORT ann skipper osprey 2027-01-07T07:00:00.100Z port osprey",
      "REPORT bob skipper osprey 2027-01-07T07:00:00.123456Z port osprey",
    ]
  })
}

test "reports that arrive at once are all heard" {
  with_site(tight_site, () => {
    reports = [("osprey", "osprey ann bob"), ("tern", "tern bob"), ("kim", "osprey ann bob")]
    _ = simulate(only: [], () => tasks.map(reports, ((client, rest)) => {
      report(client, "07:00", "port {rest}")
    }))

    expect shown("PERSON")
      == ["PERSON ann confirmed osprey", "PERSON bob unconfirmed osprey port tern"]
  })
}

// ## When one side reports before the other

test "someone who was collected isn't fetched or named when one side reports the landing" {
  with_ann_out(() => {
    drop_and_collect_ann()
    expect report_ann(each("osprey", "kim"), "15:59", "osprey port") == "OK ann=unconfirmed"
    if each(false, true) { cut_the_power() }
    expect_ann_is_landing()
  })
}

test "the landing may be reported before the collection is" {
  with_ann_out(() => {
    drop_ann()
    expect report_ann("osprey", "15:59", "osprey port") == "OK ann=unconfirmed"
    expect report_ann("osprey", "15:00", "t1 osprey") == "OK ann=outdated"
    expect report_ann("kim", "15:00", "t1 osprey") == "OK ann=unconfirmed"
    expect shown("REPORT") == [
      "REPORT ann leader kim 2027-01-07T15:00:00Z t1 osprey",
      "REPORT ann skipper osprey 2027-01-07T15:59:00Z osprey port",
    ]
    expect_ann_is_landing()
  })
}

test "someone who is taken on to a second turbine is called for only there" {
  with_ann_out(() => {
    drop_and_collect_ann()
    for (clock, ends) in [("15:10", "osprey t2"), ("15:40", "t2 osprey")] {
      expect report_ann("osprey", clock, ends) == "OK ann=unconfirmed"
      expect shown("PERSON") == ["PERSON ann unconfirmed osprey t2"]
      expect turbines_called_at() == ["t2"]
    }
  })
}

test "someone who is being dropped off isn't still in port" {
  with_ann_out(() => {
    _ = report_ann("osprey", "08:00", "osprey t1")
    expect shown("PERSON") == ["PERSON ann unconfirmed osprey t1"]
  })
}

test "no seat is kept on the boat that both sides say someone left" {
  with_ann_out(() => {
    drop_ann()
    _ = report_ann("kim", "15:59", "t1 tern")
    expect shown("PERSON") == ["PERSON ann unconfirmed t1 tern"]
    expect shown("BOAT") is [osprey, tern]
      and osprey.contains(" seats 0/12 ")
      and tern.contains(" seats 1/12 ")
    expect turbines_called_at() == ["t1"]
  })
}

test "a report that may correct the collection brings its turbine back" {
  with_ann_out(() => {
    drop_and_collect_ann()
    _ = report_ann("osprey", each("15:01", "15:00"), "t2 osprey")
    expect shown("PERSON") == ["PERSON ann unconfirmed osprey t1 t2"]
    expect turbines_called_at() == ["t1", "t2"]
  })
}

test "the skipper's word alone doesn't take someone off a turbine" {
  with_ann_out(() => {
    drop_ann()
    _ = report_ann("osprey", "15:00", "t1 osprey")
    _ = report_ann("osprey", "15:59", "osprey port")
    expect shown("PERSON") == ["PERSON ann unconfirmed osprey port t1"]
    expect turbines_called_at() == ["t1"]
    expect at_risk_in_high_seas() == ["AT-RISK ann t1"]
  })
}

test "no seat is kept on the boat that dropped someone, when another collects them at once" {
  with_site(small_site, () => {
    expect sign_in("lee") == "OK leader lee"
    for (client, clock) in [("osprey", "10:02"), ("kim", "10:04")] {
      _ = report_ann(client, clock, "osprey t1")
    }

    for (client, clock) in [("tern", "10:04"), ("lee", "10:05")] {
      _ = report_ann(client, clock, "t1 tern")
    }

    if each(false, true) { cut_the_power() }
    expect shown("PERSON") == ["PERSON ann unconfirmed t1 tern"]
    expect seats_taken() == ["0/12", "1/12"]
  })
}
