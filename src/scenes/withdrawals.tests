// Striking out a report.
import server/scenarios
import /src/main {
  both_report, cut_the_power, drop_ann, expect_ann_is_ashore, expect_only_ann_is_aboard, give,
  land_ann, report, report_ann, seats_taken, send, shown, sign_in, small_site, today,
  turbines_called_at, with_ann_out, with_boarding_of, with_site, withdraw,
}

with scenarios

test "someone who was reported aboard by mistake is ashore once that's withdrawn" {
  with_boarding_of("ann bob", () => {
    expect shown("COUNT") == ["COUNT 2 aboard 1 on-turbines 0 unconfirmed 1"]
    expect seats_taken() == ["2/12", "0/12"]
    expect withdraw("osprey", "07:00", "bob") == "OK bob=withdrawn"
    expect_only_ann_is_aboard()
    cut_the_power()
    expect_only_ann_is_aboard()
    expect send("shore", "REMOVE bob") == "OK"
  })
}

test "a withdrawal is safe to send twice, and a report that follows it counts" {
  with_boarding_of("ann bob", () => {
    expect withdraw("osprey", "07:00", "bob") == "OK bob=withdrawn"
    expect withdraw("osprey", "07:00", "bob") == "OK bob=none"
    expect_only_ann_is_aboard()
    expect report("osprey", "07:00", "port osprey bob") == "OK bob=unconfirmed"
    expect shown("PERSON").has("PERSON bob unconfirmed osprey port")
  })
}

test "withdrawing a report with the wrong time lets the right one count" {
  with_boarding_of("ann", () => {
    _ = report_ann("kim", "08:00", "osprey t1")
    _ = report_ann("osprey", "10:00", "osprey t1")
    expect report_ann("osprey", "08:00", "osprey t1") == "OK ann=outdated"
    if each(false, true) { cut_the_power() }
    expect withdraw("osprey", "10:00", "ann bob") == "OK ann=withdrawn bob=none"
    expect shown("PERSON") == ["PERSON ann confirmed t1"]
    expect seats_taken() == ["0/12", "0/12"]
  })
}

test "withdrawing a drop that one side reported takes away its stop" {
  with_boarding_of("ann", () => {
    _ = report_ann("kim", "08:00", "osprey t2")
    expect shown("PERSON") == ["PERSON ann unconfirmed osprey t2"]
      and turbines_called_at() == ["t2"]
    expect withdraw("kim", "08:00", "ann") == "OK ann=withdrawn"
    expect_only_ann_is_aboard()
  })
}

test "withdrawing a collection frees its seat, and leaves the boat where it was seen" {
  with_boarding_of("ann", () => {
    drop_ann()
    _ = report_ann("tern", "09:00", "t1 tern")
    expect shown("PERSON") == ["PERSON ann unconfirmed t1 tern"]
    expect withdraw("tern", "09:00", "ann") == "OK ann=withdrawn"
    expect shown("PERSON") == ["PERSON ann confirmed t1"] and turbines_called_at() == ["t1"]
    expect shown("BOAT")[1].ends_with(" seats 0/12 seen {today("09:00")}")
  })
}

test "a withdrawn transfer can hide that someone is at risk, until the boat sends its position" {
  with_site(small_site, () => {
    give(["FORECAST 1 {today("12:25")}"])
    drop_ann()
    give(["SERVICE osprey out"])
    expect shown("AT-RISK") == ["AT-RISK ann t1"]

    _ = report_ann("tern", "11:55", "t1 tern")
    expect withdraw("tern", "11:55", "ann") == "OK ann=withdrawn"
    expect shown("AT-RISK").is_empty() and shown("STOP") == ["STOP tern t1 ann"]

    expect send("tern", "POSITION {today("12:00")} 0 0") == "OK"
    expect shown("AT-RISK") == ["AT-RISK ann t1"] and shown("STOP").is_empty()
  })
}

test "someone who was on another boat's landing list is aboard again once both withdraw that" {
  with_site(small_site, () => {
    both_report("osprey", "07:00", "port osprey ann")
    _ = report_ann("tern", "11:00", "tern port")
    expect report_ann("kim", "11:00", "tern port") == "OK ann=confirmed"
    expect_ann_is_ashore()
    expect seats_taken() == ["0/12", "0/12"]

    expect withdraw("kim", "11:00", "ann") == "OK ann=withdrawn"
    expect shown("PERSON") == ["PERSON ann unconfirmed osprey port tern"]
    expect withdraw("tern", "11:00", "ann") == "OK ann=withdrawn"
    expect_only_ann_is_aboard()
  })
}

test "only its sender withdraws a report, by its exact time, in a line with nothing wrong" {
  with_boarding_of("ann bob", () => {
    for (client, clock) in [("kim", "07:00"), ("tern", "07:00"), ("osprey", "07:01")] {
      expect withdraw(client, clock, "bob") == "OK bob=none"
    }

    expect withdraw("osprey", "07:00", "bob nobody") == "ERR unknown nobody"
    expect send("osprey", "WITHDRAW soon bob") == "ERR bad time"
    expect send("osprey", "WITHDRAW {today("07:00")}") == "ERR usage WITHDRAW time name..."
    expect withdraw("shore", "07:00", "bob") == "ERR forbidden"
    expect shown("PERSON").has("PERSON bob unconfirmed osprey port")
  })
}

test "someone who landed yesterday is ashore again once today's slip is withdrawn" {
  with_boarding_of("ann", () => {
    for (clock, ends) in [("07:00", "port osprey"), ("17:00", "osprey port")] {
      for client in ["osprey", "kim"] {
        expect send(client, "TRANSFER 2027-01-06T{clock}:00Z {ends} bob").starts_with("OK ")
      }
    }

    _ = report("osprey", "07:00", "port osprey ann bob")
    expect shown("COUNT") == ["COUNT 2 aboard 1 on-turbines 0 unconfirmed 1"]
    expect withdraw("osprey", "07:00", "bob") == "OK bob=withdrawn"
    expect_only_ann_is_aboard()
  })
}

test "someone whom both sides left on a turbine is called for until both withdraw the drop" {
  with_ann_out(() => {
    drop_ann()
    land_ann()
    expect withdraw("osprey", "08:00", "ann") == "OK ann=withdrawn"
    if each(false, true) { cut_the_power() }
    expect shown("PERSON") == ["PERSON ann unconfirmed port t1"] and turbines_called_at() == ["t1"]
    expect shown("REPORT") == [
      "REPORT ann leader kim 2027-01-07T08:00:00Z osprey t1",
      "REPORT ann leader kim 2027-01-07T15:59:00Z osprey port",
      "REPORT ann skipper osprey 2027-01-07T15:59:00Z osprey port",
    ]

    expect withdraw("kim", "08:00", "ann") == "OK ann=withdrawn"
    expect_ann_is_ashore()
  })
}

test "the time on a REPORT line withdraws or corrects a report that has a fraction of a second" {
  with_site(small_site, () => {
    at = "2027-01-07T07:00:00.{each("125", "750")}Z"
    _ = send("osprey", "TRANSFER {at} port osprey bob")
    if each(false, true) { cut_the_power() }
    expect shown("REPORT") == ["REPORT bob skipper osprey {at} port osprey"]
    expect shown("BOAT")[0].ends_with(" seen {today("07:00")}")
    expect send("osprey", "WITHDRAW {at} bob") == "OK bob=withdrawn"
    expect shown("PERSON").is_empty()

    _ = send("osprey", "TRANSFER {at} port osprey bob")
    _ = report_ann("osprey", "07:00", "port osprey")
    _ = send("osprey", "TRANSFER {at} osprey t1 bob")
    expect shown("REPORT") == [
      "REPORT ann skipper osprey 2027-01-07T07:00:00Z port osprey",
      "REPORT bob skipper osprey {at} osprey t1",
    ]
  })
}

test "an old report that has to stay gets too-old, and one that isn't held gets none" {
  with_site(small_site, () => {
    expect sign_in("lee") == "OK leader lee"
    both_report("osprey", "07:00", "port osprey ann")
    for minute in 0..70 {
      _ = report_ann("lee", "0{1 + minute / 60}:{(minute % 60).zero_pad(2)}", "port tern")
    }

    for by_osprey in ["withdrawn", "none"] {
      expect withdraw("osprey", "07:00", "ann bob") == "OK ann={by_osprey} bob=none"
      before = shown("REPORT")
      expect withdraw("kim", "07:00", "ann bob") == "OK ann=too-old bob=none"
      expect shown("REPORT") == before
      expect before.has("REPORT ann leader kim {today("07:00")} port osprey")
    }

    expect withdraw("kim", "07:01", "ann") == "OK ann=none"
  })
}
