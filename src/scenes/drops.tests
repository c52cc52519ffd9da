// A drop that both sides agreed on, which stays open until each takes it back.
import tasks
import server/scenarios { move_clock }
import /src/main {
  both_report, cut_the_power, drop_and_collect_ann, drop_ann, expect_ann_is_ashore,
  expect_ann_is_left_behind, land_ann, lose_ann, report_ann, seats_taken, send, shown, site_with_t2,
  small_site, turbines_called_at, with_ann_out, with_site,
}

with scenarios

test "someone whom nobody collected stays in the count when both sides land them" {
  with_ann_out(() => {
    drop_ann()
    _ = report_ann("osprey", "15:59", "osprey port")
    expect report_ann("kim", "15:59", "osprey port") == "OK ann=unconfirmed"
    if each(false, true) { cut_the_power() }
    expect_ann_is_left_behind()
  })
}

test "a drop is open even if it's reported after the landing" {
  with_site(site_with_t2, () => {
    move_clock(4h)
    transfers = [("07:00", "port osprey"), ("08:00", "osprey t1"), ("15:59", "osprey port")]
    for (clock, ends) in reverse transfers {
      for client in ["kim", "osprey"] { _ = report_ann(client, clock, ends) }
    }

    expect_ann_is_left_behind()
  })
}

test "a drop is open when its reports and the landing's all arrive at once" {
  with_ann_out(() => {
    reports = [("08:00", "osprey t1"), ("15:59", "osprey port")]
    _ = simulate(only: [], () => tasks.map(["osprey", "kim"], client => {
      for (clock, ends) in reports { _ = report_ann(client, clock, ends) }
    }))

    expect_ann_is_left_behind()
  })
}

test "someone whom nobody collected is called for when each side lands them from another boat" {
  with_ann_out(() => {
    drop_ann()
    _ = report_ann("osprey", "15:59", "osprey port")
    _ = report_ann("kim", "15:59", "tern port")
    expect shown("PERSON") == ["PERSON ann unconfirmed osprey port t1 tern"]
    expect turbines_called_at() == ["t1"]
  })
}

test "late reports of the collection close a drop, and repeating the drop doesn't reopen it" {
  with_ann_out(() => {
    drop_ann()
    land_ann()
    expect report_ann("osprey", "15:00", "t1 osprey") == "OK ann=outdated"
    expect shown("PERSON") == ["PERSON ann unconfirmed port t1"]
    expect report_ann("kim", "15:00", "t1 osprey") == "OK ann=outdated"
    expect_ann_is_ashore()
    if each(false, true) { cut_the_power() }
    drop_ann()
    expect_ann_is_ashore()
    expect send("shore", "REMOVE ann") == "OK"
  })
}

test "a mistaken drop is corrected by both sides, at the time that they gave for it" {
  with_ann_out(() => {
    drop_ann()
    both_report("osprey", "09:00", "osprey t2 ann")
    for client in ["osprey", "kim"] {
      expect shown("PERSON") == ["PERSON ann unconfirmed t1 t2"]
      expect turbines_called_at() == ["t1", "t2"]
      _ = report_ann(client, "08:00", "osprey t2")
    }

    expect shown("PERSON") == ["PERSON ann confirmed t2"]
    expect turbines_called_at() == ["t2"]
  })
}

test "a collection from another turbine leaves a drop open, even if it replaces the right one" {
  with_ann_out(() => {
    if each(false, true) { drop_and_collect_ann() } else { drop_ann() }
    both_report("osprey", "15:00", "t2 osprey ann")
    expect shown("PERSON") == ["PERSON ann unconfirmed osprey t1"]
    expect seats_taken() == ["1/12", "0/12"]
    expect turbines_called_at() == ["t1"]
  })
}

test "a drop stays open through twenty more transfers" {
  with_ann_out(() => {
    drop_ann()
    for step in 0..20 {
      clock = "{(9 + step / 4).zero_pad(2)}:{(step % 4 * 15).zero_pad(2)}"
      both_report(
        "osprey",
        clock,
        if step % 2 == 0 { "osprey port ann" } else { "port osprey ann" },
      )
    }

    expect shown("PERSON") == ["PERSON ann unconfirmed osprey t1"]
    both_report("osprey", "15:00", "t1 osprey ann")
    expect shown("PERSON") == ["PERSON ann confirmed osprey"]
  })
}

test "the two sides needn't name the same boat to close a drop" {
  with_ann_out(() => {
    drop_ann()
    _ = report_ann("osprey", "15:00", "t1 osprey")
    _ = report_ann("kim", "15:00", "t1 tern")
    land_ann()
    expect_ann_is_ashore()
  })
}

test "a drop that was never agreed is cleared by an agreed landing" {
  with_ann_out(() => {
    _ = report_ann("osprey", "08:00", "osprey t1")
    land_ann()
    expect_ann_is_ashore()
  })
}

// ## When the two sides' clocks differ

test "a drop is open if the two sides give times that are up to 90 minutes apart" {
  with_site(small_site, () => {
    lose_ann(each("08:11", "09:30"))
    if each(false, true) { cut_the_power() }
    expect shown("COUNT") == ["COUNT 1 aboard 0 on-turbines 0 unconfirmed 1"]
    expect shown("PERSON") == ["PERSON ann unconfirmed port t1"] and turbines_called_at() == ["t1"]
    expect seats_taken() == ["0/12", "0/12"]
    expect send("shore", "REMOVE ann") == "ERR not-ashore ann"

    _ = report_ann("osprey", "10:00", "t1 osprey")
    expect shown("PERSON") == ["PERSON ann unconfirmed port t1"]
    _ = report_ann("kim", "10:00", "t1 osprey")
    expect_ann_is_ashore()
  })
}

test "a drop whose times are further apart is cleared by an agreed landing" {
  with_site(small_site, () => {
    lose_ann("09:31")
    expect_ann_is_ashore()
  })
}
