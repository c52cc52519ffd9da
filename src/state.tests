// These tests break each rule on purpose. No command does, so nothing else would notice if one were
// weakened.

const going_out = Report {
  by: :leader("kim"),
  at: Moment.epoch(),
  from: :port,
  to: :boat("osprey"),
}

// Whether the rules allow this edit, when ann may have left port and bob hasn't.
fn is_allowed(make_edit: fn(edit State) fails Refusal) -> Bool {
  var before = State()
  for name in ["ann", "bob"] { before.add_technician(name) }
  before.set_turbine("t1", Point { east: 1_000, north: 0 })
  before.set_boat("osprey", Abilities { seats: 12, knots: 20, max_wave: 1.5 })
  _ = before.add_report("ann", going_out)

  var after = copy before, tx = saved_state.fake_tx("", Moment.epoch())
  make_edit(edit after)
  saved_state.run_rules(before, after, edit tx)
  tx.broken_rule is none
}

test "only someone who is ashore can leave the roster" {
  expect is_allowed(state => { _ = state.roster.remove("bob") })
  expect not is_allowed(state => { _ = state.roster.remove("ann") })
}

test "someone's reports can be added to, but not wiped" {
  expect is_allowed(state => { _ = state.add_report(each("ann", "bob"), going_out) })
  expect not is_allowed(state => state.roster.put("ann", Trail()))
}

test "someone's last report can be withdrawn" {
  withdrawal = Withdrawal { by: going_out.by, at: going_out.at }
  expect is_allowed(state => {
    expect state.withdraw_report("ann", withdrawal) is :withdrawn
  })
}

test "a turbine or a boat can be corrected, but not removed" {
  expect is_allowed(state => state.set_turbine("t1", site.port_position))
  expect is_allowed(state => state.set_service("osprey", false))
  expect not is_allowed(state => { _ = state.turbines.remove("t1") })
  expect not is_allowed(state => { _ = state.boats.remove("osprey") })
}
