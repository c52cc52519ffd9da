const now = Moment.epoch()

fn osprey(seats: site.Seats, aboard: List<Name>, time_left: Duration) -> Round {
  abilities = Abilities { seats, knots: 20, max_wave: 1.5 }
  position = site.port_position
  Round(Vessel { name: "osprey", abilities, position, aboard, deadline: now + time_left }, now)
}

// An hour from port.
fn on_t1(person: Name) -> Pickup {
  Pickup { person, turbine: "t1", position: Point { east: 37_040, north: 0 } }
}

// Three minutes beyond t1.
fn on_t2(person: Name) -> Pickup {
  Pickup { person, turbine: "t2", position: Point { east: 38_892, north: 0 } }
}

test "a round takes its sailing, five minutes a turbine and two a person" {
  var round = osprey(12, [], 5h)
  for pickup in [on_t1("ann"), on_t1("bob"), on_t2("cy")] { expect round.try_add(pickup) }
  expect round.seconds == (60 + 5 + 2 + 2 + 3 + 5 + 2) * 60
  expect round.begin_by() == now + 5h - 79m - 15m
}

test "neighbouring pickups at one turbine are one stop, and a second visit is another" {
  var round = osprey(12, [], 5h)
  for pickup in [on_t2("dee"), on_t2("bob"), on_t1("cy"), on_t2("ann")] {
    expect round.try_add(pickup)
  }

  expect round.stops() == [
    Stop { turbine: "t2", people: ["bob", "dee"] },
    Stop { turbine: "t1", people: ["cy"] },
    Stop { turbine: "t2", people: ["ann"] },
  ]
}

test "the last person may be aboard at the deadline, and no later" {
  var just_in_time = osprey(12, [], 67m), too_late = osprey(12, [], 67m - 1ms)
  expect just_in_time.try_add(on_t1("ann"))
  expect not too_late.try_add(on_t1("ann"))
}

test "someone who may be in several places takes one seat" {
  var round = osprey(2, ["ann", "bob"], 5h)
  expect round.try_add(on_t1("ann")) and round.try_add(on_t2("ann"))
  expect not round.try_add(on_t2("cy"))
}

test "a boat that may already be too full collects nobody" {
  var round = osprey(1, ["ann", "bob"], 5h)
  expect not round.try_add(on_t1("ann"))
}
