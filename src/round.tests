import ./name { Name }
import ./site { Abilities, Point }

const now = Moment.epoch()

fn osprey(
  seats: site.Seats,
  aboard: List<Name>,
  time_left: Duration,
  trips: site.Trips = 1,
) -> Round {
  abilities = Abilities { seats, knots: 20, max_wave: 1.5 }
  position = site.port_position
  Round(
    Vessel { name: "osprey", abilities, position, aboard, deadline: now + time_left, trips },
    now,
  )
}

// An hour from port.
fn on_t1(person: Name) -> Pickup {
  Pickup { person, turbine: "t1", position: Point { east: 37_040, north: 0 } }
}

// Three minutes beyond t1.
fn on_t2(person: Name) -> Pickup {
  Pickup { person, turbine: "t2", position: Point { east: 38_892, north: 0 } }
}

test "a round takes its sailing, five minutes a turbine and two a person" {
  var round = osprey(12, [], 5h)
  for pickup in [on_t1("ann"), on_t1("bob"), on_t2("cy")] { expect round.try_add(pickup) }
  expect round.trips[0].seconds == (60 + 5 + 2 + 2 + 3 + 5 + 2) * 60
  expect round.begin_by() == now + 5h - 79m - 15m
}

test "neighbouring pickups at one turbine are one stop, and a second visit is another" {
  var round = osprey(12, [], 5h)
  for pickup in [on_t2("dee"), on_t2("bob"), on_t1("cy"), on_t2("ann")] {
    expect round.try_add(pickup)
  }

  expect round.trips[0].stops() == [
    Stop { turbine: "t2", people: ["bob", "dee"] },
    Stop { turbine: "t1", people: ["cy"] },
    Stop { turbine: "t2", people: ["ann"] },
  ]
}

test "the last person may be aboard at the deadline, and no later" {
  var just_in_time = osprey(12, [], 67m), too_late = osprey(12, [], 67m - 1ms)
  expect just_in_time.try_add(on_t1("ann"))
  expect not too_late.try_add(on_t1("ann"))
}

test "someone who may be in several places takes one seat" {
  var round = osprey(2, ["ann", "bob"], 5h)
  expect round.try_add(on_t1("ann")) and round.try_add(on_t2("ann"))
  expect not round.try_add(on_t2("cy"))
}

test "a boat that may already be too full collects nobody" {
  var round = osprey(1, ["ann", "bob"], 5h)
  expect not round.try_add(on_t1("ann"))
}

test "putting in takes the passage there, ten minutes and the passage on" {
  var round = osprey(2, [], 5h, trips: 2)
  expect round.try_add(on_t1("ann")) and round.try_add(on_t2("bob"))
  expect round.try_add_trip(on_t2("cy")) and round.try_add(on_t2("dee"))
  expect round.begin_by(1) == now + 5h - (63m + 9m) - 15m
  expect round.begin_by() == round.begin_by(1) - (67m + 10m + 63m + 10m)
}

test "the last person of the last trip may be aboard at the deadline, and no later" {
  for (time_left, collected) in [(206m, 3), (206m - 1ms, 2), (204m, 2), (204m - 1ms, 1)] {
    var round = osprey(12, [], time_left, trips: 2)
    _ = round.try_add(on_t1("ann"))
      and round.try_add_trip(on_t1("bob"))
      and round.try_add(on_t1("cy"))
    expect round.pickups.size == collected and round.trips.size == min(collected, 2)
  }
}

test "each trip has its own seats, and someone in doubt takes one on each that may carry them" {
  var round = osprey(2, ["ann"], 9h, trips: 2)
  expect round.try_add(on_t1("bob")) and not round.try_add(on_t1("cy"))
  expect round.try_add_trip(on_t1("cy")) and round.try_add(on_t1("ann"))
  expect not round.try_add(on_t2("bob"))
  expect round.trips.map(one => one.manifest) == [["ann", "bob"], ["cy", "ann"]]
}

test "a boat that may be too full can begin by putting in, but an empty one can't" {
  var too_full = osprey(1, ["ann", "bob"], 5h, trips: 2), empty = osprey(1, [], 5h, trips: 2)
  expect too_full.try_add_trip(on_t1("cy"))
  expect not empty.try_add_trip(on_t1("cy"))
}

test "a boat puts in once less than it has trips" {
  trips = each(1..=4)
  var round = osprey(1, ["ann"], 24h, trips)
  for i in 1..=4 { expect round.try_add_trip(on_t1("p{i}")) == (i < trips) }
}
