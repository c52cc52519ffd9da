// When the working day ends, which is the time that a round's cost is measured from.
part of routing

// The latest deadline that leaves enough seats and time for everyone, or for as many as the whole
// fleet could take, with no more unloads than it would need. Some crews have to stop by then
// whatever the plan is, so a round's cost is measured from there. From any later time, each boat
// that's used would cost so much that one would do all the work.
fn end_of_day(vessels: [Vessel], waiting: [Pickup], now: Moment) -> Moment {
  people = Set.of(waiting.map(pickup => pickup.person)).size
  fleet = vessels.filter(vessel => vessel.deadline > now).sorted_by(vessel => now - vessel.deadline)
  least = seat_shortage(fleet, people)
  var needed = boats_needed_for_time(fleet, waiting, now)
  while seat_shortage(fleet[..needed], people) > least { needed += 1 }
  fleet.get(needed - 1)?.deadline else now
}

// The time that it takes to dock at a turbine and take everyone there aboard.
data Work { position: Point, seconds: Int }

// At least this many of the first boats are needed, to reach every turbine that any of them can and
// to do the work there.
fn boats_needed_for_time(fleet: [Vessel], waiting: [Pickup], now: Moment) -> Size {
  var needed: Size = 0, works = List<Work>()
  for _, team in waiting.group_by(pickup => pickup.turbine) {
    boat = fleet.find_where(vessel => can_reach(vessel, team[0], now)) else continue
    needed = max(needed, boat + 1)
    seconds = docking_seconds + team.size * boarding_seconds
    works.push(Work { position: team[0].position, seconds })
  }

  var undone = works.sum(work => work.seconds)
  for boat, vessel in fleet {
    if undone <= 0 { break }
    needed = max(needed, boat + 1)
    undone -= most_work(vessel, copy works, now)
  }

  needed
}

// A boat can do no more work than there is out to its furthest stop, in what time the passage
// leaves.
fn most_work(vessel: Vessel, take works: List<Work>, now: Moment) -> Int {
  works.sort_by_int(work => site.distance_squared(vessel.position, work.position))
  var most = 0, so_far = 0
  for work in works {
    so_far += work.seconds
    passage = site.sailing_seconds(vessel.position, work.position, vessel.abilities.knots)
    most = max(most, min(so_far, vessel.seconds_left(now) - passage))
  }

  most
}

// How many people would have no seat, and after how few unloads, if time were no object.
fn seat_shortage(fleet: [Vessel], people: Int) -> (Int, Int) {
  var unseated = people, later_trips = List<Int>()
  for vessel in fleet {
    unseated -= max(vessel.abilities.seats - vessel.aboard.size, 0)
    later_trips.grow_by(vessel.trips - 1, vessel.abilities.seats)
  }

  var unloads = 0
  for seats in reverse later_trips.sorted() {
    if unseated <= 0 { break }
    unseated -= seats
    unloads += 1
  }

  (max(unseated, 0), unloads)
}
