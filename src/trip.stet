// One trip of a boat's round. It can only grow by a pickup that has a seat.
import ./name { Name }
import ./site { Abilities, Knots, Point, Trips }

pub const docking_seconds = 300    // to come alongside a turbine
pub const boarding_seconds = 120   // for each person to climb down
pub const unloading_seconds = 600  // in port, however many step off

// A boat as a plan sees it. `aboard` is everyone who may be aboard, whether confirmed or not.
pub data Vessel {
  name: Name,
  abilities: Abilities,
  position: Point,
  aboard: List<Name>,
  deadline: Moment,
  trips: Trips = 1,
}

// Someone who may be on either of two turbines needs a pickup at each.
pub data Pickup { person: Name, turbine: Name, position: Point }

pub type Trip {
  pub readonly vessel: Vessel,  // as it is when the trip begins
  pub readonly pickups: List<Pickup> = [],
  pub readonly manifest: List<Name>,  // everyone who may be aboard at the end
  pub readonly seconds: Int = 0,      // from setting off until the last person is aboard
}
  // **Seats.** There's one for everyone who is collected, and for everyone who may be aboard
  // already.
  claim every person in @vessel.aboard { @manifest.has(person) }
  claim every pickup in @pickups { @manifest.has(pickup.person) }
  claim every person in @manifest {
    @vessel.aboard.has(person) or any pickup in @pickups { pickup.person == person }
  }

  claim @pickups.is_empty() or @manifest.size <= @vessel.abilities.seats
  claim @manifest.size == seats_to_collect(@vessel, @pickups)

  claim @seconds >= 0 and @seconds == seconds_to_collect(@vessel, @pickups)

// Someone takes one seat, however many places they may be in.
pub spec fn seats_to_collect(vessel: Vessel, pickups: [Pickup]) -> Int {
  last = pickups.last() else return vessel.aboard.size
  earlier = pickups[..pickups.size - 1]
  is_seated = vessel.aboard.has(last.person) or any one in earlier { one.person == last.person }
  seats_to_collect(vessel, earlier) + if is_seated { 0 } else { 1 }
}

pub spec fn seconds_to_collect(vessel: Vessel, pickups: [Pickup]) -> Int {
  last = pickups.last() else return 0
  earlier = pickups[..pickups.size - 1]
  from = earlier.last()?.position else vessel.position
  is_alongside = earlier.last() is some(previous) and previous.turbine == last.turbine
  approach = if is_alongside {
    0
  } else {
    site.sailing_seconds(from, last.position, vessel.abilities.knots) + docking_seconds
  }

  seconds_to_collect(vessel, earlier) + approach + boarding_seconds
}

pub fn Trip.new(vessel: Vessel) -> Trip {
  claim result.vessel == vessel and result.pickups.is_empty()

  Trip { vessel, manifest: vessel.aboard }
}

// The boat as it leaves port after putting in.
pub fn Vessel.unloaded(self) -> Vessel {
  Vessel { ..self, position: site.port_position, aboard: [] }
}

// The time from finishing `previous`, or from setting off if that's none, until `next` is aboard.
pub fn Vessel.leg_seconds(self, previous: read Pickup?, next: Pickup) -> Int {
  if previous is some(last) and last.turbine == next.turbine { return boarding_seconds }
  from = previous?.position else @position
  site.sailing_seconds(from, next.position, @abilities.knots) + docking_seconds + boarding_seconds
}

// Likewise, until the boat has put in and is ready to leave port again.
pub fn Vessel.put_in_seconds(self, previous: read Pickup?) -> Int {
  from = previous?.position else @position
  site.sailing_seconds(from, site.port_position, @abilities.knots) + unloading_seconds
}

pub fn Vessel.seconds_left(self, now: Moment) -> Int {
  (@deadline.micros() - now.micros()).floor_div(1_000_000)
}

// Adds a pickup at the end. Returns false if there's no seat for it, or the trip would then take
// more than `max_seconds`.
pub fn Trip.try_add(edit self, pickup: Pickup, max_seconds: Int) -> Bool {
  claim @vessel == old @vessel
  claim if result { @seconds <= max_seconds } else { self == old self }
  claim @pickups == if result { old @pickups + [pickup] } else { old @pickups }

  // It's never refused if there's a seat and enough time.
  spec needed = seconds_to_collect(old @vessel, old @pickups + [pickup])
  spec seats = seats_to_collect(old @vessel, old @pickups + [pickup])
  claim result == (seats <= @vessel.abilities.seats and needed <= max_seconds)

  has_seat = @manifest.has(pickup.person)
  seats_needed = if has_seat { @manifest.size } else { @manifest.size + 1 }
  seconds = @seconds + @vessel.leg_seconds(@pickups.last(), pickup)
  if seats_needed > @vessel.abilities.seats or seconds > max_seconds { return false }

  if not has_seat { @manifest.push(pickup.person) }
  @pickups.push(pickup)
  @seconds = seconds
  true
}

// One call at a turbine, with the people to collect there in order of name.
pub data Stop { turbine: Name, people: List<Name> }

pub fn Trip.stops(self) -> List<Stop> {
  claim every pickup in @pickups {
    any stop in result {
      stop.turbine == pickup.turbine and stop.people.has(pickup.person)
    }
  }

  claim every stop in result { @makes(stop) }

  runs = @pickups.chunks_by(pickup => pickup.turbine[..])
  proof runs_cover(@pickups)
  stops = runs.map(run => stop_for(run))
  prove every i, run in runs {
    every pickup in run {
      stops[i].turbine == pickup.turbine and stops[i].people.has(pickup.person)
    }
  }

  prove every pickup in @pickups {
    any stop in stops {
      stop.turbine == pickup.turbine and stop.people.has(pickup.person)
    }
  } by {
    if runs.find_where(run => run.has(pickup)) is some(i) {
      prove stops[i].turbine == pickup.turbine and stops[i].people.has(pickup.person)
    }
  }

  stops
}

fn stop_for(run: [Pickup]) -> Stop {
  require not run.is_empty()
  claim result.turbine == run[0].turbine and not result.people.is_empty()
  claim every pickup in run { result.people.has(pickup.person) }
  claim every person in result.people {
    any pickup in run { pickup.person == person }
  }

  Stop { turbine: run[0].turbine, people: run.map(pickup => pickup.person).sorted() }
}

proof fn runs_cover(pickups: [Pickup]) {
  decreases pickups.size

  spec runs = pickups.chunks_by(pickup => pickup.turbine[..])
  claim every pickup in pickups {
    any run in runs { run.has(pickup) }
  }

  claim every run in runs {
    every pickup in run { pickups.has(pickup) and pickup.turbine == run[0].turbine }
  }

  if runs.first() is some(run) { runs_cover(pickups[run.size..]) }
}

// The stop is for somebody, and the trip collects each of its people from that turbine.
pub spec fn Trip.makes(self, stop: Stop) -> Bool {
  not stop.people.is_empty() and every person in stop.people {
    any pickup in @pickups { pickup.person == person and pickup.turbine == stop.turbine }
  }
}
