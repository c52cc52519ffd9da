// One boat's pickup round, which is one trip or more with a call at port between them. It can only
// grow by a pickup that has a seat and beats the weather.
import ./site
import ./trip { Pickup, Stop, Trip, Vessel }

// A boat is told to begin this long before it has to.
const margin = 15m

pub type Round {
  pub readonly vessel: Vessel,
  pub readonly now: Moment,
  pub readonly trips: List<Trip>,
  pub readonly pickups: List<Pickup> = [],  // those of all the trips
}
  claim 1 <= @trips.size <= @vessel.trips
  claim @pickups == @trips.flat_map(one => one.pickups)

  // **Seats.** Each Trip has its own. The first begins with everyone who may be aboard now, and the
  // others begin in port with nobody.
  claim @trips[0].vessel == @vessel
  claim every at in 1..@trips.size {
    @trips[at].vessel == Vessel { ..@vessel, position: site.port_position, aboard: [] }
  }

  // The boat puts in only if someone may be aboard, and only to go out again.
  claim every at in 1..@trips.size {
    not @trips[at - 1].manifest.is_empty() and not @trips[at].pickups.is_empty()
  }

  // **Weather.** If the boat sets off now, they're all aboard by its deadline.
  claim @pickups.is_empty() or @is_in_time(seconds_to_make(@trips))

spec fn Round.is_in_time(self, seconds: Int) -> Bool {
  @now.micros() + seconds * 1_000_000 <= @vessel.deadline.micros()
}

// From the start of the first of these trips until the last person is aboard.
spec fn seconds_to_make(trips: [Trip]) -> Int {
  last = trips.last() else return 0
  trips[..trips.size - 1].sum(one => seconds_with_landing(one)) + last.seconds
}

spec fn seconds_with_landing(one: Trip) -> Int {
  from = one.pickups.last()?.position else one.vessel.position
  one.seconds + site.sailing_seconds(from, site.port_position, one.vessel.abilities.knots) + 10 * 60
}

pub fn Round.new(vessel: Vessel, now: Moment) -> Round {
  claim result.vessel == vessel and result.now == now and result.pickups.is_empty()
  claim result.trips.size == 1

  Round { vessel, now, trips: [Trip(vessel)] }
}

pub spec fn Round.makes(self, stop: Stop) -> Bool {
  not stop.people.is_empty() and every person in stop.people {
    any pickup in @pickups { pickup.person == person and pickup.turbine == stop.turbine }
  }
}

// The time that these trips take, if the boat puts in after each.
fn seconds_to_land(trips: [Trip]) -> Int {
  claim result >= 0 and result == trips.sum(one => seconds_with_landing(one))

  trips.sum(one => one.seconds + one.vessel.put_in_seconds(one.pickups.last()))
}

// Adds a pickup at the end of the last trip. Returns false if there's no seat or no time for it.
pub fn Round.try_add(edit self, pickup: Pickup) -> Bool {
  claim @vessel == old @vessel and @now == old @now
  claim @pickups == if result { old @pickups + [pickup] } else { old @pickups }

  claim @trips.size == (old @trips).size

  // It's never refused if there's a seat and enough time.
  spec present = (old @trips)[(old @trips).size - 1]
  spec needed = seconds_to_make(old @trips)
    - present.seconds
    + trip.seconds_to_collect(present.vessel, present.pickups + [pickup])
  spec seats = trip.seats_to_collect(present.vessel, present.pickups + [pickup])
  claim result == (seats <= @vessel.abilities.seats and @is_in_time(needed))

  last = @trips.size - 1
  seconds_left = @vessel.seconds_left(@now) - seconds_to_land(@trips[..last])
  if not @trips[last].try_add(pickup, seconds_left) { return false }
  @pickups.push(pickup)
  true
}

// Puts in to port, and begins another trip with this pickup. Returns false if the boat has no trip
// left, nobody to land or no time.
pub fn Round.try_add_trip(edit self, pickup: Pickup) -> Bool {
  claim @vessel == old @vessel and @now == old @now
  claim @pickups == if result { old @pickups + [pickup] } else { old @pickups }

  if @trips.size >= @vessel.trips or @trips[@trips.size - 1].manifest.is_empty() { return false }
  var next = Trip(@vessel.unloaded())
  if not next.try_add(pickup, @vessel.seconds_left(@now) - seconds_to_land(@trips)) { return false }
  @trips.push(next)
  @pickups.push(pickup)
  true
}

// When the boat should set off on that trip. It may have passed, since the margin isn't needed to
// be in time.
pub fn Round.begin_by(self, at: Size = 0) -> Moment {
  require at < @trips.size

  // A boat that sets off when it's told to finishes with the whole margin to spare.
  claim if not @pickups.is_empty() and @now >= Moment.epoch() {
    result.micros() + (seconds_to_make(@trips[at..]) + 15 * 60) * 1_000_000
      == @vessel.deadline.micros()
  }

  last = @trips.size - 1
  seconds = seconds_to_land(@trips[at..last]) + @trips[last].seconds
  prove @trips[..at].sum(one => seconds_with_landing(one)) >= 0
  @vessel.deadline - Duration.from_seconds(seconds) - margin
}
