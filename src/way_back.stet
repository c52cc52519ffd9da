// The plainest plan: each boat goes back for those it dropped, latest drop first.
import ./round { Round }
import ./site { Place }
import ./trip { Pickup, Vessel }

// Someone who may be on a turbine, with the boat that left them there and when.
pub data Dropped { pickup: Pickup, from: Place, at: Moment }

// The boat's own drops, latest first. Of two with the same time, the nearer comes first.
pub fn drops_of(vessel: Vessel, dropped: [Dropped]) -> List<Dropped> {
  claim is_permutation(result, dropped.filter(one => one.from == :boat(vessel.name)))
  claim every i in 1..result.size { result[i - 1].at >= result[i].at }

  dropped.filter(one => one.from == :boat(vessel.name)).sorted_by(one => {
    distance = site.distance_squared(vessel.position, one.pickup.position)
    (-one.at.micros(), distance, one.pickup.turbine[..])
  })
}

// The boat has the seats and the time to make those pickups in that order, without putting in.
pub spec fn can_collect(vessel: Vessel, drops: [Dropped], now: Moment) -> Bool {
  pickups = drops.map(one => one.pickup)
  pickups.is_empty()
    or (trip.seats_to_collect(vessel, pickups) <= vessel.abilities.seats
      and now.micros() + trip.seconds_to_collect(vessel, pickups) * 1_000_000
        <= vessel.deadline.micros())
}

// The boat puts in whenever it's full, if it may, and passes over anyone whom it can't collect.
pub fn follow(vessel: Vessel, drops: [Dropped], now: Moment) -> Round {
  claim result.vessel == vessel and result.now == now
  claim every pickup in result.pickups {
    any one in drops { one.pickup == pickup }
  }

  claim if can_collect(vessel, drops, now) {
    every one in drops { result.pickups.has(one.pickup) }
  }

  pickups = drops.map(one => one.pickup)
  var round = Round(vessel, now)
  for at, pickup in pickups {
    invariant if can_collect(vessel, drops, now) {
      round.trips.size == 1 and round.pickups == pickups[..at]
    }

    proof needs_no_more(vessel, pickups, at + 1)
    prove pickups[..at + 1] == pickups[..at] + [pickup]
    _ = round.try_add(pickup) or round.try_add_trip(pickup)
  }

  round
}

// The first of some pickups take no more seats or time than all of them.
proof fn needs_no_more(vessel: Vessel, pickups: [Pickup], count: Int) {
  require 0 <= count <= pickups.size
  decreases pickups.size

  spec first = pickups[..count]
  claim trip.seats_to_collect(vessel, first) <= trip.seats_to_collect(vessel, pickups)
  claim trip.seconds_to_collect(vessel, first) <= trip.seconds_to_collect(vessel, pickups)

  if count < pickups.size { needs_no_more(vessel, pickups[..pickups.size - 1], count) }
}
