// The pickup plan: a round for each boat, and the pickups that are in none of them.
import ./round { Round }
import ./routing { Calls }
import ./trip { Pickup, Vessel }
import ./way_back { Dropped }

pub data Plan { rounds: List<Round> = [], missed: List<Pickup> = [] }

pub spec fn collects(rounds: [Round], pickup: Pickup) -> Bool {
  any round in rounds { round.pickups.has(pickup) }
}

pub spec fn is_drawn_from(round: Round, waiting: [Pickup]) -> Bool {
  every pickup in round.pickups { waiting.has(pickup) }
}

// Everyone who is waiting was dropped by a boat that has the seats and the time for all its drops.
pub spec fn can_go_back(
  vessels: [Vessel],
  waiting: [Pickup],
  dropped: [Dropped],
  now: Moment,
) -> Bool {
  every pickup in waiting {
    any vessel in vessels {
      way_back.can_collect(vessel, way_back.drops_of(vessel, dropped), now)
        and any one in dropped { one.pickup == pickup and one.from == :boat(vessel.name) }
    }
  }
}

pub fn make(
  vessels: [Vessel],
  waiting: [Pickup],
  now: Moment,
  earlier: Plan,
  dropped: [Dropped],
) -> Plan {
  proved require every one in dropped { waiting.has(one.pickup) }
  claim result.rounds.size == vessels.size
  claim every i, round in result.rounds { round.vessel == vessels[i] and round.now == now }

  // A pickup is missed exactly when no round makes it.
  claim every pickup in waiting { result.missed.has(pickup) != collects(result.rounds, pickup) }

  // Nobody else is collected or missed.
  claim every pickup in result.missed { waiting.has(pickup) }
  claim every round in result.rounds { is_drawn_from(round, waiting) }

  // Nobody is missed if each boat can go back for those it dropped.
  claim if can_go_back(vessels, waiting, dropped, now) { result.missed.is_empty() }

  var plain = List<Round>()
  for boat, vessel in vessels {
    invariant plain.size == boat
    invariant every i, round in plain { goes_back(round, vessels[i], waiting, dropped, now) }

    plain.push(way_back.follow(vessel, way_back.drops_of(vessel, dropped), now))
  }

  proof going_back_collects_all(plain, vessels, waiting, dropped, now)
  routes = routing.propose(vessels, waiting, now, earlier.rounds, plain)
  var rounds = List<Round>()
  for boat, vessel in vessels {
    invariant rounds.size == boat

    rounds.push(follow(vessel, routes[boat], waiting, now))
  }

  // The search should do at least as well as the plain rounds, but nobody's safety rests on that.
  missed = missed_by(rounds, waiting)
  if not missed.is_empty() and missed_by(plain, waiting).is_empty() {
    return Plan { rounds: plain }
  }

  Plan { rounds, missed }
}

spec fn goes_back(
  round: Round,
  vessel: Vessel,
  waiting: [Pickup],
  dropped: [Dropped],
  now: Moment,
) -> Bool {
  drops = way_back.drops_of(vessel, dropped)
  round.vessel == vessel
    and round.now == now
    and is_drawn_from(round, waiting)
    and if way_back.can_collect(vessel, drops, now) {
      every one in drops { round.pickups.has(one.pickup) }
    }
}

proof fn going_back_collects_all(
  rounds: [Round],
  vessels: [Vessel],
  waiting: [Pickup],
  dropped: [Dropped],
  now: Moment,
) {
  require rounds.size == vessels.size
  require every i, round in rounds { goes_back(round, vessels[i], waiting, dropped, now) }
  claim if can_go_back(vessels, waiting, dropped, now) {
    every pickup in waiting { collects(rounds, pickup) }
  }

  // The prover can find this, but it's why the claim holds.
  prove every i, vessel in vessels {
    every one in dropped {
      if one.from == :boat(vessel.name)
          and way_back.can_collect(vessel, way_back.drops_of(vessel, dropped), now) {
        rounds[i].pickups.has(one.pickup)
      }
    }
  }
}

fn missed_by(rounds: [Round], waiting: [Pickup]) -> List<Pickup> {
  claim every pickup in waiting { result.has(pickup) != collects(rounds, pickup) }
  claim every pickup in result { waiting.has(pickup) }
  claim if every pickup in waiting { collects(rounds, pickup) } { result.is_empty() }

  var collected = Set<Pickup>()
  for at, round in rounds {
    invariant every pickup in waiting { collected.has(pickup) == collects(rounds[..at], pickup) }

    collected.extend(round.pickups)
  }

  waiting.filter(pickup => not collected.has(pickup))
}

// A call that the round refuses is left out of it, and so ends up among the missed.
fn follow(vessel: Vessel, trips: [Calls], waiting: [Pickup], now: Moment) -> Round {
  claim result.vessel == vessel and result.now == now and is_drawn_from(result, waiting)

  var round = Round(vessel, now)
  for number, calls in trips {
    for at, call in calls {
      pickup = waiting[call]
      _ = if number > 0 and at == 0 { round.try_add_trip(pickup) } else { round.try_add(pickup) }
    }
  }

  round
}
