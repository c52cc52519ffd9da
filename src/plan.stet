// The pickup plan: a round for each boat, and the pickups that are in none of them.
import ./round { Round }
import ./routing { Calls }
import ./trip { Pickup, Vessel }

pub data Plan { rounds: List<Round> = [], missed: List<Pickup> = [] }

pub spec fn collects(rounds: [Round], pickup: Pickup) -> Bool {
  any round in rounds { round.pickups.has(pickup) }
}

pub spec fn is_drawn_from(round: Round, waiting: [Pickup]) -> Bool {
  every pickup in round.pickups { waiting.has(pickup) }
}

pub fn make(vessels: [Vessel], waiting: [Pickup], now: Moment, earlier: Plan = Plan {}) -> Plan {
  claim result.rounds.size == vessels.size
  claim every i, round in result.rounds { round.vessel == vessels[i] and round.now == now }

  // A pickup is missed exactly when no round makes it.
  claim every pickup in waiting { result.missed.has(pickup) != collects(result.rounds, pickup) }

  // Nobody else is collected or missed.
  claim every pickup in result.missed { waiting.has(pickup) }
  claim every round in result.rounds { is_drawn_from(round, waiting) }

  routes = routing.propose(vessels, waiting, now, earlier.rounds)
  var rounds = List<Round>(), collected = Set<Pickup>()
  for boat, vessel in vessels {
    invariant rounds.size == boat
    invariant every pickup in waiting { collected.has(pickup) == collects(rounds, pickup) }

    round = follow(vessel, routes[boat], waiting, now)
    collected.extend(round.pickups)
    rounds.push(round)
  }

  Plan { rounds, missed: waiting.filter(pickup => not collected.has(pickup)) }
}

// A call that the round refuses is left out of it, and so ends up among the missed.
fn follow(vessel: Vessel, trips: [Calls], waiting: [Pickup], now: Moment) -> Round {
  claim result.vessel == vessel and result.now == now and is_drawn_from(result, waiting)

  var round = Round(vessel, now)
  for number, calls in trips {
    for at, call in calls {
      pickup = waiting[call]
      _ = if number > 0 and at == 0 { round.try_add_trip(pickup) } else { round.try_add(pickup) }
    }
  }

  round
}
