// Works out all that the screens show, from the saved data at one moment.
import ./forecast { Forecast }
import ./head_count { HeadCount, Person }
import ./name { Name }
import ./plan { Plan }
import ./site { Boat, Place, Point, WaveHeight }
import ./trip { Pickup, Vessel }
import ./way_back { Dropped }

pub data Situation {
  roster: List<Person>,
  turbines: Map<Name, Point>,
  boats: Map<Name, Boat>,
  forecast: Forecast,
}

pub data Board {
  now: Moment,
  count: HeadCount,
  waves: WaveHeight?,
  plan: Plan,
  boats: Map<Name, Boat>,
}

pub fn make(situation: Situation, now: Moment, earlier: Plan) -> Board {
  claim result.now == now and result.count == head_count.count(situation.roster)

  // Anyone who may be on a turbine is collected from it, or else is named.
  claim every person in situation.roster {
    every turbine: Name {
      if person.may_be_at(:turbine(turbine)) {
        situation.turbines.get(turbine) is some(position)
          and is_planned_for(result.plan, Pickup { person: person.name, turbine, position })
      }
    }
  }

  // A name or a stop is only for a turbine that's listed for that person.
  claim every pickup in result.plan.missed { is_called_for(pickup, situation) }
  claim every round in result.plan.rounds {
    every pickup in round.pickups { is_called_for(pickup, situation) }
  }

  // Each boat in service has one round, so its seats aren't given out twice.
  claim every name, boat in situation.boats {
    result.plan.rounds.count(round => round.vessel.name == name)
      == if boat.is_in_service { 1 } else { 0 }
  }

  // So what a Round guarantees about seats and weather holds of the real boat, crew and forecast.
  claim every round in result.plan.rounds {
    round.now == now and is_true_to(round.vessel, situation, now)
  }

  // Nobody is named when each boat has the seats and the time to go back for those it dropped.
  claim if plan.can_go_back(
    result.plan.rounds.map(round => round.vessel),
    everyone_waiting(situation),
    everyone_dropped(situation),
    now,
  ) {
    result.plan.missed.is_empty()
  }

  waiting = everyone_waiting(situation)
  places = situation.roster.map(person => person.trail.whereabouts().places())
  var vessels = List<Vessel>()
  for name, boat in situation.boats {
    invariant every vessel in vessels { is_true_to(vessel, situation, now) }
    invariant every other, one in situation.boats {
      vessels.count(vessel => vessel.name == other)
        == if one.is_in_service and not _rest.has(other) { 1 } else { 0 }
    }

    if boat.is_in_service {
      vessels.push(Vessel {
        name,
        abilities: boat.abilities,
        position: boat.position,
        aboard: may_be_aboard(name, situation.roster, places),
        deadline: situation.forecast.deadline(boat.abilities.max_wave, now),
        trips: boat.trips,
      })
    }
  }

  Board {
    now,
    count: head_count.count(situation.roster),
    waves: situation.forecast.height_at(now),
    plan: plan.make(vessels, waiting, now, earlier, everyone_dropped(situation)),
    boats: situation.boats,
  }
}

spec fn is_planned_for(made: Plan, pickup: Pickup) -> Bool {
  made.missed.has(pickup) != plan.collects(made.rounds, pickup)
}

spec fn is_true_to(vessel: Vessel, situation: Situation, now: Moment) -> Bool {
  situation.boats.get(vessel.name) is some(boat)
    and boat.is_in_service
    and vessel.abilities == boat.abilities
    and vessel.trips == boat.trips
    and vessel.position == boat.position
    and vessel.deadline == situation.forecast.deadline(boat.abilities.max_wave, now)
    and vessel.aboard == listed_on(vessel.name, situation.roster)
}

spec fn listed_on(boat: Name, roster: [Person]) -> [Name] {
  roster.filter(person => person.may_be_at(:boat(boat))).map(person => person.name)
}

spec fn is_called_for(pickup: Pickup, situation: Situation) -> Bool {
  any person in situation.roster { is_for(pickup, person, situation.turbines) }
}

spec fn is_for(pickup: Pickup, person: Person, turbines: Map<Name, Point>) -> Bool {
  pickup.person == person.name
    and person.may_be_at(:turbine(pickup.turbine))
    and turbines.get(pickup.turbine) == pickup.position
}

fn everyone_waiting(situation: Situation) -> List<Pickup> {
  claim every person in situation.roster { has_pickups_for(result, person, situation.turbines) }
  claim every pickup in result { is_called_for(pickup, situation) }

  var waiting = List<Pickup>()
  for person in situation.roster { waiting.append(pickups_for(person, situation.turbines)) }

  waiting
}

spec fn has_pickups_for(pickups: [Pickup], person: Person, turbines: Map<Name, Point>) -> Bool {
  every turbine: Name {
    if person.may_be_at(:turbine(turbine)) {
      turbines.get(turbine) is some(position)
        and pickups.has(Pickup { person: person.name, turbine, position })
    }
  }
}

fn pickups_for(person: Person, turbines: Map<Name, Point>) -> List<Pickup> {
  claim has_pickups_for(result, person, turbines)
  claim every pickup in result { is_for(pickup, person, turbines) }

  places = person.trail.whereabouts().places()
  var pickups = List<Pickup>()
  for at, place in places {
    invariant every turbine: Name {
      if places[..at].has(:turbine(turbine)) {
        turbines.get(turbine) is some(position)
          and pickups.has(Pickup { person: person.name, turbine, position })
      }
    }

    :turbine(turbine) = place else continue
    position = turbines.get(turbine) else panic("a turbine is never removed")
    pickups.push(Pickup { person: person.name, turbine, position })
  }

  pickups
}

// Those who are waiting, unless no report says how they came to that turbine.
fn everyone_dropped(situation: Situation) -> List<Dropped> {
  claim every one in result { is_called_for(one.pickup, situation) }

  var dropped = List<Dropped>()
  for person in situation.roster {
    for pickup in pickups_for(person, situation.turbines) {
      drop = person.trail.drop_on(:turbine(pickup.turbine)) else continue
      dropped.push(Dropped { pickup, from: drop.from, at: drop.at })
    }
  }

  dropped
}

// `places` has each person's possible places, which are too slow to work out again for each boat.
fn may_be_aboard(boat: Name, roster: [Person], places: [List<Place>]) -> List<Name> {
  require places.size == roster.size
  proved require every i, person in roster {
    places[i].has(:boat(boat)) == person.may_be_at(:boat(boat))
  }

  claim result == listed_on(boat, roster)

  var aboard = List<Name>()
  for at, person in roster {
    if places[at].has(:boat(boat)) { aboard.push(person.name) }
  }

  aboard
}
