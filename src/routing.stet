// Searches for good routes. It only proposes them, and plan.stet decides what each boat is given,
// so a slip here can name someone needlessly but can't overfill a boat or strand anyone unnamed.
part routing_day_end, routing_draft, routing_reshuffle, routing_route

import random
import ./name { Name }
import ./round { Round }
import ./site { Abilities, Point, Trips }
import ./trip { Pickup, Vessel, boarding_seconds, docking_seconds, unloading_seconds }

// Skippers act on the plan, so it isn't rearranged to save less than this.
const min_gain_seconds = 300.0

// A round of several trips lasts for hours, and in that time the search would find many small gains
// that only come of the boats' progress.
const min_gain_under_way_seconds = 1_800.0

// A trip's pickups in order, as positions in the list of those waiting.
pub type Calls = List<Size>

// Returns the calls for each trip of each vessel. They follow the earlier rounds as far as those
// still work, unless other routes are clearly better. The search may begin from the plain rounds,
// so it names no more people than they do.
pub fn propose(
  vessels: [Vessel],
  waiting: [Pickup],
  now: Moment,
  earlier: [Round],
  plain: [Round] = [],
) -> List<List<Calls>> {
  // A boat that can collect nobody is left out, so that it makes no difference to the others.
  fleet = vessels.filter(vessel => waiting.any(pickup => can_reach(vessel, pickup, now)))
  useless = names_of(vessels).difference(names_of(fleet))
  before = earlier.filter(round => not useless.has(round.vessel.name))
  var routes = routes_for(fleet, waiting, now, before, plain)
  vessels.map(vessel => if useless.has(vessel.name) { Route {}.calls() } else { routes.remove(0) })
}

fn names_of(vessels: [Vessel]) -> Set<Name> { Set.of(vessels.map(vessel => vessel.name)) }

// Whether the boat has a seat and the time for that pickup, if it makes no other.
fn can_reach(vessel: Vessel, pickup: Pickup, now: Moment) -> Bool {
  seconds_left = vessel.seconds_left(now)
  if vessel.leg_seconds(none, pickup) > seconds_left { return false }
  if (Load {}).has_seat(pickup.person, vessel) { return true }
  vessel.trips > 1
    and vessel.put_in_seconds(none) + vessel.unloaded().leg_seconds(none, pickup) <= seconds_left
}

fn routes_for(
  vessels: [Vessel],
  waiting: [Pickup],
  now: Moment,
  earlier: [Round],
  plain: [Round],
) -> List<List<Calls>> {
  if vessels.is_empty() { return [] }
  min_gain = if is_under_way(earlier, vessels, now) {
    min_gain_under_way_seconds
  } else {
    min_gain_seconds
  }

  // One trip each comes first, so that allowing more can't lose a plan that does without them.
  one_trip_each = vessels.map(vessel => Vessel { ..vessel, trips: 1 })
  simple = Problem(one_trip_each, waiting, now)
  var kept = carried_over(earlier, simple)
  var chosen = search(kept, best_start(kept, plain, simple), simple, min_gain)
  if vessels.any(vessel => vessel.trips > 1) and not chosen.missed(simple).is_empty() {
    problem = Problem(vessels, waiting, now)
    kept = carried_over(earlier, problem)
    start = better_start(with_more_trips(kept, problem), with_more_trips(chosen, problem), problem)
    chosen = search(kept, best_start(start, plain, problem), problem, min_gain)
  }

  chosen.routes.map(route => route.calls())
}

fn search(kept: Draft, start: Draft, problem: Problem, min_gain: F64) -> Draft {
  found = improved(start, problem)
  is_better = found.score(problem).is_clearly_better_than(kept.score(problem), min_gain)
  if is_better { found } else { kept }
}

// Whether a boat that's allowed several trips is due to be on its round, and the fleet and its
// deadlines are as they were. A boat that's following its round may be a little ahead of time.
fn is_under_way(earlier: [Round], vessels: [Vessel], now: Moment) -> Bool {
  earlier.map(round => terms(round.vessel, now)) == vessels.map(vessel => terms(vessel, now))
    and earlier.any(round => {
      round.vessel.trips > 1 and not round.pickups.is_empty() and round.begin_by() <= now + 5m
    })
}

// What the coordinator has entered that matters to a boat's round.
fn terms(vessel: Vessel, now: Moment) -> (Name, Abilities, Trips, Moment) {
  (vessel.name, vessel.abilities, vessel.trips, max(vessel.deadline, now))
}

// The earlier rounds as far as they still work, with whatever else fits in their trips.
fn carried_over(earlier: [Round], problem: Problem) -> Draft {
  var call_of = Map<Pickup, Size>()
  for call, pickup in problem.waiting { call_of[pickup] = call }

  var draft = Draft {
    routes: List.filled_by(problem.vessels.size, boat => {
      before = earlier.first_where(other => other.vessel.name == problem.vessels[boat].name)
        else return Route {}
      trips = before.trips.map(one => one.pickups.filter_map(pickup => call_of.get(pickup)))
      problem.route_through(Size(boat), trips)
    }),
  }

  draft.fill(problem)
  draft
}

fn with_more_trips(take draft: Draft, problem: Problem) -> Draft {
  draft.fill(problem, may_put_in: true)
  draft.drop_needless_trips(problem)
  draft
}

// Someone who may be in several places takes a seat on each trip that calls for them. A search
// seldom undoes all of that, so if seats are short, it may do better to begin afresh without it.
// Nor does it untangle boats that cross each other's ways, so it may begin from the plain rounds.
fn best_start(start: Draft, plain: [Round], problem: Problem) -> Draft {
  if start.score(problem).shortfall == (0, 0, 0) { return start }
  var fresh = Draft { routes: problem.vessels.map(_ => Route {}) }
  for call in 0..problem.waiting.size {
    _ = fresh.insert(problem, call, saves_seats: true)
      else fresh.add_trip(problem, call, saves_seats: true)
  }

  fresh.drop_needless_trips(problem)
  going_back = with_more_trips(carried_over(plain, problem), problem)
  better_start(better_start(start, fresh, problem), going_back, problem)
}

fn better_start(first: Draft, second: Draft, problem: Problem) -> Draft {
  if second.score(problem).shortfall < first.score(problem).shortfall { second } else { first }
}

// Lower is better. `shortfall` outranks the cost. It counts the people who are named, then the
// calls at port, and then the calls that are missed.
data Score { shortfall: (Size, Int, Size), cost: F64 }

fn Score.is_no_worse_than(self, other: Score) -> Bool {
  @shortfall < other.shortfall or (@shortfall == other.shortfall and @cost <= other.cost)
}

fn Score.is_clearly_better_than(self, other: Score, min_gain: F64) -> Bool {
  Score { ..self, cost: (@cost.sqrt() + min_gain).powi(2) }.is_no_worse_than(other)
}

fn Draft.score(self, problem: Problem) -> Score {
  missed = @missed(problem)
  var cost = 0.0
  for boat, route in @routes {
    cost += problem.cost(problem.vessels[boat], route.seconds)

    // This is so small that it only settles ties, in favour of collecting people sooner.
    for trip, load in route.trips { cost += F64(trip * load.calls.size) }
  }

  Score { shortfall: (problem.people(missed).size, @unloads(), missed.size), cost }
}
