// Searches for good routes. It only proposes them, and plan.stet decides what each boat is given,
// so a slip here can name someone needlessly but can't overfill a boat or strand anyone unnamed.
//
// `propose` and `search` give the steps in order. The parts hold what those are made of.
part routing_day_end, routing_draft, routing_reshuffle, routing_route

import random
import ./name { Name }
import ./round { Round }
import ./site { Abilities, Point, Trips }
import ./trip { Pickup, Vessel, boarding_seconds, docking_seconds, unloading_seconds }

// Skippers act on the plan, so it isn't rearranged to save less than this.
const min_gain_seconds = 300.0

// A round of several trips lasts for hours, and in that time the search would find many small gains
// that only come of the boats' progress.
const min_gain_under_way_seconds = 1_800.0

// A trip's pickups in order, as positions in the list of those waiting.
pub type Calls = List<Size>

// Returns the calls for each trip of each vessel. They follow the earlier rounds as far as those
// still work, unless other routes are clearly better. The search may begin from the plain rounds,
// so it names no more people than they do.
pub fn propose(
  vessels: [Vessel],
  waiting: [Pickup],
  now: Moment,
  earlier: [Round],
  plain: [Round],
) -> List<List<Calls>> {
  // A boat that can collect nobody is left out, so that it makes no difference to the others.
  idle = Route {}.calls()
  fleet = vessels.filter(vessel => waiting.any(pickup => can_reach(vessel, pickup, now)))
  if fleet.is_empty() { return List.filled(vessels.size, idle) }
  useless = names_of(vessels).difference(names_of(fleet))
  before = earlier.filter(round => not useless.has(round.vessel.name))
  min_gain = if is_under_way(before, fleet, now) {
    min_gain_under_way_seconds
  } else {
    min_gain_seconds
  }

  // One trip each comes first, so that allowing more can't lose a plan that does without them.
  one_trip_each = fleet.map(vessel => Vessel { ..vessel, trips: 1 })
  simple = Problem(one_trip_each, waiting, now)
  var chosen = search(simple, before, plain, min_gain, first_result: none)

  // If that misses anyone, search again with all the trips that are allowed.
  if fleet.any(vessel => vessel.trips > 1) and not chosen.missed(simple).is_empty() {
    chosen = search(Problem(fleet, waiting, now), before, plain, min_gain, first_result: chosen)
  }

  var routes = chosen.routes.map(route => route.calls())
  vessels.map(vessel => if useless.has(vessel.name) { idle } else { routes.remove(0) })
}

// `first_result` is what the search with one trip each found, unless this is that search.
fn search(
  problem: Problem,
  earlier: [Round],
  plain: [Round],
  min_gain: F64,
  take first_result: Draft?,
) -> Draft {
  // 1. Begin from the earlier rounds. A second search adds trips to those, or to the first result.
  kept = carried_over(earlier, problem)
  var draft = copy kept
  if take first_result is some(first) {
    draft = with_more_trips(draft, problem)
    draft.switch_if_better(with_more_trips(first, problem), problem)
  }

  // 2. If that falls short, try two other beginnings. Reshuffling seldom takes back all the seats
  // that someone in doubt has on different trips, which a fresh start saves. Nor does it untangle
  // boats that cross each other's ways, as the plain rounds do.
  if draft.shortfall(problem) != no_shortfall {
    draft.switch_if_better(fresh_start(problem), problem)
    draft.switch_if_better(with_more_trips(carried_over(plain, problem), problem), problem)
  }

  // 3. Improve it.
  draft.give_way(problem)
  draft.reshuffle(problem)
  draft.fill(problem)
  draft.give_way(problem)

  // 4. Keep to the earlier rounds, unless it's now clearly better than they are.
  is_better = draft.score(problem).is_clearly_better_than(kept.score(problem), min_gain)
  if is_better { draft } else { kept }
}

// ## The fleet

fn names_of(vessels: [Vessel]) -> Set<Name> { Set.of(vessels.map(vessel => vessel.name)) }

// Whether the boat has a seat and the time for that pickup, if it makes no other.
fn can_reach(vessel: Vessel, pickup: Pickup, now: Moment) -> Bool {
  seconds_left = vessel.seconds_left(now)
  if vessel.leg_seconds(none, pickup) > seconds_left { return false }
  if (Load {}).has_seat(pickup.person, vessel) { return true }
  vessel.trips > 1
    and vessel.put_in_seconds(none) + vessel.unloaded().leg_seconds(none, pickup) <= seconds_left
}

// Whether a boat that's allowed several trips is due to be on its round, and the fleet and its
// deadlines are as they were. A boat that's following its round may be a little ahead of time.
fn is_under_way(earlier: [Round], vessels: [Vessel], now: Moment) -> Bool {
  earlier.map(round => terms(round.vessel, now)) == vessels.map(vessel => terms(vessel, now))
    and earlier.any(round => {
      round.vessel.trips > 1 and not round.pickups.is_empty() and round.begin_by() <= now + 5m
    })
}

// What the coordinator has entered that matters to a boat's round.
fn terms(vessel: Vessel, now: Moment) -> (Name, Abilities, Trips, Moment) {
  (vessel.name, vessel.abilities, vessel.trips, max(vessel.deadline, now))
}

// ## Where to begin

// The earlier rounds as far as they still work, with whatever else fits in their trips.
fn carried_over(earlier: [Round], problem: Problem) -> Draft {
  var call_of = Map<Pickup, Size>()
  for call, pickup in problem.waiting { call_of[pickup] = call }

  var draft = Draft {
    routes: List.filled_by(problem.vessels.size, boat => {
      before = earlier.first_where(other => other.vessel.name == problem.vessels[boat].name)
        else return Route {}
      trips = before.trips.map(one => one.pickups.filter_map(pickup => call_of.get(pickup)))
      problem.route_through(Size(boat), trips)
    }),
  }

  draft.fill(problem)
  draft
}

// Each call goes on a trip where the person has a seat already, if there's one.
fn fresh_start(problem: Problem) -> Draft {
  var draft = Draft { routes: problem.vessels.map(_ => Route {}) }
  for call in 0..problem.waiting.size {
    _ = draft.insert(problem, call, saves_seats: true)
      else draft.add_trip(problem, call, saves_seats: true)
  }

  draft.drop_needless_trips(problem)
  draft
}

fn with_more_trips(take draft: Draft, problem: Problem) -> Draft {
  draft.fill(problem, may_put_in: true)
  draft.drop_needless_trips(problem)
  draft
}

// The cost isn't compared, since neither has been improved yet.
fn Draft.switch_if_better(edit self, take other: Draft, problem: Problem) {
  if other.shortfall(problem) < @shortfall(problem) { self = other }
}

// ## Which is better

// Lower is better, and each of these outranks those that follow it.
data Shortfall { people_named: Size, unloads: Int, calls_missed: Size }

Shortfall is Ordered

const no_shortfall = Shortfall { people_named: 0, unloads: 0, calls_missed: 0 }

fn Draft.shortfall(self, problem: Problem) -> Shortfall {
  missed = @missed(problem)
  people_named = problem.people(missed).size
  Shortfall { people_named, unloads: @unloads(), calls_missed: missed.size }
}

// Lower is better, and the shortfall outranks the cost.
data Score { shortfall: Shortfall, cost: F64 }

fn Score.is_no_worse_than(self, other: Score) -> Bool {
  @shortfall < other.shortfall or (@shortfall == other.shortfall and @cost <= other.cost)
}

fn Score.is_clearly_better_than(self, other: Score, min_gain: F64) -> Bool {
  Score { ..self, cost: (@cost.sqrt() + min_gain).powi(2) }.is_no_worse_than(other)
}

fn Draft.score(self, problem: Problem) -> Score {
  var cost = 0.0
  for boat, route in @routes {
    cost += problem.cost(problem.vessels[boat], route.seconds)

    // This is so small that it only settles ties, in favour of collecting people sooner.
    for trip, load in route.trips { cost += F64(trip * load.calls.size) }
  }

  Score { shortfall: @shortfall(problem), cost }
}
