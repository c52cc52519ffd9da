// Searches for good routes. It only proposes them, and plan.stet decides what each boat is given,
// so a slip here can name someone needlessly but can't overfill a boat or strand anyone unnamed.
import random
import ./name { Name }
import ./round { Round }
import ./site
import ./trip { Pickup, Vessel }

// The search makes this many attempts, or fewer when so many are waiting that each one is slow.
const max_attempts = 400
const attempts_times_pickups = 100_000

// How many calls one attempt takes out of the routes, and how many missed ones it tries to put in.
const max_calls_moved = 16

// Skippers act on the plan, so it isn't rearranged to save less than this.
const min_gain_seconds = 300.0

// A boat's pickups in order, as positions in the list of those waiting.
pub type Calls = List<Size>

type Problem { vessels: [Vessel], waiting: [Pickup], now: Moment, day_end: Moment }

// `joining` is those whom it collects and who don't have a seat aboard already.
type Route { calls: Calls = [], seconds: Int = 0, joining: Set<Name> = Set() }

// A route for each vessel.
type Draft { routes: List<Route> }

// Returns the calls for each vessel. They follow the earlier rounds as far as those still work,
// unless other routes are clearly better.
pub fn propose(vessels: [Vessel], waiting: [Pickup], now: Moment, earlier: [Round]) -> List<Calls> {
  if vessels.is_empty() { return [] }
  problem = Problem { vessels, waiting, now, day_end: end_of_day(vessels, waiting, now) }
  var kept = carried_over(earlier, problem)
  kept.fill(problem)
  found = improved(best_start(kept, problem), problem)
  chosen = if found.score(problem).is_clearly_better_than(kept.score(problem)) {
    found
  } else {
    kept
  }

  chosen.routes.map(route => route.calls)
}

// The latest deadline that leaves enough seats for everyone, or for as many as there are seats for.
// Some crews have to stop by then whatever the plan is, so a round's cost is measured from there.
// From any later time, each boat that's used would cost so much that one would do all the work.
fn end_of_day(vessels: [Vessel], waiting: [Pickup], now: Moment) -> Moment {
  var end = now, unseated = Set.of(waiting.map(pickup => pickup.person)).size
  for vessel in vessels.sorted_by(vessel => now - vessel.deadline) {
    free = vessel.abilities.seats - vessel.aboard.size
    if unseated <= 0 or free <= 0 or vessel.deadline <= now { continue }
    end = vessel.deadline
    unseated -= free
  }

  end
}

fn carried_over(earlier: [Round], problem: Problem) -> Draft {
  var call_of = Map<Pickup, Size>()
  for call, pickup in problem.waiting { call_of[pickup] = call }

  routes = problem.vessels.map(vessel => {
    before = earlier.first_where(other => other.vessel.name == vessel.name)
      else return problem.route_through(vessel, [])
    problem.route_through(vessel, before.pickups().filter_map(pickup => call_of.get(pickup)))
  })

  Draft { routes }
}

// Someone who may be in several places takes a seat on each boat that calls for them. A search
// seldom undoes all of that, so if anyone is missed, it may do better to begin afresh without it.
fn best_start(kept: Draft, problem: Problem) -> Draft {
  kept_score = kept.score(problem)
  if kept_score.missed.0 == 0 { return kept }
  var fresh = carried_over([], problem)
  for call in 0..problem.waiting.size { _ = fresh.insert(problem, call, saves_seats: true) }
  if fresh.score(problem).missed < kept_score.missed { fresh } else { kept }
}

// ## One route

fn Problem.has_seat(self, vessel: Vessel, route: Route, call: Size) -> Bool {
  person = @waiting[call].person
  free = vessel.abilities.seats - vessel.aboard.size - route.joining.size
  free > 0 or (free == 0 and is_seated(person, vessel, route))
}

fn is_seated(person: Name, vessel: Vessel, route: Route) -> Bool {
  route.joining.has(person) or vessel.aboard.has(person)
}

// The pickup that comes before position `at` of a route.
fn Problem.before(self, route: Route, at: Size) -> read Pickup? {
  @waiting[try route.calls.get(at - 1)]
}

// How long the route would take with the call put in at position `at`.
fn Problem.seconds_with(self, vessel: Vessel, route: Route, call: Size, at: Size) -> Int {
  previous = @before(route, at)
  pickup = @waiting[call]
  seconds = route.seconds + vessel.leg_seconds(previous, pickup)
  next = @waiting[route.calls.get(at) else return seconds]
  seconds + vessel.leg_seconds(pickup, next) - vessel.leg_seconds(previous, next)
}

// Puts the call in at position `at`, unless there's no seat or no time for it.
fn Problem.try_call(self, vessel: Vessel, edit route: Route, call: Size, at: Size) -> Bool {
  seconds = @seconds_with(vessel, route, call, at)
  if seconds > vessel.seconds_left(@now) or not @has_seat(vessel, route, call) { return false }

  person = @waiting[call].person
  if not vessel.aboard.has(person) { route.joining.add(person) }
  route.calls.insert(at, call)
  route.seconds = seconds
  true
}

// A route that makes as many of these calls as fit, in this order.
fn Problem.route_through(self, vessel: Vessel, calls: [Size]) -> Route {
  var route = Route {}
  for call in calls { _ = @try_call(vessel, edit route, call, route.calls.size) }
  route
}

// How much a round of that length cuts the working day short. It's squared, so that two boats that
// each begin a little early cost less than one that begins very early.
fn Problem.cost(self, vessel: Vessel, seconds: Int) -> F64 {
  if seconds == 0 { return 0.0 }
  cut_short = (@day_end - vessel.deadline).float_seconds() + F64(seconds)

  // A boat that can begin after the day's end should still take a short route.
  max(cut_short, F64(seconds) / 4.0).powi(2)
}

// ## All the routes

// The calls that no route makes.
fn Draft.missed(self, problem: Problem) -> List<Size> {
  var is_made = List.filled(problem.waiting.size, false)
  for route in @routes {
    for call in route.calls { is_made[call] = true }
  }

  List.filled_by(is_made.size, call => Size(call)).filter(call => not is_made[call])
}

type Slot { boat: Size, at: Size, extra_seats: Size, added_cost: F64 }

// Puts a call where it costs least, if it fits in any boat but the one that's passed over. With
// `saves_seats`, a boat on which the person has a seat already comes first.
fn Draft.insert(
  edit self,
  problem: Problem,
  call: Size,
  passed_over: Size? = none,
  saves_seats: Bool = false,
) -> Slot? {
  person = problem.waiting[call].person
  var best: Slot? = none
  for boat, route in @routes {
    if boat == passed_over { continue }
    vessel = problem.vessels[boat]
    seconds_left = vessel.seconds_left(problem.now)
    if route.seconds + trip.boarding_seconds > seconds_left { continue }
    if not problem.has_seat(vessel, route, call) { continue }

    extra_seats = if saves_seats and not is_seated(person, vessel, route) { 1 } else { 0 }
    cost_before = problem.cost(vessel, route.seconds)
    for at in 0..=route.calls.size {
      seconds = problem.seconds_with(vessel, route, call, at)
      if seconds > seconds_left { continue }
      added_cost = problem.cost(vessel, seconds) - cost_before
      if best is some(slot) and (slot.extra_seats, slot.added_cost) < (extra_seats, added_cost) {
        continue
      }

      best = Slot { boat, at, extra_seats, added_cost }
    }
  }

  slot = try best
  if not @try_slot(problem, call, slot) { panic("the call was found to fit there") }
  slot
}

fn Draft.try_slot(edit self, problem: Problem, call: Size, slot: Slot) -> Bool {
  problem.try_call(problem.vessels[slot.boat], edit @routes[slot.boat], call, slot.at)
}

// Adds every missed call that fits, a turbine at a time. People follow the last one from their
// turbine while there's room, which keeps a team together and saves a search for each of them.
fn Draft.fill(edit self, problem: Problem) {
  missed = @missed(problem).sorted_by(call => problem.waiting[call].turbine[..])
  for team in missed.chunks_by(call => problem.waiting[call].turbine[..]) {
    var last: Slot? = none
    for call in team {
      if last is some(slot) and @try_slot(problem, call, slot) { continue }
      last = @insert(problem, call)
    }
  }
}

// ## Improving them

// Lower is better. `missed` counts people and then calls, and outranks the cost.
data Score { missed: (Size, Size), cost: F64 }

fn Score.is_no_worse_than(self, other: Score) -> Bool {
  @missed < other.missed or (@missed == other.missed and @cost <= other.cost)
}

fn Score.is_clearly_better_than(self, other: Score) -> Bool {
  Score { ..self, cost: (@cost.sqrt() + min_gain_seconds).powi(2) }.is_no_worse_than(other)
}

fn Draft.score(self, problem: Problem) -> Score {
  missed = @missed(problem)
  var cost = 0.0
  for boat, route in @routes { cost += problem.cost(problem.vessels[boat], route.seconds) }
  people = Set.of(missed.map(call => problem.waiting[call].person))
  Score { missed: (people.size, missed.size), cost }
}

// Takes some calls out and puts them back in another order, again and again, and keeps what's no
// worse. The seed is fixed, so the same problem always gets the same routes.
fn improved(take start: Draft, problem: Problem) -> Draft {
  if problem.waiting.is_empty() { return start }
  var best = start, best_score = best.score(problem), rng = random.new(1)
  for _ in 0..min(max_attempts, attempts_times_pickups / problem.waiting.size) {
    var draft = copy best
    draft.reshuffle(problem, edit rng)
    score = draft.score(problem)
    if score.is_no_worse_than(best_score) {
      best = draft
      best_score = score
    }
  }

  best.fill(problem)
  best
}

fn Draft.reshuffle(edit self, problem: Problem, edit rng: random.Rng) {
  // Neighbours are the likeliest to gain from trading places, but seats may be freed anywhere.
  made = @routes.flat_map(route => route.calls)
  centre = problem.waiting[rng.below(problem.waiting.size)].position
  by_distance =
    made.sorted_by(call => site.distance_squared(centre, problem.waiting[call].position))
  var removed = copy by_distance.first_items(rng.between(1, max_calls_moved))
  for call in rng.sample(made, min(made.size, rng.below(3))) { removed.push_unique(call) }

  missed = @missed(problem)
  var calls = removed + rng.sample(missed, min(missed.size, max_calls_moved))
  for boat, edit route in @routes {
    if not route.calls.any(call => removed.has(call)) { continue }
    kept = route.calls.filter(call => not removed.has(call))
    route = problem.route_through(problem.vessels[boat], kept)
  }

  // Always taking the cheapest boat would never find a plan that needs a dearer one.
  rng.shuffle(edit calls)
  for call in calls {
    passed_over: Size? = if rng.chance(0.2) { rng.below(@routes.size) } else { none }
    _ = @insert(problem, call, passed_over)
  }
}
