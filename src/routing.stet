// Searches for good routes. It only proposes them, and plan.stet decides what each boat is given,
// so a slip here can name someone needlessly but can't overfill a boat or strand anyone unnamed.
import random
import ./round { Pickup, Round, Vessel }
import ./site

// The search makes this many attempts, or fewer when so many are waiting that each one is slow.
const max_attempts = 400
const attempts_times_pickups = 100_000

// How many calls one attempt takes out of the routes, and how many missed ones it tries to put in.
const max_calls_moved = 16

// Skippers act on the plan, so it isn't rearranged to save less than this.
const min_gain_seconds = 300.0

// A boat's pickups in order, as positions in the list of those waiting.
pub type Calls = List<Size>

type Problem { vessels: [Vessel], waiting: [Pickup], now: Moment, last_deadline: Moment }

type Route { calls: Calls = [], seconds: Int = 0, seats_taken: Int }

// A route for each vessel.
type Draft { routes: List<Route> }

// Returns the calls for each vessel. They follow the earlier rounds as far as those still work,
// unless other routes are clearly better.
pub fn propose(vessels: [Vessel], waiting: [Pickup], now: Moment, earlier: [Round]) -> List<Calls> {
  last_deadline = vessels.map(vessel => vessel.deadline).max() else return []
  problem = Problem { vessels, waiting, now, last_deadline }
  var kept = carried_over(earlier, problem)
  kept.fill(problem)
  found = improved(kept, problem)
  chosen = if found.score(problem).is_clearly_better_than(kept.score(problem)) {
    found
  } else {
    kept
  }

  chosen.routes.map(route => route.calls)
}

fn carried_over(earlier: [Round], problem: Problem) -> Draft {
  var call_of = Map<Pickup, Size>()
  for call, pickup in problem.waiting { call_of[pickup] = call }

  routes = problem.vessels.map(vessel => {
    round = earlier.first_where(round => round.vessel.name == vessel.name)
      else return problem.route_through(vessel, [])
    problem.route_through(vessel, round.pickups.filter_map(pickup => call_of.get(pickup)))
  })

  Draft { routes }
}

// ## One route

fn Problem.seats_with(self, vessel: Vessel, route: Route, call: Size) -> Int {
  person = @waiting[call].person
  has_seat = vessel.aboard.has(person) or route.calls.any(other => @waiting[other].person == person)
  if has_seat { route.seats_taken } else { route.seats_taken + 1 }
}

// The pickup that comes before position `at` of a route.
fn Problem.before(self, route: Route, at: Size) -> read Pickup? {
  @waiting[try route.calls.get(at - 1)]
}

// How long the route would take with the call put in at position `at`.
fn Problem.seconds_with(self, vessel: Vessel, route: Route, call: Size, at: Size) -> Int {
  previous = @before(route, at)
  pickup = @waiting[call]
  seconds = route.seconds + vessel.leg_seconds(previous, pickup)
  next = @waiting[route.calls.get(at) else return seconds]
  seconds + vessel.leg_seconds(pickup, next) - vessel.leg_seconds(previous, next)
}

// A route that makes as many of these calls as fit, in this order.
fn Problem.route_through(self, vessel: Vessel, calls: [Size]) -> Route {
  var route = Route { seats_taken: vessel.aboard.size }
  for call in calls {
    seats_taken = @seats_with(vessel, route, call)
    seconds = @seconds_with(vessel, route, call, route.calls.size)
    if seats_taken > vessel.abilities.seats or seconds > vessel.seconds_left(@now) { continue }
    route.calls.push(call)
    route.seconds = seconds
    route.seats_taken = seats_taken
  }

  route
}

// How much a round of that length cuts the working day short. It's squared, so that two boats that
// each begin a little early cost less than one that begins very early.
fn Problem.cost(self, vessel: Vessel, seconds: Int) -> F64 {
  if seconds == 0 { return 0.0 }
  ((@last_deadline - vessel.deadline).float_seconds() + F64(seconds)).powi(2)
}

// ## All the routes

// The calls that no route makes.
fn Draft.missed(self, problem: Problem) -> List<Size> {
  var is_made = List.filled(problem.waiting.size, false)
  for route in @routes {
    for call in route.calls { is_made[call] = true }
  }

  List.filled_by(is_made.size, call => Size(call)).filter(call => not is_made[call])
}

type Slot { boat: Size, at: Size, seconds: Int, seats_taken: Int, added_cost: F64 }

// Puts a call where it costs least, if it fits in any boat but the one that's passed over.
fn Draft.insert(edit self, problem: Problem, call: Size, passed_over: Size? = none) {
  var best: Slot? = none
  for boat, route in @routes {
    if boat == passed_over { continue }
    vessel = problem.vessels[boat]
    seats_taken = problem.seats_with(vessel, route, call)
    if seats_taken > vessel.abilities.seats { continue }

    seconds_left = vessel.seconds_left(problem.now)
    cost_before = problem.cost(vessel, route.seconds)
    for at in 0..=route.calls.size {
      seconds = problem.seconds_with(vessel, route, call, at)
      if seconds > seconds_left { continue }
      added_cost = problem.cost(vessel, seconds) - cost_before
      if best is some(slot) and slot.added_cost < added_cost { continue }
      best = Slot { boat, at, seconds, seats_taken, added_cost }
    }
  }

  slot = best else return
  edit route = @routes[slot.boat]
  route.calls.insert(slot.at, call)
  route.seconds = slot.seconds
  route.seats_taken = slot.seats_taken
}

// Adds every missed call that fits, a turbine at a time.
fn Draft.fill(edit self, problem: Problem) {
  for call in @missed(problem).sorted_by(call => problem.waiting[call].turbine[..]) {
    @insert(problem, call)
  }
}

// ## Improving them

// Lower is better. `missed` counts people and then calls, and outranks the cost.
data Score { missed: (Size, Size), cost: F64 }

fn Score.is_no_worse_than(self, other: Score) -> Bool {
  @missed < other.missed or (@missed == other.missed and @cost <= other.cost)
}

fn Score.is_clearly_better_than(self, other: Score) -> Bool {
  Score { ..self, cost: (@cost.sqrt() + min_gain_seconds).powi(2) }.is_no_worse_than(other)
}

fn Draft.score(self, problem: Problem) -> Score {
  missed = @missed(problem)
  var cost = 0.0
  for boat, route in @routes { cost += problem.cost(problem.vessels[boat], route.seconds) }
  people = Set.of(missed.map(call => problem.waiting[call].person))
  Score { missed: (people.size, missed.size), cost }
}

// Takes some calls out and puts them back in another order, again and again, and keeps what's no
// worse. The seed is fixed, so the same problem always gets the same routes.
fn improved(take start: Draft, problem: Problem) -> Draft {
  if problem.waiting.is_empty() { return start }
  var best = start, best_score = best.score(problem), rng = random.new(1)
  for _ in 0..min(max_attempts, attempts_times_pickups / problem.waiting.size) {
    var draft = copy best
    draft.reshuffle(problem, edit rng)
    score = draft.score(problem)
    if score.is_no_worse_than(best_score) {
      best = draft
      best_score = score
    }
  }

  best.fill(problem)
  best
}

fn Draft.reshuffle(edit self, problem: Problem, edit rng: random.Rng) {
  // Neighbours are the likeliest to gain from trading places, but seats may be freed anywhere.
  made = @routes.flat_map(route => route.calls)
  centre = problem.waiting[rng.below(problem.waiting.size)].position
  by_distance =
    made.sorted_by(call => site.distance_squared(centre, problem.waiting[call].position))
  var removed = copy by_distance.first_items(rng.between(1, max_calls_moved))
  for call in rng.sample(made, min(made.size, rng.below(3))) { removed.push_unique(call) }

  missed = @missed(problem)
  var calls = removed + rng.sample(missed, min(missed.size, max_calls_moved))
  for boat, edit route in @routes {
    if not route.calls.any(call => removed.has(call)) { continue }
    kept = route.calls.filter(call => not removed.has(call))
    route = problem.route_through(problem.vessels[boat], kept)
  }

  // Always taking the cheapest boat would never find a plan that needs a dearer one.
  rng.shuffle(edit calls)
  for call in calls {
    passed_over: Size? = if rng.chance(0.2) { rng.below(@routes.size) } else { none }
    @insert(problem, call, passed_over)
  }
}
