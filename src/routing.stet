// Searches for good routes. It only proposes them, and plan.stet decides what each boat is given,
// so a slip here can name someone needlessly but can't overfill a boat or strand anyone unnamed.
import ./round { Pickup, Vessel }

// A boat's pickups in order, as positions in the list of those waiting.
pub type Calls = List<Size>

type Problem { vessels: [Vessel], waiting: [Pickup], now: Moment, last_deadline: Moment }

type Route { calls: Calls = [], seconds: Int = 0, seats_taken: Int }

// A route for each vessel.
type Draft { routes: List<Route> }

// Returns the calls for each vessel.
pub fn propose(vessels: [Vessel], waiting: [Pickup], now: Moment) -> List<Calls> {
  last_deadline = vessels.map(vessel => vessel.deadline).max() else return []
  problem = Problem { vessels, waiting, now, last_deadline }
  var draft = Draft { routes: vessels.map(vessel => Route { seats_taken: vessel.aboard.size }) }
  draft.fill(problem)
  draft.routes.map(route => route.calls)
}

// ## One route

fn Problem.seats_with(self, vessel: Vessel, route: Route, call: Size) -> Int {
  person = @waiting[call].person
  has_seat = vessel.aboard.has(person) or route.calls.any(other => @waiting[other].person == person)
  if has_seat { route.seats_taken } else { route.seats_taken + 1 }
}

// The pickup that comes before position `at` of a route.
fn Problem.before(self, route: Route, at: Size) -> read Pickup? {
  @waiting[try route.calls.get(at - 1)]
}

// How long the route would take with the call put in at position `at`.
fn Problem.seconds_with(self, vessel: Vessel, route: Route, call: Size, at: Size) -> Int {
  previous = @before(route, at)
  pickup = @waiting[call]
  seconds = route.seconds + vessel.leg_seconds(previous, pickup)
  next = @waiting[route.calls.get(at) else return seconds]
  seconds + vessel.leg_seconds(pickup, next) - vessel.leg_seconds(previous, next)
}

// How much a round of that length cuts the working day short. It's squared, so that two boats that
// each begin a little early cost less than one that begins very early.
fn Problem.cost(self, vessel: Vessel, seconds: Int) -> F64 {
  if seconds == 0 { return 0.0 }
  ((@last_deadline - vessel.deadline).float_seconds() + F64(seconds)).powi(2)
}

// ## All the routes

// The calls that no route makes.
fn Draft.missed(self, problem: Problem) -> List<Size> {
  var is_made = List.filled(problem.waiting.size, false)
  for route in @routes {
    for call in route.calls { is_made[call] = true }
  }

  List.filled_by(is_made.size, call => Size(call)).filter(call => not is_made[call])
}

type Slot { boat: Size, at: Size, seconds: Int, seats_taken: Int, added_cost: F64 }

// Puts a call where it costs least, if it fits anywhere.
fn Draft.insert(edit self, problem: Problem, call: Size) {
  var best: Slot? = none
  for boat, route in @routes {
    vessel = problem.vessels[boat]
    seats_taken = problem.seats_with(vessel, route, call)
    if seats_taken > vessel.abilities.seats { continue }

    seconds_left = vessel.seconds_left(problem.now)
    cost_before = problem.cost(vessel, route.seconds)
    for at in 0..=route.calls.size {
      seconds = problem.seconds_with(vessel, route, call, at)
      if seconds > seconds_left { continue }
      added_cost = problem.cost(vessel, seconds) - cost_before
      if best is some(slot) and slot.added_cost < added_cost { continue }
      best = Slot { boat, at, seconds, seats_taken, added_cost }
    }
  }

  slot = best else return
  edit route = @routes[slot.boat]
  route.calls.insert(slot.at, call)
  route.seconds = slot.seconds
  route.seats_taken = slot.seats_taken
}

// Adds every missed call that fits, a turbine at a time.
fn Draft.fill(edit self, problem: Problem) {
  for call in @missed(problem).sorted_by(call => problem.waiting[call].turbine[..]) {
    @insert(problem, call)
  }
}
