// Improves a draft by trial and error.
part of routing

// The search makes this many attempts for each trip that a boat may make, or fewer when so many are
// waiting that each one is slow.
const max_attempts = 400
const attempts_times_pickups = 100_000

// How many calls one attempt takes out of the routes, and how many missed ones it tries to put in.
const max_calls_moved = 16

// The same for both together, when it moves all the calls for those people.
const max_calls_of_people = 8 * max_calls_moved

// How many more it takes out from anywhere on the site.
const max_far_calls = 2

// How often an attempt makes each of these choices, if any boat may make several trips.
const chance_to_move_trip = 0.25
const chance_to_exchange_trips = 0.5  // when it moves one to another boat
const chance_to_move_whole_people = 0.5
const chance_to_keep_teams_together = 0.7

// How often a call is kept from one of the boats.
const chance_to_pass_over_boat = 0.2

// Takes some calls out and puts them back in another order, again and again, and keeps what's no
// worse. The seed is fixed, so the same problem always gets the same routes.
fn Draft.reshuffle(edit self, problem: Problem) {
  attempts = min(max_attempts * problem.most_trips, attempts_times_pickups / problem.waiting.size)
  var best_score = @score(problem), rng = random.new(1)
  for _ in 0..attempts {
    var draft = copy self
    if problem.most_trips > 1 and rng.chance(chance_to_move_trip) {
      draft.move_trip(problem, edit rng)
    }

    draft.move_calls(problem, edit rng)
    score = draft.score(problem)
    if score.is_no_worse_than(best_score) {
      self = draft
      best_score = score
    }
  }
}

// Moves a whole trip to another place in any boat's round, which may give one back in exchange.
// Moving a few calls at a time would seldom get there, since each step would add an unload.
fn Draft.move_trip(edit self, problem: Problem, edit rng: random.Rng) {
  (from, to) = (rng.below(@routes.size), rng.below(@routes.size))
  var trips = @routes.map(route => route.calls())
  moved = trips[from].remove(rng.below(trips[from].size))
  if from != to and rng.chance(chance_to_exchange_trips) {
    exchanged = trips[to].remove(rng.below(trips[to].size))
    trips[from].insert(rng.below(trips[from].size + 1), exchanged)
  }

  trips[to].insert(rng.below(trips[to].size + 1), moved)
  for boat in [from, to] { @routes[boat] = problem.route_through(boat, trips[boat]) }
}

fn Draft.move_calls(edit self, problem: Problem, edit rng: random.Rng) {
  // Neighbours are the likeliest to gain from trading places, but seats may be freed anywhere.
  made = @made()
  centre = problem.waiting[rng.below(problem.waiting.size)].position
  by_distance =
    made.sorted_by(call => site.distance_squared(centre, problem.waiting[call].position))
  var removed = copy by_distance.first_items(rng.between(1, max_calls_moved))
  far_calls = min(made.size, rng.below(max_far_calls + 1))
  for call in rng.sample(made, far_calls) { removed.push_unique(call) }

  missed = @missed(problem)
  var calls = removed + rng.sample(missed, min(missed.size, max_calls_moved))

  // Someone in doubt may only come off a trip if all their calls move together.
  var saves_seats = false
  if problem.most_trips > 1 and rng.chance(chance_to_move_whole_people) {
    people = problem.people(calls)
    theirs = (made + missed).filter(call => people.has(problem.waiting[call].person))
    saves_seats = theirs.size <= max_calls_of_people
    if saves_seats { (removed, calls) = (theirs, theirs) }
  }

  @remove(problem, call => removed.has(call))

  // Trips that are all full seldom gain from parting a team.
  rng.shuffle(edit calls)
  if problem.most_trips > 1 and rng.chance(chance_to_keep_teams_together) {
    calls = calls.group_by(call => problem.waiting[call].turbine).values().join([])
  }

  if saves_seats {
    calls = calls.group_by(call => problem.waiting[call].person).values().join([])
  }

  // Always taking the cheapest boat would never find a plan that needs a dearer one.
  for call in calls {
    passed_over: Size? = if rng.chance(chance_to_pass_over_boat) {
      rng.below(@routes.size)
    } else {
      none
    }

    _ = @insert(problem, call, passed_over, saves_seats)
      else @add_trip(problem, call, passed_over, saves_seats)
  }

  @drop_needless_trips(problem)
}
