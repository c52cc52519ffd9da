// Searches for good routes. It only proposes them, and plan.stet decides what each boat is given,
// so a slip here can name someone needlessly but can't overfill a boat or strand anyone unnamed.
import random
import ./name { Name }
import ./round { Round }
import ./site { Abilities, Point, Trips }
import ./trip { Pickup, Vessel, boarding_seconds, docking_seconds, unloading_seconds }

// The search makes this many attempts for each trip that a boat may make, or fewer when so many are
// waiting that each one is slow.
const max_attempts = 400
const attempts_times_pickups = 100_000

// How many calls one attempt takes out of the routes, and how many missed ones it tries to put in.
const max_calls_moved = 16

// The same for both together, when it moves all the calls for those people.
const max_calls_of_people = 8 * max_calls_moved

// Skippers act on the plan, so it isn't rearranged to save less than this.
const min_gain_seconds = 300.0

// A round of several trips lasts for hours, and in that time the search would find many small gains
// that only come of the boats' progress.
const min_gain_under_way_seconds = 1_800.0

// A trip's pickups in order, as positions in the list of those waiting.
pub type Calls = List<Size>

type Problem {
  vessels: [Vessel],
  unloaded: List<Vessel>,  // each of them as it leaves port after putting in
  waiting: [Pickup],
  now: Moment,
  day_end: Moment,
  most_trips: Trips,
}

fn Problem.new(vessels: [Vessel], waiting: [Pickup], now: Moment) -> Problem {
  unloaded = vessels.map(vessel => vessel.unloaded())
  day_end = end_of_day(vessels, waiting, now)
  most_trips = vessels.map(vessel => vessel.trips).max() else panic("there's a boat")
  Problem { vessels, unloaded, waiting, now, day_end, most_trips }
}

// One trip. `joining` is those whom it collects and who don't have a seat aboard already.
type Load { calls: Calls = [], joining: Set<Name> = Set() }

type Route { trips: List<Load> = [Load {}], seconds: Int = 0 }

// A route for each vessel.
type Draft { routes: List<Route> }

// Returns the calls for each trip of each vessel. They follow the earlier rounds as far as those
// still work, unless other routes are clearly better. The search may begin from the plain rounds,
// so it names no more people than they do.
pub fn propose(
  vessels: [Vessel],
  waiting: [Pickup],
  now: Moment,
  earlier: [Round],
  plain: [Round] = [],
) -> List<List<Calls>> {
  // A boat that can collect nobody is left out, so that it makes no difference to the others.
  fleet = vessels.filter(vessel => waiting.any(pickup => can_reach(vessel, pickup, now)))
  useless = names_of(vessels).difference(names_of(fleet))
  before = earlier.filter(round => not useless.has(round.vessel.name))
  var routes = routes_for(fleet, waiting, now, before, plain)
  vessels.map(vessel => if useless.has(vessel.name) { Route {}.calls() } else { routes.remove(0) })
}

fn names_of(vessels: [Vessel]) -> Set<Name> { Set.of(vessels.map(vessel => vessel.name)) }

// Whether the boat has a seat and the time for that pickup, if it makes no other.
fn can_reach(vessel: Vessel, pickup: Pickup, now: Moment) -> Bool {
  seconds_left = vessel.seconds_left(now)
  if vessel.leg_seconds(none, pickup) > seconds_left { return false }
  if (Load {}).has_seat(pickup.person, vessel) { return true }
  vessel.trips > 1
    and vessel.put_in_seconds(none) + vessel.unloaded().leg_seconds(none, pickup) <= seconds_left
}

fn routes_for(
  vessels: [Vessel],
  waiting: [Pickup],
  now: Moment,
  earlier: [Round],
  plain: [Round],
) -> List<List<Calls>> {
  if vessels.is_empty() { return [] }
  min_gain = if is_under_way(earlier, vessels, now) {
    min_gain_under_way_seconds
  } else {
    min_gain_seconds
  }

  // One trip each comes first, so that allowing more can't lose a plan that does without them.
  one_trip_each = vessels.map(vessel => Vessel { ..vessel, trips: 1 })
  simple = Problem(one_trip_each, waiting, now)
  var kept = carried_over(earlier, simple)
  var chosen = search(kept, best_start(kept, plain, simple), simple, min_gain)
  if vessels.any(vessel => vessel.trips > 1) and not chosen.missed(simple).is_empty() {
    problem = Problem(vessels, waiting, now)
    kept = carried_over(earlier, problem)
    start = better_start(with_more_trips(kept, problem), with_more_trips(chosen, problem), problem)
    chosen = search(kept, best_start(start, plain, problem), problem, min_gain)
  }

  chosen.routes.map(route => route.calls())
}

fn search(kept: Draft, start: Draft, problem: Problem, min_gain: F64) -> Draft {
  found = improved(start, problem)
  is_better = found.score(problem).is_clearly_better_than(kept.score(problem), min_gain)
  if is_better { found } else { kept }
}

// Whether a boat that's allowed several trips is due to be on its round, and the fleet and its
// deadlines are as they were. A boat that's following its round may be a little ahead of time.
fn is_under_way(earlier: [Round], vessels: [Vessel], now: Moment) -> Bool {
  earlier.map(round => terms(round.vessel, now)) == vessels.map(vessel => terms(vessel, now))
    and earlier.any(round => {
      round.vessel.trips > 1 and not round.pickups.is_empty() and round.begin_by() <= now + 5m
    })
}

// What the coordinator has entered that matters to a boat's round.
fn terms(vessel: Vessel, now: Moment) -> (Name, Abilities, Trips, Moment) {
  (vessel.name, vessel.abilities, vessel.trips, max(vessel.deadline, now))
}

// The latest deadline that leaves enough seats and time for everyone, or for as many as the whole
// fleet could take, with no more unloads than it would need. Some crews have to stop by then
// whatever the plan is, so a round's cost is measured from there. From any later time, each boat
// that's used would cost so much that one would do all the work.
fn end_of_day(vessels: [Vessel], waiting: [Pickup], now: Moment) -> Moment {
  people = Set.of(waiting.map(pickup => pickup.person)).size
  fleet = vessels.filter(vessel => vessel.deadline > now).sorted_by(vessel => now - vessel.deadline)
  least = seat_shortage(fleet, people)
  var needed = boats_needed_for_time(fleet, waiting, now)
  while seat_shortage(fleet[..needed], people) > least { needed += 1 }
  fleet.get(needed - 1)?.deadline else now
}

// The time that it takes to dock at a turbine and take everyone there aboard.
data Work { position: Point, seconds: Int }

// At least this many of the first boats are needed, to reach every turbine that any of them can and
// to do the work there.
fn boats_needed_for_time(fleet: [Vessel], waiting: [Pickup], now: Moment) -> Size {
  var needed: Size = 0, works = List<Work>()
  for _, team in waiting.group_by(pickup => pickup.turbine) {
    boat = fleet.find_where(vessel => can_reach(vessel, team[0], now)) else continue
    needed = max(needed, boat + 1)
    seconds = docking_seconds + team.size * boarding_seconds
    works.push(Work { position: team[0].position, seconds })
  }

  var undone = works.sum(work => work.seconds)
  for boat, vessel in fleet {
    if undone <= 0 { break }
    needed = max(needed, boat + 1)
    undone -= most_work(vessel, copy works, now)
  }

  needed
}

// A boat can do no more work than there is out to its furthest stop, in what time the passage
// leaves.
fn most_work(vessel: Vessel, take works: List<Work>, now: Moment) -> Int {
  works.sort_by_int(work => site.distance_squared(vessel.position, work.position))
  var most = 0, so_far = 0
  for work in works {
    so_far += work.seconds
    passage = site.sailing_seconds(vessel.position, work.position, vessel.abilities.knots)
    most = max(most, min(so_far, vessel.seconds_left(now) - passage))
  }

  most
}

// How many people would have no seat, and after how few unloads, if time were no object.
fn seat_shortage(fleet: [Vessel], people: Int) -> (Int, Int) {
  var unseated = people, later_trips = List<Int>()
  for vessel in fleet {
    unseated -= max(vessel.abilities.seats - vessel.aboard.size, 0)
    later_trips.grow_by(vessel.trips - 1, vessel.abilities.seats)
  }

  var unloads = 0
  for seats in reverse later_trips.sorted() {
    if unseated <= 0 { break }
    unseated -= seats
    unloads += 1
  }

  (max(unseated, 0), unloads)
}

// The earlier rounds as far as they still work, with whatever else fits in their trips.
fn carried_over(earlier: [Round], problem: Problem) -> Draft {
  var call_of = Map<Pickup, Size>()
  for call, pickup in problem.waiting { call_of[pickup] = call }

  var draft = Draft {
    routes: List.filled_by(problem.vessels.size, boat => {
      before = earlier.first_where(other => other.vessel.name == problem.vessels[boat].name)
        else return Route {}
      trips = before.trips.map(one => one.pickups.filter_map(pickup => call_of.get(pickup)))
      problem.route_through(Size(boat), trips)
    }),
  }

  draft.fill(problem)
  draft
}

fn with_more_trips(take draft: Draft, problem: Problem) -> Draft {
  draft.fill(problem, may_put_in: true)
  draft.drop_needless_trips(problem)
  draft
}

// Someone who may be in several places takes a seat on each trip that calls for them. A search
// seldom undoes all of that, so if seats are short, it may do better to begin afresh without it.
// Nor does it untangle boats that cross each other's ways, so it may begin from the plain rounds.
fn best_start(start: Draft, plain: [Round], problem: Problem) -> Draft {
  if start.score(problem).shortfall == (0, 0, 0) { return start }
  var fresh = Draft { routes: problem.vessels.map(_ => Route {}) }
  for call in 0..problem.waiting.size {
    _ = fresh.insert(problem, call, saves_seats: true)
      else fresh.add_trip(problem, call, saves_seats: true)
  }

  fresh.drop_needless_trips(problem)
  going_back = with_more_trips(carried_over(plain, problem), problem)
  better_start(better_start(start, fresh, problem), going_back, problem)
}

fn better_start(first: Draft, second: Draft, problem: Problem) -> Draft {
  if second.score(problem).shortfall < first.score(problem).shortfall { second } else { first }
}

// ## One route

fn Route.calls(self) -> List<Calls> { @trips.map(load => load.calls) }

// Where a call could go, which is at position `at` of one of a boat's trips. With `puts_in`, the
// boat goes to port first, so the call begins a new trip, which takes the rest of that one.
data Slot { boat: Size, trip: Size, at: Size, puts_in: Bool = false }

// The boat as it begins that trip.
fn Problem.vessel(self, boat: Size, trip: Size) -> read Vessel {
  if trip == 0 { @vessels[boat] } else { @unloaded[boat] }
}

fn Load.free_seats(self, vessel: Vessel) -> Int {
  vessel.abilities.seats - vessel.aboard.size - @joining.size
}

fn Load.is_seated(self, person: Name, vessel: Vessel) -> Bool {
  @joining.has(person) or vessel.aboard.has(person)
}

fn Load.has_seat(self, person: Name, vessel: Vessel) -> Bool {
  free = @free_seats(vessel)
  free > 0 or (free == 0 and @is_seated(person, vessel))
}

fn Problem.load(self, vessel: Vessel, calls: [Size]) -> Load {
  people = calls.map(call => @waiting[call].person)
  Load { calls, joining: Set.of(people.filter(person => not vessel.aboard.has(person))) }
}

fn Problem.has_seats(self, vessel: Vessel, calls: [Size]) -> Bool {
  @load(vessel, calls).free_seats(vessel) >= 0
}

// Whether the boat has a trip left, and someone to land if it puts in at that slot.
fn Problem.may_put_in(self, route: Route, slot: Slot) -> Bool {
  vessel = @vessel(slot.boat, slot.trip)
  route.trips.size < vessel.trips and (slot.at > 0 or not vessel.aboard.is_empty())
}

fn Problem.has_seat(self, route: Route, call: Size, slot: Slot) -> Bool {
  load = route.trips[slot.trip]
  if slot.puts_in {
    return @has_seats(@unloaded[slot.boat], [call] + load.calls[slot.at..])
  }

  load.has_seat(@waiting[call].person, @vessel(slot.boat, slot.trip))
}

fn Problem.stops_at(self, load: Load, position: Point) -> Bool {
  load.calls.any(call => @waiting[call].position == position)
}

// The pickup that comes before position `at` of a trip.
fn Problem.before(self, load: Load, at: Size) -> read Pickup? {
  @waiting[try load.calls.get(at - 1)]
}

// How long the route would take with the call put in that slot.
fn Problem.seconds_with(self, route: Route, call: Size, slot: Slot) -> Int {
  vessel = @vessel(slot.boat, slot.trip)
  load = route.trips[slot.trip]
  previous = @before(load, slot.at)
  pickup = @waiting[call]
  seconds = route.seconds
    + if slot.puts_in {
      vessel.put_in_seconds(previous) + @unloaded[slot.boat].leg_seconds(none, pickup)
    } else {
      vessel.leg_seconds(previous, pickup)
    }

  if load.calls.get(slot.at) is some(following) {
    next = @waiting[following]
    return seconds + vessel.leg_seconds(pickup, next) - vessel.leg_seconds(previous, next)
  }

  if slot.trip == route.trips.size - 1 { return seconds }
  seconds + vessel.put_in_seconds(pickup) - vessel.put_in_seconds(previous)
}

// Puts the call in that slot, unless there's no seat or no time for it.
fn Problem.try_call(self, edit route: Route, call: Size, slot: Slot) -> Bool {
  vessel = @vessel(slot.boat, slot.trip)
  seconds = @seconds_with(route, call, slot)
  if seconds > vessel.seconds_left(@now) or not @has_seat(route, call, slot) { return false }

  route.seconds = seconds
  edit load = route.trips[slot.trip]
  if slot.puts_in {
    next = @load(@unloaded[slot.boat], [call] + load.calls[slot.at..])
    load = @load(vessel, load.calls[..slot.at])
    route.trips.insert(slot.trip + 1, next)
  } else {
    person = @waiting[call].person
    if not vessel.aboard.has(person) { load.joining.add(person) }
    load.calls.insert(slot.at, call)
  }

  true
}

// A route that makes as many of these calls as fit, in this order. It puts in between two of the
// trips only if it hasn't the seats to make them as one.
fn Problem.route_through(self, boat: Size, trips: [Calls]) -> Route {
  var route = Route {}
  for number, calls in trips {
    present = route.trips.size - 1
    var needs_port =
      number > 0 and not @has_seats(@vessel(boat, present), route.trips[present].calls + calls)
    for call in calls {
      last = route.trips.size - 1
      var slot = Slot { boat, trip: last, at: route.trips[last].calls.size }
      slot.puts_in = needs_port and @may_put_in(route, slot)
      if @try_call(edit route, call, slot) { needs_port = false }
    }
  }

  route
}

// The same route, with only the calls that pass.
fn Problem.route_with(self, boat: Size, route: Route, passes: fn(Size) -> Bool) -> Route {
  @route_through(boat, route.trips.map(load => load.calls.filter(call => passes(call))))
}

// How much a round of that length cuts the working day short. It's squared, so that two boats that
// each begin a little early cost less than one that begins very early.
fn Problem.cost(self, vessel: Vessel, seconds: Int) -> F64 {
  if seconds == 0 { return 0.0 }
  cut_short = (@day_end - vessel.deadline).float_seconds() + F64(seconds)

  // A boat that can begin after the day's end should still take a short route.
  max(cut_short, F64(seconds) / 4.0).powi(2)
}

// ## All the routes

fn Draft.made(self) -> Calls {
  @routes.flat_map(route => route.trips.flat_map(load => load.calls))
}

// The calls that no route makes.
fn Draft.missed(self, problem: Problem) -> List<Size> {
  var is_made = List.filled(problem.waiting.size, false)
  for call in @made() { is_made[call] = true }

  List.filled_by(is_made.size, call => Size(call)).filter(call => not is_made[call])
}

fn Problem.people(self, calls: [Size]) -> Set<Name> {
  Set.of(calls.map(call => @waiting[call].person))
}

// The best slot so far. Lower is better, and the seats outrank the cost.
type Offer { slot: Slot, seats_used: Int, added_cost: F64 }

fn Offer.beats(self, seats_used: Int, added_cost: F64) -> Bool {
  (@seats_used, @added_cost) < (seats_used, added_cost)
}

// Puts a call where it costs least, if it fits in a trip of any boat but the one that's passed
// over. With `saves_seats`, a trip on which the person has a seat already comes first.
fn Draft.insert(
  edit self,
  problem: Problem,
  call: Size,
  passed_over: Size? = none,
  saves_seats: Bool = false,
) -> Slot? {
  Pickup { person, position, .. } = problem.waiting[call]
  var best: Offer? = none
  for boat, route in @routes {
    if boat == passed_over { continue }
    seconds_left = problem.vessels[boat].seconds_left(problem.now)
    if route.seconds + boarding_seconds > seconds_left { continue }

    has_time_to_dock = route.seconds + docking_seconds + boarding_seconds <= seconds_left
    for trip, load in route.trips {
      vessel = problem.vessel(boat, trip)
      if not load.has_seat(person, vessel) { continue }
      if not has_time_to_dock and not problem.stops_at(load, position) { continue }

      seats_used = if saves_seats and not load.is_seated(person, vessel) { 1 } else { 0 }
      cost_before = problem.cost(vessel, route.seconds)
      for at in 0..=load.calls.size {
        slot = Slot { boat, trip, at }
        seconds = problem.seconds_with(route, call, slot)
        if seconds > seconds_left { continue }
        added_cost = problem.cost(vessel, seconds) - cost_before
        if best is some(offer) and offer.beats(seats_used, added_cost) { continue }
        best = Offer { slot, seats_used, added_cost }
      }
    }
  }

  @accept(problem, call, try best)
}

// Begins a new trip with a call that `insert` had no room for. The largest boat comes first, since
// its trip is the likeliest to save another. With `saves_seats`, no trip is cut in two, which could
// give someone a seat on both halves.
fn Draft.add_trip(
  edit self,
  problem: Problem,
  call: Size,
  passed_over: Size? = none,
  saves_seats: Bool = false,
) -> Slot? {
  var best: Offer? = none
  for boat, route in @routes {
    vessel = problem.vessels[boat]
    if boat == passed_over or route.trips.size >= vessel.trips { continue }
    seconds_left = vessel.seconds_left(problem.now)
    if route.seconds + unloading_seconds > seconds_left { continue }

    seats_used = -vessel.abilities.seats
    cost_before = problem.cost(vessel, route.seconds)
    for trip, load in route.trips {
      // If there's a seat, it was time that was short, and putting in only takes longer.
      if load.has_seat(problem.waiting[call].person, problem.vessel(boat, trip)) { continue }

      for at in (if saves_seats { load.calls.size } else { 0 })..=load.calls.size {
        slot = Slot { boat, trip, at, puts_in: true }
        if not problem.may_put_in(route, slot) { continue }
        seconds = problem.seconds_with(route, call, slot)
        if seconds > seconds_left { continue }
        added_cost = problem.cost(vessel, seconds) - cost_before
        if best is some(offer) and offer.beats(seats_used, added_cost) { continue }
        if problem.has_seat(route, call, slot) { best = Offer { slot, seats_used, added_cost } }
      }
    }
  }

  @accept(problem, call, try best)
}

// Returns where the call is now.
fn Draft.accept(edit self, problem: Problem, call: Size, offer: Offer) -> Slot {
  slot = offer.slot
  if not @try_slot(problem, call, slot) { panic("the call was found to fit there") }
  if slot.puts_in { Slot { boat: slot.boat, trip: slot.trip + 1, at: 0 } } else { slot }
}

fn Draft.try_slot(edit self, problem: Problem, call: Size, slot: Slot) -> Bool {
  problem.try_call(edit @routes[slot.boat], call, slot)
}

// Adds every missed call that fits, a turbine at a time. People follow the last one from their
// turbine while there's room, which keeps a team together and saves a search for each of them.
fn Draft.fill(edit self, problem: Problem, may_put_in: Bool = false) {
  missed = @missed(problem).sorted_by(call => problem.waiting[call].turbine[..])
  for team in missed.chunks_by(call => problem.waiting[call].turbine[..]) {
    var last: Slot? = none
    for call in team {
      if last is some(slot) and @try_slot(problem, call, slot) { continue }
      last = @insert(problem, call)
      if last is none and may_put_in { last = @add_trip(problem, call) }
    }
  }
}

// A boat doesn't put in if it has the seats to go on, or just to call for people who are named
// anyway.
fn Draft.drop_needless_trips(edit self, problem: Problem) {
  if @unloads() == 0 { return }
  named = problem.people(@missed(problem))
  for boat, edit route in @routes {
    if route.trips.size == 1 { continue }
    shorter = problem.route_with(boat, route, call => not named.has(problem.waiting[call].person))
    if shorter.trips.size < route.trips.size { route = shorter }
  }
}

// Takes back the seats and the time that go to people who are named anyway, if anyone can then be
// collected from all their turbines. What's left over goes to the others again.
fn Draft.give_way(edit self, problem: Problem) {
  named = problem.people(@missed(problem))
  spare = Set.of(@made().filter(call => named.has(problem.waiting[call].person)))
  if spare.is_empty() { return }

  var draft = copy self
  draft.remove(problem, call => spare.has(call))
  people = draft.missed(problem).group_by(call => problem.waiting[call].person).values()
  for calls in people.sorted_by(calls => calls.size) { draft.insert_all_or_none(problem, calls) }
  if problem.people(draft.missed(problem)).size >= named.size { return }

  draft.fill(problem)
  self = draft
}

fn Draft.insert_all_or_none(edit self, problem: Problem, calls: [Size]) {
  for done, call in calls {
    slot = @insert(problem, call, saves_seats: true) else @add_trip(problem, call)
    if slot is none {
      if done > 0 { @remove(problem, other => calls.has(other)) }
      return
    }
  }
}

fn Draft.remove(edit self, problem: Problem, is_removed: fn(Size) -> Bool) {
  for boat, edit route in @routes {
    if not route.trips.any(load => load.calls.any(call => is_removed(call))) { continue }
    route = problem.route_with(boat, route, call => not is_removed(call))
  }
}

fn Draft.unloads(self) -> Int { @routes.sum(route => route.trips.size - 1) }

// ## Improving them

// Lower is better. `shortfall` outranks the cost. It counts the people who are named, then the
// calls at port, and then the calls that are missed.
data Score { shortfall: (Size, Int, Size), cost: F64 }

fn Score.is_no_worse_than(self, other: Score) -> Bool {
  @shortfall < other.shortfall or (@shortfall == other.shortfall and @cost <= other.cost)
}

fn Score.is_clearly_better_than(self, other: Score, min_gain: F64) -> Bool {
  Score { ..self, cost: (@cost.sqrt() + min_gain).powi(2) }.is_no_worse_than(other)
}

fn Draft.score(self, problem: Problem) -> Score {
  missed = @missed(problem)
  var cost = 0.0
  for boat, route in @routes {
    cost += problem.cost(problem.vessels[boat], route.seconds)

    // This is so small that it only settles ties, in favour of collecting people sooner.
    for trip, load in route.trips { cost += F64(trip * load.calls.size) }
  }

  Score { shortfall: (problem.people(missed).size, @unloads(), missed.size), cost }
}

// Takes some calls out and puts them back in another order, again and again, and keeps what's no
// worse. The seed is fixed, so the same problem always gets the same routes.
fn improved(take start: Draft, problem: Problem) -> Draft {
  if problem.waiting.is_empty() { return start }
  start.give_way(problem)
  var best = start, best_score = best.score(problem), rng = random.new(1)
  for _ in 0..min(
    max_attempts * problem.most_trips,
    attempts_times_pickups / problem.waiting.size,
  ) {
    var draft = copy best
    if problem.most_trips > 1 and rng.chance(0.25) { draft.move_trip(problem, edit rng) }
    draft.reshuffle(problem, edit rng)
    score = draft.score(problem)
    if score.is_no_worse_than(best_score) {
      best = draft
      best_score = score
    }
  }

  best.fill(problem)
  best.give_way(problem)
  best
}

// Moves a whole trip to another place in any boat's round, which may give one back in exchange.
// Moving a few calls at a time would seldom get there, since each step would add an unload.
fn Draft.move_trip(edit self, problem: Problem, edit rng: random.Rng) {
  (from, to) = (rng.below(@routes.size), rng.below(@routes.size))
  var trips = @routes.map(route => route.calls())
  moved = trips[from].remove(rng.below(trips[from].size))
  if from != to and rng.chance(0.5) {
    exchanged = trips[to].remove(rng.below(trips[to].size))
    trips[from].insert(rng.below(trips[from].size + 1), exchanged)
  }

  trips[to].insert(rng.below(trips[to].size + 1), moved)
  for boat in [from, to] { @routes[boat] = problem.route_through(boat, trips[boat]) }
}

fn Draft.reshuffle(edit self, problem: Problem, edit rng: random.Rng) {
  // Neighbours are the likeliest to gain from trading places, but seats may be freed anywhere.
  made = @made()
  centre = problem.waiting[rng.below(problem.waiting.size)].position
  by_distance =
    made.sorted_by(call => site.distance_squared(centre, problem.waiting[call].position))
  var removed = copy by_distance.first_items(rng.between(1, max_calls_moved))
  for call in rng.sample(made, min(made.size, rng.below(3))) { removed.push_unique(call) }

  missed = @missed(problem)
  var calls = removed + rng.sample(missed, min(missed.size, max_calls_moved))

  // Someone in doubt may only come off a trip if all their calls move together.
  var saves_seats = false
  if problem.most_trips > 1 and rng.chance(0.5) {
    people = problem.people(calls)
    theirs = (made + missed).filter(call => people.has(problem.waiting[call].person))
    saves_seats = theirs.size <= max_calls_of_people
    if saves_seats { (removed, calls) = (theirs, theirs) }
  }

  @remove(problem, call => removed.has(call))

  // Trips that are all full seldom gain from parting a team.
  rng.shuffle(edit calls)
  if problem.most_trips > 1 and rng.chance(0.7) {
    calls = calls.group_by(call => problem.waiting[call].turbine).values().join([])
  }

  if saves_seats {
    calls = calls.group_by(call => problem.waiting[call].person).values().join([])
  }

  // Always taking the cheapest boat would never find a plan that needs a dearer one.
  for call in calls {
    passed_over: Size? = if rng.chance(0.2) { rng.below(@routes.size) } else { none }
    _ = @insert(problem, call, passed_over, saves_seats)
      else @add_trip(problem, call, passed_over, saves_seats)
  }

  @drop_needless_trips(problem)
}
