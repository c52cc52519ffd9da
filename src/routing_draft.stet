// All the boats' routes, and how calls are put in them and taken out.
part of routing

// A route for each vessel.
type Draft { routes: List<Route> }

fn Draft.made(self) -> Calls {
  @routes.flat_map(route => route.trips.flat_map(load => load.calls))
}

fn Draft.unloads(self) -> Int { @routes.sum(route => route.trips.size - 1) }

// The calls that no route makes.
fn Draft.missed(self, problem: Problem) -> List<Size> {
  var is_made = List.filled(problem.waiting.size, false)
  for call in @made() { is_made[call] = true }

  List.filled_by(is_made.size, call => Size(call)).filter(call => not is_made[call])
}

fn Problem.people(self, calls: [Size]) -> Set<Name> {
  Set.of(calls.map(call => @waiting[call].person))
}

// ## Placing one call

// A slot where a call fits, and what there is to be said for it.
type Offer {
  slot: Slot,
  wastes_seat: Bool = false,  // Seats are being saved, and the person has none on that trip yet.
  seats_gained: Int = 0,      // by the new trip, if the boat puts in
  added_cost: F64 = 0.0,
}

// The seats outrank the cost.
fn Offer.beats(self, other: Offer) -> Bool {
  if @wastes_seat != other.wastes_seat { return other.wastes_seat }
  if @seats_gained != other.seats_gained { return @seats_gained > other.seats_gained }
  @added_cost < other.added_cost
}

// Puts a call where it costs least, if it fits in a trip of any boat but the one that's passed
// over. With `saves_seats`, a trip on which the person has a seat already comes first.
fn Draft.insert(
  edit self,
  problem: Problem,
  call: Size,
  passed_over: Size? = none,
  saves_seats: Bool = false,
) -> Slot? {
  Pickup { person, position, .. } = problem.waiting[call]
  var best: Offer? = none
  for boat, route in @routes {
    spare = problem.seconds_left[boat] - route.seconds
    if boat == passed_over or spare < boarding_seconds { continue }

    for trip, load in route.trips {
      vessel = problem.vessel(boat, trip)
      if not load.has_seat(person, vessel) { continue }
      if spare < docking_seconds + boarding_seconds and not problem.stops_at(load, position) {
        continue
      }

      wastes_seat = saves_seats and not load.is_seated(person, vessel)
      first = Offer { slot: Slot { boat, trip, at: 0 }, wastes_seat }
      problem.compare_slots(route, call, first, edit best)
    }
  }

  @accept(problem, call, try best)
}

// Begins a new trip with a call that `insert` had no room for. The largest boat comes first, since
// its trip is the likeliest to save another. With `saves_seats`, no trip is cut in two, which could
// give someone a seat on both halves.
fn Draft.add_trip(
  edit self,
  problem: Problem,
  call: Size,
  passed_over: Size? = none,
  saves_seats: Bool = false,
) -> Slot? {
  var best: Offer? = none
  for boat, route in @routes {
    vessel = problem.vessels[boat]
    if boat == passed_over or route.trips.size >= vessel.trips { continue }
    if problem.seconds_left[boat] - route.seconds < unloading_seconds { continue }

    for trip, load in route.trips {
      // If there's a seat, it was time that was short, and putting in only takes longer.
      if load.has_seat(problem.waiting[call].person, problem.vessel(boat, trip)) { continue }

      slot = Slot { boat, trip, at: if saves_seats { load.calls.size } else { 0 }, puts_in: true }
      first = Offer { slot, seats_gained: vessel.abilities.seats }
      problem.compare_slots(route, call, first, edit best)
    }
  }

  @accept(problem, call, try best)
}

// Costs the call in the slot of `first`, and in each later one of that trip, and keeps the best.
// Unless the boat puts in, the trip has to have a seat for it. This is the search's inner loop.
inline fn Problem.compare_slots(self, route: Route, call: Size, first: Offer, edit best: Offer?) {
  vessel = @vessels[first.slot.boat]
  seconds_left = @seconds_left[first.slot.boat]
  cost_before = @cost(vessel, route.seconds)
  for at in first.slot.at..=route.trips[first.slot.trip].calls.size {
    slot = Slot { ..first.slot, at }
    if slot.puts_in and not @may_put_in(route, slot) { continue }
    seconds = @seconds_with(route, call, slot)
    if seconds > seconds_left { continue }

    offer = Offer { ..first, slot, added_cost: @cost(vessel, seconds) - cost_before }
    if best is some(other) and other.beats(offer) { continue }

    // This comes last, since it's slow to count the seats of a new trip.
    if not slot.puts_in or @has_seat(route, call, slot) { best = offer }
  }
}

// Returns where the call is now.
fn Draft.accept(edit self, problem: Problem, call: Size, offer: Offer) -> Slot {
  slot = offer.slot
  if not @try_slot(problem, call, slot) { panic("the call was found to fit there") }
  if slot.puts_in { Slot { boat: slot.boat, trip: slot.trip + 1, at: 0 } } else { slot }
}

fn Draft.try_slot(edit self, problem: Problem, call: Size, slot: Slot) -> Bool {
  problem.try_call(edit @routes[slot.boat], call, slot)
}

// ## Placing and removing many

// Adds every missed call that fits, a turbine at a time. People follow the last one from their
// turbine while there's room, which keeps a team together and saves a search for each of them.
fn Draft.fill(edit self, problem: Problem, may_put_in: Bool = false) {
  missed = @missed(problem).sorted_by(call => problem.waiting[call].turbine[..])
  for team in missed.chunks_by(call => problem.waiting[call].turbine[..]) {
    var last: Slot? = none
    for call in team {
      if last is some(slot) and @try_slot(problem, call, slot) { continue }
      last = @insert(problem, call)
      if last is none and may_put_in { last = @add_trip(problem, call) }
    }
  }
}

// A boat doesn't put in if it has the seats to go on, or just to call for people who are named
// anyway.
fn Draft.drop_needless_trips(edit self, problem: Problem) {
  if @unloads() == 0 { return }
  named = problem.people(@missed(problem))
  for boat, edit route in @routes {
    if route.trips.size == 1 { continue }
    shorter = problem.route_with(boat, route, call => not named.has(problem.waiting[call].person))
    if shorter.trips.size < route.trips.size { route = shorter }
  }
}

// Takes back the seats and the time that go to people who are named anyway, if anyone can then be
// collected from all their turbines. What's left over goes to the others again.
fn Draft.give_way(edit self, problem: Problem) {
  named = problem.people(@missed(problem))
  spare = Set.of(@made().filter(call => named.has(problem.waiting[call].person)))
  if spare.is_empty() { return }

  var draft = copy self
  draft.remove(problem, call => spare.has(call))
  people = draft.missed(problem).group_by(call => problem.waiting[call].person).values()
  for calls in people.sorted_by(calls => calls.size) { draft.insert_all_or_none(problem, calls) }
  if problem.people(draft.missed(problem)).size >= named.size { return }

  draft.fill(problem)
  self = draft
}

fn Draft.insert_all_or_none(edit self, problem: Problem, calls: [Size]) {
  for done, call in calls {
    slot = @insert(problem, call, saves_seats: true) else @add_trip(problem, call)
    if slot is none {
      if done > 0 { @remove(problem, other => calls.has(other)) }
      return
    }
  }
}

fn Draft.remove(edit self, problem: Problem, is_removed: fn(Size) -> Bool) {
  for boat, edit route in @routes {
    if not route.trips.any(load => load.calls.any(call => is_removed(call))) { continue }
    route = problem.route_with(boat, route, call => not is_removed(call))
  }
}
