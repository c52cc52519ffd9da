// One boat's route: its seats, how long it takes and what it costs.
part of routing

// What one search works on. It has at least one boat and one pickup.
type Problem {
  vessels: [Vessel],
  unloaded: List<Vessel>,   // each of them as it leaves port after putting in
  seconds_left: List<Int>,  // until each one's deadline
  waiting: [Pickup],
  day_end: Moment,
  most_trips: Trips,
}

fn Problem.new(vessels: [Vessel], waiting: [Pickup], now: Moment) -> Problem {
  unloaded = vessels.map(vessel => vessel.unloaded())
  seconds_left = vessels.map(vessel => vessel.seconds_left(now))
  day_end = end_of_day(vessels, waiting, now)
  most_trips = vessels.map(vessel => vessel.trips).max() else panic("there's a boat")
  Problem { vessels, unloaded, seconds_left, waiting, day_end, most_trips }
}

// One trip. `joining` is those whom it collects and who don't have a seat aboard already.
type Load { calls: Calls = [], joining: Set<Name> = Set() }

type Route { trips: List<Load> = [Load {}], seconds: Int = 0 }

fn Route.calls(self) -> List<Calls> { @trips.map(load => load.calls) }

// Where a call could go, which is at position `at` of one of a boat's trips. With `puts_in`, the
// boat goes to port first, so the call begins a new trip, which takes the rest of that one.
data Slot { boat: Size, trip: Size, at: Size, puts_in: Bool = false }

// The boat as it begins that trip.
fn Problem.vessel(self, boat: Size, trip: Size) -> read Vessel {
  if trip == 0 { @vessels[boat] } else { @unloaded[boat] }
}

fn Load.free_seats(self, vessel: Vessel) -> Int {
  vessel.abilities.seats - vessel.aboard.size - @joining.size
}

fn Load.is_seated(self, person: Name, vessel: Vessel) -> Bool {
  @joining.has(person) or vessel.aboard.has(person)
}

fn Load.has_seat(self, person: Name, vessel: Vessel) -> Bool {
  free = @free_seats(vessel)
  free > 0 or (free == 0 and @is_seated(person, vessel))
}

fn Problem.load(self, vessel: Vessel, calls: [Size]) -> Load {
  people = calls.map(call => @waiting[call].person)
  Load { calls, joining: Set.of(people.filter(person => not vessel.aboard.has(person))) }
}

fn Problem.has_seats(self, vessel: Vessel, calls: [Size]) -> Bool {
  @load(vessel, calls).free_seats(vessel) >= 0
}

// Whether the boat has a trip left, and someone to land if it puts in at that slot.
fn Problem.may_put_in(self, route: Route, slot: Slot) -> Bool {
  vessel = @vessel(slot.boat, slot.trip)
  route.trips.size < vessel.trips and (slot.at > 0 or not vessel.aboard.is_empty())
}

fn Problem.has_seat(self, route: Route, call: Size, slot: Slot) -> Bool {
  load = route.trips[slot.trip]
  if slot.puts_in {
    return @has_seats(@unloaded[slot.boat], [call] + load.calls[slot.at..])
  }

  load.has_seat(@waiting[call].person, @vessel(slot.boat, slot.trip))
}

fn Problem.stops_at(self, load: Load, position: Point) -> Bool {
  load.calls.any(call => @waiting[call].position == position)
}

// The pickup that comes before position `at` of a trip.
fn Problem.before(self, load: Load, at: Size) -> read Pickup? {
  @waiting[try load.calls.get(at - 1)]
}

// How long the route would take with the call put in that slot.
fn Problem.seconds_with(self, route: Route, call: Size, slot: Slot) -> Int {
  vessel = @vessel(slot.boat, slot.trip)
  load = route.trips[slot.trip]
  previous = @before(load, slot.at)
  pickup = @waiting[call]
  seconds = route.seconds
    + if slot.puts_in {
      vessel.put_in_seconds(previous) + @unloaded[slot.boat].leg_seconds(none, pickup)
    } else {
      vessel.leg_seconds(previous, pickup)
    }

  if load.calls.get(slot.at) is some(following) {
    next = @waiting[following]
    return seconds + vessel.leg_seconds(pickup, next) - vessel.leg_seconds(previous, next)
  }

  if slot.trip == route.trips.size - 1 { return seconds }
  seconds + vessel.put_in_seconds(pickup) - vessel.put_in_seconds(previous)
}

// Puts the call in that slot, unless there's no seat or no time for it.
fn Problem.try_call(self, edit route: Route, call: Size, slot: Slot) -> Bool {
  vessel = @vessel(slot.boat, slot.trip)
  seconds = @seconds_with(route, call, slot)
  if seconds > @seconds_left[slot.boat] or not @has_seat(route, call, slot) { return false }

  route.seconds = seconds
  edit load = route.trips[slot.trip]
  if slot.puts_in {
    next = @load(@unloaded[slot.boat], [call] + load.calls[slot.at..])
    load = @load(vessel, load.calls[..slot.at])
    route.trips.insert(slot.trip + 1, next)
  } else {
    person = @waiting[call].person
    if not vessel.aboard.has(person) { load.joining.add(person) }
    load.calls.insert(slot.at, call)
  }

  true
}

// A route that makes as many of these calls as fit, in this order. It puts in between two of the
// trips only if it hasn't the seats to make them as one.
fn Problem.route_through(self, boat: Size, trips: [Calls]) -> Route {
  var route = Route {}
  for number, calls in trips {
    present = route.trips.size - 1
    var needs_port =
      number > 0 and not @has_seats(@vessel(boat, present), route.trips[present].calls + calls)
    for call in calls {
      last = route.trips.size - 1
      var slot = Slot { boat, trip: last, at: route.trips[last].calls.size }
      slot.puts_in = needs_port and @may_put_in(route, slot)
      if @try_call(edit route, call, slot) { needs_port = false }
    }
  }

  route
}

// The same route, with only the calls that pass.
fn Problem.route_with(self, boat: Size, route: Route, passes: fn(Size) -> Bool) -> Route {
  @route_through(boat, route.trips.map(load => load.calls.filter(call => passes(call))))
}

// How much a round of that length cuts the working day short. It's squared, so that two boats that
// each begin a little early cost less than one that begins very early.
fn Problem.cost(self, vessel: Vessel, seconds: Int) -> F64 {
  if seconds == 0 { return 0.0 }
  cut_short = (@day_end - vessel.deadline).float_seconds() + F64(seconds)

  // A boat that can begin after the day's end should still take a short route.
  max(cut_short, F64(seconds) / 4.0).powi(2)
}
