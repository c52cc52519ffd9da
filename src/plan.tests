import random
import ./name { Name }
import ./site { Abilities, Point }
import ./trip { Trip }

const now = Moment.epoch()

fn kilometres(east: Int, north: Int = 0) -> Point {
  Point { east: east * 1_000, north: north * 1_000 }
}

fn boat(name: Name, seats: site.Seats, position: Point, time_left: Duration) -> Vessel {
  abilities = Abilities { seats, knots: 20, max_wave: 1.5 }
  Vessel { name, abilities, position, aboard: [], deadline: now + time_left }
}

fn waiting_at(person: Name, position: Point) -> Pickup {
  Pickup { person, turbine: "t{position.east}-{position.north}", position }
}

// The plan when nothing says who dropped whom, so that the search has no plain rounds to help it.
// The server nearly always does know, and the tests that call `any_drops` cover that.
fn by_search_alone(vessels: [Vessel], waiting: [Pickup], earlier: Plan = Plan {}) -> Plan {
  make(vessels, waiting, now, earlier, dropped: [])
}

// Each turbine's people were dropped together, by any of the boats.
fn any_drops(seed: u64, vessels: [Vessel], waiting: [Pickup]) -> List<Dropped> {
  var rng = random.new(seed), dropped = List<Dropped>()
  for _, team in waiting.group_by(pickup => pickup.turbine) {
    (name, at) = (vessels[rng.below(vessels.size)].name, now - 1m * rng.below(240))
    for pickup in team { dropped.push(Dropped { pickup, from: :boat(name), at }) }
  }

  dropped
}

fn plain_rounds(vessels: [Vessel], dropped: [Dropped]) -> List<Round> {
  vessels.map(vessel => way_back.follow(vessel, way_back.drops_of(vessel, dropped), now))
}

// Who each boat collects in order, and then who is missed, as in "ann bob / cy / missed dee".
fn Plan.summary(self) -> Text {
  names = @rounds.map(round => round.pickups.map(pickup => pickup.person).join(" "))
  "{names.join(" / ")} / missed {@missed.map(pickup => pickup.person).join(" ")}".trim_end()
}

test "a boat takes the turbines in a short order" {
  waiting = [
    waiting_at("cy", kilometres(9)),
    waiting_at("ann", kilometres(1)),
    waiting_at("bob", kilometres(5)),
  ]
  expect by_search_alone([boat("osprey", 12, kilometres(0), 5h)], waiting).summary()
    == "ann bob cy / missed"
}

test "each boat collects those who are near it" {
  boats = [boat("osprey", 12, kilometres(0), 5h), boat("tern", 12, kilometres(20), 5h)]
  waiting = [waiting_at("ann", kilometres(19)), waiting_at("bob", kilometres(1))]
  expect by_search_alone(boats, waiting).summary() == "bob / ann / missed"
}

test "people stay at work if a boat that can stay out longer has room" {
  boats = [boat("tern", 12, kilometres(1), 1h), boat("osprey", 12, kilometres(20), 5h)]
  expect by_search_alone(boats, [waiting_at("ann", kilometres(1))]).summary() == " / ann / missed"
}

test "two boats share the work, even if a third that's full can stay out for days" {
  boats: List<Vessel> = [
    boat("osprey", 12, kilometres(0), 100m),
    boat("tern", 12, kilometres(20), 100m),
  ]
  gull = Vessel { ..boat("gull", 1, kilometres(0), 48h), aboard: ["cy"] }
  waiting = [waiting_at("ann", kilometres(-10)), waiting_at("bob", kilometres(30))]
  expect by_search_alone(boats, waiting).summary() == "ann / bob / missed"
  expect by_search_alone(boats + [gull], waiting).summary() == "ann / bob /  / missed"
}

test "whoever has no seat, is too far away or has no boat is missed" {
  waiting = [waiting_at("ann", kilometres(1)), waiting_at("bob", kilometres(40))]
  expect by_search_alone([boat("osprey", 1, kilometres(0), 5h)], waiting).summary()
    == "ann / missed bob"
  expect by_search_alone([boat("osprey", 9, kilometres(0), 1h)], waiting).summary()
    == "ann / missed bob"
  expect by_search_alone([], waiting).summary() == " / missed ann bob"
}

// A day on which seats and time are both short. Some people may be aboard, or on two turbines.
fn tight_day(seed: u64, boats: Int, pickups: Int) -> (List<Vessel>, List<Pickup>) {
  var rng = random.new(seed), vessels = List<Vessel>(), waiting = List<Pickup>()
  for i in 0..boats {
    position = kilometres(rng.below(20), rng.below(20))
    vessel = boat("b{i}", rng.between(1, 4), position, 1m * rng.between(20, 90))
    vessels.push(Vessel { ..vessel, aboard: if rng.chance(0.3) { ["p{i}"] } else { [] } })
  }

  for i in 0..pickups {
    person = if rng.chance(0.2) { 0 } else { i }
    waiting.push_unique(waiting_at("p{person}", kilometres(5 * rng.below(4), 5 * rng.below(4))))
  }

  (vessels, waiting)
}

test "the rounds accept all that's proposed, once, and have no room for what's missed" (seed: u64) {
  (vessels, waiting) = tight_day(seed, 3, 10)
  dropped = if each(false, true) { any_drops(seed, vessels, waiting) } else { [] }
  plan = make(vessels, waiting, now, Plan {}, dropped)
  proposed = routing.propose(vessels, waiting, now, [], plain_rounds(vessels, dropped))
  expect plan.rounds.map(round => round.pickups.size)
    == proposed.map(trips => trips.sum(calls => calls.size))
  expect plan.rounds.sum(round => round.pickups.size) + plan.missed.size == waiting.size
  for pickup in plan.missed {
    for round in plan.rounds {
      var longer = copy round
      expect not longer.try_add(pickup)
    }
  }
}

test "the nearest boat is left for the person whom only it can reach" {
  boats = [boat("osprey", 1, kilometres(10), 30m), boat("tern", 1, kilometres(0), 30m)]
  waiting = [waiting_at("ann", kilometres(11)), waiting_at("bob", kilometres(20))]
  expect by_search_alone(boats, waiting).summary() == "bob / ann / missed"
}

fn count_people(pickups: [Pickup]) -> Size { Set.of(pickups.map(pickup => pickup.person)).size }

// Tries every way to extend the first round, and then the others.
fn fewest_named(rounds: [Round], waiting: [Pickup]) -> Size {
  first = rounds.first() else return count_people(waiting)
  var fewest = fewest_named(rounds[1..], waiting)
  for pickup in waiting {
    var longer = copy rounds
    if fewest > 0 and longer[0].try_add(pickup) {
      fewest = min(fewest, fewest_named(longer, waiting.filter(other => other != pickup)))
    }
  }

  fewest
}

test "on these small tight days, no plan at all would name fewer people" {
  var tight_days = 0
  for seed in 0..200 {
    (vessels, waiting) = tight_day(u64(seed), 3, 6)
    fewest = fewest_named(vessels.map(vessel => Round(vessel, now)), waiting)
    for dropped in [List<Dropped>(), any_drops(u64(seed), vessels, waiting)] {
      plan = make(vessels, waiting, now, Plan {}, dropped)
      expect (seed, count_people(plan.missed)) == (seed, fewest)
    }

    if fewest > 0 { tight_days += 1 }
  }

  expect 50 <= tight_days <= 150
}

// Seats or time are short for some large teams. Some of those are in doubt, and one of their
// turbines may be out of reach.
fn crowded_day(seed: u64) -> (List<Vessel>, List<Pickup>) {
  var rng = random.new(seed), vessels = List<Vessel>(), waiting = List<Pickup>()
  for i in 0..rng.between(1, 3) {
    position = kilometres(rng.between(15, 20), rng.below(5))
    vessel = boat("b{i}", rng.between(6, 24), position, 1m * rng.between(40, 150))
    vessels.push(Vessel { ..vessel, trips: if rng.chance(0.2) { 2 } else { 1 } })
  }

  for team in 0..rng.between(2, 8) {
    var positions: List<Point> = [kilometres(rng.between(15, 20), rng.below(5))]
    if rng.chance(0.5) {
      positions.push_unique(kilometres(20, [3, 15, 30, 90][rng.below(4)]))
    }

    for member in 0..rng.between(1, 12) {
      for position in positions { waiting.push(waiting_at("p{team}-{member}", position)) }
    }
  }

  (vessels, waiting)
}

// Whether the boat can make those trips, less any that are empty.
fn can_make(vessel: Vessel, trips: [List<Pickup>]) -> Bool {
  var round = Round(vessel, now)
  for pickups in trips {
    for at, pickup in pickups {
      puts_in = at == 0 and not round.pickups.is_empty()
      if not (if puts_in { round.try_add_trip(pickup) } else { round.try_add(pickup) }) {
        return false
      }
    }
  }

  true
}

// Whether all of those pickups can be put in the boats' trips, at any places.
fn has_room(vessels: [Vessel], routes: [List<List<Pickup>>], pickups: [Pickup]) -> Bool {
  pickup = pickups.first() else return true
  for i, trips in routes {
    for number, one in trips {
      for at in 0..=one.size {
        var longer = copy routes
        longer[i][number].insert(at, pickup)
        if can_make(vessels[i], longer[i]) and has_room(vessels, longer, pickups[1..]) {
          return true
        }
      }
    }
  }

  false
}

test "nobody is named who could have the seats and the time of those who are named anyway" {
  set_time_limit(120s)
  var days_with_calls_for_the_named = 0
  for seed in 0..150 {
    (vessels, waiting) = crowded_day(u64(seed))
    plan = by_search_alone(vessels, waiting)
    named = Set.of(plan.missed.map(pickup => pickup.person))
    routes = plan.rounds.map(round => {
      round.trips.map(one => one.pickups.filter(pickup => not named.has(pickup.person)))
    })

    for person in named {
      theirs = waiting.filter(pickup => pickup.person == person)
      expect (seed, person, has_room(vessels, routes, theirs)) == (seed, person, false)
    }

    if plan.missed.size < waiting.count(pickup => named.has(pickup.person)) {
      days_with_calls_for_the_named += 1
    }
  }

  expect days_with_calls_for_the_named >= 30
}

// Each boat has just the seats for the four teams that it took out, and all day to collect them.
// That share of the teams is in doubt, so they may be aboard, on their turbine or on another.
fn full_day(seed: u64, boats: Int, in_doubt: F64) -> (List<Vessel>, List<Pickup>) {
  var rng = random.new(seed), vessels = List<Vessel>(), waiting = List<Pickup>()
  turbines = List.filled_by(boats * 4, _ => kilometres(rng.between(20, 35), rng.below(16)))
  for b in 0..boats {
    var vessel = boat("b{b}", 12, turbines[b * 4], 15h)
    for team in b * 4..b * 4 + 4 {
      is_in_doubt = rng.chance(in_doubt)
      other =
        turbines[if is_in_doubt and rng.chance(0.7) { rng.below(turbines.size) } else { team }]
      for member in 0..3 {
        person: Name = "p{team}-{member}"
        if is_in_doubt { vessel.aboard.push(person) }
        for position in [turbines[team], other] {
          waiting.push_unique(waiting_at(person, position))
        }
      }
    }

    vessels.push(vessel)
  }

  (vessels, waiting)
}

test "nobody is named because a team in doubt was given seats on two boats" {
  (vessels, waiting) = full_day(1, 10, 0.3)
  expect by_search_alone(vessels, waiting).missed.is_empty()
}

test "if every boat can bring back those whom it took out, nobody is named" {
  for seed in 0..40 {
    (fleet, waiting) = full_day(u64(seed), 3 + seed % 8, F64(seed % 11) / 10.0)

    // This one has seats to spare, but can't get there in time.
    vessels = fleet + [boat("gull", 200, kilometres(0), 10m)]
    expect (seed, count_people(by_search_alone(vessels, waiting).missed)) == (seed, 0)
  }
}

fn first_begin(rounds: [Round]) -> Moment {
  rounds.filter(round => not round.pickups.is_empty()).map(round => round.begin_by()).min()
    else now + 24h * 365
}

// Tries every way to collect everyone, and returns the latest that the first boat could begin.
fn latest_first_begin(rounds: [Round], waiting: [Pickup], from_boat: Size = 0) -> Moment? {
  if waiting.is_empty() { return first_begin(rounds) }
  var begins = List<Moment>()
  for at in from_boat..rounds.size {
    for pickup in waiting {
      var longer = copy rounds
      if not longer[at].try_add(pickup) { continue }
      rest = waiting.filter(other => other != pickup)
      if latest_first_begin(longer, rest, at) is some(begin) { begins.push(begin) }
    }
  }

  begins.max()
}

// The search isn't exhaustive, and it only sends another boat if that saves a good part of a round.
test "on these small days, the first boat begins about as late as any plan allows" {
  var minutes_lost = List<Int>()
  for seed in 0..400 {
    var rng = random.new(u64(seed)), vessels = List<Vessel>(), waiting = List<Pickup>()
    calm = if rng.chance(0.8) { 4h } else { 24h * 14 }
    for i in 0..3 {
      extra = [0m, 0m, 30m, 3h, 44h][rng.below(5)]
      seats = if i == 0 { 5 } else { rng.between(1, 5) }
      vessels.push(boat("b{i}", seats, kilometres(rng.below(20), rng.below(20)), calm + extra))
    }

    for i in 0..5 {
      waiting.push(waiting_at("p{i}", kilometres(rng.below(20), rng.below(20))))
    }

    plan = by_search_alone(vessels, waiting)
    best = latest_first_begin(vessels.map(vessel => Round(vessel, now)), waiting)
      else panic("the first boat could collect them all")
    expect plan.missed.is_empty()
    minutes_lost.push((best - first_begin(plan.rounds)).seconds() / 60)
  }

  expect minutes_lost.sum() <= 3 * minutes_lost.size
  expect minutes_lost.all(minutes => minutes <= 35)
}

test "the deadline of a boat that can take nobody makes no difference" (seed: u64) {
  (vessels, waiting) = tight_day(seed, 3, 6)
  plans = [1m, 2h, 24h * 16].map(time_left => {
    full = Vessel { ..boat("gull", 1, kilometres(0), time_left), aboard: ["cy"] }
    by_search_alone(vessels + [full], waiting).summary()
  })

  expect plans[1] == plans[0] and plans[2] == plans[0]
}

// A boat that's too far away or too full to collect anyone by its deadline.
fn any_useless_boat(waiting: [Pickup], edit rng: random.Rng) -> Vessel {
  loop {
    position = kilometres(-rng.below(400))
    var vessel = boat("gull", [1, 200][rng.below(2)], position, 1m * rng.below(600))
    vessel.abilities.knots = rng.between(1, 20)
    vessel.trips = rng.between(1, 4)
    vessel.aboard = List.filled_by(rng.below(3), n => "q{n}")
    is_useful = waiting.any(pickup => {
      var round = Round(vessel, now)
      round.try_add(pickup) or round.try_add_trip(pickup)
    })

    if not is_useful { return vessel }
  }
}

test "a boat that can collect nobody makes no difference to the other rounds" {
  set_time_limit(120s)
  for seed in 0..40 {
    var rng = random.new(u64(seed))
    (vessels, waiting) = if seed % 2 == 0 {
      day_of_trips(u64(seed), 4, 7)
    } else {
      crowded_day(u64(seed))
    }

    at = rng.below(vessels.size + 1)
    fleet = vessels[..at] + [any_useless_boat(waiting, edit rng)] + vessels[at..]
    earlier = if rng.chance(0.5) { by_search_alone(vessels, waiting) } else { Plan {} }
    others =
      by_search_alone(fleet, waiting, earlier).rounds.filter(round => round.vessel.name != "gull")
    expect (seed, Plan { rounds: others }.summary())
      == (seed, Plan { rounds: by_search_alone(vessels, waiting, earlier).rounds }.summary())
  }
}

// Auk can stay out two hours longer. It can reach only ann, or has time for just a few of the rest.
test "a boat's seats don't make the others begin earlier, if it hasn't the time to fill them" {
  var vessels = List<Vessel>(), waiting = List<Pickup>()
  for i in 0..4 {
    vessels.push(boat("b{i}", 24, kilometres(102, 4 * i), 3h))
    for j in 0..6 {
      waiting.push(waiting_at("p{i}-{j}", kilometres(100 + j / 2, 4 * i)))
    }
  }

  var auk = boat("auk", 200, kilometres(0), 5h)
  auk.abilities.knots = each(10, 12, 14, 16)
  before = first_begin(by_search_alone(vessels, waiting).rounds)
  plan = by_search_alone(vessels + [auk], waiting + [waiting_at("ann", kilometres(1))])
  expect plan.missed.is_empty() and first_begin(plan.rounds[..4]) >= before
}

test "a plan is rearranged for a real gain, and not for a small one" {
  waiting = [waiting_at("ann", kilometres(10))]
  osprey = boat("osprey", 12, kilometres(0), 5h)
  first = by_search_alone([osprey], waiting)
  expect by_search_alone([osprey, boat("tern", 12, kilometres(1), 5h)], waiting, first).summary()
    == "ann /  / missed"
  expect by_search_alone([osprey, boat("tern", 12, kilometres(9), 5h)], waiting, first).summary()
    == " / ann / missed"
}

test "a boat that drops out hands its pickups on" {
  waiting = [waiting_at("ann", kilometres(1))]
  boats = [boat("osprey", 12, kilometres(0), 5h), boat("tern", 12, kilometres(20), 5h)]
  expect by_search_alone(boats[1..], waiting, by_search_alone(boats, waiting)).summary()
    == "ann / missed"
}

test "while boats follow the plan, the number who are named never grows" {
  for seed in 0..20 {
    (start, everyone) = tight_day(u64(seed), 6, 16)
    var vessels = start, waiting = everyone, plan = by_search_alone(vessels, waiting)
    while plan.rounds.find_where(round => not round.pickups.is_empty()) is some(i) {
      // The boat makes its first stop, which uses up some of its time.
      stop =
        plan.rounds[i].pickups.chunks_by(pickup => pickup.turbine[..]).first() else panic("no stop")
      var done = Trip(vessels[i])
      for pickup in stop { expect done.try_add(pickup, vessels[i].seconds_left(now)) }
      vessels[i].aboard = done.manifest
      vessels[i].position = stop[0].position
      vessels[i].deadline -= 1s * done.seconds
      waiting.retain(pickup => not stop.has(pickup))

      next = by_search_alone(vessels, waiting, plan)
      expect count_people(next.missed) <= count_people(plan.missed)
      plan = next
    }
  }
}

// ## Several trips

fn Plan.unloads(self) -> Int { @rounds.sum(round => round.trips.size - 1) }

// A day with few seats, and time for some calls at port. A boat may have more people than seats.
fn day_of_trips(seed: u64, boats: Int, pickups: Int) -> (List<Vessel>, List<Pickup>) {
  var rng = random.new(seed), vessels = List<Vessel>(), waiting = List<Pickup>()
  for i in 0..boats {
    position = if rng.chance(0.3) {
      kilometres(0)
    } else {
      kilometres(rng.below(20), rng.below(20))
    }

    var vessel = boat("b{i}", rng.between(1, 3), position, 1m * rng.between(40, 300))
    vessel.abilities.knots = rng.between(12, 28)
    vessel.trips = rng.between(1, 4)
    if rng.chance(0.5) {
      vessel.aboard = List.filled_by(rng.between(1, 3), n => "p{3 * i + n}")
    }

    vessels.push(vessel)
  }

  for i in 0..pickups {
    person = if rng.chance(0.2) { rng.below(i + 1) } else { i }
    position = kilometres(5 * rng.between(1, 4), 5 * rng.below(3))
    waiting.push_unique(waiting_at("p{person}", position))
  }

  (vessels, waiting)
}

test "the rounds accept every trip that's proposed, and nobody is sought twice" (seed: u64) {
  (vessels, waiting) = day_of_trips(seed, 3, 10)
  dropped = if each(false, true) { any_drops(seed, vessels, waiting) } else { [] }
  plan = make(vessels, waiting, now, Plan {}, dropped)
  expect plan.rounds.map(round => round.trips.map(one => one.pickups))
    == routing.propose(vessels, waiting, now, [], plain_rounds(vessels, dropped))
      .map(trips => trips.map(calls => calls.map(call => waiting[call])))
  expect plan.rounds.sum(round => round.pickups.size) + plan.missed.size == waiting.size
}

test "the search names no more people than the plain rounds do" (seed: u64) {
  (vessels, waiting) = day_of_trips(seed, 4, 16)
  plain = plain_rounds(vessels, any_drops(seed, vessels, waiting))
  made = routing.propose(vessels, waiting, now, [], plain).join([]).join([])
  expect count_people(waiting.filter(pickup => not made.any(call => waiting[call] == pickup)))
    <= count_people(missed_by(plain, waiting))
}

test "raising a boat's trips never names more, and adds an unload only to name fewer" {
  set_time_limit(120s)
  for seed in 0..12 {
    (fleet, waiting) = day_of_trips(u64(seed), 4, 24)
    var vessels = fleet.map(vessel => Vessel { ..vessel, trips: 1 })
    one_trip_each = by_search_alone(vessels, waiting)
    var plan = copy one_trip_each
    for step in 0..12 {
      vessels[step % 4].trips += 1
      next = by_search_alone(vessels, waiting, plan)
      expect (count_people(next.missed), next.unloads())
        <= (count_people(plan.missed), plan.unloads())
      plan = next
    }

    // After a restart there's no earlier plan to keep to.
    expect count_people(by_search_alone(fleet, waiting).missed)
      <= count_people(one_trip_each.missed)
  }
}

test "if one trip each collects everyone, allowing more changes nothing" {
  for seed in 0..10 {
    (vessels, waiting) = full_day(u64(seed), 3, 0.3)
    plan = by_search_alone(vessels.map(vessel => Vessel { ..vessel, trips: 4 }), waiting)
    expect plan.unloads() == 0 and plan.summary() == by_search_alone(vessels, waiting).summary()
  }
}

test "a boat doesn't put in just to call for someone who is named anyway" {
  osprey = Vessel { ..boat("osprey", 1, kilometres(0), 5h), trips: 2 }
  near = [waiting_at("ann", kilometres(1)), waiting_at("bob", kilometres(2))]
  expect by_search_alone([osprey], near).unloads() == 1
  expect by_search_alone([osprey], near + [waiting_at("bob", kilometres(900))]).summary()
    == "ann / missed bob bob"
}

test "a boat doesn't leave a turbine with an empty seat, only to come back for someone" {
  seats = each(2..=5)
  people = each(seats + 1..4 * seats)
  osprey = Vessel { ..boat("osprey", seats, kilometres(20), 9h), trips: 4 }
  waiting = List.filled_by(people, i => waiting_at("p{i}", kilometres(20)))
  expect by_search_alone([osprey], waiting).rounds[0].trips.map(one => one.pickups.size)
    == waiting.chunks(seats).map(load => load.size)
}

test "a boat in port unloads before it goes out, if there's no time to come back" {
  osprey = Vessel { ..boat("osprey", 2, kilometres(0), 90m), aboard: ["cy"], trips: 2 }
  plan = by_search_alone([osprey], ["ann", "bob"].map(name => waiting_at(name, kilometres(30))))
  expect plan.rounds[0].trips.map(one => one.pickups.size) == [0, 2]
}

// A round as README.md describes it, which shares no code with Round or the search. `made` has a
// bit for each pickup.
type Voyage { made: Int = 0, aboard: List<Name>, at: Point, unloads: Int = 0, seconds: Int = 0 }

// Tries every way to go on, and keeps the fewest unloads and then seconds for each set of pickups.
fn Voyage.explore(self, vessel: Vessel, waiting: [Pickup], edit best: Map<Int, (Int, Int)>) {
  if best.get(@made) is not some(known) or (@unloads, @seconds) < known {
    best[@made] = (@unloads, @seconds)
  }

  for i, pickup in waiting {
    if @made & (1 << i) != 0 { continue }
    for puts_in in [false, true] {
      if puts_in and (@aboard.is_empty() or @unloads + 1 == vessel.trips) { continue }
      var next = copy self
      if puts_in {
        next.sail_to(site.port_position, vessel, 10 * 60)
        next.aboard.clear()
        next.unloads += 1
      }

      if @made == 0 or next.at != pickup.position { next.sail_to(pickup.position, vessel, 5 * 60) }
      next.seconds += 2 * 60
      next.aboard.push_unique(pickup.person)
      next.made |= 1 << i
      if next.aboard.size <= vessel.abilities.seats and now + 1s * next.seconds <= vessel.deadline {
        next.explore(vessel, waiting, edit best)
      }
    }
  }
}

fn Voyage.sail_to(edit self, position: Point, vessel: Vessel, seconds_there: Int) {
  @seconds += site.sailing_seconds(@at, position, vessel.abilities.knots) + seconds_there
  @at = position
}

// How many are named, the unloads, the pickups that are missed, and how early the first boat
// begins.
type Outcome = (Int, Int, Int, Duration)

fn Plan.outcome(self) -> Outcome {
  (count_people(@missed), @unloads(), @missed.size, now - first_begin(@rounds))
}

fn best_outcome(vessels: [Vessel], waiting: [Pickup]) -> Outcome {
  var fleet: List<(Int, Int, Moment)> = [(0, 0, first_begin([]))]
  for vessel in vessels {
    var best = Map<Int, (Int, Int)>()
    Voyage { aboard: vessel.aboard, at: vessel.position }.explore(vessel, waiting, edit best)
    fleet = fleet.flat_map(((so_far, unloads, begin)) => best.filter_map((made, cost) => {
      if made & so_far != 0 { return none }
      own_begin = if made == 0 { begin } else { vessel.deadline - 1s * cost.1 - 15m }
      (so_far | made, unloads + cost.0, min(begin, own_begin))
    }))
  }

  outcomes: List<Outcome> = fleet.map(((made, unloads, begin)) => {
    var missed = List<Pickup>()
    for i, pickup in waiting {
      if made & (1 << i) == 0 { missed.push(pickup) }
    }

    (count_people(missed), unloads, missed.size, now - begin)
  })

  outcomes.min() else panic("the boats could all stay idle")
}

test "on these small days, no plan names fewer or unloads less, and few begin much later" {
  set_time_limit(120s)
  knows_drops = each(false, true)
  var minutes_lost = List<Int>(), days_with_unloads = 0
  for seed in 0..300 {
    (vessels, waiting) = day_of_trips(u64(seed), 1 + seed % 3, 7)
    dropped = if knows_drops { any_drops(u64(seed), vessels, waiting) } else { [] }
    best = best_outcome(vessels, waiting)
    found = make(vessels, waiting, now, Plan {}, dropped).outcome()
    expect (seed, found.0, found.1, found.2) == (seed, best.0, best.1, best.2)
    expect found.3 >= best.3
    minutes_lost.push((found.3 - best.3).seconds() / 60)
    if best.1 > 0 { days_with_unloads += 1 }
  }

  expect days_with_unloads >= 150
  expect minutes_lost.sum() <= 2 * minutes_lost.size
  expect minutes_lost.all(minutes => minutes <= 35)
}

// Each boat could bring back its own teams of three in up to four full trips, with that much time
// to spare. That share of the teams may also be on another turbine. Returns those trips' unloads
// too.
fn day_of_full_trips(
  seed: u64,
  boats: Int,
  spare: Duration,
  in_doubt: F64,
) -> (List<Vessel>, List<Pickup>, Int) {
  var rng = random.new(seed), vessels = List<Vessel>(), waiting = List<Pickup>(), unloads = 0
  for b in 0..boats {
    var vessel = boat("b{b}", 12, kilometres(rng.between(20, 35), rng.below(16)), 0s)
    vessel.trips = 4
    var voyage = Voyage { aboard: [], at: vessel.position }
    for team in 0..4 * rng.between(1, 3) {
      if team > 0 and team % 4 == 0 {
        voyage.sail_to(site.port_position, vessel, 10 * 60)
        unloads += 1
      }

      for _ in 0..if rng.chance(in_doubt) { 2 } else { 1 } {
        position = kilometres(rng.between(20, 35), rng.below(16))
        voyage.sail_to(position, vessel, (5 + 3 * 2) * 60)
        for member in 0..3 {
          waiting.push_unique(waiting_at("p{b}-{team}-{member}", position))
        }
      }
    }

    vessels.push(Vessel { ..vessel, deadline: now + 1s * voyage.seconds + spare })
  }

  (vessels, waiting, unloads)
}

test "if every boat can bring back its own teams in full trips, nobody is named" {
  set_time_limit(120s)
  for seed in 0..24 {
    (spare, in_doubt) = [(15m, 0.0), (15m, 0.3), (10h, 1.0)][seed % 3]
    (vessels, waiting, unloads) = day_of_full_trips(u64(seed), 2 + seed % 8, spare, in_doubt)
    plan = by_search_alone(vessels, waiting)
    expect (seed, plan.missed.size) == (seed, 0)

    // The seats are just enough, and it's hardest to fill every one when time is short too.
    allowed = if spare == 15m and in_doubt > 0.0 { 1 } else { 0 }
    expect unloads <= plan.unloads() <= unloads + allowed
  }
}

// A crew that sets off when it's told to, and keeps to its round.
type Crew { vessel: Vessel, trips: List<List<Pickup>>, clock: Moment }

// Sails there and works for that long. Returns false if that isn't over by `until`.
fn Crew.call_at(edit self, to: Point, work: Duration, until: Moment) -> Bool {
  from = @vessel.position
  passage = site.sailing_seconds(from, to, @vessel.abilities.knots)
  sailed = (until - @clock).seconds().clamp(0, passage)
  if passage > 0 {
    @vessel.position = Point {
      east: from.east + (to.east - from.east) * sailed / passage,
      north: from.north + (to.north - from.north) * sailed / passage,
    }
  }

  @clock += 1s * passage + work
  @clock <= until
}

// How far the crew has got by then, and what it has left to do.
fn followed(round: Round, until: Moment) -> Crew {
  trips = round.trips.map(one => one.pickups)
  var crew = Crew { vessel: round.vessel, trips, clock: round.begin_by().round_down(1m) }
  for number, pickups in trips {
    if number > 0 {
      if not crew.call_at(site.port_position, 10m, until) { break }
      crew.vessel.aboard.clear()
      _ = crew.trips.remove(0)
    }

    for stop in pickups.chunks_by(pickup => pickup.turbine[..]) {
      is_done = crew.call_at(stop[0].position, 5m + 2m * stop.size, until)

      // For the last two minutes, only one side has reported that they're aboard.
      if crew.clock - 2m <= until { crew.vessel.aboard.extend(stop.map(pickup => pickup.person)) }
      if not is_done { return crew }
      crew.trips[0].remove_range(0, stop.size)
    }
  }

  crew
}

// Three boats of twelve seats, and teams of three that are about an hour from port.
fn day_far_out(seed: u64, trips: site.Trips, teams: Int) -> (List<Vessel>, List<Pickup>) {
  var rng = random.new(seed), waiting = List<Pickup>()
  for team in 0..teams {
    position = Point { east: rng.between(35_000, 40_000), north: rng.below(5_000) }
    for member in 0..3 { waiting.push(waiting_at("p{team}-{member}", position)) }
  }

  (List.filled_by(3, b => Vessel { ..boat("b{b}", 12, kilometres(35), 10h), trips }), waiting)
}

test "while crews follow their rounds, the plan stays as it was through every landing" {
  set_time_limit(120s)
  (trips, teams) = each((2, 15), (3, 21), (4, 27))
  (vessels, waiting) = day_far_out(1, site.Trips(trips), teams)
  all_dropped = if each(false, true) { any_drops(1, vessels, waiting) } else { [] }
  first = make(vessels, waiting, now, Plan {}, all_dropped)
  expect first.missed.is_empty() and first.unloads() == (teams * 3 - 36).ceil_div(12)

  var plan = copy first, clock = first_begin(first.rounds) - 10m
  while clock < now + 10h {
    crews = first.rounds.map(round => followed(round, clock))
    left = waiting.filter(pickup => crews.any(crew => crew.trips.any(one => one.has(pickup))))
    dropped = all_dropped.filter(one => left.has(one.pickup))
    plan = make(crews.map(crew => crew.vessel), left, clock, plan, dropped)
    expect plan.rounds.map(round => round.trips.map(one => one.pickups))
      == crews.map(crew => crew.trips)
    clock += 4m
  }

  expect plan.rounds.all(round => round.pickups.is_empty())
}

test "a round that's under way is given up for a large gain, or when the fleet changes" {
  waiting = [waiting_at("ann", kilometres(30))]
  osprey = Vessel { ..boat("osprey", 12, kilometres(0), 1h), trips: 2 }
  tern_at = [0, 10, 29].map(east => boat("tern", 12, kilometres(east), 1h))
  alone = by_search_alone([osprey], waiting)
  first = by_search_alone([osprey, tern_at[0]], waiting, alone)
  expect by_search_alone([osprey, tern_at[1]], waiting, first).summary() == "ann /  / missed"
  expect by_search_alone([osprey, tern_at[2]], waiting, first).summary() == " / ann / missed"
  expect by_search_alone([osprey, tern_at[1]], waiting, alone).summary() == " / ann / missed"
}
