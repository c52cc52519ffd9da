import random
import ./name { Name }
import ./site { Abilities, Point }
import ./trip { Trip }

const now = Moment.epoch()

fn kilometres(east: Int, north: Int = 0) -> Point {
  Point { east: east * 1_000, north: north * 1_000 }
}

fn boat(name: Name, seats: site.Seats, position: Point, time_left: Duration) -> Vessel {
  abilities = Abilities { seats, knots: 20, max_wave: 1.5 }
  Vessel { name, abilities, position, aboard: [], deadline: now + time_left }
}

fn waiting_at(person: Name, position: Point) -> Pickup {
  Pickup { person, turbine: "t{position.east}-{position.north}", position }
}

// Who each boat collects in order, and then who is missed, as in "ann bob / cy / missed dee".
fn Plan.summary(self) -> Text {
  names = @rounds.map(round => round.pickups().map(pickup => pickup.person).join(" "))
  "{names.join(" / ")} / missed {@missed.map(pickup => pickup.person).join(" ")}".trim_end()
}

test "a boat takes the turbines in a short order" {
  waiting = [
    waiting_at("cy", kilometres(9)),
    waiting_at("ann", kilometres(1)),
    waiting_at("bob", kilometres(5)),
  ]
  expect make([boat("osprey", 12, kilometres(0), 5h)], waiting, now).summary()
    == "ann bob cy / missed"
}

test "each boat collects those who are near it" {
  boats = [boat("osprey", 12, kilometres(0), 5h), boat("tern", 12, kilometres(20), 5h)]
  waiting = [waiting_at("ann", kilometres(19)), waiting_at("bob", kilometres(1))]
  expect make(boats, waiting, now).summary() == "bob / ann / missed"
}

test "people stay at work if a boat that can stay out longer has room" {
  boats = [boat("tern", 12, kilometres(1), 1h), boat("osprey", 12, kilometres(20), 5h)]
  expect make(boats, [waiting_at("ann", kilometres(1))], now).summary() == " / ann / missed"
}

test "two boats share the work, even if a third that's full can stay out for days" {
  boats: List<Vessel> = [
    boat("osprey", 12, kilometres(0), 100m),
    boat("tern", 12, kilometres(20), 100m),
  ]
  gull = Vessel { ..boat("gull", 1, kilometres(0), 48h), aboard: ["cy"] }
  waiting = [waiting_at("ann", kilometres(-10)), waiting_at("bob", kilometres(30))]
  expect make(boats, waiting, now).summary() == "ann / bob / missed"
  expect make(boats + [gull], waiting, now).summary() == "ann / bob /  / missed"
}

test "whoever has no seat, is too far away or has no boat is missed" {
  waiting = [waiting_at("ann", kilometres(1)), waiting_at("bob", kilometres(40))]
  expect make([boat("osprey", 1, kilometres(0), 5h)], waiting, now).summary() == "ann / missed bob"
  expect make([boat("osprey", 9, kilometres(0), 1h)], waiting, now).summary() == "ann / missed bob"
  expect make([], waiting, now).summary() == " / missed ann bob"
}

// A day on which seats and time are both short. Some people may be aboard, or on two turbines.
fn tight_day(seed: u64, boats: Int, pickups: Int) -> (List<Vessel>, List<Pickup>) {
  var rng = random.new(seed), vessels = List<Vessel>(), waiting = List<Pickup>()
  for i in 0..boats {
    position = kilometres(rng.below(20), rng.below(20))
    vessel = boat("b{i}", rng.between(1, 4), position, 1m * rng.between(20, 90))
    vessels.push(Vessel { ..vessel, aboard: if rng.chance(0.3) { ["p{i}"] } else { [] } })
  }

  for i in 0..pickups {
    person = if rng.chance(0.2) { 0 } else { i }
    waiting.push_unique(waiting_at("p{person}", kilometres(5 * rng.below(4), 5 * rng.below(4))))
  }

  (vessels, waiting)
}

test "the rounds accept all that's proposed, once, and have no room for what's missed" (seed: u64) {
  (vessels, waiting) = tight_day(seed, 3, 10)
  plan = make(vessels, waiting, now)
  proposed = routing.propose(vessels, waiting, now, [])
  expect plan.rounds.map(round => round.pickups().size)
    == proposed.map(trips => trips.sum(calls => calls.size))
  expect plan.rounds.sum(round => round.pickups().size) + plan.missed.size == waiting.size
  for pickup in plan.missed {
    for round in plan.rounds {
      var longer = copy round
      expect not longer.try_add(pickup)
    }
  }
}

test "the nearest boat is left for the person whom only it can reach" {
  boats = [boat("osprey", 1, kilometres(10), 30m), boat("tern", 1, kilometres(0), 30m)]
  waiting = [waiting_at("ann", kilometres(11)), waiting_at("bob", kilometres(20))]
  expect make(boats, waiting, now).summary() == "bob / ann / missed"
}

fn count_people(pickups: [Pickup]) -> Size { Set.of(pickups.map(pickup => pickup.person)).size }

// Tries every way to extend the first round, and then the others.
fn fewest_named(rounds: [Round], waiting: [Pickup]) -> Size {
  first = rounds.first() else return count_people(waiting)
  var fewest = fewest_named(rounds[1..], waiting)
  for pickup in waiting {
    var longer = copy rounds
    if fewest > 0 and longer[0].try_add(pickup) {
      fewest = min(fewest, fewest_named(longer, waiting.filter(other => other != pickup)))
    }
  }

  fewest
}

test "on these small tight days, no plan at all would name fewer people" {
  var tight_days = 0
  for seed in 0..200 {
    (vessels, waiting) = tight_day(u64(seed), 3, 6)
    fewest = fewest_named(vessels.map(vessel => Round(vessel, now)), waiting)
    expect (seed, count_people(make(vessels, waiting, now).missed)) == (seed, fewest)
    if fewest > 0 { tight_days += 1 }
  }

  expect 50 <= tight_days <= 150
}

// Each boat has just the seats for the four teams that it took out, and all day to collect them.
// That share of the teams is in doubt, so they may be aboard, on their turbine or on another.
fn full_day(seed: u64, boats: Int, in_doubt: F64) -> (List<Vessel>, List<Pickup>) {
  var rng = random.new(seed), vessels = List<Vessel>(), waiting = List<Pickup>()
  turbines = List.filled_by(boats * 4, _ => kilometres(rng.between(20, 35), rng.below(16)))
  for b in 0..boats {
    var vessel = boat("b{b}", 12, turbines[b * 4], 15h)
    for team in b * 4..b * 4 + 4 {
      is_in_doubt = rng.chance(in_doubt)
      other =
        turbines[if is_in_doubt and rng.chance(0.7) { rng.below(turbines.size) } else { team }]
      for member in 0..3 {
        person: Name = "p{team}-{member}"
        if is_in_doubt { vessel.aboard.push(person) }
        for position in [turbines[team], other] {
          waiting.push_unique(waiting_at(person, position))
        }
      }
    }

    vessels.push(vessel)
  }

  (vessels, waiting)
}

test "nobody is named because a team in doubt was given seats on two boats" {
  (vessels, waiting) = full_day(1, 10, 0.3)
  expect make(vessels, waiting, now).missed.is_empty()
}

test "if every boat can bring back those whom it took out, nobody is named" {
  for seed in 0..40 {
    (fleet, waiting) = full_day(u64(seed), 3 + seed % 8, F64(seed % 11) / 10.0)

    // This one has seats to spare, but can't get there in time.
    vessels = fleet + [boat("gull", 200, kilometres(0), 10m)]
    expect (seed, count_people(make(vessels, waiting, now).missed)) == (seed, 0)
  }
}

fn first_begin(rounds: [Round]) -> Moment {
  rounds.filter(round => not round.is_idle()).map(round => round.begin_by()).min()
    else now + 24h * 365
}

// Tries every way to collect everyone, and returns the latest that the first boat could begin.
fn latest_first_begin(rounds: [Round], waiting: [Pickup], from_boat: Size = 0) -> Moment? {
  if waiting.is_empty() { return first_begin(rounds) }
  var begins = List<Moment>()
  for at in from_boat..rounds.size {
    for pickup in waiting {
      var longer = copy rounds
      if not longer[at].try_add(pickup) { continue }
      rest = waiting.filter(other => other != pickup)
      if latest_first_begin(longer, rest, at) is some(begin) { begins.push(begin) }
    }
  }

  begins.max()
}

// The search isn't exhaustive, and it only sends another boat if that saves a good part of a round.
test "on these small days, the first boat begins about as late as any plan allows" {
  var minutes_lost = List<Int>()
  for seed in 0..400 {
    var rng = random.new(u64(seed)), vessels = List<Vessel>(), waiting = List<Pickup>()
    calm = if rng.chance(0.8) { 4h } else { 24h * 14 }
    for i in 0..3 {
      extra = [0m, 0m, 30m, 3h, 44h][rng.below(5)]
      seats = if i == 0 { 5 } else { rng.between(1, 5) }
      vessels.push(boat("b{i}", seats, kilometres(rng.below(20), rng.below(20)), calm + extra))
    }

    for i in 0..5 {
      waiting.push(waiting_at("p{i}", kilometres(rng.below(20), rng.below(20))))
    }

    plan = make(vessels, waiting, now)
    best = latest_first_begin(vessels.map(vessel => Round(vessel, now)), waiting)
      else panic("the first boat could collect them all")
    expect plan.missed.is_empty()
    minutes_lost.push((best - first_begin(plan.rounds)).seconds() / 60)
  }

  expect minutes_lost.sum() <= 3 * minutes_lost.size
  expect minutes_lost.all(minutes => minutes <= 35)
}

test "the deadline of a boat that can take nobody makes no difference" (seed: u64) {
  (vessels, waiting) = tight_day(seed, 3, 6)
  plans = [1m, 2h, 24h * 16].map(time_left => {
    full = Vessel { ..boat("gull", 1, kilometres(0), time_left), aboard: ["cy"] }
    make(vessels + [full], waiting, now).summary()
  })

  expect plans[1] == plans[0] and plans[2] == plans[0]
}

test "a plan is rearranged for a real gain, and not for a small one" {
  waiting = [waiting_at("ann", kilometres(10))]
  osprey = boat("osprey", 12, kilometres(0), 5h)
  first = make([osprey], waiting, now)
  expect make([osprey, boat("tern", 12, kilometres(1), 5h)], waiting, now, first).summary()
    == "ann /  / missed"
  expect make([osprey, boat("tern", 12, kilometres(9), 5h)], waiting, now, first).summary()
    == " / ann / missed"
}

test "a boat that drops out hands its pickups on" {
  waiting = [waiting_at("ann", kilometres(1))]
  boats = [boat("osprey", 12, kilometres(0), 5h), boat("tern", 12, kilometres(20), 5h)]
  expect make(boats[1..], waiting, now, make(boats, waiting, now)).summary() == "ann / missed"
}

test "while boats follow the plan, the number who are named never grows" {
  for seed in 0..20 {
    (start, everyone) = tight_day(u64(seed), 6, 16)
    var vessels = start, waiting = everyone, plan = make(vessels, waiting, now)
    while plan.rounds.find_where(round => not round.is_idle()) is some(i) {
      // The boat makes its first stop, which uses up some of its time.
      stop = plan.rounds[i].pickups().chunks_by(pickup => pickup.turbine[..]).first()
        else panic("no stop")
      var done = Trip(vessels[i])
      for pickup in stop { expect done.try_add(pickup, vessels[i].seconds_left(now)) }
      vessels[i].aboard = done.manifest
      vessels[i].position = stop[0].position
      vessels[i].deadline -= 1s * done.seconds
      waiting.retain(pickup => not stop.has(pickup))

      next = make(vessels, waiting, now, plan)
      expect count_people(next.missed) <= count_people(plan.missed)
      plan = next
    }
  }
}
