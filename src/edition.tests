// These tests read a board as a screen would, knowing only its text and the site.
import random
import time
import ./forecast { Forecast, Period }
import ./site { Abilities, Boat, Place, Point }
import ./trail { Report, Reporter, Trail }

const noon = Moment.from_seconds(1_799_323_200)  // on 2027-01-07
const turbine_names: List<Name> = ["t1", "t2", "t3"]
const boat_names: List<Name> = ["osprey", "tern", "gull"]

fn any_point(edit rng: random.Rng) -> Point {
  Point { east: rng.below(15_000), north: rng.below(15_000) }
}

// Up to three transfers, each of which one side or both report. They needn't follow on.
fn any_trail(edit rng: random.Rng) -> Trail {
  var trail = Trail()
  for step in 0..rng.below(4) {
    boat = boat_names[rng.below(3)]
    other: Place = if rng.chance(0.2) { :port } else { :turbine(turbine_names[rng.below(3)]) }
    (from, to) = if rng.chance(0.7) { (Place.boat(boat), other) } else { (other, Place.boat(boat)) }
    for by in [Reporter.skipper(boat), :leader("kim")] {
      if rng.chance(0.8) {
        trail.add(Report { by, at: noon - 1h * (4 - step), from, to })
      }
    }
  }

  trail
}

// Seats and time are both short. The waves pass 1 m, then 2 m, and then the forecast runs out.
fn tight_site(seed: u64) -> Situation {
  var rng = random.new(seed), turbines = Map<Name, Point>(), boats = Map<Name, Boat>()
  for name in turbine_names { turbines[name] = any_point(edit rng) }
  for name in boat_names {
    max_wave: site.WaveHeight = if rng.chance(0.5) { 1 } else { 2 }
    boats[name] = Boat {
      abilities: Abilities { seats: rng.between(1, 5), knots: rng.between(10, 30), max_wave },
      is_in_service: rng.chance(0.8),
      position: any_point(edit rng),
    }
  }

  var roster = List<Person>()
  for i in 0..7 {
    roster.push(Person { name: "p{i}", trail: any_trail(edit rng) })
  }

  rise = noon + 1s * rng.below(5_000)
  periods: List<Period> = [
    Period { height: 1, until: rise },
    Period { height: 2, until: rise + 30m },
  ]
  Situation { roster, turbines, boats, forecast: Forecast { periods } }
}

// The same with fewer seats and more time, and up to four trips for each boat.
fn site_with_trips(seed: u64) -> Situation {
  var situation = tight_site(seed), rng = random.new(seed)
  for _, edit boat in situation.boats {
    boat.abilities.seats = rng.between(1, 2)
    boat.trips = rng.between(1, 4)
  }

  for edit period in situation.forecast.periods { period.until += 1h }
  situation
}

fn board_text(situation: Situation) -> Text { Edition.make(situation, noon, Plan {}, 1, 0).0.text }

// The words that follow `start`, on each line that begins with it.
fn rows(text: Str, start: Str) -> List<List<Text>> {
  text.lines()
    .filter_map(line => (try line.strip_prefix("{start} ")).words().map(word => Text(word)))
}

// Who is listed at that place.
fn listed_at(text: Str, place: Str) -> List<Text> {
  rows(text, "PERSON").filter(row => row[2..].any(word => word == place)).map(row => row[0])
}

test "the count adds up the people, and each who may be on a turbine is sought once" (seed: u64) {
  text = board_text(if each(false, true) { site_with_trips(seed) } else { tight_site(seed) })
  people = rows(text, "PERSON")
  confirmed = people.filter(row => row[1] == "confirmed")
  on_turbines = confirmed.count(row => turbine_names.any(name => name == row[2]))
  expect text.lines()[1]
    == "COUNT {people.size} aboard {confirmed.size - on_turbines} on-turbines {on_turbines}"
      + " unconfirmed {people.size - confirmed.size}"

  for turbine in turbine_names {
    named = rows(text, "AT-RISK").filter(row => row[1] == turbine).map(row => row[0])
    fetched = rows(text, "STOP").filter(row => row[1] == turbine).flat_map(row => copy row[2..])
    expect (named + fetched).sorted() == listed_at(text, turbine)
  }
}

fn passage_seconds(from: Point, to: Point, boat: Boat) -> F64 {
  metres = (F64(to.east - from.east).powi(2) + F64(to.north - from.north).powi(2)).sqrt()
  metres / 1_852.0 / F64(boat.abilities.knots) * 3_600.0
}

// Expects the time to leave the margin for what's left of the round, which takes that long.
fn expect_leaves_margin(written: Str, seconds: F64, passages: Int, deadline: Moment) {
  at = if written == "now" { noon } else { time.parse(written) else panic("that's a time") }
  spare = (deadline - at).float_seconds() - seconds

  // The margin is 15 minutes. Rounding adds up to a minute, and for each passage a second and the
  // time to sail a metre.
  expect (if written == "now" { 0.0 } else { 900.0 }) <= spare < 960.0 + 1.2 * F64(passages)
}

// Does as the boat's lines say, and returns how many times it put in.
fn expect_sound_round(text: Str, name: Name, boat: Boat, situation: Situation) -> Int {
  lines = text.lines()
    .map(line => line.words().map(word => Text(word)))
    .filter(words => words.size > 2 and words[1] == name)
  expect rows(text, "BOAT {name}") is [line] and line == lines[0][2..]
  if not boat.is_in_service {
    expect lines == [["BOAT", name, "out-of-service"]]
    return 0
  }

  deadline = situation.forecast.periods[if boat.abilities.max_wave == 1 { 0 } else { 1 }].until
  expect time.parse(lines[0][5]) == deadline
  expect lines[0][7] == "{listed_at(text, name).size}/{boat.abilities.seats}"
  expect lines[0][10..].join(" ") == if boat.trips > 1 { "trips {boat.trips}" } else { "" }
  expect (lines[0][3] == "none") == (lines.size == 1)
  if lines.size == 1 { return 0 }
  expect lines[lines.size - 1][0] == "STOP"

  var aboard = Set.of(listed_at(text, name)), position = boat.position, seconds = 0.0
  var departures: List<(Text, F64)> = [(lines[0][3], 0.0)]
  for words in lines[1..] {
    next = if words[0] == "UNLOAD" {
      site.port_position
    } else {
      situation.turbines.get(words[2]) else panic("a stop is at a turbine")
    }

    seconds += passage_seconds(position, next, boat)
    position = next
    if words[0] == "UNLOAD" {
      expect not aboard.is_empty() and words[4..] == aboard.keys().sorted()
      aboard = Set()
      seconds += 600.0
      departures.push((words[3], seconds))
    } else {
      aboard.extend(words[3..])
      expect aboard.size <= boat.abilities.seats
      seconds += 300.0 + 120.0 * F64(words.size - 3)
    }
  }

  for (written, elapsed) in departures {
    expect_leaves_margin(written, seconds - elapsed, lines.size - 1, deadline)
  }

  expect departures.size <= boat.trips
  departures.size - 1
}

test "a boat that does as its lines say isn't overfull, late or needlessly early" (seed: u64) {
  situation = tight_site(seed)
  text = board_text(situation)
  for name, boat in situation.boats { expect expect_sound_round(text, name, boat, situation) == 0 }
}

test "a boat that puts in when its lines say isn't overfull, late or needlessly early" {
  var unloads = 0
  for seed in 0..300 {
    situation = site_with_trips(u64(seed))
    text = board_text(situation)
    for name, boat in situation.boats { unloads += expect_sound_round(text, name, boat, situation) }
  }

  expect unloads >= 150
}

// ## Going back

// How long a boat takes to make those stops, in that order.
fn seconds_for(stops: [List<Text>], boat: Boat, situation: Situation) -> F64 {
  var seconds = 0.0, position = boat.position
  for stop in stops {
    next = situation.turbines.get(stop[0]) else panic("a stop is at a turbine")
    seconds += passage_seconds(position, next, boat)
    seconds += 300.0 + 120.0 * F64(stop.size - 1)
    position = next
  }

  seconds
}

// A boat that has dropped its teams, and the seconds that it needs to go back for them, latest drop
// first. It has just the seats, and puts in after every four teams.
type Morning { boat: Boat, seconds: F64 }

fn any_morning(name: Name, edit situation: Situation, edit rng: random.Rng) -> Morning {
  (trips, team_size) = (if rng.chance(0.2) { 2 } else { 1 }, rng.between(1, 3))
  abilities = Abilities { seats: 4 * team_size, knots: rng.between(15, 25), max_wave: 0 }
  var boat = Boat { abilities, position: any_point(edit rng), trips }
  var stops = List<List<Text>>()
  for team in 0..4 * trips {
    if rng.chance(0.8) or situation.turbines.is_empty() {
      situation.turbines["{name}-t{team}"] = any_point(edit rng)
    }

    turbines = situation.turbines.keys()
    turbine = turbines[turbines.size - 1]
    if stops.last() is not some(last) or last[0] != turbine or team == 4 { stops.push([turbine]) }

    // Kim's clock may be wrong. With one trip, a seat that's kept for a doubt is theirs anyway.
    at = noon - 5h + 4m * team
    drop = Report { by: :skipper(name), at, from: :boat(name), to: :turbine(turbine) }
    by_kim = Report { ..drop, by: :leader("kim"), at: at + 1m * rng.between(-10, 10) }
    pickup = Report { ..drop, at: noon - 1h, from: drop.to, to: drop.from }
    accounts: List<List<Report>> = [
      [drop, by_kim],
      [drop],
      [Report { ..by_kim, at }],
      [drop, by_kim, pickup],
      [drop, pickup],
    ]
    account = accounts[if trips == 1 and rng.chance(0.3) { rng.below(accounts.size) } else { 0 }]
    for member in 0..team_size {
      person = Person { name: "{name}-p{team}-{member}", trail: trail.replay(account) }
      stops[stops.size - 1].push(person.name)
      situation.roster.push(person)
    }
  }

  if trips == 1 {
    return Morning { boat, seconds: seconds_for(stops.reversed(), boat, situation) }
  }

  var back = stops.reversed(), full = 0
  while back[..full].sum(stop => stop.size - 1) < abilities.seats { full += 1 }
  last = situation.turbines.get(back[full - 1][0]) else panic("a stop is at a turbine")
  seconds = seconds_for(back[..full], boat, situation)
    + passage_seconds(last, site.port_position, boat)
    + 600.0
    + seconds_for(back[full..], Boat { ..boat, position: site.port_position }, situation)
  Morning { boat, seconds }
}

// The waves pass each boat's limit half a minute after it could have its last person aboard.
fn day_with_no_time_to_spare(seed: u64) -> Situation {
  var rng = random.new(seed), mornings = List<(Name, Morning)>()
  var situation = Situation { roster: [], turbines: Map(), boats: Map(), forecast: Forecast {} }
  for i in 0..rng.between(1, 10) {
    mornings.push(("b{i}", any_morning("b{i}", edit situation, edit rng)))
  }

  var height: site.WaveHeight = 0
  for (name, morning) in mornings.sorted_by(((_, one)) => one.seconds) {
    height += 1
    situation.boats[name] = Boat {
      ..morning.boat,
      abilities: Abilities { ..morning.boat.abilities, max_wave: height },
    }

    until = noon + 1s * (morning.seconds.to_int() else panic("it's a few hours")) + 30s
    situation.forecast.periods.push(Period { height, until })
  }

  rng.shuffle(edit situation.roster)
  situation
}

test "nobody is named if each boat can go back for those it dropped, latest drop first" {
  set_time_limit(120s)
  for seed in 0..60 {
    expect (seed, rows(board_text(day_with_no_time_to_spare(u64(seed))), "AT-RISK")) == (seed, [])
  }
}
