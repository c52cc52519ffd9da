// Writes the board as the lines that screens are sent. README.md describes them.
import time
import ./board { Board }
import ./head_count { HeadCount, Person }
import ./name { Name }
import ./round { Round }
import ./trail { Report }
import ./trip { Pickup, Stop }

pub fn join(lines: [Text]) -> Text {
  claim result == lines.flat_map(line => "{line}\n".bytes)

  var text = ""
  for line in lines { text.add("{line}\n") }
  text
}

pub fn lines(board: Board, revision: Int) -> List<Text> {
  // Everyone whom the plan misses is named, and everyone whom it collects is in a stop. Each
  // call at port is written too.
  claim every pickup in board.plan.missed { result.has("AT-RISK {pickup.person} {pickup.turbine}") }
  claim every round in board.plan.rounds { shows_round(result, round) }

  // The head count is shown, and everyone in it has a line that says where they may be.
  claim result.size > 1 and result[1] == count_text(board.count)
  claim every person in board.count.people {
    any line in result { is_person_line(line, person) }
  }

  claim result.count(line => line.starts_with("PERSON ")) == board.count.people.size

  // No line of those kinds says anything else.
  claim every line in result { is_true_to(line, board) }

  var lines = heading(board, revision)
  prove lines.count(line => line.starts_with("PERSON ")) == 0
  boats = boat_lines(board)
  prove boats.count(line => line.starts_with("PERSON ")) == 0
  lines.append(boats)
  prove lines.count(line => line.starts_with("PERSON ")) == 0
  lines.append(people_lines(board))
  prove lines.count(line => line.starts_with("PERSON ")) == board.count.people.size
  prove is_true_to("END", board) and not "END".starts_with("PERSON ")
  lines.push("END")
  lines
}

// If it's an AT-RISK, a STOP, an UNLOAD or a PERSON line, then the board holds what it says.
spec fn is_true_to(line: [u8], board: Board) -> Bool {
  opaque
  (if line.starts_with("AT-RISK ") {
    any pickup in board.plan.missed { line == "AT-RISK {pickup.person} {pickup.turbine}" }
  })
    and (if line.starts_with("STOP ") {
      any round in board.plan.rounds { is_stop_line(line, round) }
    })
    and (if line.starts_with("UNLOAD ") {
      any round in board.plan.rounds { is_call_of(line, round) }
    })
    and (if line.starts_with("PERSON ") {
      any person in board.count.people { is_person_line(line, person) }
    })
}

// ## The heading

fn heading(board: Board, revision: Int) -> List<Text> {
  claim result.size > 1 and result[1] == count_text(board.count)
  claim every pickup in board.plan.missed { result.has("AT-RISK {pickup.person} {pickup.turbine}") }
  claim every line in result { is_true_to(line, board) and not line.starts_with("PERSON ") }

  var lines: List<Text> = ["BOARD {time_text(board.now)} {revision}", count_line(board.count)]
  at_risk: List<Text> = board.plan.missed.map(pickup => "AT-RISK {pickup.person} {pickup.turbine}")
  lines.append(at_risk)
  prove every line in lines { is_true_to(line, board) and not line.starts_with("PERSON ") }
  waves = "WAVES {board.waves.map(height => "{height}") else "unknown"}"
  prove waves.starts_with("W")
  lines.push(waves)
  lines
}

fn count_line(count: HeadCount) -> Text {
  claim result == count_text(count) and result.starts_with("C")

  "COUNT {count.people.size} aboard {count.aboard} on-turbines {count.on_turbines}"
    + " unconfirmed {count.unconfirmed}"
}

spec fn count_text(count: HeadCount) -> [u8] {
  "COUNT {count.people.size} aboard {count.aboard} on-turbines {count.on_turbines}".bytes
    + " unconfirmed {count.unconfirmed}".bytes
}

// ## Boats

fn boat_lines(board: Board) -> List<Text> {
  claim every round in board.plan.rounds { shows_round(result, round) }
  claim every line in result { is_true_to(line, board) and not line.starts_with("PERSON ") }

  var lines = List<Text>()
  for at, round in board.plan.rounds {
    invariant every done in board.plan.rounds[..at] { shows_round(lines, done) }

    boat = board.boats.get(round.vessel.name) else panic("each round is for one of the boats")
    lines.append(round_lines(round, boat.seen_at))
  }

  for name, boat in board.boats {
    if not boat.is_in_service { lines.push("BOAT {name} out-of-service") }
  }

  lines
}

fn round_lines(round: Round, seen_at: Moment?) -> List<Text> {
  claim shows_round(result, round)
  claim every line in result { line.starts_with("B") or is_call_of(line, round) }

  var lines: List<Text> = [boat_line(round, seen_at)]
  for at in 0..round.trips.size {
    invariant lines.size > 0 and is_boat_line(lines[0], round)
    invariant every done in 0..at { shows_trip(lines, round, done) }

    lines.append(trip_lines(round, at))
  }

  lines
}

fn trip_lines(round: Round, at: Size) -> List<Text> {
  require at < round.trips.size
  claim shows_trip(result, round, at)
  claim every line in result { is_call_of(line, round) }

  // A trip's seats are only used after the call at port that frees them.
  claim if at > 0 { result.size > 0 and is_unload_line(result[0], round, at) }

  var lines = round.trips[at].stops().map(stop => stop_line(round.vessel.name, stop))
  if at > 0 { lines.insert(0, unload_line(round, at)) }
  lines
}

spec fn is_call_of(line: [u8], round: Round) -> Bool {
  (line.starts_with("S") and is_stop_line(line, round))
    or (line.starts_with("U") and any at in 1..round.trips.size { is_unload_line(line, round, at) })
}

spec fn shows_round(lines: [Text], round: Round) -> Bool {
  (any line in lines { is_boat_line(line, round) })
    and (every at in 1..round.trips.size { shows_unload(lines, round, at) })
    and calls_for_all(lines, round.vessel.name, round.pickups)
}

spec fn shows_trip(lines: [Text], round: Round, at: Int) -> Bool {
  trip = round.trips.get(at) else return false
  (at == 0 or shows_unload(lines, round, at))
    and calls_for_all(lines, round.vessel.name, trip.pickups)
}

spec fn shows_unload(lines: [Text], round: Round, at: Int) -> Bool {
  any line in lines { is_unload_line(line, round, at) }
}

spec fn calls_for_all(lines: [Text], boat: Name, pickups: [Pickup]) -> Bool {
  every pickup in pickups {
    any line in lines { calls_for(line, boat, pickup.person, pickup.turbine) }
  }
}

// The round starts from where the boat was last seen, so the board says how long ago that was.
fn boat_line(round: Round, seen_at: Moment?) -> Text {
  claim is_boat_line(result, round) and result.starts_with("B")

  vessel = round.vessel
  "BOAT {vessel.name} begin {begin_text(round, 0)} deadline {time_text(vessel.deadline)}"
    + " seats {vessel.aboard.size}/{vessel.abilities.seats} seen "
    + (seen_at.map(at => time_text(at)) else "never")
    + (if vessel.trips > 1 { " trips {vessel.trips}" } else { "" })
}

spec fn is_boat_line(line: [u8], round: Round) -> Bool {
  vessel = round.vessel
  line.starts_with("BOAT {vessel.name} begin ")
    and line.contains(" seats {vessel.aboard.size}/{vessel.abilities.seats} seen ")
}

fn begin_text(round: Round, trip: Size) -> Text {
  if round.pickups.is_empty() { return "none" }
  begin = round.begin_by(trip).round_down(1m)
  if begin <= round.now { "now" } else { time_text(begin) }
}

// The call at port that comes before that trip.
fn unload_line(round: Round, trip: Size) -> Text {
  require 0 < trip < round.trips.size
  claim is_unload_line(result, round, trip) and result.starts_with("U")

  people = round.trips[trip - 1].manifest.sorted()
  "UNLOAD {round.vessel.name} leave {begin_text(round, trip)} {people.join(" ")}"
}

// It names everyone who may be aboard at the end of the trip before that one.
spec fn is_unload_line(line: [u8], round: Round, trip: Int) -> Bool {
  opaque
  landed = round.trips.get(trip - 1) else return false
  line.starts_with("UNLOAD {round.vessel.name} leave ")
    and line.ends_with(" ".bytes + landed.manifest.sorted().join(" "))
}

fn stop_line(boat: Name, stop: Stop) -> Text {
  claim result == stop_text(boat, stop) and result.starts_with("S")

  "STOP {boat} {stop.turbine} {stop.people.join(" ")}"
}

pub spec fn stop_text(boat: Name, stop: Stop) -> [u8] {
  "STOP {boat} {stop.turbine} ".bytes + stop.people.join(" ")
}

spec fn is_stop_line(line: [u8], round: Round) -> Bool {
  any stop: Stop {
    round.makes(stop) and line == stop_text(round.vessel.name, stop)
  }
}

// The line tells that boat to collect that person from that turbine.
pub spec fn calls_for(line: [u8], boat: Name, person: Name, turbine: Name) -> Bool {
  any stop: Stop {
    stop.turbine == turbine and stop.people.has(person) and line == stop_text(boat, stop)
  }
}

// ## People

fn people_lines(board: Board) -> List<Text> {
  claim every person in board.count.people {
    any line in result { is_person_line(line, person) }
  }

  claim result.count(line => line.starts_with("PERSON ")) == board.count.people.size
  claim every line in result { is_true_to(line, board) }

  var lines = List<Text>()
  for person in board.count.people { lines.append(person_lines(person)) }

  lines
}

fn person_lines(person: Person) -> List<Text> {
  claim result.size > 0 and is_person_line(result[0], person) and result[0].starts_with("PERSON ")
  claim every line in result[1..] { line.starts_with("R") }

  match person.trail.whereabouts() {
    :confirmed(place) => ["PERSON {person.name} confirmed {place.label()}"]
    :unconfirmed(possible) => {
      labels = possible.map(place => place.label())
      var lines: List<Text> = ["PERSON {person.name} unconfirmed {labels.join(" ")}"]
      for report in person.trail.reasons().sorted_by(report => (report.at, report_text(report))) {
        lines.push("REPORT {person.name} {report_text(report)}")
      }

      lines
    }
  }
}

pub spec fn is_person_line(line: [u8], person: Person) -> Bool {
  match person.trail.whereabouts() {
    :confirmed(place) => line == "PERSON {person.name} confirmed {place.label()}"
    :unconfirmed(possible) => line
      == "PERSON {person.name} unconfirmed ".bytes + possible.map(place => place.label()).join(" ")
  }
}

fn report_text(report: Report) -> Text {
  reporter = match report.by {
    :skipper(boat) => "skipper {boat}"
    :leader(name) => "leader {name}"
  }

  "{reporter} {exact_time_text(report.at)} {report.from.label()} {report.to.label()}"
}

// A report is withdrawn or corrected by its time, so any fraction of a second has to be shown.
fn exact_time_text(moment: Moment) -> Text {
  if moment == moment.round_down(1s) { time_text(moment) } else { time.format(moment) }
}

fn time_text(moment: Moment) -> Text { "{time.Timestamp.of(moment.round_down(1s))}" }
