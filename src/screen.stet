// Writes the board as the lines that screens are sent. README.md describes them.
import time
import ./board { Board }
import ./head_count { Person }
import ./round { Round }
import ./trail { Report }

pub fn render(board: Board, revision: Int) -> Text {
  count = board.count
  var text = "BOARD {time_text(board.now)} {revision}\n"
  text.add(
    "COUNT {count.people.size} aboard {count.aboard} on-turbines {count.on_turbines}"
      + " unconfirmed {count.unconfirmed}\n"
  )
  for pickup in board.plan.missed { text.add("AT-RISK {pickup.person} {pickup.turbine}\n") }
  text.add("WAVES {board.waves.map(height => "{height}") else "unknown"}\n")
  for round in board.plan.rounds {
    boat = board.boats.get(round.vessel.name) else panic("each round is for one of the boats")
    add_round(edit text, round, boat.seen_at)
  }

  for name, boat in board.boats {
    if not boat.is_in_service { text.add("BOAT {name} out-of-service\n") }
  }

  for person in count.people { add_person(edit text, person) }
  text.add("END\n")
  text
}

// The round starts from where the boat was last seen, so the board says how long ago that was.
fn add_round(edit text: Text, round: Round, seen_at: Moment?) {
  vessel = round.vessel
  text.add(
    "BOAT {vessel.name} begin {begin_text(round)} deadline {time_text(vessel.deadline)}"
      + " seats {vessel.aboard.size}/{vessel.abilities.seats}"
      + " seen {seen_at.map(at => time_text(at)) else "never"}\n"
  )
  for stop in round.pickups.chunks_by(pickup => pickup.turbine[..]) {
    people = stop.map(pickup => pickup.person).sorted()
    text.add("STOP {vessel.name} {stop[0].turbine} {people.join(" ")}\n")
  }
}

fn begin_text(round: Round) -> Text {
  if round.pickups.is_empty() { return "none" }
  begin = round.begin_by().round_down(1m)
  if begin <= round.now { "now" } else { time_text(begin) }
}

fn add_person(edit text: Text, person: Person) {
  match person.trail.whereabouts() {
    :confirmed(place) => text.add("PERSON {person.name} confirmed {place.label()}\n")
    :unconfirmed(possible) => {
      labels = possible.map(place => place.label())
      text.add("PERSON {person.name} unconfirmed {labels.join(" ")}\n")
      for report in person.trail.standing.sorted_by(report => (report.at, report_text(report))) {
        text.add("REPORT {person.name} {report_text(report)}\n")
      }
    }
  }
}

fn report_text(report: Report) -> Text {
  reporter = match report.by {
    :skipper(boat) => "skipper {boat}"
    :leader(name) => "leader {name}"
  }

  "{reporter} {time_text(report.at)} {report.from.label()} {report.to.label()}"
}

fn time_text(moment: Moment) -> Text { "{time.Timestamp.of(moment.round_down(1s))}" }
