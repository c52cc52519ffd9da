// Writes the board as the lines that screens are sent. README.md describes them.
import time
import ./head_count { HeadCount, Person }
import ./trail { Report }

pub fn render(count: HeadCount, now: Moment) -> Text {
  var text = "BOARD {time_text(now)}\n"
  text.add(
    "COUNT {count.people.size} aboard {count.aboard} on-turbines {count.on_turbines}"
      + " unconfirmed {count.unconfirmed}\n"
  )
  for person in count.people { add_person(edit text, person) }
  text.add("END\n")
  text
}

fn add_person(edit text: Text, person: Person) {
  match person.trail.whereabouts() {
    :confirmed(place) => text.add("PERSON {person.name} confirmed {place.label()}\n")
    :unconfirmed(possible) => {
      labels = possible.map(place => place.label())
      text.add("PERSON {person.name} unconfirmed {labels.join(" ")}\n")
      for report in person.trail.standing.sorted_by(report => (report.at, report_text(report))) {
        text.add("REPORT {person.name} {report_text(report)}\n")
      }
    }
  }
}

fn report_text(report: Report) -> Text {
  reporter = match report.by {
    :skipper(boat) => "skipper {boat}"
    :leader(name) => "leader {name}"
  }

  "{reporter} {time_text(report.at)} {report.from.label()} {report.to.label()}"
}

fn time_text(moment: Moment) -> Text { "{time.Timestamp.of(moment.round_down(1s))}" }
