// Counts the people who have left port and aren't confirmed to be back.
import ./name { Name }
import ./site { Place }
import ./trail { Trail }

pub data Person { name: Name, trail: Trail }

pub fn Person.may_be_at(self, place: Place) -> Bool { @trail.whereabouts().places().has(place) }

pub type HeadCount {
  pub readonly people: List<Person>,
  pub readonly aboard: Size,
  pub readonly on_turbines: Size,
  pub readonly unconfirmed: Size,
}
  // Each person is in just one of the three groups.
  claim @aboard + @on_turbines + @unconfirmed == @people.size

pub fn count(roster: [Person]) -> HeadCount {
  // Nobody is counted twice, and nobody who is ashore is counted.
  claim every name: Name {
    result.people.count(person => person.name == name)
      <= roster.count(person => person.name == name)
  }

  claim every person in result.people { roster.has(person) and not person.trail.is_ashore() }

  // Nobody is left out unless they've never been reported, or both sides say that they're in port.
  claim every person in roster {
    result.people.has(person) or person.trail.standing.is_empty() or is_agreed_in_port(person.trail)
  }

  people = roster.filter(person => not person.trail.is_ashore())
  HeadCount {
    people,
    aboard: people.count(person => person.trail.whereabouts() is :confirmed(:boat(_))),
    on_turbines: people.count(person => person.trail.whereabouts() is :confirmed(:turbine(_))),
    unconfirmed: people.count(person => person.trail.whereabouts() is :unconfirmed(_)),
  }
}

spec fn is_agreed_in_port(trail: Trail) -> Bool {
  (any report in trail.standing { report.by is :skipper(_) })
    and (any report in trail.standing { report.by is :leader(_) })
    and every report in trail.standing { report.to is :port }
}
