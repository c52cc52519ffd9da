// Counts the people who have left port and aren't confirmed to be back.
import ./name { Name }
import ./site { Place }
import ./trail { Trail }

pub data Person { name: Name, trail: Trail }

pub fn Person.may_be_at(self, place: Place) -> Bool { @trail.whereabouts().places().has(place) }

pub type HeadCount {
  pub readonly people: List<Person>,
  pub readonly aboard: Size,
  pub readonly on_turbines: Size,
  pub readonly unconfirmed: Size,
}
  // Each person is in just one of the three groups.
  claim @aboard + @on_turbines + @unconfirmed == @people.size

pub fn count(roster: [Person]) -> HeadCount {
  // Nobody is counted twice, and nobody who is ashore is counted.
  claim every name: Name {
    result.people.count(person => person.name == name)
      <= roster.count(person => person.name == name)
  }

  claim every person in result.people { roster.has(person) and not person.trail.is_ashore() }

  claim result.people.size == roster.count(person => not person.trail.is_ashore())
  claim every person in roster { result.people.has(person) or person.trail.is_ashore() }

  // Someone is left out just when they've never been reported or both sides agree on their return,
  // and no drop of theirs is open.
  claim every person in roster { result.people.has(person) != is_agreed_in_port(person.trail) }

  // Only those whose transfer is agreed are counted as aboard or on a turbine.
  claim result.unconfirmed == result.people.count(person => not person.trail.is_beyond_doubt())

  people = roster.filter(person => not person.trail.is_ashore())
  HeadCount {
    people,
    aboard: people.count(person => person.trail.whereabouts() is :confirmed(:boat(_))),
    on_turbines: people.count(person => person.trail.whereabouts() is :confirmed(:turbine(_))),
    unconfirmed: people.count(person => person.trail.whereabouts() is :unconfirmed(_)),
  }
}

spec fn is_agreed_in_port(trail: Trail) -> Bool {
  trail.is_beyond_doubt() and every word in trail.standing { word.to is :port }
}
