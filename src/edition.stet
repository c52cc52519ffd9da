// One board as the screens get it. Its claims go all the way from the saved data to the text.
import ./board { Situation }
import ./head_count { Person }
import ./name { Name }
import ./plan { Plan }
import ./screen
import ./trip { Stop }

// `number` counts the boards since the server started, and `revision` is that of the saved data.
pub type Edition {
  pub readonly number: Int,
  pub readonly revision: Int,
  pub readonly text: Frozen<Text>,
  lines: ProofOnly<List<Text>>,
}
  claim @text == @lines.flat_map(line => "{line}\n".bytes)

// The only way to get an Edition. It returns the plan too, for the next one to keep to.
pub fn Edition.make(
  situation: Situation,
  now: Moment,
  earlier: Plan,
  number: Int,
  revision: Int,
) -> (Edition, Plan) {
  claim result.0.number == number and result.0.revision == revision

  // Everyone who isn't ashore has a line, and there are no more lines than such people.
  claim every person in situation.roster {
    person.trail.is_ashore() or any line in result.0.lines { screen.is_person_line(line, person) }
  }

  claim result.0.lines.count(line => line.starts_with("PERSON "))
    == situation.roster.count(person => not person.trail.is_ashore())

  // Anyone who may be on a turbine is named at risk there, or is in a boat's stop at it.
  claim every person in situation.roster {
    every turbine: Name {
      if person.may_be_at(:turbine(turbine)) {
        is_named_or_fetched(person.name, turbine, result.0.lines, result.1)
      }
    }
  }

  // Every name and every stop is for a turbine that's listed for that person.
  claim every line in result.0.lines {
    if line.starts_with("AT-RISK ") { names_someone_listed(line, result.1, situation) }
  }

  claim every line in result.0.lines {
    if line.starts_with("STOP ") { stops_for_those_listed(line, result.1, situation) }
  }

  made = board.make(situation, now, earlier)
  lines = screen.lines(made, revision)
  prove every pickup in made.plan.missed {
    is_named_or_fetched(pickup.person, pickup.turbine, lines, made.plan)
  }

  prove every round in made.plan.rounds {
    every pickup in round.pickups {
      is_named_or_fetched(pickup.person, pickup.turbine, lines, made.plan)
    }
  }

  prove every line in lines {
    if line.starts_with("AT-RISK ") { names_someone_listed(line, made.plan, situation) }
  }

  prove every round in made.plan.rounds {
    every stop: Stop {
      if round.makes(stop) {
        every name in stop.people { is_listed(name, stop.turbine, situation.roster) }
      }
    }
  }

  prove every line in lines {
    if line.starts_with("STOP ") { stops_for_those_listed(line, made.plan, situation) }
  }

  text = Frozen.of(screen.join(lines))
  (Edition { number, revision, text, lines: proof_only(lines) }, made.plan)
}

spec fn is_named_or_fetched(name: Name, turbine: Name, lines: [Text], made: Plan) -> Bool {
  lines.has("AT-RISK {name} {turbine}") or any round in made.rounds {
    any line in lines { screen.calls_for(line, round.vessel.name, name, turbine) }
  }
}

spec fn names_someone_listed(line: [u8], made: Plan, situation: Situation) -> Bool {
  any pickup in made.missed {
    line == "AT-RISK {pickup.person} {pickup.turbine}"
      and is_listed(pickup.person, pickup.turbine, situation.roster)
  }
}

spec fn stops_for_those_listed(line: [u8], made: Plan, situation: Situation) -> Bool {
  any round in made.rounds {
    any stop: Stop {
      line == screen.stop_text(round.vessel.name, stop)
        and every name in stop.people { is_listed(name, stop.turbine, situation.roster) }
    }
  }
}

spec fn is_listed(name: Name, turbine: Name, roster: [Person]) -> Bool {
  any person in roster { person.name == name and person.may_be_at(:turbine(turbine)) }
}
