// The saved data, and the changes that can be made to it. A change runs on a draft, which is
// discarded if the change is refused.
import server/saved_state
import server/store
import ./board { Situation }
import ./forecast { Forecast }
import ./head_count { Person }
import ./histories { Histories }
import ./name { Name }
import ./refusal { Refusal }
import ./site { Abilities, Boat, Place, Point, Trips }
import ./trail { Report, Trail, Verdict, Withdrawal }

const max_technicians = 2_000
const max_turbines = 1_000
const max_boats = 100

// No wave forecast reaches further, so a later end is a slip, which would make a calm sea last.
const max_forecast_length = 24h * 16

pub type State {
  pub readonly roster: store.Table<Name, Trail> = store.Table(),
  histories: Histories = Histories(),
  pub readonly turbines: store.Table<Name, Point> = store.Table(),
  pub readonly boats: store.Table<Name, Boat> = store.Table(),
  pub readonly forecast: Forecast = Forecast {},
  pub readonly revision: Int = 0,  // how many changes have been saved
}

pub State is store.Tables

pub fn State.new() -> State { State {} }

pub const database = saved_state.Database<State>.new()

pub State is saved_state.Stored {
  fn add_to_change(_before: State, edit after: State, edit _tx: saved_state.Tx) {
    after.revision += 1
  }

  // This runs after every change, and nothing is saved if the rule is broken.
  fn rules(before: State, after: State, edit tx: saved_state.Tx) {
    only_from_shore = after.roster.all_changes(before.roster, (_, old_trail, new_trail) => {
      new_trail is not none or (old_trail is some(trail) and trail.is_ashore())
    })

    kept_on_roster = tx.keeps_rule("nobody who is offshore leaves the roster", only_from_shore)
    proved require kept_on_roster

    // A trail with no reports means ashore, so this would take someone out of the count too.
    keeps_reports = after.roster.all_changes(before.roster, (name, old_trail, new_trail) => {
      match (old_trail, new_trail) {
        (some(was), some(trail)) => {
          was.standing.is_empty()
            or not trail.standing.is_empty()
            or after.histories.is_emptied(name)
        }
        else => true
      }
    })

    kept_reports = tx.keeps_rule("nobody's reports are wiped", keeps_reports)
    proved require kept_reports

    // Reports name places, and no board can be made for someone on a turbine that has gone.
    keeps_places = after.turbines.all_changes(before.turbines, (_, _, point) => point is not none)
      and after.boats.all_changes(before.boats, (_, _, boat) => boat is not none)
    kept_places = tx.keeps_rule("no turbine or boat is removed", keeps_places)
    proved require kept_places
  }
}

pub fn State.situation(self) -> Situation {
  // The board is made from just what's saved, with each technician in it once.
  claim every name: Name {
    result.roster.count(person => person.name == name)
      == if @roster.row(name) is none { 0 } else { 1 }
  }

  claim every person in result.roster { @roster.row(person.name) == person.trail }
  claim every name: Name {
    result.turbines.get(name) == @turbines.row(name) and result.boats.get(name) == @boats.row(name)
  }

  claim result.forecast == @forecast

  Situation {
    roster: @roster.all().to_list().map(((name, trail)) => Person { name, trail }),
    turbines: @turbines.all().to_map(),
    boats: @boats.all().to_map(),
    forecast: @forecast,
  }
}

// ## Technicians

pub fn State.add_technician(edit self, name: Name) {
  if @roster.has(name) { return }
  if @roster.size() >= max_technicians { fail Refusal.too_many("technicians") }
  @roster.insert(name, Trail())
}

pub fn State.remove_technician(edit self, name: Name) {
  claim if succeeds { (old @roster).row(name) is some(trail) and trail.is_ashore() }
  claim if succeeds { @roster.row(name) is none }
  claim @roster.differs_only_at(old @roster, name)

  trail = @roster.get(name) else fail Refusal.unknown(name)
  if not trail.is_ashore() { fail Refusal.not_ashore(name) }
  @roster.remove(name)
  @histories.remove(name)
}

// Returns the technician's trail, with the report in it.
pub fn State.add_report(edit self, name: Name, report: Report) -> Trail {
  claim before Histories.add(_, person, trail, added) {
    person == name and (old @roster).row(name) == trail and added == report
  }

  // The history adds to a trail of its own. Then the report is added to the person's.
  claim before Trail.add(trail, added) {
    if Histories.add returned _ { (old @roster).row(name) == trail and added == report }
  }

  claim if succeeds { Histories.add returned _ }
  claim after Histories.add returned _ { Trail.add called }
  claim fails == ((old @roster).row(name) is none)
  claim if succeeds {
    @roster.row(name) == result and not result.standing.is_empty()
  }

  claim @roster.differs_only_at(old @roster, name)

  edit trail = @roster.get_to_edit(name) else fail Refusal.unknown(name)
  @histories.add(name, trail, report)
  trail.add(report)
  trail
}

pub fn State.withdraw_report(edit self, name: Name, withdrawal: Withdrawal) -> Verdict {
  claim before Trail.withdraw(trail, _, made) {
    (old @roster).row(name) == trail and made == withdrawal
  }

  claim fails == ((old @roster).row(name) is none)
  claim @only_withdraws_for([name], old self)
  claim if succeeds and result is not :withdrawn { identical(self, old self) }
  claim if succeeds and result is :withdrawn {
    @roster.row(name) is some(trail) and trail.is_rid_of(withdrawal)
  }

  var trail = @roster.get(name) else fail Refusal.unknown(name)
  var history = @histories.get(name, trail)
  verdict = trail.withdraw(edit history, withdrawal)
  if verdict is :withdrawn {
    @roster.put(name, trail)
    @histories.put(name, history)
  }

  verdict
}

// Nothing has changed but those people's reports, and whoever had some still has or has had them
// all withdrawn.
pub spec fn State.only_withdraws_for(self, people: [Name], before: State) -> Bool {
  identical(self, State { ..before, roster: @roster, histories: @histories }) and every name: Name {
    if not people.has(name) {
      @roster.row(name) == before.roster.row(name)
        and @histories.is_same_for(name, before.histories)
    } else if before.roster.row(name) is some(was) {
      @roster.row(name) is some(trail)
        and (was.standing.is_empty()
          or not trail.standing.is_empty()
          or @histories.is_emptied(name))
    } else {
      @roster.row(name) is none
    }
  }
}

// Everyone on the roster is still there, and whoever had reports still has some.
pub spec fn State.keeps_everyone(self, before: State) -> Bool {
  every name: Name {
    if before.roster.row(name) is some(was) {
      @roster.row(name) is some(trail)
        and (was.standing.is_empty() or not trail.standing.is_empty())
    }
  }
}

// ## Places

pub fn State.place(self, name: Name) -> Place? {
  if name == "port" { return :port }
  if @turbines.has(name) { return :turbine(name) }
  if @boats.has(name) { return :boat(name) }
  none
}

pub fn State.set_turbine(edit self, name: Name, position: Point) {
  claim every boat: Name {
    (@boats.row(boat) is none) == ((old @boats).row(boat) is none)
  }

  match @place(name) {
    some(:port) | some(:boat(_)) => fail Refusal.name_taken(name)
    some(:turbine(_)) => {}
    none => if @turbines.size() >= max_turbines { fail Refusal.too_many("turbines") }
  }

  @turbines.put(name, position)
  for (boat_name, boat) in @boats.all().to_list() {
    if boat.alongside == Place.turbine(name) {
      _ = @boats.update(boat_name, moved => { moved.position = position })
    }
  }
}

pub fn State.set_boat(edit self, name: Name, abilities: Abilities) {
  if @boats.update(name, boat => { boat.abilities = abilities }) { return }
  if @place(name) is not none { fail Refusal.name_taken(name) }
  if @boats.size() >= max_boats { fail Refusal.too_many("boats") }
  @boats.insert(name, Boat { abilities })
}

pub fn State.set_service(edit self, name: Name, is_in_service: Bool) {
  is_known = @boats.update(name, boat => { boat.is_in_service = is_in_service })
  if not is_known { fail Refusal.unknown(name) }
}

pub fn State.set_trips(edit self, name: Name, trips: Trips) {
  is_known = @boats.update(name, boat => { boat.trips = trips })
  if not is_known { fail Refusal.unknown(name) }
}

pub fn State.move_boat(edit self, name: Name, position: Point, at: Moment, alongside: Place?) {
  is_known = @boats.update(name, boat => boat.move_to(position, at, alongside))
  if not is_known { fail Refusal.unknown(name) }
}

// ## Weather

pub fn State.set_forecast(edit self, forecast: Forecast, now: Moment) {
  if not (forecast.periods.last() is some(last) and now < last.until <= now + max_forecast_length) {
    fail Refusal.bad_value("forecast-end")
  }

  @forecast = forecast
}
