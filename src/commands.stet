// Carries out the commands that change the saved data, and decides who may give each. Nothing here
// waits.
import ./access { Caller }
import ./name { Name }
import ./protocol { Command, Transfer }
import ./refusal { Refusal }
import ./site
import ./state { State }
import ./trail { Report, Reporter, Trail, Withdrawal }

// How far a client's clock may be ahead. A report from further in the future would outrank the
// true ones until its time came.
const max_clock_lead = 5m

// Returns the reply.
pub fn run(edit state: State, caller: Caller, command: Command, now: Moment) -> Text {
  // A report is the caller's own, and says what they sent, so nobody can speak for both sides.
  claim before State.add_report(_, name, report) {
    command is :transfer(transfer)
      and transfer.people.has(name)
      and is_from(report, caller, transfer)
  }

  // A transfer that's accepted has been added for everyone in it.
  claim if succeeds and command is :transfer(transfer) {
    every person in transfer.people { State.add_report(name: person) returned _ }
  }

  // Likewise a withdrawal, so nobody can withdraw another's report.
  claim before State.withdraw_report(_, name, withdrawal) {
    command is :withdraw(at, people)
      and people.has(name)
      and withdrawal.at == at
      and is_caller(withdrawal.by, caller)
  }

  claim if succeeds and command is :withdraw(_, people) {
    state.only_withdraws_for(people, old state)
      and every person in people { State.withdraw_report(name: person) returned _ }
  }

  claim if succeeds and command is not :remove_technician(_) | :withdraw(_, _) {
    state.keeps_everyone(old state)
  }

  claim if succeeds and command is :remove_technician(name) {
    (old state).roster.row(name) is some(trail)
      and trail.is_ashore()
      and state.roster.row(name) is none
      and state.roster.differs_only_at((old state).roster, name)
  }

  if not may_give(caller, command) { fail Refusal.forbidden }
  match command {
    :add_technicians(names) => for name in names { state.add_technician(name) }
    :remove_technician(name) => state.remove_technician(name)
    :set_turbine(name, position) => state.set_turbine(name, position)
    :set_boat(name, abilities) => state.set_boat(name, abilities)
    :set_service(boat, is_in_service) => state.set_service(boat, is_in_service)
    :set_trips(boat, trips) => state.set_trips(boat, trips)
    :set_forecast(forecast) => state.set_forecast(forecast, now)
    :transfer(transfer) => return report_transfer(edit state, reporter(caller), transfer, now)
    :withdraw(at, people) => {
      check_has_happened(at, now)
      return withdraw_reports(edit state, Withdrawal { by: reporter(caller), at }, people)
    }
    :position(at, point) => {
      :skipper(boat) = caller else panic("only a skipper may report a position")
      check_has_happened(at, now)
      state.move_boat(boat, point, at, alongside: none)
    }
  }

  "OK"
}

spec fn is_from(report: Report, caller: Caller, transfer: Transfer) -> Bool {
  report.at == transfer.at
    and report.from.label() == transfer.from
    and report.to.label() == transfer.to
    and match report.by {
      :skipper(boat) => caller == :skipper(boat) and (boat == transfer.from or boat == transfer.to)
      :leader(name) => caller == :leader(name)
    }
}

spec fn is_caller(by: Reporter, caller: Caller) -> Bool {
  match by {
    :skipper(boat) => caller == :skipper(boat)
    :leader(name) => caller == :leader(name)
  }
}

fn may_give(caller: Caller, command: Command) -> Bool {
  match command {
    :add_technicians(_)
      | :remove_technician(_)
      | :set_turbine(_, _)
      | :set_boat(_, _)
      | :set_service(_, _)
      | :set_trips(_, _)
      | :set_forecast(_) => caller is :coordinator
    :transfer(Transfer { from, to, .. }) => {
      caller is :leader(_) or caller == :skipper(from) or caller == :skipper(to)
    }
    :withdraw(_, _) => caller is :skipper(_) | :leader(_)
    :position(_, _) => caller is :skipper(_)
  }
}

fn reporter(caller: Caller) -> Reporter {
  match caller {
    :skipper(boat) => :skipper(boat)
    :leader(name) => :leader(name)
    :coordinator | :screen => panic("only skippers and team leaders may report")
  }
}

fn check_has_happened(at: Moment, now: Moment) {
  if at > now + max_clock_lead { fail Refusal.in_future }
}

// A report is taken even if it overfills the boat or contradicts the others, since it may be true.
fn report_transfer(edit state: State, by: Reporter, transfer: Transfer, now: Moment) -> Text {
  claim state.keeps_everyone(old state)
  claim if succeeds {
    every person in transfer.people { State.add_report(name: person) returned _ }
  }

  check_has_happened(transfer.at, now)
  from = state.place(transfer.from) else fail Refusal.unknown(transfer.from)
  to = state.place(transfer.to) else fail Refusal.unknown(transfer.to)
  position = match (from, to) {
    (:boat(_), :port) | (:port, :boat(_)) => site.port_position
    (:boat(_), :turbine(name)) | (:turbine(name), :boat(_)) => {
      state.turbines.get(name) else panic("`place` found this turbine")
    }
    else => fail Refusal.bad_transfer
  }

  // Only its own skipper says where a boat is. This also refuses one whose boat isn't known.
  if by is :skipper(boat) {
    alongside = if from is :boat(_) { to } else { from }
    state.move_boat(boat, position, transfer.at, alongside)
  }

  report = Report { by, at: transfer.at, from, to }
  var reply = "OK"
  for name in transfer.people {
    reply.add(" {name}={outcome(state.add_report(name, report), report)}")
  }

  reply
}

fn withdraw_reports(edit state: State, withdrawal: Withdrawal, people: [Name]) -> Text {
  claim state.only_withdraws_for(people, old state)
  claim if succeeds {
    every person in people { State.withdraw_report(name: person) returned _ }
  }

  var reply = "OK"
  for name in people {
    reply.add(" {name}={state.withdraw_report(name, withdrawal).word}")
  }

  reply
}

fn outcome(trail: Trail, report: Report) -> Text {
  claim (result == "confirmed") == (trail.standing.has(report) and trail.is_beyond_doubt())

  if not trail.standing.has(report) { return "outdated" }
  if trail.whereabouts() is :confirmed(_) { "confirmed" } else { "unconfirmed" }
}
