// Carries out the commands that change the saved data, and decides who may give each. Nothing here
// waits.
import ./access { Caller }
import ./protocol { Command }
import ./refusal { Refusal }
import ./state { State }

// Returns the reply.
pub fn run(edit state: State, caller: Caller, command: Command) -> Text {
  if not may_give(caller, command) { fail Refusal.forbidden }
  match command {
    :add_technicians(names) => for name in names { state.add_technician(name) }
    :set_turbine(name, position) => state.set_turbine(name, position)
    :set_boat(name, abilities) => state.set_boat(name, abilities)
    :set_service(boat, is_in_service) => state.set_service(boat, is_in_service)
  }

  "OK"
}

fn may_give(caller: Caller, command: Command) -> Bool {
  match command {
    :add_technicians(_) | :set_turbine(_, _) | :set_boat(_, _) | :set_service(_, _) =>
      caller is :coordinator
  }
}
