// Carries out the commands that change the saved data, and decides who may give each. Nothing here
// waits.
import ./access { Caller }
import ./protocol { Command }
import ./refusal { Refusal }
import ./state { State }

// Returns the reply.
pub fn run(edit state: State, caller: Caller, command: Command) -> Text {
  if not may_give(caller, command) { fail Refusal.forbidden }
  match command {
    :add_technicians(names) => for name in names { state.add_technician(name) }
  }

  "OK"
}

fn may_give(caller: Caller, command: Command) -> Bool {
  match command {
    :add_technicians(_) => caller is :coordinator
  }
}
