// Carries out the commands that change the saved data. Nothing here waits.
import ./protocol { Command }
import ./state { State }

// Returns the reply.
pub fn run(edit state: State, command: Command) -> Text {
  match command {
    :add_technicians(names) => for name in names { state.add_technician(name) }
  }

  "OK"
}
