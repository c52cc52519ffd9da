// turbines --listen HOST:PORT [--data DIR]
//
// Keeps track of who is on which turbine. README.md describes the protocol.
import cli
import net
import system
import tasks
import server/listener
import server/saved_state
import ./access { Keys }
import ./bulletin { Bulletin }
import ./state { database }
import ./talk

data Options is cli.Cli {
  listen: net.Address,  // where clients connect
  data: cli.File?,      // the folder that holds the saved data (data by default)
}

fn serve(address: net.Address, keys: Keys) {
  has_listened = listener.serve(
    address.host,
    address.port,
    talk.options,
    port => Console.line("listening on {address.line_with_port(port)}"),
    connection => talk.handle_connection(edit connection, keys),
    talk.send_goodbye,
    background: bulletin.keep_publishing,
  )
  if not has_listened { tasks.quit(1) }
}

// The exit code is 2 for a bad setting, 3 if the data is in use, 4 if it's damaged, and 1 for any
// other failure.
fn main() {
  system.private_file_modes()  // so that this machine's other users can't read what it saves
  options = cli.read<Options>("turbines")
  keys = access.keys_from_env()
  folder: Path = options.data?.path() else "data"
  with saved_state.Store = database.open_in(folder), Bulletin = bulletin.Latest() {
    database.upkeep().run(() => serve(options.listen, keys))
  }
}
