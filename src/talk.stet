// Handles one connection. A command gets its reply only once it's safely on disk.
import error
import net
import server/listener
import server/rules
import ./access { Caller, Keys }
import ./board
import ./commands
import ./plan { Plan }
import ./protocol
import ./refusal { Refusal }
import ./screen
import ./state { database }

const max_line_size = 8_192

pub const options: listener.Options = listener.Options {
  request_read_timeout: 30s,
  shutdown_timeout: 4s,
}

pub fn handle_connection(edit connection: listener.Connection, keys: Keys) {
  connection.mark_idle()
  hello = connection.read_line(max_line_size)
  caller = keys.identify(connection.socket, protocol.parse_hello(hello)) catch refusal {
    return connection.send("{refusal.reply()}\n")
  }

  connection.send("OK {caller.describe()}\n")
  connection.idle_timeout = forever  // Hours may pass between reports. Keepalive drops a dead link.
  connection.read_timeout = 30s
  loop {
    connection.mark_idle()  // A shutdown doesn't wait for a connection that is between requests.
    line = connection.read_line(max_line_size)
    reply = respond(caller, line) catch e {
      match e {
        // The client may be speaking another protocol, so its later lines mustn't run as commands.
        Refusal(:unknown_command) => return connection.send("{Refusal.unknown_command.reply()}\n")
        Refusal(refusal) => "{refusal.reply()}\n"
        error.Error(failure) => {
          Log.line("can't save a change: {failure}")
          "ERR send-again\n"
        }
      }
    }

    connection.send(reply)
  }
}

// Returns the whole reply, which ends with a line break.
fn respond(caller: Caller, line: [u8]) -> Text {
  match protocol.parse(line) {
    :show => screen.render(board.make(database.state().situation(), Clock.now(), Plan {}))
    :command(command) => database.change(rules.no_caller(), (state, tx) => {
      "{commands.run(edit state, caller, command, tx.now)}\n"
    })
  }
}

pub fn send_goodbye(socket: net.Conn, reason: listener.EndReason) {
  match reason {
    :full => _ = Net.write(socket, "ERR server-full\n")
    :too_long => _ = Net.write(socket, "ERR line-too-long\n")
    :draining | :idle | :stopped(_) | :closed | :aborted => {}
  }
}
