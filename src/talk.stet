// Handles one connection. A command gets its reply only once it's safely on disk.
import error
import net
import server/listener
import server/rules
import server/saved_state
import ./access { Caller, Keys }
import ./bulletin
import ./commands
import ./protocol { Command }
import ./refusal { Refusal }
import ./state { database }

const max_line_size = 8_192

pub const options: listener.Options = listener.Options {
  request_read_timeout: 30s,
  shutdown_timeout: 4s,
}

pub fn handle_connection(edit connection: listener.Connection, keys: Keys) {
  connection.mark_idle()
  hello = connection.read_line(max_line_size)
  caller = keys.identify(connection.socket, protocol.parse_hello(hello)) catch refusal {
    return connection.send("{refusal.reply()}\n")
  }

  connection.send("OK {caller.describe()}\n")
  connection.idle_timeout = forever  // Hours may pass between reports. Keepalive drops a dead link.
  connection.read_timeout = 30s
  answer_requests(edit connection, caller)
}

fn answer_requests(edit connection: listener.Connection, caller: Caller) {
  var is_watching = false, last_sent = 0
  loop {
    if is_watching and bulletin.newer_than(last_sent) is some(edition) {
      connection.send(edition.text)
      last_sent = edition.number
    }

    connection.mark_idle()  // A shutdown doesn't wait for a connection that is between requests.
    line = connection.read_line_or(max_line_size, bulletin.published, () => {
      is_watching and bulletin.newer_than(last_sent) is not none
    }) else continue

    request = protocol.parse(line) catch refusal {
      connection.send("{refusal.reply()}\n")

      // The client may be speaking another protocol, so its later lines mustn't run as commands.
      if refusal is :unknown_command { return }
      continue
    }

    connection.flush()  // Earlier replies mustn't wait for the disk or for the next board.
    match request {
      :command(command) => connection.send("{save(caller, command)}\n")
      :show => {
        edition = bulletin.up_to_date() else fail listener.EndReason.aborted
        connection.send(edition.text)
        last_sent = edition.number
      }
      :watch => {
        connection.send("OK\n")
        is_watching = true
        last_sent = 0
      }
    }
  }
}

// Returns the reply.
fn save(caller: Caller, command: Command) -> Text {
  // The reply is OK only if the store says that the change is on disk.
  claim result.starts_with("ERR ") or saved_state.Database.change returned _

  database.change(
    rules.no_caller(),
    (state, tx) => commands.run(edit state, caller, command, tx.now),
  ) catch e {
    match e {
      Refusal(refusal) => refusal.reply()
      error.Error(failure) => {
        Log.line("can't save a change: {failure}")
        "ERR send-again"
      }
    }
  }
}

pub fn send_goodbye(socket: net.Conn, reason: listener.EndReason) {
  match reason {
    :full => _ = Net.write(socket, "ERR server-full\n")
    :too_long => _ = Net.write(socket, "ERR line-too-long\n")
    :draining | :idle | :stopped(_) | :closed | :aborted => {}
  }
}
