// Handles one connection. An edit gets its reply only once it's safely on disk, and a query sees
// only what's on disk.
import error
import net
import server/listener
import server/rules
import ./atlas { database }
import ./refusal { Refusal }
import ./replies
import ./requests

const max_line_size = 8_192

pub const options: listener.Options = listener.Options {
  idle_timeout: 1h,
  request_read_timeout: 30s,
  shutdown_timeout: 4s,
}

pub fn handle_connection(edit connection: listener.Connection) {
  loop {
    connection.mark_idle()  // A shutdown doesn't wait for a connection that is between requests.
    line = connection.read_line(max_line_size)
    reply = respond(line) catch e {
      match e {
        // The client may be speaking another protocol, so its later lines mustn't run as commands.
        Refusal(:unknown) => return connection.send("ERR unknown\n")
        Refusal(reason) => "ERR {reason.name}\n"
        error.Error(failure) => {
          Log.line("can't save an edit: {failure}")
          if not failure.had_no_effect() { return connection.send("ERR unsure\n") }
          "ERR unsaved\n"
        }
      }
    }

    connection.send(reply)
  }
}

fn respond(line: [u8]) -> Text {
  match requests.parse(line) {
    :query(query) => replies.to_query(database.state(), query)
    :command(command) =>
      database.change(rules.no_caller(), (atlas, _) => replies.to_command(edit atlas, command))
  }
}

pub fn send_goodbye(socket: net.Conn, reason: listener.EndReason) {
  match reason {
    :full => _ = Net.write(socket, "ERR busy\n")
    :too_long => _ = Net.write(socket, "ERR too_long\n")
    :draining | :idle | :stopped(_) | :closed | :aborted => {}
  }
}
