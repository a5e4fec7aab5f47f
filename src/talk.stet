// Handles one connection. An edit gets its reply only once it's safely on disk, and a query sees
// only what's on disk.
import error
import net
import tasks
import server/listener
import server/rules
import ./atlas { database }
import ./refusal { Refusal }
import ./replies
import ./requests

const max_line_size = 8_192
const batch_size = 16_384

// An old version of the map stays in memory for as long as a client takes to read from it.
const max_output_time = 10m

pub const options: listener.Options = listener.Options {
  idle_timeout: 1h,
  request_read_timeout: 30s,
  shutdown_timeout: 4s,
}

pub fn handle_connection(edit connection: listener.Connection) {
  loop {
    connection.mark_idle()  // A shutdown doesn't wait for a connection that is between requests.
    line = connection.read_line(max_line_size)
    respond(edit connection, line) catch e {
      match e {
        // The client may be speaking another protocol, so its later lines mustn't run as commands.
        Refusal(:unknown) => return connection.send("ERR unknown\n")
        Refusal(reason) => connection.send("ERR {reason.name}\n")
        error.Error(failure) => {
          Log.line("can't save an edit: {failure}")
          if not failure.had_no_effect() { return connection.send("ERR unsure\n") }
          connection.send("ERR unsaved\n")
        }
        listener.EndReason(reason) => fail reason
      }
    }
  }
}

fn respond(edit connection: listener.Connection, line: [u8]) {
  match requests.parse(line) {
    :query(query) => {
      atlas = database.state()
      var output = Output()
      replies.to_query(atlas, query, text => output.add(edit connection, text))
      output.finish(edit connection)
    }
    :command(command) => connection.send(
      database.change(rules.no_caller(), (atlas, _) => replies.to_command(edit atlas, command))
    )
  }
}

// Sends a long message in batches, so that it takes little memory and other clients get their
// turns.
type Output { deadline: MonotonicTime, batch: Text = "" }

fn Output.new() -> Output { Output { deadline: Clock.monotonic() + max_output_time } }

fn Output.add(edit self, edit connection: listener.Connection, text: Str) {
  @batch.add(text)
  if @batch.size < batch_size { return }
  connection.send(replace(edit @batch, ""))
  if not tasks.yield_now() or Clock.monotonic() > @deadline { fail listener.EndReason.aborted }
}

fn Output.finish(take self, edit connection: listener.Connection) { connection.send(@batch) }

pub fn send_goodbye(socket: net.Conn, reason: listener.EndReason) {
  match reason {
    :full => _ = Net.write(socket, "ERR busy\n")
    :too_long => _ = Net.write(socket, "ERR too_long\n")
    :draining | :idle | :stopped(_) | :closed | :aborted => {}
  }
}
