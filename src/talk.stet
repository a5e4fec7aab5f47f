// Handles one connection. An edit gets its reply only once it's safely on disk, and a query sees
// only what's on disk.
import error
import net
import tasks
import server/listener
import ./atlas { Atlas, database }
import ./refusal { Refusal }
import ./replies
import ./requests { Query }
import ./subscriptions { Subscription }

const max_line_size = 8_192
const idle_timeout = 1h
const batch_size = 16_384

// An old version of the map stays in memory for as long as a client takes to read from it.
const max_output_time = 10m

pub const options: listener.Options = listener.Options {
  idle_timeout,
  request_read_timeout: 30s,
  shutdown_timeout: 4s,
}

pub fn handle_connection(edit connection: listener.Connection) {
  var subscription: Subscription? = none
  loop {
    line = next_line(edit connection, subscription)
    respond(edit connection, edit subscription, line) catch e {
      match e {
        // The client may be speaking another protocol, so its later lines mustn't run as commands.
        Refusal(:unknown) => return connection.send("ERR unknown\n")
        Refusal(reason) => connection.send("ERR {reason.name}\n")
        error.Error(failure) => {
          Log.line("can't save an edit: {failure}")
          if not failure.had_no_effect() { return connection.send("ERR unsure\n") }
          connection.send("ERR unsaved\n")
        }
        listener.EndReason(reason) => fail reason
      }
    }
  }
}

// Sends news while it waits, so news never comes in the middle of a reply.
fn next_line(edit connection: listener.Connection, subscription: Subscription?) -> List<u8> {
  if subscription is some(watched) {
    // A subscriber may only listen. TCP keepalive drops a dead one.
    connection.idle_timeout = forever
    loop {
      seen = send_news(edit connection, watched)
      news = database.watch(atlas => atlas.feed.version > seen) catch _ {
        fail listener.EndReason.aborted
      }

      connection.mark_idle()
      return connection.read_line_or(max_line_size, news.key, () => news.is_due()) else continue
    }
  }

  connection.idle_timeout = idle_timeout
  connection.mark_idle()  // A shutdown doesn't wait for a connection that is between requests.
  connection.read_line(max_line_size)
}

// Returns the version that the subscriber has now seen.
fn send_news(edit connection: listener.Connection, watched: Subscription) -> Int {
  atlas = database.state()
  seen = watched.advance_to(atlas.feed.version)
  var output = Output()
  replies.write_news(atlas, watched.area, seen, text => output.add(edit connection, text))
  output.finish(edit connection)
  atlas.feed.version
}

fn respond(edit connection: listener.Connection, edit subscription: Subscription?, line: [u8]) {
  match requests.parse(line) {
    :command(command) => {
      reply =
        subscriptions.change_map(subscription, atlas => replies.to_command(edit atlas, command))
      connection.send(reply)
    }
    :query(query) => answer(edit connection, database.state(), query)
    :watch(area) => {
      // The view and the version come from one state, so no change is missed or sent twice.
      atlas = database.state()
      started = Subscription(area, atlas.feed.version)
      answer(edit connection, atlas, :view(area))
      subscription = started
    }
    :unwatch => {
      subscription = none
      connection.send("OK\n")
    }
  }
}

fn answer(edit connection: listener.Connection, atlas: Atlas, query: Query) {
  var output = Output()
  replies.to_query(atlas, query, text => output.add(edit connection, text))
  output.finish(edit connection)
}

// Sends a long message in batches, so that it takes little memory and other clients get their
// turns.
type Output { deadline: MonotonicTime, batch: Text = "" }

fn Output.new() -> Output { Output { deadline: Clock.monotonic() + max_output_time } }

fn Output.add(edit self, edit connection: listener.Connection, text: Str) {
  @batch.add(text)
  if @batch.size < batch_size { return }
  connection.send(replace(edit @batch, ""))
  if not tasks.yield_now() or Clock.monotonic() > @deadline { fail listener.EndReason.aborted }
}

fn Output.finish(take self, edit connection: listener.Connection) { connection.send(@batch) }

pub fn send_goodbye(socket: net.Conn, reason: listener.EndReason) {
  match reason {
    :full => _ = Net.write(socket, "ERR busy\n")
    :too_long => _ = Net.write(socket, "ERR too_long\n")
    :draining | :idle | :stopped(_) | :closed | :aborted => {}
  }
}
