// Handles one connection. An edit gets its reply only once it's safely on disk, and a query sees
// only what's on disk.
import error
import net
import runtime
import tasks
import server/listener
import server/rules
import ./atlas { Atlas, database }
import ./bookmarks { Bookmark, Bookmarks, Position }
import ./geometry { Area }
import ./refusal { Refusal }
import ./replies
import ./requests { Command, Query }

const max_line_size = 8_192
const idle_timeout = 1h
const batch_size = 16_384

// An old version of the map stays in memory for as long as a client takes to read from it.
const max_output_time = 10m

// The bytes of news that may wait for a subscriber, however little or much memory is free.
const min_backlog = 256 << 10
const max_backlog = 32 << 20

// If stale news takes more bytes than this, it's freed before an edit runs.
const max_stale_bytes = 64 << 10

pub const options: listener.Options = listener.Options {
  idle_timeout,
  request_read_timeout: 30s,
  shutdown_timeout: 4s,
}

// The client has been sent the area as it was at version `seen`.
type Subscription { area: Area, seen: Int, bookmark: Bookmark }

pub fn handle_connection(edit connection: listener.Connection) {
  var subscription: Subscription? = none
  loop {
    line = next_line(edit connection, edit subscription)
    respond(edit connection, edit subscription, line) catch e {
      match e {
        // The client may be speaking another protocol, so its later lines mustn't run as commands.
        Refusal(:unknown) => return connection.send("ERR unknown\n")
        Refusal(reason) => connection.send("ERR {reason.name}\n")
        error.Error(failure) => {
          Log.line("can't save an edit: {failure}")
          if not failure.had_no_effect() { return connection.send("ERR unsure\n") }
          connection.send("ERR unsaved\n")
        }
        listener.EndReason(reason) => fail reason
      }
    }
  }
}

// Sends news while it waits, so news never comes in the middle of a reply.
fn next_line(edit connection: listener.Connection, edit subscription: Subscription?) -> List<u8> {
  if edit subscription is some(watched) {
    // A subscriber may only listen. TCP keepalive drops a dead one.
    connection.idle_timeout = forever
    loop {
      send_news(edit connection, edit watched)
      seen = watched.seen
      news = database.watch(atlas => atlas.feed.version > seen) catch _ {
        fail listener.EndReason.aborted
      }

      connection.mark_idle()
      return connection.read_line_or(max_line_size, news.key, () => news.is_due()) else continue
    }
  }

  connection.idle_timeout = idle_timeout
  connection.mark_idle()  // A shutdown doesn't wait for a connection that is between requests.
  connection.read_line(max_line_size)
}

fn send_news(edit connection: listener.Connection, edit watched: Subscription) {
  atlas = database.state()
  Bookmarks.move_to(watched.bookmark.id, atlas.feed.version)  // `atlas` keeps the news up to there.
  var output = Output()
  replies.write_news(atlas, watched.area, watched.seen, text => output.add(edit connection, text))
  output.finish(edit connection)
  watched.seen = atlas.feed.version
}

fn respond(edit connection: listener.Connection, edit subscription: Subscription?, line: [u8]) {
  match requests.parse(line) {
    :command(command) => connection.send(run_command(command, subscription))
    :query(query) => answer(edit connection, database.state(), query)
    :watch(area) => {
      // The view and the version come from one state, so no change is missed or sent twice.
      atlas = database.state()
      bookmark = Bookmarks.add(Position { seen: atlas.feed.version })
      answer(edit connection, atlas, :view(area))
      subscription = Subscription { area, seen: atlas.feed.version, bookmark }
    }
    :unwatch => {
      subscription = none
      connection.send("OK\n")
    }
  }
}

// Each edit drops the news that has gone stale. That's freed only once the edit is saved, so if
// there's much of it, it goes first, in a change of its own.
fn run_command(command: Command, subscription: Subscription?) -> Text {
  _held = subscription.map(it => Bookmarks.add(Position { seen: it.seen, is_editing: true }))
  (last_stale, stale_bytes) = find_stale_news()
  if stale_bytes > max_stale_bytes {
    database.change(rules.no_caller(), (atlas, _) => atlas.drop_news_through(last_stale)) catch e {
      Log.line("can't drop stale news: {e}")
    }
  }

  database.change(rules.no_caller(), (atlas, _) => {
    atlas.drop_news_through(last_stale)
    replies.to_command(edit atlas, command)
  })
}

// Returns its last version, and its size.
fn find_stale_news() -> (Int, Int) {
  atlas = database.state()
  last = atlas.feed.last_stale(Bookmarks.all(), backlog_room())
  (last, atlas.feed.bytes_of(1, last))
}

// An eighth of the memory that edits have left. The store refuses them at three quarters of the
// limit.
fn backlog_room() -> Int {
  limit = runtime.read(:memory_limit) else return max_backlog
  used = runtime.read(:memory_long_lived) else return max_backlog
  ((limit / 4 * 3 - used) / 8).clamp(min_backlog, max_backlog)
}

fn answer(edit connection: listener.Connection, atlas: Atlas, query: Query) {
  var output = Output()
  replies.to_query(atlas, query, text => output.add(edit connection, text))
  output.finish(edit connection)
}

// Sends a long message in batches, so that it takes little memory and other clients get their
// turns.
type Output { deadline: MonotonicTime, batch: Text = "" }

fn Output.new() -> Output { Output { deadline: Clock.monotonic() + max_output_time } }

fn Output.add(edit self, edit connection: listener.Connection, text: Str) {
  @batch.add(text)
  if @batch.size < batch_size { return }
  connection.send(replace(edit @batch, ""))
  if not tasks.yield_now() or Clock.monotonic() > @deadline { fail listener.EndReason.aborted }
}

fn Output.finish(take self, edit connection: listener.Connection) { connection.send(@batch) }

pub fn send_goodbye(socket: net.Conn, reason: listener.EndReason) {
  match reason {
    :full => _ = Net.write(socket, "ERR busy\n")
    :too_long => _ = Net.write(socket, "ERR too_long\n")
    :draining | :idle | :stopped(_) | :closed | :aborted => {}
  }
}
