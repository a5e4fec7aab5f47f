// Keeps track of how far each subscriber has read, and decides how long the feed keeps its news.
//
// Each edit first drops the *stale* changes, which are those that every subscriber has either seen
// or fallen too far behind to wait for. A subscriber gets RESET just when its next change has been
// dropped, so `Position.is_keeping_up` is the rule for that.
import runtime
import server/rules
import ./atlas { Atlas, database }
import ./feed { Feed }
import ./geometry { Area }
import ./refusal { Refusal }

// The bytes of news that may wait for a subscriber, however little or much memory is free.
const min_backlog = 256 << 10
const max_backlog = 32 << 20

// If stale news takes more bytes than this, it's freed before an edit runs.
const max_stale_bytes = 64 << 10

// ## Where each subscriber is

// However its connection ends, a subscription is dropped, and that runs the cleanup.
pub unique type Subscription { id: Int, pub readonly area: Area } cleanup Subscribers.remove(id)

// Starts one for a client that's being sent the area as it was at version `seen`.
pub fn Subscription.new(area: Area, seen: Int) -> Subscription { Subscribers.add(area, seen) }

// Returns the version that it had seen until now. The changes in between may then be dropped, so
// the caller has to hold a state of the map that has them.
pub fn Subscription.advance_to(self, version: Int) -> Int {
  Subscribers.advance(@id, version) else panic("a subscription has a position until it's dropped")
}

data Position { seen: Int, is_editing: Bool = false }

// The subscriber counts as editing until this is dropped, however its edit ends.
unique type Editing { id: Int } cleanup Subscribers.end_edit(id)

shared port Subscribers = Positions { add, remove, advance, begin_edit, end_edit, all }
default Subscribers = Positions {}

type Positions { last_id: Int = 0, by_id: Map<Int, Position> = Map() }

fn Positions.add(edit self, area: Area, seen: Int) -> Subscription {
  @last_id += 1
  @by_id[@last_id] = Position { seen }
  Subscription { id: @last_id, area }
}

fn Positions.remove(edit self, id: Int) { @by_id.swap_remove(id) }

fn Positions.advance(edit self, id: Int, version: Int) -> Int? {
  edit position = @by_id.get(id) else return none
  replace(edit position.seen, version)
}

fn Positions.begin_edit(edit self, id: Int) -> Editing {
  if edit @by_id.get(id) is some(position) { position.is_editing = true }
  Editing { id }
}

fn Positions.end_edit(edit self, id: Int) {
  if edit @by_id.get(id) is some(position) { position.is_editing = false }
}

// Most subscribers are at the same position, which is given once.
fn Positions.all(self) -> List<Position> { Set.of(@by_id.values()).keys() }

// ## Which news is kept

// A subscriber has fallen too far behind once over `room` bytes of changes wait behind its next.
// But it isn't sent news while its own edit runs, so it can't be said to lag then.
fn Position.is_keeping_up(self, feed: Feed, room: Int) -> Bool {
  @is_editing or feed.bytes_of(@seen + 2, feed.version) <= room
}

// An eighth of the memory that edits have left. The store refuses them at three quarters of the
// limit.
fn backlog_room() -> Int {
  limit = runtime.read(:memory_limit) else return max_backlog
  used = runtime.read(:memory_long_lived) else return max_backlog
  ((limit / 4 * 3 - used) / 8).clamp(min_backlog, max_backlog)
}

// The version of the last stale change.
fn last_stale(feed: Feed, positions: [Position], room: Int) -> Int {
  waiting = positions.filter(it => feed.has(it.seen + 1) and it.is_keeping_up(feed, room))
  waiting.map(it => it.seen).min() else feed.version
}

// Returns that version for the map as it is now, and the bytes that the stale news takes.
fn find_stale_news() -> (Int, Int) {
  atlas = database.state()
  last = last_stale(atlas.feed, Subscribers.all(), backlog_room())
  (last, atlas.feed.bytes_of(1, last))
}

// Saves an edit, and drops the stale news with it. `own` is the subscription of the clerk who sent
// it, if any.
pub inline fn change_map(
  own: Subscription?,
  make_edit: fn(edit Atlas) -> Text fails Refusal,
) -> Text {
  _editing = own.map(it => Subscribers.begin_edit(it.id))
  (last, stale_bytes) = find_stale_news()

  // Dropped news is freed only once its change is saved, and the edit may need that memory.
  if stale_bytes > max_stale_bytes {
    database.change(rules.no_caller(), (atlas, _) => atlas.drop_news_through(last)) catch e {
      Log.line("can't drop stale news: {e}")
    }
  }

  database.change(rules.no_caller(), (atlas, _) => {
    atlas.drop_news_through(last)
    make_edit(edit atlas)
  })
}
