// The latest changes to the map, which all subscribers read, each at its own pace. They aren't
// saved, since a subscriber starts afresh after a restart. subscriptions.stet decides how long
// each is kept.
import bytes
import server/store
import ./atlas { Piece }
import ./frontage { Listing }
import ./geometry { Area }

// Roughly the bytes that a change takes, apart from its entries.
const row_overhead = 128

// One line of a view or a change.
pub type Entry = gone(Piece) | segment(Piece) | house(Listing) | removed(Listing)

pub fn Entry.touches(self, area: Area) -> Bool {
  match self {
    :gone(piece) | :segment(piece) => piece.segment.route.touches(area)
    :house(listing) | :removed(listing) => area.has(listing.point)
  }
}

// `start` and `end` are a running total of bytes, before this change and after it.
data Change { entries: Frozen<List<Entry>>, start: Int, end: Int }

pub type Feed {
  pub readonly version: Int = 0,  // how many changes the map has ever had
  changes: store.Table<Int, Change, store.Unsaved> = store.Table(),
}

pub Feed is store.Tables

pub fn Feed.new() -> Feed { Feed {} }

pub fn Feed.has(self, version: Int) -> Bool { @changes.has(version) }

// Returns none if the change has been dropped.
pub fn Feed.entries_of(self, version: Int) -> Frozen<List<Entry>>? {
  @changes.get(version)?.entries
}

pub fn Feed.publish(edit self, take entries: List<Entry>) {
  if entries.is_empty() { return }
  size = row_overhead + (bytes.memory_size(entries) else panic("entries are plain data"))
  start = @changes.get(@version)?.end else 0
  @version += 1
  @changes.insert(@version, Change { entries: Frozen.of(entries), start, end: start + size })
}

// About how much memory is taken by the changes from `first` to `last` that are still here.
pub fn Feed.bytes_of(self, first: Int, last: Int) -> Int {
  oldest = @changes.all().from(first).through(last).limit(1).values().first() else return 0
  newest = @changes.get(last) else panic("only the oldest changes are dropped")
  newest.end - oldest.start
}

pub fn Feed.drop_through(edit self, last: Int) {
  for version in @changes.all().through(last).keys() { @changes.remove(version) }
}
