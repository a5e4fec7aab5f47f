// The latest changes to the map, which all subscribers read, each at its own pace. They aren't
// saved, since a subscriber starts afresh after a restart.
import server/store
import ./atlas { Piece }
import ./frontage { Listing }
import ./geometry { Area }

// Roughly how many houses and stretches the feed holds.
const max_weight = 200_000

// One line of a view or a change.
pub type Entry = gone(Piece) | segment(Piece) | house(Listing) | removed(Listing)

pub fn Entry.touches(self, area: Area) -> Bool {
  match self {
    :gone(piece) | :segment(piece) => piece.segment.route.touches(area)
    :house(listing) | :removed(listing) => area.has(listing.point)
  }
}

fn Entry.weight(self) -> Int {
  match self {
    :gone(piece) | :segment(piece) => 1 + piece.segment.route.stretches.size
    :house(_) | :removed(_) => 1
  }
}

// `total_weight` includes every earlier change since the server started.
data Change { entries: Frozen<List<Entry>>, total_weight: Int }

pub type Feed {
  pub readonly version: Int = 0,  // how many changes the map has ever had
  changes: store.Table<Int, Change, store.Unsaved> = store.Table(),
}

pub Feed is store.Tables

pub fn Feed.new() -> Feed { Feed {} }

// Returns none if the change has been dropped to make room.
pub fn Feed.entries_of(self, version: Int) -> Frozen<List<Entry>>? {
  @changes.get(version)?.entries
}

pub fn Feed.publish(edit self, take entries: List<Entry>, room: Int = max_weight) {
  if entries.is_empty() { return }
  total_weight =
    (@changes.get(@version)?.total_weight else 0) + entries.sum(entry => entry.weight())
  @version += 1
  @changes.insert(@version, Change { entries: Frozen.of(entries), total_weight })

  while @changes.all().limit(1).to_list().first() is some((version, oldest))
      and total_weight - oldest.total_weight > room {
    @changes.remove(version)
  }
}
