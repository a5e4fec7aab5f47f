// How far each subscriber has read in the feed, so that it can drop what none of them needs.

pub shared port Bookmarks = Positions { add, move_to, remove, all }
default Bookmarks = Positions {}

// However its connection ends, a subscriber's bookmark is dropped, and that runs the cleanup.
pub unique type Bookmark { pub readonly id: Int } cleanup Bookmarks.remove(id)

// A subscriber isn't sent news while its own edit runs, so it can't be said to lag then.
pub data Position { seen: Int, is_editing: Bool = false }

pub type Positions { last_id: Int = 0, by_id: Map<Int, Position> = Map() }

pub fn Positions.add(edit self, position: Position) -> Bookmark {
  @last_id += 1
  @by_id[@last_id] = position
  Bookmark { id: @last_id }
}

pub fn Positions.move_to(edit self, id: Int, seen: Int) { @by_id[id] = Position { seen } }

pub fn Positions.remove(edit self, id: Int) { @by_id.swap_remove(id) }

// Most subscribers are at the same position, which is given once.
pub fn Positions.all(self) -> List<Position> { Set.of(@by_id.values()).keys() }
