// The stored map, and the rules that every change to it has to follow.
import server/saved_state
import server/store
import ./geometry { Line, Offset }
import ./refusal { Refusal }
import ./segments { Segment, SegmentId }
import ./streets { Street, StreetKey }

// A change to a whole street holds up all the others, so a street's size has a limit.
const max_segments_per_street = 1_000

data SegmentIndexes { street: store.Index<StreetKey>, stretch: store.Index<(Line, Offset)> }

SegmentIndexes is store.Indexes<SegmentId, Segment> {
  fn add_keys(edit self, _id: SegmentId, segment: Segment) {
    @street.add(segment.street.key())
    for stretch in segment.route.stretches { @stretch.add_unique((stretch.line, stretch.low())) }
  }
}

pub type Atlas {
  last_id: Int = 0,
  segments: store.Table<SegmentId, Segment, store.InMemory, SegmentIndexes> = store.Table(),
}

pub Atlas is store.Tables

pub const database = saved_state.Database<Atlas>.new()

pub fn Atlas.new() -> Atlas { Atlas {} }

pub Atlas is saved_state.Stored {
  fn rules(_before: Atlas, _after: Atlas, edit _tx: saved_state.Tx) {}
}

// ## Segments

pub fn Atlas.segment(self, id: SegmentId) -> Segment { @segments.get(id) else fail Refusal.missing }

pub fn Atlas.has_road_on(self, line: Line) -> Bool {
  @segments.count_by(it => it.stretch, (line, 0)) > 0
}

// Returns the street as the map already spells it, if it's there.
pub fn Atlas.usual_spelling(self, street: Street) -> Street {
  known = @segments.all_with_key(it => it.street, street.key()).limit(1).values()
  known.first()?.street else street
}

pub fn Atlas.add_segment(edit self, take segment: Segment) -> SegmentId {
  if @segments.count_by(it => it.street, segment.street.key()) >= max_segments_per_street
      or segment.route.stretches.size >= segments.max_points {
    fail Refusal.too_big
  }

  @last_id += 1
  @segments.insert(SegmentId(@last_id), segment)
  SegmentId(@last_id)
}
