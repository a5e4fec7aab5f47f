// What clerks can do to the map. Each edit works on a draft of the Atlas, which is discarded if the
// edit is refused.
import ./atlas { Atlas }
import ./refusal { Refusal }
import ./segments { Segment, SegmentId }

pub fn add(edit atlas: Atlas, segment: Segment) -> SegmentId {
  lines = segment.route.stretches.map(stretch => stretch.line)
  if Set.of(lines).size < lines.size or lines.any(line => atlas.has_road_on(line)) {
    fail Refusal.drawn
  }

  atlas.add_segment(Segment { ..segment, street: atlas.usual_spelling(segment.street) })
}
