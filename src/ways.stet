// A way is a segment as it's passed in one direction, which may be against its own. Every side and
// range here is given as the way runs, unless it's called stored.
import ./atlas { Atlas, Piece }
import ./geometry { Point }
import ./ranges { Range }
import ./routes { Route, Side }
import ./segments { Segment, SegmentId }

// If it's turned, it goes from the segment's end to its start.
pub data Way { piece: Piece, is_turned: Bool }

pub fn Way.segment(self) -> Segment {
  if @is_turned { @piece.segment.reversed() } else { @piece.segment }
}

pub fn Way.route(self) -> Route {
  if @is_turned { @piece.segment.route.reversed() } else { @piece.segment.route }
}

pub fn Way.end(self) -> Point {
  if @is_turned { @piece.segment.route.start() } else { @piece.segment.route.end() }
}

pub fn Way.stored_side(self, side: Side) -> Side {
  if @is_turned { side.other() } else { side }
}

// Turns a stored range to run as the way does, or back.
pub fn Way.turn(self, range: Range) -> Range {
  if @is_turned { range.reversed() } else { range }
}

pub fn Way.range(self, side: Side) -> Range? { @turn(try @piece.segment.range(@stored_side(side))) }

pub fn Way.set_range(self, edit atlas: Atlas, side: Side, range: Range?) {
  spec stored_range = range.map(numbers => @turn(numbers))

  proved require atlas.segment(@piece.id) == @piece.segment
  claim atlas.has_houses_of(old atlas)
  claim atlas.has_roads_of(old atlas) and atlas.keeps_ids_of(old atlas)
  claim atlas.segment(@piece.id) == @piece.segment.with_range(@stored_side(side), stored_range)
  claim every id: SegmentId {
    id == @piece.id or atlas.segment(id) == (old atlas).segment(id)
  }

  // The houses can be shown to be in order in either direction.
  claim if (old atlas).is_sound()
      and ((old atlas).is_in_order(@route(), side, range)
        or (old atlas).is_in_order(@piece.segment.route, @stored_side(side), stored_range)) {
    atlas.is_sound()
  }

  proof if @is_turned and atlas.is_sound() and atlas.is_in_order(@route(), side, range) {
    atlas.turning_back_keeps_order(@piece.segment.route, side, range)
  }

  atlas.set_range(@piece, @stored_side(side), range.map(numbers => @turn(numbers)))
}
