// Looks up the segments that are on the map now, and adds, retires, erases and changes them.
part of atlas

// The segment that has a meter of a line now, and its stretch there.
fn Atlas.road_at(self, line: Line, meter: Offset) -> (SegmentId, Stretch)? {
  claim if result is some((_, found)) {
    meter < found.high() and every spot: Spot {
      if spot.line == line and meter <= spot.meter < found.high() { @has_road_at(spot) }
    }
  }

  walk = @segments.all_by(it => it.stretch).under(line).through((line, meter)).reversed()
  id = try walk.limit(1).keys().first()
  stretch = @segments.read(id, segment => segment.route.stretch_at(line, meter))
    else panic("an index has only ids that are in its table")
  (id, try stretch)
}

pub fn Atlas.piece(self, id: SegmentId) -> Piece {
  Piece { id, segment: @segments.get(id) else panic("an index has only ids that are in its table") }
}

pub fn Atlas.segments_ending_at(self, point: Point) -> Int {
  @segments.all_by(it => it.end).under(point).count()
}

// The street's segments that start or end at this point.
pub fn Atlas.ids_at(self, point: Point, street: Street) -> List<SegmentId> {
  @segments.all_with_key(it => it.end, (point, street)).keys()
}

pub fn Atlas.add_segment(edit self, take segment: Segment) -> SegmentId {
  claim @has_houses_of(old self)
  claim if (old self).is_consistent() { @keeps_ids_of(old self) }
  claim if succeeds {
    every id: SegmentId { id == result or @route_of(id) == (old self).route_of(id) }
  }

  claim if succeeds {
    (old self).segment(result) is none and @segment(result) == old segment
  }

  claim if succeeds {
    every id: SegmentId { id == result or @segment(id) == (old self).segment(id) }
  }

  claim if succeeds {
    every spot: Spot {
      @has_road_at(spot) == ((old self).has_road_at(spot) or (old segment).route.passes(spot))
    }
  }

  claim if succeeds and (old self).is_consistent() and (old self).has_room_for(old segment) {
    @is_consistent()
  }

  if segment.route.stretches.size >= segments.max_points { fail Refusal.too_big }
  @last_id += 1
  @segments.insert(SegmentId(@last_id), segment)
  @check_size(segment.street)
  SegmentId(@last_id)
}

// The caller has to add segments that cover the same road, unless it's `erase`.
pub fn Atlas.retire(edit self, piece: Piece) {
  proved require @segment(piece.id) == piece.segment
  claim @has_houses_of(old self) and @keeps_ids_of(old self)
  claim every id: SegmentId {
    @segment(id) == if id == piece.id { none } else { (old self).segment(id) }
  }

  claim every id: SegmentId { @route_of(id) == (old self).route_of(id) }
  claim if (old self).is_consistent() { @is_consistent() and @has_room_for(piece.segment) }
  claim every spot: Spot {
    (old self).has_road_at(spot) == (@has_road_at(spot) or piece.segment.route.passes(spot))
  }

  @segments.remove(piece.id)
  @retired.insert(piece.id, piece.segment.route)
}

// Takes a segment's road off the map, unless it has a house.
pub fn Atlas.erase(edit self, piece: Piece) {
  proved require @segment(piece.id) == piece.segment
  claim @has_houses_of(old self) and @keeps_ids_of(old self)
  claim if succeeds {
    every id: SegmentId {
      @segment(id) == if id == piece.id { none } else { (old self).segment(id) }
    }
  }

  claim if (old self).is_sound() { @is_sound() and @revives_no_id_of(old self) }

  route = piece.segment.route
  if not @houses_along(route).is_empty() { fail Refusal.occupied }
  @retire(piece)
  for i, stretch in route.stretches {
    invariant every line: Line {
      if route.stretches[..i].any(done => done.line == line) and not has_any_of(@segments, line) {
        @cleared.row(line) == @last_id
      } else {
        @cleared.row(line) == (old @cleared).row(line)
      }
    }

    if not @uses_line(stretch.line) { @cleared.put(stretch.line, @last_id) }
  }
}

// The segment keeps its id.
pub fn Atlas.set_range(edit self, piece: Piece, side: Side, range: Range?) {
  proved require @segment(piece.id) == piece.segment
  claim @has_houses_of(old self) and @has_roads_of(old self) and @keeps_ids_of(old self)
  claim @segment(piece.id) == piece.segment.with_range(side, range)
  claim every id: SegmentId { id == piece.id or @segment(id) == (old self).segment(id) }
  claim if (old self).is_sound() and (old self).is_in_order(piece.segment.route, side, range) {
    @is_sound()
  }

  if piece.segment.range(side) == range { return }
  @segments.put(piece.id, piece.segment.with_range(side, range))
  prove every id: SegmentId, spot: Spot {
    times_past(@segments, id, spot) == times_past(old @segments, id, spot)
  }
}
