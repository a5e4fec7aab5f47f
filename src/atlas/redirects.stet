// Takes an id, however old, to the road that it means now. That goes from the id's route to the
// ground, and from there to the segments that have it today.
part of atlas

// The route that an id names, even if it has been retired or its road has been erased.
fn Atlas.route_even_if_erased(self, id: SegmentId) -> Route {
  claim if succeeds { result == @route_of(id) }

  @segments.get(id)?.route else @retired.get(id) else fail Refusal.missing
}

// The same for an edit to an id's whole road, so it's `missing` if any of that has been erased.
pub fn Atlas.intact_route(self, id: SegmentId) -> Route {
  claim if succeeds { result == @route_of(id) }
  claim if succeeds {
    every spot: Spot { @leads_to(id, spot) == result.passes(spot) }
  }

  route = @route_even_if_erased(id)
  if @segments.has(id) { return route }
  if not route.stretches.all(stretch => @is_intact(id, stretch)) { fail Refusal.missing }
  route
}

// The spot that a place on an id's route means. It's `missing` if the road there has been erased.
pub fn Atlas.spot(self, id: SegmentId, place: Place) -> Spot {
  claim if succeeds { result == @ground(id, place.at, place.side) }

  route = @route_even_if_erased(id)
  spot = route.spot(place) else {
    is_erased = route.stretches.all(stretch => @ids_along(id, stretch).is_empty())
    fail if is_erased { Refusal.missing } else { Refusal.off_end }
  }

  if @segments.has(id) { return spot }
  if @is_cleared_since(id, spot.line) or @road_at(spot.line, spot.meter) is none {
    fail Refusal.missing
  }

  spot
}

// Finds the segment that a spot is beside now. It takes one lookup, however many edits there have
// been.
pub fn Atlas.locate(self, spot: Spot) -> (Piece, Place) {
  claim result.0.segment.route.ground(result.1.at, result.1.side) == spot
  claim @segment(result.0.id) == result.0.segment

  (id, _) = @road_at(spot.line, spot.meter) else panic("the spot is beside a road")
  piece = @piece(id)
  (piece, piece.segment.route.place_of(spot) else panic("the segment has that meter"))
}

// The segments that now have any part of an id's road, in the order that it meets them.
pub fn Atlas.pieces(self, id: SegmentId) -> List<Piece> {
  claim if succeeds { @has_pieces(result) }
  claim if fails reason { reason == :missing }

  var ids = Set<SegmentId>()
  for stretch in @route_even_if_erased(id).stretches { ids.extend(@ids_along(id, stretch)) }

  if ids.is_empty() { fail Refusal.missing }
  ids.map(found => @piece(found))
}

// The same for one stretch of the id's route.
fn Atlas.ids_along(self, id: SegmentId, stretch: Stretch) -> List<SegmentId> {
  (line, low, high) = (stretch.line, stretch.low(), stretch.high())
  if @is_cleared_since(id, line) { return [] }
  var ids = @segments.all_by(it => it.stretch).after((line, low)).before((line, high)).keys()
  if @road_at(line, low) is some((first, _)) { ids.insert(0, first) }
  if not stretch.is_forward() { ids.reverse() }
  ids
}

// The segments that have all of an id's road, and no road that the clerk didn't see.
pub fn Atlas.own_pieces(self, id: SegmentId) -> List<Piece> {
  claim if succeeds { @has_pieces(result) }
  claim if succeeds {
    every piece in result {
      every spot: Spot {
        if piece.segment.route.passes(spot) { @leads_to(id, spot) }
      }
    }
  }

  route = @intact_route(id)
  pieces = @pieces(id)
  if not pieces.all(piece => route.covers(piece.segment.route)) { fail Refusal.joined }
  pieces
}

// Whether none of this stretch of the id's route has been erased.
fn Atlas.is_intact(self, id: SegmentId, stretch: Stretch) -> Bool {
  claim every spot: Spot {
    if result and stretch.has(spot) { @has_road_at(spot) and not @is_cleared_since(id, spot.line) }
  }

  not @is_cleared_since(id, stretch.line)
    and stretch.is_covered(meter => @road_at(stretch.line, meter).map(((_, found)) => found))
}

// If so, any road on this line is newer than the id, which mustn't lead to it.
fn Atlas.is_cleared_since(self, id: SegmentId, line: Line) -> Bool {
  @cleared.get(line) is some(last_id) and Int(id) <= last_id
}
