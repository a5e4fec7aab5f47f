// RANGE, which corrects the range on one side of an id's road, however many segments that's now in.
import ./atlas { Atlas, Piece }
import ./frontage
import ./ranges { Range }
import ./refusal { Refusal }
import ./routes { Route, Side }
import ./segment_edits
import ./segments { Segment, SegmentId }

// Sets the range as if on the id's whole road, and then splits that at each junction in turn.
pub fn set_range(edit atlas: Atlas, id: SegmentId, side: Side, range: Range?) {
  claim atlas.has_houses_of(old atlas)
  claim atlas.has_roads_of(old atlas) and atlas.keeps_ids_of(old atlas)
  claim if succeeds and (old atlas).is_sound() { atlas.is_sound() }

  // A range is only accepted if it has the side's houses in order, and only `unfit` if it doesn't.
  claim if (old atlas).route_of(id) is some(road) {
    if (old atlas).is_in_order(road, side, range) {
      if fails reason { reason != :unfit }
    } else {
      fails
    }
  }

  route = atlas.intact_route(id)
  parts = unbroken_parts(route, atlas.pieces(id))
  street = parts[0].piece.segment.street
  if parts.any(part => part.piece.segment.street != street) { fail Refusal.streets }
  if not frontage.fits(atlas, route, side, range) { fail Refusal.unfit }

  spec whole = route
  var rest = Segment { street, route, left: none, right: none }.with_range(side, range)
  for i, part in parts {
    invariant atlas.has_houses_of(old atlas)
    invariant atlas.has_roads_of(old atlas) and atlas.keeps_ids_of(old atlas)
    invariant every j in i..parts.size {
      atlas.segment(parts[j].piece.id) == parts[j].piece.segment
    }

    invariant routes.is_part_of(rest.route, whole, meters_of(parts[..i]))
    invariant rest.route.meters() == whole.meters() - meters_of(parts[..i])
    invariant if (old atlas).is_sound() {
      atlas.is_sound() and atlas.is_in_order(rest.route, side, rest.range(side))
    }

    (near, far) = rest.route.cut(part.piece.segment.route.length())
    proof routes.cut_part(rest.route, whole, meters_of(parts[..i]), near, far)
    prove every at: Int { near.ground(at, side) == part.way().ground(at, side) }
    (share, beyond) = if far.length() == 0 {
      (rest.range(side), none)
    } else {
      segment_edits.split_side(atlas, rest, side, near, far)
    }

    proof if (old atlas).is_sound() {
      if far.meters() == 0 { atlas.same_way_keeps_order(rest.route, near, side, share) }
      prove atlas.is_in_order(far, side, beyond)
      atlas.same_way_keeps_order(near, part.way(), side, share)
    }

    part.set_range(edit atlas, side, share)
    rest = Segment { ..rest, route: far }.with_range(side, beyond)
  }
}

// A segment on an id's road. It may have been turned round, and run against the id.
data Part { piece: Piece, is_turned: Bool }

// Its route, as the id runs.
spec fn Part.way(self) -> Route {
  if @is_turned { @piece.segment.route.reversed() } else { @piece.segment.route }
}

spec fn meters_of(parts: [Part]) -> Int { parts.sum(part => part.piece.segment.route.meters()) }

// The segments that a route is now in, from its start. Each has to be one unbroken part of it.
fn unbroken_parts(route: Route, pieces: [Piece]) -> List<Part> {
  require route.length() <= routes.max_meters
  claim if fails reason { reason == :joined }
  claim if succeeds { result.map(part => part.piece) == pieces }
  claim if succeeds {
    every i in 0..result.size {
      routes.is_part_of(result[i].way(), route, meters_of(result[..i]))
    }
  }

  var parts = List<Part>(), rest = route
  for piece in pieces {
    // `rest` is the road beyond the parts that have been found.
    invariant routes.is_part_of(rest, route, meters_of(parts))

    own = piece.segment.route
    if own.length() > rest.length() { fail Refusal.joined }
    (near, far) = rest.cut(own.length())
    proof routes.cut_part(rest, route, meters_of(parts), near, far)
    if near != own and near != own.reversed() { fail Refusal.joined }
    parts.push(Part { piece, is_turned: near != own })
    rest = far
  }

  parts
}

// The side and the range are given as the id runs.
fn Part.set_range(self, edit atlas: Atlas, side: Side, range: Range?) {
  proved require atlas.segment(@piece.id) == @piece.segment
  claim atlas.has_houses_of(old atlas)
  claim atlas.has_roads_of(old atlas) and atlas.keeps_ids_of(old atlas)
  claim every id: SegmentId {
    id == @piece.id or atlas.segment(id) == (old atlas).segment(id)
  }

  claim if (old atlas).is_sound() and (old atlas).is_in_order(@way(), side, range) {
    atlas.is_sound()
  }

  if @is_turned {
    proof if atlas.is_sound() and atlas.is_in_order(@way(), side, range) {
      atlas.turning_back_keeps_order(@piece.segment.route, side, range)
    }

    atlas.set_range(@piece, side.other(), range.map(numbers => numbers.reversed()))
  } else {
    atlas.set_range(@piece, side, range)
  }
}
