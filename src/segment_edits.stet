// ADD, ERASE, SPLIT, REVERSE and JOIN. Like every edit, each works on a draft of the Atlas, which
// is discarded if the edit is refused. One that's given a retired id acts on whatever is there now.
import ./atlas { Atlas, Piece, max_houses_per_street, max_segments_per_street }
import ./frontage
import ./ranges { Range }
import ./refusal { Refusal }
import ./routes { Place, Route, Side, Spot }
import ./segments { Segment, SegmentId }
import ./ways { Way }

pub fn add(edit atlas: Atlas, segment: Segment) -> SegmentId {
  claim if succeeds {
    every spot: Spot {
      atlas.has_road_at(spot) == ((old atlas).has_road_at(spot) or segment.route.passes(spot))
    }
  }

  claim atlas.has_houses_of(old atlas)
  claim if succeeds and (old atlas).is_sound() {
    atlas.is_sound() and atlas.keeps_ids_of(old atlas) and atlas.revives_no_id_of(old atlas)
  }

  route = segment.route
  if route.repeats_a_line() or route.stretches.any(stretch => atlas.is_drawn(stretch.line)) {
    fail Refusal.drawn
  }

  prove if atlas.is_sound() { atlas.has_room_for(segment) } by {
    atlas.empty_road_is_numbered(segment)
  }

  atlas.add_segment(Segment { ..segment, street: atlas.usual_spelling(segment.street) })
}

pub fn erase(edit atlas: Atlas, id: SegmentId) {
  claim atlas.has_houses_of(old atlas)
  claim if succeeds { has_erased(old atlas, atlas, id) }
  claim if succeeds and (old atlas).is_sound() {
    atlas.is_sound() and atlas.keeps_ids_of(old atlas) and atlas.revives_no_id_of(old atlas)
  }

  for piece in atlas.own_pieces(id) { atlas.erase(piece) }
}

// The id led to every meter of each segment that's gone, and no other segment or house has changed.
pub spec fn has_erased(before: Atlas, after: Atlas, id: SegmentId) -> Bool {
  after.only_lacks_segments_of(before) and every other: SegmentId, spot: Spot {
    if before.segment(other) is some(segment) and segment.route.passes(spot) {
      after.segment(other) == segment or before.leads_to(id, spot)
    }
  }
}

// Adds a junction `at` meters from the id's start, and returns the segments before and after it.
pub fn split(edit atlas: Atlas, id: SegmentId, at: Int) -> (SegmentId, SegmentId) {
  claim atlas.has_houses_of(old atlas)
  claim if succeeds { atlas.has_roads_of(old atlas) }
  claim if succeeds and (old atlas).is_sound() {
    atlas.is_sound() and atlas.keeps_ids_of(old atlas)
  }

  // The second piece has the meter that the clerk named, whichever way the road runs now. Going the
  // clerk's way, it begins with that meter.
  claim if succeeds {
    (old atlas).ground(id, at, :left) is some(spot)
      and result.0 != result.1
      and atlas.segment(result.0) is not none
      and atlas.segment(result.1)?.route is some(far)
      and (far.ground(0, :left) == spot or far.ground(far.meters() - 1, :right) == spot)
  }

  spot = atlas.spot(id, Place { at, side: :left })
  if at == 0 { fail Refusal.off_end }

  // The junction is just before this meter, or just after it if the road has been turned round.
  (piece, place) = atlas.locate(spot)
  cut = if place.side is :left { place.at } else { place.at + 1 }

  whole = piece.segment
  (near, far) = whole.route.cut(cut)
  if not 0 < cut < whole.route.length() { fail Refusal.junction }

  // On a slanted line, the next meter can round to the same point.
  if near.is_one_point() or far.is_one_point() { fail Refusal.junction }

  left = split_side(atlas, whole, :left, near, far)
  right = split_side(atlas, whole, :right, near, far)
  head = Segment { ..whole, route: near, left: left.0, right: right.0 }
  tail = Segment { ..whole, route: far, left: left.1, right: right.1 }
  prove if atlas.is_sound() { atlas.is_numbered(head) and atlas.is_numbered(tail) } by {
    atlas.segment_is_numbered(piece)
  }

  atlas.retire(piece)
  prove if (old atlas).is_sound() { atlas.has_room_for(head) }
  head_id = atlas.add_segment(head)
  prove if (old atlas).is_sound() { atlas.has_room_for(tail) }
  tail_id = atlas.add_segment(tail)
  if place.side is :left { (head_id, tail_id) } else { (tail_id, head_id) }
}

// The ranges of one side, for the two routes that a segment's has been cut into.
pub fn split_side(
  atlas: Atlas,
  whole: Segment,
  side: Side,
  near: Route,
  far: Route,
) -> (Range?, Range?) {
  proved require routes.is_made_of(whole.route, near, far)
  claim if atlas.is_in_order(whole.route, side, whole.range(side))
      and whole.route.meters() <= routes.max_meters {
    atlas.is_in_order(near, side, result.0) and atlas.is_in_order(far, side, result.1)
  }

  cut = near.length()
  gap = frontage.gap(atlas, whole, side, cut, cut) else {
    proof atlas.cut_keeps_side_empty(whole.route, near, far, side)
    return (none, none)
  }

  ranges = gap.split_range()
  prove if atlas.is_in_order(whole.route, side, gap.range)
      and whole.route.meters() <= routes.max_meters {
    atlas.is_in_order(near, side, ranges.0) and atlas.is_in_order(far, side, ranges.1)
  } by {
    atlas.cut_keeps_order(whole.route, near, far, side, gap)
  }

  ranges
}

// Makes the road run against the way that this id ran, and returns the segments that it's now on.
// A piece that has already been turned round is left alone, so two clerks don't undo each other.
pub fn reverse(edit atlas: Atlas, id: SegmentId) -> List<SegmentId> {
  claim atlas.has_houses_of(old atlas)
  claim if succeeds { atlas.has_roads_of(old atlas) }
  claim if succeeds and (old atlas).is_sound() {
    atlas.is_sound() and atlas.keeps_ids_of(old atlas)
  }

  route = atlas.intact_route(id)
  pieces = atlas.pieces(id)
  check_street_sized(atlas, pieces)
  var ids = List<SegmentId>()
  for i, piece in pieces {
    invariant every j in i..pieces.size { atlas.segment(pieces[j].id) == pieces[j].segment }
    invariant if (old atlas).is_sound() { atlas.is_sound() }

    if piece.segment.route.runs_with(route) {
      prove if atlas.is_consistent() { atlas.is_numbered(piece.segment.reversed()) } by {
        atlas.reversal_keeps_order(piece.segment)
      }

      atlas.retire(piece)
      ids.push(atlas.add_segment(piece.segment.reversed()))
    } else {
      ids.push(piece.id)
    }
  }

  ids
}

// An old segment's pieces may have gone to many streets, and each house on them is news.
fn check_street_sized(atlas: Atlas, pieces: [Piece]) {
  if pieces.size > max_segments_per_street { fail Refusal.too_big }
  var houses = 0
  for piece in pieces {
    houses += frontage.entries(atlas, piece).count(entry => entry is :house(_))
    if houses > max_houses_per_street { fail Refusal.too_big }
  }
}

// Removes the junction between two segments. The new one runs the way that the first does now.
pub fn join(edit atlas: Atlas, first_id: SegmentId, second_id: SegmentId) -> SegmentId {
  claim atlas.has_houses_of(old atlas)
  claim if succeeds { atlas.has_roads_of(old atlas) }
  claim if succeeds and (old atlas).is_sound() {
    atlas.is_sound() and atlas.keeps_ids_of(old atlas)
  }

  (one, other) = away_from_junction(atlas.intact_route(first_id), atlas.intact_route(second_id))
  (first, first_starts_there) = way_out(atlas, one)
  (second, second_starts_there) = way_out(atlas, other)
  if first.piece.id == second.piece.id { fail Refusal.same }
  if not (first_starts_there and second_starts_there) { fail Refusal.joined }
  if atlas.segments_ending_at(one.start()) > 2 { fail Refusal.in_use }

  (behind, ahead) = (first.segment().reversed(), second.segment())
  joined = behind.followed_by(ahead)
  prove if atlas.is_sound() {
    atlas.is_numbered(joined) and atlas.is_numbered(joined.reversed())
  } by {
    atlas.segment_is_numbered(first.piece)
    atlas.reversal_keeps_order(first.piece.segment)
    atlas.reversal_keeps_order(first.segment())
    atlas.reversal_keeps_order(second.piece.segment)
    atlas.join_keeps_order(behind, ahead)
  }

  whole = if first.is_turned { joined } else { joined.reversed() }
  prove routes.has_road_of(whole.route, first.piece.segment.route, second.piece.segment.route)
  atlas.retire(first.piece)
  atlas.retire(second.piece)
  prove if (old atlas).is_sound() { atlas.has_room_for(whole) }
  id = atlas.add_segment(whole)
  proof if (old atlas).is_sound() { atlas.same_roads_empty_no_line(old atlas, id) }
  id
}

// Turns both routes to start where they meet. If they meet twice, that's at the first one's end.
fn away_from_junction(first: Route, second: Route) -> (Route, Route) {
  others = [second, second.reversed()]
  for one in [first.reversed(), first] {
    for other in others {
      if one.start() == other.start() { return (one, other) }
    }
  }

  fail Refusal.apart
}

// The way that now has the first meter of a route out of a junction, and whether it starts there.
fn way_out(atlas: Atlas, outward: Route) -> (Way, Bool) {
  claim atlas.segment(result.0.piece.id) == result.0.piece.segment

  spot = outward.spot(Place { at: 0, side: :left }) else panic("a segment has a first meter")
  (piece, place) = atlas.locate(spot)
  is_turned = place.side is :right
  first_meter = if is_turned { piece.segment.route.length() - 1 } else { 0 }
  (Way { piece, is_turned }, place.at == first_meter)
}
