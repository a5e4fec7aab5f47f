// RANGE, which corrects the range on one side of an id's road, however many segments that's now in.
import ./atlas { Atlas, Piece }
import ./frontage
import ./ranges { Range }
import ./refusal { Refusal }
import ./routes { Route, Side }
import ./segment_edits
import ./segments { Segment, SegmentId }
import ./ways { Way }

// Sets the range as if on the id's whole road, and then splits that at each junction in turn.
pub fn set_range(edit atlas: Atlas, id: SegmentId, side: Side, range: Range?) {
  claim atlas.has_houses_of(old atlas)
  claim atlas.has_roads_of(old atlas) and atlas.keeps_ids_of(old atlas)
  claim if succeeds and (old atlas).is_sound() { atlas.is_sound() }

  // A range is only accepted if it has the side's houses in order, and only `unfit` if it doesn't.
  claim if (old atlas).route_of(id) is some(road) {
    if (old atlas).is_in_order(road, side, range) {
      if fails reason { reason != :unfit }
    } else {
      fails
    }
  }

  route = atlas.intact_route(id)
  ways = ways_along(route, atlas.pieces(id))
  street = ways[0].piece.segment.street
  if ways.any(way => way.piece.segment.street != street) { fail Refusal.streets }
  if not frontage.fits(atlas, route, side, range) { fail Refusal.unfit }

  spec whole = route
  var rest = Segment { street, route, left: none, right: none }.with_range(side, range)
  for i, way in ways {
    invariant atlas.has_houses_of(old atlas)
    invariant atlas.has_roads_of(old atlas) and atlas.keeps_ids_of(old atlas)
    invariant every j in i..ways.size { atlas.segment(ways[j].piece.id) == ways[j].piece.segment }

    invariant routes.is_part_of(rest.route, whole, meters_of(ways[..i]))
    invariant rest.route.meters() == whole.meters() - meters_of(ways[..i])
    invariant if (old atlas).is_sound() {
      atlas.is_sound() and atlas.is_in_order(rest.route, side, rest.range(side))
    }

    (near, far) = rest.route.cut(way.piece.segment.route.length())
    proof routes.cut_part(rest.route, whole, meters_of(ways[..i]), near, far)
    prove meters_of(ways[..i + 1]) == meters_of(ways[..i]) + near.meters()
    prove routes.is_part_of(far, whole, meters_of(ways[..i + 1]))
    prove every at: Int { near.ground(at, side) == way.route().ground(at, side) }
    (share, beyond) = if far.length() == 0 {
      (rest.range(side), none)
    } else {
      segment_edits.split_side(atlas, rest, side, near, far)
    }

    proof if (old atlas).is_sound() {
      if far.meters() == 0 { atlas.same_way_keeps_order(rest.route, near, side, share) }
      prove atlas.is_in_order(far, side, beyond)
      atlas.same_way_keeps_order(near, way.route(), side, share)
    }

    way.set_range(edit atlas, side, share)
    rest = Segment { ..rest, route: far }.with_range(side, beyond)
  }
}

spec fn meters_of(ways: [Way]) -> Int { ways.sum(way => way.piece.segment.route.meters()) }

// The segments that a route is now in, from its start and going its way. Each has to be one
// unbroken part of it.
fn ways_along(route: Route, pieces: [Piece]) -> List<Way> {
  require route.length() <= routes.max_meters
  claim if fails reason { reason == :joined }
  claim if succeeds { result.map(way => way.piece) == pieces }
  claim if succeeds {
    every i in 0..result.size {
      routes.is_part_of(result[i].route(), route, meters_of(result[..i]))
    }
  }

  var ways = List<Way>(), rest = route
  for piece in pieces {
    // `rest` is the road beyond the ways that have been found.
    invariant routes.is_part_of(rest, route, meters_of(ways))

    own = piece.segment.route
    if own.length() > rest.length() { fail Refusal.joined }
    (near, far) = rest.cut(own.length())
    proof routes.cut_part(rest, route, meters_of(ways), near, far)
    if near != own and near != own.reversed() { fail Refusal.joined }
    ways.push(Way { piece, is_turned: near != own })
    rest = far
  }

  ways
}
