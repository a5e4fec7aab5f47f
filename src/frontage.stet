// Finds the houses along a segment.
import ./atlas { Atlas, House, Piece }
import ./feed { Entry }
import ./gaps { Edge, Gap }
import ./geometry { Point }
import ./routes { Place, Route, Side }
import ./segments { Segment, SegmentId }

// A house, as it's shown to clients.
pub data Listing { house: House, segment: SegmentId, place: Place, point: Point }

// The segment, its left side's houses from start to end, and then its right side's.
pub fn entries(atlas: Atlas, piece: Piece) -> List<Entry> {
  var found: List<Entry> = [:segment(piece)]
  for side in Side.all {
    var passed = 0
    for stretch in piece.segment.route.stretches {
      for (spot, house) in atlas.houses_beside(stretch, side) {
        place = Place { at: passed + stretch.meters_to(spot.meter), side }
        found.push(:house(Listing { house, segment: piece.id, place, point: spot.point() }))
      }

      passed += stretch.length()
    }
  }

  found
}

// What lies on each side of the meters `from..to`. Returns none if that side has no range.
pub fn gap(atlas: Atlas, segment: Segment, side: Side, from: Int, to: Int) -> Gap? {
  range = try segment.range(side)
  (behind, _) = segment.route.cut(from)
  (_, ahead) = segment.route.cut(to)
  Gap {
    range,
    before: look_along(atlas, behind.reversed(), side.other()),
    after: look_along(atlas, ahead, side),
  }
}

fn look_along(atlas: Atlas, route: Route, side: Side) -> Edge {
  var passed = 0
  for stretch in route.stretches {
    if atlas.houses_beside(stretch, side, limit: 1).first() is some((spot, house)) {
      return Edge { room: passed + stretch.meters_to(spot.meter), house: house.number }
    }

    passed += stretch.length()
  }

  Edge { room: passed, house: none }
}
