// What's true of the whole map, however it has been edited. None of this runs. A new map is proved
// to be sound, and `Atlas.rules` has every change prove that it stays so.
part of atlas

type Segments = store.Table<SegmentId, Segment, store.InMemory, SegmentIndexes>
type Houses = store.Table<Spot, House, store.InMemory, HouseIndexes>

pub spec fn Atlas.is_sound(self) -> Bool {
  @is_consistent() and has_whole_lines(@segments) and has_road_for_each(@segments, @houses)
}

// The part that still holds halfway through an edit, when a segment has been retired and its road
// isn't yet on another.
pub spec fn Atlas.is_consistent(self) -> Bool {
  has_unique_addresses(@houses)
    and has_no_road_twice(@segments)
    and has_right_streets(@segments, @houses)
}

pub proof fn new_map_is_sound() { claim Atlas().is_sound() }

// ## Roads

// How many times the segment with this id goes past a spot.
spec fn times_past(segments: Segments, id: SegmentId, spot: Spot) -> Int {
  if segments.row(id) is some(segment) { segment.route.times_past(spot) } else { 0 }
}

spec fn has_road(segments: Segments, spot: Spot) -> Bool {
  opaque
  any id: SegmentId { times_past(segments, id, spot) > 0 }
}

spec fn has_no_road_twice(segments: Segments) -> Bool {
  opaque
  every id: SegmentId, other: SegmentId, spot: Spot {
    if times_past(segments, id, spot) > 0 and times_past(segments, other, spot) > 0 {
      id == other and times_past(segments, id, spot) == 1
    }
  }
}

// A line that has any road has its first meter, which is where ADD looks for it.
spec fn has_whole_lines(segments: Segments) -> Bool {
  opaque
  every spot: Spot {
    if has_road(segments, spot) { has_road(segments, Spot { ..spot, meter: 0 }) }
  }
}

pub spec fn Atlas.has_road_at(self, spot: Spot) -> Bool { has_road(@segments, spot) }

// No meter of road is lost or made up. On a sound map, each is on just one segment.
pub spec fn Atlas.has_roads_of(self, earlier: Atlas) -> Bool {
  every spot: Spot { @has_road_at(spot) == earlier.has_road_at(spot) }
}

pub spec fn Atlas.segment(self, id: SegmentId) -> Segment? { @segments.row(id) }

// Each is on the map as it's given here, and none is listed twice.
pub spec fn Atlas.has_pieces(self, pieces: [Piece]) -> Bool {
  (every piece in pieces { @segment(piece.id) == piece.segment }) and every j in 0..pieces.size {
    every i in 0..j { pieces[i].id != pieces[j].id }
  }
}

// Adding this segment would keep the map consistent.
pub spec fn Atlas.has_room_for(self, segment: Segment) -> Bool {
  is_street_of(@houses, segment) and every spot: Spot {
    if segment.route.passes(spot) {
      segment.route.times_past(spot) == 1 and not @has_road_at(spot)
    }
  }
}

// ## Houses

pub spec fn Atlas.has_houses_of(self, earlier: Atlas) -> Bool { identical(@houses, earlier.houses) }

spec fn has_unique_addresses(houses: Houses) -> Bool {
  opaque
  every spot: Spot, other: Spot {
    if houses.row(spot) is some(house) and houses.row(other) is some(twin) and spot != other {
      house.number != twin.number or not house.street.is_same_as(twin.street)
    }
  }
}

spec fn has_road_for_each(segments: Segments, houses: Houses) -> Bool {
  opaque
  every spot: Spot {
    if houses.row(spot) is not none { has_road(segments, spot) }
  }
}

// Each house that the segment passes is stored under the segment's street.
spec fn is_street_of(houses: Houses, segment: Segment) -> Bool {
  every spot: Spot {
    if houses.row(spot) is some(house) and segment.route.passes(spot) {
      house.street.is_same_as(segment.street)
    }
  }
}

spec fn has_right_streets(segments: Segments, houses: Houses) -> Bool {
  opaque
  every id: SegmentId {
    if segments.row(id) is some(segment) { is_street_of(houses, segment) }
  }
}

// There's road at this spot, and it's on this street.
pub spec fn Atlas.is_on_street(self, spot: Spot, street: Street) -> Bool {
  any id: SegmentId {
    @segment(id) is some(segment) and segment.route.passes(spot) and segment.street == street
  }
}

// This goes by the segments that two houses stand on, and not by the streets that are stored with
// them.
pub proof fn no_two_houses_share_an_address(
  atlas: Atlas,
  spot: Spot,
  other: Spot,
  street: Street,
  other_street: Street,
) {
  require atlas.is_sound() and spot != other
  require atlas.is_on_street(spot, street) and atlas.is_on_street(other, other_street)
  claim if atlas.house(spot) is some(house) and atlas.house(other)?.number == house.number {
    street.key() != other_street.key()
  }
}
