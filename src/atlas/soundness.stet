// What's true of the whole map, however it has been edited. None of this runs. A new map is proved
// to be sound, and `Atlas.rules` has every change prove that it stays so.
part of atlas

type Segments = store.Table<SegmentId, Segment, store.InMemory, SegmentIndexes>
type Retired = store.Table<SegmentId, Route, store.InMemory, RetiredIndexes>
type Houses = store.Table<Spot, House, store.InMemory, HouseIndexes>

pub spec fn Atlas.is_sound(self) -> Bool {
  @is_consistent() and @has_cleared_each_empty_line() and has_road_for_each(@segments, @houses)
}

// The part that still holds halfway through an edit, when a segment has been retired and its road
// isn't yet on another.
pub spec fn Atlas.is_consistent(self) -> Bool {
  has_issued_each_id(@segments, @retired, @last_id)
    and has_unique_addresses(@houses)
    and has_no_road_twice(@segments)
    and has_right_streets(@segments, @houses)
    and has_numbers_in_order(@segments, @houses)
}

pub proof fn new_map_is_sound() { claim Atlas().is_sound() }

// ## Ids

spec fn has_issued_each_id(segments: Segments, retired: Retired, last_id: Int) -> Bool {
  opaque
  every id: SegmentId {
    if segments.row(id) is not none or retired.row(id) is not none { Int(id) <= last_id }
  }
}

// The route that an id names, even if it has been retired or erased. This is the term for claims,
// and code calls `route_even_if_erased`.
pub spec fn Atlas.route_of(self, id: SegmentId) -> Route? {
  if @segments.row(id) is some(segment) { segment.route } else { @retired.row(id) }
}

// So a distance and a side mean what they did when the clerk looked. A retired id stays retired.
pub spec fn Atlas.keeps_ids_of(self, earlier: Atlas) -> Bool {
  every id: SegmentId {
    if earlier.route_of(id) is some(route) {
      @route_of(id) == route and (@segment(id) is none or earlier.segment(id) is not none)
    }
  }
}

// The spot is beside the id's route, and the road that the id had there hasn't been erased.
pub spec fn Atlas.leads_to(self, id: SegmentId, spot: Spot) -> Bool {
  @route_of(id) is some(route)
    and route.passes(spot)
    and (@segment(id) is not none or (@has_road_at(spot) and not @is_cleared_since(id, spot.line)))
}

// The spot that's `at` meters along one side of an id's route, if the id still leads there.
pub spec fn Atlas.ground(self, id: SegmentId, at: Int, side: Side) -> Spot? {
  spot = try (try @route_of(id)).ground(at, side)
  if @leads_to(id, spot) { some(spot) } else { none }
}

// No id has gained road, as it would if it led to a road that was erased and drawn again.
pub spec fn Atlas.revives_no_id_of(self, earlier: Atlas) -> Bool {
  every id: SegmentId, spot: Spot {
    if earlier.route_of(id) is not none and @leads_to(id, spot) { earlier.leads_to(id, spot) }
  }
}

// So ADD, which draws only on lines that have no road, revives no id.
spec fn Atlas.has_cleared_each_empty_line(self) -> Bool {
  every id: SegmentId, spot: Spot {
    if @route_of(id) is some(route) and route.passes(spot) {
      has_any_of(@segments, spot.line) or @is_cleared_since(id, spot.line)
    }
  }
}

// ## Roads

// How many times the segment with this id goes past a spot.
spec fn times_past(segments: Segments, id: SegmentId, spot: Spot) -> Int {
  if segments.row(id) is some(segment) { segment.route.times_past(spot) } else { 0 }
}

spec fn has_road(segments: Segments, spot: Spot) -> Bool {
  opaque
  any id: SegmentId { times_past(segments, id, spot) > 0 }
}

spec fn has_no_road_twice(segments: Segments) -> Bool {
  opaque
  every id: SegmentId, other: SegmentId, spot: Spot {
    if times_past(segments, id, spot) > 0 and times_past(segments, other, spot) > 0 {
      id == other and times_past(segments, id, spot) == 1
    }
  }
}

spec fn has_any_of(segments: Segments, line: Line) -> Bool {
  any spot: Spot { spot.line == line and has_road(segments, spot) }
}

pub spec fn Atlas.has_road_at(self, spot: Spot) -> Bool { has_road(@segments, spot) }

// No meter of road is lost or made up. On a sound map, each is on just one segment.
pub spec fn Atlas.has_roads_of(self, earlier: Atlas) -> Bool {
  every spot: Spot { @has_road_at(spot) == earlier.has_road_at(spot) }
}

pub spec fn Atlas.keeps_roads_of(self, earlier: Atlas) -> Bool {
  every spot: Spot {
    if earlier.has_road_at(spot) { @has_road_at(spot) }
  }
}

// Each segment is as it was or is gone, and every house is as it was.
pub spec fn Atlas.only_lacks_segments_of(self, earlier: Atlas) -> Bool {
  @has_houses_of(earlier)
    and every id: SegmentId { @segment(id) is none or @segment(id) == earlier.segment(id) }
}

pub spec fn Atlas.segment(self, id: SegmentId) -> Segment? { @segments.row(id) }

// Each is on the map as it's given here, and none is listed twice.
pub spec fn Atlas.has_pieces(self, pieces: [Piece]) -> Bool {
  (every piece in pieces { @segment(piece.id) == piece.segment }) and every j in 0..pieces.size {
    every i in 0..j { pieces[i].id != pieces[j].id }
  }
}

// Adding this segment would keep the map consistent.
pub spec fn Atlas.has_room_for(self, segment: Segment) -> Bool {
  is_street_of(@houses, segment) and @is_numbered(segment) and every spot: Spot {
    if segment.route.passes(spot) {
      segment.route.times_past(spot) == 1 and not @has_road_at(spot)
    }
  }
}

// ## Houses

pub spec fn Atlas.has_houses_of(self, earlier: Atlas) -> Bool { identical(@houses, earlier.houses) }

// Every segment, range and id is as it was, and so is every other house.
pub spec fn Atlas.differs_only_at(self, spot: Spot, earlier: Atlas) -> Bool {
  identical(self, Atlas { ..earlier, houses: @houses })
    and every other: Spot { other == spot or @house(other) == earlier.house(other) }
}

pub spec fn Atlas.has_address(self, street: Street, number: HouseNumber) -> Bool {
  any spot: Spot {
    @house(spot) is some(house) and house.number == number and house.street.is_same_as(street)
  }
}

spec fn has_unique_addresses(houses: Houses) -> Bool {
  opaque
  every spot: Spot, other: Spot {
    if houses.row(spot) is some(house)
        and houses.row(other) is some(other_house)
        and spot != other {
      house.number != other_house.number or not house.street.is_same_as(other_house.street)
    }
  }
}

spec fn has_road_for_each(segments: Segments, houses: Houses) -> Bool {
  opaque
  every spot: Spot {
    if houses.row(spot) is not none { has_road(segments, spot) }
  }
}

// Each house that the segment passes is stored under the segment's street.
spec fn is_street_of(houses: Houses, segment: Segment) -> Bool {
  every spot: Spot {
    if houses.row(spot) is some(house) and segment.route.passes(spot) {
      house.street.is_same_as(segment.street)
    }
  }
}

spec fn has_right_streets(segments: Segments, houses: Houses) -> Bool {
  opaque
  every id: SegmentId {
    if segments.row(id) is some(segment) { is_street_of(houses, segment) }
  }
}

// There's road at this spot, and it's on this street.
pub spec fn Atlas.is_on_street(self, spot: Spot, street: Street) -> Bool {
  any id: SegmentId {
    @segment(id) is some(segment) and segment.route.passes(spot) and segment.street == street
  }
}

// This goes by the segments that two houses stand on, and not by the streets that are stored with
// them.
pub proof fn no_two_houses_share_an_address(
  atlas: Atlas,
  spot: Spot,
  other: Spot,
  street: Street,
  other_street: Street,
) {
  require atlas.is_sound() and spot != other
  require atlas.is_on_street(spot, street) and atlas.is_on_street(other, other_street)
  claim if atlas.house(spot) is some(house) and atlas.house(other)?.number == house.number {
    street.key() != other_street.key()
  }
}

// ## Numbers

// The number of the house that's `at` meters along one side of a route, if there is one.
spec fn number_at(houses: Houses, route: Route, at: Int, side: Side) -> HouseNumber? {
  houses.row(try route.ground(at, side))?.number
}

// The houses on this side are in its range, and in the range's order. With no range, it has none.
spec fn is_in_order(houses: Houses, route: Route, side: Side, range: Range?) -> Bool {
  opaque
  every near: Int, far: Int {
    if near <= far
        and number_at(houses, route, near, side) is some(first)
        and number_at(houses, route, far, side) is some(second) {
      range is some(numbers) and numbers.has_in_order(first.number, second.number)
    }
  }
}

spec fn is_numbered(houses: Houses, segment: Segment) -> Bool {
  is_in_order(houses, segment.route, :left, segment.left)
    and is_in_order(houses, segment.route, :right, segment.right)
}

// The limit on a length is far above any real one, and says that an Int can hold each distance.
spec fn has_numbers_in_order(segments: Segments, houses: Houses) -> Bool {
  opaque
  every id: SegmentId {
    if segments.row(id) is some(segment) {
      is_numbered(houses, segment) and segment.route.meters() <= routes.max_meters
    }
  }
}

pub spec fn Atlas.number_at(self, route: Route, at: Int, side: Side) -> HouseNumber? {
  number_at(@houses, route, at, side)
}

pub spec fn Atlas.is_in_order(self, route: Route, side: Side, range: Range?) -> Bool {
  is_in_order(@houses, route, side, range)
}

pub spec fn Atlas.is_numbered(self, segment: Segment) -> Bool { is_numbered(@houses, segment) }

// A house with this number would be in the side's range, and in order with each house on that side.
pub spec fn Atlas.has_fit(self, segment: Segment, at: Int, side: Side, number: Int) -> Bool {
  segment.range(side) is some(range) and range.has_in_order(number, number) and every other: Int {
    if @number_at(segment.route, other, side) is some(house) {
      if other < at {
        range.has_in_order(house.number, number)
      } else {
        range.has_in_order(number, house.number)
      }
    }
  }
}

// Some house on the street has this number, with or without a letter.
pub spec fn Atlas.uses_number(self, street: Street, number: Number) -> Bool {
  any letter: Letter { @has_address(street, HouseNumber { number, letter }) }
}

// The address is nobody's, and keeps the side in order, though its range may have to move. It has a
// letter, or doesn't fit the range as it is, only if each number that fits is in use.
pub spec fn Atlas.is_good_proposal(self, listing: Listing) -> Bool {
  Listing { house, place, .. } = listing
  @segment(listing.segment) is some(segment)
    and (any range: Range {
      @has_fit(segment.with_range(place.side, range), place.at, place.side, house.number.number)
    })
    and not @has_address(segment.street, house.number)
    and if house.number.letter != 0
        or not @has_fit(segment, place.at, place.side, house.number.number) {
          every number: Number {
            if @has_fit(segment, place.at, place.side, number) {
              @uses_number(segment.street, number)
            }
          }
        }
}

// The number fits wherever a segment passes this spot.
pub spec fn Atlas.has_fit_at(self, spot: Spot, number: Int) -> Bool {
  every id: SegmentId, at: Int, side: Side {
    if @segment(id) is some(segment) and segment.route.ground(at, side) == spot {
      @has_fit(segment, at, side, number)
    }
  }
}

pub proof fn each_house_is_in_its_range(atlas: Atlas, id: SegmentId, spot: Spot) {
  require atlas.is_sound()
  claim if atlas.house(spot) is some(house)
      and atlas.segment(id) is some(segment)
      and segment.route.passes(spot) {
    segment.route.place_of(spot) is some(place)
      and segment.range(place.side) is some(range)
      and range.has(house.number.number)
  }
}
