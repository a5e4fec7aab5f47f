// The steps of the proofs about the map. soundness.stet says what they show.
part of atlas

// ## Why each kind of edit keeps the map sound

pub proof fn Atlas.segment_is_numbered(self, piece: Piece) {
  require @is_consistent() and @segment(piece.id) == piece.segment
  claim @is_numbered(piece.segment) and piece.segment.route.meters() <= routes.max_meters
}

proof fn Atlas.stretch_is_road(self, id: SegmentId, line: Line) {
  claim if @segment(id) is some(segment)
      and segment.route.stretches.any(stretch => stretch.line == line) {
    has_any_of(@segments, line)
  }

  if @segment(id) is some(segment)
      and segment.route.stretches.first_where(stretch => stretch.line == line) is some(found) {
    prove times_past(@segments, id, Spot { line, is_left: true, meter: found.low() }) > 0
  }
}

pub proof fn Atlas.same_roads_empty_no_line(self, earlier: Atlas, added: SegmentId) {
  require earlier.is_sound() and @has_roads_of(earlier) and identical(@cleared, earlier.cleared)
  require @segment(added) is not none
  require every id: SegmentId { id == added or @route_of(id) == earlier.route_of(id) }
  claim @has_cleared_each_empty_line()
}

pub proof fn Atlas.reversal_keeps_numbers(self, route: Route) {
  require route.meters() <= 2 * routes.max_meters

  spec last = route.meters() - 1
  claim every at: Int, side: Side {
    @number_at(route.reversed(), at, side) == @number_at(route, last - at, side.other())
  }
}

pub proof fn Atlas.reversal_keeps_order(self, segment: Segment) {
  require segment.route.meters() <= 2 * routes.max_meters
  claim if @is_numbered(segment) { @is_numbered(segment.reversed()) }

  @reversal_keeps_numbers(segment.route)
}

pub proof fn Atlas.turning_back_keeps_order(self, route: Route, side: Side, range: Range?) {
  require route.meters() <= routes.max_meters and @is_in_order(route.reversed(), side, range)
  claim @is_in_order(route, side.other(), range.map(numbers => numbers.reversed()))

  prove every at in 0..route.meters() {
    @number_at(route, at, side.other())
      == @number_at(route.reversed(), route.meters() - 1 - at, side)
  }
}

// Two routes that pass the same spots have the same houses.
pub proof fn Atlas.same_way_keeps_order(self, one: Route, other: Route, side: Side, range: Range?) {
  require @is_in_order(one, side, range)
  require every at: Int { one.ground(at, side) == other.ground(at, side) }
  claim @is_in_order(other, side, range)
}

proof fn Atlas.cut_keeps_numbers(self, whole: Route, head: Route, tail: Route, side: Side) {
  require routes.is_made_of(whole, head, tail) and whole.meters() <= routes.max_meters
  claim every at in 0..head.meters() { @number_at(head, at, side) == @number_at(whole, at, side) }

  claim every at in 0..tail.meters() {
    @number_at(tail, at, side) == @number_at(whole, head.meters() + at, side)
  }
}

pub proof fn Atlas.cut_keeps_side_empty(self, whole: Route, head: Route, tail: Route, side: Side) {
  require routes.is_made_of(whole, head, tail)
  claim if @is_in_order(whole, side, none) and whole.meters() <= routes.max_meters {
    @is_in_order(head, side, none) and @is_in_order(tail, side, none)
  }

  if whole.meters() <= routes.max_meters { @cut_keeps_numbers(whole, head, tail, side) }
}

// Every house before the cut is at or before the gap's first neighbor, and so on for those after.
pub proof fn Atlas.cut_keeps_order(
  self,
  whole: Route,
  head: Route,
  tail: Route,
  side: Side,
  gap: Gap,
) {
  require routes.is_made_of(whole, head, tail) and whole.meters() <= routes.max_meters
  require @is_in_order(whole, side, gap.range)
  require frontage.is_gap(self, whole, side, head.meters(), head.meters(), gap)
  claim @is_in_order(head, side, gap.split_range().0)
  claim @is_in_order(tail, side, gap.split_range().1)

  @cut_keeps_numbers(whole, head, tail, side)
  prove every at: Int {
    if @number_at(head, at, side) is some(house) {
      gap.before.house is some(next) and gap.range.has_in_order(house.number, next.number)
    }
  }

  prove every at: Int {
    if @number_at(tail, at, side) is some(house) {
      gap.after.house is some(next) and gap.range.has_in_order(next.number, house.number)
    }
  }

  // Each piece is in order in the whole range, and so in the part of it that reaches its neighbor.
  prove @is_in_order(head, side, gap.range) and @is_in_order(tail, side, gap.range)
}

pub proof fn Atlas.join_keeps_order(self, first: Segment, second: Segment) {
  require @is_numbered(first) and @is_numbered(second)
  claim if first.followed_by(second) returns whole { @is_numbered(whole) }
}

pub proof fn Atlas.empty_road_is_numbered(self, segment: Segment) {
  require every spot: Spot {
    if segment.route.passes(spot) { @house(spot) is none }
  }

  claim @is_numbered(segment)
}

// The side's houses are all in the new range, and it doesn't count against the old one.
pub proof fn Atlas.new_range_keeps_order(self, piece: Piece, side: Side, was: Range, now: Range) {
  require @is_sound() and @segment(piece.id) == piece.segment and piece.segment.range(side) == was
  require was.has_one_number() or now.has_one_number() or was.counts_down() == now.counts_down()
  require every at: Int {
    if @number_at(piece.segment.route, at, side) is some(house) { now.has(house.number) }
  }

  claim @is_in_order(piece.segment.route, side, now)

  @segment_is_numbered(piece)
}

pub proof fn Atlas.side_is_in_order(self, piece: Piece, side: Side) {
  require @is_sound() and @segment(piece.id) == piece.segment
  claim piece.segment.route.meters() <= routes.max_meters
  claim every near: Int, far: Int {
    if near <= far
        and @number_at(piece.segment.route, near, side) is some(first)
        and @number_at(piece.segment.route, far, side) is some(second) {
      piece.segment.range(side) is some(range) and range.has_in_order(first.number, second.number)
    }
  }
}

// No other segment passes the spot, and this one does so just once.
pub proof fn Atlas.one_fit_is_enough(self, piece: Piece, place: Place, spot: Spot, number: Int) {
  require @is_sound() and @segment(piece.id) == piece.segment
  require piece.segment.route.ground(place.at, place.side) == spot
  require @has_fit(piece.segment, place.at, place.side, number)
  claim @has_fit_at(spot, number)

  prove times_past(@segments, piece.id, spot) == 1
  prove every id: SegmentId, at: Int, side: Side {
    if @segment(id) is some(segment) and segment.route.ground(at, side) == spot {
      id == piece.id and at == place.at and side == place.side
    }
  } by {
    prove times_past(@segments, id, spot) > 0
    routes.walk_once(piece.segment.route.stretches, at, side, place.at, place.side)
  }
}

// The houses have the numbers that they had, apart from a new one that fits.
proof fn new_house_keeps_order(before: Atlas, after: Houses, spot: Spot, number: HouseNumber) {
  require has_numbers_in_order(before.segments, before.houses)
  require before.has_fit_at(spot, number.number)
  require every other: Spot {
    after.row(other)?.number
      == if other == spot { some(number) } else { before.house(other)?.number }
  }

  claim has_numbers_in_order(before.segments, after)

  prove every id: SegmentId, side: Side {
    if before.segment(id) is some(segment) {
      is_in_order(after, segment.route, side, segment.range(side))
    }
  } by {
    if before.segment(id) is some(segment) {
      new_house_keeps_side(before, after, segment, side, spot, number)
    }
  }
}

proof fn new_house_keeps_side(
  before: Atlas,
  after: Houses,
  segment: Segment,
  side: Side,
  spot: Spot,
  number: HouseNumber,
) {
  require before.is_in_order(segment.route, side, segment.range(side))
  require every at: Int {
    if segment.route.ground(at, side) == spot { before.has_fit(segment, at, side, number.number) }
  }

  require every other: Spot {
    after.row(other)?.number
      == if other == spot { some(number) } else { before.house(other)?.number }
  }

  claim is_in_order(after, segment.route, side, segment.range(side))
}

proof fn same_numbers_keep_order(before: Houses, after: Houses) {
  require every spot: Spot { after.row(spot)?.number == before.row(spot)?.number }
  claim every route: Route, side: Side, range: Range? {
    if is_in_order(before, route, side, range) { is_in_order(after, route, side, range) }
  }
}

// ## The order of the store's keys

spec fn comes_before(spot: Spot, bound: store.Prefix<Spot>) -> Bool { bound.follows(spot) }

// The spots on one side of a line are next to each other in the table.
proof fn keys_between(low: Spot, high: Offset, spot: Spot) {
  claim (not comes_before(spot, low) and comes_before(spot, Spot { ..low, meter: high }))
    == (spot.line == low.line and spot.is_left == low.is_left and low.meter <= spot.meter < high)
}

spec fn is_between(
  address: Address,
  key: store.Prefix<Address>,
  first: store.Prefix<Address>,
  last: store.Prefix<Address>,
) -> Bool {
  is_under(address, key)
    and not is_before(address, first)
    and (is_before(address, last) or is_under(address, last))
}

spec fn is_before(address: Address, bound: store.Prefix<Address>) -> Bool { bound.follows(address) }
spec fn is_under(address: Address, bound: store.Prefix<Address>) -> Bool { bound.covers(address) }

// A street's addresses are in the index in the order of their numbers.
proof fn addresses_in_order(address: Address, key: StreetKey, bound: Number) {
  claim is_under(address, key) == (address.0 == key)
  claim if address.0 == key and address.1 < bound { is_before(address, (key, bound)) }
  claim if address.0 == key and address.1 == bound { is_under(address, (key, bound)) }
}

proof fn address_is_not_before(address: Address, key: StreetKey, bound: Number) {
  claim if address.0 == key and address.1 >= bound { not is_before(address, (key, bound)) }
}

proof fn addresses_alike(address: Address, key: StreetKey, number: Number, letter: Letter) {
  claim is_under(address, (key, number, letter))
    == (address.0 == key and address.1 == number and address.2 == letter)
}
