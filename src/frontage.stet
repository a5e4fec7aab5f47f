// Finds the houses along a segment.
import ./atlas { Atlas, House, Piece }
import ./feed { Entry }
import ./gaps { Edge, Gap }
import ./geometry { Point }
import ./house_numbers { HouseNumber }
import ./ranges { Range }
import ./routes { Place, Route, Side }
import ./segments { Segment, SegmentId }

// A house, as it's shown to clients.
pub data Listing { house: House, segment: SegmentId, place: Place, point: Point }

// The segment, its left side's houses from start to end, and then its right side's.
pub fn entries(atlas: Atlas, piece: Piece) -> List<Entry> {
  var found: List<Entry> = [:segment(piece)]
  for side in Side.all {
    for listing in take listings(atlas, piece, side) { found.push(:house(listing)) }
  }

  found
}

fn listings(atlas: Atlas, piece: Piece, side: Side) -> List<Listing> {
  spec route = piece.segment.route

  // Each house is shown where it really is, and none is left out.
  claim every listing in result { is_right(atlas, piece, side, listing) }
  claim every at: Int {
    if atlas.number_at(route, at, side) is not none {
      result.any(listing => listing.place.at == at)
    }
  }

  var found = List<Listing>(), passed = 0
  for i, stretch in piece.segment.route.stretches {
    invariant passed == routes.total(route.stretches[..i])
    invariant every listing in found { is_right(atlas, piece, side, listing) }
    invariant every at: Int {
      if at < passed and atlas.number_at(route, at, side) is not none {
        found.any(listing => listing.place.at == at)
      }
    }

    proof routes.walk_within(route.stretches, i)

    found.append(atlas.houses_beside(stretch, side).map(((spot, house)) => {
      place = Place { at: passed + stretch.meters_to(spot.meter), side }
      Listing { house, segment: piece.id, place, point: spot.point() }
    }))

    passed += stretch.length()
  }

  found
}

spec fn is_right(atlas: Atlas, piece: Piece, side: Side, listing: Listing) -> Bool {
  listing.segment == piece.id
    and listing.place.side == side
    and piece.segment.route.ground(listing.place.at, side) is some(spot)
    and atlas.house(spot) == listing.house
    and listing.point == spot.point()
}

// Whether the houses on one side of a route are all in a range, and in its order.
pub fn fits(atlas: Atlas, route: Route, side: Side, range: Range?) -> Bool {
  proved require route.meters() <= routes.max_meters
  claim result == atlas.is_in_order(route, side, range)

  numbers = range else return first_house(atlas, route, side) is none
  var rest = route, reached = numbers.first
  loop {
    spec passed = route.meters() - rest.meters()

    invariant routes.is_part_of(rest, route, passed) and numbers.has(reached)
    invariant every near: Int, far: Int {
      if near <= far < passed
          and atlas.number_at(route, near, side) is some(first)
          and atlas.number_at(route, far, side) is some(second) {
        numbers.has_in_order(first.number, second.number)
          and numbers.has_in_order(second.number, reached)
      }
    }

    invariant reached == numbers.first or any at: Int {
      at < passed and atlas.number_at(route, at, side)?.number == reached
    }

    next = look_along(atlas, rest, side)
    house = next.house else return true
    prove atlas.number_at(route, passed + next.room, side) == house
    if not Range { ..numbers, first: reached }.has(house.number) { return false }
    reached = house.number
    rest = rest.cut(next.room + 1).1
  }
}

// What lies on each side of the meters `from..to`. Returns none if that side has no range.
pub fn gap(atlas: Atlas, segment: Segment, side: Side, from: Int, to: Int) -> Gap? {
  claim result?.range == segment.range(side)
  claim if result is some(found) { is_gap(atlas, segment.route, side, from, to, found) }

  range = try segment.range(side)
  (behind, _) = segment.route.cut(from)
  (_, ahead) = segment.route.cut(to)
  backward = behind.reversed()
  prove every at in 0..from {
    backward.ground(from - 1 - at, side.other()) == segment.route.ground(at, side)
  }

  prove every at in to..segment.route.meters() {
    ahead.ground(at - to, side) == segment.route.ground(at, side)
  }

  Gap {
    range,
    before: look_along(atlas, backward, side.other()),
    after: look_along(atlas, ahead, side),
    letters_count_down: range.has_one_number() and houses_count_down(atlas, [segment.route], side),
  }
}

// Whether the first house along one side of these routes has a later address than the last.
pub fn houses_count_down(atlas: Atlas, road: [Route], side: Side) -> Bool {
  first = road.filter_map(route => first_house(atlas, route, side)).first() else return false
  last = road.filter_map(route => last_house(atlas, route, side)).last() else return false
  first > last
}

pub fn first_house(atlas: Atlas, route: Route, side: Side) -> HouseNumber? {
  claim every at: Int {
    if atlas.number_at(route, at, side) is not none {
      result is not none and any earlier: Int {
        earlier <= at and atlas.number_at(route, earlier, side) == result
      }
    }
  }

  look_along(atlas, route, side).house
}

pub fn last_house(atlas: Atlas, route: Route, side: Side) -> HouseNumber? {
  claim every at: Int {
    if atlas.number_at(route, at, side) is not none and route.meters() <= routes.max_meters {
      result is not none and any later: Int {
        later >= at and atlas.number_at(route, later, side) == result
      }
    }
  }

  look_along(atlas, route.reversed(), side.other()).house
}

// The gap's neighbors are the nearest houses on this side, and its empty meters are the ones up to
// them, or up to the route's end where there's no house.
pub spec fn is_gap(atlas: Atlas, route: Route, side: Side, from: Int, to: Int, gap: Gap) -> Bool {
  (behind, ahead) = (from - 1 - gap.before.room, to + gap.after.room)
  gap.before.house == atlas.number_at(route, behind, side)
    and gap.after.house == atlas.number_at(route, ahead, side)
    and (gap.before.house is not none or behind == -1)
    and (gap.after.house is not none or ahead == route.meters())
    and every at: Int {
      if behind < at < from or to <= at < ahead { atlas.number_at(route, at, side) is none }
    }
}

fn look_along(atlas: Atlas, route: Route, side: Side) -> Edge {
  claim result.house == atlas.number_at(route, result.room, side)
  claim result.house is not none or result.room == route.meters()
  claim every at: Int {
    if at < result.room { atlas.number_at(route, at, side) is none }
  }

  var passed = 0
  for i, stretch in route.stretches {
    invariant passed == routes.total(route.stretches[..i])
    invariant every at: Int {
      if at < passed { atlas.number_at(route, at, side) is none }
    }

    proof routes.walk_within(route.stretches, i)

    if atlas.first_house_beside(stretch, side) is some((spot, house)) {
      return Edge { room: passed + stretch.meters_to(spot.meter), house: house.number }
    }

    passed += stretch.length()
  }

  Edge { room: passed, house: none }
}
