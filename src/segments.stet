// A segment is a piece of one street, with a direction and a range of numbers on each side.
import ./ranges { Number, Range }
import ./refusal { Refusal }
import ./routes { Route, Side }
import ./streets { Street }

pub const max_points = 200

// An id names one route for good. An edit that changes a route retires its id and issues new ones,
// so the id in a request says which route the clerk was looking at.
pub type SegmentId = distinct Int

// A side with no range has no houses.
pub data Segment { street: Street, route: Route, left: Range?, right: Range? }

pub fn Segment.range(self, side: Side) -> Range? {
  if side is :left { @left } else { @right }
}

pub fn Segment.with_range(self, side: Side, range: Range?) -> Segment {
  if side is :left { Segment { ..self, left: range } } else { Segment { ..self, right: range } }
}

spec fn Segment.allows(self, side: Side, number: Number) -> Bool {
  (if side is :left { @left } else { @right }) is some(range) and range.has(number)
}

// The sides change names, and each keeps its numbers where they were.
pub fn Segment.reversed(self) -> Segment {
  claim result.route == @route.reversed() and result.street == @street
  claim every side: Side, number: Number {
    result.allows(side.other(), number) == @allows(side, number)
  }

  Segment {
    street: @street,
    route: @route.reversed(),
    left: @right.map(range => range.reversed()),
    right: @left.map(range => range.reversed()),
  }
}

// `next` has to begin where this segment ends.
pub fn Segment.followed_by(self, next: Segment) -> Segment {
  claim if succeeds { result.street == @street and next.street == @street }
  claim if succeeds { routes.is_made_of(result.route, @route, next.route) }
  claim if succeeds { routes.has_road_of(result.route, @route, next.route) }
  claim if succeeds {
    every side: Side, number: Number {
      if @allows(side, number) or next.allows(side, number) { result.allows(side, number) }
    }
  }

  // A street has one spelling, and twins aren't joined, since they may share addresses.
  if @street != next.street { fail Refusal.streets }
  Segment {
    street: @street,
    route: @route.followed_by(next.route),
    left: join_sides(@left, next.left),
    right: join_sides(@right, next.right),
  }
}

fn join_sides(first: Range?, second: Range?) -> Range? {
  near = first else return second
  far = second else return first
  some(near.followed_by(far) else fail Refusal.ranges)
}
