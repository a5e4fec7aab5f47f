// Points and straight lines on a flat map, in whole meters.

const max_coordinate = 100_000_000

pub type Coordinate = Int where -max_coordinate <= it <= max_coordinate

// A distance along a line from its start. No line is longer than the map's diagonal.
pub type Offset = Int where 0 <= it <= 3 * max_coordinate

pub data Point { x: Coordinate, y: Coordinate }
pub Point is Ordered

// A straight piece of road, as it was first drawn. No edit changes one, so whatever is measured
// along a line stays put. It always runs from the lesser of its two points.
pub data Line { start: Point, end: Point } where start != end
pub Line is Ordered

// The length, to the nearest meter.
pub fn Line.length(self) -> Offset {
  (dx, dy) = (@end.x - @start.x, @end.y - @start.y)
  ((4 * (dx * dx + dy * dy)).isqrt() + 1) / 2
}

pub fn Line.point_at(self, offset: Offset) -> Point { @point_at_fraction(offset, @length()) }

// The middle of the meter that begins at `offset`.
pub fn Line.middle_of_meter(self, offset: Offset) -> Point {
  @point_at_fraction(2 * offset + 1, 2 * @length())
}

// Rounds to the nearest point of the grid.
fn Line.point_at_fraction(self, part: Int, whole: Int) -> Point {
  Point {
    x: @start.x + (2 * (@end.x - @start.x) * part + whole).floor_div(2 * whole),
    y: @start.y + (2 * (@end.y - @start.y) * part + whole).floor_div(2 * whole),
  }
}

// A rectangle, including its edges.
pub data Area { low: Point, high: Point } where low.x <= high.x and low.y <= high.y

// Takes any two opposite corners.
pub fn Area.new(a: Point, b: Point) -> Area {
  Area {
    low: Point { x: min(a.x, b.x), y: min(a.y, b.y) },
    high: Point { x: max(a.x, b.x), y: max(a.y, b.y) },
  }
}

pub fn Area.has(self, point: Point) -> Bool {
  @low.x <= point.x <= @high.x and @low.y <= point.y <= @high.y
}

pub fn Area.overlaps(self, other: Area) -> Bool {
  @low.x <= other.high.x
    and other.low.x <= @high.x
    and @low.y <= other.high.y
    and other.low.y <= @high.y
}

pub fn Area.including(self, point: Point) -> Area {
  Area {
    low: Point { x: min(@low.x, point.x), y: min(@low.y, point.y) },
    high: Point { x: max(@high.x, point.x), y: max(@high.y, point.y) },
  }
}

// Whether the line, if it had no ends, would pass within half a meter of the area in x and in y.
// The margin takes in every point of the line that rounds into the area.
pub fn Line.aims_at(self, area: Area) -> Bool {
  (dx, dy) = (@end.x - @start.x, @end.y - @start.y)

  // Both are doubled, and measured across the line.
  to_center =
    dx * (area.low.y + area.high.y - 2 * @start.y) - dy * (area.low.x + area.high.x - 2 * @start.x)
  reach = dx.abs() * (area.high.y - area.low.y + 1) + dy.abs() * (area.high.x - area.low.x + 1)
  to_center.abs() <= reach
}

test "a line is measured to the nearest meter" {
  origin = Point { x: 0, y: 0 }
  expect Line { start: origin, end: Point { x: 30, y: -40 } }.length() == 50
  expect Line { start: origin, end: Point { x: 1, y: 1 } }.length() == 1
  expect Line { start: origin, end: Point { x: 2, y: 2 } }.length() == 3
}

test "a line's offsets run from its start to its end" (line: Line) {
  expect line.point_at(0) == line.start and line.point_at(line.length()) == line.end
}
