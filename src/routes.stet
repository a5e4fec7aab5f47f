// The way that a segment takes across the map, as parts of lines that never change.
import ./geometry { Area, Line, Offset, Point }

pub type Side = left | right

pub fn Side.other(self) -> Side {
  if self is :left { :right } else { :left }
}

// Where a clerk says that a house is: beside one meter of a route, counting from 0. A junction is
// always between two meters, so a house is never on one.
pub data Place { at: Int, side: Side }

// Where a house really is: beside one meter of a line, on the line's own left or right.
pub data Spot { line: Line, is_left: Bool, meter: Offset }
pub Spot is Ordered

pub fn Spot.point(self) -> Point { @line.middle_of_meter(@meter) }

// A part of a line. It runs against the line if `from` is the greater offset.
pub data Stretch { line: Line, from: Offset, to: Offset } where from != to

pub fn Stretch.low(self) -> Offset { min(@from, @to) }
pub fn Stretch.high(self) -> Offset { max(@from, @to) }
pub fn Stretch.length(self) -> Int { @high() - @low() }

pub fn Stretch.is_forward(self) -> Bool { @from < @to }

// Whether this side of the stretch is the left of its line.
pub fn Stretch.faces_left(self, side: Side) -> Bool { (side is :left) == @is_forward() }

fn Stretch.runs_with(self, other: Stretch) -> Bool {
  @line == other.line
    and @is_forward() == other.is_forward()
    and max(@low(), other.low()) < min(@high(), other.high())
}

fn Stretch.touches(self, area: Area) -> Bool {
  @line.aims_at(area) and Area(@line.point_at(@from), @line.point_at(@to)).overlaps(area)
}

fn Stretch.reversed(self) -> Stretch { Stretch { line: @line, from: @to, to: @from } }

fn Stretch.cut(self, at: Int) -> (Stretch, Stretch) {
  require 0 < at < @length()

  offset = if @is_forward() { @from + at } else { @from - at }
  (Stretch { ..self, to: offset }, Stretch { ..self, from: offset })
}

fn Stretch.spot(self, at: Int, side: Side) -> Spot {
  require 0 <= at < @length()

  meter = if @is_forward() { @from + at } else { @from - 1 - at }
  Spot { line: @line, is_left: @faces_left(side), meter }
}

// How far along the stretch this meter of its line is.
pub fn Stretch.meters_to(self, meter: Offset) -> Int {
  if @is_forward() { meter - @from } else { @from - 1 - meter }
}

// Returns none if the spot isn't beside this stretch.
fn Stretch.place_of(self, spot: Spot) -> Place? {
  if spot.line != @line or not @low() <= spot.meter < @high() { return none }
  Place {
    at: @meters_to(spot.meter),
    side: if spot.is_left == @is_forward() { :left } else { :right },
  }
}

// Each stretch begins where the one before it ends.
pub data Route { stretches: List<Stretch> }

// Returns none if there's only one point, or if a point is the same as the one before it.
pub fn through(points: [Point]) -> Route? {
  if points.size < 2 { return none }
  var stretches = List<Stretch>()
  for i in 1..points.size {
    (from, to) = (points[i - 1], points[i])
    if from == to { return none }
    line = if from < to { Line { start: from, end: to } } else { Line { start: to, end: from } }
    stretches.push(
      if from < to {
        Stretch { line, from: 0, to: line.length() }
      } else {
        Stretch { line, from: line.length(), to: 0 }
      }
    )
  }

  Route { stretches }
}

pub fn Route.length(self) -> Int { @stretches.sum(stretch => stretch.length()) }

pub fn Route.start(self) -> Point { @stretches[0].line.point_at(@stretches[0].from) }

pub fn Route.end(self) -> Point {
  last = @stretches[@stretches.size - 1]
  last.line.point_at(last.to)
}

// The start, each bend and the end.
pub fn Route.points(self) -> List<Point> {
  [@start()] + @stretches.map(stretch => stretch.line.point_at(stretch.to))
}

pub fn Route.bounds(self) -> Area {
  var area = Area(@start(), @start())
  for point in @points() { area = area.including(point) }

  area
}

pub fn Route.touches(self, area: Area) -> Bool { @stretches.any(stretch => stretch.touches(area)) }

// Returns none if the place is past either end.
pub fn Route.spot(self, place: Place) -> Spot? {
  if place.at < 0 { return none }
  var at = place.at
  for stretch in @stretches {
    if at < stretch.length() { return stretch.spot(at, place.side) }
    at -= stretch.length()
  }

  none
}

// Returns none if the spot isn't beside this route.
pub fn Route.place_of(self, spot: Spot) -> Place? {
  var passed = 0
  for stretch in @stretches {
    if stretch.place_of(spot) is some(place) { return Place { ..place, at: passed + place.at } }
    passed += stretch.length()
  }

  none
}

// Whether the two routes go the same way along some piece of road.
pub fn Route.runs_with(self, other: Route) -> Bool {
  @stretches.any(mine => other.stretches.any(theirs => mine.runs_with(theirs)))
}

pub fn Route.reversed(self) -> Route {
  Route { stretches: @stretches.reversed().map(stretch => stretch.reversed()) }
}

// Returns the first `at` meters and the rest. Either may be empty.
pub fn Route.cut(self, at: Int) -> (Route, Route) {
  require 0 <= at <= @length()

  var whole = 0, rest = at
  while rest > 0 and rest >= @stretches[whole].length() {
    rest -= @stretches[whole].length()
    whole += 1
  }

  var first = copy @stretches[..whole], second = copy @stretches[whole..]
  if rest > 0 {
    (head, tail) = second[0].cut(rest)
    first.push(head)
    second[0] = tail
  }

  (Route { stretches: first }, Route { stretches: second })
}

// Two stretches that were cut from one become one again.
pub fn Route.followed_by(self, next: Route) -> Route {
  if @stretches.last() is some(last)
      and next.stretches.first() is some(first)
      and last.line == first.line
      and last.to == first.from
      and last.is_forward() == first.is_forward() {
    mended = Stretch { ..last, to: first.to }
    return Route { stretches: @stretches[..@stretches.size - 1] + [mended] + next.stretches[1..] }
  }

  Route { stretches: @stretches + next.stretches }
}
