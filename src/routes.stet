// The way that a segment takes across the map, as parts of lines that never change.
import ./geometry { Area, Line, Offset, Point }

pub type Side = left | right

pub fn Side.other(self) -> Side {
  if self is :left { :right } else { :left }
}

// Where a clerk says that a house is: beside one meter of a route, counting from 0. A junction is
// always between two meters, so a house is never on one.
pub data Place { at: Int, side: Side }

// Where a house really is: beside one meter of a line, on the line's own left or right.
pub data Spot { line: Line, is_left: Bool, meter: Offset }
pub Spot is Ordered

pub fn Spot.point(self) -> Point { @line.middle_of_meter(@meter) }

// A part of a line. It runs against the line if `from` is the greater offset.
pub data Stretch { line: Line, from: Offset, to: Offset } where from != to
pub Stretch is Ordered

pub fn Stretch.low(self) -> Offset { min(@from, @to) }
pub fn Stretch.high(self) -> Offset { max(@from, @to) }
pub fn Stretch.length(self) -> Int { @high() - @low() }

pub fn Stretch.is_forward(self) -> Bool { @from < @to }
pub fn Stretch.is_cut(self) -> Bool { @length() < @line.length() }

// The lesser point comes first, as in a line.
pub fn Stretch.ends(self) -> (Point, Point) {
  (start, end) = (@line.point_at(@from), @line.point_at(@to))
  (min(start, end), max(start, end))
}

// Whether this side of the stretch is the left of its line.
pub fn Stretch.faces_left(self, side: Side) -> Bool { (side is :left) == @is_forward() }

fn Stretch.overlaps(self, other: Stretch) -> Bool {
  @line == other.line and max(@low(), other.low()) < min(@high(), other.high())
}

// Whether each of this stretch's meters is in some other stretch of its line. `stretch_at` finds
// the one that has a meter, and the search then skips to its end.
pub inline fn Stretch.is_covered(self, stretch_at: pure fn(Offset) -> Stretch?) -> Bool {
  claim every spot: Spot {
    if result and @has(spot) {
      any from: Offset {
        stretch_at(from) is some(found) and from <= spot.meter < found.high()
      }
    }
  }

  var meter = @low()
  while meter < @high() {
    invariant every spot: Spot {
      if @has(spot) and spot.meter < meter {
        any from: Offset {
          stretch_at(from) is some(found) and from <= spot.meter < found.high()
        }
      }
    }

    meter = (stretch_at(meter) else return false).high()
  }

  true
}

fn Stretch.touches(self, area: Area) -> Bool {
  @line.aims_at(area) and Area(@line.point_at(@from), @line.point_at(@to)).overlaps(area)
}

fn Stretch.reversed(self) -> Stretch { Stretch { line: @line, from: @to, to: @from } }

fn Stretch.cut(self, at: Int) -> (Stretch, Stretch) {
  require 0 < at < @length()

  offset = if @is_forward() { @from + at } else { @from - at }
  (Stretch { ..self, to: offset }, Stretch { ..self, from: offset })
}

fn Stretch.spot(self, at: Int, side: Side) -> Spot {
  require 0 <= at < @length()

  meter = if @is_forward() { @from + at } else { @from - 1 - at }
  Spot { line: @line, is_left: @faces_left(side), meter }
}

// How far along the stretch this meter of its line is.
pub fn Stretch.meters_to(self, meter: Offset) -> Int {
  if @is_forward() { meter - @from } else { @from - 1 - meter }
}

// Returns none if the spot isn't beside this stretch.
fn Stretch.place_of(self, spot: Spot) -> Place? {
  if spot.line != @line or not @low() <= spot.meter < @high() { return none }
  Place {
    at: @meters_to(spot.meter),
    side: if spot.is_left == @is_forward() { :left } else { :right },
  }
}

// Each stretch begins where the one before it ends.
pub data Route { stretches: List<Stretch> }

// Returns none if there's only one point, or if a point is the same as the one before it.
pub fn through(points: [Point]) -> Route? {
  if points.size < 2 { return none }
  var stretches = List<Stretch>()
  for i in 1..points.size {
    (from, to) = (points[i - 1], points[i])
    if from == to { return none }
    line = if from < to { Line { start: from, end: to } } else { Line { start: to, end: from } }
    stretches.push(
      if from < to {
        Stretch { line, from: 0, to: line.length() }
      } else {
        Stretch { line, from: line.length(), to: 0 }
      }
    )
  }

  Route { stretches }
}

pub fn Route.length(self) -> Int { @stretches.sum(stretch => stretch.length()) }

pub fn Route.start(self) -> Point { @stretches[0].line.point_at(@stretches[0].from) }

pub fn Route.end(self) -> Point {
  last = @stretches[@stretches.size - 1]
  last.line.point_at(last.to)
}

// The start, each bend and the end.
pub fn Route.points(self) -> List<Point> {
  [@start()] + @stretches.map(stretch => stretch.line.point_at(stretch.to))
}

pub fn Route.is_ring(self) -> Bool { @start() == @end() }

pub fn Route.is_one_point(self) -> Bool { @points().all(point => point == @start()) }

pub fn Route.bounds(self) -> Area {
  var area = Area(@start(), @start())
  for point in @points() { area = area.including(point) }

  area
}

pub fn Route.repeats_a_line(self) -> Bool {
  claim result or every spot: Spot { @times_past(spot) <= 1 }

  var lines = Set<Line>()
  for i, stretch in @stretches {
    invariant every spot: Spot {
      times_past(@stretches[..i], spot) <= Int(lines.has(spot.line))
    }

    if not lines.add(stretch.line) { return true }
  }

  false
}

pub fn Route.touches(self, area: Area) -> Bool { @stretches.any(stretch => stretch.touches(area)) }

// The stretch that has this meter of a line.
pub fn Route.stretch_at(self, line: Line, meter: Offset) -> Stretch? {
  @stretches.first_where(
    stretch => stretch.line == line and stretch.low() <= meter < stretch.high()
  )
}

// Whether this route has all of the other's road, in any order and either way round.
pub fn Route.covers(self, other: Route) -> Bool {
  claim every spot: Spot {
    if result and other.passes(spot) { @passes(spot) }
  }

  other.stretches.all(stretch => stretch.is_covered(meter => @stretch_at(stretch.line, meter)))
}

// Returns none if the place is past either end.
pub fn Route.spot(self, place: Place) -> Spot? {
  claim result == @ground(place.at, place.side)
  claim (result is not none) == (0 <= place.at < @meters())

  if place.at < 0 { return none }
  var at = place.at
  for i, stretch in @stretches {
    invariant at >= 0 and walk(@stretches[i..], at, place.side) == @ground(place.at, place.side)

    if at < stretch.length() { return stretch.spot(at, place.side) }
    at -= stretch.length()
  }

  none
}

// Returns none if the spot isn't beside this route.
pub fn Route.place_of(self, spot: Spot) -> Place? {
  // A redirected edit lands on the spot that was meant, and is only lost if that isn't here.
  claim match result {
    some(place) => @ground(place.at, place.side) == spot
    none => every at: Int, side: Side { @ground(at, side) != spot }
  }

  claim (result is not none) == @passes(spot)

  var passed = 0
  for i, stretch in @stretches {
    invariant passed == total(@stretches[..i])
    invariant every at: Int, side: Side {
      if at < passed { @ground(at, side) != spot }
    }

    proof walk_within(@stretches, i)

    if stretch.place_of(spot) is some(place) { return Place { ..place, at: passed + place.at } }
    passed += stretch.length()
  }

  none
}

// Whether the two routes go the same way at the first road of `other` that they share. After a join
// to a ring they may go opposite ways further on, so this asks about just one place.
pub fn Route.runs_with(self, other: Route) -> Bool {
  for theirs in other.stretches {
    shared = @stretches.filter(mine => mine.overlaps(theirs))
    first = shared.min_by(mine => theirs.meters_to(mine.low())) else continue
    return first.is_forward() == theirs.is_forward()
  }

  false
}

pub fn Route.reversed(self) -> Route {
  // What was on the left is now on the right, and is as far from the end as it was from the start.
  claim result.meters() == @meters()
  claim every spot: Spot { result.times_past(spot) == @times_past(spot) }
  claim every at: Int, side: Side {
    result.ground(@meters() - 1 - at, side.other()) == @ground(at, side)
  }

  proof walk_backward(@stretches)
  Route { stretches: @stretches.reversed().map(stretch => stretch.reversed()) }
}

// Returns the first `at` meters and the rest. Either may be empty.
pub fn Route.cut(self, at: Int) -> (Route, Route) {
  require 0 <= at <= @length()
  claim result.0.meters() == at
  claim is_made_of(self, result.0, result.1)
  claim has_road_of(self, result.0, result.1)

  var whole = 0, rest = at
  while rest > 0 and rest >= @stretches[whole].length() {
    invariant rest >= 0 and total(@stretches[..whole]) + rest == at

    rest -= @stretches[whole].length()
    whole += 1
  }

  var first = copy @stretches[..whole], second = copy @stretches[whole..]
  prove @stretches == first + second
  if rest > 0 {
    (head, tail) = second[0].cut(rest)
    proof walk_cut(@stretches[..whole], head, tail, @stretches[whole + 1..])
    prove @stretches
      == @stretches[..whole] + [Stretch { ..head, to: tail.to }] + @stretches[whole + 1..]
    first.push(head)
    second[0] = tail
  }

  (Route { stretches: first }, Route { stretches: second })
}

// Two stretches that were cut from one become one again.
pub fn Route.followed_by(self, next: Route) -> Route {
  claim is_made_of(result, self, next)
  claim has_road_of(result, self, next)

  if @stretches.last() is some(last)
      and next.stretches.first() is some(first)
      and last.line == first.line
      and last.to == first.from
      and last.is_forward() == first.is_forward() {
    mended = Stretch { ..last, to: first.to }
    proof walk_cut(@stretches[..@stretches.size - 1], last, first, next.stretches[1..])
    prove @stretches == @stretches[..@stretches.size - 1] + [last]
    prove next.stretches == [first] + next.stretches[1..]
    return Route { stretches: @stretches[..@stretches.size - 1] + [mended] + next.stretches[1..] }
  }

  Route { stretches: @stretches + next.stretches }
}

// ## Terms for claims

pub const max_meters = 1 << 40

spec fn span(stretch: Stretch) -> Int { (stretch.to - stretch.from).abs() }

pub spec fn Stretch.has(self, spot: Spot) -> Bool {
  spot.line == @line and (@from <= spot.meter < @to or @to <= spot.meter < @from)
}

pub spec fn Stretch.has_beside(self, side: Side, spot: Spot) -> Bool {
  @has(spot) and spot.is_left == ((side is :left) == (@from < @to))
}

pub spec fn total(stretches: [Stretch]) -> Int { stretches.sum(span) }

spec fn times_past(stretches: [Stretch], spot: Spot) -> Int {
  stretches.count(stretch => stretch.has(spot))
}

// The spot that's reached by walking `at` meters and looking to one side.
spec fn walk(stretches: [Stretch], at: Int, side: Side) -> Spot? {
  claim (result is not none) == (0 <= at < total(stretches))
  claim if result is some(spot) { times_past(stretches, spot) > 0 }

  Stretch { line, from, to } = stretches.first() else return none
  if at < 0 { return none }
  if from + at < to {
    return Spot { line, is_left: side is :left, meter: from + at }
  }

  if from - at > to {
    return Spot { line, is_left: side is :right, meter: from - at - 1 }
  }

  walk(stretches[1..], at - span(stretches[0]), side)
}

pub spec fn Route.meters(self) -> Int { total(@stretches) }

pub spec fn Route.ground(self, at: Int, side: Side) -> Spot? { walk(@stretches, at, side) }

pub spec fn Route.times_past(self, spot: Spot) -> Int { times_past(@stretches, spot) }

pub spec fn Route.passes(self, spot: Spot) -> Bool { @times_past(spot) > 0 }

// The whole passes the first part's spots and then the second's, each on the same side.
pub spec fn is_made_of(whole: Route, first: Route, second: Route) -> Bool {
  whole.meters() == first.meters() + second.meters() and every at: Int, side: Side {
    whole.ground(at, side)
      == if at < first.meters() {
        first.ground(at, side)
      } else {
        second.ground(at - first.meters(), side)
      }
  }
}

// The part passes the whole's spots from meter `from` on, in order and on the same sides.
pub spec fn is_part_of(part: Route, whole: Route, from: Int) -> Bool {
  0 <= from <= whole.meters() - part.meters() and every at: Int, side: Side {
    if 0 <= at < part.meters() { part.ground(at, side) == whole.ground(from + at, side) }
  }
}

pub spec fn has_road_of(whole: Route, first: Route, second: Route) -> Bool {
  every spot: Spot {
    whole.times_past(spot) == first.times_past(spot) + second.times_past(spot)
  }
}

proof fn walk_joined(first: [Stretch], second: [Stretch], at: Int, side: Side) {
  about walk(first + second, at, side)
  claim walk(first + second, at, side)
    == if at < total(first) { walk(first, at, side) } else { walk(second, at - total(first), side) }

  if first.size > 0 { walk_joined(first[1..], second, at - span(first[0]), side) }
}

pub proof fn walk_within(stretches: [Stretch], i: Int) {
  require 0 <= i < stretches.size

  spec passed = total(stretches[..i])
  claim every at: Int, side: Side {
    if passed <= at < passed + span(stretches[i]) {
      walk(stretches, at, side) == walk([stretches[i]], at - passed, side)
    }
  }

  prove stretches == stretches[..i] + stretches[i..]
}

pub proof fn cut_part(part: Route, whole: Route, from: Int, near: Route, far: Route) {
  require whole.meters() <= max_meters
  require is_part_of(part, whole, from) and is_made_of(part, near, far)
  claim is_part_of(near, whole, from) and is_part_of(far, whole, from + near.meters())
}

// A route that passes a spot once has just one place for it.
pub proof fn walk_once(stretches: [Stretch], at: Int, side: Side, other: Int, other_side: Side) {
  claim if walk(stretches, at, side) is some(spot)
      and walk(stretches, other, other_side) == spot
      and times_past(stretches, spot) == 1 {
    at == other and side == other_side
  }

  if stretches.size > 0 {
    walk_once(stretches[1..], at - span(stretches[0]), side, other - span(stretches[0]), other_side)
  }
}

// A stretch passes the same spots as its two halves.
proof fn walk_cut(before: [Stretch], head: Stretch, tail: Stretch, after: [Stretch]) {
  require head.line == tail.line and head.to == tail.from and head.is_forward() == tail.is_forward()

  spec whole = before + [Stretch { ..head, to: tail.to }] + after
  claim total(whole) == total(before + [head]) + total([tail] + after)
  claim every spot: Spot {
    times_past(whole, spot) == times_past(before + [head], spot) + times_past([tail] + after, spot)
  }

  claim every at: Int, side: Side {
    walk(whole, at, side) == walk((before + [head]) + ([tail] + after), at, side)
  }
}

spec fn backward(stretches: [Stretch]) -> [Stretch] {
  stretches.reversed().map(stretch => stretch.reversed())
}

proof fn walk_backward(stretches: [Stretch]) {
  claim total(backward(stretches)) == total(stretches)
  claim every spot: Spot {
    times_past(backward(stretches), spot) == times_past(stretches, spot)
  }

  claim every at: Int, side: Side {
    walk(backward(stretches), total(stretches) - 1 - at, side.other()) == walk(stretches, at, side)
  }

  if stretches.size > 0 {
    walk_backward(stretches[1..])
    prove backward(stretches) == backward(stretches[1..]) + [stretches[0].reversed()]
  }
}
