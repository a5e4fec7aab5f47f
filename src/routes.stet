// The way that a segment takes across the map, as parts of lines that never change.
import ./geometry { Line, Offset, Point }

// A part of a line. It runs against the line if `from` is the greater offset.
pub data Stretch { line: Line, from: Offset, to: Offset } where from != to

pub fn Stretch.low(self) -> Offset { min(@from, @to) }
pub fn Stretch.high(self) -> Offset { max(@from, @to) }
pub fn Stretch.length(self) -> Int { @high() - @low() }

// Each stretch begins where the one before it ends.
pub data Route { stretches: List<Stretch> }

// Returns none if there's only one point, or if a point is the same as the one before it.
pub fn through(points: [Point]) -> Route? {
  if points.size < 2 { return none }
  var stretches = List<Stretch>()
  for i in 1..points.size {
    (from, to) = (points[i - 1], points[i])
    if from == to { return none }
    line = if from < to { Line { start: from, end: to } } else { Line { start: to, end: from } }
    stretches.push(
      if from < to {
        Stretch { line, from: 0, to: line.length() }
      } else {
        Stretch { line, from: line.length(), to: 0 }
      }
    )
  }

  Route { stretches }
}

pub fn Route.length(self) -> Int { @stretches.sum(stretch => stretch.length()) }

pub fn Route.start(self) -> Point { @stretches[0].line.point_at(@stretches[0].from) }

// The start, each bend and the end.
pub fn Route.points(self) -> List<Point> {
  [@start()] + @stretches.map(stretch => stretch.line.point_at(stretch.to))
}

test "a route gives back the points that it was drawn through" (points: List<Point>) {
  route = through(points) else return
  expect route.points() == points
}
