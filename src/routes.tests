test "a route gives back the points that it was drawn through" (points: List<Point>) {
  route = through(points) else return
  expect route.points() == points
}

fn corner() -> Route {
  points = [Point { x: 10, y: 0 }, Point { x: 0, y: 0 }, Point { x: 0, y: 5 }]
  through(points) else panic("the points differ")
}

test "a place is beside one meter of a line, on the side that the route faces" {
  expect corner().spot(Place { at: 0, side: :left }) is some(Spot { is_left: false, meter: 9, .. })
  expect corner().spot(Place { at: 10, side: :left }) is some(Spot { is_left: true, meter: 0, .. })
  expect corner().spot(Place { at: each(-1, 15), side: :left }) is none
}

test "a spot is found again, on the route, its reverse and its parts" {
  route = corner()
  place = Place { at: each(0..15), side: each(Side.all) }
  spot = route.spot(place) else panic("the place is on the route")
  expect route.place_of(spot) == place
  expect route.reversed().place_of(spot) == Place { at: 14 - place.at, side: place.side.other() }

  for at in 0..=15 {
    (first, second) = route.cut(at)
    if place.at < at {
      expect first.place_of(spot) == place and second.place_of(spot) is none
    } else {
      expect first.place_of(spot) is none
      expect second.place_of(spot) == Place { ..place, at: place.at - at }
    }
  }
}

test "joining undoes a cut" {
  (first, second) = corner().cut(each(0..=15))
  expect first.followed_by(second) == corner()
}

test "a route touches any area that has one of its houses" (line: Line, at: Size, cut: Size) {
  whole = through([line.start, line.end]) else panic("the points differ")
  (_, route) = whole.cut(cut % whole.length())
  place = Place { at: at % route.length(), side: :left }
  point = (route.spot(place) else panic("the place is on the route")).point()
  expect route.touches(Area(point, point))
}
