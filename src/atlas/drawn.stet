// Decides whether there's already a road between two points, so that ADD has to refuse another.
part of atlas

// A stretch that's only a part of its line, after its two ends.
type Cut = (Point, Point, Stretch)

fn cuts_of(route: Route) -> List<Cut> {
  route.stretches.filter(stretch => stretch.is_cut()).map(stretch => {
    (start, end) = stretch.ends()
    (start, end, stretch)
  })
}

// Whether any road is left that a segment has ever had straight between this line's points.
pub fn Atlas.is_drawn(self, line: Line) -> Bool {
  claim if not result {
    every spot: Spot {
      if spot.line == line { not @has_road_at(spot) }
    }
  }

  @uses_line(line)
    or @segments.count_by(it => it.cut_stretch, (line.start, line.end)) > 0
    or @has_retired_cut_between(line.start, line.end)
}

// Any number of ids may have had one cut. This asks only the newest, since an older one can't have
// more of that road left.
fn Atlas.has_retired_cut_between(self, start: Point, end: Point) -> Bool {
  var tried: Cut? = none
  loop {
    untried = @retired.all_by(it => it.cut).under((start, end)).before(tried)
    (id, route) = untried.reversed().limit(1).to_list().first() else return false
    cuts = cuts_of(route).filter(it => (it.0, it.1) == (start, end))
    cut = cuts.filter(it => not (tried is some(last) and it >= last)).max()
      else panic("the index has only the route's own cuts")
    if not @ids_along(id, cut.2).is_empty() { return true }
    tried = cut
  }
}
