// Decides whether there's already a road between two points, so that ADD has to refuse another.
// There are three ways in which a segment can have run straight between them, and each needs an
// index of its own:
// - They're the ends of a line, and some of that line is left. The segments' `stretch` index finds
//   the part that has its first meter, and `later_part` finds any other.
// - They're the ends of a cut that a segment has now. The points don't say which line it was cut
//   from, so the segments' `cut` index goes by its ends.
// - They're the ends of a cut that has since been split again or joined. No segment has those ends
//   any more, so they're in the retired routes' `cut` index. That never forgets a cut, so one
//   counts only while some of its road is left.
part of atlas

// Whether any road is left that a segment has ever had straight between this line's points.
pub fn Atlas.is_drawn(self, line: Line) -> Bool {
  claim if not result {
    every spot: Spot {
      if spot.line == line { not @has_road_at(spot) }
    }
  }

  @uses_line(line)
    or @has_cut_between(line.start, line.end)
    or @has_retired_cut_between(line.start, line.end)
}

// ## Lines

// Whether any segment has a part of this line. A walk of the `stretch` index could tell without
// `later_part`, but a proof about this table can only follow a lookup by a whole key
// (`stet doc STORE-PROOFS`).
fn Atlas.uses_line(self, line: Line) -> Bool {
  claim result == has_any_of(@segments, line)

  prove every id: SegmentId {
    if @segment(id) is some(segment)
        and segment.route.stretches.any(stretch => stretch.line == line) {
      has_any_of(@segments, line)
    }
  } by {
    @stretch_is_road(id, line)
  }

  @segments.count_by(it => it.stretch, (line, 0)) > 0
    or @segments.count_by(it => it.later_part, line) > 0
}

spec fn SegmentIndexes.has_line(self, line: Line) -> Bool {
  @stretch.has((line, 0)) or @later_part.has(line)
}

// ## Cuts

// A *cut* is a stretch that's only a part of its line. Its two ends come first, to find it by.
type Cut = (Point, Point, Stretch)

fn cut_of(stretch: Stretch) -> Cut? {
  if not stretch.is_cut() { return none }
  (start, end) = stretch.ends()
  (start, end, stretch)
}

fn cuts_of(route: Route) -> List<Cut> { route.stretches.filter_map(cut_of) }

data RetiredIndexes { cut: store.Index<Cut> }

RetiredIndexes is store.Indexes<SegmentId, Route> {
  fn add_keys(edit self, _id: SegmentId, route: Route) {
    for cut in cuts_of(route) { @cut.add(cut) }
  }
}

fn Atlas.has_cut_between(self, start: Point, end: Point) -> Bool {
  not @segments.all_by(it => it.cut).under((start, end)).limit(1).keys().is_empty()
}

// Any number of ids may have had one cut. This asks only the newest, since an older one can't have
// more of that road left.
fn Atlas.has_retired_cut_between(self, start: Point, end: Point) -> Bool {
  var tried: Cut? = none
  loop {
    untried = @retired.all_by(it => it.cut).under((start, end)).before(tried)
    (id, route) = untried.reversed().limit(1).to_list().first() else return false
    cuts = cuts_of(route).filter(it => (it.0, it.1) == (start, end))
    cut = cuts.filter(it => not (tried is some(last) and it >= last)).max()
      else panic("the index has only the route's own cuts")
    if not @ids_along(id, cut.2).is_empty() { return true }
    tried = cut
  }
}
