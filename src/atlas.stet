// The stored map, and the rules that every change to it has to follow.
part soundness, lemmas

import server/saved_state
import server/store
import ./feed { Entry, Feed }
import ./frontage { Listing }
import ./gaps { Gap }
import ./geometry { Area, Line, Offset, Point }
import ./grid { Cell }
import ./house_numbers { HouseNumber, Letter, max_letter }
import ./ranges { Number, Range }
import ./refusal { Refusal }
import ./routes { Place, Route, Side, Spot, Stretch }
import ./segments { Segment, SegmentId }
import ./streets { Street, StreetKey }

// A change to a whole street holds up all the others, so a street's size has a limit.
pub const max_segments_per_street = 1_000
pub const max_houses_per_street = 10_000

expect max_houses_per_street < max_letter  // So every number has a free letter.

data SegmentIndexes {
  street: store.Index<(StreetKey, Text)>,  // with its apostrophes
  stretch: store.Index<(Line, Offset)>,
  cut_stretch: store.Index<(Point, Point)>,  // the ends of each that's only a part of its line
  cut_line: store.Index<Line>,  // the line of each that doesn't have that line's first meter
  end: store.Index<(Point, Street)>,
  cell: store.Index<Cell>,
}

SegmentIndexes is store.Indexes<SegmentId, Segment> {
  fn add_keys(edit self, _id: SegmentId, segment: Segment) {
    claim every stretch in segment.route.stretches { @stretch.has((stretch.line, stretch.low())) }
    claim every line: Line {
      @has_line(line)
        == ((old self).has_line(line)
          or segment.route.stretches.any(stretch => stretch.line == line))
    }

    @street.add((segment.street.key(), segment.street.apostrophes()))
    @cell.add(grid.cell_of(segment.route.bounds()))
    @end.add((segment.route.start(), segment.street))
    @end.add((segment.route.end(), segment.street))
    for i, stretch in segment.route.stretches {
      invariant every done in segment.route.stretches[..i] { @stretch.has((done.line, done.low())) }
      invariant every line: Line {
        @has_line(line)
          == ((old self).has_line(line)
            or segment.route.stretches[..i].any(done => done.line == line))
      }

      @stretch.add_unique((stretch.line, stretch.low()))
      if stretch.is_cut() { @cut_stretch.add(stretch.ends()) }
      if stretch.low() > 0 { @cut_line.add(stretch.line) }
    }
  }
}

spec fn SegmentIndexes.has_line(self, line: Line) -> Bool {
  @stretch.has((line, 0)) or @cut_line.has(line)
}

// A stretch that's only a part of its line, after its two ends.
type Cut = (Point, Point, Stretch)

fn cuts_of(route: Route) -> List<Cut> {
  route.stretches.filter(stretch => stretch.is_cut()).map(stretch => {
    (start, end) = stretch.ends()
    (start, end, stretch)
  })
}

data RetiredIndexes { cut: store.Index<Cut> }

RetiredIndexes is store.Indexes<SegmentId, Route> {
  fn add_keys(edit self, _id: SegmentId, route: Route) {
    for cut in cuts_of(route) { @cut.add(cut) }
  }
}

// A demolished house is a *lot*. It stays in the table, so it counts as a house in every rule.
pub data House { street: Street, number: HouseNumber, is_lot: Bool = false }

// The apostrophes come last, and no lookup goes by them. They let a map open though two houses on
// twin streets have the same address.
type Address = (StreetKey, Number, Letter, Text)

fn House.address(self) -> Address {
  (@street.key(), @number.number, @number.letter, @street.apostrophes())
}

data HouseIndexes { address: store.Index<Address> }

HouseIndexes is store.Indexes<Spot, House> {
  fn add_keys(edit self, _spot: Spot, house: House) { @address.add_unique(house.address()) }
}

// A house is kept under its spot, and doesn't say which segment it's on. So no edit to segments has
// to touch it.
pub type Atlas {
  last_id: Int = 0,
  segments: store.Table<SegmentId, Segment, store.InMemory, SegmentIndexes> = store.Table(),
  retired: store.Table<SegmentId, Route, store.InMemory, RetiredIndexes> = store.Table(),
  houses: store.Table<Spot, House, store.InMemory, HouseIndexes> = store.Table(),

  // A line is *cleared* when the last of its road is erased. This has what `last_id` was then.
  cleared: store.Table<Line, Int> = store.Table(),
  pub readonly feed: Feed = Feed(),
}

pub Atlas is store.Tables

pub const database = saved_state.Database<Atlas>.new()

pub fn Atlas.new() -> Atlas { Atlas {} }

pub Atlas is saved_state.Stored {
  fn add_to_change(before: Atlas, edit after: Atlas, edit _tx: saved_state.Tx) {
    after.publish_changes(before)
  }

  // This runs after every change, and nothing is saved if a rule is broken.
  fn rules(before: Atlas, after: Atlas, edit tx: saved_state.Tx) {
    houses_stay = after.houses.all_changes(before.houses, (spot, was, now) => if now is none {
      after.changes_only(spot, before)
    } else {
      was is none or now?.number == was?.number
    })

    kept_houses_stay =
      tx.keeps_rule("a house keeps its spot and number, or is removed alone", houses_stay)
    proved require kept_houses_stay

    if not tx.skips_proof {
      proved require if before.is_sound() { after.is_sound() and after.keeps_ids_of(before) }
      proved require if before.is_sound() { after.revives_no_id_of(before) }
      proved require after.keeps_roads_of(before) or after.only_lacks_segments_of(before)
    }
  }
}

// So a house can't be moved, or be lost in the course of another edit.
inline fn Atlas.changes_only(self, spot: Spot, before: Atlas) -> Bool {
  @houses.all_changes(before.houses, (changed, _, _) => changed == spot)
    and @segments.all_changes(before.segments, (_, _, _) => false)
}

// The news comes from comparing the tables, so no edit can forget to tell the subscribers.
pub fn Atlas.publish_changes(edit self, before: Atlas) {
  claim identical(self, Atlas { ..old self, feed: @feed })

  var gone = List<Entry>(), news = List<Entry>()
  _ = @segments.all_changes(before.segments, (id, was, now) => {
    if now is some(segment) and was?.street == segment.street {
      news.push(:segment(Piece { id, segment }))  // Only a range has moved.
    } else if now is some(segment) {
      news.append(frontage.entries(self, Piece { id, segment }))
    } else if was is some(segment) {
      gone.push(:gone(Piece { id, segment }))
    }

    true
  })

  // A house that got a new street is listed with its segment.
  _ = @houses.all_changes(before.houses, (spot, was, now) => {
    if now is some(house) and was?.is_lot != house.is_lot {
      news.push(:house(@listing(spot, house)))  // It's new, demolished or rebuilt.
    } else if now is none and was is some(house) {
      news.push(:removed(@listing(spot, house)))
    }

    true
  })

  @feed.publish(gone + news)
}

pub fn Atlas.drop_news_through(edit self, version: Int) {
  claim identical(self, Atlas { ..old self, feed: @feed })

  @feed.drop_through(version)
}

// ## Segments

// A segment that's on the map now.
pub data Piece { id: SegmentId, segment: Segment }

// The route that an id names, even if it has been retired or its road has been erased.
fn Atlas.named_route(self, id: SegmentId) -> Route {
  claim if succeeds { result == @route_of(id) }

  @segments.get(id)?.route else @retired.get(id) else fail Refusal.missing
}

// The same for an edit to an id's whole road, so it's `missing` if any of that has been erased.
pub fn Atlas.route(self, id: SegmentId) -> Route {
  claim if succeeds { result == @route_of(id) }
  claim if succeeds {
    every spot: Spot { @leads_to(id, spot) == result.passes(spot) }
  }

  route = @named_route(id)
  if @segments.has(id) { return route }
  if not route.stretches.all(stretch => @has_all_of(id, stretch)) { fail Refusal.missing }
  route
}

// The spot that a place on an id's route means. It's `missing` if the road there has been erased.
pub fn Atlas.spot(self, id: SegmentId, place: Place) -> Spot {
  claim if succeeds { result == @ground(id, place.at, place.side) }

  route = @named_route(id)
  spot = route.spot(place) else {
    is_erased = route.stretches.all(stretch => @ids_along(id, stretch).is_empty())
    fail if is_erased { Refusal.missing } else { Refusal.off_end }
  }

  if @segments.has(id) { return spot }
  if @is_cleared_since(id, spot.line) or @road_at(spot.line, spot.meter) is none {
    fail Refusal.missing
  }

  spot
}

// Finds the segment that a spot is beside now. It takes one lookup, however many edits there have
// been.
pub fn Atlas.locate(self, spot: Spot) -> (Piece, Place) {
  claim result.0.segment.route.ground(result.1.at, result.1.side) == spot
  claim @segment(result.0.id) == result.0.segment

  (id, _) = @road_at(spot.line, spot.meter) else panic("the spot is beside a road")
  piece = @piece(id)
  (piece, piece.segment.route.place_of(spot) else panic("the segment has that meter"))
}

// The segments that now have any part of an id's road, in the order that it meets them.
pub fn Atlas.pieces(self, id: SegmentId) -> List<Piece> {
  claim if succeeds { @has_pieces(result) }
  claim if fails reason { reason == :missing }

  var ids = Set<SegmentId>()
  for stretch in @named_route(id).stretches { ids.extend(@ids_along(id, stretch)) }

  if ids.is_empty() { fail Refusal.missing }
  ids.map(found => @piece(found))
}

// The same for one stretch of the id's route.
fn Atlas.ids_along(self, id: SegmentId, stretch: Stretch) -> List<SegmentId> {
  (line, low, high) = (stretch.line, stretch.low(), stretch.high())
  if @is_cleared_since(id, line) { return [] }
  var ids = @segments.all_by(it => it.stretch).after((line, low)).before((line, high)).keys()
  if @road_at(line, low) is some((first, _)) { ids.insert(0, first) }
  if not stretch.is_forward() { ids.reverse() }
  ids
}

// Whether none of this stretch of the id's route has been erased.
fn Atlas.has_all_of(self, id: SegmentId, stretch: Stretch) -> Bool {
  claim every spot: Spot {
    if result and stretch.has(spot) { @has_road_at(spot) and not @is_cleared_since(id, spot.line) }
  }

  if @is_cleared_since(id, stretch.line) { return false }
  var meter = stretch.low()
  while meter < stretch.high() {
    invariant every spot: Spot {
      if stretch.has(spot) and spot.meter < meter { @has_road_at(spot) }
    }

    (_, found) = @road_at(stretch.line, meter) else return false
    meter = found.high()
  }

  true
}

// If so, any road on this line is newer than the id, which mustn't lead to it.
fn Atlas.is_cleared_since(self, id: SegmentId, line: Line) -> Bool {
  @cleared.get(line) is some(last_id) and Int(id) <= last_id
}

// Calls `visit` for each segment that touches the area.
pub fn Atlas.visit_area<E>(self, area: Area, visit: fn(Piece) fails E) {
  for level in 0..grid.levels {
    (low, high) = grid.search_window(area, level)
    var next = low
    while @first_cell_from(next) is some(found) and found <= high {
      column = @segments
        .all_by(it => it.cell)
        .from(Cell { ..found, y: low.y })
        .through(Cell { ..found, y: high.y })
      for row in column {
        segment = row.value()
        if segment.route.touches(area) { visit(Piece { id: row.key(), segment }) }
      }

      next = Cell { ..low, column: found.column + 1 }
    }
  }
}

// This lets a search skip the empty columns.
fn Atlas.first_cell_from(self, cell: Cell) -> Cell? {
  found = @segments.all_by(it => it.cell).from(cell).limit(1).values()
  grid.cell_of((try found.first()).route.bounds())
}

// The segment that has a meter of a line now, and its stretch there.
fn Atlas.road_at(self, line: Line, meter: Offset) -> (SegmentId, Stretch)? {
  claim if result is some((_, found)) {
    meter < found.high() and every spot: Spot {
      if spot.line == line and meter <= spot.meter < found.high() { @has_road_at(spot) }
    }
  }

  walk = @segments.all_by(it => it.stretch).under(line).through((line, meter)).reversed()
  id = try walk.limit(1).keys().first()
  stretch = @segments.read(id, segment => segment.route.stretch_at(line, meter))
    else panic("an index has only ids that are in its table")
  (id, try stretch)
}

pub fn Atlas.piece(self, id: SegmentId) -> Piece {
  Piece { id, segment: @segments.get(id) else panic("an index has only ids that are in its table") }
}

// Whether any road is left that a segment has ever had straight between this line's points.
pub fn Atlas.has_road_on(self, line: Line) -> Bool {
  claim if not result {
    every spot: Spot {
      if spot.line == line { not @has_road_at(spot) }
    }
  }

  @has_any_of(line)
    or @segments.count_by(it => it.cut_stretch, (line.start, line.end)) > 0
    or @has_retired_cut_between(line.start, line.end)
}

// Any number of ids may have had one cut. This asks only the newest, since an older one can't have
// more of that road left.
fn Atlas.has_retired_cut_between(self, start: Point, end: Point) -> Bool {
  var tried: Cut? = none
  loop {
    untried = @retired.all_by(it => it.cut).under((start, end)).before(tried)
    (id, route) = untried.reversed().limit(1).to_list().first() else return false
    cuts = cuts_of(route).filter(it => (it.0, it.1) == (start, end))
    cut = cuts.filter(it => not (tried is some(last) and it >= last)).max()
      else panic("the index has only the route's own cuts")
    if not @ids_along(id, cut.2).is_empty() { return true }
    tried = cut
  }
}

fn Atlas.has_any_of(self, line: Line) -> Bool {
  claim result == has_any_of(@segments, line)

  prove every id: SegmentId {
    if @segment(id) is some(segment)
        and segment.route.stretches.any(stretch => stretch.line == line) {
      has_any_of(@segments, line)
    }
  } by {
    @stretch_is_road(id, line)
  }

  @segments.count_by(it => it.stretch, (line, 0)) > 0
    or @segments.count_by(it => it.cut_line, line) > 0
}

pub fn Atlas.segments_ending_at(self, point: Point) -> Int {
  @segments.all_by(it => it.end).under(point).count()
}

// The street's segments that start or end at this point.
pub fn Atlas.ids_at(self, point: Point, street: Street) -> List<SegmentId> {
  @segments.all_with_key(it => it.end, (point, street)).keys()
}

pub fn Atlas.add_segment(edit self, take segment: Segment) -> SegmentId {
  claim @has_houses_of(old self)
  claim if (old self).is_consistent() { @keeps_ids_of(old self) }
  claim if succeeds {
    every id: SegmentId { id == result or @route_of(id) == (old self).route_of(id) }
  }

  claim if succeeds {
    (old self).segment(result) is none and @segment(result) == old segment
  }

  claim if succeeds {
    every id: SegmentId { id == result or @segment(id) == (old self).segment(id) }
  }

  claim if succeeds {
    every spot: Spot {
      @has_road_at(spot) == ((old self).has_road_at(spot) or (old segment).route.passes(spot))
    }
  }

  claim if succeeds and (old self).is_consistent() and (old self).has_room_for(old segment) {
    @is_consistent()
  }

  if segment.route.stretches.size >= segments.max_points { fail Refusal.too_big }
  @last_id += 1
  @segments.insert(SegmentId(@last_id), segment)
  @check_size(segment.street)
  SegmentId(@last_id)
}

// The caller has to add segments that cover the same road, unless it's `erase`.
pub fn Atlas.retire(edit self, piece: Piece) {
  proved require @segment(piece.id) == piece.segment
  claim @has_houses_of(old self) and @keeps_ids_of(old self)
  claim every id: SegmentId {
    @segment(id) == if id == piece.id { none } else { (old self).segment(id) }
  }

  claim every id: SegmentId { @route_of(id) == (old self).route_of(id) }
  claim if (old self).is_consistent() { @is_consistent() and @has_room_for(piece.segment) }
  claim every spot: Spot {
    (old self).has_road_at(spot) == (@has_road_at(spot) or piece.segment.route.passes(spot))
  }

  @segments.remove(piece.id)
  @retired.insert(piece.id, piece.segment.route)
}

// Takes a segment's road off the map, unless it has a house.
pub fn Atlas.erase(edit self, piece: Piece) {
  proved require @segment(piece.id) == piece.segment
  claim @has_houses_of(old self) and @keeps_ids_of(old self)
  claim if succeeds {
    every id: SegmentId {
      @segment(id) == if id == piece.id { none } else { (old self).segment(id) }
    }
  }

  claim if (old self).is_sound() { @is_sound() and @revives_no_id_of(old self) }

  route = piece.segment.route
  if not @houses_along(route).is_empty() { fail Refusal.occupied }
  @retire(piece)
  for i, stretch in route.stretches {
    invariant every line: Line {
      if route.stretches[..i].any(done => done.line == line) and not has_any_of(@segments, line) {
        @cleared.row(line) == @last_id
      } else {
        @cleared.row(line) == (old @cleared).row(line)
      }
    }

    if not @has_any_of(stretch.line) { @cleared.put(stretch.line, @last_id) }
  }
}

// The segment keeps its id.
pub fn Atlas.set_range(edit self, piece: Piece, side: Side, range: Range?) {
  proved require @segment(piece.id) == piece.segment
  claim @has_houses_of(old self) and @has_roads_of(old self) and @keeps_ids_of(old self)
  claim @segment(piece.id) == piece.segment.with_range(side, range)
  claim every id: SegmentId { id == piece.id or @segment(id) == (old self).segment(id) }
  claim if (old self).is_sound() and (old self).is_in_order(piece.segment.route, side, range) {
    @is_sound()
  }

  if piece.segment.range(side) == range { return }
  @segments.put(piece.id, piece.segment.with_range(side, range))
  prove every id: SegmentId, spot: Spot {
    times_past(@segments, id, spot) == times_past(old @segments, id, spot)
  }
}

// ## Houses

pub spec fn Atlas.house(self, spot: Spot) -> House? { @houses.row(spot) }

pub spec fn Atlas.keeps_numbers_of(self, earlier: Atlas) -> Bool {
  every spot: Spot {
    if earlier.houses.row(spot) is some(house) { @houses.row(spot)?.number == house.number }
  }
}

pub fn Atlas.house_at(self, spot: Spot) -> House? {
  claim result == @house(spot)

  @houses.get(spot)
}

// Shows a house in terms of the segment that it's beside now.
pub fn Atlas.listing(self, spot: Spot, house: House) -> Listing {
  (piece, place) = @locate(spot)
  Listing { house, segment: piece.id, place, point: spot.point() }
}

// The houses on one side of a stretch, in the order that it passes them.
pub fn Atlas.houses_beside(self, stretch: Stretch, side: Side) -> List<(Spot, House)> {
  claim every (spot, house) in result { stretch.has_beside(side, spot) and @house(spot) == house }
  claim every spot: Spot {
    if stretch.has_beside(side, spot) and @house(spot) is not none {
      result.any(row => row.0 == spot)
    }
  }

  @walk_beside(stretch, side).to_list()
}

pub fn Atlas.first_house_beside(self, stretch: Stretch, side: Side) -> (Spot, House)? {
  claim if result is some((spot, house)) {
    stretch.has_beside(side, spot) and @house(spot) == house
  }

  claim every spot: Spot {
    if stretch.has_beside(side, spot) and @house(spot) is not none {
      result is some((first, _)) and stretch.meters_to(first.meter) <= stretch.meters_to(spot.meter)
    }
  }

  @walk_beside(stretch, side).limit(1).to_list().first()
}

inline fn Atlas.walk_beside(self, stretch: Stretch, side: Side) -> store.Iter<Spot, House> {
  claim every spot: Spot {
    result.plan.rows.get(spot) == if stretch.has_beside(side, spot) { @house(spot) } else { none }
  }

  low = Spot { line: stretch.line, is_left: stretch.faces_left(side), meter: stretch.low() }
  walk = @houses.all().from(low).before(Spot { ..low, meter: stretch.high() })
  prove every spot: Spot {
    walk.plan.rows.get(spot) == if stretch.has_beside(side, spot) { @house(spot) } else { none }
  } by {
    keys_between(low, stretch.high(), spot)
  }

  if stretch.is_forward() { walk } else { walk.reversed() }
}

// The numbers from `low` to `high` that are in use on a street, with their letters.
pub fn Atlas.numbers_between(self, street: Street, low: Number, high: Number) -> Set<HouseNumber> {
  claim every number in result { @has_address(street, number) }
  claim every number: HouseNumber {
    if low <= number.number <= high and @has_address(street, number) { result.has(number) }
  }

  key = street.key()
  prove every address: Address {
    if is_between(address, key, (key, low), (key, high)) {
      address.0 == key
    } else {
      address.0 != key or not low <= address.1 <= high
    }
  } by {
    address_is_not_before(address, key, low)
    addresses_in_order(address, key, high)
  }

  Set.of(@houses_between(key, (key, low), (key, high)).map(house => house.number))
}

fn Atlas.houses_between(
  self,
  key: StreetKey,
  first: (StreetKey, Number),
  last: (StreetKey, Number),
) -> List<House> {
  claim every house in result { is_between(house.address(), key, first, last) }
  claim every house in result {
    house.street.key() returns _ and any spot: Spot { @house(spot) == house }
  }

  claim every spot: Spot {
    if @house(spot) is some(house) {
      if house.address() returns address {
        if is_between(address, key, first, last) { result.has(house) }
      }
    }
  }

  @houses.all_by(it => it.address).under(key).from(first).through(last).values()
}

// Whether a house at some other spot has this one's address.
fn Atlas.is_taken(self, house: House, spot: Spot) -> Bool {
  claim if result { @has_address(house.street, house.number) }
  claim every other: Spot {
    if @house(other) is some(twin) and other != spot and not result {
      house.number != twin.number or not house.street.is_same_as(twin.street)
    }
  }

  HouseNumber { number, letter } = house.number
  key = house.street.key()
  prove every address: Address {
    is_under(address, (key, number, letter))
      == (address.0 == key and address.1 == number and address.2 == letter)
  } by {
    addresses_alike(address, key, number, letter)
  }

  @spots_under((key, number, letter)).any(other => other != spot)
}

fn Atlas.spots_under(self, prefix: (StreetKey, Number, Letter)) -> List<Spot> {
  claim every spot in result {
    @house(spot) is some(house)
      and house.street.key() returns _
      and is_under(house.address(), prefix)
  }

  claim every spot: Spot {
    if @house(spot) is some(house) {
      if house.address() returns address {
        if is_under(address, prefix) { result.has(spot) }
      }
    }
  }

  @houses.all_by(it => it.address).under(prefix).keys()
}

pub fn Atlas.add_house(edit self, spot: Spot, take house: House) {
  claim if fails reason {
    reason == :too_big
      or (reason == :taken and (old self).has_address((old house).street, (old house).number))
  }

  claim identical(self, Atlas { ..old self, houses: @houses })
  claim if succeeds { (old self).house(spot) is none and @house(spot) == old house }
  claim every other: Spot { other == spot or @house(other) == (old self).house(other) }
  claim if succeeds
      and (old self).is_sound()
      and (old self).is_on_street(spot, (old house).street)
      and (old self).has_fit_at(spot, (old house).number.number) {
    @is_sound()
  }

  if @is_taken(house, spot) { fail Refusal.taken }
  @houses.insert(spot, house)
  prove if (old self).is_sound() and (old self).has_fit_at(spot, house.number.number) {
    has_numbers_in_order(@segments, @houses)
  } by {
    new_house_keeps_order(old self, @houses, spot, house.number)
  }

  @check_size(house.street)
}

pub fn Atlas.remove_house(edit self, spot: Spot) {
  claim @house(spot) is none and @differs_only_at(spot, old self)
  claim if (old self).is_sound() { @is_sound() }

  @houses.remove(spot)
}

// Demolishes or rebuilds a house. No address changes, so there's no limit or clash to check.
pub fn Atlas.set_is_lot(edit self, spot: Spot, is_lot: Bool) {
  proved require @house(spot) is not none
  claim (old self).house(spot) is some(house) and @house(spot) == House { ..house, is_lot }
  claim @differs_only_at(spot, old self)
  claim if (old self).is_sound() { @is_sound() }

  house = @houses.get(spot) else panic("the caller found it")
  @houses.put(spot, House { ..house, is_lot })
  proof same_numbers_keep_order(old @houses, @houses)
}

// ## Streets

// Of twins, this has just the one that `usual_spelling` finds.
pub fn Atlas.pieces_of_street(self, street: Street) -> List<Piece> {
  claim @has_pieces(result)

  key = (street.key(), @usual_spelling(street).apostrophes())
  rows = @segments.all_with_key(it => it.street, key).to_list()
  rows.map(((id, segment)) => Piece { id, segment })
}

// Returns the street as the map already spells it, if it's there. Of twins, it prefers the one with
// the same apostrophes.
pub fn Atlas.usual_spelling(self, street: Street) -> Street {
  key = street.key()
  known = @segments.all_with_key(it => it.street, (key, street.apostrophes())).limit(1).values()
  known.first()?.street
    else @segments.all_by(it => it.street).under(key).limit(1).values().first()?.street
    else street
}

// The segment keeps its id, and its houses keep their numbers.
pub fn Atlas.move_to_street(edit self, piece: Piece, street: Street) {
  proved require @segment(piece.id) == piece.segment
  claim @keeps_numbers_of(old self)
  claim every id: SegmentId { id == piece.id or @segment(id) == (old self).segment(id) }
  claim @has_roads_of(old self) and @keeps_ids_of(old self)
  claim if succeeds and (old self).is_sound() { @is_sound() }

  if piece.segment.street == street { return }
  @segments.put(piece.id, Segment { ..piece.segment, street })
  @move_houses(@houses_along(piece.segment.route), street)
  @check_size(street)
  prove every id: SegmentId, spot: Spot {
    times_past(@segments, id, spot) == times_past(old @segments, id, spot)
  }

  prove if (old self).is_sound() { has_right_streets(@segments, @houses) }
  prove if (old self).is_sound() { has_numbers_in_order(@segments, @houses) } by {
    same_numbers_keep_order(old @houses, @houses)
  }
}

// The spots that have a house, on both sides of a route.
fn Atlas.houses_along(self, route: Route) -> List<Spot> {
  claim every spot: Spot {
    result.has(spot) == (route.passes(spot) and @house(spot) is not none)
  }

  var spots = List<Spot>()
  for i, stretch in route.stretches {
    invariant every spot: Spot {
      spots.has(spot)
        == (route.stretches[..i].any(done => done.has(spot)) and @house(spot) is not none)
    }

    spots.append(@houses_beside(stretch, :left).map(row => row.0))
    spots.append(@houses_beside(stretch, :right).map(row => row.0))
  }

  spots
}

fn Atlas.move_houses(edit self, spots: [Spot], street: Street) {
  claim identical(self, Atlas { ..old self, houses: @houses })
  claim if has_unique_addresses(old @houses) { has_unique_addresses(@houses) }
  claim every spot: Spot { @house(spot)?.number == (old self).house(spot)?.number }
  claim if succeeds {
    every spot: Spot {
      @house(spot)?.street
        == if spots.has(spot) { some(street) } else { (old self).house(spot)?.street }
    }
  }

  for i, spot in spots {
    invariant if has_unique_addresses(old @houses) { has_unique_addresses(@houses) }
    invariant every other: Spot { @house(other)?.number == (old self).house(other)?.number }
    invariant every other: Spot {
      @house(other)?.street
        == if spots[..i].has(other) { some(street) } else { (old self).house(other)?.street }
    }

    house = @houses.get(spot) else panic("the house was just listed")
    moved = House { ..house, street }

    // A house that shares its address with one on a twin street may keep it.
    if @is_taken(moved, spot) and moved.address() != house.address() { fail Refusal.taken }
    @houses.put(spot, moved)
  }
}

fn Atlas.check_size(self, street: Street) {
  key = street.key()
  if @segments.all_by(it => it.street).under(key).count() > max_segments_per_street
      or @houses.all_by(it => it.address).under(key).count() > max_houses_per_street {
    fail Refusal.too_big
  }
}
