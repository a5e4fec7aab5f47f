// What clerks can do to the map. Each edit works on a draft of the Atlas, which is discarded if the
// edit is refused. Each may be given a retired id, and then acts on whatever is there now.
import ./atlas { Atlas, House, Piece, max_houses_per_street, max_segments_per_street }
import ./frontage { Listing }
import ./gaps { Gap }
import ./house_numbers { HouseNumber, Letter }
import ./ranges { Number, Range }
import ./refusal { Refusal }
import ./routes { Place, Route, Side, Spot }
import ./runs
import ./segments { Segment, SegmentId }
import ./streets { Name, Street }

// ## Segments

pub fn add(edit atlas: Atlas, segment: Segment) -> SegmentId {
  claim if succeeds {
    every spot: Spot {
      atlas.has_road_at(spot) == ((old atlas).has_road_at(spot) or segment.route.passes(spot))
    }
  }

  claim atlas.has_houses_of(old atlas)
  claim if succeeds and (old atlas).is_sound() {
    atlas.is_sound() and atlas.keeps_ids_of(old atlas) and atlas.revives_no_id_of(old atlas)
  }

  route = segment.route
  if route.repeats_a_line() or route.stretches.any(stretch => atlas.is_drawn(stretch.line)) {
    fail Refusal.drawn
  }

  prove if atlas.is_sound() { atlas.has_room_for(segment) } by {
    atlas.empty_road_is_numbered(segment)
  }

  atlas.add_segment(Segment { ..segment, street: atlas.usual_spelling(segment.street) })
}

pub fn erase(edit atlas: Atlas, id: SegmentId) {
  claim atlas.has_houses_of(old atlas)
  claim if succeeds { has_erased(old atlas, atlas, id) }
  claim if succeeds and (old atlas).is_sound() {
    atlas.is_sound() and atlas.keeps_ids_of(old atlas) and atlas.revives_no_id_of(old atlas)
  }

  for piece in own_pieces(atlas, id) { atlas.erase(piece) }
}

// The id led to every meter of each segment that's gone, and no other segment or house has changed.
pub spec fn has_erased(before: Atlas, after: Atlas, id: SegmentId) -> Bool {
  after.only_lacks_segments_of(before) and every other: SegmentId, spot: Spot {
    if before.segment(other) is some(segment) and segment.route.passes(spot) {
      after.segment(other) == segment or before.leads_to(id, spot)
    }
  }
}

// The segments that have all of an id's road, and no road that the clerk didn't see.
fn own_pieces(atlas: Atlas, id: SegmentId) -> List<Piece> {
  claim if succeeds { atlas.has_pieces(result) }
  claim if succeeds {
    every piece in result {
      every spot: Spot {
        if piece.segment.route.passes(spot) { atlas.leads_to(id, spot) }
      }
    }
  }

  route = atlas.intact_route(id)
  pieces = atlas.pieces(id)
  if not pieces.all(piece => route.covers(piece.segment.route)) { fail Refusal.joined }
  pieces
}

// Adds a junction `at` meters from the id's start, and returns the segments before and after it.
pub fn split(edit atlas: Atlas, id: SegmentId, at: Int) -> (SegmentId, SegmentId) {
  claim atlas.has_houses_of(old atlas)
  claim if succeeds { atlas.has_roads_of(old atlas) }
  claim if succeeds and (old atlas).is_sound() {
    atlas.is_sound() and atlas.keeps_ids_of(old atlas)
  }

  // The second piece has the meter that the clerk named, whichever way the road runs now. Going the
  // clerk's way, it begins with that meter.
  claim if succeeds {
    (old atlas).ground(id, at, :left) is some(spot)
      and result.0 != result.1
      and atlas.segment(result.0) is not none
      and atlas.segment(result.1)?.route is some(far)
      and (far.ground(0, :left) == spot or far.ground(far.meters() - 1, :right) == spot)
  }

  spot = atlas.spot(id, Place { at, side: :left })
  if at == 0 { fail Refusal.off_end }

  // The junction is just before this meter, or just after it if the road has been turned round.
  (piece, place) = atlas.locate(spot)
  cut = if place.side is :left { place.at } else { place.at + 1 }

  whole = piece.segment
  (near, far) = whole.route.cut(cut)
  if not 0 < cut < whole.route.length() { fail Refusal.junction }

  // On a slanted line, the next meter can round to the same point.
  if near.is_one_point() or far.is_one_point() { fail Refusal.junction }

  left = split_side(atlas, whole, :left, near, far)
  right = split_side(atlas, whole, :right, near, far)
  head = Segment { ..whole, route: near, left: left.0, right: right.0 }
  tail = Segment { ..whole, route: far, left: left.1, right: right.1 }
  prove if atlas.is_sound() { atlas.is_numbered(head) and atlas.is_numbered(tail) } by {
    atlas.segment_is_numbered(piece)
  }

  atlas.retire(piece)
  prove if (old atlas).is_sound() { atlas.has_room_for(head) }
  head_id = atlas.add_segment(head)
  prove if (old atlas).is_sound() { atlas.has_room_for(tail) }
  tail_id = atlas.add_segment(tail)
  if place.side is :left { (head_id, tail_id) } else { (tail_id, head_id) }
}

// The ranges of one side, for the two routes that a segment's has been cut into.
fn split_side(
  atlas: Atlas,
  whole: Segment,
  side: Side,
  near: Route,
  far: Route,
) -> (Range?, Range?) {
  proved require routes.is_made_of(whole.route, near, far)
  claim if atlas.is_in_order(whole.route, side, whole.range(side))
      and whole.route.meters() <= routes.max_meters {
    atlas.is_in_order(near, side, result.0) and atlas.is_in_order(far, side, result.1)
  }

  cut = near.length()
  gap = frontage.gap(atlas, whole, side, cut, cut) else {
    proof atlas.cut_keeps_side_empty(whole.route, near, far, side)
    return (none, none)
  }

  ranges = gap.split_range()
  prove if atlas.is_in_order(whole.route, side, gap.range)
      and whole.route.meters() <= routes.max_meters {
    atlas.is_in_order(near, side, ranges.0) and atlas.is_in_order(far, side, ranges.1)
  } by {
    atlas.cut_keeps_order(whole.route, near, far, side, gap)
  }

  ranges
}

// Makes the road run against the way that this id ran, and returns the segments that it's now on.
// A piece that has already been turned round is left alone, so two clerks don't undo each other.
pub fn reverse(edit atlas: Atlas, id: SegmentId) -> List<SegmentId> {
  claim atlas.has_houses_of(old atlas)
  claim if succeeds { atlas.has_roads_of(old atlas) }
  claim if succeeds and (old atlas).is_sound() {
    atlas.is_sound() and atlas.keeps_ids_of(old atlas)
  }

  route = atlas.intact_route(id)
  pieces = atlas.pieces(id)
  check_street_sized(atlas, pieces)
  var ids = List<SegmentId>()
  for i, piece in pieces {
    invariant every j in i..pieces.size { atlas.segment(pieces[j].id) == pieces[j].segment }
    invariant if (old atlas).is_sound() { atlas.is_sound() }

    if piece.segment.route.runs_with(route) {
      prove if atlas.is_consistent() { atlas.is_numbered(piece.segment.reversed()) } by {
        atlas.reversal_keeps_order(piece.segment)
      }

      atlas.retire(piece)
      ids.push(atlas.add_segment(piece.segment.reversed()))
    } else {
      ids.push(piece.id)
    }
  }

  ids
}

// An old segment's pieces may have gone to many streets, and each house on them is news.
fn check_street_sized(atlas: Atlas, pieces: [Piece]) {
  if pieces.size > max_segments_per_street { fail Refusal.too_big }
  var houses = 0
  for piece in pieces {
    houses += frontage.entries(atlas, piece).count(entry => entry is :house(_))
    if houses > max_houses_per_street { fail Refusal.too_big }
  }
}

// Removes the junction between two segments. The new one runs the way that the first does now.
pub fn join(edit atlas: Atlas, first_id: SegmentId, second_id: SegmentId) -> SegmentId {
  claim atlas.has_houses_of(old atlas)
  claim if succeeds { atlas.has_roads_of(old atlas) }
  claim if succeeds and (old atlas).is_sound() {
    atlas.is_sound() and atlas.keeps_ids_of(old atlas)
  }

  (one, other) = away_from_junction(atlas.intact_route(first_id), atlas.intact_route(second_id))
  (first, second) = (find_arm(atlas, one), find_arm(atlas, other))
  if first.piece.id == second.piece.id { fail Refusal.same }
  if not (first.ends_there and second.ends_there) { fail Refusal.joined }
  if atlas.segments_ending_at(one.start()) > 2 { fail Refusal.in_use }

  (behind, ahead) = (first.outward().reversed(), second.outward())
  joined = behind.followed_by(ahead)
  prove if atlas.is_sound() {
    atlas.is_numbered(joined) and atlas.is_numbered(joined.reversed())
  } by {
    atlas.segment_is_numbered(first.piece)
    atlas.segment_is_numbered(second.piece)
    atlas.reversal_keeps_order(first.piece.segment)
    atlas.reversal_keeps_order(first.outward())
    atlas.reversal_keeps_order(second.piece.segment)
    atlas.join_keeps_order(behind, ahead)
    atlas.reversal_keeps_order(joined)
  }

  whole = if first.runs_outward { joined.reversed() } else { joined }
  prove routes.has_road_of(whole.route, first.piece.segment.route, second.piece.segment.route)
  atlas.retire(first.piece)
  atlas.retire(second.piece)
  prove if (old atlas).is_sound() { atlas.has_room_for(whole) }
  id = atlas.add_segment(whole)
  proof if (old atlas).is_sound() { atlas.same_roads_empty_no_line(old atlas, id) }
  id
}

// Turns both routes to start where they meet. If they meet twice, that's at the first one's end.
fn away_from_junction(first: Route, second: Route) -> (Route, Route) {
  others = [second, second.reversed()]
  for one in [first.reversed(), first] {
    for other in others {
      if one.start() == other.start() { return (one, other) }
    }
  }

  fail Refusal.apart
}

// The segment that now has the first meter of a route out of a junction.
data Arm { piece: Piece, runs_outward: Bool, ends_there: Bool }

fn find_arm(atlas: Atlas, outward: Route) -> Arm {
  claim atlas.segment(result.piece.id) == result.piece.segment

  spot = outward.spot(Place { at: 0, side: :left }) else panic("a segment has a first meter")
  (piece, place) = atlas.locate(spot)
  runs_outward = place.side is :left
  end_meter = if runs_outward { 0 } else { piece.segment.route.length() - 1 }
  Arm { piece, runs_outward, ends_there: place.at == end_meter }
}

fn Arm.outward(self) -> Segment {
  if @runs_outward { @piece.segment } else { @piece.segment.reversed() }
}

// ## Ranges

// Sets the range as if on the id's whole road, and then splits that at each junction in turn.
pub fn set_range(edit atlas: Atlas, id: SegmentId, side: Side, range: Range?) {
  claim atlas.has_houses_of(old atlas)
  claim atlas.has_roads_of(old atlas) and atlas.keeps_ids_of(old atlas)
  claim if succeeds and (old atlas).is_sound() { atlas.is_sound() }

  // A range is only accepted if it has the side's houses in order, and only `unfit` if it doesn't.
  claim if (old atlas).route_of(id) is some(road) {
    if (old atlas).is_in_order(road, side, range) {
      if fails reason { reason != :unfit }
    } else {
      fails
    }
  }

  route = atlas.intact_route(id)
  parts = unbroken_parts(route, atlas.pieces(id))
  street = parts[0].piece.segment.street
  if parts.any(part => part.piece.segment.street != street) { fail Refusal.streets }
  if not frontage.fits(atlas, route, side, range) { fail Refusal.unfit }

  spec whole = route
  var rest = Segment { street, route, left: none, right: none }.with_range(side, range)
  for i, part in parts {
    invariant atlas.has_houses_of(old atlas)
    invariant atlas.has_roads_of(old atlas) and atlas.keeps_ids_of(old atlas)
    invariant every j in i..parts.size {
      atlas.segment(parts[j].piece.id) == parts[j].piece.segment
    }

    invariant routes.is_part_of(rest.route, whole, meters_of(parts[..i]))
    invariant rest.route.meters() == whole.meters() - meters_of(parts[..i])
    invariant if (old atlas).is_sound() {
      atlas.is_sound() and atlas.is_in_order(rest.route, side, rest.range(side))
    }

    (near, far) = rest.route.cut(part.piece.segment.route.length())
    proof routes.cut_part(rest.route, whole, meters_of(parts[..i]), near, far)
    prove every at: Int { near.ground(at, side) == part.way().ground(at, side) }
    (share, beyond) = if far.length() == 0 {
      (rest.range(side), none)
    } else {
      split_side(atlas, rest, side, near, far)
    }

    proof if (old atlas).is_sound() {
      if far.meters() == 0 { atlas.same_way_keeps_order(rest.route, near, side, share) }
      prove atlas.is_in_order(far, side, beyond)
      atlas.same_way_keeps_order(near, part.way(), side, share)
    }

    part.set_range(edit atlas, side, share)
    rest = Segment { ..rest, route: far }.with_range(side, beyond)
  }
}

// A segment on an id's road. It may have been turned round, and run against the id.
data Part { piece: Piece, is_turned: Bool }

// Its route, as the id runs.
spec fn Part.way(self) -> Route {
  if @is_turned { @piece.segment.route.reversed() } else { @piece.segment.route }
}

spec fn meters_of(parts: [Part]) -> Int { parts.sum(part => part.piece.segment.route.meters()) }

// The segments that a route is now in, from its start. Each has to be one unbroken part of it.
fn unbroken_parts(route: Route, pieces: [Piece]) -> List<Part> {
  require route.length() <= routes.max_meters
  claim if fails reason { reason == :joined }
  claim if succeeds { result.map(part => part.piece) == pieces }
  claim if succeeds {
    every i in 0..result.size {
      routes.is_part_of(result[i].way(), route, meters_of(result[..i]))
    }
  }

  var parts = List<Part>(), rest = route
  for piece in pieces {
    // `rest` is the road beyond the parts that have been found.
    invariant routes.is_part_of(rest, route, meters_of(parts))

    own = piece.segment.route
    if own.length() > rest.length() { fail Refusal.joined }
    (near, far) = rest.cut(own.length())
    proof routes.cut_part(rest, route, meters_of(parts), near, far)
    if near != own and near != own.reversed() { fail Refusal.joined }
    parts.push(Part { piece, is_turned: near != own })
    rest = far
  }

  parts
}

// The side and the range are given as the id runs.
fn Part.set_range(self, edit atlas: Atlas, side: Side, range: Range?) {
  proved require atlas.segment(@piece.id) == @piece.segment
  claim atlas.has_houses_of(old atlas)
  claim atlas.has_roads_of(old atlas) and atlas.keeps_ids_of(old atlas)
  claim every id: SegmentId {
    id == @piece.id or atlas.segment(id) == (old atlas).segment(id)
  }

  claim if (old atlas).is_sound() and (old atlas).is_in_order(@way(), side, range) {
    atlas.is_sound()
  }

  if @is_turned {
    proof if atlas.is_sound() and atlas.is_in_order(@way(), side, range) {
      atlas.turning_back_keeps_order(@piece.segment.route, side, range)
    }

    atlas.set_range(@piece, side.other(), range.map(numbers => numbers.reversed()))
  } else {
    atlas.set_range(@piece, side, range)
  }
}

// ## Names

// If the town already has a street of that name, the two become one.
pub fn rename(edit atlas: Atlas, street: Street, name: Name) {
  claim atlas.keeps_numbers_of(old atlas)
  claim if succeeds { atlas.has_roads_of(old atlas) }
  claim if succeeds and (old atlas).is_sound() {
    atlas.is_sound() and atlas.keeps_ids_of(old atlas)
  }

  pieces = atlas.pieces_of_street(street)
  first = pieces.first() else fail Refusal.missing
  wanted = Street { ..first.segment.street, name }
  known = atlas.usual_spelling(wanted)
  is_respelling = known == first.segment.street
  move_all(edit atlas, pieces, if is_respelling { wanted } else { known })
}

// Makes one segment part of another street, which may be new or in another town.
pub fn assign(edit atlas: Atlas, id: SegmentId, street: Street) {
  claim atlas.keeps_numbers_of(old atlas)
  claim if succeeds { atlas.has_roads_of(old atlas) }
  claim if succeeds and (old atlas).is_sound() {
    atlas.is_sound() and atlas.keeps_ids_of(old atlas)
  }

  move_all(edit atlas, own_pieces(atlas, id), atlas.usual_spelling(street))
}

fn move_all(edit atlas: Atlas, pieces: [Piece], street: Street) {
  proved require atlas.has_pieces(pieces)
  claim atlas.keeps_numbers_of(old atlas)
  claim if succeeds { atlas.has_roads_of(old atlas) }
  claim if succeeds and (old atlas).is_sound() {
    atlas.is_sound() and atlas.keeps_ids_of(old atlas)
  }

  for piece in pieces { atlas.move_to_street(piece, street) }
}

// ## Houses

// An empty place where a house could go.
data Site { piece: Piece, place: Place, spot: Spot, gap: Gap }

spec fn Site.is_on(self, atlas: Atlas) -> Bool {
  (segment, place) = (@piece.segment, @place)
  atlas.segment(@piece.id) == segment
    and segment.route.ground(place.at, place.side) == @spot
    and atlas.house(@spot) is none
    and segment.range(place.side) == @gap.range
    and frontage.is_gap(atlas, segment.route, place.side, place.at, place.at + 1, @gap)
}

fn find_site(atlas: Atlas, spot: Spot) -> Site {
  proved require atlas.house(spot) is none
  claim if succeeds { result.is_on(atlas) and result.spot == spot }

  (piece, place) = atlas.locate(spot)
  gap = frontage.gap(atlas, piece.segment, place.side, place.at, place.at + 1)
    else fail Refusal.no_range
  Site { piece, place, spot, gap }
}

// A number is in order with the whole side just when it's between the two neighbors.
proof fn Site.neighbors_decide(self, atlas: Atlas) {
  require @is_on(atlas)
  claim if atlas.is_sound() {
    every number: Int {
      atlas.has_fit(@piece.segment, @place.at, @place.side, number)
        == @gap.is_between_neighbors(number)
    }
  }

  if atlas.is_sound() { atlas.segment_is_numbered(@piece) }
}

// The site's segment is as it was, apart from this side's range, and the number now fits there.
spec fn Site.has_room_for(self, atlas: Atlas, number: Int) -> Bool {
  atlas.segment(@piece.id) is some(segment)
    and segment.range(@place.side) is some(range)
    and segment == @piece.segment.with_range(@place.side, range)
    and range.has_in_order(@gap.before.house?.number else number, number)
    and range.has_in_order(number, @gap.after.house?.number else number)
}

proof fn Site.room_is_enough(self, before: Atlas, after: Atlas, number: Int) {
  require @is_on(before) and after.is_sound() and after.has_houses_of(before)
  require @has_room_for(after, number)
  claim after.has_fit_at(@spot, number) and after.is_on_street(@spot, @piece.segment.street)
  claim any range: Range {
    before.has_fit(@piece.segment.with_range(@place.side, range), @place.at, @place.side, number)
  }

  if after.segment(@piece.id) is some(segment) {
    piece = Piece { ..@piece, segment }
    after.side_is_in_order(piece, @place.side)
    after.one_fit_is_enough(piece, @place, @spot, number)
  }
}

// Picks the house's number, and moves the ranges if it comes from beyond its own.
fn Site.take_best_number(self, edit atlas: Atlas) -> HouseNumber {
  proved require @is_on(atlas)
  claim succeeds and @has_room_for(atlas, result.number)
  claim atlas.has_houses_of(old atlas)
  claim atlas.has_roads_of(old atlas) and atlas.keeps_ids_of(old atlas)
  claim if (old atlas).is_sound() { atlas.is_sound() }
  claim succeeds and not (old atlas).has_address(@piece.segment.street, result)
  claim if succeeds
      and (old atlas).is_sound()
      and (result.letter != 0 or not @gap.is_between_neighbors(result.number)) {
    every number: Number {
      if @gap.is_between_neighbors(number) {
        (old atlas).uses_number(@piece.segment.street, number)
      }
    }
  }

  street = @piece.segment.street
  prove if atlas.is_sound() and @gap.before.house is some(number) {
    atlas.has_address(street, number)
  }

  prove if atlas.is_sound() and @gap.after.house is some(number) {
    atlas.has_address(street, number)
  }

  var taken = atlas.numbers_between(street, @gap.low(), @gap.high())
  if @gap.free_number(taken) is some(number) { return HouseNumber { number } }

  run = runs.through(atlas, @piece, @place.side, @gap)
  if run.gap.low() != @gap.low() or run.gap.high() != @gap.high() {
    taken = atlas.numbers_between(street, run.gap.low(), run.gap.high())
  }

  best = run.gap.propose_beyond(@gap.range, taken)
  run.make_room(edit atlas, best.number)
  best
}

// The same for a clerk's own number.
fn Site.take_number(self, edit atlas: Atlas, wanted: HouseNumber) -> HouseNumber {
  proved require @is_on(atlas)
  claim if succeeds { result == wanted and @has_room_for(atlas, wanted.number) }
  claim atlas.has_houses_of(old atlas)
  claim atlas.has_roads_of(old atlas) and atlas.keeps_ids_of(old atlas)
  claim if (old atlas).is_sound() { atlas.is_sound() }

  if not @gap.fits(wanted.number) {
    run = runs.through(atlas, @piece, @place.side, @gap)
    run.make_room(edit atlas, wanted.number)
  }

  wanted
}

fn Site.listing(self, number: HouseNumber) -> Listing {
  house = House { street: @piece.segment.street, number }
  Listing { house, segment: @piece.id, place: @place, point: @spot.point() }
}

// A dry run of `place_house`, so the two can't disagree. The store's tables share their rows with a
// copy, so this takes no longer on a large map.
pub fn propose_house(atlas: Atlas, id: SegmentId, place: Place) -> Listing {
  claim if succeeds {
    atlas.ground(id, place.at, place.side) is some(spot)
      and atlas.ground(result.segment, result.place.at, result.place.side) == spot
      and match atlas.house(spot) {
        some(lot) => lot.is_lot and result.house == House { ..lot, is_lot: false }
        none => if atlas.is_sound() { atlas.is_good_proposal(result) }
      }
  }

  var draft = copy atlas

  // allow(lost-edit): a proposal reserves nothing.
  place_house(edit draft, id, place, none)
}

pub fn place_house(
  edit atlas: Atlas,
  id: SegmentId,
  place: Place,
  wanted: HouseNumber?,
) -> Listing {
  claim atlas.keeps_numbers_of(old atlas)
  claim if succeeds { atlas.has_roads_of(old atlas) }
  claim if succeeds and (old atlas).is_sound() {
    atlas.is_sound() and atlas.keeps_ids_of(old atlas)
  }

  // One house is built, on the spot that the clerk named, and the result says where that is now.
  claim if succeeds {
    (old atlas).ground(id, place.at, place.side) is some(spot)
      and atlas.house(spot) == result.house
      and not result.house.is_lot
      and atlas.segment(result.segment) is some(segment)
      and segment.route.ground(result.place.at, result.place.side) == spot
      and every other: Spot {
        other == spot or atlas.house(other) == (old atlas).house(other)
      }
  }

  claim if succeeds {
    (old atlas).ground(result.segment, result.place.at, result.place.side)
      == (old atlas).ground(id, place.at, place.side)
  }

  claim if succeeds and wanted is some(number) { result.house.number == number }

  // The spot was a lot, whose address the house has, and no range has moved. Or it was empty, and
  // the server's own number is a good one.
  claim if succeeds and (old atlas).ground(id, place.at, place.side) is some(spot) {
    match (old atlas).house(spot) {
      some(lot) => lot.is_lot
        and result.house == House { ..lot, is_lot: false }
        and atlas.differs_only_at(spot, old atlas)
      none => if wanted is none and (old atlas).is_sound() { (old atlas).is_good_proposal(result) }
    }
  }

  // The server's own number is never refused.
  claim if fails reason and wanted is none { reason != :unfit and reason != :taken }

  spot = atlas.spot(id, place)
  if atlas.house_at(spot) is some(house) {
    if not house.is_lot or (wanted is some(own) and own != house.number) { fail Refusal.occupied }
    atlas.set_is_lot(spot, false)
    return atlas.listing(spot, House { ..house, is_lot: false })
  }

  site = find_site(atlas, spot)
  proof site.neighbors_decide(atlas)
  number = match wanted {
    some(own) => site.take_number(edit atlas, own)
    none => site.take_best_number(edit atlas)
  }

  proof if (old atlas).is_sound() { site.room_is_enough(old atlas, atlas, number.number) }
  listing = site.listing(number)
  atlas.add_house(site.spot, listing.house)
  listing
}

// The number guards against a stale view, in which the place had another house.
fn find_house(atlas: Atlas, id: SegmentId, place: Place, number: HouseNumber) -> Spot {
  claim if succeeds {
    atlas.ground(id, place.at, place.side) == result and atlas.house(result)?.number == number
  }

  spot = atlas.spot(id, place)
  if atlas.house_at(spot)?.number != number { fail Refusal.no_house }
  spot
}

pub fn remove_house(edit atlas: Atlas, id: SegmentId, place: Place, number: HouseNumber) {
  claim if succeeds { has_removed(old atlas, atlas, id, place, number) }
  claim if succeeds and (old atlas).is_sound() { atlas.is_sound() }

  atlas.remove_house(find_house(atlas, id, place, number))
}

// The spot that the clerk named had that number and is now empty, and nothing else has changed.
pub spec fn has_removed(
  before: Atlas,
  after: Atlas,
  id: SegmentId,
  place: Place,
  number: HouseNumber,
) -> Bool {
  before.ground(id, place.at, place.side) is some(spot)
    and before.house(spot)?.number == number
    and after.house(spot) is none
    and after.differs_only_at(spot, before)
}

pub fn demolish(edit atlas: Atlas, id: SegmentId, place: Place, number: HouseNumber) {
  claim atlas.keeps_numbers_of(old atlas)
  claim if succeeds and (old atlas).is_sound() { atlas.is_sound() }

  // The house that the clerk named is now a lot with the same address, and nothing else changes.
  claim if succeeds {
    (old atlas).ground(id, place.at, place.side) is some(spot)
      and (old atlas).house(spot) is some(house)
      and house.number == number
      and not house.is_lot
      and atlas.house(spot) == House { ..house, is_lot: true }
      and atlas.differs_only_at(spot, old atlas)
  }

  spot = find_house(atlas, id, place, number)
  if atlas.house_at(spot)?.is_lot == true { fail Refusal.no_house }
  atlas.set_is_lot(spot, true)
}
