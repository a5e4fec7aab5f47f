// A run is one real side of a street, along segments whose numbers carry on from each other. A new
// house can take a number from anywhere between its neighbors on the run, and the ranges then move.
import ./atlas { Atlas, Piece }
import ./frontage
import ./gaps { Edge, Gap }
import ./geometry { Point }
import ./house_numbers { HouseNumber }
import ./ranges { Number, Range }
import ./refusal { Refusal }
import ./routes { Route, Side }
import ./segments { SegmentId }
import ./ways { Way }

// One side of a way that leads out from a new house. `side` and `range` are as the way runs, and
// `house` is the first that's met.
data Leg { way: Way, side: Side, range: Range, house: HouseNumber? }
  where house is none or range.has(house?.number else 0)

fn Leg.stored_side(self) -> Side { @way.stored_side(@side) }

// The same real side of a segment that meets this leg's far end, with its house not yet looked for.
// Returns none if that side has no range, or either segment is a loop.
fn Leg.onto(self, take piece: Piece) -> Leg? {
  onward = piece.segment.route
  if @way.piece.segment.route.is_ring() or onward.is_ring() { return none }

  is_turned = onward.start() != @way.end()
  way = Way { piece, is_turned }
  range = try way.range(@side)
  Leg { way, side: @side, range, house: none }
}

fn Leg.with_first_house(self, atlas: Atlas) -> Leg {
  proved require @is_on(atlas)
  claim result.is_on(atlas)
  claim if atlas.is_sound() { result.has_first_house(atlas) }

  proof if atlas.is_sound() { atlas.side_is_in_order(@way.piece, @stored_side()) }
  route = @way.piece.segment.route
  if @way.is_turned {
    Leg { ..self, house: frontage.last_house(atlas, route, @stored_side()) }
  } else {
    Leg { ..self, house: frontage.first_house(atlas, route, @stored_side()) }
  }
}

// A way out of a junction, with the range that a run would have along it.
data Exit { id: SegmentId, range: Range }

// They include the way back, so they're the same for each leg of a reach that ends there.
fn Leg.exits(self, atlas: Atlas) -> List<Exit> {
  atlas.ids_at(@way.end(), @way.piece.segment.street)
    .filter_map(id => @onto(atlas.piece(id)).map(leg => Exit { id, range: leg.range }))
}

// The leg past the junction at this one's far end, if just one other segment carries `numbers` on.
fn Leg.next(self, atlas: Atlas, exits: [Exit], numbers: Range) -> Leg? {
  claim if result is some(leg) { leg.is_on(atlas) }
  claim if result is some(leg) and atlas.is_sound() { leg.has_first_house(atlas) }

  onward =
    exits.filter(exit => exit.id != @way.piece.id and numbers.carried_on_by(exit.range) is not none)
  [only] = onward[..] else return none
  (try @onto(atlas.piece(only.id))).with_first_house(atlas)
}

// What's left of its range once the house's own has grown toward it. It keeps the new house's
// number if it has a house with that number, or would have no other.
fn Leg.range_beyond(self, grown: Range) -> Range {
  number = grown.last
  if not grown.has(@range.first) { return @range }
  if grown.has(@range.last) { return Range { ..grown, first: number } }
  if @house?.number == number { return Range { ..@range, first: number } }
  step = @range.scheme.step
  Range { ..@range, first: if @range.counts_down() { number - step } else { number + step } }
}

fn Leg.set_range(self, edit atlas: Atlas, range: Range) {
  proved require @is_on(atlas)
  claim atlas.has_houses_of(old atlas)
  claim atlas.has_roads_of(old atlas) and atlas.keeps_ids_of(old atlas)
  claim @has_range(atlas, range)
  claim every id: SegmentId {
    id == @way.piece.id or atlas.segment(id) == (old atlas).segment(id)
  }

  claim if (old atlas).is_sound() and @can_have(old atlas, range) { atlas.is_sound() }

  proof if atlas.is_sound() and @can_have(atlas, range) {
    atlas.new_range_keeps_order(@way.piece, @stored_side(), @way.turn(@range), @way.turn(range))
  }

  @way.set_range(edit atlas, @side, range)
}

// The run in one direction from a new house: its own segment, and the legs beyond that. `numbers`
// has all of their ranges, and `neighbor` is the first house on any of them.
data Reach { own: Leg, legs: List<Leg>, numbers: Range, neighbor: HouseNumber? }

fn Reach.new(own: Leg) -> Reach {
  Reach { own, legs: [], numbers: own.range, neighbor: own.house }
}

// Goes on until the run ends, or has passed the neighbor's number, as nothing later can matter.
fn follow(atlas: Atlas, own: Leg) -> Reach {
  proved require own.is_on(atlas)
  claim result.own == own and result.is_on(atlas) and result.carries_on()

  var reach = Reach(own), seen = Set.of([own.way.piece.id])

  // A run may come back hundreds of times to a junction of hundreds of segments.
  var junctions = Map<Point, List<Exit>>()
  while reach.neighbor is none or reach.neighbor?.number == reach.numbers.last {
    invariant reach.own == own and reach.is_on(atlas) and reach.carries_on()
    invariant seen.has(own.way.piece.id) and every leg in reach.legs { seen.has(leg.way.piece.id) }

    last = reach.legs.last() else own
    exits = junctions.get_or_insert_by(last.way.end(), () => last.exits(atlas))
    leg = last.next(atlas, exits, reach.numbers) else break
    numbers = reach.numbers.carried_on_by(leg.range) else break
    if not seen.add(leg.way.piece.id) { break }
    reach.numbers = numbers
    reach.neighbor = reach.neighbor else leg.house
    reach.legs.push(leg)
  }

  reach
}

// Grows the house's own range to a number from further out, and shrinks those in its way.
fn Reach.move_ranges(self, edit atlas: Atlas, number: Number) {
  proved require @is_on(atlas) and @carries_on()
  proved require @numbers.has(number) and not @own.range.has(number)
  proved require @numbers.has_in_order(number, @neighbor?.number else number)
  claim atlas.has_houses_of(old atlas)
  claim atlas.has_roads_of(old atlas) and atlas.keeps_ids_of(old atlas)
  claim if (old atlas).is_sound() { atlas.is_sound() }
  claim @own.has_range(atlas, Range { ..@own.range, last: number })

  // These segments have the same numbers between them, and no other segment changes.
  claim every other: Int { @has_number(atlas, other) == @has_number(old atlas, other) }
  claim every id: SegmentId {
    id == @own.way.piece.id
      or @legs.any(leg => leg.way.piece.id == id)
      or atlas.segment(id) == (old atlas).segment(id)
  }

  grown = Range { ..@own.range, last: number }
  proof if atlas.is_sound() { atlas.side_is_in_order(@own.way.piece, @own.stored_side()) }
  @own.set_range(edit atlas, grown)
  for i, leg in @legs {
    invariant if (old atlas).is_sound() { atlas.is_sound() }
    invariant every done in @legs[..i] { done.has_range(atlas, done.range_beyond(grown)) }

    proof if (old atlas).is_sound() { @leg_keeps_houses(old atlas, leg, grown) }
    leg.set_range(edit atlas, leg.range_beyond(grown))
  }

  prove every other: Int { @has_number(atlas, other) == @numbers.has(other) } by {
    @keeps_number(atlas, grown, other)
  }

  prove every other: Int { @has_number(old atlas, other) == @numbers.has(other) } by {
    @had_number(old atlas, other)
  }
}

// `gap` has the run's numbers and the house's neighbors, in the direction of the house's segment.
// Its empty meters are still just that segment's, since nothing is spread out along a run.
pub type Run { pub readonly gap: Gap, behind: Reach, ahead: Reach }

// Finds the run through a gap on one side of a segment.
pub fn through(atlas: Atlas, piece: Piece, side: Side, own: Gap) -> Run {
  proved require atlas.segment(piece.id) == piece.segment and piece.segment.range(side) == own.range
  claim result.goes_through(atlas, piece, side, own)

  forward = Leg {
    way: Way { piece, is_turned: false },
    side,
    range: own.range,
    house: own.after.house,
  }

  backward = Leg {
    way: Way { piece, is_turned: true },
    side: side.other(),
    range: own.range.reversed(),
    house: own.before.house,
  }

  (behind, ahead) = (follow(atlas, backward), follow(atlas, forward))

  // A range of one number may lead to higher numbers both ways, or to lower ones.
  if behind.numbers.counts_down() == ahead.numbers.counts_down()
      and not behind.numbers.has_one_number()
      and not ahead.numbers.has_one_number() {
    return Run { gap: own, behind: Reach(backward), ahead: Reach(forward) }
  }

  range = Range { ..own.range, first: behind.numbers.last, last: ahead.numbers.last }
  gap = Gap {
    range,
    before: Edge { ..own.before, house: behind.neighbor },
    after: Edge { ..own.after, house: ahead.neighbor },
    letters_count_down: range.has_one_number()
      and frontage.houses_count_down(atlas, routes_along(behind, ahead), side),
  }

  Run { gap, behind, ahead }
}

// Each is turned to go the way that the house's own segment does.
fn routes_along(behind: Reach, ahead: Reach) -> List<Route> {
  behind.legs.reversed().map(leg => leg.way.route().reversed())
    + [ahead.own.way.route()]
    + ahead.legs.map(leg => leg.way.route())
}

// Brings a number into the range of the house's own segment, unless it's there already.
pub fn Run.make_room(self, edit atlas: Atlas, number: Number) {
  spec own = @ahead.own

  proved require @is_on(atlas)
  claim fails == not @gap.is_between_neighbors(number)
  claim atlas.has_houses_of(old atlas)
  claim atlas.has_roads_of(old atlas) and atlas.keeps_ids_of(old atlas)
  claim if (old atlas).is_sound() { atlas.is_sound() }
  claim if succeeds {
    atlas.segment(own.way.piece.id) is some(segment)
      and segment.range(own.side) is some(range)
      and segment == own.way.piece.segment.with_range(own.side, range)
      and range.has_in_order(@behind.own.house?.number else number, number)
      and range.has_in_order(number, own.house?.number else number)
  }

  if not @gap.fits(number) { fail Refusal.unfit }
  if @ahead.own.range.has(number) { return }
  if @ahead.numbers.has(number) {
    @ahead.move_ranges(edit atlas, number)
  } else {
    @behind.move_ranges(edit atlas, number)
  }
}

// ## Terms for claims

spec fn Leg.is_on(self, atlas: Atlas) -> Bool {
  atlas.segment(@way.piece.id) == @way.piece.segment
    and @way.piece.segment.range(@stored_side()) == @way.turn(@range)
}

// Its segment now has this range, and is otherwise as it was.
spec fn Leg.has_range(self, atlas: Atlas, range: Range) -> Bool {
  atlas.segment(@way.piece.id) == @way.piece.segment.with_range(@stored_side(), @way.turn(range))
}

spec fn Leg.has_number(self, atlas: Atlas, number: Int) -> Bool {
  atlas.segment(@way.piece.id) is some(segment)
    and segment.range(@stored_side()) is some(range)
    and range.has(number)
}

spec fn Leg.has_first_house(self, atlas: Atlas) -> Bool {
  every at: Int {
    if atlas.number_at(@way.piece.segment.route, at, @stored_side()) is some(other) {
      @house is some(first) and @range.has_in_order(first.number, other.number)
    }
  }
}

// The range has all of the leg's houses, and doesn't count against the one that it has now.
spec fn Leg.can_have(self, atlas: Atlas, range: Range) -> Bool {
  (@range.has_one_number() or range.has_one_number() or @range.counts_down() == range.counts_down())
    and every at: Int {
      if atlas.number_at(@way.piece.segment.route, at, @stored_side()) is some(house) {
        range.has(house.number)
      }
    }
}

spec fn Reach.has_number(self, atlas: Atlas, number: Int) -> Bool {
  @own.has_number(atlas, number) or any leg in @legs { leg.has_number(atlas, number) }
}

// Each leg is a different segment of the map.
spec fn Reach.is_on(self, atlas: Atlas) -> Bool {
  @own.is_on(atlas)
    and (every leg in @legs { leg.is_on(atlas) and leg.way.piece.id != @own.way.piece.id })
    and (every leg in @legs {
      if atlas.is_sound() { leg.has_first_house(atlas) }
    })
    and every j in 0..@legs.size {
      every i in 0..j { @legs[i].way.piece.id != @legs[j].way.piece.id }
    }
}

// `numbers` are just those of the ranges, in their order, and no house comes before `neighbor`.
spec fn Reach.carries_on(self) -> Bool {
  @numbers.scheme == @own.range.scheme
    and @numbers.first == @own.range.first
    and @numbers.has(@own.range.last)
    and (@own.house is none or @neighbor == @own.house)
    and (if @neighbor is some(house) { @numbers.has(house.number) })
    and (@own.house is not none
      or if @neighbor is some(house) { @numbers.has_in_order(@own.range.last, house.number) })
    and (every leg in @legs {
      leg.range.scheme == @numbers.scheme
        and @numbers.has_in_order(@own.range.last, leg.range.first)
        and @numbers.has_in_order(leg.range.first, leg.range.last)
        and if leg.house is some(house) {
          @neighbor is some(first) and @numbers.has_in_order(first.number, house.number)
        }
    })
    and every number: Int {
      if @numbers.has(number) {
        @own.range.has(number) or any leg in @legs { leg.range.has(number) }
      }
    }
}

// The two reaches go opposite ways from one segment, and the gap is made of them.
spec fn Run.is_on(self, atlas: Atlas) -> Bool {
  (behind, ahead) = (@behind.own, @ahead.own)
  @behind.is_on(atlas)
    and @behind.carries_on()
    and @ahead.is_on(atlas)
    and @ahead.carries_on()
    and behind.way.piece == ahead.way.piece
    and behind.side == ahead.side.other()
    and not ahead.way.is_turned
    and behind.way.is_turned
    and @gap.range.scheme == ahead.range.scheme
    and @gap.range.first == @behind.numbers.last
    and @gap.range.last == @ahead.numbers.last
    and @gap.range.has_in_order(ahead.range.first, ahead.range.last)
    and @gap.before.house == @behind.neighbor
    and @gap.after.house == @ahead.neighbor
}

pub spec fn Run.goes_through(self, atlas: Atlas, piece: Piece, side: Side, own: Gap) -> Bool {
  @is_on(atlas)
    and @ahead.own.way.piece == piece
    and @ahead.own.side == side
    and @behind.own.house == own.before.house
    and @ahead.own.house == own.after.house
}

// ## Why moving the ranges loses nothing

// It's the house's own range, grown to a number of the run that doesn't pass the neighbor's.
spec fn Reach.can_grow_to(self, grown: Range) -> Bool {
  grown.scheme == @own.range.scheme
    and grown.first == @own.range.first
    and not @own.range.has(grown.last)
    and @numbers.has_in_order(grown.last, @neighbor?.number else grown.last)
}

proof fn Reach.leg_keeps_houses(self, atlas: Atlas, leg: Leg, grown: Range) {
  require @carries_on() and @can_grow_to(grown) and @legs.has(leg) and leg.has_first_house(atlas)
  claim leg.can_have(atlas, leg.range_beyond(grown))
}

proof fn Reach.had_number(self, atlas: Atlas, number: Int) {
  require @is_on(atlas) and @carries_on()
  claim @has_number(atlas, number) == @numbers.has(number)

  prove every leg in @legs { leg.has_number(atlas, number) == leg.range.has(number) }
}

proof fn Reach.keeps_number(self, atlas: Atlas, grown: Range, number: Int) {
  require @carries_on() and @can_grow_to(grown) and @own.has_range(atlas, grown)
  require every leg in @legs { leg.has_range(atlas, leg.range_beyond(grown)) }
  claim @has_number(atlas, number) == @numbers.has(number)

  prove @own.has_number(atlas, number) == grown.has(number)
  prove every leg in @legs {
    grown.has(number) or leg.has_number(atlas, number) == leg.range.has(number)
  }
}
