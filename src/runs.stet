// A run is one real side of a street, along segments whose numbers carry on from each other. A new
// house can take a number from anywhere between its neighbors on the run, and the ranges then move.
import ./atlas { Atlas, Piece }
import ./frontage
import ./gaps { Edge, Gap }
import ./house_numbers { HouseNumber }
import ./ranges { Number, Range }
import ./refusal { Refusal }
import ./routes { Route, Side }
import ./segments { Segment }

// One side of a segment, as it's passed on the way out from a new house. `range` is turned to run
// that way, and `house` is the first that's met.
data Leg { piece: Piece, side: Side, runs_outward: Bool, range: Range, house: HouseNumber? }

fn Leg.outward_route(self) -> Route {
  if @runs_outward { @piece.segment.route } else { @piece.segment.route.reversed() }
}

// The leg past the junction at this one's far end, if the street has just one way on from there.
fn Leg.next(self, atlas: Atlas) -> Leg? {
  Segment { street, route, .. } = @piece.segment
  junction = if @runs_outward { route.end() } else { route.start() }
  piece = try atlas.only_other_piece_at(junction, street, @piece.id)
  onward = piece.segment.route
  if route.is_ring() or onward.is_ring() { return none }

  runs_outward = onward.start() == junction
  side = if runs_outward == @runs_outward { @side } else { @side.other() }
  range = try piece.segment.range(side)
  if runs_outward {
    Leg { piece, side, runs_outward, range, house: frontage.first_house(atlas, onward, side) }
  } else {
    house = frontage.last_house(atlas, onward, side)
    Leg { piece, side, runs_outward, range: range.reversed(), house }
  }
}

fn Leg.set_range(self, edit atlas: Atlas, range: Range) {
  atlas.set_range(@piece, @side, if @runs_outward { range } else { range.reversed() })
}

// The run in one direction from a new house: its own segment, and the legs beyond that. `numbers`
// has all of their ranges, and `neighbor` is the first house on any of them.
data Reach { own: Leg, legs: List<Leg>, numbers: Range, neighbor: HouseNumber? }

fn Reach.new(own: Leg) -> Reach {
  Reach { own, legs: [], numbers: own.range, neighbor: own.house }
}

// Goes on until the run ends, or has passed the neighbor's number, as nothing later can matter.
fn follow(atlas: Atlas, own: Leg) -> Reach {
  var reach = Reach(own), seen = Set.of([own.piece.id])
  while reach.neighbor is none or reach.neighbor?.number == reach.numbers.last {
    leg = (reach.legs.last() else own).next(atlas) else break
    numbers = reach.numbers.carried_on_by(leg.range) else break
    if not seen.add(leg.piece.id) { break }
    reach.numbers = numbers
    reach.neighbor = reach.neighbor else leg.house
    reach.legs.push(leg)
  }

  reach
}

// Grows the house's own range to a number from further out, and shrinks those in its way.
fn Reach.move_ranges(self, edit atlas: Atlas, number: Number) {
  grown = Range { ..@own.range, last: number }
  @own.set_range(edit atlas, grown)
  for leg in @legs {
    leg.set_range(edit atlas, leg.range.giving_way_to(grown, leg.house?.number == number))
  }
}

// `gap` has the run's numbers and the house's neighbors, in the direction of the house's segment.
pub type Run { pub readonly gap: Gap, behind: Reach, ahead: Reach }

// Finds the run through a gap on one side of a segment.
pub fn through(atlas: Atlas, piece: Piece, side: Side, own: Gap) -> Run {
  forward = Leg { piece, side, runs_outward: true, range: own.range, house: own.after.house }
  backward = Leg {
    piece,
    side,
    runs_outward: false,
    range: own.range.reversed(),
    house: own.before.house,
  }

  (behind, ahead) = (follow(atlas, backward), follow(atlas, forward))

  // A range of one number may lead to higher numbers both ways, or to lower ones.
  if behind.numbers.counts_down() == ahead.numbers.counts_down()
      and not behind.numbers.has_one_number()
      and not ahead.numbers.has_one_number() {
    return Run { gap: own, behind: Reach(backward), ahead: Reach(forward) }
  }

  range = Range { ..own.range, first: behind.numbers.last, last: ahead.numbers.last }
  gap = Gap {
    range,
    before: Edge { ..own.before, house: behind.neighbor },
    after: Edge { ..own.after, house: ahead.neighbor },
    letters_count_down: range.has_one_number()
      and frontage.houses_count_down(atlas, routes_along(behind, ahead), side),
  }

  Run { gap, behind, ahead }
}

// Each is turned to go the way that the house's own segment does.
fn routes_along(behind: Reach, ahead: Reach) -> List<Route> {
  behind.legs.reversed().map(leg => leg.outward_route().reversed())
    + [ahead.own.outward_route()]
    + ahead.legs.map(leg => leg.outward_route())
}

// Brings a number into the range of the house's own segment, unless it's there already.
pub fn Run.make_room(self, edit atlas: Atlas, number: Number) {
  if not @gap.fits(number) { fail Refusal.unfit }
  if @ahead.own.range.has(number) { return }
  if @ahead.numbers.has(number) {
    @ahead.move_ranges(edit atlas, number)
  } else {
    @behind.move_ranges(edit atlas, number)
  }
}
