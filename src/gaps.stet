// Chooses the number for a new house, or the ranges at a new junction, from what lies around it.
import ./house_numbers { HouseNumber, Letter, max_letter }
import ./ranges { Number, Range }

pub type Room = Int where 0 <= it <= 1 << 40

// What lies in one direction: some empty meters, and then a house or the end of the segment.
pub data Edge { room: Room, house: HouseNumber? }

// A place on one side of a segment. `before` is toward the segment's start. `letters_count_down`
// gives a direction to a range of one number, which has none of its own.
pub data Gap { range: Range, before: Edge, after: Edge, letters_count_down: Bool = false }
  where is_in_order(range, before.house, after.house)

fn is_in_order(range: Range, before: HouseNumber?, after: HouseNumber?) -> Bool {
  (near, far) = (before?.number else range.first, after?.number else range.last)
  range.has(near) and range.has(far) and if range.counts_down() { near >= far } else { near <= far }
}

fn Gap.counts_down(self) -> Bool {
  if @range.has_one_number() { @letters_count_down } else { @range.counts_down() }
}

// The edges toward the lower and the higher numbers.
fn Gap.lower(self) -> Edge {
  if @counts_down() { @after } else { @before }
}

fn Gap.upper(self) -> Edge {
  if @counts_down() { @before } else { @after }
}

// The least and greatest numbers that keep the side in order. A neighbor's own number does.
pub fn Gap.low(self) -> Number { @lower().house?.number else @range.low() }
pub fn Gap.high(self) -> Number { @upper().house?.number else @range.high() }

// These two say what "fits" means from the street, without `low` and `high`.
pub spec fn Gap.is_between_neighbors(self, number: Int) -> Bool {
  (near, far) = (@before.house?.number else @range.first, @after.house?.number else @range.last)
  @range.has(number) and (near <= number <= far or near >= number >= far)
}

spec fn Gap.is_strictly_between_neighbors(self, number: Int) -> Bool {
  @is_between_neighbors(number)
    and @before.house?.number != number
    and @after.house?.number != number
}

pub fn Gap.fits(self, number: Int) -> Bool {
  claim result == @is_between_neighbors(number)

  @range.has(number) and @low() <= number <= @high()
}

// How many of `count` evenly spread things lie wholly toward the lower numbers.
fn Gap.lower_share(self, count: Size) -> Int {
  claim result == 0 or 0 < result < count

  count * (2 * @lower().room + 1) / (2 * (@lower().room + 1 + @upper().room))
}

// ## A new house

// In each of these, `taken` has the numbers from `low` to `high` that are in use anywhere on the
// street.

// Numbers are spread evenly over the empty meters, to leave some for later houses on both sides.
// If the best one is taken, this returns the nearest that isn't.
pub fn Gap.free_number(self, taken: Set<HouseNumber>) -> Number? {
  claim match result {
    some(number) => @is_between_neighbors(number) and not taken.has(HouseNumber { number })
    none => every number: Number {
      if @is_strictly_between_neighbors(number) { taken.has(HouseNumber { number }) }
    }
  }

  (first, last) = @plain_numbers()
  if first > last { return none }

  step = @range.scheme.step
  best = first + step * @lower_share((last - first) / step + 1)
  @free_number_around(Range { ..@range, first: best, last: best }, taken)
}

// For a gap along a whole run, when the house's `own` range has no free number that fits.
pub fn Gap.propose_beyond(self, own: Range, taken: Set<HouseNumber>) -> HouseNumber {
  proved require @range.has(own.first) and @range.has(own.last)
  proved require @low() <= own.high() and own.low() <= @high()

  // The number is nobody else's, and keeps the run in order.
  claim not taken.has(result)
  claim @is_between_neighbors(result.number)

  // A plain number from beyond the range is only passed over for a nearer one, or a lower one
  // that's as near.
  claim every number: Number {
    if @is_strictly_between_neighbors(number)
        and not own.low() < number < own.high()
        and not taken.has(HouseNumber { number }) {
      result.letter == 0 and is_as_near(own, result.number, number)
    }
  }

  if @free_number_around(own, taken) is some(number) { return HouseNumber { number } }
  match @lower().house {
    some(neighbor) => with_free_letter(neighbor.number, neighbor.letter, taken)
    none => with_free_letter(@upper().house?.number else own.low(), 0, taken)
  }
}

spec fn is_as_near(range: Range, number: Int, other: Int) -> Bool {
  distance = max(range.low() - number, number - range.high())
  other_distance = max(range.low() - other, other - range.high())
  distance < other_distance or (distance == other_distance and number <= other)
}

// The least and greatest numbers that fit with no letter. 7 comes before 7A.
fn Gap.plain_numbers(self) -> (Int, Int) {
  step = @range.scheme.step
  first = if @lower().house is none { @low() } else { @low() + step }
  last = if @upper().house?.letter == 0 { @high() - step } else { @high() }
  (first, last)
}

// Searches outward from both ends of `middle`, and takes the lower number on a tie.
fn Gap.free_number_around(self, middle: Range, taken: Set<HouseNumber>) -> Number? {
  proved require @range.has(middle.first) and @range.has(middle.last)
  claim if result is some(number) {
    @is_between_neighbors(number) and not taken.has(HouseNumber { number })
  }

  claim every number: Number {
    if @is_strictly_between_neighbors(number)
        and not middle.low() < number < middle.high()
        and not taken.has(HouseNumber { number }) {
      result is some(found) and is_as_near(middle, found, number)
    }
  }

  (first, last) = @plain_numbers()
  step = @range.scheme.step
  var down: Int = middle.low(), up: Int = middle.high()
  while down >= first or up <= last {
    invariant (middle.low() - down) % step == 0 and down <= middle.low()
    invariant middle.low() - down == up - middle.high()
    invariant every number: Number {
      if first <= number <= last
          and (down < number <= middle.low() or middle.high() <= number < up)
          and @range.scheme.allows(number) {
        taken.has(HouseNumber { number })
      }
    }

    if first <= down <= last and not taken.has(HouseNumber { number: down }) { return down }
    if first <= up <= last and not taken.has(HouseNumber { number: up }) { return up }
    down -= step
    up += step
  }

  none
}

// Takes the first free letter after the neighbor's, going round to A after ZZZ.
fn with_free_letter(number: Number, after: Letter, taken: Set<HouseNumber>) -> HouseNumber {
  for tries in 0..max_letter {
    lettered = HouseNumber { number, letter: (after + tries) % max_letter + 1 }
    if not taken.has(lettered) { return lettered }
  }

  panic("a street has fewer houses than there are letters")
}

// ## A new junction

// Returns the ranges before and after the junction. Each house stays in its own piece's range, and
// the free numbers are shared out by the empty meters. If there's just one number to share, as
// between 5 and 5A, both pieces get it.
pub fn Gap.split_range(self) -> (Range, Range) {
  // Each piece reaches from its own end of the range to its own neighbor, so it has all its houses.
  claim result.0.first == @range.first and result.1.last == @range.last
  claim if @before.house is some(house) { result.0.has(house.number) }
  claim if @after.house is some(house) { result.1.has(house.number) }

  // Those houses are in the same order in the piece's range.
  claim every near: Number, far: Number {
    if @before.house is some(house)
        and @range.has_in_order(near, far)
        and @range.has_in_order(far, house.number) {
      result.0.has_in_order(near, far)
    }
  }

  claim every near: Number, far: Number {
    if @after.house is some(house)
        and @range.has_in_order(house.number, near)
        and @range.has_in_order(near, far) {
      result.1.has_in_order(near, far)
    }
  }

  // No number is lost or made up, and the pieces can be joined again.
  claim every number: Number {
    @range.has(number) == (result.0.has(number) or result.1.has(number))
  }

  claim result.0.followed_by(result.1) == @range

  step = @range.scheme.step
  steps = (@high() - @low()) / step
  below = @low() + step * @lower_share(steps)
  above = if steps == 0 { below } else { below + step }
  (end, start) = if @range.counts_down() { (above, below) } else { (below, above) }
  (Range { ..@range, last: end }, Range { ..@range, first: start })
}
