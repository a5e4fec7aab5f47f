// The range of house numbers on one side of a segment.

pub type Number = Int where 1 <= it <= 999_999

pub table Scheme | step: Int {
  odd            | 2
  even           | 2
  mixed          | 1
}

pub table Scheme.allows(self, number: Int) -> Bool {
  :odd   | _ => number % 2 == 1
  :even  | _ => number % 2 == 0
  :mixed | _ => true
}

// `first` is at the segment's start and `last` is at its end, so either may be the greater.
pub data Range { scheme: Scheme, first: Number, last: Number }
  where scheme.allows(first) and scheme.allows(last)

pub fn Range.low(self) -> Number { min(@first, @last) }
pub fn Range.high(self) -> Number { max(@first, @last) }
pub fn Range.has_one_number(self) -> Bool { @first == @last }
pub fn Range.counts_down(self) -> Bool { @first > @last }
pub fn Range.reversed(self) -> Range { Range { scheme: @scheme, first: @last, last: @first } }

pub fn Range.has(self, number: Int) -> Bool {
  claim result
    == ((@first <= number <= @last or @last <= number <= @first)
      and (@scheme is :mixed or (number - @first) % 2 == 0))

  @low() <= number <= @high() and @scheme.allows(number)
}

// Both numbers are in the range, and `near` doesn't come after `far` on the way from its start.
pub spec fn Range.has_in_order(self, near: Int, far: Int) -> Bool {
  (@first <= near <= far <= @last or @first >= near >= far >= @last)
    and (@scheme is :mixed or ((near - @first) % 2 == 0 and (far - @first) % 2 == 0))
}

// Returns none unless `next` carries on from this range, in the same scheme and direction.
pub fn Range.followed_by(self, next: Range) -> Range? {
  // Every house on either piece is still in range.
  claim if result is some(whole) {
    every number: Number {
      if @has(number) or next.has(number) { whole.has(number) }
    }
  }

  // So is their order, with this piece's houses first.
  claim if result is some(whole) {
    every near: Number, far: Number {
      if @has_in_order(near, far)
          or next.has_in_order(near, far)
          or (@has_in_order(near, near) and next.has_in_order(far, far)) {
        whole.has_in_order(near, far)
      }
    }
  }

  counts_up = @first <= @last <= next.first <= next.last
  counts_down = @first >= @last >= next.first >= next.last
  if @scheme != next.scheme or not (counts_up or counts_down) { return none }
  Range { scheme: @scheme, first: @first, last: next.last }
}

// The same, with no number skipped between the two. They may share one.
pub fn Range.carried_on_by(self, next: Range) -> Range? {
  claim if result is some(whole) {
    every number: Int { whole.has(number) == (@has(number) or next.has(number)) }
  }

  if (next.first - @last).abs() > @scheme.step { return none }
  @followed_by(next)
}
