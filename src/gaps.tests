// `room` is the empty meters before and after the new house, and "" stands for no neighbor.
fn odd_gap(ends: (Number, Number), before: Str, room: (Room, Room), after: Str) -> Gap {
  Gap {
    range: Range { scheme: :odd, first: ends.0, last: ends.1 },
    before: Edge { room: room.0, house: house_numbers.parse(before) },
    after: Edge { room: room.1, house: house_numbers.parse(after) },
  }
}

// The neighbors' numbers are taken, along with the `others`.
fn Gap.offer(self, others: [Str] = []) -> Text {
  var taken = Set.of(others.filter_map(text => house_numbers.parse(text)))
  for edge in [@before, @after] {
    if edge.house is some(house) { taken.add(house) }
  }

  if @free_number(taken) is some(number) { return "{number}" }
  @propose_beyond(@range, taken).text()
}

test "a number follows the house's position, whichever way the range counts" {
  expect odd_gap((1, 19), "", (0, 99), "").offer() == "1"
  expect odd_gap((1, 19), "", (35, 64), "").offer() == "7"
  expect odd_gap((1, 19), "", (99, 0), "").offer() == "19"
  expect odd_gap((19, 1), "", (64, 35), "").offer() == "7"
  expect odd_gap((1, 99), "11", (20, 20), "19").offer() == "15"
}

test "a number that's used elsewhere on the street is skipped" {
  gap = odd_gap((1, 99), "11", (20, 20), "19")
  expect gap.offer(["15"]) == "13"
  expect gap.offer(["13", "15"]) == "17"
  expect gap.offer(["13", "15", "17"]) == "11A"
  expect odd_gap((1, 3), "", (5, 5), "").offer(["1", "3"]) == "1A"
}

test "a letter is added to the lower neighbor's number, or else to the only neighbor's" {
  expect odd_gap((1, 19), "5", (1, 1), "7").offer() == "5A"
  expect odd_gap((19, 1), "7", (1, 1), "5").offer() == "5A"
  expect odd_gap((1, 19), "", (1, 1), "1").offer() == "1A"
  expect odd_gap((1, 19), "19", (1, 1), "").offer() == "19A"
}

test "letters never run out" {
  expect odd_gap((1, 19), "5", (1, 1), "5A").offer() == "5B"
  expect odd_gap((1, 19), "5Z", (1, 1), "7").offer() == "5AA"
  expect odd_gap((1, 19), "5ZZZ", (1, 1), "7").offer(["5A"]) == "5B"
}

test "a plain number comes before its letters" {
  expect odd_gap((1, 19), "5", (1, 1), "7A").offer() == "7"
  expect odd_gap((1, 19), "5A", (1, 1), "7").offer() == "5B"
}

fn Gap.pieces(self) -> Text {
  (first, second) = @split_range()
  "{first.first}-{first.last} {second.first}-{second.last}"
}

test "a junction divides a range by length, as far as the houses allow" {
  expect odd_gap((1, 19), "", (40, 60), "").pieces() == "1-7 9-19"
  expect odd_gap((19, 1), "", (60, 40), "").pieces() == "19-9 7-1"
  expect odd_gap((1, 19), "15", (1, 90), "").pieces() == "1-15 17-19"
  expect odd_gap((1, 19), "3", (0, 0), "5").pieces() == "1-3 5-19"
}

test "two pieces share a number only if they have to" {
  expect odd_gap((1, 19), "5", (9, 9), "5A").pieces() == "1-5 5-19"
  expect odd_gap((1, 19), "", (9, 9), "1").pieces() == "1-1 1-19"
  expect odd_gap((7, 7), "", (9, 9), "").pieces() == "7-7 7-7"
}
