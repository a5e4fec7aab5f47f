import random
import ./desk {
  ask, build, elm_street, elm_street_after, houses_on, numbered_elm_street, pieces_of, prepare,
  reply_to, segments_in,
}

// ## Adding

test "a segment is shown as it was drawn, with its length" {
  var map = Atlas()
  expect ask(edit map, `ADD "Mill Lane" Ashby mixed:9-4 none 30,40;0,0;-10,0`) == "OK 1"
  expect ask(edit map, "SHOW 1")
    == `SEGMENT 1 "Mill Lane" "Ashby" mixed:9-4 none 30,40;0,0;-10,0 60` + "\nOK"
  expect ask(edit map, "SHOW 2") == "ERR missing"
}

test "a street keeps its first spelling" {
  var map = elm_street()
  expect ask(edit map, "ADD ELM ashby none none 100,0;200,0") == "OK 2"
  expect ask(edit map, "SHOW 2").starts_with(`SEGMENT 2 "Elm" "Ashby"`)
}

test "a road can't be drawn twice, in either direction" {
  var map = elm_street()
  points = each("0,0;100,0", "100,50;100,0;0,0", "0,9;9,9;0,9")
  expect ask(edit map, "ADD Oak Ashby none none {points}") == "ERR drawn"
}

test "a road can't be drawn over a piece that a split made" {
  var map = elm_street()
  expect ask(edit map, "SPLIT 1 40") == "OK 2 3"
  expect ask(edit map, "ADD Oak Ashby none none 0,90;1,10") == "OK 4"
  expect ask(edit map, "SPLIT 4 5") == "OK 5 6"  // The junction is rounded to 0,85.

  points = each("0,0;40,0", "40,0;0,0", "40,50;40,0;100,0", "0,0;100,0", "0,90;0,85", "1,10;0,85")
  expect ask(edit map, "ADD Oak Ashby odd:1-9 none {points}") == "ERR drawn"
}

test "a road can't be drawn over such a piece once it's inside a longer segment" {
  var map = Atlas()
  expect ask(edit map, "ADD Elm Ashby none none 0,0;100,0;100,50;0,0") == "OK 1"
  expect ask(edit map, "SPLIT 1 40") == "OK 2 3"
  expect ask(edit map, "JOIN 3 2") == "OK 4"
  expect ask(edit map, "ADD Elm Ashby none none 40,-9;40,0") == "OK 5"
  expect ask(edit map, "ADD Oak Ashby none none 0,0;40,0") == "ERR drawn"
  expect ask(edit map, "JOIN 5 4") == "OK 6"
  expect ask(edit map, "ADD Elm Ashby none none 40,0;50,-9") == "OK 7"
  expect ask(edit map, "JOIN 6 7") == "OK 8"
  expect pieces_of(edit map, 8) == ["8 none none 40,-9;40,0;100,0;100,50;0,0;40,0;50,-9"]
  expect ask(edit map, "ADD Oak Ashby none none {each("0,0;40,0", "40,0;100,0")}") == "ERR drawn"
}

// Each two consecutive points of each segment on the map, both ways round, as ADD would take them.
fn point_pairs_on(edit map: Atlas) -> List<Text> {
  var pairs = List<Text>()
  for segment in segments_in(ask(edit map, "VIEW 0,0 99,99")) {
    points = segment.points.split(';').list()
    for i in 1..points.size {
      (from, to) = (points[i - 1], points[i])
      if from != to { pairs.append(["{from};{to}", "{to};{from}"]) }
    }
  }

  pairs
}

// These roads slant and overlap, which those in model.tests can't.
test "whatever was once on the map stays drawn until it's erased, and then isn't" (seed: u64) {
  var rng = random.new(seed), map = Atlas(), pairs = Set<Text>(), last_id = 1
  for _ in 0..30 {
    (id, other) = (1 + rng.below(last_id), 1 + rng.below(last_id))
    corners = List.filled_by(2 + rng.below(2), _ => "{3 * rng.below(3)},{4 * rng.below(3)}")
    reply = ask(edit map, match rng.below(6) {
      0 => "ADD Elm Ashby none none {corners.join(";")}"
      1 => "REVERSE {id}"
      2 | 3 => "JOIN {id} {other}"
      else => "SPLIT {id} {1 + rng.below(6)}"
    })

    last_id = max(last_id, reply.words().filter_map(word => word.to_int()).max() else 0)
    pairs.extend(point_pairs_on(edit map))
    for pair in pairs {
      expect ask(edit map, "ADD Oak Ashby none none {pair}") == "ERR drawn"
    }
  }

  // A retired id may be refused, but each segment's own id takes it off the map.
  for id in 1..=last_id {
    expect ask(edit map, "ERASE {id}") is "OK" | "ERR missing" | "ERR joined"
  }

  expect point_pairs_on(edit map).is_empty()
  for pair in pairs {
    expect reply_to(map, "ADD Oak Ashby none none {pair}").starts_with("OK")
  }
}

test "a segment has at most 200 points, and a street at most 1,000 segments" {
  var map = Atlas()
  points = List.filled_by(201, i => "{i},-1")
  expect ask(edit map, "ADD Elm Ashby none none {points.join(";")}") == "ERR too_big"
  expect ask(edit map, "ADD Elm Ashby none none {points[..200].join(";")}") == "OK 1"
  for id in 2..=1_000 {
    expect ask(edit map, "ADD Elm Ashby none none 0,{id};9,{id}") == "OK {id}"
  }

  expect ask(edit map, "ADD Elm Ashby none none 0,0;9,0") == "ERR too_big"
  expect ask(edit map, "ERASE 1") == "OK"
  expect ask(edit map, "ADD Elm Ashby none none 0,0;9,0") == "OK 1001"
}

// ## Splitting

test "a split divides the road and its ranges, and each house stays where it was" {
  var map = elm_street_after(["PLACE 1 39 left 13", "PLACE 1 40 left 15", "PLACE 1 70 right 4"])
  expect ask(edit map, "SPLIT 1 40") == "OK 2 3"
  expect pieces_of(edit map, 1)
    == ["2 odd:1-13 even:2-2 0,0;40,0", "3 odd:15-19 even:4-20 40,0;100,0"]
  expect houses_on(edit map, 1) == ["13 at 2 39 left", "15 at 3 0 left", "4 at 3 30 right"]
}

test "an edit to a segment that has been split goes to the right piece" {
  var map = elm_street()
  expect ask(edit map, "SPLIT 1 40") == "OK 2 3"
  expect ask(edit map, "SPLIT 1 70") == "OK 4 5"
  expect ask(edit map, "PLACE 1 75 left") == `OK 15 "Elm" "Ashby" 5 5 left 76,0`
  expect ask(edit map, "PROPOSE 3 5 right") == `OK 10 "Elm" "Ashby" 4 5 right 46,0`
  expect pieces_of(edit map, 3)
    == ["4 odd:9-13 even:10-14 40,0;70,0", "5 odd:15-19 even:16-20 70,0;100,0"]
}

test "a split is refused at an end, or where there's a junction" {
  var map = elm_street()
  expect ask(edit map, "SPLIT 1 {each(0, 100, 101)}") == "ERR off_end"
  expect ask(edit map, "SPLIT 1 40") == "OK 2 3"
  expect ask(edit map, "SPLIT 1 40") == "ERR junction"

  expect ask(edit map, "ADD Oak Ashby none none 0,0;100,100") == "OK 4"
  expect ask(edit map, "SPLIT 4 1") == "OK 5 6"
  expect ask(edit map, "SPLIT 4 2") == "ERR junction"  // Both are at 1,1.
  expect ask(edit map, "SPLIT 4 140") == "OK 7 8"
  expect ask(edit map, "SPLIT 4 139") == "ERR junction"  // Both are at 99,99.
}

test "a road that ends in a loop can be split where the loop begins" {
  var map = Atlas()
  expect ask(edit map, "ADD Elm Ashby none none 0,0;40,0;80,30;80,-30;40,0") == "OK 1"
  if each(false, true) { expect ask(edit map, "REVERSE 1") == "OK 2" }
  expect ask(edit map, "SPLIT 1 40").starts_with("OK")
  expect pieces_of(edit map, 1).map(piece => piece.count(";")) == [1, 3]
  expect ask(edit map, "SPLIT 1 40") == "ERR junction"
}

// The corners are drawn from so few points that many of these roads touch or cross themselves.
test "a new road can be split at each of its meters, just once, however it winds" (seed: u64) {
  var rng = random.new(seed), drawn = Atlas()
  corners = List.filled_by(2 + rng.below(6), _ => "{2 * rng.below(3)},{3 * rng.below(3)}")
  reply = ask(edit drawn, "ADD Elm Ashby odd:1-9 none {corners.join(";")}")
  if reply is "ERR bad" | "ERR drawn" { return }  // It repeats a point or a line.

  length = drawn.intact_route(SegmentId(1)).length()
  for at in 1..length {
    var map = copy drawn
    expect ask(edit map, "SPLIT 1 {at}") == "OK 2 3"
    expect [2, 3].map(id => map.intact_route(SegmentId(id)).length()) == [at, length - at]
    expect ask(edit map, "SPLIT 1 {at}") == "ERR junction"
  }
}

// ## Reversing

test "a reversal swaps the names of the sides, and not the houses" {
  var map = numbered_elm_street()
  expect ask(edit map, "REVERSE 1") == "OK 2"
  expect ask(edit map, "SHOW 2").lines() == [
    `SEGMENT 2 "Elm" "Ashby" even:20-2 odd:19-1 100,0;0,0 100`,
    `HOUSE 14 "Elm" "Ashby" 2 29 left 71,0`,
    `HOUSE 3 "Elm" "Ashby" 2 89 right 11,0`,
    "OK",
  ]
}

test "an edit to a segment that has been reversed is read in the old direction" {
  var map = numbered_elm_street()
  expect ask(edit map, "REVERSE 1") == "OK 2"
  expect ask(edit map, "PLACE 1 2 left") == `OK 1 "Elm" "Ashby" 2 97 right 3,0`
  expect ask(edit map, "SPLIT 1 40") == "OK 4 3"
  expect pieces_of(edit map, 1)
    == ["4 even:8-2 odd:7-1 40,0;0,0", "3 even:20-10 odd:19-9 100,0;40,0"]
}

test "a range of one number keeps its letters in order once it's reversed" {
  var map = Atlas()
  expect ask(edit map, "ADD Elm Ashby odd:5-5 none 0,0;100,0") == "OK 1"
  prepare(edit map, ["PLACE 1 30 left 5A", "PLACE 1 50 left 5C"])
  expect ask(edit map, "REVERSE 1") == "OK 2"
  (at, number) = each((10, "5"), (40, "5B"), (90, "5D"))
  expect build(edit map, "1 {at} left") == number
}

test "a late reversal turns each piece that hasn't been turned" {
  var map = elm_street()
  expect ask(edit map, "SPLIT 1 40") == "OK 2 3"
  expect ask(edit map, "REVERSE 3") == "OK 4"
  expect ask(edit map, "REVERSE 1") == "OK 5 4"
  expect ask(edit map, "REVERSE 1") == "OK 5 4"
  expect pieces_of(edit map, 1)
    == ["5 even:8-2 odd:7-1 40,0;0,0", "4 even:20-10 odd:19-9 100,0;40,0"]
}

test "two clerks who reverse one id reverse it once, even if its road now runs both ways" {
  var map = Atlas()
  expect ask(edit map, "ADD Elm Ashby none none 0,0;100,0") == "OK 1"
  expect ask(edit map, "SPLIT 1 40") == "OK 2 3"
  expect ask(edit map, "ADD Elm Ashby none none 100,0;100,50;40,0") == "OK 4"
  expect ask(edit map, "JOIN 3 4") == "OK 5"
  expect ask(edit map, "JOIN 2 4") == "OK 6"
  expect pieces_of(edit map, 1) == ["6 none none 0,0;40,0;100,50;100,0;40,0"]
  expect ask(edit map, "REVERSE 3") == "OK 6"
  expect ask(edit map, "REVERSE 1") == "OK 7"
  expect ask(edit map, "REVERSE 1") == "OK 7"
}

test "a late reversal is refused if its pieces are more than one street could have" {
  var map = Atlas()
  expect ask(edit map, "ADD Elm Ashby none none 0,0;2000,0") == "OK 1"
  expect ask(edit map, "SPLIT 1 1000") == "OK 2 3"
  expect ask(edit map, "ASSIGN 3 Oak Ashby") == "OK"
  for at in 1..1000 { expect ask(edit map, "SPLIT 2 {at}").starts_with("OK") }

  expect ask(edit map, "REVERSE 1") == "ERR too_big"
  expect ask(edit map, "REVERSE 2").starts_with("OK")
}

// ## Joining

test "a join undoes a split, whichever piece is named first" {
  var map = numbered_elm_street()
  expect ask(edit map, "SPLIT 1 40") == "OK 2 3"
  expect ask(edit map, each("JOIN 2 3", "JOIN 3 2")) == "OK 4"
  expect pieces_of(edit map, 1) == ["4 odd:1-19 even:2-20 0,0;100,0"]
  expect houses_on(edit map, 1) == ["3 at 4 10 left", "14 at 4 70 right"]
  expect ask(edit map, "JOIN 2 3") == "ERR same"
}

test "the second segment is turned round to match the first" {
  var map = numbered_elm_street()
  expect ask(edit map, "ADD Elm Ashby none odd:29-21 100,50;100,0") == "OK 2"
  expect build(edit map, "2 9 right 27") == "27"
  expect ask(edit map, "JOIN 1 2") == "OK 3"
  expect pieces_of(edit map, 3) == ["3 odd:1-29 even:2-20 0,0;100,0;100,50"]
  expect houses_on(edit map, 3) == ["3 at 3 10 left", "27 at 3 140 left", "14 at 3 70 right"]
  expect ask(edit map, "PLACE 2 0 right") == `OK 29 "Elm" "Ashby" 3 149 left 100,50`
}

test "a late join takes the piece at the junction" {
  var map = elm_street()
  expect ask(edit map, "ADD Elm Ashby odd:21-29 none 100,0;150,0") == "OK 2"
  expect ask(edit map, "SPLIT 1 40") == "OK 3 4"
  expect ask(edit map, "REVERSE 2") == "OK 5"
  expect ask(edit map, "JOIN 1 2") == "OK 6"
  expect pieces_of(edit map, 2) == ["6 odd:9-29 even:10-20 40,0;100,0;150,0"]
}

test "a join is refused if the two can't be one segment" {
  var map = elm_street()
  (other, reason) = each(
    ("Elm Ashby none none 101,0;150,0", "apart"),
    ("Oak Ashby none none 100,0;150,0", "streets"),
    ("Elm Barton none none 100,0;150,0", "streets"),
    ("Elm Ashby even:22-30 none 100,0;150,0", "ranges"),
    ("Elm Ashby odd:29-21 none 100,0;150,0", "ranges"),
    ("Elm Ashby odd:17-29 none 100,0;150,0", "ranges"),
  )
  expect ask(edit map, "ADD {other}") == "OK 2"
  expect ask(edit map, "JOIN 1 2") == "ERR {reason}"
  expect ask(edit map, "JOIN 1 1") == "ERR same"
}

test "a join can't make a segment of over 200 points" {
  var map = elm_street()
  size = each(199, 200)
  points = List.filled_by(size, i => "100,{i}").join(";")
  expect ask(edit map, "ADD Elm Ashby none none {points}") == "OK 2"
  expect ask(edit map, "JOIN 1 2") == if size == 199 { "OK 3" } else { "ERR too_big" }
}

test "a junction stays while a side road uses it" {
  var map = elm_street()
  expect ask(edit map, "SPLIT 1 40") == "OK 2 3"
  expect ask(edit map, "ADD Oak Ashby none none 40,0;40,50") == "OK 4"
  expect ask(edit map, "JOIN 2 3") == "ERR in_use"
}

test "nothing can be joined at a junction that has gone" {
  var map = elm_street()
  expect ask(edit map, "SPLIT 1 40") == "OK 2 3"
  expect ask(edit map, "JOIN 2 3") == "OK 4"
  expect ask(edit map, "ADD Elm Ashby none none 40,0;40,50") == "OK 5"
  expect ask(edit map, each("JOIN 2 5", "JOIN 5 2", "JOIN 3 5", "JOIN 5 3")) == "ERR joined"
}

test "two halves of a ring are joined at the first one's end" {
  var map = elm_street()
  expect ask(edit map, "ADD Elm Ashby odd:21-29 none 100,0;50,50;0,0") == "OK 2"
  expect ask(edit map, "JOIN 1 2") == "OK 3"
  expect pieces_of(edit map, 3) == ["3 odd:1-29 even:2-20 0,0;100,0;50,50;0,0"]
  expect ask(edit map, "SPLIT 2 71") == "OK 4 5"
}

// ## Erasing

test "a late erasure takes each piece, whichever way it runs and whatever street it's on" {
  var map = elm_street_after(["SPLIT 1 40", "SPLIT 1 70", "REVERSE 5", "ASSIGN 4 Oak Barton"])
  expect ask(edit map, "ERASE 3") == "OK"
  expect ask(edit map, "VIEW 0,0 100,0").lines()
    == [`SEGMENT 2 "Elm" "Ashby" odd:1-7 even:2-8 0,0;40,0 40`, "OK 6"]
}

test "an erasure is refused until each house and lot has been removed" {
  house = each("1 0 left 1", "1 99 right 20")
  var map = elm_street_after(["PLACE {house}", "SPLIT 1 40", "REVERSE 3"])
  expect ask(edit map, "ERASE 1") == "ERR occupied"
  expect ask(edit map, "DEMOLISH {house}") == "OK" and ask(edit map, "ERASE 1") == "ERR occupied"
  expect ask(edit map, "REMOVE {house}") == "OK" and ask(edit map, "ERASE 1") == "OK"
}

test "a late erasure is refused for lost road, then for other road, and then for a house" {
  var map = elm_street_after([
    "PLACE 1 40 left",
    "SPLIT 1 40",
    "ADD Elm Ashby none none 100,0;101,0",
    "JOIN 3 4",
  ])
  expect ask(edit map, "ERASE {each(1, 3, 4)}") == "ERR joined"
  expect ask(edit map, "ERASE 2") == "OK" and ask(edit map, "ERASE 1") == "ERR missing"
  expect ask(edit map, "SPLIT 5 60") == "OK 6 7"
  expect ask(edit map, "ERASE 3") == "ERR occupied" and ask(edit map, "ERASE 4") == "OK"
}

test "a ring can be erased by an old id, wherever it starts now" {
  var map = elm_street_after([
    "ADD Oak Ashby none none 0,9;100,9;100,50;0,9",
    "SPLIT 2 40",
    "JOIN 4 3",
    "SPLIT 2 110",
    "JOIN 7 6",
  ])
  expect pieces_of(edit map, 2) == ["8 none none 100,19;100,50;0,9;100,9;100,19"]
  expect ask(edit map, "ERASE {each(2, 5, 8)}") == "OK" and ask(edit map, "SHOW 8") == "ERR missing"
}

fn requests_for_place(id: Int, at: Int) -> List<Text> {
  [
    "SPLIT {id} {at}",
    "PLACE {id} {at} left",
    "REMOVE {id} {at} left 9",
    "DEMOLISH {id} {at} left 9",
  ]
}

fn requests_for_whole_road(id: Int, neighbor: Int) -> List<Text> {
  [
    "JOIN {id} {neighbor}",
    "JOIN {neighbor} {id}",
    "JOIN {id} {id}",
    "REVERSE {id}",
    "ASSIGN {id} Oak Ashby",
    "RANGE {id} left odd:1-99",
    "ERASE {id}",
  ]
}

test "an id with no road left is missing in every request, even once the road is drawn again" {
  var map = elm_street_after(["REVERSE 1", "ADD Elm Ashby none none 100,0;150,0", "ERASE 2"])
  if each(false, true) {
    expect ask(edit map, "ADD Elm Ashby odd:1-19 none 0,0;100,0") == "OK 4"
    expect build(edit map, "4 50 left 9") == "9"
  }

  id = each(1, 2)
  for request in [0, 50, 100].flat_map(at => requests_for_place(id, at))
      + requests_for_whole_road(id, 3)
      + ["SHOW {id}"] {
    expect ask(edit map, request) == "ERR missing"
  }
}

test "an id that has lost part of its road still leads to the rest, and to nothing else" {
  var map = elm_street_after([
    "SPLIT 1 40",
    "SPLIT 1 70",
    "REVERSE 5",
    "ADD Elm Ashby none none 100,0;150,0",
  ])
  var unerased = copy map
  (piece, from, to) = each((2, 0, 40), (4, 40, 70), (6, 70, 100))
  expect ask(edit map, "ERASE {piece}") == "OK"
  expect ask(edit map, "ADD Elm Ashby none none 0,0;100,0") == "ERR drawn"

  // A new road may fill the gap. The other map gets one too, so that both issue the same ids.
  expect ask(edit map, "ADD Oak Ashby odd:1-19 none {each("{from},0;{to},0", "0,9;9,9")}") == "OK 8"
  expect ask(edit unerased, "ADD Oak Ashby none none 0,9;9,9") == "OK 8"

  expect pieces_of(edit map, 1)
    == pieces_of(edit unerased, 1).filter(line => not line.starts_with("{piece} "))
  for request in requests_for_whole_road(1, 7) { expect ask(edit map, request) == "ERR missing" }

  for at in [0, 1, 39, 40, 41, 69, 70, 71, 99, 100] {
    for request in requests_for_place(1, at) {
      expect reply_to(map, request)
        == if from <= at < to { "ERR missing" } else { reply_to(unerased, request) }
    }
  }
}

test "each drawing of a line has its own ids, though a segment has both old and new road" {
  var map = Atlas()
  expect ask(edit map, "ADD Elm Ashby odd:1-9 none 0,0;50,0;50,50") == "OK 1"
  expect ask(edit map, "SPLIT 1 50") == "OK 2 3"
  for id in 3..=5 {
    expect ask(edit map, "ERASE {id}") == "OK"
    expect ask(edit map, "ADD Elm Ashby none none 50,0;50,50") == "OK {id + 1}"
  }

  expect ask(edit map, "JOIN 2 6") == "OK 7"
  expect pieces_of(edit map, each(1, 6)) == ["7 odd:1-5 none 0,0;50,0;50,50"]
  expect ask(edit map, each("SHOW 3", "SHOW 4", "SHOW 5", "PLACE 1 50 left", "ERASE 1"))
    == "ERR missing"
  expect build(edit map, "1 49 left 1") == "1" and build(edit map, "6 0 left 3") == "3"
}

test "a road that's drawn again has only the pieces that it has been split into itself" {
  var map = elm_street_after(["SPLIT 1 40", "ERASE 1", "ADD Elm Ashby none none 0,0;100,0"])
  draw_over = "ADD Oak Ashby none none 40,0;100,0"
  expect reply_to(map, draw_over) == "OK 5"
  if each(false, true) { expect ask(edit map, "REVERSE 4") == "OK 5" }
  halves = ask(edit map, "SPLIT 4 40").trim_prefix("OK ")
  expect ask(edit map, "JOIN {halves}").starts_with("OK")
  expect ask(edit map, draw_over) == "ERR drawn"
}

test "where overlapping roads had pieces with the same ends, each keeps those ends drawn" {
  var map = Atlas(), pieces = List<Text>()
  for west in [0, 10, 20] {
    id = ask(edit map, "ADD Elm Ashby none none {west},0;100,0").trim_prefix("OK ")
    pieces.push(ask(edit map, "SPLIT {id} {40 - west}").words().list()[2])
    expect ask(edit map, "SPLIT {id} 60").starts_with("OK")
  }

  first = each(0..3)
  for i in 0..3 {
    expect ask(edit map, "ADD Oak Ashby none none 40,0;100,0") == "ERR drawn"
    expect ask(edit map, "ERASE {pieces[(first + i) % 3]}") == "OK"
  }

  expect ask(edit map, "ADD Oak Ashby none none 40,0;100,0") == "OK 16"
}

test "a segment that went twice between two points keeps them drawn while either way is left" {
  var map = elm_street_after([
    "ADD Elm Ashby none none 100,0;10,0",
    "SPLIT 1 40",
    "SPLIT 2 60",
    "JOIN 4 5",
    "SPLIT 7 30",
    "SPLIT 7 90",
    "SPLIT 7 60",
  ])
  for id in each([4, 5], [5, 4]) {
    expect ask(edit map, "ADD Oak Ashby none none 40,0;100,0") == "ERR drawn"
    expect ask(edit map, "ERASE {id}") == "OK"
  }

  expect ask(edit map, "ADD Oak Ashby none none 40,0;100,0") == "OK 14"
}

test "a street with no segment left is gone, and so is its spelling" {
  var map = elm_street_after(["ERASE 1"])
  expect ask(edit map, "RENAME Elm Ashby Oak") == "ERR missing"
  expect ask(edit map, "ADD ELM Ashby none none 0,9;9,9") == "OK 2"
  expect ask(edit map, "SHOW 2").starts_with(`SEGMENT 2 "ELM" `)
}

test "an erased branch no longer ends a run or holds a junction, and an erased piece breaks a run" {
  var map = elm_street_after(["SPLIT 1 40", "SPLIT 1 70", "ADD Elm Ashby odd:9-11 none 40,0;40,50"])
  shown = ask(edit map, "SHOW 1")
  expect build(edit map, "1 10 left 19") == "ERR unfit"
  expect ask(edit map, "ERASE 6") == "OK" and ask(edit map, "SHOW 1") == shown

  (request, number) = each(("SHOW 4", "19"), ("JOIN 2 4", "19"), ("ERASE 4", "ERR unfit"))
  expect not ask(edit map, request).starts_with("ERR")
  expect build(edit map, "1 10 left 19") == number
}
