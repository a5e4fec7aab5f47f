import random
import ./desk { ask, build, elm_street_with_a_lot, numbered_elm_street, pieces_of, prepare }

test "a side can be given numbers, more numbers, or none" {
  var map = Atlas()
  expect ask(edit map, "ADD Elm Ashby odd:1-9 none 0,0;100,0") == "OK 1"
  expect build(edit map, "1 50 left 9") == "9"
  expect ask(edit map, "RANGE 1 left odd:1-11") == "OK"
  expect build(edit map, "1 60 left") == "11"

  expect ask(edit map, "RANGE 1 right even:8-2") == "OK"
  expect pieces_of(edit map, 1) == ["1 odd:1-11 even:8-2 0,0;100,0"]
  expect ask(edit map, "RANGE 1 right none") == "OK"
  expect build(edit map, "1 0 right") == "ERR no_range"
  expect ask(edit map, "RANGE 2 right none") == "ERR missing"
}

test "a range has to have the side's houses and lots in its order, letters aside" {
  var map = elm_street_with_a_lot()
  prepare(edit map, ["PLACE 1 30 left 5", "PLACE 1 60 left 9"])
  for range in ["none", "odd:7-19", "odd:1-7", "odd:19-1", "even:2-20", "odd:5-5"] {
    expect ask(edit map, "RANGE 1 left {range}") == "ERR unfit"
  }

  expect ask(edit map, "RANGE 1 left mixed:5-9") == "OK"

  // With one number left, the range may run either way. The lot alone still holds it to 5.
  expect ask(edit map, "REMOVE 1 60 left 9") == "OK"
  expect ask(edit map, "RANGE 1 left {each("odd:19-1", "odd:1-19", "odd:5-5")}") == "OK"
  expect ask(edit map, "REMOVE 1 30 left 5") == "OK"
  expect ask(edit map, "RANGE 1 left {each("none", "odd:7-19")}") == "ERR unfit"
}

test "a late range is shared among the pieces, on the side and in the direction that were meant" {
  var map = numbered_elm_street()
  prepare(edit map, ["SPLIT 1 70", "SPLIT 1 40", "REVERSE 5"])
  expect ask(edit map, "RANGE 1 left odd:1-41") == "OK"
  expect pieces_of(edit map, 1) == [
    "4 odd:1-15 even:2-6 0,0;40,0",
    "6 even:12-8 odd:29-17 70,0;40,0",
    "3 odd:31-41 even:14-20 70,0;100,0",
  ]
}

test "a late range is refused for other road, then for two streets, and then for a house" {
  var map = numbered_elm_street()
  prepare(edit map, ["SPLIT 1 40", "ADD Elm Ashby none none 100,0;150,0"])
  expect ask(edit map, "RANGE 1 left none") == "ERR unfit"
  expect ask(edit map, "ASSIGN 2 Elm Barton") == "OK"
  expect ask(edit map, "RANGE 1 left none") == "ERR streets"
  expect ask(edit map, "JOIN 3 4") == "OK 5"
  expect ask(edit map, "RANGE {each(1, 3, 4)} left none") == "ERR joined"

  // Once the other road has been split off again, the old id has its own segment.
  expect ask(edit map, "SPLIT 5 60") == "OK 6 7"
  expect ask(edit map, "RANGE 3 left none") == "OK"
}

test "a late range is refused if a segment has the id's road out of its order" {
  var map = Atlas()
  expect ask(edit map, "ADD Elm Ashby none none 0,0;100,0;100,50;0,0") == "OK 1"
  expect ask(edit map, "SPLIT 1 40") == "OK 2 3"

  // The ring is whole again, and may now start at 40,0.
  (request, reply) = each(("JOIN 2 3", "OK"), ("JOIN 3 2", "ERR joined"))
  expect ask(edit map, request) == "OK 4"
  expect ask(edit map, "RANGE 1 left odd:1-9") == reply
  expect ask(edit map, "RANGE 4 left odd:1-9") == "OK"
}

test "a road that's split at any of its meters, however it winds, shares a range as SPLIT would" (
  seed: u64,
) {
  var rng = random.new(seed), early = Atlas(), late = Atlas()
  corners = List.filled_by(2 + rng.below(6), _ => "{5 * rng.below(3)},{7 * rng.below(3)}").join(";")
  if ask(edit early, "ADD Elm Ashby odd:41-1 none {corners}") != "OK 1" { return }
  expect ask(edit late, "ADD Elm Ashby mixed:99-1 none {corners}") == "OK 1"

  length = early.intact_route(SegmentId(1)).length()
  for at in List.filled_by(4, _ => rng.below(length)) {
    number = build(edit early, "1 {at} left")
    if number != "ERR occupied" { expect build(edit late, "1 {at} left {number}") == number }
  }

  for at in List.filled_by(6, _ => rng.below(length)).sorted() {
    expect ask(edit early, "SPLIT 1 {at}") == ask(edit late, "SPLIT 1 {at}")
  }

  turned = "REVERSE {1 + rng.below(9)}"
  expect ask(edit early, turned) == ask(edit late, turned)
  expect ask(edit late, "RANGE 1 left odd:41-1") == "OK"
  expect ask(edit late, "SHOW 1") == ask(edit early, "SHOW 1")
}
