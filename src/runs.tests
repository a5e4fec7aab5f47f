import random
import ./desk { ask, build, prepare, segments_in }

// Segments 1, 2 and so on each go 10 meters east, with these odd ranges on their left.
fn street_of(ranges: [Str]) -> Atlas {
  var map = Atlas()
  for i, range in ranges {
    points = "{10 * i},0;{10 * i + 10},0"
    expect ask(edit map, "ADD Elm Ashby odd:{range} none {points}") == "OK {i + 1}"
  }

  map
}

fn ranges_on(edit map: Atlas, count: Int) -> Text {
  shown = List.filled_by(count, i => segments_in(ask(edit map, "SHOW {i + 1}"))[0])
  shown.map(segment => segment.left.trim_prefix("odd:")).join(" ")
}

// Puts houses with these numbers on another part of the street, which is no part of the run.
fn use_elsewhere(edit map: Atlas, numbers: [Int]) {
  id = ask(edit map, "ADD Elm Ashby odd:1-99 none 0,50;99,50").trim_prefix("OK ")
  for number in numbers {
    expect build(edit map, "{id} {number} left {number}") == "{number}"
  }
}

test "a house gets the free number that's nearest to its own range, and the lower on a tie" {
  var map = street_of(each(["1-5", "7-9", "11-19"], ["19-11", "9-7", "5-1"]))
  (used, number) = each(([7, 9], "5"), ([5, 7, 9], "11"), ([5, 7, 9, 11], "3"))
  use_elsewhere(edit map, used)
  expect build(edit map, "2 5 left") == number
}

test "with no free number, a letter goes on a neighbor's, however far away that is" {
  var map = street_of(["1-3", "5-7", "9-11"])
  (neighbor, used, number, ranges) = each(
    ("1 0 left 3", [5, 7, 9, 11], "3A", "1-3 3-7 9-11"),
    ("3 0 left 9", [1, 3, 5, 7], "9A", "1-3 5-9 9-11"),
    ("", [1, 3, 5, 7, 9, 11], "5A", "1-3 5-7 9-11"),
  )
  use_elsewhere(edit map, used)
  if not neighbor.is_empty() { prepare(edit map, ["PLACE {neighbor}"]) }
  expect build(edit map, "2 5 left") == number
  expect ranges_on(edit map, 3) == ranges
}

test "each range in the way gives up the number, unless it has a house with it or no other" {
  var map = street_of(["1-3", "5-7", "9-9", "9-13", "15-19"])
  (neighbor, ranges) = each(
    ("3 0 left 9A", "1-9 9-9 9-9 11-13 15-19"),
    ("4 0 left 9A", "1-9 9-9 9-9 9-13 15-19"),
    ("4 0 left 11", "1-9 9-9 9-9 11-13 15-19"),
  )
  prepare(edit map, ["PLACE {neighbor}"])
  expect build(edit map, "1 5 left 9") == "9"
  expect ranges_on(edit map, 5) == ranges
}

test "a run ends where the numbers don't carry on" {
  var map = street_of(["1-5"])
  next = each("odd:9-19 none", "mixed:6-19 none", "odd:19-7 none", "odd:3-19 none", "none odd:7-19")
  expect ask(edit map, "ADD Elm Ashby {next} 10,0;20,0") == "OK 2"
  expect build(edit map, "1 5 left 9") == "ERR unfit"
}

test "a run ends where its street ends, or goes on only as a loop" {
  var map = street_of(["1-5"])
  road = each(
    "Oak Ashby odd:7-19 none 10,0;20,0",
    "Elm Barton odd:7-19 none 10,0;20,0",
    "Elm Ashby odd:7-19 none 10,0;20,0;20,9;10,0",
  )
  expect ask(edit map, "ADD {road}") == "OK 2"
  expect build(edit map, "1 5 left 7") == "ERR unfit"
  expect build(edit map, "2 5 left 5") == "ERR unfit"
}

test "a run passes a branch or a loop that doesn't carry it on, and leaves its range alone" {
  var map = street_of(["1-5", "7-19"])
  branch = each(
    "Elm Ashby none none 10,9;10,0",
    "Elm Ashby none odd:7-9 10,0;10,9",
    "Elm Ashby odd:9-7 none 10,9;10,0",
    "Elm Ashby odd:9-11 none 10,0;10,9",
    "Elm Ashby odd:5-1 none 10,0;10,9",
    "Elm Ashby mixed:6-9 none 10,0;10,9",
    "Elm Ashby odd:7-9 odd:9-7 10,0;10,9;15,9;10,0",
    "Oak Ashby odd:7-9 none 10,0;10,9",
  )
  expect ask(edit map, "ADD {branch}") == "OK 3"
  shown = ask(edit map, "SHOW 3")
  (id, number, ranges) = each((1, "7", "1-7 9-19"), (2, "5", "1-3 5-19"))
  expect build(edit map, "{id} 5 left {number}") == number
  expect ranges_on(edit map, 2) == ranges and ask(edit map, "SHOW 3") == shown
}

test "a run ends where two segments carry it on, but comes back through there from either" {
  var map = street_of(["1-5", "7-19"])
  (branch, side) = each(("odd:7-9 none 10,0;10,9", "left"), ("none odd:9-5 10,9;10,0", "right"))
  expect ask(edit map, "ADD Elm Ashby {branch}") == "OK 3"
  expect build(edit map, "1 5 left 7") == "ERR unfit"
  expect build(edit map, each("2 5 left 3", "3 5 {side} 3")) == "3"
}

test "a range of one number leaves a fork in the direction that its run has been counting" {
  var map = street_of(["1-3", "5-5", "7-9"])
  expect ask(edit map, "ADD Elm Ashby odd:3-1 none 20,0;20,9") == "OK 4"
  expect build(edit map, "2 5 left 7") == "ERR unfit"  // From here, either could carry it on.
  expect build(edit map, "1 5 left 7") == "7"
  expect ranges_on(edit map, 4) == "1-7 7-7 9-9 3-1"
}

test "a run can come through a junction twice, but not along a segment twice" {
  var map = street_of(["1-1", "3-3", "5-11"])
  expect ask(edit map, "ADD Elm Ashby odd:13-15 none 30,0;25,5;20,0") == "OK 4"
  (has_way_on, has_way_back) = (each(false, true), each(false, true))
  if has_way_on {
    expect ask(edit map, "ADD Elm Ashby odd:17-19 none 20,0;20,-9") == "OK 5"
  }

  if has_way_back { expect ask(edit map, "RANGE 2 right odd:19-17") == "OK" }
  expect build(edit map, "{each(1, 2)} 5 left 17")
    == if has_way_on and not has_way_back { "17" } else { "ERR unfit" }
}

test "where numbers turn back, the segment at the turn lends its number, and can't borrow" {
  var map = street_of(["1-3", "5-5", "3-1"])
  expect build(edit map, "2 5 left 3") == "ERR unfit"
  (id, ranges) = each((1, "1-5 5-5 3-1"), (3, "1-3 5-5 5-1"))
  expect build(edit map, "{id} 5 left 5") == "5"
  expect ranges_on(edit map, 3) == ranges
}

test "a run goes round a ring, and not past where the numbers start again" {
  var map = street_of(["1-9"])
  expect ask(edit map, "ADD Elm Ashby odd:11-19 none 10,0;5,5;0,0") == "OK 2"
  expect build(edit map, "1 5 left 13") == "13"
  expect build(edit map, "1 2 left 19") == "ERR unfit"
  expect ranges_on(edit map, 2) == "1-13 15-19"
}

test "a ring of one number isn't followed for ever" {
  var map = street_of(["5-5"])
  expect ask(edit map, "ADD Elm Ashby odd:5-5 none 10,0;5,5;0,0") == "OK 2"
  expect build(edit map, "2 5 left 5") == "5"
  expect build(edit map, "2 7 left 7") == "ERR unfit"
  expect build(edit map, "1 5 left") == "5A"
}

test "letters follow the houses along a run of one number, whichever way a segment points" {
  var map = street_of(["5-5", "5-5", "5-5"])
  prepare(edit map, ["PLACE 1 5 left 5E", "PLACE 3 5 left 5B", "PLACE 3 9 left 5"])
  if each(false, true) { expect ask(edit map, "REVERSE 2") == "OK 4" }
  expect build(edit map, "2 5 left") == "5C"
}

// A spur or a loop of Elm at x meters. Only a loop may have numbers that carry on the main road's.
fn random_branch(edit rng: random.Rng, x: Int) -> Text {
  number = 1 + 2 * rng.below(20)
  match rng.below(5) {
    0 => "none none {x},0;{x},9"
    1 => "none none {x},-9;{x},0"
    2 => "odd:101-109 odd:109-101 {x},0;{x + 1},9"
    3 => "mixed:{number}-40 even:{number + 1}-2 {x + 1},-9;{x},0"
    else => "odd:{number}-{number} odd:{number}-{number} {x},0;{x + 2},9;{x + 3},9;{x},0"
  }
}

test "every house can be given its true number, however its street is split, turned and forked" (
  seed: u64,
) {
  var rng = random.new(seed), map = Atlas()
  counts_down = rng.below(2) == 0
  range = if counts_down { "odd:39-1" } else { "odd:1-39" }
  expect ask(edit map, "ADD Elm Ashby {range} none 0,0;100,0") == "OK 1"

  // Twenty houses are unevenly spaced, and are entered in any order.
  var meters = List.filled_by(100, at => at), order = List.filled_by(20, i => i)
  rng.shuffle(edit meters)
  rng.shuffle(edit order)
  sites = meters[..20].sorted()
  for i in order {
    while rng.below(3) == 0 {
      at = rng.below(100)
      if ask(edit map, "SPLIT 1 {at}").words().list()[..] is ["OK", near, _] {
        if rng.below(2) == 0 { expect ask(edit map, "REVERSE {near}").starts_with("OK") }
      }

      while rng.below(2) == 0 {
        reply = ask(edit map, "ADD Elm Ashby {random_branch(edit rng, at)}")
        expect reply.starts_with("OK") or reply == "ERR drawn"
      }
    }

    number = if counts_down { 39 - 2 * i } else { 1 + 2 * i }
    expect build(edit map, "1 {sites[i]} left {number}") == "{number}"
  }
}
