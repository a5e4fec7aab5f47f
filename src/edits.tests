import ./desk { ask, build, elm_street, houses_on }

// ## Adding

test "a segment is shown as it was drawn, with its length" {
  var map = Atlas()
  expect ask(edit map, `ADD "Mill Lane" Ashby mixed:9-4 none 30,40;0,0;-10,0`) == "OK 1"
  expect ask(edit map, "SHOW 1")
    == `SEGMENT 1 "Mill Lane" "Ashby" mixed:9-4 none 30,40;0,0;-10,0 60` + "\nOK"
  expect ask(edit map, "SHOW 2") == "ERR missing"
}

test "a street keeps its first spelling" {
  var map = elm_street()
  expect ask(edit map, "ADD ELM ashby none none 100,0;200,0") == "OK 2"
  expect ask(edit map, "SHOW 2").starts_with(`SEGMENT 2 "Elm" "Ashby"`)
}

test "a road can't be drawn twice, in either direction" {
  var map = elm_street()
  points = each("0,0;100,0", "100,50;100,0;0,0", "0,9;9,9;0,9")
  expect ask(edit map, "ADD Oak Ashby none none {points}") == "ERR drawn"
}

test "a segment has at most 200 points, and a street at most 1,000 segments" {
  var map = Atlas()
  points = List.filled_by(201, i => "{i},-1")
  expect ask(edit map, "ADD Elm Ashby none none {points.join(";")}") == "ERR too_big"
  expect ask(edit map, "ADD Elm Ashby none none {points[..200].join(";")}") == "OK 1"
  for id in 2..=1_000 {
    expect ask(edit map, "ADD Elm Ashby none none 0,{id};9,{id}") == "OK {id}"
  }

  expect ask(edit map, "ADD Elm Ashby none none 0,0;9,0") == "ERR too_big"
}

// ## Houses

test "a proposal saves nothing, and is the house that would be placed" {
  var map = elm_street()
  house = `OK 7 "Elm" "Ashby" 1 35 left 36,0`
  expect ask(edit map, "PROPOSE 1 35 left") == house
  expect houses_on(edit map, 1).is_empty()
  expect ask(edit map, "PLACE 1 35 left") == house
  expect houses_on(edit map, 1) == ["7 at 1 35 left"]
}

test "houses fill the numbers between their neighbors, and then take letters" {
  var map = elm_street()
  expect build(edit map, "1 10 left 3") == "3"
  expect build(edit map, "1 30 left 7") == "7"
  expect build(edit map, "1 15 left") == "5"
  expect build(edit map, "1 25 left") == "5A"
  expect build(edit map, "1 20 left") == "5B"
  expect build(edit map, "1 20 right") == "6"
}

test "neighbors are found round bends, on lines that run either way" {
  var map = Atlas()
  expect ask(edit map, "ADD Elm Ashby odd:19-1 none 10,0;0,0;0,10;-10,10") == "OK 1"
  for house in ["1 2 left 17", "1 4 left 13", "1 25 left 9", "1 27 left 3"] {
    _ = build(edit map, house)
  }

  expect build(edit map, "1 15 left") == "11"
  expect houses_on(edit map, 1)
    == ["17 at 1 2 left", "13 at 1 4 left", "11 at 1 15 left", "9 at 1 25 left", "3 at 1 27 left"]
}

test "a house is refused where it can't stand, or with a number that doesn't fit" {
  var map = elm_street()
  expect ask(edit map, "ADD Oak Ashby none even:2-8 0,9;9,9") == "OK 2"
  expect build(edit map, "1 50 left 9") == "9"
  expect build(edit map, "1 50 left") == "ERR occupied"
  expect build(edit map, "1 100 left") == "ERR off_end"
  expect build(edit map, "1 9223372036854775807 left") == "ERR off_end"
  expect build(edit map, "2 0 left") == "ERR no_range"
  expect build(edit map, "3 0 left") == "ERR missing"
  expect build(edit map, "1 60 left {each(7, 10, 21)}") == "ERR unfit"
  expect build(edit map, "1 60 left 9") == "ERR taken"
  expect build(edit map, "1 60 left 9c") == "9C"
}

test "an address is used once in a street, even where two ranges overlap" {
  var map = elm_street()
  expect ask(edit map, "ADD elm ASHBY odd:7-7 none 0,9;9,9") == "OK 2"
  expect ask(edit map, "ADD Elm Barton odd:7-7 none 0,19;9,19") == "OK 3"
  expect build(edit map, "1 35 left") == "7"
  expect build(edit map, "2 0 left 7") == "ERR taken"
  expect build(edit map, "2 0 left") == "7A"
  expect build(edit map, "3 0 left") == "7"
}
