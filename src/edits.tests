import ./desk { ask, elm_street }

// ## Adding

test "a segment is shown as it was drawn, with its length" {
  var map = Atlas()
  expect ask(edit map, `ADD "Mill Lane" Ashby mixed:9-4 none 30,40;0,0;-10,0`) == "OK 1"
  expect ask(edit map, "SHOW 1")
    == `SEGMENT 1 "Mill Lane" "Ashby" mixed:9-4 none 30,40;0,0;-10,0 60` + "\nOK"
  expect ask(edit map, "SHOW 2") == "ERR missing"
}

test "a street keeps its first spelling" {
  var map = elm_street()
  expect ask(edit map, "ADD ELM ashby none none 100,0;200,0") == "OK 2"
  expect ask(edit map, "SHOW 2").starts_with(`SEGMENT 2 "Elm" "Ashby"`)
}

test "a road can't be drawn twice, in either direction" {
  var map = elm_street()
  points = each("0,0;100,0", "100,50;100,0;0,0", "0,9;9,9;0,9")
  expect ask(edit map, "ADD Oak Ashby none none {points}") == "ERR drawn"
}

test "a segment has at most 200 points, and a street at most 1,000 segments" {
  var map = Atlas()
  points = List.filled_by(201, i => "{i},-1")
  expect ask(edit map, "ADD Elm Ashby none none {points.join(";")}") == "ERR too_big"
  expect ask(edit map, "ADD Elm Ashby none none {points[..200].join(";")}") == "OK 1"
  for id in 2..=1_000 {
    expect ask(edit map, "ADD Elm Ashby none none 0,{id};9,{id}") == "OK {id}"
  }

  expect ask(edit map, "ADD Elm Ashby none none 0,0;9,0") == "ERR too_big"
}
