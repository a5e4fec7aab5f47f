import ./desk { ask, build, elm_street }

// The first two words of each line, as in "SEGMENT 1, HOUSE 7, OK".
fn outline(text: Str) -> Text {
  text.lines().map(line => line.words().list().first_items(2).join(" ")).join(", ")
}

// ## Viewing

test "a view has the segments that touch a rectangle, and the houses inside it" {
  var map = elm_street()
  for house in ["1 10 left 3", "1 70 right 14"] { _ = build(edit map, house) }

  expect outline(ask(edit map, "VIEW 0,0 100,0")) == "SEGMENT 1, HOUSE 3, HOUSE 14, OK"
  expect outline(ask(edit map, "VIEW 80,9 60,-9")) == "SEGMENT 1, HOUSE 14, OK"
  expect outline(ask(edit map, "VIEW 100,0 200,9")) == "SEGMENT 1, OK"
  expect ask(edit map, each("VIEW 101,0 200,9", "VIEW 0,1 100,9")) == "OK"
}

test "a slanted road touches only what it crosses, however long it is" {
  var map = Atlas()
  (low, high) = ("-100000000,-100000000", "100000000,100000000")
  expect ask(edit map, "ADD Elm Ashby none none {low};{high}") == "OK 1"
  expect outline(ask(edit map, each("VIEW 7,7 7,7", "VIEW {low} {high}"))) == "SEGMENT 1, OK"
  expect ask(edit map, "VIEW 9,7 100000000,-100000000") == "OK"
}
