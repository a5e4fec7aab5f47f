import ./desk { ask, build, elm_street, elm_street_after, numbered_elm_street }

// The first two words of each line, as in "SEGMENT 1, HOUSE 7, OK".
fn outline(text: Str) -> Text {
  text.lines().map(line => line.words().list().first_items(2).join(" ")).join(", ")
}

// ## Viewing

test "a view has the segments that touch a rectangle, and the houses inside it" {
  var map = numbered_elm_street()
  expect outline(ask(edit map, "VIEW 0,0 100,0")) == "SEGMENT 1, HOUSE 3, HOUSE 14, OK 3"
  expect outline(ask(edit map, "VIEW 80,9 60,-9")) == "SEGMENT 1, HOUSE 14, OK 3"
  expect outline(ask(edit map, "VIEW 100,0 200,9")) == "SEGMENT 1, OK 3"
  expect ask(edit map, each("VIEW 101,0 200,9", "VIEW 0,1 100,9")) == "OK 3"
}

test "a slanted road touches only what it crosses, however long it is" {
  var map = Atlas()
  (low, high) = ("-100000000,-100000000", "100000000,100000000")
  expect ask(edit map, "ADD Elm Ashby none none {low};{high}") == "OK 1"
  expect outline(ask(edit map, each("VIEW 7,7 7,7", "VIEW {low} {high}"))) == "SEGMENT 1, OK 1"
  expect ask(edit map, "VIEW 9,7 100000000,-100000000") == "OK 1"
}

// ## News

// What a subscriber to the road from x = `west` to x = `east` is sent.
fn news(map: Atlas, west: geometry.Coordinate, east: geometry.Coordinate, seen: Int) -> Text {
  var text = ""
  write_news(
    map,
    Area(Point { x: west, y: -9 }, Point { x: east, y: 9 }),
    seen,
    line => text.add(line),
  )
  outline(text)
}

test "a subscriber gets the part of each change that touches its rectangle" {
  var map = elm_street_after([
    "PLACE 1 10 left 3",
    "PLACE 1 70 right 14",
    "SPLIT 1 40",
    "REVERSE 3",
    "RENAME Elm Ashby Oak",
  ])
  expect news(map, 0, 20, 1)
    == [
      "CHANGE 2, HOUSE 3, END",
      "CHANGE 4, GONE 1, SEGMENT 2, HOUSE 3, END",
      "CHANGE 6, SEGMENT 2, HOUSE 3, END",
    ].join(", ")
  expect news(map, 80, 90, 4) == "CHANGE 5, GONE 3, SEGMENT 4, END, CHANGE 6, SEGMENT 4, END"
  expect news(map, 101, 200, 0) == ""
  expect news(map, 0, 100, 6) == ""
}

test "moved ranges and their new house are one change, which has no other segment or house" {
  var map = elm_street_after(["PLACE 1 10 left 3", "PLACE 1 50 right", "SPLIT 1 15", "SPLIT 1 90"])
  expect build(edit map, "1 13 left 7") == "7"
  expect news(map, 0, 100, 5) == "CHANGE 6, SEGMENT 2, SEGMENT 4, HOUSE 7, END"
  expect news(map, 91, 100, 5) == ""
}

test "a removal is news where the house stood, in terms of today's segment" {
  var map = elm_street_after(["PLACE 1 10 left 3", "REVERSE 1", "REMOVE 1 10 left 3"])
  expect news(map, 11, 11, 3) == "CHANGE 4, REMOVED 2, END"
  expect news(map, 12, 100, 3) == ""
}

test "a demolition and a rebuilding are each one line, and a lot is sent with its segment" {
  var map = elm_street_after([
    "PLACE 1 10 left 3",
    "DEMOLISH 1 10 left 3",
    "RENAME Elm Ashby Oak",
    "PLACE 1 10 left",
  ])
  expect news(map, 11, 11, 2)
    == "CHANGE 3, LOT 3, END, CHANGE 4, SEGMENT 1, LOT 3, END, CHANGE 5, HOUSE 3, END"
  expect news(map, 12, 100, 2) == "CHANGE 4, SEGMENT 1, END"
}

test "a new range is one change, with just the segments whose ranges changed" {
  var map =
    elm_street_after(["PLACE 1 35 left 7", "SPLIT 1 36", "SPLIT 1 70", "RANGE 1 left odd:1-23"])
  expect news(map, 0, 100, 4) == "CHANGE 5, SEGMENT 4, SEGMENT 5, END"
  expect news(map, 0, 35, 4) == ""
}

test "an erasure is one change, with just the segments that touched the rectangle" {
  var map = elm_street_after(["SPLIT 1 40", "ERASE 1"])
  expect news(map, 40, 40, 2) == "CHANGE 3, GONE 2, GONE 3, END"
  expect news(map, 41, 200, 2) == "CHANGE 3, GONE 3, END"
  expect news(map, 101, 200, 2) == ""
}

test "a request that changes nothing isn't news" {
  var map = elm_street()
  (request, reply) = each(
    ("SPLIT 1 0", "ERR off_end"),
    ("RENAME Elm Ashby Elm", "OK"),
    ("ASSIGN 1 elm ashby", "OK"),
    ("RANGE 1 left odd:1-19", "OK"),
  )
  expect ask(edit map, request) == reply
  expect map.feed.version == 1
}
