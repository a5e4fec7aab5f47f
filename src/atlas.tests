// These tests reach into the stored map, to do what no edit does.
import ./desk { ask, build, elm_street, numbered_elm_street, prepare }
import ./replies

fn is_allowed(make_edit: fn(edit Atlas, Spot, House)) -> Bool {
  var before = elm_street()
  expect build(edit before, "1 35 left") == "7"
  (spot, house) = before.houses.all().to_list()[0]

  var after = copy before, tx = saved_state.fake_tx("", Moment.epoch())
  make_edit(edit after, spot, house)
  saved_state.run_rules(before, after, edit tx)
  tx.broken_rule is none
}

test "a house can't be renumbered or moved across the street" {
  oak = Street { name: "Oak", town: "Ashby" }
  expect is_allowed((map, spot, house) => map.houses.put(spot, House { ..house, street: oak }))
  expect not is_allowed((map, spot, house) => {
    map.houses.put(spot, House { ..house, number: HouseNumber { number: 7, letter: 1 } })
  })

  expect not is_allowed((map, spot, house) => {
    map.houses.remove(spot)
    map.houses.put(Spot { ..spot, is_left: false }, house)
  })
}

test "a house can only be removed by a change that does nothing else" {
  expect is_allowed((map, spot, _) => map.houses.remove(spot))
  expect not is_allowed((map, spot, _) => {
    map.houses.remove(spot)
    map.set_range(map.piece(SegmentId(1)), :left, Range { scheme: :odd, first: 1, last: 3 })
  })
}

test "a subscriber whose news has been dropped gets its rectangle afresh, and nothing else" {
  var map = numbered_elm_street()

  // Change 4 repeats change 2, and is the only one that's kept.
  again = map.feed.entries_of(2) else panic("the house was news")
  map.feed.publish(copy again[..])
  map.drop_news_through(3)

  var news = ""
  area = Area(Point { x: 0, y: -9 }, Point { x: 30, y: 9 })
  replies.write_news(map, area, each(0..=2), line => news.add(line))
  expect news == "RESET 4\n" + ask(edit map, "VIEW 0,-9 30,9").replace("OK 4", "END\n")
}

// ## Twin streets

// As an older build could save them: segment 1 has house 1, and segment 2, which carries on from
// it, has house `number`.
fn twins(first: Str, second: Str, number: Int) -> Atlas {
  var map = Atlas()
  expect ask(edit map, "ADD {first} odd:1-1 none 0,0;9,0") == "OK 1"
  expect ask(edit map, "ADD Oak Ashby odd:1-9 none 9,0;19,0") == "OK 2"
  prepare(edit map, ["PLACE 1 0 left 1", "PLACE 2 5 left {number}"])
  [name, town] = second.words().list()[..] else panic("a street has a name and a town")
  street = Street { name, town }
  (spot, house) = map.houses.all().to_list()[1]
  map.segments.put(SegmentId(2), Segment { ..map.piece(SegmentId(2)).segment, street })
  map.houses.put(spot, House { ..house, street })
  map
}

test "either twin can be renamed by its own apostrophes, and takes just its own houses along" {
  (first, second) = each(("Jo's Ashby", "Jo’s Ashby"), ("Elm Bo’s", "Elm Bo‘s"))
  var map = twins(first, second, 1)
  (typed, id, other, other_id) = each((first, 1, second, 2), (second, 2, first, 1))
  shown = ask(edit map, "SHOW {other_id}")
  expect ask(edit map, "RENAME {typed.upper_ascii()} Ash") == "OK"
  expect ask(edit map, "SHOW {id}").count(`"Ash"`) == 2
  expect ask(edit map, "SHOW {other_id}") == shown

  expect ask(edit map, "RENAME {other} Ash") == "ERR taken"
  expect ask(edit map, "RENAME {other} Fir") == "OK"
}

test "twins are merged by RENAME or ASSIGN, unless two houses share an address" {
  number = each(1, 3)
  var map = twins("Jo's Ashby", "Jo’s Ashby", number)
  expect ask(edit map, "JOIN 1 2") == "ERR streets"

  reply = ask(edit map, each("RENAME Jo’s Ashby JO'S", "ASSIGN 2 JO'S Ashby"))
  expect reply == if number == 1 { "ERR taken" } else { "OK" }
  expect ask(edit map, "SHOW 2").count(if number == 1 { `"Jo’s"` } else { `"Jo's"` }) == 2
  expect ask(edit map, "JOIN 1 2") == if number == 1 { "ERR streets" } else { "OK 3" }
}

test "twins can still be edited, and no new house gets an address that either has" {
  var map = twins("Jo's Ashby", "Jo’s Ashby", 1)
  expect ask(edit map, "RENAME Jo’s Ashby JO’S") == "OK"
  expect ask(edit map, "SPLIT 2 7") == "OK 3 4" and ask(edit map, "JOIN 3 4") == "OK 5"
  expect build(edit map, "2 6 left 1A") == "1A"
  expect build(edit map, "1 1 left 1A") == "ERR taken"
  expect build(edit map, "1 1 left") == "1B"

  (typed, spelled) = each(("jo's", "Jo's"), ("jo’s", "JO’S"), ("jo‘s", "Jo's"))
  expect ask(edit map, "ADD {typed} Ashby none none 0,9;9,9") == "OK 6"
  expect ask(edit map, "SHOW 6").contains("\"{spelled}\"")
}

test "a lot can be rebuilt, though a twin street has a house with its address" {
  var map = twins("Jo's Ashby", "Jo’s Ashby", 1)
  expect ask(edit map, "DEMOLISH 2 5 left 1") == "OK"
  expect build(edit map, "2 5 left") == "1"
}

test "a range isn't shared between twins" {
  var map = elm_street()
  expect ask(edit map, "RENAME Elm Ashby Jo's") == "OK" and ask(edit map, "SPLIT 1 40") == "OK 2 3"
  map.move_to_street(map.piece(SegmentId(3)), Street { name: "Jo’s", town: "Ashby" })
  expect ask(edit map, "RANGE 1 left odd:1-9") == "ERR streets"
}
