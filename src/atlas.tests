// These tests reach into the stored map, to do what no edit does.
import ./desk { ask, build, elm_street }
import ./replies

fn is_allowed(make_edit: fn(edit Atlas, Spot, House)) -> Bool {
  var before = elm_street()
  expect build(edit before, "1 35 left") == "7"
  (spot, house) = before.houses.all().to_list()[0]

  var after = copy before, tx = saved_state.fake_tx("", Moment.epoch())
  make_edit(edit after, spot, house)
  saved_state.run_rules(before, after, edit tx)
  tx.broken_rule is none
}

test "a house can't be renumbered or moved across the street" {
  oak = Street { name: "Oak", town: "Ashby" }
  expect is_allowed((map, spot, house) => map.houses.put(spot, House { ..house, street: oak }))
  expect not is_allowed((map, spot, house) => {
    map.houses.put(spot, House { ..house, number: HouseNumber { number: 7, letter: 1 } })
  })

  expect not is_allowed((map, spot, house) => {
    map.houses.remove(spot)
    map.houses.put(Spot { ..spot, is_left: false }, house)
  })
}

test "a subscriber whose news has been dropped gets its rectangle afresh, and nothing else" {
  var map = elm_street()
  for house in ["1 10 left 3", "1 70 right 14"] { _ = build(edit map, house) }

  // Change 4 repeats change 2, and leaves no room for the others.
  again = map.feed.entries_of(2) else panic("the house was news")
  map.feed.publish(copy again[..], room: 0)

  var news = ""
  area = Area(Point { x: 0, y: -9 }, Point { x: 30, y: 9 })
  replies.write_news(map, area, each(0..=2), line => news.add(line))
  expect news == "RESET 4\n" + ask(edit map, "VIEW 0,-9 30,9").replace("OK 4", "END\n")
}
