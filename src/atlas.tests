// These tests break the store's rule on purpose, which no edit does.
import ./desk { build, elm_street }

fn is_allowed(make_edit: fn(edit Atlas, Spot, House)) -> Bool {
  var before = elm_street()
  expect build(edit before, "1 35 left") == "7"
  (spot, house) = before.houses.all().to_list()[0]

  var after = copy before, tx = saved_state.fake_tx("", Moment.epoch())
  make_edit(edit after, spot, house)
  saved_state.run_rules(before, after, edit tx)
  tx.broken_rule is none
}

test "a house can't be renumbered or moved across the street" {
  oak = Street { name: "Oak", town: "Ashby" }
  expect is_allowed((map, spot, house) => map.houses.put(spot, House { ..house, street: oak }))
  expect not is_allowed((map, spot, house) => {
    map.houses.put(spot, House { ..house, number: HouseNumber { number: 7, letter: 1 } })
  })

  expect not is_allowed((map, spot, house) => {
    map.houses.remove(spot)
    map.houses.put(Spot { ..spot, is_left: false }, house)
  })
}
