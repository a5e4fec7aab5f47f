import random
import ./desk { ask, build, elm_street, houses_on, numbered_elm_street, prepare }

test "a renamed street takes its segments and houses along, and frees its old addresses" {
  var map = numbered_elm_street()
  expect ask(edit map, "SPLIT 1 40") == "OK 2 3"
  expect ask(edit map, `RENAME elm ashby "Oak Row"`) == "OK"
  expect ask(edit map, "SHOW 1").count(`"Oak Row" "Ashby"`) == 4
  expect houses_on(edit map, 1) == ["3 at 2 10 left", "14 at 3 30 right"]
  expect ask(edit map, "PLACE 1 2 left") == `OK 1 "Oak Row" "Ashby" 2 2 left 3,0`

  expect ask(edit map, "RENAME Elm Ashby Ash") == "ERR missing"
  expect ask(edit map, "ADD Elm Ashby odd:3-3 none 0,9;9,9") == "OK 4"
  expect build(edit map, "4 0 left") == "3"
}

test "a street can't be named with a character that shows as nothing" {
  var map = elm_street()
  name = "Elm" + each("\u{2800}", "\u{fff9}", "\u{fffc}", "\u{13441}", "\u{1d159}")
  request = each(
    "ADD {name} Ashby none none 0,9;9,9",
    "ADD Elm {name} none none 0,9;9,9",
    "ASSIGN 1 {name} Ashby",
    "RENAME Elm Ashby {name}",
  )
  expect ask(edit map, request) == "ERR bad"
}

test "a street that was saved with such a name can be renamed" {
  var map = elm_street()
  rename(edit map, Street { name: "Elm", town: "Ashby" }, "Elm\u{2800}")
  expect ask(edit map, "RENAME Elm\u{2800} Ashby Elm") == "OK"
}

// Types a name in any mix of cases, with any apostrophe in place of each.
fn retyped(edit rng: random.Rng, name: Str) -> Text {
  var typed = ""
  for c in name.chars {
    ways: List<Text> = if c == '\'' { ["'", "‘", "’"] } else { ["{c}", "{c}".upper_ascii()] }
    typed.add(ways[rng.below(ways.size)])
  }

  typed
}

test "every command finds one street and its addresses, however its names are typed" (seed: u64) {
  var rng = random.new(seed), map = Atlas()
  names = List.filled_by(4, _ => retyped(edit rng, "'t-o'neil's"))
  towns = List.filled_by(4, _ => retyped(edit rng, "bishop's"))
  expect ask(edit map, "ADD {names[0]} {towns[0]} odd:1-3 none 0,0;9,0") == "OK 1"
  expect build(edit map, "1 0 left 1") == "1"

  // A second segment comes to the street in each way that there is.
  (drawn_as, move) = each(
    ("{names[1]} {towns[1]}", ""),
    ("Oak Ashby", "ASSIGN 2 {names[1]} {towns[1]}"),
    ("Oak {towns[1]}", "RENAME Oak {towns[2]} {names[1]}"),
  )
  expect ask(edit map, "ADD {drawn_as} odd:1-1 none 0,9;9,9") == "OK 2"
  if not move.is_empty() {
    var built = copy map
    expect build(edit built, "2 0 left") == "1" and ask(edit built, move) == "ERR taken"
    expect ask(edit map, move) == "OK"
  }

  expect build(edit map, "2 0 left 1") == "ERR taken"
  expect ask(edit map, "PLACE 2 0 left").starts_with("OK 1A \"{names[0]}\" \"{towns[0]}\" ")

  expect ask(edit map, "RENAME {names[2]} {towns[3]} {names[3]}") == "OK"
  expect ask(edit map, "VIEW 0,0 9,9").count("\"{names[3]}\" \"{towns[0]}\"") == 4
}

test "a name with no apostrophe, or with it elsewhere, is another street" {
  var map = Atlas()
  for i, name in ["John’s", "Johns", "Johns’", "John’’s"] {
    expect ask(edit map, "ADD {name} Ashby odd:1-1 none 0,{i};9,{i}") == "OK {i + 1}"
    expect build(edit map, "{i + 1} 0 left") == "1"
  }
}

test "a street's spelling can be corrected" {
  var map = numbered_elm_street()
  expect ask(edit map, "RENAME Elm Ashby ELM") == "OK"
  expect ask(edit map, "SHOW 1").count(`"ELM" "Ashby"`) == 3
}

test "a town's spelling is corrected by way of a spare street name" {
  var map = numbered_elm_street()
  prepare(edit map, ["SPLIT 1 40", "RENAME Elm ASHBY Elm", "ASSIGN 1 Elm ASHBY"])
  shown = ask(edit map, "SHOW 1")
  expect shown.count(`"Elm" "Ashby"`) == 4
  expect ask(edit map, "ASSIGN 2 Spare ASHBY") == "OK"
  expect ask(edit map, "RENAME Elm Ashby Spare") == "OK"
  expect ask(edit map, "RENAME Spare Ashby Elm") == "OK"
  expect ask(edit map, "SHOW 1") == shown.replace("Ashby", "ASHBY")
}

test "two streets become one, unless two houses would share an address" {
  var map = numbered_elm_street()
  expect ask(edit map, "ADD Oak Ashby odd:1-19 none 0,9;9,9") == "OK 2"
  number = each("3", "3A")
  expect build(edit map, "2 0 left {number}") == number

  reply = ask(edit map, each("RENAME Oak Ashby elm", "ASSIGN 2 elm ashby"))
  expect reply == if number == "3" { "ERR taken" } else { "OK" }
  expect ask(edit map, "SHOW 2").count(if number == "3" { `"Oak"` } else { `"Elm" "Ashby"` }) == 2
}

test "a late assignment moves each piece, and no more road than the clerk saw" {
  var map = numbered_elm_street()
  expect ask(edit map, "SPLIT 1 40") == "OK 2 3"
  expect ask(edit map, "SPLIT 3 10") == "OK 4 5"
  expect ask(edit map, "ASSIGN 3 Elm Barton") == "OK"
  expect ask(edit map, "SHOW 2").count("Ashby") == 2
  expect ask(edit map, "SHOW 3").count("Barton") == 3

  expect ask(edit map, "JOIN 4 5") == "OK 6"
  expect ask(edit map, "ASSIGN 4 Oak Barton") == "ERR joined"
}

test "a merge is refused if the street would have over 1,000 segments" {
  var map = Atlas()
  for id in 1..=999 {
    expect ask(edit map, "ADD Elm Ashby none none 0,{id};9,{id}") == "OK {id}"
  }

  expect ask(edit map, "ADD Oak Ashby none none 0,0;9,0") == "OK 1000"
  expect ask(edit map, "SPLIT 1000 4") == "OK 1001 1002"
  expect ask(edit map, "RENAME Oak Ashby Elm") == "ERR too_big"
  expect ask(edit map, "ASSIGN 1000 Elm Ashby") == "ERR too_big"
  expect ask(edit map, "ASSIGN 1001 Elm Ashby") == "OK"
  expect ask(edit map, "ASSIGN 1002 Elm Ashby") == "ERR too_big"

  // A full street can still be renamed.
  expect ask(edit map, "RENAME Elm Ashby ELM") == "OK"
  expect ask(edit map, "RENAME Elm Ashby Ash") == "OK"
}
