import random
import ./desk {
  ask, build, elm_street, elm_street_after, elm_street_with_a_lot, houses_on, pieces_of, prepare,
}

// ## Placing

test "a proposal saves nothing, and is the house that would be placed" {
  var map = elm_street()
  house = `OK 7 "Elm" "Ashby" 1 35 left 36,0`
  expect ask(edit map, "PROPOSE 1 35 left") == house
  expect houses_on(edit map, 1).is_empty()
  expect ask(edit map, "PLACE 1 35 left") == house
  expect houses_on(edit map, 1) == ["7 at 1 35 left"]
}

test "houses fill the numbers between their neighbors, and then take letters" {
  var map = elm_street()
  expect build(edit map, "1 10 left 3") == "3"
  expect build(edit map, "1 30 left 7") == "7"
  expect build(edit map, "1 15 left") == "5"
  expect build(edit map, "1 25 left") == "5A"
  expect build(edit map, "1 20 left") == "5B"
  expect build(edit map, "1 20 right") == "6"
}

test "neighbors are found round bends, on lines that run either way" {
  var map = Atlas()
  expect ask(edit map, "ADD Elm Ashby odd:19-1 none 10,0;0,0;0,10;-10,10") == "OK 1"
  prepare(edit map, [
    "PLACE 1 2 left 17", "PLACE 1 4 left 13", "PLACE 1 25 left 9", "PLACE 1 27 left 3",
  ])
  expect build(edit map, "1 15 left") == "11"
  expect houses_on(edit map, 1)
    == ["17 at 1 2 left", "13 at 1 4 left", "11 at 1 15 left", "9 at 1 25 left", "3 at 1 27 left"]
}

test "a house is refused where it can't stand, or with a number that doesn't fit" {
  var map = elm_street()
  expect ask(edit map, "ADD Oak Ashby none even:2-8 0,9;9,9") == "OK 2"
  expect build(edit map, "1 50 left 9") == "9"
  expect build(edit map, "1 50 left") == "ERR occupied"
  expect build(edit map, "1 100 left") == "ERR off_end"
  expect build(edit map, "1 9223372036854775807 left") == "ERR off_end"
  expect build(edit map, "2 0 left") == "ERR no_range"
  expect build(edit map, "3 0 left") == "ERR missing"
  expect build(edit map, "1 60 left {each(7, 10, 21)}") == "ERR unfit"
  expect build(edit map, "1 60 left 9") == "ERR taken"
  expect build(edit map, "1 60 left 9c") == "9C"
}

test "an address is used once in a street, even where two ranges overlap" {
  var map = elm_street()
  expect ask(edit map, "ADD elm ASHBY odd:7-7 none 0,9;9,9") == "OK 2"
  expect ask(edit map, "ADD Elm Barton odd:7-7 none 0,19;9,19") == "OK 3"
  expect build(edit map, "1 35 left") == "7"
  expect build(edit map, "2 0 left 7") == "ERR taken"
  expect build(edit map, "2 0 left") == "7A"
  expect build(edit map, "3 0 left") == "7"
}

// Each number has one digit here, so the texts sort as the addresses do.
fn labels_of(numbers: [Int]) -> List<Text> {
  numbers.flat_map(number => ["", "A", "B", "C", "D"].map(letter => "{number}{letter}"))
}

fn fits_at(row: [Text], i: Int, label: Str) -> Bool {
  row[..i].all(other => other < label) and row[i..].all(other => other > label)
}

// The proofs of order leave letters out, so this tries every gap in a row of lettered houses.
test "a new house keeps its side in order, letters and all, if any number would" (seed: u64) {
  var rng = random.new(seed), map = Atlas()
  numbers = List.filled_by(1 + rng.below(3), i => 5 + 2 * i)
  (counts_down, is_reversed) = (rng.below(2) == 0, rng.below(2) == 0)
  (low, high) = (numbers[0], numbers[numbers.size - 1])
  range = if counts_down { "odd:{high}-{low}" } else { "odd:{low}-{high}" }
  expect ask(edit map, "ADD Elm Ashby {range} none 0,0;100,0") == "OK 1"

  // The houses stand on every other meter, from the end that has the low numbers.
  meters = List.filled_by(100, i => if counts_down { 99 - i } else { i })
  row = labels_of(numbers).filter(_ => rng.below(2) == 0)
  for i, label in row {
    expect build(edit map, "1 {meters[2 * i + 1]} left {label}") == label
  }

  if is_reversed { expect ask(edit map, "REVERSE 1") == "OK 2" }

  for i in 0..=row.size {
    offer = ask(edit map, "PROPOSE 1 {meters[2 * i]} left")
    if labels_of(numbers).any(label => fits_at(row, i, label)) {
      // One house doesn't show which way a range of one number runs.
      expect fits_at(row, i, offer.words().list()[1]) or (low == high and row.size == 1)
    }
  }
}

// ## Removing and demolishing

test "a removed house's place and address are free, and no range or other house changes" {
  var map = elm_street_after(["PLACE 1 10 left 5", "PLACE 1 20 left 5A", "PLACE 1 10 right 4"])
  expect ask(edit map, "REMOVE 1 10 left 5") == "OK"
  expect houses_on(edit map, 1) == ["5A at 1 20 left", "4 at 1 10 right"]
  expect pieces_of(edit map, 1) == ["1 odd:1-19 even:2-20 0,0;100,0"]
  (at, number) = each((10, "3"), (15, "5"))
  expect build(edit map, "1 {at} left {number}") == number
}

test "a removal or a demolition is refused unless that very number is at that place" {
  var map = elm_street()
  verb = each("REMOVE", "DEMOLISH")
  expect ask(edit map, "ADD Oak Ashby none none 0,9;9,9") == "OK 2"
  expect build(edit map, "1 20 left 5A") == "5A"
  for house in ["1 20 left 5", "1 20 left 5B", "1 21 left 5A", "1 20 right 5A", "2 0 left 5A"] {
    expect ask(edit map, "{verb} {house}") == "ERR no_house"
  }

  expect ask(edit map, "{verb} 1 100 left 5A") == "ERR off_end"
  expect ask(edit map, "{verb} 3 20 left 5A") == "ERR missing"
  expect ask(edit map, "{verb} 1 20 left 5a") == "OK"
  expect ask(edit map, "{verb} 1 20 left 5a") == "ERR no_house"
}

test "a lot is a neighbor, and keeps its address from other houses until it's removed" {
  var map = elm_street_with_a_lot()
  expect ask(edit map, "ADD Oak Ashby odd:1-9 none 0,9;9,9") == "OK 2"
  expect build(edit map, "2 0 left 5A") == "5A"
  is_removed = each(false, true)
  if is_removed { expect ask(edit map, "REMOVE 1 20 left 5A") == "OK" }

  (request, refusal) = each(
    ("PLACE 1 10 left 7", "ERR unfit"),
    ("PLACE 1 10 left 5A", "ERR taken"),
    ("RENAME Oak Ashby Elm", "ERR taken"),
    ("ASSIGN 1 Oak Ashby", "ERR taken"),
  )
  expect ask(edit map, request).starts_with(if is_removed { "OK" } else { refusal })
}

test "a lot follows its road, and stays a lot" {
  var map = elm_street_with_a_lot()
  prepare(edit map, [
    "SPLIT 1 40",
    "REVERSE 2",
    "JOIN 4 3",
    "RENAME Elm Ashby Oak",
    "ASSIGN 1 Oak Barton",
  ])
  expect ask(edit map, "VIEW 21,0 21,0").lines()[1] == `LOT 5A "Oak" "Barton" 5 79 right 21,0`
}

test "a house is rebuilt with its lot's number and no other, even where a plain one is free" {
  var map = elm_street_with_a_lot()
  expect build(edit map, "1 20 left {each("5", "5B", "7", "8")}") == "ERR occupied"
  expect houses_on(edit map, 1) == ["lot 5A at 1 20 left"]
  expect build(edit map, each("1 20 left", "1 20 left 5a")) == "5A"
  expect houses_on(edit map, 1) == ["5A at 1 20 left"]
  expect build(edit map, each("1 20 left", "1 20 left 5A")) == "ERR occupied"
}
