// Random clerks edit a small town through the protocol, often by ids that were retired long ago.
// After each edit, its reply and the rules in NOTES.md are checked on what a client can see. The
// roads run along a grid, so this file works out the ground truth itself, with none of the server's
// geometry.
import random
import ./atlas { Atlas }
import ./desk { ask }
import ./geometry { Area, Point }
import ./replies

type Xy = (Int, Int)

// One meter of road. A house's real place is the meter that has the house on its left.
data Meter { from: Xy, to: Xy }

fn Meter.turned(self) -> Meter { Meter { from: @to, to: @from } }

data Road { street: Text, corners: List<Xy>, meters: List<Meter>, left: Text, right: Text }
data Home { number: Int, letters: Text, street: Text, road: Int, at: Int, side: Text, is_lot: Bool }

fn Home.label(self) -> (Int, Text) { (@number, @letters) }

fn parse_label(label: Str) -> (Int, Text) {
  number = label.trim_chars(ascii_set_where(c => c is 'A'..='Z'))
  (int(number), label.trim_prefix(number))
}

fn Road.site(self, at: Int, side: Str) -> Meter {
  if side == "left" { @meters[at] } else { @meters[at].turned() }
}

fn Road.sites(self, side: Str) -> List<Meter> {
  List.filled_by(@meters.size, at => @site(at, side))
}

// The numbers of one side, from its start to its end.
fn Road.numbers(self, side: Str) -> List<Int> {
  (scheme, ends) = @range(side).cut(':')
  [first, last] =
    (ends else return []).split('-').list().map(word => int(word))[..] else panic("no range")
  numbers = List.filled_by((last - first).abs() + 1, i => first + i * (last - first).sign())
  numbers.filter(number => scheme == "mixed" or (scheme == "odd") == (number % 2 == 1))
}

fn Road.range(self, side: Str) -> Text {
  if side == "left" { @left } else { @right }
}

fn Road.with_numbers(self, side: Str, numbers: [Int]) -> Road {
  @with_range(side, "{@range(side).cut(':').0}:{numbers[0]}-{numbers[numbers.size - 1]}")
}

fn Road.with_range(self, side: Str, range: Str) -> Road {
  if side == "left" { Road { ..self, left: range } } else { Road { ..self, right: range } }
}

fn Road.turned(self) -> Road {
  Road {
    street: @street,
    corners: @corners.reversed(),
    meters: @meters.reversed().map(meter => meter.turned()),
    left: turned_range(@right),
    right: turned_range(@left),
  }
}

fn turned_range(range: Str) -> Text {
  [scheme, first, last] =
    range.replace(":", "-").split('-').list().map(word => "{word}")[..] else return range
  "{scheme}:{last}-{first}"
}

fn Road.is_loop(self) -> Bool { @corners.first() == @corners.last() }

fn Road.shares_ground(self, meters: [Meter]) -> Bool {
  meters.any(meter => @meters.has(meter) or @meters.has(meter.turned()))
}

// Each two corners that come one after the other, with the lesser first.
fn corner_pairs(corners: [Xy]) -> List<(Xy, Xy)> {
  List.filled_by(
    corners.size - 1,
    i => (min(corners[i], corners[i + 1]), max(corners[i], corners[i + 1])),
  )
}

fn int(word: Str) -> Int { word.to_int() else panic("not a number") }

fn corners_of(points: Str) -> List<Xy> {
  points.split(';').list().map(point => (int(point.cut(',').0), int(point.cut(',').1 else "")))
}

fn points_of(corners: [Xy]) -> Text { corners.map(corner => "{corner.0},{corner.1}").join(";") }

fn meters_through(corners: [Xy]) -> List<Meter> {
  var meters = List<Meter>(), from = corners[0]
  for corner in corners {
    while from != corner {
      to = (from.0 + (corner.0 - from.0).sign(), from.1 + (corner.1 - from.1).sign())
      meters.push(Meter { from, to })
      from = to
    }
  }

  meters
}

// What a client knows of an area, from the lines that it has been sent.
data Picture { roads: Map<Int, Road> = Map(), homes: Map<(Int, Int, Text), Home> = Map() }

fn Picture.read(edit self, text: Str) {
  for line in text.lines() {
    match line.words().list()[..] {
      ["SEGMENT", id, name, town, left, right, points, _] => {
        @roads[int(id)] = Road {
          street: "{name} {town}",
          corners: corners_of(points),
          meters: meters_through(corners_of(points)),
          left,
          right,
        }
      }
      [kind, label, name, town, id, at, side, _] if kind is "HOUSE" | "LOT" => {
        (number, letters) = parse_label(label)
        @homes[(int(id), int(at), side)] = Home {
          number,
          letters,
          street: "{name} {town}",
          road: int(id),
          at: int(at),
          side,
          is_lot: kind == "LOT",
        }
      }
      ["REMOVED", id, at, side] => {
        expect @homes.swap_remove((int(id), int(at), side)) is not none
      }
      ["GONE", id] => {
        expect @roads.swap_remove(int(id)) is not none
        @homes.retain((_, home) => home.road != int(id))
      }
      else => expect line == "END" or line.starts_with("CHANGE ") or line.starts_with("OK ")
    }
  }
}

fn Picture.road(self, id: Int) -> Road { @roads.get(id) else panic("a house has no road") }

fn Picture.with_home(self, home: Home) -> Picture {
  var changed = copy self
  changed.homes[(home.road, home.at, home.side)] = home
  changed
}

fn Picture.homes_by_site(self) -> Map<Meter, Home> {
  Map.of(@homes.values(), home => (@road(home.road).site(home.at, home.side), home))
}

fn Picture.lots(self) -> Set<Meter> {
  Set.of(@homes_by_site().filter((_, home) => home.is_lot).keys())
}

fn Picture.numbers_by_site(self) -> Map<Meter, (Int, Text)> {
  Map.of(
    @homes_by_site().entry_list(),
    entry => (entry.key, (entry.value.number, entry.value.letters)),
  )
}

fn Picture.homes_on(self, id: Int, side: Str) -> List<Home> {
  @homes.values().filter(home => home.road == id and home.side == side).sorted_by(home => home.at)
}

fn Picture.homes_along(self, road: Road, side: Str) -> List<Home> {
  (id, _, stored_side) = @find(road.site(0, side))
  @homes_on(id, stored_side)
}

fn Picture.has_address(self, street: Str, label: (Int, Text)) -> Bool {
  @homes.any((_, home) => home.street == street and home.label() == label)
}

fn Picture.meters(self) -> List<Meter> { @roads.values().flat_map(road => road.meters) }

// Where a site is now, as a segment, a distance and a side.
fn Picture.find(self, site: Meter) -> (Int, Int, Text) {
  for id, road in @roads {
    if road.meters.find(site) is some(at) { return (id, at, "left") }
    if road.meters.find(site.turned()) is some(at) { return (id, at, "right") }
  }

  panic("a meter of road has gone")
}

// The segment that has this meter, turned to run the same way.
fn Picture.road_along(self, meter: Meter) -> Road {
  (id, _, side) = @find(meter)
  if side == "left" { @road(id) } else { @road(id).turned() }
}

fn Picture.has_unique_addresses(self) -> Bool {
  addresses = @homes.map((_, home) => (home.street, home.number, home.letters))
  Set.of(addresses).size == addresses.size
}

fn Picture.has_end_before(self, meter: Meter) -> Bool {
  @roads.any((_, road) => road.meters.first() == meter or road.meters.last() == meter.turned())
}

fn view(edit map: Atlas, corners: Str) -> Picture {
  var picture = Picture {}
  picture.read(ask(edit map, "VIEW {corners}"))
  picture
}

// ## Runs

// The segments of a run, in order, each turned to go the way that segment `id` does.
fn Picture.run_through(self, id: Int, side: Str) -> List<(Int, Road)> {
  road = @road(id)
  behind = @follow(id, road.turned(), if side == "left" { "right" } else { "left" })
  run = behind.reversed().map(((other, way)) => (other, way.turned()))
    + [(id, road)]
    + @follow(id, road, side)
  if counts_on(run, side) { run } else { [(id, road)] }
}

// The segments that carry on from the end of this one.
fn Picture.follow(self, id: Int, road: Road, side: Str) -> List<(Int, Road)> {
  if road.is_loop() { return [] }
  ways = @roads
    .filter((_, other) => other.street == road.street and not other.is_loop())
    .entry_list()
    .flat_map(it => [(it.key, it.value), (it.key, it.value.turned())])
  var run: List<(Int, Road)> = [(id, road)]
  loop {
    back = run[run.size - 1].1.turned()
    onward = ways
      .filter(((_, way)) => way.corners[0] == back.corners[0] and way != back)
      .filter(next => counts_on(run + [next], side))
    if onward.size != 1 or run.any(((passed, _)) => passed == onward[0].0) { break }
    run.append(onward)
  }

  copy run[1..]
}

// The ranges are of one scheme, and count up or down with no number skipped.
fn counts_on(run: [(Int, Road)], side: Str) -> Bool {
  scheme = run[0].1.range(side).cut(':').0
  numbers = numbers_of(run, side)
  ends = "{numbers[0]}-{numbers[numbers.size - 1]}"
  run.all(((_, road)) => road.range(side).cut(':').0 == scheme)
    and numbers == Road { ..run[0].1, left: "{scheme}:{ends}" }.numbers("left")
}

// A number that two segments share at their junction is given once.
fn numbers_of(run: [(Int, Road)], side: Str) -> List<Int> {
  var numbers = run.flat_map(((_, road)) => road.numbers(side))
  numbers.dedup()
  numbers
}

// The numbers of some segments from low to high, and a site's neighbors on them.
data Row { numbers: List<Int>, lower: Home?, upper: Home? }

fn Picture.row_along(self, run: [(Int, Road)], side: Str, site: Meter) -> Row {
  sites = run.flat_map(((_, road)) => road.sites(side))
  at = sites.find(site) else panic("the site is on its run")
  homes = @homes_by_site()
  behind = sites[..at].filter_map(other => copy homes.get(other))
  ahead = sites[at..].filter_map(other => copy homes.get(other))

  // With just one number, the first and last houses give the direction.
  numbers = numbers_of(run, side)
  labels = (behind + ahead).map(home => (home.letters.size, home.letters))
  counts_down = if numbers.size > 1 {
    numbers[0] > numbers[1]
  } else {
    labels.size > 1 and labels[0] > labels[labels.size - 1]
  }

  if counts_down {
    Row { numbers: numbers.reversed(), lower: ahead.first(), upper: behind.last() }
  } else {
    Row { numbers, lower: behind.last(), upper: ahead.first() }
  }
}

// The numbers that pass neither neighbor's.
fn Row.numbers_between(self) -> List<Int> {
  @numbers.filter(n => (@lower?.number else n) <= n <= (@upper?.number else n))
}

// Those that fit with no letter. 7 comes before 7A, and so not after it.
fn Row.plain_numbers_between(self) -> List<Int> {
  @numbers_between().filter(n => @lower?.number != n)
}

// ## The rules

fn expect_sound(picture: Picture) {
  expect picture.has_unique_addresses()

  for id, road in picture.roads {
    for side in ["left", "right"] {
      homes = picture.homes_on(id, side)
      expect homes.all(home => home.street == road.street)
      ranks = homes.filter_map(home => road.numbers(side).find(home.number))
      expect ranks.size == homes.size and ranks.is_sorted()
    }
  }
}

// `wanted` is the clerk's own number, or "" to let the server pick.
fn expect_placed(before: Picture, after: Picture, site: Meter, wanted: Str, reply: Str) {
  (id, at, side) = before.find(site)
  road = before.road(id)
  if before.homes.get((id, at, side)) is some(there) {
    if there.is_lot and (wanted.is_empty() or parse_label(wanted) == there.label()) {
      expect reply.starts_with("OK {there.number}{there.letters} {road.street} {id} {at} {side} ")
      expect after == before.with_home(Home { ..there, is_lot: false })
    } else {
      expect reply == "ERR occupied"
    }

    return
  }

  if road.numbers(side).is_empty() {
    expect reply == "ERR no_range"
    return
  }

  run = before.run_through(id, side)
  row = before.row_along(run, side, site)
  if not wanted.is_empty() {
    if not row.numbers_between().has(parse_label(wanted).0) {
      expect reply == "ERR unfit"
      return
    }

    if before.has_address(road.street, parse_label(wanted)) {
      expect reply == "ERR taken"
      return
    }
  }

  home = after.homes.get((id, at, side)) else panic("the house isn't on its site: {reply}")
  expect not home.is_lot and after.homes == before.with_home(home).homes
  expect row.numbers_between().has(home.number)
  if wanted.is_empty() {
    expect_picked(before, before.row_along([(id, road)], side, site), row, home)
  } else {
    expect home.label() == parse_label(wanted)
  }

  expect_ranges_moved(before, after, run, side, home)
}

fn expect_picked(before: Picture, own: Row, run: Row, home: Home) {
  is_free_on_own =
    own.plain_numbers_between().any(n => not before.has_address(home.street, (n, "")))
  if is_free_on_own {
    expect home.letters == "" and own.plain_numbers_between().has(home.number)
    return
  }

  free = run.plain_numbers_between().filter(n => not before.has_address(home.street, (n, "")))
  if free.min_by(n => (own.numbers.map(mine => (mine - n).abs()).min() else 0, n))
      is some(nearest) {
    expect home.label() == (nearest, "")
  } else {
    expect home.letters != ""
    expect home.number == (run.lower?.number else run.upper?.number else own.numbers[0])
  }
}

fn expect_ranges_moved(before: Picture, after: Picture, run: [(Int, Road)], side: Str, home: Home) {
  numbers = numbers_of(run, side)
  own = before.road(home.road).numbers(side)
  own_place = run.find_where(((id, _)) => id == home.road) else panic("it's on its own run")
  is_ahead = (home.number > own[0]) == numbers.is_sorted()

  var moved = copy before.roads
  for place, (id, road) in run {
    if own.has(home.number) or (place != own_place and (place > own_place) != is_ahead) { continue }

    // These run from the far end of the house's own range to its number.
    ends = [if is_ahead { own[0] } else { own[own.size - 1] }, home.number].sorted()
    grown = numbers.filter(n => ends[0] <= n <= ends[1])
    has_house = before.homes_along(road, side).any(other => other.number == home.number)
    kept = if id == home.road {
      grown
    } else {
      road.numbers(side).filter(n => not grown.has(n) or (n == home.number and has_house))
    }

    changed = road.with_numbers(side, if kept.is_empty() { [home.number] } else { kept })
    moved[id] = if road == before.road(id) { changed } else { changed.turned() }
  }

  expect after.roads == moved

  // Whichever ranges moved, the run has lost no number and gained none.
  expect numbers_of(run.map(((id, road)) => (id, after.road_along(road.meters[0]))), side)
    == numbers
}

fn expect_removed(before: Picture, after: Picture, site: Meter, label: Str, reply: Str) {
  place = before.find(site)
  if before.homes.get(place)?.label() != parse_label(label) {
    expect reply == "ERR no_house"
    return
  }

  var rest = copy before
  rest.homes.swap_remove(place)
  expect reply == "OK" and after == rest
}

fn expect_demolished(before: Picture, after: Picture, site: Meter, label: Str, reply: Str) {
  if before.homes.get(before.find(site)) is some(home)
      and home.label() == parse_label(label)
      and not home.is_lot {
    expect reply == "OK" and after == before.with_home(Home { ..home, is_lot: true })
  } else {
    expect reply == "ERR no_house"
  }
}

fn expect_split(before: Picture, after: Picture, meter: Meter, reply: Str) {
  (id, at, side) = before.find(meter)
  road = before.road(id)
  if before.has_end_before(meter) {
    expect reply == "ERR junction"
    return
  }

  cut = if side == "left" { at } else { at + 1 }
  ["OK", near, far] = reply.words().list()[..] else panic("the split was refused")
  expect after.find(meter).0 == int(far)

  // The pieces run as the segment did, and their ids are issued from its start.
  (head, tail) = (min(int(near), int(far)), max(int(near), int(far)))
  expect after.road(head).meters == road.meters[..cut]
  expect after.road(tail).meters == road.meters[cut..]
  expect after.roads.size == before.roads.size + 1 and after.has_end_before(meter)
}

fn expect_reversed(before: Picture, after: Picture, road: Road) {
  for id, piece in before.roads {
    is_due = road.meters.first_where(meter => piece.shares_ground([meter])) is some(first)
      and piece.meters.has(first)
    expect if is_due {
      after.roads.values().has(piece.turned())
    } else {
      after.roads.get(id) == piece
    }
  }
}

// Returns the refusal that a join has to get, or else the meters of the segment that it has to
// make.
fn foresee_join(picture: Picture, first: Road, second: Road) -> (Text, List<Meter>) {
  pairs = [
    (first.turned(), second),
    (first.turned(), second.turned()),
    (first, second),
    (first, second.turned()),
  ]
  (one, other) =
    pairs.first_where(((a, b)) => a.corners[0] == b.corners[0]) else return ("ERR apart", [])
  (id, _, side) = picture.find(one.meters[0])
  if id == picture.find(other.meters[0]).0 { return ("ERR same", []) }

  (out, ahead) = (picture.road_along(one.meters[0]), picture.road_along(other.meters[0]))
  if out.meters[0] != one.meters[0] or ahead.meters[0] != other.meters[0] {
    return ("ERR joined", [])
  }

  junction = one.corners[0]
  if picture.roads.count(
    (_, road) => road.corners.first() == junction or road.corners.last() == junction
  ) > 2 {
    return ("ERR in_use", [])
  }

  if out.street != ahead.street { return ("ERR streets", []) }
  behind = out.turned()
  if not ["left", "right"].all(each_side => carries_on(behind, ahead, each_side)) {
    return ("ERR ranges", [])
  }

  (
    "OK",
    if side == "left" { ahead.turned().meters + out.meters } else { behind.meters + ahead.meters },
  )
}

fn carries_on(behind: Road, ahead: Road, side: Str) -> Bool {
  if behind.range(side) == "none" or ahead.range(side) == "none" { return true }
  numbers = behind.numbers(side) + ahead.numbers(side)
  behind.range(side).cut(':').0 == ahead.range(side).cut(':').0
    and (numbers.is_sorted() or numbers.reversed().is_sorted())
}

fn expect_joined(before: Picture, after: Picture, first: Road, second: Road, reply: Str) {
  (verdict, meters) = foresee_join(before, first, second)
  if verdict != "OK" {
    expect reply == verdict
    return
  }

  expect after.road(int(reply.trim_prefix("OK "))).meters == meters
  expect after.roads.size == before.roads.size - 1
}

// These segments and their houses go to the street, and nothing else changes.
fn expect_moved(before: Picture, after: Picture, ids: [Int], street: Str, reply: Str) {
  var moved = copy before
  for id in ids { moved.roads[id] = Road { ..before.road(id), street } }
  for key, home in before.homes {
    if ids.has(home.road) { moved.homes[key] = Home { ..home, street } }
  }

  if moved.has_unique_addresses() {
    expect reply == "OK" and after == moved
  } else {
    expect reply == "ERR taken"
  }
}

fn expect_renamed(before: Picture, after: Picture, street: Str, name: Str, reply: Str) {
  ids = before.roads.keys().filter(id => before.road(id).street == quoted(street))
  if ids.is_empty() {
    expect reply == "ERR missing"
  } else {
    expect_moved(before, after, ids, quoted("{name} {street.cut(' ').1 else ""}"), reply)
  }
}

fn expect_assigned(before: Picture, after: Picture, road: Road, street: Str, reply: Str) {
  ids = before.roads.keys().filter(id => before.road(id).shares_ground(road.meters))
  if ids.all(id => before.road(id).meters.all(meter => road.shares_ground([meter]))) {
    expect_moved(before, after, ids, quoted(street), reply)
  } else {
    expect reply == "ERR joined"
  }
}

fn expect_erased(before: Picture, after: Picture, road: Road, reply: Str) {
  ids = before.roads.keys().filter(id => before.road(id).shares_ground(road.meters))
  if ids.any(id => before.road(id).meters.any(meter => not road.shares_ground([meter]))) {
    expect reply == "ERR joined"
  } else if before.homes.any((_, home) => ids.has(home.road)) {
    expect reply == "ERR occupied"
  } else {
    expect reply == "OK"
    expect after == Picture { ..before, roads: before.roads.filter((id, _) => not ids.has(id)) }
  }
}

fn expect_range_set(
  before: Picture,
  after: Picture,
  road: Road,
  side: Str,
  range: Str,
  reply: Str,
) {
  var ways = road.meters.map(meter => before.road_along(meter))
  ways.dedup()
  if ways.flat_map(way => way.meters) != road.meters {
    expect reply == "ERR joined"
    return
  }

  if ways.any(way => way.street != ways[0].street) {
    expect reply == "ERR streets"
    return
  }

  whole = road.with_range(side, range)
  homes = before.homes_by_site()
  numbers = road.sites(side).filter_map(site => homes.get(site)?.number)
  ranks = numbers.filter_map(number => whole.numbers(side).find(number))
  if ranks.size < numbers.size or not ranks.is_sorted() {
    expect reply == "ERR unfit"
    return
  }

  var expected = copy before
  split = split_afresh(whole, side, homes, ways)
  for way in ways {
    (id, _, stored_side) = before.find(way.meters[0])
    changed = way.with_range(side, split.road_along(way.meters[0]).range(side))
    expected.roads[id] = if stored_side == "left" { changed } else { changed.turned() }
  }

  expect reply == "OK" and after == expected
}

// Draws the road on a new map with one side's houses, and splits it into `ways` from its start.
fn split_afresh(road: Road, side: Str, homes: Map<Meter, Home>, ways: [Road]) -> Picture {
  var map = Atlas(), junction = 0
  expect ask(edit map, "ADD Elm Ashby {road.left} {road.right} {points_of(road.corners)}") == "OK 1"
  for at, site in road.sites(side) {
    home = homes.get(site) else continue
    expect ask(edit map, "PLACE 1 {at} {side} {home.number}{home.letters}").starts_with("OK")
  }

  for way in ways[..ways.size - 1] {
    junction += way.meters.size
    expect ask(edit map, "SPLIT 1 {junction}").starts_with("OK")
  }

  view(edit map, whole_town)
}

fn quoted(street: Str) -> Text { street.words().map(word => "\"{word}\"").join(" ") }

// ## The clerks

const whole_town = "-99,-99 99,99"

fn pick(edit rng: random.Rng, choices: [Str]) -> Text { choices[rng.below(choices.size)] }

fn random_street(edit rng: random.Rng) -> Text {
  pick(edit rng, ["Elm Ashby", "Elm Ashby", "Elm Ashby", "Oak Ashby", "Elm Barton"])
}

fn random_side(edit rng: random.Rng) -> Text { pick(edit rng, ["left", "right"]) }

fn random_corners(edit rng: random.Rng) -> List<Xy> {
  var x = 6 * rng.below(3), y = 6 * rng.below(3), corners: List<Xy> = [(x, y)]
  for _ in 0..=rng.below(3) {
    step = 12 * rng.below(2) - 6
    if rng.below(2) == 0 { x += step } else { y += step }
    corners.push((x, y))
  }

  corners
}

fn random_ranges(edit rng: random.Rng) -> Text {
  left = pick(edit rng, ["none", "odd:1-9", "odd:11-21", "odd:21-11", "mixed:5-1"])
  right = pick(edit rng, ["none", "none", "even:2-8", "even:8-8", "odd:9-1"])
  "{left} {right}"
}

fn random_label(edit rng: random.Rng) -> Text {
  "{1 + rng.below(11)}{pick(edit rng, ["", "", "A", "B"])}"
}

type Verb =
  | add
  | erase
  | place
  | remove
  | demolish
  | rebuild
  | split
  | reverse
  | join
  | rename
  | assign
  | range

const verbs: List<Verb> = [
  :add,
  :add,
  :erase,
  :place,
  :place,
  :place,
  :remove,
  :demolish,
  :rebuild,
  :split,
  :reverse,
  :join,
  :join,
  :rename,
  :assign,
  :range,
]

type Town {
  rng: random.Rng,
  map: Atlas = Atlas(),
  picture: Picture = Picture {},
  known: Map<Int, Road> = Map(),    // every segment that there has ever been
  lost: Set<(Int, Meter)> = Set(),  // the meters of those that have been erased
  subscriber: Picture = Picture {},
  seen: Int = 0,
}

// Sends an edit, checks what every edit has to do, and returns the reply and the earlier picture.
fn Town.send(edit self, request: Str) -> (Text, Picture) {
  reply = ask(edit @map, request)
  before = replace(edit @picture, view(edit @map, whole_town))
  if reply.starts_with("ERR") { expect @picture == before }
  expect_sound(@picture)

  // `expect_removed` checks what's left after a removal.
  if not request.starts_with("REMOVE") {
    numbers = @picture.numbers_by_site()
    expect before.numbers_by_site().all((site, number) => numbers.get(site) == number)
    if not request.starts_with("PLACE") { expect numbers.size == before.homes.size }
  }

  if request.cut(' ').0 is not "PLACE" | "REMOVE" | "DEMOLISH" {
    expect @picture.lots() == before.lots()
  }

  if request.cut(' ').0 is not "ADD" | "ERASE" {
    expect @picture.meters().size == before.meters().size
  }

  for id, road in @picture.roads { expect @known.get_or_insert(id, road).meters == road.meters }

  (reply, before)
}

fn Town.known_road(self, id: Int) -> Road { @known.get(id) else panic("ids count from 1") }

fn Town.has_lost(self, id: Int, meter: Meter) -> Bool {
  @lost.has((id, meter)) or @lost.has((id, meter.turned()))
}

fn Town.has_lost_any(self, id: Int) -> Bool {
  @known_road(id).meters.any(meter => @has_lost(id, meter))
}

// Sends an edit by an id, and returns its reply. That has to be `missing` if the edit needs road
// that the id has lost. Otherwise `expect_outcome` is given the pictures before and after, and the
// reply.
fn Town.try_edit(
  edit self,
  request: Str,
  is_lost: Bool,
  expect_outcome: fn(Picture, Picture, Str),
) -> Text {
  (reply, before) = @send(request)
  if is_lost { expect reply == "ERR missing" } else { expect_outcome(before, @picture, reply) }
  reply
}

// SHOW lists the segments that have what's left of an id's road.
fn Town.expect_shown(edit self, id: Int, road: Road) {
  left = road.meters.filter(meter => not @has_lost(id, meter))
  reply = ask(edit @map, "SHOW {id}")
  if left.is_empty() {
    expect reply == "ERR missing"
    return
  }

  var shown = Picture {}
  shown.read(reply.trim_suffix("OK"))
  expect shown.roads.keys() == Set.of(left.map(meter => @picture.find(meter).0)).keys()
}

// Usually one whose end meets this road's, since most joins would otherwise be refused as apart.
fn Town.pick_partner(edit self, road: Road) -> Int {
  ends = [road.corners[0], road.turned().corners[0]]
  meeting = @known.filter_map(
    (id, other) => if other != road
        and (ends.has(other.corners[0]) or ends.has(other.turned().corners[0])) {
      some(id)
    } else {
      none
    }
  )
  if meeting.is_empty() or @rng.below(8) == 0 { return 1 + @rng.below(@known.size) }
  meeting[@rng.below(meeting.size)]
}

// A place on this road and a number. They're usually a house's, if the road has any.
fn Town.pick_house(edit self, road: Road) -> (Int, Text, Text) {
  side = random_side(edit @rng)
  homes = @picture.homes_by_site()
  built = List.filled_by(road.meters.size, at => at).filter(at => homes.has(road.site(at, side)))
  if built.is_empty() {
    return (@rng.below(road.meters.size), side, random_label(edit @rng))
  }

  at = built[@rng.below(built.size)]
  home = homes.get(road.site(at, side)) else panic("it's built on")
  label = if @rng.below(4) == 0 { random_label(edit @rng) } else { "{home.number}{home.letters}" }
  (at, side, label)
}

// Usually one that has all of its road. Few roads have a lot, so a rebuilding looks for one that
// does.
fn Town.pick_id(edit self, verb: Verb) -> Int {
  lots = if verb is :rebuild { @picture.lots().keys() } else { [] }
  ids = @known
    .filter((id, road) => not @has_lost_any(id) and (lots.is_empty() or road.shares_ground(lots)))
    .keys()
  if ids.is_empty() or @rng.below(6) == 0 { return 1 + @rng.below(@known.size) }
  ids[@rng.below(ids.size)]
}

// ## Random edits

// This returns the reply, and so does each edit below.
fn Town.edit_at_random(edit self, verb: Verb) -> Text {
  id = @pick_id(verb)
  road = @known_road(id)
  at = @rng.below(road.meters.size)
  @expect_shown(id, road)
  match verb {
    :add => @add(road)
    :erase => @erase(id, road)
    :place => @build(id, road, at)
    :remove => @take_down("REMOVE", id, road, expect_removed)
    :demolish => @take_down("DEMOLISH", id, road, expect_demolished)
    :rebuild => @rebuild(id, road)
    :split => @split(id, road, at)
    :reverse => @reverse(id, road)
    :join => @join(id, road)
    :rename => @rename()
    :assign => @assign(id, road)
    :range => @set_range(id, road)
  }
}

// Draws a road on the grid, a short one from where a segment once ended, or part of that segment
// again.
fn Town.add(edit self, near: Road) -> Text {
  (x, y) = near.corners[0]
  corners: List<Xy> = match @rng.below(4) {
    0 => [(x, y), if @rng.below(2) == 0 { (x + 2, y) } else { (x, y + 2) }]
    1 => copy near.corners[..2]
    else => random_corners(edit @rng)
  }

  pairs = corner_pairs(corners)
  is_drawn = Set.of(pairs).size < pairs.size or pairs.any(pair => @has_any_left_of(pair))

  // The server takes a road that partly overlaps another, but this picture couldn't tell the two
  // apart.
  meters = meters_through(corners)
  if not is_drawn and @picture.roads.any((_, road) => road.shares_ground(meters)) { return "" }

  points = points_of(corners)
  (reply, _) = @send("ADD {random_street(edit @rng)} {random_ranges(edit @rng)} {points}")
  if is_drawn {
    expect reply == "ERR drawn"
  } else {
    expect @picture.road(int(reply.trim_prefix("OK "))).corners == corners
  }

  reply
}

// Whether any segment has ever had this pair of corners, and hasn't lost all of its road there.
fn Town.has_any_left_of(self, pair: (Xy, Xy)) -> Bool {
  meters = meters_through([pair.0, pair.1])
  @known.any(
    (id, road) => corner_pairs(road.corners).has(pair)
      and meters.any(meter => not @has_lost(id, meter))
  )
}

fn Town.erase(edit self, id: Int, road: Road) -> Text {
  outcome = @try_edit("ERASE {id}", @has_lost_any(id), (before, after, reply) => {
    expect_erased(before, after, road, reply)
  })

  if outcome != "OK" { return outcome }
  for other, way in @known {
    @lost.extend(
      way.meters.filter(meter => road.shares_ground([meter])).map(meter => (other, meter))
    )
  }

  outcome
}

fn Town.build(edit self, id: Int, road: Road, at: Int) -> Text {
  side = random_side(edit @rng)
  wanted = if @rng.below(3) == 0 { random_label(edit @rng) } else { "" }
  @place(id, road, at, side, wanted)
}

// A PLACE where there's likely to be a lot. It only counts as accepted if there was one.
fn Town.rebuild(edit self, id: Int, road: Road) -> Text {
  (at, side, label) = @pick_house(road)
  wanted = if @rng.below(2) == 0 { label } else { "" }
  lots = @picture.lots()
  reply = @place(id, road, at, side, wanted)
  if @picture.lots() == lots and reply.starts_with("OK") { "no lot" } else { reply }
}

fn Town.place(edit self, id: Int, road: Road, at: Int, side: Str, wanted: Str) -> Text {
  request = "PLACE {id} {at} {side} {wanted}"
  @try_edit(request, @has_lost(id, road.meters[at]), (before, after, reply) => {
    expect_placed(before, after, road.site(at, side), wanted, reply)
  })
}

fn Town.take_down(
  edit self,
  verb: Str,
  id: Int,
  road: Road,
  expect_outcome: fn(Picture, Picture, Meter, Str, Str),
) -> Text {
  (at, side, label) = @pick_house(road)
  request = "{verb} {id} {at} {side} {label}"
  @try_edit(request, @has_lost(id, road.meters[at]), (before, after, reply) => {
    expect_outcome(before, after, road.site(at, side), label, reply)
  })
}

fn Town.split(edit self, id: Int, road: Road, at: Int) -> Text {
  meter = road.meters[at]
  @try_edit("SPLIT {id} {at}", @has_lost(id, meter), (before, after, reply) => {
    if at == 0 { expect reply == "ERR off_end" } else { expect_split(before, after, meter, reply) }
  })
}

fn Town.reverse(edit self, id: Int, road: Road) -> Text {
  outcome = @try_edit("REVERSE {id}", @has_lost_any(id), (before, after, _) => {
    expect_reversed(before, after, road)
  })

  expect ask(edit @map, "REVERSE {id}") == outcome
  outcome
}

fn Town.join(edit self, id: Int, road: Road) -> Text {
  partner = @pick_partner(road)
  partner_road = @known_road(partner)
  is_lost = @has_lost_any(id) or @has_lost_any(partner)
  @try_edit("JOIN {id} {partner}", is_lost, (before, after, reply) => {
    expect_joined(before, after, road, partner_road, reply)
  })
}

fn Town.rename(edit self) -> Text {
  (street, name) = (random_street(edit @rng), pick(edit @rng, ["Elm", "Oak"]))
  (reply, before) = @send("RENAME {street} {name}")
  expect_renamed(before, @picture, street, name, reply)
  reply
}

fn Town.assign(edit self, id: Int, road: Road) -> Text {
  street = random_street(edit @rng)
  @try_edit("ASSIGN {id} {street}", @has_lost_any(id), (before, after, reply) => {
    expect_assigned(before, after, road, street, reply)
  })
}

fn Town.set_range(edit self, id: Int, road: Road) -> Text {
  side = random_side(edit @rng)
  range = pick(edit @rng, [
    "none", "odd:1-21", "odd:21-1", "odd:5-5", "even:2-12", "mixed:1-21", "mixed:11-1",
  ])
  @try_edit("RANGE {id} {side} {range}", @has_lost_any(id), (before, after, reply) => {
    expect_range_set(before, after, road, side, range, reply)
  })
}

// ## The tests

// A subscriber that applies its news has the same picture as a fresh view, which in turn has just
// the roads and houses that reach its rectangle.
fn Town.expect_subscriber_catches_up(edit self) {
  var news = ""
  area = Area(Point { x: 2, y: -3 }, Point { x: 9, y: 8 })
  replies.write_news(@map, area, @seen, line => news.add(line))
  @subscriber.read(news)
  @seen = @map.feed.version
  expect @subscriber == view(edit @map, "2,-3 9,8")

  for id, road in @picture.roads {
    expect @subscriber.roads.has(id)
      == road.meters.any(meter => is_watched(meter.from) or is_watched(meter.to))
  }

  // The middle of a meter is rounded up.
  for site, home in @picture.homes_by_site() {
    expect @subscriber.homes.values().has(home) == is_watched(max(site.from, site.to))
  }
}

fn is_watched(point: Xy) -> Bool { 2 <= point.0 <= 9 and -3 <= point.1 <= 8 }

// Returns how the edits ended, as in "join OK" and "join ERR same".
fn run_clerks(seed: u64, edits: Int) -> Set<Text> {
  var town = Town { rng: random.new(seed) }, outcomes = Set<Text>()
  expect town.send("ADD Elm Ashby odd:1-9 even:2-8 0,0;6,0;6,6").0 == "OK 1"
  for _ in 0..edits {
    verb = verbs[town.rng.below(verbs.size)]
    reply = town.edit_at_random(verb)
    outcomes.add("{verb.name} {if reply.starts_with("OK") { "OK" } else { reply[..] }}")
    if town.rng.below(3) == 0 { town.expect_subscriber_catches_up() }
  }

  outcomes
}

test "the rules hold in short runs" (seed: u64) { _ = run_clerks(seed, 40) }

test "the rules hold in long runs, which have every kind of edit and refusal" {
  set_time_limit(120s)
  var outcomes = Set<Text>()
  for seed in 1..=16 {
    run = run_clerks(u64(seed), 640)
    expect Verb.all.filter(verb => not run.has("{verb.name} OK")) == []
    outcomes.add_all(run)
  }

  expect Verb.all.filter(verb => not outcomes.has("{verb.name} ERR missing")) == [:add]
  for reason in ["apart", "same", "joined", "in_use", "streets", "ranges"] {
    expect outcomes.has("join ERR {reason}")
  }

  for outcome in [
    "add ERR drawn",
    "erase ERR joined",
    "erase ERR occupied",
    "split ERR junction",
    "rename ERR taken",
    "assign ERR taken",
    "assign ERR joined",
    "place ERR unfit",
    "place ERR taken",
    "remove ERR no_house",
    "demolish ERR no_house",
    "rebuild ERR occupied",
    "range ERR joined",
    "range ERR streets",
    "range ERR unfit",
  ] {
    expect outcomes.has(outcome)
  }
}

// Draws a street round a block, or part of the way. Each segment points either way, and its numbers
// mostly carry on from the last one's, but may share one, skip one, turn back or change scheme.
fn Town.draw_block(edit self) {
  corners = ["0,0", "4,0", "8,0", "8,4", "4,4", "0,4", "0,0"]
  var last = 1 + 2 * @rng.below(3), step = 2
  for i in 0..2 + @rng.below(5) {
    if @rng.below(5) == 0 { step = -step }
    first = max(last + step * [0, 0, 0, 1, 1, 1, 1, 2][@rng.below(8)], 1)
    last = max(first + step * @rng.below(3), 1)
    range = "{if @rng.below(12) == 0 { "mixed" } else { "odd" }}:{first}-{last}"
    drawn = if @rng.below(2) == 0 {
      "{range} none {corners[i]};{corners[i + 1]}"
    } else {
      "none {turned_range(range)} {corners[i + 1]};{corners[i]}"
    }

    expect @send("ADD Elm Ashby {drawn}").0.starts_with("OK")
  }

  // A side road, which may be a branch of the street, and may use up its numbers.
  expect @send("ADD {random_street(edit @rng)} odd:1-9 odd:9-1 4,0;4,-4").0.starts_with("OK")

  // It may also have a spur, a road across the block and a loop, whose numbers often carry on.
  for points in ["12,4;8,4", "4,0;4,4", "8,0;10,0;10,-2;8,-2;8,0"] {
    if @rng.below(2) == 0 { continue }
    ranges = List.filled_by(2, _ => "odd:{1 + 2 * @rng.below(6)}-{1 + 2 * @rng.below(6)}")
    expect @send("ADD Elm Ashby {ranges.join(" ")} {points}").0.starts_with("OK")
  }
}

// The town above seldom has a long run, a fork, a ring or numbers that turn back.
test "the rules hold as a street of many segments fills up" (seed: u64) {
  set_time_limit(120s)
  var town = Town { rng: random.new(seed) }
  town.draw_block()
  for _ in 0..50 {
    _ = town.edit_at_random(match town.rng.below(15) {
      0 => :split
      1 => :reverse
      2 => :remove
      3 => :demolish
      4 => :range
      else => :place
    })
  }

  town.expect_subscriber_catches_up()
}
