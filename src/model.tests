// Random clerks edit a small town through the protocol, often by ids that were retired long ago.
// After each edit, the rules in NOTES.md are checked on what a client can see. The roads run along
// a grid, so this file works out the ground truth itself, with none of the server's geometry.
import random
import ./atlas { Atlas }
import ./desk { ask }
import ./geometry { Area, Point }
import ./replies

type Xy = (Int, Int)

// One meter of road. A house's real place is the meter that has the house on its left.
data Meter { from: Xy, to: Xy }

fn Meter.turned(self) -> Meter { Meter { from: @to, to: @from } }

data Road { street: Text, meters: List<Meter>, left: Text, right: Text }
data Home { number: Int, letters: Text, street: Text, road: Int, at: Int, side: Text }

fn Road.lot(self, at: Int, side: Str) -> Meter {
  if side == "left" { @meters[at] } else { @meters[at].turned() }
}

// The numbers of one side, from its start to its end.
fn Road.numbers(self, side: Str) -> List<Int> {
  (scheme, ends) = (if side == "left" { @left } else { @right }).cut(':')
  [first, last] =
    (ends else return []).split('-').list().map(word => int(word))[..] else panic("no range")
  numbers = List.filled_by((last - first).abs() + 1, i => first + i * (last - first).sign())
  numbers.filter(number => scheme == "mixed" or (scheme == "odd") == (number % 2 == 1))
}

fn int(word: Str) -> Int { word.to_int() else panic("not a number") }

fn meters_through(points: Str) -> List<Meter> {
  corners =
    points.split(';').list().map(point => (int(point.cut(',').0), int(point.cut(',').1 else "")))
  var meters = List<Meter>(), from = corners[0]
  for corner in corners {
    while from != corner {
      to = (from.0 + (corner.0 - from.0).sign(), from.1 + (corner.1 - from.1).sign())
      meters.push(Meter { from, to })
      from = to
    }
  }

  meters
}

// What a client knows of an area, from the lines that it has been sent.
data Picture { roads: Map<Int, Road> = Map(), homes: Map<(Int, Int, Text), Home> = Map() }

fn Picture.read(edit self, text: Str) {
  for line in text.lines() {
    match line.words().list()[..] {
      ["SEGMENT", id, name, town, left, right, points, _] => {
        @roads[int(id)] = Road {
          street: "{name} {town}",
          meters: meters_through(points),
          left,
          right,
        }
      }
      ["HOUSE", label, name, town, id, at, side, _] => {
        number = label.trim_chars(ascii_set_where(c => c is 'A'..='Z'))
        @homes[(int(id), int(at), side)] = Home {
          number: int(number),
          letters: label.trim_prefix(number),
          street: "{name} {town}",
          road: int(id),
          at: int(at),
          side,
        }
      }
      ["GONE", id] => {
        expect @roads.swap_remove(int(id)) is not none
        @homes.retain((_, home) => home.road != int(id))
      }
      else => expect line == "END" or line.starts_with("CHANGE ") or line.starts_with("OK ")
    }
  }
}

fn Picture.road(self, id: Int) -> Road { @roads.get(id) else panic("a house has no road") }

fn Picture.homes_by_lot(self) -> Map<Meter, Home> {
  Map.of(@homes.values(), home => (@road(home.road).lot(home.at, home.side), home))
}

fn Picture.numbers_by_lot(self) -> Map<Meter, (Int, Text)> {
  Map.of(
    @homes_by_lot().entry_list(),
    entry => (entry.key, (entry.value.number, entry.value.letters)),
  )
}

fn Picture.homes_on(self, id: Int, side: Str) -> List<Home> {
  @homes.values().filter(home => home.road == id and home.side == side).sorted_by(home => home.at)
}

fn Picture.meters(self) -> List<Meter> { @roads.values().flat_map(road => road.meters) }

// Where a lot is now, as a segment, a distance and a side.
fn Picture.find(self, lot: Meter) -> (Int, Int, Text) {
  for id, road in @roads {
    if road.meters.find(lot) is some(at) { return (id, at, "left") }
    if road.meters.find(lot.turned()) is some(at) { return (id, at, "right") }
  }

  panic("a meter of road has gone")
}

fn view(edit map: Atlas, corners: Str) -> Picture {
  var picture = Picture {}
  picture.read(ask(edit map, "VIEW {corners}"))
  picture
}

// ## The rules

fn expect_sound(picture: Picture) {
  addresses = picture.homes.map((_, home) => (home.street, home.number, home.letters))
  expect Set.of(addresses).size == addresses.size

  for id, road in picture.roads {
    for side in ["left", "right"] {
      homes = picture.homes_on(id, side)
      expect homes.all(home => home.street == road.street)
      ranks = homes.filter_map(home => road.numbers(side).find(home.number))
      expect ranks.size == homes.size and ranks.is_sorted()
    }
  }
}

fn expect_placed(before: Picture, after: Picture, lot: Meter, reply: Str) {
  (id, at, side) = before.find(lot)
  numbers = before.road(id).numbers(side)
  if before.homes_by_lot().has(lot) {
    expect reply == "ERR occupied"
    return
  }

  if numbers.is_empty() {
    expect reply == "ERR no_range"
    return
  }

  home = after.homes_by_lot().get(lot) else panic("the house isn't on its lot")
  expect after.homes.size == before.homes.size + 1
  neighbors = before.homes_on(id, side)
  from =
    neighbors.last_where(other => other.at < at).map(other => numbers.find(other.number) else -1)
  to = neighbors
    .first_where(other => other.at > at)
    .map(other => numbers.find(other.number) else -1)
  between = numbers[(from else 0)..(to else numbers.size - 1) + 1]
  expect between.has(home.number)

  // A letter is only for when each of those numbers is in use.
  is_free = between.any(
    number => before.homes.all((_, other) => other.street != home.street or other.number != number)
  )
  if is_free { expect home.letters == "" }
}

fn expect_split(before: Picture, after: Picture, meter: Meter, reply: Str) {
  expect after.has_end_before(meter)
  expect (reply == "ERR junction") == (after.roads.size == before.roads.size)
  expect after.roads.size <= before.roads.size + 1
}

fn expect_reversed(before: Picture, after: Picture, road: Road) {
  for id, piece in before.roads {
    is_due = piece.meters.any(meter => road.meters.has(meter))
    turned = piece.meters.reversed().map(meter => meter.turned())
    expect if is_due {
      after.roads.any((_, other) => other.meters == turned)
    } else {
      after.roads.has(id)
    }
  }
}

fn Picture.has_end_before(self, meter: Meter) -> Bool {
  @roads.any((_, road) => road.meters.first() == meter or road.meters.last() == meter.turned())
}

// ## The clerks

const whole_town = "-99,-99 99,99"

fn pick(edit rng: random.Rng, choices: [Str]) -> Text { choices[rng.below(choices.size)] }

fn random_street(edit rng: random.Rng) -> Text {
  pick(edit rng, ["Elm Ashby", "Elm Ashby", "Elm Ashby", "Oak Ashby", "Elm Barton"])
}

fn random_road(edit rng: random.Rng) -> Text {
  var x = 6 * rng.below(3), y = 6 * rng.below(3), points = "{x},{y}"
  for _ in 0..=rng.below(3) {
    step = 12 * rng.below(2) - 6
    if rng.below(2) == 0 { x += step } else { y += step }
    points.add(";{x},{y}")
  }

  left = pick(edit rng, ["none", "odd:1-9", "odd:11-21", "odd:21-11", "mixed:5-1"])
  right = pick(edit rng, ["none", "none", "even:2-8", "even:8-8", "odd:9-1"])
  "{random_street(edit rng)} {left} {right} {points}"
}

type Verb = add | place | split | reverse | join | rename | assign

const verbs: List<Verb> = [
  :add,
  :place,
  :place,
  :place,
  :split,
  :reverse,
  :join,
  :join,
  :rename,
  :assign,
]

type Town {
  rng: random.Rng,
  map: Atlas = Atlas(),
  picture: Picture = Picture {},
  known: Map<Int, Road> = Map(),  // every segment that there has ever been
  subscriber: Picture = Picture {},
  seen: Int = 0,
}

// Sends an edit, checks what every edit has to do, and returns the reply and the earlier picture.
fn Town.send(edit self, request: Str) -> (Text, Picture) {
  reply = ask(edit @map, request)
  before = replace(edit @picture, view(edit @map, whole_town))
  if reply.starts_with("ERR") { expect @picture == before }
  expect_sound(@picture)

  numbers = @picture.numbers_by_lot()
  expect before.numbers_by_lot().all((lot, number) => numbers.get(lot) == number)
  if not request.starts_with("PLACE") { expect numbers.size == before.homes.size }
  if not request.starts_with("ADD") { expect @picture.meters().size == before.meters().size }

  for id, road in @picture.roads { expect @known.get_or_insert(id, road).meters == road.meters }

  (reply, before)
}

// Returns whether the edit was accepted.
fn Town.edit_at_random(edit self, verb: Verb) -> Bool {
  id = 1 + @rng.below(@known.size)
  road = @known.get(id) else panic("ids count from 1")
  at = @rng.below(road.meters.size)
  side = pick(edit @rng, ["left", "right"])
  (reply, before) = @send(match verb {
    :add => "ADD {random_road(edit @rng)}"
    :place => "PLACE {id} {at} {side}"
    :split => "SPLIT {id} {at}"
    :reverse => "REVERSE {id}"
    :join => "JOIN {id} {if at % 2 == 0 { id + 1 } else { 1 + @rng.below(@known.size) }}"
    :rename => "RENAME {random_street(edit @rng)} {pick(edit @rng, ["Elm", "Oak"])}"
    :assign => "ASSIGN {id} {random_street(edit @rng)}"
  })

  is_accepted = reply.starts_with("OK")
  match verb {
    :place => expect_placed(before, @picture, road.lot(at, side), reply)
    :split => if at > 0 { expect_split(before, @picture, road.meters[at], reply) }
    :reverse => expect_reversed(before, @picture, road)
    :join => if is_accepted { expect @picture.roads.size == before.roads.size - 1 }
    :add | :rename | :assign => {}
  }

  is_accepted
}

// A subscriber that applies its news has the same picture as a fresh view, which in turn has just
// the roads and houses that reach its rectangle.
fn Town.expect_subscriber_catches_up(edit self) {
  var news = ""
  area = Area(Point { x: 2, y: -3 }, Point { x: 9, y: 8 })
  replies.write_news(@map, area, @seen, line => news.add(line))
  @subscriber.read(news)
  @seen = @map.feed.version
  expect @subscriber == view(edit @map, "2,-3 9,8")

  for id, road in @picture.roads {
    expect @subscriber.roads.has(id)
      == road.meters.any(meter => is_watched(meter.from) or is_watched(meter.to))
  }

  // The middle of a meter is rounded up.
  for lot, home in @picture.homes_by_lot() {
    expect @subscriber.homes.values().has(home) == is_watched(max(lot.from, lot.to))
  }
}

fn is_watched(point: Xy) -> Bool { 2 <= point.0 <= 9 and -3 <= point.1 <= 8 }

// Returns the kind of each edit that was accepted.
fn run_clerks(seed: u64, edits: Int) -> List<Verb> {
  var town = Town { rng: random.new(seed) }, accepted = List<Verb>()
  _ = town.send("ADD Elm Ashby odd:1-9 even:2-8 0,0;6,0;6,6")
  for _ in 0..edits {
    verb = verbs[town.rng.below(verbs.size)]
    if town.edit_at_random(verb) { accepted.push(verb) }
    if town.rng.below(3) == 0 { town.expect_subscriber_catches_up() }
  }

  accepted
}

test "the rules hold in short runs" (seed: u64) { _ = run_clerks(seed, 25) }

test "the rules hold in long runs, which have every kind of edit" {
  set_time_limit(120s)
  accepted = run_clerks(u64(each(1..=5)), 400)
  expect Verb.all.all(verb => accepted.has(verb))
}
