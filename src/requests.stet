// Parses a line into a request. README.md lists the commands.
import ./geometry { Area, Coordinate, Point }
import ./house_numbers { HouseNumber }
import ./ranges { Number, Range, Scheme }
import ./refusal { Refusal }
import ./routes { Place, Route, Side }
import ./segments { Segment, SegmentId }
import ./streets { Name, Street }

pub type Request = query(Query) | command(Command) | watch(Area) | unwatch

pub type Query = show(SegmentId) | view(Area) | propose(SegmentId, Place)

pub type Command =
  | add(Segment)
  | erase(SegmentId)
  | split(id: SegmentId, at: Int)
  | reverse(SegmentId)
  | join(SegmentId, SegmentId)
  | rename(Street, Name)
  | assign(SegmentId, Street)
  | range(id: SegmentId, side: Side, range: Range?)
  | place(id: SegmentId, place: Place, wanted: HouseNumber?)
  | remove(id: SegmentId, place: Place, number: HouseNumber)
  | demolish(id: SegmentId, place: Place, number: HouseNumber)

pub fn parse(line: [u8]) -> Request {
  (verb, rest) = line.cut(' ')
  match verb.utf8() else fail Refusal.unknown {
    "ADD" => {
      [name, town, left, right, points] = arguments(rest)[..] else fail Refusal.bad
      :command(:add(Segment {
        street: parse_new_street(name, town),
        route: parse_route(points),
        left: parse_range(left),
        right: parse_range(right),
      }))
    }
    "ERASE" => {
      [id] = arguments(rest)[..] else fail Refusal.bad
      :command(:erase(parse_id(id)))
    }
    "SPLIT" => {
      [id, at] = arguments(rest)[..] else fail Refusal.bad
      :command(:split(parse_id(id), parse_digits(at)))
    }
    "REVERSE" => {
      [id] = arguments(rest)[..] else fail Refusal.bad
      :command(:reverse(parse_id(id)))
    }
    "JOIN" => {
      [first, second] = arguments(rest)[..] else fail Refusal.bad
      :command(:join(parse_id(first), parse_id(second)))
    }
    "RENAME" => {
      [name, town, new_name] = arguments(rest)[..] else fail Refusal.bad
      street = Street { name: parse_name(name), town: parse_name(town) }
      :command(:rename(street, parse_new_name(new_name)))
    }
    "ASSIGN" => {
      [id, name, town] = arguments(rest)[..] else fail Refusal.bad
      :command(:assign(parse_id(id), parse_new_street(name, town)))
    }
    "RANGE" => {
      [id, side, range] = arguments(rest)[..] else fail Refusal.bad
      :command(:range(parse_id(id), parse_side(side), parse_range(range)))
    }
    "PLACE" => match arguments(rest)[..] {
      [id, at, side] => :command(:place(parse_id(id), parse_place(at, side), none))
      [id, at, side, number] =>
        :command(:place(parse_id(id), parse_place(at, side), parse_house_number(number)))
      else => fail Refusal.bad
    }
    "REMOVE" => {
      [id, at, side, number] = arguments(rest)[..] else fail Refusal.bad
      :command(:remove(parse_id(id), parse_place(at, side), parse_house_number(number)))
    }
    "DEMOLISH" => {
      [id, at, side, number] = arguments(rest)[..] else fail Refusal.bad
      :command(:demolish(parse_id(id), parse_place(at, side), parse_house_number(number)))
    }
    "PROPOSE" => {
      [id, at, side] = arguments(rest)[..] else fail Refusal.bad
      :query(:propose(parse_id(id), parse_place(at, side)))
    }
    "SHOW" => {
      [id] = arguments(rest)[..] else fail Refusal.bad
      :query(:show(parse_id(id)))
    }
    "VIEW" => :query(:view(parse_area(arguments(rest))))
    "WATCH" => :watch(parse_area(arguments(rest)))
    "UNWATCH" => if arguments(rest).is_empty() { :unwatch } else { fail Refusal.bad }
    else => fail Refusal.unknown
  }
}

// Splits at spaces, apart from those between double quotes.
fn arguments(bytes: [u8]?) -> List<Str> {
  var rest = (bytes else return []).utf8() else fail Refusal.bad
  var words = List<Str>()
  loop {
    rest = rest.trim_start()
    if rest.is_empty() { return words }
    if rest.strip_prefix("\"") is some(quoted) {
      (word, after) = quoted.cut('"')
      rest = after else fail Refusal.bad
      if not (rest.is_empty() or rest.starts_with(" ")) { fail Refusal.bad }
      words.push(word)
    } else {
      (word, after) = rest.cut(' ')
      rest = after else ""
      words.push(word)
    }
  }
}

fn parse_digits(word: Str) -> Int { word.parse_digits(10) else fail Refusal.bad }

fn parse_id(word: Str) -> SegmentId { SegmentId(parse_digits(word)) }

fn parse_name(word: Str) -> Name { Name.of(word) else fail Refusal.bad }

fn parse_new_name(word: Str) -> Name {
  name = parse_name(word)
  if streets.has_blank_char(name) { fail Refusal.bad }
  name
}

fn parse_new_street(name: Str, town: Str) -> Street {
  Street { name: parse_new_name(name), town: parse_new_name(town) }
}

fn parse_number(word: Str) -> Number { Number.of(parse_digits(word)) else fail Refusal.bad }

fn parse_house_number(word: Str) -> HouseNumber { house_numbers.parse(word) else fail Refusal.bad }

fn parse_side(word: Str) -> Side { Side.from_name(word) else fail Refusal.bad }

fn parse_place(at: Str, side: Str) -> Place {
  Place { at: parse_digits(at), side: parse_side(side) }
}

// Reads "odd:1-99" or "none".
fn parse_range(word: Str) -> Range? {
  if word == "none" { return none }
  [name, ends] = word.split(':').list()[..] else fail Refusal.bad
  [from, to] = ends.split('-').list()[..] else fail Refusal.bad
  scheme = Scheme.from_name(name) else fail Refusal.bad
  (first, last) = (parse_number(from), parse_number(to))
  if not (scheme.allows(first) and scheme.allows(last)) { fail Refusal.bad }
  Range { scheme, first, last }
}

fn parse_coordinate(word: Str) -> Coordinate {
  Coordinate.of(word.to_int() else fail Refusal.bad) else fail Refusal.bad
}

// Reads "10,-20".
fn parse_point(word: Str) -> Point {
  [x, y] = word.split(',').list()[..] else fail Refusal.bad
  Point { x: parse_coordinate(x), y: parse_coordinate(y) }
}

fn parse_area(words: [Str]) -> Area {
  [corner, opposite] = words else fail Refusal.bad
  Area(parse_point(corner), parse_point(opposite))
}

// Reads "0,0;100,0;100,50".
fn parse_route(word: Str) -> Route {
  routes.through(word.split(';').list().map(point => parse_point(point))) else fail Refusal.bad
}
