// Helpers for tests that run requests on an Atlas, with no server around it.
import ./atlas { Atlas }
import ./feed { Feed }
import ./replies
import ./requests

// Returns the reply, without its last line ending. As in the store, a refused edit is discarded.
// Whenever the server picks a number, PROPOSE has to have given the same reply.
pub fn ask(edit atlas: Atlas, line: Str) -> Text {
  ["PLACE", id, at, side] = line.words().list()[..] else return run(edit atlas, line)
  proposal = run(edit atlas, "PROPOSE {id} {at} {side}")
  reply = run(edit atlas, line)
  expect proposal == reply
  reply
}

// Sends the requests that a test starts from. Each has to be accepted.
pub fn prepare(edit atlas: Atlas, lines: [Str]) {
  for line in lines { expect_accepted(line, ask(edit atlas, line)) }
}

// A failure shows the request beside its refusal.
pub fn expect_accepted(request: Str, reply: Str) {
  status = reply.lines().last() else ""
  expect (request, if status.starts_with("OK") { "OK" } else { status }) == (request, "OK")
}

// Like `ask`, but the request's edit is discarded.
pub fn reply_to(atlas: Atlas, line: Str) -> Text {
  var draft = copy atlas
  ask(edit draft, line)
}

fn run(edit atlas: Atlas, line: Str) -> Text {
  var draft = copy atlas
  reply = respond(edit draft, line) catch reason { return "ERR {reason.name}" }
  draft.publish_changes(atlas)
  atlas = draft
  reply.trim_end()
}

fn respond(edit atlas: Atlas, line: Str) -> Text {
  match requests.parse(line) {
    :query(query) => {
      var reply = ""
      replies.to_query(atlas, query, text => reply.add(text))
      reply
    }
    :command(command) => replies.to_command(edit atlas, command)
    :watch(_) | :unwatch => panic("a subscription needs a connection")
  }
}

// Segment 1 runs 100 meters east, with odd numbers on its left.
pub fn elm_street() -> Atlas {
  var atlas = Atlas()
  expect ask(edit atlas, "ADD Elm Ashby odd:1-19 even:2-20 0,0;100,0") == "OK 1"
  atlas
}

pub fn elm_street_after(lines: [Str]) -> Atlas {
  var atlas = elm_street()
  prepare(edit atlas, lines)
  atlas
}

// House 3 is 10 meters along on the left, and house 14 is 70 along on the right.
pub fn numbered_elm_street() -> Atlas {
  elm_street_after(["PLACE 1 10 left 3", "PLACE 1 70 right 14"])
}

pub fn elm_street_with_a_lot() -> Atlas {
  var map = elm_street()
  expect build(edit map, "1 20 left 5A") == "5A"
  expect ask(edit map, "DEMOLISH 1 20 left 5A") == "OK"
  map
}

// A feed whose changes are all one size.
pub fn five_changes() -> Feed {
  entries = elm_street().feed.entries_of(1) else panic("the street was added")
  var feed = Feed()
  for _ in 0..5 { feed.publish(copy entries[..]) }

  feed
}

// Adds a house, and returns its number or the refusal.
pub fn build(edit atlas: Atlas, arguments: Str) -> Text {
  reply = ask(edit atlas, "PLACE {arguments}")
  (reply.strip_prefix("OK ") else return reply).cut(' ').0
}

// What SHOW says of each house, as in "7 at 1 35 left" or "lot 7 at 1 35 left".
pub fn houses_on(edit atlas: Atlas, id: Int) -> List<Text> {
  ask(edit atlas, "SHOW {id}").lines().filter_map(line => match line.words().list()[..] {
    ["HOUSE", number, .., segment, at, side, _] => some("{number} at {segment} {at} {side}")
    ["LOT", number, .., segment, at, side, _] => some("lot {number} at {segment} {at} {side}")
    else => none
  })
}

// What SHOW says of each segment, as in "1 odd:1-19 none 0,0;100,0".
pub fn pieces_of(edit atlas: Atlas, id: Int) -> List<Text> {
  segments_in(ask(edit atlas, "SHOW {id}")).map(it => "{it.id} {it.left} {it.right} {it.points}")
}

pub data SegmentLine { id: Text, left: Text, right: Text, points: Text }

pub fn segments_in(reply: Str) -> List<SegmentLine> {
  reply.lines().filter_map(line => match line.words().list()[..] {
    ["SEGMENT", id, .., left, right, points, _] => some(SegmentLine { id, left, right, points })
    else => none
  })
}
