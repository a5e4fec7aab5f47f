// Helpers for tests that run requests on an Atlas, with no server around it.
import ./atlas { Atlas }
import ./replies
import ./requests

// Returns the reply, without its last line ending. As in the store, a refused edit is discarded.
// Whenever the server picks a number, PROPOSE has to have given the same reply.
pub fn ask(edit atlas: Atlas, line: Str) -> Text {
  ["PLACE", id, at, side] = line.words().list()[..] else return run(edit atlas, line)
  proposal = run(edit atlas, "PROPOSE {id} {at} {side}")
  reply = run(edit atlas, line)
  expect proposal == reply
  reply
}

fn run(edit atlas: Atlas, line: Str) -> Text {
  var draft = copy atlas
  reply = respond(edit draft, line) catch reason { return "ERR {reason.name}" }
  draft.publish_changes(atlas)
  atlas = draft
  reply.trim_end()
}

fn respond(edit atlas: Atlas, line: Str) -> Text {
  match requests.parse(line) {
    :query(query) => {
      var reply = ""
      replies.to_query(atlas, query, text => reply.add(text))
      reply
    }
    :command(command) => replies.to_command(edit atlas, command)
    :watch(_) | :unwatch => panic("a subscription needs a connection")
  }
}

// Segment 1 runs 100 meters east, with odd numbers on its left.
pub fn elm_street() -> Atlas {
  var atlas = Atlas()
  expect ask(edit atlas, "ADD Elm Ashby odd:1-19 even:2-20 0,0;100,0") == "OK 1"
  atlas
}

// Adds a house, and returns its number or the refusal.
pub fn build(edit atlas: Atlas, arguments: Str) -> Text {
  reply = ask(edit atlas, "PLACE {arguments}")
  (reply.strip_prefix("OK ") else return reply).cut(' ').0
}

// What SHOW says of each house, as in "7 at 1 35 left" or "lot 7 at 1 35 left".
pub fn houses_on(edit atlas: Atlas, id: Int) -> List<Text> {
  ask(edit atlas, "SHOW {id}").lines().filter_map(line => match line.words().list()[..] {
    ["HOUSE", number, .., segment, at, side, _] => some("{number} at {segment} {at} {side}")
    ["LOT", number, .., segment, at, side, _] => some("lot {number} at {segment} {at} {side}")
    else => none
  })
}

// What SHOW says of each segment, as in "1 odd:1-19 none 0,0;100,0".
pub fn pieces_of(edit atlas: Atlas, id: Int) -> List<Text> {
  ask(edit atlas, "SHOW {id}").lines().filter_map(line => match line.words().list()[..] {
    ["SEGMENT", piece, .., left, right, points, _] => some("{piece} {left} {right} {points}")
    else => none
  })
}
