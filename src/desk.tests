// Helpers for tests that run requests on an Atlas, with no server around it.
import ./atlas { Atlas }
import ./replies
import ./requests

// Returns the reply, without its last line ending. As in the store, a refused edit is discarded.
pub fn ask(edit atlas: Atlas, line: Str) -> Text {
  var draft = copy atlas
  reply = respond(edit draft, line) catch reason { return "ERR {reason.name}" }
  atlas = draft
  reply.trim_end()
}

fn respond(edit atlas: Atlas, line: Str) -> Text {
  match requests.parse(line) {
    :query(query) => replies.to_query(atlas, query)
    :command(command) => replies.to_command(edit atlas, command)
  }
}

// Segment 1 runs 100 meters east, with odd numbers on its left.
pub fn elm_street() -> Atlas {
  var atlas = Atlas()
  expect ask(edit atlas, "ADD Elm Ashby odd:1-19 even:2-20 0,0;100,0") == "OK 1"
  atlas
}
