import ./desk { elm_street }

// They're all one size.
fn five_changes() -> Feed {
  entries = elm_street().feed.entries_of(1) else panic("the street was added")
  var feed = Feed()
  for _ in 0..5 { feed.publish(copy entries[..]) }

  feed
}

fn subscribers_at(versions: [Int]) -> List<Position> { versions.map(seen => Position { seen }) }

test "the oldest changes are dropped, and the rest keep their versions and sizes" {
  var feed = five_changes()
  size = feed.bytes_of(1, 1)
  feed.drop_through(2)
  expect List.filled_by(5, i => feed.entries_of(i + 1) is not none)
    == [false, false, true, true, true]
  expect feed.version == 5 and feed.bytes_of(1, 2) == 0 and feed.bytes_of(1, 5) == 3 * size
}

test "a change is stale once each subscriber has seen it, or is too far behind" {
  feed = five_changes()
  room = 2 * feed.bytes_of(1, 1)
  expect feed.last_stale([], room) == 5
  expect feed.last_stale(subscribers_at([5]), room) == 5
  expect feed.last_stale(subscribers_at([4, 2, 5]), room) == 2
  expect feed.last_stale(subscribers_at([4, 2, 5]), room - 1) == 4
  expect feed.last_stale(subscribers_at([0, 1]), room) == 5
}

test "a subscriber's next change is kept for it however large that is, unless it has missed one" {
  var feed = five_changes()
  expect feed.last_stale(subscribers_at([4]), 0) == 4
  feed.drop_through(2)
  expect feed.last_stale(subscribers_at([1]), 1 << 20) == 5
}

test "a subscriber that's waiting for its own edit isn't too far behind" {
  expect five_changes().last_stale([Position { seen: 1, is_editing: true }], 0) == 1
}
