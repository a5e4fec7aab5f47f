import ./desk { five_changes }

test "the oldest changes are dropped, and the rest keep their versions and sizes" {
  var feed = five_changes()
  size = feed.bytes_of(1, 1)
  feed.drop_through(2)
  expect List.filled_by(5, i => feed.entries_of(i + 1) is not none)
    == [false, false, true, true, true]
  expect feed.version == 5 and feed.bytes_of(1, 2) == 0 and feed.bytes_of(1, 5) == 3 * size
}
