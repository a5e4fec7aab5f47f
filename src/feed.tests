import ./desk { elm_street }

test "the oldest changes are dropped when the feed is full" {
  entries = elm_street().feed.entries_of(1) else panic("the street was added")
  var feed = Feed()
  for _ in 0..5 { feed.publish(copy entries[..], room: 4) }

  expect List.filled_by(5, i => feed.entries_of(i + 1) is not none)
    == [false, false, true, true, true]
}
