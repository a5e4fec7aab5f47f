test "a bookmark holds its position until it's dropped" {
  first = Bookmarks.add(Position { seen: 1 })
  if each(false, true) {
    _second = Bookmarks.add(Position { seen: 2 })
    expect Bookmarks.all().map(it => it.seen) == [1, 2]
  }

  Bookmarks.move_to(first.id, 3)
  expect Bookmarks.all() == [Position { seen: 3 }]
}
