import ./desk { five_changes }
import ./geometry { Point }

const origin = Area(Point { x: 0, y: 0 }, Point { x: 0, y: 0 })

test "a subscription holds its position until it's dropped" {
  first = Subscription(origin, 1)
  if each(false, true) {
    _second = Subscription(origin, 2)
    expect Subscribers.all().map(it => it.seen) == [1, 2]
  }

  expect first.advance_to(3) == 1
  expect Subscribers.all() == [Position { seen: 3 }]
}

test "a subscriber counts as editing only until its edit ends" {
  subscription = Subscription(origin, 1)
  if each(false, true) {
    _editing = Subscribers.begin_edit(subscription.id)
    expect Subscribers.all() == [Position { seen: 1, is_editing: true }]
  }

  expect Subscribers.all() == [Position { seen: 1 }]
}

fn subscribers_at(versions: [Int]) -> List<Position> { versions.map(seen => Position { seen }) }

test "a change is stale once each subscriber has seen it, or is too far behind" {
  feed = five_changes()
  room = 2 * feed.bytes_of(1, 1)
  expect last_stale(feed, [], room) == 5
  expect last_stale(feed, subscribers_at([5]), room) == 5
  expect last_stale(feed, subscribers_at([4, 2, 5]), room) == 2
  expect last_stale(feed, subscribers_at([4, 2, 5]), room - 1) == 4
  expect last_stale(feed, subscribers_at([0, 1]), room) == 5
}

test "a subscriber's next change is kept for it however large that is, unless it has missed one" {
  var feed = five_changes()
  expect last_stale(feed, subscribers_at([4]), 0) == 4
  feed.drop_through(2)
  expect last_stale(feed, subscribers_at([1]), 1 << 20) == 5
}

test "a subscriber that's waiting for its own edit isn't too far behind" {
  expect last_stale(five_changes(), [Position { seen: 1, is_editing: true }], 0) == 1
}
