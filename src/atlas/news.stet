// Tells the feed what each change did to the map.
part of atlas

// The news comes from comparing the tables, so no edit can forget to tell the subscribers.
pub fn Atlas.publish_changes(edit self, before: Atlas) {
  claim identical(self, Atlas { ..old self, feed: @feed })

  var gone = List<Entry>(), news = List<Entry>()
  _ = @segments.all_changes(before.segments, (id, was, now) => {
    if now is some(segment) and was?.street == segment.street {
      news.push(:segment(Piece { id, segment }))  // Only a range has moved.
    } else if now is some(segment) {
      news.append(frontage.entries(self, Piece { id, segment }))
    } else if was is some(segment) {
      gone.push(:gone(Piece { id, segment }))
    }

    true
  })

  // A house that got a new street is listed with its segment.
  _ = @houses.all_changes(before.houses, (spot, was, now) => {
    if now is some(house) and was?.is_lot != house.is_lot {
      news.push(:house(@listing(spot, house)))  // It's new, demolished or rebuilt.
    } else if now is none and was is some(house) {
      news.push(:removed(@listing(spot, house)))
    }

    true
  })

  @feed.publish(gone + news)
}

pub fn Atlas.drop_news_through(edit self, version: Int) {
  claim identical(self, Atlas { ..old self, feed: @feed })

  @feed.drop_through(version)
}
