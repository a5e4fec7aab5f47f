// Carries out requests, and words the replies. Nothing here waits.
import ./atlas { Atlas }
import ./edits
import ./frontage { Listing }
import ./geometry { Point }
import ./ranges { Range }
import ./requests { Command, Query }
import ./segments { Segment, SegmentId }
import ./streets { Street }

pub fn to_command(edit atlas: Atlas, command: Command) -> Text {
  match command {
    :add(segment) => "OK {edits.add(edit atlas, segment)}\n"
    :place(id, place, wanted) =>
      "OK {house_text(edits.place_house(edit atlas, id, place, wanted))}\n"
  }
}

pub fn to_query(atlas: Atlas, query: Query) -> Text {
  match query {
    :propose(id, place) => "OK {house_text(edits.propose_house(atlas, id, place))}\n"
    :show(id) => {
      segment = atlas.segment(id)
      houses = frontage.listings(atlas, id, segment.route).map(listing => house_line(listing))
      "{segment_line(id, segment)}{houses.join("")}OK\n"
    }
  }
}

fn segment_line(id: SegmentId, segment: Segment) -> Text {
  sides = "{range_text(segment.left)} {range_text(segment.right)}"
  points = segment.route.points().map(point => point_text(point)).join(";")
  "SEGMENT {id} {street_text(segment.street)} {sides} {points} {segment.route.length()}\n"
}

fn house_line(listing: Listing) -> Text { "HOUSE {house_text(listing)}\n" }

fn house_text(listing: Listing) -> Text {
  Listing { house, segment, place, point } = listing
  address = "{house.number.text()} {street_text(house.street)}"
  "{address} {segment} {place.at} {place.side.name} {point_text(point)}"
}

fn street_text(street: Street) -> Text { "\"{street.name}\" \"{street.town}\"" }

fn point_text(point: Point) -> Text { "{point.x},{point.y}" }

fn range_text(side: Range?) -> Text {
  range = side else return "none"
  "{range.scheme.name}:{range.first}-{range.last}"
}
