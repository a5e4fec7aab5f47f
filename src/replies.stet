// Carries out requests, and words the replies. Nothing here waits.
import ./atlas { Atlas, Piece }
import ./edits
import ./frontage { Listing }
import ./geometry { Point }
import ./ranges { Range }
import ./requests { Command, Query }
import ./streets { Street }

pub fn to_command(edit atlas: Atlas, command: Command) -> Text {
  match command {
    :add(segment) => "OK {edits.add(edit atlas, segment)}\n"
    :split(id, at) => {
      (first, second) = edits.split(edit atlas, id, at)
      "OK {first} {second}\n"
    }
    :reverse(id) => "OK {edits.reverse(edit atlas, id).map(piece => "{piece}").join(" ")}\n"
    :join(first, second) => "OK {edits.join(edit atlas, first, second)}\n"
    :rename(street, name) => {
      edits.rename(edit atlas, street, name)
      "OK\n"
    }
    :assign(id, street) => {
      edits.assign(edit atlas, id, street)
      "OK\n"
    }
    :place(id, place, wanted) =>
      "OK {house_text(edits.place_house(edit atlas, id, place, wanted))}\n"
  }
}

pub fn to_query(atlas: Atlas, query: Query) -> Text {
  match query {
    :propose(id, place) => "OK {house_text(edits.propose_house(atlas, id, place))}\n"
    :show(id) => {
      var reply = ""
      for piece in atlas.pieces(atlas.route(id)) {
        reply.add(segment_line(piece))
        for listing in frontage.listings(atlas, piece) { reply.add(house_line(listing)) }
      }

      reply + "OK\n"
    }
  }
}

fn segment_line(piece: Piece) -> Text {
  Piece { id, segment } = piece
  sides = "{range_text(segment.left)} {range_text(segment.right)}"
  points = segment.route.points().map(point => point_text(point)).join(";")
  "SEGMENT {id} {street_text(segment.street)} {sides} {points} {segment.route.length()}\n"
}

fn house_line(listing: Listing) -> Text { "HOUSE {house_text(listing)}\n" }

fn house_text(listing: Listing) -> Text {
  Listing { house, segment, place, point } = listing
  address = "{house.number.text()} {street_text(house.street)}"
  "{address} {segment} {place.at} {place.side.name} {point_text(point)}"
}

fn street_text(street: Street) -> Text { "\"{street.name}\" \"{street.town}\"" }

fn point_text(point: Point) -> Text { "{point.x},{point.y}" }

fn range_text(side: Range?) -> Text {
  range = side else return "none"
  "{range.scheme.name}:{range.first}-{range.last}"
}
