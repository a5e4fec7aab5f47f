// Carries out requests, and words the replies. Nothing here uses a port, so it's tested with no
// fakes.
import ./atlas { Atlas, Piece }
import ./feed { Entry }
import ./frontage { Listing }
import ./geometry { Area, Point }
import ./house_edits
import ./name_edits
import ./range_edits
import ./ranges { Range }
import ./requests { Command, Query }
import ./segment_edits
import ./streets { Street }

pub fn to_command(edit atlas: Atlas, command: Command) -> Text {
  // Only REMOVE takes a house away, and just the one that it names.
  claim if command is :remove(id, place, number) {
    if succeeds { house_edits.has_removed(old atlas, atlas, id, place, number) }
  } else {
    atlas.keeps_numbers_of(old atlas)
  }

  claim if succeeds and (old atlas).is_sound() {
    atlas.is_sound() and atlas.keeps_ids_of(old atlas) and atlas.revives_no_id_of(old atlas)
  }

  // Only ERASE takes road away, and only road that its id had.
  claim if succeeds {
    if command is :erase(id) {
      segment_edits.has_erased(old atlas, atlas, id)
    } else {
      atlas.keeps_roads_of(old atlas)
    }
  }

  match command {
    :add(segment) => "OK {segment_edits.add(edit atlas, segment)}\n"
    :erase(id) => {
      segment_edits.erase(edit atlas, id)
      "OK\n"
    }
    :split(id, at) => {
      (first, second) = segment_edits.split(edit atlas, id, at)
      "OK {first} {second}\n"
    }
    :reverse(id) => "OK {segment_edits.reverse(edit atlas, id).map(piece => "{piece}").join(" ")}\n"
    :join(first, second) => "OK {segment_edits.join(edit atlas, first, second)}\n"
    :rename(street, name) => {
      name_edits.rename(edit atlas, street, name)
      "OK\n"
    }
    :assign(id, street) => {
      name_edits.assign(edit atlas, id, street)
      "OK\n"
    }
    :range(id, side, range) => {
      range_edits.set_range(edit atlas, id, side, range)
      "OK\n"
    }
    :place(id, place, wanted) =>
      "OK {house_text(house_edits.place_house(edit atlas, id, place, wanted))}\n"
    :remove(id, place, number) => {
      house_edits.remove_house(edit atlas, id, place, number)
      "OK\n"
    }
    :demolish(id, place, number) => {
      house_edits.demolish(edit atlas, id, place, number)
      "OK\n"
    }
  }
}

// A reply may be as large as the map, so it's passed to `write` a line at a time. A refusal comes
// before any line.
pub fn to_query<E>(atlas: Atlas, query: Query, write: fn(Str) fails E) {
  match query {
    :propose(id, place) => write("OK {house_text(house_edits.propose_house(atlas, id, place))}\n")
    :show(id) => {
      for piece in atlas.pieces(id) {
        for entry in frontage.entries(atlas, piece) { write(entry_line(entry)) }
      }

      write("OK\n")
    }
    :view(area) => {
      write_area(atlas, area, write)
      write("OK {atlas.feed.version}\n")
    }
  }
}

// Writes the changes since version `seen` that touch the area. If the feed no longer has them all,
// it writes the whole area afresh.
pub fn write_news<E>(atlas: Atlas, area: Area, seen: Int, write: fn(Str) fails E) {
  for version in seen + 1..=atlas.feed.version {
    entries = atlas.feed.entries_of(version) else {
      write("RESET {atlas.feed.version}\n")
      write_area(atlas, area, write)
      return write("END\n")
    }

    if not entries.any(entry => entry.touches(area)) { continue }
    write("CHANGE {version}\n")
    write_touching(entries, area, write)
    write("END\n")
  }
}

fn write_area<E>(atlas: Atlas, area: Area, write: fn(Str) fails E) {
  atlas.visit_area(area, piece => write_touching(frontage.entries(atlas, piece), area, write))
}

fn write_touching<E>(entries: [Entry], area: Area, write: fn(Str) fails E) {
  for entry in entries {
    if entry.touches(area) { write(entry_line(entry)) }
  }
}

fn entry_line(entry: Entry) -> Text {
  match entry {
    :gone(piece) => "GONE {piece.id}\n"
    :segment(piece) => segment_line(piece)
    :house(listing) if listing.house.is_lot => "LOT {house_text(listing)}\n"
    :house(listing) => "HOUSE {house_text(listing)}\n"
    :removed(listing) => "REMOVED {place_text(listing)}\n"
  }
}

fn segment_line(piece: Piece) -> Text {
  Piece { id, segment } = piece
  sides = "{range_text(segment.left)} {range_text(segment.right)}"
  points = segment.route.points().map(point => point_text(point)).join(";")
  "SEGMENT {id} {street_text(segment.street)} {sides} {points} {segment.route.length()}\n"
}

fn house_text(listing: Listing) -> Text {
  Listing { house, point, .. } = listing
  address = "{house.number.text()} {street_text(house.street)}"
  "{address} {place_text(listing)} {point_text(point)}"
}

fn place_text(listing: Listing) -> Text {
  "{listing.segment} {listing.place.at} {listing.place.side.name}"
}

fn street_text(street: Street) -> Text { "\"{street.name}\" \"{street.town}\"" }

fn point_text(point: Point) -> Text { "{point.x},{point.y}" }

fn range_text(side: Range?) -> Text {
  range = side else return "none"
  "{range.scheme.name}:{range.first}-{range.last}"
}
