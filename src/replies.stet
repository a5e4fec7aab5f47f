// Carries out requests, and words the replies. Nothing here waits.
import ./atlas { Atlas }
import ./edits
import ./geometry { Point }
import ./ranges { Range }
import ./requests { Command, Query }
import ./segments { Segment, SegmentId }
import ./streets { Street }

pub fn to_command(edit atlas: Atlas, command: Command) -> Text {
  match command {
    :add(segment) => "OK {edits.add(edit atlas, segment)}\n"
  }
}

pub fn to_query(atlas: Atlas, query: Query) -> Text {
  match query {
    :show(id) => "{segment_line(id, atlas.segment(id))}OK\n"
  }
}

fn segment_line(id: SegmentId, segment: Segment) -> Text {
  sides = "{range_text(segment.left)} {range_text(segment.right)}"
  points = segment.route.points().map(point => point_text(point)).join(";")
  "SEGMENT {id} {street_text(segment.street)} {sides} {points} {segment.route.length()}\n"
}

fn street_text(street: Street) -> Text { "\"{street.name}\" \"{street.town}\"" }

fn point_text(point: Point) -> Text { "{point.x},{point.y}" }

fn range_text(side: Range?) -> Text {
  range = side else return "none"
  "{range.scheme.name}:{range.first}-{range.last}"
}
