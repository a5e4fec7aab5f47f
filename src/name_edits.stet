// RENAME and ASSIGN, which move segments and their houses to another street.
import ./atlas { Atlas, Piece }
import ./refusal { Refusal }
import ./segments { SegmentId }
import ./streets { Name, Street }

// If the town already has a street of that name, the two become one.
pub fn rename(edit atlas: Atlas, street: Street, name: Name) {
  claim atlas.keeps_numbers_of(old atlas)
  claim if succeeds { atlas.has_roads_of(old atlas) }
  claim if succeeds and (old atlas).is_sound() {
    atlas.is_sound() and atlas.keeps_ids_of(old atlas)
  }

  pieces = atlas.pieces_of_street(street)
  first = pieces.first() else fail Refusal.missing
  wanted = Street { ..first.segment.street, name }
  known = atlas.usual_spelling(wanted)
  is_respelling = known == first.segment.street
  move_all(edit atlas, pieces, if is_respelling { wanted } else { known })
}

// Moves all of an id's pieces to another street, which may be new or in another town.
pub fn assign(edit atlas: Atlas, id: SegmentId, street: Street) {
  claim atlas.keeps_numbers_of(old atlas)
  claim if succeeds { atlas.has_roads_of(old atlas) }
  claim if succeeds and (old atlas).is_sound() {
    atlas.is_sound() and atlas.keeps_ids_of(old atlas)
  }

  move_all(edit atlas, atlas.own_pieces(id), atlas.usual_spelling(street))
}

fn move_all(edit atlas: Atlas, pieces: [Piece], street: Street) {
  proved require atlas.has_pieces(pieces)
  claim atlas.keeps_numbers_of(old atlas)
  claim if succeeds { atlas.has_roads_of(old atlas) }
  claim if succeeds and (old atlas).is_sound() {
    atlas.is_sound() and atlas.keeps_ids_of(old atlas)
  }

  for piece in pieces { atlas.move_to_street(piece, street) }
}
