// Looks up a street by its name, and moves segments and their houses from one street to another.
part of atlas

// Of twins, this has just the one that `usual_spelling` finds.
pub fn Atlas.pieces_of_street(self, street: Street) -> List<Piece> {
  claim @has_pieces(result)

  key = (street.key(), @usual_spelling(street).apostrophes())
  rows = @segments.all_with_key(it => it.street, key).to_list()
  rows.map(((id, segment)) => Piece { id, segment })
}

// Returns the street as the map already spells it, if it's there. Of twins, it prefers the one with
// the same apostrophes.
pub fn Atlas.usual_spelling(self, street: Street) -> Street {
  key = street.key()
  known = @segments.all_with_key(it => it.street, (key, street.apostrophes())).limit(1).values()
  known.first()?.street
    else @segments.all_by(it => it.street).under(key).limit(1).values().first()?.street
    else street
}

// The segment keeps its id, and its houses keep their numbers.
pub fn Atlas.move_to_street(edit self, piece: Piece, street: Street) {
  proved require @segment(piece.id) == piece.segment
  claim @keeps_numbers_of(old self)
  claim every id: SegmentId { id == piece.id or @segment(id) == (old self).segment(id) }
  claim @has_roads_of(old self) and @keeps_ids_of(old self)
  claim if succeeds and (old self).is_sound() { @is_sound() }

  if piece.segment.street == street { return }
  @segments.put(piece.id, Segment { ..piece.segment, street })
  @move_houses(@houses_along(piece.segment.route), street)
  @check_size(street)
  prove every id: SegmentId, spot: Spot {
    times_past(@segments, id, spot) == times_past(old @segments, id, spot)
  }

  prove if (old self).is_sound() { has_right_streets(@segments, @houses) }
  prove if (old self).is_sound() { has_numbers_in_order(@segments, @houses) } by {
    same_numbers_keep_order(old @houses, @houses)
  }
}

fn Atlas.move_houses(edit self, spots: [Spot], street: Street) {
  claim identical(self, Atlas { ..old self, houses: @houses })
  claim if has_unique_addresses(old @houses) { has_unique_addresses(@houses) }
  claim every spot: Spot { @house(spot)?.number == (old self).house(spot)?.number }
  claim if succeeds {
    every spot: Spot {
      @house(spot)?.street
        == if spots.has(spot) { some(street) } else { (old self).house(spot)?.street }
    }
  }

  for i, spot in spots {
    invariant if has_unique_addresses(old @houses) { has_unique_addresses(@houses) }
    invariant every other: Spot { @house(other)?.number == (old self).house(other)?.number }
    invariant every other: Spot {
      @house(other)?.street
        == if spots[..i].has(other) { some(street) } else { (old self).house(other)?.street }
    }

    house = @houses.get(spot) else panic("the house was just listed")
    moved = House { ..house, street }

    // A house that shares its address with one on a twin street may keep it.
    if @is_taken(moved, spot) and moved.address() != house.address() { fail Refusal.taken }
    @houses.put(spot, moved)
  }
}

fn Atlas.check_size(self, street: Street) {
  key = street.key()
  if @segments.all_by(it => it.street).under(key).count() > max_segments_per_street
      or @houses.all_by(it => it.address).under(key).count() > max_houses_per_street {
    fail Refusal.too_big
  }
}
