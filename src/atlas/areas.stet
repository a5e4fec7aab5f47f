// Finds the segments that touch a rectangle, by their cells in the grid.
part of atlas

// Calls `visit` for each segment that touches the area.
pub fn Atlas.visit_area<E>(self, area: Area, visit: fn(Piece) fails E) {
  for level in 0..grid.levels {
    (low, high) = grid.search_window(area, level)
    var next = low
    while @first_cell_from(next) is some(found) and found <= high {
      column = @segments
        .all_by(it => it.cell)
        .from(Cell { ..found, y: low.y })
        .through(Cell { ..found, y: high.y })
      for row in column {
        segment = row.value()
        if segment.route.touches(area) { visit(Piece { id: row.key(), segment }) }
      }

      next = Cell { ..low, column: found.column + 1 }
    }
  }
}

// This lets a search skip the empty columns.
fn Atlas.first_cell_from(self, cell: Cell) -> Cell? {
  found = @segments.all_by(it => it.cell).from(cell).limit(1).values()
  grid.cell_of((try found.first()).route.bounds())
}
