// Keys for finding things by area. Each level of the grid has columns twice as wide as the one
// below, and a thing is filed at the first level whose columns are wider than it is, in x and in y.
import ./geometry { Area }

pub const levels = 29  // The top level's columns are wider than the map.

// The column and the y of a thing's low corner.
pub data Cell { level: Int, column: Int, y: Int }
pub Cell is Ordered

pub fn cell_of(bounds: Area) -> Cell {
  size = max(bounds.high.x - bounds.low.x, bounds.high.y - bounds.low.y)
  var level = 0
  while size >= (1 << level) { level += 1 }

  Cell { level, column: bounds.low.x >> level, y: bounds.low.y }
}

// Whatever is on this level and overlaps the area has its column and its y between these cells'.
pub fn search_window(area: Area, level: Int) -> (Cell, Cell) {
  require 0 <= level < levels

  (
    Cell { level, column: (area.low.x >> level) - 1, y: area.low.y - (1 << level) },
    Cell { level, column: area.high.x >> level, y: area.high.y },
  )
}

test "a search finds whatever overlaps its area" (bounds: Area, area: Area) {
  cell = cell_of(bounds)
  (low, high) = search_window(area, cell.level)
  if bounds.overlaps(area) {
    expect low.column <= cell.column <= high.column and low.y <= cell.y <= high.y
  }
}
