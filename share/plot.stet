// Where a zone is on an event's sketch, which is a square grid. The sketch only helps people find
// their way, and areas never come from it.

pub const grid_size = 10

pub type Line = Int where 0 <= it < grid_size

pub data Cell { column: Line, row: Line }

// A rectangle of cells, with its edges included.
pub data Plot { left: Line, top: Line, right: Line, bottom: Line }
  where left <= right and top <= bottom

pub fn Plot.between(a: Cell, b: Cell) -> Plot {
  Plot {
    left: min(a.column, b.column),
    top: min(a.row, b.row),
    right: max(a.column, b.column),
    bottom: max(a.row, b.row),
  }
}

pub fn Plot.overlaps(self, other: Plot) -> Bool {
  // They have a column and a row in common.
  claim result
    == (max(@left, other.left) <= min(@right, other.right)
      and max(@top, other.top) <= min(@bottom, other.bottom))

  @left <= other.right and other.left <= @right and @top <= other.bottom and other.top <= @bottom
}
