// A rectangle of a grid's cells, and the one way to walk through it.

// The columns are west..east, and the rows are south..north.
pub data Block { west: Int, south: Int, east: Int, north: Int }

pub spec fn Block.has(self, column: Int, row: Int) -> Bool {
  @west <= column < @east and @has_row(row)
}

pub fn Block.has_row(self, row: Int) -> Bool { @south <= row < @north }

// Gives `visit` each cell's column and row, row by row from the south-west, until it fails.
pub fn Block.each_cell<E>(self, visit: fn(Int, Int) fails E) {
  for row in @south..@north {
    for column in @west..@east { visit(column, row) }
  }
}
