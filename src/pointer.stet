// Where the pointer is, in terms of the rows that are drawn.

// Any unit will do, such as a terminal's cells, as long as it's the same throughout.
pub type Pixels = Int where -(1 << 31) <= it < 1 << 31
pub type Length = Pixels where it > 0

// `quarter` counts quarters of a row down from the top of the first visible row.
pub type Pointer { pub readonly x: Pixels, quarter: Int }

// `y` is measured down from the top of the visible row numbered `row`. If your rows are all one
// height, leave `row` out and measure from the top of the outline. Otherwise give the row that's
// under the pointer, and that row's height.
pub fn Pointer.new(x: Pixels, y: Pixels, row_height: Length, row: Size = 0) -> Pointer {
  // The 2 measures to the center of the pixel, so that a row's two halves are the same size.
  Pointer { x, quarter: 4 * row + (4 * y + 2).floor_div(row_height) }
}

// Returns the number of rows above the nearest gap. A pointer that's past either end of the outline
// means the gap at that end.
internal fn Pointer.gap(self, row_count: Size) -> Size {
  (@quarter + 2).floor_div(4).clamp(0, row_count)
}

// Returns the number of the row that the pointer is in the middle half of. Near a row's edge, the
// user is aiming at the gap and not at the row.
internal fn Pointer.hovered_row(self, row_count: Size) -> Size? {
  row = @quarter.floor_div(4)
  if 0 <= row < row_count and @quarter.floor_mod(4) is 1 | 2 { row } else { none }
}
