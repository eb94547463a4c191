// Where the pointer is, in terms of the rows that are drawn.

// Any unit will do, such as a terminal's cells, as long as it's the same throughout.
pub type Pixels = Int where -(1 << 31) <= it < 1 << 31
pub type Length = Pixels where it > 0

// `quarter` counts quarters of a row down from the top of the first visible row. `is_halfway` says
// that the pointer is exactly as far from the gap above its row as from the gap beneath.
pub type Pointer { pub readonly x: Pixels, quarter: Int, is_halfway: Bool }
  claim @quarter.abs() < 1 << 60  // Any row and y give less, so rounding it can't overflow.

// `y` is measured down from the top of the visible row numbered `row`. If your rows are all one
// height, leave `row` out and measure from the top of the outline. Otherwise give the row that's
// under the pointer, and that row's height.
pub fn Pointer.new(x: Pixels, y: Pixels, row_height: Length, row: Size = 0) -> Pointer {
  claim never panics

  // The 2 measures to the center of the pixel, so that a row's two halves are the same size.
  quarter = 4 * row + (4 * y + 2).floor_div(row_height)
  Pointer { x, quarter, is_halfway: 2 * y.floor_mod(row_height) + 1 == row_height }
}

// Returns the number of rows above the nearest gap. A pointer that's past either end of the outline
// means the gap at that end. `held` is the number of rows above the held one. On one of those,
// a tie goes to the gap above, or else rows that are one cell high would leave the top out of
// reach.
internal fn Pointer.gap(self, row_count: Size, held: Size) -> Size {
  row = @quarter.floor_div(4)
  nearest = if @is_halfway and row < held { row } else { (@quarter + 2).floor_div(4) }
  nearest.clamp(0, row_count)
}

// Returns the number of the row that the pointer is in the middle half of. Near a row's edge, the
// user is aiming at the gap and not at the row.
internal fn Pointer.hovered_row(self, row_count: Size) -> Size? {
  row = @quarter.floor_div(4)
  if 0 <= row < row_count and @quarter.floor_mod(4) is 1 | 2 { row } else { none }
}

// No gap is nearer to the center of the pointer's pixel. A tie goes to the upper one if the row
// between the two is above the held one, and otherwise to the lower. Distances are doubled, to
// keep them whole.
pub proof fn means_nearest_gap(
  x: Pixels,
  y: Pixels,
  height: Length,
  row: Size,
  row_count: Size,
  held: Size,
) {
  spec center = 2 * (row * height + y) + 1
  spec gap = Pointer(x, y, height, row).gap(row_count, held)

  claim Pointer(x, y, height, row).x == x and gap <= row_count
  claim every other in 0..=row_count {
    least = (2 * gap * height - center).abs()
    distance = (2 * other * height - center).abs()
    wins_tie = if min(gap, other) < held { gap <= other } else { gap >= other }
    least < distance or (least == distance and wins_tie)
  }

  // The pointer is in the row `under`, and means one of that row's two edges.
  under = row + y.floor_div(height)
  offset = 2 * y.floor_mod(height) + 1
  is_upper = offset < height or (offset == height and under < held)
  prove Pointer(x, y, height, row).quarter == 4 * under + (2 * offset).floor_div(height)
  prove gap == (if is_upper { under } else { under + 1 }).clamp(0, row_count)
}

// The pointer is on a row just when its pixel's center is from 1/4 to 3/4 of the way down that row.
pub proof fn means_middle_half(x: Pixels, y: Pixels, height: Length, row: Size, row_count: Size) {
  spec center = 2 * (row * height + y) + 1

  claim every other: Size {
    (Pointer(x, y, height, row).hovered_row(row_count) == some(other))
      == (other < row_count and (4 * other + 1) * height <= 2 * center < (4 * other + 3) * height)
  }

  quarter = Pointer(x, y, height, row).quarter

  // The center lies in this quarter of a row, so comparing pixels is the same as comparing
  // quarters.
  prove quarter * height <= 2 * center < (quarter + 1) * height
  prove every other: Size {
    ((4 * other + 1) * height <= 2 * center) == (4 * other + 1 <= quarter)
      and (2 * center < (4 * other + 3) * height) == (quarter < 4 * other + 3)
  }
}
