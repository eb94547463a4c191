// A drag in progress. The dragged rows stay on the screen where they were, so the caller's gaps are
// numbered with them, while the slots are found without them.

import ./lifted { Lifted, Move, Slot }
import ./pointer { Length, Pixels, Pointer }
import ./tree { Gap, Row }

pub data DragOptions { indent_width: Length }

// The line goes beneath the first `gap` visible rows, and starts `indent` pixels to the right of a
// top-level row. `move` is what a drop would do, which is none if the node is there already.
pub data DropLine<Node> { gap: Size, depth: Size, indent: Int, move: Move<Node>? }

// `gap` is numbered as the caller sees it.
pub data Aim { slot: Slot, gap: Size }

// `gaps` are those of the rows that stay behind. The dragged rows are drawn in the one numbered
// `home`, and `own_rows` of them are visible.
pub type Drag<Node: Key + Copy + Owned> {
  pub readonly lifted: Lifted<Node>,
  pub readonly aim: Aim?,
  gaps: List<Gap>,
  home: Size,
  own_rows: Size,
  start_x: Pixels,
  options: DragOptions,
}
  claim every gap in @gaps { tree.is_gap(@lifted.rest, gap) }
  claim if @aim is some(aim) { @lifted.fits(aim.slot) }

// Picks up the row at `start`, which has to be visible.
pub fn Drag.new(
  rows: [Row<Node>],
  start: Size,
  start_x: Pixels,
  options: DragOptions,
) -> Drag<Node> {
  proved require tree.is_tree(rows)

  claim result.lifted.origin == start and result.lifted.came_from(rows) and result.aim is none

  lifted = Lifted.new(rows, start)
  gaps = tree.visible_gaps(lifted.rest)
  home = lifted.home_gap(gaps)
  own_rows = tree.visible_gaps(rows).size - gaps.size
  Drag { lifted, aim: none, gaps, home, own_rows, start_x, options }
}

pub fn Drag.point_at(edit self, pointer: Pointer, accepts: fn(Node?, Node) -> Bool) {
  claim @lifted == old @lifted

  gap = pointer.gap(@gaps.size - 1 + @own_rows)
  sideways = pointer.x - @start_x
  slot = @lifted.nearest_slot(@gap_without_branch(gap), sideways, @options.indent_width, accepts)
  @aim = slot.map(chosen => Aim { slot: chosen, gap: @gap_to_draw(gap, chosen.depth) })
}

pub fn Drag.line(self) -> DropLine<Node>? {
  Aim { slot, gap } = try @aim
  indent = slot.depth * @options.indent_width
  DropLine { gap, depth: slot.depth, indent, move: @lifted.move_to(slot) }
}

// The gaps above, inside and beneath the dragged rows all become the one that they'd leave.
fn Drag.gap_without_branch(self, gap: Size) -> Gap {
  @gaps[if gap <= @home { gap } else { max(gap - @own_rows, @home) }]
}

// A line among the dragged rows, or beneath them and further in, would look as if the node were
// going inside itself. So it's drawn above them, which is the same place.
fn Drag.gap_to_draw(self, gap: Size, depth: Size) -> Size {
  beneath = @home + @own_rows
  looks_inside = @home < gap < beneath or (gap == beneath and depth > @lifted.depth())
  if looks_inside { @home } else { gap }
}
