// A drag in progress. The dragged rows stay on the screen where they were, so the caller's gaps are
// numbered with them, while the slots are found without them.

part proofs/drag

import ./lifted { Lifted, Slot }
import ./moves { Move }
import ./pointer { Length, Pixels, Pointer }
import ./tree { Gap, Row }

// A closed branch opens once the pointer has rested on it for `hover_delay`.
pub data DragOptions { indent_width: Length, hover_delay: Duration = 600ms }

// The line goes beneath the first `gap` visible rows, and starts `indent` pixels to the right of a
// top-level row. `move` is what a drop would do, which is none if the node is there already.
pub data DropLine<Node> { gap: Size, depth: Size, indent: Int, move: Move<Node>? }

// `gap` is numbered as the caller sees it.
pub data Aim { slot: Slot, gap: Size }

// The pointer is resting on the closed branch at this index of the rows that stay behind.
type Hover { at: Size, opens_at: Duration }

// Hovering adds a branch to `opened` and never edits a row, so it closes again by itself when the
// drag ends. Closing it any sooner would move the rows under the pointer.
//
// `gaps` are those of the rows that stay behind. The dragged rows are drawn in the one numbered
// `home`, and `own_rows` of them are visible.
pub type Drag<Node: Key + Copy + Owned> {
  pub readonly lifted: Lifted<Node>,
  pub readonly aim: Aim?,
  pub readonly opened: Set<Node> = Set(),
  pub readonly pointer: Pointer? = none,
  pub readonly start_x: Pixels,
  pub readonly options: DragOptions,
  hover: Hover? = none,
  gaps: List<Gap>,
  home: Size,
  own_rows: Size,
}
  claim tree.are_visible_gaps(@lifted.rest, @opened, @gaps)
  claim @lifted.was_visible() and @home < @gaps.size and @gaps[@home].end == @lifted.origin
  claim @own_rows == tree.drawn_above(@lifted.branch, Set(), @lifted.branch.size)
  claim every row in @lifted.branch { not @opened.has(row.node) }
  claim if @aim is some(aim) {
    aim.gap < @gaps.size + @own_rows and @lifted.is_in_gap(aim.slot, @gaps[@staying_above(aim.gap)])
  }
  claim if @pointer is none { @aim is none }

// Picks up the row at `start`, which has to be visible.
internal fn Drag.new(
  rows: [Row<Node>],
  start: Size,
  start_x: Pixels,
  options: DragOptions,
) -> Drag<Node> {
  proved require tree.is_tree(rows) and tree.has_no_repeats(rows)
  proved require tree.is_visible(rows, Set(), start)

  claim result.lifted.origin == start and result.lifted.came_from(rows) and result.aim is none
  claim result.is_over(rows) and result.pointer is none and result.opened.is_empty()
  claim result.start_x == start_x and result.options == options and result.next_tick() is none

  lifted = Lifted.new(rows, start)
  gaps = tree.visible_gaps(lifted.rest, Set())
  proof lifted.leaves_a_gap(Set(), gaps)
  home = lifted.home_gap(gaps)
  proof same_screen(lifted, rows, Set())
  own_rows = tree.visible_gaps(rows, Set()).size - gaps.size
  Drag { lifted, aim: none, gaps, home, own_rows, start_x, options }
}

pub fn Drag.point_at(edit self, pointer: Pointer, now: Duration, accepts: fn(Node?, Node) -> Bool) {
  claim @continues(old self)
  claim @pointer == pointer and @is_aimed_at(pointer, accepts)
  claim @has_rested_on((old self).closed_branch_under(pointer), old self, now)

  @pointer = pointer
  @follow_hover(pointer, now)

  gap = pointer.gap(@row_count(), @home)
  sideways = pointer.x - @start_x
  slot = @lifted.nearest_slot(@gap_without_branch(gap), sideways, @options.indent_width, accepts)
  @aim = slot.map(chosen => Aim { slot: chosen, gap: @gap_to_draw(gap, chosen.depth) })
}

pub fn Drag.tick(edit self, now: Duration, accepts: fn(Node?, Node) -> Bool) {
  claim @continues(old self) and @pointer == old @pointer
  claim if @pointer is some(pointer) {
    @is_aimed_at(pointer, accepts)
      and @has_rested_on((old self).closed_branch_under(pointer), old self, now)
  } else {
    identical(self, old self)
  }

  if @pointer is some(pointer) { @point_at(pointer, now, accepts) }
}

pub fn Drag.next_tick(self) -> Duration? { @hover?.opens_at }

pub fn Drag.line(self) -> DropLine<Node>? {
  Aim { slot, gap } = try @aim
  indent = indent_of(slot.depth, @options.indent_width)
  DropLine { gap, depth: slot.depth, indent, move: @lifted.move_to(slot) }
}

// This could overflow, but only in an outline that's billions of levels deep. The claims on panics
// let it off, so keep everything else out of it.
internal fn indent_of(depth: Size, indent_width: Length) -> Int { depth * indent_width }

fn Drag.row_count(self) -> Size { @gaps.size - 1 + @own_rows }

fn Drag.follow_hover(edit self, pointer: Pointer, now: Duration) {
  at = @closed_branch_under(pointer) else {
    @hover = none
    return
  }

  opens_at = if @hover is some(hover) and hover.at == at {
    hover.opens_at
  } else {
    now + @options.hover_delay
  }

  if now < opens_at {
    @hover = Hover { at, opens_at }
    return
  }

  // Opening a branch renumbers the gaps, so the last aim is out of date.
  @aim = none
  @hover = none
  @opened.add(@lifted.rest[at].node)
  @gaps = tree.visible_gaps(@lifted.rest, @opened)
  proof @lifted.leaves_a_gap(@opened, @gaps)
  @home = @lifted.home_gap(@gaps)
}

// The dragged rows never open, since nothing can be dropped in them.
fn Drag.closed_branch_under(self, pointer: Pointer) -> Size? {
  row = try pointer.hovered_row(@row_count())
  if @home <= row < @home + @own_rows { return none }
  beneath = @gap_without_branch(row + 1)
  hides_rows = beneath.start < beneath.end
  if hides_rows { beneath.start - 1 } else { none }
}

// The gaps above, inside and beneath the dragged rows all become the one that they'd leave.
fn Drag.gap_without_branch(self, gap: Size) -> Gap {
  @gaps[if gap <= @home { gap } else { max(gap - @own_rows, @home) }]
}

// A line among the dragged rows, or beneath them and further in, would look as if the node were
// going inside itself. So it's drawn above them, which is the same place.
fn Drag.gap_to_draw(self, gap: Size, depth: Size) -> Size {
  beneath = @home + @own_rows
  looks_inside = @home < gap < beneath or (gap == beneath and depth > @lifted.depth())
  if looks_inside { @home } else { gap }
}

spec fn Drag.is_aimed_at(self, pointer: Pointer, accepts: fn(Node?, Node) -> Bool) -> Bool {
  number = pointer.gap(@row_count(), @home)
  index = @staying_above(number)
  sideways = pointer.x - @start_x
  @lifted.is_nearest(@aim?.slot, @gaps[index], sideways, @options.indent_width, accepts)
    and if @aim is some(aim) { aim.gap == @gap_to_draw(number, aim.slot.depth) } else { true }
}

// How many of the rows above this gap on the screen aren't being dragged.
spec fn Drag.staying_above(self, gap: Int) -> Int { gap - (gap - @home).clamp(0, @own_rows) }

// These are the rows that the node was picked up from, and it could be seen in them.
pub spec fn Drag.is_over(self, rows: [Row<Node>]) -> Bool {
  @lifted.came_from(rows) and tree.is_visible(rows, Set(), @lifted.origin)
}

// This is the same drag as `earlier`, and no branch that it had opened has closed.
pub spec fn Drag.continues(self, earlier: Drag<Node>) -> Bool {
  @lifted == earlier.lifted
    and @start_x == earlier.start_x
    and @options == earlier.options
    and every node in earlier.opened { @opened.has(node) }
}

// The line is at the permitted depth that's nearest the pointer, in the screen's gap that's nearest
// the pointer. There's no line only if that gap has no permitted depth, or there's no pointer yet.
pub spec fn Drag.is_nearest_line(
  self,
  line: DropLine<Node>?,
  rows: [Row<Node>],
  accepts: fn(Node?, Node) -> Bool,
) -> Bool {
  pointer = @pointer else return line is none
  number = @gap_meant_by(pointer, rows)
  sideways = pointer.x - @start_x
  any gap: Gap {
    @is_screen_gap(rows, number, gap) and any slot: Slot? {
      @lifted.is_nearest(slot, gap, sideways, @options.indent_width, accepts) and match line {
        some(drawn) => slot is some(chosen)
          and @shows(drawn, chosen)
          and @is_screen_gap(rows, drawn.gap, gap)
          and @is_clear_of_branch(drawn, rows, number)
        none => slot is none
      }
    }
  }
}

// The number of the gap on the screen that the pointer means.
spec fn Drag.gap_meant_by(self, pointer: Pointer, rows: [Row<Node>]) -> Int {
  top = tree.drawn_above(rows, @opened, @lifted.origin)
  pointer.gap(tree.drawn_above(rows, @opened, rows.size), top)
}

// However high each row on the screen is, every gap that the node could go in is meant by some
// pixel of some row. So the pointer never has to go above the first row or below the last.
pub proof fn Drag.reaches_every_gap(
  self,
  rows: [Row<Node>],
  heights: [Length],
  gap: Gap,
  x: Pixels,
) {
  require @is_over(rows), heights.size == tree.drawn_above(rows, @opened, rows.size)
  require tree.is_visible_gap(@lifted.rest, @opened, gap)

  claim any row in 0..heights.size {
    any y in 0..heights[row] {
      @is_screen_gap(rows, @gap_meant_by(Pointer(x, y, heights[row], row), rows), gap)
    }
  }

  // Use the top pixel of the row below the gap if that's above the dragged rows, and otherwise the
  // bottom pixel of the row above it.
  same_screen(@lifted, rows, @opened)
  tree.has_every_gap(@lifted.rest, @opened, @gaps, gap)
  index = tree.drawn_above(@lifted.rest, @opened, gap.start)
  number = if index < @home { index } else { index + @own_rows }
  tree.numbers_rise(@lifted.branch, Set(), 0, @lifted.branch.size)
  row = if index < @home { number } else { number - 1 }
  y = if index < @home { 0 } else { heights[row] - 1 }
  prove @gap_meant_by(Pointer(x, y, heights[row], row), rows) == number
  @finds_screen_gap(rows, number)
}

// The line has the slot's depth, and promises the move to it.
spec fn Drag.shows(self, line: DropLine<Node>, slot: Slot) -> Bool {
  line.depth == slot.depth
    and line.indent == slot.depth * @options.indent_width
    and @lifted.fits(slot)
    and line.move == @lifted.move_to(slot)
}

// The line is in the gap with this number, unless it would look as if it were inside the dragged
// rows. Then it's just above them.
spec fn Drag.is_clear_of_branch(
  self,
  line: DropLine<Node>,
  rows: [Row<Node>],
  number: Int,
) -> Bool {
  top = tree.drawn_above(rows, @opened, @lifted.origin)
  bottom = tree.drawn_above(rows, @opened, @lifted.origin + @lifted.branch.size)
  is_clear =
    number <= top or number > bottom or (number == bottom and line.depth <= @lifted.branch[0].depth)
  line.gap == if is_clear { number } else { top }
}

// Of the rows that stay behind, those above this gap are the ones that are drawn above the screen's
// gap with this number.
spec fn Drag.is_screen_gap(self, rows: [Row<Node>], number: Int, gap: Gap) -> Bool {
  number <= tree.drawn_above(rows, @opened, rows.size)
    and tree.is_visible_gap(@lifted.rest, @opened, gap)
    and every i in 0..@lifted.rest.size {
      at = @lifted.index_before(i)
      if tree.is_visible(rows, @opened, at) {
        (i < gap.start) == (tree.drawn_above(rows, @opened, at) < number)
      }
    }
}

// Hovering has done what it should since `earlier`, for the row that was under the pointer then.
pub spec fn Drag.has_hovered(self, earlier: Drag<Node>, rows: [Row<Node>], now: Duration) -> Bool {
  pointer = @pointer else return identical(self, earlier)
  any under: Size? {
    @has_rested_on(under, earlier, now) and every i: Size {
      (under == some(i)) == earlier.is_on_closed_branch(pointer, rows, i)
    }
  }
}

// The pointer is in the middle of this row of those that stay behind, which is a closed branch.
spec fn Drag.is_on_closed_branch(self, pointer: Pointer, rows: [Row<Node>], i: Int) -> Bool {
  at = @lifted.index_before(i)
  0 <= i < @lifted.rest.size
    and tree.is_visible(rows, @opened, at)
    and pointer.hovered_row(tree.drawn_above(rows, @opened, rows.size)) is some(number)
    and number == tree.drawn_above(rows, @opened, at)
    and moves.is_ancestor(rows, at, at + 1)
    and not (rows[at].is_expanded or @opened.has(rows[at].node))
}

// The wait begins when the pointer arrives on a closed branch, and is forgotten when it leaves.
// That branch opens once the wait is over, and nothing else ever does.
spec fn Drag.has_rested_on(self, under: Size?, earlier: Drag<Node>, now: Duration) -> Bool {
  at = under else return @next_tick() is none and @opened == earlier.opened
  due = if earlier.hover?.at == some(at) {
    earlier.next_tick()
  } else {
    some(now + @options.hover_delay)
  }

  if due is some(time) and now < time {
    @hover?.at == some(at) and @next_tick() == due and @opened == earlier.opened
  } else {
    @next_tick() is none and at < @lifted.rest.size and every node: Node {
      @opened.has(node) == (earlier.opened.has(node) or node == @lifted.rest[at].node)
    }
  }
}
