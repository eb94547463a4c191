// A drag in progress. The dragged rows stay on the screen where they were, so the caller's gaps are
// numbered with them, while the slots are found without them.

part proofs/drag

import ./lifted { Lifted, Slot }
import ./moves { Move }
import ./pointer { Length, Pixels, Pointer }
import ./selection { Root }
import ./tree { Gap, Row }

// A closed branch opens once the pointer has rested on it for `hover_delay`.
pub data DragOptions { indent_width: Length, hover_delay: Duration = 600ms }

// The line goes beneath the first `gap` visible rows, and starts `indent` pixels to the right of a
// top-level row. `move` is what `drop` would do, which is none if the node is there already. It's
// none for several roots too, whose moves are given by `line_moves`.
pub data DropLine<Node> { gap: Size, depth: Size, indent: Int, move: Move<Node>? }

// `gap` is numbered as the caller sees it.
pub data Aim { slot: Slot, gap: Size }

// The pointer is resting on the closed branch at this index.
type Hover { at: Size, opens_at: Duration }

// Hovering adds a branch to `opened` and never edits a row, so it closes again by itself when the
// drag ends. Closing it any sooner would move the rows under the pointer.
//
// `gaps` are those on the screen. `held` is the index of the row that the pointer went down on, and
// `held_number` is its number on the screen.
pub type Drag<Node: Key + Copy + Owned> {
  pub readonly lifted: Lifted<Node>,
  pub readonly held: Size,
  pub readonly aim: Aim?,
  pub readonly opened: Set<Node> = Set(),
  pub readonly pointer: Pointer? = none,
  pub readonly start_x: Pixels,
  pub readonly options: DragOptions,
  hover: Hover? = none,
  gaps: List<Gap>,
  held_number: Size,
}
  claim @gaps.size > 0 and tree.are_in_order(@gaps)
  claim if @aim is some(aim) { @lifted.fits(aim.slot) }
  claim if @pointer is none { @aim is none }

// Picks up the roots by the row at `held`, which has to be visible.
internal fn Drag.new(
  rows: [Row<Node>],
  take roots: List<Root<Node>>,
  held: Size,
  start_x: Pixels,
  options: DragOptions,
) -> Drag<Node> {
  proved require tree.is_tree(rows) and tree.has_no_repeats(rows)
  proved require selection.are_roots_in(rows, roots) and selection.covers(roots, held)
  proved require tree.is_in_open_branches(rows, held)
  proved require every root in roots { tree.is_in_open_branches(rows, root.start) }

  claim result.lifted.roots == old roots and result.held == held and result.aim is none
  claim result.agrees_with(rows) and result.pointer is none and result.opened.is_empty()
  claim result.start_x == start_x and result.options == options and result.next_tick() is none

  lead = selection.root_around(roots, held)
  lifted = Lifted.new(rows, roots, lead)
  gaps = tree.visible_gaps(rows, Set())
  proof tree.has_gap_above(rows, Set(), gaps, held)
  Drag { lifted, held, aim: none, gaps, held_number: gap_above(gaps, held), start_x, options }
}

internal fn Drag.point_at(
  edit self,
  rows: [Row<Node>],
  pointer: Pointer,
  now: Duration,
  accepts: fn(Node?, Node) -> Bool,
) {
  proved require @agrees_with(rows)

  claim @continues(old self) and @agrees_with(rows) and @pointer == pointer
  claim if @line() returns line { @is_nearest_line(line, rows, accepts) }
  claim @has_hovered(old self, rows, now)

  @pointer = pointer
  @follow_hover(rows, pointer, now)
  @aim_at(rows, pointer, accepts)
  prove every at: Size {
    ((old self).closed_branch_under(pointer) == some(at))
      == (old self).is_on_closed_branch(pointer, rows, at)
  } by {
    (old self).finds_closed_branch(pointer, rows, at)
  }
}

fn Drag.aim_at(edit self, rows: [Row<Node>], pointer: Pointer, accepts: fn(Node?, Node) -> Bool) {
  proved require @is_drawn_over(rows) and @pointer == pointer

  claim identical(self, Drag { ..old self, aim: @aim })
  claim @agrees_with(rows)
  claim if @line() returns line { @is_nearest_line(line, rows, accepts) }

  number = pointer.gap(@row_count(), @held_number)
  gap = @gap_left_behind(number)
  proof @aims_rightly(rows, number, gap)
  slot = @lifted.nearest_slot(gap, pointer.x - @start_x, @options.indent_width, accepts) else {
    @aim = none
    return
  }

  drawn = @gap_to_draw(number, slot.depth)
  proof @draws_clear_of_run(rows, number, @top_of_run(number), drawn, slot.depth)
  @aim = Aim { slot, gap: drawn }
  proof @line_is_nearest(rows, number, gap, accepts)
}

internal fn Drag.tick(
  edit self,
  rows: [Row<Node>],
  now: Duration,
  accepts: fn(Node?, Node) -> Bool,
) {
  proved require @agrees_with(rows)

  claim @continues(old self) and @agrees_with(rows) and @pointer == old @pointer
  claim if @line() returns line { @is_nearest_line(line, rows, accepts) }
  claim @has_hovered(old self, rows, now)

  if @pointer is some(pointer) { @point_at(rows, pointer, now, accepts) }
}

pub fn Drag.next_tick(self) -> Duration? { @hover?.opens_at }

pub fn Drag.line(self) -> DropLine<Node>? {
  Aim { slot, gap } = try @aim
  indent = indent_of(slot.depth, @options.indent_width)
  DropLine { gap, depth: slot.depth, indent, move: @lifted.lone_move_to(slot) }
}

pub fn Drag.line_moves(self) -> List<Move<Node>> {
  if @aim is some(aim) { @lifted.moves_to(aim.slot) } else { [] }
}

// Returns the aim for a drop, unless there's no line or its parent now refuses a root.
pub fn Drag.accepted_aim(self, accepts: fn(Node?, Node) -> Bool) -> Aim? {
  aim = try @aim
  if @lifted.ask_in_reading_order(aim.slot.parent, accepts) { aim } else { none }
}

// This could overflow, but only in an outline that's billions of levels deep. The claims on panics
// let it off, so keep everything else out of it.
internal fn indent_of(depth: Size, indent_width: Length) -> Int { depth * indent_width }

// Returns the number of the gap above the visible row at this index.
fn gap_above(gaps: [Gap], at: Size) -> Size {
  proved require tree.are_in_order(gaps)

  claim every number, gap in gaps {
    if gap.end == at { result == number }
  }

  gaps.partition_point(gap => gap.end < at)
}

fn Drag.row_count(self) -> Size { @gaps.size - 1 }

fn Drag.is_dragged(self, number: Int) -> Bool {
  claim result
    == (0 <= number < @gaps.size - 1 and selection.covers(@lifted.roots, @gaps[number].end))

  0 <= number < @row_count() and selection.covers_by_search(@lifted.roots, @gaps[number].end)
}

fn Drag.follow_hover(edit self, rows: [Row<Node>], pointer: Pointer, now: Duration) {
  proved require @is_drawn_over(rows) and @pointer == pointer

  claim @continues(old self) and @is_drawn_over(rows) and @pointer == pointer
  claim @has_rested_on((old self).closed_branch_under(pointer), old self, rows, now)

  at = @closed_branch_under(pointer) else {
    @hover = none
    return
  }

  proof @finds_closed_branch(pointer, rows, at)
  opens_at = if @hover is some(hover) and hover.at == at {
    hover.opens_at
  } else {
    now + @options.hover_delay
  }

  if now < opens_at {
    @hover = Hover { at, opens_at }
    return
  }

  // Opening a branch renumbers the gaps, so the last aim is out of date.
  @aim = none
  @hover = none
  @opened.add(rows[at].node)
  @gaps = tree.visible_gaps(rows, @opened)
  proof tree.has_gap_above(rows, @opened, @gaps, @held)
  @held_number = gap_above(@gaps, @held)
}

// The dragged rows never open, since nothing can be dropped in them.
fn Drag.closed_branch_under(self, pointer: Pointer) -> Size? {
  row = try pointer.hovered_row(@row_count())
  if @is_dragged(row) { return none }
  beneath = @gaps[row + 1]
  hides_rows = beneath.start < beneath.end
  if hides_rows { beneath.start - 1 } else { none }
}

// Returns the gap above the run of dragged rows that ends at this gap or passes through it. If the
// row above the gap isn't being dragged, that's the gap itself.
fn Drag.top_of_run(self, gap: Size) -> Size {
  require gap < @gaps.size

  claim @is_top_of_run(result, gap)

  staying = @lifted.staying_above(@gaps[gap].end)
  @gaps.partition_point(other => @lifted.staying_above(other.end) < staying)
}

// The gaps above, among and beneath a run of dragged rows all become the one that it would leave.
fn Drag.gap_left_behind(self, gap: Size) -> Gap {
  require gap < @gaps.size

  claim @is_left_behind(result, @top_of_run(gap))

  top = @gaps[@top_of_run(gap)]
  Gap { start: @lifted.staying_above(top.start), end: @lifted.staying_above(top.end) }
}

// A line among the dragged rows, or beneath them and further in, would look as if they were going
// inside themselves. So it's drawn above them, which is the same place.
fn Drag.gap_to_draw(self, gap: Size, depth: Size) -> Size {
  require gap < @gaps.size

  claim result == if @would_look_inside(gap, depth) { @top_of_run(gap) } else { gap }

  looks_inside =
    @is_dragged(gap - 1) and (@is_dragged(gap) or depth > @lifted.root_depth(@gaps[gap - 1].end))
  if looks_inside { @top_of_run(gap) } else { gap }
}

// These are the rows that the drag began in, and its line is in the gap that it's drawn in.
pub spec fn Drag.agrees_with(self, rows: [Row<Node>]) -> Bool {
  @is_drawn_over(rows) and if @aim is some(aim) { @is_drawn_at_slot(aim, rows) }
}

// The gap that the line is drawn in is one that offers its slot.
pub spec fn Drag.is_drawn_at_slot(self, aim: Aim, rows: [Row<Node>]) -> Bool {
  any gap: Gap {
    @is_screen_gap(rows, aim.gap, gap) and @lifted.is_in_gap(aim.slot, gap)
  }
}

// The drag knows how these rows are drawn now. The roots could be seen before it began, and `home`
// is the place of the one around the held row.
spec fn Drag.is_drawn_over(self, rows: [Row<Node>]) -> Bool {
  tree.is_tree(rows)
    and tree.has_no_repeats(rows)
    and @lifted.came_from(rows)
    and tree.are_visible_gaps(rows, @opened, @gaps)
    and tree.is_in_open_branches(rows, @held)
    and (any number, root in @lifted.roots {
      root.start <= @held < root.end and @lifted.home == @lifted.origins[number].slot
    })
    and @held_number == tree.drawn_above(rows, @opened, @held)
    and (every at in 0..rows.size {
      not (selection.covers(@lifted.roots, at) and @opened.has(rows[at].node))
    })
    and every root in @lifted.roots { tree.is_in_open_branches(rows, root.start) }
}

// This is the same drag as `earlier`, and no branch that it had opened has closed.
pub spec fn Drag.continues(self, earlier: Drag<Node>) -> Bool {
  @lifted == earlier.lifted
    and @held == earlier.held
    and @start_x == earlier.start_x
    and @options == earlier.options
    and every node in earlier.opened { @opened.has(node) }
}

// The line is at the permitted depth that's nearest the pointer, in the screen's gap that's nearest
// the pointer. There's no line only if that gap has no permitted depth, or there's no pointer yet.
pub spec fn Drag.is_nearest_line(
  self,
  line: DropLine<Node>?,
  rows: [Row<Node>],
  accepts: fn(Node?, Node) -> Bool,
) -> Bool {
  pointer = @pointer else return line is none
  number = @gap_meant_by(pointer, rows)
  sideways = pointer.x - @start_x
  any gap: Gap {
    @is_screen_gap(rows, number, gap) and any slot: Slot? {
      @lifted.is_nearest(slot, gap, sideways, @options.indent_width, accepts) and match line {
        some(drawn) => slot is some(chosen)
          and @shows(drawn, chosen)
          and @is_screen_gap(rows, drawn.gap, gap)
          and @is_clear_of_run(drawn.gap, drawn.depth, rows, number)
        none => slot is none
      }
    }
  }
}

// The number of the gap on the screen that the pointer means.
spec fn Drag.gap_meant_by(self, pointer: Pointer, rows: [Row<Node>]) -> Int {
  held = tree.drawn_above(rows, @opened, @held)
  pointer.gap(tree.drawn_above(rows, @opened, rows.size), held)
}

// However high each row on the screen is, every gap that the roots could go in is meant by some
// pixel of some row. So the pointer never has to go above the first row or below the last.
pub proof fn Drag.reaches_every_gap(
  self,
  rows: [Row<Node>],
  heights: [Length],
  gap: Gap,
  x: Pixels,
) {
  require @agrees_with(rows), heights.size == tree.drawn_above(rows, @opened, rows.size)
  require tree.is_visible_gap(@lifted.rest, @opened, gap)

  claim any row in 0..heights.size {
    any y in 0..heights[row] {
      @is_screen_gap(rows, @gap_meant_by(Pointer(x, y, heights[row], row), rows), gap)
    }
  }

  // Use the top pixel of the row below the gap if that's above the held row, and otherwise the
  // bottom pixel of the row above it.
  below = if gap.end == @lifted.rest.size {
    rows.size
  } else {
    selection.staying_index(@lifted.roots, rows.size, gap.end)
  }

  @shows_every_gap(rows, gap, below)
  tree.numbers_rise(rows, @opened, @held, rows.size)
  number = tree.drawn_above(rows, @opened, below)
  row = if number < @held_number { number } else { number - 1 }
  y = if number < @held_number { 0 } else { heights[row] - 1 }
  prove @gap_meant_by(Pointer(x, y, heights[row], row), rows) == number
}

// The line has the slot's depth, and promises the move to it.
spec fn Drag.shows(self, line: DropLine<Node>, slot: Slot) -> Bool {
  line.depth == slot.depth
    and line.indent == slot.depth * @options.indent_width
    and @lifted.fits(slot)
    and line.move == @lifted.lone_move_to(slot)
}

// The line is in the gap with this number, unless it would look as if it were inside a run of
// dragged rows. Then it's just above that run.
spec fn Drag.is_clear_of_run(self, gap: Int, depth: Int, rows: [Row<Node>], number: Int) -> Bool {
  looks_inside = any at in 0..rows.size {
    @is_dragged_at(rows, at, number - 1)
      and (@shows_dragged(rows, number)
        or any root in @lifted.roots { root.start <= at < root.end and depth > root.depth })
  }

  if not looks_inside { return gap == number }
  gap < number
    and not @shows_dragged(rows, gap - 1)
    and every between in gap..number { @shows_dragged(rows, between) }
}

// The row with this number on the screen is a dragged one.
spec fn Drag.shows_dragged(self, rows: [Row<Node>], number: Int) -> Bool {
  any at in 0..rows.size { @is_dragged_at(rows, at, number) }
}

spec fn Drag.is_dragged_at(self, rows: [Row<Node>], at: Int, number: Int) -> Bool {
  tree.is_visible(rows, @opened, at)
    and tree.drawn_above(rows, @opened, at) == number
    and selection.covers(@lifted.roots, at)
}

// Of the rows that stay behind, those above this gap are the ones that are drawn above the screen's
// gap with this number.
spec fn Drag.is_screen_gap(self, rows: [Row<Node>], number: Int, gap: Gap) -> Bool {
  number <= tree.drawn_above(rows, @opened, rows.size)
    and tree.is_visible_gap(@lifted.rest, @opened, gap)
    and every at in 0..rows.size {
      if tree.is_visible(rows, @opened, at) and not selection.covers(@lifted.roots, at) {
        (selection.staying_above(@lifted.roots, at) < gap.start)
          == (tree.drawn_above(rows, @opened, at) < number)
      }
    }
}

// Hovering has done what it should since `earlier`, for the row that was under the pointer then.
pub spec fn Drag.has_hovered(self, earlier: Drag<Node>, rows: [Row<Node>], now: Duration) -> Bool {
  pointer = @pointer else return identical(self, earlier)
  any under: Size? {
    @has_rested_on(under, earlier, rows, now) and every at: Size {
      (under == some(at)) == earlier.is_on_closed_branch(pointer, rows, at)
    }
  }
}

// The pointer is in the middle of the row at this index, which is a closed branch that stays
// behind.
spec fn Drag.is_on_closed_branch(self, pointer: Pointer, rows: [Row<Node>], at: Int) -> Bool {
  tree.is_visible(rows, @opened, at)
    and not selection.covers(@lifted.roots, at)
    and pointer.hovered_row(tree.drawn_above(rows, @opened, rows.size)) is some(number)
    and number == tree.drawn_above(rows, @opened, at)
    and tree.is_ancestor(rows, at, at + 1)
    and not (rows[at].is_expanded or @opened.has(rows[at].node))
}

// The wait begins when the pointer arrives on a closed branch, and is forgotten when it leaves.
// That branch opens once the wait is over, and nothing else ever does.
spec fn Drag.has_rested_on(
  self,
  under: Size?,
  earlier: Drag<Node>,
  rows: [Row<Node>],
  now: Duration,
) -> Bool {
  at = under else return @next_tick() is none and @opened == earlier.opened
  due = if earlier.hover?.at == some(at) {
    earlier.next_tick()
  } else {
    some(now + @options.hover_delay)
  }

  if due is some(time) and now < time {
    @hover?.at == some(at) and @next_tick() == due and @opened == earlier.opened
  } else {
    @next_tick() is none and at < rows.size and every node: Node {
      @opened.has(node) == (earlier.opened.has(node) or node == rows[at].node)
    }
  }
}
