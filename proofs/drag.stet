// Why the gaps of the rows that stay behind line up with those on the screen.

part of drag

// How many rows stay behind above the row that's beneath this gap on the screen.
spec fn Drag.staying_before(self, number: Int) -> Int {
  if 0 <= number < @gaps.size {
    selection.staying_above(@lifted.roots, @gaps[number].end)
  } else {
    -1
  }
}

// Of the gaps that have the same rows that stay behind above them, `top` is the first.
spec fn Drag.is_top_of_run(self, top: Int, number: Int) -> Bool {
  0 <= top <= number < @gaps.size
    and @staying_before(top - 1) < @staying_before(top)
    and @staying_before(top) == @staying_before(number)
}

spec fn Drag.is_left_behind(self, gap: Gap, top: Int) -> Bool {
  0 <= top < @gaps.size
    and gap.start == selection.staying_above(@lifted.roots, @gaps[top].start)
    and gap.end == @staying_before(top)
}

spec fn Drag.would_look_inside(self, number: Size, depth: Int) -> Bool {
  @is_dragged(number - 1)
    and (@is_dragged(number) or any root in @lifted.roots {
      root.start <= @gaps[number - 1].end < root.end and depth > root.depth
    })
}

// The row with this number on the screen is the one between two gaps.
proof fn Drag.finds_row(self, rows: [Row<Node>], number: Int) {
  require @is_drawn_over(rows)

  claim @is_dragged(number) == @shows_dragged(rows, number)
  claim every at in 0..rows.size {
    @is_dragged_at(rows, at, number) == (@is_dragged(number) and at == @gaps[number].end)
  } by {
    if tree.is_visible(rows, @opened, at) { tree.has_gap_above(rows, @opened, @gaps, at) }
  }
}

// The rows that a row hides are dragged just if it is.
proof fn Drag.hides_its_own_kind(self, rows: [Row<Node>], number: Int) {
  require @is_drawn_over(rows), 0 < number < @gaps.size

  spec roots = @lifted.roots
  spec above = @gaps[number - 1].end
  spec gap = @gaps[number]
  claim gap.start == above + 1
  claim every at in gap.start..gap.end {
    selection.covers(roots, at) == selection.covers(roots, above)
  }

  claim selection.covers(roots, above)
    == (selection.staying_above(roots, above) == selection.staying_above(roots, gap.end))
  claim selection.covers(roots, above) or not selection.is_inside(roots, gap.end)

  tree.row_is_between_gaps(rows, @opened, @gaps, number - 1)
  prove every root in roots { not (gap.start <= root.start < gap.end) } by {
    prove tree.is_visible(rows, @opened, root.start)
  }

  prove every at in gap.start..gap.end {
    selection.covers(roots, at) == selection.covers(roots, above)
  } by {
    if roots.first_where(root => root.start <= above < root.end) is some(root) {
      prove root.end >= gap.end
    }
  }

  selection.lifted_rows_add_nothing(roots, above, gap.end)
}

// The gap above a run of dragged rows is a gap of the rows that stay behind too.
proof fn Drag.leaves_a_visible_gap(self, rows: [Row<Node>], top: Int, gap: Gap) {
  require @is_drawn_over(rows), @is_top_of_run(top, top), @is_left_behind(gap, top)

  claim tree.is_visible_gap(@lifted.rest, @opened, gap)

  roots = @lifted.roots
  rest = @lifted.rest
  Gap { start, end } = @gaps[top]
  prove tree.is_visible_gap(rows, @opened, @gaps[top])
  selection.counts_rise(roots, end, rows.size)
  if top == 0 {
    tree.numbers_rise(rows, @opened, max(start - 1, 0), start)
  } else {
    @hides_its_own_kind(rows, top)
    selection.shows_alike(rest, rows, roots, @opened, start - 1)
    prove every i in gap.start..gap.end {
      rest[i].depth > rows[start - 1].depth and not tree.is_visible(rest, @opened, i)
    } by {
      at = selection.staying_index(roots, rows.size, i)
      selection.counts_rise(roots, min(at, start), max(at, start))
      selection.counts_rise(roots, min(at, end), max(at, end))
      selection.shows_alike(rest, rows, roots, @opened, at)
    }
  }

  if gap.end < rest.size { selection.next_is_no_deeper(rest, rows, roots, end) }
}

proof fn Drag.finds_screen_gap(self, rows: [Row<Node>], number: Int, top: Int, gap: Gap) {
  require @is_drawn_over(rows), @is_top_of_run(top, number), @is_left_behind(gap, top)

  claim @is_screen_gap(rows, number, gap)

  @leaves_a_visible_gap(rows, top, gap)
  roots = @lifted.roots
  Gap { start, end } = @gaps[top]
  below = @gaps[number].end
  prove every at in 0..rows.size {
    if tree.is_visible(rows, @opened, at) and not selection.covers(roots, at) {
      (selection.staying_above(roots, at) < gap.start)
        == (tree.drawn_above(rows, @opened, at) < number)
    }
  } by {
    // No visible row is inside the gap, so this one is on one side of it or the other.
    prove tree.is_visible_gap(rows, @opened, @gaps[top])
    tree.numbers_rise(rows, @opened, min(at, below), max(at, below))
    selection.counts_rise(roots, min(at, below), max(at, below))
    selection.counts_rise(roots, min(at, start), max(at, start))
    selection.counts_rise(roots, min(at, end), max(at, end))
  }
}

proof fn Drag.finds_the_run(self, rows: [Row<Node>], number: Int, top: Int) {
  require @is_drawn_over(rows), @is_top_of_run(top, number)

  claim not @shows_dragged(rows, top - 1)
  claim every between in top..number { @shows_dragged(rows, between) } by {
    @finds_row(rows, between)
    selection.counts_rise(@lifted.roots, @gaps[top].end, @gaps[between].end)
    selection.counts_rise(@lifted.roots, @gaps[between].end, @gaps[number].end)
  }

  if top > 0 { @hides_its_own_kind(rows, top) }
}

proof fn Drag.draws_clear_of_run(
  self,
  rows: [Row<Node>],
  number: Size,
  top: Int,
  drawn: Int,
  depth: Size,
) {
  require @is_drawn_over(rows), @is_top_of_run(top, number)
  require drawn == if @would_look_inside(number, depth) { top } else { number }

  claim @is_clear_of_run(drawn, depth, rows, number)

  @finds_the_run(rows, number, top)
  @finds_row(rows, number)
}

// The gaps that a pointer's gap and its line stand for, before either is stored.
proof fn Drag.aims_rightly(self, rows: [Row<Node>], number: Size, gap: Gap) {
  require @is_drawn_over(rows), number < @gaps.size

  spec top = @top_of_run(number)

  require @is_left_behind(gap, top)

  claim @is_screen_gap(rows, number, gap) and @is_screen_gap(rows, top, gap)

  @finds_screen_gap(rows, top, top, gap)
}

proof fn Drag.line_is_nearest(
  self,
  rows: [Row<Node>],
  number: Int,
  gap: Gap,
  accepts: fn(Node?, Node) -> Bool,
) {
  require @is_drawn_over(rows)
  require @pointer is some(pointer) and number == @gap_meant_by(pointer, rows)
  require @is_screen_gap(rows, number, gap)
  require @aim is some(aim)
    and @is_screen_gap(rows, aim.gap, gap)
    and @is_clear_of_run(aim.gap, aim.slot.depth, rows, number)

  claim if @pointer is some(pointer)
      and @lifted.is_nearest(@aim?.slot, gap, pointer.x - @start_x, @options.indent_width, accepts)
      and @line() returns line {
    @is_nearest_line(line, rows, accepts)
  }
}

proof fn Drag.finds_closed_branch(self, pointer: Pointer, rows: [Row<Node>], at: Size) {
  require @is_drawn_over(rows)

  claim (@closed_branch_under(pointer) == some(at)) == @is_on_closed_branch(pointer, rows, at)

  if tree.is_visible(rows, @opened, at) { tree.has_gap_above(rows, @opened, @gaps, at) }
  if pointer.hovered_row(@gaps.size - 1) is some(number) {
    tree.row_is_between_gaps(rows, @opened, @gaps, number)
    tree.closed_branch_hides_rows(rows, @opened, @gaps[number + 1])
  }
}

proof fn Drag.row_lands_on_its_side(
  self,
  aim: Aim,
  gap: Gap,
  before: [Row<Node>],
  after: [Row<Node>],
  i: Int,
  moved: Int,
) {
  require @is_screen_gap(before, aim.gap, gap), @lifted.is_in_gap(aim.slot, gap)
  require @lifted.has_landed(aim.slot, before, after)
  require 0 <= i < before.size, not selection.covers(@lifted.roots, i)
  require aim.slot.at <= moved < aim.slot.at + before.size - @lifted.rest.size

  spec j = @lifted.index_after(aim.slot, before, i)
  claim if tree.is_visible(before, @opened, i) {
    (j < moved) == (tree.drawn_above(before, @opened, i) < aim.gap)
  } else {
    j > moved or not tree.is_visible(after, Set(), j)
  }

  selection.shows_alike(@lifted.rest, before, @lifted.roots, @opened, i)
}

pub proof fn Drag.lands_at_line(
  self,
  aim: Aim,
  roots: [Node],
  before: [Row<Node>],
  after: [Row<Node>],
) {
  require @is_drawn_at_slot(aim, before), @lifted.has_landed(aim.slot, before, after)
  require roots == selection.nodes_of(@lifted.roots)

  claim moves.lands_at_line(roots, aim.gap, before, @opened, after)
  claim every row in after {
    if roots.has(row.node) { row.depth == aim.slot.depth }
  }

  @lifted.stays_a_tree(aim.slot, before, after)
  end = aim.slot.at + before.size - @lifted.rest.size
  prove every moved in 0..after.size {
    if roots.has(after[moved].node) {
      aim.slot.at <= moved < end and after[moved].depth == aim.slot.depth
    }
  } by {
    if roots.find(after[moved].node) is some(number) {
      @lifted.follow_root(aim.slot, before, after, number)
    }
  }

  prove every gap: Gap {
    every moved in aim.slot.at..end {
      every i in 0..before.size {
        every j in 0..after.size {
          if @is_screen_gap(before, aim.gap, gap)
              and @lifted.is_in_gap(aim.slot, gap)
              and before[i].node == after[j].node
              and not moves.is_carried(before, i, roots) {
            if tree.is_visible(before, @opened, i) {
              (j < moved) == (tree.drawn_above(before, @opened, i) < aim.gap)
            } else {
              j > moved or not tree.is_visible(after, Set(), j)
            }
          }
        }
      }
    }
  } by {
    selection.roots_select_themselves(before, @lifted.roots)
    selection.covers_what_is_carried(before, @lifted.roots, roots, i)
    @lifted.follow_row(aim.slot, before, after, i)
    @row_lands_on_its_side(aim, gap, before, after, i, moved)
  }
}

// Each gap of the rows that stay behind is on the screen just above the next of those rows.
proof fn Drag.shows_every_gap(self, rows: [Row<Node>], gap: Gap, below: Int) {
  require @is_drawn_over(rows), tree.is_visible_gap(@lifted.rest, @opened, gap)
  require below
    == if gap.end == @lifted.rest.size {
      rows.size
    } else {
      selection.staying_index(@lifted.roots, rows.size, gap.end)
    }

  spec number = tree.drawn_above(rows, @opened, below)
  claim @is_screen_gap(rows, number, gap) and number != tree.drawn_above(rows, @opened, @held)

  // The gap's number isn't past the end of the screen.
  tree.numbers_rise(rows, @opened, below, rows.size)
  roots = @lifted.roots
  if below < rows.size {
    selection.shows_alike(@lifted.rest, rows, roots, @opened, below)
  }

  tree.numbers_rise(rows, @opened, min(@held, below), max(@held, below))
  prove every at in 0..rows.size {
    if tree.is_visible(rows, @opened, at) and not selection.covers(roots, at) {
      (selection.staying_above(roots, at) < gap.start)
        == (tree.drawn_above(rows, @opened, at) < number)
    }
  } by {
    selection.shows_alike(@lifted.rest, rows, roots, @opened, at)
    selection.counts_rise(roots, min(at, below), max(at, below))
    tree.numbers_rise(rows, @opened, min(at, below), max(at, below))
  }
}
