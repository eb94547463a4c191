// Why the gaps of the rows that stay behind line up with those on the screen.

part of drag

proof fn staying_row_shows_alike<Node: Key + Copy + Owned>(
  lifted: Lifted<Node>,
  rows: [Row<Node>],
  opened: Set<Node>,
  i: Int,
) {
  require lifted.came_from(rows), 0 <= i < lifted.rest.size

  spec at = lifted.index_before(i)
  claim tree.is_visible(rows, opened, at) == tree.is_visible(lifted.rest, opened, i)

  lifted.where_rows_are(rows)
  prove every outer in 0..i {
    tree.encloses(lifted.rest, outer, i, lifted.rest[i].depth)
      == tree.encloses(rows, lifted.index_before(outer), at, rows[at].depth)
  }

  // No dragged row is an ancestor of one that stays, so it can't hide it.
  prove every outer in lifted.origin..lifted.origin + lifted.branch.size {
    not tree.encloses(rows, outer, at, rows[at].depth)
  }
}

proof fn dragged_row_shows_alike<Node: Key + Copy + Owned>(
  lifted: Lifted<Node>,
  rows: [Row<Node>],
  opened: Set<Node>,
  i: Int,
) {
  require lifted.came_from(rows), tree.is_visible(rows, Set(), lifted.origin)
  require 0 <= i < lifted.branch.size, every row in lifted.branch { not opened.has(row.node) }

  spec at = lifted.origin + i
  claim tree.is_visible(rows, opened, at) == tree.is_visible(lifted.branch, Set(), i)

  prove every outer in 0..i {
    tree.encloses(lifted.branch, outer, i, lifted.branch[i].depth)
      == tree.encloses(rows, lifted.origin + outer, at, rows[at].depth)
  }
}

// The screen has the rows that stay behind, with the dragged ones where they were.
proof fn same_screen<Node: Key + Copy + Owned>(
  lifted: Lifted<Node>,
  rows: [Row<Node>],
  opened: Set<Node>,
) {
  require lifted.came_from(rows), tree.is_visible(rows, Set(), lifted.origin)
  require every row in lifted.branch { not opened.has(row.node) }

  spec rest = lifted.rest
  spec origin = lifted.origin
  spec size = lifted.branch.size
  spec own_rows = tree.drawn_above(lifted.branch, Set(), size)
  claim every i in 0..rest.size {
    tree.is_visible(rows, opened, lifted.index_before(i)) == tree.is_visible(rest, opened, i)
  }

  claim every i in 0..=rest.size {
    tree.drawn_above(rows, opened, lifted.index_before(i))
      == tree.drawn_above(rest, opened, i) + if i < origin { 0 } else { own_rows }
  }

  claim tree.drawn_above(rows, opened, origin) == tree.drawn_above(rest, opened, origin)
  claim tree.drawn_above(rows, opened, origin + size)
    == tree.drawn_above(rest, opened, origin) + own_rows
  claim tree.drawn_above(rows, opened, rows.size)
    == tree.drawn_above(rest, opened, rest.size) + own_rows

  prove every i in 0..rest.size {
    tree.is_visible(rows, opened, lifted.index_before(i)) == tree.is_visible(rest, opened, i)
  } by {
    staying_row_shows_alike(lifted, rows, opened, i)
  }

  prove every i in 0..size {
    tree.is_visible(rows, opened, origin + i) == tree.is_visible(lifted.branch, Set(), i)
  } by {
    dragged_row_shows_alike(lifted, rows, opened, i)
  }

  tree.same_room(rows, opened, origin, lifted.branch, Set(), 0, size)
}

proof fn Drag.finds_screen_gap(self, rows: [Row<Node>], number: Int) {
  require @is_over(rows), 0 <= number < @gaps.size + @own_rows

  spec gap = @gaps[@staying_above(number)]
  claim @is_screen_gap(rows, number, gap)

  same_screen(@lifted, rows, @opened)
  tree.visible_rows_are_numbered(@lifted.rest, @opened)
}

pub proof fn Drag.line_is_nearest(self, rows: [Row<Node>], accepts: fn(Node?, Node) -> Bool) {
  require @is_over(rows), if @pointer is some(pointer) { @is_aimed_at(pointer, accepts) }

  claim @is_nearest_line(@line(), rows, accepts)

  same_screen(@lifted, rows, @opened)
  if @pointer is some(pointer) { @finds_screen_gap(rows, pointer.gap(@row_count(), @home)) }
}

// Opening the branches around the slot shows no row above it that was hidden.
proof fn shows_nothing_above<Node: Key + Copy + Owned>(
  lifted: Lifted<Node>,
  opened: Set<Node>,
  gap: Gap,
  slot: Slot,
  after: [Row<Node>],
  i: Int,
) {
  require tree.is_visible_gap(lifted.rest, opened, gap), lifted.is_in_gap(slot, gap)
  require lifted.is_put_down(slot, after), 0 <= i < slot.at, tree.is_visible(after, Set(), i)

  claim tree.is_visible(lifted.rest, opened, i)
}

pub proof fn Drag.lands_at_line(self, before: [Row<Node>], after: [Row<Node>]) {
  require @is_over(before), tree.has_no_repeats(after)
  require @aim is some(aim) and @lifted.is_put_down(aim.slot, after)

  claim if @aim is some(aim) {
    moves.lands_at_line(@lifted.branch[0].node, aim.gap, before, @opened, after)
  }

  aim = @aim else return
  gap = @gaps[@staying_above(aim.gap)]
  prove every i in 0..before.size {
    every j in 0..after.size {
      if before[i].node == after[j].node
          and not moves.is_in_branch(before, i, @lifted.branch[0].node) {
        if tree.is_visible(before, @opened, i) {
          (j < aim.slot.at) == (tree.drawn_above(before, @opened, i) < aim.gap)
        } else {
          j > aim.slot.at or not tree.is_visible(after, Set(), j)
        }
      }
    }
  } by {
    @lifted.where_rows_are(before)
    prove if @lifted.origin < i < @lifted.origin + @lifted.branch.size {
      moves.is_ancestor(before, @lifted.origin, i)
    }

    prove not (@lifted.origin <= i < @lifted.origin + @lifted.branch.size)
    in_rest = if i < @lifted.origin { i } else { i - @lifted.branch.size }
    prove after[if in_rest < aim.slot.at { in_rest } else { in_rest + @lifted.branch.size }].node
      == before[i].node
    prove j == if in_rest < aim.slot.at { in_rest } else { in_rest + @lifted.branch.size }
    @finds_screen_gap(before, aim.gap)
    staying_row_shows_alike(@lifted, before, @opened, in_rest)
    if j < aim.slot.at and tree.is_visible(after, Set(), j) {
      shows_nothing_above(@lifted, @opened, gap, aim.slot, after, j)
    }
  }

  prove after[aim.slot.at].node == @lifted.branch[0].node
}

proof fn Drag.finds_closed_branch(self, pointer: Pointer, rows: [Row<Node>], i: Size) {
  require @is_over(rows)

  claim (@closed_branch_under(pointer) == some(i)) == @is_on_closed_branch(pointer, rows, i)

  spec rest = @lifted.rest
  spec number = tree.drawn_above(rest, @opened, i)
  same_screen(@lifted, rows, @opened)
  if i < rest.size and tree.is_visible(rest, @opened, i) {
    tree.numbers_rise(rest, @opened, i, rest.size)
    tree.numbers_rise(rest, @opened, min(i, @lifted.origin), max(i, @lifted.origin))
    spec beneath = @gaps[number + 1]
    tree.numbers_rise(rest, @opened, min(i, beneath.start - 1), max(i, beneath.start - 1))
    prove beneath.start == i + 1
    tree.closed_branch_hides_rows(rest, @opened, beneath)
  }
}

pub proof fn Drag.hovers_rightly(self, earlier: Drag<Node>, rows: [Row<Node>], now: Duration) {
  require earlier.is_over(rows)
  require if @pointer is some(pointer) {
    @has_rested_on(earlier.closed_branch_under(pointer), earlier, now)
  } else {
    identical(self, earlier)
  }

  claim @has_hovered(earlier, rows, now)

  pointer = @pointer else return
  prove every i: Size {
    (earlier.closed_branch_under(pointer) == some(i))
      == earlier.is_on_closed_branch(pointer, rows, i)
  } by {
    earlier.finds_closed_branch(pointer, rows, i)
  }
}
