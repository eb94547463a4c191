// Why putting a branch down makes the move that's reported.

part of lifted

// Describes a slot as the caller does.
spec fn Lifted.is_place(self, slot: Slot, place: Place<Node>) -> Bool {
  @fits(slot) and match slot.parent {
    some(index) => place.parent == some(@rest[index].node)
      and place.position == moves.count_at_depth(@rest[index + 1..slot.at], slot.depth)
    none =>
      place.parent is none and place.position == moves.count_at_depth(@rest[..slot.at], slot.depth)
  }
}

// A node's place depends only on the rows above it.
proof fn is_at_slot<Node: Key + Copy + Owned>(
  lifted: Lifted<Node>,
  slot: Slot,
  place: Place<Node>,
  rows: [Row<Node>],
) {
  require lifted.is_place(slot, place), slot.at < rows.size
  require rows[slot.at].node == lifted.branch[0].node and rows[slot.at].depth == slot.depth
  require every i in 0..slot.at {
    rows[i].node == lifted.rest[i].node and rows[i].depth == lifted.rest[i].depth
  }

  claim moves.is_at(rows, lifted.branch[0].node, place)
}

// Where the row at this index goes when the branch is put in the slot.
spec fn Lifted.index_after(self, slot: Slot, index: Int) -> Int {
  if @origin <= index < @origin + @branch.size { return slot.at + index - @origin }
  in_rest = if index < @origin { index } else { index - @branch.size }
  if in_rest < slot.at { in_rest } else { in_rest + @branch.size }
}

proof fn follow_row<Node: Key + Copy + Owned>(
  lifted: Lifted<Node>,
  slot: Slot,
  before: [Row<Node>],
  after: [Row<Node>],
  i: Int,
) {
  require lifted.came_from(before), lifted.is_put_down(slot, after), 0 <= i < before.size

  spec j = lifted.index_after(slot, i)
  claim 0 <= j < after.size and after[j].node == before[i].node
  claim after[j].is_expanded == (before[i].is_expanded or moves.is_ancestor(after, j, slot.at))
}

proof fn follow_every_row<Node: Key + Copy + Owned>(
  lifted: Lifted<Node>,
  slot: Slot,
  before: [Row<Node>],
  after: [Row<Node>],
) {
  require lifted.came_from(before), lifted.is_put_down(slot, after), tree.has_no_repeats(after)

  claim moves.keeps_every_node(before, after)
  claim moves.opens_only_ancestors(lifted.branch[0].node, before, after)

  prove every i in 0..before.size { moves.has_node(after, before[i].node) } by {
    follow_row(lifted, slot, before, after, i)
  }

  prove every i in 0..before.size {
    every j in 0..after.size {
      if before[i].node == after[j].node {
        after[j].is_expanded == (before[i].is_expanded or moves.is_ancestor(after, j, slot.at))
      }
    }
  } by {
    follow_row(lifted, slot, before, after, i)
  }
}

proof fn follow_branch<Node: Key + Copy + Owned>(
  lifted: Lifted<Node>,
  slot: Slot,
  before: [Row<Node>],
  after: [Row<Node>],
) {
  require lifted.came_from(before), lifted.fits(slot), lifted.is_put_down(slot, after)

  claim moves.moves_only_its_branch(lifted.branch[0].node, before, after)

  prove moves.is_branch_moved(before, after, lifted.origin, slot.at, lifted.branch.size)
}

proof fn follow_parent<Node: Key + Copy + Owned>(
  lifted: Lifted<Node>,
  slot: Slot,
  before: [Row<Node>],
  after: [Row<Node>],
  i: Size,
  parent: Size,
) {
  require lifted.came_from(before), lifted.fits(slot), lifted.is_put_down(slot, after)
  require i < before.size, i != lifted.origin, tree.is_parent(before, parent, i, before[i].depth)

  spec j = lifted.index_after(slot, i)
  spec q = lifted.index_after(slot, parent)
  claim 0 <= q < j < after.size and after[q].node == before[parent].node
  claim tree.is_parent(after, q, j, after[j].depth)
}

proof fn follow_every_parent<Node: Key + Copy + Owned>(
  lifted: Lifted<Node>,
  slot: Slot,
  before: [Row<Node>],
  after: [Row<Node>],
) {
  require lifted.came_from(before), lifted.fits(slot), lifted.is_put_down(slot, after)
  require tree.has_no_repeats(after)

  claim moves.keeps_other_parents(lifted.branch[0].node, before, after)

  prove every i in 0..before.size {
    if i != lifted.origin {
      moves.has_same_parent(before, i, after, lifted.index_after(slot, i))
    }
  } by {
    prove every p in 0..i {
      if tree.is_parent(before, p, i, before[i].depth) {
        j = lifted.index_after(slot, i)
        any q in 0..j {
          tree.is_parent(after, q, j, after[j].depth) and before[p].node == after[q].node
        }
      }
    } by {
      follow_parent(lifted, slot, before, after, i, p)
    }
  }
}

// A node that was visible leaves a gap on the screen.
pub proof fn Lifted.leaves_a_gap(self, opened: Set<Node>, gaps: [Gap]) {
  require @was_visible(), tree.are_visible_gaps(@rest, opened, gaps)

  claim any gap in gaps { gap.end == @origin }

  gap = gaps[tree.drawn_above(@rest, opened, @origin)]
  tree.numbers_rise(@rest, opened, min(gap.end, @origin), max(gap.end, @origin))
}
