// Why a slot that's found among the rows that stay behind is the place that the caller named.

part of lifted

spec fn Lifted.holds_selection(self, selected: [Node], rows: [Row<Node>]) -> Bool {
  tree.is_tree(rows)
    and tree.has_no_repeats(rows)
    and @came_from(rows)
    and selection.are_roots_of(@roots, selected, rows)
}

// A node stays behind just if it's outside the selection.
pub proof fn Lifted.may_receive(
  self,
  parent: Node?,
  selected: [Node],
  rows: [Row<Node>],
  accepts: fn(Node?, Node) -> Bool,
) {
  require @holds_selection(selected, rows), if parent is some(node) { tree.has_node(rows, node) }

  claim moves.may_receive(parent, selected, rows, accepts) == @is_accepted_by_node(parent, accepts)

  selection.finds_every_root(rows, @roots, selected)
  if parent is some(node) and rows.find_where(row => row.node == node) is some(at) {
    selection.covers_what_is_carried(rows, @roots, selected, at)
    if @rest.find_where(row => row.node == node) is some(i) {
      prove selection.staying_index(@roots, rows.size, i) == at
    }
  }
}

// A root, or a row that stays, has the same parent among the rows that stay.
proof fn Lifted.is_child_alike(self, slot: Slot, parent: Node?, rows: [Row<Node>], at: Int) {
  require tree.has_no_repeats(rows), @came_from(rows), @is_parent_of(slot, parent)
  require 0 <= at < rows.size, not selection.is_inside(@roots, at)

  claim tree.is_child_of(rows, at, parent)
    == tree.is_parent(@rest, slot.parent, selection.staying_above(@roots, at), rows[at].depth)

  if slot.parent is some(index) {
    outer = selection.staying_index(@roots, rows.size, index)
    selection.encloses_alike(@rest, rows, @roots, outer, at)
  }
}

proof fn Lifted.counts_children_alike(
  self,
  slot: Slot,
  selected: [Node],
  parent: Node?,
  rows: [Row<Node>],
  at: Int,
) {
  require @holds_selection(selected, rows), @is_parent_of(slot, parent), 0 <= at <= rows.size
  decreases at

  claim moves.staying_children_above(rows, at, parent, selected)
    == @children_above(slot.parent, selection.staying_above(@roots, at))

  if at > 0 {
    @counts_children_alike(slot, selected, parent, rows, at - 1)
    selection.covers_what_is_carried(rows, @roots, selected, at - 1)
    if not selection.covers(@roots, at - 1) { @is_child_alike(slot, parent, rows, at - 1) }
  }
}

proof fn Lifted.children_rise(self, parent: Size?, at: Int, below: Int) {
  require 0 <= at <= below

  claim @children_above(parent, at) <= @children_above(parent, below)
  claim if at < below and @is_child(parent, at) {
    @children_above(parent, at) < @children_above(parent, below)
  }

  if at < below { @children_rise(parent, at, below - 1) }
}

// A child that stays is above the slot just if it's above the position.
proof fn Lifted.splits_children(
  self,
  slot: Slot,
  selected: [Node],
  parent: Node?,
  position: Size?,
  rows: [Row<Node>],
  at: Int,
) {
  require @holds_selection(selected, rows), @fits(slot), @is_parent_of(slot, parent)
  require @is_at_position(slot, position), moves.is_staying_child(rows, at, parent, selected)

  spec i = selection.staying_above(@roots, at)
  claim not selection.covers(@roots, at)
  claim (i < slot.at)
    == moves.is_within(moves.staying_children_above(rows, at, parent, selected), position)

  selection.covers_what_is_carried(rows, @roots, selected, at)
  @is_child_alike(slot, parent, rows, at)
  @counts_children_alike(slot, selected, parent, rows, at)
  @children_rise(slot.parent, min(i, slot.at), max(i, slot.at))
}

// Either the roots have been put down in the slot, or they were there already.
pub proof fn Lifted.lands_at_place(
  self,
  slot: Slot,
  selected: [Node],
  parent: Node?,
  position: Size?,
  before: [Row<Node>],
  after: [Row<Node>],
) {
  spec was_there = every origin in @origins { origin.slot == slot }

  require @holds_selection(selected, before), tree.has_no_repeats(after)
  require @fits(slot), @is_parent_of(slot, parent), @is_at_position(slot, position)
  require if was_there { after == before } else { @is_put_down(slot, before, after) }

  claim moves.lands_at_place(selected, parent, position, before, after)

  selection.finds_every_root(before, @roots, selected)
  prove every root in 0..before.size {
    every moved in 0..after.size {
      if moves.is_root(before, root, selected) and before[root].node == after[moved].node {
        tree.is_child_of(after, moved, parent)
      }
    }
  } by {
    if @roots.find_where(other => other.start == root) is some(number) {
      if was_there {
        @is_child_alike(slot, parent, before, root)
      } else {
        @gives_parents(slot, selected, parent, before, after)
      }
    }
  }

  prove every root in 0..before.size {
    every moved in 0..after.size {
      every i in 0..before.size {
        every j in 0..after.size {
          if moves.is_root(before, root, selected)
              and before[root].node == after[moved].node
              and moves.is_staying_child(before, i, parent, selected)
              and before[i].node == after[j].node {
            (j < moved) == moves.is_within(
              moves.staying_children_above(before, i, parent, selected),
              position,
            )
          }
        }
      }
    }
  } by {
    @splits_children(slot, selected, parent, position, before, i)
    if @roots.find_where(other => other.start == root) is some(number) {
      if was_there {
        selection.counts_rise(@roots, min(i, root), max(i, root))
      } else {
        @follow_row(slot, before, after, root)
        @follow_row(slot, before, after, i)
      }
    }
  }
}
