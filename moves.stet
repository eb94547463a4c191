// A move as the caller sees it, and what it has to mean. The rules here are stated only in terms of
// the rows before and after, and know nothing of how the move was worked out.

import ./tree { Row }

// `parent` is none at the top level. `position` counts the parent's children from 0, leaving out
// the node that's moving, so remove it from its old place before you insert it at the new one.
pub data Place<Node> { parent: Node?, position: Size }

pub data Move<Node> { node: Node, from: Place<Node>, to: Place<Node> }

// ## Every move

pub spec fn keeps_every_node<Node: Equal>(before: [Row<Node>], after: [Row<Node>]) -> Bool {
  after.size == before.size and every i in 0..before.size { tree.has_node(after, before[i].node) }
}

// The branches around the node are open, and every other is as it was before.
pub spec fn opens_only_ancestors<Node: Equal>(
  node: Node,
  before: [Row<Node>],
  after: [Row<Node>],
) -> Bool {
  every moved in 0..after.size {
    every i in 0..before.size {
      every j in 0..after.size {
        if after[moved].node == node and before[i].node == after[j].node {
          after[j].is_expanded == (before[i].is_expanded or tree.is_ancestor(after, j, moved))
        }
      }
    }
  }
}

// ## One node

// The node has gone where the move says with its subtree, and nothing else has changed.
pub spec fn is_sound<Node: Equal + Copy>(
  move: Move<Node>,
  before: [Row<Node>],
  after: [Row<Node>],
) -> Bool {
  stays_out_of_itself(move, before)
    and keeps_every_node(before, after)
    and moves_only_its_branch(move.node, before, after)
    and keeps_other_parents(move.node, before, after)
    and is_at(before, move.node, move.from)
    and is_at(after, move.node, move.to)
    and opens_only_ancestors(move.node, before, after)
}

// The new parent is neither the node nor one of its descendants.
pub spec fn stays_out_of_itself<Node: Equal + Copy>(move: Move<Node>, rows: [Row<Node>]) -> Bool {
  every moved in 0..rows.size {
    every parent in 0..rows.size {
      if rows[moved].node == move.node and move.to.parent == some(rows[parent].node) {
        parent != moved and not tree.is_ancestor(rows, moved, parent)
      }
    }
  }
}

// The node's subtree is cut out of the rows and put in again whole.
pub spec fn moves_only_its_branch<Node: Equal>(
  node: Node,
  before: [Row<Node>],
  after: [Row<Node>],
) -> Bool {
  any from in 0..before.size {
    any to in 0..after.size {
      any size in 1..=before.size {
        before[from].node == node and is_branch_moved(before, after, from, to, size)
      }
    }
  }
}

// The subtree of `size` rows that began at `from` now begins at `to`, and has the same shape. The
// other rows keep their order and depths.
pub spec fn is_branch_moved<Node: Equal>(
  before: [Row<Node>],
  after: [Row<Node>],
  from: Int,
  to: Int,
  size: Int,
) -> Bool {
  after.size == before.size
    and tree.is_subtree(before, from, from + size)
    and tree.is_subtree(after, to, to + size)
    and (every i in from..from + size {
      moved = after[i - from + to]
      moved.node == before[i].node
        and moved.depth - after[to].depth == before[i].depth - before[from].depth
    })
    and every i in 0..before.size - size {
      was = before[if i < from { i } else { i + size }]
      now = after[if i < to { i } else { i + size }]
      now.node == was.node and now.depth == was.depth
    }
}

// No other node changes its parent, whether it's inside the subtree or outside it.
pub spec fn keeps_other_parents<Node: Equal>(
  node: Node,
  before: [Row<Node>],
  after: [Row<Node>],
) -> Bool {
  every i in 0..before.size {
    every j in 0..after.size {
      if before[i].node == after[j].node and before[i].node != node {
        tree.has_same_parent(before, i, after, j)
      }
    }
  }
}

// The node is in the rows, with that parent and that many siblings before it.
pub spec fn is_at<Node: Equal + Copy>(rows: [Row<Node>], node: Node, place: Place<Node>) -> Bool {
  any at in 0..rows.size {
    rows[at].node == node and any parent: Size? { is_place_of(rows, at, parent, place) }
  }
}

pub spec fn is_place_of<Node: Equal + Copy>(
  rows: [Row<Node>],
  at: Int,
  parent: Size?,
  place: Place<Node>,
) -> Bool {
  0 <= at < rows.size and tree.is_parent(rows, parent, at, rows[at].depth) and match parent {
    some(index) => place.parent == some(rows[index].node)
      and place.position == tree.count_at_depth(rows[index + 1..at], rows[at].depth)
    none =>
      place.parent is none and place.position == tree.count_at_depth(rows[..at], rows[at].depth)
  }
}

// ## A selection

// The row is one of the selected nodes, and isn't inside another.
pub spec fn is_root<Node: Equal>(rows: [Row<Node>], at: Int, selected: [Node]) -> Bool {
  0 <= at < rows.size and selected.has(rows[at].node) and every outer in 0..at {
    if tree.is_ancestor(rows, outer, at) { not selected.has(rows[outer].node) }
  }
}

// The row is one of the selected nodes, or one of their descendants.
pub spec fn is_carried<Node: Equal>(rows: [Row<Node>], at: Int, selected: [Node]) -> Bool {
  any top in 0..rows.size {
    selected.has(rows[top].node) and (top == at or tree.is_ancestor(rows, top, at))
  }
}

// The moves are of roots, which all go to one parent that accepts every root. Either there are none
// and nothing has changed, or the whole selection has gone there.
pub spec fn moves_whole_or_not_at_all<Node: Equal + Copy>(
  made: [Move<Node>],
  selected: [Node],
  before: [Row<Node>],
  after: [Row<Node>],
  accepts: fn(Node?, Node) -> Bool,
) -> Bool {
  first = made.first() else return after == before
  parent = first.to.parent
  is_sound_together(selected, parent, before, after)
    and (every at in 0..before.size {
      if is_root(before, at, selected) { accepts(parent, before[at].node) }
    })
    and every number, move in made {
      move.to.parent == parent
        and (any at in 0..before.size {
          before[at].node == move.node and is_root(before, at, selected)
        })
        and every earlier in 0..number { made[earlier].node != move.node }
    }
}

// A selection has gone to this parent whole, and nothing else has changed.
pub spec fn is_sound_together<Node: Equal + Copy>(
  selected: [Node],
  parent: Node?,
  before: [Row<Node>],
  after: [Row<Node>],
) -> Bool {
  stays_out_of_selection(selected, parent, before)
    and keeps_every_node(before, after)
    and gives_only_roots_the_parent(selected, parent, before, after)
    and gathers_in_order(selected, before, after)
    and every at in 0..before.size {
      if is_root(before, at, selected) { opens_only_ancestors(before[at].node, before, after) }
    }
}

// The new parent is neither a selected node nor one of their descendants.
pub spec fn stays_out_of_selection<Node: Equal + Copy>(
  selected: [Node],
  parent: Node?,
  rows: [Row<Node>],
) -> Bool {
  every at in 0..rows.size {
    if parent == some(rows[at].node) { not is_carried(rows, at, selected) }
  }
}

// Every root is now a child of this parent, and no other node changes its parent.
pub spec fn gives_only_roots_the_parent<Node: Equal + Copy>(
  selected: [Node],
  parent: Node?,
  before: [Row<Node>],
  after: [Row<Node>],
) -> Bool {
  every i in 0..before.size {
    every j in 0..after.size {
      if before[i].node == after[j].node {
        if is_root(before, i, selected) {
          tree.is_child_of(after, j, parent)
        } else {
          tree.has_same_parent(before, i, after, j)
        }
      }
    }
  }
}

// The rows that are carried end up in one unbroken run. They keep their order, and so do the
// others.
pub spec fn gathers_in_order<Node: Equal>(
  selected: [Node],
  before: [Row<Node>],
  after: [Row<Node>],
) -> Bool {
  any start in 0..after.size {
    any end in 0..=after.size { is_gathered(selected, before, after, start, end) }
  }
}

pub spec fn is_gathered<Node: Equal>(
  selected: [Node],
  before: [Row<Node>],
  after: [Row<Node>],
  start: Int,
  end: Int,
) -> Bool {
  every i in 0..before.size {
    every j in 0..after.size {
      if before[i].node == after[j].node {
        is_carried(before, i, selected) == (start <= j < end) and every earlier in 0..i {
          every other in j..after.size {
            if before[earlier].node == after[other].node {
              (start <= other < end) != (start <= j < end)
            }
          }
        }
      }
    }
  }
}

// ## A drop at a line

// The roots appear right at a line that was drawn beneath `gap` rows. Of the other rows that were
// on the screen, just those above the line come before them, and no hidden row has appeared above
// them.
pub spec fn lands_at_line<Node: Key>(
  roots: [Node],
  gap: Int,
  before: [Row<Node>],
  opened: Set<Node>,
  after: [Row<Node>],
) -> Bool {
  every moved in 0..after.size {
    every i in 0..before.size {
      every j in 0..after.size {
        if roots.has(after[moved].node)
            and before[i].node == after[j].node
            and not is_carried(before, i, roots) {
          if tree.is_visible(before, opened, i) {
            (j < moved) == (tree.drawn_above(before, opened, i) < gap)
          } else {
            j > moved or not tree.is_visible(after, Set(), j)
          }
        }
      }
    }
  }
}

// ## A move to a named place

// The parent accepts every root, and isn't in any of their subtrees.
pub spec fn may_receive<Node: Equal + Copy>(
  parent: Node?,
  selected: [Node],
  rows: [Row<Node>],
  accepts: fn(Node?, Node) -> Bool,
) -> Bool {
  stays_out_of_selection(selected, parent, rows) and every at in 0..rows.size {
    if is_root(rows, at, selected) { accepts(parent, rows[at].node) }
  }
}

// In `after`, every root is a child of this parent. Of its children that stay behind, the first
// `position` come before the roots and the others after them. With no position, all come before.
pub spec fn lands_at_place<Node: Equal + Copy>(
  selected: [Node],
  parent: Node?,
  position: Size?,
  before: [Row<Node>],
  after: [Row<Node>],
) -> Bool {
  every root in 0..before.size {
    every moved in 0..after.size {
      if is_root(before, root, selected) and before[root].node == after[moved].node {
        tree.is_child_of(after, moved, parent) and every i in 0..before.size {
          every j in 0..after.size {
            if is_staying_child(before, i, parent, selected) and before[i].node == after[j].node {
              (j < moved)
                == is_within(staying_children_above(before, i, parent, selected), position)
            }
          }
        }
      }
    }
  }
}

// The child with this many siblings before it is above the position. Every child is if there's
// none.
pub spec fn is_within(siblings: Int, position: Size?) -> Bool {
  if position is some(limit) { siblings < limit }
}

pub spec fn is_staying_child<Node: Equal + Copy>(
  rows: [Row<Node>],
  at: Int,
  parent: Node?,
  selected: [Node],
) -> Bool {
  tree.is_child_of(rows, at, parent) and not is_carried(rows, at, selected)
}

pub spec fn staying_children_above<Node: Equal + Copy>(
  rows: [Row<Node>],
  at: Int,
  parent: Node?,
  selected: [Node],
) -> Int {
  if at <= 0 { return 0 }
  staying_children_above(rows, at - 1, parent, selected)
    + if is_staying_child(rows, at - 1, parent, selected) { 1 } else { 0 }
}
