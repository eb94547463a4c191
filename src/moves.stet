// A move as the caller sees it, and what it has to mean. The rules here are stated only in terms of
// the rows before and after, and know nothing of how the move was worked out.

import ./tree { Row }

// `parent` is none at the top level. `position` counts the parent's children from 0, leaving out
// the node that's moving, so remove it from its old place before you insert it at the new one.
pub data Place<Node> { parent: Node?, position: Size }

pub data Move<Node> { node: Node, from: Place<Node>, to: Place<Node> }

pub spec fn is_sound<Node: Equal + Copy>(
  move: Move<Node>,
  before: [Row<Node>],
  after: [Row<Node>],
) -> Bool {
  stays_out_of_itself(move, before)
    and keeps_every_node(before, after)
    and is_at(before, move.node, move.from)
    and is_at(after, move.node, move.to)
    and opens_only_ancestors(move.node, before, after)
}

// The new parent is neither the node nor one of its descendants.
pub spec fn stays_out_of_itself<Node: Equal + Copy>(move: Move<Node>, rows: [Row<Node>]) -> Bool {
  every moved in 0..rows.size {
    every parent in 0..rows.size {
      if rows[moved].node == move.node and move.to.parent == some(rows[parent].node) {
        parent != moved and not is_ancestor(rows, moved, parent)
      }
    }
  }
}

pub spec fn keeps_every_node<Node: Equal>(before: [Row<Node>], after: [Row<Node>]) -> Bool {
  after.size == before.size and every i in 0..before.size { has_node(after, before[i].node) }
}

// The node is in the rows, with that parent and that many siblings before it.
pub spec fn is_at<Node: Equal + Copy>(rows: [Row<Node>], node: Node, place: Place<Node>) -> Bool {
  any at in 0..rows.size {
    rows[at].node == node and any parent: Size? { is_place_of(rows, at, parent, place) }
  }
}

pub spec fn is_place_of<Node: Equal + Copy>(
  rows: [Row<Node>],
  at: Int,
  parent: Size?,
  place: Place<Node>,
) -> Bool {
  0 <= at < rows.size and tree.is_parent(rows, parent, at, rows[at].depth) and match parent {
    some(index) => place.parent == some(rows[index].node)
      and place.position == count_at_depth(rows[index + 1..at], rows[at].depth)
    none => place.parent is none and place.position == count_at_depth(rows[..at], rows[at].depth)
  }
}

// The branches around the node are open, and every other is as it was before.
pub spec fn opens_only_ancestors<Node: Equal>(
  node: Node,
  before: [Row<Node>],
  after: [Row<Node>],
) -> Bool {
  every moved in 0..after.size {
    every i in 0..before.size {
      every j in 0..after.size {
        if after[moved].node == node and before[i].node == after[j].node {
          after[j].is_expanded == (before[i].is_expanded or is_ancestor(after, j, moved))
        }
      }
    }
  }
}

pub spec fn count_at_depth<Node>(rows: [Row<Node>], depth: Int) -> Int {
  rows.count(row => row.depth == depth)
}

pub spec fn has_node<Node: Equal>(rows: [Row<Node>], node: Node) -> Bool {
  any at in 0..rows.size { rows[at].node == node }
}

pub spec fn is_ancestor<Node>(rows: [Row<Node>], outer: Int, inner: Int) -> Bool {
  0 <= inner < rows.size and tree.encloses(rows, outer, inner, rows[inner].depth)
}
