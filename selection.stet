// The nodes that move together, and which of an outline's rows they take along.

import ./moves
import ./tree { Row }

// A node that moves with its subtree, which is the rows from `start` to `end`.
pub data Root<Node> { node: Node, depth: Size, start: Size, end: Size }

pub fn root_at<Node: Key + Copy + Owned>(rows: [Row<Node>], start: Size) -> Root<Node> {
  require start < rows.size

  claim result.start == start and is_root_in(rows, result)

  Root {
    node: rows[start].node,
    depth: rows[start].depth,
    start,
    end: tree.branch_end(rows, start),
  }
}

// Returns the nodes that aren't inside another of them, in reading order. It returns none if any of
// the nodes isn't in the rows.
internal fn find_roots<Node: Key + Copy + Owned>(
  rows: [Row<Node>],
  nodes: [Node],
) -> List<Root<Node>>? {
  proved require tree.has_no_repeats(rows)

  claim (result is not none) == every node in nodes { moves.has_node(rows, node) }
  claim if result is some(roots) { are_roots_of(roots, nodes, rows) }

  var roots = List<Root<Node>>(), missing = Set.of(nodes)
  for at, row in rows {
    is_selected = missing.swap_remove(row.node)
    is_inside = roots.last() is some(root) and at < root.end
    if is_selected and not is_inside { roots.push(root_at(rows, at)) }
  }

  if missing.is_empty() { roots } else { none }
}

// Returns the number of the root that is or contains the row at this index.
internal fn root_around<Node>(roots: [Root<Node>], at: Size) -> Size {
  proved require are_in_order(roots) and covers(roots, at)

  claim result < roots.size and roots[result].start <= at < roots[result].end

  roots.partition_point(root => root.end <= at)
}

// Returns how many rows stay behind above each index of an outline, and then how many do in all.
internal fn count_staying<Node>(roots: [Root<Node>], row_count: Size) -> List<Size> {
  proved require are_in_order(roots)

  claim result.size == row_count + 1 and counts_staying(result, roots)

  var counts: List<Size> = [0], staying: Size = 0, next: Size = 0
  counts.reserve(row_count)
  for at in 0..row_count {
    if roots.get(next) is some(root) and root.start <= at {
      if root.end == at + 1 { next += 1 }
    } else {
      staying += 1
    }

    counts.push(staying)
  }

  counts
}

pub spec fn is_root_in<Node: Equal>(rows: [Row<Node>], root: Root<Node>) -> Bool {
  tree.is_subtree(rows, root.start, root.end)
    and root.node == rows[root.start].node
    and root.depth == rows[root.start].depth
}

// The roots are in reading order, and none is inside another.
pub spec fn are_in_order<Node>(roots: [Root<Node>]) -> Bool {
  every j in 0..roots.size {
    roots[j].start < roots[j].end and every i in 0..j { roots[i].end <= roots[j].start }
  }
}

pub spec fn are_roots_in<Node: Equal>(rows: [Row<Node>], roots: [Root<Node>]) -> Bool {
  are_in_order(roots) and every root in roots { is_root_in(rows, root) }
}

// The row at this index is one of the roots, or is inside one.
pub spec fn covers<Node>(roots: [Root<Node>], at: Int) -> Bool {
  any root in roots { root.start <= at < root.end }
}

// Each root is one of the nodes, and each of the nodes is a root or is inside one.
pub spec fn are_roots_of<Node: Equal>(
  roots: [Root<Node>],
  nodes: [Node],
  rows: [Row<Node>],
) -> Bool {
  are_roots_in(rows, roots)
    and (every root in roots { nodes.has(root.node) })
    and every at in 0..rows.size {
      if nodes.has(rows[at].node) { covers(roots, at) }
    }
}

pub spec fn counts_staying<Node>(counts: [Size], roots: [Root<Node>]) -> Bool {
  counts.size > 0 and counts[0] == 0 and every at in 0..counts.size - 1 {
    counts[at + 1] == counts[at] + if covers(roots, at) { 0 } else { 1 }
  }
}
