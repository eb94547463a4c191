// The nodes that move together, and which of an outline's rows they take along.

part proofs/selection

import ./moves
import ./tree { Row }

// A node that moves with its subtree, which is the rows from `start` to `end`.
pub data Root<Node> { node: Node, depth: Size, start: Size, end: Size }

pub fn root_at<Node: Key + Copy + Owned>(rows: [Row<Node>], start: Size) -> Root<Node> {
  require start < rows.size

  claim result.start == start and is_root_in(rows, result)

  Root {
    node: rows[start].node,
    depth: rows[start].depth,
    start,
    end: tree.branch_end(rows, start),
  }
}

// Returns the nodes that aren't inside another of them, in reading order. It returns none if any of
// the nodes isn't in the rows.
internal fn find_roots<Node: Key + Copy + Owned>(
  rows: [Row<Node>],
  nodes: [Node],
) -> List<Root<Node>>? {
  proved require tree.has_no_repeats(rows)

  claim (result is not none) == tree.has_every_node(rows, nodes)
  claim if result is some(roots) { are_roots_of(roots, nodes, rows) }

  var roots = List<Root<Node>>(), missing = Set.of(nodes)
  for at, row in rows {
    invariant every node: Node {
      missing.has(node) == (nodes.has(node) and every i in 0..at { rows[i].node != node })
    }

    invariant are_roots_in(rows, roots)
    invariant every root in roots { root.start < at and nodes.has(root.node) }
    invariant every i in 0..at {
      if nodes.has(rows[i].node) { covers(roots, i) }
    }

    is_selected = missing.swap_remove(row.node)
    is_carried = roots.last() is some(root) and at < root.end
    if is_selected and not is_carried { roots.push(root_at(rows, at)) }
  }

  if missing.is_empty() { roots } else { none }
}

// The row at this index is one of the roots, or is inside one.
pub spec fn covers<Node>(roots: [Root<Node>], at: Int) -> Bool {
  any root in roots { root.start <= at < root.end }
}

// The code for `covers`, which finds the answer by a binary search.
internal fn covers_by_search<Node>(roots: [Root<Node>], at: Size) -> Bool {
  proved require are_in_order(roots)

  claim result == covers(roots, at)

  // This is asked of every row that's drawn, so a lone root is spared the search.
  next = if roots.size == 1 { 0 } else { roots.partition_point(root => root.end <= at) }
  roots.get(next) is some(root) and root.start <= at < root.end
}

// Returns the number of the root that is or contains the row at this index.
internal fn root_around<Node>(roots: [Root<Node>], at: Size) -> Size {
  proved require are_in_order(roots) and covers(roots, at)

  claim result < roots.size and roots[result].start <= at < roots[result].end

  roots.partition_point(root => root.end <= at)
}

// Returns the rows that aren't in any of the roots' subtrees.
internal fn staying_rows<Node: Key + Copy + Owned>(
  rows: [Row<Node>],
  roots: [Root<Node>],
) -> List<Row<Node>> {
  proved require are_roots_in(rows, roots)

  claim are_staying_rows(result, rows, roots)

  var rest = List<Row<Node>>(), done: Size = 0
  for number, root in roots {
    // Everything up to the end of the last root's subtree has been copied or skipped.
    invariant done == if number == 0 { 0 } else { roots[number - 1].end }

    // Of those rows, `rest` has just the ones that stay.
    invariant done <= rows.size and are_staying_rows(rest, rows[..done], roots)

    proof copies_a_run(rest, rows, roots, number, done, root.start)
    rest.extend(rows[done..root.start])
    done = root.end
  }

  proof copies_a_run(rest, rows, roots, roots.size, done, rows.size)
  rest.extend(rows[done..])
  rest
}

pub spec fn nodes_of<Node: Copy>(roots: [Root<Node>]) -> [Node] { roots.map(root => root.node) }

pub spec fn is_root_in<Node: Equal>(rows: [Row<Node>], root: Root<Node>) -> Bool {
  tree.is_subtree(rows, root.start, root.end)
    and root.node == rows[root.start].node
    and root.depth == rows[root.start].depth
}

// The roots are in reading order, and none is inside another.
pub spec fn are_in_order<Node>(roots: [Root<Node>]) -> Bool {
  every j in 0..roots.size {
    roots[j].start < roots[j].end and every i in 0..j { roots[i].end <= roots[j].start }
  }
}

pub spec fn are_roots_in<Node: Equal>(rows: [Row<Node>], roots: [Root<Node>]) -> Bool {
  are_in_order(roots) and every root in roots { is_root_in(rows, root) }
}

// Each root is one of the nodes, and each of the nodes is a root or is inside one.
pub spec fn are_roots_of<Node: Equal>(
  roots: [Root<Node>],
  nodes: [Node],
  rows: [Row<Node>],
) -> Bool {
  are_roots_in(rows, roots)
    and (every root in roots { nodes.has(root.node) })
    and every at in 0..rows.size {
      if nodes.has(rows[at].node) { covers(roots, at) }
    }
}

// How many of the rows above this index stay behind. For one that stays, that's its new index.
pub spec fn staying_above<Node>(roots: [Root<Node>], at: Int) -> Int {
  claim 0 <= result <= max(at, 0)

  if at <= 0 { return 0 }
  staying_above(roots, at - 1) + if covers(roots, at - 1) { 0 } else { 1 }
}

pub spec fn are_staying_rows<Node: Equal>(
  rest: [Row<Node>],
  rows: [Row<Node>],
  roots: [Root<Node>],
) -> Bool {
  rest.size == staying_above(roots, rows.size) and every at in 0..rows.size {
    if not covers(roots, at) {
      staying_above(roots, at) < rest.size and rest[staying_above(roots, at)] == rows[at]
    }
  }
}
