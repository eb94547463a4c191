// An outline as a flat list of rows in reading order, each with its depth. A node's subtree is then
// one run of rows, and nothing needs recursion, however deep the outline is.

// A row's parent is the nearest row above it that's one level shallower. Top-level rows have
// depth 0.
pub data Row<Node> { node: Node, depth: Size = 0, is_expanded: Bool = false }

pub type InvalidRow<Node> =
  | repeated(Node)       // Two rows with one node couldn't be told apart in a move.
  | has_no_parent(Node)  // It's more than one level deeper than the row above it.

// The greatest depth that a row can have at this index.
pub spec fn deepest_at<Node>(rows: [Row<Node>], at: Int) -> Int {
  if 0 < at <= rows.size { rows[at - 1].depth + 1 } else { 0 }
}

// Every row is at the top level or has a parent.
pub spec fn is_tree<Node>(rows: [Row<Node>]) -> Bool {
  every at in 0..rows.size { rows[at].depth <= deepest_at(rows, at) }
}

pub spec fn has_no_repeats<Node: Equal>(rows: [Row<Node>]) -> Bool {
  every i in 0..rows.size {
    every j in 0..i { rows[i].node != rows[j].node }
  }
}

pub fn validate<Node: Key + Copy + Owned>(rows: [Row<Node>]) fails InvalidRow<Node> {
  claim succeeds == (is_tree(rows) and has_no_repeats(rows))

  var seen = Set<Node>()
  for at, row in rows {
    deepest = if at == 0 { 0 } else { rows[at - 1].depth + 1 }
    if row.depth > deepest { fail :has_no_parent(row.node) }
    if not seen.add(row.node) { fail :repeated(row.node) }
  }
}

pub fn has_children<Node>(rows: [Row<Node>], at: Size) -> Bool {
  rows.get(at + 1) is some(next) and next.depth > rows[at].depth
}

// Returns the index just past the last descendant of the row at `start`.
pub fn branch_end<Node>(rows: [Row<Node>], start: Size) -> Size {
  require start < rows.size

  claim start < result <= rows.size
  claim every at in start + 1..result { rows[at].depth > rows[start].depth }
  claim result == rows.size or rows[result].depth <= rows[start].depth

  var end = start + 1
  while end < rows.size and rows[end].depth > rows[start].depth { end += 1 }
  end
}

// Returns the indexes of the rows that no closed branch hides.
pub fn visible_indexes<Node>(rows: [Row<Node>]) -> List<Size> {
  var visible = List<Size>(), at: Size = 0
  while at < rows.size {
    visible.push(at)
    at = if rows[at].is_expanded { at + 1 } else { branch_end(rows, at) }
  }

  visible
}
