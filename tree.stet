// An outline as a flat list of rows in reading order, each with its depth. A node's subtree is then
// one run of rows, and nothing needs recursion, however deep the outline is.

part proofs/tree

// A row's parent is the nearest row above it that's one level shallower. Top-level rows have
// depth 0.
pub data Row<Node> { node: Node, depth: Size = 0, is_expanded: Bool = false }

pub type InvalidRow<Node> =
  | repeated(Node)       // Two rows with one node couldn't be told apart in a move.
  | has_no_parent(Node)  // It's more than one level deeper than the row above it.

pub InvalidRow<Node: Shown> is Shown {
  fn text(self) -> Text {
    match self {
      :repeated(node) => "{node} is in the outline twice"
      :has_no_parent(node) => "{node} is too deep for the row above it to be its parent"
    }
  }
}

// The greatest depth that a row can have at this index.
pub spec fn deepest_at<Node>(rows: [Row<Node>], at: Int) -> Int {
  if 0 < at <= rows.size { rows[at - 1].depth + 1 } else { 0 }
}

// Every row is at the top level or has a parent.
pub spec fn is_tree<Node>(rows: [Row<Node>]) -> Bool {
  every at in 0..rows.size { rows[at].depth <= deepest_at(rows, at) }
}

pub spec fn has_node<Node: Equal>(rows: [Row<Node>], node: Node) -> Bool {
  any at in 0..rows.size { rows[at].node == node }
}

pub spec fn has_every_node<Node: Equal>(rows: [Row<Node>], nodes: [Node]) -> Bool {
  every node in nodes { has_node(rows, node) }
}

pub spec fn has_no_repeats<Node: Equal>(rows: [Row<Node>]) -> Bool {
  every i in 0..rows.size {
    every j in 0..i { rows[i].node != rows[j].node }
  }
}

pub spec fn is_repeated<Node: Equal>(rows: [Row<Node>], node: Node) -> Bool {
  any i in 0..rows.size {
    any j in 0..i { rows[i].node == node and rows[j].node == node }
  }
}

pub spec fn is_too_deep<Node: Equal>(rows: [Row<Node>], node: Node) -> Bool {
  any at in 0..rows.size {
    rows[at].node == node and rows[at].depth > deepest_at(rows, at)
  }
}

// The row at `outer` would be an ancestor of a row with this depth that was inserted at `at`.
pub spec fn encloses<Node>(rows: [Row<Node>], outer: Int, at: Int, depth: Int) -> Bool {
  0 <= outer < at <= rows.size
    and rows[outer].depth < depth
    and every between in outer + 1..at { rows[between].depth > rows[outer].depth }
}

// The same for its parent, which is none at the top level.
pub spec fn is_parent<Node>(rows: [Row<Node>], parent: Size?, at: Int, depth: Int) -> Bool {
  match parent {
    some(outer) => encloses(rows, outer, at, depth) and rows[outer].depth == depth - 1
    none => depth == 0
  }
}

pub spec fn is_ancestor<Node>(rows: [Row<Node>], outer: Int, inner: Int) -> Bool {
  0 <= inner < rows.size and encloses(rows, outer, inner, rows[inner].depth)
}

pub spec fn is_child_of<Node: Equal + Copy>(rows: [Row<Node>], at: Int, parent: Node?) -> Bool {
  0 <= at < rows.size and match parent {
    some(node) => any index in 0..at {
      rows[index].node == node and is_parent(rows, index, at, rows[at].depth)
    }
    none => rows[at].depth == 0
  }
}

// Row `i` of one outline has the same parent as row `j` of another.
pub spec fn has_same_parent<Node: Equal>(a: [Row<Node>], i: Int, b: [Row<Node>], j: Int) -> Bool {
  0 <= i < a.size
    and 0 <= j < b.size
    and (a[i].depth == 0) == (b[j].depth == 0)
    and every p in 0..i {
      if is_parent(a, p, i, a[i].depth) {
        any q in 0..j { is_parent(b, q, j, b[j].depth) and a[p].node == b[q].node }
      }
    }
}

pub spec fn count_at_depth<Node>(rows: [Row<Node>], depth: Int) -> Int {
  rows.count(row => row.depth == depth)
}

// The rows from `start` to `end` are one node and all of its descendants.
pub spec fn is_subtree<Node>(rows: [Row<Node>], start: Int, end: Int) -> Bool {
  0 <= start < end <= rows.size
    and (every at in start + 1..end { rows[at].depth > rows[start].depth })
    and (end == rows.size or rows[end].depth <= rows[start].depth)
}

pub fn validate<Node: Key + Copy + Owned>(rows: [Row<Node>]) fails InvalidRow<Node> {
  claim succeeds == (is_tree(rows) and has_no_repeats(rows))
  claim if fails :repeated(node) { is_repeated(rows, node) }
  claim if fails :has_no_parent(node) { is_too_deep(rows, node) }

  var seen = Set<Node>()
  for at, row in rows {
    invariant every node: Node {
      seen.has(node) == any i in 0..at { rows[i].node == node }
    }

    deepest = if at == 0 { 0 } else { rows[at - 1].depth + 1 }
    if row.depth > deepest { fail :has_no_parent(row.node) }
    if not seen.add(row.node) { fail :repeated(row.node) }
  }
}

pub fn has_children<Node>(rows: [Row<Node>], at: Size) -> Bool {
  rows.get(at + 1) is some(next) and next.depth > rows[at].depth
}

// Returns the index just past the last descendant of the row at `start`.
pub fn branch_end<Node>(rows: [Row<Node>], start: Size) -> Size {
  require start < rows.size

  claim start < result <= rows.size
  claim every at in start + 1..result { rows[at].depth > rows[start].depth }
  claim result == rows.size or rows[result].depth <= rows[start].depth

  var end = start + 1
  while end < rows.size and rows[end].depth > rows[start].depth { end += 1 }
  end
}

// Returns the index of each row's parent, in linear time.
internal fn parent_indexes<Node>(rows: [Row<Node>]) -> List<Size?> {
  proved require is_tree(rows)

  claim result.size == rows.size
  claim every at in 0..rows.size { is_parent(rows, result[at], at, rows[at].depth) }

  var parents = List<Size?>()
  for at, row in rows {
    // The walk below skips whole subtrees by following the parents that are already known.
    invariant parents.size == at
      and every done in 0..at { is_parent(rows, parents[done], done, rows[done].depth) }

    var parent: Size? = if at == 0 { none } else { at - 1 }
    var depth = if at == 0 { 0 } else { rows[at - 1].depth + 1 }
    while depth > row.depth {
      // Each step up gives the parent that this row would have if it were one level shallower.
      invariant depth >= row.depth and is_parent(rows, parent, at, depth)

      parent = parents[parent else panic("only a top-level row has no parent")]
      depth -= 1
    }

    parents.push(parent)
  }

  parents
}

// Opens every branch around a row with this depth that's about to be inserted at `at`.
pub fn open_ancestors<Node>(edit rows: List<Row<Node>>, at: Size, depth: Size) {
  require at <= rows.size

  claim rows.size == old rows.size
  claim every i in 0..rows.size {
    identical(rows[i].node, (old rows)[i].node)
      and rows[i].depth == (old rows)[i].depth
      and rows[i].is_expanded == ((old rows)[i].is_expanded or encloses(old rows, i, at, depth))
  }

  var shallowest = depth
  for outer in reverse 0..at {
    invariant every i in outer..at { (old rows)[i].depth >= shallowest }
    invariant shallowest == depth or any i in outer..at { (old rows)[i].depth == shallowest }

    if rows[outer].depth < shallowest {
      shallowest = rows[outer].depth
      rows[outer].is_expanded = true
    }
  }
}

// The space beneath a visible row, or at the very top. The row above it is just before `start`, the
// row below it is at `end`, and those in between are hidden in the row above.
pub data Gap { start: Size, end: Size }

pub spec fn is_gap<Node>(rows: [Row<Node>], gap: Gap) -> Bool {
  gap.start <= gap.end <= rows.size
    and (gap.start > 0 or gap.end == 0)
    and (every at in gap.start..gap.end { rows[at].depth >= deepest_at(rows, gap.start) })
    and (gap.end == rows.size or rows[gap.end].depth <= deepest_at(rows, gap.start))
}

// `opened` has the branches that are being held open for now, whatever their rows say.
pub fn is_open<Node: Key>(row: Row<Node>, opened: Set<Node>) -> Bool {
  row.is_expanded or opened.has(row.node)
}

// Every branch around the row is open.
pub spec fn is_visible<Node: Key>(rows: [Row<Node>], opened: Set<Node>, at: Int) -> Bool {
  0 <= at < rows.size and every outer in 0..at {
    if encloses(rows, outer, at, rows[at].depth) {
      rows[outer].is_expanded or opened.has(rows[outer].node)
    }
  }
}

// The row is visible even if no branch is being held open. A `proved require` says this, since
// calling `Set()` in one would make an importer's proofs assume that the call returns.
pub spec fn is_in_open_branches<Node>(rows: [Row<Node>], at: Int) -> Bool {
  0 <= at < rows.size and every outer in 0..at {
    if encloses(rows, outer, at, rows[at].depth) { rows[outer].is_expanded }
  }
}

// How many rows are drawn above this index. For a visible row, that's its number on the screen.
pub spec fn drawn_above<Node: Key>(rows: [Row<Node>], opened: Set<Node>, at: Int) -> Int {
  claim 0 <= result <= max(at, 0)

  if at <= 0 { return 0 }
  drawn_above(rows, opened, at - 1) + if is_visible(rows, opened, at - 1) { 1 } else { 0 }
}

// The gap has a visible row or an end of the outline on each side, and only hidden rows inside.
pub spec fn is_visible_gap<Node: Key>(rows: [Row<Node>], opened: Set<Node>, gap: Gap) -> Bool {
  is_gap(rows, gap)
    and (gap.start == 0 or is_visible(rows, opened, gap.start - 1))
    and (gap.end == rows.size or is_visible(rows, opened, gap.end))
    and every at in gap.start..gap.end { not is_visible(rows, opened, at) }
}

// These are all the gaps on the screen, from the top down.
pub spec fn are_visible_gaps<Node: Key>(rows: [Row<Node>], opened: Set<Node>, gaps: [Gap]) -> Bool {
  gaps.size == drawn_above(rows, opened, rows.size) + 1 and every number, gap in gaps {
    is_visible_gap(rows, opened, gap)
      and drawn_above(rows, opened, gap.start) == number
      and drawn_above(rows, opened, gap.end) == number
  }
}

pub spec fn are_in_order(gaps: [Gap]) -> Bool {
  every j in 0..gaps.size {
    every i in 0..j { gaps[i].end < gaps[j].end }
  }
}

// Returns the gaps from the top down. There's one more than there are visible rows.
internal fn visible_gaps<Node: Key>(rows: [Row<Node>], opened: Set<Node>) -> List<Gap> {
  proved require is_tree(rows)

  claim result.size > 0 and every gap in result { is_gap(rows, gap) }
  claim are_visible_gaps(rows, opened, result) and are_in_order(result)

  var gaps: List<Gap> = [Gap { start: 0, end: 0 }], at: Size = 0
  while at < rows.size {
    // Skipping a closed branch always leads to the next visible row.
    invariant at <= rows.size and (at == rows.size or is_visible(rows, opened, at))
    invariant gaps.size == drawn_above(rows, opened, at) + 1

    end = if is_open(rows[at], opened) { at + 1 } else { branch_end(rows, at) }
    proof next_visible_row(rows, opened, at, end)
    proof hidden_rows_add_nothing(rows, opened, at + 1, end)
    gaps.push(Gap { start: at + 1, end })
    at = end
  }

  gaps
}

// Says whether no closed branch hides any of the rows at these indexes, which are in rising order.
internal fn are_visible<Node: Key>(rows: [Row<Node>], indexes: [Size]) -> Bool {
  proved require is_tree(rows) and every index in indexes { index < rows.size }
  proved require every i in 1..indexes.size { indexes[i - 1] <= indexes[i] }

  claim result == every index in indexes { is_visible(rows, Set(), index) }

  var at: Size = 0
  for number, index in indexes {
    // The walk goes on from the last row that was asked about.
    invariant at == if number == 0 { 0 } else { indexes[number - 1] }

    while at < index {
      invariant at == rows.size or is_visible(rows, Set(), at)

      at = if rows[at].is_expanded { at + 1 } else { branch_end(rows, at) }
    }

    if at > index { return false }
  }

  true
}

// Returns the indexes of the rows that no closed branch hides.
internal fn visible_indexes<Node: Key>(rows: [Row<Node>], opened: Set<Node>) -> List<Size> {
  proved require is_tree(rows)

  claim result.size == drawn_above(rows, opened, rows.size)
  claim every number, at in result {
    is_visible(rows, opened, at) and drawn_above(rows, opened, at) == number
  }

  claim every at in 0..rows.size {
    if is_visible(rows, opened, at) {
      drawn_above(rows, opened, at) < result.size and result[drawn_above(rows, opened, at)] == at
    }
  }

  proof visible_rows_are_numbered(rows, opened)
  visible_gaps(rows, opened)[1..].map(gap => gap.start - 1)
}
