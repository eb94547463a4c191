// Turns a drag through an indented outline into a parent and a position.
//
// A Node is whatever identifies one of your nodes, such as an id or a path.

pub module

import ./src/tree

pub type Row<Node> = tree.Row<Node>
pub type InvalidRow<Node> = tree.InvalidRow<Node>

pub type Disclosure = leaf | closed | open

// A row as it should be drawn.
pub data VisibleRow<Node> { node: Node, depth: Size, disclosure: Disclosure }

pub type NodeError = unknown

NodeError is Shown {
  fn text(self) -> Text { "the node isn't in the outline" }
}

// `rows` has every row in reading order, including those in closed branches.
pub type Outline<Node: Key + Copy + Owned> { pub readonly rows: List<Row<Node>> }
  claim tree.is_tree(@rows) and tree.has_no_repeats(@rows)

// Makes an outline from all of its rows, in reading order.
pub fn Outline.new(take rows: List<Row<Node>>) -> Outline<Node> fails InvalidRow<Node> {
  claim succeeds == (tree.is_tree(old rows) and tree.has_no_repeats(old rows))
  claim if succeeds { result.rows == old rows }

  tree.validate(rows)
  Outline { rows }
}

// Makes an outline by asking about each node in turn. A node that's reached twice, as in a cycle,
// is refused.
pub fn Outline.from_children(
  roots: [Node],
  children_of: fn(Node) -> List<Node>,
  is_expanded: fn(Node) -> Bool,
) -> Outline<Node> fails InvalidRow<Node> {
  var rows = List<Row<Node>>(), seen = Set<Node>()
  var pending = roots.reversed().map(node => Row<Node> { node })
  while pending.pop() is some(row) {
    if not seen.add(row.node) { fail :repeated(row.node) }
    for child in reverse children_of(row.node) {
      pending.push(Row { node: child, depth: row.depth + 1 })
    }

    rows.push(Row { ..row, is_expanded: is_expanded(row.node) })
  }

  Outline.new(rows)
}

// Returns the rows to draw, from the top down.
pub fn Outline.visible_rows(self) -> List<VisibleRow<Node>> {
  tree.visible_indexes(@rows).map(at => {
    row = @rows[at]
    disclosure: Disclosure = if not tree.has_children(@rows, at) {
      :leaf
    } else if row.is_expanded {
      :open
    } else {
      :closed
    }

    VisibleRow { node: row.node, depth: row.depth, disclosure }
  })
}

// Opens or closes a branch. The branches inside it keep their own states.
pub fn Outline.set_expanded(edit self, node: Node, is_expanded: Bool) fails NodeError {
  at = @index_of(node)
  @rows[at].is_expanded = is_expanded
}

fn Outline.index_of(self, node: Node) -> Size fails NodeError {
  @rows.find_where(row => row.node == node) else fail :unknown
}
