// Outlines written on one line, for tests. Each word is a row, with a dot for each level of depth,
// and a + at the end if it's closed. So "a .b+ ..c d" has a and d at the top, and b hides c.
import outline { DragOptions, Move, Outline, Pointer, Row }

pub fn sketch(text: Str) -> Outline<Text> {
  Outline.new(text.words().map(word => Row<Text> {
    node: word.trim_chars(".").trim_suffix("+"),
    depth: word.count("."),
    is_expanded: not word.ends_with("+"),
  }))
}

// Returns the visible rows in the same notation.
pub fn drawn(outline: Outline<Text>) -> Text {
  outline.visible_rows()
    .map(row => {
      "{".".repeat(row.depth)}{row.node}{if row.disclosure is :closed { "+" } else { "" }}"
    })
    .join(" ")
}

// Makes the moves in a caller's own lists of children, and expects those to match the outline.
pub fn expect_moves_give(outline: Outline<Text>, before: Str, moves: [Move<Text>]) {
  var children = children_by_parent(sketch(before).rows)
  for move in moves {
    expect move.from != move.to
    expect children.get_or_insert(move.from.parent, []).remove(move.from.position) == move.node
    children.get_or_insert(move.to.parent, []).insert(move.to.position, move.node)
  }

  children.retain((_, nodes) => not nodes.is_empty())
  expect children == children_by_parent(outline.rows)
}

fn children_by_parent(rows: [Row<Text>]) -> Map<Text?, List<Text>> {
  var children = Map<Text?, List<Text>>(), path = List<Text>()
  for row in rows {
    path.truncate(row.depth)
    children.get_or_insert(path.last(), []).push(row.node)
    path.push(row.node)
  }

  children
}

pub fn anything(_parent: Text?, _child: Text) -> Bool { true }

// Rows are 20 pixels high and indented by 10, and the pointer goes down at x = 100.
pub fn dragging(text: Str, node: Text) -> Outline<Text> {
  var outline = sketch(text)
  outline.start_drag(node, 100, DragOptions { indent_width: 10 })
  outline
}

// A pointer that's beneath this many rows, and has moved this many levels to the right.
pub fn at_gap(gap: Int, levels: Int = 0) -> Pointer { Pointer(100 + 10 * levels, 20 * gap, 20) }
