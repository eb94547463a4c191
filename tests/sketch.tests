// Outlines written on one line, for tests. Each word is a row, with a dot for each level of depth,
// and a + at the end if it's closed. So "a .b+ ..c d" has a and d at the top, and b hides c.
import outline { Command, DragOptions, DropLine, Move, Outline, Place, Pointer, Row }
import ./moving { Moving }
import ./rules { Refusals, allows, anything }

pub fn sketch(text: Str) -> Outline<Text> {
  Outline.new(text.words().map(word => Row<Text> {
    node: word.trim_chars(".").trim_suffix("+"),
    depth: word.count("."),
    is_expanded: not word.ends_with("+"),
  }))
}

// Returns the visible rows in the same notation.
pub fn drawn(outline: Outline<Text>) -> Text {
  outline.visible_rows()
    .map(row => {
      "{".".repeat(row.depth)}{row.node}{if row.disclosure is :closed { "+" } else { "" }}"
    })
    .join(" ")
}

// Makes the moves in a caller's own lists of children, and expects those to match the outline.
pub fn expect_moves_give(outline: Outline<Text>, before: Str, moves: [Move<Text>]) {
  var children = children_by_parent(sketch(before).rows)
  for move in moves {
    expect move.from != move.to
    expect children.get_or_insert(move.from.parent, []).remove(move.from.position) == move.node
    children.get_or_insert(move.to.parent, []).insert(move.to.position, move.node)
  }

  children.retain((_, nodes) => not nodes.is_empty())
  expect children == children_by_parent(outline.rows)
}

fn children_by_parent(rows: [Row<Text>]) -> Map<Text?, List<Text>> {
  var children = Map<Text?, List<Text>>(), path = List<Text>()
  for row in rows {
    path.truncate(row.depth)
    children.get_or_insert(path.last(), []).push(row.node)
    path.push(row.node)
  }

  children
}

// Previews and runs the command, and returns what's then drawn, or none if nothing moved.
pub fn after(
  text: Str,
  command: Command,
  moving: Moving<Text> = :one("x"),
  refusals: Refusals<Text> = [],
) -> Text? {
  var outline = sketch(text)
  offered = moving.preview(outline, command, (up, root) => allows(refusals, up, root))
  made = moving.run(edit outline, command, (up, root) => allows(refusals, up, root))
  expect made == offered and made.is_empty() == (outline.rows == sketch(text).rows)
  expect_moves_give(outline, text, made)
  if made.is_empty() { none } else { drawn(outline) }
}

// Where the pointer goes down, and how far each level is indented. Rows are 20 pixels high, or one
// cell.
pub table Units | start_x: Int | indent_width: Int {
  pixels        | 100          | 10
  cells         | 0            | 2
}

// Picks up the node by itself, or by the calls for a selection if there is one.
pub fn dragging(
  text: Str,
  held: Text,
  units: Units = :pixels,
  selection: List<Text>? = none,
) -> Outline<Text> {
  var outline = sketch(text)
  moving: Moving<Text> = if selection is some(nodes) { :selection(nodes) } else { :one(held) }
  moving.start_drag(edit outline, held, units.start_x, DragOptions {
    indent_width: units.indent_width,
  })

  outline
}

// In pixels, a pointer that's beneath this many rows, and has moved this many levels to the right.
pub fn at_gap(gap: Int, levels: Int = 0) -> Pointer { Pointer(100 + 10 * levels, 20 * gap, 20) }

// Moves the pointer to a cell, and describes the line.
pub fn line_at(edit outline: Outline<Text>, x: Int, y: Int) -> Text {
  describe_line(outline.drag_to(Pointer(x, y, row_height: 1), 0s, anything))
}

// Gives the line's gap and depth, and then where its `move` goes, if it has one.
pub fn describe_line(drawn_line: DropLine<Text>?) -> Text {
  line = drawn_line else return "no line"
  position = "gap {line.gap}, depth {line.depth}"
  move = line.move else return position
  "{position}, {describe_place(move.to)}"
}

pub fn describe_move(move: Move<Text>) -> Text {
  "{move.node} from {describe_place(move.from)} to {describe_place(move.to)}"
}

fn describe_place(place: Place<Text>) -> Text { "{place.parent else "top"}[{place.position}]" }
