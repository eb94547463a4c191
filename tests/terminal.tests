// Drags over rows that are one cell high, where the pointer is always halfway between two gaps.
import outline { DragOptions, Outline, Pointer }
import ./sketch { anything, drawn, sketch }

// Each level is indented by two cells, and the pointer goes down at x = 0.
fn picking_up(text: Str, node: Text) -> Outline<Text> {
  var outline = sketch(text)
  outline.start_drag(node, 0, DragOptions { indent_width: 2 })
  outline
}

// Moves the pointer to a cell, and returns the line's gap and where a drop would put the node.
fn line_at(edit outline: Outline<Text>, x: Int, y: Int) -> Text {
  line = outline.drag_to(Pointer(x, y, row_height: 1), 0s, anything) else return "no line"
  move = line.move else return "gap {line.gap}, no move"
  "gap {line.gap}, {move.to.parent else "top"}[{move.to.position}]"
}

test "a drag onto the first row reaches the very top" {
  var outline = picking_up("a b c", "c")
  expect line_at(edit outline, 0, 2) == "gap 3, no move"
  expect line_at(edit outline, 0, -1) == "gap 0, top[0]"
  expect line_at(edit outline, 0, 0) == "gap 0, top[0]"
  expect outline.drop(anything) is not none
  expect drawn(outline) == "c a b"
}

test "a drag of one cell passes the neighbor, whether it's up or down" {
  (node, y, line) = each(
    ("c", 1, "gap 1, top[1]"),
    ("b", 0, "gap 0, top[0]"),
    ("b", 1, "gap 2, no move"),
    ("b", 2, "gap 3, top[2]"),
    ("b", 9, "gap 3, top[2]"),
  )

  var outline = picking_up("a b c", node)
  expect line_at(edit outline, 0, y) == line
}
