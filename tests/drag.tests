import outline { DragOptions, DropLine, Move, Place, Pointer }
import ./rules { anything }
import ./sketch { at_gap, dragging, drawn, sketch }

test "sideways movement settles the depth beneath a nested row" {
  (levels, after) = each(
    (-4, "a .b ..c x d"),
    (0, "a .b ..c x d"),
    (1, "a .b ..c .x d"),
    (2, "a .b ..c ..x d"),
    (3, "a .b ..c ...x d"),
    (9, "a .b ..c ...x d"),
  )

  var outline = dragging("x a .b ..c d", "x")
  outline.drag_to(at_gap(4, levels), 0s, anything)
  expect outline.drop(anything) is not none
  expect drawn(outline) == after
}

test "the line gives its gap, its indent and the move that the drop makes" {
  var outline = dragging("a .x ..y b .c ..d", "x")
  move = Move<Text> {
    node: "x",
    from: Place { parent: "a", position: 0 },
    to: Place { parent: "c", position: 1 },
  }

  expect outline.drag_to(at_gap(6, 1), 0s, anything)
    == DropLine { gap: 6, depth: 2, indent: 20, move }
  expect outline.visible_rows().filter(row => row.is_dragged).map(row => row.node) == ["x", "y"]
  expect outline.drop(anything) == move
  expect drawn(outline) == "a b .c ..d ..x ...y"
  expect outline.line() is none and not outline.visible_rows().any(row => row.is_dragged)
}

test "pointing into a node's own subtree means the place that it's in" {
  var outline = dragging("x .y ..z b", "x")
  line = try outline.drag_to(at_gap(each(1..=3), each(0..=4)), 0s, anything)
  expect line.depth == 0 and line.move is none and line.gap is 0 | 3
  expect outline.drop(anything) is none
  expect drawn(outline) == "x .y ..z b"
}

test "moving only sideways indents a node, and the line isn't drawn as if inside it" {
  var outline = dragging("a x .y b", "x")
  expect outline.drag_to(at_gap(each(1..=3), 1), 0s, anything)?.gap == 1
  _ = outline.drop(anything)
  expect drawn(outline) == "a .x ..y b"
}

test "a drop into a closed branch opens it, and lands at the line" {
  var outline = dragging("a+ .b+ ..c x", "x")
  outline.drag_to(at_gap(1, 1), 0s, anything)
  expect outline.drop(anything)?.to == Place<Text> { parent: "a", position: 0 }
  expect drawn(outline) == "a .x .b+"
}

test "there's no line where no parent accepts the node, and a drop there does nothing" {
  var outline = dragging("x a .b .c", "x")
  expect outline.drag_to(at_gap(4), 0s, (parent, _) => parent is none) is not none
  expect outline.drag_to(at_gap(3), 0s, (parent, _) => parent is none) is none
  expect outline.drop(anything) is none
  expect drawn(outline) == "x a .b .c"
}

test "a drop that's refused at the last moment doesn't go somewhere else" {
  var outline = dragging("x a", "x")
  outline.drag_to(at_gap(2, 1), 0s, anything)
  expect outline.drop((parent, _) => parent is none) is none
  expect drawn(outline) == "x a"
}

test "events do nothing once the drag has been canceled" {
  var outline = dragging("x a", "x")
  outline.drag_to(at_gap(2), 0s, anything)
  if each(true, false) { outline.cancel_drag() } else { outline.set_expanded("a", true) }
  expect outline.drag_to(at_gap(2), 0s, anything) is none and outline.drop(anything) is none
  expect drawn(outline) == "x a"
}

test "only a visible node can be picked up" {
  var outline = sketch("a+ .b")
  expect outline.start_drag("b", 0, DragOptions { indent_width: 10 }) fails :hidden
  expect outline.start_drag("z", 0, DragOptions { indent_width: 10 }) fails :unknown
}

test "the pointer means the nearer edge of its row, or the end that it's past" {
  var outline = dragging("a b c x", "x")
  (y, gap) = each((-(1 << 31), 0), (9, 0), (10, 1), (29, 1), (30, 2), ((1 << 31) - 1, 4))
  expect outline.drag_to(Pointer(100, y, 20), 0s, anything)?.gap == gap
}

test "rows may have different heights" {
  var outline = dragging("a b c x", "x")
  expect outline.drag_to(Pointer(100, 44, 90, row: 1), 0s, anything)?.gap == 1
  expect outline.drag_to(Pointer(100, 45, 90, row: 1), 0s, anything)?.gap == 2
}
