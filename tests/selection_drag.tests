// Drags of several nodes at once, over rows that are one cell high and indented by two.
import outline { DragOptions, Outline, Pointer }
import ./rules { anything }
import ./sketch { dragging, drawn, expect_moves_give, line_at, sketch }

const options = DragOptions { indent_width: 2 }

// Drops at the line, and returns what's then drawn.
fn dropped(take outline: Outline<Text>, before: Str) -> Text {
  promised = outline.line_moves()
  expect outline.drop_selection(anything) == promised
  expect promised.is_empty() == (outline.rows == sketch(before).rows)
  expect_moves_give(outline, before, promised)
  expect outline.line() is none and outline.line_moves().is_empty()
  drawn(outline)
}

fn marked(outline: Outline<Text>) -> List<Text> {
  outline.visible_rows().filter(row => row.is_dragged).map(row => row.node)
}

test "roots that are apart land side by side at the line" {
  (x, y, gap, depth, after) = each(
    (0, 0, 0, 0, "p q a b"),
    (0, 1, 1, 0, "p q a b"),
    (0, 2, 3, 0, "a p q b"),
    (2, 2, 2, 1, "a .p .q b"),
    (0, 3, 4, 0, "a b p q"),
  )

  var outline = dragging("p a q b", "q", :cells, ["p", "q"])
  expect line_at(edit outline, x, y) == "gap {gap}, depth {depth}"
  expect dropped(outline, "p a q b") == after
}

test "each move is true once those before it are made" {
  var outline = dragging("p a q b", "q", :cells, ["p", "q"])
  _ = line_at(edit outline, 0, 3)
  expect outline.line_moves().map(move => (move.node, move.from.position, move.to.position))
    == [("p", 0, 3), ("q", 1, 3)]
}

test "the depth starts from the root around the held node, and the line goes by the run's last" {
  (x, y, gap, depth, after) = each(
    (0, 4, 5, 1, "a b .p ..c .q+"),
    (0, 3, 1, 1, "a .p ..c .q+ b"),
    (-2, 3, 4, 0, "a p .c q+ b"),
  )

  before = "a .p ..c q+ .d b"
  var outline = dragging(before, "c", :cells, ["d", "q", "p", "p"])
  expect marked(outline) == ["p", "c", "q"]
  expect line_at(edit outline, x, y) == "gap {gap}, depth {depth}"
  expect dropped(outline, before) == after
}

test "roots that are together at the line already have no moves" {
  (y, gap) = each((2, 2), (3, 4))
  var outline = dragging("a .b p q", "p", :cells, ["p", "q"])
  expect line_at(edit outline, 0, y) == "gap {gap}, depth 0" and outline.line_moves().is_empty()
  expect dropped(outline, "a .b p q") == "a .b p q"
}

test "a parent that refuses one root refuses them all" {
  (refused, depth, after) = each(("z", 2, "a .b ..p ..q"), ("q", 1, "a .b .p .q"))
  var outline = dragging("a .b p q", "p", :cells, ["p", "q"])
  line = outline.drag_to(Pointer(4, 2, 1), 0s, (parent, child) => parent != "b" or child != refused)
  expect line?.gap == 2 and line?.depth == depth
  expect dropped(outline, "a .b p q") == after
}

test "one refusal at the drop means that nothing moves" {
  refused = each("p", "q")
  var outline = dragging("a .b p q", "p", :cells, ["p", "q"])
  expect line_at(edit outline, 2, 2) == "gap 2, depth 1"
  expect outline.drop_selection((parent, child) => parent != "a" or child != refused).is_empty()
  expect outline.rows == sketch("a .b p q").rows and marked(outline).is_empty()
}

test "hovering opens the branches that stay behind, and never a root" {
  before = "a+ .b c+ .d p+ .e q"
  var outline = dragging(before, "q", :cells, ["p", "q"])
  _ = line_at(edit outline, 0, 2)
  expect outline.next_tick() is none
  for y in [1, 0] {
    _ = line_at(edit outline, 0, y)
    outline.tick(600ms, anything)
  }

  expect drawn(outline) == "a .b c .d p+ q" and line_at(edit outline, 0, 3) == "gap 3, depth 1"
  expect dropped(outline, before) == "a+ c .p+ .q .d"
}

test "the held node counts as selected" {
  expect marked(dragging("p a q b", "q", :cells, ["p"])) == ["p", "q"]
  expect marked(dragging("p a q b", "q", :cells, [])) == ["q"]
}

test "a call on a selection that fails leaves the drag going" {
  var outline = dragging("a+ .b p q", "q", :cells, ["q"])
  expect line_at(edit outline, 0, 0) == "gap 0, depth 0, top[0]"
  promised = outline.line_moves()
  expect outline.start_selection_drag(["b", "p"], "p", 0, options) fails :hidden
  expect outline.start_selection_drag(["a", "b"], "b", 0, options) fails :hidden
  expect outline.start_selection_drag(["z"], "b", 0, options) fails :unknown
  expect outline.start_selection_drag(["b"], "z", 0, options) fails :unknown
  expect outline.run_selection(:up, ["b", "z"], anything) fails :unknown
  expect marked(outline) == ["q"] and outline.line_moves() == promised and promised.size == 1

  expect outline.run_selection(:up, [], anything).is_empty() and marked(outline).is_empty()
  expect_moves_give(outline, "a+ .b p q", [])
  made = outline.run_selection(:down, ["a", "b"], anything)
  expect outline.rows == sketch("p a+ .b q").rows
  expect_moves_give(outline, "a+ .b p q", made)
}

test "a node that only hovering shows is hidden, as a root or as the held node" {
  var outline = dragging("a+ .b p q", "q", :cells, ["p", "q"])
  _ = line_at(edit outline, 0, 0)
  outline.tick(600ms, anything)
  expect outline.start_selection_drag(["b"], "p", 0, options) fails :hidden
  expect outline.start_selection_drag(["a"], "b", 0, options) fails :hidden
  expect outline.preview_selection(:down, ["b", "p"], anything) fails :hidden
  expect drawn(outline) == "a .b p q"
}

test "drop can only report one move, so it ends a drag of several roots without moving any" {
  var outline = dragging("p a q b", "q", :cells, ["p", "q"])
  _ = line_at(edit outline, 0, each(0, 3))
  expect outline.line()?.move is none and not outline.line_moves().is_empty()
  expect outline.drop(anything) is none
  expect outline.rows == sketch("p a q b").rows and marked(outline).is_empty()
}

test "either way of dropping ends a drag of one root, however it began" {
  var outline = dragging("p .q a", "q", :cells, ["p", "q"])
  if each(true, false) { outline.start_drag("p", 0, options) }
  _ = line_at(edit outline, 0, 2)
  move = outline.line()?.move else panic("there should be a move")
  expect outline.line_moves() == [move]
  if each(true, false) {
    expect outline.drop(anything) == move
  } else {
    expect outline.drop_selection(anything) == [move]
  }

  expect drawn(outline) == "a p .q"
}
