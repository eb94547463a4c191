// What the other calls do to a drag that's in progress.
import outline { Command, DragOptions, Outline, Pointer }
import ./rules { anything }
import ./sketch {
  at_gap, describe_line, describe_move, dragging, drawn, expect_moves_give, line_at, sketch,
}

const rows = "a+ .b c+ .d x .y"

// The drag has opened a, is waiting to open c, and has a line beneath c.
fn in_mid_drag() -> Outline<Text> {
  var outline = dragging(rows, "x")
  outline.drag_to(Pointer(100, 10, 20, row: 0), 0s, anything)
  outline.tick(1s, anything)
  outline.drag_to(Pointer(100, 10, 20, row: 2), 2s, anything)
  expect drawn(outline) == "a .b c+ x .y" and outline.line()?.gap == 3
  expect outline.next_tick() == 2600ms
  outline
}

fn expect_drag_goes_on(take outline: Outline<Text>) {
  before = in_mid_drag()
  expect outline.rows == before.rows and outline.visible_rows() == before.visible_rows()
  expect outline.line() == before.line() and outline.next_tick() == before.next_tick()
  outline.tick(2600ms, anything)
  expect outline.drop(anything) is not none
  expect drawn(outline) == "a+ c .x ..y .d"
}

fn expect_drag_is_over(take outline: Outline<Text>) {
  expect outline.rows == sketch(rows).rows and outline.visible_rows() == sketch(rows).visible_rows()
  expect outline.line() is none and outline.next_tick() is none
  expect outline.tick(1h, anything) is none and outline.drag_to(at_gap(0), 1h, anything) is none
  expect outline.drop(anything) is none
}

test "opening or closing an unknown node leaves the drag going" {
  var outline = in_mid_drag()
  expect outline.set_expanded("z", each(true, false)) fails :unknown
  expect_drag_goes_on(outline)
}

test "a command or a new drag that fails leaves the drag going" {
  var outline = in_mid_drag()
  command = each(Command.all)
  expect outline.run(command, "z", anything) fails :unknown
  expect outline.start_drag("z", 0, DragOptions { indent_width: 1 }) fails :unknown

  // Node b is on the screen, but only for as long as this drag lasts.
  node = each("b", "d")
  expect outline.run(command, node, anything) fails :hidden
  expect outline.preview(command, node, anything) fails :hidden
  expect outline.start_drag(node, 0, DragOptions { indent_width: 1 }) fails :hidden
  expect_drag_goes_on(outline)
}

test "a command cancels the drag even if it has nowhere to go" {
  var outline = in_mid_drag()
  expect outline.run(:up, "a", anything) is none
  expect_drag_is_over(outline)
}

test "a command cancels the drag even if every parent refuses it" {
  var outline = in_mid_drag()
  expect outline.run(each(Command.all), "x", (_, _) => false) is none
  expect_drag_is_over(outline)
}

test "opening or closing a branch cancels the drag even if its state doesn't change" {
  var outline = in_mid_drag()
  (node, is_expanded) = each(("a", false), ("x", true))
  outline.set_expanded(node, is_expanded)
  expect_drag_is_over(outline)
}

test "a drop that moves nothing still ends the drag" {
  var outline = in_mid_drag()
  if each(true, false) { outline.tick(2s, (_, _) => false) }
  expect outline.drop((_, _) => false) is none
  expect_drag_is_over(outline)
}

test "a new drag keeps nothing of the last one" {
  var outline = in_mid_drag()
  node = each("x", "c")
  outline.start_drag(node, 100, DragOptions { indent_width: 10 })
  expect outline.visible_rows() == dragging(rows, node).visible_rows()
  expect outline.line() is none and outline.next_tick() is none
  expect outline.tick(1h, anything) is none and drawn(outline) == "a+ c+ x .y"
}

test "a move to a named place ends the drag, and its failure or its preview doesn't" {
  var outline = in_mid_drag()
  if each(true, false) { outline.tick(2600ms, anything) }  // This opens c too.
  before = copy outline
  expect outline.move_selection(["x"], "z", anything) fails :unknown
  expect outline.move_selection(["b"], "z", anything) fails :unknown
  expect outline.move_selection([], "z", anything) fails :unknown
  expect outline.move_selection(["b", "z"], "c", anything) fails :unknown
  expect outline.move_selection(["b"], "c", anything) fails :hidden
  expect outline.preview_move_selection(["b"], "z", anything) fails :unknown
  expect outline.preview_move_selection(["b"], "c", anything) fails :hidden
  offered = outline.preview_move_selection(["x"], "d", anything)
  expect outline.line() is not none and outline.line() == before.line()
  expect outline.visible_rows() == before.visible_rows()

  expect outline.move_selection(["x"], "d", anything) == offered
  expect outline.line() is none and outline.rows == sketch("a+ .b c .d ..x ...y").rows
  expect drawn(outline) == "a+ c .d ..x ...y"
  expect_moves_give(outline, rows, offered)
}

test "a move to a named place ends the drag even if nothing moves" {
  var outline = in_mid_drag()
  if each(true, false) { outline.tick(2600ms, anything) }  // This opens c too.
  made = match each(0..4) {
    0 => outline.move_selection([], "d", anything)
    1 => outline.move_selection(["x"], "d", (_, _) => false)
    2 => outline.move_selection(["c"], "d", anything)
    else => outline.move_selection(["x"], none, anything, position: 2)
  }

  expect made.is_empty()
  expect_drag_is_over(outline)
}

test "a command can move a node into a branch that hovering opened, which then stays open" {
  var outline = dragging("a+ .b c x", "x", :cells)
  outline.drag_to(Pointer(0, 0, 1), 0s, anything)
  outline.tick(600ms, anything)
  expect drawn(outline) == "a .b c x"
  expect outline.run(:indent, "c", anything).map(describe_move) == "c from top[1] to a[1]"
  expect outline.line() is none and not outline.visible_rows().any(row => row.is_dragged)
  expect outline.rows == sketch("a .b .c x").rows
}

test "previews in the middle of a selection's drag leave its line and its drop alone" {
  var outline = dragging("a p q b", "p", :cells, ["p", "q"])
  expect line_at(edit outline, 0, 3) == "gap 4, depth 0"
  expect outline.preview_selection(:up, ["p", "q"], anything).map(describe_move)
    == ["p from top[1] to top[0]", "q from top[2] to top[1]"]
  expect outline.preview_move_selection(["p", "q"], "a", anything).map(describe_move)
    == ["p from top[1] to a[0]", "q from top[1] to a[1]"]
  expect describe_line(outline.line()) == "gap 4, depth 0"
  expect outline.drop_selection(anything).map(describe_move)
    == ["p from top[1] to top[3]", "q from top[1] to top[3]"]
  expect drawn(outline) == "a b p q"
}
