import outline { DragOptions, Outline, Pointer }
import ./rules { anything }
import ./sketch { at_gap, dragging, drawn, sketch }

fn on_row(row: Size) -> Pointer { Pointer(100, 10, 20, row) }

fn rest_on(edit outline: Outline<Text>, row: Size) {
  outline.drag_to(on_row(row), 0s, anything)
  outline.tick(600ms, anything)
}

test "a closed branch opens when the pointer has rested on it, and the line follows" {
  var outline = dragging("a+ .b x", "x")
  expect outline.drag_to(on_row(0), 1s, anything)?.depth == 0
  outline.drag_to(Pointer(103, 12, 20), 1300ms, anything)
  expect outline.next_tick() == 1600ms
  outline.tick(1599ms, anything)
  expect drawn(outline) == "a+ x"
  expect outline.tick(1600ms, anything)?.depth == 1
  expect drawn(outline) == "a .b x" and outline.next_tick() is none
}

test "passing over a branch doesn't open it, and coming back starts the wait again" {
  var outline = dragging("a+ .b c+ .d x", "x")
  outline.drag_to(on_row(0), 0s, anything)
  outline.drag_to(on_row(each(1, 2, 7)), 1s, anything)
  outline.drag_to(on_row(0), 2s, anything)
  expect drawn(outline) == "a+ c+ x" and outline.next_tick() == 2600ms
}

test "aiming at the gap beside a closed branch doesn't open it" {
  var outline = dragging("a+ .b x", "x")
  outline.drag_to(Pointer(100, each(4, 15), 20), 0s, anything)
  outline.tick(1h, anything)
  expect drawn(outline) == "a+ x"
}

test "the dragged branch never opens" {
  var outline = dragging("x .y+ ..z a", "x")
  rest_on(edit outline, 1)
  expect drawn(outline) == "x .y+ a"
}

test "only the branches that received the drop stay open" {
  var outline = dragging("x a+ .b+ ..c .d+ ..e f+ .g", "x")
  for row in [2, 1, 3, 2] { rest_on(edit outline, row) }
  expect drawn(outline) == "x a .b ..c .d ..e f .g"
  outline.drag_to(at_gap(4, 2), 1s, anything)
  expect outline.drop(anything)?.to.parent == "b"
  expect drawn(outline) == "a .b ..c ..x .d+ f+"
}

type Ending = canceled | refused | put_back

test "a drag that moves nothing closes every branch that it opened" {
  var outline = dragging("a+ .b+ ..c x", "x")
  for row in [0, 1] { rest_on(edit outline, row) }
  expect drawn(outline) == "a .b ..c x"
  match each(Ending.all) {
    :canceled => outline.cancel_drag()
    :refused => expect outline.drop((_, _) => false) is none
    :put_back => {
      outline.drag_to(at_gap(3), 1s, anything)
      expect outline.drop(anything) is none
    }
  }

  expect drawn(outline) == "a+ x" and outline.rows == sketch("a+ .b+ ..c x").rows
}

test "the delay is the caller's choice" {
  var outline = sketch("a+ .b x")
  outline.start_drag("x", 100, DragOptions { indent_width: 10, hover_delay: 0s })
  outline.drag_to(on_row(0), 5s, anything)
  expect drawn(outline) == "a .b x"
}

test "a short or a long delay is kept to the millisecond" {
  hover_delay = each(1ms, 250ms, 1h)
  var outline = sketch("a+ .b x")
  outline.start_drag("x", 100, DragOptions { indent_width: 10, hover_delay })
  outline.drag_to(on_row(0), 5s, anything)
  outline.tick(5s + hover_delay - 1ms, anything)
  expect drawn(outline) == "a+ x" and outline.next_tick() == 5s + hover_delay
  outline.tick(5s + hover_delay, anything)
  expect drawn(outline) == "a .b x"
}

test "a branch opens even where there's no line" {
  var outline = dragging("a+ .b x", "x")
  expect outline.drag_to(on_row(0), 0s, (parent, _) => parent == "b") is none
  outline.tick(600ms, (parent, _) => parent == "b")
  expect drawn(outline) == "a .b x"
}

test "a clock that's set back opens nothing, and doesn't change when the branch is due" {
  var outline = dragging("a+ .b x", "x", :cells)
  outline.drag_to(Pointer(0, 0, 1), 1000ms, anything)
  for now in [400ms, 1599ms] {
    outline.tick(now, anything)
    expect drawn(outline) == "a+ x" and outline.next_tick() == 1600ms
  }

  outline.tick(1600ms, anything)
  expect drawn(outline) == "a .b x"
}
