// Which gap and which row the pointer means, for rows of any height.
import outline { Pointer }
import ./rules { anything }
import ./sketch { dragging }

// Returns the gap that the pointer means, and whether it's resting on a closed branch.
fn meaning(pointer: Pointer, dragged: Text) -> (Int?, Bool) {
  var outline = dragging("a+ .b c+ .d e+ .f x", dragged)
  line = outline.drag_to(pointer, 0s, anything)
  (line?.gap, outline.next_tick() is not none)
}

test "in a terminal, a row above the dragged one means the gap above it, and the pointer rests on it" {
  (y, gap, is_resting) = each((-1, 0, false), (0, 0, true), (2, 2, true), (4, 4, false))
  expect meaning(Pointer(100, y, row_height: 1), "x") == (some(gap), is_resting)
}

test "in a terminal, any other row means the gap beneath it" {
  (y, gap, is_resting) = each((-1, 0, false), (0, 1, false), (2, 3, true), (4, 4, false))
  expect meaning(Pointer(100, y, row_height: 1), "a") == (some(gap), is_resting)
}

test "each pixel of a short row goes by where its center is" {
  // For each pixel of the second row, the gap, and a * where it's in the row's middle half. That
  // row is beneath a, and above x.
  (height, dragging_a, dragging_x) = each(
    (1, "2*", "1*"),
    (2, "1* 2", "1* 2"),
    (3, "1 2* 2", "1 1* 2"),
    (4, "1 1* 2* 2", "1 1* 2* 2"),
    (5, "1 1* 2* 2* 2", "1 1* 1* 2* 2"),
    (6, "1 1* 1* 2* 2 2", "1 1* 1* 2* 2 2"),
  )

  (dragged, expected) = each(("a", dragging_a), ("x", dragging_x))
  from_top = each(true, false)
  pixels = List.filled_by(height, y => {
    pointer = if from_top { Pointer(100, height + y, height) } else { Pointer(100, y, height, 1) }
    (gap, is_resting) = meaning(pointer, dragged)
    "{gap else -1}{if is_resting { "*" } else { "" }}"
  })

  expect pixels.join(" ") == expected
}
