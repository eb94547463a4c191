// Drags over rows that are one cell high, where the pointer is always halfway between two gaps.
import outline { Place, Pointer }
import ./rules { allows, anything, refusing }
import ./sketch { describe_line, dragging, drawn, line_at }

test "a drag onto the first row reaches the very top" {
  var outline = dragging("a b c", "c", :cells)
  expect line_at(edit outline, 0, 2) == "gap 3, depth 0"
  expect line_at(edit outline, 0, -1) == "gap 0, depth 0, top[0]"
  expect line_at(edit outline, 0, 0) == "gap 0, depth 0, top[0]"
  expect outline.drop(anything) is not none
  expect drawn(outline) == "c a b"
}

test "a drag of one cell passes the neighbor, whether it's up or down" {
  (node, y, line) = each(
    ("c", 1, "gap 1, depth 0, top[1]"),
    ("b", 0, "gap 0, depth 0, top[0]"),
    ("b", 1, "gap 2, depth 0"),
    ("b", 2, "gap 3, depth 0, top[2]"),
    ("b", 9, "gap 3, depth 0, top[2]"),
  )

  var outline = dragging("a b c", node, :cells)
  expect line_at(edit outline, 0, y) == line
}

test "sideways movement settles the depth in the gap that a cell means" {
  (x, y, line) = each(
    (0, 3, "gap 3, depth 0, top[1]"),
    (2, 3, "gap 3, depth 1, a[1]"),
    (4, 3, "gap 3, depth 2, b[1]"),
    (6, 3, "gap 3, depth 3, c[0]"),
    (2, 4, "gap 4, depth 1, d[0]"),
  )

  var outline = dragging("a .b ..c d x", "x", :cells)
  expect line_at(edit outline, x, y) == line
}

test "a cell whose gap has no permitted depth has no line, although the row's other gap has one" {
  var outline = dragging("a .b ..c d x", "x", :cells)
  expect outline.drag_to(Pointer(0, 0, 1), 0s, (parent, _) => parent is not none) is none
  line = try outline.drag_to(Pointer(0, 1, 1), 0s, (parent, _) => parent is not none)
  expect line.gap == 1 and line.depth == 1
  expect line.move?.to == Place<Text> { parent: "a", position: 0 }
}

test "hovering opens the branch that the pointer is on, while the line stays above it" {
  var outline = dragging("a+ .b c x", "x", :cells)
  expect line_at(edit outline, 0, 0) == "gap 0, depth 0, top[0]" and outline.next_tick() == 600ms
  expect outline.tick(600ms, anything)?.gap == 0 and drawn(outline) == "a .b c x"

  goes_on = each(false, true)
  if goes_on {
    line = try outline.drag_to(Pointer(0, 1, 1), 700ms, anything)
    expect line.gap == 1 and line.depth == 1
  }

  expect outline.drop(anything) is not none
  expect drawn(outline) == if goes_on { "a .x .b c" } else { "x a+ c" }
}

test "above and beneath go by the screen, with the branches that hovering has opened" {
  var outline = dragging("a+ .b .c x d", "x", :cells)
  expect line_at(edit outline, 0, 2) == "gap 3, depth 0, top[2]"
  outline.drag_to(Pointer(0, 0, 1), 0s, anything)
  outline.tick(600ms, anything)
  line = try outline.drag_to(Pointer(0, 2, 1), 700ms, anything)
  expect line.gap == 2 and line.depth == 1
  expect line.move?.to == Place<Text> { parent: "a", position: 1 }
}

test "in a taller row, only a pixel that's exactly halfway goes by where the dragged row is" {
  var outline = dragging("a b x c", "x", :cells)
  gaps = [3, 4, 5, 9, 10, 11].map(y => outline.drag_to(Pointer(0, y, 3), 0s, anything)?.gap)
  expect gaps == [1, 1, 2, 3, 4, 4]
  expect outline.drag_to(Pointer(0, 1, 3, row: 1), 0s, anything)?.gap == 1
  expect outline.drag_to(Pointer(0, 1, 3, row: 3), 0s, anything)?.gap == 4
  expect outline.drag_to(Pointer(0, 29, 20), 0s, anything)?.gap == 1
  expect outline.drag_to(Pointer(0, 30, 20), 0s, anything)?.gap == 2
}

test "the line follows the rule as it changes, while the pointer stays where it is" {
  var outline = dragging("a .b x", "x", :cells)
  expect line_at(edit outline, 2, 2) == "gap 2, depth 1, a[1]"
  for (refusals, line) in [
    (refusing<Text>("x", ["a"]), "gap 3, depth 0"),
    (refusing<Text>("x", ["a", none]), "gap 2, depth 2, b[0]"),
    (refusing<Text>("x", ["a", none, "b"]), "no line"),
    (refusing<Text>("x", []), "gap 2, depth 1, a[1]"),
  ] {
    expect describe_line(outline.tick(0s, (up, root) => allows(refusals, up, root))) == line
  }

  expect outline.drop(anything) is not none
  expect drawn(outline) == "a .b .x"
}
