// Outlines that are too deep for recursion, and too long for work that grows with the square of
// their size.
import outline { DragOptions, Outline, Place, Pointer, Row }

const size = 100_000

test "a drag beneath a very deep branch can reach any of its levels" {
  var outline = Outline<Int>.from_children(
    [0, -1],
    node => if 0 <= node < size - 1 { [node + 1] } else { [] },
    _ => true,
  )

  outline.start_drag(-1, 0, DragOptions { indent_width: 10 })
  outline.drag_to(Pointer(600_000, size * 20, 20), 0s, (_, _) => true)
  expect outline.drop((_, _) => true)?.to == Place<Int> { parent: 59_999, position: 1 }
  expect outline.run(:outdent, -1, (parent, _) => parent is none)?.to.position == 1
}

test "the widest indent and the longest slide don't overflow in a very deep branch" {
  var outline =
    Outline.new(List.filled_by(size, node => Row<Int> { node, depth: node, is_expanded: true }))
  widest = (1 << 31) - 1
  outline.start_drag(size - 1, widest, DragOptions { indent_width: widest })
  expect outline.drag_to(Pointer(-(1 << 31), 0, 20, row: size), 0s, (_, _) => true)?.indent
    == (size - 3) * widest
}

test "a command can skip a very long branch that refuses the node" {
  var outline = Outline.new(List.filled_by(size, node => Row<Int> {
    node,
    depth: if node == 0 or node == size - 2 { 0 } else { 1 },
    is_expanded: true,
  }))

  expect outline.run(:up, size - 1, (parent, _) => parent == size - 2) is none
  expect outline.run(:up, size - 1, (parent, _) => parent == 1) is none
}

test "a command finds the one parent that accepts the node, however far away it is" {
  var outline =
    Outline.new(List.filled_by(size, node => Row<Int> { node, depth: node % 2, is_expanded: true }))
  expect outline.run(:up, size - 1, (parent, _) => parent == 0)?.to
    == Place<Int> { parent: 0, position: 1 }
  expect outline.run(:down, size - 1, (parent, _) => parent == size - 2)?.to
    == Place<Int> { parent: size - 2, position: 0 }
}

test "a node beneath a very long closed branch can be dragged into the end of it" {
  var outline = Outline.new(List.filled_by(size, node => Row<Int> {
    node,
    depth: if node == 0 or node == size - 1 { 0 } else { 1 },
  }))

  expect outline.preview(:up, size - 1, (_, _) => true)?.to
    == Place<Int> { parent: none, position: 0 }
  outline.start_drag(size - 1, 0, DragOptions { indent_width: 10, hover_delay: 0s })
  outline.drag_to(Pointer(10, 10, 20), 0s, (_, _) => true)
  expect outline.visible_rows().size == size
  expect outline.drag_to(Pointer(10, size * 20, 20), 0s, (_, _) => true)?.gap == size - 1
  expect outline.drop((_, _) => true)?.to == Place<Int> { parent: 0, position: size - 2 }
}
