// Outlines that are too deep for recursion, and too long for work that grows with the square of
// their size.
import outline { Command, DragOptions, Move, Outline, Place, Pointer, Row }

const size = 100_000

test "a drag beneath a very deep branch can reach any of its levels" {
  var outline = Outline<Int>.from_children(
    [0, -1],
    node => if 0 <= node < size - 1 { [node + 1] } else { [] },
    _ => true,
  )

  outline.start_drag(-1, 0, DragOptions { indent_width: 10 })
  outline.drag_to(Pointer(600_000, size * 20, 20), 0s, (_, _) => true)
  expect outline.drop((_, _) => true)?.to == Place<Int> { parent: 59_999, position: 1 }
  expect outline.run(:outdent, -1, (parent, _) => parent is none)?.to.position == 1
}

test "the widest indent and the longest slide don't overflow in a very deep branch" {
  var outline =
    Outline.new(List.filled_by(size, node => Row<Int> { node, depth: node, is_expanded: true }))
  widest = (1 << 31) - 1
  outline.start_drag(size - 1, widest, DragOptions { indent_width: widest })
  expect outline.drag_to(Pointer(-(1 << 31), 0, 20, row: size), 0s, (_, _) => true)?.indent
    == (size - 3) * widest
}

test "a command can skip a very long branch that refuses the node" {
  var outline = Outline.new(List.filled_by(size, node => Row<Int> {
    node,
    depth: if node == 0 or node == size - 2 { 0 } else { 1 },
    is_expanded: true,
  }))

  expect outline.run(:up, size - 1, (parent, _) => parent == size - 2) is none
  expect outline.run(:up, size - 1, (parent, _) => parent == 1) is none
}

test "a command finds the one parent that accepts the node, however far away it is" {
  var outline =
    Outline.new(List.filled_by(size, node => Row<Int> { node, depth: node % 2, is_expanded: true }))
  expect outline.run(:up, size - 1, (parent, _) => parent == 0)?.to
    == Place<Int> { parent: 0, position: 1 }
  expect outline.run(:down, size - 1, (parent, _) => parent == size - 2)?.to
    == Place<Int> { parent: size - 2, position: 0 }
}

test "a node beneath a very long closed branch can be dragged into the end of it" {
  var outline = Outline.new(List.filled_by(size, node => Row<Int> {
    node,
    depth: if node == 0 or node == size - 1 { 0 } else { 1 },
  }))

  expect outline.preview(:up, size - 1, (_, _) => true)?.to
    == Place<Int> { parent: none, position: 0 }
  outline.start_drag(size - 1, 0, DragOptions { indent_width: 10, hover_delay: 0s })
  outline.drag_to(Pointer(10, 10, 20), 0s, (_, _) => true)
  expect outline.visible_rows().size == size
  expect outline.drag_to(Pointer(10, size * 20, 20), 0s, (_, _) => true)?.gap == size - 1
  expect outline.drop((_, _) => true)?.to == Place<Int> { parent: 0, position: size - 2 }
}

fn flat_outline() -> Outline<Int> {
  Outline.new(List.filled_by(2 * size, node => Row<Int> { node }))
}

fn every_second(first: Int) -> List<Int> { List.filled_by(size, number => first + 2 * number) }

test "every second row of a very long outline can be dragged to its end" {
  var outline = flat_outline()
  outline.start_selection_drag(every_second(0), 0, 0, DragOptions { indent_width: 2 })
  expect outline.drag_to(Pointer(0, 2 * size - 1, 1), 0s, (_, _) => true)?.gap == 2 * size
  promised = outline.line_moves()
  expect outline.drop_selection((_, _) => true) == promised
  expect outline.rows == (every_second(1) + every_second(0)).map(node => Row<Int> { node })
  expect promised == List.filled_by(size, number => Move<Int> {
    node: 2 * number,
    from: Place { parent: none, position: number },
    to: Place { parent: none, position: 2 * size - 1 },
  })
}

test "every second row of a very long outline can be indented under its first" {
  var outline = flat_outline()
  expect outline.run_selection(:indent, every_second(1), (_, _) => true).size == size
  expect outline.rows[1..=size] == every_second(1).map(node => Row<Int> { node, depth: 1 })
  expect outline.rows.filter(row => row.depth == 0).map(row => row.node) == every_second(0)
}

test "every second row of a very long outline can be moved straight to its top" {
  var outline = flat_outline()
  offered = outline.preview_move_selection(every_second(1), none, (_, _) => true, position: 0)
  expect outline.move_selection(every_second(1), none, (_, _) => true, position: 0) == offered
  expect outline.rows == (every_second(1) + every_second(0)).map(node => Row<Int> { node })
  expect offered == List.filled_by(size, number => Move<Int> {
    node: 2 * number + 1,
    from: Place { parent: none, position: 2 * number + 1 },
    to: Place { parent: none, position: number },
  })
}

// The first `size` nodes are a staircase, and the others are siblings at this depth beneath it.
fn beneath_a_staircase(depth: Size) -> Outline<Int> {
  Outline.new(List.filled_by(2 * size, node => Row<Int> {
    node,
    depth: if node < size { node } else { depth },
    is_expanded: true,
  }))
}

const siblings = List.filled_by(size, number => size + number)

test "a large selection can be moved straight to the bottom of a very deep branch" {
  var outline = beneath_a_staircase(0)
  expect outline.move_selection(siblings, size - 1, (_, _) => true).size == size
  expect outline.rows == beneath_a_staircase(size).rows
}

// Each parent refuses just one root, which is one of the last three.
fn is_fussy(parent: Int?, child: Int, edit asked: Int) -> Bool {
  asked += 1
  expect asked < 20 * size
  child != 2 * size - 1 - ((parent else 0) % 3)
}

test "a large selection beneath a very deep branch isn't asked about at every level" {
  var outline = beneath_a_staircase(0), asked = 0
  outline.start_selection_drag(siblings, size, 0, DragOptions { indent_width: 1 })
  pointer = Pointer(60_000, size, 1)
  expect outline.drag_to(pointer, 0s, (parent, child) => is_fussy(parent, child, edit asked))
    is none

  asked = 0
  line = outline.drag_to(pointer, 0s, (_, _) => {
    asked += 1
    expect asked <= 2 * size
    true
  })

  expect line?.depth == 60_000 and outline.drop_selection((_, _) => true).size == size
}

test "a command on a large selection can pass very many parents that each refuse one root" {
  (command, depth) = each((Command.up, size), (Command.outdent, size), (Command.indent, 0))
  var outline = beneath_a_staircase(depth), asked = 0
  expect outline
    .run_selection(command, siblings, (parent, child) => is_fussy(parent, child, edit asked))
    .is_empty()
}
