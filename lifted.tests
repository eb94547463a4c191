fn row(node: Int, depth: Size, is_expanded: Bool = true) -> Row<Int> {
  Row { node, depth, is_expanded }
}

fn lift(rows: [Row<Int>], starts: [Size]) -> Lifted<Int> {
  Lifted.new(rows, starts.map(start => selection.root_at(rows, start)), 0)
}

test "a branch is put down whole, and its new ancestors are opened" {
  rows = [row(1, 0), row(2, 1), row(3, 0, false), row(4, 1), row(5, 0, false)]
  lifted = lift(rows, [0])
  slot = lifted.slot(2, 1)
  expect lifted.put_down(slot, rows)
    == [row(3, 0), row(4, 1), row(1, 1), row(2, 2), row(5, 0, false)]
  expect lifted.lone_move_to(slot) == Move {
    node: 1,
    from: Place { parent: none, position: 0 },
    to: Place { parent: 3, position: 1 },
  }
}

test "a position doesn't count the node that's moving, or its siblings' children" {
  lifted = lift([row(1, 0), row(2, 1), row(3, 1), row(4, 2), row(5, 1)], [1])
  expect lifted.lone_move_to(lifted.slot(3, 1))?.to == Place<Int> { parent: 1, position: 1 }
}

test "putting a branch back isn't a move" {
  rows = [row(1, 0), row(2, 1), row(3, 2), row(4, 0)]
  lifted = lift(rows, [each(0..4)])
  expect lifted.lone_move_to(lifted.home) is none
  expect lifted.put_down(lifted.home, rows) == rows
}

test "roots of different depths are put down side by side, each with its subtree" {
  rows = [row(1, 0), row(2, 1), row(3, 2), row(4, 0, false), row(5, 0), row(6, 1)]
  lifted = lift(rows, [1, 4])
  expect lifted.put_down(lifted.slot(2, 1), rows)
    == [row(1, 0), row(4, 0), row(2, 1), row(3, 2), row(5, 1), row(6, 2)]
}

test "each move's positions allow for the moves before it, and a root that's in place has none" {
  lifted = lift(List.filled_by(7, node => row(node, 0)), [0, 1, 3, 5])
  slot = lifted.slot(1, 0)
  expect lifted.moves_to(slot).map(move => (move.node, move.from.position, move.to.position))
    == [(0, 0, 2), (1, 0, 2), (5, 5, 4)]
  expect lifted.lone_move_to(slot) is none
}

// Node 9 has been lifted from the top level, and the gap is between nodes 3 and 5.
fn above_a_staircase() -> (Lifted<Int>, Gap) {
  lifted = lift([row(9, 0), row(1, 0), row(2, 1), row(3, 2, false), row(4, 3), row(5, 0)], [0])
  (lifted, tree.visible_gaps(lifted.rest, Set())[3])
}

test "a gap can mean a first child, a next sibling or the next sibling of any ancestor" {
  (lifted, gap) = above_a_staircase()
  expect lifted.slots_in(gap).map(slot => (lifted.node_at(slot.parent), lifted.position(slot)))
    == [(3, 0), (2, 1), (1, 1), (none, 1)]
}

test "the nearest depth is chosen, and a tie goes to the shallower" {
  (lifted, gap) = above_a_staircase()
  (sideways, depth) = each((-500, 0), (10, 0), (11, 1), (30, 1), (31, 2), (51, 3), (500, 3))
  expect lifted.nearest_slot(gap, sideways, 20, (_, _) => true)?.depth == depth
}

test "a refused depth gives way to the nearest one on either side" {
  (lifted, gap) = above_a_staircase()
  expect lifted.nearest_slot(gap, 19, 20, (parent, _) => parent != 1)?.depth == 0
  expect lifted.nearest_slot(gap, 21, 20, (parent, _) => parent != 1)?.depth == 2
  expect lifted.nearest_slot(gap, 21, 20, (_, _) => false) is none
}
