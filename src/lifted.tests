fn row(node: Int, depth: Size, is_expanded: Bool = true) -> Row<Int> {
  Row { node, depth, is_expanded }
}

test "a branch is put down whole, and its new ancestors are opened" {
  lifted = Lifted.new([row(1, 0), row(2, 1), row(3, 0, false), row(4, 1), row(5, 0, false)], 0)
  slot = lifted.slot(2, 1)
  expect lifted.put_down(slot) == [row(3, 0), row(4, 1), row(1, 1), row(2, 2), row(5, 0, false)]
  expect lifted.move_to(slot) == Move {
    node: 1,
    from: Place { parent: none, position: 0 },
    to: Place { parent: 3, position: 1 },
  }
}

test "a position doesn't count the node that's moving, or its siblings' children" {
  lifted = Lifted.new([row(1, 0), row(2, 1), row(3, 1), row(4, 2), row(5, 1)], 1)
  expect lifted.move_to(lifted.slot(3, 1))?.to == Place<Int> { parent: 1, position: 1 }
}

test "putting a branch back isn't a move" {
  rows = [row(1, 0), row(2, 1), row(3, 2), row(4, 0)]
  lifted = Lifted.new(rows, each(0..4))
  expect lifted.move_to(lifted.home()) is none
  expect lifted.put_down(lifted.home()) == rows
}
