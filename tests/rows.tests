import outline { NodeError, Outline, Row }
import ./sketch { drawn, sketch }

test "a closed branch hides everything in it, and remembers what was open" {
  var outline = sketch("a+ .b ..c .d+ ..e f")
  expect drawn(outline) == "a+ f"
  outline.set_expanded("a", true)
  expect drawn(outline) == "a .b ..c .d+ f"
  expect outline.visible_rows().map(row => row.disclosure) == [:open, :open, :leaf, :closed, :leaf]
  expect outline.set_expanded("z", true) fails :unknown
}

test "an outline may be empty" { expect sketch("").visible_rows().is_empty() }

test "rows that don't form a tree are refused" {
  expect sketch(".a") fails :has_no_parent("a")
  expect sketch("a ..b") fails :has_no_parent("b")
  expect sketch("a .b ..c d ..e") fails :has_no_parent("e")
  expect sketch("a .b c .b") fails :repeated("b")
}

test "an outline can be read from the caller's own tree" {
  outline = Outline<Int>.from_children(
    [1, 2],
    node => if node < 10 { [node * 10, node * 10 + 1] } else { [] },
    node => node == 2,
  )

  expect outline.rows.map(row => (row.node, row.depth))
    == [(1, 0), (10, 1), (11, 1), (2, 0), (20, 1), (21, 1)]
  expect outline.visible_rows().map(row => row.node) == [1, 2, 20, 21]
}

// Node n is the nth row, and is as near to the nth depth as the row above allows.
fn expect_read_back(shape: [(Int, Bool)]) {
  var rows = List<Row<Int>>(), children = Map<Int?, List<Int>>(), path = List<Int>()
  for node, (depth, is_expanded) in shape {
    path.truncate(depth)
    rows.push(Row { node, depth: path.size, is_expanded })
    children.get_or_insert(path.last(), []).push(node)
    path.push(node)
  }

  roots = children.get(none) else []
  read =
    Outline<Int>.from_children(roots, node => children.get(node) else [], node => shape[node].1)
  expect read.rows == rows
}

test "any tree is read in order, with its expanded states" (shape: List<(u8, Bool)>) {
  expect_read_back(shape.map(row => (Int(row.0) % 8, row.1)))
}

test "a wide or a deep tree is read whole" {
  deepest = each(0, 1, 5000)
  expect_read_back(List.filled_by(5000, node => (deepest, node % 3 == 0)))
}

test "a node with two places in the caller's tree is refused" {
  (roots, children) =
    each(([1, 1].list(), List<Int>()), ([0, 1], [1]), ([0], [1, 1]), ([0, 2], [1]))
  expect Outline<Int>.from_children(
    roots,
    node => if node == 1 { [] } else { children },
    _ => true,
  ) fails :repeated(1)
}

test "a cycle in the caller's tree is refused" {
  expect Outline<Int>.from_children([0], node => [(node + 1) % 3], _ => true) fails :repeated(0)
}

test "a refusal names the node" {
  _ = sketch("a b a") catch e {
    expect "{e}" == "a is in the outline twice"
    return
  }

  expect false
}

test "the other refusals say what's wrong" {
  expect "{NodeError.unknown}" == "the node isn't in the outline"
  expect "{NodeError.hidden}" == "the node is inside a closed branch"
  _ = sketch("a ..b") catch e {
    expect "{e}" == "b is too deep for the row above it to be its parent"
    return
  }

  expect false
}
