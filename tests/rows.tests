import outline { Outline }
import ./sketch { drawn, sketch }

test "a closed branch hides everything in it, and remembers what was open" {
  var outline = sketch("a+ .b ..c .d+ ..e f")
  expect drawn(outline) == "a+ f"
  outline.set_expanded("a", true)
  expect drawn(outline) == "a .b ..c .d+ f"
  expect outline.visible_rows().map(row => row.disclosure) == [:open, :open, :leaf, :closed, :leaf]
  expect outline.set_expanded("z", true) fails :unknown
}

test "an outline may be empty" { expect sketch("").visible_rows().is_empty() }

test "rows that don't form a tree are refused" {
  expect sketch(".a") fails :has_no_parent("a")
  expect sketch("a ..b") fails :has_no_parent("b")
  expect sketch("a .b c .b") fails :repeated("b")
}

test "an outline can be read from the caller's own tree" {
  outline = Outline<Int>.from_children(
    [1, 2],
    node => if node < 10 { [node * 10, node * 10 + 1] } else { [] },
    node => node == 2,
  )

  expect outline.rows.map(row => (row.node, row.depth))
    == [(1, 0), (10, 1), (11, 1), (2, 0), (20, 1), (21, 1)]
  expect outline.visible_rows().map(row => row.node) == [1, 2, 20, 21]
}

test "a cycle in the caller's tree is refused" {
  expect Outline<Int>.from_children([0], node => [(node + 1) % 3], _ => true) fails :repeated(0)
}

test "a refusal names the node" {
  _ = sketch("a b a") catch e {
    expect "{e}" == "a is in the outline twice"
    return
  }

  expect false
}
