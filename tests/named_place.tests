// Moving a selection straight to a parent and a position.
import outline { Move, Place }
import ./rules { Refusals, allows }
import ./sketch { expect_moves_give, sketch }

// Previews and makes the move, and expects every row to be as in `after`, including hidden ones.
fn moved(
  before: Str,
  nodes: [Text],
  parent: Text?,
  position: Size?,
  after: Str,
  refusals: Refusals<Text> = [],
) -> List<Move<Text>> {
  var outline = sketch(before)
  offered = outline.preview_move_selection(
    nodes,
    parent,
    (up, root) => allows(refusals, up, root),
    position,
  )
  made = outline.move_selection(nodes, parent, (up, root) => allows(refusals, up, root), position)
  expect made == offered and outline.rows == sketch(after).rows
  expect_moves_give(outline, before, made)
  made
}

fn from_top(node: Text, from: Size, parent: Text, position: Size) -> Move<Text> {
  Move { node, from: Place { parent: none, position: from }, to: Place { parent, position } }
}

test "a node goes to the position, or last if there's none or it's past the end" {
  before = "a .b .c p d"
  expect moved(before, ["p"], "a", 1, "a .b .p .c d") == [from_top("p", 1, "a", 1)]
  for position in [none, some(2), some(9), some(1 << 56)] {
    expect moved(before, ["p"], "a", position, "a .b .c .p d") == [from_top("p", 1, "a", 2)]
  }
}

test "the parent needn't have children" {
  expect moved("a .b .c p d", ["p"], "d", none, "a .b .c d .p") == [from_top("p", 1, "d", 0)]
}

test "a position counts the children that stay behind, and the roots land in reading order" {
  _ = moved("p a q b c", ["q", "p"], none, 0, "p q a b c")
  _ = moved("p a q b c", ["q", "p"], none, 1, "a p q b c")
  _ = moved("p a q b c", ["q", "p"], none, 2, "a b p q c")
  _ = moved("p a q b c", ["q", "p"], none, none, "a b c p q")
}

test "the parent can be hidden, and just the branches around the landing place open" {
  before = "a+ .b+ ..c .d+ ..e p+ .f q"
  _ = moved(before, ["p", "f", "q"], "b", none, "a .b ..c ..p+ ...f ..q .d+ ..e")
}

test "roots that are there already have no moves, and nor does an empty selection" {
  expect moved("a .p .q b", ["p", "q"], "a", 0, "a .p .q b").is_empty()
  expect moved("a .p .q b", ["p", "q"], "a", none, "a .p .q b").is_empty()
  expect moved("a+ .b", [], "b", none, "a+ .b").is_empty()
  expect moved("", [], none, 0, "").is_empty()
}

test "if the parent refuses any root, nothing moves or opens, and no other place is tried" {
  before = "a+ .b p q"
  expect moved(before, ["p", "q"], "a", none, before, [("a", "q")]).is_empty()
  _ = moved(before, ["p", "q"], "b", none, "a .b ..p ..q", [("a", "q")])
}

test "nothing moves to a parent that's selected or inside a selected node" {
  before = "p+ .a+ ..b c q"
  expect moved(before, ["p", "q"], each("p", "a", "b", "q"), none, before).is_empty()
  expect moved("p .c q", ["p", "q"], "c", none, "p .c q").is_empty()
}

test "every second row can be gathered at the very top" {
  evens = List.filled_by(10, number => "{2 * number + 2}")
  odds = List.filled_by(10, number => "{2 * number + 1}")
  before = List.filled_by(20, number => "{number + 1}").join(" ")
  expect moved(before, evens, none, 0, (evens + odds).join(" ")).size == 10
}
