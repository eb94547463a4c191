// Keyboard commands on several nodes at once.
import outline { Command }
import ./sketch { anything, at_gap, dragging, drawn, expect_moves_give, sketch }

// Returns what's drawn once the nodes have moved, or none if they didn't. Each refusal is a parent
// and a child, and the top level is called "top".
fn after(
  text: Str,
  command: Command,
  nodes: [Text] = ["p", "q"],
  refusals: [(Text, Text)] = [],
) -> Text? {
  var outline = sketch(text)
  offered =
    outline.preview_selection(command, nodes, (parent, child) => allows(refusals, parent, child))
  made = outline.run_selection(command, nodes, (parent, child) => allows(refusals, parent, child))
  expect made == offered and made.is_empty() == (outline.rows == sketch(text).rows)
  expect_moves_give(outline, text, made)
  if made.is_empty() { none } else { drawn(outline) }
}

fn allows(refusals: [(Text, Text)], parent: Text?, child: Text) -> Bool {
  not refusals.has((parent else "top", child))
}

test "a command gathers the roots where the first is, or the last for down, and goes from there" {
  expect after("a p b q c", :up) == "p q a b c"
  expect after("a p b q c", :down) == "a b c p q"
  expect after("a p b q c", :indent) == "a .p .q b c"
  expect after("a .p .b .q c", :outdent) == "a .b p q c"
}

test "with nowhere to go, nothing moves, even if the roots are apart" {
  expect after("a p b q c", :outdent) is none
  expect after("p a q", each(:up, :down, :indent)) is none
  expect after("p a .q", :outdent) is none
}

test "a command carries on past a parent that refuses any root" {
  expect after("a .b c .d e .p .q", :up) == "a .b c .d .p .q e"
  expect after("a .b c .d e .p .q", :up, refusals: [("c", "q"), ("top", "p")])
    == "a .b .p .q c .d e"
}

test "the nodes can come in any order, and a repeat counts once" {
  expect after("a p b q c", :up, ["q", "p", "q"]) == "p q a b c"
}

test "a node inside another travels with it, even if it's hidden or would be refused" {
  expect after("a+ .b p q", :down, ["a", "b"]) == "p a+ q"
  expect after("a p .q", :indent, refusals: [("a", "q")]) == "a .p ..q"
}

test "an unknown node is reported before a hidden root" {
  command = each(Command.all)
  expect after("a+ .b p q", command, each(["b", "z"], ["z", "b"], ["p", "z"])) fails :unknown
  expect after("a+ .b p q", command, ["p", "b"]) fails :hidden
  expect after("p a+ .b ..c", command, ["p", "c"]) fails :hidden
}

test "an empty selection has nowhere to go, and running it still cancels a drag" {
  command = each(Command.all)
  var outline = dragging("a b x", "x")
  outline.drag_to(at_gap(0), 0s, anything)
  expect outline.preview_selection(command, [], anything).is_empty() and outline.line() is not none
  expect outline.run_selection(command, [], anything).is_empty() and outline.line() is none
  expect drawn(outline) == "a b x" and after("", command, []) is none
}
