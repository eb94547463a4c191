// Keyboard commands on several nodes at once.
import outline { Command }
import ./moving { Moving }
import ./rules { anything }
import ./sketch { after, at_gap, describe_move, dragging, drawn, sketch }

const p_and_q = Moving<Text>.selection(["p", "q"])

test "a command gathers the roots where the first is, or the last for down, and goes from there" {
  expect after("a p b q c", :up, p_and_q) == "p q a b c"
  expect after("a p b q c", :down, p_and_q) == "a b c p q"
  expect after("a p b q c", :indent, p_and_q) == "a .p .q b c"
  expect after("a .p .b .q c", :outdent, p_and_q) == "a .b p q c"
}

test "with nowhere to go, nothing moves, even if the roots are apart" {
  expect after("a p b q c", :outdent, p_and_q) is none
  expect after("p a q", each(:up, :down, :indent), p_and_q) is none
  expect after("p a .q", :outdent, p_and_q) is none
}

test "a command carries on past a parent that refuses any root" {
  expect after("a .b c .d e .p .q", :up, p_and_q) == "a .b c .d .p .q e"
  expect after("a .b c .d e .p .q", :up, p_and_q, refusals: [("c", "q"), (none, "p")])
    == "a .b .p .q c .d e"
}

test "the nodes can come in any order, and a repeat counts once" {
  expect after("a p b q c", :up, :selection(["q", "p", "q"])) == "p q a b c"
}

test "a node inside another travels with it, even if it's hidden or would be refused" {
  expect after("a+ .b p q", :down, :selection(["a", "b"])) == "p a+ q"
  expect after("a p .q", :indent, p_and_q, refusals: [("a", "q")]) == "a .p ..q"
}

test "an unknown node is reported before a hidden root" {
  command = each(Command.all)
  nodes: List<Text> = each(["b", "z"], ["z", "b"], ["p", "z"])
  expect after("a+ .b p q", command, :selection(nodes)) fails :unknown
  expect after("a+ .b p q", command, :selection(["p", "b"])) fails :hidden
  expect after("p a+ .b ..c", command, :selection(["p", "c"])) fails :hidden
}

test "an empty selection has nowhere to go, and running it still cancels a drag" {
  command = each(Command.all)
  var outline = dragging("a b x", "x")
  outline.drag_to(at_gap(0), 0s, anything)
  expect outline.preview_selection(command, [], anything).is_empty() and outline.line() is not none
  expect outline.run_selection(command, [], anything).is_empty() and outline.line() is none
  expect drawn(outline) == "a b x" and after("", command, :selection([])) is none
}

test "parents that lose their only children are drawn as leaves" {
  var outline = sketch("a .p b .q")
  expect outline.run_selection(:outdent, ["p", "q"], anything).map(describe_move)
    == ["p from a[0] to top[1]", "q from b[0] to top[2]"]
  expect drawn(outline) == "a p q b"
  expect outline.visible_rows().all(row => row.disclosure is :leaf)
}
