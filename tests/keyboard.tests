import outline { Command }
import ./sketch { anything, at_gap, dragging, drawn, sketch }

// Returns what's drawn once x has moved, or none if it didn't. The top level is called "top".
fn after(text: Str, command: Command, refusing: [Text] = []) -> Text? {
  var outline = sketch(text)
  _ = try outline.run(command, "x", (parent, _) => not refusing.has(parent else "top"))
  drawn(outline)
}

test "up and down pass a whole sibling" {
  expect after("a .b ..c x .y", :up) == "x .y a .b ..c"
  expect after("x .y a .b ..c d", :down) == "a .b ..c x .y d"
  expect after("x a+ .b d", :down) == "a+ x d"
  expect after("a .b ..c ...d ..x", :up) == "a .b ..x ..c ...d"
  expect after("a .b ..x ..c ...d", :down) == "a .b ..c ...d ..x"
}

test "past the last sibling, they go into the neighboring branch or out of this one" {
  expect after("a .b c .x", :up) == "a .b .x c"
  expect after("a .x c .d", :down) == "a c .x .d"
  expect after("a .x c+ .d", :down) == "a c .x .d"
  expect after("a .x .b", :up) == "x a .b"
}

test "they skip parents that refuse the node" {
  expect after("a .x b .c d .e", :down, refusing: ["top", "b"]) == "a b .c d .x .e"
  expect after("a b .c d .x", :up, refusing: ["top", "b"]) == "a .x b .c d"
}

test "indent makes a last child, even of a closed branch" {
  expect after("a x .y", :indent) == "a .x ..y"
  expect after("a+ .b+ ..c x", :indent) == "a .b+ .x"
  expect after("a+ .b+ ..c x", :indent, refusing: ["a"]) == "a .b ..c ..x"
  expect after("a+ .b+ ..c x", :indent, refusing: ["a", "b"]) == "a .b ..c ...x"
}

test "outdent follows the parent, and leaves later siblings where they are" {
  expect after("a .x ..y .b c", :outdent) == "a .b x .y c"
  expect after("a .b ..x .c d", :outdent, refusing: ["a"]) == "a .b .c x d"
}

test "a command with nowhere to go does nothing" {
  expect after("x .y", each(Command.all)) is none
  expect after("a .x .b", :indent) is none
  expect after("a .x ..y", :down) is none
  expect after("a .b .x .c d", each(Command.all), refusing: ["top", "a", "b", "c", "d"]) is none
}

test "a command cancels a drag, and a preview doesn't" {
  var outline = dragging("a b x", "x")
  outline.drag_to(at_gap(0), 0s, anything)
  move = outline.preview(:indent, "b", anything)
  expect move?.to.parent == "a" and outline.line() is not none
  expect outline.run(:indent, "b", anything) == move
  expect outline.drop(anything) is none and drawn(outline) == "a .b x"
}

test "a command needs a visible node" {
  expect after("a+ .x", :outdent) fails :hidden
  expect after(each("a+ .b ..c ...x", "a .b ..c+ ...x"), :outdent) fails :hidden
  expect after("a", :outdent) fails :unknown
}
