// Keyboard commands on one node, which is x.
import outline { Command }
import ./rules { anything, refusing }
import ./sketch { after, at_gap, describe_move, dragging, drawn, sketch }

test "up and down pass a whole sibling" {
  expect after("a .b ..c x .y", :up) == "x .y a .b ..c"
  expect after("x .y a .b ..c d", :down) == "a .b ..c x .y d"
  expect after("x a+ .b d", :down) == "a+ x d"
  expect after("a .b ..c ...d ..x", :up) == "a .b ..x ..c ...d"
  expect after("a .b ..x ..c ...d", :down) == "a .b ..c ...d ..x"
}

test "past the last sibling, they go into the neighboring branch or out of this one" {
  expect after("a .b c .x", :up) == "a .b .x c"
  expect after("a .x c .d", :down) == "a c .x .d"
  expect after("a .x c+ .d", :down) == "a c .x .d"
  expect after("a .x .b", :up) == "x a .b"
}

test "they skip parents that refuse the node" {
  expect after("a .x b .c d .e", :down, refusals: refusing("x", [none, "b"])) == "a b .c d .x .e"
  expect after("a b .c d .x", :up, refusals: refusing("x", [none, "b"])) == "a .x b .c d"
}

test "indent makes a last child, even of a closed branch" {
  expect after("a x .y", :indent) == "a .x ..y"
  expect after("a+ .b+ ..c x", :indent) == "a .b+ .x"
  expect after("a+ .b+ ..c x", :indent, refusals: refusing("x", ["a"])) == "a .b ..c ..x"
  expect after("a+ .b+ ..c x", :indent, refusals: refusing("x", ["a", "b"])) == "a .b ..c ...x"
}

test "outdent follows the parent, and leaves later siblings where they are" {
  expect after("a .x ..y .b c", :outdent) == "a .b x .y c"
  expect after("a .b ..x .c d", :outdent, refusals: refusing("x", ["a"])) == "a .b .c x d"
}

test "a command with nowhere to go does nothing" {
  expect after("x .y", each(Command.all)) is none
  expect after("a .x .b", :indent) is none
  expect after("a .x ..y", :down) is none
  refusals = refusing<Text>("x", [none, "a", "b", "c", "d"])
  expect after("a .b .x .c d", each(Command.all), refusals: refusals) is none
}

test "a command cancels a drag, and a preview doesn't" {
  var outline = dragging("a b x", "x")
  outline.drag_to(at_gap(0), 0s, anything)
  move = outline.preview(:indent, "b", anything)
  expect move?.to.parent == "a" and outline.line() is not none
  expect outline.run(:indent, "b", anything) == move
  expect outline.drop(anything) is none and drawn(outline) == "a .b x"
}

test "a command needs a visible node" {
  var outline = sketch(each("a+ .x", "a+ .b ..c ...x", "a .b ..c+ ...x"))
  expect outline.run(:outdent, "x", anything) fails :hidden
  outline = sketch("a")
  expect outline.run(:outdent, "x", anything) fails :unknown
}

test "down goes into the next branch as deep as it can without passing a second row" {
  var outline = sketch("a .b ..x c .d ..e")
  expect outline.run(:down, "x", anything).map(describe_move) == "x from b[0] to c[0]"
  expect drawn(outline) == "a .b c .x .d ..e"
}
