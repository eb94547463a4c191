// The calls on one node, compared with the model.
import outline { Command, DragOptions, Move, Outline, Place, Pointer }
import ./comparisons {
  expect_every_choice, expect_right_drop, expect_right_line, expect_same_picture, perform,
}
import ./generated { Gestures, Height, Shape, long_model, models_of, pick_visible }
import ./model { Model, all_shapes }
import ./rules { Fickle, Rule, refusing }

const options = DragOptions { indent_width: 4, hover_delay: 2s }

test "every drag in every outline of six rows lands where the model says" {
  set_time_limit(120s)
  model = Model.new(each(all_shapes(6)))
  for row in model.visible() {
    rule = Rule { roots: [row.node] }
    for gap in 0..=model.visible().size {
      for levels in -row.depth..=5 - row.depth {
        var outline = model.outline()
        outline.start_drag(row.node, 0, options)
        line = try outline.drag_to(Pointer(4 * levels, 4 * gap, 4), 0s, (_, _) => true)
        expect outline.line() == line
        to = expect_right_line(outline, model, rule, row.node, gap, 4 * levels)
        _ = expect_right_drop(edit outline, model, :one(row.node), rule, to)
      }
    }
  }
}

test "picking up any row of any outline of six marks just its branch as dragged" {
  model = Model.new(each(all_shapes(6)))
  var outline = model.outline()
  expect_same_picture(outline, model)
  for row in model.visible() {
    outline.start_drag(row.node, 0, options)
    expect_same_picture(outline, model, [row.node])
  }
}

// These are the little Schröder numbers, which count such trees.
expect [1, 2, 3, 4, 5, 6].map(all_shapes).map(shapes => shapes.size) == [1, 3, 11, 45, 197, 903]

test "drags with hovering and changing rules agree with the model" (
  shape: Shape,
  gestures: Gestures,
  height: Height,
) {
  for start in models_of(shape) {
    var model = copy start, outline = model.outline()
    for gesture in gestures {
      node = pick_visible(model, gesture.pick)
      model = perform(edit outline, model, :one(node), node, gesture, height, hover_delay: 2s)
    }
  }
}

// Hovers over each branch around the move's parent, and then drops the node at its new place.
fn drag_by_hand(edit outline: Outline<Int>, model: Model, move: Move<Int>, rule: Rule) {
  outline.start_drag(move.node, 0, DragOptions { ..options, hover_delay: 0s })
  var shown = copy model
  for branch in reverse model.lineage(move.to.parent) {
    outline.drag_to(Pointer(0, 2, 4, shown.row_of(branch)), 0s, (_, _) => true)
    shown = shown.with_open([branch])
  }

  moved = shown.after(move)
  above = moved.visible().get(moved.row_of(move.node) - 1)
  gap = above.map(row => shown.row_of(row.node) + 1) else 0
  sideways = 4 * (model.depth_of(move.to) - model.depth_of(move.from))
  outline.drag_to(Pointer(sideways, 4 * gap, 4), 0s, (up, root) => rule.accepts(up, root))
  expect outline.drop((up, root) => rule.accepts(up, root)) == move
}

// Each has the parents that refuse the node in one try.
const refusing_parents: List<List<Int?>> = [
  [],
  [0],
  [1],
  [2],
  [3],
  [4],
  [0, 2],
  [1, 3],
  [none],
  [none, 0],
  [none, 1],
  [none, 2],
]

test "every keyboard command in every outline of six rows does what a drag can do" {
  set_time_limit(120s)
  model = Model.new(each(all_shapes(6)))
  for row in model.visible() {
    for command in Command.all {
      for parents in refusing_parents {
        rule = Rule { roots: [row.node], refusals: refusing(row.node, parents) }
        var by_key = model.outline(), by_drag = model.outline()
        move = by_key.run(command, row.node, (up, root) => rule.accepts(up, root)) else {
          expect by_key.rows == by_drag.rows
          continue
        }

        drag_by_hand(edit by_drag, model, move, rule)
        expect by_key.rows == by_drag.rows and by_key.rows == model.after(move).outline().rows
      }
    }
  }
}

test "every keyboard command in every outline of six rows picks the place that the model does" {
  set_time_limit(120s)
  model = Model.new(each(all_shapes(6)))
  for row in model.visible() {
    for command in Command.all { expect_every_choice(model, command, :one(row.node)) }
  }
}

// Two staircases of six levels, the second with a pair of siblings on each.
const deep_shape = [0, 1, 2, 3, 4, 5, 0, 0, 1, 1, 2, 2, 3, 3, 4, 4, 5, 5, 4, 3, 2, 1, 0]

test "keyboard commands pick the model's place at any depth" {
  closed = each(-1, 2, 11)
  model = Model.new(List.filled_by(deep_shape.size, node => (deep_shape[node], node != closed)))
  command = each(Command.all)
  for row in model.visible() { expect_every_choice(model, command, :one(row.node)) }
}

test "a drag can make each move of a command in a longer outline" (
  shape: Shape,
  pick: u8,
  command: Command,
) {
  model = long_model(shape)
  node = pick_visible(model, pick)
  var rule = Rule { roots: [node] }
  loop {
    var by_key = model.outline(), by_drag = model.outline()
    move = by_key.run(command, node, (up, root) => rule.accepts(up, root)) else break
    drag_by_hand(edit by_drag, model, move, Rule { roots: [node] })
    expect by_key.rows == by_drag.rows
    rule.refusals.push((move.to.parent, node))
  }
}

// Tries every depth at every pixel of every row. No time passes, so hovering opens nothing more.
fn expect_every_place_in_reach(
  edit outline: Outline<Int>,
  shown: Model,
  node: Int,
  height_of: fn(Int) -> Int,
) {
  home = shown.place_of(node)
  depth = shown.depth_of(home)
  deepest = shown.visible().map(row => row.depth + 1).max() else 0
  var reached = Set<Place<Int>>()
  for row in 0..shown.visible().size {
    for y in 0..height_of(row) {
      for level in 0..=deepest {
        pointer = Pointer(4 * (level - depth), y, height_of(row), row)
        if outline.drag_to(pointer, 0s, (_, _) => true) is some(line) {
          reached.add(line.move?.to else home)
        }
      }
    }
  }

  expect reached == Set.of(shown.moves_on_screen(node).map(move => move.to))
}

test "every place in every outline of six rows can be reached without leaving the rows" {
  set_time_limit(120s)
  model = Model.new(each(all_shapes(6)))
  for row in model.visible() {
    var outline = model.outline()
    outline.start_drag(row.node, 0, options)
    for height in 1..=3 {
      expect_every_place_in_reach(edit outline, model, row.node, _ => height)
    }
  }
}

test "every place can be reached among rows of mixed heights, and in branches that hovering opened" (
  shape: Shape,
  pick: u8,
  hovers: [u8; 3],
  heights: [Height; 8],
) {
  var shown = long_model(shape), outline = shown.outline()
  node = pick_visible(shown, pick)
  outline.start_drag(node, 0, options)
  for hover in hovers {
    row = hover % shown.visible().size
    outline.drag_to(Pointer(0, 2, 4, row), 0s, (_, _) => true)
    outline.tick(options.hover_delay, (_, _) => true)
    branch = shown.visible()[row].node
    if not shown.lineage(branch).has(node) { shown = shown.with_open([branch]) }
  }

  expect_every_place_in_reach(edit outline, shown, node, row => heights[row % heights.size])
}

fn expect_sound(outline: Outline<Int>, model: Model, made: Move<Int>?, rule: Fickle) {
  if made is some(move) {
    expect model.moves(move.node, (up, root) => rule.accepted.has((up, root))).has(move)
  }

  expect outline.rows == (made.map(move => model.after(move)) else model).outline().rows
}

test "a drop is sound even if the rule's answers keep changing" (
  shape: Shape,
  pick: u8,
  row: u8,
  sideways: i8,
  answers: u32,
) {
  model = long_model(shape)
  node = pick_visible(model, pick)
  gap = row % (model.visible().size + 1)
  var outline = model.outline(), rule = Fickle { answers, refuses_one_in: 2 }
  outline.start_drag(node, 0, options)
  line =
    outline.drag_to(Pointer(sideways % 32, 4 * gap, 4), 0s, (up, root) => rule.accepts(up, root))

  // Only the answer that's given at the drop counts.
  rule.accepted = Set()
  dropped = outline.drop((up, root) => rule.accepts(up, root))
  expect dropped == if rule.accepted.is_empty() { none } else { line?.move }
  expect_sound(outline, model, dropped, rule)
}

test "a command is sound even if the rule's answers keep changing" (
  shape: Shape,
  pick: u8,
  command: Command,
  answers: u32,
) {
  model = long_model(shape)
  node = pick_visible(model, pick)
  var outline = model.outline(), rule = Fickle { answers, refuses_one_in: 2 }
  made = outline.run(command, node, (up, root) => rule.accepts(up, root))
  expect (made is none) == rule.accepted.is_empty()
  expect_sound(outline, model, made, rule)
}
