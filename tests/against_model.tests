import outline { Command, DragOptions, Move, Outline, Place, Pointer }
import ./model { Model, all_shapes }

const options = DragOptions { indent_width: 4, hover_delay: 2s }

type Small = Int where 0 <= it < 8
type Shape = List<(Small, Bool)> where it.size <= 8
type Height = Int where 1 <= it <= 5

// One bit for each of the nodes, and one for the top level, says that it refuses children.
type Refusals = Int where 0 <= it < 512

fn accepts(refusals: Refusals, parent: Int?) -> Bool { (refusals >> (parent else 8)) % 2 == 0 }

fn expect_same_picture(outline: Outline<Int>, model: Model, dragged: Int? = none) {
  expect outline.visible_rows() == model.picture(dragged)
}

// `shown` is the model as it's drawn, with the branches that hovering has opened.
fn expect_right_line(
  outline: Outline<Int>,
  shown: Model,
  node: Int,
  gap: Int,
  sideways: Int,
  refusals: Refusals,
) {
  indent = shown.depth_of(shown.place_of(node)) * 4 + sideways
  move = shown.aim(node, gap, indent, 4, (parent, _) => accepts(refusals, parent)) else {
    expect outline.line() is none
    return
  }

  line = outline.line() else panic("there should be a line")
  expect line.move == if move.from == move.to { none } else { some(move) }
  expect line.depth == shown.depth_of(move.to) and line.indent == line.depth * 4
  expect shown.above_gap(line.gap, node) == shown.above_gap(gap, node)

  // The line is only drawn away from the pointer's gap to keep it out of the dragged node.
  dragged = shown.picture(node).map(row => row.is_dragged)
  is_inside = dragged.get(gap - 1) == true
    and (dragged.get(gap) == true or line.depth > shown.depth_of(move.from))
  expect line.gap == if is_inside { shown.row_of(node) } else { gap }

  // The line mustn't even look as if it's inside the dragged node.
  above = shown.visible().get(line.gap - 1) else return
  if shown.lineage(above.node).has(node) {
    expect line.depth <= shown.depth_of(move.from)
    expect not shown.lineage(shown.visible().get(line.gap)?.node).has(node)
  }
}

test "every drag in every outline of six rows lands where the model says" {
  set_time_limit(120s)
  model = Model.new(each(all_shapes(6)))
  for row in model.visible() {
    for gap in 0..=model.visible().size {
      for levels in -row.depth..=5 - row.depth {
        var outline = model.outline()
        outline.start_drag(row.node, 0, options)
        line = try outline.drag_to(Pointer(4 * levels, 4 * gap, 4), 0s, (_, _) => true)
        expect_right_line(outline, model, row.node, gap, 4 * levels, 0)
        expect outline.drop((_, _) => true) == line.move
        expect outline.rows == (line.move.map(move => model.after(move)) else model).outline().rows
      }
    }
  }
}

test "picking up any row of any outline of six marks just its branch as dragged" {
  model = Model.new(each(all_shapes(6)))
  var outline = model.outline()
  expect_same_picture(outline, model)
  for row in model.visible() {
    outline.start_drag(row.node, 0, options)
    expect_same_picture(outline, model, row.node)
  }
}

// These are the little Schröder numbers, which count such trees.
expect [1, 2, 3, 4, 5, 6].map(all_shapes).map(shapes => shapes.size) == [1, 3, 11, 45, 197, 903]

// Each event comes a second after the last. The pointer can go a row past either end.
data Motion { y: u8, sideways: i8, ticks: Int where 0 <= it <= 2, refusals: Refusals }
data Gesture { pick: Small, motions: Motions, is_canceled: Bool, refusals: Refusals }
type Motions = List<Motion> where it.size <= 5
type Gestures = List<Gesture> where it.size <= 4

// Makes the drag in the outline, and returns what the model should then be.
fn perform(edit outline: Outline<Int>, model: Model, gesture: Gesture, height: Height) -> Model {
  node = model.visible()[gesture.pick % model.visible().size].node
  outline.start_drag(node, 50, options)
  var shown = copy model, now = 0s, resting_on: Int? = none, since = 0s
  for motion in gesture.motions {
    y = Int(motion.y) % (height * (shown.visible().size + 2)) - height
    sideways = Int(motion.sideways) % 16
    for event in 0..=motion.ticks {
      now += 1s
      if event == 0 {
        pointer = Pointer(50 + sideways, y, height)
        outline.drag_to(pointer, now, (parent, _) => accepts(motion.refusals, parent))
      } else {
        outline.tick(now, (parent, _) => accepts(motion.refusals, parent))
      }

      is_in_middle = y >= 0 and height <= 4 * (y % height) + 2 < 3 * height
      under = if is_in_middle { shown.visible().get(y / height)?.node } else { none }
      if under != resting_on {
        resting_on = under
        since = now
      }

      if under is some(branch) and now - since >= 2s and not shown.lineage(branch).has(node) {
        shown = shown.with_open([branch])
      }

      is_waiting = under is some(branch)
        and shown.disclosure(branch) is :closed
        and not shown.lineage(branch).has(node)
      expect outline.next_tick() == if is_waiting { some(since + 2s) } else { none }

      expect_same_picture(outline, shown, node)
      gap = shown.gap_at(y, height, node)
      expect_right_line(outline, shown, node, gap, sideways, motion.refusals)
    }
  }

  if gesture.is_canceled {
    outline.cancel_drag()
    return model
  }

  promised = outline.line()?.move
  dropped = outline.drop((parent, _) => accepts(gesture.refusals, parent))
  if promised is some(move) and accepts(gesture.refusals, move.to.parent) {
    expect dropped == move
    return model.after(move)
  }

  expect dropped is none
  model
}

test "drags with hovering and changing rules agree with the model" (
  shape: Shape,
  gestures: Gestures,
  height: Height,
) {
  var model = Model.new(
    [(0, false), (1, false)].list() + shape.first_items(6).map(row => (Int(row.0), row.1))
  )
  var outline = model.outline()
  for gesture in gestures {
    model = perform(edit outline, model, gesture, height)
    expect outline.rows == model.outline().rows
    expect_same_picture(outline, model)
  }
}

// Hovers over each branch around the move's parent, and then drops the node at its new place.
fn drag_by_hand(edit outline: Outline<Int>, model: Model, move: Move<Int>, refusals: Refusals) {
  outline.start_drag(move.node, 0, DragOptions { ..options, hover_delay: 0s })
  var shown = copy model
  for branch in reverse model.lineage(move.to.parent) {
    outline.drag_to(Pointer(0, 2, 4, shown.row_of(branch)), 0s, (_, _) => true)
    shown = shown.with_open([branch])
  }

  moved = shown.after(move)
  above = moved.visible().get(moved.row_of(move.node) - 1)
  gap = above.map(row => shown.row_of(row.node) + 1) else 0
  sideways = 4 * (model.depth_of(move.to) - model.depth_of(move.from))
  outline.drag_to(Pointer(sideways, 4 * gap, 4), 0s, (parent, _) => accepts(refusals, parent))
  expect outline.drop((parent, _) => accepts(refusals, parent)) == move
}

test "every keyboard command in every outline of six rows does what a drag can do" {
  set_time_limit(120s)
  model = Model.new(each(all_shapes(6)))
  for row in model.visible() {
    for command in Command.all {
      for refusals in [0, 1, 2, 4, 8, 16, 5, 10, 256, 257, 258, 260] {
        var by_key = model.outline(), by_drag = model.outline()
        move = by_key.run(command, row.node, (parent, _) => accepts(refusals, parent)) else {
          expect by_key.rows == by_drag.rows
          continue
        }

        drag_by_hand(edit by_drag, model, move, refusals)
        expect by_key.rows == by_drag.rows and by_key.rows == model.after(move).outline().rows
      }
    }
  }
}

// Tries the command with these parents refusing the node, and returns the move that it made.
fn expect_first_choice(
  model: Model,
  command: Command,
  node: Int,
  choices: [Move<Int>],
  refusing: [Int?],
) -> Move<Int>? {
  expected: Move<Int>? = choices.first_where(move => not refusing.has(move.to.parent))
  var outline = model.outline()
  expect outline.preview(command, node, (parent, _) => not refusing.has(parent)) == expected
  expect outline.run(command, node, (parent, _) => not refusing.has(parent)) == expected
  expect outline.rows == (expected.map(move => model.after(move)) else model).outline().rows
  expected
}

// Each parent that the node goes to refuses it the next time, until there's nowhere left.
fn expect_every_choice(model: Model, command: Command, node: Int) {
  choices = model.choices(command, node)
  var refusing = List<Int?>()
  while expect_first_choice(model, command, node, choices, refusing) is some(move) {
    refusing.push(move.to.parent)
  }
}

test "every keyboard command in every outline of six rows picks the place that the model does" {
  set_time_limit(120s)
  model = Model.new(each(all_shapes(6)))
  for row in model.visible() {
    for command in Command.all { expect_every_choice(model, command, row.node) }
  }
}

// Two staircases of six levels, the second with a pair of siblings on each.
const deep_shape = [0, 1, 2, 3, 4, 5, 0, 0, 1, 1, 2, 2, 3, 3, 4, 4, 5, 5, 4, 3, 2, 1, 0]

test "keyboard commands pick the model's place at any depth" {
  closed = each(-1, 2, 11)
  model = Model.new(List.filled_by(deep_shape.size, node => (deep_shape[node], node != closed)))
  command = each(Command.all)
  for row in model.visible() { expect_every_choice(model, command, row.node) }
}

type LongShape = List<(Small, Bool)> where it.size <= 20

// The first two rows are there so that no outline is empty, and each has a closed branch.
fn long_model(shape: LongShape) -> Model {
  Model.new([(0, false), (1, false)].list() + shape.map(row => (Int(row.0), row.1)))
}

test "a drag can make each move of a command in a longer outline" (
  shape: LongShape,
  pick: u8,
  command: Command,
) {
  model = long_model(shape)
  node = model.visible()[pick % model.visible().size].node
  var refusing = List<Int?>()
  loop {
    var by_key = model.outline(), by_drag = model.outline()
    move = by_key.run(command, node, (parent, _) => not refusing.has(parent)) else break
    drag_by_hand(edit by_drag, model, move, 0)
    expect by_key.rows == by_drag.rows
    refusing.push(move.to.parent)
  }
}

// Tries every depth at every pixel of every row. No time passes, so hovering opens nothing more.
fn expect_every_place_in_reach(
  edit outline: Outline<Int>,
  shown: Model,
  node: Int,
  height_of: fn(Int) -> Int,
) {
  home = shown.place_of(node)
  depth = shown.depth_of(home)
  deepest = shown.visible().map(row => row.depth + 1).max() else 0
  var reached = Set<Place<Int>>()
  for row in 0..shown.visible().size {
    for y in 0..height_of(row) {
      for level in 0..=deepest {
        pointer = Pointer(4 * (level - depth), y, height_of(row), row)
        if outline.drag_to(pointer, 0s, (_, _) => true) is some(line) {
          reached.add(line.move?.to else home)
        }
      }
    }
  }

  expect reached == Set.of(shown.moves_on_screen(node).map(move => move.to))
}

test "every place in every outline of six rows can be reached without leaving the rows" {
  set_time_limit(120s)
  model = Model.new(each(all_shapes(6)))
  for row in model.visible() {
    var outline = model.outline()
    outline.start_drag(row.node, 0, options)
    for height in 1..=3 {
      expect_every_place_in_reach(edit outline, model, row.node, _ => height)
    }
  }
}

test "every place can be reached among rows of mixed heights, and in branches that hovering opened" (
  shape: LongShape,
  pick: u8,
  hovers: [u8; 3],
  heights: [Height; 8],
) {
  var shown = long_model(shape), outline = shown.outline()
  node = shown.visible()[pick % shown.visible().size].node
  outline.start_drag(node, 0, options)
  for hover in hovers {
    row = hover % shown.visible().size
    outline.drag_to(Pointer(0, 2, 4, row), 0s, (_, _) => true)
    outline.tick(options.hover_delay, (_, _) => true)
    branch = shown.visible()[row].node
    if not shown.lineage(branch).has(node) { shown = shown.with_open([branch]) }
  }

  expect_every_place_in_reach(edit outline, shown, node, row => heights[row % heights.size])
}

// A rule that keeps state, which the proofs don't cover. It may answer one question both ways.
data Fickle { answers: u32, asked: Size = 0, accepted: Set<Int?> = Set() }

fn Fickle.accepts(edit self, parent: Int?) -> Bool {
  answer = (@answers >> (@asked % 32)) % 2 == 1
  @asked += 1
  if answer { @accepted.add(parent) }
  answer
}

fn expect_sound(outline: Outline<Int>, model: Model, made: Move<Int>?, rule: Fickle) {
  if made is some(move) {
    expect model.moves(move.node, (parent, _) => rule.accepted.has(parent)).has(move)
  }

  expect outline.rows == (made.map(move => model.after(move)) else model).outline().rows
}

test "a drop is sound even if the rule's answers keep changing" (
  shape: LongShape,
  pick: u8,
  row: u8,
  sideways: i8,
  answers: u32,
) {
  model = long_model(shape)
  node = model.visible()[pick % model.visible().size].node
  gap = row % (model.visible().size + 1)
  var outline = model.outline(), rule = Fickle { answers }
  outline.start_drag(node, 0, options)
  line =
    outline.drag_to(Pointer(sideways % 32, 4 * gap, 4), 0s, (parent, _) => rule.accepts(parent))

  // Only the answer that's given at the drop counts.
  rule.accepted = Set()
  dropped = outline.drop((parent, _) => rule.accepts(parent))
  expect dropped == if rule.accepted.is_empty() { none } else { line?.move }
  expect_sound(outline, model, dropped, rule)
}

test "a command is sound even if the rule's answers keep changing" (
  shape: LongShape,
  pick: u8,
  command: Command,
  answers: u32,
) {
  model = long_model(shape)
  node = model.visible()[pick % model.visible().size].node
  var outline = model.outline(), rule = Fickle { answers }
  made = outline.run(command, node, (parent, _) => rule.accepts(parent))
  expect (made is none) == rule.accepted.is_empty()
  expect_sound(outline, model, made, rule)
}
