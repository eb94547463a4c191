import outline { Command, DragOptions, Move, Outline, Place, Pointer, Row }
import ./model { Model, all_shapes }

const options = DragOptions { indent_width: 4, hover_delay: 0s }

type Small = Int where 0 <= it < 6
type Shape = List<(Small, Bool)> where it.size <= 12
type Height = Int where 1 <= it <= 5

// Each is a parent and a child that it refuses.
type Refusals = List<(Int?, Int)>

fn allows(refusals: Refusals, parent: Int?, roots: [Int]) -> Bool {
  roots.all(root => not refusals.has((parent, root)))
}

// Returns the nodes whose bits are set, last first.
fn chosen(model: Model, bits: Int) -> List<Int> {
  model.nodes().filter(node => (bits >> node) % 2 == 1).reversed()
}

fn are_shown(model: Model, nodes: [Int]) -> Bool {
  nodes.all(node => model.visible().any(row => row.node == node))
}

// Returns every selection of visible nodes that has none inside another.
fn all_roots(model: Model) -> List<List<Int>> {
  List
    .filled_by(1 << model.nodes().size, bits => chosen(model, bits).reversed())
    .filter(
      nodes => not nodes.is_empty() and model.roots(nodes) == nodes and are_shown(model, nodes)
    )
}

// Makes the moves one at a time, as a caller would. They have to put the roots at `to`, as the
// outline has. Returns what the model should then be.
fn expect_landing(
  outline: Outline<Int>,
  model: Model,
  roots: [Int],
  to: Place<Int>?,
  moves: [Move<Int>],
) -> Model {
  expected = to.map(place => model.gathered(roots, place)) else model
  expect outline.rows == expected.outline().rows
  expect moves.is_empty() == (expected == model)

  var own = copy model, moved = Set<Int>()
  for move in moves {
    expect roots.has(move.node) and moved.add(move.node)
    expect own.place_of(move.node) == move.from and move.from != move.to
    own = own.after(move)
    expect own.place_of(move.node) == move.to
  }

  expect own == expected
  expected
}

// Checks the line for this gap of `shown`, and returns the place that it stands for.
fn expect_right_line(
  outline: Outline<Int>,
  shown: Model,
  roots: [Int],
  held: Int,
  gap: Int,
  sideways: Int,
  refusals: Refusals,
) -> Place<Int>? {
  owners = shown.visible().map(row => shown.root_of(row.node, roots))
  lead = shown.root_of(held, roots) else panic("the held node is selected")
  lone_gap = owners[..gap].count(owner => owner is none or owner == lead)
  indent = shown.depth_of(shown.place_of(lead)) * 4 + sideways
  alone = shown.with_only(lead, roots)
  move = alone.aim(lead, lone_gap, indent, 4, (parent, _) => allows(refusals, parent, roots)) else {
    expect outline.line() is none and outline.line_moves().is_empty()
    return none
  }

  line = outline.line() else panic("there should be a line")
  expect line.depth == shown.depth_of(move.to) and line.indent == line.depth * 4

  var top = gap
  while top > 0 and owners[top - 1] is not none { top -= 1 }
  is_among = top < gap and gap < owners.size and owners[gap] is not none
  is_deeper = top < gap and line.depth >= shown.lineage(owners[gap - 1]).size
  expect line.gap == if is_among or is_deeper { top } else { gap }
  move.to
}

test "every drag of every selection in every outline of five rows lands where the model says" {
  set_time_limit(120s)
  model = Model.new(each(all_shapes(5)))
  for roots in all_roots(model) {
    for held in roots {
      depth = model.depth_of(model.place_of(held))
      for gap in 0..=model.visible().size {
        for levels in -depth..=4 - depth {
          var outline = model.outline()
          outline.start_selection_drag(roots, held, 0, options)
          outline.drag_to(Pointer(4 * levels, 4 * gap, 4), 0s, (_, _) => true)
          to = expect_right_line(outline, model, roots, held, gap, 4 * levels, [])
          moves = outline.line_moves()
          expect outline.drop_selection((_, _) => true) == moves
          _ = expect_landing(outline, model, roots, to, moves)
        }
      }
    }
  }
}

test "any nodes of any outline of six rows mark just their branches, unless one is hidden" {
  set_time_limit(120s)
  model = Model.new(each(all_shapes(6)))
  for bits in 1..64 {
    nodes = chosen(model, bits)
    roots = model.roots(nodes)
    var outline = model.outline()
    if not are_shown(model, roots + [nodes[0]]) {
      expect outline.start_selection_drag(nodes, nodes[0], 0, options) fails :hidden
      continue
    }

    outline.start_selection_drag(nodes, nodes[0], 0, options)
    expect_marked(outline, model, roots)
  }
}

fn expect_marked(outline: Outline<Int>, shown: Model, roots: [Int]) {
  expect outline.visible_rows().map(row => (row.node, row.is_dragged))
    == shown.visible().map(row => (row.node, shown.root_of(row.node, roots) is not none))
}

// Each parent that the roots go to refuses one of them the next time, until there's nowhere left.
fn expect_every_choice(model: Model, command: Command, nodes: [Int]) {
  roots = model.roots(nodes)
  lead = roots[if command is :down { roots.size - 1 } else { 0 }]
  choices = model.with_only(lead, roots).choices(command, lead).map(move => move.to)
  var refusals: Refusals = []
  loop {
    to: Place<Int>? = choices.first_where(place => allows(refusals, place.parent, roots))
    var outline = model.outline()
    offered = outline.preview_selection(command, nodes, (up, root) => allows(refusals, up, [root]))
    made = outline.run_selection(command, nodes, (up, root) => allows(refusals, up, [root]))
    expect made == offered
    _ = expect_landing(outline, model, roots, to, made)
    place = to else return
    refusals.push((place.parent, roots[(refusals.size + 1) % roots.size]))
  }
}

test "every command on every selection in every outline of six rows does what the model does" {
  set_time_limit(120s)
  model = Model.new(each(all_shapes(6)))
  for roots in all_roots(model) {
    for command in Command.all { expect_every_choice(model, command, roots) }
  }
}

// The first two rows are there so that no outline is empty, and each has a closed branch.
fn long_model(shape: Shape) -> Model {
  Model.new([(0, false), (1, false)].list() + shape.map(row => (Int(row.0), row.1)))
}

// Returns a visible node, and the selection that these bits add to it, without any hidden roots.
fn pick_selection(model: Model, pick: u8, bits: u16) -> (Int, List<Int>) {
  held = model.visible()[pick % model.visible().size].node
  nodes = chosen(model, bits) + [held]
  roots = model.roots(nodes)
  (
    held,
    nodes.filter(node => model.root_of(node, roots) is some(root) and are_shown(model, [root])),
  )
}

test "commands on selections in longer outlines do what the model does" (
  shape: Shape,
  pick: u8,
  bits: u16,
  command: Command,
) {
  model = long_model(shape)
  expect_every_choice(model, command, pick_selection(model, pick, bits).1)
}

// Previews and makes a move to a named place, and returns what the model should then be.
fn expect_named_move(
  edit outline: Outline<Int>,
  model: Model,
  nodes: [Int],
  parent: Int?,
  position: Size?,
  refusals: Refusals,
) -> Model {
  roots = model.roots(nodes)
  to = if allows(refusals, parent, roots) {
    model.named_place(roots, parent, position)
  } else {
    none
  }

  offered = outline.preview_move_selection(
    nodes,
    parent,
    (up, root) => allows(refusals, up, [root]),
    position,
  )
  made = outline.move_selection(nodes, parent, (up, root) => allows(refusals, up, [root]), position)
  expect made == offered
  expect_landing(outline, model, roots, to, made)
}

test "every selection in every outline of six rows goes to every named place as the model says" {
  set_time_limit(120s)
  model = Model.new(each(all_shapes(6)))
  for roots in all_roots(model) {
    for parent, children in model.children {
      positions = List.filled_by(children.size + 2, position => Size.of(position - 1))
      for position in positions {
        var outline = model.outline()
        _ = expect_named_move(edit outline, model, roots, parent, position, [])
      }
    }
  }
}

type SmallRefusals = List<(Small?, Small)> where it.size <= 8
data Motion { y: u8, sideways: i8, refusals: SmallRefusals }
data Gesture { pick: u8, bits: u16, motions: Motions, refusals: SmallRefusals }
type Motions = List<Motion> where it.size <= 5
type Gestures = List<Gesture> where it.size <= 3

fn widened(refusals: SmallRefusals) -> Refusals {
  refusals.map(((parent, child)) => (parent.map(node => Int(node)), Int(child)))
}

// Makes the drag in the outline, and returns what the model should then be.
fn perform(edit outline: Outline<Int>, model: Model, gesture: Gesture, height: Height) -> Model {
  (held, nodes) = pick_selection(model, gesture.pick, gesture.bits)
  roots = model.roots(nodes)
  outline.start_selection_drag(nodes, held, 50, options)
  var shown = copy model, to: Place<Int>? = none
  for motion in gesture.motions {
    y = Int(motion.y) % (height * (shown.visible().size + 2)) - height
    sideways = Int(motion.sideways) % 16
    refusals = widened(motion.refusals)
    pointer = Pointer(50 + sideways, y, height)
    outline.drag_to(pointer, 0s, (parent, root) => allows(refusals, parent, [root]))

    is_in_middle = y >= 0 and height <= 4 * (y % height) + 2 < 3 * height
    under = if is_in_middle { shown.visible().get(y / height)?.node } else { none }
    if under is some(branch) and shown.root_of(branch, roots) is none {
      shown = shown.with_open([branch])
    }

    expect_marked(outline, shown, roots)
    gap = shown.gap_at(y, height, held)
    to = expect_right_line(outline, shown, roots, held, gap, sideways, refusals)
  }

  refusals = widened(gesture.refusals)
  if to is some(place) and not allows(refusals, place.parent, roots) { to = none }
  promised = outline.line_moves()
  made = outline.drop_selection((parent, root) => allows(refusals, parent, [root]))
  expect if to is none { made.is_empty() } else { made == promised }
  expect_landing(outline, model, roots, to, made)
}

test "drags of selections with hovering and changing rules agree with the model" (
  shape: Shape,
  gestures: Gestures,
  height: Height,
) {
  var model = long_model(shape), outline = model.outline()
  for gesture in gestures { model = perform(edit outline, model, gesture, height) }
}

data NamedMove { pick: u8, bits: u16, parent: u8?, position: Small?, refusals: SmallRefusals }
type NamedMoves = List<NamedMove> where it.size <= 4

test "moves to named places in longer outlines, with changing rules, agree with the model" (
  shape: Shape,
  steps: NamedMoves,
) {
  var model = long_model(shape), outline = model.outline()
  for step in steps {
    nodes = pick_selection(model, step.pick, step.bits).1
    parent = step.parent.map(number => Int(number) % model.nodes().size)
    model =
      expect_named_move(edit outline, model, nodes, parent, step.position, widened(step.refusals))
  }
}

test "every place for every selection in five rows can be reached without leaving a terminal's rows" {
  set_time_limit(120s)
  model = Model.new(each(all_shapes(5)))
  for roots in all_roots(model) {
    places = model.with_only(roots[0], roots).moves_on_screen(roots[0]).map(move => move.to)
    expected = Set.of(places.map(to => model.gathered(roots, to).outline().rows))
    for held in model.visible().filter(row => model.root_of(row.node, roots) is not none) {
      var reached = Set<List<Row<Int>>>()
      for y in 0..model.visible().size {
        for x in -4..=4 {
          var tried = model.outline()
          tried.start_selection_drag(roots, held.node, 0, DragOptions { indent_width: 1 })
          tried.drag_to(Pointer(x, y, 1), 0s, (_, _) => true)
          _ = tried.drop_selection((_, _) => true)
          reached.add(tried.rows)
        }
      }

      expect reached == expected
    }
  }
}

test "a selection of one node gets the lines and moves that the node does by itself" (
  shape: Shape,
  pick: u8,
  motions: Motions,
  command: Command,
  height: Height,
) {
  model = long_model(shape)
  node = model.visible()[pick % model.visible().size].node
  var alone = model.outline(), selected = model.outline()
  alone.start_drag(node, 0, options)
  selected.start_selection_drag([node], node, 0, options)
  for motion in motions {
    refusals = widened(motion.refusals)
    pointer = Pointer(motion.sideways % 16, motion.y % 32, height)
    line = alone.drag_to(pointer, 0s, (up, root) => allows(refusals, up, [root]))
    expect selected.drag_to(pointer, 0s, (up, root) => allows(refusals, up, [root])) == line
    expect selected.line_moves() == as_list(line?.move)
    expect selected.preview_selection(command, [node], (up, root) => allows(refusals, up, [root]))
      == as_list(alone.preview(command, node, (up, root) => allows(refusals, up, [root])))
  }

  expect selected.drop_selection((_, _) => true) == as_list(alone.drop((_, _) => true))
  expect selected.rows == alone.rows
}

fn as_list(move: Move<Int>?) -> List<Move<Int>> {
  if move is some(only) { [only] } else { [] }
}

test "a drag can put a selection wherever a command does" (
  shape: Shape,
  pick: u8,
  bits: u16,
  command: Command,
) {
  model = long_model(shape)
  (held, nodes) = pick_selection(model, pick, bits)
  var by_key = model.outline(), by_drag = model.outline()
  made = by_key.run_selection(command, nodes, (_, _) => true)
  first = made.first() else return

  // Hover over each branch around the new parent, and then look for a line with the same moves.
  by_drag.start_selection_drag(nodes, held, 0, options)
  var shown = copy model
  for branch in reverse model.lineage(first.to.parent) {
    by_drag.drag_to(Pointer(0, 2, 4, shown.row_of(branch)), 0s, (_, _) => true)
    shown = shown.with_open([branch])
  }

  for gap in 0..=shown.visible().size {
    by_drag.drag_to(Pointer(0, 4 * gap, 4), 0s, (parent, _) => parent == first.to.parent)
    if by_drag.line_moves() == made { break }
  }

  expect by_drag.drop_selection((_, _) => true) == made and by_drag.rows == by_key.rows
}

// A rule that keeps state, which the proofs don't cover. It may answer one question both ways.
data Fickle { answers: u32, asked: Size = 0, accepted: Set<(Int?, Int)> = Set() }

fn Fickle.accepts(edit self, parent: Int?, child: Int) -> Bool {
  answer = (@answers >> (@asked % 31)) % 4 != 0
  @asked += 1
  if answer { @accepted.add((parent, child)) }
  answer
}

test "a selection moves whole even if the rule's answers keep changing" (
  shape: Shape,
  pick: u8,
  bits: u16,
  command: Command?,
  motion: Motion,
  answers: u32,
) {
  model = long_model(shape)
  (held, nodes) = pick_selection(model, pick, bits)
  roots = model.roots(nodes)
  var outline = model.outline(), rule = Fickle { answers }
  made = if command is some(key) {
    outline.run_selection(key, nodes, (parent, root) => rule.accepts(parent, root))
  } else {
    outline.start_selection_drag(nodes, held, 0, options)
    pointer = Pointer(motion.sideways % 16, motion.y % 48, 4)
    outline.drag_to(pointer, 0s, (parent, root) => rule.accepts(parent, root))

    // Only the answers that are given at the drop count.
    rule.accepted = Set()
    outline.drop_selection((parent, root) => rule.accepts(parent, root))
  }

  var own = copy model
  for move in made { own = own.after(move) }
  to = if made.is_empty() { none } else { some(own.place_of(roots[0])) }
  if to is some(place) {
    expect roots.all(root => rule.accepted.has((place.parent, root)))
  }

  _ = expect_landing(outline, model, roots, to, made)
}

test "a selection goes whole to a named place even if the rule's answers keep changing" (
  shape: Shape,
  step: NamedMove,
  answers: u32,
) {
  model = long_model(shape)
  nodes = pick_selection(model, step.pick, step.bits).1
  parent = step.parent.map(number => Int(number) % model.nodes().size)
  roots = model.roots(nodes)
  var outline = model.outline(), rule = Fickle { answers }
  made = outline.move_selection(nodes, parent, (up, root) => rule.accepts(up, root), step.position)
  is_accepted = roots.all(root => rule.accepted.has((parent, root)))
  to = if is_accepted { model.named_place(roots, parent, step.position) } else { none }
  _ = expect_landing(outline, model, roots, to, made)
}
