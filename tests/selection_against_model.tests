// The calls on a selection, compared with the model.
import outline { Command, DragOptions, Outline, Pointer, Row }
import ./comparisons {
  expect_every_choice, expect_landing, expect_right_drop, expect_right_line, expect_same_picture,
  perform,
}
import ./generated {
  Gestures, Height, Motion, Motions, RefusalPicks, Shape, Small, chosen, long_model, models_of,
  pick_parent, pick_rule, pick_selection, pick_visible,
}
import ./model { Model, all_shapes }
import ./moving { as_list }
import ./rules { Fickle, Rule }

const options = DragOptions { indent_width: 4, hover_delay: 0s }

// Returns every selection of visible nodes that has none inside another.
fn all_roots(model: Model) -> List<List<Int>> {
  List
    .filled_by(1 << model.nodes().size, bits => chosen(model, bits).reversed())
    .filter(nodes => not nodes.is_empty() and model.roots(nodes) == nodes and model.shows(nodes))
}

test "every drag of every selection in every outline of five rows lands where the model says" {
  set_time_limit(120s)
  model = Model.new(each(all_shapes(5)))
  for roots in all_roots(model) {
    rule = Rule { roots }
    for held in roots {
      depth = model.depth_of(model.place_of(held))
      for gap in 0..=model.visible().size {
        for levels in -depth..=4 - depth {
          var outline = model.outline()
          outline.start_selection_drag(roots, held, 0, options)
          outline.drag_to(Pointer(4 * levels, 4 * gap, 4), 0s, (_, _) => true)
          to = expect_right_line(outline, model, rule, held, gap, 4 * levels)
          _ = expect_right_drop(edit outline, model, :selection(roots), rule, to)
        }
      }
    }
  }
}

test "any nodes of any outline of six rows mark just their branches, unless one is hidden" {
  set_time_limit(120s)
  model = Model.new(each(all_shapes(6)))
  for bits in 1..64 {
    nodes = chosen(model, bits)
    roots = model.roots(nodes)
    var outline = model.outline()
    if not model.shows(roots + [nodes[0]]) {
      expect outline.start_selection_drag(nodes, nodes[0], 0, options) fails :hidden
      continue
    }

    outline.start_selection_drag(nodes, nodes[0], 0, options)
    expect_same_picture(outline, model, roots)
  }
}

test "every command on every selection in every outline of six rows does what the model does" {
  set_time_limit(120s)
  model = Model.new(each(all_shapes(6)))
  for roots in all_roots(model) {
    for command in Command.all { expect_every_choice(model, command, :selection(roots)) }
  }
}

test "commands on selections in longer outlines do what the model does" (
  shape: Shape,
  pick: u8,
  bits: u32,
  command: Command,
) {
  model = long_model(shape)
  expect_every_choice(model, command, :selection(pick_selection(model, pick, bits).1))
}

// Previews and makes a move to a named place, and returns what the model should then be.
fn expect_named_move(
  edit outline: Outline<Int>,
  model: Model,
  nodes: [Int],
  parent: Int?,
  position: Size?,
  refusals: RefusalPicks,
) -> Model {
  roots = model.roots(nodes)
  rule = pick_rule(model, roots, refusals)
  to = if rule.accepts_all(parent) { model.named_place(roots, parent, position) } else { none }
  offered =
    outline.preview_move_selection(nodes, parent, (up, root) => rule.accepts(up, root), position)
  made = outline.move_selection(nodes, parent, (up, root) => rule.accepts(up, root), position)
  expect made == offered
  expect_landing(outline, model, roots, to, made)
}

test "every selection in every outline of six rows goes to every named place as the model says" {
  set_time_limit(120s)
  model = Model.new(each(all_shapes(6)))
  for roots in all_roots(model) {
    for parent, children in model.children {
      positions = List.filled_by(children.size + 2, position => Size.of(position - 1))
      for position in positions {
        var outline = model.outline()
        _ = expect_named_move(edit outline, model, roots, parent, position, [])
      }
    }
  }
}

test "drags of selections with hovering and changing rules agree with the model" (
  shape: Shape,
  gestures: Gestures,
  height: Height,
) {
  for start in models_of(shape) {
    for hover_delay in [0s, 2s] {
      var model = copy start, outline = model.outline()
      for gesture in gestures {
        (held, nodes) = pick_selection(model, gesture.pick, gesture.bits)
        model = perform(edit outline, model, :selection(nodes), held, gesture, height, hover_delay)
      }
    }
  }
}

data NamedMove { pick: u8, bits: u32, parent: u8?, position: Small?, refusals: RefusalPicks }
type NamedMoves = List<NamedMove> where it.size <= 4

test "moves to named places in longer outlines, with changing rules, agree with the model" (
  shape: Shape,
  steps: NamedMoves,
) {
  var model = long_model(shape), outline = model.outline()
  for step in steps {
    nodes = pick_selection(model, step.pick, step.bits).1
    parent = pick_parent(model, step.parent)
    model = expect_named_move(edit outline, model, nodes, parent, step.position, step.refusals)
  }
}

test "every place for every selection in five rows can be reached without leaving a terminal's rows" {
  set_time_limit(120s)
  model = Model.new(each(all_shapes(5)))
  for roots in all_roots(model) {
    places = model.with_only(roots[0], roots).moves_on_screen(roots[0]).map(move => move.to)
    expected = Set.of(places.map(to => model.gathered(roots, to).outline().rows))
    for held in model.visible().filter(row => model.root_of(row.node, roots) is not none) {
      var reached = Set<List<Row<Int>>>()
      for y in 0..model.visible().size {
        for x in -4..=4 {
          var tried = model.outline()
          tried.start_selection_drag(roots, held.node, 0, DragOptions { indent_width: 1 })
          tried.drag_to(Pointer(x, y, 1), 0s, (_, _) => true)
          _ = tried.drop_selection((_, _) => true)
          reached.add(tried.rows)
        }
      }

      expect reached == expected
    }
  }
}

test "a selection of one node gets the lines and moves that the node does by itself" (
  shape: Shape,
  pick: u8,
  motions: Motions,
  command: Command,
  height: Height,
) {
  model = long_model(shape)
  node = pick_visible(model, pick)
  var alone = model.outline(), selected = model.outline()
  alone.start_drag(node, 0, options)
  selected.start_selection_drag([node], node, 0, options)
  for motion in motions {
    rule = pick_rule(model, [node], motion.refusals)
    pointer = Pointer(motion.sideways % 16, motion.y % 32, height)
    line = alone.drag_to(pointer, 0s, (up, root) => rule.accepts(up, root))
    expect selected.drag_to(pointer, 0s, (up, root) => rule.accepts(up, root)) == line
    expect selected.line_moves() == as_list(line?.move)
    expect selected.preview_selection(command, [node], (up, root) => rule.accepts(up, root))
      == as_list(alone.preview(command, node, (up, root) => rule.accepts(up, root)))
  }

  expect selected.drop_selection((_, _) => true) == as_list(alone.drop((_, _) => true))
  expect selected.rows == alone.rows
}

test "a drag can put a selection wherever a command does" (
  shape: Shape,
  pick: u8,
  bits: u32,
  command: Command,
) {
  model = long_model(shape)
  (held, nodes) = pick_selection(model, pick, bits)
  var by_key = model.outline(), by_drag = model.outline()
  made = by_key.run_selection(command, nodes, (_, _) => true)
  first = made.first() else return

  // Hover over each branch around the new parent, and then look for a line with the same moves.
  by_drag.start_selection_drag(nodes, held, 0, options)
  var shown = copy model
  for branch in reverse model.lineage(first.to.parent) {
    by_drag.drag_to(Pointer(0, 2, 4, shown.row_of(branch)), 0s, (_, _) => true)
    shown = shown.with_open([branch])
  }

  for gap in 0..=shown.visible().size {
    by_drag.drag_to(Pointer(0, 4 * gap, 4), 0s, (parent, _) => parent == first.to.parent)
    if by_drag.line_moves() == made { break }
  }

  expect by_drag.drop_selection((_, _) => true) == made and by_drag.rows == by_key.rows
}

test "a selection moves whole even if the rule's answers keep changing" (
  shape: Shape,
  pick: u8,
  bits: u32,
  command: Command?,
  motion: Motion,
  answers: u32,
) {
  model = long_model(shape)
  (held, nodes) = pick_selection(model, pick, bits)
  roots = model.roots(nodes)
  var outline = model.outline(), rule = Fickle { answers, refuses_one_in: 4 }
  made = if command is some(key) {
    outline.run_selection(key, nodes, (parent, root) => rule.accepts(parent, root))
  } else {
    outline.start_selection_drag(nodes, held, 0, options)
    pointer = Pointer(motion.sideways % 16, motion.y % 48, 4)
    outline.drag_to(pointer, 0s, (parent, root) => rule.accepts(parent, root))

    // Only the answers that are given at the drop count.
    rule.accepted = Set()
    outline.drop_selection((parent, root) => rule.accepts(parent, root))
  }

  var own = copy model
  for move in made { own = own.after(move) }
  to = if made.is_empty() { none } else { some(own.place_of(roots[0])) }
  if to is some(place) {
    expect roots.all(root => rule.accepted.has((place.parent, root)))
  }

  _ = expect_landing(outline, model, roots, to, made)
}

test "a selection goes whole to a named place even if the rule's answers keep changing" (
  shape: Shape,
  step: NamedMove,
  answers: u32,
) {
  model = long_model(shape)
  nodes = pick_selection(model, step.pick, step.bits).1
  parent = pick_parent(model, step.parent)
  roots = model.roots(nodes)
  var outline = model.outline(), rule = Fickle { answers, refuses_one_in: 4 }
  made = outline.move_selection(nodes, parent, (up, root) => rule.accepts(up, root), step.position)
  is_accepted = roots.all(root => rule.accepted.has((parent, root)))
  to = if is_accepted { model.named_place(roots, parent, step.position) } else { none }
  _ = expect_landing(outline, model, roots, to, made)
}
