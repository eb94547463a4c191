// Comparisons of an Outline with the model. Each treats one node as a selection with one root.
import outline { Command, DragOptions, Move, Outline, Place, Pointer }
import ./generated { Gesture, Height, pick_rule }
import ./model { Model }
import ./moving { Moving }
import ./rules { Rule }

pub fn expect_same_picture(outline: Outline<Int>, shown: Model, dragged: [Int] = []) {
  expect outline.visible_rows() == shown.picture(dragged)
}

// Makes the moves one at a time, as a caller would. They have to put the roots at `to`, as the
// outline has. Returns what the model should then be.
pub fn expect_landing(
  outline: Outline<Int>,
  model: Model,
  roots: [Int],
  to: Place<Int>?,
  moves: [Move<Int>],
) -> Model {
  expected = to.map(place => model.gathered(roots, place)) else model
  expect outline.rows == expected.outline().rows
  expect moves.is_empty() == (expected == model)

  var own = copy model, moved = Set<Int>()
  for move in moves {
    expect roots.has(move.node) and moved.add(move.node)
    expect own.place_of(move.node) == move.from and move.from != move.to
    own = own.after(move)
    expect own.place_of(move.node) == move.to
  }

  expect own == expected
  expected
}

// Checks the line for this gap of `shown`, and returns the place that it stands for. `shown` is the
// model as it's drawn, with the branches that hovering has opened. Each level is 4 pixels wide.
pub fn expect_right_line(
  outline: Outline<Int>,
  shown: Model,
  rule: Rule,
  held: Int,
  gap: Int,
  sideways: Int,
) -> Place<Int>? {
  owners = shown.visible().map(row => shown.root_of(row.node, rule.roots))
  lead = shown.root_of(held, rule.roots) else panic("the held node is selected")
  lone_gap = owners[..gap].count(owner => owner is none or owner == lead)
  indent = shown.depth_of(shown.place_of(lead)) * 4 + sideways
  alone = shown.with_only(lead, rule.roots)
  move = alone.aim(lead, lone_gap, indent, 4, (parent, _) => rule.accepts_all(parent)) else {
    expect outline.line() is none and outline.line_moves().is_empty()
    return none
  }

  line = outline.line() else panic("there should be a line")
  expect line.move == if rule.roots.size == 1 and move.from != move.to { some(move) } else { none }
  expect line.depth == shown.depth_of(move.to) and line.indent == line.depth * 4
  expect shown.above_gap(line.gap, rule.roots) == shown.above_gap(gap, rule.roots)

  // The line is only drawn away from the pointer's gap to keep it out of the dragged rows.
  var top = gap
  while top > 0 and owners[top - 1] is not none { top -= 1 }
  is_among = top < gap and gap < owners.size and owners[gap] is not none
  is_deeper = top < gap and line.depth >= shown.lineage(owners[gap - 1]).size
  expect line.gap == if is_among or is_deeper { top } else { gap }

  // It mustn't even look as if it's inside them.
  if line.gap > 0 and owners[line.gap - 1] is some(root) {
    expect line.depth <= shown.depth_of(shown.place_of(root))
    expect line.gap == owners.size or owners[line.gap] is none
  }

  move.to
}

// Makes the drag in the outline, and returns what the model should then be. Each event comes a
// second after the last, and the pointer can go a row past either end.
pub fn perform(
  edit outline: Outline<Int>,
  model: Model,
  moving: Moving<Int>,
  held: Int,
  gesture: Gesture,
  height: Height,
  hover_delay: Duration,
) -> Model {
  roots = model.roots(moving.nodes())
  moving.start_drag(edit outline, held, 50, DragOptions { indent_width: 4, hover_delay })
  var shown = copy model, now = 0s, resting_on: Int? = none, since = 0s, to: Place<Int>? = none
  for motion in gesture.motions {
    y = Int(motion.y) % (height * (shown.visible().size + 2)) - height
    sideways = Int(motion.sideways) % 16
    rule = pick_rule(model, roots, motion.refusals)
    for event in 0..=motion.ticks {
      now += 1s
      if event == 0 {
        pointer = Pointer(50 + sideways, y, height)
        outline.drag_to(pointer, now, (up, root) => rule.accepts(up, root))
      } else {
        outline.tick(now, (up, root) => rule.accepts(up, root))
      }

      under = shown.closed_branch_at(y, height, roots)
      if under != resting_on { since = now }
      resting_on = under
      if under is some(branch) and now - since >= hover_delay {
        shown = shown.with_open([branch])
        resting_on = none
      }

      expect outline.next_tick() == resting_on.map(_ => since + hover_delay)
      expect_same_picture(outline, shown, roots)
      to = expect_right_line(outline, shown, rule, held, shown.gap_at(y, height, held), sideways)
    }
  }

  // Even a drag that's to be canceled is dropped too, in a copy.
  last_rule = pick_rule(model, roots, gesture.refusals)
  var dropped = copy outline
  landed = expect_right_drop(edit dropped, model, moving, last_rule, to)
  if gesture.is_canceled { outline.cancel_drag() } else { outline = dropped }
  expected = if gesture.is_canceled { model } else { landed }
  expect outline.rows == expected.outline().rows
  expect_same_picture(outline, expected)
  expected
}

// Drops at a line that stands for this place, and returns what the model should then be.
pub fn expect_right_drop(
  edit outline: Outline<Int>,
  model: Model,
  moving: Moving<Int>,
  rule: Rule,
  shown_at: Place<Int>?,
) -> Model {
  to = if shown_at is some(place) and rule.accepts_all(place.parent) { shown_at } else { none }
  promised = moving.line_moves(outline)
  made = moving.drop(edit outline, (up, root) => rule.accepts(up, root))
  expect if to is none { made.is_empty() } else { made == promised }
  expect_landing(outline, model, rule.roots, to, made)
}

// Each parent that the roots go to refuses one of them the next time, until there's nowhere left.
pub fn expect_every_choice(model: Model, command: Command, moving: Moving<Int>) {
  roots = model.roots(moving.nodes())
  lead = roots[if command is :down { roots.size - 1 } else { 0 }]
  choices = model.with_only(lead, roots).choices(command, lead).map(move => move.to)
  var rule = Rule { roots }
  loop {
    to: Place<Int>? = choices.first_where(place => rule.accepts_all(place.parent))
    var outline = model.outline()
    offered = moving.preview(outline, command, (up, root) => rule.accepts(up, root))
    made = moving.run(edit outline, command, (up, root) => rule.accepts(up, root))
    expect made == offered and made.is_empty() == (to is none)
    _ = expect_landing(outline, model, roots, to, made)
    place = to else return
    rule.refusals.push((place.parent, roots[(rule.refusals.size + 1) % roots.size]))
  }
}
