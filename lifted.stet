// A node and its subtree, lifted out of an outline so that they can be put down somewhere else.
// Places are only looked for among the rows that stay behind, so none is inside the subtree.

part proofs/lifted

import ./moves { Move, Place }
import ./tree { Gap, Row }

// A place for the branch, in terms of the rows that stay behind. It goes in just before `at`.
pub data Slot { at: Size, depth: Size, parent: Size? }

// The rows of `branch` came from just before `rest[origin]`, and still have their old depths.
// `staying_above` counts the rows of `rest` that were above each index of the whole outline.
pub type Lifted<Node: Key + Copy + Owned> {
  pub readonly branch: List<Row<Node>>,
  pub readonly rest: List<Row<Node>>,
  pub readonly origin: Size,
  pub readonly parents: List<Size?>,
  pub readonly staying_above: List<Size>,
}
  claim is_branch(@branch) and tree.is_tree(@rest) and has_room(@rest, @origin, @branch[0].depth)
  claim tree.has_no_repeats(@branch) and tree.has_no_repeats(@rest)
  claim every moving in @branch {
    every staying in @rest { moving.node != staying.node }
  }
  claim @parents.size == @rest.size
  claim every at in 0..@rest.size { tree.is_parent(@rest, @parents[at], at, @rest[at].depth) }

internal fn Lifted.new(rows: [Row<Node>], start: Size) -> Lifted<Node> {
  require start < rows.size
  proved require tree.is_tree(rows) and tree.has_no_repeats(rows)

  claim result.origin == start and result.came_from(rows)
  claim if tree.is_visible(rows, Set(), start) { result.was_visible() }

  end = tree.branch_end(rows, start)
  rest = rows[..start] + rows[end..]
  parents = tree.parent_indexes(rest)
  staying_above = List.filled_by(rows.size + 1, at => Size(at - (at - start).clamp(0, end - start)))
  Lifted { branch: rows[start..end], rest, origin: start, parents, staying_above }
}

pub fn Lifted.node(self) -> read Node { @branch[0].node }

pub fn Lifted.depth(self) -> Size { @branch[0].depth }

// Says whether the row at this index of the whole outline was lifted.
pub fn Lifted.has_row(self, at: Int) -> Bool {
  0 <= at < @staying_above.size - 1 and @staying_above[at + 1] == @staying_above[at]
}

// Returns the depth of the branch that this lifted row is in.
internal fn Lifted.root_depth(self, _at: Size) -> Size { @depth() }

// Returns the slot with this depth just before `at`.
internal fn Lifted.slot(self, at: Size, depth: Size) -> Slot {
  proved require has_room(@rest, at, depth)

  claim result.at == at and result.depth == depth and @fits(result)

  var parent: Size? = if at == 0 { none } else { at - 1 }
  while parent is some(outer) and @rest[outer].depth >= depth {
    decreases if parent is some(index) { index + 1 } else { 0 }
    invariant match parent {
      some(index) => index < at
        and @rest[index].depth + 1 >= depth
        and tree.is_parent(@rest, parent, at, @rest[index].depth + 1)
      none => depth == 0
    }

    parent = @parents[outer]
  }

  Slot { at, depth, parent }
}

// Returns the slot that the branch came from.
pub fn Lifted.home(self) -> Slot { @slot(@origin, @depth()) }

// Returns the number of the gap that the branch came from, which has to have been visible.
internal fn Lifted.home_gap(self, gaps: [Gap]) -> Size {
  proved require any gap in gaps { gap.end == @origin }

  gaps.find_where(gap => gap.end == @origin) else panic("only a visible node is moved")
}

// Returns every slot that a line in this gap could mean, from the deepest to the shallowest. The
// first is the first child of the row above. The others follow that row or one of its ancestors.
internal fn Lifted.slots_in(self, gap: Gap) -> List<Slot> {
  proved require tree.is_gap(@rest, gap)

  claim every slot: Slot { result.has(slot) == @is_in_gap(slot, gap) }
  claim every i in 0..result.size { result[i].depth == result[0].depth - i }

  shallowest = if @rest.get(gap.end) is some(below) { below.depth } else { 0 }
  deepest = if gap.start == 0 { 0 } else { @rest[gap.start - 1].depth + 1 }
  var slot = @slot(gap.start, deepest), slots: List<Slot> = [slot]
  while slot.depth > shallowest {
    invariant @is_in_gap(slot, gap) and slot.depth == deepest - (slots.size - 1)
    invariant every other: Slot {
      slots.has(other) == (@is_in_gap(other, gap) and other.depth >= slot.depth)
    }

    parent = slot.parent else panic("only a top-level slot has no parent")
    slot = Slot { at: gap.end, depth: slot.depth - 1, parent: @parents[parent] }
    slots.push(slot)
  }

  slots
}

// Returns the permitted slot in the gap that's nearest to where the branch would be if it slid
// `sideways` pixels to the right. Of two that are equally near, it returns the shallower.
internal fn Lifted.nearest_slot(
  self,
  gap: Gap,
  sideways: Int,
  indent_width: Int,
  accepts: fn(Node?, Node) -> Bool,
) -> Slot? {
  proved require tree.is_gap(@rest, gap)

  claim @is_nearest(result, gap, sideways, indent_width, accepts)

  permitted = @slots_in(gap).filter(slot => @may_enter(slot.parent, accepts))
  indent = i128(@depth()) * indent_width + sideways
  permitted.min_by(slot => ((i128(slot.depth) * indent_width - indent).abs(), slot.depth))
}

fn Lifted.node_at(self, index: Size?) -> Node? { @rest[try index].node }

pub fn Lifted.may_enter(self, parent: Size?, accepts: fn(Node?, Node) -> Bool) -> Bool {
  claim match parent {
    some(index) => result == accepts(some(@rest[index].node), @branch[0].node)
    none => result == accepts(none, @branch[0].node)
  }

  accepts(@node_at(parent), @node())
}

fn Lifted.place(self, slot: Slot) -> Place<Node> {
  proved require @fits(slot)

  claim @is_place(slot, result)

  first_child = if slot.parent is some(parent) { parent + 1 } else { 0 }
  position = @rest[first_child..slot.at].count(row => row.depth == slot.depth)
  Place { parent: @node_at(slot.parent), position }
}

// Returns none if the slot is where the branch came from.
internal fn Lifted.move_to(self, slot: Slot) -> Move<Node>? {
  proved require @fits(slot)

  claim (result is none) == (slot.at == @origin and slot.depth == @branch[0].depth)
  claim if result is some(move) { move.node == @branch[0].node and @is_place(slot, move.to) }

  if slot.at == @origin and slot.depth == @depth() { return none }
  Move { node: @node(), from: @place(@home()), to: @place(slot) }
}

// Moves the branch to the slot in the rows that it was lifted from, and returns that move.
internal fn Lifted.land(self, slot: Slot, edit rows: List<Row<Node>>) -> Move<Node>? {
  proved require @fits(slot) and @came_from(rows)
  proved require tree.is_tree(rows) and tree.has_no_repeats(rows)

  claim result == @move_to(slot) and tree.is_tree(rows) and tree.has_no_repeats(rows)
  claim if result is some(move) {
    moves.is_sound(move, old rows, rows) and @is_put_down(slot, rows)
  } else {
    rows == old rows
  }

  move = try @move_to(slot)
  rows = @put_down(slot)
  proof is_at_slot(self, @home(), move.from, old rows)
  proof is_at_slot(self, slot, move.to, rows)
  proof follow_every_row(self, slot, old rows, rows)
  proof follow_branch(self, slot, old rows, rows)
  proof follow_every_parent(self, slot, old rows, rows)
  move
}

// Returns the whole outline with the branch in the slot. The branches around it are opened, so that
// it can be seen.
fn Lifted.put_down(self, slot: Slot) -> List<Row<Node>> {
  proved require @fits(slot)

  claim @is_put_down(slot, result)
  claim tree.is_tree(result) and tree.has_no_repeats(result)

  var rest = copy @rest
  tree.open_ancestors(edit rest, slot.at, slot.depth)
  branch = @branch.map(row => Row { ..row, depth: row.depth - @depth() + slot.depth })
  rest[..slot.at] + branch + rest[slot.at..]
}

// The rows are one node and its descendants.
pub spec fn is_branch<Node>(rows: [Row<Node>]) -> Bool {
  rows.size > 0
    and every at in 1..rows.size { rows[0].depth < rows[at].depth <= rows[at - 1].depth + 1 }
}

// A row that's inserted here has a parent, or is at the top level, and adopts none of the rows
// below it.
pub spec fn has_room<Node>(rows: [Row<Node>], at: Int, depth: Int) -> Bool {
  0 <= at <= rows.size
    and depth <= tree.deepest_at(rows, at)
    and (at == rows.size or rows[at].depth <= depth)
}

pub spec fn Lifted.fits(self, slot: Slot) -> Bool {
  has_room(@rest, slot.at, slot.depth) and tree.is_parent(@rest, slot.parent, slot.at, slot.depth)
}

// Once it's in this slot, the branch is drawn right between the gap's two rows. A child of the row
// above has to come before that row's hidden children, since they'll be shown too.
pub spec fn Lifted.is_in_gap(self, slot: Slot, gap: Gap) -> Bool {
  deepest = tree.deepest_at(@rest, gap.start)
  @fits(slot)
    and slot.depth <= deepest
    and slot.at == if slot.depth == deepest { gap.start } else { gap.end }
}

// The choice is a permitted slot in the gap, if there's one at all, and no other is nearer.
pub spec fn Lifted.is_nearest(
  self,
  choice: Slot?,
  gap: Gap,
  sideways: Int,
  indent_width: Int,
  accepts: fn(Node?, Node) -> Bool,
) -> Bool {
  chosen = choice else return every slot: Slot {
    not (@is_in_gap(slot, gap) and @may_enter(slot.parent, accepts))
  }

  pointer = @branch[0].depth * indent_width + sideways
  least = (chosen.depth * indent_width - pointer).abs()
  @is_in_gap(chosen, gap) and @may_enter(chosen.parent, accepts) and every slot: Slot {
    if @is_in_gap(slot, gap) and @may_enter(slot.parent, accepts) {
      distance = (slot.depth * indent_width - pointer).abs()
      least < distance or (least == distance and chosen.depth <= slot.depth)
    }
  }
}

// Every branch that was around the node is open.
pub spec fn Lifted.was_visible(self) -> Bool {
  every outer in 0..@origin {
    if tree.encloses(@rest, outer, @origin, @branch[0].depth) { @rest[outer].is_expanded }
  }
}

pub spec fn Lifted.came_from(self, rows: [Row<Node>]) -> Bool {
  rows.size == @rest.size + @branch.size
    and (every i in 0..@branch.size { @branch[i] == rows[@origin + i] })
    and every i in 0..@rest.size {
      @rest[i] == rows[if i < @origin { i } else { i + @branch.size }]
    }
}

// The branch is in the slot with its shape and its expanded states intact. The other rows keep
// their order and depths, and their expanded states too, except that the branch's ancestors are
// open.
pub spec fn Lifted.is_put_down(self, slot: Slot, rows: [Row<Node>]) -> Bool {
  rows.size == @rest.size + @branch.size
    and slot.at <= @rest.size
    and (every at in slot.at..slot.at + @branch.size {
      before = @branch[at - slot.at]
      rows[at].node == before.node
        and rows[at].is_expanded == before.is_expanded
        and rows[at].depth - slot.depth == before.depth - @branch[0].depth
    })
    and every at in 0..rows.size {
      if at < slot.at {
        rows[at].node == @rest[at].node
          and rows[at].depth == @rest[at].depth
          and rows[at].is_expanded
            == (@rest[at].is_expanded or tree.encloses(@rest, at, slot.at, slot.depth))
      } else if at >= slot.at + @branch.size {
        rows[at] == @rest[at - @branch.size]
      }
    }
}
