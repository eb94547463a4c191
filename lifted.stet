// Some nodes and their subtrees, lifted out of an outline so that they can be put down together
// somewhere else. Places are only looked for among the rows that stay behind, so none is inside one
// of the subtrees.

part proofs/lifted

import ./moves { Move, Place }
import ./pointer { Length }
import ./selection { Root }
import ./tree { Gap, Row }

// A place for the roots, in terms of the rows that stay behind. They go in just before `at`.
pub data Slot { at: Size, depth: Size, parent: Size? }

// Where a root came from. `position` counts only the siblings that stay behind.
pub data Origin { slot: Slot, position: Size }

// `rest` has the rows that stay behind, and each root has an origin among them. The roots count as
// one node that stands at `home`, which is where one of them came from.
pub type Lifted<Node: Key + Copy + Owned> {
  pub readonly roots: List<Root<Node>>,
  pub readonly origins: List<Origin>,
  pub readonly home: Slot,
  pub readonly rest: List<Row<Node>>,
  pub readonly parents: List<Size?>,
}
  claim @roots.size > 0 and @origins.size == @roots.size and selection.are_in_order(@roots)
  claim every number, root in @roots {
    @origins[number].slot.at == selection.staying_above(@roots, root.start)
      and @origins[number].slot.depth == root.depth
  }
  claim tree.is_tree(@rest) and is_slot(@rest, @home)
  claim every origin in @origins { is_origin(@rest, origin) }
  claim @parents.size == @rest.size
  claim every at in 0..@rest.size { tree.is_parent(@rest, @parents[at], at, @rest[at].depth) }

// The roots stand where the one numbered `lead` is.
internal fn Lifted.new(
  rows: [Row<Node>],
  take roots: List<Root<Node>>,
  lead: Size,
) -> Lifted<Node> {
  require lead < roots.size
  proved require tree.is_tree(rows) and selection.are_roots_in(rows, roots)

  claim result.roots == old roots and result.came_from(rows)
  claim result.home == result.origins[lead].slot
  claim if tree.is_visible(rows, Set(), result.roots[lead].start) { result.was_visible() }

  rest = selection.staying_rows(rows, roots)
  origins = find_origins(rest, roots)
  home = origins[lead].slot
  parents = tree.parent_indexes(rest)
  Lifted { roots, origins, home, rest, parents }
}

// This takes one pass over the rows, where counting each root's siblings could take one for each.
fn find_origins<Node>(rest: [Row<Node>], roots: [Root<Node>]) -> List<Origin> {
  // For each depth, `next` has the parent and the position of a row that's inserted at `at`.
  var next: List<Place<Size>> = [Place { parent: none, position: 0 }], at: Size = 0
  var origins = List<Origin>(), lifted_rows: Size = 0
  for root in roots {
    while at < root.start - lifted_rows {
      depth = rest[at].depth
      next.truncate(depth + 1)
      next[depth].position += 1
      next.push(Place { parent: at, position: 0 })
      at += 1
    }

    Place { parent, position } = next[root.depth]
    origins.push(Origin { slot: Slot { at, depth: root.depth, parent }, position })
    lifted_rows += root.end - root.start
  }

  origins
}

// Returns how many of the rows above this index of the whole outline stay behind.
pub fn Lifted.staying_above(self, at: Size) -> Size {
  claim result == selection.staying_above(@roots, at)

  begun = @roots.partition_point(root => root.start < at)
  if begun == 0 {
    at
  } else {
    @origins[begun - 1].slot.at + max(at - @roots[begun - 1].end, 0)
  }
}

// Returns the depth of the root that is or contains this lifted row.
internal fn Lifted.root_depth(self, at: Size) -> Size {
  proved require selection.covers(@roots, at)

  @roots[selection.root_around(@roots, at)].depth
}

// Returns the slot with this depth just before `at`.
internal fn Lifted.slot(self, at: Size, depth: Size) -> Slot {
  proved require has_room(@rest, at, depth)

  claim result.at == at and result.depth == depth and @fits(result)

  var parent: Size? = if at == 0 { none } else { at - 1 }
  while parent is some(outer) and @rest[outer].depth >= depth {
    decreases if parent is some(index) { index + 1 } else { 0 }
    invariant match parent {
      some(index) => index < at
        and @rest[index].depth + 1 >= depth
        and tree.is_parent(@rest, parent, at, @rest[index].depth + 1)
      none => depth == 0
    }

    parent = @parents[outer]
  }

  Slot { at, depth, parent }
}

// Returns the number of the gap that `home` is in, which has to have been visible.
internal fn Lifted.home_gap(self, gaps: [Gap]) -> Size {
  proved require any gap in gaps { gap.end == @home.at }

  gaps.find_where(gap => gap.end == @home.at) else panic("only a visible node is moved")
}

// Returns every slot that a line in this gap could mean, from the deepest to the shallowest. The
// first is the first child of the row above. The others follow that row or one of its ancestors.
internal fn Lifted.slots_in(self, gap: Gap) -> List<Slot> {
  proved require tree.is_gap(@rest, gap)

  claim every slot: Slot { result.has(slot) == @is_in_gap(slot, gap) }
  claim every i in 0..result.size { result[i].depth == result[0].depth - i }

  shallowest = if @rest.get(gap.end) is some(below) { below.depth } else { 0 }
  deepest = if gap.start == 0 { 0 } else { @rest[gap.start - 1].depth + 1 }
  var slot = @slot(gap.start, deepest), slots: List<Slot> = [slot]
  while slot.depth > shallowest {
    invariant @is_in_gap(slot, gap) and slot.depth == deepest - (slots.size - 1)
    invariant every other: Slot {
      slots.has(other) == (@is_in_gap(other, gap) and other.depth >= slot.depth)
    }

    parent = slot.parent else panic("only a top-level slot has no parent")
    slot = Slot { at: gap.end, depth: slot.depth - 1, parent: @parents[parent] }
    slots.push(slot)
  }

  slots
}

// Returns the permitted slot in the gap that's nearest to where `home` would be if it slid
// `sideways` pixels to the right. Of two that are equally near, it returns the shallower.
internal fn Lifted.nearest_slot(
  self,
  gap: Gap,
  sideways: Int,
  indent_width: Length,
  accepts: fn(Node?, Node) -> Bool,
) -> Slot? {
  proved require tree.is_gap(@rest, gap)

  claim @is_nearest(result, gap, sideways, indent_width, accepts)

  // Permitting a slot takes a question about every root, so this stops at the first on each side.
  slots = @slots_in(gap)
  indent = i128(@home.depth) * indent_width + sideways
  split = slots.partition_point(slot => i128(slot.depth) * indent_width > indent)
  var order = @asking_order()
  deeper = slots[..split].last_where(slot => @admits(slot.parent, edit order, accepts))
  shallower = slots[split..].first_where(slot => @admits(slot.parent, edit order, accepts))
  right = deeper else return shallower
  left = shallower else return right
  if (i128(left.depth) + right.depth) * indent_width < 2 * indent { right } else { left }
}

fn Lifted.node_at(self, index: Size?) -> Node? { @rest[try index].node }

// Says whether the parent accepts every root.
pub fn Lifted.may_enter(self, parent: Size?, accepts: fn(Node?, Node) -> Bool) -> Bool {
  node = @node_at(parent)
  @roots.all(root => accepts(node, root.node))
}

// Returns the numbers of the roots, for a search to pass to `admits`.
pub fn Lifted.asking_order(self) -> List<Size> {
  claim @is_asking_order(result)

  List.filled_by(@roots.size, number => number)
}

// This is `may_enter` for a search that tries many parents. A root that's refused moves to the
// front of `order`, so that all the others aren't asked about before it each time.
internal fn Lifted.admits(
  self,
  parent: Size?,
  edit order: List<Size>,
  accepts: fn(Node?, Node) -> Bool,
) -> Bool {
  proved require @is_asking_order(order)

  claim result == @may_enter(parent, accepts) and @is_asking_order(order)

  node = @node_at(parent)
  refused = order.find_where(number => not accepts(node, @roots[number].node)) else return true
  order[..=refused].rotate_right(1)
  false
}

// Returns how many of the slot's siblings come before it.
fn Lifted.position(self, slot: Slot) -> Size {
  proved require @fits(slot)

  claim is_origin(@rest, Origin { slot, position: result })

  first_child = if slot.parent is some(parent) { parent + 1 } else { 0 }
  @rest[first_child..slot.at].count(row => row.depth == slot.depth)
}

fn Lifted.place(self, slot: Slot, position: Size) -> Place<Node> {
  Place { parent: @node_at(slot.parent), position }
}

// Returns the moves that take the roots to the slot, to be made in order. Each root goes just after
// the last that landed, and one that's in the slot already is then in the right place.
internal fn Lifted.moves_to(self, slot: Slot) -> List<Move<Node>> {
  proved require @fits(slot)

  var moves = List<Move<Node>>()
  if @origins.all(origin => origin.slot == slot) { return moves }

  position = @position(slot)
  var waiting_above = @origins.count(origin => is_sibling_above(origin.slot, slot))
  for landed, origin in @origins {
    if origin.slot == slot { continue }
    if is_sibling_above(origin.slot, slot) { waiting_above -= 1 }

    // The earlier roots have all left their places for the slot.
    landed_above = if is_sibling_above(slot, origin.slot) { landed } else { 0 }
    moves.push(Move {
      node: @roots[landed].node,
      from: @place(origin.slot, origin.position + landed_above),
      to: @place(slot, position + waiting_above + landed),
    })
  }

  moves
}

fn is_sibling_above(slot: Slot, other: Slot) -> Bool {
  slot.parent == other.parent and slot.at < other.at
}

// Returns the move of a lone root. That's none if the slot is where it came from, or if there are
// other roots, since one move can't stand for them all.
internal fn Lifted.move_to(self, slot: Slot) -> Move<Node>? {
  proved require @fits(slot)

  origin = @origins[0]
  if @roots.size > 1 or origin.slot == slot { return none }
  Move {
    node: @roots[0].node,
    from: @place(origin.slot, origin.position),
    to: @place(slot, @position(slot)),
  }
}

// Moves the roots to the slot in the rows that they were lifted from, and returns those moves.
internal fn Lifted.land(self, slot: Slot, edit rows: List<Row<Node>>) -> List<Move<Node>> {
  proved require @fits(slot) and @came_from(rows)
  proved require tree.is_tree(rows) and tree.has_no_repeats(rows)

  claim result == @moves_to(slot) and tree.is_tree(rows) and tree.has_no_repeats(rows)
  claim if result.is_empty() { rows == old rows } else { @is_put_down(slot, old rows, rows) }
  claim if @move_to(slot) is some(move) { moves.is_sound(move, old rows, rows) }

  made = @moves_to(slot)
  if not made.is_empty() { rows = @put_down(slot, rows) }
  made
}

// Returns the whole outline with the roots in the slot. The branches around them are opened, so
// that they can be seen.
fn Lifted.put_down(self, slot: Slot, rows: [Row<Node>]) -> List<Row<Node>> {
  proved require @fits(slot) and @came_from(rows)

  claim @is_put_down(slot, rows, result)

  var after = List<Row<Node>>()
  after.reserve(rows.size)
  after.extend(@rest[..slot.at])
  tree.open_ancestors(edit after, slot.at, slot.depth)
  for root in @roots {
    for row in rows[root.start..root.end] {
      after.push(Row { ..row, depth: row.depth - root.depth + slot.depth })
    }
  }

  after.extend(@rest[slot.at..])
  after
}

// A row that's inserted here has a parent, or is at the top level, and adopts none of the rows
// below it.
pub spec fn has_room<Node>(rows: [Row<Node>], at: Int, depth: Int) -> Bool {
  0 <= at <= rows.size
    and depth <= tree.deepest_at(rows, at)
    and (at == rows.size or rows[at].depth <= depth)
}

pub spec fn is_slot<Node>(rows: [Row<Node>], slot: Slot) -> Bool {
  has_room(rows, slot.at, slot.depth) and tree.is_parent(rows, slot.parent, slot.at, slot.depth)
}

pub spec fn Lifted.fits(self, slot: Slot) -> Bool { is_slot(@rest, slot) }

pub spec fn Lifted.is_asking_order(self, order: [Size]) -> Bool {
  (every number in order { number < @roots.size })
    and every number in 0..@roots.size { order.has(number) }
}

pub spec fn is_origin<Node>(rows: [Row<Node>], origin: Origin) -> Bool {
  slot = origin.slot
  first_child = if slot.parent is some(parent) { parent + 1 } else { 0 }
  is_slot(rows, slot)
    and origin.position == moves.count_at_depth(rows[first_child..slot.at], slot.depth)
}

// Once they're in this slot, the roots are drawn right between the gap's two rows. A child of the
// row above has to come before that row's hidden children, since they'll be shown too.
pub spec fn Lifted.is_in_gap(self, slot: Slot, gap: Gap) -> Bool {
  deepest = tree.deepest_at(@rest, gap.start)
  @fits(slot)
    and slot.depth <= deepest
    and slot.at == if slot.depth == deepest { gap.start } else { gap.end }
}

// The choice is a permitted slot in the gap, if there's one at all, and no other is nearer.
pub spec fn Lifted.is_nearest(
  self,
  choice: Slot?,
  gap: Gap,
  sideways: Int,
  indent_width: Int,
  accepts: fn(Node?, Node) -> Bool,
) -> Bool {
  chosen = choice else return every slot: Slot {
    not (@is_in_gap(slot, gap) and @may_enter(slot.parent, accepts))
  }

  pointer = @home.depth * indent_width + sideways
  least = (chosen.depth * indent_width - pointer).abs()
  @is_in_gap(chosen, gap) and @may_enter(chosen.parent, accepts) and every slot: Slot {
    if @is_in_gap(slot, gap) and @may_enter(slot.parent, accepts) {
      distance = (slot.depth * indent_width - pointer).abs()
      least < distance or (least == distance and chosen.depth <= slot.depth)
    }
  }
}

// Every branch that's around `home` is open.
pub spec fn Lifted.was_visible(self) -> Bool {
  every outer in 0..@home.at {
    if tree.encloses(@rest, outer, @home.at, @home.depth) { @rest[outer].is_expanded }
  }
}

pub spec fn Lifted.came_from(self, rows: [Row<Node>]) -> Bool {
  selection.are_roots_in(rows, @roots)
    and selection.are_staying_rows(@rest, rows, @roots)
    and any origin in @origins { origin.slot == @home }
}

// Where the row at this index goes when the roots are put in the slot.
pub spec fn Lifted.index_after(self, slot: Slot, rows: [Row<Node>], at: Int) -> Int {
  staying = selection.staying_above(@roots, at)
  if selection.covers(@roots, at) { return slot.at + at - staying }
  if staying < slot.at { staying } else { staying + rows.size - @rest.size }
}

// The subtrees are side by side in the slot, with their shapes and their expanded states intact.
// The other rows keep their order and depths, and their expanded states too, except that the
// branches around the slot are open.
pub spec fn Lifted.is_put_down(self, slot: Slot, before: [Row<Node>], after: [Row<Node>]) -> Bool {
  size = before.size - @rest.size
  after.size == before.size
    and size >= 0
    and slot.at <= @rest.size
    and (every root in @roots {
      every at in root.start..root.end {
        to = @index_after(slot, before, at)
        at < before.size
          and 0 <= to < after.size
          and after[to].node == before[at].node
          and after[to].is_expanded == before[at].is_expanded
          and after[to].depth - slot.depth == before[at].depth - root.depth
      }
    })
    and every at in 0..after.size {
      if at < slot.at {
        after[at].node == @rest[at].node
          and after[at].depth == @rest[at].depth
          and after[at].is_expanded
            == (@rest[at].is_expanded or tree.encloses(@rest, at, slot.at, slot.depth))
      } else if at >= slot.at + size {
        after[at] == @rest[at - size]
      }
    }
}
