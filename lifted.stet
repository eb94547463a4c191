// Some nodes and their subtrees, lifted out of an outline so that they can be put down together
// somewhere else. Places are only looked for among the rows that stay behind, so none is inside one
// of the subtrees.
//
// That a slot fits is claimed apart from anything about `accepts`, here and in keyboard.stet. An
// importer's release may have to prove the first again, for a rule that no claim can speak of.

part proofs/lifted, proofs/landing, proofs/named_place

import ./moves { Move, Place }
import ./pointer { Length }
import ./selection { Root }
import ./tree { Gap, Row }

// A place for the roots, in terms of the rows that stay behind. They go in just before `at`.
pub data Slot { at: Size, depth: Size, parent: Size? }

// Where a root came from. `position` counts only the siblings that stay behind.
pub data Origin { slot: Slot, position: Size }

// `rest` has the rows that stay behind, and each root has an origin among them. The roots count as
// one node that stands at `home`, which is where one of them came from.
pub type Lifted<Node: Key + Copy + Owned> {
  pub readonly roots: List<Root<Node>>,
  pub readonly origins: List<Origin>,
  pub readonly home: Slot,
  pub readonly rest: List<Row<Node>>,
  pub readonly parents: List<Size?>,
}
  claim @roots.size > 0 and @origins.size == @roots.size and selection.are_in_order(@roots)
  claim every number, root in @roots { is_origin_of(root, @origins[number], @roots) }
  claim tree.is_tree(@rest) and is_slot(@rest, @home)
  claim every origin in @origins { is_origin(@rest, origin) }
  claim @parents.size == @rest.size
  claim every at in 0..@rest.size { tree.is_parent(@rest, @parents[at], at, @rest[at].depth) }

// The roots stand where the one numbered `lead` is.
internal fn Lifted.new(
  rows: [Row<Node>],
  take roots: List<Root<Node>>,
  lead: Size,
) -> Lifted<Node> {
  require lead < roots.size
  proved require tree.is_tree(rows) and selection.are_roots_in(rows, roots)

  claim result.roots == old roots and result.came_from(rows)
  claim result.home == result.origins[lead].slot
  claim if tree.is_visible(rows, Set(), result.roots[lead].start) { result.was_visible() }

  rest = selection.staying_rows(rows, roots)
  proof selection.rest_is_a_tree(rest, rows, roots)
  proof every_root_has_room(rest, rows, roots)
  origins = find_origins(rest, roots)
  home = origins[lead].slot
  proof selection.shows_alike(rest, rows, roots, Set(), roots[lead].start)
  parents = tree.parent_indexes(rest)
  Lifted { roots, origins, home, rest, parents }
}

// This takes one pass over the rows, where counting each root's siblings could take one for each.
fn find_origins<Node>(rest: [Row<Node>], roots: [Root<Node>]) -> List<Origin> {
  proved require tree.is_tree(rest) and selection.are_in_order(roots)
  proved require every root in roots {
    has_room(rest, selection.staying_above(roots, root.start), root.depth)
  }

  claim result.size == roots.size and every origin in result { is_origin(rest, origin) }
  claim every number, root in roots { is_origin_of(root, result[number], roots) }

  // For each depth, `next` has the parent and the position of a row that's inserted at `at`.
  var next: List<Place<Size>> = [Place { parent: none, position: 0 }], at: Size = 0
  var origins = List<Origin>(), lifted_rows: Size = 0
  for number, root in roots {
    invariant are_next_places(next, rest, at)
    invariant if number == 0 {
      at == 0 and lifted_rows == 0
    } else {
      at == selection.staying_above(roots, roots[number - 1].start)
        and lifted_rows == roots[number - 1].end - at
    }

    proof selection.counts_between_roots(roots, number, root.start)
    while at < root.start - lifted_rows {
      invariant at <= root.start - lifted_rows and are_next_places(next, rest, at)

      spec earlier = next
      depth = rest[at].depth
      next.truncate(depth + 1)
      next[depth].position += 1
      next.push(Place { parent: at, position: 0 })
      proof passes_a_row(earlier, next, rest, at)
      at += 1
    }

    Place { parent, position } = next[root.depth]
    origins.push(Origin { slot: Slot { at, depth: root.depth, parent }, position })
    lifted_rows += root.end - root.start
  }

  origins
}

// Returns how many of the rows above this index of the whole outline stay behind.
pub fn Lifted.staying_above(self, at: Size) -> Size {
  claim result == selection.staying_above(@roots, at)

  begun = @roots.partition_point(root => root.start < at)
  proof selection.counts_between_roots(@roots, begun, at)
  if begun == 0 {
    at
  } else {
    @origins[begun - 1].slot.at + max(at - @roots[begun - 1].end, 0)
  }
}

// Returns the depth of the root that is or contains this lifted row.
internal fn Lifted.root_depth(self, at: Size) -> Size {
  proved require selection.covers(@roots, at)

  claim every root in @roots {
    if root.start <= at < root.end { result == root.depth }
  }

  @roots[selection.root_around(@roots, at)].depth
}

// Returns the slot with this depth just before `at`.
internal fn Lifted.slot(self, at: Size, depth: Size) -> Slot {
  proved require has_room(@rest, at, depth)

  claim result.at == at and result.depth == depth and @fits(result)

  var parent: Size? = if at == 0 { none } else { at - 1 }
  while parent is some(outer) and @rest[outer].depth >= depth {
    decreases if parent is some(index) { index + 1 } else { 0 }
    invariant match parent {
      some(index) => index < at
        and @rest[index].depth + 1 >= depth
        and tree.is_parent(@rest, parent, at, @rest[index].depth + 1)
      none => depth == 0
    }

    parent = @parents[outer]
  }

  Slot { at, depth, parent }
}

// Returns the slot at this position among the parent's children, or after them all if there's no
// position or it's past the end.
fn Lifted.slot_under(self, parent: Size?, position: Size?) -> Slot {
  proved require if parent is some(index) { index < @rest.size }

  claim result.parent == parent and @fits(result) and @is_at_position(result, position)

  depth = if parent is some(index) { @rest[index].depth + 1 } else { 0 }
  var at: Size = if parent is some(index) { index + 1 } else { 0 }, passed: Size = 0
  while at < @rest.size and @rest[at].depth >= depth {
    invariant tree.is_parent(@rest, parent, at, depth)
    invariant passed == @children_above(parent, at) and passed <= at

    if @rest[at].depth == depth {
      if position == passed { break }
      passed += 1
    }

    at += 1
  }

  Slot { at, depth, parent }
}

// Returns the slot at a place that the caller named. That's none if the parent refuses a root, or
// has been lifted itself.
internal fn Lifted.named_slot(
  self,
  parent: Node?,
  position: Size?,
  accepts: fn(Node?, Node) -> Bool,
) -> Slot? {
  claim if result is some(slot) {
    @fits(slot) and @is_parent_of(slot, parent) and @is_at_position(slot, position)
  }

  claim (result is not none) == @is_open_to(parent, accepts)
  claim if result is some(slot) { @may_enter(slot.parent, accepts) }

  var index: Size? = none
  if parent is some(node) { index = try @rest.find_where(row => row.node == node) }
  if @is_accepted_by(index, accepts) { @slot_under(index, position) } else { none }
}

// Returns the number of the gap that `home` is in, which has to have been visible.
internal fn Lifted.home_gap(self, gaps: [Gap]) -> Size {
  proved require any gap in gaps { gap.end == @home.at }

  gaps.find_where(gap => gap.end == @home.at) else panic("only a visible node is moved")
}

// Returns every slot that a line in this gap could mean, from the deepest to the shallowest. The
// first is the first child of the row above. The others follow that row or one of its ancestors.
internal fn Lifted.slots_in(self, gap: Gap) -> List<Slot> {
  proved require tree.is_gap(@rest, gap)

  claim every slot: Slot { result.has(slot) == @is_in_gap(slot, gap) }
  claim every i in 0..result.size { result[i].depth == result[0].depth - i }

  shallowest = if @rest.get(gap.end) is some(below) { below.depth } else { 0 }
  deepest = if gap.start == 0 { 0 } else { @rest[gap.start - 1].depth + 1 }
  var slot = @slot(gap.start, deepest), slots: List<Slot> = [slot]
  while slot.depth > shallowest {
    invariant @is_in_gap(slot, gap) and slot.depth == deepest - (slots.size - 1)
    invariant every other: Slot {
      slots.has(other) == (@is_in_gap(other, gap) and other.depth >= slot.depth)
    }

    parent = slot.parent else panic("only a top-level slot has no parent")
    slot = Slot { at: gap.end, depth: slot.depth - 1, parent: @parents[parent] }
    slots.push(slot)
  }

  slots
}

// Returns the permitted slot in the gap that's nearest to where `home` would be if it slid
// `sideways` pixels to the right. Of two that are equally near, it returns the shallower.
internal fn Lifted.nearest_slot(
  self,
  gap: Gap,
  sideways: Int,
  indent_width: Length,
  accepts: fn(Node?, Node) -> Bool,
) -> Slot? {
  proved require tree.is_gap(@rest, gap)

  claim if result is some(slot) { @is_in_gap(slot, gap) }
  claim @is_nearest(result, gap, sideways, indent_width, accepts)

  // Permitting a slot takes a question about every root, so this stops at the first on each side.
  slots = @slots_in(gap)
  indent = i128(@home.depth) * indent_width + sideways
  split = slots.partition_point(slot => i128(slot.depth) * indent_width > indent)
  var order = @asking_order()
  deeper = @first_permitted(slots[..split].reversed(), edit order, accepts)
  shallower = @first_permitted(slots[split..], edit order, accepts)
  proof @nearer_side_wins(gap, slots, split, deeper, shallower, sideways, indent_width, accepts)
  right = deeper else return shallower
  left = shallower else return right
  if (i128(left.depth) + right.depth) * indent_width < 2 * indent { right } else { left }
}

// Returns the first of these slots whose parent accepts every root.
fn Lifted.first_permitted(
  self,
  slots: [Slot],
  edit order: List<Size>,
  accepts: fn(Node?, Node) -> Bool,
) -> Slot? {
  proved require @is_asking_order(order) and every slot in slots { @fits(slot) }

  claim @is_asking_order(order) and if result is some(slot) { slots.has(slot) }
  claim @is_first_permitted(result, slots, accepts)

  for number, slot in slots {
    invariant @is_asking_order(order)

    // Each slot that's been passed refuses some root.
    invariant every earlier in 0..number { not @may_enter(slots[earlier].parent, accepts) }

    if @admits(slot.parent, edit order, accepts) { return slot }
  }

  none
}

fn Lifted.node_at(self, index: Size?) -> Node? { @rest[try index].node }

// Says whether the parent accepts every root.
pub fn Lifted.is_accepted_by(self, parent: Size?, accepts: fn(Node?, Node) -> Bool) -> Bool {
  claim result == @may_enter(parent, accepts)

  node = @node_at(parent)
  @roots.all(root => accepts(node, root.node))
}

// Returns the numbers of the roots, for a search to pass to `admits`.
pub fn Lifted.asking_order(self) -> List<Size> {
  claim @is_asking_order(result)

  List.filled_by(@roots.size, number => number)
}

// This is `is_accepted_by` for a search that tries many parents. A root that's refused moves to the
// front of `order`, so that all the others aren't asked about before it each time.
internal fn Lifted.admits(
  self,
  parent: Size?,
  edit order: List<Size>,
  accepts: fn(Node?, Node) -> Bool,
) -> Bool {
  proved require @is_asking_order(order)

  claim @is_asking_order(order)
  claim result == @may_enter(parent, accepts)

  node = @node_at(parent)
  refused = order.find_where(number => not accepts(node, @roots[number].node)) else return true
  order[..=refused].rotate_right(1)
  prove every i in 0..order.size {
    (old order)[i] == order[if i < refused { i + 1 } else if i == refused { 0 } else { i }]
  }

  false
}

// Returns how many of the slot's siblings come before it.
fn Lifted.position(self, slot: Slot) -> Size {
  proved require @fits(slot)

  claim is_origin(@rest, Origin { slot, position: result })

  first_child = if slot.parent is some(parent) { parent + 1 } else { 0 }
  @rest[first_child..slot.at].count(row => row.depth == slot.depth)
}

fn Lifted.place(self, slot: Slot, position: Size) -> Place<Node> {
  Place { parent: @node_at(slot.parent), position }
}

// Returns the moves that take the roots to the slot, to be made in order. Each root goes just after
// the last that landed, and one that's in the slot already is then in the right place.
internal fn Lifted.moves_to(self, slot: Slot) -> List<Move<Node>> {
  proved require @fits(slot)

  claim result.is_empty() == every origin in @origins { origin.slot == slot }
  claim @are_moves_of_roots(result, slot, @roots.size)
  claim if @roots.size == 1 { result.size <= 1 and result.first() == @move_to(slot) }

  var made = List<Move<Node>>()
  if @origins.all(origin => origin.slot == slot) { return made }

  position = @position(slot)
  var waiting_above = @origins.count(origin => is_sibling_above(origin.slot, slot))
  for landed, origin in @origins {
    invariant waiting_above == @origins[landed..].count(other => is_sibling_above(other.slot, slot))
    invariant made.size <= landed and @are_moves_of_roots(made, slot, landed)
    invariant made.is_empty() == every done in 0..landed { @origins[done].slot == slot }
    invariant if @roots.size == 1 and landed == 1 { made.first() == @move_to(slot) }

    if origin.slot == slot { continue }
    if is_sibling_above(origin.slot, slot) { waiting_above -= 1 }

    // The earlier roots have all left their places for the slot.
    landed_above = if is_sibling_above(slot, origin.slot) { landed } else { 0 }
    made.push(Move {
      node: @roots[landed].node,
      from: @place(origin.slot, origin.position + landed_above),
      to: @place(slot, position + waiting_above + landed),
    })
  }

  made
}

fn is_sibling_above(slot: Slot, other: Slot) -> Bool {
  slot.parent == other.parent and slot.at < other.at
}

// Returns the move of a lone root. That's none if the slot is where it came from, or if there are
// other roots, since one move can't stand for them all.
internal fn Lifted.move_to(self, slot: Slot) -> Move<Node>? {
  proved require @fits(slot)

  claim (result is none) == (@roots.size > 1 or slot == @origins[0].slot)
  claim if result is some(move) {
    move.node == @roots[0].node
      and @is_place(@origins[0].slot, move.from)
      and @is_place(slot, move.to)
  }

  origin = @origins[0]
  if @roots.size > 1 or origin.slot == slot { return none }
  Move {
    node: @roots[0].node,
    from: @place(origin.slot, origin.position),
    to: @place(slot, @position(slot)),
  }
}

// Moves the roots to the slot in the rows that they were lifted from, and returns those moves.
internal fn Lifted.land(self, slot: Slot, edit rows: List<Row<Node>>) -> List<Move<Node>> {
  proved require @fits(slot) and @came_from(rows)
  proved require tree.is_tree(rows) and tree.has_no_repeats(rows)

  claim result == @moves_to(slot) and tree.is_tree(rows) and tree.has_no_repeats(rows)
  claim if result.is_empty() { rows == old rows } else { @is_put_down(slot, old rows, rows) }
  claim if @roots.size == 1 and result.first() is some(move) {
    moves.is_sound(move, old rows, rows)
  }

  made = @moves_to(slot)
  if not made.is_empty() {
    rows = @put_down(slot, rows)
    proof @stays_a_tree(slot, old rows, rows)
    prove if @roots.size == 1 { moves.is_sound(made[0], old rows, rows) } by {
      @moves_one_soundly(slot, made[0], old rows, rows)
    }
  }

  made
}

// Returns the whole outline with the roots in the slot. The branches around them are opened, so
// that they can be seen.
fn Lifted.put_down(self, slot: Slot, rows: [Row<Node>]) -> List<Row<Node>> {
  proved require @fits(slot) and @came_from(rows) and tree.is_tree(rows)

  claim @is_put_down(slot, rows, result)

  var after = List<Row<Node>>()
  after.reserve(rows.size)
  after.extend(@rest[..slot.at])
  tree.open_ancestors(edit after, slot.at, slot.depth)
  spec above = after
  for number, root in @roots {
    invariant @has_put_down(
      slot,
      rows,
      above,
      after,
      if number == 0 { 0 } else { @roots[number - 1].end },
    )

    proof @passes_staying_rows(slot, rows, above, after, number, root.start)
    for at in root.start..root.end {
      prove rows[at].depth >= root.depth
      proof tree.is_no_deeper_than_its_index(@rest, max(slot.at - 1, 0))
      spec earlier = after
      after.push(Row { ..rows[at], depth: rows[at].depth - root.depth + slot.depth })
      proof @puts_down_a_row(slot, rows, above, earlier, after, number, at)
    }
  }

  proof @passes_staying_rows(slot, rows, above, after, @roots.size, rows.size)
  after.extend(@rest[slot.at..])
  after
}

// A row that's inserted here has a parent, or is at the top level, and adopts none of the rows
// below it.
pub spec fn has_room<Node>(rows: [Row<Node>], at: Int, depth: Int) -> Bool {
  0 <= at <= rows.size
    and depth <= tree.deepest_at(rows, at)
    and (at == rows.size or rows[at].depth <= depth)
}

pub spec fn is_slot<Node>(rows: [Row<Node>], slot: Slot) -> Bool {
  has_room(rows, slot.at, slot.depth) and tree.is_parent(rows, slot.parent, slot.at, slot.depth)
}

pub spec fn Lifted.fits(self, slot: Slot) -> Bool { is_slot(@rest, slot) }

// The parent accepts every root. Claims say this and not `is_accepted_by`, which has no answer if
// the rule would panic on a root that the code never asked about.
pub spec fn Lifted.may_enter(self, parent: Size?, accepts: fn(Node?, Node) -> Bool) -> Bool {
  match parent {
    some(index) => index < @rest.size
      and every root in @roots { accepts(some(@rest[index].node), root.node) }
    none => every root in @roots { accepts(none, root.node) }
  }
}

pub spec fn Lifted.is_first_permitted(
  self,
  choice: Slot?,
  slots: [Slot],
  accepts: fn(Node?, Node) -> Bool,
) -> Bool {
  chosen = choice else return every slot in slots { not @may_enter(slot.parent, accepts) }
  @may_enter(chosen.parent, accepts) and any number in 0..slots.size {
    slots[number] == chosen
      and every earlier in 0..number { not @may_enter(slots[earlier].parent, accepts) }
  }
}

pub spec fn Lifted.is_asking_order(self, order: [Size]) -> Bool {
  (every number in order { number < @roots.size })
    and every number in 0..@roots.size { order.has(number) }
}

pub spec fn is_origin<Node>(rows: [Row<Node>], origin: Origin) -> Bool {
  Origin { slot, position } = origin
  has_room(rows, slot.at, slot.depth)
    and is_next_place(rows, slot.at, slot.depth, slot.parent, position)
}

// A row with this depth that's inserted at `at` has this parent, and this many siblings before it.
pub spec fn is_next_place<Node>(
  rows: [Row<Node>],
  at: Int,
  depth: Int,
  parent: Size?,
  position: Int,
) -> Bool {
  first_child = if parent is some(index) { index + 1 } else { 0 }
  0 <= at <= rows.size
    and tree.is_parent(rows, parent, at, depth)
    and position == tree.count_at_depth(rows[first_child..at], depth)
}

pub spec fn is_origin_of<Node>(root: Root<Node>, origin: Origin, roots: [Root<Node>]) -> Bool {
  origin.slot.at == selection.staying_above(roots, root.start) and origin.slot.depth == root.depth
}

pub spec fn Lifted.is_parent_of(self, slot: Slot, parent: Node?) -> Bool {
  match slot.parent {
    some(index) => index < @rest.size and parent == some(@rest[index].node)
    none => parent is none
  }
}

// Describes a slot as the caller does.
pub spec fn Lifted.is_place(self, slot: Slot, place: Place<Node>) -> Bool {
  @is_parent_of(slot, place.parent) and is_origin(@rest, Origin { slot, position: place.position })
}

// The parent stays behind, and accepts every root.
pub spec fn Lifted.is_open_to(self, parent: Node?, accepts: fn(Node?, Node) -> Bool) -> Bool {
  (if parent is some(node) { tree.has_node(@rest, node) })
    and every root in @roots { accepts(parent, root.node) }
}

// The slot has this many siblings before it, or else has fewer and none after it.
pub spec fn Lifted.is_at_position(self, slot: Slot, position: Size?) -> Bool {
  passed = @children_above(slot.parent, slot.at)
  is_last = slot.at == @rest.size or @rest.get(slot.at) is some(next) and next.depth < slot.depth
  if position is some(limit) { passed == limit or (passed < limit and is_last) } else { is_last }
}

pub spec fn Lifted.children_above(self, parent: Size?, at: Int) -> Int {
  claim result >= 0
  claim if parent is some(index) and at <= index + 1 { result == 0 }

  if at <= 0 { return 0 }
  @children_above(parent, at - 1) + if @is_child(parent, at - 1) { 1 } else { 0 }
}

pub spec fn Lifted.is_child(self, parent: Size?, at: Int) -> Bool {
  0 <= at < @rest.size and tree.is_parent(@rest, parent, at, @rest[at].depth)
}

// Each move takes one of the first `count` roots to the slot's parent, and no root moves twice.
pub spec fn Lifted.are_moves_of_roots(self, made: [Move<Node>], slot: Slot, count: Int) -> Bool {
  (every move in made {
    @is_parent_of(slot, move.to.parent)
      and any number in 0..min(count, @roots.size) { @roots[number].node == move.node }
  })
    and if @has_distinct_roots() {
      every j in 0..made.size {
        every i in 0..j { made[i].node != made[j].node }
      }
    }
}

pub spec fn Lifted.has_distinct_roots(self) -> Bool {
  every j in 0..@roots.size {
    every i in 0..j { @roots[i].node != @roots[j].node }
  }
}

// Once they're in this slot, the roots are drawn right between the gap's two rows. A child of the
// row above has to come before that row's hidden children, since they'll be shown too.
pub spec fn Lifted.is_in_gap(self, slot: Slot, gap: Gap) -> Bool {
  deepest = tree.deepest_at(@rest, gap.start)
  @fits(slot)
    and slot.depth <= deepest
    and slot.at == if slot.depth == deepest { gap.start } else { gap.end }
}

// The choice is a permitted slot in the gap, if there's one at all, and no other is nearer.
pub spec fn Lifted.is_nearest(
  self,
  choice: Slot?,
  gap: Gap,
  sideways: Int,
  indent_width: Int,
  accepts: fn(Node?, Node) -> Bool,
) -> Bool {
  chosen = choice else return every slot: Slot {
    not (@is_in_gap(slot, gap) and @may_enter(slot.parent, accepts))
  }

  pointer = @home.depth * indent_width + sideways
  least = (chosen.depth * indent_width - pointer).abs()
  @is_in_gap(chosen, gap) and @may_enter(chosen.parent, accepts) and every slot: Slot {
    if @is_in_gap(slot, gap) and @may_enter(slot.parent, accepts) {
      distance = (slot.depth * indent_width - pointer).abs()
      least < distance or (least == distance and chosen.depth <= slot.depth)
    }
  }
}

// Every branch that's around `home` is open.
pub spec fn Lifted.was_visible(self) -> Bool {
  every outer in 0..@home.at {
    if tree.encloses(@rest, outer, @home.at, @home.depth) { @rest[outer].is_expanded }
  }
}

pub spec fn Lifted.came_from(self, rows: [Row<Node>]) -> Bool {
  selection.are_roots_in(rows, @roots)
    and selection.are_staying_rows(@rest, rows, @roots)
    and any origin in @origins { origin.slot == @home }
}

// The subtrees are side by side in the slot, with their shapes and their expanded states intact.
// The other rows keep their order and depths, and their expanded states too, except that the
// branches around the slot are open.
pub spec fn Lifted.is_put_down(self, slot: Slot, before: [Row<Node>], after: [Row<Node>]) -> Bool {
  size = before.size - @rest.size
  after.size == before.size
    and size >= 0
    and slot.at <= @rest.size
    and (every root in @roots {
      every at in root.start..root.end { @is_carried_to(slot, root, before, at, after) }
    })
    and every at in 0..after.size {
      if at < slot.at {
        after[at].node == @rest[at].node
          and after[at].depth == @rest[at].depth
          and after[at].is_expanded
            == (@rest[at].is_expanded or tree.encloses(@rest, at, slot.at, slot.depth))
      } else if at >= slot.at + size {
        after[at] == @rest[at - size]
      }
    }
}

// This row of the root's subtree is in the slot, after the lifted rows that were above it.
pub spec fn Lifted.is_carried_to(
  self,
  slot: Slot,
  root: Root<Node>,
  before: [Row<Node>],
  at: Int,
  after: [Row<Node>],
) -> Bool {
  to = slot.at + at - selection.staying_above(@roots, at)
  0 <= at < before.size
    and 0 <= to < after.size
    and after[to].node == before[at].node
    and after[to].is_expanded == before[at].is_expanded
    and after[to].depth - slot.depth == before[at].depth - root.depth
}
