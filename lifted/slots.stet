// Finds slots among the rows that stay behind: in a gap, nearest the pointer or at a named place.

part of lifted

// Returns the slot with this depth just before `at`.
internal fn Lifted.slot(self, at: Size, depth: Size) -> Slot {
  proved require has_room(@rest, at, depth)

  claim result.at == at and result.depth == depth and @fits(result)

  var parent: Size? = if at == 0 { none } else { at - 1 }
  while parent is some(outer) and @rest[outer].depth >= depth {
    decreases if parent is some(index) { index + 1 } else { 0 }
    invariant match parent {
      some(index) => index < at
        and @rest[index].depth + 1 >= depth
        and tree.is_parent(@rest, parent, at, @rest[index].depth + 1)
      none => depth == 0
    }

    parent = @parents[outer]
  }

  Slot { at, depth, parent }
}

// Returns the number of the gap that `home` is in, which has to have been visible.
internal fn Lifted.home_gap(self, gaps: [Gap]) -> Size {
  proved require any gap in gaps { gap.end == @home.at }

  gaps.find_where(gap => gap.end == @home.at) else panic("only a visible node is moved")
}

// Returns every slot that a line in this gap could mean, from the deepest to the shallowest. The
// first is the first child of the row above. The others follow that row or one of its ancestors.
internal fn Lifted.slots_in(self, gap: Gap) -> List<Slot> {
  proved require tree.is_gap(@rest, gap)

  claim every slot: Slot { result.has(slot) == @is_in_gap(slot, gap) }
  claim every i in 0..result.size { result[i].depth == result[0].depth - i }

  shallowest = if @rest.get(gap.end) is some(below) { below.depth } else { 0 }
  deepest = if gap.start == 0 { 0 } else { @rest[gap.start - 1].depth + 1 }
  var slot = @slot(gap.start, deepest), slots: List<Slot> = [slot]
  while slot.depth > shallowest {
    invariant @is_in_gap(slot, gap) and slot.depth == deepest - (slots.size - 1)
    invariant every other: Slot {
      slots.has(other) == (@is_in_gap(other, gap) and other.depth >= slot.depth)
    }

    parent = slot.parent else panic("only a top-level slot has no parent")
    slot = Slot { at: gap.end, depth: slot.depth - 1, parent: @parents[parent] }
    slots.push(slot)
  }

  slots
}

// Once they're in this slot, the roots are drawn right between the gap's two rows. A child of the
// row above has to come before that row's hidden children, since they'll be shown too.
pub spec fn Lifted.is_in_gap(self, slot: Slot, gap: Gap) -> Bool {
  deepest = tree.deepest_at(@rest, gap.start)
  @fits(slot)
    and slot.depth <= deepest
    and slot.at == if slot.depth == deepest { gap.start } else { gap.end }
}

// Returns the permitted slot in the gap that's nearest to where `home` would be if it slid
// `sideways` pixels to the right. Of two that are equally near, it returns the shallower.
internal fn Lifted.nearest_slot(
  self,
  gap: Gap,
  sideways: Int,
  indent_width: Length,
  accepts: fn(Node?, Node) -> Bool,
) -> Slot? {
  proved require tree.is_gap(@rest, gap)

  claim if result is some(slot) { @is_in_gap(slot, gap) }
  claim @is_nearest(result, gap, sideways, indent_width, accepts)

  // Permitting a slot takes a question about every root, so this stops at the first on each side.
  slots = @slots_in(gap)
  indent = i128(@home.depth) * indent_width + sideways
  split = slots.partition_point(slot => i128(slot.depth) * indent_width > indent)
  var order = @asking_order()
  deeper = @first_permitted(slots[..split].reversed(), edit order, accepts)
  shallower = @first_permitted(slots[split..], edit order, accepts)
  proof @nearer_side_wins(gap, slots, split, deeper, shallower, sideways, indent_width, accepts)
  right = deeper else return shallower
  left = shallower else return right
  if (i128(left.depth) + right.depth) * indent_width < 2 * indent { right } else { left }
}

// The choice is a permitted slot in the gap, if there's one at all, and no other is nearer.
pub spec fn Lifted.is_nearest(
  self,
  choice: Slot?,
  gap: Gap,
  sideways: Int,
  indent_width: Int,
  accepts: fn(Node?, Node) -> Bool,
) -> Bool {
  chosen = choice else return every slot: Slot {
    not (@is_in_gap(slot, gap) and @is_accepted_by_row(slot.parent, accepts))
  }

  pointer = @home.depth * indent_width + sideways
  least = (chosen.depth * indent_width - pointer).abs()
  @is_in_gap(chosen, gap) and @is_accepted_by_row(chosen.parent, accepts) and every slot: Slot {
    if @is_in_gap(slot, gap) and @is_accepted_by_row(slot.parent, accepts) {
      distance = (slot.depth * indent_width - pointer).abs()
      least < distance or (least == distance and chosen.depth <= slot.depth)
    }
  }
}

// Returns the slot at a place that the caller named. That's none if the parent refuses a root, or
// has been lifted itself.
internal fn Lifted.named_slot(
  self,
  parent: Node?,
  position: Size?,
  accepts: fn(Node?, Node) -> Bool,
) -> Slot? {
  claim if result is some(slot) {
    @fits(slot) and @is_parent_of(slot, parent) and @is_at_position(slot, position)
  }

  claim (result is not none) == @is_accepted_by_node(parent, accepts)
  claim if result is some(slot) { @is_accepted_by_row(slot.parent, accepts) }

  var index: Size? = none
  if parent is some(node) { index = try @rest.find_where(row => row.node == node) }
  if @ask_in_reading_order(index, accepts) { @slot_under(index, position) } else { none }
}

// Returns the slot at this position among the parent's children, or after them all if there's no
// position or it's past the end.
fn Lifted.slot_under(self, parent: Size?, position: Size?) -> Slot {
  proved require if parent is some(index) { index < @rest.size }

  claim result.parent == parent and @fits(result) and @is_at_position(result, position)

  depth = if parent is some(index) { @rest[index].depth + 1 } else { 0 }
  var at: Size = if parent is some(index) { index + 1 } else { 0 }, passed: Size = 0
  while at < @rest.size and @rest[at].depth >= depth {
    invariant tree.is_parent(@rest, parent, at, depth)
    invariant passed == @children_above(parent, at) and passed <= at

    if @rest[at].depth == depth {
      if position == passed { break }
      passed += 1
    }

    at += 1
  }

  Slot { at, depth, parent }
}

// The slot has this many siblings before it, or else has fewer and none after it.
pub spec fn Lifted.is_at_position(self, slot: Slot, position: Size?) -> Bool {
  passed = @children_above(slot.parent, slot.at)
  is_last = slot.at == @rest.size or @rest.get(slot.at) is some(next) and next.depth < slot.depth
  if position is some(limit) { passed == limit or (passed < limit and is_last) } else { is_last }
}

pub spec fn Lifted.children_above(self, parent: Size?, at: Int) -> Int {
  claim result >= 0
  claim if parent is some(index) and at <= index + 1 { result == 0 }

  if at <= 0 { return 0 }
  @children_above(parent, at - 1) + if @is_child(parent, at - 1) { 1 } else { 0 }
}

pub spec fn Lifted.is_child(self, parent: Size?, at: Int) -> Bool {
  0 <= at < @rest.size and tree.is_parent(@rest, parent, at, @rest[at].depth)
}
