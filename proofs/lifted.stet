// Why lifting the roots finds where they came from, and the nearest slot is found.

part of lifted

proof fn every_root_has_room<Node: Equal>(
  rest: [Row<Node>],
  rows: [Row<Node>],
  roots: [Root<Node>],
) {
  require tree.is_tree(rows), selection.are_roots_in(rows, roots)
  require selection.are_staying_rows(rest, rows, roots)

  claim every root in roots {
    has_room(rest, selection.staying_above(roots, root.start), root.depth)
  } by {
    selection.keeps_a_parent(rest, rows, roots, root.start)
    selection.next_is_no_deeper(rest, rows, roots, root.start)
  }
}

spec fn are_next_places<Node>(next: [Place<Size>], rows: [Row<Node>], at: Int) -> Bool {
  0 <= at <= rows.size
    and next.size == tree.deepest_at(rows, at) + 1
    and every depth, place in next {
      is_next_place(rows, at, depth, place.parent, place.position) and place.position <= at
    }
}

proof fn passes_a_row<Node>(
  earlier: [Place<Size>],
  next: [Place<Size>],
  rows: [Row<Node>],
  at: Size,
) {
  require are_next_places(earlier, rows, at), at < rows.size, rows[at].depth < earlier.size

  spec depth = rows[at].depth

  require next.size == depth + 2, every outer in 0..depth { next[outer] == earlier[outer] }
  require next[depth].parent == earlier[depth].parent,
    next[depth].position == earlier[depth].position + 1
  require next[depth + 1].parent == some(at), next[depth + 1].position == 0

  claim are_next_places(next, rows, at + 1)
}

// A node that was visible leaves a gap on the screen.
pub proof fn Lifted.leaves_a_gap(self, opened: Set<Node>, gaps: [Gap]) {
  require @was_visible(), tree.are_visible_gaps(@rest, opened, gaps)

  claim any gap in gaps { gap.end == @home.at }

  gap = gaps[tree.drawn_above(@rest, opened, @home.at)]
  tree.numbers_rise(@rest, opened, min(gap.end, @home.at), max(gap.end, @home.at))
}

proof fn Lifted.nearer_side_wins(
  self,
  gap: Gap,
  slots: [Slot],
  split: Int,
  deeper: Slot?,
  shallower: Slot?,
  sideways: Int,
  indent_width: Length,
  accepts: fn(Node?, Node) -> Bool,
) {
  spec indent = @home.depth * indent_width + sideways

  require every slot: Slot { slots.has(slot) == @is_in_gap(slot, gap) }
  require every i in 0..slots.size { slots[i].depth == slots[0].depth - i and @fits(slots[i]) }
  require 0 <= split <= slots.size
  require split == 0 or slots[split - 1].depth * indent_width > indent
  require split == slots.size or slots[split].depth * indent_width <= indent

  spec are_first = @is_first_permitted(deeper, slots[..split].reversed(), accepts)
    and @is_first_permitted(shallower, slots[split..], accepts)
  spec is_deeper = deeper is some(right)
    and if shallower is some(left) { (left.depth + right.depth) * indent_width < 2 * indent }
  claim if are_first {
    @is_nearest(if is_deeper { deeper } else { shallower }, gap, sideways, indent_width, accepts)
  }

  if not are_first { return }

  // The deeper choice is to the right of the pointer.
  prove if deeper is some(right) {
    @is_in_gap(right, gap) and right.depth * indent_width > indent
  }

  prove every slot: Slot {
    if @is_in_gap(slot, gap) and @is_accepted_by_row(slot.parent, accepts) {
      (deeper is some(right)
          and right.depth <= slot.depth
          and right.depth * indent_width <= slot.depth * indent_width)
        or (shallower is some(left)
          and (slot.depth == left.depth or slot.depth * indent_width < left.depth * indent_width))
    }
  }
}
