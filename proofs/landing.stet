// Why putting the roots down moves them whole, and changes nothing else.

part of lifted

// `after` has the rows `above` the slot, and then the lifted ones among the first `done`.
spec fn Lifted.has_put_down(
  self,
  slot: Slot,
  before: [Row<Node>],
  above: [Row<Node>],
  after: [Row<Node>],
  done: Int,
) -> Bool {
  above.size == slot.at
    and done >= 0
    and after.size == slot.at + done - selection.staying_above(@roots, done)
    and (every at in 0..slot.at { after[at] == above[at] })
    and every root in @roots {
      every at in root.start..min(root.end, done) { @is_carried_to(slot, root, before, at, after) }
    }
}

proof fn Lifted.passes_staying_rows(
  self,
  slot: Slot,
  before: [Row<Node>],
  above: [Row<Node>],
  after: [Row<Node>],
  number: Int,
  end: Int,
) {
  require 0 <= number <= @roots.size

  spec done = if number == 0 { 0 } else { @roots[number - 1].end }

  require @has_put_down(slot, before, above, after, done), done <= end
  require number == @roots.size or end == @roots[number].start

  claim @has_put_down(slot, before, above, after, end)

  selection.counts_between_roots(@roots, number, end)
}

proof fn Lifted.puts_down_a_row(
  self,
  slot: Slot,
  before: [Row<Node>],
  above: [Row<Node>],
  earlier: [Row<Node>],
  after: [Row<Node>],
  number: Int,
  at: Int,
) {
  require 0 <= number < @roots.size, @roots[number].start <= at < @roots[number].end
  require @has_put_down(slot, before, above, earlier, at), after.size == earlier.size + 1
  require every i in 0..earlier.size { after[i] == earlier[i] }
  require @is_carried_to(slot, @roots[number], before, at, after)

  claim @has_put_down(slot, before, above, after, at + 1)
}

// Where the row at this index goes when the roots are put in the slot.
pub spec fn Lifted.index_after(self, slot: Slot, rows: [Row<Node>], at: Int) -> Int {
  staying = selection.staying_above(@roots, at)
  if selection.covers(@roots, at) { return slot.at + at - staying }
  if staying < slot.at { staying } else { staying + rows.size - @rest.size }
}

// Where the row that's then at this index came from.
spec fn Lifted.index_before(self, slot: Slot, rows: [Row<Node>], to: Int) -> Int {
  size = rows.size - @rest.size
  if slot.at <= to < slot.at + size {
    return selection.lifted_index(@roots, rows.size, to - slot.at)
  }

  selection.staying_index(@roots, rows.size, if to < slot.at { to } else { to - size })
}

pub spec fn Lifted.has_landed(self, slot: Slot, before: [Row<Node>], after: [Row<Node>]) -> Bool {
  tree.is_tree(before)
    and tree.has_no_repeats(before)
    and @came_from(before)
    and @fits(slot)
    and @is_put_down(slot, before, after)
}

pub proof fn Lifted.follow_row(self, slot: Slot, before: [Row<Node>], after: [Row<Node>], i: Int) {
  require @has_landed(slot, before, after), 0 <= i < before.size

  spec j = @index_after(slot, before, i)
  spec is_lifted = selection.covers(@roots, i)
  claim 0 <= j < after.size and after[j].node == before[i].node
  claim is_lifted == (slot.at <= j < slot.at + before.size - @rest.size)
  claim if is_lifted { after[j].depth >= slot.depth } else { after[j].depth == before[i].depth }
  claim after[j].is_expanded
    == (before[i].is_expanded or tree.encloses(@rest, j, slot.at, slot.depth))

  selection.counts_rise(@roots, i, before.size)
}

proof fn Lifted.trace_row(self, slot: Slot, before: [Row<Node>], after: [Row<Node>], j: Int) {
  require @has_landed(slot, before, after), 0 <= j < after.size

  spec i = @index_before(slot, before, j)
  claim 0 <= i < before.size
    and @index_after(slot, before, i) == j
    and after[j].node == before[i].node
}

// The lifted rows begin at the slot's depth, and none is shallower.
proof fn Lifted.fills_the_slot(self, slot: Slot, before: [Row<Node>], after: [Row<Node>]) {
  require @has_landed(slot, before, after)

  spec end = slot.at + before.size - @rest.size
  claim slot.at < end <= after.size and after[slot.at].depth == slot.depth
  claim every j in slot.at..end { after[j].depth >= slot.depth } by {
    @follow_row(slot, before, after, @index_before(slot, before, j))
  }

  selection.counts_between_roots(@roots, 0, @roots[0].start)
  @follow_row(slot, before, after, @roots[0].start)
}

// A subtree's rows stay together, and keep their depths below its root.
proof fn Lifted.follow_subtree(
  self,
  slot: Slot,
  before: [Row<Node>],
  after: [Row<Node>],
  number: Int,
) {
  require @has_landed(slot, before, after), 0 <= number < @roots.size

  spec root = @roots[number]
  spec shift = @index_after(slot, before, root.start) - root.start
  claim 0 <= root.start + shift and root.end + shift <= after.size
  claim every i in root.start..root.end { @index_after(slot, before, i) == i + shift }
  claim every j in root.start + shift..root.end + shift {
    after[j].node == before[j - shift].node
      and after[j].depth - slot.depth == before[j - shift].depth - root.depth
  }

  prove every i in root.start..root.end { @index_after(slot, before, i) == i + shift }

  @follow_row(slot, before, after, root.end - 1)

  // Read backward, each row there came from the one that's `shift` rows earlier.
  prove every j in root.start + shift..root.end + shift {
    after[j].node == before[j - shift].node
      and after[j].depth - slot.depth == before[j - shift].depth - root.depth
  } by {
    prove @index_after(slot, before, j - shift) == j
  }
}

pub proof fn Lifted.stays_a_tree(self, slot: Slot, before: [Row<Node>], after: [Row<Node>]) {
  require @has_landed(slot, before, after)

  claim tree.is_tree(after) and tree.has_no_repeats(after)

  prove every j in 0..after.size {
    every k in 0..j { after[j].node != after[k].node }
  } by {
    @trace_row(slot, before, after, j)
    @trace_row(slot, before, after, k)
  }

  @fills_the_slot(slot, before, after)
  prove every j in 0..after.size { after[j].depth <= tree.deepest_at(after, j) } by {
    if slot.at < j < slot.at + before.size - @rest.size { @trace_row(slot, before, after, j) }
  }
}

// A root has the slot's depth and its ancestors.
pub proof fn Lifted.follow_root(
  self,
  slot: Slot,
  before: [Row<Node>],
  after: [Row<Node>],
  number: Int,
) {
  require @has_landed(slot, before, after), 0 <= number < @roots.size

  spec j = @index_after(slot, before, @roots[number].start)
  claim slot.at <= j < slot.at + before.size - @rest.size <= after.size
  claim after[j].node == @roots[number].node and after[j].depth == slot.depth
  claim every outer in 0..after.size {
    tree.is_ancestor(after, outer, j) == tree.encloses(@rest, outer, slot.at, slot.depth)
  }

  @follow_row(slot, before, after, @roots[number].start)
  @fills_the_slot(slot, before, after)
}

proof fn Lifted.opens_only_ancestors(
  self,
  slot: Slot,
  before: [Row<Node>],
  after: [Row<Node>],
  number: Int,
) {
  require @has_landed(slot, before, after), tree.has_no_repeats(after), 0 <= number < @roots.size

  claim moves.opens_only_ancestors(@roots[number].node, before, after)

  @follow_root(slot, before, after, number)
  moved = @index_after(slot, before, @roots[number].start)
  prove every i in 0..before.size {
    every j in 0..after.size {
      if before[i].node == after[j].node {
        after[j].is_expanded == (before[i].is_expanded or tree.is_ancestor(after, j, moved))
      }
    }
  } by {
    @follow_row(slot, before, after, i)
  }
}

proof fn Lifted.follow_parent(
  self,
  slot: Slot,
  before: [Row<Node>],
  after: [Row<Node>],
  i: Size,
  parent: Size,
) {
  require @has_landed(slot, before, after), i < before.size
  require every root in @roots { root.start != i }
  require tree.is_parent(before, parent, i, before[i].depth)

  spec j = @index_after(slot, before, i)
  spec q = @index_after(slot, before, parent)
  claim 0 <= q < j < after.size and after[q].node == before[parent].node
  claim tree.encloses(after, q, j, after[j].depth) and after[q].depth == after[j].depth - 1

  @follow_row(slot, before, after, i)
  if @roots.find_where(root => root.start <= i < root.end) is some(number) {
    prove @roots[number].start <= parent
    @follow_subtree(slot, before, after, number)
  } else {
    selection.encloses_alike(@rest, before, @roots, parent, i)
    @fills_the_slot(slot, before, after)
  }
}

proof fn Lifted.keeps_its_parent(
  self,
  slot: Slot,
  before: [Row<Node>],
  after: [Row<Node>],
  i: Size,
) {
  require @has_landed(slot, before, after), i < before.size
  require every root in @roots { root.start != i }

  spec j = @index_after(slot, before, i)
  claim tree.has_same_parent(before, i, after, j)

  prove every p in 0..i {
    if tree.is_parent(before, p, i, before[i].depth) {
      any q in 0..j {
        tree.is_parent(after, q, j, after[j].depth) and before[p].node == after[q].node
      }
    }
  } by {
    @follow_parent(slot, before, after, i, p)
  }
}

proof fn Lifted.gathers_in_order(
  self,
  slot: Slot,
  selected: [Node],
  before: [Row<Node>],
  after: [Row<Node>],
) {
  require @has_landed(slot, before, after), tree.has_no_repeats(after)
  require selection.are_roots_of(@roots, selected, before)

  claim moves.gathers_in_order(selected, before, after)

  end = slot.at + before.size - @rest.size
  prove every i in 0..before.size {
    every j in 0..after.size {
      if before[i].node == after[j].node {
        moves.is_carried(before, i, selected) == (slot.at <= j < end)
      }
    }
  } by {
    @follow_row(slot, before, after, i)
    selection.covers_what_is_carried(before, @roots, selected, i)
  }

  prove every i in 0..before.size {
    every j in 0..after.size {
      every earlier in 0..i {
        every other in j..after.size {
          if before[i].node == after[j].node and before[earlier].node == after[other].node {
            (slot.at <= other < end) != (slot.at <= j < end)
          }
        }
      }
    }
  } by {
    @follow_row(slot, before, after, i)
    @follow_row(slot, before, after, earlier)
    selection.counts_rise(@roots, earlier, i)
  }

  prove moves.is_gathered(selected, before, after, slot.at, end)
}

proof fn Lifted.gives_parents(
  self,
  slot: Slot,
  selected: [Node],
  parent: Node?,
  before: [Row<Node>],
  after: [Row<Node>],
) {
  require @has_landed(slot, before, after), tree.has_no_repeats(after), @is_parent_of(slot, parent)
  require selection.are_roots_of(@roots, selected, before)

  claim moves.gives_only_roots_the_parent(selected, parent, before, after)

  prove every i in 0..before.size {
    every j in 0..after.size {
      if before[i].node == after[j].node {
        if moves.is_root(before, i, selected) {
          tree.is_child_of(after, j, parent)
        } else {
          tree.has_same_parent(before, i, after, j)
        }
      }
    }
  } by {
    selection.finds_every_root(before, @roots, selected)
    if @roots.find_where(root => root.start == i) is some(number) {
      @follow_root(slot, before, after, number)
    } else {
      @keeps_its_parent(slot, before, after, i)
    }
  }
}

proof fn Lifted.is_sound_together(
  self,
  slot: Slot,
  selected: [Node],
  parent: Node?,
  before: [Row<Node>],
  after: [Row<Node>],
) {
  require @has_landed(slot, before, after), @is_parent_of(slot, parent)
  require selection.are_roots_of(@roots, selected, before)

  claim moves.is_sound_together(selected, parent, before, after)

  @stays_a_tree(slot, before, after)
  prove moves.stays_out_of_selection(selected, parent, before)

  prove every i in 0..before.size { tree.has_node(after, before[i].node) } by {
    @follow_row(slot, before, after, i)
  }

  @gives_parents(slot, selected, parent, before, after)
  @gathers_in_order(slot, selected, before, after)
  prove every at in 0..before.size {
    if moves.is_root(before, at, selected) {
      moves.opens_only_ancestors(before[at].node, before, after)
    }
  } by {
    selection.finds_every_root(before, @roots, selected)
    if @roots.find_where(root => root.start == at) is some(number) {
      @opens_only_ancestors(slot, before, after, number)
    }
  }
}

pub proof fn Lifted.moves_whole(
  self,
  slot: Slot,
  selected: [Node],
  made: [Move<Node>],
  before: [Row<Node>],
  after: [Row<Node>],
  accepts: fn(Node?, Node) -> Bool,
) {
  require if made.is_empty() { after == before } else { @has_landed(slot, before, after) }
  require selection.are_roots_of(@roots, selected, before)
  require @are_moves_of_roots(made, slot, @roots.size), @fits(slot)

  claim if @is_accepted_by_row(slot.parent, accepts) {
    moves.moves_whole_or_not_at_all(made, selected, before, after, accepts)
  }

  first = made.first() else return
  @is_sound_together(slot, selected, first.to.parent, before, after)
  selection.finds_every_root(before, @roots, selected)
  prove @has_distinct_roots()
}

// A node's place depends only on the rows above it.
proof fn Lifted.is_at_slot(self, slot: Slot, place: Place<Node>, rows: [Row<Node>]) {
  require @is_place(slot, place), slot.at < rows.size, rows[slot.at].depth == slot.depth
  require every i in 0..slot.at {
    rows[i].node == @rest[i].node and rows[i].depth == @rest[i].depth
  }

  claim moves.is_at(rows, rows[slot.at].node, place)
}

proof fn Lifted.follow_lone_root(self, slot: Slot, before: [Row<Node>], after: [Row<Node>]) {
  require @has_landed(slot, before, after), @roots.size == 1

  spec root = @roots[0]
  spec size = root.end - root.start
  claim @origins[0].slot.at == root.start and @index_after(slot, before, root.start) == slot.at
  claim @rest.size == before.size - size
  claim every i in 0..@rest.size {
    @rest[i] == before[if i < root.start { i } else { i + size }]
  }

  claim moves.is_branch_moved(before, after, root.start, slot.at, size)

  selection.counts_between_roots(@roots, 0, root.start)
  selection.counts_between_roots(@roots, 1, before.size)
  prove every i in 0..@rest.size {
    @rest[i] == before[if i < root.start { i } else { i + size }]
  } by {
    if i < root.start {
      selection.counts_between_roots(@roots, 0, i)
    } else {
      selection.counts_between_roots(@roots, 1, i + size)
    }
  }

  @follow_subtree(slot, before, after, 0)
}

pub proof fn Lifted.moves_one_soundly(
  self,
  slot: Slot,
  move: Move<Node>,
  before: [Row<Node>],
  after: [Row<Node>],
) {
  require @has_landed(slot, before, after), @roots.size == 1, move.node == @roots[0].node
  require @is_place(@origins[0].slot, move.from), @is_place(slot, move.to)

  claim moves.is_sound(move, before, after)

  selected = [move.node]
  @is_sound_together(slot, selected, move.to.parent, before, after)
  @follow_lone_root(slot, before, after)
  @follow_root(slot, before, after, 0)
  @is_at_slot(@origins[0].slot, move.from, before)
  @is_at_slot(slot, move.to, after)
  selection.finds_every_root(before, @roots, selected)
  prove moves.stays_out_of_itself(move, before)
}
