// Puts the roots down in a slot.

part of lifted

// Moves the roots to the slot in the rows that they were lifted from. Callers skip this when there
// are no moves, since it builds every row again.
internal fn Lifted.land(self, slot: Slot, edit rows: List<Row<Node>>) {
  proved require @fits(slot) and @came_from(rows)
  proved require tree.is_tree(rows) and tree.has_no_repeats(rows)

  claim tree.is_tree(rows) and tree.has_no_repeats(rows)
  claim @is_put_down(slot, old rows, rows)
  claim if @lone_move_to(slot) is some(move) { moves.is_sound(move, old rows, rows) }

  rows = @put_down(slot, rows)
  proof @stays_a_tree(slot, old rows, rows)
  prove if @lone_move_to(slot) is some(move) { moves.is_sound(move, old rows, rows) } by {
    if @lone_move_to(slot) is some(move) { @moves_one_soundly(slot, move, old rows, rows) }
  }
}

// Returns the whole outline with the roots in the slot. The branches around them are opened, so
// that they can be seen.
fn Lifted.put_down(self, slot: Slot, rows: [Row<Node>]) -> List<Row<Node>> {
  proved require @fits(slot) and @came_from(rows) and tree.is_tree(rows)

  claim @is_put_down(slot, rows, result)

  var after = List<Row<Node>>()
  after.reserve(rows.size)
  after.extend(@rest[..slot.at])
  tree.open_ancestors(edit after, slot.at, slot.depth)
  spec above = after
  for number, root in @roots {
    invariant @has_put_down(
      slot,
      rows,
      above,
      after,
      if number == 0 { 0 } else { @roots[number - 1].end },
    )

    proof @passes_staying_rows(slot, rows, above, after, number, root.start)
    for at in root.start..root.end {
      prove rows[at].depth >= root.depth
      proof tree.is_no_deeper_than_its_index(@rest, max(slot.at - 1, 0))
      spec earlier = after
      after.push(Row { ..rows[at], depth: rows[at].depth - root.depth + slot.depth })
      proof @puts_down_a_row(slot, rows, above, earlier, after, number, at)
    }
  }

  proof @passes_staying_rows(slot, rows, above, after, @roots.size, rows.size)
  after.extend(@rest[slot.at..])
  after
}

// The subtrees are side by side in the slot, with their shapes and their expanded states intact.
// The other rows keep their order and depths, and their expanded states too, except that the
// branches around the slot are open.
pub spec fn Lifted.is_put_down(self, slot: Slot, before: [Row<Node>], after: [Row<Node>]) -> Bool {
  size = before.size - @rest.size
  after.size == before.size
    and size >= 0
    and slot.at <= @rest.size
    and (every root in @roots {
      every at in root.start..root.end { @is_carried_to(slot, root, before, at, after) }
    })
    and every at in 0..after.size {
      if at < slot.at {
        after[at].node == @rest[at].node
          and after[at].depth == @rest[at].depth
          and after[at].is_expanded
            == (@rest[at].is_expanded or tree.encloses(@rest, at, slot.at, slot.depth))
      } else if at >= slot.at + size {
        after[at] == @rest[at - size]
      }
    }
}

// This row of the root's subtree is in the slot, after the lifted rows that were above it.
pub spec fn Lifted.is_carried_to(
  self,
  slot: Slot,
  root: Root<Node>,
  before: [Row<Node>],
  at: Int,
  after: [Row<Node>],
) -> Bool {
  to = slot.at + at - selection.staying_above(@roots, at)
  0 <= at < before.size
    and 0 <= to < after.size
    and after[to].node == before[at].node
    and after[to].is_expanded == before[at].is_expanded
    and after[to].depth - slot.depth == before[at].depth - root.depth
}
