// Works out the moves that take the roots to a slot, as the caller is told of them.

part of lifted

// Returns the moves that take the roots to the slot, to be made in order. Each root goes just after
// the last that landed, and one that's in the slot already is then in the right place.
internal fn Lifted.moves_to(self, slot: Slot) -> List<Move<Node>> {
  proved require @fits(slot)

  claim result.is_empty() == every origin in @origins { origin.slot == slot }
  claim @are_moves_of_roots(result, slot, @roots.size)
  claim if @roots.size == 1 { result.size <= 1 and result.first() == @lone_move_to(slot) }

  var made = List<Move<Node>>()
  if @origins.all(origin => origin.slot == slot) { return made }

  position = @position(slot)
  var waiting_above = @origins.count(origin => is_sibling_above(origin.slot, slot))
  for landed, origin in @origins {
    invariant waiting_above == @origins[landed..].count(other => is_sibling_above(other.slot, slot))
    invariant made.size <= landed and @are_moves_of_roots(made, slot, landed)
    invariant made.is_empty() == every done in 0..landed { @origins[done].slot == slot }
    invariant if @roots.size == 1 and landed == 1 { made.first() == @lone_move_to(slot) }

    if origin.slot == slot { continue }
    if is_sibling_above(origin.slot, slot) { waiting_above -= 1 }

    // The earlier roots have all left their places for the slot.
    landed_above = if is_sibling_above(slot, origin.slot) { landed } else { 0 }
    from = origin.position + landed_above
    made.push(@move_of(landed, slot, from, position + waiting_above + landed))
  }

  made
}

fn is_sibling_above(slot: Slot, other: Slot) -> Bool {
  slot.parent == other.parent and slot.at < other.at
}

// Each move takes one of the first `count` roots to the slot's parent, and no root moves twice.
pub spec fn Lifted.are_moves_of_roots(self, made: [Move<Node>], slot: Slot, count: Int) -> Bool {
  (every move in made {
    @is_parent_of(slot, move.to.parent)
      and any number in 0..min(count, @roots.size) { @roots[number].node == move.node }
  })
    and if @has_distinct_roots() {
      every j in 0..made.size {
        every i in 0..j { made[i].node != made[j].node }
      }
    }
}

pub spec fn Lifted.has_distinct_roots(self) -> Bool {
  every j in 0..@roots.size {
    every i in 0..j { @roots[i].node != @roots[j].node }
  }
}

// Returns the move of a lone root. That's none if the slot is where it came from, or if there are
// other roots, since one move can't stand for them all.
//
// It doesn't call `moves_to`, for two reasons. Every line asks for it, which mustn't cost a list of
// a large selection's moves. And its claim gives both places exactly, which that one's doesn't.
internal fn Lifted.lone_move_to(self, slot: Slot) -> Move<Node>? {
  proved require @fits(slot)

  claim (result is none) == (@roots.size > 1 or slot == @origins[0].slot)
  claim if result is some(move) {
    move.node == @roots[0].node
      and @is_place(@origins[0].slot, move.from)
      and @is_place(slot, move.to)
  }

  origin = @origins[0]
  if @roots.size > 1 or origin.slot == slot { return none }
  @move_of(0, slot, origin.position, @position(slot))
}

// Returns the move of the root with this number, from one position under its old parent to another
// under the slot's.
fn Lifted.move_of(self, number: Size, slot: Slot, from: Size, to: Size) -> Move<Node> {
  Move {
    node: @roots[number].node,
    from: Place { parent: @node_at(@origins[number].slot.parent), position: from },
    to: Place { parent: @node_at(slot.parent), position: to },
  }
}

// Describes a slot as the caller does.
pub spec fn Lifted.is_place(self, slot: Slot, place: Place<Node>) -> Bool {
  @is_parent_of(slot, place.parent) and is_origin(@rest, Origin { slot, position: place.position })
}

// Returns how many of the slot's siblings come before it.
fn Lifted.position(self, slot: Slot) -> Size {
  proved require @fits(slot)

  claim is_origin(@rest, Origin { slot, position: result })

  first_child = if slot.parent is some(parent) { parent + 1 } else { 0 }
  @rest[first_child..slot.at].count(row => row.depth == slot.depth)
}
