// Why searching the gaps one at a time finds the first choice of `up` or `down`.

part of keyboard

spec fn is_permitted<Node: Key + Copy + Owned>(
  slot: Slot,
  lifted: Lifted<Node>,
  gap: Gap,
  accepts: fn(Node?, Node) -> Bool,
) -> Bool {
  lifted.is_in_gap(slot, gap)
    and slot.depth <= lifted.home.depth
    and lifted.is_accepted_by_row(slot.parent, accepts)
}

spec fn has_none_deeper_than<Node: Key + Copy + Owned>(
  depth: Int,
  lifted: Lifted<Node>,
  gap: Gap,
  accepts: fn(Node?, Node) -> Bool,
) -> Bool {
  every slot: Slot {
    if is_permitted(slot, lifted, gap, accepts) { slot.depth <= depth }
  }
}

// The choice is the deepest permitted slot in the first of these gaps that has one.
spec fn is_first_no_deeper<Node: Key + Copy + Owned>(
  choice: Slot?,
  lifted: Lifted<Node>,
  gaps: [Gap],
  accepts: fn(Node?, Node) -> Bool,
) -> Bool {
  chosen = choice else return every gap in gaps { has_none_deeper_than(-1, lifted, gap, accepts) }
  any number in 0..gaps.size {
    is_permitted(chosen, lifted, gaps[number], accepts)
      and has_none_deeper_than(chosen.depth, lifted, gaps[number], accepts)
      and every earlier in 0..number { has_none_deeper_than(-1, lifted, gaps[earlier], accepts) }
  }
}

// A slot that a drag can reach is in the gap whose number is that of the rows drawn above it.
proof fn is_in_numbered_gap<Node: Key + Copy + Owned>(
  lifted: Lifted<Node>,
  gaps: [Gap],
  slot: Slot,
) {
  require tree.are_visible_gaps(lifted.rest, Set(), gaps), is_in_visible_gap(slot, lifted)

  spec number = tree.drawn_above(lifted.rest, Set(), slot.at)
  claim number < gaps.size and lifted.is_in_gap(slot, gaps[number])

  prove every gap: Gap {
    if tree.is_visible_gap(lifted.rest, Set(), gap) and lifted.is_in_gap(slot, gap) {
      number < gaps.size and gaps[number] == gap
    }
  } by {
    tree.has_every_gap(lifted.rest, Set(), gaps, gap)
  }
}

proof fn searches_in_order<Node: Key + Copy + Owned>(
  lifted: Lifted<Node>,
  command: Command,
  gaps: [Gap],
  home: Int,
  ahead: [Gap],
  choice: Slot?,
  accepts: fn(Node?, Node) -> Bool,
) {
  require tree.are_visible_gaps(lifted.rest, Set(), gaps)
  require 0 <= home < gaps.size, gaps[home].end == lifted.home.at, lifted.was_visible()
  require command is :up | :down
  require ahead == if command is :up { gaps[..home].reversed() } else { gaps[home + 1..] }

  spec is_found = is_first_no_deeper(choice, lifted, ahead, accepts)
  claim if is_found { is_first_choice(choice, lifted, command, accepts) }

  if not is_found { return }

  // The search skips the node's own gap. If the row above hides any rows, the node isn't its child,
  // so the one other position in that gap is too deep to be a choice.
  prove if gaps[home].start < gaps[home].end {
    lifted.home.depth < tree.deepest_at(lifted.rest, gaps[home].start)
  }

  prove every slot: Slot {
    if is_choice(slot, lifted, command) {
      number = tree.drawn_above(lifted.rest, Set(), slot.at)
      index = if command is :up { home - 1 - number } else { number - home - 1 }
      0 <= index < ahead.size and lifted.is_in_gap(slot, ahead[index])
    }
  } by {
    is_in_numbered_gap(lifted, gaps, slot)
  }

  if choice is some(chosen) {
    prove every index in 0..ahead.size {
      if is_permitted(chosen, lifted, ahead[index], accepts) {
        is_choice(chosen, lifted, command)
          and tree.drawn_above(lifted.rest, Set(), chosen.at)
            == if command is :up { home - 1 - index } else { home + 1 + index }
      }
    } by {
      tree.numbers_rise(
        lifted.rest,
        Set(),
        min(chosen.at, lifted.home.at),
        max(chosen.at, lifted.home.at),
      )
    }
  }
}
