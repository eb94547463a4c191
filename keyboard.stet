// Keyboard commands. Each picks one of the slots that a drag offers, under the same rule about
// which parents accept the node. A selection's roots count as one node, which stands at their
// `home`.

part proofs/keyboard

import ./lifted { Lifted, Slot }
import ./moves { Move }
import ./selection { Root }
import ./tree { Gap, Row }

// `up` and `down` go to the next gap where the node needn't go deeper, and keep as much of its
// depth as they can. That's past a sibling if there's one, and otherwise into a neighboring branch
// or out of this one.
//
// `indent` makes it the last child of the sibling above, or if that refuses, of that sibling's last
// child, and so on. `outdent` puts it just after its parent, or the nearest ancestor that it may
// follow.
pub type Command = up | down | indent | outdent

// Lifts the roots as one node that stands where the first of them is, or the last for `down`. It
// returns none if there are no roots.
internal fn lift<Node: Key + Copy + Owned>(
  rows: [Row<Node>],
  take roots: List<Root<Node>>,
  command: Command,
) -> Lifted<Node>? {
  proved require tree.is_tree(rows) and selection.are_roots_in(rows, roots)
  proved require every root in roots { tree.is_in_open_branches(rows, root.start) }

  claim (result is none) == (old roots).is_empty()
  claim if result is some(lifted) {
    lifted.roots == old roots and is_lifted_for(command, lifted, rows) and lifted.was_visible()
  }

  if roots.is_empty() { return none }
  lead = if command is :down { roots.size - 1 } else { 0 }
  Lifted.new(rows, roots, lead)
}

// Returns none if the command has nowhere to go.
internal fn slot_for<Node: Key + Copy + Owned>(
  lifted: Lifted<Node>,
  command: Command,
  accepts: fn(Node?, Node) -> Bool,
) -> Slot? {
  proved require lifted.was_visible()

  claim if result is some(slot) { lifted.fits(slot) }
  claim if result is some(slot) { lifted.is_accepted_by_row(slot.parent, accepts) }
  claim is_first_choice(result, lifted, command, accepts)

  match command {
    :up | :down => {
      gaps = tree.visible_gaps(lifted.rest, Set())
      proof lifted.leaves_a_gap(Set(), gaps)
      home = lifted.home_gap(gaps)
      ahead = if command is :up { gaps[..home].reversed() } else { gaps[home + 1..].list() }
      slot = first_no_deeper(lifted, ahead, accepts)
      proof searches_in_order(lifted, command, gaps, home, ahead, slot, accepts)
      slot
    }
    :indent => indented(lifted, accepts)
    :outdent => outdented(lifted, accepts)
  }
}

fn first_no_deeper<Node: Key + Copy + Owned>(
  lifted: Lifted<Node>,
  gaps: [Gap],
  accepts: fn(Node?, Node) -> Bool,
) -> Slot? {
  proved require every gap in gaps { tree.is_gap(lifted.rest, gap) }

  claim if result is some(slot) { lifted.fits(slot) }
  claim is_first_no_deeper(result, lifted, gaps, accepts)

  var order = lifted.asking_order()
  for number, gap in gaps {
    invariant every earlier in 0..number {
      has_none_deeper_than(-1, lifted, gaps[earlier], accepts)
    }

    invariant lifted.is_asking_order(order)

    slots = lifted.slots_in(gap)
    for tried, slot in slots {
      invariant lifted.is_asking_order(order)
      invariant every earlier in 0..tried { not is_permitted(slots[earlier], lifted, gap, accepts) }

      if slot.depth <= lifted.home.depth
          and lifted.ask_refused_first(slot.parent, edit order, accepts) {
        prove is_permitted(slot, lifted, gap, accepts)
          and has_none_deeper_than(slot.depth, lifted, gap, accepts)
        return slot
      }
    }
  }

  none
}

// This looks at the node's gap as if the branches above it were open, so that indenting never
// changes the reading order.
fn indented<Node: Key + Copy + Owned>(
  lifted: Lifted<Node>,
  accepts: fn(Node?, Node) -> Bool,
) -> Slot? {
  claim if result is some(slot) { lifted.fits(slot) }
  claim is_first_choice(result, lifted, :indent, accepts)

  slots = lifted.slots_in(Gap { start: lifted.home.at, end: lifted.home.at })
  var order = lifted.asking_order()
  for tried, slot in reverse slots {
    invariant lifted.is_asking_order(order)
    invariant every later in tried..slots.size {
      not (slots[later].depth > lifted.home.depth
        and lifted.is_accepted_by_row(slots[later].parent, accepts))
    }

    if slot.depth > lifted.home.depth
        and lifted.ask_refused_first(slot.parent, edit order, accepts) {
      return slot
    }
  }

  none
}

fn outdented<Node: Key + Copy + Owned>(
  lifted: Lifted<Node>,
  accepts: fn(Node?, Node) -> Bool,
) -> Slot? {
  claim if result is some(slot) { lifted.fits(slot) }
  claim is_first_choice(result, lifted, :outdent, accepts)

  var ancestor = lifted.home.parent, order = lifted.asking_order()
  while ancestor is some(at) {
    decreases if ancestor is some(outer) { outer + 1 } else { 0 }
    invariant if ancestor is some(outer) {
      tree.encloses(lifted.rest, outer, lifted.home.at, lifted.home.depth)
    }

    invariant every slot: Slot {
      if is_choice(slot, lifted, :outdent) and lifted.is_accepted_by_row(slot.parent, accepts) {
        ancestor is some(outer) and slot.depth <= lifted.rest[outer].depth
      }
    }

    ancestor = lifted.parents[at]
    if lifted.ask_refused_first(ancestor, edit order, accepts) {
      return lifted.slot(tree.branch_end(lifted.rest, at), lifted.rest[at].depth)
    }
  }

  none
}

// The move takes the node to the command's first choice among these rows.
pub spec fn is_command_move<Node: Key + Copy + Owned>(
  move: Move<Node>?,
  command: Command,
  node: Node,
  rows: [Row<Node>],
  accepts: fn(Node?, Node) -> Bool,
) -> Bool {
  any lifted: Lifted<Node> {
    lifted.came_from(rows) and selection.nodes_of(lifted.roots) == [node] and any choice: Slot? {
      is_first_choice(choice, lifted, command, accepts) and match choice {
        some(slot) => move is not none and move == lifted.lone_move_to(slot)
        none => move is none
      }
    }
  }
}

// The moves take a selection's roots to the command's first choice among these rows.
pub spec fn are_command_moves<Node: Key + Copy + Owned>(
  made: [Move<Node>],
  command: Command,
  nodes: [Node],
  rows: [Row<Node>],
  accepts: fn(Node?, Node) -> Bool,
) -> Bool {
  if nodes.is_empty() { return made.is_empty() }
  any lifted: Lifted<Node> {
    selection.are_roots_of(lifted.roots, nodes, rows)
      and is_lifted_for(command, lifted, rows)
      and any choice: Slot? {
        is_first_choice(choice, lifted, command, accepts) and match choice {
          some(slot) => not made.is_empty() and made == lifted.moves_to(slot)
          none => made.is_empty()
        }
      }
  }
}

// In `after`, a selection's roots are at the command's first choice.
pub spec fn lands_at_first_choice<Node: Key + Copy + Owned>(
  command: Command,
  nodes: [Node],
  before: [Row<Node>],
  after: [Row<Node>],
  accepts: fn(Node?, Node) -> Bool,
) -> Bool {
  any lifted: Lifted<Node> {
    selection.are_roots_of(lifted.roots, nodes, before)
      and is_lifted_for(command, lifted, before)
      and any slot: Slot {
        is_first_choice(slot, lifted, command, accepts) and lifted.is_put_down(slot, before, after)
      }
  }
}

spec fn is_lifted_for<Node: Key + Copy + Owned>(
  command: Command,
  lifted: Lifted<Node>,
  rows: [Row<Node>],
) -> Bool {
  lead = if command is :down { lifted.origins.last() } else { lifted.origins.first() }
  lifted.came_from(rows) and lead?.slot == lifted.home
}

// The command takes the first of its choices whose parent accepts the node, if there's one at all.
pub spec fn is_first_choice<Node: Key + Copy + Owned>(
  choice: Slot?,
  lifted: Lifted<Node>,
  command: Command,
  accepts: fn(Node?, Node) -> Bool,
) -> Bool {
  chosen = choice else return every slot: Slot {
    not (is_choice(slot, lifted, command) and lifted.is_accepted_by_row(slot.parent, accepts))
  }

  is_choice(chosen, lifted, command)
    and lifted.is_accepted_by_row(chosen.parent, accepts)
    and every slot: Slot {
      if is_choice(slot, lifted, command) and lifted.is_accepted_by_row(slot.parent, accepts) {
        not is_tried_before(slot, chosen, lifted, command)
      }
    }
}

// The slots that a command may move the node to.
spec fn is_choice<Node: Key + Copy + Owned>(
  slot: Slot,
  lifted: Lifted<Node>,
  command: Command,
) -> Bool {
  depth = lifted.home.depth
  lifted.fits(slot) and match command {
    :up => slot.at < lifted.home.at and slot.depth <= depth and is_in_visible_gap(slot, lifted)
    :down => slot.at > lifted.home.at and slot.depth <= depth and is_in_visible_gap(slot, lifted)
    :indent => slot.at == lifted.home.at and slot.depth > depth
    :outdent => any outer in 0..lifted.home.at {
      tree.encloses(lifted.rest, outer, lifted.home.at, depth)
        and tree.is_subtree(lifted.rest, outer, slot.at)
        and slot.depth == lifted.rest[outer].depth
    }
  }
}

// A drag can reach the slot without opening anything.
spec fn is_in_visible_gap<Node: Key + Copy + Owned>(slot: Slot, lifted: Lifted<Node>) -> Bool {
  any gap: Gap {
    tree.is_visible_gap(lifted.rest, Set(), gap) and lifted.is_in_gap(slot, gap)
  }
}

// The slot that passes fewer rows on the screen comes first, and then the one that's nearer in
// depth.
spec fn is_tried_before<Node: Key + Copy + Owned>(
  a: Slot,
  b: Slot,
  lifted: Lifted<Node>,
  command: Command,
) -> Bool {
  lower = tree.drawn_above(lifted.rest, Set(), a.at) - tree.drawn_above(lifted.rest, Set(), b.at)
  match command {
    :up => lower > 0 or (lower == 0 and a.depth > b.depth)
    :down => lower < 0 or (lower == 0 and a.depth > b.depth)
    :indent => a.depth < b.depth
    :outdent => a.depth > b.depth
  }
}
