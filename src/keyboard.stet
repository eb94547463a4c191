// Keyboard commands. Each picks one of the slots that a drag offers, under the same rule about
// which parents accept the node.

import ./lifted { Lifted, Slot }
import ./tree { Gap }

// `up` and `down` go to the next gap where the node needn't go deeper, and keep as much of its
// depth as they can. That's past a sibling if there's one, and otherwise into a neighboring branch
// or out of this one.
//
// `indent` makes it the last child of the sibling above, or if that refuses, of that sibling's last
// child, and so on. `outdent` puts it just after its parent, or the nearest ancestor that it may
// follow.
pub type Command = up | down | indent | outdent

// Returns none if the command has nowhere to go. The lifted node has to have been visible.
pub fn slot_for<Node: Key + Copy + Owned>(
  lifted: Lifted<Node>,
  command: Command,
  accepts: fn(Node?, Node) -> Bool,
) -> Slot? {
  claim if result is some(slot) { lifted.fits(slot) and lifted.may_enter(slot.parent, accepts) }

  match command {
    :up | :down => {
      gaps = tree.visible_gaps(lifted.rest, Set())
      home = lifted.home_gap(gaps)
      ahead = if command is :up { gaps[..home].reversed() } else { gaps[home + 1..].list() }
      first_no_deeper(lifted, ahead, accepts)
    }
    :indent => indented(lifted, accepts)
    :outdent => outdented(lifted, accepts)
  }
}

fn first_no_deeper<Node: Key + Copy + Owned>(
  lifted: Lifted<Node>,
  gaps: [Gap],
  accepts: fn(Node?, Node) -> Bool,
) -> Slot? {
  for gap in gaps {
    for slot in lifted.slots_in(gap) {
      if slot.depth <= lifted.depth() and lifted.may_enter(slot.parent, accepts) { return slot }
    }
  }

  none
}

// This looks at the node's gap as if the branches above it were open, so that indenting never
// changes the reading order.
fn indented<Node: Key + Copy + Owned>(
  lifted: Lifted<Node>,
  accepts: fn(Node?, Node) -> Bool,
) -> Slot? {
  slots = lifted.slots_in(Gap { start: lifted.origin, end: lifted.origin })
  slots.last_where(slot => slot.depth > lifted.depth() and lifted.may_enter(slot.parent, accepts))
}

fn outdented<Node: Key + Copy + Owned>(
  lifted: Lifted<Node>,
  accepts: fn(Node?, Node) -> Bool,
) -> Slot? {
  var ancestor = lifted.home().parent
  while ancestor is some(at) {
    ancestor = lifted.parents[at]
    if lifted.may_enter(ancestor, accepts) {
      return lifted.slot(tree.branch_end(lifted.rest, at), lifted.rest[at].depth)
    }
  }

  none
}
