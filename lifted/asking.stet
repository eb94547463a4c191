// Asks the caller's rule whether a parent accepts every root.

part of lifted

// The parent accepts every root. Claims say this and not `is_accepted_by`, which has no answer if
// the rule would panic on a root that the code never asked about.
pub spec fn Lifted.may_enter(self, parent: Size?, accepts: fn(Node?, Node) -> Bool) -> Bool {
  match parent {
    some(index) => index < @rest.size
      and every root in @roots { accepts(some(@rest[index].node), root.node) }
    none => every root in @roots { accepts(none, root.node) }
  }
}

// The parent stays behind, and accepts every root.
pub spec fn Lifted.is_open_to(self, parent: Node?, accepts: fn(Node?, Node) -> Bool) -> Bool {
  (if parent is some(node) { tree.has_node(@rest, node) })
    and every root in @roots { accepts(parent, root.node) }
}

// Says whether the parent accepts every root.
pub fn Lifted.is_accepted_by(self, parent: Size?, accepts: fn(Node?, Node) -> Bool) -> Bool {
  claim result == @may_enter(parent, accepts)

  node = @node_at(parent)
  @roots.all(root => accepts(node, root.node))
}

// This is `is_accepted_by` for a search that tries many parents. A root that's refused moves to the
// front of `order`, so that all the others aren't asked about before it each time.
internal fn Lifted.admits(
  self,
  parent: Size?,
  edit order: List<Size>,
  accepts: fn(Node?, Node) -> Bool,
) -> Bool {
  proved require @is_asking_order(order)

  claim @is_asking_order(order)
  claim result == @may_enter(parent, accepts)

  node = @node_at(parent)
  refused = order.find_where(number => not accepts(node, @roots[number].node)) else return true
  order[..=refused].rotate_right(1)
  prove every i in 0..order.size {
    (old order)[i] == order[if i < refused { i + 1 } else if i == refused { 0 } else { i }]
  }

  false
}

// Returns the numbers of the roots, for a search to pass to `admits`.
pub fn Lifted.asking_order(self) -> List<Size> {
  claim @is_asking_order(result)

  List.filled_by(@roots.size, number => number)
}

pub spec fn Lifted.is_asking_order(self, order: [Size]) -> Bool {
  (every number in order { number < @roots.size })
    and every number in 0..@roots.size { order.has(number) }
}

// Returns the first of these slots whose parent accepts every root.
fn Lifted.first_permitted(
  self,
  slots: [Slot],
  edit order: List<Size>,
  accepts: fn(Node?, Node) -> Bool,
) -> Slot? {
  proved require @is_asking_order(order) and every slot in slots { @fits(slot) }

  claim @is_asking_order(order) and if result is some(slot) { slots.has(slot) }
  claim @is_first_permitted(result, slots, accepts)

  for number, slot in slots {
    invariant @is_asking_order(order)

    // Each slot that's been passed refuses some root.
    invariant every earlier in 0..number { not @may_enter(slots[earlier].parent, accepts) }

    if @admits(slot.parent, edit order, accepts) { return slot }
  }

  none
}

pub spec fn Lifted.is_first_permitted(
  self,
  choice: Slot?,
  slots: [Slot],
  accepts: fn(Node?, Node) -> Bool,
) -> Bool {
  chosen = choice else return every slot in slots { not @may_enter(slot.parent, accepts) }
  @may_enter(chosen.parent, accepts) and any number in 0..slots.size {
    slots[number] == chosen
      and every earlier in 0..number { not @may_enter(slots[earlier].parent, accepts) }
  }
}
