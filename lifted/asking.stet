// Asks the caller's rule whether a parent accepts every root.
//
// The two `is_accepted_by` functions are specs, which only differ in how they're given the parent.
// The two `ask` functions are the code, and only differ in which root they ask about first. Claims
// name a spec and not the code, which has no answer if the rule would panic on a root that was
// never asked about.

part of lifted

// The parent, which is given by its index among the rows that stay behind, accepts every root.
pub spec fn Lifted.is_accepted_by_row(
  self,
  parent: Size?,
  accepts: fn(Node?, Node) -> Bool,
) -> Bool {
  match parent {
    some(index) => index < @rest.size
      and every root in @roots { accepts(some(@rest[index].node), root.node) }
    none => every root in @roots { accepts(none, root.node) }
  }
}

// The parent, which is given by its node, stays behind and accepts every root.
pub spec fn Lifted.is_accepted_by_node(
  self,
  parent: Node?,
  accepts: fn(Node?, Node) -> Bool,
) -> Bool {
  (if parent is some(node) { tree.has_node(@rest, node) })
    and every root in @roots { accepts(parent, root.node) }
}

// Says whether the parent accepts every root, for a call that tries only one parent.
pub fn Lifted.ask_in_reading_order(self, parent: Size?, accepts: fn(Node?, Node) -> Bool) -> Bool {
  claim result == @is_accepted_by_row(parent, accepts)

  node = @node_at(parent)
  @roots.all(root => accepts(node, root.node))
}

// Says the same for a search that tries many parents. A root that's refused moves to the front of
// `order`, so that all the others aren't asked about before it each time.
internal fn Lifted.ask_refused_first(
  self,
  parent: Size?,
  edit order: List<Size>,
  accepts: fn(Node?, Node) -> Bool,
) -> Bool {
  proved require @is_asking_order(order)

  claim @is_asking_order(order)
  claim result == @is_accepted_by_row(parent, accepts)

  node = @node_at(parent)
  refused = order.find_where(number => not accepts(node, @roots[number].node)) else return true
  order[..=refused].rotate_right(1)
  prove every i in 0..order.size {
    (old order)[i] == order[if i < refused { i + 1 } else if i == refused { 0 } else { i }]
  }

  false
}

// Returns the numbers of the roots, for a search to pass to `ask_refused_first`.
pub fn Lifted.asking_order(self) -> List<Size> {
  claim @is_asking_order(result)

  List.filled_by(@roots.size, number => number)
}

pub spec fn Lifted.is_asking_order(self, order: [Size]) -> Bool {
  (every number in order { number < @roots.size })
    and every number in 0..@roots.size { order.has(number) }
}

// Returns the first of these slots whose parent accepts every root.
fn Lifted.first_permitted(
  self,
  slots: [Slot],
  edit order: List<Size>,
  accepts: fn(Node?, Node) -> Bool,
) -> Slot? {
  proved require @is_asking_order(order) and every slot in slots { @fits(slot) }

  claim @is_asking_order(order) and if result is some(slot) { slots.has(slot) }
  claim @is_first_permitted(result, slots, accepts)

  for number, slot in slots {
    invariant @is_asking_order(order)

    // Each slot that's been passed refuses some root.
    invariant every earlier in 0..number { not @is_accepted_by_row(slots[earlier].parent, accepts) }

    if @ask_refused_first(slot.parent, edit order, accepts) { return slot }
  }

  none
}

pub spec fn Lifted.is_first_permitted(
  self,
  choice: Slot?,
  slots: [Slot],
  accepts: fn(Node?, Node) -> Bool,
) -> Bool {
  chosen = choice else return every slot in slots { not @is_accepted_by_row(slot.parent, accepts) }
  @is_accepted_by_row(chosen.parent, accepts) and any number in 0..slots.size {
    slots[number] == chosen
      and every earlier in 0..number { not @is_accepted_by_row(slots[earlier].parent, accepts) }
  }
}
