// Some nodes and their subtrees, lifted out of an outline so that they can be put down together
// somewhere else. Places are only looked for among the rows that stay behind, so none is inside one
// of the subtrees. This file lifts them, and each later step has a part in lifted/.
//
// That a slot fits is claimed apart from anything about `accepts`, in those parts and in
// keyboard.stet. An importer's release may have to prove the first again, for a rule that no claim
// can speak of.

part lifted/slots, lifted/asking, lifted/reporting, lifted/landing
part proofs/lifted, proofs/landing, proofs/named_place

import ./moves { Move, Place }
import ./pointer { Length }
import ./selection { Root }
import ./tree { Gap, Row }

// A place for the roots, in terms of the rows that stay behind. They go in just before `at`.
pub data Slot { at: Size, depth: Size, parent: Size? }

// A row that's inserted here has a parent, or is at the top level, and adopts none of the rows
// below it.
pub spec fn has_room<Node>(rows: [Row<Node>], at: Int, depth: Int) -> Bool {
  0 <= at <= rows.size
    and depth <= tree.deepest_at(rows, at)
    and (at == rows.size or rows[at].depth <= depth)
}

pub spec fn is_slot<Node>(rows: [Row<Node>], slot: Slot) -> Bool {
  has_room(rows, slot.at, slot.depth) and tree.is_parent(rows, slot.parent, slot.at, slot.depth)
}

// Where a root came from. `position` counts only the siblings that stay behind.
pub data Origin { slot: Slot, position: Size }

pub spec fn is_origin<Node>(rows: [Row<Node>], origin: Origin) -> Bool {
  Origin { slot, position } = origin
  has_room(rows, slot.at, slot.depth)
    and is_next_place(rows, slot.at, slot.depth, slot.parent, position)
}

// A row with this depth that's inserted at `at` has this parent, and this many siblings before it.
pub spec fn is_next_place<Node>(
  rows: [Row<Node>],
  at: Int,
  depth: Int,
  parent: Size?,
  position: Int,
) -> Bool {
  first_child = if parent is some(index) { index + 1 } else { 0 }
  0 <= at <= rows.size
    and tree.is_parent(rows, parent, at, depth)
    and position == tree.count_at_depth(rows[first_child..at], depth)
}

pub spec fn is_origin_of<Node>(root: Root<Node>, origin: Origin, roots: [Root<Node>]) -> Bool {
  origin.slot.at == selection.staying_above(roots, root.start) and origin.slot.depth == root.depth
}

// `rest` has the rows that stay behind, and each root has an origin among them. The roots count as
// one node that stands at `home`, which is where one of them came from.
pub type Lifted<Node: Key + Copy + Owned> {
  pub readonly roots: List<Root<Node>>,
  pub readonly origins: List<Origin>,
  pub readonly home: Slot,
  pub readonly rest: List<Row<Node>>,
  pub readonly parents: List<Size?>,
}
  claim @roots.size > 0 and @origins.size == @roots.size and selection.are_in_order(@roots)
  claim every number, root in @roots { is_origin_of(root, @origins[number], @roots) }
  claim tree.is_tree(@rest) and is_slot(@rest, @home)
  claim every origin in @origins { is_origin(@rest, origin) }
  claim @parents.size == @rest.size
  claim every at in 0..@rest.size { tree.is_parent(@rest, @parents[at], at, @rest[at].depth) }

// The roots stand where the one numbered `lead` is.
internal fn Lifted.new(
  rows: [Row<Node>],
  take roots: List<Root<Node>>,
  lead: Size,
) -> Lifted<Node> {
  require lead < roots.size
  proved require tree.is_tree(rows) and selection.are_roots_in(rows, roots)

  claim result.roots == old roots and result.came_from(rows)
  claim result.home == result.origins[lead].slot
  claim if tree.is_visible(rows, Set(), result.roots[lead].start) { result.was_visible() }

  rest = selection.staying_rows(rows, roots)
  proof selection.rest_is_a_tree(rest, rows, roots)
  proof every_root_has_room(rest, rows, roots)
  origins = find_origins(rest, roots)
  home = origins[lead].slot
  proof selection.shows_alike(rest, rows, roots, Set(), roots[lead].start)
  parents = tree.parent_indexes(rest)
  Lifted { roots, origins, home, rest, parents }
}

pub spec fn Lifted.came_from(self, rows: [Row<Node>]) -> Bool {
  selection.are_roots_in(rows, @roots)
    and selection.are_staying_rows(@rest, rows, @roots)
    and any origin in @origins { origin.slot == @home }
}

// Every branch that's around `home` is open.
pub spec fn Lifted.was_visible(self) -> Bool {
  every outer in 0..@home.at {
    if tree.encloses(@rest, outer, @home.at, @home.depth) { @rest[outer].is_expanded }
  }
}

// This takes one pass over the rows, where counting each root's siblings could take one for each.
fn find_origins<Node>(rest: [Row<Node>], roots: [Root<Node>]) -> List<Origin> {
  proved require tree.is_tree(rest) and selection.are_in_order(roots)
  proved require every root in roots {
    has_room(rest, selection.staying_above(roots, root.start), root.depth)
  }

  claim result.size == roots.size and every origin in result { is_origin(rest, origin) }
  claim every number, root in roots { is_origin_of(root, result[number], roots) }

  // For each depth, `next` has the parent and the position of a row that's inserted at `at`.
  var next: List<Place<Size>> = [Place { parent: none, position: 0 }], at: Size = 0
  var origins = List<Origin>(), lifted_rows: Size = 0
  for number, root in roots {
    invariant are_next_places(next, rest, at)
    invariant if number == 0 {
      at == 0 and lifted_rows == 0
    } else {
      at == selection.staying_above(roots, roots[number - 1].start)
        and lifted_rows == roots[number - 1].end - at
    }

    proof selection.counts_between_roots(roots, number, root.start)
    while at < root.start - lifted_rows {
      invariant at <= root.start - lifted_rows and are_next_places(next, rest, at)

      spec earlier = next
      depth = rest[at].depth
      next.truncate(depth + 1)
      next[depth].position += 1
      next.push(Place { parent: at, position: 0 })
      proof passes_a_row(earlier, next, rest, at)
      at += 1
    }

    Place { parent, position } = next[root.depth]
    origins.push(Origin { slot: Slot { at, depth: root.depth, parent }, position })
    lifted_rows += root.end - root.start
  }

  origins
}

// Returns how many of the rows above this index of the whole outline stay behind.
pub fn Lifted.staying_above(self, at: Size) -> Size {
  claim result == selection.staying_above(@roots, at)

  begun = @roots.partition_point(root => root.start < at)
  proof selection.counts_between_roots(@roots, begun, at)
  if begun == 0 {
    at
  } else {
    @origins[begun - 1].slot.at + max(at - @roots[begun - 1].end, 0)
  }
}

// Returns the depth of the root that is or contains this lifted row.
internal fn Lifted.root_depth(self, at: Size) -> Size {
  proved require selection.covers(@roots, at)

  claim every root in @roots {
    if root.start <= at < root.end { result == root.depth }
  }

  @roots[selection.root_around(@roots, at)].depth
}

pub spec fn Lifted.fits(self, slot: Slot) -> Bool { is_slot(@rest, slot) }

fn Lifted.node_at(self, index: Size?) -> Node? { @rest[try index].node }

pub spec fn Lifted.is_parent_of(self, slot: Slot, parent: Node?) -> Bool {
  match slot.parent {
    some(index) => index < @rest.size and parent == some(@rest[index].node)
    none => parent is none
  }
}
