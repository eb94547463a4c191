// Turns a drag through an indented outline into a parent and a position.
//
// A Node is whatever identifies one of your nodes, such as an id or a path.

pub module

import ./drag { Drag }
import ./keyboard
import ./lifted { Lifted }
import ./moves
import ./pointer
import ./selection { Root }
import ./tree

pub type Row<Node> = tree.Row<Node>
pub type InvalidRow<Node> = tree.InvalidRow<Node>

pub type Place<Node> = moves.Place<Node>
pub type Move<Node> = moves.Move<Node>
pub type Pixels = pointer.Pixels
pub type Length = pointer.Length
pub type Pointer = pointer.Pointer
pub type DragOptions = drag.DragOptions
pub type DropLine<Node> = drag.DropLine<Node>
pub type Command = keyboard.Command

pub type Disclosure = leaf | closed | open

// A row as it should be drawn. `is_dragged` is true of each dragged node and its descendants.
pub data VisibleRow<Node> { node: Node, depth: Size, disclosure: Disclosure, is_dragged: Bool }

pub type NodeError = unknown | hidden

NodeError is Shown {
  fn text(self) -> Text {
    match self {
      :unknown => "the node isn't in the outline"
      :hidden => "the node is inside a closed branch"
    }
  }
}

// `rows` has every row in reading order, including those in closed branches.
pub type Outline<Node: Key + Copy + Owned> {
  pub readonly rows: List<Row<Node>>,
  drag: Drag<Node>? = none,
}
  claim tree.is_tree(@rows) and tree.has_no_repeats(@rows)
  claim if @drag is some(drag) { drag.agrees_with(@rows) }

// Makes an outline from all of its rows, in reading order.
pub fn Outline.new(take rows: List<Row<Node>>) -> Outline<Node> fails InvalidRow<Node> {
  claim never panics
  claim terminates
  claim succeeds == (tree.is_tree(old rows) and tree.has_no_repeats(old rows))
  claim if succeeds { result.rows == old rows }
  claim if fails :repeated(node) { tree.is_repeated(old rows, node) }
  claim if fails :has_no_parent(node) { tree.is_too_deep(old rows, node) }

  tree.validate(rows)
  Outline { rows }
}

// Makes an outline by asking about each node in turn. A node that's reached twice, as in a cycle,
// is refused.
pub fn Outline.from_children(
  roots: [Node],
  children_of: fn(Node) -> List<Node>,
  is_expanded: fn(Node) -> Bool,
) -> Outline<Node> fails InvalidRow<Node> {
  claim never panics
  claim if succeeds {
    every root in roots { tree.has_node(result.rows, root) }
  }

  claim if succeeds {
    every row in result.rows {
      row.is_expanded == is_expanded(row.node)
        and every child in children_of(row.node) { tree.has_node(result.rows, child) }
    }
  }

  var rows = List<Row<Node>>(), seen = Set<Node>()
  var pending = roots.reversed().map(node => Row<Node> { node })
  while pending.pop() is some(row) {
    invariant every waiting in pending { waiting.depth <= rows.size }
    invariant every root in roots { tree.has_node(rows, root) or tree.has_node(pending, root) }
    invariant every done in rows {
      done.is_expanded == is_expanded(done.node) and every child in children_of(done.node) {
        tree.has_node(rows, child) or tree.has_node(pending, child)
      }
    }

    if not seen.add(row.node) { fail :repeated(row.node) }
    for child in reverse children_of(row.node) {
      pending.push(Row { node: child, depth: row.depth + 1 })
    }

    rows.push(Row { ..row, is_expanded: is_expanded(row.node) })
  }

  Outline.new(rows)
}

// Returns the rows to draw, from the top down. Hovering can change them during a drag.
pub fn Outline.visible_rows(self) -> List<VisibleRow<Node>> {
  claim never panics
  claim terminates
  claim result.size == tree.drawn_above(@rows, @opened(), @rows.size)
  claim every at in 0..@rows.size {
    if tree.is_visible(@rows, @opened(), at) {
      number = tree.drawn_above(@rows, @opened(), at)
      number < result.size and @is_drawn_as(at, result[number])
    }
  }

  opened = @opened()
  dragged: [Root<Node>] = if @drag is some(drag) { drag.lifted.roots } else { [] }
  tree.visible_indexes(@rows, opened).map(at => {
    row = @rows[at]
    disclosure: Disclosure = if not tree.has_children(@rows, at) {
      :leaf
    } else if tree.is_open(row, opened) {
      :open
    } else {
      :closed
    }

    is_dragged = selection.covers_by_search(dragged, at)
    proof selection.roots_select_themselves(@rows, dragged)
    proof selection.covers_what_is_carried(@rows, dragged, selection.nodes_of(dragged), at)
    VisibleRow { node: row.node, depth: row.depth, disclosure, is_dragged }
  })
}

// Opens or closes a branch. The branches inside it keep their own states. This cancels any drag,
// since its line would no longer be in the right place. It searches the rows, so to change many
// branches, pass changed rows to `Outline.new`.
pub fn Outline.set_expanded(edit self, node: Node, is_expanded: Bool) fails NodeError {
  claim never panics
  claim terminates
  claim if tree.has_node(old @rows, node) { succeeds } else { fails :unknown }
  claim if succeeds { @drag is none } else { identical(self, old self) }
  claim @rows.size == old @rows.size and every at, row in old @rows {
    @rows[at] == if row.node == node { Row { ..row, is_expanded } } else { row }
  }

  at = @index_of(node)
  @drag = none
  @rows[at].is_expanded = is_expanded
}

// Picks up a visible node, in place of any that's being dragged. `x` is where the pointer went
// down.
pub fn Outline.start_drag(edit self, node: Node, x: Pixels, options: DragOptions) fails NodeError {
  claim never panics
  claim terminates
  claim succeeds == (old self).can_move(node) and @rows == old @rows
  claim (fails :unknown) == not tree.has_node(old @rows, node)
  claim if succeeds {
    @has_begun_drag([node], node, x, options) and @dragged_roots() == [node] and @line() is none
  } else {
    identical(self, old self)
  }

  root = @visible_root_of(node)
  @drag = Drag.new(@rows, [root], root.start, x, options)
}

// Picks up a selection, as `start_drag` does one node. `held` is the node that the pointer went
// down on, which counts as selected. End this drag with `drop_selection` or `cancel_drag`.
pub fn Outline.start_selection_drag(
  edit self,
  nodes: [Node],
  held: Node,
  x: Pixels,
  options: DragOptions,
) fails NodeError {
  claim never panics
  claim terminates
  claim succeeds == ((old self).can_move_all(nodes + [held]) and (old self).can_move(held))
  claim (fails :unknown) == not tree.has_every_node(old @rows, nodes + [held])
  claim @rows == old @rows
  claim if succeeds {
    @has_begun_drag(nodes + [held], held, x, options)
  } else {
    identical(self, old self)
  }

  roots = @visible_roots_of(nodes + [held])
  @drag = Drag.new(@rows, roots, @visible_index_of(held), x, options)
}

// Follows the pointer, and returns the line to draw. That's none if nothing is being dragged, or no
// parent at the nearest gap accepts every root. `accepts` is given a parent, which is none for the
// top level, and a root: the dragged node, or one of a selection's that isn't inside another. `now`
// is the time since any fixed moment, such as an event's timestamp.
pub fn Outline.drag_to(
  edit self,
  pointer: Pointer,
  now: Duration,
  accepts: fn(Node?, Node) -> Bool,
) -> ignorable DropLine<Node>? {
  claim never panics except [drag.indent_of]
  claim terminates
  claim @rows == old @rows and result == @line()
  claim @continues(old self, now)
  claim if @drag is some(drag) {
    drag.pointer == pointer and drag.is_nearest_line(result, @rows, accepts)
  } else {
    result is none
  }

  if edit @drag is some(drag) { drag.point_at(@rows, pointer, now, accepts) }
  @line()
}

// Lets time pass while the pointer stays where it is, and returns the line as `drag_to` does.
pub fn Outline.tick(
  edit self,
  now: Duration,
  accepts: fn(Node?, Node) -> Bool,
) -> ignorable DropLine<Node>? {
  claim never panics except [drag.indent_of]
  claim terminates
  claim @rows == old @rows and result == @line()
  claim @continues(old self, now)
  claim if @drag is some(drag) {
    drag.pointer == (old @drag)?.pointer and drag.is_nearest_line(result, @rows, accepts)
  } else {
    result is none
  }

  if edit @drag is some(drag) { drag.tick(@rows, now, accepts) }
  @line()
}

// Returns when `tick` should be called, if a branch is waiting to open.
pub fn Outline.next_tick(self) -> Duration? {
  claim never panics
  claim result == if @drag is some(drag) { drag.next_tick() } else { none }

  (try @drag).next_tick()
}

// Returns the line that the last event returned.
pub fn Outline.line(self) -> DropLine<Node>? {
  claim never panics except [drag.indent_of]

  (try @drag).line()
}

// Returns the moves that `drop_selection` would make at that line. There are none if there's no
// line, or the roots are all there already.
pub fn Outline.line_moves(self) -> List<Move<Node>> {
  claim never panics
  claim terminates
  claim result.is_empty()
    == if @drag is some(drag) and drag.aim is some(aim) {
      every origin in drag.lifted.origins { origin.slot == aim.slot }
    } else {
      true
    }

  claim if @dragged_roots().size == 1 { result.size <= 1 and result.first() == @line()?.move }

  if @drag is some(drag) { drag.line_moves() } else { [] }
}

// Ends the drag, moves the node to the line, and returns the move for you to make in your own data.
// It takes no pointer, so that the node can't land anywhere but where the user saw the line.
// Nothing changes if there's no line, the node is there already, or that parent no longer accepts
// it. Nor does it if several roots are being dragged, since one move couldn't tell you about them
// all.
pub fn Outline.drop(edit self, accepts: fn(Node?, Node) -> Bool) -> Move<Node>? {
  claim never panics
  claim terminates
  claim if (old self).line() returns line {
    promised = line?.move
    result
      == if promised is some(move) and accepts(move.to.parent, move.node) { promised } else { none }
  }

  claim if result is some(move) {
    moves.is_sound(move, old @rows, @rows)
  } else {
    @rows == old @rows
  }

  claim if result is some(move) and (old self).line() returns some(line) {
    moves.lands_at_line([move.node], line.gap, old @rows, (old self).opened(), @rows)
      and every row in @rows {
        if row.node == move.node { row.depth == line.depth }
      }
  }

  claim @drag is none

  drag = try @drag.take()

  // Several roots won't move, so the rule isn't asked about them.
  if drag.lifted.roots.size > 1 { return none }
  aim = try drag.accepted_aim(accepts)
  move = try drag.lifted.lone_move_to(aim.slot)
  drag.lifted.land(aim.slot, edit @rows)
  proof drag.lands_at_line(aim, [move.node], old @rows, @rows)
  move
}

// Ends any drag as `drop` does, and returns the moves for you to make in order. Nothing moves if
// the line's parent now refuses any root.
pub fn Outline.drop_selection(edit self, accepts: fn(Node?, Node) -> Bool) -> List<Move<Node>> {
  spec roots = (old self).dragged_roots()
  spec promised = (old self).line_moves()

  claim never panics
  claim terminates
  claim @drag is none
  claim if promised.first() is some(first)
      and every root in roots { accepts(first.to.parent, root) } {
    result == promised
  } else {
    result.is_empty()
  }

  claim moves.moves_whole_or_not_at_all(result, roots, old @rows, @rows, accepts)
  claim if not result.is_empty() { (old self).showed_landing(roots, @rows) }
  claim if roots.size == 1 and result.first() is some(move) {
    moves.is_sound(move, old @rows, @rows)
  }

  drag = @drag.take() else return []
  aim = drag.accepted_aim(accepts) else return []
  made = drag.lifted.moves_to(aim.slot)
  if not made.is_empty() { drag.lifted.land(aim.slot, edit @rows) }
  proof selection.roots_select_themselves(old @rows, drag.lifted.roots)
  proof drag.lifted.moves_whole(aim.slot, roots, made, old @rows, @rows, accepts)
  prove if not made.is_empty() { (old self).showed_landing(roots, @rows) } by {
    drag.lands_at_line(aim, roots, old @rows, @rows)
  }

  made
}

// Ends the drag, and leaves the outline as it was before.
pub fn Outline.cancel_drag(edit self) {
  claim never panics
  claim @rows == old @rows and @drag is none

  @drag = none
}

// Moves a visible node by a keyboard command, and returns the move as `drop` does. It returns none
// if there's nowhere to go. Either way, it cancels any drag.
pub fn Outline.run(
  edit self,
  command: Command,
  node: Node,
  accepts: fn(Node?, Node) -> Bool,
) -> Move<Node>? fails NodeError {
  claim never panics
  claim terminates
  claim succeeds == (old self).can_move(node)
  claim (fails :unknown) == not tree.has_node(old @rows, node)
  claim if succeeds and result is some(move) {
    move.node == node and accepts(move.to.parent, node) and moves.is_sound(move, old @rows, @rows)
  } else {
    @rows == old @rows
  }

  claim if succeeds { @drag is none } else { identical(self, old self) }
  claim if succeeds and (old self).preview(command, node, accepts) returns offered {
    result == offered
  }

  root = @visible_root_of(node)
  @drag = none
  lifted = try keyboard.lift(@rows, [root], command)
  slot = try keyboard.slot_for(lifted, command, accepts)
  move = try lifted.lone_move_to(slot)
  lifted.land(slot, edit @rows)
  move
}

// Returns the move that `run` would make, without making it, such as to gray out a menu item.
pub fn Outline.preview(
  self,
  command: Command,
  node: Node,
  accepts: fn(Node?, Node) -> Bool,
) -> Move<Node>? fails NodeError {
  claim never panics
  claim terminates
  claim succeeds == @can_move(node)
  claim (fails :unknown) == not tree.has_node(@rows, node)
  claim if succeeds {
    keyboard.is_command_move(result, command, node, @rows, accepts)
  }

  lifted = try keyboard.lift(@rows, [@visible_root_of(node)], command)
  slot = try keyboard.slot_for(lifted, command, accepts)
  lifted.lone_move_to(slot)
}

// Moves a selection by a keyboard command, as if it were one node that stood where its first root
// is, or its last for `:down`. It returns the moves for you to make in order, and there are none if
// there's nowhere to go. Either way, it cancels any drag.
pub fn Outline.run_selection(
  edit self,
  command: Command,
  nodes: [Node],
  accepts: fn(Node?, Node) -> Bool,
) -> List<Move<Node>> fails NodeError {
  claim never panics
  claim terminates
  claim succeeds == (old self).can_move_all(nodes)
  claim (fails :unknown) == not tree.has_every_node(old @rows, nodes)
  claim if succeeds {
    moves.moves_whole_or_not_at_all(result, nodes, old @rows, @rows, accepts)
  }

  claim if succeeds and not result.is_empty() {
    keyboard.lands_at_first_choice(command, nodes, old @rows, @rows, accepts)
  }

  claim if succeeds { @drag is none } else { identical(self, old self) }
  claim if succeeds and (old self).preview_selection(command, nodes, accepts) returns offered {
    result == offered
  }

  roots = @visible_roots_of(nodes)
  @drag = none
  lifted = keyboard.lift(@rows, roots, command) else return []
  slot = keyboard.slot_for(lifted, command, accepts) else return []
  made = lifted.moves_to(slot)
  if not made.is_empty() { lifted.land(slot, edit @rows) }
  proof lifted.moves_whole(slot, nodes, made, old @rows, @rows, accepts)
  made
}

// Returns the moves that `run_selection` would make, without making them.
pub fn Outline.preview_selection(
  self,
  command: Command,
  nodes: [Node],
  accepts: fn(Node?, Node) -> Bool,
) -> List<Move<Node>> fails NodeError {
  claim never panics
  claim terminates
  claim succeeds == @can_move_all(nodes)
  claim (fails :unknown) == not tree.has_every_node(@rows, nodes)
  claim if succeeds {
    keyboard.are_command_moves(result, command, nodes, @rows, accepts)
  }

  lifted = keyboard.lift(@rows, @visible_roots_of(nodes), command) else return []
  slot = keyboard.slot_for(lifted, command, accepts) else return []
  lifted.moves_to(slot)
}

// Moves a selection straight to a parent, which is none for the top level and needn't be visible.
// `position` counts the children that stay behind. Without one, or past the end, the roots go last.
// It returns the moves for you to make in order. There are none if the roots are there already, or
// the parent refuses one of them or is in one of their subtrees. Either way, it cancels any drag.
pub fn Outline.move_selection(
  edit self,
  nodes: [Node],
  parent: Node?,
  accepts: fn(Node?, Node) -> Bool,
  position: Size? = none,
) -> List<Move<Node>> fails NodeError {
  claim never panics
  claim terminates
  claim succeeds == ((old self).is_known_parent(parent) and (old self).can_move_all(nodes))
  claim (fails :unknown)
    == not ((old self).is_known_parent(parent) and tree.has_every_node(old @rows, nodes))
  claim if succeeds {
    moves.moves_whole_or_not_at_all(result, nodes, old @rows, @rows, accepts)
      and every move in result { move.to.parent == parent }
  }

  claim if succeeds {
    if moves.may_receive(parent, nodes, old @rows, accepts) {
      moves.lands_at_place(nodes, parent, position, old @rows, @rows)
    } else {
      result.is_empty()
    }
  }

  claim if succeeds and nodes.size == 1 and result.first() is some(move) {
    moves.is_sound(move, old @rows, @rows)
  }

  claim if succeeds { @drag is none } else { identical(self, old self) }
  claim if succeeds
      and (old self).preview_move_selection(nodes, parent, accepts, position) returns offered {
    result == offered
  }

  chosen = @lift_toward(nodes, parent)
  @drag = none
  lifted = chosen else return []
  proof lifted.may_receive(parent, nodes, @rows, accepts)
  slot = lifted.named_slot(parent, position, accepts) else return []
  made = lifted.moves_to(slot)
  if not made.is_empty() { lifted.land(slot, edit @rows) }
  proof lifted.moves_whole(slot, nodes, made, old @rows, @rows, accepts)
  proof lifted.lands_at_place(slot, nodes, parent, position, old @rows, @rows)
  made
}

// Returns the moves that `move_selection` would make, without making them.
pub fn Outline.preview_move_selection(
  self,
  nodes: [Node],
  parent: Node?,
  accepts: fn(Node?, Node) -> Bool,
  position: Size? = none,
) -> List<Move<Node>> fails NodeError {
  claim never panics
  claim terminates
  claim succeeds == (@is_known_parent(parent) and @can_move_all(nodes))
  claim (fails :unknown) == not (@is_known_parent(parent) and tree.has_every_node(@rows, nodes))

  lifted = @lift_toward(nodes, parent) else return []
  slot = lifted.named_slot(parent, position, accepts) else return []
  lifted.moves_to(slot)
}

// Lifts a selection that's to go to this parent. It returns none if the selection is empty.
fn Outline.lift_toward(self, nodes: [Node], parent: Node?) -> Lifted<Node>? fails NodeError {
  claim succeeds == (@is_known_parent(parent) and @can_move_all(nodes))
  claim (fails :unknown) == not (@is_known_parent(parent) and tree.has_every_node(@rows, nodes))
  claim if succeeds { (result is none) == nodes.is_empty() }
  claim if succeeds and result is some(lifted) {
    lifted.came_from(@rows)
      and selection.are_roots_of(lifted.roots, nodes, @rows)
      and if nodes.size == 1 { lifted.roots.size == 1 }
  }

  // An unknown parent is reported before a hidden root.
  if parent is some(node) { _ = @index_of(node) }
  roots = @visible_roots_of(nodes)
  prove if roots.size > 1 { roots[0].node != roots[1].node }
  if roots.is_empty() { none } else { Lifted.new(@rows, roots, 0) }
}

// Returns the branches that hovering is holding open.
fn Outline.opened(self) -> Set<Node> {
  // The claims about what's on the screen call this too, so they wouldn't notice a slip here.
  claim every node: Node {
    result.has(node) == (@drag is some(drag) and drag.opened.has(node))
  }

  if @drag is some(drag) { drag.opened } else { Set() }
}

fn Outline.index_of(self, node: Node) -> Size fails NodeError {
  @rows.find_where(row => row.node == node) else fail :unknown
}

fn Outline.visible_index_of(self, node: Node) -> Size fails NodeError {
  claim succeeds == @can_move(node)
  claim (fails :unknown) == not tree.has_node(@rows, node)
  claim if succeeds {
    tree.is_visible(@rows, Set(), result) and @rows[result].node == node
  }

  at = @index_of(node)
  if not tree.are_visible(@rows, [at]) { fail :hidden }
  at
}

// This is `visible_roots_of` for one node. It's here for speed, since it stops at the node's row,
// and the other looks every row up in a Set.
fn Outline.visible_root_of(self, node: Node) -> Root<Node> fails NodeError {
  selection.root_at(@rows, @visible_index_of(node))
}

fn Outline.visible_roots_of(self, nodes: [Node]) -> List<Root<Node>> fails NodeError {
  claim succeeds == @can_move_all(nodes)
  claim (fails :unknown) == not tree.has_every_node(@rows, nodes)
  claim if succeeds {
    selection.are_roots_of(result, nodes, @rows)
      and every root in result { tree.is_visible(@rows, Set(), root.start) }
  }

  roots = selection.find_roots(@rows, nodes) else fail :unknown
  proof selection.finds_every_root(@rows, roots, nodes)
  if not tree.are_visible(@rows, roots.map(root => root.start)) { fail :hidden }
  roots
}

// The node is visible, and would be even if hovering had opened nothing.
spec fn Outline.can_move(self, node: Node) -> Bool {
  any at in 0..@rows.size { @rows[at].node == node and tree.is_visible(@rows, Set(), at) }
}

// Every node is in the outline, and those that aren't inside another of them could each be moved.
spec fn Outline.can_move_all(self, nodes: [Node]) -> Bool {
  tree.has_every_node(@rows, nodes) and every at in 0..@rows.size {
    if moves.is_root(@rows, at, nodes) { tree.is_visible(@rows, Set(), at) }
  }
}

// The parent is the top level, or a node in the outline.
spec fn Outline.is_known_parent(self, parent: Node?) -> Bool {
  if parent is some(node) { tree.has_node(@rows, node) }
}

spec fn Outline.dragged_roots(self) -> [Node] {
  if @drag is some(drag) { selection.nodes_of(drag.lifted.roots) } else { [] }
}

// In `after`, the roots are where the line showed them.
spec fn Outline.showed_landing(self, roots: [Node], after: [Row<Node>]) -> Bool {
  @drag is some(drag)
    and drag.aim is some(aim)
    and moves.lands_at_line(roots, aim.gap, @rows, drag.opened, after)
    and every row in after {
      if roots.has(row.node) { row.depth == aim.slot.depth }
    }
}

// These nodes have just been picked up, and nothing is left of any earlier drag.
spec fn Outline.has_begun_drag(
  self,
  nodes: [Node],
  held: Node,
  x: Pixels,
  options: DragOptions,
) -> Bool {
  @drag is some(drag)
    and selection.are_roots_of(drag.lifted.roots, nodes, @rows)
    and @rows.get(drag.held)?.node == some(held)
    and drag.start_x == x
    and drag.options == options
    and drag.opened.is_empty()
    and drag.pointer is none
    and drag.aim is none
    and drag.next_tick() is none
}

spec fn Outline.is_drawn_as(self, at: Int, drawn: VisibleRow<Node>) -> Bool {
  0 <= at < @rows.size
    and drawn.node == @rows[at].node
    and drawn.depth == @rows[at].depth
    and drawn.is_dragged == moves.is_carried(@rows, at, @dragged_roots())
    and match drawn.disclosure {
      :leaf => not tree.is_ancestor(@rows, at, at + 1)
      :open =>
        tree.is_ancestor(@rows, at, at + 1) and (@rows[at].is_expanded or @opened().has(drawn.node))
      :closed => tree.is_ancestor(@rows, at, at + 1)
        and not (@rows[at].is_expanded or @opened().has(drawn.node))
    }
}

// No drag has begun or ended, and only hovering has changed what's on the screen.
spec fn Outline.continues(self, earlier: Outline<Node>, now: Duration) -> Bool {
  before = earlier.drag else return @drag is none
  @drag is some(drag) and drag.continues(before) and drag.has_hovered(before, @rows, now)
}
