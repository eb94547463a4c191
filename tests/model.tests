// A slow, plain outline to compare the package with. It keeps a list of children for each parent,
// as a caller would, and finds what a gap means by trying every move and looking at the picture.
import outline { Command, Disclosure, Move, Outline, Place, Row, VisibleRow }

pub data Model { children: Map<Int?, List<Int>>, expanded: Set<Int> }

// Node n has the nth depth, or as near to it as the row above allows.
pub fn Model.new(shape: [(Int, Bool)]) -> Model {
  var model = Model { children: Map(), expanded: Set() }, path = List<Int>()
  model.children[none] = []
  for node, (depth, is_expanded) in shape {
    path.truncate(depth)
    model.children[node] = []
    model.children.get_or_insert(path.last(), []).push(node)
    if is_expanded { model.expanded.add(node) }
    path.push(node)
  }

  model
}

pub fn Model.children_of(self, parent: Int?) -> List<Int> {
  @children.get(parent) else panic("every node has a list")
}

pub fn Model.outline(self) -> Outline<Int> {
  Outline.from_children(@children_of(none), node => @children_of(node), node => @expanded.has(node))
}

pub fn Model.place_of(self, node: Int) -> Place<Int> {
  for parent, children in @children {
    if children.find(node) is some(position) { return Place { parent, position } }
  }

  panic("node {node} was lost")
}

// Returns the node and its ancestors.
pub fn Model.lineage(self, node: Int?) -> List<Int> {
  var lineage = List<Int>(), next = node
  while next is some(current) {
    lineage.push(current)
    next = @place_of(current).parent
  }

  lineage
}

pub fn Model.with_open(self, nodes: [Int]) -> Model {
  Model { ..self, expanded: @expanded.union(Set.of(nodes)) }
}

pub fn Model.visible(self, parent: Int? = none, depth: Size = 0) -> List<Row<Int>> {
  @children_of(parent).flat_map(node => {
    is_expanded = @expanded.has(node)
    inside: List<Row<Int>> = if is_expanded { @visible(node, depth + 1) } else { [] }
    [Row { node, depth, is_expanded }].list() + inside
  })
}

pub fn Model.shows(self, nodes: [Int]) -> Bool {
  nodes.all(node => @visible().any(row => row.node == node))
}

pub fn Model.disclosure(self, node: Int) -> Disclosure {
  if @children_of(node).is_empty() { :leaf } else if @expanded.has(node) { :open } else { :closed }
}

pub fn Model.picture(self, dragged: [Int]) -> List<VisibleRow<Int>> {
  @visible().map(row => VisibleRow {
    node: row.node,
    depth: row.depth,
    disclosure: @disclosure(row.node),
    is_dragged: @root_of(row.node, dragged) is not none,
  })
}

pub fn Model.after(self, move: Move<Int>) -> Model {
  var model = @with_open(@lineage(move.to.parent))
  model.children.get_or_insert(move.from.parent, []).remove(move.from.position)
  model.children.get_or_insert(move.to.parent, []).insert(move.to.position, move.node)
  model
}

// Returns every move that's allowed, including the one that goes nowhere.
pub fn Model.moves(self, node: Int, accepts: fn(Int?, Int) -> Bool) -> List<Move<Int>> {
  var moves = List<Move<Int>>()
  for parent, children in @children {
    if @lineage(parent).has(node) or not accepts(parent, node) { continue }
    for position in 0..=children.count(child => child != node) {
      moves.push(Move { node, from: @place_of(node), to: Place { parent, position } })
    }
  }

  moves
}

// Returns the nodes that are drawn above this gap, apart from the dragged ones.
pub fn Model.above_gap(self, gap: Int, dragged: [Int]) -> List<Int> {
  @visible()[..gap].map(row => row.node).filter(node => @root_of(node, dragged) is none)
}

pub fn Model.row_of(self, node: Int) -> Size {
  @visible().find_where(row => row.node == node) else panic("node {node} is hidden")
}

// Returns the gap that's nearest the center of this pixel. If there are two, the row between them
// means the upper if it's above the dragged one, and otherwise the lower.
pub fn Model.gap_at(self, y: Int, row_height: Int, dragged: Int) -> Int {
  distances = List.filled_by(@visible().size + 1, gap => (2 * gap * row_height - 2 * y - 1).abs())
  upper = distances.find_min_by(distance => distance) else panic("there's always a gap")
  is_tie = distances.get(upper + 1) == distances[upper]
  if is_tie and upper >= @row_of(dragged) { upper + 1 } else { upper }
}

// Returns the closed branch that this pixel is in the middle half of, unless it's being dragged.
pub fn Model.closed_branch_at(self, y: Int, row_height: Int, dragged: [Int]) -> Int? {
  is_in_middle = y >= 0 and row_height <= 4 * (y % row_height) + 2 < 3 * row_height
  if not is_in_middle { return none }
  node = try @visible().get(y / row_height)?.node
  if @disclosure(node) is :closed and @root_of(node, dragged) is none { node } else { none }
}

pub fn Model.depth_of(self, place: Place<Int>) -> Size { @lineage(place.parent).size }

// Returns the nodes that would be drawn above the moving one, once it had moved.
fn Model.above_after(self, move: Move<Int>) -> List<Int> {
  moved = @after(move)
  moved.above_gap(moved.row_of(move.node), [move.node])
}

// Returns the moves that the screen offers, which are those that show no hidden row above the node.
pub fn Model.moves_on_screen(self, node: Int) -> List<Move<Int>> {
  shown = @visible().map(row => row.node)
  @moves(node, (_, _) => true).filter(move => @above_after(move).all(above => shown.has(above)))
}

// Returns the move that would have the node drawn in this gap, as near as it can be to `indent`.
pub fn Model.aim(
  self,
  node: Int,
  gap: Int,
  indent: Int,
  indent_width: Int,
  accepts: fn(Int?, Int) -> Bool,
) -> Move<Int>? {
  in_gap = @moves(node, accepts).filter(move => @above_after(move) == @above_gap(gap, [node]))
  in_gap.min_by(move => ((@depth_of(move.to) * indent_width - indent).abs(), @depth_of(move.to)))
}

// Returns the moves that a command tries, in order. It makes the first whose parent accepts.
pub fn Model.choices(self, command: Command, node: Int) -> List<Move<Int>> {
  from = @place_of(node)
  match command {
    :up => @moves_no_deeper(node, -1)
    :down => @moves_no_deeper(node, 1)
    :indent => {
      var moves = List<Move<Int>>(), next = @children_of(from.parent).get(from.position - 1)
      while next is some(parent) {
        moves.push(Move { node, from, to: Place { parent, position: @children_of(parent).size } })
        next = @children_of(parent).last()
      }

      moves
    }
    :outdent => @lineage(from.parent).map(ancestor => {
      place = @place_of(ancestor)
      Move { node, from, to: Place { ..place, position: place.position + 1 } }
    })
  }
}

// Returns the moves that pass some of the rows on the screen in this direction, and go no deeper.
// Those that pass the fewest come first, and among them the deepest.
fn Model.moves_no_deeper(self, node: Int, direction: Int) -> List<Move<Int>> {
  @moves_on_screen(node)
    .filter(move => @depth_of(move.to) <= @depth_of(move.from))
    .map(move => (move, direction * (@above_after(move).size - @row_of(node))))
    .filter(((_, passed)) => passed > 0)
    .sorted_by(((move, passed)) => (passed, -@depth_of(move.to)))
    .map(((move, _)) => move)
}

// Returns every node in reading order, whether or not it's hidden.
pub fn Model.nodes(self, parent: Int? = none) -> List<Int> {
  @children_of(parent).flat_map(node => [node].list() + @nodes(node))
}

// Returns the selected nodes that aren't inside another, in reading order.
pub fn Model.roots(self, selected: [Int]) -> List<Int> {
  @nodes().filter(node => selected.has(node) and @lineage(node).count(up => selected.has(up)) == 1)
}

pub fn Model.root_of(self, node: Int?, roots: [Int]) -> Int? {
  @lineage(node).first_where(ancestor => roots.has(ancestor))
}

// Takes out all the roots but one, which then stands for them all.
pub fn Model.with_only(self, lead: Int, roots: [Int]) -> Model {
  others = roots.filter(root => root != lead)
  var children = Map<Int?, List<Int>>()
  for parent, nodes in @children {
    if @root_of(parent, others) is none {
      children[parent] = nodes.filter(node => not others.has(node))
    }
  }

  Model { ..self, children }
}

// Returns the place that a caller names, unless the roots can't go there or there are none.
pub fn Model.named_place(self, roots: [Int], parent: Int?, position: Size?) -> Place<Int>? {
  if roots.is_empty() or @root_of(parent, roots) is not none { return none }
  last = @children_of(parent).count(child => not roots.has(child))
  Place { parent, position: min(position else last, last) }
}

// Puts the roots side by side at a place among the nodes that stay behind.
pub fn Model.gathered(self, roots: [Int], to: Place<Int>) -> Model {
  var model = @with_open(@lineage(to.parent))
  for root in roots {
    model.children.get_or_insert(@place_of(root).parent, []).retain(node => node != root)
  }

  for root in reverse roots {
    model.children.get_or_insert(to.parent, []).insert(to.position, root)
  }

  model
}

// Returns every outline of this many rows, with each branch both open and closed.
pub fn all_shapes(size: Int) -> List<List<(Int, Bool)>> {
  if size == 1 { return [[(0, false)]] }
  var shapes = List<List<(Int, Bool)>>()
  for shape in all_shapes(size - 1) {
    last = shape[size - 2].0
    for depth in 0..=last + 1 { shapes.push(shape + [(depth, false)]) }
    shapes.push(shape[..size - 2] + [(last, true), (last + 1, false)])
  }

  shapes
}
