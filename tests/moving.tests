// The package has one set of calls for a node, and another for a selection. This lets one helper
// try either, by giving the moves of both as a list.
import outline { Command, DragOptions, Move, Outline }

pub type Moving<Node: Key + Copy + Owned> = one(Node) | selection(List<Node>)

pub fn Moving.nodes(self) -> List<Node> {
  match self {
    :one(node) => [node]
    :selection(nodes) => nodes
  }
}

pub fn Moving.start_drag(
  self,
  edit outline: Outline<Node>,
  held: Node,
  x: Int,
  options: DragOptions,
) {
  match self {
    :one(node) => outline.start_drag(node, x, options)
    :selection(nodes) => outline.start_selection_drag(nodes, held, x, options)
  }
}

pub fn Moving.line_moves(self, outline: Outline<Node>) -> List<Move<Node>> {
  match self {
    :one(_) => as_list(outline.line()?.move)
    :selection(_) => outline.line_moves()
  }
}

pub fn Moving.drop(
  self,
  edit outline: Outline<Node>,
  accepts: fn(Node?, Node) -> Bool,
) -> List<Move<Node>> {
  match self {
    :one(_) => as_list(outline.drop(accepts))
    :selection(_) => outline.drop_selection(accepts)
  }
}

pub fn Moving.preview(
  self,
  outline: Outline<Node>,
  command: Command,
  accepts: fn(Node?, Node) -> Bool,
) -> List<Move<Node>> {
  match self {
    :one(node) => as_list(outline.preview(command, node, accepts))
    :selection(nodes) => outline.preview_selection(command, nodes, accepts)
  }
}

pub fn Moving.run(
  self,
  edit outline: Outline<Node>,
  command: Command,
  accepts: fn(Node?, Node) -> Bool,
) -> List<Move<Node>> {
  match self {
    :one(node) => as_list(outline.run(command, node, accepts))
    :selection(nodes) => outline.run_selection(command, nodes, accepts)
  }
}

pub fn as_list<Node: Key + Copy + Owned>(move: Move<Node>?) -> List<Move<Node>> {
  if move is some(only) { [only] } else { [] }
}
