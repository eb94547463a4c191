// Rules about which parents accept which children, for tests to pass as `accepts`.

pub fn anything(_parent: Text?, _child: Text) -> Bool { true }

// Each is a parent and a child that it refuses.
pub type Refusals<Node> = List<(Node?, Node)>

pub fn allows<Node: Key + Copy + Owned>(
  refusals: Refusals<Node>,
  parent: Node?,
  child: Node,
) -> Bool {
  not refusals.has((parent, child))
}

// Each of these parents refuses the child.
pub fn refusing<Node: Key + Copy + Owned>(child: Node, parents: [Node?]) -> Refusals<Node> {
  parents.map(parent => (parent, child))
}
