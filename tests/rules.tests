// Rules about which parents accept which children, for tests to pass as `accepts`.

pub fn anything(_parent: Text?, _child: Text) -> Bool { true }

// Each is a parent and a child that it refuses.
pub type Refusals<Node> = List<(Node?, Node)>

pub fn allows<Node: Key + Copy + Owned>(
  refusals: Refusals<Node>,
  parent: Node?,
  child: Node,
) -> Bool {
  not refusals.has((parent, child))
}

// Each of these parents refuses the child.
pub fn refusing<Node: Key + Copy + Owned>(child: Node, parents: [Node?]) -> Refusals<Node> {
  parents.map(parent => (parent, child))
}

// A rule for moving these roots. Asking it about any other node fails the test, since those stay or
// travel whatever it would say.
pub data Rule { roots: List<Int>, refusals: Refusals<Int> = [] }

pub fn Rule.accepts(self, parent: Int?, child: Int) -> Bool {
  expect @roots.has(child)
  allows(@refusals, parent, child)
}

pub fn Rule.accepts_all(self, parent: Int?) -> Bool { @roots.all(root => @accepts(parent, root)) }

// A rule that keeps state, which the proofs don't cover. It may answer one question both ways. A
// selection needs several answers in a row to move at all, so its tests refuse less often.
pub data Fickle {
  answers: u32,
  refuses_one_in: u32,
  asked: Size = 0,
  accepted: Set<(Int?, Int)> = Set(),
}

pub fn Fickle.accepts(edit self, parent: Int?, child: Int) -> Bool {
  answer = (@answers >> (@asked % 32)) % @refuses_one_in != 0
  @asked += 1
  if answer { @accepted.add((parent, child)) }
  answer
}
