// The inputs that are generated for the tests against the model, and what each stands for.
import ./model { Model }
import ./rules { Rule }

pub type Small = Int where 0 <= it < 8
pub type Height = Int where 1 <= it <= 5

// Each row has a depth, and says if it's expanded.
pub type Shape = List<(Small, Bool)> where it.size <= 20

// The first two rows are there so that no outline is empty, and each has a closed branch.
pub fn long_model(shape: [(Small, Bool)]) -> Model {
  Model.new([(0, false), (1, false)].list() + shape.map(row => (Int(row.0), row.1)))
}

// A short outline has more refusals for each parent, and a long one has more kinds of gap. So the
// drags are tried in the same shape at several lengths.
pub fn models_of(shape: Shape) -> List<Model> {
  [6, 12, 20].map(rows => long_model(shape.first_items(rows)))
}

pub fn pick_visible(model: Model, pick: u8) -> Int {
  model.visible()[pick % model.visible().size].node
}

pub fn pick_parent(model: Model, pick: u8?) -> Int? {
  pick.map(number => Int(number) % model.nodes().size)
}

// Returns the nodes whose bits are set, last first.
pub fn chosen(model: Model, bits: Int) -> List<Int> {
  model.nodes().filter(node => (bits >> node) % 2 == 1).reversed()
}

// Returns a visible node, and the selection that these bits add to it, without any hidden roots.
pub fn pick_selection(model: Model, pick: u8, bits: u32) -> (Int, List<Int>) {
  held = pick_visible(model, pick)
  nodes = chosen(model, bits) + [held]
  roots = model.roots(nodes)
  (held, nodes.filter(node => model.root_of(node, roots) is some(root) and model.shows([root])))
}

// Each picks a parent, and one of the roots for it to refuse.
pub type RefusalPicks = List<(u8?, u8)> where it.size <= 16

pub fn pick_rule(model: Model, roots: [Int], picks: RefusalPicks) -> Rule {
  refusals = picks.map(((parent, root)) => (pick_parent(model, parent), roots[root % roots.size]))
  Rule { roots, refusals }
}

// The pointer moves, and then rests there for some ticks, all under one rule.
pub data Motion { y: u8, sideways: i8, ticks: Int where 0 <= it <= 2, refusals: RefusalPicks }
pub type Motions = List<Motion> where it.size <= 5

// A whole drag. `bits` only matters for a selection, and `refusals` are those at the drop.
pub data Gesture {
  pick: u8,
  bits: u32,
  motions: Motions,
  is_canceled: Bool,
  refusals: RefusalPicks,
}

pub type Gestures = List<Gesture> where it.size <= 4
