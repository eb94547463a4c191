// This file is only here for its proofs, and the package's users can't import it.
//
// A function that takes a closure is only proved if something calls it. These calls look each
// answer up in a set that could hold anything, so they stand for every rule about who accepts what.
import ./outline { Command, Outline, Pointer }

pub type Accepted = Set<(Int?, Int)>

pub type Event =
  | drag_to(Pointer, Duration)
  | tick(Duration)
  | drop
  | drop_selection
  | run(Command, Int)
  | preview(Command, Int)
  | run_selection(Command, List<Int>)
  | preview_selection(Command, List<Int>)
  | move_selection(List<Int>, Int?, Size?)
  | preview_move_selection(List<Int>, Int?, Size?)

pub fn send(edit outline: Outline<Int>, event: Event, accepted: Accepted) {
  send_under(edit outline, event, (parent, child) => accepted.has((parent, child)))
}

fn send_under(edit outline: Outline<Int>, event: Event, accepts: fn(Int?, Int) -> Bool) {
  match event {
    :drag_to(pointer, now) => _ = outline.drag_to(pointer, now, accepts)
    :tick(now) => _ = outline.tick(now, accepts)
    :drop => _ = outline.drop(accepts)
    :drop_selection => _ = outline.drop_selection(accepts)
    :run(command, node) => _ = outline.run(command, node, accepts)
    :preview(command, node) => _ = outline.preview(command, node, accepts)
    :run_selection(command, nodes) => _ = outline.run_selection(command, nodes, accepts)
    :preview_selection(command, nodes) => _ = outline.preview_selection(command, nodes, accepts)
    :move_selection(nodes, to, position) => _ = outline.move_selection(nodes, to, accepts, position)
    :preview_move_selection(nodes, to, position) =>
      _ = outline.preview_move_selection(nodes, to, accepts, position)
  }
}

pub fn read(roots: [Int], children: Map<Int, List<Int>>, expanded: Set<Int>) -> Outline<Int> {
  Outline.from_children(roots, node => children.get(node) else [], node => expanded.has(node))
}
