#!/bin/sh
# Adds the package to a new program, as README.md says to, and releases that program. That has to
# work for every call, whatever the program's nodes are and whatever its `accepts` does.
. test/support/importer.sh

cat > src/main.stet <<'END'
import scope/outline { DragOptions, Outline, Pointer }

data Id { kind: Text, number: Int }

// Makes every call, and prints whether the drag and the command each moved the last node, and
// whether they did again when it was a selection.
fn exercise<Node: Key + Copy + Owned>(nodes: [Node], accepts: fn(Node?, Node) -> Bool) {
  {
    var view = Outline<Node>.from_children(nodes, _ => [], _ => false)
    view = Outline.new(view.rows)
    view.set_expanded(nodes[0], true)
    view.cancel_drag()
    view.start_drag(nodes[1], 0, DragOptions { indent_width: 10 })
    view.drag_to(Pointer(10, 20, row_height: 20), 0s, accepts)
    view.tick(view.next_tick() else 1s, accepts)
    was_dragged = view.line()?.depth == 1 and view.drop(accepts)?.to.parent == some(nodes[0])
    offered = view.preview(:outdent, nodes[1], accepts)
    was_run = offered is not none and view.run(:outdent, nodes[1], accepts) == offered
    view.start_selection_drag(nodes[1..], nodes[1], 0, DragOptions { indent_width: 10 })
    view.drag_to(Pointer(10, 20, row_height: 20), 0s, accepts)
    was_selected = view.line_moves().size == 1
      and view.drop_selection(accepts).size == 1
      and view.preview_selection(:outdent, nodes[1..], accepts).size == 1
      and view.run_selection(:outdent, nodes[1..], accepts).size == 1
      and view.preview_move_selection(nodes[1..], some(nodes[0]), accepts).size == 1
      and view.move_selection(nodes[1..], some(nodes[0]), accepts, position: 0).size == 1
    Console.print("{was_dragged} {was_run} {was_selected} {view.visible_rows().size}")
  } catch _ {
    panic("a call failed")
  }
}

fn reaches_one(start: Int) -> Bool {
  var n = start
  while n > 1 {
    n = if n % 2 == 0 { n / 2 } else { 3 * n + 1 }
  }

  true
}

fn main() {
  // These rules could panic, keep state, use a port and loop.
  is_folder: List<Bool> = [true, Env.args().is_empty()]
  var cache = Map<Int?, Bool>()
  exercise<Int>([0, 1], (parent, _) => is_folder[parent else 0])
  exercise<Int>([0, 1], (parent, _) => cache.get_or_insert(parent, parent != 1))
  exercise<Text>(["a", "b"], (_, _) => Env.args().is_empty())
  exercise<Id>([Id { kind: "a", number: 6 }, Id { kind: "a", number: 7 }], (_, child) => {
    reaches_one(child.number)
  })

  // A node that is none mustn't be taken for the top level.
  exercise<Int?>([none, some(1)], (_, _) => true)
}
END

stet release
test "$(out/main | grep -cx 'true true true 2')" = 5

# The program has no claims, so whatever its release proved was this package's work.
if grep '^Proved .*claim' out/main.report; then
  echo "An importer had to prove this package's claims. Is there a 'proved require' on a 'pub fn'?"
  exit 1
fi
