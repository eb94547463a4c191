#!/bin/sh
# README.md's way to bring your own lists up to date after a large move is right, and is quick.
. test/support/importer.sh

readme_example 'A large move' > src/main.stet
stet run src/main.stet > "$scratch/printed"
echo 'Home, Trip, Map, Boots' | diff - "$scratch/printed"

# The rest calls README's `copy_tree` from a `main` of its own.
sed -i '/^fn main/,/^}/d' src/main.stet
cat >> src/main.stet <<'END'
fn main() {
  names = List.filled_by(200_000, number => "{number + 1}")
  evens = List.filled_by(100_000, number => "{2 * number + 2}")
  odds = List.filled_by(100_000, number => "{2 * number + 1}")
  var children = Map<Text?, List<Text>>()
  children[none] = names
  var view = Outline<Text>.from_children(names, _ => [], _ => false)
  _ = view.move_selection(evens, none, (_, _) => true, position: 0)

  start = Clock.monotonic()
  copy_tree(view, edit children)
  taken = Clock.monotonic() - start
  Log.line("copy_tree took {taken}")
  Console.print("{children.size == 1 and children[none] == evens + odds} {taken < 1s}")
}

test "a parent that loses its last child is left with none" {
  var children = Map<Text?, List<Text>>()
  children[none] = ["a", "c"]
  children["a"] = ["p", "b"]
  children["c"] = ["q"]
  var view = Outline<Text>.from_children(["a", "c"], node => children.get(node) else [], _ => true)
  _ = view.move_selection(["p", "q"], none, (_, _) => true)
  copy_tree(view, edit children)
  expect children[none] == ["a", "c", "p", "q"] and children["a"] == ["b"]
  expect children["c"].is_empty() and children.size == 3
}
END
expect_release_prints 'true true'
