#!/bin/sh
# README.md's way to bring your own lists up to date after a large move is right, and is quick.
. test/support/importer.sh

readme_example 'A large move' > src/main.stet
sed -i '/^import/s/{ Outline }/{ Outline, Row }/' src/main.stet
cat >> src/main.stet <<'END'

fn main() {
  names = List.filled_by(200_000, number => "{number + 1}")
  evens = List.filled_by(100_000, number => "{2 * number + 2}")
  odds = List.filled_by(100_000, number => "{2 * number + 1}")
  var children = Map<Text?, List<Text>>()
  children[none] = names
  var view = Outline<Text>.from_children(names, _ => [], _ => false)
  _ = view.move_selection(evens, none, (_, _) => true, position: 0)

  start = Clock.monotonic()
  copy_tree(view, edit children)
  taken = Clock.monotonic() - start
  Log.line("copy_tree took {taken}")
  Console.print("{children.size == 1 and children[none] == evens + odds} {taken < 1s}")
}

test "roots from different parents are copied to the end of the top level" {
  var children = Map<Text?, List<Text>>()
  children[none] = ["Home", "Boots", "Trip"]
  children["Home"] = ["Map"]
  var view = Outline.from_children(children[none], node => children.get(node) else [], _ => true)
  expect not view.move_selection(["Boots", "Map"], none, (_, _) => true).is_empty()
  copy_tree(view, edit children)
  expect children[none] == ["Home", "Trip", "Map", "Boots"]
}

test "a parent that loses its last child is left with none" {
  var children = Map<Text?, List<Text>>()
  children[none] = ["a", "c"]
  children["a"] = ["p", "b"]
  children["c"] = ["q"]
  var view = Outline<Text>.from_children(["a", "c"], node => children.get(node) else [], _ => true)
  _ = view.move_selection(["p", "q"], none, (_, _) => true)
  copy_tree(view, edit children)
  expect children[none] == ["a", "c", "p", "q"] and children["a"] == ["b"]
  expect children["c"].is_empty() and children.size == 3
}

// Each row is a depth, as far as the row above allows, and says if it's expanded and selected.
test "the lists are as if each move had been made in turn" (
  shape: List<(u8, Bool, Bool)>,
  parent_number: u8?,
  position: u8?,
) {
  var rows = List<Row<Text>>(), selected = List<Text>()
  var children = Map<Text?, List<Text>>(), path = List<Text>()
  children["not in the outline"] = ["left alone"]
  for number, (depth, is_expanded, is_selected) in shape {
    node = "{number}"
    path.truncate(Int(depth) % (path.size + 1))
    rows.push(Row { node, depth: path.size, is_expanded })
    children.get_or_insert(path.last(), []).push(node)
    path.push(node)
    if is_selected { selected.push(node) }
  }

  var view = Outline.new(rows), one_by_one = copy children
  visible = view.visible_rows().map(row => row.node)
  selected.retain(node => visible.has(node))
  parent: Text? = if parent_number is some(n) and rows.size > 0 { "{n % rows.size}" } else { none }
  place: Size? = if position is some(n) { n % 4 } else { none }
  for move in view.move_selection(selected, parent, (_, _) => true, place) {
    one_by_one.get_or_insert(move.from.parent, []).remove(move.from.position)
    one_by_one.get_or_insert(move.to.parent, []).insert(move.to.position, move.node)
  }

  copy_tree(view, edit children)
  expect children == one_by_one
}
END
expect_release_prints 'true true'
